// What a chamber has been told to report, and how each accepted change alters that.
part effects

pub type VariableId = distinct u64
pub type ReportId = distinct u64
pub type EventId = distinct u64

pub data Definition { report: ReportId, variables: List<VariableId> }
pub data Link { event: EventId, reports: List<ReportId> }

// In SECS-II, an empty list has a meaning of its own in each of these.
pub type Change =
  | define(List<Definition>)  // No variables deletes a report, and no definitions deletes them all.
  | link(List<Link>)  // No reports unlinks an event.
  | enable(Bool, List<EventId>)  // No events stands for every event.

// The number of reports or events that it names.
pub fn Change.size(self) -> Size {
  match self {
    :define(definitions) => definitions.size
    :link(links) => links.size
    :enable(_, events) => events.size
  }
}

// The reports that an event had when it was unlinked, and which of them have been deleted since.
pub data FormerLink { reports: List<ReportId>, deleted: Set<ReportId> = Set() }

pub type Setup {
  pub readonly reports: Map<ReportId, List<VariableId>> = Map(),
  pub readonly links: Map<EventId, List<ReportId>> = Map(),
  pub readonly former_links: Map<EventId, FormerLink> = Map(),  // Of events left unlinked.
  // The events that were disabled by name while they were enabled, and haven't been enabled since.
  pub readonly stopped: Set<EventId> = Set(),
  enabled: Map<EventId, Bool> = Map(),
  are_others_enabled: Bool = false,
}
  // An event that has no reports isn't in `links`, and only such an event has former reports.
  claim every _, linked in @links { not linked.is_empty() }
  claim every event, _ in @former_links { not @links.has(event) }

pub fn Setup.new() -> Setup { Setup {} }

pub fn Setup.is_enabled(self, event: EventId) -> Bool {
  claim result == if @enabled.has(event) { @enabled[event] } else { @are_others_enabled }

  @enabled.get(event) else @are_others_enabled
}

pub fn Setup.linked_to(self, event: EventId) -> List<ReportId> {
  claim if @links.has(event) { result == @links[event] } else { result.is_empty() }

  @links.get(event) else []
}

// An accepted link shows that a report exists, even if its definition came before the conversation.
// An unlink leaves it defined.
pub fn Setup.has_report(self, report: ReportId) -> Bool {
  @reports.has(report)
    or @links.any((_, reports) => reports.has(report))
    or @former_links.any(
      (_, former) => former.reports.has(report) and not former.deleted.has(report)
    )
}

// Makes a change that the chamber accepted. Whether it should have is for the chamber to say.
pub fn Setup.apply(edit self, change: Change) {
  claim takes_effect(change, old self, self)

  match change {
    :define([]) => @delete_all()
    :define(definitions) => for at, definition in definitions {
      invariant are_defined(definitions[..at], old self, self)

      @define(definition)
    }
    :link(links) => for at, link in links {
      invariant are_linked(links[..at], old self, self)

      @link(link)
    }
    :enable(is_enabled, events) => @enable(is_enabled, events)
  }
}

fn Setup.delete_all(edit self) {
  claim are_all_deleted(old self, self)

  @reports.clear()
  @links.clear()
  for _, edit former in @former_links { former.deleted = Set.of(former.reports) }
}

fn Setup.enable(edit self, is_enabled: Bool, events: [EventId]) {
  claim are_switched(is_enabled, events, old self, self)

  if is_enabled {
    @stopped.retain(event => not events.is_empty() and not events.has(event))
  } else {
    @stopped.extend(events.filter(event => @is_enabled(event)))
  }

  if events.is_empty() {
    @enabled.clear()
    @are_others_enabled = is_enabled
  }

  spec was = self
  for at, event in events {
    invariant every other: EventId {
      @is_enabled(other) == if events[..at].has(other) { is_enabled } else { was.is_enabled(other) }
    }

    @enabled[event] = is_enabled
  }
}

fn Setup.define(edit self, definition: Definition) {
  claim are_defined([definition], old self, self)

  if definition.variables.is_empty() {
    @delete(definition.report)
  } else {
    @reports[definition.report] = definition.variables
  }
}

fn Setup.delete(edit self, deleted: ReportId) {
  claim every report: ReportId {
    @reports.get(report) == if report == deleted { none } else { (old @reports).get(report) }
  }

  claim every event: EventId {
    @standing(event) == (old self).standing(event).without(deleted)
  }

  @reports.swap_remove(deleted)
  drop_from_links(edit @links, deleted)
  mark_deleted(edit @former_links, deleted)
}

fn drop_from_links(edit links: Map<EventId, List<ReportId>>, deleted: ReportId) {
  claim every _, reports in links { not reports.is_empty() }
  claim every event: EventId {
    (links.get(event) else [])
      == ((old links).get(event) else []).filter(report => report != deleted)
  }

  for _, edit reports in links { reports.retain(report => report != deleted) }
  prove every event: EventId { links.has(event) == (old links).has(event) }
  prove every event, reports in old links {
    links.get(event) == reports.filter(report => report != deleted)
  }

  links.retain((_, reports) => not reports.is_empty())
}

fn mark_deleted(edit former_links: Map<EventId, FormerLink>, deleted: ReportId) {
  claim every event: EventId { former_links.has(event) == (old former_links).has(event) }
  claim every event, was in old former_links {
    former_links.get(event) is some(now)
      and now.reports == was.reports
      and now.surviving() == was.surviving().filter(report => report != deleted)
  }

  for _, edit former in former_links { former.lose(deleted) }
}

fn FormerLink.lose(edit self, deleted: ReportId) {
  claim @reports == old @reports
  claim @surviving() == (old self).surviving().filter(report => report != deleted)

  if @reports.has(deleted) { @deleted.add(deleted) }
  proof one_more_deletion(@reports, old @deleted, @deleted, deleted)
}

proof fn one_more_deletion(
  reports: [ReportId],
  was: Set<ReportId>,
  now: Set<ReportId>,
  deleted: ReportId,
) {
  require every report in reports { now.has(report) == (was.has(report) or report == deleted) }
  claim reports.filter(report => not now.has(report))
    == reports.filter(report => not was.has(report)).filter(report => report != deleted)
}

fn Setup.link(edit self, link: Link) {
  claim are_linked([link], old self, self)

  if link.reports.is_empty() {
    if @links.swap_remove(link.event) is some(reports) {
      @former_links[link.event] = FormerLink { reports }
    }
  } else {
    @former_links.swap_remove(link.event)
    add_reports(edit @links.get_or_insert(link.event, []), link.reports)

    // The standard has a newly linked event start out disabled. On a chamber that leaves it
    // enabled, a plan may unlink it with no disable. Assuming the opposite would lose measurements.
    @enabled[link.event] = false
  }
}

fn add_reports(edit linked: List<ReportId>, added: [ReportId]) {
  claim linked == joined(old linked, added)

  for report in added { linked.push_unique(report) }
}
