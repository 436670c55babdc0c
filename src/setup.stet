// What a chamber has been told to report, and how each accepted change alters that.

pub type VariableId = distinct u64
pub type ReportId = distinct u64
pub type EventId = distinct u64

pub data Definition { report: ReportId, variables: List<VariableId> }
pub data Link { event: EventId, reports: List<ReportId> }

// In SECS-II, an empty list has a meaning of its own in each of these.
pub type Change =
  | define(List<Definition>)  // No variables deletes a report, and no definitions deletes them all.
  | link(List<Link>)  // No reports unlinks an event.
  | enable(Bool, List<EventId>)  // No events stands for every event.

// The number of reports or events that it names.
pub fn Change.size(self) -> Size {
  match self {
    :define(definitions) => definitions.size
    :link(links) => links.size
    :enable(_, events) => events.size
  }
}

// The reports that an event had when it was unlinked, and which of them have been deleted since.
pub data FormerLink { reports: List<ReportId>, deleted: Set<ReportId> = Set() }

pub type Setup {
  pub readonly reports: Map<ReportId, List<VariableId>> = Map(),
  pub readonly links: Map<EventId, List<ReportId>> = Map(),
  pub readonly former_links: Map<EventId, FormerLink> = Map(),  // Of events left unlinked.
  enabled: Map<EventId, Bool> = Map(),
  are_others_enabled: Bool = false,
}

pub fn Setup.new() -> Setup { Setup {} }

pub fn Setup.is_enabled(self, event: EventId) -> Bool {
  claim result == if @enabled.has(event) { @enabled[event] } else { @are_others_enabled }

  @enabled.get(event) else @are_others_enabled
}

pub fn Setup.linked_to(self, event: EventId) -> List<ReportId> {
  claim if @links.has(event) { result == @links[event] } else { result.is_empty() }

  @links.get(event) else []
}

// An accepted link shows that a report exists, even if its definition came before the conversation.
pub fn Setup.has_report(self, report: ReportId) -> Bool {
  @reports.has(report) or @links.any((_, reports) => reports.has(report))
}

// Makes a change that the chamber accepted. Whether it should have is for the chamber to say.
pub fn Setup.apply(edit self, change: Change) {
  match change {
    :define(definitions) => {
      if definitions.is_empty() {
        @reports.clear()
        @links.clear()
        for _, edit former in @former_links { former.deleted = Set.of(former.reports) }
      }

      for definition in definitions { @define(definition) }
    }
    :link(links) => for link in links { @link(link) }
    :enable(is_enabled, events) => {
      if events.is_empty() {
        @enabled.clear()
        @are_others_enabled = is_enabled
      }

      for event in events { @enabled[event] = is_enabled }
    }
  }
}

fn Setup.define(edit self, definition: Definition) {
  if definition.variables.is_empty() {
    @reports.swap_remove(definition.report)
    for _, edit reports in @links { reports.retain(report => report != definition.report) }
    @links.retain((_, reports) => not reports.is_empty())
    for _, edit former in @former_links {
      if former.reports.has(definition.report) { former.deleted.add(definition.report) }
    }
  } else {
    @reports[definition.report] = definition.variables
  }
}

fn Setup.link(edit self, link: Link) {
  if link.reports.is_empty() {
    if @links.swap_remove(link.event) is some(reports) {
      @former_links[link.event] = FormerLink { reports }
    }
  } else {
    @former_links.swap_remove(link.event)
    for report in link.reports { @links.get_or_insert(link.event, []).push_unique(report) }

    // The standard has a newly linked event start out disabled. Not every chamber follows that, but
    // assuming so costs at most a needless enable, where the opposite would lose measurements.
    @enabled[link.event] = false
  }
}
