// What an accepted change has to do to a setup, and what it has to leave alone. This is for claims.
part of setup

pub spec fn takes_effect(change: Change, was: Setup, now: Setup) -> Bool {
  match change {
    :define([]) => are_all_deleted(was, now)
    :define(definitions) => are_defined(definitions, was, now)
    :link(links) => are_linked(links, was, now)
    :enable(is_enabled, events) => are_switched(is_enabled, events, was, now)
  }
}

// All that a setup says about one event.
pub spec data Standing {
  is_enabled: Bool,
  reports: List<ReportId>,
  former: List<ReportId>,     // What it had, if it was left unlinked.
  surviving: List<ReportId>,  // The former reports that haven't been deleted since.
}

pub spec fn Setup.standing(self, event: EventId) -> Standing {
  former = @former_links.get(event) else FormerLink { reports: [] }
  Standing {
    is_enabled: @is_enabled(event),
    reports: @links.get(event) else [],
    former: former.reports,
    surviving: former.surviving(),
  }
}

spec fn FormerLink.surviving(self) -> [ReportId] {
  @reports.filter(report => not @deleted.has(report))
}

spec fn are_all_deleted(was: Setup, now: Setup) -> Bool {
  now.reports.is_empty() and identical(now.stopped, was.stopped) and every event: EventId {
    now.standing(event) == Standing { ..was.standing(event), reports: [], surviving: [] }
  }
}

// A report's last entry stands. Deleting it takes it from every event, even if it's defined again.
spec fn are_defined(definitions: [Definition], was: Setup, now: Setup) -> Bool {
  every report: ReportId {
    match definitions.last_where(entry => entry.report == report) {
      none => now.reports.get(report) == was.reports.get(report)
      some(entry) if entry.variables.is_empty() => not now.reports.has(report)
      some(entry) => now.reports.get(report) == entry.variables
    }
  }
    and identical(now.stopped, was.stopped)
    and every event: EventId {
      now.standing(event) == was.standing(event).after_deletions(definitions)
    }
}

pub spec fn Standing.after_deletions(self, definitions: [Definition]) -> Standing {
  last = definitions.last() else return self
  earlier = @after_deletions(definitions[..definitions.size - 1])
  if last.variables.is_empty() { earlier.without(last.report) } else { earlier }
}

spec fn Standing.without(self, deleted: ReportId) -> Standing {
  Standing {
    ..self,
    reports: @reports.filter(report => report != deleted),
    surviving: @surviving.filter(report => report != deleted),
  }
}

spec fn are_linked(links: [Link], was: Setup, now: Setup) -> Bool {
  identical(now.reports, was.reports)
    and identical(now.stopped, was.stopped)
    and every event: EventId {
      now.standing(event) == was.standing(event).after_links(links, event)
    }
}

pub spec fn Standing.after_links(self, links: [Link], event: EventId) -> Standing {
  last = links.last() else return self
  earlier = @after_links(links[..links.size - 1], event)
  if last.event == event { earlier.after_link(last.reports) } else { earlier }
}

// A link adds to an event's reports, disables it and forgets its former ones. An unlink makes its
// reports its former ones, unless it has none.
spec fn Standing.after_link(self, added: [ReportId]) -> Standing {
  if not added.is_empty() {
    return Standing {
      is_enabled: false,
      reports: joined(@reports, added),
      former: [],
      surviving: [],
    }
  }

  if @reports.is_empty() { return self }
  Standing { ..self, reports: [], former: @reports, surviving: @reports }
}

// The reports that an event had, and then each new one once.
spec fn joined(had: [ReportId], added: [ReportId]) -> [ReportId] {
  claim every report: ReportId { result.has(report) == (had.has(report) or added.has(report)) }

  last = added.last() else return had
  earlier = joined(had, added[..added.size - 1])
  if earlier.has(last) { earlier } else { earlier + [last] }
}

spec fn are_switched(is_enabled: Bool, events: [EventId], was: Setup, now: Setup) -> Bool {
  identical(now.reports, was.reports)
    and identical(now.links, was.links)
    and identical(now.former_links, was.former_links)
    and every event: EventId {
      is_named = events.is_empty() or events.has(event)
      now.is_enabled(event) == if is_named { is_enabled } else { was.is_enabled(event) }
    }
    and every event: EventId {
      now.stopped.has(event)
        == if is_enabled {
          was.stopped.has(event) and not (events.is_empty() or events.has(event))
        } else {
          was.stopped.has(event) or (was.is_enabled(event) and events.has(event))
        }
    }
}
