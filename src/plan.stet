// Compares a request with the chamber's setup, and works out the changes that it needs.
part plan_effects, proofs/stages

import ./request { Request }
import ./setup { Change, Definition, EventId, Link, ReportId, Setup }

// The steps, in the order in which they're sent.
pub data Plan {
  disable: List<EventId>,
  unlink: List<EventId>,
  delete: List<ReportId>,
  define: List<Definition>,
  link: List<Link>,
  enable: List<EventId>,
}

pub fn make(wanted: Request, current: Setup) -> Plan {
  // Only a requested report that differs from the request is deleted or defined.
  claim every report in result.delete { differs(wanted, current, report) }
  claim every definition in result.define { differs(wanted, current, definition.report) }

  // Each one that differs is defined as requested, and deleted if it was there already.
  claim every report, variables in wanted.reports {
    if differs(wanted, current, report) {
      (result.delete.has(report) or not current.reports.has(report))
        and any definition in result.define {
          definition.report == report and definition.variables == variables
        }
    }
  }

  // A link shows that it was there too, even if its definition wasn't seen or it's been unlinked.
  claim every event: EventId {
    every report: ReportId {
      if differs(wanted, current, report) and survives(current, event, report) {
        result.delete.has(report)
      }
    }
  }

  // Every event that such a report is linked to is unlinked, whoever linked it.
  claim every event, reports in current.links {
    every report in reports {
      if differs(wanted, current, report) { result.unlink.has(event) }
    }
  }

  // An event that's unlinked while it's enabled is disabled, and none is left disabled.
  claim every event in result.unlink {
    if current.is_enabled(event) { result.disable.has(event) }
  }

  claim every event in result.disable { result.enable.has(event) }

  // Nobody loses a subscription: an unlinked event gets back every report that it had.
  claim every event in result.unlink {
    any link in result.link {
      link.event == event and every report in current.linked_to(event) { link.reports.has(report) }
    }
  }

  // A requested event with no reports is linked.
  claim every event, _ in wanted.links {
    current.links.has(event) or any link in result.link { link.event == event }
  }

  // If it was left unlinked, it gets back its reports, except deleted ones that aren't requested.
  claim every link in result.link {
    if not current.links.has(link.event) and current.former_links.get(link.event) is some(former) {
      every report in former.reports {
        if wanted.reports.has(report) or not former.deleted.has(report) { link.reports.has(report) }
      }
    }
  }

  // No link names a report that may be gone: each is requested, or is one that the event still has.
  claim every link in result.link {
    every report in link.reports {
      wanted.reports.has(report) or survives(current, link.event, report)
    }
  }

  // Each requested event is linked to all of its requested reports, or has them and keeps them.
  claim every event, requested in wanted.links {
    every report in requested {
      (current.links.has(event)
          and current.links[event].has(report)
          and not result.unlink.has(event))
        or any link in result.link { link.event == event and link.reports.has(report) }
    }
  }

  // It's enabled too, unless it is already and the plan doesn't touch it.
  claim every event, _ in wanted.links { result.enable.has(event) or current.is_enabled(event) }
  claim every link in result.link {
    result.disable.has(link.event) or not current.is_enabled(link.event)
  }

  // No other event is turned on.
  claim every event in result.enable { wanted.links.has(event) or current.is_enabled(event) }

  // An empty list would make a link into an unlink, and a definition into a deletion.
  claim every link in result.link { not link.reports.is_empty() }
  claim every entry in result.define { wanted.reports.get(entry.report) == entry.variables }

  // An event is only linked once it has no reports.
  claim every link in result.link {
    result.unlink.has(link.event) or not current.links.has(link.event)
  }

  // Nobody is sent a report that they didn't have, unless it's requested for their event.
  claim every link in result.link {
    every report in link.reports {
      (wanted.links.get(link.event) is some(requested) and requested.has(report))
        or current.standing(link.event).reports.has(report)
        or current.standing(link.event).former.has(report)
    }
  }

  // An event whose links and reports already match is left alone, so none of its layers is missed.
  claim every event in result.unlink { not is_settled(wanted, current, event) }
  claim every event in result.disable { not is_settled(wanted, current, event) }

  outdated = wanted.reports.keys()
    .filter(report => current.reports.get(report) != wanted.reports.get(report))
  delete = outdated.filter(report => current.has_report(report))
  define = outdated.map(report => Definition { report, variables: wanted.reports[report] })

  // A chamber only takes an event's links all together, so adding one means unlinking the rest.
  unlink = current.links.keys().filter(event => {
    current.links[event].any(report => delete.has(report))
      or not missing_links(wanted, event, current.links[event]).is_empty()
  })

  relink = unlink + wanted.links.keys().filter(event => not current.links.has(event))
  link = relink.map(event => Link { event, reports: reports_for(wanted, current, event) })
  prove every event, requested in wanted.links {
    every report in requested {
      relink.has(event)
        or (current.links.has(event) and current.links[event].has(report) and not unlink.has(event))
    }
  }

  prove every event in relink {
    any entry in link { entry.event == event }
  }

  prove every entry in link {
    if wanted.links.get(entry.event) is some(requested) {
      every report in requested { entry.reports.has(report) }
    }
  }

  prove every event, requested in wanted.links {
    current.links.has(event) or not is_settled(wanted, current, event)
  } by {
    prove requested.has(requested[0])
  }

  disable = relink.filter(event => current.is_enabled(event))
  enable = disable + wanted.links.keys().filter(event => not current.is_enabled(event))
  Plan { disable, unlink, delete, define, link, enable }
}

spec fn differs(wanted: Request, current: Setup, report: ReportId) -> Bool {
  wanted.reports.has(report)
    and not (current.reports.has(report) and current.reports[report] == wanted.reports[report])
}

spec fn is_settled(wanted: Request, current: Setup, event: EventId) -> Bool {
  linked = current.linked_to(event)
  every report in linked { not differs(wanted, current, report) }
    and every report in (wanted.links.get(event) else []) { linked.has(report) }
}

spec fn survives(current: Setup, event: EventId, report: ReportId) -> Bool {
  if current.links.has(event) { return current.links[event].has(report) }
  current.former_links.get(event) is some(former)
    and former.reports.has(report)
    and not former.deleted.has(report)
}

// What an event is linked to: the reports that it has or gets back, and then the ones that it
// lacks.
fn reports_for(wanted: Request, current: Setup, event: EventId) -> List<ReportId> {
  claim if wanted.links.get(event) is some(requested) {
    every report in requested { result.has(report) }
  }

  claim if wanted.links.has(event) or current.links.has(event) { not result.is_empty() }

  kept = current.links.get(event) else restored_reports(wanted, current, event)
  kept + missing_links(wanted, event, kept)
}

fn missing_links(wanted: Request, event: EventId, linked: [ReportId]) -> List<ReportId> {
  claim if result.is_empty() and wanted.links.get(event) is some(requested) {
    every report in requested { linked.has(report) }
  }

  reports = wanted.links.get(event) else return []
  reports.filter(report => not linked.has(report))
}

// The reports that a requested event gets back if it was left unlinked. A deleted report's id may
// now mean something else or nothing, unless the request says what it is.
fn restored_reports(wanted: Request, current: Setup, event: EventId) -> List<ReportId> {
  former = current.former_links.get(event) else return []
  former.reports.filter(report => wanted.reports.has(report) or not former.deleted.has(report))
}

pub data Step { title: Text, change: Change }

// A step with nothing to do is left out, since a chamber takes an empty list to mean "all of them".
pub fn Plan.steps(self) -> List<Step> {
  // No step deletes every report, or switches every event.
  claim every step in result { step.change is not :define([]) | :enable(_, []) }

  // The order is disable, unlink, delete, define, link and enable, and no entry is lost or added.
  claim result.map(step => step.change)
    == [
      Change.enable(false, @disable),
      :link(@unlink.map(event => Link { event, reports: [] })),
      :define(@delete.map(report => Definition { report, variables: [] })),
      :define(@define),
      :link(@link),
      :enable(true, @enable),
    ].filter(change => change is not :define([]) | :link([]) | :enable(_, []))

  steps = [
    Step { title: "Disable events", change: :enable(false, @disable) },
    Step {
      title: "Unlink events",
      change: :link(@unlink.map(event => Link { event, reports: [] })),
    },
    Step {
      title: "Delete reports",
      change: :define(@delete.map(report => Definition { report, variables: [] })),
    },
    Step { title: "Define reports", change: :define(@define) },
    Step { title: "Link events", change: :link(@link) },
    Step { title: "Enable events", change: :enable(true, @enable) },
  ]
  steps.filter(step => step.change.size() > 0)
}

// What the user should be told about links and events outside the request: which of those events
// send a report that will change, which stay disabled or unlinked, and which unrequested reports a
// requested event gets back. An earlier plan that was cut short may have left such an event
// unlinked or disabled, but so may someone who meant to, so that isn't undone.
pub fn Plan.notes(self, wanted: Request, current: Setup) -> List<Text> {
  // Every plan names each disabled event outside the request that's linked to a requested report.
  claim every event, reports in current.links {
    if not wanted.links.has(event)
        and not current.is_enabled(event)
        and reports.any(report => wanted.reports.has(report)) {
      result.has(disabled_note(event))
    }
  }

  // It names each unlinked one too.
  claim every event, former in current.former_links {
    wanted.links.has(event) or result.has(unlinked_note(event, former.reports))
  }

  // An event that a plan may have disabled gets one of those notes, whatever its reports are now.
  claim every event in current.stopped {
    wanted.links.has(event) or current.former_links.has(event) or result.has(disabled_note(event))
  }

  var notes = @changed_report_notes(wanted, current)
  notes.append(left_disabled(wanted, current).map(disabled_note))
  for event, former in current.former_links {
    if wanted.links.has(event) {
      notes.append(restored_report_notes(wanted, current, event))
    } else {
      notes.push(unlinked_note(event, former.reports))
    }
  }

  notes
}

fn Plan.changed_report_notes(self, wanted: Request, current: Setup) -> List<Text> {
  var notes = List<Text>()
  for event, reports in current.links {
    if wanted.links.has(event) { continue }
    for report in reports {
      if @delete.has(report) {
        notes.push("event {event} also sends report {report}, which will change")
      }
    }
  }

  notes
}

fn restored_report_notes(wanted: Request, current: Setup, event: EventId) -> List<Text> {
  restored_reports(wanted, current, event)
    .filter(report => not wanted.links[event].has(report))
    .map(report => "event {event} gets back report {report}")
}

// The disabled events outside the request that are worth a note. An unlinked one has its own.
fn left_disabled(wanted: Request, current: Setup) -> Set<EventId> {
  claim every event: EventId {
    shares = any report in current.linked_to(event) { wanted.reports.has(report) }
    result.has(event)
      == (not wanted.links.has(event)
        and not current.former_links.has(event)
        and (current.stopped.has(event) or (shares and not current.is_enabled(event))))
  }

  sharing = current.links.keys().filter(event => {
    not current.is_enabled(event) and current.links[event].any(report => wanted.reports.has(report))
  })

  Set.of(sharing)
    .union(current.stopped)
    .filter(event => not wanted.links.has(event) and not current.former_links.has(event))
}

fn disabled_note(event: EventId) -> Text {
  claim result == "event {event} is disabled, and will stay so"

  "event {event} is disabled, and will stay so"
}

fn unlinked_note(event: EventId, reports: [ReportId]) -> Text {
  claim result.starts_with("event {event} was unlinked")

  "event {event} was unlinked from reports {reports}, and will stay so"
}
