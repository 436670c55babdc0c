// What a plan does to a chamber that accepts its steps in turn. These claims are about the setups
// that the chamber goes through, so they're false if the steps come in a harmful order.
part of plan

// `setups` has the chamber's setup before each step, and then after the last one.
pub proof fn plan_is_safe_and_complete(
  wanted: Request,
  start: Setup,
  planned: Plan,
  steps: List<Step>,
  setups: [Setup],
) {
  require planned == make(wanted, start), steps == planned.steps()
  require goes_through(start, steps.map(step => step.change), setups)

  claim every at, step in steps { is_safe(step.change, wanted, start, setups[at]) }
  claim fulfills(wanted, setups[steps.size])
  claim keeps_the_rest(wanted, start, setups[steps.size])

  // Wherever it's cut short, the events that it has disabled are on record for later plans' notes.
  claim every at, _ in steps { records_stops(start, setups[at]) }

  prove is_sound(planned, wanted, start)
  prove steps.map(step => step.change) == planned.sent_before(6) by {
    unfold planned.sent_before(6) 7
  }

  reaches_stage(planned, wanted, start, 6, setups)
}

spec fn goes_through(start: Setup, changes: [Change], setups: [Setup]) -> Bool {
  setups.size == changes.size + 1
    and identical(setups[0], start)
    and every at, change in changes { setup.takes_effect(change, setups[at], setups[at + 1]) }
}

spec fn sends(now: Setup, event: EventId, report: ReportId) -> Bool {
  now.links.has(event) and now.links[event].has(report)
}

spec fn is_safe(change: Change, wanted: Request, start: Setup, now: Setup) -> Bool {
  match change {
    // A report is only touched if it differs, no event has it and those that had it are disabled.
    // It's only defined once any old definition is gone.
    :define(definitions) => every entry in definitions {
      differs(wanted, start, entry.report)
        and (entry.variables.is_empty() or not now.reports.has(entry.report))
        and every event: EventId {
          not sends(now, event, entry.report)
            and not (sends(start, event, entry.report) and now.is_enabled(event))
        }
    }
    // An event's links only change while it's disabled. It's only linked once it has no reports,
    // and only to those that are defined by then, or that it had and nothing has deleted.
    :link(links) => every link in links {
      not now.is_enabled(link.event)
        and (link.reports.is_empty() or not now.links.has(link.event))
        and every report in link.reports {
          if wanted.reports.has(report) {
            now.reports.has(report)
          } else {
            survives(start, link.event, report)
          }
        }
    }
    // An event is only enabled once all of the request's definitions and links are in place.
    :enable(is_enabled, _) => not is_enabled or is_subscribed(wanted, now)
  }
}

spec fn is_subscribed(wanted: Request, now: Setup) -> Bool {
  every report, variables in wanted.reports {
    now.reports.has(report) and now.reports[report] == variables
  }
    and every event, reports in wanted.links {
      every report in reports { sends(now, event, report) }
    }
}

spec fn fulfills(wanted: Request, now: Setup) -> Bool {
  is_subscribed(wanted, now) and every event, _ in wanted.links { now.is_enabled(event) }
}

// No link is lost, and nothing outside the request is redefined, turned on or turned off.
spec fn keeps_the_rest(wanted: Request, start: Setup, now: Setup) -> Bool {
  every event, reports in start.links {
    every report in reports { sends(now, event, report) }
  }
    and every report: ReportId {
      wanted.reports.has(report) or now.reports.get(report) == start.reports.get(report)
    }
    and every event: EventId {
      wanted.links.has(event) or now.is_enabled(event) == start.is_enabled(event)
    }
}

spec fn records_stops(start: Setup, now: Setup) -> Bool {
  every event: EventId {
    if start.is_enabled(event) and not now.is_enabled(event) { now.stopped.has(event) }
  }
}
