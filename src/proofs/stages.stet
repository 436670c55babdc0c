// The proof of plan_effects.stet. It says what the setup is after each of a plan's six stages,
// whether that stage was sent or had nothing to do.
part of plan

spec fn Plan.change_at(self, stage: Int) -> Change {
  match stage {
    0 => :enable(false, @disable)
    1 => :link(@unlink.map(event => Link { event, reports: [] }))
    2 => :define(@delete.map(report => Definition { report, variables: [] }))
    3 => :define(@define)
    4 => :link(@link)
    else => :enable(true, @enable)
  }
}

spec fn is_idle(change: Change) -> Bool { change is :define([]) | :link([]) | :enable(_, []) }

spec fn Plan.sent_before(self, stage: Int) -> [Change] {
  if stage <= 0 { return [] }
  last = @change_at(stage - 1)
  if is_idle(last) { @sent_before(stage - 1) } else { @sent_before(stage - 1) + [last] }
}

spec fn adds(links: [Link], event: EventId, report: ReportId) -> Bool {
  any link in links { link.event == event and link.reports.has(report) }
}

// What the proof needs of `make`.
spec fn is_sound(planned: Plan, wanted: Request, start: Setup) -> Bool {
  every report in planned.delete { differs(wanted, start, report) }
    and every entry in planned.define {
      differs(wanted, start, entry.report) and wanted.reports.get(entry.report) == entry.variables
    }
    and every report: ReportId {
      if differs(wanted, start, report) {
        (planned.delete.has(report) or not start.reports.has(report))
          and any entry in planned.define { entry.report == report }
      }
    }
    and every event: EventId {
      every report: ReportId {
        if sends(start, event, report) {
          if planned.unlink.has(event) {
            adds(planned.link, event, report)
          } else {
            not differs(wanted, start, report)
          }
        }
      }
    }
    and every event in planned.unlink { planned.disable.has(event) or not start.is_enabled(event) }
    and every event in planned.disable { planned.enable.has(event) }
    and every event in planned.enable { wanted.links.has(event) or start.is_enabled(event) }
    and every link in planned.link {
      not link.reports.is_empty()
        and (planned.disable.has(link.event) or not start.is_enabled(link.event))
        and (planned.unlink.has(link.event) or not start.links.has(link.event))
        and every report in link.reports {
          wanted.reports.has(report) or survives(start, link.event, report)
        }
    }
    and every event, reports in wanted.links {
      (planned.enable.has(event) or start.is_enabled(event)) and every report in reports {
        (sends(start, event, report) and not planned.unlink.has(event))
          or adds(planned.link, event, report)
      }
    }
}

// Whether `now` is the setup once this many stages are done.
spec fn is_at(planned: Plan, wanted: Request, start: Setup, stage: Int, now: Setup) -> Bool {
  every report: ReportId {
    if stage >= 4 and differs(wanted, start, report) {
      now.reports.has(report) and now.reports[report] == wanted.reports[report]
    } else if stage >= 3 and differs(wanted, start, report) {
      not now.reports.has(report)
    } else {
      now.reports.get(report) == start.reports.get(report)
    }
  }
    and every event: EventId {
      now.is_enabled(event)
        == ((start.is_enabled(event) and not (stage >= 1 and planned.disable.has(event)))
          or (stage >= 6 and planned.enable.has(event)))
    }
    and every event: EventId {
      every report: ReportId {
        sends(now, event, report)
          == ((sends(start, event, report) and not (stage >= 2 and planned.unlink.has(event)))
            or (stage >= 5 and adds(planned.link, event, report)))
      }
    }
    and records_stops(start, now)
}

proof fn reaches_stage(planned: Plan, wanted: Request, start: Setup, stage: Int, setups: [Setup]) {
  require 0 <= stage <= 6, is_sound(planned, wanted, start)
  require goes_through(start, planned.sent_before(stage), setups)
  decreases stage
  claim is_at(planned, wanted, start, stage, setups[setups.size - 1])
  claim every at, change in planned.sent_before(stage) {
    is_safe(change, wanted, start, setups[at]) and records_stops(start, setups[at])
  }

  if stage > 0 {
    sent = planned.sent_before(stage - 1).size
    reaches_stage(planned, wanted, start, stage - 1, setups[..sent + 1])
    stage_is_safe(planned, wanted, start, stage - 1, setups[sent])
    if not is_idle(planned.change_at(stage - 1)) {
      takes_stage(planned, wanted, start, stage - 1, setups[sent], setups[sent + 1])
    }
  }
}

proof fn stage_is_safe(planned: Plan, wanted: Request, start: Setup, stage: Int, now: Setup) {
  require 0 <= stage < 6,
    is_sound(planned, wanted, start),
    is_at(planned, wanted, start, stage, now)
  claim is_safe(planned.change_at(stage), wanted, start, now) by { cases stage }
}

proof fn takes_stage(
  planned: Plan,
  wanted: Request,
  start: Setup,
  stage: Int,
  was: Setup,
  now: Setup,
) {
  require 0 <= stage < 6,
    is_sound(planned, wanted, start),
    is_at(planned, wanted, start, stage, was)
  require not is_idle(planned.change_at(stage)),
    setup.takes_effect(planned.change_at(stage), was, now)
  claim is_at(planned, wanted, start, stage + 1, now) by { cases stage }

  match planned.change_at(stage) {
    :link(links) => if stage == 1 { unlinking(links, was, now) } else { linking(links, was, now) }
    :define(definitions) => {
      stage_is_safe(planned, wanted, start, stage, was)
      defining(definitions, was, now)
    }
    :enable(_, _) => {}
  }
}

proof fn unlinking(links: List<Link>, was: Setup, now: Setup) {
  require setup.takes_effect(:link(links), was, now),
    every link in links { link.reports.is_empty() }
  claim every event: EventId {
    now.is_enabled(event) == was.is_enabled(event) and every report: ReportId {
      sends(now, event, report) == (sends(was, event, report) and not names(links, event))
    }
  } by {
    after_unlinks(was.standing(event), links, event)
  }
}

spec fn names(links: [Link], event: EventId) -> Bool {
  any link in links { link.event == event }
}

proof fn after_unlinks(was: setup.Standing, links: [Link], event: EventId) {
  require every link in links { link.reports.is_empty() }
  claim was.after_links(links, event).is_enabled == was.is_enabled
  claim was.after_links(links, event).reports == if names(links, event) { [] } else { was.reports }

  if links.size > 0 { after_unlinks(was, links[..links.size - 1], event) }
}

proof fn linking(links: List<Link>, was: Setup, now: Setup) {
  require setup.takes_effect(:link(links), was, now),
    every link in links { not link.reports.is_empty() }
  claim every event: EventId {
    now.is_enabled(event) == (was.is_enabled(event) and not names(links, event))
      and every report: ReportId {
        sends(now, event, report) == (sends(was, event, report) or adds(links, event, report))
      }
  } by {
    after_new_links(was.standing(event), links, event)
  }
}

proof fn after_new_links(was: setup.Standing, links: [Link], event: EventId) {
  require every link in links { not link.reports.is_empty() }
  claim was.after_links(links, event).is_enabled == (was.is_enabled and not names(links, event))
  claim every report: ReportId {
    was.after_links(links, event).reports.has(report)
      == (was.reports.has(report) or adds(links, event, report))
  }

  if links.size > 0 { after_new_links(was, links[..links.size - 1], event) }
}

// Deleting or defining reports that no event has leaves the events alone.
proof fn defining(definitions: List<Definition>, was: Setup, now: Setup) {
  require not definitions.is_empty(), setup.takes_effect(:define(definitions), was, now)
  require every entry in definitions {
    every event: EventId { not sends(was, event, entry.report) }
  }

  claim every event: EventId {
    now.is_enabled(event) == was.is_enabled(event)
      and every report: ReportId { sends(now, event, report) == sends(was, event, report) }
  } by {
    after_other_deletions(was.standing(event), definitions)
  }
}

proof fn after_other_deletions(was: setup.Standing, definitions: [Definition]) {
  require every entry in definitions { not was.reports.has(entry.report) }
  claim was.after_deletions(definitions).is_enabled == was.is_enabled
  claim was.after_deletions(definitions).reports == was.reports

  if definitions.size > 0 {
    after_other_deletions(was, definitions[..definitions.size - 1])
  }
}
