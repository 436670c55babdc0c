// What an event report means, by the request and the setup that's in force. This is for claims.
part of decode

// The variables and the bare values of a report whose definition and link were accepted.
spec fn layout(current: Setup, event: EventId, report: Item) -> (List<VariableId>, List<Item>)? {
  :list([first, :list(values)]) = report else return none
  id = ReportId(try protocol.id_in(first))
  if not (try current.links.get(event)).has(id) { return none }
  (try current.reports.get(id), values)
}

spec fn is_usable(wanted: Request, current: Setup, event: EventId, report: Item) -> Bool {
  layout(current, event, report) is some((ids, values))
    and ids.size == values.size
    and every at, id in ids {
      if wanted.asks(event, id) and wanted.variables.get(id) is some(variable) {
        is_one(values[at], variable.format)
      }
    }
}

spec fn is_usable_as(
  wanted: Request,
  current: Setup,
  event: EventId,
  report: Item,
  id: ReportId,
) -> Bool {
  is_usable(wanted, current, event, report)
    and report is :list([first, _])
    and protocol.id_in(first) == u64(id)
}

// Whether the event has a usable report with this id.
pub spec fn carries(wanted: Request, current: Setup, event: Event, id: ReportId) -> Bool {
  event.contents is some(:list(reports))
    and any report in reports { is_usable_as(wanted, current, event.id, report, id) }
}

// Whether the variable was asked of the event, and a usable report has this value at its position.
spec fn gives(
  wanted: Request,
  current: Setup,
  event: EventId,
  report: Item,
  variable: VariableId,
  value: Value,
) -> Bool {
  is_usable(wanted, current, event, report)
    and wanted.asks(event, variable)
    and wanted.variables.has(variable)
    and layout(current, event, report) is some((ids, values))
    and any at, id in ids {
      id == variable and values[at] is :values(_, [found]) and found == value
    }
}

spec fn event_gives(
  wanted: Request,
  current: Setup,
  event: Event,
  variable: VariableId,
  value: Value,
) -> Bool {
  opaque

  event.contents is some(:list(reports))
    and any report in reports { gives(wanted, current, event.id, report, variable, value) }
}

spec fn agrees_on(
  wanted: Request,
  current: Setup,
  event: Event,
  variable: VariableId,
  value: Value,
) -> Bool {
  event_gives(wanted, current, event, variable, value) and every other: Value {
    other == value or not event_gives(wanted, current, event, variable, other)
  }
}

pub spec fn names_run(wanted: Request, current: Setup, event: Event, run: Text) -> Bool {
  not run.is_blank() and any name: Value {
    agrees_on(wanted, current, event, wanted.run.id, name) and name.is_spelled(run)
  }
}

pub spec fn is_about(
  wanted: Request,
  current: Setup,
  event: Event,
  run: Text,
  layer: i128,
) -> Bool {
  names_run(wanted, current, event, run)
    and agrees_on(wanted, current, event, wanted.layer.id, :integer(layer))
}

pub spec fn measures(
  wanted: Request,
  current: Setup,
  event: Event,
  variable: VariableId,
  value: Value,
) -> Bool {
  variable != wanted.run.id
    and variable != wanted.layer.id
    and agrees_on(wanted, current, event, variable, value)
}

// Whether one of its reports can't be used, or two of its values for one variable disagree.
pub spec fn leaves_out(wanted: Request, current: Setup, event: Event) -> Bool {
  (event.contents is some(:list(reports))
      and any report in reports { not is_usable(wanted, current, event.id, report) })
    or contradicts_itself(wanted, current, event)
}

spec fn contradicts_itself(wanted: Request, current: Setup, event: Event) -> Bool {
  any variable: VariableId {
    any value: Value {
      event_gives(wanted, current, event, variable, value)
        and not agrees_on(wanted, current, event, variable, value)
    }
  }
}

pub spec fn fits_column(wanted: Request, variable: VariableId, value: Value) -> Bool {
  wanted.variables.get(variable) is some(column) and column.format.admits(value)
}

pub proof fn measurements_fit(wanted: Request, current: Setup, event: Event) {
  require event.contents?.is_in_range() else true
  claim every variable: VariableId {
    every value: Value {
      if measures(wanted, current, event, variable, value) { fits_column(wanted, variable, value) }
    }
  }
}
