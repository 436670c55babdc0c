// Gives an event's bare values their meaning, by the definitions that the chamber accepted.
part meaning

import ./items { Format, Item, Value }
import ./protocol { Event, Rejected, Report }
import ./request { Request }
import ./setup { EventId, ReportId, Setup, VariableId }

// What one event says about one layer.
pub data Sample {
  run: Text,
  layer: i128,
  measurements: Map<VariableId, Value>,
  usable_reports: List<ReportId> = [],
}

data Reading { variable: VariableId, value: Value }

// Something that was left out of the tables, and why.
pub type Omission =
  | event(reason: Text)
  | report(reason: Text)
  | variable(name: Text, first: Value, second: Value)

pub fn Omission.warning(self) -> Text {
  match self {
    :event(reason) => "the event was left out: {reason}"
    :report(reason) => "a report was left out: {reason}"
    :variable(name, first, second) => "{name} was left out: it's given as both {first} and {second}"
  }
}

// The failure for an event whose run is known, but not its layer.
pub data LostLayer { run: Text }

// Fails if the event's run or layer isn't known. Adds each part that it leaves out to `omissions`.
pub fn sample(
  wanted: Request,
  current: Setup,
  event: Event,
  edit omissions: List<Omission>,
) -> Sample {
  // It has just the measurements that the event's usable reports agree on, and their run and layer.
  claim if succeeds {
    every variable: VariableId {
      every value: Value {
        (result.measurements.get(variable) == value)
          == measures(wanted, current, event, variable, value)
      }
    }
  }

  claim if succeeds { is_about(wanted, current, event, result.run, result.layer) }
  claim every run: Text {
    every layer: i128 {
      if is_about(wanted, current, event, run, layer) { succeeds }
    }
  }

  claim if succeeds {
    every report: ReportId {
      result.usable_reports.has(report) == carries(wanted, current, event, report)
    }
  }

  // A run that its usable reports agree on is passed on, even if its layer is lost.
  claim every run: Text {
    (fails LostLayer(lost) and lost.run == run)
      == (fails and names_run(wanted, current, event, run))
  }

  // There's an omission exactly when a report or a variable is left out.
  claim if succeeds {
    (omissions.size > old omissions.size) == leaves_out(wanted, current, event)
  }

  var usable_reports = List<ReportId>()
  var values = event_values(wanted, current, event, edit usable_reports, edit omissions)
  run = "{values.swap_remove(wanted.run.id) else fail unknown_run()}"
  if run.is_blank() { fail unknown_run() }
  some(:integer(layer)) = values.swap_remove(wanted.layer.id) else fail LostLayer { run }
  Sample { run, layer, measurements: values, usable_reports }
}

fn unknown_run() -> Rejected { Rejected { reason: "its run isn't known" } }

fn event_values(
  wanted: Request,
  current: Setup,
  event: Event,
  edit used: List<ReportId>,
  edit omissions: List<Omission>,
) -> Map<VariableId, Value> {
  claim succeeds == (event.contents is some(:list(_)))
  claim every report: ReportId {
    used.has(report) == ((old used).has(report) or carries(wanted, current, event, report))
  }

  claim if succeeds {
    every variable: VariableId {
      every value: Value {
        (result.get(variable) == value) == agrees_on(wanted, current, event, variable, value)
      }
    }
  }

  claim if succeeds {
    (omissions.size > old omissions.size) == leaves_out(wanted, current, event)
  }

  readings = usable_readings(wanted, current, event.id, event.reports(), edit used, edit omissions)
  prove every variable: VariableId {
    every value: Value {
      reads(readings, variable, value) == event_gives(wanted, current, event, variable, value)
    }
  }

  prove every reading in readings {
    event_gives(wanted, current, event, reading.variable, reading.value)
  }

  agreed_values(wanted, readings, edit omissions)
}

fn usable_readings(
  wanted: Request,
  current: Setup,
  event: EventId,
  reports: [Item],
  edit used: List<ReportId>,
  edit omissions: List<Omission>,
) -> List<Reading> {
  claim every variable: VariableId {
    every value: Value {
      reads(result, variable, value)
        == any item in reports { gives(wanted, current, event, item, variable, value) }
    }
  }

  claim every id: ReportId {
    used.has(id)
      == ((old used).has(id)
        or any item in reports { is_usable_as(wanted, current, event, item, id) })
  }

  // Each report that's left out is an omission of its own.
  claim omissions.size
    == old omissions.size + reports.count(item => not is_usable(wanted, current, event, item))

  var readings = List<Reading>()
  for at, item in reports {
    invariant every variable: VariableId {
      every value: Value {
        reads(readings, variable, value)
          == any done in reports[..at] { gives(wanted, current, event, done, variable, value) }
      }
    }

    (report, labeled) = read_and_label(wanted, current, event, item) catch rejected {
      omissions.push(:report(rejected.reason))
      continue
    }

    used.push_unique(report)
    readings.append(labeled)
  }

  readings
}

spec fn reads(readings: [Reading], variable: VariableId, value: Value) -> Bool {
  any reading in readings { reading.variable == variable and reading.value == value }
}

fn read_and_label(
  wanted: Request,
  current: Setup,
  event: EventId,
  item: Item,
) -> (ReportId, List<Reading>) {
  claim succeeds == is_usable(wanted, current, event, item)
  claim if succeeds { is_usable_as(wanted, current, event, item, result.0) }
  claim if succeeds {
    every variable: VariableId {
      every value: Value {
        reads(result.1, variable, value) == gives(wanted, current, event, item, variable, value)
      }
    }
  }

  report = protocol.read_report(item)
  (report.id, label(wanted, current, event, report))
}

// Returns a report's values that were asked of its event. One that doesn't fit rejects the whole
// report, since it suggests that the others aren't where the definition puts them either.
fn label(wanted: Request, current: Setup, event: EventId, report: Report) -> List<Reading> {
  // A report is used exactly when it's defined and linked, and has the right count and types.
  claim succeeds
    == (current.reports.get(report.id) is some(ids)
      and current.linked_to(event).has(report.id)
      and ids.size == report.values.size
      and every at, id in ids {
        if wanted.asks(event, id) and wanted.variables.get(id) is some(variable) {
          is_one(report.values[at], variable.format)
        }
      })

  // No value is altered, or given the name of a variable from another position.
  claim if succeeds and current.reports.get(report.id) is some(ids) {
    every reading in result {
      any at, id in ids {
        id == reading.variable
          and wanted.asks(event, id)
          and report.values[at] is :values(_, [value])
          and value == reading.value
      }
    }
  }

  // Every value that was asked of its event is kept.
  claim if succeeds and current.reports.get(report.id) is some(ids) {
    every at, id in ids {
      if wanted.asks(event, id) and wanted.variables.has(id) {
        report.values[at] is :values(_, [value]) and reads(result, id, value)
      }
    }
  }

  definition = current.reports.get(report.id)
    else fail Rejected { reason: "report {report.id} has no accepted definition" }
  if not current.linked_to(event).has(report.id) {
    fail Rejected { reason: "report {report.id} has no accepted link to event {event}" }
  }

  if report.values.size != definition.size {
    count = definition.size.with_noun("value", "values")
    fail Rejected { reason: "expected {count} in report {report.id}, but got {report.values.size}" }
  }

  unasked = wanted.unasked(event, report.id, definition)
  var readings = List<Reading>()
  for position, item in report.values {
    variable = wanted.variables.get(definition[position]) else continue
    if unasked.has(variable.id) { continue }
    value = single_value(item, variable.format) else fail protocol.unexpected(
      item,
      "one {variable.format.tag} for {variable.name} in report {report.id}",
    )
    readings.push(Reading { variable: definition[position], value })
  }

  readings
}

spec fn is_one(item: Item, format: Format) -> Bool {
  item is :values(actual, values) and actual == format and values.size == 1
}

fn single_value(item: Item, format: Format) -> Value? {
  :values(actual, [value]) = item else return none
  if actual == format { value } else { none }
}

// A variable may be in several of an event's reports. If they disagree, none of them is believed.
fn agreed_values(
  wanted: Request,
  readings: [Reading],
  edit omissions: List<Omission>,
) -> Map<VariableId, Value> {
  claim every variable: VariableId {
    every value: Value {
      (result.get(variable) == value)
        == (reads(readings, variable, value) and not is_disputed(readings, variable))
    }
  }

  claim omissions.size >= old omissions.size
  claim (omissions.size > old omissions.size)
    == any variable: VariableId { is_disputed(readings, variable) }

  var values = Map<VariableId, Value>(), disputed = Set<VariableId>()
  for at, reading in readings {
    invariant every variable, value in values { reads(readings[..at], variable, value) }
    invariant every done in readings[..at] {
      disputed.has(done.variable) or values.get(done.variable) == done.value
    }

    invariant every variable in disputed { is_disputed(readings, variable) }
    invariant omissions.size >= old omissions.size
    invariant (omissions.size > old omissions.size) == (disputed.size > 0)

    earlier = values.put(reading.variable, reading.value) else continue
    if earlier != reading.value {
      name = wanted.variables[reading.variable].name
      omissions.push(:variable(name, earlier, reading.value))
      disputed.add(reading.variable)
    }
  }

  values.retain((variable, _) => not disputed.has(variable))
  values
}

spec fn is_disputed(readings: [Reading], variable: VariableId) -> Bool {
  any one in readings {
    any other in readings {
      one.variable == variable and other.variable == variable and one.value != other.value
    }
  }
}
