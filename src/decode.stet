// Gives an event's bare values their meaning, by the definitions that the chamber accepted.
import ./items { Format, Item, Value }
import ./protocol { Event, Rejected, Report }
import ./request { Request, Variable }
import ./setup { EventId, Setup, VariableId }

// What one event says about one layer.
pub data Sample { run: Text, layer: i128, measurements: Map<VariableId, Value> }

data Reading { variable: VariableId, value: Value }

// Fails if the event's run or layer isn't known. Calls `warn` about each part that it leaves out.
pub fn sample(wanted: Request, current: Setup, event: Event, warn: fn(Str)) -> Sample {
  var readings = List<Reading>()
  for item in event.reports() {
    labeled = label(wanted, current, event.id, protocol.read_report(item)) catch rejected {
      warn("a report was left out: {rejected.reason}")
      continue
    }

    readings.append(labeled)
  }

  var values = agreed_values(wanted, readings, warn)
  run = "{values.swap_remove(wanted.run.id) else fail unknown(wanted.run)}"
  if run.is_blank() { fail unknown(wanted.run) }
  some(:integer(layer)) = values.swap_remove(wanted.layer.id) else fail unknown(wanted.layer)
  Sample { run, layer, measurements: values }
}

fn unknown(key: Variable) -> Rejected { Rejected { reason: "its {key.name} isn't known" } }

// Returns the requested values in a report. One that doesn't fit rejects the whole report, since it
// suggests that the others aren't where the definition puts them either.
fn label(wanted: Request, current: Setup, event: EventId, report: Report) -> List<Reading> {
  // A report is used exactly when it's defined and linked, and has the right count and types.
  claim succeeds
    == (current.reports.get(report.id) is some(ids)
      and current.linked_to(event).has(report.id)
      and ids.size == report.values.size
      and every at, id in ids {
        if wanted.variables.get(id) is some(variable) { is_one(report.values[at], variable.format) }
      })

  // No value is altered, or given the name of a variable from another position.
  claim if succeeds and current.reports.get(report.id) is some(ids) {
    every reading in result {
      any at, id in ids {
        id == reading.variable
          and report.values[at] is :values(_, [value])
          and value == reading.value
      }
    }
  }

  // Every requested value in it is kept.
  claim if succeeds and current.reports.get(report.id) is some(ids) {
    every id in ids {
      if wanted.variables.has(id) {
        any reading in result { reading.variable == id }
      }
    }
  }

  definition = current.reports.get(report.id)
    else fail Rejected { reason: "report {report.id} has no accepted definition" }
  if not current.linked_to(event).has(report.id) {
    fail Rejected { reason: "report {report.id} has no accepted link to event {event}" }
  }

  if report.values.size != definition.size {
    count = definition.size.with_noun("value", "values")
    fail Rejected { reason: "expected {count} in report {report.id}, but got {report.values.size}" }
  }

  var readings = List<Reading>()
  for position, item in report.values {
    variable = wanted.variables.get(definition[position]) else continue
    value = single_value(item, variable.format) else fail protocol.unexpected(
      item,
      "one {variable.format.tag} for {variable.name} in report {report.id}",
    )
    readings.push(Reading { variable: definition[position], value })
  }

  readings
}

spec fn is_one(item: Item, format: Format) -> Bool {
  item is :values(actual, values) and actual == format and values.size == 1
}

fn single_value(item: Item, format: Format) -> Value? {
  :values(actual, [value]) = item else return none
  if actual == format { value } else { none }
}

// A variable may be in several of an event's reports. If they disagree, none of them is believed.
fn agreed_values(wanted: Request, readings: [Reading], warn: fn(Str)) -> Map<VariableId, Value> {
  var values = Map<VariableId, Value>(), disputed = Set<VariableId>()
  for reading in readings {
    earlier = values.put(reading.variable, reading.value) else continue
    if earlier != reading.value {
      name = wanted.variables[reading.variable].name
      warn("{name} was left out: it's given as both {earlier} and {reading.value}")
      disputed.add(reading.variable)
    }
  }

  values.retain((variable, _) => not disputed.has(variable))
  values
}
