// A model of `check`, which judges the decoder model's rows by a drawn recipe. It shares no code
// with the program.
import ./decoder { Model, ModelRow, columns, placed_runs }

// Bounds, in tenths above the variable's id. A measurement is at 0, or at 5 if it has drifted.
pub table Span | low: Int? | high: Int? {
  unbounded    | none      | none
  wide         | 0         | 5
  steady       | none      | 4
  drifted      | 1         | none
}

pub type Spans = [Span?; 3]  // There's one for each column.
pub type ModelLayers = List<Spans> where 1 <= it.size <= 3
pub data ModelRecipe { common: Spans, layers: ModelLayers, fits_north: Bool }

fn limits_json(spans: Spans) -> Text {
  var pairs = List<Text>()
  for at, column in columns {
    span = spans[at] else continue
    bounds =
      [span.low, span.high].map(bound => bound.map(digit => "{column.id}.{digit}") else "null")
    pairs.push("\"{column}\": [{bounds.join(", ")}]")
  }

  "\{{pairs.reversed().join(", ")}}"
}

pub fn ModelRecipe.json(self) -> Text {
  """
    \{"recipes": [\{"name": "X", "prefix": "{if @fits_north { "" } else { "so" }}",
      "limits": {limits_json(@common)}, "layers": [{@layers.map(limits_json).join(", ")}]}]}
    """
}

fn ModelRecipe.faults(self, layer: Int, rows: [ModelRow]) -> List<Text> {
  own = @layers.get(layer - 1) else return rows.map(_ => copy "not in the recipe")
  var faults = List<Text>()
  if rows.size != 1 {
    faults.push(if rows.size == 0 { "missing" } else { "{rows.size} rows" })
  }

  for row in rows {
    for at, column in columns {
      span = own[at] else @common[at] else continue
      cell = row.cells[at]
      tenths = cell.replace(".", "").to_int() else {
        faults.push("no {column}")
        continue
      }

      offset = tenths - Int(column.id) * 10
      if span.low is some(low) and offset < low {
        faults.push("{column} {cell} is below {column.id}.{low}")
      }

      if span.high is some(high) and offset > high {
        faults.push("{column} {cell} is above {column.id}.{high}")
      }
    }
  }

  faults
}

fn findings_for(model: Model, run: Str, recipe: ModelRecipe) -> List<Text> {
  var findings = List<Text>()
  for layer in 1..=3 {
    rows = model.rows.filter(row => row.run == run and row.layer == "{layer}")
    for fault in recipe.faults(layer, rows) { findings.push_unique("  layer {layer}: {fault}") }
  }

  for at, event in model.events {
    is_near = placed_runs(model.events[..at]).last() == run
      or placed_runs(model.events[at..]).first() == run
    counts = event.run == run or (event.run is none and is_near)
    if model.left_out.has(event.line) and counts {
      findings.push("  line {event.line}: data left out")
    }

    if event.run == run and model.doubts.any(doubt => doubt.line == event.line) {
      findings.push("  line {event.line}: definition in doubt")
    }
  }

  findings
}

// The lines that `check` prints. If `is_broken`, the conversation is followed by an error.
pub fn printed_verdicts(model: Model, recipe: ModelRecipe, is_broken: Bool) -> List<Text> {
  var printed = List<Text>()
  for run in Set.of(model.rows.map(row => copy row.run)) {
    if run == "north" and not recipe.fits_north {
      printed.push("north: HOLD (no recipe)")
      continue
    }

    var findings = findings_for(model, run, recipe)
    if is_broken {
      findings.push("  line {model.lines.size + 1}: reading stopped")
    }

    is_failed = findings.any(text => text.contains(" is ") or text.contains(" not "))
    verdict = if is_failed { "FAIL" } else if findings.is_empty() { "PASS" } else { "HOLD" }
    printed.append(["{run}: {verdict} (X)"] + findings)
  }

  printed
}
