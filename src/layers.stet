// Gathers samples into a table of layers for each run.
import ./decode { Sample }
import ./items { Value }
import ./setup { VariableId }

pub type Cells = Map<VariableId, Value>
pub data Row { layer: i128, cells: Cells }
pub data Run { name: Text, rows: List<Row> }

// By run, and then by layer. A layer has several rows only if its samples disagree.
pub type Layers { by_run: Map<Text, Map<i128, List<Cells>>> }

// One value, and its place in the tables.
pub data Entry { run: Text, layer: i128, variable: VariableId, value: Value }

pub spec fn Layers.holds(self, entry: Entry) -> Bool {
  @by_run.get(entry.run) is some(by_layer)
    and by_layer.get(entry.layer) is some(rows)
    and any_has(rows, entry.variable, entry.value)
}

spec fn any_has(rows: [Cells], variable: VariableId, value: Value) -> Bool {
  any row in rows { row.get(variable) == value }
}

pub spec fn shows(runs: [Run], entry: Entry) -> Bool {
  any run in runs {
    run.name == entry.run and any row in run.rows {
      row.layer == entry.layer and row.cells.get(entry.variable) == entry.value
    }
  }
}

pub fn Layers.new() -> Layers {
  claim every entry: Entry { not result.holds(entry) }

  Layers { by_run: Map() }
}

pub type Added = agrees | conflicts

pub fn Layers.add(edit self, sample: Sample) -> Added {
  // The sample's values go under its own run and layer, and no other value comes or goes.
  claim every entry: Entry {
    is_added = entry.run == sample.run
      and entry.layer == sample.layer
      and sample.measurements.get(entry.variable) == entry.value
    @holds(entry) == ((old self).holds(entry) or is_added)
  }

  edit rows = @by_run.get_or_insert(sample.run, Map()).get_or_insert(sample.layer, [])
  add_to_layer(edit rows, sample.measurements)
}

// Fills in the layer's latest row, or starts another if that would change one of its values.
fn add_to_layer(edit rows: List<Cells>, cells: Cells) -> Added {
  // No measurement is overwritten, and every new one is recorded.
  claim rows.size >= (old rows).size and every at, row in old rows { has_all(rows[at], row) }
  claim rows.last() is some(latest) and has_all(latest, cells)

  // None is made up.
  claim every variable: VariableId {
    every value: Value {
      any_has(rows, variable, value)
        == (any_has(old rows, variable, value) or cells.get(variable) == value)
    }
  }

  // A layer only gets a second row with a conflict.
  claim (result == :conflicts) == (rows.size > max(old rows.size, 1))

  latest = rows.last() else {
    rows.push(cells)
    return :agrees
  }

  if cells.any((variable, value) => latest.get(variable) is some(earlier) and earlier != value) {
    rows.push(cells)
    return :conflicts
  }

  rows[rows.size - 1] = merged(latest, cells)
  :agrees
}

fn merged(take row: Cells, cells: Cells) -> Cells {
  for variable, value in cells { row[variable] = value }
  row
}

spec fn has_all(row: Cells, cells: Cells) -> Bool {
  every variable, value in cells { row.get(variable) == value }
}

// Runs are in the order in which they first appeared, and their layers are in numerical order.
pub fn Layers.runs(self) -> List<Run> {
  claim every entry: Entry { shows(result, entry) == @holds(entry) }

  @by_run.map((name, by_layer) => {
    rows =
      by_layer.keys().sorted().flat_map(layer => by_layer[layer].map(cells => Row { layer, cells }))
    Run { name, rows }
  })
}
