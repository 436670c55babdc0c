// Gathers samples into a table of layers for each run.
import ./decode { Sample }
import ./items { Value }
import ./setup { VariableId }

pub type Cells = Map<VariableId, Value>
pub data Row { layer: i128, cells: Cells }
pub data Run { name: Text, rows: List<Row> }

// By run, and then by layer. A layer has several rows only if its samples disagree.
pub type Layers { by_run: Map<Text, Map<i128, List<Cells>>> }

pub fn Layers.new() -> Layers { Layers { by_run: Map() } }

pub type Added = agrees | conflicts

pub fn Layers.add(edit self, sample: Sample) -> Added {
  edit rows = @by_run.get_or_insert(sample.run, Map()).get_or_insert(sample.layer, [])
  add_to_layer(edit rows, sample.measurements)
}

// Fills in the layer's latest row, or starts another if that would change one of its values.
fn add_to_layer(edit rows: List<Cells>, cells: Cells) -> Added {
  // No measurement is overwritten, and every new one is recorded.
  claim rows.size >= (old rows).size and every at, row in old rows { has_all(rows[at], row) }
  claim rows.last() is some(latest) and has_all(latest, cells)

  latest = rows.last() else {
    rows.push(cells)
    return :agrees
  }

  if cells.any((variable, value) => latest.get(variable) is some(earlier) and earlier != value) {
    rows.push(cells)
    return :conflicts
  }

  rows[rows.size - 1] = merged(latest, cells)
  :agrees
}

fn merged(take row: Cells, cells: Cells) -> Cells {
  for variable, value in cells { row[variable] = value }
  row
}

spec fn has_all(row: Cells, cells: Cells) -> Bool {
  every variable, value in cells { row.get(variable) == value }
}

// Runs are in the order in which they first appeared, and their layers are in numerical order.
pub fn Layers.runs(self) -> List<Run> {
  @by_run.map((name, by_layer) => {
    rows =
      by_layer.keys().sorted().flat_map(layer => by_layer[layer].map(cells => Row { layer, cells }))
    Run { name, rows }
  })
}
