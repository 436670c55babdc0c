fn cells(values: [(u64, Int)]) -> Cells {
  Map.of(values, ((id, number)) => (VariableId(id), Value.integer(number)))
}

fn Layers.put(edit self, run: Str, layer: Int, values: [(u64, Int)]) -> Added {
  @add(Sample { run, layer, measurements: cells(values) })
}

test "several events, and their repeats, fill in one row" {
  var layers = Layers.new()
  expect layers.put("R", 1, [(1, 5)]) == :agrees
  expect layers.put("R", 1, [(2, 6)]) == :agrees
  expect layers.put("R", 1, [(1, 5)]) == :agrees
  expect layers.runs()[0].rows == [Row { layer: 1, cells: cells([(1, 5), (2, 6)]) }]
}

test "a sample that disagrees gets its own row, and borrows nothing from the first" {
  var layers = Layers.new()
  expect layers.put("R", 1, [(1, 5), (2, 6)]) == :agrees
  expect layers.put("R", 1, [(3, 8), (1, 7)]) == :conflicts
  expect layers.runs()[0].rows.map(row => row.cells)
    == [cells([(1, 5), (2, 6)]), cells([(1, 7), (3, 8)])]
}

test "interleaved runs are kept apart, and their layers are sorted" {
  var layers = Layers.new()
  expect layers.put("B", 10, [(1, 5)]) == :agrees
  expect layers.put("A", 10, [(1, 6)]) == :agrees
  expect layers.put("B", 9, [(1, 7)]) == :agrees
  expect layers.runs().map(run => "{run.name} {run.rows.map(row => row.layer)}").join(" ")
    == "B [9, 10] A [10]"
}
