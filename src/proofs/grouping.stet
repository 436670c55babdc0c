// Why a run can be judged one layer at a time.
part of verdicts

spec fn is_one_good_row(rows: [Row], recipe: Recipe, columns: [Variable]) -> Bool {
  rows.size == 1 and meets(rows[0], recipe, columns)
}

spec fn is_grouped(rows: [Row], by_layer: Map<i128, List<Row>>, layer_count: Size) -> Bool {
  (every row in rows { by_layer.has(row.layer) })
    and (every at in 0..layer_count { by_layer.has(at + 1) })
    and every layer, group in by_layer {
      identical(group, rows.filter(row => row.layer == layer))
        and (group.size > 0 or 1 <= layer <= layer_count)
    }
}

proof fn judged_by_layer(
  rows: [Row],
  by_layer: Map<i128, List<Row>>,
  recipe: Recipe,
  columns: [Variable],
) {
  require is_grouped(rows, by_layer, recipe.layers.size)
  claim follows(rows, recipe, columns)
    == every _, group in by_layer { is_one_good_row(group, recipe, columns) }
  claim any_breaks(rows, recipe, columns)
    == any _, group in by_layer { any_breaks(group, recipe, columns) }

  prove every layer, group in by_layer {
    every same in group {
      same.layer == layer and any row in rows { identical(same, row) }
    }
  }

  prove every at in 0..recipe.layers.size {
    by_layer[at + 1].size == rows.count(row => row.layer == at + 1)
  }
}
