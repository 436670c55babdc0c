// What it means for a run's rows to follow a recipe, or to break it. This is for claims.
part of verdicts

// They're exactly the recipe's layers, one row each, and each row meets its limits.
pub spec fn follows(rows: [Row], recipe: Recipe, columns: [Variable]) -> Bool {
  (every row in rows { meets(row, recipe, columns) })
    and every at in 0..recipe.layers.size { rows.count(row => row.layer == at + 1) == 1 }
}

pub spec fn any_breaks(rows: [Row], recipe: Recipe, columns: [Variable]) -> Bool {
  any row in rows { breaks(row, recipe, columns) }
}

// Its layer is in the recipe, and every limited value is present and within its limits.
spec fn meets(row: Row, recipe: Recipe, columns: [Variable]) -> Bool {
  1 <= row.layer <= recipe.layers.size and every column in columns {
    if pair_for(recipe, row.layer, column) is some(pair) {
      row.cells.get(column.id) is some(value) and is_within(value, pair)
    }
  }
}

// Its layer isn't in the recipe, or it has a value that's outside its limits.
spec fn breaks(row: Row, recipe: Recipe, columns: [Variable]) -> Bool {
  not (1 <= row.layer <= recipe.layers.size) or any column in columns {
    pair_for(recipe, row.layer, column) is some(pair)
      and row.cells.get(column.id) is some(value)
      and not is_within(value, pair)
  }
}

spec fn pair_for(recipe: Recipe, layer: Int, column: Variable) -> Pair? {
  own = try recipe.layers.get(layer - 1)
  if own.has(column.id) { own.get(column.id) } else { recipe.common.get(column.id) }
}

spec fn is_within(value: Value, pair: Pair) -> Bool {
  Unbounded.read(value.text()) is some(number)
    and (if pair.low is some(low) { number.compare(low.number) >= 0 })
    and (if pair.high is some(high) { number.compare(high.number) <= 0 })
}
