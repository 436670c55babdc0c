import ./items { Value }
import ./setup { VariableId }

fn csv_cell(value: Value) -> Text {
  column = Variable { name: "x", id: VariableId(1), format: :float8 }
  row = Row { layer: 1, cells: Map.of_pairs([(column.id, value)]) }
  csv.rows(write([Run { name: "R", rows: [row] }], [column], :csv), ',')[1][2]
}

test "a float reads back from CSV as the same number, however it's spelled" {
  sign = each("", "+", "-")
  digits = each("0", "12", "012", "12.", ".5", "12.50", "0.00000000000000000021")
  word = "{sign}{digits}{each("", "e3", "e-3", "E+003")}"
  number = word.to_float() else panic("the test gives a float")
  expect csv_cell(:float(word)).to_float() == number
}

expect csv_cell(:integer(-5)) == "-5"
expect csv_cell(:text("-5.E+01")) == "'-5.E+01"
