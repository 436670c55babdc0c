// Lays out the runs' layers, for a terminal or as CSV.
import csv
import printf
import unicode
import ./layers { Row, Run }
import ./request { Variable }

pub type Style = text | csv

pub fn write(runs: [Run], columns: [Variable], style: Style) -> Text {
  match style {
    :text => runs.map(run => text_table(run, columns)).join("\n")
    :csv => csv_table(runs, columns)
  }
}

fn text_table(run: Run, columns: [Variable]) -> Text {
  rows = [headings(columns)] + run.rows.map(row => cells(row, columns, "-"))
  alignments = List.filled(columns.size + 1, unicode.Align.right)
  "Run {printf.replace_control_chars(run.name)}\n{unicode.format_table(rows, alignments)}"
}

fn csv_table(runs: [Run], columns: [Variable]) -> Text {
  var sheet = csv.Writer.for_people(',', line_ending: :lf)
  sheet.write_row(["run"] + headings(columns))
  for run in runs {
    for row in run.rows { sheet.write_row([run.name] + csv_cells(row, columns)) }
  }

  sheet.take_text()
}

// The CSV writer would mark -5.E+01 as text, in case it's a formula. It knows -5E+01 as a number.
fn csv_cells(row: Row, columns: [Variable]) -> List<Text> {
  var written = cells(row, columns, "")
  for at, column in columns {
    if row.cells.get(column.id) is some(:float(word)) and word.get(0) is some('+' | '-') {
      written[at + 1] = word.replace(".e", "e").replace(".E", "E")
    }
  }

  written
}

fn headings(columns: [Variable]) -> List<Text> {
  // Each column is headed by its variable's name.
  claim result.size == columns.size + 1 and result[0] == "layer"
  claim every at, column in columns { result[at + 1].starts_with(column.name) }

  ["layer"] + columns.map(heading)
}

fn heading(column: Variable) -> Text {
  if column.unit is some(unit) { "{column.name} ({unit})" } else { column.name }
}

fn cells(row: Row, columns: [Variable], missing: Str) -> List<Text> {
  // Each column has its own variable's value, or else the mark for a missing one.
  claim result.size == columns.size + 1 and result[0] == "{row.layer}"
  claim every at, column in columns {
    if row.cells.get(column.id) is some(value) {
      value.is_spelled(result[at + 1])
    } else {
      result[at + 1] == missing
    }
  }

  ["{row.layer}"] + columns.map(column => row.cells.get(column.id)?.text() else missing)
}
