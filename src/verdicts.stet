// Passes, holds or fails a run, by comparing its table with its recipe.
import decimal { Unbounded }
import printf
import ./items { Value }
import ./layers { Row, Run }
import ./recipes { Pair, Recipe }
import ./request { Variable }

pub table Verdict | word: Str | exit_code: u8 {
  passed          | "PASS"    | 0
  held            | "HOLD"    | 1
  failed          | "FAIL"    | 4
}

pub type Finding = layer(i128, Fault) | left_out(line: Int) | stopped(line: Int)

pub type Fault =
  | not_in_recipe
  | missing
  | several_rows(count: Int)
  | no_value(name: Text)
  | below(name: Text, value: Value, bound: Text)
  | above(name: Text, value: Value, bound: Text)

// `recipe` is none if no recipe fits the run.
pub data Judgment { run: Text, recipe: Text?, findings: List<Finding> }

pub fn Judgment.verdict(self) -> Verdict {
  if @findings.any(is_failure) { return :failed }
  if @recipe is none or not @findings.is_empty() { :held } else { :passed }
}

// The worst of the verdicts. With no runs, there's nothing to pass.
pub fn overall(judgments: [Judgment]) -> Verdict {
  given = judgments.map(judgment => judgment.verdict())
  if given.has(:failed) { return :failed }
  if given.is_empty() or given.has(:held) { :held } else { :passed }
}

fn is_failure(finding: Finding) -> Bool {
  match finding {
    :layer(_, :not_in_recipe | :below(_, _, _) | :above(_, _, _)) => true
    :layer(_, :missing | :several_rows(_) | :no_value(_)) | :left_out(_) | :stopped(_) => false
  }
}

pub fn judge(
  run: Run,
  fitting: read Recipe?,
  columns: [Variable],
  omitted_lines: [Int],
  stop_line: Int?,
) -> Judgment {
  recipe = fitting else return Judgment { run: run.name, recipe: none, findings: [] }
  var findings = layer_findings(run.rows, recipe, columns)
  findings.append(omitted_lines.map(line => Finding.left_out(line)))
  if stop_line is some(line) { findings.push(:stopped(line)) }
  Judgment { run: run.name, recipe: recipe.name, findings }
}

fn layer_findings(rows: [Row], recipe: Recipe, columns: [Variable]) -> List<Finding> {
  var by_layer = rows.group_by(row => row.layer)
  for at in 0..recipe.layers.size { _ = by_layer.get_or_insert(at + 1, []) }
  by_layer.keys().sorted().flat_map(layer => {
    layer_faults(layer, by_layer[layer], recipe, columns).map(fault => Finding.layer(layer, fault))
  })
}

fn layer_faults(layer: i128, rows: [Row], recipe: Recipe, columns: [Variable]) -> List<Fault> {
  if layer < 1 or layer > recipe.layers.size { return [:not_in_recipe] }
  if rows.is_empty() { return [:missing] }

  own = recipe.layers[Int(layer) - 1]
  var faults: List<Fault> = if rows.size > 1 { [:several_rows(rows.size)] } else { [] }
  for row in rows {
    for column in columns {
      pair = own.get(column.id) else recipe.common.get(column.id) else continue
      if cell_fault(column.name, row.cells.get(column.id), pair) is some(fault) {
        faults.push(fault)
      }
    }
  }

  faults
}

fn cell_fault(name: Str, cell: read Value?, pair: Pair) -> Fault? {
  value = cell else return :no_value(name)
  number = Unbounded.read(value.text()) else panic("only a column of numbers has limits")
  if pair.low is some(low) and number.compare(low.number) < 0 {
    return :below(name, value, low.written)
  }

  if pair.high is some(high) and number.compare(high.number) > 0 {
    return :above(name, value, high.written)
  }

  none
}

// Writes the verdict, and then each finding that isn't a repeat.
pub fn write(judgment: Judgment) -> Text {
  heading = "{judgment.run}: {judgment.verdict().word} ({judgment.recipe else "no recipe"})"
  lines = [heading] + Set.of(judgment.findings.map(finding => "  {describe(finding)}")).keys()
  lines.map(line => "{printf.replace_control_chars(line)}\n").join("")
}

fn describe(finding: Finding) -> Text {
  match finding {
    :layer(layer, fault) => "layer {layer}: {describe_fault(fault)}"
    :left_out(line) => "line {line}: data left out"
    :stopped(line) => "line {line}: reading stopped"
  }
}

fn describe_fault(fault: Fault) -> Text {
  match fault {
    :not_in_recipe => "not in the recipe"
    :missing => "missing"
    :several_rows(count) => "{count} rows"
    :no_value(name) => "no {name}"
    :below(name, value, bound) => "{name} {value} is below {bound}"
    :above(name, value, bound) => "{name} {value} is above {bound}"
  }
}
