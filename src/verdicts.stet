// Passes, holds or fails a run, by comparing its table with its recipe.
part conformity, proofs/grouping

import decimal { Unbounded }
import printf
import ./items { Value }
import ./layers { Row, Run }
import ./recipes { Pair, Recipe }
import ./request { Variable }

pub table Verdict | word: Str | exit_code: u8 {
  passed          | "PASS"    | 0
  held            | "HOLD"    | 1
  failed          | "FAIL"    | 4
}

pub type Finding =
  | layer(i128, Fault)
  | left_out(line: Int)
  | in_doubt(line: Int)
  | stopped(line: Int)

pub type Fault =
  | not_in_recipe
  | missing
  | several_rows(count: Int)
  | no_value(name: Text)
  | below(name: Text, value: Value, bound: Text)
  | above(name: Text, value: Value, bound: Text)

// `recipe` is none if no recipe fits the run.
pub data Judgment { run: Text, recipe: Text?, findings: List<Finding> }

pub fn Judgment.verdict(self) -> Verdict {
  if @findings.any(is_failure) { return :failed }
  if @recipe is none or not @findings.is_empty() { :held } else { :passed }
}

// The worst of the verdicts. With no runs, there's nothing to pass.
pub fn overall(judgments: [Judgment]) -> Verdict {
  claim (result == :failed) == any judgment in judgments { judgment.verdict() == :failed }
  claim (result == :passed)
    == (judgments.size > 0 and every judgment in judgments { judgment.verdict() == :passed })

  given = judgments.map(judgment => judgment.verdict())
  if given.has(:failed) { return :failed }
  if given.is_empty() or given.has(:held) { :held } else { :passed }
}

fn is_failure(finding: Finding) -> Bool { finding is :layer(_, fault) and fault.is_failure() }

fn Fault.is_failure(self) -> Bool {
  match self {
    :not_in_recipe | :below(_, _, _) | :above(_, _, _) => true
    :missing | :several_rows(_) | :no_value(_) => false
  }
}

pub fn judge(
  run: Run,
  fitting: read Recipe?,
  columns: [Variable],
  omitted_lines: [Int],
  doubted_lines: [Int],
  stop_line: Int?,
) -> Judgment {
  claim result.run == run.name and result.recipe == fitting?.name

  // A run passes exactly when it follows its recipe, with nothing left out or in doubt, and no
  // error.
  claim (result.verdict() == :passed)
    == (fitting is some(recipe)
      and follows(run.rows, recipe, columns)
      and omitted_lines.is_empty()
      and doubted_lines.is_empty()
      and stop_line is none)

  // It fails exactly when one of its rows breaks the recipe, whatever other findings it has.
  claim (result.verdict() == :failed)
    == (fitting is some(recipe) and any_breaks(run.rows, recipe, columns))

  recipe = fitting else return Judgment { run: run.name, recipe: none, findings: [] }
  var findings = layer_findings(run.rows, recipe, columns)
  findings.append(event_findings(omitted_lines, doubted_lines))
  if stop_line is some(line) { findings.push(:stopped(line)) }
  Judgment { run: run.name, recipe: recipe.name, findings }
}

// They're in the order of their lines, and on one line left-out data comes first.
fn event_findings(omitted_lines: [Int], doubted_lines: [Int]) -> List<Finding> {
  claim result.size == omitted_lines.size + doubted_lines.size
  claim not result.any(is_failure)

  omissions = omitted_lines.map(line => (line, Finding.left_out(line)))
  doubts = doubted_lines.map(line => (line, Finding.in_doubt(line)))
  (omissions + doubts).sorted_by(((line, _)) => line).map(((_, finding)) => copy finding)
}

fn layer_findings(rows: [Row], recipe: Recipe, columns: [Variable]) -> List<Finding> {
  claim result.is_empty() == follows(rows, recipe, columns)
  claim result.any(is_failure) == any_breaks(rows, recipe, columns)

  by_layer = rows_by_layer(rows, recipe.layers.size)
  numbers = by_layer.keys().sorted()
  var findings = List<Finding>()
  for at, layer in numbers {
    invariant findings.is_empty()
      == every done in numbers[..at] { is_one_good_row(by_layer[done], recipe, columns) }
    invariant findings.any(is_failure)
      == any done in numbers[..at] { any_breaks(by_layer[done], recipe, columns) }

    faults = layer_faults(layer, by_layer[layer], recipe, columns)
    findings.append(faults.map(fault => Finding.layer(layer, fault)))
  }

  proof judged_by_layer(rows, by_layer, recipe, columns)
  findings
}

// Each of the recipe's layers has an entry, even if it has no rows.
fn rows_by_layer(rows: [Row], layer_count: Size) -> Map<i128, List<Row>> {
  claim is_grouped(rows, result, layer_count)

  var by_layer = rows.group_by(row => row.layer)
  for at in 0..layer_count {
    invariant is_grouped(rows, by_layer, at)

    _ = by_layer.get_or_insert(at + 1, [])
  }

  by_layer
}

fn layer_faults(layer: i128, rows: [Row], recipe: Recipe, columns: [Variable]) -> List<Fault> {
  proved require every row in rows { row.layer == layer }
  proved require rows.size > 0 or 1 <= layer <= recipe.layers.size
  claim result.is_empty() == is_one_good_row(rows, recipe, columns)
  claim result.any(fault => fault.is_failure()) == any_breaks(rows, recipe, columns)

  if layer < 1 or layer > recipe.layers.size { return [:not_in_recipe] }
  if rows.is_empty() { return [:missing] }

  count: List<Fault> = if rows.size > 1 { [:several_rows(rows.size)] } else { [] }
  count + rows.flat_map(row => row_faults(row, recipe, columns))
}

fn row_faults(row: Row, recipe: Recipe, columns: [Variable]) -> List<Fault> {
  require 1 <= row.layer <= recipe.layers.size
  claim result.is_empty() == meets(row, recipe, columns)
  claim result.any(fault => fault.is_failure()) == breaks(row, recipe, columns)

  own = recipe.layers[Int(row.layer) - 1]
  columns.filter_map(column => {
    pair = try (own.get(column.id) else recipe.common.get(column.id))
    cell_fault(column.name, row.cells.get(column.id), pair)
  })
}

fn cell_fault(name: Str, cell: read Value?, pair: Pair) -> Fault? {
  value = cell else return :no_value(name)
  number = Unbounded.read(value.text()) else panic("only a column of numbers has limits")
  if pair.low is some(low) and number.compare(low.number) < 0 {
    return :below(name, value, low.written)
  }

  if pair.high is some(high) and number.compare(high.number) > 0 {
    return :above(name, value, high.written)
  }

  none
}

// Writes the verdict, and then each finding that isn't a repeat.
pub fn write(judgment: Judgment) -> Text {
  heading = "{judgment.run}: {judgment.verdict().word} ({judgment.recipe else "no recipe"})"
  lines = [heading] + Set.of(judgment.findings.map(finding => "  {describe(finding)}")).keys()
  lines.map(line => "{printf.replace_control_chars(line)}\n").join("")
}

fn describe(finding: Finding) -> Text {
  match finding {
    :layer(layer, fault) => "layer {layer}: {describe_fault(fault)}"
    :left_out(line) => "line {line}: data left out"
    :in_doubt(line) => "line {line}: definition in doubt"
    :stopped(line) => "line {line}: reading stopped"
  }
}

fn describe_fault(fault: Fault) -> Text {
  match fault {
    :not_in_recipe => "not in the recipe"
    :missing => "missing"
    :several_rows(count) => "{count} rows"
    :no_value(name) => "no {name}"
    :below(name, value, bound) => "{name} {value} is below {bound}"
    :above(name, value, bound) => "{name} {value} is above {bound}"
  }
}
