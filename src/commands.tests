// Decodes and checks drawn conversations, and compares the results with those of a model. The model
// shares no code with the program, and looks back through plain lists for all that it needs.
import ./drawn_requests { EventNumber, Quantity, ReportNumber, Wish, Wishes, mended, request_for }
import ./helpers { define, enable, link }
import ./outcome { Remark }

// Events 500 and 501 each give a part of a layer's row, and event 502 isn't requested.
fn two_event_request() -> Request {
  request_for([
    Wish { report: 10, quantities: [:run, :layer], events: [500, 501] },
    Wish { report: 11, quantities: [:temperature, :pressure], events: [500] },
    Wish { report: 12, quantities: [:thickness], events: [501] },
  ])
}

table is_asked(event: EventNumber, quantity: Quantity) -> Bool {
  500 or 501 | :run or :layer            => true
  500        | :temperature or :pressure => true
  501        | :thickness                => true
  _          | _                         => false
}

const columns = [Quantity.temperature, :pressure, :thickness]

table Layout | ids: Str {
  identity   | "1001 1002"
  climate    | "2001 2002"
  thickness  | "2003"
  swapped    | "2002 2001"
  foreign    | "9 2003 2001"
  whole      | "2003 1002 2002 1001 2001"
}

type Order =
  | define(ReportNumber, Layout)
  | delete(ReportNumber)
  | delete_all
  | link(EventNumber, ReportNumber)
  | unlink(EventNumber)
  | disable(EventNumber)

const subscription: List<Order> = [
  :define(10, :identity),
  :define(11, :climate),
  :define(12, :thickness),
  :link(500, 10),
  :link(500, 11),
  :link(501, 10),
  :link(501, 12),
  :link(502, 10),
  :link(502, 11),
]

type Response = accepts | refuses | aborts | waits

// What may be wrong with one report. A :stray one is sent whether or not the event has it.
type Fault = missing | stray | short | long | mistyped | too_large | contradicted | laid_out(Layout)

// A conversation has two layers, and each test says what their numbers are.
type Layer = lower | upper
data LayerNumbers { lower: Int, upper: Int }

type RunName = south | north
data Occasion { event: EventNumber, run: RunName, layer: Layer, has_drifted: Bool }

type Happening =
  | accepted(Order)
  | asked(Order, Response)
  | late_response(Response, is_oldest: Bool)  // To the oldest waiting request, or the latest.
  | resubscription
  | event(Occasion)
  | faulty_event(Occasion, ReportNumber, Fault)
  | annotated_event(EventNumber)

data Field { tag: Text, word: Text, is_in_range: Bool = true }
data ModelRow { run: Text, layer: Text, cells: List<Text> }  // A missing value is "".

data ModelEvent { line: Int, run: Text?, has_layer: Bool }

// The run of each event that went into a table.
fn placed_runs(events: [ModelEvent]) -> List<Text> {
  events.filter(event => event.has_layer).filter_map(event => copy event.run)
}

// `raised_by` is the line of an S2F33.
data ModelDoubt { line: Int, report: ReportNumber, raised_by: Int }

data Model {
  numbers: LayerNumbers,
  lines: List<Text> = [],
  accepted: List<Order> = [],
  waiting: List<(Int, Order)> = [],  // A request's line is its transaction number too.
  rows: List<ModelRow> = [],
  events: List<ModelEvent> = [],
  left_out: Set<Int> = Set(),  // The lines of the events that are left out, in whole or in part.
  doubts: List<ModelDoubt> = [],
  remarks: List<Text> = [],
}

fn Order.sml(self) -> Text {
  match self {
    :define(report, layout) => define("{report}: {layout.ids}")
    :delete(report) => define("{report}:")
    :delete_all => define("")
    :link(event, report) => link("{event}: {report}")
    :unlink(event) => link("{event}:")
    :disable(event) => enable(false, "{event}")
  }
}

table function_of(order: Order) -> Int {
  :define(_, _) or :delete(_) or :delete_all => 33
  :link(_, _) or :unlink(_)                  => 35
  :disable(_)                                => 37
}

fn Model.ask(edit self, order: Order, response: Response) {
  line = @lines.size + 1
  @lines.push(order.sml().trim().replace(" W ", " W #{line} "))
  @respond(line, order, response)
}

fn Model.respond(edit self, line: Int, order: Order, response: Response) {
  function = function_of(order)
  match response {
    :accepts => @lines.push("S2F{function + 1} #{line} <B 0> .")
    :refuses => @lines.push("S2F{function + 1} #{line} <B 1> .")
    :aborts => @lines.push("S2F0 #{line} .")
    :waits => @waiting.push((line, order))
  }

  if response == :accepts { @accepted.push(order) }
  if response is :refuses | :aborts {
    @remarks.push("note: the S2F{function} on line {line} was refused")
    @doubts.retain(doubt => doubt.raised_by != line)
  }
}

fn Model.latest_layout(self, report: ReportNumber) -> Layout {
  for order in reverse @accepted {
    if order is :define(defined, layout) and defined == report { return layout }
  }

  panic("the subscription defines every report")
}

// The orders that were accepted since the last of these.
fn Model.since(self, ends: [Order]) -> [Order] {
  last = @accepted.find_last_where(order => ends.has(order)) else -1
  @accepted[last + 1..]
}

fn Model.is_in_force(self, event: EventNumber, report: ReportNumber) -> Bool {
  @since([:delete(report), :delete_all]).has(:define(report, @latest_layout(report)))
    and @since([:delete(report), :delete_all, :unlink(event)]).has(:link(event, report))
}

fn Layout.quantities(self) -> List<Quantity?> {
  @ids.words().map(id => copy Quantity.all.first_where(quantity => "{quantity.id}" == id))
}

// A measurement starts with its variable's id, so one in the wrong column would show.
fn Occasion.fields(self, layout: Layout, numbers: LayerNumbers) -> List<Field> {
  layer = if @layer == :lower { numbers.lower } else { numbers.upper }
  layout.quantities().map(held => match held {
    none => Field { tag: "B", word: "1 2" }
    some(:run) => Field { tag: "A", word: "'{@run}'" }
    some(:layer) => Field { tag: "U2", word: "{layer}" }
    some(quantity) => Field { tag: "F4", word: "{quantity.id}.{if @has_drifted { 5 } else { 0 }}" }
  })
}

// The values in each copy of a report that the chamber sends.
fn Model.copies(
  self,
  occasion: Occasion,
  report: ReportNumber,
  fault: Fault?,
) -> List<List<Field>> {
  layout = @latest_layout(report)
  var fields = occasion.fields(layout, @numbers)
  last = fields.size - 1
  match fault {
    // The chamber goes on sending a report that was unlinked or deleted.
    none => if not @accepted.has(:link(occasion.event, report)) { return [] }
    some(:missing) => return []
    some(:stray) => {}
    some(:short) => fields.truncate(last)
    some(:long) => fields.push(Field { tag: "F4", word: "1" })
    some(:mistyped) => fields[last] = Field { tag: "F8", word: "1" }
    some(:too_large) => {
      word: Text = if fields[last].tag == "U2" { "65536" } else { "1e39" }
      fields[last] = Field { tag: fields[last].tag, word, is_in_range: false }
    }
    some(:contradicted) => {
      return [
        fields,
        Occasion { ..occasion, layer: :lower, has_drifted: true }.fields(layout, @numbers),
      ]
    }
    some(:laid_out(other)) => fields = occasion.fields(other, @numbers)
  }

  [fields]
}

// Returns none if the report has to be left out.
fn Model.readings(
  self,
  event: EventNumber,
  report: ReportNumber,
  fields: [Field],
) -> List<(Quantity, Text)>? {
  expected = @latest_layout(report).quantities()
  if not @is_in_force(event, report) or fields.size != expected.size { return none }
  var readings = List<(Quantity, Text)>()
  for at, field in fields {
    quantity = expected[at] else continue
    if not is_asked(event, quantity) { continue }
    if field.tag != quantity.tag or not field.is_in_range { return none }
    readings.push((quantity, field.word.replace("'", "")))
  }

  readings
}

fn Model.warn(edit self, text: Str) { @remarks.push("warning: line {@lines.size}: {text}") }

fn Model.leave_out(edit self, what: Str) {
  @left_out.add(@lines.size)
  @warn("{what} was left out")
}

fn Model.send_event(edit self, occasion: Occasion, faulty: ReportNumber?, fault: Fault?) {
  var sent = List<(ReportNumber, List<Field>)>(), written = List<(Int, Text)>()
  for report in 10..=12 {
    for fields in @copies(occasion, report, if report == faulty { fault } else { none }) {
      sent.push((report, fields))
      written.push((report, fields.map(field => "<{field.tag} {field.word}>").join(" ")))
    }
  }

  @lines.push(helpers.event(occasion.event, written).trim())
  if occasion.event == 502 { return }

  var readings = List<(Quantity, Text)>()
  for (report, fields) in sent {
    match @readings(occasion.event, report, fields) {
      some(usable) => readings.extend(usable)
      none => @leave_out("a report")
    }
  }

  (run, layer) = (@agreed(readings, :run), @agreed(readings, :layer))
  @record(ModelRow { run, layer, cells: columns.map(column => @agreed(readings, column)) })

  @events.push(ModelEvent {
    line: @lines.size,
    run: if run == "" { none } else { run },
    has_layer: layer != "",
  })

  if run == "" or layer == "" { return }
  for (report, fields) in sent {
    if @readings(occasion.event, report, fields) is not none { @raise_doubts(report) }
  }
}

fn Model.send_annotated(edit self, event: EventNumber) {
  identity: Text = "<L <U4 1001> <A 'south'>> <L <U4 1002> <U2 {@numbers.lower}>>"
  @lines.push(helpers.event(event, [(10, identity)]).trim().replace("S6F11", "S6F13"))
  if event == 502 { return }
  @leave_out("the event")
  @events.push(ModelEvent { line: @lines.size, run: none, has_layer: false })
}

fn Model.raise_doubts(edit self, report: ReportNumber) {
  used = @latest_layout(report)
  for (raised_by, order) in @waiting {
    :define(named, layout) = order else continue
    if named == report and layout != used and layout.quantities().size == used.quantities().size {
      @doubts.push(ModelDoubt { line: @lines.size, report, raised_by })
    }
  }
}

fn Model.agreed(edit self, readings: [(Quantity, Text)], quantity: Quantity) -> Text {
  var words = readings.filter(reading => reading.0 == quantity).map(reading => copy reading.1)
  words.dedup()
  for _ in 1..words.size { @leave_out("{quantity}") }
  if words is [word] { word } else { "" }
}

fn Model.record(edit self, new: ModelRow) {
  if new.run == "" or new.layer == "" { return @leave_out("the event") }
  at = @rows.find_last_where(row => row.run == new.run and row.layer == new.layer)
    else return @rows.push(new)
  merged = List.filled_by(3, column => {
    Set.of([@rows[at].cells[column], new.cells[column]]).filter(cell => cell != "").keys()
  })

  if merged.all(values => values.size <= 1) {
    @rows[at].cells = merged.map(values => values.join(""))
  } else {
    @warn("run {new.run}, layer {new.layer} has new values, so it gets another row")
    @rows.push(new)
  }
}

fn modeled(happenings: [Happening], numbers: LayerNumbers) -> Model {
  var model = Model { numbers }
  for happening in [Happening.resubscription] + happenings {
    match happening {
      :accepted(order) => model.ask(order, :accepts)
      :asked(order, response) => model.ask(order, response)
      :late_response(response, is_oldest) => if not model.waiting.is_empty() {
        (line, order) = model.waiting.remove(if is_oldest { 0 } else { model.waiting.size - 1 })
        model.respond(line, order, response)
      }
      :resubscription => for order in subscription { model.ask(order, :accepts) }
      :event(occasion) => model.send_event(occasion, none, none)
      :faulty_event(occasion, report, fault) => model.send_event(occasion, report, fault)
      :annotated_event(event) => model.send_annotated(event)
    }
  }

  for (line, order) in model.waiting {
    sent = "the S2F{function_of(order)} on line {line}"
    model.remarks.push("warning: {sent} has no reply, so it isn't counted as accepted")
  }

  for doubt in model.doubts {
    text = "warning: line {doubt.line}: report {doubt.report} may have been redefined"
    model.remarks.push_unique(text)
  }

  runs = model.rows.map(row => copy row.run)
  model.rows.sort_by(row => (row.run != runs[0], row.layer == "{numbers.upper}"))
  for row in model.rows {
    missing = [0, 1, 2].filter(at => row.cells[at] == "").map(at => columns[at].name).join(" or ")
    if missing != "" {
      model.remarks.push("warning: run {row.run}, layer {row.layer} has no {missing}")
    }
  }

  if runs.is_empty() {
    model.remarks.push("note: the requested events reported no layers")
  }

  model
}

// No run is named west.
const selections: List<Text?> = [none, "south", "north", "west"]

// Whether an event is the run's own, or has no run and is beside or between the run's own.
fn Model.concerns(self, at: Int, run: Str) -> Bool {
  if @events[at].run is some(own) { return own == run }
  (earlier, later) = (placed_runs(@events[..at]), placed_runs(@events[at..]))
  earlier.last() == run or later.first() == run or (earlier.has(run) and later.has(run))
}

// What's left to print with --run.
fn Model.selected(self, only: Text?) -> Model {
  run = only else return self
  var model = self, hidden = List<Int>()
  model.rows.retain(row => row.run == run)
  model.remarks.retain(text => not text.starts_with("warning: run ") or text.contains(" {run},"))
  for at, event in @events {
    if @concerns(at, run) { continue }
    model.remarks.retain(text => not text.starts_with("warning: line {event.line}:"))
    if event.run is none { hidden.push(event.line) }
  }

  if not hidden.is_empty() {
    model.remarks.push("note: events with no known run were left out")
  }

  if model.rows.is_empty() { model.remarks.push("warning: no run is named \"{run}\"") }
  model
}

// The text tables, with one space between cells.
fn Model.text_lines(self) -> List<Text> {
  var lines = List<Text>()
  for at, row in @rows {
    if at == 0 or row.run != @rows[at - 1].run {
      if at > 0 { lines.push("") }
      lines.append(["Run {row.run}", "layer temperature pressure thickness"])
    }

    lines.push("{row.layer} {row.cells.map(cell => cell.pad_end(1, '-')).join(" ")}")
  }

  lines
}

// The model says what's left out or refused, and other tests have the wording of the reasons.
fn without_reason(remark: Remark) -> Text {
  text = "{remark.severity}: {remark.text}"
  for verdict in ["left out", "refused"] {
    if text.cut_text(verdict) is (subject, some(_)) { return subject + verdict }
  }

  text
}

fn expect_as_modeled(happenings: [Happening]) {
  // As text, these layers would sort the other way.
  model = modeled(happenings, LayerNumbers { lower: 9, upper: 10 })
  for only in selections { expect_decoded(model.selected(only), only) }
}

fn expect_decoded(model: Model, only: Text?) {
  (wanted, log) = (two_event_request(), model.lines.join("\n"))
  outcome = write_layers(wanted, log, :csv, only)
  rows = model.rows.map(row => "{row.run},{row.layer},{row.cells.join(",")}\n")
  expect outcome.output == "run,layer,temperature,pressure,thickness\n{rows.join("")}"
  expect outcome.remarks.map(without_reason).sorted() == model.remarks.sorted()
  expect outcome.exit_code()
    == if model.remarks.any(text => text.starts_with("warning")) { 1 } else { 0 }

  printed = write_layers(wanted, log, :text, only).output
  expect printed.lines().map(line => line.words().list().join(" ")) == model.text_lines()
}

// Four lists make for longer conversations, in which layers come up again.
test "decoding matches the model, whatever is defined, linked and reported" (
  stretches: [List<Happening>; 4],
) {
  expect_as_modeled(stretches.flat_map(stretch => copy stretch))
}

test "decoding matches the model for each fault in each report, after each kind of order" {
  first = Occasion { event: 500, run: :south, layer: :upper, has_drifted: false }
  second = Occasion { ..first, event: 501 }
  orders: List<Order> = [
    :define(11, :whole),
    :define(12, :foreign),
    :delete(11),
    :delete_all,
    :link(500, 12),
    :unlink(501),
    :disable(500),
  ]
  faults: List<Fault> = [
    :missing,
    :stray,
    :short,
    :long,
    :mistyped,
    :too_large,
    :contradicted,
    :laid_out(:swapped),
  ]
  for order in orders {
    for fault in faults {
      for report in 10..=12 {
        expect_as_modeled([
          :accepted(order),
          :faulty_event(first, report, fault),
          :faulty_event(second, report, fault),
          :event(Occasion { ..first, has_drifted: true }),
        ])
      }
    }
  }
}

test "both commands match the model for each order of events, with or without a run or a layer" {
  set_time_limit(120s)
  south = Occasion { event: 500, run: :south, layer: :lower, has_drifted: false }
  kinds: List<Happening> = [
    :event(south),
    :event(Occasion { ..south, run: :north }),
    :faulty_event(south, 10, :missing),
    :faulty_event(Occasion { ..south, layer: :upper }, 10, :contradicted),
  ]
  happenings = List.filled_by(5, _ => kinds[each(0..4)])
  expect_as_modeled(happenings)
  expect_checked_as_modeled(happenings, one_free_layer, is_broken: false)
}

// Bounds, in tenths above the variable's id. A measurement is at 0, or at 5 if it has drifted.
table Span  | low: Int? | high: Int? {
  unbounded | none      | none
  wide      | 0         | 5
  steady    | none      | 4
  drifted   | 1         | none
}

type Spans = [Span?; 3]  // There's one for each column.
type ModelLayers = List<Spans> where 1 <= it.size <= 3
data ModelRecipe { common: Spans, layers: ModelLayers, fits_north: Bool }

const one_free_layer = ModelRecipe { common: [none; 3], layers: [[none; 3]], fits_north: true }

fn limits_json(spans: Spans) -> Text {
  var pairs = List<Text>()
  for at, column in columns {
    span = spans[at] else continue
    bounds =
      [span.low, span.high].map(bound => bound.map(digit => "{column.id}.{digit}") else "null")
    pairs.push("\"{column}\": [{bounds.join(", ")}]")
  }

  "\{{pairs.reversed().join(", ")}}"
}

fn ModelRecipe.json(self) -> Text {
  """
    \{"recipes": [\{"name": "X", "prefix": "{if @fits_north { "" } else { "so" }}",
      "limits": {limits_json(@common)}, "layers": [{@layers.map(limits_json).join(", ")}]}]}
    """
}

fn ModelRecipe.faults(self, layer: Int, rows: [ModelRow]) -> List<Text> {
  own = @layers.get(layer - 1) else return rows.map(_ => copy "not in the recipe")
  var faults = List<Text>()
  if rows.size != 1 {
    faults.push(if rows.size == 0 { "missing" } else { "{rows.size} rows" })
  }

  for row in rows {
    for at, column in columns {
      span = own[at] else @common[at] else continue
      cell = row.cells[at]
      tenths = cell.replace(".", "").to_int() else {
        faults.push("no {column}")
        continue
      }

      offset = tenths - Int(column.id) * 10
      if span.low is some(low) and offset < low {
        faults.push("{column} {cell} is below {column.id}.{low}")
      }

      if span.high is some(high) and offset > high {
        faults.push("{column} {cell} is above {column.id}.{high}")
      }
    }
  }

  faults
}

fn Model.findings(self, run: Str, recipe: ModelRecipe) -> List<Text> {
  var findings = List<Text>()
  for layer in 1..=3 {
    rows = @rows.filter(row => row.run == run and row.layer == "{layer}")
    for fault in recipe.faults(layer, rows) { findings.push_unique("  layer {layer}: {fault}") }
  }

  for at, event in @events {
    is_near = placed_runs(@events[..at]).last() == run or placed_runs(@events[at..]).first() == run
    counts = event.run == run or (event.run is none and is_near)
    if @left_out.has(event.line) and counts { findings.push("  line {event.line}: data left out") }
    if event.run == run and @doubts.any(doubt => doubt.line == event.line) {
      findings.push("  line {event.line}: definition in doubt")
    }
  }

  findings
}

fn expect_checked_as_modeled(happenings: [Happening], recipe: ModelRecipe, is_broken: Bool) {
  // A recipe's layers count from 1, so these can make a complete run.
  model = modeled(happenings, LayerNumbers { lower: 1, upper: 2 })
  for only in selections {
    expect_checked(model.selected(only), recipe, is_broken, only)
  }
}

fn expect_checked(model: Model, recipe: ModelRecipe, is_broken: Bool, only: Text?) {
  wanted = two_event_request()
  var expected = List<Text>()
  for run in Set.of(model.rows.map(row => copy row.run)) {
    if run == "north" and not recipe.fits_north {
      expected.push("north: HOLD (no recipe)")
      continue
    }

    var findings = model.findings(run, recipe)
    if is_broken {
      findings.push("  line {model.lines.size + 1}: reading stopped")
    }

    is_failed = findings.any(text => text.contains(" is ") or text.contains(" not "))
    verdict = if is_failed { "FAIL" } else if findings.is_empty() { "PASS" } else { "HOLD" }
    expected.append(["{run}: {verdict} (X)"] + findings)
  }

  var log = model.lines.join("\n")
  if is_broken { log += "\n?" }
  outcome = write_verdicts(wanted, recipes.parse(recipe.json(), wanted.measurements()), log, only)
  expect outcome.output == expected.map(line => "{line}\n").join("")
  expect outcome.remarks == write_layers(wanted, log, :text, only).remarks

  has_failure = expected.any(line => line.contains("FAIL"))
  needs_attention = expected.is_empty()
    or expected.any(line => line.contains("HOLD"))
    or model.remarks.any(text => text.starts_with("warning"))
  expect outcome.exit_code()
    == if is_broken { 2 } else if has_failure { 4 } else if needs_attention { 1 } else { 0 }
}

fn complete_runs() -> List<Happening> {
  var happenings = List<Happening>()
  for run in RunName.all {
    for layer in Layer.all {
      for event in 500..=501 {
        happenings.push(:event(Occasion { event, run, layer, has_drifted: false }))
      }
    }
  }

  happenings
}

test "checking matches the model, whatever the recipe and the conversation" (
  stretches: [List<Happening>; 3],
  recipe: ModelRecipe,
  is_broken: Bool,
) {
  expect_checked_as_modeled(stretches.flat_map(stretch => copy stretch), recipe, is_broken)
}

test "checking matches the model, whatever comes around runs that would pass" (
  earlier: List<Happening>,
  later: List<Happening>,
) {
  own: Spans = [:wide, none, none]
  recipe = ModelRecipe { common: [:drifted, :wide, none], layers: [own, own], fits_north: true }
  happenings = earlier + [Happening.resubscription] + complete_runs() + later
  expect_checked_as_modeled(happenings, recipe, is_broken: false)
}

test "both commands match the model, whatever becomes of two S2F33s that wait amid events" {
  set_time_limit(120s)
  south = Occasion { event: 500, run: :south, layer: :lower, has_drifted: false }
  north = Occasion { ..south, run: :north }
  happenings: List<Happening> = [
    :event(north),
    :asked(:define(11, :swapped), :waits),
    :event(south),
    :asked(:define(each(10, 11), each(Layout.all)), :waits),
    :faulty_event(south, 11, each(:missing, :short, :contradicted)),
    :faulty_event(Occasion { ..south, layer: :upper }, 10, :contradicted),
    :late_response(each(Response.all), is_oldest: each(true, false)),
    :event(north),
    :late_response(each(Response.all), is_oldest: true),
    :event(south),
  ]
  expect_as_modeled(happenings)
  expect_checked_as_modeled(happenings, one_free_layer, is_broken: each(false, true))
}

// This goes through the text that the claims stop at, from one command's output to the other's
// input.
test "a written plan has the proved steps, and once it's accepted each event decodes" (
  drawn: Wishes,
  past: List<Order>,
) {
  wanted = request_for(drawn)
  var model = Model { numbers: LayerNumbers { lower: 1, upper: 2 } }
  for order in past { model.ask(order, :accepts) }
  var log = model.lines.join("\n") + "\n"

  written = write_plan(wanted, log).output
  log += written
  sent = helpers.messages(written)
  proved = plan.make(wanted, helpers.setup_after(past.map(order => order.sml()))).steps()
  expect sent.map(helpers.change) == proved.map(step => step.change)

  for message in sent {
    number = message.transaction else panic("a plan numbers its messages")
    log += "S2F{message.function + 1} #{number} <B 0> .\n"
  }

  expect write_plan(wanted, log).output == ""

  for event in 500..=502 {
    wishes = mended(drawn).filter(wish => wish.events.has(event))
    if wishes.is_empty() { continue }
    reports = wishes.map(wish => {
      values =
        wish.quantities.map(held => if held == :run { "<A 'R'>" } else { "<{held.tag} {held.id}>" })
      (Int(wish.report), values.join(" "))
    })

    requested = columns.filter(column => mended(drawn).any(wish => wish.quantities.has(column)))
    cells = requested.map(column => if wishes.any(wish => wish.quantities.has(column)) {
      "{column.id}"
    } else {
      ""
    })

    decoded = write_layers(wanted, log + helpers.event(event, reports), :csv)
    expect decoded.output
      == "run,layer,{requested.map(column => column.name).join(",")}\nR,1002,{cells.join(",")}\n"
    expect decoded.exit_code() == if cells.has("") { 1 } else { 0 }
  }
}
