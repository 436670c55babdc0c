// A model of `decode`. It writes a conversation from drawn happenings, and works out its rows and
// remarks on the way. It shares no code with the program, and looks back through plain lists for
// all that it needs.
import ../drawn_requests { EventNumber, Quantity, ReportNumber, Wish, request_for }
import ../helpers { define, enable, link }
import ../request { Request }

// Events 500 and 501 each give a part of a layer's row, and event 502 isn't requested.
pub fn two_event_request() -> Request {
  request_for([
    Wish { report: 10, quantities: [:run, :layer], events: [500, 501] },
    Wish { report: 11, quantities: [:temperature, :pressure], events: [500] },
    Wish { report: 12, quantities: [:thickness], events: [501] },
  ])
}

table is_asked(event: EventNumber, quantity: Quantity) -> Bool {
  500 or 501 | :run or :layer            => true
  500        | :temperature or :pressure => true
  501        | :thickness                => true
  _          | _                         => false
}

pub const columns = [Quantity.temperature, :pressure, :thickness]

pub table Layout | ids: Str {
  identity       | "1001 1002"
  climate        | "2001 2002"
  thickness      | "2003"
  swapped        | "2002 2001"
  foreign        | "9 2003 2001"
  whole          | "2003 1002 2002 1001 2001"
}

pub type Order =
  | define(ReportNumber, Layout)
  | delete(ReportNumber)
  | delete_all
  | link(EventNumber, ReportNumber)
  | unlink(EventNumber)
  | disable(EventNumber)

const subscription: List<Order> = [
  :define(10, :identity),
  :define(11, :climate),
  :define(12, :thickness),
  :link(500, 10),
  :link(500, 11),
  :link(501, 10),
  :link(501, 12),
  :link(502, 10),
  :link(502, 11),
]

pub type Response = accepts | refuses | aborts | waits

// What may be wrong with one report. A :stray one is sent whether or not the event has it.
pub type Fault =
  | missing
  | stray
  | short
  | long
  | mistyped
  | too_large
  | contradicted
  | laid_out(Layout)

// A conversation has two layers, and each test says what their numbers are.
pub type Layer = lower | upper
pub data LayerNumbers { lower: Int, upper: Int }

pub type RunName = south | north
pub data Occasion { event: EventNumber, run: RunName, layer: Layer, has_drifted: Bool }

pub type Happening =
  | accepted(Order)
  | asked(Order, Response)
  | late_response(Response, is_oldest: Bool)  // To the oldest waiting request, or the latest.
  | resubscription
  | event(Occasion)
  | faulty_event(Occasion, ReportNumber, Fault)
  | annotated_event(EventNumber)

data Field { tag: Text, word: Text, is_in_range: Bool = true }
pub data ModelRow { run: Text, layer: Text, cells: List<Text> }  // A missing value is "".

pub data ModelEvent { line: Int, run: Text?, has_layer: Bool }

// The run of each event that went into a table.
pub fn placed_runs(events: [ModelEvent]) -> List<Text> {
  events.filter(event => event.has_layer).filter_map(event => copy event.run)
}

// `raised_by` is the line of an S2F33.
pub data ModelDoubt { line: Int, report: ReportNumber, raised_by: Int }

pub data Model {
  numbers: LayerNumbers,
  lines: List<Text> = [],
  accepted: List<Order> = [],
  waiting: List<(Int, Order)> = [],  // A request's line is its transaction number too.
  rows: List<ModelRow> = [],
  events: List<ModelEvent> = [],
  left_out: Set<Int> = Set(),  // The lines of the events that are left out, in whole or in part.
  doubts: List<ModelDoubt> = [],
  remarks: List<Text> = [],
}

pub fn Order.sml(self) -> Text {
  match self {
    :define(report, layout) => define("{report}: {layout.ids}")
    :delete(report) => define("{report}:")
    :delete_all => define("")
    :link(event, report) => link("{event}: {report}")
    :unlink(event) => link("{event}:")
    :disable(event) => enable(false, "{event}")
  }
}

table function_of(order: Order) -> Int {
  :define(_, _) or :delete(_) or :delete_all => 33
  :link(_, _) or :unlink(_)                  => 35
  :disable(_)                                => 37
}

pub fn Model.ask(edit self, order: Order, response: Response) {
  line = @lines.size + 1
  @lines.push(order.sml().trim().replace(" W ", " W #{line} "))
  @respond(line, order, response)
}

fn Model.respond(edit self, line: Int, order: Order, response: Response) {
  function = function_of(order)
  match response {
    :accepts => @lines.push("S2F{function + 1} #{line} <B 0> .")
    :refuses => @lines.push("S2F{function + 1} #{line} <B 1> .")
    :aborts => @lines.push("S2F0 #{line} .")
    :waits => @waiting.push((line, order))
  }

  if response == :accepts { @accepted.push(order) }
  if response is :refuses | :aborts {
    @remarks.push("note: the S2F{function} on line {line} was refused")
    @doubts.retain(doubt => doubt.raised_by != line)
  }
}

fn Model.latest_layout(self, report: ReportNumber) -> Layout {
  for order in reverse @accepted {
    if order is :define(defined, layout) and defined == report { return layout }
  }

  panic("the subscription defines every report")
}

// The orders that were accepted since the last of these.
fn Model.since(self, ends: [Order]) -> [Order] {
  last = @accepted.find_last_where(order => ends.has(order)) else -1
  @accepted[last + 1..]
}

fn Model.is_in_force(self, event: EventNumber, report: ReportNumber) -> Bool {
  @since([:delete(report), :delete_all]).has(:define(report, @latest_layout(report)))
    and @since([:delete(report), :delete_all, :unlink(event)]).has(:link(event, report))
}

fn Layout.quantities(self) -> List<Quantity?> {
  @ids.words().map(id => copy Quantity.all.first_where(quantity => "{quantity.id}" == id))
}

// A measurement starts with its variable's id, so one in the wrong column would show.
fn Occasion.fields(self, layout: Layout, numbers: LayerNumbers) -> List<Field> {
  layer = if @layer == :lower { numbers.lower } else { numbers.upper }
  layout.quantities().map(held => match held {
    none => Field { tag: "B", word: "1 2" }
    some(:run) => Field { tag: "A", word: "'{@run}'" }
    some(:layer) => Field { tag: "U2", word: "{layer}" }
    some(quantity) => Field { tag: "F4", word: "{quantity.id}.{if @has_drifted { 5 } else { 0 }}" }
  })
}

// The values in each copy of a report that the chamber sends.
fn Model.copies(
  self,
  occasion: Occasion,
  report: ReportNumber,
  fault: Fault?,
) -> List<List<Field>> {
  layout = @latest_layout(report)
  var fields = occasion.fields(layout, @numbers)
  last = fields.size - 1
  match fault {
    // The chamber goes on sending a report that was unlinked or deleted.
    none => if not @accepted.has(:link(occasion.event, report)) { return [] }
    some(:missing) => return []
    some(:stray) => {}
    some(:short) => fields.truncate(last)
    some(:long) => fields.push(Field { tag: "F4", word: "1" })
    some(:mistyped) => fields[last] = Field { tag: "F8", word: "1" }
    some(:too_large) => {
      word: Text = if fields[last].tag == "U2" { "65536" } else { "1e39" }
      fields[last] = Field { tag: fields[last].tag, word, is_in_range: false }
    }
    some(:contradicted) => {
      return [
        fields,
        Occasion { ..occasion, layer: :lower, has_drifted: true }.fields(layout, @numbers),
      ]
    }
    some(:laid_out(other)) => fields = occasion.fields(other, @numbers)
  }

  [fields]
}

// Returns none if the report has to be left out.
fn Model.readings(
  self,
  event: EventNumber,
  report: ReportNumber,
  fields: [Field],
) -> List<(Quantity, Text)>? {
  expected = @latest_layout(report).quantities()
  if not @is_in_force(event, report) or fields.size != expected.size { return none }
  var readings = List<(Quantity, Text)>()
  for at, field in fields {
    quantity = expected[at] else continue
    if not is_asked(event, quantity) { continue }
    if field.tag != quantity.tag or not field.is_in_range { return none }
    readings.push((quantity, field.word.replace("'", "")))
  }

  readings
}

fn Model.warn(edit self, text: Str) { @remarks.push("warning: line {@lines.size}: {text}") }

fn Model.leave_out(edit self, what: Str) {
  @left_out.add(@lines.size)
  @warn("{what} was left out")
}

fn Model.send_event(edit self, occasion: Occasion, faulty: ReportNumber?, fault: Fault?) {
  var sent = List<(ReportNumber, List<Field>)>(), written = List<(Int, Text)>()
  for report in 10..=12 {
    for fields in @copies(occasion, report, if report == faulty { fault } else { none }) {
      sent.push((report, fields))
      written.push((report, fields.map(field => "<{field.tag} {field.word}>").join(" ")))
    }
  }

  @lines.push(helpers.event(occasion.event, written).trim())
  if occasion.event == 502 { return }

  var readings = List<(Quantity, Text)>()
  for (report, fields) in sent {
    match @readings(occasion.event, report, fields) {
      some(usable) => readings.extend(usable)
      none => @leave_out("a report")
    }
  }

  (run, layer) = (@agreed(readings, :run), @agreed(readings, :layer))
  @record(ModelRow { run, layer, cells: columns.map(column => @agreed(readings, column)) })

  @events.push(ModelEvent {
    line: @lines.size,
    run: if run == "" { none } else { run },
    has_layer: layer != "",
  })

  if run == "" or layer == "" { return }
  for (report, fields) in sent {
    if @readings(occasion.event, report, fields) is not none { @raise_doubts(report) }
  }
}

fn Model.send_annotated(edit self, event: EventNumber) {
  identity: Text = "<L <U4 1001> <A 'south'>> <L <U4 1002> <U2 {@numbers.lower}>>"
  @lines.push(helpers.event(event, [(10, identity)]).trim().replace("S6F11", "S6F13"))
  if event == 502 { return }
  @leave_out("the event")
  @events.push(ModelEvent { line: @lines.size, run: none, has_layer: false })
}

fn Model.raise_doubts(edit self, report: ReportNumber) {
  used = @latest_layout(report)
  for (raised_by, order) in @waiting {
    :define(named, layout) = order else continue
    if named == report and layout != used and layout.quantities().size == used.quantities().size {
      @doubts.push(ModelDoubt { line: @lines.size, report, raised_by })
    }
  }
}

fn Model.agreed(edit self, readings: [(Quantity, Text)], quantity: Quantity) -> Text {
  var words = readings.filter(reading => reading.0 == quantity).map(reading => copy reading.1)
  words.dedup()
  for _ in 1..words.size { @leave_out("{quantity}") }
  if words is [word] { word } else { "" }
}

fn Model.record(edit self, new: ModelRow) {
  if new.run == "" or new.layer == "" { return @leave_out("the event") }
  at = @rows.find_last_where(row => row.run == new.run and row.layer == new.layer)
    else return @rows.push(new)
  merged = List.filled_by(3, column => {
    Set.of([@rows[at].cells[column], new.cells[column]]).filter(cell => cell != "").keys()
  })

  if merged.all(values => values.size <= 1) {
    @rows[at].cells = merged.map(values => values.join(""))
  } else {
    @warn("run {new.run}, layer {new.layer} has new values, so it gets another row")
    @rows.push(new)
  }
}

pub fn modeled(happenings: [Happening], numbers: LayerNumbers) -> Model {
  var model = Model { numbers }
  for happening in [Happening.resubscription] + happenings {
    match happening {
      :accepted(order) => model.ask(order, :accepts)
      :asked(order, response) => model.ask(order, response)
      :late_response(response, is_oldest) => if not model.waiting.is_empty() {
        (line, order) = model.waiting.remove(if is_oldest { 0 } else { model.waiting.size - 1 })
        model.respond(line, order, response)
      }
      :resubscription => for order in subscription { model.ask(order, :accepts) }
      :event(occasion) => model.send_event(occasion, none, none)
      :faulty_event(occasion, report, fault) => model.send_event(occasion, report, fault)
      :annotated_event(event) => model.send_annotated(event)
    }
  }

  for (line, order) in model.waiting {
    sent = "the S2F{function_of(order)} on line {line}"
    model.remarks.push("warning: {sent} has no reply, so it isn't counted as accepted")
  }

  for doubt in model.doubts {
    text = "warning: line {doubt.line}: report {doubt.report} may have been redefined"
    model.remarks.push_unique(text)
  }

  runs = model.rows.map(row => copy row.run)
  model.rows.sort_by(row => (row.run != runs[0], row.layer == "{numbers.upper}"))
  for row in model.rows {
    missing = [0, 1, 2].filter(at => row.cells[at] == "").map(at => columns[at].name).join(" or ")
    if missing != "" {
      model.remarks.push("warning: run {row.run}, layer {row.layer} has no {missing}")
    }
  }

  if runs.is_empty() {
    model.remarks.push("note: the requested events reported no layers")
  }

  model
}

// Whether an event is the run's own, or has no run and is beside or between the run's own.
fn Model.concerns(self, at: Int, run: Str) -> Bool {
  if @events[at].run is some(own) { return own == run }
  (earlier, later) = (placed_runs(@events[..at]), placed_runs(@events[at..]))
  earlier.last() == run or later.first() == run or (earlier.has(run) and later.has(run))
}

// What's left to print with --run.
pub fn Model.selected(self, only: Text?) -> Model {
  run = only else return self
  var model = self, hidden = List<Int>()
  model.rows.retain(row => row.run == run)
  model.remarks.retain(text => not text.starts_with("warning: run ") or text.contains(" {run},"))
  for at, event in @events {
    if @concerns(at, run) { continue }
    model.remarks.retain(text => not text.starts_with("warning: line {event.line}:"))
    if event.run is none { hidden.push(event.line) }
  }

  if not hidden.is_empty() {
    model.remarks.push("note: events with no known run were left out")
  }

  if model.rows.is_empty() { model.remarks.push("warning: no run is named \"{run}\"") }
  model
}

// The text tables, with one space between cells.
pub fn Model.text_lines(self) -> List<Text> {
  var lines = List<Text>()
  for at, row in @rows {
    if at == 0 or row.run != @rows[at - 1].run {
      if at > 0 { lines.push("") }
      lines.append(["Run {row.run}", "layer temperature pressure thickness"])
    }

    lines.push("{row.layer} {row.cells.map(cell => cell.pad_end(1, '-')).join(" ")}")
  }

  lines
}
