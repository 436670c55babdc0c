// Runs the commands on drawn conversations, and compares the results with those of the models.
import ./drawn_requests { Wishes, mended, request_for }
import ./helpers
import ./models/checker { ModelRecipe, Spans, printed_verdicts }
import ./models/decoder {
  Fault, Happening, Layer, LayerNumbers, Layout, Model, Occasion, Order, Response, RunName, columns,
  modeled, two_event_request,
}
import ./outcome { Remark }

// No run is named west.
const selections: List<Text?> = [none, "south", "north", "west"]

const one_free_layer = ModelRecipe { common: [none; 3], layers: [[none; 3]], fits_north: true }

// The model says what's left out or refused, and other tests have the wording of the reasons.
fn without_reason(remark: Remark) -> Text {
  text = "{remark.severity}: {remark.text}"
  for verdict in ["left out", "refused"] {
    if text.cut_text(verdict) is (subject, some(_)) { return subject + verdict }
  }

  text
}

fn expect_as_modeled(happenings: [Happening]) {
  // As text, these layers would sort the other way.
  model = modeled(happenings, LayerNumbers { lower: 9, upper: 10 })
  for only in selections { expect_decoded(model.selected(only), only) }
}

fn expect_decoded(model: Model, only: Text?) {
  (wanted, log) = (two_event_request(), model.lines.join("\n"))
  outcome = write_layers(wanted, log, :csv, only)
  rows = model.rows.map(row => "{row.run},{row.layer},{row.cells.join(",")}\n")
  expect outcome.output == "run,layer,temperature,pressure,thickness\n{rows.join("")}"
  expect outcome.remarks.map(without_reason).sorted() == model.remarks.sorted()
  expect outcome.exit_code()
    == if model.remarks.any(text => text.starts_with("warning")) { 1 } else { 0 }

  printed = write_layers(wanted, log, :text, only).output
  expect printed.lines().map(line => line.words().list().join(" ")) == model.text_lines()
}

fn expect_checked_as_modeled(happenings: [Happening], recipe: ModelRecipe, is_broken: Bool) {
  // A recipe's layers count from 1, so these can make a complete run.
  model = modeled(happenings, LayerNumbers { lower: 1, upper: 2 })
  for only in selections {
    expect_checked(model.selected(only), recipe, is_broken, only)
  }
}

fn expect_checked(model: Model, recipe: ModelRecipe, is_broken: Bool, only: Text?) {
  wanted = two_event_request()
  expected = printed_verdicts(model, recipe, is_broken)
  var log = model.lines.join("\n")
  if is_broken { log += "\n?" }
  outcome = write_verdicts(wanted, recipes.parse(recipe.json(), wanted.measurements()), log, only)
  expect outcome.output == expected.map(line => "{line}\n").join("")
  expect outcome.remarks == write_layers(wanted, log, :text, only).remarks

  has_failure = expected.any(line => line.contains("FAIL"))
  needs_attention = expected.is_empty()
    or expected.any(line => line.contains("HOLD"))
    or model.remarks.any(text => text.starts_with("warning"))
  expect outcome.exit_code()
    == if is_broken { 2 } else if has_failure { 4 } else if needs_attention { 1 } else { 0 }
}

fn complete_runs() -> List<Happening> {
  var happenings = List<Happening>()
  for run in RunName.all {
    for layer in Layer.all {
      for event in 500..=501 {
        happenings.push(:event(Occasion { event, run, layer, has_drifted: false }))
      }
    }
  }

  happenings
}

// Four lists make for longer conversations, in which layers come up again.
test "decoding matches the model, whatever is defined, linked and reported" (
  stretches: [List<Happening>; 4],
) {
  expect_as_modeled(stretches.flat_map(stretch => copy stretch))
}

test "decoding matches the model for each fault in each report, after each kind of order" {
  first = Occasion { event: 500, run: :south, layer: :upper, has_drifted: false }
  second = Occasion { ..first, event: 501 }
  orders: List<Order> = [
    :define(11, :whole),
    :define(12, :foreign),
    :delete(11),
    :delete_all,
    :link(500, 12),
    :unlink(501),
    :disable(500),
  ]
  faults: List<Fault> = [
    :missing,
    :stray,
    :short,
    :long,
    :mistyped,
    :too_large,
    :contradicted,
    :laid_out(:swapped),
  ]
  for order in orders {
    for fault in faults {
      for report in 10..=12 {
        expect_as_modeled([
          :accepted(order),
          :faulty_event(first, report, fault),
          :faulty_event(second, report, fault),
          :event(Occasion { ..first, has_drifted: true }),
        ])
      }
    }
  }
}

test "both commands match the model for each order of events, with or without a run or a layer" {
  set_time_limit(120s)
  south = Occasion { event: 500, run: :south, layer: :lower, has_drifted: false }
  kinds: List<Happening> = [
    :event(south),
    :event(Occasion { ..south, run: :north }),
    :faulty_event(south, 10, :missing),
    :faulty_event(Occasion { ..south, layer: :upper }, 10, :contradicted),
  ]
  happenings = List.filled_by(5, _ => kinds[each(0..4)])
  expect_as_modeled(happenings)
  expect_checked_as_modeled(happenings, one_free_layer, is_broken: false)
}

test "checking matches the model, whatever the recipe and the conversation" (
  stretches: [List<Happening>; 3],
  recipe: ModelRecipe,
  is_broken: Bool,
) {
  expect_checked_as_modeled(stretches.flat_map(stretch => copy stretch), recipe, is_broken)
}

test "checking matches the model, whatever comes around runs that would pass" (
  earlier: List<Happening>,
  later: List<Happening>,
) {
  own: Spans = [:wide, none, none]
  recipe = ModelRecipe { common: [:drifted, :wide, none], layers: [own, own], fits_north: true }
  happenings = earlier + [Happening.resubscription] + complete_runs() + later
  expect_checked_as_modeled(happenings, recipe, is_broken: false)
}

test "both commands match the model, whatever becomes of two S2F33s that wait amid events" {
  set_time_limit(120s)
  south = Occasion { event: 500, run: :south, layer: :lower, has_drifted: false }
  north = Occasion { ..south, run: :north }
  happenings: List<Happening> = [
    :event(north),
    :asked(:define(11, :swapped), :waits),
    :event(south),
    :asked(:define(each(10, 11), each(Layout.all)), :waits),
    :faulty_event(south, 11, each(:missing, :short, :contradicted)),
    :faulty_event(Occasion { ..south, layer: :upper }, 10, :contradicted),
    :late_response(each(Response.all), is_oldest: each(true, false)),
    :event(north),
    :late_response(each(Response.all), is_oldest: true),
    :event(south),
  ]
  expect_as_modeled(happenings)
  expect_checked_as_modeled(happenings, one_free_layer, is_broken: each(false, true))
}

// This goes through the text that the claims stop at, from one command's output to the other's
// input.
test "a written plan has the proved steps, and once it's accepted each event decodes" (
  drawn: Wishes,
  past: List<Order>,
) {
  wanted = request_for(drawn)
  var model = Model { numbers: LayerNumbers { lower: 1, upper: 2 } }
  for order in past { model.ask(order, :accepts) }
  var log = model.lines.join("\n") + "\n"

  written = write_plan(wanted, log).output
  log += written
  sent = helpers.messages(written)
  proved = plan.make(wanted, helpers.setup_after(past.map(order => order.sml()))).steps()
  expect sent.map(helpers.change) == proved.map(step => step.change)

  for message in sent {
    number = message.transaction else panic("a plan numbers its messages")
    log += "S2F{message.function + 1} #{number} <B 0> .\n"
  }

  expect write_plan(wanted, log).output == ""

  for event in 500..=502 {
    wishes = mended(drawn).filter(wish => wish.events.has(event))
    if wishes.is_empty() { continue }
    reports = wishes.map(wish => {
      values =
        wish.quantities.map(held => if held == :run { "<A 'R'>" } else { "<{held.tag} {held.id}>" })
      (Int(wish.report), values.join(" "))
    })

    requested = columns.filter(column => mended(drawn).any(wish => wish.quantities.has(column)))
    cells = requested.map(column => if wishes.any(wish => wish.quantities.has(column)) {
      "{column.id}"
    } else {
      ""
    })

    decoded = write_layers(wanted, log + helpers.event(event, reports), :csv)
    expect decoded.output
      == "run,layer,{requested.map(column => column.name).join(",")}\nR,1002,{cells.join(",")}\n"
    expect decoded.exit_code() == if cells.has("") { 1 } else { 0 }
  }
}
