import ./helpers { define, example_request, link, setup_after }

// The warnings about an event, and then what's kept of it.
fn decoded(text: Str) -> Text {
  wanted = request.parse(example_request)
  current = setup_after([
    define("10: 1001 1002, 11: 2003 2001, 12: 9999 2001, 13: 2002"),
    link("500: 10 11 12, 501: 13"),
  ])
  message = helpers.message(text)
  var omissions = List<Omission>()
  kept = sample(wanted, current, protocol.read_event(message), edit omissions) catch failure {
    return after_warnings(omissions, match failure {
      Rejected(rejected) => rejected.reason
      LostLayer(lost) => "{lost.run} with no layer"
    })
  }

  cells = kept.measurements.map((id, value) => " {wanted.variables[id].name}={value}")
  after_warnings(omissions, "{kept.run}/{kept.layer}{cells.sorted().join("")}")
}

fn after_warnings(omissions: [Omission], kept: Text) -> Text {
  (omissions.map(omission => omission.warning()) + [kept]).join("; ")
}

fn with_identity(reports: List<(Int, Text)>) -> Text {
  identity: List<(Int, Text)> = [(10, `<A "R"> <U2 1>`)]
  decoded(helpers.event(500, identity + reports))
}

test "values are named by the accepted definition, and not by the request's order" {
  expect with_identity([(11, "<F4 88.0> <F4 250>")]) == "R/1 temperature=250 thickness=88.0"
}

test "a variable that wasn't requested is counted, and otherwise ignored" {
  expect with_identity([(12, "<L <A> <B 1 2>> <F4 250>")]) == "R/1 temperature=250"
}

test "a report with too few or too many values is left out" {
  count = each(0, 1, 3)
  expect with_identity([(11, "<F4 1>".repeat(count))])
    == "a report was left out: expected 2 values in report 11, but got {count}; R/1"
}

table Misfit   | item: Str    | described: Str {
  wider        | "<F8 1>"     | "1 F8 value"
  integer      | "<U4 1>"     | "1 U4 value"
  string       | `<A "1">`    | "1 A value"
  empty        | "<F4>"       | "0 F4 values"
  array        | "<F4 1 2>"   | "2 F4 values"
  nested       | "<L <F4 1>>" | "a list of 1"
  not_a_number | "<F4 nan>"   | "nan, which F4 can't hold"
}

test "one value of the wrong type leaves out its whole report" {
  misfit = each(Misfit.all)
  reason = "expected one F4 for temperature in report 11, but got {misfit.described}"
  expect with_identity([(11, "<F4 88> {misfit.item}")]) == "a report was left out: {reason}; R/1"
}

test "a report needs an accepted definition and an accepted link" {
  expect with_identity([(14, "<F4 1>")])
    == "a report was left out: report 14 has no accepted definition; R/1"
  expect with_identity([(13, "<F4 1>")])
    == "a report was left out: report 13 has no accepted link to event 500; R/1"
}

test "a variable in two reports is kept only if they agree" {
  expect with_identity([(11, "<F4 88> <F4 250>"), (12, "<A> <F4 250>")])
    == "R/1 temperature=250 thickness=88"
  expect with_identity([(11, "<F4 88> <F4 250>"), (12, "<A> <F4 251>"), (12, "<A> <F4 251>")])
    == "temperature was left out: it's given as both 250 and 251; R/1 thickness=88"
}

test decoded {
  "S6F11 ."                      => "it has no body"
  "S6F11 <L> ."                  => "expected a data id, an event id and reports, but got a list of 0"
  "S6F11 <L <A> <U2 500> <A>> ." => "expected a list of reports, but got 1 A value"
}

expect decoded(helpers.event(500, [(11, "<F4 1> <F4 2>")])) == "its run isn't known"
expect decoded(helpers.event(500, [(10, `<A " "> <U2 1>`)])) == "its run isn't known"

test "a report with the wrong shape spares the others" {
  broken =
    each("<U4 11>", "<L <A> <L>>", "<L <U4 11> <F4 1 2>>", "<L <U4 11> <L [3] <F4 1> <F4 2>>>")
  said = decoded("S6F11 <L <U4 0> <U4 500> <L {broken} <L <U4 10> <L <A 'R'> <U2 1>>>>> .")
  expect said.starts_with("a report was left out: expected a") and said.ends_with("; R/1")
}

expect with_identity([(10, `<A "R"> <U2 2>`)])
  == "layer was left out: it's given as both 1 and 2; R with no layer"
