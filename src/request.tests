import ./drawn_requests { Wishes, mended, request_for }
import ./helpers { example_request }

test "names are resolved to ids, in the order given" {
  request = parse(example_request)
  expect request.measurements().map(variable => variable.name).join(" ")
    == "temperature pressure thickness"
  expect request.reports[ReportId(10)] == [VariableId(1001), VariableId(1002)]
  expect request.links[EventId(500)] == [ReportId(10), ReportId(11)]
  expect request.id_formats.event == :uint4
}

test "a drawn request is read with just its reports and links, in order" (drawn: Wishes) {
  (wishes, request) = (mended(drawn), request_for(drawn))
  expect request.reports.map((report, ids) => "{report}: {ids}")
    == wishes.map(wish => "{wish.report}: {wish.quantities.map(quantity => quantity.id)}")
  for event in 500..=502 {
    reports = wishes.filter(wish => wish.events.has(event)).map(wish => ReportId(u64(wish.report)))
    expect request.links.get(EventId(u64(event))) == if reports.is_empty() { none } else { reports }
  }
}

// Why the example is refused after one replacement.
fn refusal(before: Str, after: Str) -> Text {
  _ = parse(example_request.replace(before, after)) catch error { return error.reason }
  "not refused"
}

test refusal {
  `"id": 11`, `"id": 10`        => "report 10 is listed twice"
  "[500]", "[]"                 => "report 10 has no events"
  `["run", "layer"]`, "[]"      => "report 10 has no variables"
  `["run", `, `["run", "run", ` => "report 10 has a variable twice"
  `"run"`, `"lot"`              => `no variable is named "run"`
  `"thickness"]`, `"depth"]`    => `no variable is named "depth"`
  `, "thickness"]`, "]"         => "thickness isn't in any report"
  "pressure", "thickness"       => `two variables are named "thickness"`
  "pressure", " "               => "variable 2002 has no name"
  "2002", "2001"                => "two variables have the id 2001"
  "F4", "L"                     => `temperature has the unknown type "L"`
  "U2", "F4"                    => "layer has to be an integer"
  `"A"`, `"F8"`                 => "run has to be text or an integer"
  "[500] },", "[501] },"        => "no report of event 500 says which run it's about"
}

expect refusal(`"reports"`, `"id_types": {"event": "A"}, "reports"`)
  == `an id's type has to be an integer, and "A" isn't`

expect refusal("unit", "units").contains("units")
expect refusal("2001", "-1").contains("variables[2].id")

test "a request needs something to measure" {
  keys = `{"name": "run", "id": 1, "type": "A"}, {"name": "layer", "id": 2, "type": "U2"}`
  report = `{"id": 1, "variables": ["run", "layer"], "events": [5]}`
  expect parse("\{\"variables\": [{keys}], \"reports\": [{report}]}") fails InvalidRequest {
    reason: "there are no measurements",
  }
}
