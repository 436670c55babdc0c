import ./helpers { define, enable, example_request, link, setup_after }
import ./setup { VariableId }

fn planned(accepted: [Text]) -> List<Change> {
  make(request.parse(example_request), setup_after(accepted)).steps().map(step => step.change)
}

fn changes(requests: [Text]) -> List<Change> {
  requests.map(text => helpers.change(helpers.message(text)))
}

const both_reports = "10: 1001 1002, 11: 2001 2002 2003"

test "a new chamber only needs reports defined, linked and enabled" {
  expect planned([]) == changes([define(both_reports), link("500: 10 11"), enable(true, "500")])
}

test "a chamber that matches is left alone, whatever else is linked" {
  linked = link(each("500: 10 11", "500: 11 7 10"))
  expect planned([define("7: 1"), define(both_reports), linked, enable(true, "500")]).is_empty()
  expect planned([define("7: 1"), define(both_reports), linked]) == changes([enable(true, "500")])
}

test "a report is replaced after all of its events are disabled and unlinked" {
  before = [
    define("7: 1, 10: 1001 1002, 11: {each("2001 2002", "2002 2001 2003")}"),
    link("500: 10 11, 600: 7 11, 601: 11, 602: 7 10"),
    enable(true, "500 600 602"),
  ]
  expect planned(before) == changes([
    enable(false, "500 600"),
    link("500:, 600:, 601:"),
    define("11:"),
    define("11: 2001 2002 2003"),
    link("500: 10 11, 600: 7 11, 601: 11"),
    enable(true, "500 600"),
  ])
}

test "a linked report whose definition was never seen is replaced" {
  expect planned([link("500: 11")]) == changes([
    link("500:"),
    define("11:"),
    define(both_reports),
    link("500: 11 10"),
    enable(true, "500"),
  ])
}

// A model of the strictest chamber, which shares no code with Setup. It expects never to be asked
// to delete a linked report, to redefine or relink without clearing, or to relink an enabled event.
data StrictChamber {
  reports: List<Definition> = [],
  links: List<(EventId, ReportId)> = [],
  enabled: List<EventId> = [],
}

fn StrictChamber.receive(edit self, change: Change) {
  match change {
    :define(definitions) => for definition in definitions {
      expect not @links.any(((_, report)) => report == definition.report)
      expect @reports.any(had => had.report == definition.report) == definition.variables.is_empty()
      @reports.retain(had => had.report != definition.report)
      if not definition.variables.is_empty() { @reports.push(definition) }
    }
    :link(entries) => for entry in entries {
      expect not @enabled.has(entry.event)
      expect @links.any(((event, _)) => event == entry.event) == entry.reports.is_empty()
      @links.retain(((event, _)) => event != entry.event)
      for report in entry.reports {
        expect @reports.any(had => had.report == report) and not @links.has((entry.event, report))
        @links.push((entry.event, report))
      }
    }
    :enable(true, events) => @enabled.extend(events)
    :enable(false, events) => @enabled.retain(event => not events.has(event))
  }
}

table Contents | ids: Str {
  undefined    | ""
  identity     | "1001 1002"
  measurements | "2001 2002 2003"
  reordered    | "2002 2001 2003"
}

type ReportNumber = Int where 10 <= it <= 12
data EventState { reports: List<ReportNumber>, is_enabled: Bool }

// The changes that give reports 10 to 12 these contents, and events 500 to 502 these states.
fn history(contents: [Contents; 3], events: [EventState; 3]) -> List<Change> {
  var requests = List<Text>()
  for index, held in contents {
    if held != :undefined { requests.push(define("{10 + index}: {held.ids}")) }
  }

  for index, event in events {
    linked = Set.of(event.reports).keys().filter(report => contents[report - 10] != :undefined)
    ids = linked.map(report => "{report}").join(" ")
    if not linked.is_empty() { requests.push(link("{500 + index}: {ids}")) }
    if event.is_enabled { requests.push(enable(true, "{500 + index}")) }
  }

  changes(requests)
}

fn send(sent: [Change], edit chamber: StrictChamber, edit current: Setup) {
  for change in sent {
    chamber.receive(change)
    current.apply(change)
  }
}

test "a strict chamber takes any plan, or a new one after it was cut short" (
  contents: [Contents; 3],
  events: [EventState; 3],
) {
  wanted = request.parse(example_request.replace("[500]", "[500, 501]"))
  for cut_after in 0..6 {
    var chamber = StrictChamber {}, current = Setup.new()
    send(history(contents, events), edit chamber, edit current)
    send(
      make(wanted, current).steps().first_items(cut_after).map(step => step.change),
      edit chamber,
      edit current,
    )

    before = chamber
    send(make(wanted, current).steps().map(step => step.change), edit chamber, edit current)

    for report, variables in wanted.reports {
      expect chamber.reports.has(Definition { report, variables })
    }

    requested = [EventId(500), EventId(501)]
    added = requested.flat_map(event => [(event, ReportId(10)), (event, ReportId(11))])
    expect Set.of(chamber.links) == Set.of(before.links + added)
    expect Set.of(chamber.enabled) == Set.of(before.enabled + requested)
    expect before.reports.all(had => had.report != ReportId(12) or chamber.reports.has(had))
    expect make(wanted, current).steps().is_empty()
  }
}
