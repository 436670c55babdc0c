import ./drawn_requests { ReportNumber, Wishes, request_for }
import ./helpers { define, enable, example_request, link, setup_after }
import ./setup { VariableId }

fn planned(accepted: [Text]) -> List<Change> {
  make(request.parse(example_request), setup_after(accepted)).steps().map(step => step.change)
}

fn changes(requests: [Text]) -> List<Change> {
  requests.map(text => helpers.change(helpers.message(text)))
}

const both_reports = "10: 1001 1002, 11: 2001 2002 2003"

test "a new chamber only needs reports defined, linked and enabled" {
  expect planned([]) == changes([define(both_reports), link("500: 10 11"), enable(true, "500")])
}

test "a chamber that matches is left alone, whatever else is linked" {
  linked = link(each("500: 10 11", "500: 11 7 10"))
  expect planned([define("7: 1"), define(both_reports), linked, enable(true, "500")]).is_empty()
  expect planned([define("7: 1"), define(both_reports), linked]) == changes([enable(true, "500")])
}

test "a report is replaced after all of its events are disabled and unlinked" {
  before = [
    define("7: 1, 10: 1001 1002, 11: {each("2001 2002", "2002 2001 2003")}"),
    link("500: 10 11, 600: 7 11, 601: 11, 602: 7 10"),
    enable(true, "500 600 602"),
  ]
  expect planned(before) == changes([
    enable(false, "500 600"),
    link("500:, 600:, 601:"),
    define("11:"),
    define("11: 2001 2002 2003"),
    link("500: 10 11, 600: 7 11, 601: 11"),
    enable(true, "500 600"),
  ])
}

test "a linked report whose definition was never seen is replaced" {
  expect planned([link("500: 11")]) == changes([
    link("500:"),
    define("11:"),
    define(both_reports),
    link("500: 11 10"),
    enable(true, "500"),
  ])
}

test "a report whose definition was never seen is deleted once, however its plan is cut short" {
  unlinked = [link("500: 11"), link("500:")]
  rest = [define(both_reports), link("500: 11 10"), enable(true, "500")]
  expect planned(unlinked) == changes([define("11:")] + rest)
  expect planned(unlinked + [define(each("11:", ""))]) == changes(rest)
}

// A model of the strictest chamber, which shares no code with Setup. It expects never to be asked
// to delete a linked report, to redefine or relink without clearing, or to relink an enabled event.
data StrictChamber {
  reports: List<Definition> = [],
  links: List<(EventId, ReportId)> = [],
  enabled: List<EventId> = [],
}

fn StrictChamber.receive(edit self, change: Change) {
  match change {
    :define(definitions) => for definition in definitions {
      expect not @links.any(((_, report)) => report == definition.report)
      expect @reports.any(had => had.report == definition.report) == definition.variables.is_empty()
      @reports.retain(had => had.report != definition.report)
      if not definition.variables.is_empty() { @reports.push(definition) }
    }
    :link(entries) => for entry in entries {
      expect not @enabled.has(entry.event)
      expect @links.any(((event, _)) => event == entry.event) == entry.reports.is_empty()
      @links.retain(((event, _)) => event != entry.event)
      for report in entry.reports {
        expect @reports.any(had => had.report == report) and not @links.has((entry.event, report))
        @links.push((entry.event, report))
      }
    }
    :enable(true, events) => @enabled.extend(events)
    :enable(false, events) => @enabled.retain(event => not events.has(event))
  }
}

table Contents | ids: Str {
  undefined    | ""
  identity     | "1001 1002"
  measurements | "2001 2002 2003"
  reordered    | "2002 2001 2003"
}

data EventState { reports: List<ReportNumber>, is_enabled: Bool }

// The changes that give reports 10 to 12 these variables, and events 500 to 502 these states.
fn history(variables: [Text], events: [EventState; 3]) -> List<Change> {
  var requests = List<Text>()
  for index, ids in variables {
    if ids != "" { requests.push(define("{10 + index}: {ids}")) }
  }

  for index, event in events {
    linked = Set.of(event.reports).keys().filter(report => variables[report - 10] != "")
    ids = linked.map(report => "{report}").join(" ")
    if not linked.is_empty() { requests.push(link("{500 + index}: {ids}")) }
    if event.is_enabled { requests.push(enable(true, "{500 + index}")) }
  }

  changes(requests)
}

fn fixed_history(contents: [Contents; 3], events: [EventState; 3]) -> List<Change> {
  history(contents.map(held => "{held.ids}"), events)
}

// How a chamber's report compares with the request's. Two that were drawn apart would seldom match.
type Likeness = undefined | same | reversed | longer

fn related_history(
  wanted: Request,
  likenesses: [Likeness; 3],
  events: [EventState; 3],
) -> List<Change> {
  variables = List.filled_by(3, index => {
    ids = wanted.reports.get(ReportId(u64(10 + index)))?.map(id => "{id}") else ["8"]
    match likenesses[index] {
      :undefined => ""
      :same => ids.join(" ")
      :reversed => ids.reversed().join(" ")
      :longer => ids.join(" ") + " 9"
    }
  })

  history(variables, events)
}

fn send(sent: [Change], edit chamber: StrictChamber, edit current: Setup) {
  for change in sent {
    chamber.receive(change)
    current.apply(change)
  }
}

// Plans, and has the chamber accept at most this many of the steps.
fn send_plan(wanted: Request, accepted: Size, edit chamber: StrictChamber, edit current: Setup) {
  steps = make(wanted, current).steps().first_items(accepted).map(step => step.change)
  send(steps, edit chamber, edit current)
}

fn expect_plans_reach(wanted: Request, past: [Change]) {
  requested = wanted.links.keys()
  added = requested.flat_map(event => wanted.links[event].map(report => (event, report)))
  for cut_after in 0..6 {
    var chamber = StrictChamber {}, current = Setup.new()
    send(past, edit chamber, edit current)
    original = chamber
    send_plan(wanted, cut_after, edit chamber, edit current)

    before = chamber
    send_plan(wanted, 6, edit chamber, edit current)

    for report, variables in wanted.reports {
      expect chamber.reports.has(Definition { report, variables })
    }

    restored = original.links.filter(((event, _)) => requested.has(event))
    expect Set.of(chamber.links) == Set.of(before.links + restored + added)
    expect Set.of(chamber.enabled) == Set.of(before.enabled + requested)
    expect original.reports.all(had => wanted.reports.has(had.report) or chamber.reports.has(had))
    expect make(wanted, current).steps().is_empty()
  }
}

test "a strict chamber takes any plan, or a new one after it was cut short" (
  contents: [Contents; 3],
  events: [EventState; 3],
) {
  wanted = request.parse(example_request.replace("[500]", "[500, 501]"))
  expect_plans_reach(wanted, fixed_history(contents, events))
}

// Report 11 is requested for event 500 but not for 501. Report 12 and event 502 aren't requested.
fn uneven_request() -> Request {
  request.parse(
    example_request.replace(`"layer"], "events": [500]`, `"layer"], "events": [500, 501]`)
  )
}

fn StrictChamber.sent_by(self, event: EventId) -> List<ReportId> {
  @links.filter(entry => entry.0 == event).map(entry => entry.1)
}

type StepCount = Int where 0 <= it <= 6
type Cuts = List<StepCount> where it.size <= 4

fn expect_cuts_lose_nothing(wanted: Request, past: [Change], later_cuts: Cuts) {
  for first_cut in 0..6 {
    var chamber = StrictChamber {}, current = Setup.new()
    send(past, edit chamber, edit current)

    var uninterrupted = copy chamber, its_setup = copy current
    send_plan(wanted, 6, edit uninterrupted, edit its_setup)

    send_plan(wanted, first_cut, edit chamber, edit current)
    for cut in later_cuts { send_plan(wanted, cut, edit chamber, edit current) }
    send_plan(wanted, 6, edit chamber, edit current)
    for event, _ in wanted.links {
      expect chamber.sent_by(event) == uninterrupted.sent_by(event)
    }
  }
}

test "however often a plan is cut short, requested events end up as if it hadn't been" (
  contents: [Contents; 3],
  events: [EventState; 3],
  later_cuts: Cuts,
) {
  expect_cuts_lose_nothing(uneven_request(), fixed_history(contents, events), later_cuts)
}

fn expect_notes_about(other: EventId, wanted: Request, past: [Change], later_cuts: Cuts) {
  for first_cut in 0..=6 {
    var chamber = StrictChamber {}, current = Setup.new()
    send(past, edit chamber, edit current)
    original = chamber

    cuts: Cuts = [first_cut]
    for cut in cuts + later_cuts + [6] {
      send_plan(wanted, cut, edit chamber, edit current)
      notes = make(wanted, current).notes(wanted, current)
      (is_enabled, reports) = (chamber.enabled.has(other), chamber.sent_by(other))
      if is_enabled != original.enabled.has(other) or reports != original.sent_by(other) {
        expect notes.any(note => note.starts_with("event {other}") and note.ends_with("stay so"))
      }

      stopped = chamber.links.filter(((event, report)) => {
        wanted.reports.has(report)
          and not wanted.links.has(event)
          and not chamber.enabled.has(event)
      })

      expected = stopped.map(((event, _)) => "event {event} is disabled, and will stay so")
      expect notes.filter(note => note.contains("is disabled")).sorted()
        == Set.of(expected).keys().sorted()
    }
  }
}

test "no plan is silent about an event that an earlier one left disabled or unlinked" (
  contents: [Contents; 3],
  events: [EventState; 3],
  later_cuts: Cuts,
) {
  expect_notes_about(EventId(502), uneven_request(), fixed_history(contents, events), later_cuts)
}

test "plans for a drawn request reach it, and lose or hide nothing when they're cut short" (
  wishes: Wishes,
  likenesses: [Likeness; 3],
  events: [EventState; 3],
  later_cuts: Cuts,
) {
  wanted = request_for(wishes)
  past = related_history(wanted, likenesses, events)
  expect_plans_reach(wanted, past)
  expect_cuts_lose_nothing(wanted, past, later_cuts)
  for other in [EventId(500), EventId(501), EventId(502)] {
    if not wanted.links.has(other) { expect_notes_about(other, wanted, past, later_cuts) }
  }
}

// A plan that's cut short, and a report that someone deletes before the next one.
data Attempt { wishes: Wishes, accepted: StepCount, deleted: ReportNumber? }

test "a stopped event is restarted or named, however the request and the reports change" (
  contents: [Contents; 3],
  events: [EventState; 3],
  attempts: [Attempt; 4],
) {
  var chamber = StrictChamber {}, current = Setup.new(), once_enabled = Set<EventId>()
  send(fixed_history(contents, events), edit chamber, edit current)
  for attempt in attempts {
    once_enabled.extend(chamber.enabled)
    wanted = request_for(attempt.wishes)
    next = make(wanted, current)
    notes = next.notes(wanted, current).filter(note => note.ends_with("stay so"))
    for event in once_enabled {
      if chamber.enabled.has(event) or next.enable.has(event) {
        expect not notes.has("event {event} is disabled, and will stay so")
      } else {
        expect notes.count(note => note.starts_with("event {event} ")) == 1
      }
    }

    send_plan(wanted, attempt.accepted, edit chamber, edit current)
    report = ReportId(u64(attempt.deleted else continue))
    chamber.reports.retain(had => had.report != report)
    chamber.links.retain(((_, linked)) => linked != report)
    current.apply(:define([Definition { report, variables: [] }]))
  }
}

// What anyone may have done to event 501 and the reports. A model reads these without a Setup.
type Happening = link(ReportNumber) | unlink | delete(ReportNumber) | delete_all | define_all

fn Happening.requests(self) -> List<Text> {
  match self {
    :link(report) => [define("{report}: 9"), link("501: {report}")]
    :unlink => [link("501:")]
    :delete(report) => [define("{report}:")]
    :delete_all => [define("")]
    :define_all => [define("{both_reports}, 12: 9")]
  }
}

fn is_deleted(report: ReportNumber, past: [Happening]) -> Bool {
  past.has(:delete(report)) or past.has(:delete_all)
}

fn linked_after(past: [Happening]) -> List<ReportNumber> {
  var linked = List<ReportNumber>()
  for at, happening in past {
    since = past[at..]
    if happening is :link(report) and not since.has(:unlink) and not is_deleted(report, since) {
      linked.push_unique(report)
    }
  }

  linked
}

fn coming_back(past: [Happening]) -> List<ReportNumber> {
  linked_at = past.find_last_where(happening => happening is :link(_)) else return []
  unlinked_at = linked_at + (past[linked_at..].find(:unlink) else return [])
  linked_after(past[..unlinked_at])
    .filter(report => report != 12 or not is_deleted(report, past[unlinked_at..]))
}

test "an event gets back what a model says, whatever happened before and after an unlink" (
  earlier: List<Happening>,
  later: List<Happening>,
) {
  wanted = uneven_request()
  happenings = earlier + [Happening.unlink] + later
  var current = Setup.new()
  for at, happening in happenings {
    for change in changes(happening.requests()) { current.apply(change) }
    past = happenings[..at + 1]
    next = make(wanted, current)
    expect next.notes(wanted, current).filter(note => note.contains("gets back"))
      == coming_back(past)
        .filter(report => report != 10)
        .map(report => "event 501 gets back report {report}")

    var after = copy current, expected = linked_after(past) + coming_back(past)
    for step in next.steps() { after.apply(step.change) }
    expected.push_unique(10)
    expect after.linked_to(EventId(501)) == expected.map(report => ReportId(u64(report)))
    expect after.linked_to(EventId(501)).all(report => after.reports.has(report))
  }
}
