// What several modules' tests share.
import ./protocol
import ./setup { Change, Setup }
import ./sml { Message }

pub const example_request: Str = embed "../examples/request.json"
pub const example_recipes: Str = embed "../examples/recipes.json"

pub fn message(text: Str) -> Message {
  var reader = sml.Reader.new(text)
  reader.next() else panic("the test gives a message")
}

pub fn messages(text: Str) -> List<Message> {
  var reader = sml.Reader.new(text), found = List<Message>()
  while reader.next() is some(next) { found.push(next) }
  found
}

// These return SML. Ids are given as in "100: 1 2, 101:", which is 100 with 1 and 2, and 101 with
// none.
pub fn define(entries: Str, number: Str = "") -> Text { "S2F33 W {number} {nested(entries)} .\n" }

pub fn link(entries: Str, number: Str = "") -> Text { "S2F35 W {number} {nested(entries)} .\n" }

pub fn enable(is_enabled: Bool, events: Str) -> Text {
  "S2F37 W <L <BOOLEAN {is_enabled}> {ids(events)}> .\n"
}

fn ids(words: Str) -> Text { "<L{words.words().map(word => " <U4 {word}>").join("")}>" }

fn nested(entries: Str) -> Text {
  var text = ""
  for entry in entries.split(',') {
    if entry.cut(':') is (id, some(members)) { text += "<L <U4 {id}> {ids(members)}>" }
  }

  "<L <U4 0> <L {text}>>"
}

pub fn change(request: Message) -> Change {
  kind = protocol.request_kind(request) else panic("the test gives a request")
  protocol.read_change(kind, request.body) else panic("the test gives a valid request")
}

// The setup of a chamber that accepted all of these.
pub fn setup_after(requests: [Text]) -> Setup {
  var current = Setup.new()
  for request in requests { current.apply(change(message(request))) }
  current
}

// An S6F11 with these reports, each given as its id and its values.
pub fn event(id: Int, reports: [(Int, Text)]) -> Text {
  written = reports.map(((report, values)) => "<L <U4 {report}> <L {values}>>")
  "S6F11 W <L <U4 0> <U4 {id}> <L {written.join(" ")}>> .\n"
}
