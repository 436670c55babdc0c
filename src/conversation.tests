import ./helpers { define, enable, link, setup_after }

fn heard(messages: [Text]) -> Conversation {
  var conversation = Conversation.new()
  for index, text in messages { _ = conversation.hear(index + 1, helpers.message(text)) }
  conversation
}

test "each kind of request takes effect when it's accepted" {
  (first, second, third) = (define("1: 7"), link("50: 1"), enable(true, "50"))
  after =
    heard([first, "S2F34 <B 0>.", second, "S1F2 <B 0>.", third, "S2F36 <B 0>.", "S2F38 <B 0x00>."])
  expect after.setup == setup_after([first, second, third])
  expect after.unanswered.is_empty()
}

test "a refused, aborted or unanswered request changes nothing" {
  reply = each("S2F34 <B 3>.", "S2F34 <B 255>.", "S2F0 .", "S1F34 <B 0>.", "S2F36 <B 1>.")
  expect heard([define("1: 7"), reply]).setup == Setup.new()
}

test "a refusal says which request it was, and why" {
  var conversation = heard([link("50: 1")])
  refusal = conversation.hear(2, helpers.message("S2F36 <B 5>.")) else panic("it was refused")
  expect "{refusal.request}: {refusal.reason}"
    == "the S2F35 on line 1: a report doesn't exist (code 5)"
}

test "replies are paired by number, in any order" {
  after = heard([
    define("1: 7", "#1"),
    define("1: 8", "#2"),
    define("1: 9", "#3"),
    "S2F34 #2 <B 0>.",
    "S2F34 #1 <B 3>.",
  ])
  expect after.setup == setup_after([define("1: 8")])
  expect after.unanswered.map(sent => sent.line) == [3]
}

test "a reply that leaves the definitions in doubt is never guessed at" {
  expect heard([define("1: 7"), define("1: 8"), "S2F34 <B 0>."]) fails Unclear { line: 3, .. }
  expect heard([define("1: 7", "#1"), "S2F34 #2 <B 0>."]) fails Unclear { line: 2, .. }
  expect heard([define("1: 7"), "S2F34 <B 3>.", "S2F34 <B 0>."]) fails Unclear { line: 3, .. }
  expect heard([define("1: 7"), "S2F34 {each("", "<B 0 0>", "<U1 0>")}."]) fails Unclear {
    line: 2,
    ..,
  }
}

test "a request that can't be read only matters if it's accepted" {
  expect heard(["S2F33 W <L>.", "S2F34 <B 2>."]).setup == Setup.new()
  expect heard(["S2F33 W <L>.", "S2F34 <B 0>."]) fails Unclear { line: 2, .. }
}

test "new requests never share a number with an unanswered one" {
  after = heard([define("1: 7", "#1"), link("50: 1", "#4294967295")])
  expect after.next_transactions(3) == [0, 2, 3]
}
