import ./helpers { define, enable, link, setup_after }

fn heard(messages: [Text]) -> Conversation {
  var conversation = Conversation.new()
  for index, text in messages { _ = conversation.hear(index + 1, helpers.message(text)) }
  conversation
}

test "each kind of request takes effect when it's accepted" {
  (first, second, third) = (define("1: 7"), link("50: 1"), enable(true, "50"))
  after =
    heard([first, "S2F34 <B 0>.", second, "S1F2 <B 0>.", third, "S2F36 <B 0>.", "S2F38 <B 0x00>."])
  expect after.setup == setup_after([first, second, third])
  expect after.unanswered.is_empty()
}

test "a refused, aborted or unanswered request changes nothing" {
  reply = each("S2F34 <B 3>.", "S2F34 <B 255>.", "S2F0 .", "S1F34 <B 0>.", "S2F36 <B 1>.")
  expect heard([define("1: 7"), reply]).setup == Setup.new()
}

test "a refusal says which request it was, and why" {
  var conversation = heard([link("50: 1")])
  some(:refused(refusal)) =
    conversation.hear(2, helpers.message("S2F36 <B 5>.")) else panic("it was refused")
  expect "{refusal.request}: {refusal.reason}"
    == "the S2F35 on line 1: a report doesn't exist (code 5)"
}

test "replies are paired by number, in any order" {
  after = heard([
    define("1: 7", "#1"),
    define("1: 8", "#2"),
    define("1: 9", "#3"),
    "S2F34 #2 <B 0>.",
    "S2F34 #1 <B 3>.",
  ])
  expect after.setup == setup_after([define("1: 8")])
  expect after.unanswered.map(sent => sent.line) == [3]
}

test "a reply that leaves the definitions unclear is never guessed at" {
  expect heard([define("1: 7"), define("1: 8"), "S2F34 <B 0>."]) fails Unclear { line: 3, .. }
  expect heard([define("1: 7", "#1"), "S2F34 #2 <B 0>."]) fails Unclear { line: 2, .. }
  expect heard([define("1: 7"), "S2F34 <B 3>.", "S2F34 <B 0>."]) fails Unclear { line: 3, .. }
  expect heard([define("1: 7"), "S2F34 {each("", "<B 0 0>", "<U1 0>")}."]) fails Unclear {
    line: 2,
    ..,
  }
}

test "a request that can't be read only matters if it's accepted" {
  expect heard(["S2F33 W <L>.", "S2F34 <B 2>."]).setup == Setup.new()
  expect heard(["S2F33 W <L>.", "S2F34 <B 0>."]) fails Unclear { line: 2, .. }
}

test "new requests never share a number with an unanswered one" {
  after = heard([define("1: 7", "#1"), link("50: 1", "#4294967295")])
  expect after.next_transactions(3) == [0, 2, 3]
}

// The model keeps every waiting request in one plain list, with the oldest first.
data Asked { line: Int, function: Int, number: u32? }

fn Asked.changes_setup(self) -> Bool { @function is 33 | 35 | 37 }

fn Asked.name(self) -> Text { "the S2F{@function} on line {@line}" }

// Every body is a refusal's, so the only error is a reply that could answer several requests. A
// message that gives one is left out, so that the rest are still tried.
fn expect_paired_as_modeled(headers: [Message], per_line: Int) {
  var conversation = Conversation.new(), waiting = List<Asked>(), latest = 0
  for index, header in headers {
    message = Message { ..header, body: :values(:binary, [:integer(1)]) }
    (line, function, number) = (index / per_line + 1, Int(message.function), message.transaction)
    fitting = waiting.filter(asked => {
      message.stream == 2 and asked.number == number and [0, asked.function + 1].has(function)
    })

    if fitting.size > 1 and fitting.any(asked => asked.changes_setup()) {
      expect_unclear(conversation, line, message, fitting)
      continue
    }

    refused = conversation.hear(line, message).map(closed => match closed {
      :refused(refusal) => "{refusal.request}"
      :accepted(request) => panic("{request} was refused, but counted as accepted")
    })

    expect refused == fitting.first_where(asked => asked.changes_setup())?.name()
    if fitting.first() is some(oldest) {
      waiting.remove(waiting.find(oldest) else panic("it waits"))
    }

    new = Asked { line, function, number }
    if message.stream == 2 and function % 2 == 1 and (message.wants_reply or new.changes_setup()) {
      waiting.push(new)
      if new.changes_setup() and number is some(used) { latest = used }
    }

    expect conversation.unanswered.map(sent => "{sent}")
      == waiting.filter(asked => asked.changes_setup()).map(asked => asked.name())
    free = List
      .filled_by(5, step => u32(latest + 1 + step))
      .filter(next => waiting.all(asked => asked.number != next))
    expect conversation.next_transactions(2) == free[..2]
  }
}

fn expect_unclear(take conversation: Conversation, line: Int, reply: Message, fitting: [Asked]) {
  _ = conversation.hear(line, reply) catch unclear {
    expect unclear.line == line
    expect fitting.any(asked => unclear.reason.contains("answer {asked.name()} or"))
    expect fitting.any(asked => unclear.reason.contains("or {asked.name()},"))
    expect fitting.count(asked => unclear.reason.contains(asked.name())) > 1
    return
  }

  panic("line {line} could answer {fitting.size} requests, but one was guessed")
}

// There are few functions and numbers, so that messages often fit each other.
table Header      | stream: u8 | function: u8 | wants_reply: Bool {
  define          | 2          | 33           | true
  define_reply    | 2          | 34           | false
  link_without_w  | 2          | 35           | false
  enable          | 2          | 37           | true
  command         | 2          | 41           | true
  quiet_command   | 2          | 41           | false
  command_reply   | 2          | 42           | false
  constant        | 2          | 15           | true
  reply_with_w    | 2          | 16           | true
  last_function   | 2          | 255          | true
  abort           | 2          | 0            | false
  foreign_request | 1          | 41           | true
  foreign_reply   | 1          | 42           | false
  foreign_abort   | 1          | 0            | false
}

type Number = u32 where 1 <= it <= 2

fn Header.numbered(self, transaction: u32?) -> Message {
  Message { stream: @stream, function: @function, wants_reply: @wants_reply, transaction }
}

test "requests of every kind are paired and numbered as in a plain list" (
  stretches: [List<(Header, Number?)>; 4],
) {
  headers =
    stretches.flat_map(stretch => stretch.map(((header, number)) => header.numbered(number)))
  expect_paired_as_modeled(headers, per_line: 1)
}

test "every short conversation is paired as in a plain list, even on one line" {
  choices = [Header.define, :command, :constant, :command_reply, :abort]
  (number, per_line) = (each(none, some(u32(1))), each(1, 6))
  for code in 0..choices.size.pow(6) {
    headers = List.filled_by(6, at => choices[code / choices.size.pow(at) % choices.size])
    expect_paired_as_modeled(headers.map(header => header.numbered(number)), per_line)
  }
}
