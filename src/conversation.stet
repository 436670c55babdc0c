// Pairs the host's requests with the chamber's replies, and keeps the setup that was accepted.
// doubts.stet wraps it, to work out what a waiting request means for the reports that come
// meanwhile.
import ./other_requests { OtherFunction, OtherRequests }
import ./protocol { Kind, Reply }
import ./setup { Change, Setup }
import ./sml { Message }

// `change` is none if the request couldn't be read, which only matters if it's accepted.
// `order` counts the S2F33s, S2F35s and S2F37s before this one, since a line may hold several.
pub data Sent { line: Int, kind: Kind, transaction: u32?, change: Change?, order: Size }

pub Sent is Shown {
  fn text(self) -> Text { "the S2F{@kind.function} on line {@line}" }
}

pub data Refusal { request: Sent, reason: Text }

// What became of the request that a reply closed. An abort counts as a refusal.
pub type Closed = accepted(Sent) | refused(Refusal)

// The failure for a reply after which the chamber's definitions could only be guessed.
pub data Unclear { line: Int, reason: Text }

pub type Conversation {
  pub readonly setup: Setup,
  pub readonly unanswered: List<Sent>,
  pub readonly others: OtherRequests = OtherRequests.new(),
  pub readonly sent_count: Size = 0,
  latest_transaction: u32 = 0,
}
  claim every sent in @unanswered { sent.order < @sent_count }

pub fn Conversation.new() -> Conversation { Conversation { setup: Setup.new(), unanswered: [] } }

// Takes in the next message, and says what became of the S2F33, S2F35 or S2F37 that it closes.
pub fn Conversation.hear(edit self, line: Int, message: Message) -> Closed? {
  // Only a reply of <B 0> to a waiting request, with its number, ever changes the setup.
  claim identical(@setup, old @setup) or any sent in old @unanswered { accepts(message, sent) }

  // A request waits for its reply, with the change that its body asks for.
  claim every kind: Kind {
    if message.stream == 2 and message.function == kind.function {
      change = protocol.read_change(kind, message.body)
      sent = Sent { line, kind, transaction: message.transaction, change, order: old @sent_count }
      succeeds and @unanswered == old @unanswered + [sent]
    }
  }

  claim @sent_count
    == old @sent_count
      + if message.stream == 2 and message.function is 33 | 35 | 37 { 1 } else { 0 }

  // It goes on waiting until a reply or an abort with its number comes, and no longer.
  claim if succeeds and not (message.stream == 2 and message.function is 33 | 35 | 37) {
    @unanswered == (old @unanswered).filter(sent => not closes(message, sent))
  }

  // Every other request in stream 2 is followed too.
  claim other_requests.follows(message, old @others, @others)

  // A request is never counted as refused or aborted if any other that's waiting could be meant.
  claim every sent in old @unanswered {
    if succeeds and closes(message, sent) {
      (old @unanswered).count(other => closes(message, other)) == 1
        and every function: OtherFunction { not (old @others).fits(message, function) }
    }
  }

  // An acceptance always takes effect, or else the reading stops there.
  claim every sent in old @unanswered {
    if succeeds and accepts(message, sent) {
      sent.change is some(change) and setup.takes_effect(change, old @setup, @setup)
    }
  }

  // It doesn't stop if that request could be read, and no other that's waiting could be meant.
  claim every sent in old @unanswered {
    if accepts(message, sent) and sent.change is not none {
      succeeds == ((old @unanswered).count(other => closes(message, other)) == 1)
    }
  }

  // Other traffic never stops it. Nor does a refusal or an abort of one request, which is returned.
  claim succeeds or (message.stream == 2 and message.function is 0 | 34 | 36 | 38)
  claim every sent in old @unanswered {
    if refuses(message, sent)
        and (old @unanswered).count(other => closes(message, other)) == 1
        and not (message.function == 0 and (old @others).has_number(message.transaction)) {
      succeeds and result is some(:refused(refusal)) and refusal.request == sent
    }
  }

  // A request that stops waiting was refused, or else it's returned as accepted. No other one is.
  claim every sent in old @unanswered {
    if succeeds and closes(message, sent) { refuses(message, sent) or result == :accepted(sent) }
  }

  claim if succeeds and result is some(:accepted(sent)) {
    (old @unanswered).has(sent) and accepts(message, sent)
  }

  // An unclear reply settles nothing.
  claim if fails { @unanswered == old @unanswered }

  if protocol.request_kind(message) is some(kind) {
    change = protocol.read_change(kind, message.body)
    @unanswered.push(Sent {
      line,
      kind,
      transaction: message.transaction,
      change,
      order: @sent_count,
    })

    @sent_count += 1
    if message.transaction is some(number) { @latest_transaction = number }
    return none
  }

  // Only an abort can fit both one of the others and a request that changes the setup.
  rival = @others.hear(line, message)
  reply = try protocol.read_reply(message)
  position = try find_request(@unanswered, line, reply)
  if rival is some(other) { fail ambiguous(line, @unanswered[position], "{other}") }
  request = @unanswered[position]
  reason: Text = match reply.answer {
    :accepted => {
      change = request.change
        else fail Unclear { line, reason: "the chamber accepted {request}, which can't be read" }
      @setup.apply(change)
      return :accepted(@unanswered.remove(position))
    }
    :refused(code) => "{protocol.refusal_reason(request.kind, code)} (code {code})"
    :aborted => "the transaction was aborted"
    :unreadable => fail Unclear {
      line,
      reason: "the reply to {request} isn't one byte, such as <B 0>",
    }
  }

  :refused(Refusal { request: @unanswered.remove(position), reason })
}

spec fn closes(message: Message, sent: Sent) -> Bool {
  message.stream == 2
    and (message.function == 0 or message.function == sent.kind.function + 1)
    and message.transaction == sent.transaction
}

spec fn accepts(message: Message, sent: Sent) -> Bool {
  message.stream == 2
    and message.function == sent.kind.function + 1
    and message.transaction == sent.transaction
    and message.body is some(:values(:binary, [:integer(0)]))
}

pub spec fn refuses(message: Message, sent: Sent) -> Bool {
  closes(message, sent)
    and (message.function == 0
      or (message.body is some(:values(:binary, [:integer(code)])) and code != 0))
}

// Returns the position of the request that a reply answers. A refusal or an abort of something that
// isn't in the conversation changes nothing, so it's the only kind of reply that may have none.
fn find_request(unanswered: [Sent], line: Int, reply: Reply) -> Int? {
  first = unanswered.find_where(sent => answers(reply, sent)) else {
    if reply.answer is :refused(_) | :aborted { return none }
    fail Unclear { line, reason: "this reply's request isn't in the conversation" }
  }

  if unanswered[first + 1..].first_where(sent => answers(reply, sent)) is some(other) {
    fail ambiguous(line, unanswered[first], "{other}")
  }

  first
}

fn ambiguous(line: Int, request: Sent, other: Str) -> Unclear {
  Unclear { line, reason: "this could answer {request} or {other}, so give each its own #number" }
}

fn answers(reply: Reply, sent: Sent) -> Bool {
  reply.transaction == sent.transaction and (reply.kind is none or reply.kind == sent.kind)
}

pub spec fn Conversation.awaits(self, number: u32) -> Bool {
  (any sent in @unanswered { sent.transaction == number })
    or any function: OtherFunction { @others.waiting(number, function) > 0 }
}

// Numbers for new requests. They follow the latest S2F33, S2F35 or S2F37, and avoid any request in
// stream 2 that still awaits its reply.
pub fn Conversation.next_transactions(self, count: Size) -> List<u32> {
  claim result.size == count
  claim every free in result { not @awaits(free) }

  var numbers = List<u32>(), number = @latest_transaction
  while numbers.size < count {
    number = number +% 1  // Transaction numbers wrap around.
    if @others.has_number(number) { continue }
    if not @unanswered.any(sent => sent.transaction == number) { numbers.push(number) }
  }

  numbers
}
