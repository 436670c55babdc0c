// Pairs the host's requests with the chamber's replies, and keeps the setup that was accepted.
import ./doubts { Doubts, Sighting }
import ./other_requests { OtherFunction, OtherRequests }
import ./protocol { Kind, Reply }
import ./setup { Change, Definition, ReportId, Setup }
import ./sml { Message }

// `change` is none if the request couldn't be read, which only matters if it's accepted.
// `sightings_before` counts the reports that came too early for it to put them in doubt.
pub data Sent { line: Int, kind: Kind, transaction: u32?, change: Change?, sightings_before: Size }

pub Sent is Shown {
  fn text(self) -> Text { "the S2F{@kind.function} on line {@line}" }
}

pub data Refusal { request: Sent, reason: Text }

// The failure for a reply after which the chamber's definitions could only be guessed.
pub data Unclear { line: Int, reason: Text }

pub type Conversation {
  pub readonly setup: Setup,
  pub readonly unanswered: List<Sent>,
  pub readonly others: OtherRequests = OtherRequests.new(),
  latest_transaction: u32 = 0,
  // A request's doubts are only raised here once it's too late for a refusal to remove them.
  lasting_doubts: Doubts = Doubts.new(),
}
  claim every sent in @unanswered { sent.sightings_before <= @lasting_doubts.sightings.size }

pub fn Conversation.new() -> Conversation { Conversation { setup: Setup.new(), unanswered: [] } }

// Takes in the next message, and returns the refusal if it's one.
pub fn Conversation.hear(edit self, line: Int, message: Message) -> Refusal? {
  // Only a reply of <B 0> to a waiting request, with its number, ever changes the setup.
  claim identical(@setup, old @setup) or any sent in old @unanswered { accepts(message, sent) }

  // A request waits for its reply, with the change that its body asks for.
  claim every kind: Kind {
    if message.stream == 2 and message.function == kind.function {
      change = protocol.read_change(kind, message.body)
      sightings_before = @lasting_doubts.sightings.size
      sent = Sent { line, kind, transaction: message.transaction, change, sightings_before }
      succeeds and @unanswered == old @unanswered + [sent]
    }
  }

  // It goes on waiting until a reply or an abort with its number comes, and no longer.
  claim if succeeds and not (message.stream == 2 and message.function is 33 | 35 | 37) {
    @unanswered == (old @unanswered).filter(sent => not closes(message, sent))
  }

  // Every other request in stream 2 is followed too.
  claim other_requests.follows(message, old @others, @others)

  // A request is never counted as refused or aborted if any other that's waiting could be meant.
  claim every sent in old @unanswered {
    if succeeds and closes(message, sent) {
      (old @unanswered).count(other => closes(message, other)) == 1
        and every function: OtherFunction { not (old @others).fits(message, function) }
    }
  }

  // An acceptance always takes effect, or else the reading stops there.
  claim every sent in old @unanswered {
    if succeeds and accepts(message, sent) {
      sent.change is some(change) and setup.takes_effect(change, old @setup, @setup)
    }
  }

  // It doesn't stop if that request could be read, and no other that's waiting could be meant.
  claim every sent in old @unanswered {
    if accepts(message, sent) and sent.change is not none {
      succeeds == ((old @unanswered).count(other => closes(message, other)) == 1)
    }
  }

  // Other traffic never stops it. Nor does a refusal or an abort of one request, which is returned.
  claim succeeds or (message.stream == 2 and message.function is 0 | 34 | 36 | 38)
  claim every sent in old @unanswered {
    if refuses(message, sent)
        and (old @unanswered).count(other => closes(message, other)) == 1
        and not (message.function == 0 and (old @others).has_number(message.transaction)) {
      succeeds and result is some(refusal) and refusal.request == sent
    }
  }

  // A refusal or an abort removes the doubt that its own request raised. Nothing else does.
  claim @lasting_doubts.sightings == old @lasting_doubts.sightings
  claim every at, seen in @lasting_doubts.sightings {
    @doubts_at(at, seen)
      == ((old @lasting_doubts).has(at) or any sent in old @unanswered {
        sent.casts_doubt(at, seen) and not (succeeds and refuses(message, sent))
      })
  }

  if protocol.request_kind(message) is some(kind) {
    change = protocol.read_change(kind, message.body)
    sightings_before = @lasting_doubts.sightings.size
    @unanswered.push(Sent {
      line,
      kind,
      transaction: message.transaction,
      change,
      sightings_before,
    })

    if message.transaction is some(number) { @latest_transaction = number }
    return none
  }

  // Only an abort can fit both one of the others and a request that changes the setup.
  rival = @others.hear(line, message)
  reply = try protocol.read_reply(message)
  position = try find_request(@unanswered, line, reply)
  if rival is some(other) { fail ambiguous(line, @unanswered[position], "{other}") }
  request = @unanswered.remove(position)
  if reply.answer is :accepted | :unreadable {
    @lasting_doubts.raise(request.change, request.sightings_before)
  }

  match reply.answer {
    :accepted => {
      change = request.change
        else fail Unclear { line, reason: "the chamber accepted {request}, which can't be read" }
      @setup.apply(change)
      none
    }
    :refused(code) => Refusal {
      request,
      reason: "{protocol.refusal_reason(request.kind, code)} (code {code})",
    }
    :aborted => Refusal { request, reason: "the transaction was aborted" }
    :unreadable => fail Unclear {
      line,
      reason: "the reply to {request} isn't one byte, such as <B 0>",
    }
  }
}

spec fn closes(message: Message, sent: Sent) -> Bool {
  message.stream == 2
    and (message.function == 0 or message.function == sent.kind.function + 1)
    and message.transaction == sent.transaction
}

spec fn accepts(message: Message, sent: Sent) -> Bool {
  message.stream == 2
    and message.function == sent.kind.function + 1
    and message.transaction == sent.transaction
    and message.body is some(:values(:binary, [:integer(0)]))
}

spec fn refuses(message: Message, sent: Sent) -> Bool {
  closes(message, sent)
    and (message.function == 0
      or (message.body is some(:values(:binary, [:integer(code)])) and code != 0))
}

// Returns the position of the request that a reply answers. A refusal or an abort of something that
// isn't in the conversation changes nothing, so it's the only kind of reply that may have none.
fn find_request(unanswered: [Sent], line: Int, reply: Reply) -> Int? {
  first = unanswered.find_where(sent => answers(reply, sent)) else {
    if reply.answer is :refused(_) | :aborted { return none }
    fail Unclear { line, reason: "this reply's request isn't in the conversation" }
  }

  if unanswered[first + 1..].first_where(sent => answers(reply, sent)) is some(other) {
    fail ambiguous(line, unanswered[first], "{other}")
  }

  first
}

fn ambiguous(line: Int, request: Sent, other: Str) -> Unclear {
  Unclear { line, reason: "this could answer {request} or {other}, so give each its own #number" }
}

fn answers(reply: Reply, sent: Sent) -> Bool {
  reply.transaction == sent.transaction and (reply.kind is none or reply.kind == sent.kind)
}

spec fn Sent.casts_doubt(self, at: Size, seen: Sighting) -> Bool {
  at >= @sightings_before and doubts.rearranges(@change, seen.read_by)
}

spec fn Conversation.doubts_at(self, at: Size, seen: Sighting) -> Bool {
  @lasting_doubts.has(at) or any sent in @unanswered { sent.casts_doubt(at, seen) }
}

pub spec fn Conversation.is_in_doubt(self, sighting: Sighting) -> Bool {
  any at, seen in @lasting_doubts.sightings { seen == sighting and @doubts_at(at, seen) }
}

// Whether it's an accepted definition that a waiting request would rearrange.
pub spec fn Conversation.may_rearrange(self, read_by: Definition) -> Bool {
  @setup.reports.get(read_by.report) == read_by.variables
    and any sent in @unanswered { doubts.rearranges(sent.change, read_by) }
}

// Takes in the usable reports of an event that went into a run's table.
pub fn Conversation.see(edit self, line: Int, run: Str, reports: [ReportId]) {
  proved require every report in reports { @setup.reports.has(report) }
  claim identical(self, Conversation { ..old self, lasting_doubts: @lasting_doubts })
  claim @adds_doubts(old self, line, run, reports)

  if @unanswered.is_empty() { return }
  for at, report in reports {
    invariant @adds_doubts(old self, line, run, reports[..at])

    read_by = Definition { report, variables: @setup.reports[report] }
    @lasting_doubts.see(Sighting { line, run, read_by })
  }
}

// Each of these reports is in doubt exactly if a waiting request would rearrange it.
spec fn Conversation.adds_doubts(
  self,
  earlier: Conversation,
  line: Int,
  run: Str,
  reports: [ReportId],
) -> Bool {
  every seen: Sighting {
    is_new = seen.line == line and seen.run == run and reports.has(seen.read_by.report)
    @is_in_doubt(seen) == (earlier.is_in_doubt(seen) or (is_new and @may_rearrange(seen.read_by)))
  }
}

// The reports that are in doubt if no more replies come, in order.
pub fn Conversation.in_doubt(self) -> List<Sighting> {
  claim every sighting: Sighting { result.has(sighting) == @is_in_doubt(sighting) }

  var raised = copy @lasting_doubts
  for count, sent in @unanswered {
    invariant every at, seen in raised.sightings {
      raised.has(at)
        == (@lasting_doubts.has(at)
          or any done in @unanswered[..count] { done.casts_doubt(at, seen) })
    }

    raised.raise(sent.change, sent.sightings_before)
  }

  raised.list()
}

pub spec fn Conversation.awaits(self, number: u32) -> Bool {
  (any sent in @unanswered { sent.transaction == number })
    or any function: OtherFunction { @others.waiting(number, function) > 0 }
}

// Numbers for new requests. They follow the latest S2F33, S2F35 or S2F37, and avoid any request in
// stream 2 that still awaits its reply.
pub fn Conversation.next_transactions(self, count: Size) -> List<u32> {
  claim result.size == count
  claim every free in result { not @awaits(free) }

  var numbers = List<u32>(), number = @latest_transaction
  while numbers.size < count {
    number = number +% 1  // Transaction numbers wrap around.
    if @others.has_number(number) { continue }
    if not @unanswered.any(sent => sent.transaction == number) { numbers.push(number) }
  }

  numbers
}
