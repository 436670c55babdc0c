// The waiting requests in stream 2 that don't change a setup, such as remote commands. They matter
// only because an abort may be meant for one, and because their numbers are in use.
import ./sml { Message }

pub type OtherFunction = u8 where it % 2 == 1 and it is not 33 | 35 | 37

pub data OtherRequest { line: Int, function: OtherFunction }

pub OtherRequest is Shown {
  fn text(self) -> Text { "the S2F{@function} on line {@line}" }
}

// `order` counts the requests before this one, since a line may hold several.
data Arrival { line: Int, order: Size }

// A log may leave any number of them unanswered, so they're queued by number and function, with the
// oldest first, and a reply never searches through those that it doesn't fit.
pub type OtherRequests {
  queues: Map<u32?, Map<OtherFunction, Deque<Arrival>>> = Map(),
  added: Size = 0,
}

pub fn OtherRequests.new() -> OtherRequests {
  claim every number: u32? { not result.has_number(number) }

  OtherRequests {}
}

// How many requests with this number and function are waiting.
pub spec fn OtherRequests.waiting(self, number: u32?, function: OtherFunction) -> Int {
  by_function = @queues.get(number) else return 0
  queue = by_function.get(function) else return 0
  queue.size
}

// Whether the message could be the reply to, or the abort of, a waiting request with this function.
pub spec fn OtherRequests.fits(self, message: Message, function: OtherFunction) -> Bool {
  message.stream == 2
    and (message.function == 0 or message.function == function + 1)
    and @waiting(message.transaction, function) > 0
}

// A request starts to wait, a reply or an abort closes just one that it fits, and that's all.
pub spec fn follows(message: Message, before: OtherRequests, after: OtherRequests) -> Bool {
  if message.stream == 2
      and message.wants_reply
      and OtherFunction.of(message.function) is some(asked) {
    differs_by(1, message.transaction, asked, before, after)
  } else if any function: OtherFunction { before.fits(message, function) } {
    any function: OtherFunction {
      before.fits(message, function)
        and differs_by(-1, message.transaction, function, before, after)
    }
  } else {
    every function: OtherFunction { differs_by(0, message.transaction, function, before, after) }
  }
}

spec fn differs_by(
  change: Int,
  number: u32?,
  function: OtherFunction,
  before: OtherRequests,
  after: OtherRequests,
) -> Bool {
  every each_number: u32? {
    every each_function: OtherFunction {
      after.waiting(each_number, each_function) - before.waiting(each_number, each_function)
        == if each_number == number and each_function == function { change } else { 0 }
    }
  }
}

// Takes in the next message, and returns the request that it closes.
pub fn OtherRequests.hear(edit self, line: Int, message: Message) -> OtherRequest? {
  claim follows(message, old self, self)
  claim (result is not none) == any function: OtherFunction { (old self).fits(message, function) }

  if message.stream != 2 { return none }
  (number, function) = (message.transaction, message.function)
  if function == 0 { return @close(number, try @oldest_function(number)) }
  if OtherFunction.of(function - 1) is some(answered) { return @close(number, answered) }
  if message.wants_reply { @add(number, try OtherFunction.of(function), line) }
  none
}

pub fn OtherRequests.has_number(self, number: u32?) -> Bool {
  claim result == any function: OtherFunction { @waiting(number, function) > 0 }

  @oldest_function(number) is not none
}

fn OtherRequests.add(edit self, number: u32?, function: OtherFunction, line: Int) {
  claim differs_by(1, number, function, old self, self)

  edit queue = @queues.get_or_insert(number, Map()).get_or_insert(function, Deque())
  queue.push_back(Arrival { line, order: @added })
  @added += 1
}

// Returns the function of the request with this number that has waited longest.
fn OtherRequests.oldest_function(self, number: u32?) -> OtherFunction? {
  claim if result is some(function) {
    @waiting(number, function) > 0
  } else {
    every function: OtherFunction { @waiting(number, function) == 0 }
  }

  var oldest: (OtherFunction, Size)? = none
  for function, queue in try @queues.get(number) {
    first = queue.first() else continue
    if oldest is some((_, order)) and order < first.order { continue }
    oldest = (function, first.order)
  }

  (try oldest).0
}

// Removes and returns the oldest request with this number and function.
fn OtherRequests.close(edit self, number: u32?, function: OtherFunction) -> OtherRequest? {
  claim (result is not none) == ((old self).waiting(number, function) > 0)
  claim differs_by(if result is none { 0 } else { -1 }, number, function, old self, self)

  edit by_function = @queues.get(number) else return none
  edit queue = by_function.get(function) else return none
  closed = try queue.pop_front()
  if queue.is_empty() { by_function.swap_remove(function) }
  if by_function.is_empty() { @queues.swap_remove(number) }
  OtherRequest { line: closed.line, function }
}
