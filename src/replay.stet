// Goes through a log's messages in order, and remarks on its refusals, missing replies and errors.
import ./conversation { Conversation, Sent, Unclear }
import ./doubts { Watch }
import ./outcome { Outcome }
import ./protocol
import ./sml { Message, SyntaxError }

pub type Replay {
  reader: sml.Reader,
  pub readonly stop_line: Int? = none,  // The line of the error that ended it.
}

pub fn Replay.new(log: Str) -> Replay { Replay { reader: sml.Reader.new(log) } }

// Takes in the messages up to the next event, and returns that with its line. The replay is over
// once this returns none: at the log's end, or at an error, after which nothing can be trusted.
pub fn Replay.next_event(edit self, edit watch: Watch, edit outcome: Outcome) -> (Int, Message)? {
  claim outcome.keeps_warnings(old outcome)

  // Only an error gives it a line to stop at, and that error is about the conversation.
  claim if old @stop_line is none {
    outcome.has_error() == ((old outcome).has_error() or @stop_line is not none)
  }

  claim every remark in outcome.errors() {
    remark.subject == :conversation or (old outcome).errors().has(remark)
  }

  {
    while @reader.next() is some(message) {
      invariant outcome.keeps_warnings(old outcome) and outcome.errors() == (old outcome).errors()

      if protocol.is_event(message) { return (@reader.line, message) }
      if watch.hear(@reader.line, message) is some(refusal) {
        outcome.remark(:note, "{refusal.request} was refused: {refusal.reason}")
      }
    }
  } catch failure {
    (line, reason) = match failure {
      SyntaxError(error) => (error.line, error.reason)
      Unclear(error) => (error.line, error.reason)
    }

    outcome.remark(:error, "stopped at line {line}: {reason}")
    @stop_line = line
    return none
  }

  warn_of_missing_replies(watch.history.unanswered, edit outcome)
  none
}

// Replays a whole log for its requests and replies alone.
pub fn without_events(log: Str, edit outcome: Outcome) -> Conversation {
  var replay = Replay.new(log), watch = Watch.new()
  while replay.next_event(edit watch, edit outcome) is not none {}
  watch.history
}

fn warn_of_missing_replies(unanswered: [Sent], edit outcome: Outcome) {
  claim outcome.keeps_warnings(old outcome) and outcome.errors() == (old outcome).errors()

  for sent in unanswered {
    outcome.remark(:warning, "{sent} has no reply, so it isn't counted as accepted")
  }
}
