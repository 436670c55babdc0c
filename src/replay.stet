// Goes through a log's messages in order, and remarks on its refusals, missing replies and errors.
import ./conversation { Conversation, Sent, Unclear }
import ./outcome { Outcome, Warnings }
import ./protocol
import ./sml { Message, SyntaxError }

pub data Replayed { history: Conversation, stop_line: Int? }

// Follows a log to its end, or to the first error, after which nothing in it can be trusted.
// `on_event` gets each event report with its line and the history so far, and returns its warnings.
pub fn replay(
  log: Str,
  edit outcome: Outcome,
  on_event: fn(Int, Message, edit Conversation) -> Warnings,
) -> Replayed {
  var reader = sml.Reader.new(log), history = Conversation.new()
  {
    while reader.next() is some(message) {
      invariant outcome.errors() == (old outcome).errors()

      if protocol.is_event(message) {
        warnings = on_event(reader.line, message, edit history)
        outcome.warn(reader.line, warnings)
      } else if history.hear(reader.line, message) is some(refusal) {
        outcome.remark(:note, "{refusal.request} was refused: {refusal.reason}")
      }
    }
  } catch failure {
    (line, reason) = match failure {
      SyntaxError(error) => (error.line, error.reason)
      Unclear(error) => (error.line, error.reason)
    }

    outcome.remark(:error, "stopped at line {line}: {reason}")
    return Replayed { history, stop_line: line }
  }

  warn_of_missing_replies(history.unanswered, edit outcome)
  Replayed { history, stop_line: none }
}

fn warn_of_missing_replies(unanswered: [Sent], edit outcome: Outcome) {
  claim outcome.keeps_warnings(old outcome) and outcome.errors() == (old outcome).errors()

  for sent in unanswered {
    outcome.remark(:warning, "{sent} has no reply, so it isn't counted as accepted")
  }
}
