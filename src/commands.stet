// What each command makes of its inputs. Reading and printing are left to main.
import ./conversation { Conversation, Unclear }
import ./plan
import ./protocol
import ./request { Request }
import ./sml { SyntaxError }

pub table Severity | exit_code: u8 {
  note             | 0
  warning          | 1
  error            | 2
}

pub data Remark { severity: Severity, text: Text }

pub data Outcome { output: Text = "", remarks: List<Remark> = [] }

pub fn Outcome.exit_code(self) -> u8 {
  @remarks.map(remark => remark.severity.exit_code).max() else 0
}

fn Outcome.remark(edit self, severity: Severity, text: Str) {
  @remarks.push(Remark { severity, text })
}

fn Outcome.has_error(self) -> Bool { @remarks.any(remark => remark.severity == :error) }

// Writes the messages that would make the chamber send what's wanted.
pub fn write_plan(wanted: Request, log: Str) -> Outcome {
  var outcome = Outcome {}
  history = replay(log, edit outcome)
  if outcome.has_error() { return outcome }

  steps = plan.make(wanted, history.setup).steps()
  transactions = history.next_transactions(steps.size)
  var messages = List<Text>()
  for index, step in steps {
    message = protocol.write_change(
      step.change,
      wanted.id_formats,
      transactions[index],
    ) catch error {
      outcome.remark(
        :error,
        "the id {error.id} doesn't fit in {error.format.tag}, so change id_types",
      )
      return outcome
    }

    messages.push("// Step {index + 1} of {steps.size}: {step.title}\n{sml.write(message)}")
  }

  if steps.is_empty() {
    outcome.remark(:note, "the chamber already matches the request")
  }

  outcome.output = messages.join("\n")
  outcome
}

// Follows a log to its end, or to the first error, after which nothing in it can be trusted.
fn replay(log: Str, edit outcome: Outcome) -> Conversation {
  var reader = sml.Reader.new(log), history = Conversation.new()
  {
    while reader.next() is some(message) {
      if history.hear(reader.line, message) is some(refusal) {
        outcome.remark(:note, "{refusal.request} was refused: {refusal.reason}")
      }
    }
  } catch failure {
    (line, reason) = match failure {
      SyntaxError(error) => (error.line, error.reason)
      Unclear(error) => (error.line, error.reason)
    }

    outcome.remark(:error, "stopped at line {line}: {reason}")
    return history
  }

  for sent in history.unanswered {
    outcome.remark(:warning, "{sent} has no reply, so it isn't counted as accepted")
  }

  history
}
