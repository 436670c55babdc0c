// What a command returns: its output, the remarks for standard error, and so its exit code.
import ./timeline { Position }
import ./verdicts { Verdict }

pub table Severity | exit_code: u8 {
  note             | 0
  warning          | 1
  error            | 2
}

// What a remark is about, which decides whether --run prints it.
pub type Subject =
  | conversation
  | run(Text)                     // One of its events or rows.
  | runless(line: Int, Position)  // An event with no known run.

pub data Remark { severity: Severity, text: Text, subject: Subject }

// The warnings about one event.
pub data Warnings { texts: List<Text> = [], subject: Subject = :conversation }

pub data Outcome {
  output: Text = "",
  remarks: List<Remark> = [],
  verdict: Verdict? = none,  // A check's verdict on the runs as a whole.
}

pub fn Outcome.exit_code(self) -> u8 {
  claim (result != 0) == (@has_trouble() or @verdict is some(:held | :failed))
  claim (result == 2) == @has_error()
  claim (result == 4) == (@verdict == :failed and not @has_error())

  code = @remarks.map(remark => remark.severity.exit_code).max() else 0
  if @verdict is some(verdict) and not @has_error() { max(code, verdict.exit_code) } else { code }
}

pub fn Outcome.has_error(self) -> Bool { @remarks.any(remark => remark.severity == :error) }

pub fn Outcome.remark(edit self, severity: Severity, text: Str, subject: Subject = :conversation) {
  @remarks.push(Remark { severity, text, subject })
}

pub fn Outcome.warn(edit self, line: Int, warnings: Warnings) {
  claim warnings.texts.is_empty() or @warns_about(warnings.subject)
  claim @keeps_warnings(old self) and @errors() == (old self).errors()

  for text in warnings.texts { @remark(:warning, "line {line}: {text}", warnings.subject) }
}

pub spec fn Outcome.has_trouble(self) -> Bool {
  any remark in @remarks { remark.severity != :note }
}

pub spec fn Outcome.warns_about(self, subject: Subject) -> Bool {
  any remark in @remarks { remark.severity == :warning and remark.subject == subject }
}

pub spec fn Outcome.keeps_warnings(self, earlier: Outcome) -> Bool {
  every subject: Subject {
    if earlier.warns_about(subject) { @warns_about(subject) }
  }
}

pub spec fn Outcome.errors(self) -> [Remark] {
  @remarks.filter(remark => remark.severity == :error)
}

pub spec fn Outcome.mentions_runless(self) -> Bool {
  any remark in @remarks { remark.subject is :runless(_, _) }
}
