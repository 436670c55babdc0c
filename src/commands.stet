// What each command makes of its inputs. Reading and printing are left to main.
import ./conversation { Conversation, Sent, Unclear }
import ./decode
import ./doubts { Sighting }
import ./layers { Entry, Layers, Run }
import ./omissions { Omissions }
import ./plan
import ./protocol
import ./recipes { Recipes }
import ./request { Request, Variable }
import ./setup { Setup }
import ./sml { Message, SyntaxError }
import ./subjects { Subject, Timeline }
import ./tables { Style }
import ./verdicts { Verdict }

pub table Severity | exit_code: u8 {
  note             | 0
  warning          | 1
  error            | 2
}

pub data Remark { severity: Severity, text: Text, subject: Subject }

pub data Outcome {
  output: Text = "",
  remarks: List<Remark> = [],
  verdict: Verdict? = none,  // A check's verdict on the runs as a whole.
}

pub fn Outcome.exit_code(self) -> u8 {
  claim (result != 0) == (@has_trouble() or @verdict is some(:held | :failed))
  claim (result == 2) == @has_error()
  claim (result == 4) == (@verdict == :failed and not @has_error())

  code = @remarks.map(remark => remark.severity.exit_code).max() else 0
  if @verdict is some(verdict) and not @has_error() { max(code, verdict.exit_code) } else { code }
}

spec fn Outcome.has_trouble(self) -> Bool {
  any remark in @remarks { remark.severity != :note }
}

fn Outcome.remark(edit self, severity: Severity, text: Str, subject: Subject = :conversation) {
  @remarks.push(Remark { severity, text, subject })
}

fn Outcome.warn(edit self, line: Int, warnings: Warnings) {
  claim warnings.texts.is_empty() or @warns_about(warnings.subject)
  claim @keeps_warnings(old self) and @errors() == (old self).errors()

  for text in warnings.texts { @remark(:warning, "line {line}: {text}", warnings.subject) }
}

fn Outcome.warn_of_missing_replies(edit self, unanswered: [Sent]) {
  claim @keeps_warnings(old self) and @errors() == (old self).errors()

  for sent in unanswered {
    @remark(:warning, "{sent} has no reply, so it isn't counted as accepted")
  }
}

fn Outcome.warn_of_doubts(edit self, doubted: [Sighting]) {
  claim every seen in doubted { @warns_about(:run(seen.run)) }
  claim @keeps_warnings(old self) and @errors() == (old self).errors()

  for seen in doubted {
    text = "line {seen.line}: report {seen.read_by.report} may have been redefined"
    @remark(:warning, text, :run(seen.run))
  }
}

fn Outcome.warn_of_empty_cells(edit self, runs: [Run], columns: [Variable]) {
  claim @keeps_warnings(old self) and @errors() == (old self).errors()

  for run in runs {
    for row in run.rows {
      missing = columns.filter(column => not row.cells.has(column.id)).map(column => column.name)
      if missing.is_empty() { continue }
      text = "run {run.name}, layer {row.layer} has no {missing.join(" or ")}"
      @remark(:warning, text, :run(run.name))
    }
  }
}

fn Outcome.has_error(self) -> Bool { @remarks.any(remark => remark.severity == :error) }

// Writes the messages that would make the chamber send what's wanted.
pub fn write_plan(wanted: Request, log: Str) -> Outcome {
  // No step has the number of a request that's still waiting at the end of the log.
  claim before protocol.write_change(_, _, number) {
    every replay(_, _, _) returned heard { not heard.history.awaits(number) }
  }

  var outcome = Outcome {}
  history = replay(log, edit outcome, (_, _, edit _history) => Warnings {}).history
  if outcome.has_error() { return outcome }

  planned = plan.make(wanted, history.setup)
  steps = planned.steps()
  transactions = history.next_transactions(steps.size)
  var messages = List<Text>()
  for index, step in steps {
    message = protocol.write_change(
      step.change,
      wanted.id_formats,
      transactions[index],
    ) catch error {
      outcome.remark(
        :error,
        "the id {error.id} doesn't fit in {error.format.tag}, so change id_types",
      )
      return outcome
    }

    messages.push("// Step {index + 1} of {steps.size}: {step.title}\n{sml.write(message)}")
  }

  for notice in planned.notices(wanted, history.setup) { outcome.remark(:note, notice) }
  if steps.is_empty() {
    outcome.remark(:note, "the chamber already matches the request")
  }

  outcome.output = messages.join("\n")
  outcome
}

// Writes a table of layers for each run. After an error, it has the layers from before that.
// With `only`, it's just for the run of that name.
pub fn write_layers(wanted: Request, log: Str, style: Style, only: Text? = none) -> Outcome {
  // Whatever the log, each value in a table has its column's type, and is in that type's range.
  claim before tables.write(runs, _, _) {
    every entry: Entry {
      if layers.shows(runs, entry) { decode.fits_column(wanted, entry.variable, entry.value) }
    }
  }

  // The tables are just the selected runs', as they were read from the whole log.
  claim before tables.write(runs, _, _) {
    last read_runs returned found
      and (every run in runs { is_selected(run.name, only) and found.runs.has(run) })
      and every run in found.runs { not is_selected(run.name, only) or runs.has(run) }
  }

  claim every gather(message: _) returned warnings { result.tells(warnings, only) }

  var outcome = Outcome {}
  runs = select(read_runs(wanted, log, edit outcome), only, edit outcome).runs
  outcome.output = tables.write(runs, wanted.measurements(), style)
  outcome
}

// Writes each run's verdict and findings. With `only`, it's just for the run of that name.
pub fn write_verdicts(wanted: Request, known: Recipes, log: Str, only: Text? = none) -> Outcome {
  // Whatever the log, a run passes exactly if it may be released, and fails if it breaks its
  // recipe.
  claim before verdicts.write(judgment) {
    last read_runs returned found and any run in found.runs {
      run.name == judgment.run
        and is_selected(run.name, only)
        and (judgment.verdict() == :passed) == is_releasable(run, wanted, known, found)
        and (judgment.verdict() == :failed) == breaks_recipe(run, wanted, known)
    }
  }

  // All is well only if there are selected runs, and every one of them may be released.
  claim if result.exit_code() == 0 {
    last read_runs returned found and all_pass(wanted, known, found, only)
  }

  // No other run has a say in the verdict that the exit code is worked out from.
  claim last read_runs returned found
    and (result.verdict == :passed) == all_pass(wanted, known, found, only)
    and (result.verdict == :failed) == any run in found.runs {
      is_selected(run.name, only) and breaks_recipe(run, wanted, known)
    }

  claim every gather(message: _) returned warnings { result.tells(warnings, only) }

  var outcome = Outcome {}
  decoded = select(read_runs(wanted, log, edit outcome), only, edit outcome)
  columns = wanted.measurements()
  doubted_by_run = decoded.doubted.group_by(seen => seen.run)
  judgments = decoded.runs.map(run => {
    omitted_lines = decoded.omitted.against(run.name)
    doubted_lines = doubted_by_run.get(run.name)?.map(seen => seen.line) else []
    fitting = known.for_run(run.name)
    verdicts.judge(run, fitting, columns, omitted_lines, doubted_lines, decoded.stop_line)
  })

  prove every at, run in decoded.runs {
    (judgments[at].verdict() == :passed) == is_releasable(run, wanted, known, decoded)
  }

  outcome.output = judgments.map(verdicts.write).join("")
  outcome.verdict = verdicts.overall(judgments)
  outcome
}

data Decoded {
  runs: List<Run>,
  omitted: Omissions,
  doubted: List<Sighting>,
  timeline: Timeline,
  stop_line: Int?,
}

spec fn is_selected(run: Text, only: Text?) -> Bool { only is none or only == run }

// A warning about any event shows in the exit code, unless one run is looked at alone. Then that
// run's warnings do, and an event with no known run gets at least a note.
spec fn Outcome.tells(self, warnings: Warnings, only: Text?) -> Bool {
  warnings.texts.is_empty() or match warnings.subject {
    :run(name) if not is_selected(name, only) => true
    :unplaced(_, _) if only is not none => @mentions_unplaced()
    else => @has_trouble()
  }
}

spec fn Outcome.mentions_unplaced(self) -> Bool {
  any remark in @remarks { remark.subject is :unplaced(_, _) }
}

spec fn Outcome.warns_about(self, subject: Subject) -> Bool {
  any remark in @remarks { remark.severity == :warning and remark.subject == subject }
}

spec fn Outcome.keeps_warnings(self, earlier: Outcome) -> Bool {
  every subject: Subject {
    if earlier.warns_about(subject) { @warns_about(subject) }
  }
}

spec fn Outcome.errors(self) -> [Remark] { @remarks.filter(remark => remark.severity == :error) }

spec fn all_pass(wanted: Request, known: Recipes, decoded: Decoded, only: Text?) -> Bool {
  (any run in decoded.runs { is_selected(run.name, only) }) and every run in decoded.runs {
    if is_selected(run.name, only) { is_releasable(run, wanted, known, decoded) }
  }
}

spec fn is_releasable(run: Run, wanted: Request, known: Recipes, decoded: Decoded) -> Bool {
  known.for_run(run.name) is some(recipe)
    and verdicts.follows(run.rows, recipe, wanted.measurements())
    and decoded.stop_line is none
    and every line: Int { not decoded.omitted.counts(run.name, line) }
    and every seen in decoded.doubted { seen.run != run.name }
}

spec fn breaks_recipe(run: Run, wanted: Request, known: Recipes) -> Bool {
  known.for_run(run.name) is some(recipe)
    and verdicts.any_breaks(run.rows, recipe, wanted.measurements())
}

// Keeps just the named run, and the remarks that concern it. With no name, it keeps everything.
fn select(take decoded: Decoded, only: Text?, edit outcome: Outcome) -> Decoded {
  claim if only is none {
    identical(result, old decoded) and identical(outcome, old outcome)
  }

  claim every remark in old outcome.remarks {
    if remark.subject == :conversation or (remark.subject is :run(own) and is_selected(own, only)) {
      outcome.remarks.has(remark)
    }
  }

  claim identical(result.omitted, old decoded.omitted) and result.stop_line == old decoded.stop_line
  claim result.doubted == old decoded.doubted
  claim every run in result.runs {
    is_selected(run.name, only) and any was in old decoded.runs { identical(was, run) }
  }

  claim every run in old decoded.runs {
    if is_selected(run.name, only) {
      any kept in result.runs { identical(kept, run) }
    }
  }

  claim every remark in old outcome.remarks {
    if remark.subject is :unplaced(_, _) { outcome.mentions_unplaced() }
  }

  // No warning is left about another run.
  claim every remark in outcome.remarks {
    if remark.subject is :run(other) { is_selected(other, only) }
  }

  name = only else return decoded
  var hidden: Subject? = none
  for remark in outcome.remarks {
    if remark.subject is :unplaced(_, _) and not decoded.timeline.concerns(remark.subject, name) {
      hidden = remark.subject
    }
  }

  outcome.remarks.retain(remark => decoded.timeline.concerns(remark.subject, name))

  // Even one that's far from this run's events could have been its own, so it mustn't go untold.
  if hidden is some(subject) and subject is :unplaced(line, _) {
    text = "events with no known run were left out elsewhere, the last on line {line}"
    outcome.remark(:note, text, subject)
  }

  decoded.runs.retain(run => run.name == name)
  if decoded.runs.is_empty() { outcome.remark(:warning, "no run is named \"{name}\"") }
  decoded
}

// Reads each run's layers, and remarks on whatever is amiss with them.
fn read_runs(wanted: Request, log: Str, edit outcome: Outcome) -> Decoded {
  claim every entry: Entry {
    if layers.shows(result.runs, entry) { decode.fits_column(wanted, entry.variable, entry.value) }
  }

  claim every gather(message: _) returned warnings {
    warnings.texts.is_empty() or outcome.warns_about(warnings.subject)
  }

  // Each report that's still in doubt at the end is passed on, and its run gets a warning.
  claim last replay returned heard
    and every seen: Sighting { result.doubted.has(seen) == heard.history.is_in_doubt(seen) }

  claim every seen in result.doubted { outcome.warns_about(:run(seen.run)) }

  // An error is about the conversation, so it's never hidden.
  claim every remark in outcome.remarks {
    remark.severity != :error
      or remark.subject == :conversation
      or (old outcome.remarks).has(remark)
  }

  claim outcome.has_error() == ((old outcome).has_error() or result.stop_line is not none)

  var gathered = Layers.new(), omitted = Omissions.new(), timeline = Timeline.new()
  replayed = replay(log, edit outcome, (line, message, edit history) => {
    invariant every entry: Entry {
      if gathered.holds(entry) { decode.fits_column(wanted, entry.variable, entry.value) }
    }

    gather(edit gathered, edit omitted, edit timeline, edit history, wanted, line, message)
  })

  // These warnings wait until now, since any later refusal could have removed a doubt.
  doubted = replayed.history.in_doubt()
  outcome.warn_of_doubts(doubted)

  runs = gathered.runs()
  outcome.warn_of_empty_cells(runs, wanted.measurements())
  if runs.is_empty() {
    outcome.remark(:note, "the requested events reported no layers")
  }

  Decoded { runs, omitted, doubted, timeline, stop_line: replayed.stop_line }
}

spec fn reports(wanted: Request, current: Setup, message: Message, entry: Entry) -> Bool {
  protocol.event_in(message) is some(event)
    and wanted.links.has(event.id)
    and decode.is_about(wanted, current, event, entry.run, entry.layer)
    and decode.measures(wanted, current, event, entry.variable, entry.value)
}

spec fn belongs_to(wanted: Request, current: Setup, message: Message, run: Text) -> Bool {
  protocol.event_in(message) is some(event)
    and wanted.links.has(event.id)
    and decode.names_run(wanted, current, event, run)
}

spec fn is_placed(wanted: Request, current: Setup, message: Message, run: Text) -> Bool {
  protocol.event_in(message) is some(event)
    and wanted.links.has(event.id)
    and any layer: i128 { decode.is_about(wanted, current, event, run, layer) }
}

// The warnings about one event.
data Warnings { texts: List<Text> = [], subject: Subject = :conversation }

// Records a requested event's measurements, omissions and reports, and returns its warnings.
fn gather(
  edit gathered: Layers,
  edit omitted: Omissions,
  edit timeline: Timeline,
  edit history: Conversation,
  wanted: Request,
  line: Int,
  message: Message,
) -> Warnings {
  spec current = old history.setup
  claim identical(history.setup, current) and history.unanswered == old history.unanswered
  claim every entry: Entry {
    gathered.holds(entry)
      == ((old gathered).holds(entry) or reports(wanted, current, message, entry))
  }

  claim every entry: Entry {
    if message.is_in_range() and reports(wanted, current, message, entry) {
      decode.fits_column(wanted, entry.variable, entry.value)
    }
  }

  // No column is filled by an event that it wasn't asked of.
  claim every entry: Entry {
    if gathered.holds(entry) and not (old gathered).holds(entry) {
      protocol.event_in(message) is some(event) and wanted.asks(event.id, entry.variable)
    }
  }

  // With no warning, the event wasn't requested, or else it has a place and nothing is left out.
  claim if result.texts.is_empty() {
    protocol.event_in(message) is some(event)
      and if wanted.links.has(event.id) {
        not decode.leaves_out(wanted, current, event) and any run: Text {
          any layer: i128 { decode.is_about(wanted, current, event, run, layer) }
        }
      }
  }

  // The warnings are put down to a run exactly if the event is known to be that run's.
  claim every run: Text {
    (result.subject == :run(run)) == belongs_to(wanted, current, message, run)
  }

  // If such an event is left out, it counts against that run and no other, and isn't a neighbor.
  claim every run: Text {
    if belongs_to(wanted, current, message, run) and not is_placed(wanted, current, message, run) {
      omitted.adds_only(old omitted, run, line)
    }
  }

  // No other event is recorded that way.
  claim before Omissions.add_layerless(_, _, run) {
    belongs_to(wanted, current, message, run) and not is_placed(wanted, current, message, run)
  }

  // An event that goes into a table is recorded under its run, and as partial exactly if it is.
  claim Omissions.add_placed.calls.size <= 1
  claim every run: Text {
    if is_placed(wanted, current, message, run) {
      any Omissions.add_placed(_, at, name, is_partial) returned _ {
        at == line
          and name == run
          and protocol.event_in(message) is some(event)
          and is_partial == decode.leaves_out(wanted, current, event)
      }
    }
  }

  claim (Omissions.add_placed called) == any run: Text { is_placed(wanted, current, message, run) }

  // One with no known run is recorded as such, unless it's known not to be requested.
  claim before Omissions.add_unplaced(_, at) { at == line }
  claim (Omissions.add_unplaced never called)
    == ((any run: Text { belongs_to(wanted, current, message, run) })
      or (protocol.event_in(message) is some(event) and not wanted.links.has(event.id)))

  // Doubt falls on just a placed event's usable reports that a waiting S2F33 would rearrange.
  claim every seen: Sighting {
    is_new = seen.line == line
      and is_placed(wanted, current, message, seen.run)
      and protocol.event_in(message) is some(event)
      and decode.carries(wanted, current, event, seen.read_by.report)
      and history.may_rearrange(seen.read_by)
    history.is_in_doubt(seen) == ((old history).is_in_doubt(seen) or is_new)
  }

  proof if message.is_in_range() and protocol.event_in(message) is some(sent) {
    decode.measurements_fit(wanted, current, sent)
  }

  var warnings = List<Text>()
  sample = {
    event = protocol.read_event(message)
    if not wanted.links.has(event.id) { return Warnings {} }
    decode.sample(wanted, history.setup, event, edit warnings)
  } catch failure {
    (reason, subject): (Text, Subject) = match failure {
      decode.LostLayer(lost) => {
        omitted.add_layerless(line, lost.run)
        ("its layer isn't known", :run(lost.run))
      }
      protocol.Rejected(rejected) => {
        omitted.add_unplaced(line)
        (rejected.reason, :unplaced(line, timeline.placed_count))
      }
    }

    warnings.push("the event was left out: {reason}")
    return Warnings { texts: warnings, subject }
  }

  // Each warning so far is about a report or a variable that was left out.
  omitted.add_placed(line, sample.run, is_partial: not warnings.is_empty())
  timeline.add(sample.run)
  history.see(line, sample.run, sample.usable_reports)
  if gathered.add(sample) == :conflicts {
    warnings.push("run {sample.run}, layer {sample.layer} has new values, so it gets another row")
  }

  Warnings { texts: warnings, subject: :run(sample.run) }
}

data Replayed { history: Conversation, stop_line: Int? }

// Follows a log to its end, or to the first error, after which nothing in it can be trusted.
// `on_event` gets each event report with its line and the history so far, and returns its warnings.
fn replay(
  log: Str,
  edit outcome: Outcome,
  on_event: fn(Int, Message, edit Conversation) -> Warnings,
) -> Replayed {
  var reader = sml.Reader.new(log), history = Conversation.new()
  {
    while reader.next() is some(message) {
      invariant outcome.errors() == (old outcome).errors()

      if protocol.is_event(message) {
        warnings = on_event(reader.line, message, edit history)
        outcome.warn(reader.line, warnings)
      } else if history.hear(reader.line, message) is some(refusal) {
        outcome.remark(:note, "{refusal.request} was refused: {refusal.reason}")
      }
    }
  } catch failure {
    (line, reason) = match failure {
      SyntaxError(error) => (error.line, error.reason)
      Unclear(error) => (error.line, error.reason)
    }

    outcome.remark(:error, "stopped at line {line}: {reason}")
    return Replayed { history, stop_line: line }
  }

  outcome.warn_of_missing_replies(history.unanswered)
  Replayed { history, stop_line: none }
}
