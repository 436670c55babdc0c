// Gathers a log's events into each run's layers, and warns of whatever is amiss with them.
import ./decode
import ./doubts { Sighting, Watch }
import ./fates { belongs_to, is_placed, reports }
import ./layers { Entry, Layers, Run }
import ./outcome { Outcome, Subject, Warnings }
import ./protocol
import ./replay { Replay }
import ./request { Request, Variable }
import ./sml { Message }
import ./timeline { Timeline }

pub data Decoded { runs: List<Run>, doubted: List<Sighting>, timeline: Timeline, stop_line: Int? }

// Reads each run's layers, and remarks on whatever is amiss with them.
pub fn read_runs(wanted: Request, log: Str, edit outcome: Outcome) -> Decoded {
  claim every entry: Entry {
    if layers.shows(result.runs, entry) { decode.fits_column(wanted, entry.variable, entry.value) }
  }

  claim every gather(message: _) returned warnings {
    warnings.texts.is_empty() or outcome.warns_about(warnings.subject)
  }

  // Each report that's still in doubt at the end is passed on, and its run gets a warning.
  claim last Replay.next_event(_, heard, _) returned none
    and every seen: Sighting { result.doubted.has(seen) == heard.is_in_doubt(seen) }

  claim every seen in result.doubted { outcome.warns_about(:run(seen.run)) }

  // An error is about the conversation, so it's never hidden.
  claim every remark in outcome.remarks {
    remark.severity != :error
      or remark.subject == :conversation
      or (old outcome.remarks).has(remark)
  }

  claim outcome.has_error() == ((old outcome).has_error() or result.stop_line is not none)

  var gathered = Layers.new(), timeline = Timeline.new()
  var replay = Replay.new(log), watch = Watch.new()
  while replay.next_event(edit watch, edit outcome) is some((line, message)) {
    invariant every entry: Entry {
      if gathered.holds(entry) { decode.fits_column(wanted, entry.variable, entry.value) }
    }

    warnings = gather(edit gathered, edit timeline, edit watch, wanted, line, message)
    outcome.warn(line, warnings)
  }

  // These warnings wait until now, since any later refusal could have removed a doubt.
  doubted = watch.in_doubt()
  warn_of_doubts(doubted, edit outcome)

  runs = gathered.runs()
  warn_of_empty_cells(runs, wanted.measurements(), edit outcome)
  if runs.is_empty() {
    outcome.remark(:note, "the requested events reported no layers")
  }

  Decoded { runs, doubted, timeline, stop_line: replay.stop_line }
}

// Records a requested event's measurements, omissions and reports, and returns its warnings.
fn gather(
  edit gathered: Layers,
  edit timeline: Timeline,
  edit watch: Watch,
  wanted: Request,
  line: Int,
  message: Message,
) -> Warnings {
  spec current = old watch.history.setup
  claim identical(watch.history.setup, current)
    and watch.history.unanswered == old watch.history.unanswered
  claim every entry: Entry {
    gathered.holds(entry)
      == ((old gathered).holds(entry) or reports(wanted, current, message, entry))
  }

  claim every entry: Entry {
    if message.is_in_range() and reports(wanted, current, message, entry) {
      decode.fits_column(wanted, entry.variable, entry.value)
    }
  }

  // No column is filled by an event that it wasn't asked of.
  claim every entry: Entry {
    if gathered.holds(entry) and not (old gathered).holds(entry) {
      protocol.event_in(message) is some(event) and wanted.asks(event.id, entry.variable)
    }
  }

  // With no warning, the event wasn't requested, or else it has a place and nothing is left out.
  claim if result.texts.is_empty() {
    protocol.event_in(message) is some(event)
      and if wanted.links.has(event.id) {
        not decode.leaves_out(wanted, current, event) and any run: Text {
          any layer: i128 { decode.is_about(wanted, current, event, run, layer) }
        }
      }
  }

  // The warnings are put down to a run exactly if the event is known to be that run's.
  claim every run: Text {
    (result.subject == :run(run)) == belongs_to(wanted, current, message, run)
  }

  // Its fate is recorded once, unless it's known not to be requested.
  claim Timeline.add.calls.size == if fates.is_unrequested(wanted, message) { 0 } else { 1 }
  claim before Timeline.add(_, at, fate) {
    at == line and fates.is_fate(wanted, current, message, fate)
  }

  // Doubt falls on just a placed event's usable reports that a waiting S2F33 would rearrange.
  claim every seen: Sighting {
    is_new = seen.line == line
      and is_placed(wanted, current, message, seen.run)
      and protocol.event_in(message) is some(event)
      and decode.carries(wanted, current, event, seen.read_by.report)
      and watch.may_rearrange(seen.read_by)
    watch.is_in_doubt(seen) == ((old watch).is_in_doubt(seen) or is_new)
  }

  proof if message.is_in_range() and protocol.event_in(message) is some(sent) {
    decode.measurements_fit(wanted, current, sent)
  }

  examined = fates.examine(wanted, watch.history.setup, message) else return Warnings {}
  var texts = examined.omissions.map(omission => omission.warning())
  timeline.add(line, examined.fate)
  subject: Subject = match take examined.fate {
    :placed(sample, _) => {
      watch.see(line, sample.run, sample.usable_reports)
      if gathered.add(sample) == :conflicts {
        texts.push("run {sample.run}, layer {sample.layer} has new values, so it gets another row")
      }

      :run(sample.run)
    }
    :layerless(run) => :run(run)
    :runless => :runless(line, timeline.next_position)
  }

  Warnings { texts, subject }
}

fn warn_of_doubts(doubted: [Sighting], edit outcome: Outcome) {
  claim every seen in doubted { outcome.warns_about(:run(seen.run)) }
  claim outcome.keeps_warnings(old outcome) and outcome.errors() == (old outcome).errors()

  for seen in doubted {
    text = "line {seen.line}: report {seen.read_by.report} may have been redefined"
    outcome.remark(:warning, text, :run(seen.run))
  }
}

fn warn_of_empty_cells(runs: [Run], columns: [Variable], edit outcome: Outcome) {
  claim outcome.keeps_warnings(old outcome) and outcome.errors() == (old outcome).errors()

  for run in runs {
    for row in run.rows {
      missing = columns.filter(column => not row.cells.has(column.id)).map(column => column.name)
      if missing.is_empty() { continue }
      text = "run {run.name}, layer {row.layer} has no {missing.join(" or ")}"
      outcome.remark(:warning, text, :run(run.name))
    }
  }
}
