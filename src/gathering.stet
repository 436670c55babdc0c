// Gathers a log's events into each run's layers, and warns of whatever is amiss with them.
import ./conversation { Conversation }
import ./decode
import ./doubts { Sighting }
import ./fates { belongs_to, is_placed, reports }
import ./layers { Entry, Layers, Run }
import ./omissions { Omissions }
import ./outcome { Outcome, Warnings }
import ./protocol
import ./replay { Replay }
import ./request { Request, Variable }
import ./sml { Message }
import ./subjects { Subject, Timeline }

pub data Decoded {
  runs: List<Run>,
  omitted: Omissions,
  doubted: List<Sighting>,
  timeline: Timeline,
  stop_line: Int?,
}

// Reads each run's layers, and remarks on whatever is amiss with them.
pub fn read_runs(wanted: Request, log: Str, edit outcome: Outcome) -> Decoded {
  claim every entry: Entry {
    if layers.shows(result.runs, entry) { decode.fits_column(wanted, entry.variable, entry.value) }
  }

  claim every gather(message: _) returned warnings {
    warnings.texts.is_empty() or outcome.warns_about(warnings.subject)
  }

  // Each report that's still in doubt at the end is passed on, and its run gets a warning.
  claim last Replay.next_event(_, heard, _) returned none
    and every seen: Sighting { result.doubted.has(seen) == heard.is_in_doubt(seen) }

  claim every seen in result.doubted { outcome.warns_about(:run(seen.run)) }

  // An error is about the conversation, so it's never hidden.
  claim every remark in outcome.remarks {
    remark.severity != :error
      or remark.subject == :conversation
      or (old outcome.remarks).has(remark)
  }

  claim outcome.has_error() == ((old outcome).has_error() or result.stop_line is not none)

  var gathered = Layers.new(), omitted = Omissions.new(), timeline = Timeline.new()
  var replay = Replay.new(log), history = Conversation.new()
  while replay.next_event(edit history, edit outcome) is some((line, message)) {
    invariant every entry: Entry {
      if gathered.holds(entry) { decode.fits_column(wanted, entry.variable, entry.value) }
    }

    warnings =
      gather(edit gathered, edit omitted, edit timeline, edit history, wanted, line, message)
    outcome.warn(line, warnings)
  }

  // These warnings wait until now, since any later refusal could have removed a doubt.
  doubted = history.in_doubt()
  warn_of_doubts(doubted, edit outcome)

  runs = gathered.runs()
  warn_of_empty_cells(runs, wanted.measurements(), edit outcome)
  if runs.is_empty() {
    outcome.remark(:note, "the requested events reported no layers")
  }

  Decoded { runs, omitted, doubted, timeline, stop_line: replay.stop_line }
}

// Records a requested event's measurements, omissions and reports, and returns its warnings.
fn gather(
  edit gathered: Layers,
  edit omitted: Omissions,
  edit timeline: Timeline,
  edit history: Conversation,
  wanted: Request,
  line: Int,
  message: Message,
) -> Warnings {
  spec current = old history.setup
  claim identical(history.setup, current) and history.unanswered == old history.unanswered
  claim every entry: Entry {
    gathered.holds(entry)
      == ((old gathered).holds(entry) or reports(wanted, current, message, entry))
  }

  claim every entry: Entry {
    if message.is_in_range() and reports(wanted, current, message, entry) {
      decode.fits_column(wanted, entry.variable, entry.value)
    }
  }

  // No column is filled by an event that it wasn't asked of.
  claim every entry: Entry {
    if gathered.holds(entry) and not (old gathered).holds(entry) {
      protocol.event_in(message) is some(event) and wanted.asks(event.id, entry.variable)
    }
  }

  // With no warning, the event wasn't requested, or else it has a place and nothing is left out.
  claim if result.texts.is_empty() {
    protocol.event_in(message) is some(event)
      and if wanted.links.has(event.id) {
        not decode.leaves_out(wanted, current, event) and any run: Text {
          any layer: i128 { decode.is_about(wanted, current, event, run, layer) }
        }
      }
  }

  // The warnings are put down to a run exactly if the event is known to be that run's.
  claim every run: Text {
    (result.subject == :run(run)) == belongs_to(wanted, current, message, run)
  }

  // If such an event is left out, it counts against that run and no other, and isn't a neighbor.
  claim every run: Text {
    if belongs_to(wanted, current, message, run) and not is_placed(wanted, current, message, run) {
      omitted.adds_only(old omitted, run, line)
    }
  }

  // No other event is recorded that way.
  claim before Omissions.add_layerless(_, _, run) {
    belongs_to(wanted, current, message, run) and not is_placed(wanted, current, message, run)
  }

  // An event that goes into a table is recorded under its run, and as partial exactly if it is.
  claim Omissions.add_placed.calls.size <= 1
  claim every run: Text {
    if is_placed(wanted, current, message, run) {
      any Omissions.add_placed(_, at, name, is_partial) returned _ {
        at == line
          and name == run
          and protocol.event_in(message) is some(event)
          and is_partial == decode.leaves_out(wanted, current, event)
      }
    }
  }

  claim (Omissions.add_placed called) == any run: Text { is_placed(wanted, current, message, run) }

  // One with no known run is recorded as such, unless it's known not to be requested.
  claim before Omissions.add_unplaced(_, at) { at == line }
  claim (Omissions.add_unplaced never called)
    == ((any run: Text { belongs_to(wanted, current, message, run) })
      or (protocol.event_in(message) is some(event) and not wanted.links.has(event.id)))

  // Doubt falls on just a placed event's usable reports that a waiting S2F33 would rearrange.
  claim every seen: Sighting {
    is_new = seen.line == line
      and is_placed(wanted, current, message, seen.run)
      and protocol.event_in(message) is some(event)
      and decode.carries(wanted, current, event, seen.read_by.report)
      and history.may_rearrange(seen.read_by)
    history.is_in_doubt(seen) == ((old history).is_in_doubt(seen) or is_new)
  }

  proof if message.is_in_range() and protocol.event_in(message) is some(sent) {
    decode.measurements_fit(wanted, current, sent)
  }

  examined = fates.examine(wanted, history.setup, message) else return Warnings {}
  var texts = examined.omissions.map(omission => omission.warning())
  subject: Subject = match take examined.fate {
    :placed(sample, is_partial) => {
      omitted.add_placed(line, sample.run, is_partial)
      timeline.add(sample.run)
      history.see(line, sample.run, sample.usable_reports)
      if gathered.add(sample) == :conflicts {
        texts.push("run {sample.run}, layer {sample.layer} has new values, so it gets another row")
      }

      :run(sample.run)
    }
    :layerless(run) => {
      omitted.add_layerless(line, run)
      :run(run)
    }
    :runless => {
      omitted.add_unplaced(line)
      :unplaced(line, timeline.placed_count)
    }
  }

  Warnings { texts, subject }
}

fn warn_of_doubts(doubted: [Sighting], edit outcome: Outcome) {
  claim every seen in doubted { outcome.warns_about(:run(seen.run)) }
  claim outcome.keeps_warnings(old outcome) and outcome.errors() == (old outcome).errors()

  for seen in doubted {
    text = "line {seen.line}: report {seen.read_by.report} may have been redefined"
    outcome.remark(:warning, text, :run(seen.run))
  }
}

fn warn_of_empty_cells(runs: [Run], columns: [Variable], edit outcome: Outcome) {
  claim outcome.keeps_warnings(old outcome) and outcome.errors() == (old outcome).errors()

  for run in runs {
    for row in run.rows {
      missing = columns.filter(column => not row.cells.has(column.id)).map(column => column.name)
      if missing.is_empty() { continue }
      text = "run {run.name}, layer {row.layer} has no {missing.join(" or ")}"
      outcome.remark(:warning, text, :run(run.name))
    }
  }
}
