// Narrows what was decoded down to one run, for --run.
import ./gathering { Decoded }
import ./outcome { Outcome, Subject, Warnings }
import ./timeline { Timeline }

pub spec fn is_selected(run: Text, only: Text?) -> Bool { only is none or only == run }

// A warning about any event shows in the exit code, unless one run is looked at alone. Then that
// run's warnings do, and an event with no known run gets at least a note.
pub spec fn tells(outcome: Outcome, warnings: Warnings, only: Text?) -> Bool {
  warnings.texts.is_empty() or match warnings.subject {
    :run(name) if not is_selected(name, only) => true
    :runless(_, _) if only is not none => outcome.mentions_runless()
    else => outcome.has_trouble()
  }
}

// Keeps just the named run, and the remarks that concern it. With no name, it keeps everything.
pub fn select(take decoded: Decoded, only: Text?, edit outcome: Outcome) -> Decoded {
  claim if only is none {
    identical(result, old decoded) and identical(outcome, old outcome)
  }

  claim every remark in old outcome.remarks {
    if remark.subject == :conversation or (remark.subject is :run(own) and is_selected(own, only)) {
      outcome.remarks.has(remark)
    }
  }

  claim identical(result.timeline, old decoded.timeline)
  claim result.doubted == old decoded.doubted and result.stop_line == old decoded.stop_line
  claim every run in result.runs {
    is_selected(run.name, only) and any was in old decoded.runs { identical(was, run) }
  }

  claim every run in old decoded.runs {
    if is_selected(run.name, only) {
      any kept in result.runs { identical(kept, run) }
    }
  }

  claim every remark in old outcome.remarks {
    if remark.subject is :runless(_, _) { outcome.mentions_runless() }
  }

  // No warning is left about another run.
  claim every remark in outcome.remarks {
    if remark.subject is :run(other) { is_selected(other, only) }
  }

  name = only else return decoded
  var hidden: Subject? = none
  for remark in outcome.remarks {
    if remark.subject is :runless(_, _) and not concerns(remark.subject, name, decoded.timeline) {
      hidden = remark.subject
    }
  }

  outcome.remarks.retain(remark => concerns(remark.subject, name, decoded.timeline))

  // Even one that's far from this run's events could have been its own, so it mustn't go untold.
  // The note stands in for the hidden warning, so it has that warning's subject. That is how
  // `tells` knows that such events are still mentioned.
  if hidden is some(subject) and subject is :runless(line, _) {
    text = "events with no known run were left out elsewhere, the last on line {line}"
    outcome.remark(:note, text, subject)
  }

  decoded.runs.retain(run => run.name == name)
  if decoded.runs.is_empty() { outcome.remark(:warning, "no run is named \"{name}\"") }
  decoded
}

fn concerns(subject: Subject, run: Str, timeline: Timeline) -> Bool {
  match subject {
    :conversation => true
    :run(name) => name == run
    :runless(_, position) => timeline.surrounds(run, position)
  }
}
