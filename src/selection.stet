// Narrows what was decoded down to one run, for --run.
import ./gathering { Decoded }
import ./outcome { Outcome, Warnings }
import ./subjects { Subject }

pub spec fn is_selected(run: Text, only: Text?) -> Bool { only is none or only == run }

// A warning about any event shows in the exit code, unless one run is looked at alone. Then that
// run's warnings do, and an event with no known run gets at least a note.
pub spec fn tells(outcome: Outcome, warnings: Warnings, only: Text?) -> Bool {
  warnings.texts.is_empty() or match warnings.subject {
    :run(name) if not is_selected(name, only) => true
    :unplaced(_, _) if only is not none => outcome.mentions_unplaced()
    else => outcome.has_trouble()
  }
}

// Keeps just the named run, and the remarks that concern it. With no name, it keeps everything.
pub fn select(take decoded: Decoded, only: Text?, edit outcome: Outcome) -> Decoded {
  claim if only is none {
    identical(result, old decoded) and identical(outcome, old outcome)
  }

  claim every remark in old outcome.remarks {
    if remark.subject == :conversation or (remark.subject is :run(own) and is_selected(own, only)) {
      outcome.remarks.has(remark)
    }
  }

  claim identical(result.omitted, old decoded.omitted) and result.stop_line == old decoded.stop_line
  claim result.doubted == old decoded.doubted
  claim every run in result.runs {
    is_selected(run.name, only) and any was in old decoded.runs { identical(was, run) }
  }

  claim every run in old decoded.runs {
    if is_selected(run.name, only) {
      any kept in result.runs { identical(kept, run) }
    }
  }

  claim every remark in old outcome.remarks {
    if remark.subject is :unplaced(_, _) { outcome.mentions_unplaced() }
  }

  // No warning is left about another run.
  claim every remark in outcome.remarks {
    if remark.subject is :run(other) { is_selected(other, only) }
  }

  name = only else return decoded
  var hidden: Subject? = none
  for remark in outcome.remarks {
    if remark.subject is :unplaced(_, _) and not decoded.timeline.concerns(remark.subject, name) {
      hidden = remark.subject
    }
  }

  outcome.remarks.retain(remark => decoded.timeline.concerns(remark.subject, name))

  // Even one that's far from this run's events could have been its own, so it mustn't go untold.
  if hidden is some(subject) and subject is :unplaced(line, _) {
    text = "events with no known run were left out elsewhere, the last on line {line}"
    outcome.remark(:note, text, subject)
  }

  decoded.runs.retain(run => run.name == name)
  if decoded.runs.is_empty() { outcome.remark(:warning, "no run is named \"{name}\"") }
  decoded
}
