// What each command makes of its inputs. Reading and printing are left to main.
import ./decode
import ./gathering { Decoded, read_runs }
import ./layers { Entry, Run }
import ./outcome { Outcome }
import ./plan
import ./protocol
import ./recipes { Recipes }
import ./replay
import ./request { Request }
import ./selection { is_selected, select }
import ./sml
import ./tables { Style }
import ./verdicts

// Writes the messages that would make the chamber send what's wanted.
pub fn write_plan(wanted: Request, log: Str) -> Outcome {
  // No step has the number of a request that's still waiting at the end of the log.
  claim before protocol.write_change(_, _, number) {
    every replay.without_events(_, _) returned heard { not heard.awaits(number) }
  }

  var outcome = Outcome {}
  history = replay.without_events(log, edit outcome)
  if outcome.has_error() { return outcome }

  planned = plan.make(wanted, history.setup)
  steps = planned.steps()
  transactions = history.next_transactions(steps.size)
  var messages = List<Text>()
  for index, step in steps {
    message = protocol.write_change(
      step.change,
      wanted.id_formats,
      transactions[index],
    ) catch error {
      outcome.remark(
        :error,
        "the id {error.id} doesn't fit in {error.format.tag}, so change id_types",
      )
      return outcome
    }

    messages.push("// Step {index + 1} of {steps.size}: {step.title}\n{sml.write(message)}")
  }

  for note in planned.notes(wanted, history.setup) { outcome.remark(:note, note) }
  if steps.is_empty() {
    outcome.remark(:note, "the chamber already matches the request")
  }

  outcome.output = messages.join("\n")
  outcome
}

// Writes a table of layers for each run. After an error, it has the layers from before that.
// With `only`, it's just for the run of that name.
pub fn write_layers(wanted: Request, log: Str, style: Style, only: Text? = none) -> Outcome {
  // Whatever the log, each value in a table has its column's type, and is in that type's range.
  claim before tables.write(runs, _, _) {
    every entry: Entry {
      if layers.shows(runs, entry) { decode.fits_column(wanted, entry.variable, entry.value) }
    }
  }

  // The tables are just the selected runs', as they were read from the whole log.
  claim before tables.write(runs, _, _) {
    last read_runs returned found
      and (every run in runs { is_selected(run.name, only) and found.runs.has(run) })
      and every run in found.runs { not is_selected(run.name, only) or runs.has(run) }
  }

  claim every gathering.Gathered.add(message: _) returned warnings {
    selection.tells(result, warnings, only)
  }

  var outcome = Outcome {}
  runs = select(read_runs(wanted, log, edit outcome), only, edit outcome).runs
  outcome.output = tables.write(runs, wanted.measurements(), style)
  outcome
}

// Writes each run's verdict and findings. With `only`, it's just for the run of that name.
pub fn write_verdicts(wanted: Request, known: Recipes, log: Str, only: Text? = none) -> Outcome {
  // Whatever the log, a run passes exactly if it may be released, and fails if it breaks its
  // recipe.
  claim before verdicts.write(judgment) {
    last read_runs returned found and any run in found.runs {
      run.name == judgment.run
        and is_selected(run.name, only)
        and (judgment.verdict() == :passed) == is_releasable(run, wanted, known, found)
        and (judgment.verdict() == :failed) == breaks_recipe(run, wanted, known)
    }
  }

  // All is well only if there are selected runs, and every one of them may be released.
  claim if result.exit_code() == 0 {
    last read_runs returned found and all_pass(wanted, known, found, only)
  }

  // No other run has a say in the verdict that the exit code is worked out from.
  claim last read_runs returned found
    and (result.verdict == :passed) == all_pass(wanted, known, found, only)
    and (result.verdict == :failed) == any run in found.runs {
      is_selected(run.name, only) and breaks_recipe(run, wanted, known)
    }

  claim every gathering.Gathered.add(message: _) returned warnings {
    selection.tells(result, warnings, only)
  }

  var outcome = Outcome {}
  decoded = select(read_runs(wanted, log, edit outcome), only, edit outcome)
  columns = wanted.measurements()
  doubted_by_run = decoded.doubted.group_by(seen => seen.run)
  judgments = decoded.runs.map(run => {
    omitted_lines = decoded.timeline.against(run.name)
    doubted_lines = doubted_by_run.get(run.name)?.map(seen => seen.line) else []
    fitting = known.for_run(run.name)
    verdicts.judge(run, fitting, columns, omitted_lines, doubted_lines, decoded.stop_line)
  })

  prove every at, run in decoded.runs {
    (judgments[at].verdict() == :passed) == is_releasable(run, wanted, known, decoded)
  }

  outcome.output = judgments.map(verdicts.write).join("")
  outcome.verdict = verdicts.overall(judgments)
  outcome
}

spec fn all_pass(wanted: Request, known: Recipes, decoded: Decoded, only: Text?) -> Bool {
  (any run in decoded.runs { is_selected(run.name, only) }) and every run in decoded.runs {
    if is_selected(run.name, only) { is_releasable(run, wanted, known, decoded) }
  }
}

spec fn is_releasable(run: Run, wanted: Request, known: Recipes, decoded: Decoded) -> Bool {
  known.for_run(run.name) is some(recipe)
    and verdicts.follows(run.rows, recipe, wanted.measurements())
    and decoded.stop_line is none
    and every line: Int { not decoded.timeline.counts(run.name, line) }
    and every seen in decoded.doubted { seen.run != run.name }
}

spec fn breaks_recipe(run: Run, wanted: Request, known: Recipes) -> Bool {
  known.for_run(run.name) is some(recipe)
    and verdicts.any_breaks(run.rows, recipe, wanted.measurements())
}
