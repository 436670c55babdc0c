# Reviews

## 2027-01-08, at 449c3f6

**No bug found.** Some gaps could hurt a user, and they're below for the owner to decide.

### What I tried, on the built program
- The 31 given cases, for their output and exit code.
- 3,000 damaged or cut-short conversations through all three commands. None gave a panic.
- 1,500 conversations of interleaved runs with known verdicts, and values at or just past their
  limits. `--run` gave the right exit code, and the same rows and verdict as without it.
- 1,000 drawn setups on a strict chamber of my own, with steps refused at random and planned again.
- About 50 spellings of a float, misshapen recipes, odd `--run` arguments, and text with control
  characters, padding or formulas.
- A log given twice, a plan piped into `plan`, a folder as input, and a full or closed output.
- 200,000 events as separate runs, as one layer, all damaged, or on one line, 40,000 reconnections
  and a setup of 20,000 events. None took over 1.2 s.

### For the owner to decide, worst first
These use the example request and recipes, once the chamber has accepted the plan. "AR-1 is good"
means that it has layers 1 and 2 within their limits.

1. **With `--run`, a run can pass with exit code 0 after one of its own events was left out.**
   AR-1 is good. Then come AR-2's layer 1, AR-1's layer 2 again with thickness 99 and its layer sent
   as a U4, and AR-2's layer 2. `check --run AR-1` prints a note and `AR-1: PASS`, and exits with 0.
   Without `--run` there are warnings and the code is 1. AR-2 is held either way. README.md gives
   this limit, and it's the open question in NOTES.md.
   - It happens even if the event names its run in a usable report. Put `run` alone in report 10 and
     `layer` in report 11, and send the pressure as `<A "OVER">` in place of the U4. The note still
     says "no known run", while the warning, "its layer isn't known", is printed for `--run AR-2`.
     Should such an event count against the run that it names?
   - The note gives only the last such line. If a later run has one too, nothing points to AR-1's.
2. **Measurements in other messages are skipped in silence.** AR-1 is good, and then its layer 2
   comes again with thickness 99, in reports 10 and 11, as an S6F16 or under event 501. `check`
   prints `AR-1: PASS` and exits with 0, with no note. So it does after an S6F13 for a layer 3. Only
   the request's events in S6F11 are meant to be read, but rule 6 says that you're told of any
   measurement that's left out. Should these get a warning?
3. **A missing reply doesn't hold a run, though its columns may be swapped.** An S2F33 that puts
   report 11 in the order thickness, pressure, temperature has no reply, and then AR-1 is good by the
   old order. It gets `PASS`, with a warning and exit code 1. If the chamber did accept it, those
   layers were 250 nm thick. As the ticket asks, one unanswered S2F33, S2F35 or S2F37 also keeps
   every `--run` from exiting with 0, so a 1 may come to be ignored. Should such a run be held?
4. **The CSV can get a `'` in the middle of a text.** The value `bias 5;-10 V` is written as
   `bias 5;'-10 V`, and the run `A,-B` as `A,'-B`, with no note. That guards a spreadsheet that uses
   another separator. But README.md says that the CSV is for programs, and NOTES.md only mentions a
   `'` at the start, so a program that strips that one still has the wrong text.
5. **Padding makes another run.** AR-1 is good, and `"AR-1 "` has layer 2 with thickness 99.
   `check --run AR-1` passes with exit code 0 and no note. It matters only if your chamber pads a
   name in some events and not in others.

Two limits in README.md are as it says, and each gave a wrong answer with exit code 0. A report
that's held back across a reordering has its columns swapped. An unclosed `/*` hides a failing layer
if a later line is `// done */`.
