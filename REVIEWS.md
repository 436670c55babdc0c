# Reviews

## 2027-01-08, at 449c3f6

**No bug found.** Some gaps could hurt a user, and they're below for the owner to decide.

### What I tried, on the built program
- The 31 given cases, for their output and exit code.
- 3,000 damaged or cut-short conversations through all three commands. None gave a panic.
- 1,500 conversations of interleaved runs with known verdicts, and values at or just past their
  limits. `--run` gave the right exit code, and the same rows and verdict as without it.
- 1,000 drawn setups on a strict chamber of my own, with steps refused at random and planned again.
- About 50 spellings of a float, misshapen recipes, odd `--run` arguments, and text with control
  characters, padding or formulas.
- A log given twice, a plan piped into `plan`, a folder as input, and a full or closed output.
- 200,000 events as separate runs, as one layer, all damaged, or on one line, 40,000 reconnections
  and a setup of 20,000 events. None took over 1.2 s.

### For the owner to decide, worst first
These use the example request and recipes, once the chamber has accepted the plan. "AR-1 is good"
means that it has layers 1 and 2 within their limits.

1. **With `--run`, a run can pass with exit code 0 after one of its own events was left out.**
   AR-1 is good. Then come AR-2's layer 1, AR-1's layer 2 again with thickness 99 and its layer sent
   as a U4, and AR-2's layer 2. `check --run AR-1` prints a note and `AR-1: PASS`, and exits with 0.
   Without `--run` there are warnings and the code is 1. AR-2 is held either way. README.md gives
   this limit, and it's the open question in NOTES.md.
   - It happens even if the event names its run in a usable report. Put `run` alone in report 10 and
     `layer` in report 11, and send the pressure as `<A "OVER">` in place of the U4. The note still
     says "no known run", while the warning, "its layer isn't known", is printed for `--run AR-2`.
     Should such an event count against the run that it names?
   - The note gives only the last such line. If a later run has one too, nothing points to AR-1's.
2. **Measurements in other messages are skipped in silence.** AR-1 is good, and then its layer 2
   comes again with thickness 99, in reports 10 and 11, as an S6F16 or under event 501. `check`
   prints `AR-1: PASS` and exits with 0, with no note. So it does after an S6F13 for a layer 3. Only
   the request's events in S6F11 are meant to be read, but rule 6 says that you're told of any
   measurement that's left out. Should these get a warning?
3. **A missing reply doesn't hold a run, though its columns may be swapped.** An S2F33 that puts
   report 11 in the order thickness, pressure, temperature has no reply, and then AR-1 is good by the
   old order. It gets `PASS`, with a warning and exit code 1. If the chamber did accept it, those
   layers were 250 nm thick. As the ticket asks, one unanswered S2F33, S2F35 or S2F37 also keeps
   every `--run` from exiting with 0, so a 1 may come to be ignored. Should such a run be held?
4. **The CSV can get a `'` in the middle of a text.** The value `bias 5;-10 V` is written as
   `bias 5;'-10 V`, and the run `A,-B` as `A,'-B`, with no note. That guards a spreadsheet that uses
   another separator. But README.md says that the CSV is for programs, and NOTES.md only mentions a
   `'` at the start, so a program that strips that one still has the wrong text.
5. **Padding makes another run.** AR-1 is good, and `"AR-1 "` has layer 2 with thickness 99.
   `check --run AR-1` passes with exit code 0 and no note. It matters only if your chamber pads a
   name in some events and not in others.

Two limits in README.md are as it says, and each gave a wrong answer with exit code 0. A report
that's held back across a reordering has its columns swapped. An unclosed `/*` hides a failing layer
if a later line is `// done */`.

## 2027-01-08, a second review, at 3b016b6

**No bug found.** I looked where the first review didn't. Its five gaps stand, and six more are below.

### What I tried, on the built program
- 3,000 drawn conversations against a decoder and checker of my own, with and without `--run`. They
  had every type at the ends of its range, integer runs, the largest ids, two events for each layer,
  and reorderings that were answered late or refused. All the CSV rows and verdicts agreed.
- A failing event cut at every byte, with or without more log after it. Its run never passed.
- 231 shapes of float through the CSV, huge exponents, and floats of two million digits.
- A changed request, other people's reports on a requested event, misshapen requests, transaction
  numbers that wrap, and a message quoted inside another.
- Links, slow pipes, a file name that isn't UTF-8, a closed input, and a full or closed standard
  error. UTF-16, NULs and a byte-order mark in the middle of a log each stop it, with exit code 2.
- A log of 4.5 GB, which gave the right verdict and line number. An item of 16 million values, 1,000
  columns, 200,000 aborts, and 3,000 reports deleted by id 200 times each took under 4 s.

### For the owner to decide, worst first
Each follows from the rules as they're written. The request, the recipes and "good" are as above.

1. **A report that you move to another event goes on filling its column from the old one.** The
   chamber has accepted the example plan. Change the request, so that event 500 (say, a layer's
   start) sends temperature and pressure in report 12, and only 501 (its end) sends thickness in
   report 11. Both send report 10. The plan links 500 to 10, 11 and 12, with no note, as rule 4 asks.
   - If 500 gives thickness 0, and 501 gives 14 and 33, that good run gets `FAIL`, with
     `layer 1: thickness 0 is below 13.5`. `plan` says that the chamber already matches.
   - If 500 gives 14 and 33, and no 501 ever comes, it gets `PASS`, with exit code 0 and no note.
   - Someone else's report 77 on event 500 fills the column too, if it has the thickness.

   Should a column take only what the request lists for that event, or the plan at least note it?
2. **Two coatings under one name are merged.** AR-1 has only layer 1. Then come AR-2 and AR-3, and
   then another AR-1 with only layer 2. `check` prints `AR-1: PASS` and exits with 0, with no note.
   So it does if a good AR-1 has its layer 2 again, with the same readings and another data id. It
   matters if names come round again over the months, or if a layer can be put on twice.
3. **README.md's cure for "a report is already defined" can unlink someone else.** Add report 11's
   old definition to the conversation, as it says. The next plan deletes 11, with no disable, no
   unlink and no note about links. But a conversation that lacked the definition may lack its links
   too, and a deletion takes the report from every event. Should it say to add those as well?
4. **Events from before you subscribed hold your first run for good.** Event 500 sends only someone
   else's report 77, 5,000 times. Then the plan is accepted, and AR-1 and AR-2 are good.
   `check --run AR-1` prints 5,000 warnings and `HOLD` with 5,000 findings, though no event of its own
   was left out. AR-2 passes. Likewise, one idle event with a blank run between two good runs holds
   both. Should an event count against a run if none of its linked reports could have named one?
5. **Planning again doesn't help a chamber that has lost its definitions.** Reports 10 and 11 are
   accepted, and then the link is refused with code 5, "a report doesn't exist". Each new plan notes
   the refusal and writes the same link, with no definition. If they're lost after a whole plan, it
   says that the chamber already matches. An accepted deletion of all reports in the conversation
   gets you a full plan, but README.md doesn't say so.
6. **Two things that a host may ordinarily do stop the reading,** with exit code 2, so no later run
   gets a verdict until the log is edited. One is an accepted S2F37 with `<BOOLEAN 0xFF>` for true.
   The other is an S2F33 that the chamber rejects with an S9F7, and then accepts when it's sent again
   with the same number, since the first is still taken to be waiting.

Two slips of hand also gave a wrong answer with exit code 0 and no note. A conversation that's piped
into `plan` without the `-` is ignored, so the plan is for an empty chamber. And if a log ends in a
`//` comment with no line end, a one-line event that's appended is hidden, even a failing one.
