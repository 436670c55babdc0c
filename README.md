# Coating Chamber Report Negotiator

A coating chamber puts thin layers onto lenses, and can measure the temperature, pressure and
thickness of each layer. But it only sends what it has been asked for, and it sends bare values with
no names. `coating` is a command that helps with three jobs:

1. `plan` writes the messages that ask the chamber for the measurements that you want.
2. `decode` turns the chamber's messages into a table of layers for each coating run.
3. `check` compares each run with its recipe, and says whether it passes, is held or fails.

It works on text files and never talks to the chamber. Your host software does the sending.

## A few terms

- **SECS-II** is the standard for the messages between a factory's machine and its host computer.
  Each kind of message is named by a stream and a function, such as S2F33.
- **SML** is the text form of those messages.
- A **report** is a numbered list of variables. You define it once with an S2F33, and from then on
  the chamber sends just its number and its values.
- An **event** is something that happens in the chamber, such as the end of a layer. Once you enable
  it with an S2F37, the chamber sends an S6F11 each time that it happens.
- A **link** tells the chamber which reports to send with an event. You make one with an S2F35.
- The **request** is your JSON file of the variables, reports and events that you want. A message
  that waits for a reply is called a request too.
- The **conversation** is your SML log of both sides' messages, in order.

## Getting started

Build the program in this folder. The examples below then run as they're shown.

    stet release -o out/coating

### Plan the subscription

The [example request](examples/request.json) wants the run and the layer in report 10, and the
temperature, pressure and thickness in report 11, both sent with event 500. In the
[conversation so far](examples/before.sml), the chamber accepted a report 11 with no thickness.

    out/coating plan examples/request.json examples/before.sml

This prints [six messages](examples/plan.sml), which disable and unlink the event, delete report 11
and define it again, and then link and enable the event. Report 10 already matches, so it's left
alone. The first message is:

```text
// Step 1 of 6: Disable events
S2F37 W #4
<L [2]
  <BOOLEAN false>
  <L [1] <U4 500>>>
.
```

Send the messages one at a time, and add each to the conversation with its reply. If one is refused,
stop, mend the cause and plan again, which goes on from what was accepted. For a chamber with no
reports yet, leave out the conversation.

### Decode the layers

The [whole example conversation](examples/conversation.sml) has one run from before that change, and
one from after it.

    out/coating decode examples/request.json examples/conversation.sml

```text
note: the S2F33 on line 27 was refused: not enough space (code 1)
warning: line 41: a report was left out: expected one F4 for pressure in report 11, but got 1 A value
warning: run AR-0412, layer 1 has no thickness
warning: run AR-0413, layer 2 has no temperature or pressure or thickness
Run AR-0412
layer  temperature (C)  pressure (Pa)  thickness (nm)
    1            249.8         0.0021               -

Run AR-0413
layer  temperature (C)  pressure (Pa)  thickness (nm)
    1            250.1         0.0020            14.2
    2                -              -               -
    3            250.9         0.0023           118.6
```

Each value gets its name from the definition that the chamber had accepted by then, so the first run
has no thickness. In the second run's layer 2, the pressure gauge sent text. That report is left out
with a warning, since a value of the wrong type is never forced into a column.

Notes and warnings go to standard error. Add `--csv` to get one CSV table of all the runs.

### Check the runs

A recipe says which layers a run should have, and the limits for their values. The
[example recipe](examples/recipes.json) has two layers, and is for runs whose names start with `AR-`.

    out/coating check examples/request.json examples/recipes.json examples/conversation.sml

```text
AR-0412: HOLD (AR2)
  layer 1: no thickness
  layer 2: missing
AR-0413: FAIL (AR2)
  layer 2: no temperature
  layer 2: no pressure
  layer 2: no thickness
  layer 3: not in the recipe
  line 41: data left out
```

It also prints the same notes and warnings as `decode`. The first run is held, because some of its
data is missing. The second fails, because it has a layer that the recipe doesn't. A run with no
findings gets `PASS`. Add `--run AR-0412` to `decode` or `check` to see just that run.

That's enough to start. The rest of this page has [the files' formats](#the-files), the rules of
each command, [the exit codes](#exit-codes), [the limits](#limits) and
[what's proved and what's only tested](#whats-proved-and-whats-only-tested).
[NOTES.md](NOTES.md) has the rules that must always hold, and some finer points.

## The files

**The request** is JSON, as in [examples/request.json](examples/request.json).
- `variables` gives each one's `name`, `id`, `type` and optional `unit`. The types are A, B, BOOLEAN,
  I1 to I8, U1 to U8, F4 and F8. One has to be named `run` (text or an integer) and one `layer` (an
  integer). The others become the columns.
- `reports` gives each one's `id`, its `variables` in order, and the `events` that send it. Each
  event's reports have to include the run and the layer.
- Ids are written as U4, unless you add some of
  `"id_types": {"data": "U1", "event": "U2", "report": "U2", "variable": "U2"}`.

**The recipes** are JSON, as in [examples/recipes.json](examples/recipes.json). Each has a `name`, a
`prefix`, its `layers` and optional `limits`.
- A run gets the recipe with the longest prefix that its name starts with. An empty one fits every run.
- Layers count from 1. The `limits` apply to each, but a layer's own pair replaces that variable's
  common one.
- A pair is the lowest and highest allowed value, with `null` for no bound. Decimals are compared as
  written, without rounding: 1.45E+01 equals 14.5, and 14.5000001 is above it.
- The file is refused, with exit code 2 and no output, for an unknown or missing field, no recipes, a
  repeated prefix, no layers, a low above its high, a bound that F8 can't hold, or a limit on anything
  but a column of an I, U or F type.

**The conversation** is both sides' messages in order, as SML, as in
[examples/conversation.sml](examples/conversation.sml). `-` reads it from standard input.

    S2F37 W #3 <L [2] <BOOLEAN true> <L [1] <U4 500>>> .
    S2F38 #3 <B 0x00> .

`#3` is the transaction number (the system bytes), which pairs a reply with its request. It can be
left off both while only one request of that kind is waiting. An abort (`S2F0`) can answer any
kind, so see "Other requests" too. Counts in brackets are optional. The definitions come from S2F33
to S2F38, and the measurements from S6F11. Other messages outside stream 2 are skipped, apart from
S6F13 (see "Limits").

A BOOLEAN may be written as a decimal or hexadecimal integer: 0 is false, and 1 to 255 are true. Any
other number is a wrong value. Columns show `true` or `false`.

Comments are `//` or `/* */`. **Comments don't nest.** A `/*` inside a `/* */` comment is an error,
even if it shares its star with the `*/`, and reading stops at the line where the unclosed comment
starts. Outside such a comment, a `/*` in quotes or after `//` means nothing.

A CR or an LF inside quotes is an error too. Write one by its code, as in `<A "door" 0x0D "open">`.

### Other requests

Any other stream 2 message with an odd function and a `W`, such as an S2F41, is a request too. It
waits until its reply (the next function) or an S2F0 comes that has its number, or like it has none.
- A reply or an abort that fits only such requests closes the oldest that it fits. By themselves
  they never give a note, a warning or an error, whatever their bodies hold.
- A plan's numbers follow that of the latest numbered S2F33, S2F35 or S2F37, or start at 1. They
  skip the number of any stream 2 request that's waiting.

## The rules of planning

A plan compares the request with the definitions that the chamber accepted, and has only the steps
that are needed, in the order disable, unlink, delete, define, link and enable. If the chamber says
that a report is already defined, the conversation lacks its definition. Add that with its links
(see "Limits"), or choose another id.

### After an unlink

The conversation can't show whether an unlink was meant to last. So if a requested event was
unlinked and hasn't been linked since, the plan gives it back the reports that it had, whoever
unlinked it. They keep their old order, and the requested ones that it lacks follow.
- A report that has been deleted since, alone or with all the others, comes back only if the request
  lists it, for any event. Defining its id again makes no difference.
- Once a link for the event is accepted, that link stands, and nothing older comes back. A refused
  or unanswered link counts for nothing.
- Each report that comes back, and that the request doesn't list for that event, gets a note, such
  as `note: event 500 gets back report 77`.

**To drop a report for good,** delete it, or link the event without it once it's unlinked, and add
that to the conversation. If the request lists the report for another event, only the link will do.

### Events outside the request

A later plan never restores one that was left unlinked or disabled, since someone may have meant
that. Every plan, even one with no steps, has a note for each that's unlinked, and for each disabled
one that's linked to a requested report, such as `note: event 600 is disabled, and will stay so`.
An event that was enabled and then disabled by its id gets that note whatever its reports are, since
a plan for another request may have done it. So one that you turned off on purpose gets it too.
Notes don't change the exit code.

## The rules of decoding

An event fills only the columns that the request asks of that event, whichever of its usable reports
carries them. Any other value is skipped, with no type check and no warning. So **older runs need
their older request:** keep a copy of it if you move a variable to another event.

A usable report is *in doubt* if a waiting S2F33 would give it as many variables, but other ones or
another order. It's still read by the accepted definition, but if its event goes into a table, that
run gets a warning, such as `line 8: report 11 may have been redefined`. A later refusal or abort of
that S2F33 removes the doubt that it raised. Nothing else does.

## The rules of checking

`check` reads the conversation as `decode` does, with the same notes, warnings and errors, and gives
each run a verdict. FAIL outranks HOLD, and no findings means PASS. A run that no recipe fits gets
only `ZZ-1: HOLD (no recipe)`.

| Finding | When | Makes it |
|-|-|-|
| `layer 3: not in the recipe` | That's the layer's only finding. | FAIL |
| `layer 2: missing` | A recipe's layer has no row. | HOLD |
| `layer 2: 3 rows` | It has several. They're all checked. | HOLD |
| `layer 2: no pressure` | A row lacks a variable that has a pair, even of nulls. | HOLD |
| `layer 2: thickness 34.1 is above 34` | Likewise `is below`. | FAIL |
| `line 9: data left out` | One of the run's events was left out, or had a report or a variable left out, even if others fill the row. Or one beside them has no known run (see "Limits"). | HOLD |
| `line 9: definition in doubt` | An event in the run's table has a report in doubt. | HOLD |
| `line 12: reading stopped` | After an error, for every run. | HOLD |

An event whose run is known, but not its layer, counts against that run alone, even if the run's
table starts later. Its warnings are that run's. It makes no row or table.

Layer findings come first, by layer number: the count of rows, and then row by row, in column order.
Line findings follow by line number, and on one line in the order above, with the stop last. A run's
identical findings are printed once.

## One run alone

`decode` and `check` take `--run NAME`, for the run with exactly that whole name and case. A run
that's an integer is matched as `decode` shows it.

    out/coating check examples/request.json examples/recipes.json examples/conversation.sml --run AR-0412

```text
note: the S2F33 on line 27 was refused: not enough space (code 1)
warning: run AR-0412, layer 1 has no thickness
AR-0412: HOLD (AR2)
  layer 1: no thickness
  layer 2: missing
```

- Only that run's table, or its verdict and findings, are printed. `--csv` prints the headings too.
- Of the warnings about events and rows, only that run's are printed. The whole conversation is still
  read, so notes, errors, warnings about a missing reply and line numbers stay as they are.
- The warnings about an event with no known run are printed if it's beside or between the events in
  this run's table. Any others get one note, such as
  `note: events with no known run were left out elsewhere, the last on line 9`.
- The exit code comes from just the verdict, warnings and errors that are printed.
- If no run has the name, you get `warning: no run is named "AR-9"`, and no output but the CSV's
  headings. The exit code is 1, unless 2 or 3 comes first.

## Exit codes

| Exit code | Meaning |
|-|-|
| 0 | All is well. |
| 1 | There are warnings, such as a report that was left out or a request with no reply. For `check`, it also means that a run is held, or that there are no runs. |
| 2 | The command line is wrong, or an input can't be read or understood. `decode` still prints the layers before that point, and `check` their verdicts. |
| 3 | The output couldn't be written. |
| 4 | A run fails its check. Codes 2 and 3 come before this one, and it comes before 1. |

## Limits

**The conversation**
- Messages are SECS-II, written as SML. No real chamber's log has been tried.
- The conversation has to start at a chamber with no reports and every event disabled, since it's
  the only source of the current definitions.
- Ids have to be numbers, and can't be negative.
- The conversation can't show which request was aborted if an S2F0 fits both a waiting S2F33, S2F35
  or S2F37 and any other waiting request. Reading stops at its line, with exit code 2, and the error
  names two requests that it could answer. Give each its own number, and the S2F0 the right one.
- An S9 error message doesn't close a request. So if you send that request again with the same
  number, the reply could answer either one, and it stops the reading.
- A comment ends at the first `*/`, even one in quotes or after `//`. So a stray `*/` can still
  close one that lacks its own, if no `/*` comes between.
- If the last line is a `//` comment with no line end, text that you append becomes part of it.
- Time grows with the square of the number of unanswered S2F33s, S2F35s and S2F37s, and at worst of
  one report's different definitions, so tens of thousands take seconds.

**Planning**
- `plan` ignores piped input unless you give `-` as the conversation. Without that, it plans for a
  chamber with no reports.
- If you add a missing definition to the conversation, add its links too. Otherwise a plan may
  delete that report with no unlink.
- A chamber that has lost its definitions gets a full plan only once the conversation has an accepted
  deletion of its reports.
- An unlink of a requested event is always taken to be temporary (see "After an unlink").
- Linking an event is taken to disable it, as the standard says. If your chamber leaves it enabled,
  a plan may unlink it with no disable first, or wrongly note it as disabled.

**Decoding and checking**
- Two coatings under one run name are merged, so two half runs can pass as one. A name that's padded
  with spaces is another run.
- A report is read by the definitions in force where it stands in the conversation. One that the
  chamber held back across a redefinition with the same count and types can't be told from a new
  one.
- Every requested event has to carry the run and the layer. They're never carried over from an
  earlier event, since one may have been lost.
- An event has no known run unless its usable reports agree on one. It's then left out whole, and
  `check` counts it against the runs of the nearest events before and after it that went into a
  table. If it was really about another run, as it may be when runs are interleaved, that run can
  still pass. With `--run`, if the event is neither beside nor between that run's events, there's
  only a note, and the exit code can be 0.
- Events from before the subscription may have no known run, so they can hold the first run. An idle
  event with a blank run holds both of its neighbors.
- An annotated event (S6F13) is never decoded. Unless its event id is readable and outside the
  request, it's left out whole, with no known run, and gets the usual warning and findings.
- Events outside the request, and other messages such as S6F16, are skipped in silence, even if they
  carry a run's values. That run can still pass.
- A gap in a run's layer numbers gets no warning by itself, so a layer whose events never reached
  the conversation goes unmentioned by `decode`. `check` finds it if the recipe has it. A run with no
  usable event gets no table and no verdict. Empty text is a measurement like any other.

**CSV**
- The CSV is for programs. For a spreadsheet, import it as UTF-8, with the run as text, or it may
  garble a unit such as °C, and read the run 0012 as 12.
- Some rows have every cell quoted, such as one with a negative number. Text can get a `'` after a
  comma or a semicolon, so `A,-B` is written as `A,'-B`.

## What's proved and what's only tested

A rule that's *proved* holds for every input, and the compiler checks that before each release. One
that's *only tested* has held for the examples and generated inputs that were tried.

In short, it's proved that a definition takes effect only when it's accepted, that a plan unlinks a
report before it replaces it, that no value of the wrong count or type gets into a column, and that
a run passes only if it follows its recipe. Each rule is proved of the part of the program that
decides it. Reading the files, passing the results from one part to the next and printing them are
only tested. Nothing has been tried on a real chamber.

`stet prove --list-claims` lists the claims behind this.

### Proved

The *setup* is the chamber's reports, their links to events, and which events are enabled.

**Replies** ([conversation.stet](src/conversation.stet), [effects.stet](src/effects.stet),
[other_requests.stet](src/other_requests.stet))
- An S2F33, S2F35 or S2F37 waits until a reply or an abort with its number comes. The setup changes
  only when the chamber accepts one that's waiting, with `<B 0>`. That always takes effect, unless
  the request can't be read or another could be meant, and then it's an error.
- One of those three is never counted as refused or aborted if any other waiting request in stream 2
  could be meant. That's an error too.
- Every other request in stream 2 waits as well. A reply or an abort closes exactly one of those
  that it fits, if there are any, and nothing else closes one.
- Apart from broken syntax, only an S2F0, S2F34, S2F36 or S2F38 can stop the reading. A refusal or
  an abort doesn't, if it's clear which S2F33, S2F35 or S2F37 it answers.
- An accepted request changes just what it asks for:
  - A definition replaces its own report.
  - A deletion takes the report from every event. An unlinked event remembers that it was deleted.
  - An unlink takes away the event's reports, and remembers them in order.
  - A link adds its reports, forgets the remembered ones and disables the event.
  - An enable or a disable switches its events. Those that are turned off by id are remembered.
- These are the rules as this program reads the standard. Nothing checks that a real chamber follows
  them, and the proofs about plans rest on them.

**Plans,** for any request and any setup ([plan.stet](src/plan.stet),
[plan_effects.stet](src/plan_effects.stet))
- The steps are in the order disable, unlink, delete, define, link and enable, and each one's
  message asks for just that step. No step deletes every report or switches every event.
- No step's message is given the number of a stream 2 request that's still waiting once the
  conversation has been read.
- While the chamber accepts them in turn, a report is deleted or defined only if it differs from the
  request, no event has it any more, and the events that had it are disabled. An event is linked
  only to requested reports that are defined by then, or to others that it had and that weren't
  deleted.
- Once it has accepted them all, each requested report is defined as requested, and each requested
  event is enabled and linked to all of its requested reports. Every earlier link is still there. No
  other report is redefined or deleted, and no other event ends up turned on or off.
- No event is linked to a report that it didn't have, unless the request lists it for that event. An
  event that has all of its requested reports, and none that differs, isn't disabled or unlinked.
- A requested event that was left unlinked gets its former reports back, except deleted ones that
  the request doesn't list.
- An event outside the request gets a note if it's unlinked, if it's disabled and linked to a
  requested report, or if a plan that was cut short disabled it and it hasn't been enabled since.

**Decoding** ([meaning.stet](src/meaning.stet), [doubts.stet](src/doubts.stet),
[gathering.stet](src/gathering.stet), [commands.stet](src/commands.stet))
- Whatever the conversation's text, each measurement in a table has its column's type and is in that
  type's range. Text is ASCII, and a float is finite.
- A BOOLEAN that's written as an integer is false for 0, true for 1 to 255, and otherwise refused.
- A report is used exactly when its definition and link are in force, its count is right, and each
  variable asked of its event has one value of its type. Each value gets the name for its position.
- No column is filled by an event that the request doesn't ask it of.
- A requested event adds just the measurements that its usable reports agree on, under the run and
  the layer that they agree on. No earlier value is overwritten or lost, and each value goes under
  its own variable's heading.
- A usable report of an event that goes into a table is in doubt exactly when a waiting S2F33 would
  give it as many variables, but other ones or another order. Only that request's refusal or abort
  removes its doubt. A run with a report that's still in doubt at the end gets a warning.
- Without `--run`, there's a warning and the exit code isn't 0 if a requested event is left out, or
  one of its reports or variables is.

**Checking** ([conformity.stet](src/conformity.stet), [verdicts.stet](src/verdicts.stet),
[timeline.stet](src/timeline.stet), [commands.stet](src/commands.stet))
- Of the recipes that were read, a run gets the one with the longest prefix that fits, if any does.
- A run passes exactly when it has just its recipe's layers, one row each, with every limited value
  present and within its limits, no left-out data counts against it, none of its reports is in
  doubt, and there was no error.
- It fails exactly when it has a recipe, and a layer outside that or a value outside its limits.
  Which of two decimals is larger is left to Stet's library, and is only tested.
- An event with a report or a variable left out, or whose layer is lost, counts against its own run
  alone. One with no known run counts against the runs of the last and the next event to go into a
  table. No other event counts, and no later one takes that back.
- The exit code is 0 only if there are runs, and they all pass. With `--run`, it's 0 only if that
  run is there and passes.

**One run alone** ([selection.stet](src/selection.stet), [commands.stet](src/commands.stet))
- Only the named run's rows or verdict are shown. It keeps all its rows, and passes, is held or fails
  by the same rules as without `--run`.
- No other run's verdict changes the exit code.
- If all or part of an event that's known to be that run's is left out, the exit code isn't 0.
- If any events have no known run, there's at least one note or warning. It may not name them all,
  and the exit code can be 0 even if one was this run's (see "Limits").

### Only tested

- Reading the recipes' JSON, including each refusal, and comparing decimals.
- Which findings a held or failed run gets, their order and wording, and the verdict's own line.
- That `check` has `decode`'s values and remarks. Both get them from the same functions.
- Reading `--run` from the command line, exactly which remarks it prints, including whether an event
  with no known run gets a warning or a note, and the warning that no run has the name.
- Reading the request's JSON, and reading and writing SML, apart from the values' ranges. That
  includes which number some digits stand for, refusing a float that's too small for its type, and
  that a comment never runs on into a later one.
- That a reply or an abort which fits only other requests closes the oldest, and gets no remark.
- The code that joins the proved parts:
  - passing on each message in order, with the setup that's in force, and stopping at an error
  - picking out the S6F11s and S6F13s, so that no event is missed
  - passing on every row to the tables and the verdicts, along with the left-out data that counts
    against each run
  - writing out every step, note, row and verdict.
- That plans for one request end as one whole plan would, however often they're cut short, and that
  another event which they left stopped gets a note. The proofs are about one plan at a time.
- The order of the reports in a plan's links, that no step repeats an id, which of the free
  transaction numbers it uses, and the other notes.
- Which of a layer's rows a value goes in, the order of runs and layers, and the warnings about an
  extra row, an empty cell or a missing reply.
- The wording of notes and warnings, the layout of the text and the CSV, that a number stays one in
  CSV, printing and exiting.

Most of those are tested against models, on generated input. A strict chamber takes the plans for
drawn requests and drawn setups, cut short at every step, and with the request changed in between.
A plain decoder gives the same tables and warnings for drawn conversations, which have unlinks,
deletions, refusals, late replies, three events, two runs, repeated layers, damaged reports and
S6F13s. A plain checker gives the same verdicts and findings for those, with drawn recipes. Both are
also compared with `--run`, for each run and for a name that none has. A plain list pairs and numbers
drawn requests of several kinds in the same way. One script decodes 200,000 layers (27 MB), which
takes under a second and about 180 MB, and checks them against 2,000 recipes in about a second.
Another reads 200,000 S2F41s, answered or not, which takes under a second. A third checks 200,000
layers while 20,000 S2F33s wait, in about two seconds.

## Working on the code

Run `stet test --scripts` and `stet prove` after a change. These are the main modules in src/:

| Job | Modules |
|-|-|
| The command line, the three commands and what they return | main, commands, outcome |
| Reading the files | request, recipes, sml, items, protocol |
| Following requests and replies | replay, conversation, other_requests, setup, doubts |
| Planning | plan |
| Turning events into rows | gathering, fates, decode, layers, timeline |
| Picking a run, judging it and printing it | selection, verdicts, tables |

A module's own tests are beside it. src/end_to_end/ tests what the commands print, src/models/ has
the plain decoder and checker, and the scripts in test/ run the built program.
