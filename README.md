# Coating Chamber Report Negotiator

`coating` writes the SECS-II messages that subscribe to a coating chamber's measurements, and
decodes its event reports into a table of layers for each run. It works on text files, and your host
software does the sending.

    stet release -o out/coating

## Subscribing

    out/coating plan examples/request.json examples/before.sml

This compares the request with the definitions that the chamber accepted in the conversation so far.
It prints [the steps that are needed](examples/plan.sml): disable, unlink, delete, define, link and
enable. For a chamber with no reports yet, leave out the conversation.

Send the messages one at a time, and add each to the conversation with its reply. If one is refused,
stop, mend the cause and plan again, which goes on from what was accepted. If the chamber says that
a report is already defined, the conversation lacks its definition: add that, or choose another id.

### After an unlink

The conversation can't show whether an unlink was meant to last. So if a requested event was
unlinked and hasn't been linked since, the plan gives it back the reports that it had, whoever
unlinked it. They keep their old order, and the requested ones that it lacks follow.
- A report that has been deleted since, alone or with all the others, comes back only if the request
  lists it, for any event. Defining its id again makes no difference.
- Once a link for the event is accepted, that link stands, and nothing older comes back. A refused
  or unanswered link counts for nothing.
- Each report that comes back, and that the request doesn't list for that event, gets a note, such
  as `note: event 500 gets back report 77`.

**To drop a report for good,** delete it, or link the event without it once it's unlinked, and add
that to the conversation. If the request lists the report for another event, only the link will do.

### Events outside the request

A later plan never restores one that was left unlinked or disabled, since someone may have meant
that. Every plan, even one with no steps, has a note for each that's unlinked, and for each disabled
one that's linked to a requested report, such as `note: event 600 is disabled, and will stay so`.
So if you change the request's reports after a refusal, plan once with the old request first, to see
which events were left disabled. Notes don't change the exit code.

## Decoding

    out/coating decode examples/request.json examples/conversation.sml

```text
note: the S2F33 on line 27 was refused: not enough space (code 1)
warning: line 41: a report was left out: expected one F4 for pressure in report 11, but got 1 A value
warning: run AR-0412, layer 1 has no thickness
warning: run AR-0413, layer 2 has no temperature or pressure or thickness
Run AR-0412
layer  temperature (C)  pressure (Pa)  thickness (nm)
    1            249.8         0.0021               -

Run AR-0413
layer  temperature (C)  pressure (Pa)  thickness (nm)
    1            250.1         0.0020            14.2
    2                -              -               -
    3            250.9         0.0023           118.6
```

Notes and warnings go to standard error. `--csv` prints one CSV table of all the runs.

| Exit code | Meaning |
|-|-|
| 0 | All is well. |
| 1 | There are warnings, such as a report that was left out or a request with no reply. |
| 2 | An input can't be read or understood. `decode` still prints the layers before that point. |
| 3 | The output couldn't be written. |

## The files

**The request** is JSON, as in [examples/request.json](examples/request.json).
- `variables` gives each one's `name`, `id`, `type` and optional `unit`. The types are A, B, BOOLEAN,
  I1 to I8, U1 to U8, F4 and F8. One has to be named `run` (text or an integer) and one `layer` (an
  integer). The others become the columns.
- `reports` gives each one's `id`, its `variables` in order, and the `events` that send it. Each
  event's reports have to include the run and the layer.
- Ids are written as U4, unless you add some of
  `"id_types": {"data": "U1", "event": "U2", "report": "U2", "variable": "U2"}`.

**The conversation** is both sides' messages in order, as SML, as in
[examples/conversation.sml](examples/conversation.sml). `-` reads it from standard input.

    S2F37 W #3 <L [2] <BOOLEAN true> <L [1] <U4 500>>> .
    S2F38 #3 <B 0x00> .

`#3` is the transaction number (the system bytes), which pairs a reply with its request. It can be
left off both while only one request of that kind is waiting. Counts in brackets are optional, and
comments are `//` or `/* */`. Only S2F33 to S2F38, S2F0 and S6F11 are used, and others are skipped.

## Limits

- Messages are SECS-II, written as SML. No real chamber's log has been tried.
- The conversation has to start at a chamber with no reports and every event disabled, since it's
  the only source of the current definitions.
- A report is read by the definitions in force where it stands in the conversation. One that the
  chamber held back across a redefinition with the same count and types can't be told from a new
  one.
- Every requested event has to carry the run and the layer. They're never carried over from an
  earlier event, since one may have been lost.
- Ids have to be numbers, and can't be negative.
- An unlink of a requested event is always taken to be temporary (see "After an unlink").

## What's checked

Proved:
- The accepted definitions change only at a reply of `<B 0>` that has the kind and number of a
  waiting request. What they change to is only tested.
- A plan deletes or defines only the requested reports that differ from the request, and defines
  each of those as requested.
- A plan unlinks every event of such a report, and disables it if it's enabled. It gives each back
  all of its reports, and enables whatever it disabled. No step deletes every report or switches
  every event. Putting the steps in order and writing them as messages are only tested.
- A plan gives a requested event that was left unlinked its former reports, except deleted ones that
  the request doesn't list. Each report that it links is requested, or is one that the event has, or
  had and that hasn't been deleted since. Finding what an event had and what was deleted, the
  reports' order and the notes about them are only tested.
- A plan's notes name each disabled event outside the request that's linked to a requested report.
  Printing each just once, and the note about an unlinked event, are only tested.
- A report is used exactly when its definition and link were accepted, its count is right, and each
  requested variable has one value of its type. Each value gets the name for its position. Reading
  the report from text and printing its values are only tested.
- Adding measurements to a layer records them all and overwrites none. Finding that layer is only
  tested.

Also tested, against models on generated input: a strict chamber accepts every plan and ends up as
requested. However often plans for one request are cut short, its events end up with the reports
that one whole plan gives them, and another event that's left disabled or unlinked gets a note.
Tables follow the last accepted definition. A script decodes 200,000 layers (27 MB), which takes
under a second and about 180 MB.
