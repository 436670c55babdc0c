# Notes

## Open questions for the owner
None.

## Rules that must always hold
1. A definition takes effect only when the chamber accepts it.
2. An S2F33, S2F35 or S2F37 is never counted as aborted when the abort could be another waiting
   request's.
3. A comment never runs on into a later `/* */` comment without my being told.
4. A report that already matches the request is never deleted or defined again, and nor is one
   outside the request.
5. A linked report is unlinked before it's replaced, and its events are disabled before that.
6. A plan never links a report that the chamber won't have by then.
7. No step of a plan has the number of a stream 2 request that's still waiting.
8. Once the chamber accepts a whole plan, it sends all that I asked for, and every link and enabled
   event that it had before is still there.
9. However often a plan is refused and made again for the same request, each requested event ends up
   with the reports that one uninterrupted plan would have given it. No event that a cut-short plan
   left disabled or unlinked stays so without my being told.
10. A value never gets into a column if it has the wrong count or type, or if I didn't ask it of its
    event.
11. No measurement is overwritten by a later one, or left out without my being told. A measurement
    is a value that I asked of its event, in an S6F11 or an S6F13.
12. `check` judges exactly the values that `decode` shows.
13. A run passes only if it has exactly its recipe's layers, one row each, with every limited value
    present and within its limits. It never passes after an error, with a report in doubt, or with
    left-out data counted against it, which includes any left-out event known to be its own.
14. Only `--run` hides a run or a warning. With it, the named run's table, verdict and findings stay
    the same, and no other run's rows or verdict are printed or change the exit code.

## Other rules
Planning:
- A report matches only if it has the same variables in the same order. The order of an event's
  reports doesn't matter.
- A requested report that an event has, or had when it was left unlinked, is deleted before it's
  defined, even if the conversation lacks its old definition.
- An event that lost its reports because they were deleted, with no unlink, gets none of them back.
  Unlinking an event that has no reports changes nothing.
- An event is unlinked as a whole, so a matching report on it is unlinked and linked again.
- An event outside the request that sends a replaced report gets the new definition, with a note.

Reading:
- A comment may start anywhere outside quotes, even right after a value. A `//` one ends at a CR or
  an LF, though line numbers only count LFs.
- An S2F33, S2F35 or S2F37 waits for its reply even if it has no `W`. If you know that the chamber
  never took it, an `S2F0` with its number closes it, so long as no other waiting request has that
  number.
- Reading stops at broken syntax, or where the definitions could only be guessed: at a reply to
  one of those three that can't be read or could answer two requests, or the acceptance of a missing
  or unreadable request.

Decoding:
- A requested event is decoded whether or not it was seen to be enabled.
- An S6F11's or S6F13's event id is readable only if it's the second of exactly three items. An event
  with no readable id has no known run.
- Types have to match exactly, so an F8 or a U2 isn't taken for an F4.
- One wrong value leaves out its whole report. The event's other reports are kept, if they give the
  run and the layer. A blank run counts as none.
- Any usable report can be in doubt, even one with nothing that I asked for. If an S2F33 names a
  report twice, its last entry counts. One that can't be read puts nothing in doubt.
- An event gets one warning for each report in doubt. These are printed after those about
  left-out data and missing replies, and after any error.
- Events about the same run and layer fill in one row. If they disagree, the later one starts
  another row, with a warning.
- Floats are printed and compared as they were logged, so 1.0 and 1.00 disagree.
- Runs are in the order of their first event, and layers in numerical order.
- In CSV, a missing value is an empty cell, and text that a spreadsheet would run gets a `'` first.
  A signed float loses a bare point before its exponent there, so -5.E+01 is written as -5E+01.

Checking:
- A finding spells an integer as `decode` shows it, so 0x1F is 31. Floats and bounds are as written.
- A prefix is matched exactly, with its case. A run that's an integer is matched as `decode` shows it.
- F8 can't hold a bound that's too large for it, or so small that it could only be zero. A bound may
  have more digits than F8 keeps, and needn't fit its column's type.
- A name that one JSON object has twice is refused. Two recipes may have the same name.
- A control character in a name is printed as U+FFFD, so that no name can forge a verdict's line.

One run alone:
- The name is the one in the log, without the `'` or the U+FFFD that printing may put in. One that
  looks like an option is written as `--run=-north`. If `--run` is given twice, the last one counts.
- For a run whose events have all lost their layers, `--run` prints its warnings, and then that no
  run has its name.
