# Notes

## Open questions for the owner
- **Which protocol and log format?** SPEC.md names none, but it describes SECS-II event reports
  (S2F33, S2F35, S2F37 and S6F11). The program reads and writes them as SML text, and leaves sending
  them to the host's software. No real chamber's log was at hand to try.
- **Does the conversation go back to a chamber with no reports?** It's the only source of the
  current definitions, so the chamber is taken to start with none, and with every event disabled.
- **Does the chamber spool reports while it's offline?** A report is read by the definitions in
  force where it stands in the conversation. One that was held back across a redefinition with the
  same count and types can't be told from a new one.
- **Can every layer event carry the run and the layer number?** The request has to ask for both on
  each event. They're never carried over from an earlier event, since one may have been lost.
- **Are the chamber's ids numbers?** Ids that are text or negative aren't supported.

## Rules that must always hold
1. A definition takes effect only when the chamber accepts it.
2. A report that already matches the request is never deleted or defined again.
3. A linked report is unlinked before it's replaced, and its events are disabled before that.
4. Once the chamber accepts a whole plan, it sends all that I asked for, and every link and enabled
   event that it had before is still there.
5. A value with the wrong count or type never gets into a column.
6. No measurement is overwritten by a later one, or left out without my being told.
