// What it means for one event to be recorded rightly. This is for claims.
part of gathering

// The tables gain just what the event reports, and lose nothing.
spec fn adds_measurements(
  wanted: Request,
  current: Setup,
  message: Message,
  earlier: Layers,
  later: Layers,
) -> Bool {
  every entry: Entry {
    is_reported = fates.reports(wanted, current, message, entry)
    later.holds(entry) == (earlier.holds(entry) or is_reported)
      and (if is_reported and message.is_in_range() {
        decode.fits_column(wanted, entry.variable, entry.value)
      })
      // No column is filled by an event that it wasn't asked of.
      and if later.holds(entry) and not earlier.holds(entry) {
        protocol.event_in(message) is some(event) and wanted.asks(event.id, entry.variable)
      }
  }
}

// Doubt falls on just a placed event's usable reports that a waiting S2F33 would rearrange.
spec fn adds_doubts(
  wanted: Request,
  line: Int,
  message: Message,
  earlier: Watch,
  later: Watch,
) -> Bool {
  current = earlier.history.setup
  every seen: Sighting {
    is_new = seen.line == line
      and fates.is_placed(wanted, current, message, seen.run)
      and protocol.event_in(message) is some(event)
      and decode.carries(wanted, current, event, seen.read_by.report)
      and later.may_rearrange(seen.read_by)
    later.is_in_doubt(seen) == (earlier.is_in_doubt(seen) or is_new)
  }
}

// There's a warning unless the event wasn't requested, or it's placed with nothing left out. The
// warnings are put down to a run exactly if the event is known to be that run's.
spec fn are_warnings_for(
  wanted: Request,
  current: Setup,
  message: Message,
  warnings: Warnings,
) -> Bool {
  is_whole = protocol.event_in(message) is some(event)
    and not decode.leaves_out(wanted, current, event)
    and any run: Text { fates.is_placed(wanted, current, message, run) }
  (not warnings.texts.is_empty() or fates.is_unrequested(wanted, message) or is_whole)
    and every run: Text {
      (warnings.subject == :run(run)) == fates.belongs_to(wanted, current, message, run)
    }
}
