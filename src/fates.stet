// Decides what becomes of one event, without recording anything.
import ./decode { Omission, Sample }
import ./layers { Entry }
import ./protocol
import ./request { Request }
import ./setup { Setup }
import ./sml { Message }

pub type Fate =
  // It goes into its run's table. It's partial if one of its reports or variables is left out.
  | placed(Sample, is_partial: Bool)
  | layerless(run: Text)  // It's left out whole, since its layer isn't known.
  | runless               // It's left out whole, since its run isn't known.

pub data Examined { fate: Fate, omissions: List<Omission> }

// Returns none for an event that's known to be outside the request.
pub fn examine(wanted: Request, current: Setup, message: Message) -> Examined? {
  claim (result is none) == is_unrequested(wanted, message)
  claim if result is some(examined) { is_fate(wanted, current, message, examined.fate) }

  // Nothing is left out without an omission that says so.
  claim if result is some(examined) {
    examined.omissions.is_empty() == (examined.fate is :placed(_, false))
  }

  // A sample has just what the event reports.
  claim every entry: Entry {
    reports(wanted, current, message, entry)
      == (result is some(examined)
        and examined.fate is :placed(sample, _)
        and entry.run == sample.run
        and entry.layer == sample.layer
        and sample.measurements.get(entry.variable) == entry.value)
  }

  var omissions = List<Omission>()
  sample = {
    event = protocol.read_event(message)
    if not wanted.links.has(event.id) { return none }
    decode.sample(wanted, current, event, edit omissions)
  } catch failure {
    (fate, reason): (Fate, Text) = match failure {
      decode.LostLayer(lost) => (:layerless(lost.run), "its layer isn't known")
      protocol.Rejected(rejected) => (:runless, rejected.reason)
    }

    omissions.push(:event(reason))
    return Examined { fate, omissions }
  }

  Examined { fate: :placed(sample, is_partial: not omissions.is_empty()), omissions }
}

// Whether this is what has to become of an event that isn't known to be outside the request.
pub spec fn is_fate(wanted: Request, current: Setup, message: Message, fate: Fate) -> Bool {
  match fate {
    :placed(sample, is_partial) => is_placed(wanted, current, message, sample.run)
      and protocol.event_in(message) is some(event)
      and is_partial == decode.leaves_out(wanted, current, event)
    :layerless(run) =>
      belongs_to(wanted, current, message, run) and not is_placed(wanted, current, message, run)
    :runless => every run: Text { not belongs_to(wanted, current, message, run) }
  }
}

pub spec fn is_unrequested(wanted: Request, message: Message) -> Bool {
  protocol.event_in(message) is some(event) and not wanted.links.has(event.id)
}

pub spec fn reports(wanted: Request, current: Setup, message: Message, entry: Entry) -> Bool {
  protocol.event_in(message) is some(event)
    and wanted.links.has(event.id)
    and decode.is_about(wanted, current, event, entry.run, entry.layer)
    and decode.measures(wanted, current, event, entry.variable, entry.value)
}

pub spec fn belongs_to(wanted: Request, current: Setup, message: Message, run: Text) -> Bool {
  protocol.event_in(message) is some(event)
    and wanted.links.has(event.id)
    and decode.names_run(wanted, current, event, run)
}

pub spec fn is_placed(wanted: Request, current: Setup, message: Message, run: Text) -> Bool {
  protocol.event_in(message) is some(event)
    and wanted.links.has(event.id)
    and any layer: i128 { decode.is_about(wanted, current, event, run, layer) }
}
