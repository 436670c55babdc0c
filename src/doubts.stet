// Works out which reports are in doubt: those that the chamber may have sent by a definition that
// it hadn't yet been seen to accept.
//
// 1. An S2F33 puts a report in doubt if that's read while the S2F33 waits for its reply, and the
//    S2F33 would rearrange it. The report would still fit, but its values could be the wrong way
//    round.
// 2. A refusal or an abort of that S2F33 removes the doubt that it raised. Nothing else does.
//
// Trying each report against every waiting request would be too slow. So a report is just kept as
// a sighting, and a request is tried against the sightings once: when it's accepted, or at the end.
part sightings

import ./conversation { Conversation, Refusal, Sent }
import ./setup { Change, Definition, ReportId, VariableId }
import ./sml { Message }

// A usable report of an event that went into a run's table.
pub data Sighting { line: Int, run: Text, read_by: Definition }

// A conversation, and the reports that were read while its requests waited.
pub type Watch {
  pub readonly history: Conversation = Conversation.new(),
  sightings: Sightings = Sightings {},  // The marked ones were put in doubt by an accepted request.
  seen_before: List<Size> = [],  // For each request, in order, how many sightings came before it.
}
  claim @seen_before.size == @history.sent_count
  claim every count in @seen_before { count <= @sightings.all.size }

pub fn Watch.new() -> Watch { Watch {} }

// Passes a message on to the conversation, and returns the refusal if it's one.
pub fn Watch.hear(edit self, line: Int, message: Message) -> Refusal? {
  // A refusal or an abort removes the doubt that its own request raised. Nothing else does.
  claim @sightings.all == old @sightings.all
  claim every at, seen in @sightings.all {
    @doubts_at(at, seen)
      == ((old @sightings).is_marked(at) or any sent in old @history.unanswered {
        (old self).casts_doubt(sent, at, seen)
          and not (succeeds and conversation.refuses(message, sent))
      })
  }

  answer = @history.hear(line, message)
  if @history.sent_count > @seen_before.size { @seen_before.push(@sightings.all.size) }
  match take try answer {
    :accepted(request) => {
      @sightings.mark(request.change, @seen_before[request.order])
      none
    }
    :refused(refusal) => refusal
  }
}

// Takes in the usable reports of an event that went into a run's table.
pub fn Watch.see(edit self, line: Int, run: Str, reports: [ReportId]) {
  proved require every report in reports { @history.setup.reports.has(report) }
  claim identical(self, Watch { ..old self, sightings: @sightings })
  claim @adds_doubts(old self, line, run, reports)

  // A later request can't put these in doubt, so with none waiting there's no need to keep them.
  if @history.unanswered.is_empty() { return }
  for at, report in reports {
    invariant @adds_doubts(old self, line, run, reports[..at])

    read_by = Definition { report, variables: @history.setup.reports[report] }
    @sightings.add(Sighting { line, run, read_by })
  }
}

// The reports that are in doubt if no more replies come, in order.
pub fn Watch.in_doubt(self) -> List<Sighting> {
  claim every sighting: Sighting { result.has(sighting) == @is_in_doubt(sighting) }

  var sightings = copy @sightings
  for count, sent in @history.unanswered {
    invariant every at, seen in sightings.all {
      sightings.is_marked(at)
        == (@sightings.is_marked(at)
          or any done in @history.unanswered[..count] { @casts_doubt(done, at, seen) })
    }

    sightings.mark(sent.change, @seen_before[sent.order])
  }

  sightings.marked()
}

pub spec fn Watch.is_in_doubt(self, sighting: Sighting) -> Bool {
  any at, seen in @sightings.all { seen == sighting and @doubts_at(at, seen) }
}

spec fn Watch.doubts_at(self, at: Size, seen: Sighting) -> Bool {
  @sightings.is_marked(at) or any sent in @history.unanswered { @casts_doubt(sent, at, seen) }
}

spec fn Watch.casts_doubt(self, sent: Sent, at: Size, seen: Sighting) -> Bool {
  @seen_before.get(sent.order) is some(first)
    and at >= first
    and rearranges(sent.change, seen.read_by)
}

// Whether the change would give the report as many variables, but other ones or another order.
spec fn rearranges(change: Change?, read_by: Definition) -> Bool {
  change is some(:define(definitions))
    and definitions.last_where(entry => entry.report == read_by.report) is some(new)
    and new.variables.size == read_by.variables.size
    and new.variables != read_by.variables
}

// Whether it's an accepted definition that a waiting request would rearrange.
pub spec fn Watch.may_rearrange(self, read_by: Definition) -> Bool {
  @history.setup.reports.get(read_by.report) == read_by.variables
    and any sent in @history.unanswered { rearranges(sent.change, read_by) }
}

// Each of these reports is in doubt exactly if a waiting request would rearrange it.
spec fn Watch.adds_doubts(self, earlier: Watch, line: Int, run: Str, reports: [ReportId]) -> Bool {
  every seen: Sighting {
    is_new = seen.line == line and seen.run == run and reports.has(seen.read_by.report)
    @is_in_doubt(seen) == (earlier.is_in_doubt(seen) or (is_new and @may_rearrange(seen.read_by)))
  }
}
