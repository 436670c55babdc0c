// Keeps what became of each event, and works out which runs a left-out one bears on.
//
// An event with no known run could be any run's, so it's judged by where it stands among the placed
// events, which are those that went into a table. There are two rules, and they differ on purpose:
// - `against` is for findings, which hold a run. It blames only the two likeliest runs: those of
//   the nearest placed event on each side.
// - `surrounds` is for the warnings that --run prints, which hold no run. Runs may be interleaved,
//   so it also takes in each run that has events further away on both sides.
import ./fates { Fate }

// A count of placed events. An event's position is the number that came before it.
pub type Position = Size

data RunEvents {
  placed: List<Position> = [],  // In order.
  left_out: List<Int> = [],     // The lines of its own events that are partial or layerless.
}

pub type Timeline {
  pub readonly next_position: Position = 0,
  by_run: Map<Text, RunEvents> = Map(),
  runless: Map<Position, List<Int>> = Map(),  // The lines of the events with no known run.
}
  claim every _, events in @by_run {
    every position in events.placed { position < @next_position }
  }
  claim every position, _ in @runless { position <= @next_position }

pub fn Timeline.new() -> Timeline { Timeline {} }

pub fn Timeline.add(edit self, line: Int, fate: Fate) {
  claim @records(old self, line, fate)

  // No later event takes back what counts against a run.
  claim every run: Text {
    every earlier: Int {
      if (old self).counts(run, earlier) { @counts(run, earlier) }
    }
  }

  match fate {
    :placed(sample, is_partial) => {
      edit events = @by_run.get_or_insert(sample.run, RunEvents {})
      events.placed.push(@next_position)
      if is_partial { events.left_out.push(line) }
      @next_position += 1
    }
    :layerless(run) => @by_run.get_or_insert(run, RunEvents {}).left_out.push(line)
    :runless => @runless.get_or_insert(@next_position, []).push(line)
  }
}

// The lines of the events that count against a run, in order.
pub fn Timeline.against(self, run: Str) -> List<Int> {
  claim every line: Int { result.has(line) == @counts(run, line) }

  events = @by_run.get(run) else return []
  var lines = copy events.left_out
  for at, position in events.placed {
    invariant every line: Int {
      lines.has(line)
        == (events.left_out.has(line) or any done in events.placed[..at] { @is_beside(line, done) })
    }

    if @runless.get(position) is some(just_before) { lines.extend(just_before) }
    if @runless.get(position + 1) is some(just_after) { lines.extend(just_after) }
  }

  lines.sort()
  lines.dedup()
  lines
}

// Whether an event with no known run, at this position, is beside or between the run's events.
pub fn Timeline.surrounds(self, run: Str, position: Position) -> Bool {
  @by_run.get(run) is some(events)
    and events.placed.first() is some(first)
    and events.placed.last() is some(last)
    and first <= position <= last + 1
}

// Whether the line has a left-out event of the run's own, or one with no known run beside its own.
pub spec fn Timeline.counts(self, run: Text, line: Int) -> Bool {
  @has_left_out(run, line)
    or any position: Int { @has_placed(run, position) and @is_beside(line, position) }
}

// Whether the line has an event with no known run, just before or just after this placed one.
spec fn Timeline.is_beside(self, line: Int, placed: Int) -> Bool {
  @has_runless(line, placed) or @has_runless(line, placed + 1)
}

// Whether all that has changed is that an event with this line and fate comes last.
pub spec fn Timeline.records(self, earlier: Timeline, line: Int, fate: Fate) -> Bool {
  now = earlier.next_position
  @next_position == (if fate is :placed(_, _) { now + 1 } else { now })
    and (every run: Text {
      every at: Int {
        is_new = at == now and fate is :placed(sample, _) and sample.run == run
        @has_placed(run, at) == (earlier.has_placed(run, at) or is_new)
      }
    })
    and (every run: Text {
      every other: Int {
        is_own = fate == :layerless(run) or (fate is :placed(sample, true) and sample.run == run)
        @has_left_out(run, other)
          == (earlier.has_left_out(run, other) or (is_own and other == line))
      }
    })
    and every other: Int {
      every at: Int {
        is_new = other == line and at == now and fate is :runless
        @has_runless(other, at) == (earlier.has_runless(other, at) or is_new)
      }
    }
}

spec fn Timeline.has_placed(self, run: Text, position: Int) -> Bool {
  @by_run.get(run) is some(events) and any own in events.placed { own == position }
}

spec fn Timeline.has_left_out(self, run: Text, line: Int) -> Bool {
  @by_run.get(run) is some(events) and events.left_out.has(line)
}

spec fn Timeline.has_runless(self, line: Int, position: Int) -> Bool {
  Position.of(position) is some(key) and @runless.get(key) is some(lines) and lines.has(line)
}
