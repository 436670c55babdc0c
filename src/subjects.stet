// Works out which remarks concern a run, when it's looked at alone.

// What a remark is about.
pub type Subject =
  | conversation
  | run(Text)  // One of its events or rows.
  // An event with no known run, after this many had gone into a table.
  | unplaced(line: Int, placed_before: Int)

// The positions of a run's first and last events, among all that went into a table.
data Span { first: Int, last: Int }

pub type Timeline { spans: Map<Text, Span>, pub readonly placed_count: Int = 0 }

pub fn Timeline.new() -> Timeline { Timeline { spans: Map() } }

// Takes in an event that went into a run's table.
pub fn Timeline.add(edit self, run: Str) {
  at = @placed_count
  @spans.get_or_insert(run, Span { first: at, last: at }).last = at
  @placed_count += 1
}

// Runs may be interleaved, so an event with no known run concerns each one that it's beside or
// amid.
pub fn Timeline.concerns(self, subject: Subject, run: Str) -> Bool {
  match subject {
    :conversation => true
    :run(name) => name == run
    :unplaced(_, placed_before) => {
      @spans.get(run) is some(span) and span.first <= placed_before <= span.last + 1
    }
  }
}
