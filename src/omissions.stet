// Works out which runs the data that was left out counts against.

pub type Omissions {
  by_run: Map<Text, List<Int>>,
  latest_run: Text? = none,  // The run of the latest event that went into a table.
  unplaced: List<Int> = [],  // The lines of the events since that one.
}

pub fn Omissions.new() -> Omissions { Omissions { by_run: Map() } }

// The lines of the events that count against a run, in order.
pub fn Omissions.against(self, run: Str) -> List<Int> { @by_run.get(run) else [] }

// Takes in an event that went into a run's table.
pub fn Omissions.add_placed(edit self, line: Int, run: Str, is_partial: Bool) {
  if @latest_run != run {
    if not @unplaced.is_empty() { @by_run.get_or_insert(run, []).extend(@unplaced) }
    @latest_run = run
  }

  @unplaced.clear()
  if is_partial { @by_run.get_or_insert(run, []).push(line) }
}

// Takes in an event that was left out whole. It could belong to the run before it or the one after.
pub fn Omissions.add_unplaced(edit self, line: Int) {
  if @latest_run is some(run) { @by_run.get_or_insert(run, []).push(line) }
  @unplaced.push(line)
}
