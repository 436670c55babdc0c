// Works out which runs the data that was left out counts against.

pub type Omissions {
  by_run: Map<Text, List<Int>>,
  pub readonly latest_run: Text? = none,  // The run of the latest event that went into a table.
  pub readonly unplaced: List<Int> = [],  // The lines of those with no known run since that one.
}
  claim if @latest_run is some(run) {
    every line in @unplaced { @counts(run, line) }
  }

pub spec fn Omissions.counts(self, run: Text, line: Int) -> Bool {
  @by_run.get(run) is some(lines) and lines.has(line)
}

// Whether all that has changed is that this line counts against this run.
pub spec fn Omissions.adds_only(self, earlier: Omissions, run: Text, line: Int) -> Bool {
  @latest_run == earlier.latest_run and @unplaced == earlier.unplaced and every name: Text {
    every at: Int {
      @counts(name, at) == (earlier.counts(name, at) or (name == run and at == line))
    }
  }
}

pub fn Omissions.new() -> Omissions { Omissions { by_run: Map() } }

// The lines of the events that count against a run, in order.
pub fn Omissions.against(self, run: Str) -> List<Int> {
  claim every line: Int { result.has(line) == @counts(run, line) }

  @by_run.get(run)?.sorted() else []
}

// Takes in an event that went into a run's table.
pub fn Omissions.add_placed(edit self, line: Int, run: Str, is_partial: Bool) {
  claim @latest_run == run and @unplaced.is_empty()
  claim every name: Text {
    every at: Int {
      is_new = name == run and ((old @unplaced).has(at) or (is_partial and at == line))
      @counts(name, at) == ((old self).counts(name, at) or is_new)
    }
  }

  if @latest_run != run {
    if not @unplaced.is_empty() { @by_run.get_or_insert(run, []).extend(@unplaced) }
    @latest_run = run
  }

  @unplaced.clear()
  if is_partial { @by_run.get_or_insert(run, []).push(line) }
}

// Takes in an event whose run is known, but not its layer.
pub fn Omissions.add_layerless(edit self, line: Int, run: Str) {
  claim @adds_only(old self, run, line)

  @by_run.get_or_insert(run, []).push(line)
}

// Takes in an event with no known run. It could belong to the run before it or the one after.
pub fn Omissions.add_unplaced(edit self, line: Int) {
  claim @latest_run == old @latest_run and @unplaced == old @unplaced + [line]
  claim every name: Text {
    every at: Int {
      @counts(name, at) == ((old self).counts(name, at) or (@latest_run == name and at == line))
    }
  }

  if @latest_run is some(run) { @by_run.get_or_insert(run, []).push(line) }
  @unplaced.push(line)
}
