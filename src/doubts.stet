// Works out which reports may have been sent by a definition that wasn't yet accepted.
import ./setup { Change, Definition, ReportId, VariableId }

// A usable report of an event that went into a run's table.
pub data Sighting { line: Int, run: Text, read_by: Definition }

// Positions among the sightings.
type Positions = List<Size>

pub type Doubts {
  pub readonly sightings: List<Sighting> = [],
  // Those that aren't in doubt. They're grouped by definition, so a request needn't visit them all.
  trusted: Map<ReportId, Map<List<VariableId>, Positions>> = Map(),
}
  claim every _, by_variables in @trusted {
    every _, positions in by_variables {
      positions.is_sorted() and every at in positions { at < @sightings.size }
    }
  }

pub fn Doubts.new() -> Doubts { Doubts {} }

// Whether the sighting at this position is in doubt.
pub spec fn Doubts.has(self, at: Size) -> Bool {
  @sightings.get(at) is some(seen)
    and not (@trusted.get(seen.read_by.report) is some(by_variables)
      and by_variables.get(seen.read_by.variables) is some(positions)
      and positions.has(at))
}

// Whether the change would give the report as many variables, but other ones or another order.
pub spec fn rearranges(change: Change?, read_by: Definition) -> Bool {
  change is some(:define(definitions))
    and definitions.last_where(entry => entry.report == read_by.report) is some(new)
    and new.variables.size == read_by.variables.size
    and new.variables != read_by.variables
}

pub fn Doubts.see(edit self, sighting: Sighting) {
  claim @sightings == old @sightings + [sighting]
  claim every at: Size { @has(at) == (old self).has(at) }

  edit by_variables = @trusted.get_or_insert(sighting.read_by.report, Map())
  by_variables.get_or_insert(sighting.read_by.variables, []).push(@sightings.size)
  @sightings.push(sighting)
}

// Puts each sighting that the change would rearrange in doubt for good, from position `first` on.
pub fn Doubts.raise(edit self, change: Change?, first: Size) {
  claim @sightings == old @sightings
  claim every at, seen in @sightings {
    @has(at) == ((old self).has(at) or (at >= first and rearranges(change, seen.read_by)))
  }

  some(:define(definitions)) = change else return

  // If it names a report twice, only the last entry counts.
  var named = Set<ReportId>()
  for index, entry in reverse definitions {
    invariant every report: ReportId {
      named.has(report) == any done in definitions[index..] { done.report == report }
    }

    invariant every at, seen in @sightings {
      is_new = at >= first and named.has(seen.read_by.report) and rearranges(change, seen.read_by)
      @has(at) == ((old self).has(at) or is_new)
    }

    if named.add(entry.report) { @distrust(entry, first) }
  }
}

fn Doubts.distrust(edit self, new: Definition, first: Size) {
  claim @sightings == old @sightings
  claim every at, seen in @sightings {
    is_new = at >= first
      and seen.read_by.report == new.report
      and looks_like(new.variables, seen.read_by.variables)
    @has(at) == ((old self).has(at) or is_new)
  }

  if edit @trusted.get(new.report) is some(by_variables) {
    cut_lookalikes(edit by_variables, new.variables, first)
  }
}

fn cut_lookalikes(
  edit by_variables: Map<List<VariableId>, Positions>,
  new: [VariableId],
  first: Size,
) {
  proved require every _, positions in by_variables { positions.is_sorted() }
  claim every variables: List<VariableId> {
    by_variables.has(variables) == (old by_variables).has(variables)
  }

  claim every variables, was in old by_variables {
    by_variables.get(variables) is some(now) and now.is_sorted() and every at: Size {
      now.has(at) == (was.has(at) and not (at >= first and looks_like(new, variables)))
    }
  }

  for variables, edit positions in by_variables {
    if looks_like(new, variables) { cut_from(edit positions, first) }
  }
}

fn cut_from(edit positions: Positions, first: Size) {
  proved require positions.is_sorted()
  claim positions.is_sorted()
  claim every at: Size {
    positions.has(at) == ((old positions).has(at) and at < first)
  }

  positions.truncate(positions.partition_point(at => at < first))
}

fn looks_like(one: [VariableId], other: [VariableId]) -> Bool {
  one.size == other.size and one != other
}

// The sightings that are in doubt, in order.
pub fn Doubts.list(self) -> List<Sighting> {
  claim every sighting: Sighting {
    result.has(sighting) == any at, seen in @sightings { seen == sighting and @has(at) }
  }

  var doubted = List<Sighting>()
  for at, seen in @sightings {
    positions = @trusted[seen.read_by.report][seen.read_by.variables]
    if positions.get(positions.partition_point(other => other < at)) != at { doubted.push(seen) }
  }

  doubted
}
