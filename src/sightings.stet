// Keeps the sightings, indexed so that an S2F33 quickly finds the ones that it would rearrange.
part of doubts

// Positions among the sightings.
type Positions = List<Size>

// A sighting is marked once it's in doubt for good, so a mark is never removed.
type Sightings {
  all: List<Sighting> = [],
  // They're grouped by definition, so that a request needn't visit them all.
  unmarked: Map<ReportId, Map<List<VariableId>, Positions>> = Map(),
}
  claim every _, by_variables in @unmarked {
    every _, positions in by_variables {
      positions.is_sorted() and every at in positions { at < @all.size }
    }
  }

spec fn Sightings.is_marked(self, at: Size) -> Bool {
  @all.get(at) is some(seen)
    and not (@unmarked.get(seen.read_by.report) is some(by_variables)
      and by_variables.get(seen.read_by.variables) is some(positions)
      and positions.has(at))
}

fn Sightings.add(edit self, sighting: Sighting) {
  claim @all == old @all + [sighting]
  claim every at: Size { @is_marked(at) == (old self).is_marked(at) }

  edit by_variables = @unmarked.get_or_insert(sighting.read_by.report, Map())
  by_variables.get_or_insert(sighting.read_by.variables, []).push(@all.size)
  @all.push(sighting)
}

// Marks each sighting that the change would rearrange, from position `first` on.
fn Sightings.mark(edit self, change: Change?, first: Size) {
  claim @all == old @all
  claim every at, seen in @all {
    @is_marked(at)
      == ((old self).is_marked(at) or (at >= first and rearranges(change, seen.read_by)))
  }

  some(:define(definitions)) = change else return

  // If it names a report twice, only the last entry counts.
  var named = Set<ReportId>()
  for index, entry in reverse definitions {
    invariant every report: ReportId {
      named.has(report) == any done in definitions[index..] { done.report == report }
    }

    invariant every at, seen in @all {
      is_new = at >= first and named.has(seen.read_by.report) and rearranges(change, seen.read_by)
      @is_marked(at) == ((old self).is_marked(at) or is_new)
    }

    if named.add(entry.report) { @mark_lookalikes(entry, first) }
  }
}

fn Sightings.mark_lookalikes(edit self, new: Definition, first: Size) {
  claim @all == old @all
  claim every at, seen in @all {
    is_new = at >= first
      and seen.read_by.report == new.report
      and looks_like(new.variables, seen.read_by.variables)
    @is_marked(at) == ((old self).is_marked(at) or is_new)
  }

  if edit @unmarked.get(new.report) is some(by_variables) {
    cut_lookalikes(edit by_variables, new.variables, first)
  }
}

fn cut_lookalikes(
  edit by_variables: Map<List<VariableId>, Positions>,
  new: [VariableId],
  first: Size,
) {
  proved require every _, positions in by_variables { positions.is_sorted() }
  claim every variables: List<VariableId> {
    by_variables.has(variables) == (old by_variables).has(variables)
  }

  claim every variables, was in old by_variables {
    by_variables.get(variables) is some(now) and now.is_sorted() and every at: Size {
      now.has(at) == (was.has(at) and not (at >= first and looks_like(new, variables)))
    }
  }

  for variables, edit positions in by_variables {
    if looks_like(new, variables) { cut_from(edit positions, first) }
  }
}

fn cut_from(edit positions: Positions, first: Size) {
  proved require positions.is_sorted()
  claim positions.is_sorted()
  claim every at: Size {
    positions.has(at) == ((old positions).has(at) and at < first)
  }

  positions.truncate(positions.partition_point(at => at < first))
}

fn looks_like(one: [VariableId], other: [VariableId]) -> Bool {
  one.size == other.size and one != other
}

// The sightings that are marked, in order.
fn Sightings.marked(self) -> List<Sighting> {
  claim every sighting: Sighting {
    result.has(sighting) == any at, seen in @all { seen == sighting and @is_marked(at) }
  }

  var marked = List<Sighting>()
  for at, seen in @all {
    positions = @unmarked[seen.read_by.report][seen.read_by.variables]
    if positions.get(positions.partition_point(other => other < at)) != at { marked.push(seen) }
  }

  marked
}
