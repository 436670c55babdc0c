type RunName = north | south | west
type Fate = whole(RunName) | partial(RunName) | layerless(RunName) | left_out

// The run whose table it goes into.
fn Fate.run(self) -> RunName? {
  match self {
    :whole(run) | :partial(run) => run
    :layerless(_) | :left_out => none
  }
}

test "left-out data counts against its own run, or else the nearest on each side" (
  fates: List<Fate>,
) {
  var omissions = Omissions.new()
  for line, fate in fates {
    match fate {
      :whole(run) => omissions.add_placed(line, run.name, is_partial: false)
      :partial(run) => omissions.add_placed(line, run.name, is_partial: true)
      :layerless(run) => omissions.add_layerless(line, run.name)
      :left_out => omissions.add_unplaced(line)
    }
  }

  for run in RunName.all {
    var expected = List<Int>()
    for line, fate in fates {
      is_beside = fates[..line].filter_map(earlier => earlier.run()).last() == run
        or fates[line..].filter_map(later => later.run()).first() == run
      if fate == :partial(run) or fate == :layerless(run) or (fate == :left_out and is_beside) {
        expected.push(line)
      }
    }

    expect omissions.against(run.name) == expected
  }
}
