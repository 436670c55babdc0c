type RunName = north | south | west
type Fate = whole(RunName) | partial(RunName) | left_out

fn Fate.run(self) -> RunName? {
  match self {
    :whole(run) | :partial(run) => run
    :left_out => none
  }
}

test "left-out data counts against its own run, or else the nearest on each side" (
  fates: List<Fate>,
) {
  var omissions = Omissions.new()
  for line, fate in fates {
    match fate.run() {
      some(run) => omissions.add_placed(line, run.name, is_partial: fate is :partial(_))
      none => omissions.add_unplaced(line)
    }
  }

  for run in RunName.all {
    var expected = List<Int>()
    for line, fate in fates {
      is_beside = fates[..line].filter_map(earlier => earlier.run()).last() == run
        or fates[line..].filter_map(later => later.run()).first() == run
      if fate == :partial(run) or (fate == :left_out and is_beside) { expected.push(line) }
    }

    expect omissions.against(run.name) == expected
  }
}
