import ./decode { Sample }

fn placed(run: Str, is_partial: Bool = false) -> Fate {
  :placed(Sample { run, layer: 1, measurements: Map() }, is_partial)
}

type RunName = north | south | west
type Event = whole(RunName) | partial(RunName) | layerless(RunName) | runless

// The run whose table it goes into.
fn Event.run(self) -> RunName? {
  match self {
    :whole(run) | :partial(run) => run
    :layerless(_) | :runless => none
  }
}

test "left-out data counts against its own run, or else the nearest on each side" (
  events: List<Event>,
) {
  var timeline = Timeline.new()
  for line, event in events {
    timeline.add(line, match event {
      :whole(run) => placed(run.name)
      :partial(run) => placed(run.name, is_partial: true)
      :layerless(run) => :layerless(run.name)
      :runless => :runless
    })
  }

  for run in RunName.all {
    var expected = List<Int>()
    for line, event in events {
      is_beside = events[..line].filter_map(earlier => earlier.run()).last() == run
        or events[line..].filter_map(later => later.run()).first() == run
      if event == :partial(run) or event == :layerless(run) or (event == :runless and is_beside) {
        expected.push(line)
      }
    }

    expect timeline.against(run.name) == expected
  }
}

test "an event with no known run is surrounded by the runs that it's beside or amid" {
  var timeline = Timeline.new()
  for line, run in ["A", "A", "B", "C", "C", "B", "D"] { timeline.add(line, placed(run)) }
  timeline.add(7, :layerless("E"))

  surrounding = List.filled_by(8, position => {
    ["A", "B", "C", "D", "E", "F"].filter(run => timeline.surrounds(run, position)).join("")
  })

  expect surrounding.join(" ") == "A A AB BC BC BC BD D"
}
