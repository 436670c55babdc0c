test "an event with no known run concerns the runs that it's beside or amid" {
  var timeline = Timeline.new()
  for run in ["A", "A", "B", "C", "C", "B", "D"] { timeline.add(run) }

  concerned = List.filled_by(8, placed_before => {
    subject = Subject.unplaced(1, placed_before)
    ["A", "B", "C", "D", "E"].filter(run => timeline.concerns(subject, run)).join("")
  })

  expect concerned.join(" ") == "A A AB BC BC BC BD D"
}

test "a remark about the conversation concerns every run, and one about a run only that one" {
  timeline = Timeline.new()
  expect timeline.concerns(:conversation, "AR-2") and timeline.concerns(:run("AR-2"), "AR-2")
  expect not timeline.concerns(:run(each("AR-20", "AR-", "ar-2", "AR-2 ")), "AR-2")
}
