test "a remark about the conversation concerns every run, and one about a run only that one" {
  timeline = Timeline.new()
  expect concerns(:conversation, "AR-2", timeline) and concerns(:run("AR-2"), "AR-2", timeline)
  expect not concerns(:run(each("AR-20", "AR-", "ar-2", "AR-2 ")), "AR-2", timeline)
}
