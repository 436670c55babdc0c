import ./helpers { define, enable, link, setup_after }

test "deleting a report removes its links, and no others" {
  after = setup_after([define("1: 7 8, 2: 9"), link("50: 1 2, 51: 1"), define("1:")])
  expect after.reports.keys() == [ReportId(2)]
  expect after.links.keys() == [EventId(50)]
  expect after.linked_to(EventId(50)) == [ReportId(2)]
}

test "an empty definition deletes every report and link" {
  after = setup_after([define("1: 7, 2: 9"), link("50: 1 2"), define("")])
  expect after.reports.is_empty() and after.links.is_empty()
}

test "unlinking an event leaves its reports defined" {
  after = setup_after([define("1: 7"), link("50: 1"), link("50:")])
  expect after.links.is_empty() and after.reports.has(ReportId(1))
}

test "a link adds to the event's reports, and disables it" {
  after = setup_after([define("1: 7, 2: 9"), link("50: 2"), enable(true, "50"), link("50: 1 2")])
  expect after.linked_to(EventId(50)) == [ReportId(2), ReportId(1)]
  expect not after.is_enabled(EventId(50))
}

test "an empty list of events stands for them all" {
  after = setup_after([enable(false, "50"), enable(true, ""), enable(false, "51")])
  expect after.is_enabled(EventId(50)) and not after.is_enabled(EventId(51))
  expect not setup_after([enable(true, "50"), enable(false, "")]).is_enabled(EventId(50))
}
