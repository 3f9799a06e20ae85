import ./helpers { Setup, link, office_with }

fn shortages_of(office: Office, demand: Demand) -> List<Shortage> {
  find(roster.plan(office, demand), office, demand)
}

fn summary(shortage: Shortage) -> (List<Int>, Int, Int) {
  (
    List.filled_by(8, kind => kind).filter(kind => shortage.kinds[kind]),
    shortage.callers,
    shortage.clerks,
  )
}

test "there's no shortage when everyone is served, even with every clerk busy" {
  expect shortages_of(office_with([link(0, 1)]), [7, 3, 5, 5, 5, 5, 5, 5]).is_empty()
}

test "a queue that's served in full is in the shortage if its clerks are wanted" {
  found = shortages_of(office_with([link(0, 1)]), [9, 4, 0, 0, 0, 6, 0, 0])
  expect found.map(summary) == [([0, 1], 13, 10), ([5], 6, 5)]
}

test "a queue that only could use the group's clerks stays out of it" {
  expect shortages_of(office_with([link(7, 0)]), [9, 0, 0, 0, 0, 0, 0, 5]).map(summary)
    == [([0], 9, 5)]
}

test "a queue with its desk closed has no clerks at all" {
  var office = office_with([])
  office.set_open(3, false)
  expect shortages_of(office, [0, 0, 0, 2, 0, 0, 0, 0]).map(summary) == [([3], 2, 0)]
}

test "shortages don't overlap, and add up to the callers who are left" (setup: Setup) {
  (office, demand) = (setup.office(), setup.demand())
  found = shortages_of(office, demand)
  for kind in 0..8 { expect found.count(shortage => shortage.kinds[kind]) <= 1 }
  left = demand.sum() - duties.served_in_all(roster.plan(office, demand).duties)
  expect found.sum(shortage => shortage.callers - shortage.clerks) == left
}
