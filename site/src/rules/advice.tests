import ./helpers { link, office_with }

test "the link that completes a chain is worth the spare time at its far end" {
  office = office_with([link(0, 1), link(2, 3)])
  demand: Demand = [20, 5, 5, 2, 5, 5, 5, 5]
  expect gain(link(1, 2), office, demand) == 3
  expect gain(link(2, 1), office, demand) == 0 and gain(link(0, 1), office, demand) == 0
}
