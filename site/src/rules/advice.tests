import ./helpers { Setup, link, office_with }

test "the link that completes a chain is worth the spare time at its far end" {
  office = office_with([link(0, 1), link(2, 3)])
  demand: Demand = [20, 5, 5, 2, 5, 5, 5, 5]
  expect gain(link(1, 2), office, demand) == 3
  expect gain(link(2, 1), office, demand) == 0 and gain(link(0, 1), office, demand) == 0
}

test "with the budget spent, a link that does nothing is traded for one that helps" {
  office = office_with([link(0, 1), link(4, 5)])
  expect suggest(office, [20, 5, 0, 5, 5, 5, 5, 5])
    == Suggestion { draw: link(1, 2), cut: link(4, 5) }
  expect suggest(office, [5, 5, 0, 5, 5, 5, 5, 5]) is none
}

test "a suggestion is allowed, and serves more" (setup: Setup) {
  var office = setup.office()
  before = most_served(office, setup.demand())
  suggestion = suggest(office, setup.demand()) else return
  if suggestion.cut is some(old_link) { office.cut(old_link) }
  office.train(suggestion.draw)
  expect most_served(office, setup.demand()) > before
}
