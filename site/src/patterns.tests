import ./rules/helpers { link }

test "the patterns are no links, four pairs, and one chain round the hall" {
  expect Pattern.alone.links().is_empty()
  expect Pattern.pairs.links() == [
    link(0, 1), link(1, 0), link(2, 3), link(3, 2), link(4, 5), link(5, 4), link(6, 7), link(7, 6),
  ]
  expect Pattern.chain.links() == [
    link(0, 1), link(1, 2), link(2, 3), link(3, 4), link(4, 5), link(5, 6), link(6, 7), link(7, 0),
  ]
}
