import ./rules/helpers { fresh_hall, link }

test "a spark runs without a jump from the idle clerk, through the chain, to the swamped gate" {
  var hall = fresh_hall([link(0, 1), link(1, 2)], none, [9, 5, 4])
  layout = Layout(900, 900)
  var flying = List<Spark>(), trail = List<Vec2>()
  launch(edit flying, hall.run_round().chains)
  expect flying.map(spark => spark.legs) == [[link(1, 2), link(1, 1), link(0, 1)]]
  while flying.first() is some(spark) {
    if spark.at(0, layout) is some(point) { trail.push(point) }
    step(edit flying, 0.005)
  }

  expect (trail[0] - layout.at(angle_of_clerk(34), counter_ring)).length() < 0.1
  expect (trail[trail.size - 1] - layout.gate(0)).length() < 1
  for at in 1..trail.size { expect (trail[at] - trail[at - 1]).length() < 2 }
}
