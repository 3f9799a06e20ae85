import ./patterns { Pattern }
import ./world { World }

fn world_after(pattern: Pattern, rounds: F32) -> World {
  var world = World(1)
  world.obey(:adopt(pattern))
  world.advance(rounds)
  world
}

test "one chain of eight links nearly matches all 56, where eight links in pairs don't" {
  set_time_limit(120s)
  (chained, paired) = (world_after(:chain, 200), world_after(:pairs, 200))
  best = chained.rivals.fully_trained.ledger()
  expect chained.rivals.fully_trained.office.links.size == 56
    and chained.hall.office.links.size == 8
  expect chained.hall.ledger().arrived == best.arrived
    and chained.rivals.untrained.ledger().arrived == best.arrived

  // These are the shares of what full training gains over none.
  worst = chained.rivals.untrained.ledger().served
  expect (chained.hall.ledger().served - worst) * 100 / (best.served - worst) >= 90
  expect 10 < (paired.hall.ledger().served - worst) * 100 / (best.served - worst) < 40
  expect chained.rivals.history.size == remembered_rounds
}

test "the rivals go to lunch too" {
  var world = World(1)
  for desk in 0..8 { world.obey(:toggle_lunch(desk)) }
  before = world.rivals.fully_trained.ledger().served
  world.advance(3)
  expect world.rivals.fully_trained.ledger().served == before
}

test "the fully trained rival's one open desk turns from its own queue to overdue callers" {
  var world = World(1)
  for desk in 1..8 { world.obey(:toggle_lunch(desk)) }
  world.advance(8)
  before = world.rivals.fully_trained.lines.map(line => line.served)
  world.advance(8)
  after = world.rivals.fully_trained.lines.map(line => line.served)
  expect after[0] - before[0] < 20 and after.sum() - before.sum() == 40
}

test "both rivals put the same queue first, and stop when the real hall does" {
  var world = World(1)
  for desk in 1..8 { world.obey(:toggle_lunch(desk)) }
  world.advance(2)
  world.obey(:favor(5))
  before = world.rivals.fully_trained.lines.map(line => line.served)
  world.advance(1)
  expect world.rivals.untrained.favored == 5
  expect world.rivals.fully_trained.lines[5].served == before[5] + 5
  world.obey(:favor(none))
  world.advance(1)
  expect world.rivals.untrained.favored is none
  expect world.rivals.fully_trained.lines[0].served == before[0] + 5
}
