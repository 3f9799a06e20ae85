import ./layout { Layout }
import ./rules/office { Link }

fn leave_in_charge(edit world: World, rounds: Int) {
  var deputy = Deputy()
  for _ in 0..rounds * 10 {
    world.advance(0.1)
    deputy.step(0.1, edit world)
  }
}

test "left in charge, the deputy does far better than the opening links, and sends nobody to lunch" {
  set_time_limit(120s)
  var managed = World(1), left_alone = World(1)
  leave_in_charge(edit managed, 250)
  left_alone.advance(250)
  expect managed.hall.ledger().turned_away * 5 < left_alone.hall.ledger().turned_away
  expect managed.hall.office.is_open.all(is_open => is_open)
}

test "with the budget spent on the wrong links, the deputy trades them" {
  var world = World(1)
  world.obey(:adopt(:alone))
  for at in 0..10 {
    world.obey(:train(Link { kind: 1 + at % 2, desk: 3 + at / 2 }))
  }

  leave_in_charge(edit world, 20)
  expect world.hall.office.links.any(link => link.kind == 0)
    and world.hall.office.links.any(link => link.kind == 5)
}

// The budget is spent on links that don't help, so the deputy has to cut one before drawing one.
fn wastefully_linked() -> World {
  var world = World(1)
  world.obey(:adopt(:alone))
  for desk in [0, 1, 2, 3, 5, 6, 7] { world.obey(:train(Link { kind: 4, desk })) }
  for desk in [1, 2, 4] { world.obey(:train(Link { kind: 3, desk })) }
  world
}

test "a window that's widened while the deputy reaches for a link sends nobody to lunch" {
  var world = wastefully_linked(), deputy = Deputy()
  world.resize(Layout(900, 900))
  for tenth in 0..60 {
    if tenth == 33 { world.resize(Layout(1600, 900)) }
    world.advance(0.1)
    deputy.step(0.1, edit world)
  }

  expect world.hall.office.is_open.all(is_open => is_open)
  expect not world.hall.office.has_skill(Link { kind: 4, desk: 0 })
  expect world.hall.office.links.size == 10
}

type Side = narrow | middling | wide
type Tenth = Int where 0 <= it < 30

table pixels(side: Side) -> F32 {
  :narrow   => 600
  :middling => 750
  :wide     => 900
}

test "the deputy gives the same orders at the same times, however the window changes shape" (
  reshapes: [(Tenth, Side, Side); 3],
) {
  set_time_limit(120s)
  var steady = wastefully_linked(), steady_deputy = Deputy()
  before = copy steady.hall.office.links

  // The deputy rests for three rounds, and then takes under three to trade a link.
  steady_deputy.step(3.1, edit steady)
  var reshaped = copy steady, deputy = copy steady_deputy
  for tenth in 0..30 {
    for (when, width, height) in reshapes {
      if when == tenth { reshaped.resize(Layout(pixels(width), pixels(height))) }
    }

    steady_deputy.step(0.1, edit steady)
    deputy.step(0.1, edit reshaped)
    expect reshaped.hall.office == steady.hall.office
  }

  expect steady.hall.office.links.count(link => not before.has(link)) == 1
}
