import shading { direction }
import ./layout { counter_ring }
import ./rules/helpers { link }

fn on_floor(point: Vec2, world: World) -> Spot { Spot.on_floor(point, world.layout) }

fn drag(edit world: World, from: Vec2, to: Vec2) -> Order? {
  var hand = Hand()
  hand.press(on_floor(from, world), edit world)
  hand.move_to(on_floor(to, world), edit world)
  hand.release(world)
}

test "a link can be dragged from its queue or from its desk" {
  var world = World(1)
  (gate, desk) = (world.layout.gate(7), world.layout.at(angle_of(0), counter_ring))
  expect drag(edit world, gate, desk) == :train(link(7, 0))
  expect drag(edit world, desk, gate) == :train(link(7, 0))
}

test "a drag that ends at home, in the middle or far outside does nothing" {
  var world = World(1)
  gate = world.layout.gate(7)
  for to in [gate * 0.5, Vec2.zero(), gate * -3] { expect drag(edit world, gate, to) is none }
}

test "a click cuts a link or sends a desk to lunch, but a gate that links leave is safe" {
  var world = World(1)
  on_link = Sweep.of(link(1, 2)).at(0.5, world.layout)
  (gate, desk) = (world.layout.gate(1), world.layout.at(angle_of(4), counter_ring))
  expect drag(edit world, on_link, on_link) == :cut(link(1, 2))
  expect drag(edit world, desk, desk) == :toggle_lunch(4)
  expect drag(edit world, gate, gate) is none
}

test "a surge follows the pointer round the street, even from inside the hall" {
  var world = World(1)
  (from, to) = (world.layout.at(angle_of(5), street_ring), world.layout.gate(2))
  expect drag(edit world, from, to) is none
  expect world.street.rate(2) > 8.2 and world.street.rate(5) < 4 and world.street.rate(0) > 8.2
}

test "a drag that's brought back to its desk doesn't send the desk to lunch" {
  var world = World(1), hand = Hand()
  desk = world.layout.at(angle_of(4), counter_ring)
  hand.press(on_floor(desk, world), edit world)
  hand.move_to(on_floor(world.layout.gate(5), world), edit world)
  expect hand.prospect(world) == link(5, 4)
  hand.move_to(on_floor(desk, world), edit world)
  expect hand.release(world) is none
}

// A move to somewhere near the press. A wobble is within four of the hall's units, and a reach is
// at least six away.
type Move = wobble(u8, u8) | reach(u8, u8)

test "a press is a click just if the pointer never did more than wobble" (
  is_on_desk: Bool,
  moves: List<Move>,
) {
  var world = World(1), hand = Hand()
  (from, click): (Vec2, Order) = if is_on_desk {
    (world.layout.at(angle_of(4), counter_ring), :toggle_lunch(4))
  } else {
    (Sweep.of(link(1, 2)).at(0.5, world.layout), :cut(link(1, 2)))
  }

  hand.press(on_floor(from, world), edit world)
  for move in moves {
    offset = match move {
      :wobble(angle, far) => direction(F32(angle)) * (F32(far) / 64)
      :reach(angle, far) => direction(F32(angle)) * (6 + F32(far) / 2)
    }

    hand.move_to(on_floor(from + offset, world), edit world)
  }

  expect (hand.release(world) == click) == moves.all(move => move is :wobble(_, _))
}

test "the moon is what's picked up when it's been put over a sun" {
  var world = World(1)
  world.move_surge(2, angle_of(5))
  _ = drag(edit world, world.layout.at(angle_of(5), street_ring), world.layout.door(2))
  expect world.street.rate(5) > 8.2 and world.street.rate(2) < 1
}

test "wherever the surges stand, the hand finds the one that's drawn on top" (doors: [Kind; 3]) {
  var world = World(1)
  for index, door in doors { world.move_surge(index, angle_of(door)) }
  for door in doors {
    on_top = doors.find_last_where(other => other == door) else never
    expect target_at(on_floor(world.layout.at(angle_of(door), street_ring), world), world)
      == :surge(on_top)
  }
}
