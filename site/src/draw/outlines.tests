// The layers in which a point is inside the outline, worked out as the GPU does.
fn layers_around(point: Vec2, world: World) -> List<Int> {
  var found = List<Int>()
  for at, sheet in world.halos.sheets {
    var field = transparent
    for blob in blobs(sheet, world) { field += blob.field_at(point, world.layout.stretch) }
    for channel, depth in [field.r, field.g, field.b, field.a] {
      if depth > 1 { found.push(at * 4 + channel) }
    }
  }

  found
}

// Each group's gates and desks are inside one outline, and nobody else's are.
fn expect_an_outline_each(world: World) {
  around_gates = List.filled_by(kind_count, kind => layers_around(world.layout.gate(kind), world))
  around_desks = List.filled_by(
    kind_count,
    desk => layers_around(world.layout.at(angle_of(desk), counter_ring), world),
  )
  for shortage in world.round.shortages {
    [layer] = around_gates[shortage.kinds.find(true) else never][..]
      else panic("a short queue isn't in just one outline")
    for kind in 0..kind_count {
      expect around_gates[kind].has(layer) == shortage.kinds[kind]
      expect around_desks[kind].has(layer) == shortage.kinds[kind]
    }
  }
}

test "eight groups have eight outlines, after a crowded chain is cut" {
  var world = World(1)
  world.obey(:adopt(:chain))
  world.set_trickle(5)
  world.advance(70)
  world.obey(:adopt(:alone))
  world.advance(4.3)
  expect world.round.shortages.size == 8
  expect_an_outline_each(world)
}

test "with no links, each group has its own outline in every round of two days" {
  set_time_limit(120s)
  var world = World(1), most_groups = 0
  world.obey(:adopt(:alone))

  // The halos have settled by late in a round.
  world.advance(0.3)
  for _ in 0..200 {
    world.advance(1)
    expect_an_outline_each(world)
    most_groups = max(most_groups, world.round.shortages.size)
  }

  expect most_groups > 4
}

test "a halo round the whole hall has no hole beside a desk at lunch, and leaves that desk out" {
  set_time_limit(120s)
  desk = each(0..kind_count)
  var world = World(1)
  world.obey(:adopt(:chain))
  world.set_trickle(5)
  world.obey(:toggle_lunch(desk))
  world.advance(73)
  expect world.hall.rounds == 83
    and world.round.shortages.map(found => found.kinds.has(false)) == [false]
  for ring in 45..=68 {
    for aside in -12..=12 {
      point = world.layout.at(angle_of(desk) + F32(aside) * sector / 24, F32(ring))
      expect layers_around(point, world).size == 1
    }
  }

  expect layers_around(world.layout.at(angle_of(desk), counter_ring), world).is_empty()
}
