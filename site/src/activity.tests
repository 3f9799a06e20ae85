import ./world { World }

fn lane_of(world: World, kind: Kind, desk: Kind) -> Lane {
  world.activity.lanes[strands.index_of(Link { kind, desk })]
}

test "a cut link stays until its last caller is off it" {
  var world = World(1)
  expect lane_of(world, 0, 1).traffic > 2 and lane_of(world, 1, 0).strand.drawn == 0
  world.obey(:cut(Link { kind: 0, desk: 1 }))
  world.advance(1)
  expect lane_of(world, 0, 1).strand.drawn == 1
  world.advance(2.2)
  expect lane_of(world, 0, 1).strand.drawn == 0 and lane_of(world, 0, 0).strand.drawn == 1
}

test "a swamped desk's clerks never look idle, and a quiet desk's last clerk does" {
  var world = World(1)
  for _ in 0..40 {
    world.advance(0.1)
    for seat in 0..5 { expect world.activity.posts[seat * 8 + 5].busyness > 0.9 }
  }

  expect world.activity.posts[4 * 8 + 4].busyness < 0.9
    or world.activity.posts[4 * 8 + 3].busyness < 0.9
}
