import ../halos { Halos }
import ../rules/hall { Hall }
import ../world { Order, round_seconds }

// The layers in which a point is inside the outline, worked out as the GPU does.
fn layers_around(point: Vec2, world: World) -> List<Int> {
  var found = List<Int>()
  for at, sheet in world.halos.sheets {
    var field = transparent
    for blob in blobs(sheet, world) { field += blob.field_at(point, world.layout.scale) }
    for channel, depth in [field.r, field.g, field.b, field.a] {
      if depth > 1 { found.push(at * 4 + channel) }
    }
  }

  found
}

// Each group's gates and desks are inside one outline, and nobody else's are.
fn expect_an_outline_each(world: World) {
  around_gates = List.filled_by(kind_count, kind => layers_around(world.layout.gate(kind), world))
  around_desks = List.filled_by(
    kind_count,
    desk => layers_around(world.layout.at(angle_of(desk), counter_ring), world),
  )
  for shortage in world.round.shortages {
    [layer] = around_gates[shortage.kinds.find(true) else never][..]
      else panic("a short queue isn't in just one outline")
    for kind in 0..kind_count {
      expect around_gates[kind].has(layer) == shortage.kinds[kind]
      expect around_desks[kind].has(layer) == shortage.kinds[kind]
    }
  }
}

test "eight groups have eight outlines, after a crowded chain is cut" {
  var world = World(1)
  world.obey(:adopt(:chain))
  world.set_trickle(5)
  world.advance(70)
  world.obey(:adopt(:alone))
  world.advance(4.3)
  expect world.round.shortages.size == 8
  expect_an_outline_each(world)
}

test "with no links, each group has its own outline in every round of two days" {
  set_time_limit(120s)
  var world = World(1), most_groups = 0
  world.obey(:adopt(:alone))

  // The halos have settled by late in a round.
  world.advance(0.3)
  for _ in 0..200 {
    world.advance(1)
    expect_an_outline_each(world)
    most_groups = max(most_groups, world.round.shortages.size)
  }

  expect most_groups > 4
}

test "a halo round the whole hall has no hole beside a desk at lunch, and leaves that desk out" {
  set_time_limit(120s)
  desk = each(0..kind_count)
  var world = World(1)
  world.obey(:adopt(:chain))
  world.set_trickle(5)
  world.obey(:toggle_lunch(desk))
  world.advance(73)
  expect world.hall.rounds == 83
    and world.round.shortages.map(found => found.kinds.has(false)) == [false]
  for ring in 45..=68 {
    for aside in -12..=12 {
      point = world.layout.at(angle_of(desk) + F32(aside) * sector / 24, F32(ring))
      expect layers_around(point, world).size == 1
    }
  }

  expect layers_around(world.layout.at(angle_of(desk), counter_ring), world).is_empty()
}

// A point of a grid that covers the floor, two of the hall's units from the next.
type Cell = (Int, Int)

// For each layer, the cells that are inside its outline, or those that are outside it.
fn cells(shown: Halos, world: World, is_inside: Bool) -> List<Set<Cell>> {
  var layers = List<Set<Cell>>()
  for sheet in shown.sheets {
    all = blobs(sheet, world)
    var found = [Set<Cell>(); 4]
    for x in -50..=50 {
      for y in -50..=50 {
        var field = transparent
        for blob in all {
          field += blob.field_at(vec2(F32(x), F32(y)) * 2, unscaled.scale)
        }

        for channel, depth in [field.r, field.g, field.b, field.a] {
          if (depth > 1) == is_inside { found[channel].add((x, y)) }
        }
      }
    }

    layers.extend(found)
  }

  layers
}

// Takes out the cells that are joined to this one, and returns them.
fn take_piece(edit left: Set<Cell>, from: Cell) -> Set<Cell> {
  var piece = Set<Cell>(), reached: List<Cell> = [from]
  while reached.pop() is some((x, y)) {
    if not left.has((x, y)) { continue }
    _ = left.swap_remove((x, y))
    piece.add((x, y))
    for step in 0..9 { reached.push((x + step % 3 - 1, y + step / 3 - 1)) }
  }

  piece
}

// How many points of the floor a halo cuts off from both the street and the middle of the hall.
// Each such pocket is drawn as a stray loop.
fn pocketed(shown: Halos, world: World) -> Int {
  var count = 0, layers = cells(shown, world, false)
  for edit open in layers {
    for from in [(0, 0), (50, 50)] { _ = take_piece(edit open, from) }
    count += open.size
  }

  count
}

test "with one chain, the halo at round 131 has no loop between the Taxes queue and the Pets desk" {
  set_time_limit(120s)
  var world = World(1)
  world.obey(:adopt(:chain))

  // Just who comes depends on the size of the steps, so these are a page's sixty frames a second.
  while world.hall.rounds < 131 or world.phase < 0.9 { world.advance(1 / (60 * round_seconds)) }
  expect world.round.shortages.map(halos.members) == [[2, 3, 4]]
  expect layers_around(world.layout.at(angle_of(4) + 0.39 * sector, 45), world).size == 1
  expect pocketed(world.halos, world) == 0

  // The halo has the Pets desk, and still leaves out its queue and the next desk.
  expect layers_around(world.layout.gate(5), world).is_empty()
  expect layers_around(world.layout.at(angle_of(6), counter_ring), world).is_empty()
}

test "no link closes off a pocket of floor, however far it reaches and whichever way it goes" {
  set_time_limit(120s)
  (kind, way, span) = (each(0, 3, 6), each(-1, 1), each(1..=4))
  var world = World(1)
  world.obey(:adopt(:alone))
  for step in 1..=span {
    world.obey(:train(Link { kind, desk: (kind + step * way).floor_mod(kind_count) }))
  }

  var hall = Hall(world.hall.office), shown = Halos()
  for _ in 0..40 { _ = hall.arrive(kind) }
  shown.enclose(hall.run_round().shortages, hall)
  shown.step(1)
  world.advance(4)
  expect shown.goals.count(goal => goal.desk is not none) == span + 1
  expect pocketed(shown, world) == 0
}

// The queues and the desks that are inside one outline.
data Outline { queues: List<Int>, desks: List<Int> }

// Every separate outline on the floor, even if it shares a layer with another.
fn outlines_on(world: World) -> List<Outline> {
  var found = List<Outline>(), layers = cells(world.halos, world, true)
  for edit left in layers {
    for from in copy left {
      if not left.has(from) { continue }
      piece = take_piece(edit left, from)
      found.push(Outline { queues: held(piece, gate_ring + 2), desks: held(piece, counter_ring) })
    }
  }

  found.sorted_by(outline => outline.queues.first() else -1)
}

// The departments whose place on this ring is in the piece.
fn held(piece: Set<Cell>, ring: F32) -> List<Int> {
  List.filled_by(kind_count, kind => kind).filter(kind => {
    at = unscaled.at(angle_of(kind), ring) / 2
    piece.has((at.x.round().to_int_clamped(), at.y.round().to_int_clamped()))
  })
}

// Just who comes depends on the size of the steps, and these tests' figures are for ten a second.
const frame = 1 / (10 * round_seconds)

// Plays until this long after a round is called.
fn play_until(edit world: World, round: Int, seconds: F32) {
  while world.hall.rounds < round or world.phase < seconds / round_seconds { world.advance(frame) }
}

fn pause_for(edit world: World, seconds: Int) {
  for _ in 0..seconds * 10 { world.linger(frame) }
}

test "a second into a pause, the halos are those of the round just called" {
  set_time_limit(120s)
  var world = World(1)
  world.obey(:adopt(:alone))
  play_until(edit world, 11, 0.1)
  paused = copy world
  pause_for(edit world, 1)
  expect outlines_on(world)
    == [Outline { queues: [0], desks: [0] }, Outline { queues: [5], desks: [5] }]
  expect world.round.shortages.map(found => (found.callers, found.clerks)).sorted()
    == [(9, 5), (28, 5)]
  expect world.hall == paused.hall and world.crowd == paused.crowd
}

test "a halo holds together through a cut, a pattern or a lunch, until the next round" {
  set_time_limit(120s)
  across = Link { kind: 5, desk: 0 }
  order = each(Order.cut(across), Order.adopt(:pairs), Order.toggle_lunch(0))
  var world = World(1)
  world.obey(:adopt(:alone))
  world.obey(:train(across))
  play_until(edit world, 20, 1.5)
  world.obey(order)
  pause_for(edit world, 10)
  expect outlines_on(world) == [Outline { queues: [0, 5], desks: [0, 5] }]
  if order is :cut(_) {
    play_until(edit world, 21, 1)
    expect outlines_on(world)
      == [Outline { queues: [0], desks: [0] }, Outline { queues: [5], desks: [5] }]
    expect world.round.shortages.map(found => found.clerks) == [5, 5]
  }
}

// One outline for each group that the latest round left short, with the desks that it had then.
fn outlines_due(world: World) -> List<Outline> {
  (office, all) = (world.stretch.end().office, List.filled_by(kind_count, kind => kind))
  world.round.shortages
    .map(shortage => {
      queues = all.filter(kind => shortage.kinds[kind])
      desks = all.filter(
        desk => office.is_open[desk] and queues.any(kind => office.has_skill(Link { kind, desk }))
      )
      Outline { queues, desks }
    })
    .sorted_by(outline => outline.queues[0])
}

fn give(edit world: World, orders: [Order]) {
  for order in orders {
    world.obey(order) catch _ {}
  }
}

type Rounds = Int where 1 <= it <= 6
type Frames = Int where 0 <= it < 15

test "whenever it's paused, and whatever is ordered, the outlines are the latest round's" (
  before: List<Order>,
  rounds: Rounds,
  frames: Frames,
  after: List<Order>,
) {
  set_time_limit(120s)
  var world = World(1)
  give(edit world, before)
  world.set_trickle(5)
  play_until(edit world, 10 + rounds, F32(frames) / 10)
  var untouched = copy world
  give(edit world, after)
  pause_for(edit world, 1)
  expect outlines_on(world) == outlines_due(world)

  // Orders don't change their shape at all, then or for the rest of the round.
  pause_for(edit untouched, 1)
  for _ in 0..2 {
    expect world.halos.sheets.map(sheet => blobs(sheet, world))
      == untouched.halos.sheets.map(sheet => blobs(sheet, untouched))
    world.advance(0.97 - world.phase)
    untouched.advance(0.97 - untouched.phase)
  }
}
