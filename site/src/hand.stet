// What a pointer can do in the hall: draw a link, cut one, close a desk, or carry a surge.
import shading { Vec2 }
import ./layout {
  Layout, Polar, angle_of, link_end_ring, sector, street_ring, tally_ring, wall_ring,
}
import ./paths { Sweep }
import ./rules/office { Desk, Kind, Link, kind_count }
import ./world { Order, World }

// How near the pointer has to be to each thing.
const surge_reach: F32 = 12
const gate_reach: F32 = 6
const link_reach: F32 = 3.5

// A press that moves further than this is a drag, and not a click.
const click_reach: F32 = 5

pub type Target = nothing | surge(Int) | queue(Kind) | desk(Desk) | link(Link)

// Once a press has become a drag it stays one, so bringing it back calls it off.
pub data Grip { target: Target, from: Polar, is_drag: Bool = false }

// Where a pointer is. `sign` is the queue whose door's sign it's on, which hides whatever the floor
// has at that place.
pub data Spot { place: Polar, sign: Kind? }

// This is for a hand that reaches under the signs, as the deputy's does.
pub fn Spot.on_floor(point: Vec2, layout: Layout) -> Spot {
  Spot { place: layout.polar(point), sign: none }
}

// `spot` is none while the pointer is out of the hall.
pub type Hand { spot: Spot? = none, pub readonly grip: Grip? = none }

pub fn Hand.new() -> Hand { Hand {} }

pub fn Hand.at(self, layout: Layout) -> Vec2? { layout.point((try @spot).place) }

pub fn target_at(spot: Spot, world: World) -> Target {
  if spot.sign is some(kind) { return :queue(kind) }
  (place, point) = (spot.place, world.layout.point(spot.place))
  (nearest, gap) = nearest_surge(point, world)
  if gap < surge_reach or wall_ring < place.ring < street_ring + surge_reach {
    return :surge(nearest)
  }

  kind = department_at(place) else return :nothing
  if place.ring < link_end_ring + 2 { return :desk(kind) }
  if (point - world.layout.gate(kind)).length() > gate_reach
      and link_near(point, world) is some(link) {
    return :link(link)
  }

  :queue(kind)
}

// Of two surges in one place, the later is drawn on top.
fn nearest_surge(point: Vec2, world: World) -> (Int, F32) {
  gaps =
    world.street.surges.map(surge => (world.layout.at(surge.angle, street_ring) - point).length())
  var nearest = 0
  for at, gap in gaps {
    if gap <= gaps[nearest] { nearest = at }
  }

  (nearest, gaps[nearest])
}

// Each department has a slice of the hall, from its desk to its door.
fn department_at(place: Polar) -> Kind? {
  if not (tally_ring + 7 < place.ring < street_ring) { return none }
  ((place.angle - angle_of(0)) / sector).round().to_int_clamped().floor_mod(kind_count)
}

fn link_near(point: Vec2, world: World) -> Link? {
  var nearest: Link? = none, least = link_reach
  for link in world.hall.office.links {
    for step in 0..=100 {
      gap = (Sweep.of(link).at(F32(step) / 100, world.layout) - point).length()
      if gap < least { (nearest, least) = (link, gap) }
    }
  }

  nearest
}

fn Grip.is_near(self, place: Polar, layout: Layout) -> Bool {
  (layout.point(place) - layout.point(@from)).length() < click_reach
}

// What the hand holds, or else what it's over.
pub fn Hand.target(self, world: World) -> Target {
  if @grip is some(grip) { return grip.target }
  spot = @spot else return :nothing

  // This goes by where the hand is drawn, which differs from its place only by rounding. That
  // matters just on the line between two departments.
  target_at(Spot { ..spot, place: world.layout.polar(world.layout.point(spot.place)) }, world)
}

// The link that letting go now would draw. It can be dragged from either end.
pub fn Hand.prospect(self, world: World) -> Link? {
  (grip, spot) = (try @grip, try @spot)
  if grip.is_near(spot.place, world.layout) { return none }
  other = spot.sign else try department_at(spot.place)
  match grip.target {
    :queue(kind) if kind != other => Link { kind, desk: other }
    :desk(desk) if desk != other => Link { kind: other, desk }
    else => none
  }
}

pub fn Hand.move_to(edit self, spot: Spot, edit world: World) {
  @spot = spot
  if edit @grip is some(grip) and not grip.is_near(spot.place, world.layout) { grip.is_drag = true }
  @carry(edit world)
}

// Brings a surge that's being held to the hand.
pub fn Hand.carry(self, edit world: World) {
  if @grip?.target is some(:surge(index)) and @spot is some(spot) {
    world.move_surge(index, spot.place.angle)
  }
}

pub fn Hand.press(edit self, spot: Spot, edit world: World) {
  @grip = Grip { target: target_at(spot, world), from: spot.place }
  @move_to(spot, edit world)
}

pub fn Hand.release(edit self, world: World) -> Order? {
  drawn = @prospect(world)
  grip = try @grip.take()
  if drawn is some(link) { return :train(link) }
  if grip.is_drag { return none }
  match grip.target {
    :link(link) => :cut(link)
    :desk(desk) => :toggle_lunch(desk)
    else => none
  }
}
