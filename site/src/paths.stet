// The ways that callers walk: to and fro through a queue, and then along a link.
import shading { Vec2, direction, mix, smoothstep }
import ./layout {
  Layout, angle_of, angle_of_clerk, fan_angle, first_row, gate_ring, link_end_ring, row_count,
  row_gap, sector, visitor_ring,
}
import ./rules/office { Clerk, Kind, Link, desk_of, kind_count }

const elbow_room: F32 = 3.2

// Each place in a queue, measured from its gate with x toward the door.
const queue_places: List<Vec2> = winding_rows()

fn winding_rows() -> List<Vec2> {
  var places = List<Vec2>()
  for row in 0..row_count {
    radius = first_row + row_gap * F32(row)
    count = (2 * fan_angle * radius / elbow_room).to_int_clamped(2, 99) + 1
    way: F32 = if row % 2 == 0 { 1 } else { -1 }
    for at in 0..count {
      places.push(direction(way * fan_angle * ((2 * F32(at) + 1) / F32(count) - 1)) * radius)
    }
  }

  places
}

// `place` is 0.0 at the front, and may be between two places.
pub fn in_queue(layout: Layout, kind: Kind, place: F32) -> Vec2 {
  ahead = place.floor().to_int_clamped(0, queue_places.size - 2)
  local = queue_places[ahead].mix(queue_places[ahead + 1], min(place - F32(ahead), 1))
  layout.gate(kind) + local.rotate(layout.outward(kind))
}

// A link sweeps from its gate, at the angle `from`, round by `turn` to its desk. It stays between
// the ring of gates and the ring of desks, so it never runs through either.
pub data Sweep { from: F32, turn: F32 }

pub fn Sweep.of(link: Link) -> Sweep {
  steps = (link.desk - link.kind + 3).floor_mod(kind_count) - 3
  Sweep { from: angle_of(link.kind), turn: F32(steps) * sector }
}

// `along` runs from 0.0 at the gate to 1.0 at the desk.
pub fn Sweep.at(self, along: F32, layout: Layout) -> Vec2 {
  eased = smoothstep(0, 1, along)
  layout.at(@from + @turn * eased, mix(gate_ring, link_end_ring, along))
}

// The share of a caller's walk that's on the link. The rest is a few steps to their own clerk.
const share_on_link: F32 = 0.82

pub fn to_clerk(layout: Layout, kind: Kind, clerk: Clerk, progress: F32) -> Vec2 {
  sweep = Sweep.of(Link { kind, desk: desk_of(clerk) })
  sweep.at(min(progress / share_on_link, 1), layout).mix(
    layout.at(angle_of_clerk(clerk), visitor_ring),
    smoothstep(share_on_link - 0.08, 1, progress),
  )
}
