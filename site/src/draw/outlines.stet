// Draws the halos. Each thing that a halo holds adds a soft blob to a small texture, and the
// outline is traced where their sum crosses 1.0, so that the blobs run together like drops.
import shading {
  Quad, Rgba, Vec2, Vec4, direction, exp, ln, noise, rgb, rgba, saturate, smoothstep, transparent,
  vec2,
}
import ../halos { Sheet }
import ../layout { Layout, angle_of, counter_ring, gate_ring, link_end_ring, seat_angle, sector }
import ../paths { Sweep }
import ../rules/line
import ../rules/office { Kind, Link, kind_count }
import ../world { World }
import ./paint { falloff, light, stroke, to_segment }

const ember = rgb(1, 0.13, 0.1)
const flame = rgb(1, 0.5, 0.34)

// How far apart two blobs begin to run together, and how far past its edge a blob reaches.
const softness: F32 = 2
const reach: F32 = 12

// A blob is measured before the hall is scaled, so that blobs overlap alike in any window.
pub data Blob { from: Vec2, to: Vec2, radius: F32, layers: Vec4 }

const unscaled = Layout(1, 1)

pub fn blobs(holds: Sheet, world: World) -> List<Blob> {
  var all = List<Blob>()
  for kind, hold in holds {
    all.push(around_queue(world, kind, hold.queue))
    all.push(around_desk(angle_of(kind), hold.desk))

    // The gap is the last to fill and the first to empty, so that it's never an island.
    all.push(across_gap(angle_of(kind) + sector / 2, hold.gap.map(share => share.powi(4))))

    // The gaps on both sides of a queue meet at each end of its lane. So if its desk is left out,
    // as at lunch, they'd leave a hole there.
    flanked = hold.gap.min(holds[(kind + kind_count - 1) % kind_count].gap)
    all.push(down_lane(angle_of(kind), flanked.map(share => share.powi(4))))
  }

  for tie in world.halos.ties {
    if tie.drawn > 0 {
      layers = holds[tie.link.kind].queue.min(holds[tie.link.desk].desk) * tie.drawn
      add_link(edit all, tie.link, layers)
      fill_under_link(edit all, tie.link, layers, holds)
    }
  }

  all.filter(blob => blob.layers.length() > 0.02)
}

// The blob swells with the queue, whose area grows with its length.
fn around_queue(world: World, kind: Kind, layers: Vec4) -> Blob {
  fullness = saturate((world.crowd.queues[kind].last()?.place else 0) / F32(line.room)).sqrt()
  (layout, outward) = (world.layout, world.layout.outward(kind))
  middle = layout.gate(kind) + outward * (4 + fullness * 7)
  aside = outward.perpendicular() * (fullness * 6)
  Blob {
    from: (middle - aside) / layout.scale,
    to: (middle + aside) / layout.scale,
    radius: 8 + fullness * 6,
    layers,
  }
}

fn around_desk(angle: F32, layers: Vec4) -> Blob {
  (from, to) =
    (direction(angle - seat_angle) * counter_ring, direction(angle + seat_angle) * counter_ring)
  Blob { from, to, radius: 8.2, layers }
}

fn across_gap(angle: F32, layers: Vec4) -> Blob {
  Blob {
    from: direction(angle) * (link_end_ring + 3),
    to: direction(angle) * (gate_ring - 6),
    radius: 17,
    layers,
  }
}

fn down_lane(angle: F32, layers: Vec4) -> Blob {
  Blob {
    from: direction(angle) * (link_end_ring + 5),
    to: direction(angle) * (gate_ring - 4),
    radius: 4.5,
    layers,
  }
}

fn add_link(edit all: List<Blob>, link: Link, layers: Vec4) {
  sweep = Sweep.of(link)
  pieces = 1 + (sweep.turn.abs() * 5).to_int_clamped(0, 20)
  for piece in 0..pieces {
    (from, to) = (F32(piece) / F32(pieces), F32(piece + 1) / F32(pieces))
    all.push(Blob {
      from: sweep.at(from, unscaled),
      to: sweep.at(to, unscaled),
      radius: 4.5,
      layers,
    })
  }
}

// A link arches over the desks that it passes. Where two neighbors among those are in its halo,
// they close off the floor under it, so that's filled with spokes.
fn fill_under_link(edit all: List<Blob>, link: Link, layers: Vec4, holds: Sheet) {
  sweep = Sweep.of(link)
  spokes = (sweep.turn.abs() * 7).to_int_clamped(0, 28)
  for spoke in 0..spokes {
    top = unscaled.polar(sweep.at((F32(spoke) + 0.5) / F32(spokes), unscaled))
    desk = ((top.angle - angle_of(0)) / sector).floor().to_int_clamped(-kind_count, kind_count)
    closed =
      holds[desk.floor_mod(kind_count)].desk.min(holds[(desk + 1).floor_mod(kind_count)].desk)
    all.push(Blob {
      from: direction(top.angle) * (counter_ring + 5),
      to: direction(top.angle) * (top.ring - 5),
      radius: 6.5,
      layers: layers.min(closed),
    })
  }
}

pub fn Blob.quad(self, scale: Vec2) -> Quad {
  quad = Quad.stroke(@from, @to + vec2(0.01, 0), @radius + reach)
  Quad { center: quad.center * scale, across: quad.across * scale, down: quad.down * scale }
}

pub fn Blob.field_at(self, point: Vec2, scale: Vec2) -> Rgba {
  distance = to_segment(point / scale, @from, @to)
  fade = smoothstep(@radius + reach, @radius + reach - 4, distance)
  field = @layers.map(
    share => share * share * exp(min((@radius * share - distance) / softness, 6)) * fade
  )
  rgba(field.x, field.y, field.z, field.w)
}

pub fn color_at(field: Rgba, point: Vec2, clock: F32, pixel: F32) -> Rgba {
  if field.r + field.g + field.b + field.a < 0.02 { return transparent }
  flicker = noise(point * 0.06 + vec2(clock * 0.5, clock * -0.3))
  outline(field.r, flicker, pixel)
    + outline(field.g, flicker, pixel)
    + outline(field.b, flicker, pixel)
    + outline(field.a, flicker, pixel)
}

fn outline(field: F32, flicker: F32, pixel: F32) -> Rgba {
  outside = -ln(max(field, 0.0001)) * softness + flicker - 0.5
  wash = smoothstep(0.3, -0.3, outside) * (0.016 + exp(min(outside, 0) * 0.55) * 0.085)
  glow = falloff(outside, 2.2) * (0.035 + flicker * 0.09)
  light(ember * (wash + glow) + flame * (stroke(outside, 0.42, pixel) * (0.6 + flicker * 0.5)))
}
