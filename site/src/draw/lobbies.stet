// The place where each kind of caller waits: a lit door, a fan of ropes, and a gate.
import shading { Quad, Rgb, Rgba, Vec2, modulo, smoothstep, vec2 }
import ../departments
import ../layout {
  Layout, angle_of, fan_angle, first_row, row_count, row_gap, turn_between, wall_ring,
}
import ../rules/office { kind_count }
import ../street { Street, usual_rate }
import ./floor { doorway }
import ./paint { cover, falloff, light, over, stroke }

pub data Lobby { angle: F32, gate: Vec2, door: Vec2, color: Rgb, bustle: F32 }

// `bustle` is how busy the door is, where 1.0 is as usual. A busy door shines more brightly.
pub fn all(layout: Layout, street: Street) -> List<Lobby> {
  List.filled_by(kind_count, kind => Lobby {
    angle: angle_of(kind),
    gate: layout.gate(kind),
    door: layout.door(kind),
    color: departments.color(kind),
    bustle: street.rate(kind) / usual_rate,
  })
}

pub fn Lobby.quad(self) -> Quad { Quad.square(@gate.mix(@door, 0.55), 34) }

pub fn Lobby.color_at(self, point: Vec2, layout: Layout) -> Rgba {
  glow = light(@color * (@doorlight(point, layout) + @ropes(point, layout.pixel)))
  to_gate = (point - @gate).length()
  base = over(
    glow + light(@color * (falloff(to_gate, 4) * 0.12)),
    @color * 0.05,
    cover(to_gate - 2.6, layout.pixel),
  )
  over(base, @color, stroke(to_gate - 2.6, 0.55, layout.pixel))
}

// The threshold is a bright line, and its light spreads across the floor inside.
fn Lobby.doorlight(self, point: Vec2, layout: Layout) -> F32 {
  place = layout.polar(point)
  (aside, inside) = (turn_between(@angle, place.angle).abs() * wall_ring, wall_ring - place.ring)
  threshold = stroke(inside, 0.8, layout.pixel) * cover(aside - doorway, layout.pixel)
  spread = doorway + inside.abs() * 0.55
  beam = smoothstep(spread + 0.3 + inside.abs() * 0.2, spread * 0.7, aside)
    * smoothstep(20, 0, inside.abs() * if inside < 0 { 3 } else { 1 }).powi(2)
  threshold + beam * (0.02 + @bustle * 0.09)
}

fn Lobby.ropes(self, point: Vec2, pixel: F32) -> F32 {
  (offset, outward) = (point - @gate, @gate.normalize_or_zero())
  local = vec2(offset.dot(outward), offset.cross(outward))
  radius = local.length()
  within_fan = smoothstep(fan_angle + 0.15, fan_angle - 0.1, local.y.atan2(local.x).abs())
    * cover(radius - first_row - row_gap * (F32(row_count) - 0.3), pixel)
  rope = stroke(modulo(radius - first_row, row_gap) - row_gap / 2, 0.22, pixel)
  within_fan * (0.008 + rope * 0.07)
}
