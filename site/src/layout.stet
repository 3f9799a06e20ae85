// Where everything stands. The hall is a set of rings around the origin, scaled to suit the
// window. Callers come in from the street, queue behind a gate, and cross to the ring of desks.
import math { pi, tau }
import shading { Camera2d, Vec2, clamp, direction, modulo, vec2 }
import ./rules/office { Clerk, Kind, desk_of, kind_count, seat_of }

pub const tally_ring: F32 = 15
pub const clerk_ring: F32 = 29.5
pub const counter_ring: F32 = 34
pub const visitor_ring: F32 = 38
pub const link_end_ring: F32 = 42.5
pub const gate_ring: F32 = 65
pub const wall_ring: F32 = 93
pub const street_ring: F32 = 105
const edge_ring: F32 = 113

// The angles between two departments, and between two seats at a desk.
pub const sector: F32 = F32(tau) / F32(kind_count)
pub const seat_angle: F32 = 0.135

// A queue winds to and fro in curved rows, which fan out from its gate.
pub const row_count = 6
pub const first_row: F32 = 5.2
pub const row_gap: F32 = 3.7
pub const fan_angle: F32 = 1.08

// Past this, the desks at the ends of the hall would be crowded together.
const most_scale: F32 = 1.35

// `scale` widens or heightens the rings. `pixel` is the width of one of the picture's pixels, in
// the hall's units.
pub data Layout { scale: Vec2, view: Camera2d, pixel: F32 }

// A place on the rings, before they're scaled. Unlike a point, it names the same spot on the
// floor after the window has changed shape.
pub data Polar { angle: F32, ring: F32 }

// Fits the hall to a picture that has this many pixels.
pub fn Layout.new(width: F32, height: F32) -> Layout {
  scale = vec2(clamp(width / height, 1, most_scale), clamp(height / width, 1, most_scale))
  pixel = 2 * edge_ring * max(scale.x / width, scale.y / height)
  size = vec2(width, height) * pixel
  Layout { scale, view: Camera2d { top_left: size * -0.5, size }, pixel }
}

// The departments go clockwise from just past the top.
pub fn angle_of(kind: Kind) -> F32 { (F32(kind) - 1.5) * sector }

// The shorter turn from one angle to another.
pub fn turn_between(from: F32, to: F32) -> F32 { modulo(to - from + F32(pi), F32(tau)) - F32(pi) }

pub fn Layout.at(self, angle: F32, ring: F32) -> Vec2 { direction(angle) * ring * @scale }

pub fn Layout.point(self, place: Polar) -> Vec2 { @at(place.angle, place.ring) }

pub fn Layout.polar(self, point: Vec2) -> Polar {
  round = point / @scale
  Polar { angle: round.y.atan2(round.x), ring: round.length() }
}

// A point as a share of the picture's width and height, and the reverse.
pub fn Layout.to_uv(self, point: Vec2) -> Vec2 { (point - @view.top_left) / @view.size }

pub fn Layout.from_uv(self, uv: Vec2) -> Vec2 { @view.top_left + uv * @view.size }

pub fn Layout.gate(self, kind: Kind) -> Vec2 { @at(angle_of(kind), gate_ring) }

pub fn Layout.door(self, kind: Kind) -> Vec2 { @at(angle_of(kind), wall_ring) }

// The direction from a gate to its door.
pub fn Layout.outward(self, kind: Kind) -> Vec2 { @gate(kind).normalize_or_zero() }

pub fn angle_of_clerk(clerk: Clerk) -> F32 {
  angle_of(desk_of(clerk)) + (F32(seat_of(clerk)) - 2) * seat_angle
}
