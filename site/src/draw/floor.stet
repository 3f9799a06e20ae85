// The hall's tiled floor, its wall, and the street outside.
import math { tau }
import shading { Rgb, Vec2, fract, modulo, noise, rgb, smoothstep, vec2 }
import ../layout {
  Layout, Polar, counter_ring, gate_ring, sector, street_ring, tally_ring, wall_ring,
}
import ./paint { cover, falloff, stroke }

const slate = rgb(0.013, 0.018, 0.04)
const asphalt = rgb(0.0035, 0.0045, 0.011)
const sunset = rgb(0.2, 0.035, 0.004)
const afterglow = rgb(0.022, 0.003, 0.026)
const stone = rgb(0.06, 0.075, 0.14)
pub const brass = rgb(0.62, 0.42, 0.16)

// Half the width of a doorway, along the wall.
pub const doorway: F32 = 6.5

pub fn color_at(point: Vec2, layout: Layout, rush: F32) -> Rgb {
  place = layout.polar(point)
  ground = street(place, rush, layout.pixel)
    .mix(hall(point, place, layout.pixel), cover(place.ring - wall_ring, layout.pixel))
  past_doorway = (modulo(place.angle, sector) - sector / 2).abs() * wall_ring - doorway
  wall = max((place.ring - wall_ring).abs() - 1.1, -past_doorway)
  shadowed = ground * (1 - 0.6 * falloff(max(wall, 0), 3))
  shadowed.mix(stone, cover(wall, layout.pixel))
}

fn hall(point: Vec2, place: Polar, pixel: F32) -> Rgb {
  veins = noise(point * 0.09) * 0.6 + noise(point * 0.45) * 0.4
  lit = slate * (0.6 + veins * 0.35 + falloff(place.ring, 60) * 0.6)
  inlay = stroke(place.ring - gate_ring, 0.2, pixel) * 0.07
    + stroke(place.ring - tally_ring - 5, 0.2, pixel) * 0.12
  (lit * tiles(place)).mix(brass, inlay)
}

// The tiles lie in two crossing spirals, which lead the eye to the middle.
fn tiles(place: Polar) -> F32 {
  if place.ring < counter_ring { return 0.72 }
  around = place.angle / F32(tau) * 32
  outward = place.ring.ln() * 4.2
  weave = ((around + outward) * F32(tau) / 2).sin() * ((around - outward) * F32(tau) / 2).sin()
  0.9 + 0.2 * smoothstep(-0.03, 0.03, weave)
}

// A dotted line marks the track that the surges move along. The sun sets on it at rush hour.
fn street(place: Polar, rush: F32, pixel: F32) -> Rgb {
  outside = place.ring - wall_ring
  dusk = sunset * falloff(outside + 4, 12) + afterglow * falloff(outside, 36)
  sky = asphalt * (1 + falloff(outside, 22)) + dusk * rush
  to_dot =
    vec2((fract(place.angle / F32(tau) * 160) - 0.5) * 4.1, place.ring - street_ring).length()
  sky.mix(stone, cover(to_dot - 0.3, pixel) * 0.6)
}
