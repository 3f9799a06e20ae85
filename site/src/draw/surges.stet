// The surges in the street, as suns that feed the nearest doors, and the lull as a moon.
import shading { Rgb, Rgba, Vec2, black, direction, fract, random, rgb, smoothstep, vec2 }
import ../departments
import ../layout { Layout, angle_of, street_ring, turn_between, wall_ring }
import ../rules/office { Kind, kind_count }
import ../street { Surge }
import ./glows { Glow }
import ./paint { cover, falloff, light, over, stroke }

const sunlight = rgb(1, 0.62, 0.2)
const moonlight = rgb(0.45, 0.6, 1)
const night = rgb(0.008, 0.012, 0.035)

// `tint` is the color of the callers that it's bringing.
pub data Orb { at: Vec2, tint: Rgb, is_lull: Bool }

pub fn Orb.of(surge: Surge, layout: Layout) -> Orb {
  var tint = black
  for kind in 0..kind_count { tint += departments.color(kind) * surge.share(kind) }
  Orb { at: layout.at(surge.angle, street_ring), tint, is_lull: surge.strength < 0 }
}

pub fn Orb.color_at(self, point: Vec2, clock: F32, pixel: F32) -> Rgba {
  if @is_lull { moon(point - @at, clock, pixel) } else { sun(point - @at, @tint, clock, pixel) }
}

fn sun(local: Vec2, tint: Rgb, clock: F32, pixel: F32) -> Rgba {
  (radius, angle) = (local.length(), local.y.atan2(local.x + 0.0001))
  rays = max(
    ((angle * 5 + clock).sin() * radius / 5).abs() - 0.32,
    (radius - 4.9 - (clock * 4).sin() * 0.15).abs() - 0.85,
  )
  aura = light(tint * (falloff(radius, 11) * 0.16) + sunlight * (falloff(radius, 4.5) * 0.5))
  disc = sunlight.mix(rgb(1, 0.95, 0.75), smoothstep(3.2, 0.5, radius))
  over(aura, disc, cover(min(radius - 3.1, rays), pixel))
}

fn moon(local: Vec2, clock: F32, pixel: F32) -> Rgba {
  radius = local.length()
  crescent = max(radius - 3.6, 3.1 - (local - vec2(1.7, -1.1)).length())

  // Slow ripples close in on it, as the crowd dies down.
  closing = fract(clock * 0.35)
  ripple =
    stroke(radius - 5 - (1 - closing) * 7, 0.25, pixel) * closing * smoothstep(1, 0.8, closing)
  aura = over(
    light(moonlight * (falloff(radius, 8) * 0.1 + ripple * 0.3)),
    night,
    cover(radius - 5, pixel) * 0.8,
  )
  over(
    over(aura, moonlight * 0.5, stroke(radius - 5, 0.25, pixel)),
    moonlight * 1.4,
    cover(crescent, pixel),
  )
}

const specks = 46

// Specks whirl out of a surge and into each door that it's feeding, more of them the nearer it is.
pub fn add_swarm(edit lights: List<Glow>, surge: Surge, layout: Layout, clock: F32) {
  if surge.strength < 0 { return }
  for kind in 0..kind_count {
    for speck in 0..(surge.share(kind) * F32(specks)).to_int_clamped(0, specks) {
      life = fract(clock * (0.3 + random(speck) * 0.25) + random(speck + 100))
      lights.push(Glow {
        from: speck_at(surge, kind, speck, life, layout),
        to: speck_at(surge, kind, speck, max(life - 0.02, 0), layout),
        width: 0.36,
        color: departments.color(kind) * (smoothstep(0, 0.2, life) * smoothstep(1, 0.85, life)),
      })
    }
  }
}

fn speck_at(surge: Surge, kind: Kind, speck: Int, life: F32, layout: Layout) -> Vec2 {
  settled = smoothstep(0.3, 1, life)
  turn = turn_between(surge.angle, angle_of(kind)) * settled
  whirl = direction(random(speck + 200) * 6.3 + life * 5)
    * ((6 + random(speck + 300) * 7) * (1 - settled * 0.9))
  layout.at(surge.angle + turn, street_ring + (wall_ring - street_ring) * settled.powi(3)) + whirl
}
