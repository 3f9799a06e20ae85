// Small lights: the sparks that run along chains, and the motes that served callers turn into.
import shading { Quad, Rgb, Rgba, Vec2, direction, smoothstep, white }
import ../crowd { Crowd, desk_time, fade_time, walk_time }
import ../departments
import ../layout { Layout, angle_of_clerk, tally_ring, visitor_ring }
import ../sparks { Spark, afterglow }
import ./paint { falloff, light, spare_time, to_segment }

// A streak of light, `width` thick. With a `radius`, it's hollow, as a ripple is.
pub data Glow { from: Vec2, to: Vec2, width: F32, color: Rgb, radius: F32 = 0 }

pub fn dot(at: Vec2, width: F32, color: Rgb) -> Glow { Glow { from: at, to: at, width, color } }

pub fn ring(at: Vec2, radius: F32, width: F32, color: Rgb) -> Glow {
  Glow { from: at, to: at, width, color, radius }
}

pub fn Glow.quad(self) -> Quad {
  Quad.square(@from.mix(@to, 0.5), (@to - @from).length() / 2 + @radius + @width * 2.6)
}

pub fn Glow.color_at(self, point: Vec2) -> Rgba {
  light(@color * max(falloff(to_segment(point, @from, @to) - @radius, @width) - 0.002, 0))
}

const tail_pieces = 12

pub fn add_spark(edit glows: List<Glow>, spark: Spark, layout: Layout) {
  if spark.at(0, layout) is some(head) {
    glows.push(dot(head, 3.4, spare_time * 0.22))
    glows.push(dot(head, 1, white * 2))
  }

  for piece in 0..tail_pieces {
    from = spark.at(F32(piece) * 0.055, layout) else continue
    to = spark.at(F32(piece + 1) * 0.055, layout) else continue
    strength = 1 - F32(piece) / F32(tail_pieces)
    glows.push(Glow {
      from,
      to,
      width: 0.2 + strength * 0.45,
      color: spare_time * (strength * strength * 0.7),
    })
  }

  spread = spark.since_arrival() / afterglow
  if spread > 0 and spark.legs.last() is some(leg) {
    glows.push(
      ring(
        layout.gate(leg.kind),
        2.6 + spread.sqrt() * 7,
        0.4,
        spare_time * ((1 - spread).powi(3) * 0.7),
      )
    )
  }
}

// Each caller who has been served drifts to the tally in the middle of the hall.
pub fn add_motes(edit glows: List<Glow>, crowd: Crowd, layout: Layout) {
  for visitor in crowd.visitors {
    progress = (visitor.time - walk_time - desk_time) / fade_time
    if progress < 0 { continue }
    angle = angle_of_clerk(visitor.clerk)
    color = departments.color(visitor.figure.kind) * smoothstep(1, 0.85, progress)
    at = mote_at(angle, progress, layout)
    glows.push(Glow {
      from: at,
      to: mote_at(angle, max(progress - 0.07, 0), layout),
      width: 0.5,
      color,
    })

    glows.push(dot(at, 2, color * 0.1))
  }
}

fn mote_at(angle: F32, progress: F32, layout: Layout) -> Vec2 {
  landing = direction(angle + progress * progress * 1.3) * tally_ring
  layout.at(angle + progress * progress * 1.3, visitor_ring)
    .mix(landing, 1 - (1 - progress).powi(2))
}
