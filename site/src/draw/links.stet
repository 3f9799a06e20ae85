// The links, as ribbons of light that swell with their traffic.
import gpu
import graphics { Mesh }
import shading { Rgb, Rgba, Vec2, Vertex, fract, gray, saturate, smoothstep, vec2 }
import ../activity { Activity }
import ../departments
import ../layout { Layout }
import ../paths { Sweep }
import ./paint { cover, falloff, light, over, stroke }

const pieces = 56
const half_width: F32 = 6

pub data Ribbon { sweep: Sweep, color: Rgb, drawn: F32, traffic: F32, is_second_skill: Bool }

// A link that's been cut turns gray at once, though it stays for the callers who are on it.
pub fn ribbons(activity: Activity) -> List<Ribbon> {
  activity.lanes.filter(lane => lane.strand.drawn > 0).map(lane => Ribbon {
    sweep: Sweep.of(lane.strand.link),
    color: if lane.is_cut { gray(0.2) } else { departments.color(lane.strand.link.kind) },
    drawn: lane.strand.drawn,
    traffic: lane.traffic,
    is_second_skill: lane.strand.link.kind != lane.strand.link.desk,
  })
}

// A straight strip for each ribbon to bend. Its x runs along from 0.0 to 1.0, and its y is -1.0 on
// one edge and 1.0 on the other.
pub fn strip() -> Mesh<Vec2> {
  corners =
    List.filled_by(2 * pieces + 2, at => vec2(F32(at / 2) / F32(pieces), F32(at % 2 * 2 - 1)))
  indices = List.filled_by(6 * pieces, at => u32(at / 3 + at % 3))
  Mesh { vertices: gpu.Buffer.of(corners), indices: gpu.Buffer.of(indices) }
}

pub fn Ribbon.vertex(self, corner: Vec2, layout: Layout) -> Vertex {
  along = corner.x * @drawn
  heading = @sweep.at(along + 0.02, layout) - @sweep.at(along - 0.02, layout)
  aside = corner.y * half_width
  point = @sweep.at(along, layout) + heading.normalize_or_zero().perpendicular() * aside
  Vertex { clip_position: layout.view.project(point), uv: vec2(along, aside) }
}

// `place` is how far along the link a pixel is, and how far aside.
pub fn Ribbon.color_at(self, place: Vec2, clock: F32, pixel: F32) -> Rgba {
  (along, aside) = (place.x, place.y.abs())
  load = saturate(@traffic / 5)
  width = 0.55 + load * 1.5
  strength: F32 = if @is_second_skill { 1 } else { 0.42 }

  // Arrowheads slide toward the desk while the link is in use.
  arrows =
    smoothstep(0.45, 0.95, fract(along * (5 + @sweep.turn.abs() * 9) + aside * 0.16 - clock * 3))
  bed = @color * (0.06 + load * (0.04 + arrows * 0.17)) * strength
  glow = light(@color * (falloff(aside, 2.9) * (0.015 + load * 0.08) * strength))
  paved = over(glow, bed, cover(aside - width, pixel) * 0.9)
  edged = over(paved, @color * ((0.45 + load * 0.5) * strength), stroke(aside - width, 0.26, pixel))
  edged * smoothstep(0, 0.07, along) * smoothstep(@drawn, @drawn - 0.03, along)
}
