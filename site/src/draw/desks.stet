// The ring of counters, one for each desk.
import shading { Quad, Rgb, Rgba, Vec2, black, rgb, smoothstep, transparent, vec2 }
import ../departments
import ../layout { Layout, angle_of, counter_ring, seat_angle, turn_between }
import ../rules/office { kind_count }
import ./paint { cover, falloff, over, to_rounded_box }

const wood = rgb(0.05, 0.045, 0.07)
const half_length: F32 = seat_angle * 2.65 * counter_ring

pub data Counter { angle: F32, color: Rgb }

pub fn counters() -> List<Counter> {
  List.filled_by(kind_count, desk => Counter {
    angle: angle_of(desk),
    color: departments.color(desk),
  })
}

pub fn Counter.quad(self, layout: Layout) -> Quad {
  Quad.square(layout.at(@angle, counter_ring), 24)
}

pub fn Counter.color_at(self, point: Vec2, layout: Layout) -> Rgba {
  place = layout.polar(point)

  // x runs along the curved counter, and y from the clerks' side to the callers'.
  local = vec2(turn_between(@angle, place.angle) * counter_ring, place.ring - counter_ring)
  outline = to_rounded_box(local, vec2(half_length, 1.7), 1.3)
  top = wood.mix(@color, 0.16).mix(@color, smoothstep(0.5, 0.7, local.y))
  shadow = over(transparent, black, falloff(max(outline, 0), 1.6) * 0.5)
  over(shadow, top, cover(outline, layout.pixel))
}
