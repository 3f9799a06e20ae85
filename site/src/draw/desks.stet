// The ring of counters, and the clerks behind them.
import shading { Quad, Rgb, Rgba, Vec2, black, gray, rgb, smoothstep, transparent, vec2 }
import ../activity { Activity }
import ../departments
import ../layout {
  Layout, angle_of, angle_of_clerk, clerk_ring, counter_ring, link_end_ring, seat_angle,
  turn_between,
}
import ../rules/office { Desk, clerk_at, clerks_per_desk, desk_of, kind_count }
import ./paint { cover, falloff, light, over, spare_time, stroke, to_rounded_box }
import ./people { Person }

const wood = rgb(0.03, 0.028, 0.05)
const half_length: F32 = seat_angle * 2.65 * counter_ring

pub data Counter { angle: F32, color: Rgb }

pub fn counters(activity: Activity) -> List<Counter> {
  List.filled_by(kind_count, desk => Counter {
    angle: angle_of(desk),
    color: gray(0.07).mix(departments.color(desk), staffing(activity, desk)),
  })
}

fn staffing(activity: Activity, desk: Desk) -> F32 {
  var present: F32 = 0
  for seat in 0..clerks_per_desk { present += activity.posts[clerk_at(desk, seat)].presence }
  present / F32(clerks_per_desk)
}

pub fn Counter.quad(self, layout: Layout) -> Quad {
  Quad.square(layout.at(@angle, counter_ring), 24)
}

pub fn Counter.color_at(self, point: Vec2, layout: Layout) -> Rgba {
  place = layout.polar(point)

  // x runs along the curved counter, and y from the clerks' side to the callers'.
  local = vec2(turn_between(@angle, place.angle) * counter_ring, place.ring - counter_ring)
  outline = to_rounded_box(local, vec2(half_length, 1.8), 1.3)
  top = wood.mix(@color, 0.06).mix(@color, smoothstep(0.75, 0.95, local.y))
  shadow = over(transparent, black, falloff(max(outline, 0), 1.6) * 0.5)
  over(shadow + @socket(point, layout), top, cover(outline, layout.pixel))
}

// Every link to a desk ends in one small ring in front of it.
fn Counter.socket(self, point: Vec2, layout: Layout) -> Rgba {
  outside = (point - layout.at(@angle, link_end_ring)).length() - 1.9
  over(
    over(transparent, wood, cover(outside, layout.pixel)),
    @color,
    stroke(outside, 0.4, layout.pixel),
  )
}

// Clerks wear white shirts and caps in their desk's color. An idle one dozes.
pub fn clerks(activity: Activity, layout: Layout, clock: F32) -> List<Person> {
  var staff = List<Person>()
  for clerk, post in activity.posts {
    if post.presence < 0.02 { continue }
    at = layout.at(angle_of_clerk(clerk), clerk_ring - (1 - post.presence) * 8)
    breath = (clock * 3 + F32(clerk)).sin() * 0.15
    staff.push(Person {
      ..Person(clerk, at, rgb(0.2, 0.22, 0.34).mix(rgb(0.72, 0.76, 0.88), post.busyness)),
      hair: departments.color(desk_of(clerk)),
      stride: (clock * 9 + F32(clerk)).sin() * post.busyness * 0.5,
      nod: (1 - post.busyness) * (1 + breath),
      opacity: post.presence,
    })
  }

  staff
}

// Each clerk has a lamp on the counter. It takes the visitor's color, or shines white when free.
pub data Lamp { at: Vec2, color: Rgb, shine: F32 }

pub fn lamps(activity: Activity, layout: Layout) -> List<Lamp> {
  var lit = List<Lamp>()
  for clerk, post in activity.posts {
    lit.push(Lamp {
      at: layout.at(angle_of_clerk(clerk), counter_ring - 0.45),
      color: spare_time.mix(departments.color(post.serving), post.busyness) * post.presence,
      shine: 1 - post.busyness,
    })
  }

  lit
}

pub fn Lamp.color_at(self, point: Vec2, pixel: F32) -> Rgba {
  distance = (point - @at).length()
  over(light(@color * (falloff(distance, 2) * @shine * 0.4)), @color, cover(distance - 0.8, pixel))
}
