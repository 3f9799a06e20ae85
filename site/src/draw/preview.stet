// What using a plan would change. A new link is a line of dashes, and has none of a real one's
// paving. A link that would be cut is still real, so it's only crossed out.
import shading { Vec2, white }
import ../departments
import ../layout { Layout }
import ../paths { Sweep }
import ../plans { Changes }
import ../rules/office { Link }
import ./glows { Glow }

pub fn add(edit lights: List<Glow>, changes: Changes, layout: Layout) {
  for link in changes.new {
    color = departments.color(link.kind).mix(white, 0.12) * 1.3
    for (at, heading) in marks_along(link, 4.6, layout) {
      lights.push(Glow { from: at - heading, to: at + heading, width: 0.55, color })
    }
  }

  for link in changes.cut {
    for (at, heading) in marks_along(link, 9, layout) {
      for arm in [heading + heading.perpendicular(), heading - heading.perpendicular()] {
        lights.push(Glow { from: at - arm * 1.4, to: at + arm * 1.4, width: 0.36, color: white })
      }
    }
  }
}

const pieces = 200

// Places that are `spacing` apart along a link, each with the way that the link runs there.
fn marks_along(link: Link, spacing: F32, layout: Layout) -> List<(Vec2, Vec2)> {
  sweep = Sweep.of(link)
  var marks = List<(Vec2, Vec2)>(), last = sweep.at(0, layout), to_go = spacing
  for piece in 1..=pieces {
    at = sweep.at(F32(piece) / F32(pieces), layout)
    to_go -= (at - last).length()
    if to_go <= 0 {
      marks.push((at, (at - last).normalize_or_zero()))
      to_go += spacing
    }

    last = at
  }

  marks
}
