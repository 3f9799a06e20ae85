// The lights that show what a hand is over, and the link that it's drawing.
import shading { Rgb, Vec2, fract, white }
import ../departments
import ../hand { Hand }
import ../layout { Layout, angle_of, link_end_ring, street_ring }
import ../paths { Sweep }
import ../rules/office { Desk, Link }
import ../world { World }
import ./glows { Glow, dot, ring }

pub fn add(edit lights: List<Glow>, hand: Hand, world: World) {
  (layout, at) = (world.layout, hand.at(world.layout) else return)
  held_at = hand.grip.map(_ => at)
  match hand.target(world) {
    :nothing => {}
    :surge(index) =>
      lights.push(marker(layout.at(world.street.surges[index].angle, street_ring), 7.5))
    :link(link) => add_beads(edit lights, link, white, world)
    :queue(kind) => add_thread(edit lights, layout.gate(kind), held_at, departments.color(kind))
    :desk(desk) => add_thread(edit lights, socket(desk, layout), held_at, departments.color(desk))
  }

  if hand.prospect(world) is some(link) {
    add_beads(edit lights, link, departments.color(link.kind) * 1.5, world)
    lights.push(marker(layout.gate(link.kind), 4.2))
    lights.push(marker(socket(link.desk, layout), 4.2))
  }

  if hand.grip is not none { lights.push(dot(at, 2.5, white * 0.3)) }
}

fn socket(desk: Desk, layout: Layout) -> Vec2 { layout.at(angle_of(desk), link_end_ring) }

fn marker(at: Vec2, radius: F32) -> Glow { ring(at, radius, 0.3, white * 0.6) }

// A thread runs from where a link would start to the hand that holds its other end.
fn add_thread(edit lights: List<Glow>, from: Vec2, held_at: Vec2?, color: Rgb) {
  lights.push(marker(from, 4.2))
  if held_at is some(to) {
    lights.push(Glow { from, to, width: 0.3, color: color * 0.45 })
  }
}

fn add_beads(edit lights: List<Glow>, link: Link, color: Rgb, world: World) {
  sweep = Sweep.of(link)
  count = 8 + (sweep.turn.abs() * 14).to_int_clamped(0, 60)
  for bead in 0..count {
    lights.push(
      dot(sweep.at((F32(bead) + fract(world.clock() * 4)) / F32(count), world.layout), 0.75, color)
    )
  }
}
