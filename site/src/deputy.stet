// A deputy who manages the hall while nobody else does. They use a hand just as a person would, so
// watching them shows how to play.
import shading { smoothstep }
import ./hand { Hand, Spot }
import ./layout { Polar, angle_of, counter_ring, gate_ring }
import ./paths { Sweep }
import ./rules/advice
import ./world { World }

// These are in rounds.
const reach_time: F32 = 0.6
const drag_time: F32 = 1
const click_time: F32 = 0.4
const rest_time: F32 = 3

// A backlog that's smaller than this isn't worth a link.
const worrying_backlog = 8

// The hand comes over to `from`, presses, and lets go at `to` after `hold`.
data Gesture { from: Polar, to: Polar, hold: F32 }

// `time` counts from the start of the first gesture, or of the rest if there are none.
pub type Deputy {
  pub readonly hand: Hand = Hand(),
  gestures: List<Gesture> = [],
  start: Polar = Polar { angle: 0, ring: 0 },
  time: F32 = 0,
}

pub fn Deputy.new() -> Deputy { Deputy {} }

pub fn Deputy.step(edit self, rounds: F32, edit world: World) {
  @time += rounds
  if @gestures.first() is some(gesture) {
    @perform(gesture, edit world)
  } else if @time > rest_time {
    self = Deputy { gestures: think(world) }
  }
}

fn think(world: World) -> List<Gesture> {
  (layout, round) = (world.layout, world.round)
  if round.demand.sum() - round.calls.size < worrying_backlog { return [] }
  suggestion = advice.suggest(world.hall.office, round.demand) else return []
  var gestures = List<Gesture>()
  if suggestion.cut is some(link) {
    // Links that go opposite ways cross in the middle, so this is a little before it.
    spot = layout.polar(Sweep.of(link).at(0.38, layout))
    gestures.push(Gesture { from: spot, to: spot, hold: click_time })
  }

  gate = Polar { angle: angle_of(suggestion.draw.kind), ring: gate_ring }
  desk = Polar { angle: angle_of(suggestion.draw.desk), ring: counter_ring + 5 }
  gestures.push(Gesture { from: gate, to: desk, hold: drag_time })
  gestures
}

fn Deputy.perform(edit self, gesture: Gesture, edit world: World) {
  layout = world.layout
  (from, to) = (layout.point(gesture.from), layout.point(gesture.to))
  if @time < reach_time {
    reached = layout.point(@start).mix(from, smoothstep(0, reach_time, @time))
    @hand.move_to(Spot.on_floor(reached, layout), edit world)
    return
  }

  if @hand.grip is none { @hand.press(Spot.on_floor(from, layout), edit world) }
  dragged = from.mix(to, smoothstep(0, gesture.hold * 0.7, @time - reach_time))
  @hand.move_to(Spot.on_floor(dragged, layout), edit world)
  if @time < reach_time + gesture.hold { return }

  // If the hall has changed meanwhile and refuses, the deputy just thinks again later.
  if @hand.release(world) is some(order) {
    world.obey(order) catch _ {}
  }

  (@start, @time) = (gesture.to, 0)
  _ = @gestures.remove(0)
  if @gestures.is_empty() { @hand = Hand() }
}
