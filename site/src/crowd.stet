// The callers as they're seen. The hall decides who goes where, and these figures act it out.
import shading { Vec2, smoothstep }
import ./layout { Layout, angle_of, wall_ring }
import ./paths
import ./rules/hall { Call }
import ./rules/office { Clerk, Kind, clerk_count, kind_count }

// These are all in rounds.
pub const walk_time: F32 = 1.4
pub const desk_time: F32 = 0.75
pub const fade_time: F32 = 0.9
pub const sulk_time: F32 = 1.5

const top_speed: F32 = 52

// `number` is a caller's ticket, and picks their looks. `stride` is how far they've walked.
pub data Figure { kind: Kind, number: Int, at: Vec2, stride: F32 = 0, age: F32 = 0 }

// A caller who has been called keeps their place for `delay`, so that they leave one at a time.
pub data Summons { clerk: Clerk, delay: F32 }

pub data Queuer { figure: Figure, place: F32, is_inside: Bool = false, summons: Summons? = none }

// A visitor walks to a clerk, is served, and fades. `time` counts from when they set out, from
// `offset` away from the gate.
pub data Visitor { figure: Figure, clerk: Clerk, offset: Vec2, time: F32 = 0 }

pub type Crowd {
  pub readonly queues: List<List<Queuer>> = List.filled(kind_count, []),
  pub readonly visitors: List<Visitor> = [],
  pub readonly turned_away: List<Figure> = [],
}

pub fn Crowd.new() -> Crowd { Crowd {} }

fn at_the_door(kind: Kind, number: Int, layout: Layout) -> Figure {
  aside = (shading.random(number * kind_count + kind) - 0.5) * 0.1
  Figure { kind, number, at: layout.at(angle_of(kind) + aside, wall_ring + 8) }
}

pub fn Crowd.admit(edit self, kind: Kind, ticket: Int, layout: Layout) {
  @queues[kind].push(Queuer {
    figure: at_the_door(kind, ticket, layout),
    place: F32(@queues[kind].size),
  })
}

pub fn Crowd.turn_away(edit self, kind: Kind, number: Int, layout: Layout) {
  @turned_away.push(at_the_door(kind, number, layout))
}

// Calls come in the clerks' order, so spreading them over the round keeps each queue's order, and
// gives each clerk a whole round between visitors.
pub fn Crowd.summon(edit self, call: Call) {
  edit queue = @queues[call.kind]
  at = queue.find_where(queuer => queuer.figure.number == call.caller.ticket)
    else panic("a caller was called who isn't in the queue")
  queue[at].summons = Summons { clerk: call.clerk, delay: F32(call.clerk) / F32(clerk_count) }
}

// Keeps everyone in their place on the floor when the hall changes shape.
pub fn Crowd.rescale(edit self, ratio: Vec2) {
  for edit queue in @queues {
    for edit queuer in queue { queuer.figure.at *= ratio }
  }

  for edit visitor in @visitors { visitor.figure.at *= ratio }
  for edit figure in @turned_away { figure.at *= ratio }
}

// Everyone who has been called and isn't yet finished with, even if they haven't left the queue.
pub fn Crowd.expected(self) -> List<(Kind, Clerk)> {
  var found = @visitors
    .filter(visitor => visitor.time < walk_time + desk_time)
    .map(visitor => (visitor.figure.kind, visitor.clerk))
  for kind, queue in @queues {
    for queuer in queue {
      if queuer.summons is some(summons) { found.push((kind, summons.clerk)) }
    }
  }

  found
}

pub fn Crowd.step(edit self, rounds: F32, layout: Layout) {
  for edit queue in @queues {
    for place, edit queuer in queue { queuer.step(place, rounds, layout) }
    while queue.first()?.summons is some(summons) and summons.delay <= 0 {
      figure = queue.remove(0).figure
      @visitors.push(Visitor {
        figure,
        clerk: summons.clerk,
        offset: figure.at - layout.gate(figure.kind),
      })
    }
  }

  for edit visitor in @visitors { visitor.step(rounds, layout) }
  @visitors.retain(visitor => visitor.time < walk_time + desk_time + fade_time)
  for edit figure in @turned_away { figure.sulk(rounds, layout) }
  @turned_away.retain(figure => figure.age < sulk_time)
}

fn Queuer.step(edit self, place: Int, rounds: F32, layout: Layout) {
  if edit @summons is some(summons) { summons.delay -= rounds }
  @place += (F32(place) - @place) * min(rounds * 7, 1)
  @is_inside = @is_inside or layout.polar(@figure.at).ring < wall_ring - 1
  goal = if @is_inside {
    paths.in_queue(layout, @figure.kind, @place)
  } else {
    layout.gate(@figure.kind)
  }

  @figure.walk_toward(goal, rounds)
}

fn Visitor.step(edit self, rounds: F32, layout: Layout) {
  @time += rounds
  progress = min(@time / walk_time, 1)
  on_path = paths.to_clerk(layout, @figure.kind, @clerk, progress)
  @figure.move_to(on_path + @offset * smoothstep(0.22, 0, progress), rounds)
}

// They come up to the door, find no room, and go off along the wall.
fn Figure.sulk(edit self, rounds: F32, layout: Layout) {
  way: F32 = if @number % 2 == 0 { 1 } else { -1 }
  leaving = max(@age - 0.45, 0)
  @walk_toward(
    layout.at(angle_of(@kind) + way * (0.02 + leaving * 0.3), wall_ring + 3 + leaving * 5),
    rounds,
  )
}

fn Figure.walk_toward(edit self, goal: Vec2, rounds: F32) {
  gap = goal - @at
  reach = min(gap.length() * min(rounds * 14, 1), top_speed * rounds)
  @move_to(@at + gap.normalize_or_zero() * reach, rounds)
}

fn Figure.move_to(edit self, at: Vec2, rounds: F32) {
  // Past a run, legs would only be a blur.
  @stride += min((at - @at).length(), rounds * 24)
  @at = at
  @age += rounds
}
