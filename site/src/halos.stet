// Which queues and desks each halo holds. Whatever is in one layer runs together into one outline,
// so each group has a layer to itself, and there are enough for every queue to be short alone.
import shading { Vec4, vec4 }
import ./rules/duties { KindSet }
import ./rules/hall { Hall }
import ./rules/office { Kind, Office, kind_count }
import ./rules/shortages { Shortage }
import ./strands { Strand }

part lemmas/halos

const layer_count = kind_count
pub type Layer = Int where 0 <= it < layer_count

// The layers that hold one department's queue, its desk, and the gap before the next queue.
pub data Goal { queue: Layer? = none, desk: Layer? = none, gap: Layer? = none }

// A texture has four channels, so the layers are drawn on sheets of four.
const layers_per_sheet = 4
const sheet_count = layer_count / layers_per_sheet
const nowhere = vec4(0, 0, 0, 0)

// How far each part of a department is into each of a sheet's layers.
pub data Hold { queue: Vec4 = nowhere, desk: Vec4 = nowhere, gap: Vec4 = nowhere }
Hold is vector

pub type Sheet = [Hold; kind_count]

// `sheets` ease toward `goals`. A tie joins a queue to a desk, if they're in one halo. Unlike the
// lanes on the floor, the ties follow the skills of `office`, which is the one that the latest
// round had. A queue remembers its last layer, so that its halo stays put.
pub type Halos {
  pub readonly sheets: [Sheet; sheet_count] = [[Hold {}; kind_count]; sheet_count],
  pub readonly goals: [Goal; kind_count] = [Goal {}; kind_count],
  pub readonly ties: List<Strand> = strands.undrawn,
  pub readonly office: Office = Office(0),
  layers: [Layer; kind_count] = [0, 1, 2, 3, 0, 1, 2, 3],
}

pub fn Halos.new() -> Halos { Halos {} }

pub fn members(shortage: Shortage) -> List<Kind> {
  var kinds = List<Kind>()
  for kind, is_member in shortage.kinds {
    if is_member { kinds.push(kind) }
  }

  kinds
}

fn longest_queue(shortage: Shortage, hall: Hall) -> Kind {
  members(shortage).max_by(kind => hall.lines[kind].waiting.size) else panic("an empty shortage")
}

// Each group has a layer to itself, and every other layer is empty.
pub spec fn has_a_halo_each(found: [Shortage], goals: [Goal; kind_count], office: Office) -> Bool {
  (every shortage in found {
    any layer in 0..layer_count { holds_just(layer, shortage.kinds, goals, office) }
  })
    and every layer in 0..layer_count {
      is_empty(layer, goals)
        or any shortage in found { holds_just(layer, shortage.kinds, goals, office) }
    }
}

// The layer has these queues, the gaps between them and the desks that could serve them.
pub spec fn holds_just(
  layer: Layer,
  kinds: KindSet,
  goals: [Goal; kind_count],
  office: Office,
) -> Bool {
  every kind in 0..kind_count {
    (goals[kind].queue == layer) == kinds[kind]
      and (goals[kind].gap == layer) == (kinds[kind] and kinds[(kind + 1) % kind_count])
      and (goals[kind].desk == layer) == shortages.desk_can_serve_any(office, kind, kinds)
  }
}

pub spec fn is_empty(layer: Layer, goals: [Goal; kind_count]) -> Bool {
  every goal in goals {
    goal.queue != layer and goal.gap != layer and goal.desk != layer
  }
}

pub fn Halos.enclose(edit self, found: [Shortage], hall: Hall) {
  proved require shortages.are_apart(found, hall.office) and found.size <= layer_count
  proved require every shortage in found { shortage.kinds.has(true) }
  claim has_a_halo_each(found, @goals, hall.office) and @office == hall.office

  @office = hall.office

  // A new halo tries the first sheet, so that the second seldom has to be drawn.
  for kind, goal in @goals {
    if goal.queue is none { @layers[kind] %= layers_per_sheet }
  }

  // The halos that are already showing choose first, and of those, the shortest of clerks.
  in_turn = found.sorted_by(
    shortage => (
      @goals[longest_queue(shortage, hall)].queue is none,
      shortage.clerks - shortage.callers,
    )
  )
  @goals = [Goal {}; kind_count]
  var is_taken = [false; layer_count]
  for at, shortage in in_turn {
    invariant has_a_halo_each(in_turn[..at], @goals, hall.office)
    invariant every layer in 0..layer_count { is_taken[layer] or is_empty(layer, @goals) }
    invariant is_taken.count(taken => taken) == at

    usual = @layers[longest_queue(shortage, hall)]
    layer = if is_taken[usual] { free_layer(is_taken) } else { usual }
    is_taken[layer] = true
    spec before = @goals
    @enclose_one(shortage.kinds, layer, hall.office)
    proof adds_a_halo(in_turn[..at], shortage, layer, before, @goals, hall.office)
  }
}

fn free_layer(is_taken: [Bool; layer_count]) -> Layer {
  proved require is_taken.has(false)

  is_taken.find(false) else never
}

fn Halos.enclose_one(edit self, kinds: KindSet, layer: Layer, office: Office) {
  claim every kind in 0..kind_count {
    @goals[kind] == (old @goals)[kind].joining(layer, kind, kinds, office)
  }

  for kind in 0..kind_count {
    if kinds[kind] { @layers[kind] = layer }
    @goals[kind] = @goals[kind].joining(layer, kind, kinds, office)
  }
}

// Puts in the layer whatever parts of this kind's department the group holds.
fn Goal.joining(self, layer: Layer, kind: Kind, kinds: KindSet, office: Office) -> Goal {
  var goal = self
  if kinds[kind] { goal.queue = layer }
  if kinds[kind] and kinds[(kind + 1) % kind_count] { goal.gap = layer }
  if shortages.desk_can_serve_any(office, kind, kinds) { goal.desk = layer }
  goal
}

pub fn Halos.step(edit self, rounds: F32) {
  for sheet, edit holds in @sheets {
    for kind, edit hold in holds {
      hold += (@goals[kind].on(sheet) - hold) * min(rounds * 4.5, 1)
    }
  }

  for edit tie in @ties { tie.step(rounds, is_wanted: @office.has_skill(tie.link)) }
}

fn Goal.on(self, sheet: Int) -> Hold {
  Hold { queue: inside(@queue, sheet), desk: inside(@desk, sheet), gap: inside(@gap, sheet) }
}

// 1.0 in the layer's channel, if it's on this sheet.
fn inside(layer: Layer?, sheet: Int) -> Vec4 {
  at = (layer else return nowhere) - sheet * layers_per_sheet
  vec4(F32(Int(at == 0)), F32(Int(at == 1)), F32(Int(at == 2)), F32(Int(at == 3)))
}
