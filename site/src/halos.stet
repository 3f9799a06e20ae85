// Which queues and desks each halo holds. There are four layers of halo, so that two groups which
// touch can still have an outline each, and a Vec4 says how far into each layer something is.
import shading { Vec4, vec4 }
import ./rules/hall { Hall }
import ./rules/office { Kind, kind_count }
import ./rules/shortages { Shortage }

const layer_count = 4
const nowhere = vec4(0, 0, 0, 0)

// What belongs to one department: its queue, its desk, and the gap between it and the next queue.
pub data Hold { queue: Vec4 = nowhere, desk: Vec4 = nowhere, gap: Vec4 = nowhere }
Hold is vector

// `shown` eases toward `goals`. A queue remembers its last layer, so that its halo stays put.
pub type Halos {
  pub readonly shown: [Hold; kind_count] = [Hold {}; kind_count],
  goals: [Hold; kind_count] = [Hold {}; kind_count],
  layers: [Int; kind_count] = [0, 1, 2, 3, 0, 1, 2, 3],
}

pub fn Halos.new() -> Halos { Halos {} }

pub fn members(shortage: Shortage) -> List<Kind> {
  var kinds = List<Kind>()
  for kind, is_member in shortage.kinds {
    if is_member { kinds.push(kind) }
  }

  kinds
}

fn longest_queue(shortage: Shortage, hall: Hall) -> Kind {
  members(shortage).max_by(kind => hall.lines[kind].waiting.size) else panic("an empty shortage")
}

pub fn Halos.enclose(edit self, found: [Shortage], hall: Hall) {
  @goals = [Hold {}; kind_count]
  var is_taken = [false; layer_count]
  for shortage in found.sorted_by(shortage => shortage.clerks - shortage.callers) {
    usual = @layers[longest_queue(shortage, hall)]
    layer = if is_taken[usual] { is_taken.find(false) else usual } else { usual }
    is_taken[layer] = true
    @enclose_one(shortage, layer, hall)
  }
}

fn Halos.enclose_one(edit self, shortage: Shortage, layer: Int, hall: Hall) {
  inside =
    vec4(F32(Int(layer == 0)), F32(Int(layer == 1)), F32(Int(layer == 2)), F32(Int(layer == 3)))
  for kind in members(shortage) {
    @layers[kind] = layer
    @goals[kind].queue = inside
    if shortage.kinds[(kind + 1) % kind_count] { @goals[kind].gap = inside }
  }

  // Clerks are numbered round the desks, so the first of each has its desk's number.
  for desk in 0..kind_count {
    if shortages.can_serve_any(hall.office, desk, shortage.kinds) { @goals[desk].desk = inside }
  }
}

pub fn Halos.step(edit self, rounds: F32) {
  for kind, edit hold in @shown { hold += (@goals[kind] - hold) * min(rounds * 4.5, 1) }
}
