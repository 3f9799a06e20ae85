// Which queues and desks each halo holds. Whatever is in one layer runs together into one outline,
// so each group has a layer to itself, and there are enough for every queue to be short alone.
import shading { Vec4, vec4 }
import ./rules/hall { Hall }
import ./rules/office { Kind, kind_count }
import ./rules/shortages { Shortage }

const layer_count = kind_count
pub type Layer = Int where 0 <= it < layer_count

// The layers that hold one department's queue, its desk, and the gap before the next queue.
pub data Goal { queue: Layer? = none, desk: Layer? = none, gap: Layer? = none }

// A texture has four channels, so the layers are drawn on sheets of four.
const layers_per_sheet = 4
const sheet_count = layer_count / layers_per_sheet
const nowhere = vec4(0, 0, 0, 0)

// How far each part of a department is into each of a sheet's layers.
pub data Hold { queue: Vec4 = nowhere, desk: Vec4 = nowhere, gap: Vec4 = nowhere }
Hold is vector

pub type Sheet = [Hold; kind_count]

// `sheets` ease toward `goals`. A queue remembers its last layer, so that its halo stays put.
pub type Halos {
  pub readonly sheets: [Sheet; sheet_count] = [[Hold {}; kind_count]; sheet_count],
  pub readonly goals: [Goal; kind_count] = [Goal {}; kind_count],
  layers: [Layer; kind_count] = [0, 1, 2, 3, 4, 5, 6, 7],
}

pub fn Halos.new() -> Halos { Halos {} }

pub fn members(shortage: Shortage) -> List<Kind> {
  var kinds = List<Kind>()
  for kind, is_member in shortage.kinds {
    if is_member { kinds.push(kind) }
  }

  kinds
}

fn longest_queue(shortage: Shortage, hall: Hall) -> Kind {
  members(shortage).max_by(kind => hall.lines[kind].waiting.size) else panic("an empty shortage")
}

pub fn Halos.enclose(edit self, found: [Shortage], hall: Hall) {
  @goals = [Goal {}; kind_count]
  var is_taken = [false; layer_count]
  for shortage in found.sorted_by(shortage => shortage.clerks - shortage.callers) {
    usual = @layers[longest_queue(shortage, hall)]
    layer = if is_taken[usual] { free_layer(is_taken) } else { usual }
    is_taken[layer] = true
    @enclose_one(shortage, layer, hall)
  }
}

fn free_layer(is_taken: [Bool; layer_count]) -> Layer {
  is_taken.find(false) else panic("there are more groups than queues")
}

fn Halos.enclose_one(edit self, shortage: Shortage, layer: Layer, hall: Hall) {
  for kind in members(shortage) {
    @layers[kind] = layer
    @goals[kind].queue = layer
    if shortage.kinds[(kind + 1) % kind_count] { @goals[kind].gap = layer }
  }

  // Clerks are numbered round the desks, so the first of each has its desk's number.
  for desk in 0..kind_count {
    if shortages.can_serve_any(hall.office, desk, shortage.kinds) { @goals[desk].desk = layer }
  }
}

pub fn Halos.step(edit self, rounds: F32) {
  for sheet, edit holds in @sheets {
    for kind, edit hold in holds {
      hold += (@goals[kind].on(sheet) - hold) * min(rounds * 4.5, 1)
    }
  }
}

fn Goal.on(self, sheet: Int) -> Hold {
  Hold { queue: inside(@queue, sheet), desk: inside(@desk, sheet), gap: inside(@gap, sheet) }
}

// 1.0 in the layer's channel, if it's on this sheet.
fn inside(layer: Layer?, sheet: Int) -> Vec4 {
  at = (layer else return nowhere) - sheet * layers_per_sheet
  vec4(F32(Int(at == 0)), F32(Int(at == 1)), F32(Int(at == 2)), F32(Int(at == 3)))
}
