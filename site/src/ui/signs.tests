import shading { Vec2, direction, vec2 }
import test_tabs { BoundingBox, BrowserTab, css, wait }
import ../departments
import ../layout { Layout, angle_of, counter_ring, street_ring, wall_ring }
import ../looking {
  brightness, color_at, count_wearing, desk_at, distance_to, drag, drag_pixels, fitted,
  hurry_to_round, is_inside, look, open_hall, overlaps, phone_sizes, point_at_pixel, run_to_round,
  skip,
}
import ../rules/helpers { link }
import ../world { World }

with test_tabs

test "the signs count each queue, the halo's callers and clerks, and those served" {
  set_time_limit(15m)
  tab = open_hall()
  var model = World(1)
  model.advance(0.2 / world.round_seconds)
  expect tab.texts(css(".door-sign .name"))
    == ["Passports", "Parking", "Weddings", "Gardens", "Taxes", "Pets", "Housing", "Complaints"]
  expect tab.texts(css(".door-sign b")) == model.hall.demand().map(count => "{count}")

  // The last round found 26 for Pets and 3 for Housing, who share two desks.
  expect tab.texts(css(".halo-sign")) == ["29 callers, 10 clerks"]
  expect tab.texts(css(".tally b")) == ["346"]
}

test "the signs stand by what they describe, and the dial and the surges' specks are drawn" {
  set_time_limit(15m)
  tab = open_hall()
  look(tab)
  for kind, box in tab.bounding_boxes(css(".door-sign")) {
    expect distance_to(box, fitted.door(kind)) < 90
  }

  expect distance_to(tab.bounding_box(css(".halo-sign")), fitted.gate(5).mix(fitted.gate(6), 0.5))
    < 40
  expect distance_to(tab.bounding_box(css(".tally")), Vec2.zero()) < 3
  expect color_at(tab, vec2(0, -15)).r > 130 and brightness(color_at(tab, Vec2.zero())) < 45
  sun = fitted.at(angle_of(0), street_ring)
  expect count_wearing(tab, List.filled_by(40, at => sun + direction(F32(at) * 0.16) * 8), 0) >= 2
}

test "a sign counts its overdue callers, and the panel says who gives way to them" {
  set_time_limit(15m)
  tab = open_hall()
  tab.click("None")
  drag(tab, desk_at(7), desk_at(7))

  // Round 11 is the first to leave any of them waiting, so round 20 is the tenth.
  hurry_to_round(tab, 11)
  expect tab.texts(css(".halo-sign")).has("3 callers, 0 clerks")
  hurry_to_round(tab, 19)
  expect tab.count(css(".overdue")) == 0
  hurry_to_round(tab, 20)
  expect tab.texts(css(".overdue")) == ["3 overdue"]
  expect tab.texts(css(".door-sign"))[7] == "Complaints 38 3 overdue"
  expect tab.texts(css(".story")) == ["No desk had to cover for another."]

  // The sun keeps the Passports desk busy, so it has no time to spare.
  drag(tab, fitted.gate(7), desk_at(0))
  hurry_to_round(tab, 21)
  expect tab.texts(css(".story")) == ["Passports gave way to overdue callers."]
}

test "with every desk at lunch nobody is served, and each queue that waits has a halo to itself" {
  set_time_limit(15m)
  tab = open_hall()
  tab.click("Pause")
  for desk in 0..8 { drag(tab, desk_at(desk), desk_at(desk)) }
  run_to_round([tab], 11, "Play", within: 2s)
  expect tab.texts(css(".busy, .story"))
    == ["0 of 40 clerks busy", "No desk had to cover for another."]
  expect tab.texts(css(".tally b")) == ["346"]

  // Nobody has come in since the round, so the doors' counts are those that it left.
  waiting =
    tab.texts(css(".door-sign b")).filter_map(count => count.to_int()).filter(count => count > 0)
  expect waiting.size > 1
    and tab.texts(css(".halo-sign"))
      == waiting.map(count => "{count.with_noun("caller", "callers")}, 0 clerks")
}

test "all eight overdue counts can be read on a phone, whichever way up it is" {
  set_time_limit(15m)
  tab = open_hall()
  for desk in 0..8 { drag(tab, desk_at(desk), desk_at(desk)) }
  hurry_to_round(tab, 35)
  for (width, height) in phone_sizes {
    tab.resize(width, height)
    wait(200ms)
    (stage, buttons) = (tab.bounding_box(css(".stage")), tab.bounding_box(css(".pace")))
    counts = tab.bounding_boxes(css(".overdue"))
    expect counts.size == 8
    for count in counts {
      expect max(count.width, count.height) > 50 and is_inside(count, stage)
      expect not overlaps(count, buttons) and counts.count(other => overlaps(count, other)) == 1
    }
  }
}

// From here on, every point is in pixels from the corner of the stage.
fn middle_of(tab: BrowserTab, box: BoundingBox) -> Vec2 {
  stage = tab.bounding_box(css("canvas"))
  vec2(F32(box.x + box.width / 2 - stage.x), F32(box.y + box.height / 2 - stage.y))
}

fn on_ring(tab: BrowserTab, kind: Kind, ring: F32) -> Vec2 {
  stage = tab.bounding_box(css("canvas"))
  layout = Layout(F32(stage.width), F32(stage.height))
  layout.to_uv(layout.at(angle_of(kind), ring)) * vec2(F32(stage.width), F32(stage.height))
}

// A sign as the browser has laid it out. `along` and `out` are one pixel long, and `out` is toward
// the street.
data Plate { middle: Vec2, along: Vec2, out: Vec2, half_width: F32, half_height: F32 }

fn plate_of(tab: BrowserTab, kind: Kind) -> Plate {
  (box, icon, count) = (
    tab.bounding_boxes(css(".door-sign"))[kind],
    tab.bounding_boxes(css(".door-sign > svg"))[kind],
    tab.bounding_boxes(css(".door-sign b"))[kind],
  )
  middle = middle_of(tab, box)
  along = (middle_of(tab, count) - middle_of(tab, icon)).normalize_or_zero()
  aside = along.perpendicular()
  out = if aside.dot(middle - on_ring(tab, kind, 0)) > 0 { aside } else { aside * -1 }

  // The boxes are upright, so they're larger than what they hold. The height is signs.css's.
  stage = tab.bounding_box(css("canvas"))
  height = F32((min(stage.width, stage.height) * 0.015).clamp(10, 20) * 1.7 + 2)
  width = F32(box.width + box.height) / (along.x.abs() + along.y.abs()) - height
  Plate { middle, along, out, half_width: width / 2, half_height: height / 2 }
}

// Its middle, its two ends and its street edge.
fn Plate.handholds(self) -> List<Vec2> {
  end = @along * (@half_width - 2)
  [@middle, @middle - end, @middle + end, @middle + @out * (@half_height - 2)]
}

fn has_just(tab: BrowserTab, kind: Kind, desk: Kind) -> Bool {
  tab.count(css("button.token")) == 1 and tab.is_visible("Cut {words.for_link(link(kind, desk))}")
}

fn paused_with_no_links(width: Int, height: Int) -> BrowserTab {
  tab = open_hall()
  tab.click("Pause")
  tab.click("None")
  tab.resize(width, height)
  wait(200ms)
  tab
}

fn doors_with_a_sun(tab: BrowserTab) -> List<Int> {
  look(tab)
  var found = List<Int>()
  for kind in 0..kind_count {
    at = on_ring(tab, kind, street_ring)
    if tab.color_at(css("canvas"), F64(at.x), F64(at.y)).r > 240 { found.push(kind) }
  }

  found
}

test "each sign draws its queue's link, by mouse or finger, and moves no sun" {
  set_time_limit(15m)
  (width, height, by_finger) = each((1440, 900, false), (390, 750, true))
  tab = paused_with_no_links(width, height)
  for kind in 0..kind_count {
    desk = (kind + kind_count - 1) % kind_count
    for from in plate_of(tab, kind).handholds() {
      drag_pixels(tab, from, on_ring(tab, desk, counter_ring), by_finger: by_finger)
      expect has_just(tab, kind, desk)

      // A real click would scroll a phone's page down and back, which is slow in a test.
      tab.fire_event("None", "click")
    }
  }

  expect doors_with_a_sun(tab) == [0, 5]
}

test "the word Pets is the Pets queue, and the sun beside it is still a sun" {
  set_time_limit(15m)
  tab = paused_with_no_links(1080, 640)
  word = middle_of(tab, tab.bounding_box(css(".name", text: "Pets")))
  point_at_pixel(tab, word)
  expect tab.texts(css(".hint")) == ["Drag to a desk to train it in Pets"]
  before = tab.screen()
  drag_pixels(tab, word, word)
  expect tab.screen() == before and doors_with_a_sun(tab) == [0, 5]
  tab.set_gpu_drawing(false)
  drag_pixels(tab, on_ring(tab, 4, counter_ring), word)
  expect has_just(tab, 5, 4)
  drag_pixels(tab, on_ring(tab, 5, street_ring), on_ring(tab, 4, wall_ring))
  expect has_just(tab, 5, 4) and doors_with_a_sun(tab) == [0, 4]
}

test "a drag from one sign to another links them, and one from a desk to its own does nothing" {
  set_time_limit(15m)
  tab = paused_with_no_links(1080, 640)
  drag_pixels(tab, plate_of(tab, 5).middle, plate_of(tab, 4).middle)
  expect has_just(tab, 5, 4)
  drag_pixels(tab, on_ring(tab, 2, counter_ring), plate_of(tab, 2).middle)
  expect has_just(tab, 5, 4) and tab.count(css(".lunch, .toast")) == 0
}

fn hint_at(tab: BrowserTab, at: Vec2) -> Text {
  point_at_pixel(tab, at)
  tab.texts(css(".hint")).join("")
}

test "in any window, all of a sign at its largest is its queue, and the street round it isn't" {
  set_time_limit(15m)
  tab = open_hall()
  tab.click("None")
  for desk in 0..kind_count { drag(tab, desk_at(desk), desk_at(desk)) }

  skip(tab, 25s)
  tab.click("Pause")
  for (width, height) in [(1440, 900), (940, 620), (390, 750), (320, 640), (800, 360)] {
    tab.resize(width, height)
    wait(200ms)
    for kind in 0..kind_count {
      (name, desk) = (departments.title(kind), (kind + 1) % kind_count)
      tab.type("Serve first", name)
      plate = plate_of(tab, kind)

      // On a phone, the overdue count is a little wider than its sign.
      street = plate.middle + plate.along * (plate.half_width + 10) + plate.out * plate.half_height

      // This brings a sun or the moon as near as it can come.
      drag_pixels(tab, street, plate.middle)
      expect hint_at(tab, street).starts_with("Drag the ")
      overdue = middle_of(tab, tab.bounding_boxes(css(".overdue"))[kind])
      points = plate.handholds() + [overdue]
      for at in points {
        expect hint_at(tab, at) == "Drag to a desk to train it in {name}"
      }

      // One drag starts on the overdue count, and another ends at each of the points in turn.
      (socket, promise) = (on_ring(tab, desk, counter_ring), words.for_link(link(kind, desk)))
      drags: List<(Vec2, List<Vec2>)> = [(overdue, [socket]), (socket, points)]
      for (from, stops) in drags {
        point_at_pixel(tab, from)
        tab.pointer_down()
        for to in stops { expect hint_at(tab, to).starts_with("{promise}: ") }
        point_at_pixel(tab, from)
        tab.pointer_up()
      }
    }
  }
}
