import shading { Vec2, direction, vec2 }
import test_tabs { BoundingBox, BrowserTab, css, open_tab, wait }
import ./departments
import ./layout {
  angle_of, angle_of_clerk, clerk_ring, counter_ring, gate_ring, sector, street_ring, visitor_ring,
  wall_ring,
}
import ./looking {
  along, arc, brightness, color_at, count_pale, count_wearing, count_white, desk_at, drag,
  drag_pixels, finger_down, finger_move, hurry_to_round, pause_after_round, phone_sizes, is_in_halo,
  is_inside, overlaps, point_at, look, shows_link, skip, pixel_of, open_hall, fitted, wears,
}
import ./world { World }

with test_tabs

const deputy_switch = "Let the deputy draw links"

fn lamps_of(desk: Int) -> List<Vec2> {
  List.filled_by(5, seat => fitted.at(angle_of_clerk(seat * 8 + desk), counter_ring - 0.45))
}

test "without a GPU, the page says what it needs" {
  tab = open_tab("/")
  wait(100ms)
  expect tab.is_visible("This page needs a browser that has WebGPU.")
}

test "each department has a door, a gate and a counter in its own color" {
  set_time_limit(15m)
  tab = open_hall()
  look(tab)
  for kind in 0..8 {
    expect wears(color_at(tab, fitted.at(angle_of(kind) + 0.05, wall_ring)), kind)
    expect wears(
      color_at(tab, fitted.gate(kind) + fitted.outward(kind).perpendicular() * 2.6),
      kind,
    )
    expect wears(color_at(tab, fitted.at(angle_of(kind) + 0.07, counter_ring + 1.35)), kind)
    expect brightness(color_at(tab, fitted.at(angle_of(kind) + sector / 2, wall_ring - 6))) < 70
  }
}

test "callers pile up in the swamped queue, and cross to the desks that can serve them" {
  set_time_limit(15m)
  tab = open_hall()
  look(tab)
  expect count_wearing(tab, arc(5, gate_ring + 7, 0.1), 5) >= 8
  expect count_wearing(tab, arc(3, gate_ring + 7, 0.1), 3) <= 3

  // Parking's desk is trained in Passports, and the desk on the other side isn't.
  expect count_wearing(tab, arc(1, visitor_ring, 0.3), 0) >= 2
  expect count_wearing(tab, arc(7, visitor_ring, 0.3), 0) == 0
}

test "the links that exist are drawn, in their callers' color, and no others" {
  set_time_limit(15m)
  tab = open_hall()
  look(tab)
  expect shows_link(tab, 0, 1) and shows_link(tab, 2, 3) and shows_link(tab, 5, 6)
  expect not shows_link(tab, 1, 0) and not shows_link(tab, 4, 5)
}

test "a busy clerk has a white shirt and a lamp in the visitor's color, and a free one a white lamp" {
  set_time_limit(15m)
  tab = open_hall()
  look(tab)
  expect count_pale(tab, arc(5, clerk_ring, 0.3)) >= 4
  expect count_wearing(tab, lamps_of(5), 5) == 5 and count_wearing(tab, lamps_of(1), 0) >= 2
  expect count_pale(tab, lamps_of(3)) >= 1
}

test "a halo reddens the floor between the two queues that are short, and nowhere that isn't" {
  set_time_limit(15m)
  tab = open_hall()
  look(tab)
  expect is_in_halo(tab, 5)
  for kind in [1, 2, 3, 7] { expect not is_in_halo(tab, kind) }

  // Its bright edge passes behind the last of the swamped queue.
  expect has_edge_behind(tab, 5) and not has_edge_behind(tab, 3)
}

fn has_edge_behind(tab: BrowserTab, kind: Int) -> Bool {
  crosses_edge(tab, List.filled_by(40, at => fitted.at(angle_of(kind) - 0.1, 80 + F32(at) * 0.25)))
}

fn crosses_edge(tab: BrowserTab, points: [Vec2]) -> Bool {
  points.any(point => {
    color = color_at(tab, point)
    color.r > 190 and color.b > 110
  })
}

test "a pause just after a round shows that round's halos, and changes no count" {
  set_time_limit(15m)
  tab = open_hall()
  tab.click("None")
  pause_after_round([tab], 11, within: 2s)
  counts = tab.texts(css(".door-sign b, .ledger dd"))
  wait(800ms)
  look(tab)
  expect tab.texts(css(".halo-sign")).sorted() == ["28 callers, 5 clerks", "9 callers, 5 clerks"]
  for (desk, is_held) in [(0, true), (5, true), (6, false)] {
    behind = List.filled_by(24, at => fitted.at(angle_of(desk) + 0.07, 23 + F32(at) * 0.2))
    expect crosses_edge(tab, behind) == is_held
  }

  expect not is_in_halo(tab, 5)
  expect tab.texts(css(".door-sign b, .ledger dd")) == counts
}

test "eight groups that share no clerks have a halo's edge between every two of their desks" {
  set_time_limit(15m)
  tab = open_hall()
  tab.click("One chain")
  tab.type("Crowds", "5")
  skip(tab, 119s)
  look(tab)
  expect tab.count(css(".halo-sign")) == 1 and desks_with_an_edge_after(tab).is_empty()
  tab.set_gpu_drawing(false)
  tab.click("None")
  skip(tab, 6s)
  look(tab)
  expect tab.count(css(".halo-sign")) == 8
  expect desks_with_an_edge_after(tab) == [0, 1, 2, 3, 4, 5, 6, 7]
}

// This looks just behind the counters, since their shadows dim the edge.
fn desks_with_an_edge_after(tab: BrowserTab) -> List<Int> {
  var found = List<Int>()
  for desk in 0..8 {
    between = angle_of(desk) + sector / 2
    points = List.filled_by(13, at => fitted.at(between + F32(at - 6) * 0.008, counter_ring - 3))
    if crosses_edge(tab, points) { found.push(desk) }
  }

  found
}

test "sparks run along a chain's links, and served callers drift to the middle" {
  set_time_limit(15m)
  tab = open_hall()
  look(tab)
  var on_chain = 0, off_chain = 0, motes = 0
  for _ in 0..4 {
    on_chain += count_white(tab, along(0, 1))
    off_chain += count_white(tab, along(4, 5))
    motes += count_wearing(tab, arc(5, 21, 1), 5) + count_wearing(tab, arc(5, 18, 1), 5)
    wait(100ms)
  }

  expect on_chain > 0 and off_chain == 0 and motes > 0
}

test "the two surges are suns in the street, and the lull is a moon" {
  set_time_limit(15m)
  tab = open_hall()
  look(tab)
  for kind in 0..8 {
    middle = fitted.at(angle_of(kind), street_ring)
    expect (color_at(tab, middle).r > 240) == (kind == 0 or kind == 5)
    crescent = color_at(tab, middle + vec2(-2.2, 1.3))
    expect (crescent.b > 240 and crescent.r < 225) == (kind == 3)
  }
}

test "links that reach the idle desks are drawn, and melt the halo" {
  set_time_limit(15m)
  tab = open_hall()
  drag(tab, fitted.gate(5), desk_at(4))
  drag(tab, desk_at(3), fitted.gate(5))
  drag(tab, fitted.gate(6), desk_at(7))
  skip(tab, 30s)
  look(tab)
  expect shows_link(tab, 5, 4) and shows_link(tab, 5, 3) and not is_in_halo(tab, 5)
}

test "a link is previewed while it's dragged, and a click cuts one" {
  set_time_limit(15m)
  tab = open_hall()
  drag(tab, along(5, 6)[15], along(5, 6)[15])
  skip(tab, 7s)
  point_at(tab, fitted.gate(4))
  tab.pointer_down()
  point_at(tab, desk_at(3))
  look(tab)
  expect count_wearing(tab, along(4, 3), 4) >= 3
  expect not shows_link(tab, 5, 6) and shows_link(tab, 0, 1)
}

test "a dragged surge swamps another queue, and a desk at lunch goes gray and empty" {
  set_time_limit(15m)
  tab = open_hall()
  tab.click(deputy_switch)
  drag(tab, fitted.at(angle_of(0), street_ring), fitted.at(angle_of(4), street_ring))
  drag(tab, desk_at(2), desk_at(2))
  skip(tab, 12s)
  look(tab)
  expect color_at(tab, fitted.at(angle_of(4), street_ring)).r > 240
  expect count_wearing(tab, arc(4, gate_ring + 7, 0.1), 4) >= 8
  expect brightness(color_at(tab, fitted.at(angle_of(2) + 0.07, counter_ring + 1.35))) < 90
  expect count_pale(tab, arc(2, clerk_ring, 0.3)) == 0
}

test "a link that's there already, or one too many, is refused with a reason" {
  set_time_limit(15m)
  tab = open_hall()
  drag(tab, fitted.gate(0), desk_at(1))
  expect tab.is_visible("That desk already has that skill.")
  for desk in 0..6 { drag(tab, fitted.gate(7), desk_at(desk)) }
  refusal = "The budget pays for 10 links. Click one to cut it first."
  expect not tab.is_visible(refusal)
  drag(tab, fitted.gate(7), desk_at(6))
  expect tab.is_visible(refusal)
}

test "the signs count each queue, the halo's callers and clerks, and those served" {
  set_time_limit(15m)
  tab = open_hall()
  var model = World(1)
  model.advance(0.2 / world.round_seconds)
  expect tab.texts(css(".door-sign .name"))
    == ["Passports", "Parking", "Weddings", "Gardens", "Taxes", "Pets", "Housing", "Complaints"]
  expect tab.texts(css(".door-sign b")) == model.hall.demand().map(count => "{count}")

  // The last round found 26 for Pets and 3 for Housing, who share two desks.
  expect tab.texts(css(".halo-sign")) == ["29 callers, 10 clerks"]
  expect tab.texts(css(".tally b")) == ["346"]
}

test "a sign counts its overdue callers, and the panel says who gives way to them" {
  set_time_limit(15m)
  tab = open_hall()
  tab.click("None")
  drag(tab, desk_at(7), desk_at(7))

  // Round 11 is the first to leave any of them waiting, so round 20 is the tenth.
  hurry_to_round([tab], 11)
  expect tab.texts(css(".halo-sign")).has("3 callers, 0 clerks")
  hurry_to_round([tab], 19)
  expect tab.count(css(".overdue")) == 0
  hurry_to_round([tab], 20)
  expect tab.texts(css(".overdue")) == ["3 overdue"]
  expect tab.texts(css(".door-sign"))[7] == "Complaints 38 3 overdue"
  expect tab.texts(css(".story")) == ["No desk had to cover for another."]

  // The sun keeps the Passports desk busy, so it has no time to spare.
  drag(tab, fitted.gate(7), desk_at(0))
  hurry_to_round([tab], 21)
  expect tab.texts(css(".story")) == ["Passports gave way to overdue callers."]
}

test "all eight overdue counts can be read on a phone, whichever way up it is" {
  set_time_limit(15m)
  tab = open_hall()
  for desk in 0..8 { drag(tab, desk_at(desk), desk_at(desk)) }
  hurry_to_round([tab], 35)
  for (width, height) in phone_sizes {
    tab.resize(width, height)
    wait(200ms)
    (stage, buttons) = (tab.bounding_box(css(".stage")), tab.bounding_box(css(".pace")))
    counts = tab.bounding_boxes(css(".overdue"))
    expect counts.size == 8
    for count in counts {
      expect max(count.width, count.height) > 50 and is_inside(count, stage)
      expect not overlaps(count, buttons) and counts.count(other => overlaps(count, other)) == 1
    }
  }
}

test "a hint says what the pointer would do, and what a link would be worth" {
  set_time_limit(15m)
  tab = open_hall()
  point_at(tab, desk_at(2))
  expect tab.texts(css(".hint")) == ["Click to send Weddings to lunch"]
  point_at(tab, fitted.gate(5))
  expect tab.texts(css(".hint")) == ["Drag to a desk to train it in Pets"]
  tab.pointer_down()
  point_at(tab, desk_at(6))
  expect tab.texts(css(".hint")) == ["Pets callers to the Housing desk: already linked"]
  point_at(tab, desk_at(3))

  // The other chain had 18 callers for its 20 clerks, so it can spare two.
  expect tab.texts(css(".hint")) == ["Pets callers to the Gardens desk: 2 more served this round"]
}

test "a hint follows the pointer, and can be read in full at the top of the street and on a phone" {
  set_time_limit(15m)
  tab = open_hall()
  point_at(tab, vec2(0, -street_ring))
  expect hint_fits(tab, 1080, 640)
  for point in [vec2(0, -street_ring), desk_at(2), fitted.gate(4)] {
    point_at(tab, point)
    wait(100ms)
    expect 20 < distance_to(tab.bounding_box(css(".hint")), point) < 45
  }

  // Passports' desk has clerks to spare once the lull is at its door, and this is the longest hint.
  drag(tab, fitted.at(angle_of(0), street_ring), fitted.at(angle_of(7), street_ring))
  drag(tab, fitted.at(angle_of(3), street_ring), fitted.at(angle_of(0), street_ring))
  tab.click(deputy_switch)
  skip(tab, 12s)
  tab.click("Pause")
  point_at(tab, fitted.gate(7))
  tab.pointer_down()
  point_at(tab, desk_at(0))
  tab.resize(320, 640)
  wait(200ms)
  expect tab.has_text(css(".hint"), "Complaints callers to the Passports desk")
  expect tab.has_text(css(".hint"), "more served this round") and hint_fits(tab, 320, 640)
}

fn hint_fits(tab: BrowserTab, width: F64, height: F64) -> Bool {
  box = tab.bounding_box(css(".hint"))
  0 <= box.x and box.x + box.width <= width and 0 <= box.y and box.y + box.height <= height
}

test "the panel counts every caller once, and tells the round's longest chain" {
  set_time_limit(15m)
  tab = open_hall()
  expect tab.texts(css(".ledger dt")) == ["arrived", "served", "waiting", "turned away"]
  expect tab.texts(css(".ledger dd")) == ["387", "346", "41", "0"]
  expect tab.texts(css(".busy")) == ["35 of 40 clerks busy"]
  expect tab.texts(css(".story"))
    == ["Spare time at Gardens passed to Weddings → Parking → Passports."]
}

test "with no links the hall falls behind the fully trained one, and one chain catches up" {
  set_time_limit(15m)
  tab = open_hall()
  tab.click("None")
  expect tab.texts(css(".spent")) == ["0 of 10"]
  skip(tab, 32s)
  [untrained, real, trained] = tab.texts(css(".legend b")).filter_map(text => text.to_int())[..]
    else panic("the legend is missing")
  expect untrained >= real > 80 and trained < 5
  expect tab.texts(css(".ledger dd"))[3] != "0"
  tab.click("One chain")
  expect tab.texts(css(".spent")) == ["8 of 10"]
  skip(tab, 64s)
  expect (tab.texts(css(".legend .real b"))[0].to_int() else 99) < 5

  // The newest point of each line is at the right, and the untrained hall's is the higher.
  expect newest_point(tab, "real").1 > 68 and newest_point(tab, "untrained").1 < 20
  expect newest_point(tab, "real").0 == 280
}

test "the chart's scale shows its callers and its rounds, and its lines are drawn to it" {
  set_time_limit(15m)
  tab = open_hall()
  expect tab.texts(css("svg .callers")) == ["0", "35", "70"]
  expect tab.texts(css("svg .round")) == ["Round 1", "10"]

  // No links has left 65 waiting, and the chart is 72 high.
  expect newest_point(tab, "untrained") == (280, 5.1)
  hurry_to_round([tab], 50)
  hurry_to_round([tab], 85)
  expect tab.texts(css("svg .round")) == ["Round 6", "85"]
}

fn newest_point(tab: BrowserTab, line: Str) -> (F64, F64) {
  points = tab.attribute(css("polyline.{line}"), "points") else ""
  (x, y) = (points.cut_last(' ').1 else "").cut(',')
  (x.to_float() else -1, (y else "").to_float() else -1)
}

test "a token cuts its link, a pause stops the hall, and thinner crowds clear it" {
  set_time_limit(15m)
  tab = open_hall()
  tab.click("Cut Passports callers to the Parking desk")
  expect tab.texts(css(".spent")) == ["3 of 10"]
  tab.click("Pause")
  before = tab.texts(css(".ledger dd"))
  wait(3s)
  expect tab.texts(css(".ledger dd")) == before
  tab.type("Crowds", "2")
  skip(tab, 28s)
  expect tab.texts(css(".door-sign b"))[5].size == 1
}

test "the hall carries on where it was when its GPU is lost" {
  set_time_limit(15m)
  tab = open_hall()
  tab.click("Pairs")
  tab.lose_gpu(missing_for: 1s)
  wait(5s)
  look(tab)
  expect shows_link(tab, 1, 0) and tab.texts(css(".spent")) == ["8 of 10"]
}

test "the deputy draws a link in plain sight, and steps aside when the viewer draws one" {
  set_time_limit(15m)
  tab = open_hall()
  expect tab.is_checked(deputy_switch) and not tab.is_visible("Deputy")
  tab.set_frame_rate(4)
  wait(7s)
  expect tab.is_visible("Deputy") and tab.texts(css(".spent")) == ["4 of 10"]
  wait(2s)
  expect not tab.is_visible("Deputy") and tab.texts(css(".spent")) == ["5 of 10"]
  drag(tab, fitted.gate(3), desk_at(4))
  skip(tab, 10s)
  expect not tab.is_checked(deputy_switch) and tab.texts(css(".spent")) == ["6 of 10"]
}

test "the deputy stays in charge when the viewer's link is refused" {
  set_time_limit(15m)
  tab = open_hall()
  drag(tab, fitted.gate(0), desk_at(1))
  expect tab.is_visible("That desk already has that skill.") and tab.is_checked(deputy_switch)
}

test "no refusal changes anything on the page but its message, by pointer or by keyboard" {
  set_time_limit(15m)
  tab = open_hall()
  tab.click("Pause")
  spend_the_budget(tab)
  tab.click(deputy_switch)
  tab.click("Manage by keyboard")

  // These are a link that's there already, an eleventh, and a desk's own skill.
  for (kind, desk) in [(0, 1), (4, 3), (2, 2)] {
    tab.type("Queue", departments.title(kind))
    tab.type("Desk", departments.title(desk))
    before = tab.screen()
    tab.press_in("Link them", "enter")
    dismiss_message(tab)
    expect tab.screen() == before
    if kind == desk { continue }
    drag(tab, fitted.gate(kind), desk_at(desk))
    dismiss_message(tab)
    expect tab.screen() == before
  }
}

fn spend_the_budget(tab: BrowserTab) {
  for desk in 0..6 { drag(tab, fitted.gate(7), desk_at(desk)) }
}

fn dismiss_message(tab: BrowserTab) {
  tab.click("Dismiss")
  wait(1s)
}

test "rush hour is announced, and reddens the street" {
  set_time_limit(15m)
  tab = open_hall()
  expect not tab.is_visible("Rush hour")
  skip(tab, 128s)
  look(tab)
  outside = color_at(tab, fitted.at(angle_of(7) + sector / 2, wall_ring + 7))
  expect tab.is_visible("Rush hour") and outside.r > outside.b + 15
}

test "a link that's drawn during a pause appears, and a second finger doesn't spoil it" {
  set_time_limit(15m)
  tab = open_hall()
  tab.click("Pause")
  finger_down(tab, pixel_of(fitted.gate(7)))
  finger_down(tab, pixel_of(desk_at(4)), finger: 2)
  tab.finger_up(finger: 2)
  finger_move(tab, pixel_of(desk_at(0)))
  tab.finger_up()
  wait(600ms)
  look(tab)
  expect shows_link(tab, 7, 0) and not tab.is_visible("At lunch")
  drag(tab, desk_at(4), desk_at(4))
  expect tab.is_visible("At lunch")
}

test "a drag goes on when the browser cancels another touch, as it does a palm's" {
  set_time_limit(15m)
  tab = open_hall()
  (from, to) = (pixel_of(fitted.gate(7)), pixel_of(desk_at(0)))
  drag_pixels(
    tab,
    from,
    to,
    by_finger: true,
    meanwhile: () => tab.fire_event(css("canvas"), "pointercancel"),
  )
  expect tab.is_visible("Cut Complaints callers to the Passports desk")
}

test "nothing that another pointer does disturbs a drag, and canceling its own touch ends it" {
  set_time_limit(15m)
  tab = open_hall()
  tab.click("None")
  events = ["pointerdown", "pointermove", "pointerup", "pointerleave", "pointercancel"]
  gate = pixel_of(fitted.gate(7))
  for desk, event in events {
    to = pixel_of(desk_at(desk))
    drag_pixels(
      tab,
      gate,
      to,
      by_finger: true,
      meanwhile: () => tab.fire_event(css("canvas"), event),
    )
    expect tab.is_visible("Cut Complaints callers to the {departments.title(desk)} desk")
  }

  finger_down(tab, gate)
  finger_move(tab, pixel_of(desk_at(6)))
  expect tab.count(css(".hint")) == 1
  tab.cancel_touch()
  expect tab.count(css(".hint")) == 0 and tab.texts(css(".spent")) == ["5 of 10"]
}

test "links, lunches and surges can all be managed without pointing at the hall" {
  set_time_limit(15m)
  tab = open_hall()
  tab.click("Manage by keyboard")
  tab.type("Queue", "Complaints")
  tab.type("Desk", "Housing")
  tab.press_in("Link them", "enter")
  tab.press_in("Desk at lunch", "enter")
  tab.press_in("Sun 2", "enter")
  look(tab)
  expect tab.is_visible("Cut Complaints callers to the Housing desk") and tab.is_visible("At lunch")
  expect color_at(tab, fitted.at(angle_of(7), street_ring)).r > 240
}

test "the keyboard's controls say what a link would be worth" {
  set_time_limit(15m)
  tab = open_hall()
  tab.click("Manage by keyboard")
  tab.type("Desk", "Gardens")
  expect tab.is_visible("Pets callers to the Gardens desk: 2 more served this round")
}

test "whatever the hint says of a dragged link, the keyboard's controls say too" {
  set_time_limit(15m)
  tab = open_hall()
  tab.click("Pause")
  tab.click("Manage by keyboard")
  var said = Set<Text>()
  for is_spent in [false, true] {
    if is_spent { spend_the_budget(tab) }
    for (kind, desk) in [(5, 0), (5, 3), (5, 6), (6, 5), (4, 7)] {
      tab.type("Queue", departments.title(kind))
      tab.type("Desk", departments.title(desk))
      point_at(tab, fitted.gate(kind))
      tab.pointer_down()
      point_at(tab, desk_at(desk))
      hint = tab.texts(css(".hint"))[0]
      expect tab.has_text(css("details"), hint)
      said.add(hint.cut(':').1 else "")
      point_at(tab, Vec2.zero())
      tab.pointer_up()
    }
  }

  // A gain, no gain, a link that's there already and a spent budget all came up.
  expect said.has(" 2 more served this round") and said.has(" no gain just now")
  expect said.has(" already linked") and said.has(" over budget")
}

test "callers who find the queue full go gray and walk off along the street" {
  set_time_limit(15m)
  tab = open_hall()
  tab.click(deputy_switch)
  drag(tab, desk_at(7), desk_at(7))
  skip(tab, 26s)
  look(tab)
  expect tab.texts(css(".door-sign b"))[7] == "50"
  expect count_gray_outside(tab, 7) >= 2 and count_gray_outside(tab, 2) == 0
}

fn count_gray_outside(tab: BrowserTab, kind: Int) -> Int {
  var found = 0
  for point in arc(kind, wall_ring + 4.5, 0.2) + arc(kind, wall_ring + 6.5, 0.21) {
    color = color_at(tab, point)
    found += Int(color.g > 60 and (color.r - color.b).abs() < 15 and (color.r - color.g).abs() < 15)
  }

  found
}

test "the signs stand by what they describe, and the dial and the surges' specks are drawn" {
  set_time_limit(15m)
  tab = open_hall()
  look(tab)
  for kind, box in tab.bounding_boxes(css(".door-sign")) {
    expect distance_to(box, fitted.door(kind)) < 90
  }

  expect distance_to(tab.bounding_box(css(".halo-sign")), fitted.gate(5).mix(fitted.gate(6), 0.5))
    < 40
  expect distance_to(tab.bounding_box(css(".tally")), Vec2.zero()) < 3
  expect color_at(tab, vec2(0, -15)).r > 130 and brightness(color_at(tab, Vec2.zero())) < 45
  sun = fitted.at(angle_of(0), street_ring)
  expect count_wearing(tab, List.filled_by(40, at => sun + direction(F32(at) * 0.16) * 8), 0) >= 2
}

// How many pixels the middle of a box is from a point in the hall, which starts beside the panel.
fn distance_to(box: BoundingBox, point: Vec2) -> F64 {
  middle = vec2(F32(box.x + box.width / 2 - 320), F32(box.y + box.height / 2))
  F64((middle - pixel_of(point)).length())
}

// The departments whose signs have a star.
fn starred(tab: BrowserTab) -> List<Text> { tab.texts(css(".door-sign:has(.star) .name")) }

// How many from Pets and from Housing have been served, as Compare tells it.
fn served_from_pets_and_housing(tab: BrowserTab) -> List<Int> {
  tab.click("Compare")
  tab.click("As it happened")
  [5, 6].map(
    kind => tab.texts(css(".queues tbody tr:nth-child({kind + 1}) td"))[1].to_int()
      else panic("no count")
  )
}

test "put first, Pets gets a star and Housing's clerks, until the page is reloaded" {
  set_time_limit(15m)
  tab = open_hall()
  tab.click("Pause")
  expect tab.texts(css(".serve-first option:checked")) == ["Nobody"] and starred(tab).is_empty()
  (story, before) = (tab.texts(css(".story")), served_from_pets_and_housing(tab))
  tab.type("Serve first", "Taxes")
  tab.type("Serve first", "Pets")
  expect starred(tab) == ["Pets"] and tab.is_checked(deputy_switch)
  expect tab.texts(css(".story")) == story and tab.texts(css(".spent")) == ["4 of 10"]
  tab.click(deputy_switch)
  for round in 11..=13 {
    hurry_to_round([tab], round)
    expect tab.texts(css(".story"))[0].starts_with("Housing gave way to Pets.")
    expect served_from_pets_and_housing(tab) == [before[0] + 10 * (round - 10), before[1]]
  }

  // The line is about the latest round, whatever has been chosen since.
  tab.type("Serve first", "Nobody")
  expect starred(tab).is_empty() and tab.has_text(css(".story"), "Housing gave way to Pets.")
  tab.type("Serve first", "Pets")
  tab.click("Pairs")
  drag(tab, desk_at(5), desk_at(5))
  expect tab.is_visible("At lunch") and starred(tab) == ["Pets"]
  tab.reload()
  wait(200ms)
  expect tab.texts(css(".serve-first option:checked")) == ["Nobody"]
  expect tab.count(css(".door-sign")) == 8 and starred(tab).is_empty()
}

test "a queue can be put first by keyboard, and the deputy's links leave it there" {
  set_time_limit(15m)
  tab = open_hall()
  tab.press_in(deputy_switch, "tab")
  expect tab.is_focused("Serve first")
  for _ in 0..2 { tab.press("down") }
  expect starred(tab) == ["Parking"]
  skip(tab, 12s)
  expect tab.texts(css(".spent")) != ["4 of 10"] and starred(tab) == ["Parking"]
}

test "on a phone, Serve first fits the panel and every door's star can be seen" {
  set_time_limit(15m)
  tab = open_hall()
  tab.click("Pause")
  for (width, height) in phone_sizes {
    tab.resize(width, height)
    wait(200ms)
    expect not tab.overflows_horizontally(css("html"))
      and not tab.overflows_horizontally(css("aside"))
    for kind in 0..8 {
      tab.type("Serve first", departments.title(kind))
      star = tab.bounding_box(css(".star"))
      expect star.width >= 10 and is_inside(star, tab.bounding_box(css(".stage")))
      expect overlaps(star, tab.bounding_boxes(css(".door-sign"))[kind])
      expect not tab.bounding_boxes(css(".pace, .halo-sign")).any(box => overlaps(star, box))
    }
  }
}
