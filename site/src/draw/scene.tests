// The picture, read back a pixel at a time.
import shading { Vec2, vec2 }
import test_tabs { BrowserTab, css, wait }
import ../layout {
  angle_of, angle_of_clerk, clerk_ring, counter_ring, gate_ring, sector, street_ring, visitor_ring,
  wall_ring,
}
import ../looking {
  along, arc, brightness, color_at, count_pale, count_wearing, count_white, deputy_switch, desk_at,
  drag, fitted, is_in_halo, look, open_hall, run_to_round, shows_link, skip, wears,
}

with test_tabs

test "each department has a door, a gate and a counter in its own color" {
  set_time_limit(15m)
  tab = open_hall()
  look(tab)
  for kind in 0..8 {
    expect wears(color_at(tab, fitted.at(angle_of(kind) + 0.05, wall_ring)), kind)
    expect wears(
      color_at(tab, fitted.gate(kind) + fitted.outward(kind).perpendicular() * 2.6),
      kind,
    )
    expect wears(color_at(tab, fitted.at(angle_of(kind) + 0.07, counter_ring + 1.35)), kind)
    expect brightness(color_at(tab, fitted.at(angle_of(kind) + sector / 2, wall_ring - 6))) < 70
  }
}

test "callers pile up in the swamped queue, and cross to the desks that can serve them" {
  set_time_limit(15m)
  tab = open_hall()
  look(tab)
  expect count_wearing(tab, arc(5, gate_ring + 7, 0.1), 5) >= 8
  expect count_wearing(tab, arc(3, gate_ring + 7, 0.1), 3) <= 3

  // Parking's desk is trained in Passports, and the desk on the other side isn't.
  expect count_wearing(tab, arc(1, visitor_ring, 0.3), 0) >= 2
  expect count_wearing(tab, arc(7, visitor_ring, 0.3), 0) == 0
}

test "the links that exist are drawn, in their callers' color, and no others" {
  set_time_limit(15m)
  tab = open_hall()
  look(tab)
  expect shows_link(tab, 0, 1) and shows_link(tab, 2, 3) and shows_link(tab, 5, 6)
  expect not shows_link(tab, 1, 0) and not shows_link(tab, 4, 5)
}

fn lamps_of(desk: Int) -> List<Vec2> {
  List.filled_by(5, seat => fitted.at(angle_of_clerk(seat * 8 + desk), counter_ring - 0.45))
}

test "a busy clerk has a white shirt and a lamp in the visitor's color, and a free one a white lamp" {
  set_time_limit(15m)
  tab = open_hall()
  look(tab)
  expect count_pale(tab, arc(5, clerk_ring, 0.3)) >= 4
  expect count_wearing(tab, lamps_of(5), 5) == 5 and count_wearing(tab, lamps_of(1), 0) >= 2
  expect count_pale(tab, lamps_of(3)) >= 1
}

test "a halo reddens the floor between the two queues that are short, and nowhere that isn't" {
  set_time_limit(15m)
  tab = open_hall()
  look(tab)
  expect is_in_halo(tab, 5)
  for kind in [1, 2, 3, 7] { expect not is_in_halo(tab, kind) }

  // Its bright edge passes behind the last of the swamped queue.
  expect has_edge_behind(tab, 5) and not has_edge_behind(tab, 3)
}

fn has_edge_behind(tab: BrowserTab, kind: Int) -> Bool {
  crosses_edge(tab, List.filled_by(40, at => fitted.at(angle_of(kind) - 0.1, 80 + F32(at) * 0.25)))
}

fn crosses_edge(tab: BrowserTab, points: [Vec2]) -> Bool {
  points.any(point => {
    color = color_at(tab, point)
    color.r > 190 and color.b > 110
  })
}

test "a pause just after a round shows that round's halos, and changes no count" {
  set_time_limit(15m)
  tab = open_hall()
  tab.click("None")
  run_to_round([tab], 11, "Play", within: 2s)
  counts = tab.texts(css(".door-sign b, .ledger dd"))
  wait(800ms)
  look(tab)
  expect tab.texts(css(".halo-sign")).sorted() == ["28 callers, 5 clerks", "9 callers, 5 clerks"]
  for (desk, is_held) in [(0, true), (5, true), (6, false)] {
    behind = List.filled_by(24, at => fitted.at(angle_of(desk) + 0.07, 23 + F32(at) * 0.2))
    expect crosses_edge(tab, behind) == is_held
  }

  expect not is_in_halo(tab, 5)
  expect tab.texts(css(".door-sign b, .ledger dd")) == counts
}

test "eight groups that share no clerks have a halo's edge between every two of their desks" {
  set_time_limit(15m)
  tab = open_hall()
  tab.click("One chain")
  tab.type("Crowds", "5")
  skip(tab, 119s)
  look(tab)
  expect tab.count(css(".halo-sign")) == 1 and desks_with_an_edge_after(tab).is_empty()
  tab.set_gpu_drawing(false)
  tab.click("None")
  skip(tab, 6s)
  look(tab)
  expect tab.count(css(".halo-sign")) == 8
  expect desks_with_an_edge_after(tab) == [0, 1, 2, 3, 4, 5, 6, 7]
}

// This looks just behind the counters, since their shadows dim the edge.
fn desks_with_an_edge_after(tab: BrowserTab) -> List<Int> {
  var found = List<Int>()
  for desk in 0..8 {
    between = angle_of(desk) + sector / 2
    points = List.filled_by(13, at => fitted.at(between + F32(at - 6) * 0.008, counter_ring - 3))
    if crosses_edge(tab, points) { found.push(desk) }
  }

  found
}

test "sparks run along a chain's links, and served callers drift to the middle" {
  set_time_limit(15m)
  tab = open_hall()
  look(tab)
  var on_chain = 0, off_chain = 0, motes = 0
  for _ in 0..4 {
    on_chain += count_white(tab, along(0, 1))
    off_chain += count_white(tab, along(4, 5))
    motes += count_wearing(tab, arc(5, 21, 1), 5) + count_wearing(tab, arc(5, 18, 1), 5)
    wait(100ms)
  }

  expect on_chain > 0 and off_chain == 0 and motes > 0
}

test "the two surges are suns in the street, and the lull is a moon" {
  set_time_limit(15m)
  tab = open_hall()
  look(tab)
  for kind in 0..8 {
    middle = fitted.at(angle_of(kind), street_ring)
    expect (color_at(tab, middle).r > 240) == (kind == 0 or kind == 5)
    crescent = color_at(tab, middle + vec2(-2.2, 1.3))
    expect (crescent.b > 240 and crescent.r < 225) == (kind == 3)
  }
}

test "links that reach the idle desks are drawn, and melt the halo" {
  set_time_limit(15m)
  tab = open_hall()
  drag(tab, fitted.gate(5), desk_at(4))
  drag(tab, desk_at(3), fitted.gate(5))
  drag(tab, fitted.gate(6), desk_at(7))
  skip(tab, 30s)
  look(tab)
  expect shows_link(tab, 5, 4) and shows_link(tab, 5, 3) and not is_in_halo(tab, 5)
}

test "rush hour is announced, and reddens the street" {
  set_time_limit(15m)
  tab = open_hall()
  expect not tab.is_visible("Rush hour")
  skip(tab, 128s)
  look(tab)
  outside = color_at(tab, fitted.at(angle_of(7) + sector / 2, wall_ring + 7))
  expect tab.is_visible("Rush hour") and outside.r > outside.b + 15
}

test "callers who find the queue full go gray and walk off along the street" {
  set_time_limit(15m)
  tab = open_hall()
  tab.click(deputy_switch)
  drag(tab, desk_at(7), desk_at(7))
  skip(tab, 26s)
  look(tab)
  expect tab.texts(css(".door-sign b"))[7] == "50"
  expect count_gray_outside(tab, 7) >= 2 and count_gray_outside(tab, 2) == 0
}

fn count_gray_outside(tab: BrowserTab, kind: Int) -> Int {
  var found = 0
  for point in arc(kind, wall_ring + 4.5, 0.2) + arc(kind, wall_ring + 6.5, 0.21) {
    color = color_at(tab, point)
    found += Int(color.g > 60 and (color.r - color.b).abs() < 15 and (color.r - color.g).abs() < 15)
  }

  found
}
