import test_tabs { open_tab, wait }
import ./layout { angle_of, counter_ring, gate_ring, sector, visitor_ring, wall_ring }
import ./looking { arc, brightness, color_at, count_wearing, look, open_hall, plan, wears }

with test_tabs

test "without a GPU, the page says what it needs" {
  tab = open_tab("/")
  wait(100ms)
  expect tab.is_visible("This page needs a browser that has WebGPU.")
}

test "each department has a door, a gate and a counter in its own color" {
  set_time_limit(120s)
  tab = open_hall()
  look(tab)
  for kind in 0..8 {
    expect wears(color_at(tab, plan.at(angle_of(kind) + 0.05, wall_ring)), kind)
    expect wears(color_at(tab, plan.gate(kind) + plan.outward(kind).perpendicular() * 2.6), kind)
    expect wears(color_at(tab, plan.at(angle_of(kind) + 0.07, counter_ring + 1.1)), kind)
    expect brightness(color_at(tab, plan.at(angle_of(kind) + sector / 2, wall_ring - 6))) < 70
  }
}

test "callers pile up in the swamped queue, and cross to the desks that can serve them" {
  set_time_limit(120s)
  tab = open_hall()
  look(tab)
  expect count_wearing(tab, arc(5, gate_ring + 7, 0.1), 5) >= 8
  expect count_wearing(tab, arc(3, gate_ring + 7, 0.1), 3) <= 3

  // Parking's desk is trained in Passports, and the desk on the other side isn't.
  expect count_wearing(tab, arc(1, visitor_ring, 0.3), 0) >= 2
  expect count_wearing(tab, arc(7, visitor_ring, 0.3), 0) == 0
}
