import test_tabs { open_tab, wait }
import ./layout { angle_of, counter_ring, sector, wall_ring }
import ./looking { brightness, color_at, look, open_hall, plan, wears }

with test_tabs

test "without a GPU, the page says what it needs" {
  tab = open_tab("/")
  wait(100ms)
  expect tab.is_visible("This page needs a browser that has WebGPU.")
}

test "each department has a door, a gate and a counter in its own color" {
  set_time_limit(120s)
  tab = open_hall()
  look(tab)
  for kind in 0..8 {
    expect wears(color_at(tab, plan.at(angle_of(kind) + 0.05, wall_ring)), kind)
    expect wears(color_at(tab, plan.gate(kind) + plan.outward(kind).perpendicular() * 2.6), kind)
    expect wears(color_at(tab, plan.at(angle_of(kind) + 0.07, counter_ring + 1.1)), kind)
    expect brightness(color_at(tab, plan.at(angle_of(kind) + sector / 2, wall_ring - 6))) < 70
  }
}
