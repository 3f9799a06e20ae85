import test_tabs { css, wait }
import ../looking { deputy_switch, desk_at, drag, fitted, is_in_round, open_hall, skip }

with test_tabs

test "the panel counts every caller once, and tells the round's longest chain" {
  set_time_limit(15m)
  tab = open_hall()
  expect tab.texts(css(".ledger dt")) == ["arrived", "served", "waiting", "turned away"]
  expect tab.texts(css(".ledger dd")) == ["387", "346", "41", "0"]
  expect tab.texts(css(".busy")) == ["35 of 40 clerks busy"]
  expect tab.texts(css(".story"))
    == ["Spare time at Gardens passed to Weddings → Parking → Passports."]
}

test "a token cuts its link, a pause stops the hall, and thinner crowds clear it" {
  set_time_limit(15m)
  tab = open_hall()
  tab.click("Cut Passports callers to the Parking desk")
  expect tab.texts(css(".spent")) == ["3 of 10"]
  tab.click("Pause")
  before = tab.texts(css(".ledger dd"))
  wait(3s)
  expect tab.texts(css(".ledger dd")) == before
  tab.type("Crowds", "2")
  skip(tab, 28s)
  expect tab.texts(css(".door-sign b"))[5].size == 1
}

test "Slow, Play and Fast each call rounds at their own pace" {
  set_time_limit(15m)
  (pace, time, round) = each(("Slow", 10s, 12), ("Play", 10s, 16), ("Fast", 11s, 36))
  tab = open_hall()
  tab.click("Pause")
  expect is_in_round(tab, 10)
  tab.click(pace)

  // Painting a large window is slow in a test.
  tab.resize(100, 100)
  wait(time)
  expect is_in_round(tab, round)
}

test "the deputy draws a link in plain sight, and steps aside when the viewer draws one" {
  set_time_limit(15m)
  tab = open_hall()
  expect tab.is_checked(deputy_switch) and not tab.is_visible("Deputy")
  tab.set_frame_rate(4)
  wait(7s)
  expect tab.is_visible("Deputy") and tab.texts(css(".spent")) == ["4 of 10"]
  wait(2s)
  expect not tab.is_visible("Deputy") and tab.texts(css(".spent")) == ["5 of 10"]
  drag(tab, fitted.gate(3), desk_at(4))
  skip(tab, 10s)
  expect not tab.is_checked(deputy_switch) and tab.texts(css(".spent")) == ["6 of 10"]
}

test "the deputy stays in charge when the viewer's link is refused" {
  set_time_limit(15m)
  tab = open_hall()
  drag(tab, fitted.gate(0), desk_at(1))
  expect tab.is_visible("That desk already has that skill.") and tab.is_checked(deputy_switch)
}
