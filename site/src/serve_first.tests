// Putting a queue first, from the panel's control to the star on its sign.
import test_tabs { BrowserTab, css, wait }
import ./departments
import ./looking {
  deputy_switch, desk_at, drag, hurry_to_round, is_inside, open_hall, overlaps, phone_sizes, skip,
}

with test_tabs

// The departments whose signs have a star.
fn starred(tab: BrowserTab) -> List<Text> { tab.texts(css(".door-sign:has(.star) .name")) }

// How many from Pets and from Housing have been served, as Compare tells it.
fn served_from_pets_and_housing(tab: BrowserTab) -> List<Int> {
  tab.click("Compare")
  tab.click("As it happened")
  [5, 6].map(
    kind => tab.texts(css(".queues tbody tr:nth-child({kind + 1}) td"))[1].to_int()
      else panic("no count")
  )
}

test "put first, Pets gets a star and Housing's clerks, until the page is reloaded" {
  set_time_limit(15m)
  tab = open_hall()
  tab.click("Pause")
  expect tab.texts(css(".serve-first option:checked")) == ["Nobody"] and starred(tab).is_empty()
  (story, before) = (tab.texts(css(".story")), served_from_pets_and_housing(tab))
  tab.type("Serve first", "Taxes")
  tab.type("Serve first", "Pets")
  expect starred(tab) == ["Pets"] and tab.is_checked(deputy_switch)
  expect tab.texts(css(".story")) == story and tab.texts(css(".spent")) == ["4 of 10"]
  tab.click(deputy_switch)
  for round in 11..=13 {
    hurry_to_round(tab, round)
    expect tab.texts(css(".story"))[0].starts_with("Housing gave way to Pets.")
    expect served_from_pets_and_housing(tab) == [before[0] + 10 * (round - 10), before[1]]
  }

  // The line is about the latest round, whatever has been chosen since.
  tab.type("Serve first", "Nobody")
  expect starred(tab).is_empty() and tab.has_text(css(".story"), "Housing gave way to Pets.")
  tab.type("Serve first", "Pets")
  tab.click("Pairs")
  drag(tab, desk_at(5), desk_at(5))
  expect tab.is_visible("At lunch") and starred(tab) == ["Pets"]
  tab.reload()
  wait(200ms)
  expect tab.texts(css(".serve-first option:checked")) == ["Nobody"]
  expect tab.count(css(".door-sign")) == 8 and starred(tab).is_empty()
}

test "a queue can be put first by keyboard, and the deputy's links leave it there" {
  set_time_limit(15m)
  tab = open_hall()
  tab.press_in(deputy_switch, "tab")
  expect tab.is_focused("Serve first")
  for _ in 0..2 { tab.press("down") }
  expect starred(tab) == ["Parking"]
  skip(tab, 12s)
  expect tab.texts(css(".spent")) != ["4 of 10"] and starred(tab) == ["Parking"]
}

test "on a phone, Serve first fits the panel and every door's star can be seen" {
  set_time_limit(15m)
  tab = open_hall()
  tab.click("Pause")
  for (width, height) in phone_sizes {
    tab.resize(width, height)
    wait(200ms)
    expect not tab.overflows_horizontally(css("html"))
      and not tab.overflows_horizontally(css("aside"))
    for kind in 0..8 {
      tab.type("Serve first", departments.title(kind))
      star = tab.bounding_box(css(".star"))
      expect star.width >= 10 and is_inside(star, tab.bounding_box(css(".stage")))
      expect overlaps(star, tab.bounding_boxes(css(".door-sign"))[kind])
      expect not tab.bounding_boxes(css(".pace, .halo-sign")).any(box => overlaps(star, box))
    }
  }
}
