// What the mouse and a finger do on the page. hand.tests tries the same without a browser.
import shading { Vec2, vec2 }
import test_tabs { BrowserTab, css, wait }
import ./departments
import ./layout { angle_of, clerk_ring, counter_ring, gate_ring, street_ring }
import ./looking {
  along, arc, brightness, color_at, count_pale, count_wearing, deputy_switch, desk_at, distance_to,
  drag, drag_pixels, finger_down, finger_move, fitted, look, open_hall, pixel_of, point_at,
  shows_link, skip,
}

with test_tabs

test "a link is previewed while it's dragged, and a click cuts one" {
  set_time_limit(15m)
  tab = open_hall()
  drag(tab, along(5, 6)[15], along(5, 6)[15])
  skip(tab, 7s)
  point_at(tab, fitted.gate(4))
  tab.pointer_down()
  point_at(tab, desk_at(3))
  look(tab)
  expect count_wearing(tab, along(4, 3), 4) >= 3
  expect not shows_link(tab, 5, 6) and shows_link(tab, 0, 1)
}

test "a dragged surge swamps another queue, and a desk at lunch goes gray and empty" {
  set_time_limit(15m)
  tab = open_hall()
  tab.click(deputy_switch)
  drag(tab, fitted.at(angle_of(0), street_ring), fitted.at(angle_of(4), street_ring))
  drag(tab, desk_at(2), desk_at(2))
  skip(tab, 12s)
  look(tab)
  expect color_at(tab, fitted.at(angle_of(4), street_ring)).r > 240
  expect count_wearing(tab, arc(4, gate_ring + 7, 0.1), 4) >= 8
  expect brightness(color_at(tab, fitted.at(angle_of(2) + 0.07, counter_ring + 1.35))) < 90
  expect count_pale(tab, arc(2, clerk_ring, 0.3)) == 0
}

test "a link that's there already, or one too many, is refused with a reason" {
  set_time_limit(15m)
  tab = open_hall()
  drag(tab, fitted.gate(0), desk_at(1))
  expect tab.is_visible("That desk already has that skill.")
  for desk in 0..6 { drag(tab, fitted.gate(7), desk_at(desk)) }
  refusal = "The budget pays for 10 links. Click one to cut it first."
  expect not tab.is_visible(refusal)
  drag(tab, fitted.gate(7), desk_at(6))
  expect tab.is_visible(refusal)
}

test "a hint says what the pointer would do, and what a link would be worth" {
  set_time_limit(15m)
  tab = open_hall()
  point_at(tab, desk_at(2))
  expect tab.texts(css(".hint")) == ["Click to send Weddings to lunch"]
  point_at(tab, fitted.gate(5))
  expect tab.texts(css(".hint")) == ["Drag to a desk to train it in Pets"]
  tab.pointer_down()
  point_at(tab, desk_at(6))
  expect tab.texts(css(".hint")) == ["Pets callers to the Housing desk: already linked"]
  point_at(tab, desk_at(3))

  // The other chain had 18 callers for its 20 clerks, so it can spare two.
  expect tab.texts(css(".hint")) == ["Pets callers to the Gardens desk: 2 more served this round"]
}

test "the hint names a sun, the moon, a link and a desk at lunch, and says nothing of the dial" {
  set_time_limit(15m)
  tab = open_hall()
  tab.click("Pause")
  hints: List<(Vec2, List<Text>)> = [
    (fitted.at(angle_of(5), street_ring), ["Drag the surge to swamp a door"]),
    (fitted.at(angle_of(3), street_ring), ["Drag the lull to quiet a door"]),
    (along(5, 6)[16], ["Click to cut this link"]),
    (Vec2.zero(), []),
  ]

  for (point, hint) in hints {
    point_at(tab, point)
    expect tab.texts(css(".hint")) == hint
  }

  drag(tab, desk_at(2), desk_at(2))
  expect tab.texts(css(".hint")) == ["Click to call Weddings back"]
    and tab.is_checked(deputy_switch)
}

test "a hint follows the pointer, and can be read in full at the top of the street and on a phone" {
  set_time_limit(15m)
  tab = open_hall()
  point_at(tab, vec2(0, -street_ring))
  expect hint_fits(tab, 1080, 640)
  for point in [vec2(0, -street_ring), desk_at(2), fitted.gate(4)] {
    point_at(tab, point)
    wait(100ms)
    expect 20 < distance_to(tab.bounding_box(css(".hint")), point) < 45
  }

  // Passports' desk has clerks to spare once the lull is at its door, and this is the longest hint.
  drag(tab, fitted.at(angle_of(0), street_ring), fitted.at(angle_of(7), street_ring))
  drag(tab, fitted.at(angle_of(3), street_ring), fitted.at(angle_of(0), street_ring))
  tab.click(deputy_switch)
  skip(tab, 12s)
  tab.click("Pause")
  point_at(tab, fitted.gate(7))
  tab.pointer_down()
  point_at(tab, desk_at(0))
  tab.resize(320, 640)
  wait(200ms)
  expect tab.has_text(css(".hint"), "Complaints callers to the Passports desk")
  expect tab.has_text(css(".hint"), "more served this round") and hint_fits(tab, 320, 640)
}

fn hint_fits(tab: BrowserTab, width: F64, height: F64) -> Bool {
  box = tab.bounding_box(css(".hint"))
  0 <= box.x and box.x + box.width <= width and 0 <= box.y and box.y + box.height <= height
}

test "a link that's drawn during a pause appears, and a second finger doesn't spoil it" {
  set_time_limit(15m)
  tab = open_hall()
  tab.click("Pause")
  finger_down(tab, pixel_of(fitted.gate(7)))
  finger_down(tab, pixel_of(desk_at(4)), finger: 2)
  tab.finger_up(finger: 2)
  finger_move(tab, pixel_of(desk_at(0)))
  tab.finger_up()
  wait(600ms)
  look(tab)
  expect shows_link(tab, 7, 0) and not tab.is_visible("At lunch")
  drag(tab, desk_at(4), desk_at(4))
  expect tab.is_visible("At lunch")
}

test "a drag goes on when the browser cancels another touch, as it does a palm's" {
  set_time_limit(15m)
  tab = open_hall()
  (from, to) = (pixel_of(fitted.gate(7)), pixel_of(desk_at(0)))
  drag_pixels(
    tab,
    from,
    to,
    by_finger: true,
    meanwhile: () => tab.fire_event(css("canvas"), "pointercancel"),
  )
  expect tab.is_visible("Cut Complaints callers to the Passports desk")
}

test "nothing that another pointer does disturbs a drag, and canceling its own touch ends it" {
  set_time_limit(15m)
  tab = open_hall()
  tab.click("None")
  events = ["pointerdown", "pointermove", "pointerup", "pointerleave", "pointercancel"]
  gate = pixel_of(fitted.gate(7))
  for desk, event in events {
    to = pixel_of(desk_at(desk))
    drag_pixels(
      tab,
      gate,
      to,
      by_finger: true,
      meanwhile: () => tab.fire_event(css("canvas"), event),
    )
    expect tab.is_visible("Cut Complaints callers to the {departments.title(desk)} desk")
  }

  finger_down(tab, gate)
  finger_move(tab, pixel_of(desk_at(6)))
  expect tab.count(css(".hint")) == 1
  tab.cancel_touch()
  expect tab.count(css(".hint")) == 0 and tab.texts(css(".spent")) == ["5 of 10"]
}
