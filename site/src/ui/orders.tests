import shading { Vec2 }
import test_tabs { BrowserTab, css, wait }
import ../departments
import ../layout { angle_of, street_ring }
import ../looking { color_at, deputy_switch, desk_at, drag, fitted, look, open_hall, point_at }

with test_tabs

test "links, lunches and surges can all be managed without pointing at the hall" {
  set_time_limit(15m)
  tab = open_hall()
  tab.click("Manage by keyboard")
  tab.type("Queue", "Complaints")
  tab.type("Desk", "Housing")
  tab.press_in("Link them", "enter")
  tab.press_in("Desk at lunch", "enter")
  tab.press_in("Sun 2", "enter")
  look(tab)
  expect tab.is_visible("Cut Complaints callers to the Housing desk") and tab.is_visible("At lunch")
  expect color_at(tab, fitted.at(angle_of(7), street_ring)).r > 240
}

test "the keyboard's controls say what a link would be worth" {
  set_time_limit(15m)
  tab = open_hall()
  tab.click("Manage by keyboard")
  tab.type("Desk", "Gardens")
  expect tab.is_visible("Pets callers to the Gardens desk: 2 more served this round")
}

test "whatever the hint says of a dragged link, the keyboard's controls say too" {
  set_time_limit(15m)
  tab = open_hall()
  tab.click("Pause")
  tab.click("Manage by keyboard")
  var said = Set<Text>()
  for is_spent in [false, true] {
    if is_spent { spend_the_budget(tab) }
    for (kind, desk) in [(5, 0), (5, 3), (5, 6), (6, 5), (4, 7)] {
      tab.type("Queue", departments.title(kind))
      tab.type("Desk", departments.title(desk))
      point_at(tab, fitted.gate(kind))
      tab.pointer_down()
      point_at(tab, desk_at(desk))
      hint = tab.texts(css(".hint"))[0]
      expect tab.has_text(css("details"), hint)
      said.add(hint.cut(':').1 else "")
      point_at(tab, Vec2.zero())
      tab.pointer_up()
    }
  }

  // A gain, no gain, a link that's there already and a spent budget all came up.
  expect said.has(" 2 more served this round") and said.has(" no gain just now")
  expect said.has(" already linked") and said.has(" over budget")
}

test "no refusal changes anything on the page but its message, by pointer or by keyboard" {
  set_time_limit(15m)
  tab = open_hall()
  tab.click("Pause")
  spend_the_budget(tab)
  tab.click(deputy_switch)
  tab.click("Manage by keyboard")

  // These are a link that's there already, an eleventh, and a desk's own skill.
  for (kind, desk) in [(0, 1), (4, 3), (2, 2)] {
    tab.type("Queue", departments.title(kind))
    tab.type("Desk", departments.title(desk))
    before = tab.screen()
    tab.press_in("Link them", "enter")
    dismiss_message(tab)
    expect tab.screen() == before
    if kind == desk { continue }
    drag(tab, fitted.gate(kind), desk_at(desk))
    dismiss_message(tab)
    expect tab.screen() == before
  }
}

fn spend_the_budget(tab: BrowserTab) {
  for desk in 0..6 { drag(tab, fitted.gate(7), desk_at(desk)) }
}

fn dismiss_message(tab: BrowserTab) {
  tab.click("Dismiss")
  wait(1s)
}
