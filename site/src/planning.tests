import test_tabs { BrowserTab, css, open_tab, wait }
import ./looking { desk_at, drag, open_hall }
import ./patterns { Pattern }
import ./words

with test_tabs

const unreadable = "The saved plans couldn't be read, so the page opened without them."

fn keep_as(tab: BrowserTab, name: Str) {
  tab.type("Plan's name", name)
  tab.press_in("Plan's name", "enter")
}

fn kept_names(tab: BrowserTab) -> List<Text> { tab.texts(css(".plan b")) }

fn has_links(tab: BrowserTab, pattern: Pattern) -> Bool {
  tab.count(css("button.token")) == pattern.links().size
    and pattern.links().all(link => tab.is_visible("Cut {words.for_link(link)}"))
}

fn keep_morning_and_twos(tab: BrowserTab) {
  keep_as(tab, "Morning")
  tab.click("Pairs")
  keep_as(tab, "Twos")
  tab.click("One chain")
}

test "case 6: plans are refused with a reason, survive a reload, and are used as a pattern is" {
  set_time_limit(15m)
  tab = open_hall()
  tab.click("Pause")
  keep_morning_and_twos(tab)
  keep_as(tab, " morning ")
  expect tab.is_visible("There's already a plan called Morning.")
  tab.click("Use Morning")
  tab.click("Cut Passports callers to the Parking desk")
  drag(tab, looking.plan.gate(0), desk_at(1))
  keep_as(tab, "Again")
  expect tab.is_visible("Morning already has these links.") and tab.value("Plan's name") == "Again"

  tab.click("None")
  tab.reload()
  wait(200ms)
  expect tab.texts(css(".plan > span")) == ["Morning 4 links", "Twos 8 links"]
  expect tab.texts(css("h2")).any(text => text.starts_with("Round 10 "))
  expect tab.texts(css(".spent")) == ["4 of 10"] and tab.is_checked("Let the deputy draw links")
  drag(tab, desk_at(5), desk_at(5))
  tab.click("Use Twos")
  expect has_links(tab, :pairs) and tab.is_visible("At lunch")
  expect not tab.is_checked("Let the deputy draw links")
}

test "a bad name and a fifth plan are refused, and a forgotten plan stays forgotten" {
  tab = open_tab("/")
  keep_as(tab, "  ")
  expect tab.is_visible("A plan needs a name of 1 to 20 characters.")
  for pattern in Pattern.all {
    tab.click(pattern.title)
    keep_as(tab, "My {pattern.title}")
  }

  tab.click("Cut Passports callers to the Parking desk")
  keep_as(tab, "Broken chain")
  expect tab.texts(css(".kept")) == ["4 of 4"] and tab.value("Plan's name") == ""
  tab.click("Cut Parking callers to the Weddings desk")
  keep_as(tab, "Fifth")
  expect tab.is_visible("There's room for 4 plans. Forget one first.")
  tab.click("Forget My Pairs")
  tab.reload()
  expect kept_names(tab) == ["My None", "My One chain", "Broken chain"]
  tab.click("Use My One chain")
  expect has_links(tab, :chain)
}

test "case 8: if a saved plan has eleven links, the page says so and opens without plans" {
  tab = open_tab("/")
  morning = tab.texts(css(".ledger dd"))
  keep_morning_and_twos(tab)
  expect not tab.is_visible(unreadable)
  last_of_twos = `{"kind":7,"desk":6}`
  three_more = `{"kind":0,"desk":2},{"kind":0,"desk":3},{"kind":0,"desk":4}`
  text = tab.stored(:local, "plans") else ""
  tab.store(:local, "plans", text.replace(last_of_twos, "{last_of_twos},{three_more}"))
  tab.reload()
  expect tab.has_text(css(".toast"), unreadable) and tab.has_text(css(".plans"), unreadable)
  expect kept_names(tab).is_empty() and tab.texts(css(".ledger dd")) == morning
  keep_as(tab, "Fresh")
  expect not tab.has_text(css(".plans"), unreadable)
  tab.reload()
  expect kept_names(tab) == ["Fresh"] and not tab.is_visible(unreadable)
}

test "if saving fails the page says so, until a save works" {
  unsaved = "The plans couldn't be saved, so a reload will undo this change."
  tab = open_tab("/")
  tab.set_storage_full(true)
  keep_as(tab, "Morning")
  expect tab.is_visible(unsaved) and kept_names(tab) == ["Morning"]
  tab.set_storage_full(false)
  tab.click("Pairs")
  keep_as(tab, "Twos")
  expect not tab.is_visible(unsaved)
  tab.reload()
  expect kept_names(tab) == ["Morning", "Twos"]
}

test "two tabs share their plans, and neither loses the other's" {
  (first, second) = (open_tab("/"), open_tab("/"))
  keep_as(first, "Morning")
  second.click("Pairs")
  keep_as(second, "MORNING")
  expect second.is_visible("There's already a plan called Morning.")
  keep_as(second, "Twos")
  first.click("Forget Morning")
  expect kept_names(first) == ["Twos"] and kept_names(second) == ["Twos"]
}
