import test_tabs { BoundingBox, BrowserTab, css, open_tab, role, wait }
import ./looking {
  along, count_wearing, count_white, deputy_switch, desk_at, drag, is_in_round, is_inside, look,
  open_hall, overlaps, phone_sizes, point_at, run_to_round, shows_link,
}
import ./patterns { Pattern }
import ./plans { saved_plan, saved_plans }
import ./words

with test_tabs

const unreadable = "The saved plans couldn't be read, so the page opened without them."

fn keep_as(tab: BrowserTab, name: Str) {
  tab.type("Plan's name", name)
  tab.press_in("Plan's name", "enter")
}

fn kept_names(tab: BrowserTab) -> List<Text> { tab.texts(css(".plan b")) }

fn has_links(tab: BrowserTab, pattern: Pattern) -> Bool {
  tab.count(css("button.token")) == pattern.links().size
    and pattern.links().all(link => tab.is_visible("Cut {words.for_link(link)}"))
}

fn keep_morning_and_twos(tab: BrowserTab) {
  keep_as(tab, "Morning")
  tab.click("Pairs")
  keep_as(tab, "Twos")
  tab.click("One chain")
}

test "plans are refused with a reason, survive a reload, and are used as a pattern is" {
  set_time_limit(15m)
  tab = open_hall()
  tab.click("Pause")
  keep_morning_and_twos(tab)
  keep_as(tab, " morning ")
  expect tab.is_visible("There's already a plan called Morning.")
  tab.click("Use Morning")
  tab.click("Cut Passports callers to the Parking desk")
  drag(tab, looking.fitted.gate(0), desk_at(1))
  keep_as(tab, "Again")
  expect tab.is_visible("Morning already has these links.") and tab.value("Plan's name") == "Again"

  tab.click("None")
  tab.reload()
  wait(200ms)
  expect tab.texts(css(".plan > span")) == ["Morning 4 links", "Twos 8 links"]
  expect is_in_round(tab, 10)
  expect tab.texts(css(".spent")) == ["4 of 10"] and tab.is_checked(deputy_switch)
  drag(tab, desk_at(5), desk_at(5))
  tab.click("Use Twos")
  expect has_links(tab, :pairs) and tab.is_visible("At lunch")
  expect not tab.is_checked(deputy_switch)
}

test "a bad name and a fifth plan are refused, and a forgotten plan stays forgotten" {
  tab = open_tab("/")
  keep_as(tab, "  ")
  expect tab.is_visible("A plan needs a name of 1 to 20 characters.")
  for pattern in Pattern.all {
    tab.click(pattern.title)
    keep_as(tab, "My {pattern.title}")
  }

  tab.click("Cut Passports callers to the Parking desk")
  keep_as(tab, "Broken chain")
  expect tab.texts(css(".kept")) == ["4 of 4"] and tab.value("Plan's name") == ""
  tab.click("Cut Parking callers to the Weddings desk")
  keep_as(tab, "Fifth")
  expect tab.is_visible("There's room for 4 plans. Forget one first.")
  tab.click("Forget My Pairs")
  tab.reload()
  expect kept_names(tab) == ["My None", "My One chain", "Broken chain"]
  tab.click("Use My One chain")
  expect has_links(tab, :chain)
}

fn expect_refusal(tab: BrowserTab, name: Str, reason: Str) {
  keep_as(tab, name)
  expect tab.count(css(".toast")) == 1 and tab.is_visible(reason)
  tab.click("Dismiss")
  wait(1s)
}

test "Keep gives only the first reason that applies, and allows a Cyrillic look-alike" {
  tab = open_tab("/")
  keep_as(tab, "a")
  expect_refusal(tab, "A", "There's already a plan called a.")
  expect_refusal(tab, "", "A plan needs a name of 1 to 20 characters.")
  for (pattern, name) in [("Pairs", "\u{430}"), ("None", "b"), ("One chain", "c")] {
    tab.click(pattern)
    keep_as(tab, name)
  }

  expect kept_names(tab) == ["a", "\u{430}", "b", "c"]
  expect_refusal(tab, "", "There's room for 4 plans. Forget one first.")
}

test "if a saved plan has eleven links, the page says so and opens without plans" {
  tab = open_tab("/")
  morning = tab.texts(css(".ledger dd"))
  keep_morning_and_twos(tab)
  expect not tab.is_visible(unreadable)
  pairs = Pattern.pairs.links().map(link => (Int(link.kind), Int(link.desk)))
  (twos, eleven) = (saved_plan("Twos", pairs), saved_plan("Twos", pairs + [(0, 2), (0, 3), (0, 4)]))
  tab.store(:local, "plans", (tab.stored(:local, "plans") else "").replace(twos, eleven))
  tab.reload()
  expect tab.has_text(css(".toast"), unreadable) and tab.has_text(css(".plans"), unreadable)
  expect kept_names(tab).is_empty() and tab.texts(css(".ledger dd")) == morning
  keep_as(tab, "Fresh")
  expect not tab.has_text(css(".plans"), unreadable)
  tab.reload()
  expect kept_names(tab) == ["Fresh"] and not tab.is_visible(unreadable)
}

test "if saving fails the page says so, until a save works" {
  unsaved = "The plans couldn't be saved, so a reload will undo this change."
  tab = open_tab("/")
  tab.set_storage_full(true)
  keep_as(tab, "Morning")
  expect tab.is_visible(unsaved) and kept_names(tab) == ["Morning"]
  tab.set_storage_full(false)
  tab.click("Pairs")
  keep_as(tab, "Twos")
  expect not tab.is_visible(unsaved)
  tab.reload()
  expect kept_names(tab) == ["Morning", "Twos"]
}

test "two tabs share their plans, and neither loses the other's" {
  (first, second) = (open_tab("/"), open_tab("/"))
  keep_as(first, "Morning")
  second.click("Pairs")
  keep_as(second, "MORNING")
  expect second.is_visible("There's already a plan called Morning.")
  keep_as(second, "Twos")
  first.click("Forget Morning")
  expect kept_names(first) == ["Twos"] and kept_names(second) == ["Twos"]
}

test "the page refuses a name that shows as nothing, and keeps an emoji whole" {
  tab = open_tab("/")
  keep_as(tab, "\u{200b}")
  expect tab.is_visible("A plan needs a name of 1 to 20 characters.") and kept_names(tab).is_empty()
  keep_as(tab, "👩\u{200d}💼")
  expect kept_names(tab) == ["👩\u{200d}💼"]
}

test "plans that were saved under blank or look-alike names open, and each stands by itself" {
  set_time_limit(15m)
  at = each(0..3)
  tab = open_tab("/")
  written = [
    saved_plan("\u{200b}", []),
    saved_plan("a b", [(0, 1)]),
    saved_plan("a  b", [(0, 1), (5, 6)]),
  ]

  sizes: List<Text> = ["0 links", "1 link", "2 links", "4 links"]
  tab.store(:local, "plans", saved_plans(written))
  tab.reload()
  expect tab.texts(css(".plan small")) == sizes[..3] and not tab.is_visible(unreadable)
  keep_as(tab, "Morning")
  tab.reload()
  expect tab.texts(css(".plan small")) == sizes and not tab.is_visible(unreadable)

  tab.click(css(".plan:nth-child({at + 1}) button", text: "Use"))
  expect tab.texts(css(".spent")) == ["{at} of 10"]
  tab.click("Compare")
  tab.click(css(".totals tbody tr:nth-child({at + 3})"))
  expect tab.texts(css(".changes")) == ["New: none", "To be cut: none"] and totals(tab).size == 8
  tab.click(css(".plan:nth-child({at + 1}) button", text: "Forget"))
  tab.reload()
  expect tab.texts(css(".plan small")) == sizes.filter(size => size != sizes[at])
}

// Each row of a table, with its cells parted by commas.
fn rows_of(tab: BrowserTab, cells: Str) -> List<Text> {
  tab.texts(css(cells)).chunks(6).map(row => row.join(", "))
}

fn totals(tab: BrowserTab) -> List<Text> { rows_of(tab, ".totals tbody td") }

fn queues(tab: BrowserTab) -> List<Text> { rows_of(tab, ".queues tbody td") }

const first_ten_rounds: List<Text> = [
  "As it happened, 346, 0, 19, 0.3, 3",
  "Present links Best, 364, 0, 1, 0.0, 1",
  "Morning, 346, 0, 19, 0.3, 3",
  "Twos, 320, 0, 45, 0.6, 3",
  "No links, 300, 0, 65, 0.9, 4",
  "All 56 links, 365, 0, 0, 0.0, 0",
]

test "the table covers the first ten rounds, and marks the chain" {
  tab = open_tab("/")
  keep_morning_and_twos(tab)
  tab.click("Compare")
  expect tab.texts(css(".stretch")) == ["Rounds 1 to 10: 0 waiting at the start, and 365 came."]
  expect rows_of(tab, ".totals th")
    == ["Links, Served, Turned away, Still waiting, Average wait, Longest wait"]
  expect totals(tab) == first_ten_rounds and queues(tab).is_empty()
  tab.click("Morning")
  expect queues(tab) == [
    "Passports, 84, 0, 0, 0.0, 0",
    "Parking, 39, 0, 0, 0.0, 0",
    "Weddings, 37, 0, 0, 0.0, 0",
    "Gardens, 4, 0, 0, 0.0, 0",
    "Taxes, 41, 0, 0, 0.0, 0",
    "Pets, 62, 0, 19, 1.3, 3",
    "Housing, 38, 0, 0, 0.0, 0",
    "Complaints, 41, 0, 0, 0.0, 0",
  ]

  expect tab.texts(css(".changes")) == [
    "New: none",
    "To be cut: Gardens → Taxes Taxes → Pets Housing → Complaints Complaints → Passports",
  ]

  expect has_links(tab, :chain)

  // Alone, the desk serves five in each of the ten rounds.
  tab.click("No links")
  expect queues(tab)[0].starts_with("Passports, 50, 0, 34, ")
    and tab.is_visible("No links, by queue")
}

// Follows the example in README.md from its third step.
fn try_two_links_for_pets(tab: BrowserTab, hint: Str) {
  for (desk, name) in [(4, "Via Taxes"), (3, "Via Gardens")] {
    tab.hover(css(".name", text: "Pets"))
    tab.pointer_down()
    point_at(tab, desk_at(desk))
    expect tab.has_text(css(".hint"), hint)
    tab.pointer_up()
    tab.type("Plan's name", name)
    tab.click("Keep")
    if desk == 4 { drag(tab, along(5, 4)[15], along(5, 4)[15]) }
  }

  tab.click("Pairs")
  tab.click("Compare")
}

test "README.md's example gives its table" {
  set_time_limit(15m)
  tab = open_hall()
  tab.click("Pause")
  expect tab.texts(css(".halo-sign")) == ["29 callers, 10 clerks"]
  try_two_links_for_pets(tab, hint: ": 2 more served this round")
  expect totals(tab) == [
    "As it happened, 346, 0, 19, 0.3, 3",
    "Present links, 320, 0, 45, 0.6, 3",
    "Via Taxes, 355, 0, 10, 0.2, 2",
    "Via Gardens Best, 365, 0, 0, 0.0, 0",
    "No links, 300, 0, 65, 0.9, 4",
    "All 56 links, 365, 0, 0, 0.0, 0",
  ]
}

test "README.md's example ranks the links the same way after five seconds" {
  set_time_limit(15m)
  tab = open_hall()
  wait(4800ms)
  tab.click("Pause")
  expect is_in_round(tab, 13)
  try_two_links_for_pets(tab, hint: "more served this round")
  [happened, pairs, taxes, gardens, untrained, trained] = tab.texts(
    css(".totals tbody td:nth-child(4)")
  ).filter_map(waiting => waiting.to_int())[..] else panic("a row is missing")
  expect trained == 0 and 0 == gardens < taxes < happened < pairs < untrained
  expect totals(tab)[3].starts_with("Via Gardens Best, ") and tab.count(css(".best")) == 1
}

test "the table holds still until the next Compare, which clears the choice" {
  tab = open_tab("/")
  keep_morning_and_twos(tab)
  tab.click("Compare")
  tab.click("Twos")
  tab.click("Forget Twos")
  tab.click("Use Morning")
  expect totals(tab) == first_ten_rounds and tab.is_visible("Twos, by queue")
  tab.click("Compare")
  expect totals(tab)[1..4] == [
    "Present links Best, 346, 0, 19, 0.3, 3",
    "Morning Best, 346, 0, 19, 0.3, 3",
    "No links, 300, 0, 65, 0.9, 4",
  ]

  expect queues(tab).is_empty()
  tab.click("Close the comparison")
  expect totals(tab).is_empty() and tab.is_focused("Compare")
}

test "a plan can have the name of another row" {
  tab = open_tab("/")
  keep_as(tab, "No links")
  tab.click("Compare")
  tab.click(css(".row-link.kept"))
  expect totals(tab).size == 5 and queues(tab)[0] == "Passports, 84, 0, 0, 0.0, 0"
}

test "the keyboard reaches each row, and Escape clears the choice and then closes the table" {
  tab = open_tab("/")
  keep_as(tab, "Morning")
  tab.press("tab")
  tab.press("tab")
  tab.press("enter")
  for _ in 0..8 {
    if not tab.is_focused("Morning") { tab.press("tab") }
  }

  for _ in 0..2 {
    tab.press("enter")
    expect tab.is_visible("Morning, by queue") and tab.is_focused("Morning")
    tab.press("space")
    expect queues(tab).is_empty()
  }

  tab.press("enter")
  tab.press("escape")
  expect queues(tab).is_empty() and totals(tab).size == 5
  tab.press("escape")
  expect totals(tab).is_empty() and tab.is_focused("Compare")
}

fn preview_a(tab: BrowserTab) {
  keep_as(tab, "A")
  tab.click("Pairs")
  tab.click("Compare")
  tab.click("A")
}

test "a forgotten plan keeps its preview until the next Compare, even if another takes its name" {
  set_time_limit(15m)
  tab = open_hall()
  tab.click("Pause")
  preview_a(tab)
  expect tab.texts(css(".preview")) == ["A 2 new 6 to be cut"]
  tab.click("Forget A")
  keep_as(tab, "A")
  expect tab.texts(css(".plan > span, .preview")) == ["A 2 new 6 to be cut", "A 8 links"]
  tab.click("Compare")
  tab.click(css(".row-link.kept"))
  expect tab.texts(css(".preview")) == ["A 0 new 0 to be cut"]
}

fn expect_escape_to_clear(tab: BrowserTab) {
  before = totals(tab)
  expect tab.count(css(".preview")) == 1 and queues(tab).size == 8 and before.size == 5
  tab.press("escape")
  expect tab.count(css(".preview")) == 0 and queues(tab).is_empty() and totals(tab) == before
}

test "Escape clears the choice after Pause, Use, a new link or the name field" {
  set_time_limit(15m)
  tab = open_hall()
  preview_a(tab)
  for control in ["Pause", "Use A", "Plan's name"] {
    tab.click(control)
    expect_escape_to_clear(tab)
    tab.click("A")
  }

  drag(tab, looking.fitted.gate(7), desk_at(0))
  expect tab.is_visible("Cut Complaints callers to the Passports desk")
  expect_escape_to_clear(tab)

  // With no row chosen, Escape closes the table only from inside it.
  tab.press("escape")
  expect totals(tab).size == 5
}

test "one Escape clears the choice wherever the focus is, even while a tooltip or a toast shows" {
  set_time_limit(15m)
  tab = open_hall()
  tab.click("Pause")
  preview_a(tab)
  tab.click("Manage by keyboard")
  tab.click("Keep")
  tab.focus("Crowds")
  var tooltips = 0, reached = Set<Text>()

  // Tab goes from just after the table, right round the page, to its end.
  for _ in 0..50 {
    if tab.count(css("[data-tip]:focus")) == 1 { wait(400ms) }
    tooltips += tab.count(role(:tooltip))
    for control in [".crowds input", ".toast button", "select", ".plans input", "#by-queue *"] {
      if tab.count(css("{control}:focus")) == 1 { reached.add(control) }
    }

    expect_escape_to_clear(tab)

    // Unlike a real click, this leaves the focus where it is. It scrolls, which hides a tooltip.
    tab.fire_event("A", "click")
    wait(200ms)
    tab.press("tab")
  }

  expect tooltips > 0 and reached.size == 5
}

test "a plan's row dashes its new links and crosses out the rest, until the choice is cleared" {
  set_time_limit(15m)
  tab = open_hall()
  tab.click("Pause")
  keep_morning_and_twos(tab)
  tab.click("Compare")
  tab.click("Twos")
  wait(1s)
  look(tab)
  expect tab.texts(css(".preview")) == ["Twos 4 new 4 to be cut"]

  // Pairs has the first two of these, and the chain has the last two.
  (new, shared, cut) = (along(3, 2), along(4, 5), along(3, 4))
  expect 10 <= count_wearing(tab, new, 3) <= 26 and count_white(tab, new) == 0
  expect count_white(tab, cut) >= 3 and count_white(tab, shared) == 0 and shows_link(tab, 4, 5)

  // The marks follow the hall's links.
  tab.click("Cut Taxes callers to the Pets desk")
  expect tab.texts(css(".preview")) == ["Twos 5 new 4 to be cut"]
  for control in ["Clear the choice", "No links", "Compare", "Close the comparison"] {
    if tab.count(css(".preview")) == 0 { tab.click("Twos") }
    tab.click(control)
    expect tab.count(css(".preview")) == 0
  }

  look(tab)
  expect count_wearing(tab, new, 3) == 0 and count_white(tab, cut) == 0 and shows_link(tab, 3, 4)
}

test "on a phone, the whole floor is in sight beside the table, and no column is cut off" {
  set_time_limit(15m)
  (width, height) = each(phone_sizes)
  tab = open_hall()
  tab.resize(width, height)
  keep_as(tab, "W".repeat(20))
  tab.click("None")
  tab.tap("Compare")
  tab.tap("W".repeat(20))
  wait(200ms)
  window = BoundingBox { x: 0, y: 0, width: F64(width), height: F64(height) }
  (stage, panel) = (tab.bounding_box(css(".stage")), tab.bounding_box(css("aside")))
  expect is_inside(stage, window) and min(stage.width, stage.height) > 250
  expect is_inside(panel, window) and not overlaps(panel, stage)
  expect is_inside(tab.bounding_box(css(".preview")), stage)
  expect overlaps(tab.bounding_box(css("#by-queue h3")), panel)
  for part in ["html", "aside", ".totals", ".queues"] {
    expect not tab.overflows_horizontally(css(part))
  }
}

fn send_to_lunch_or_back(tab: BrowserTab, desk: Str) {
  tab.type("Desk", desk)
  tab.click("Desk at lunch")
}

fn hall_in_words(tab: BrowserTab) -> List<Text> {
  tab.texts(css(".door-sign, .halo-sign, .lunch, .spent, .legend li, .busy, .story, .ledger dd"))
}

test "unchanged links replay as it happened, and comparing leaves the hall alone" {
  set_time_limit(15m)
  (tab, untouched) = (open_hall(), open_hall())
  both = [tab, untouched]
  for each_tab in both {
    each_tab.resize(320, 200)
    each_tab.set_frame_rate(6)
    each_tab.visit("/")
    each_tab.click("Manage by keyboard")
  }

  keep_as(tab, "Morning")
  for each_tab in both { each_tab.click("One chain") }
  for (round, desk) in [(25, "Taxes"), (50, "Parking"), (60, "Taxes"), (110, "Parking")] {
    run_to_round(both, round, "Fast", within: 60s)
    for each_tab in both {
      send_to_lunch_or_back(each_tab, desk)
      if round == 50 { each_tab.click("Sun 1") }
    }
  }

  run_to_round(both, 130, "Fast", within: 60s)
  tab.click("Compare")
  expect tab.has_text(css(".stretch"), "Rounds 31 to 130: ")
  tab.click("As it happened")
  happened = queues(tab)
  tab.click("Present links")
  expect queues(tab) == happened and happened.size == 8
  tab.click("Morning")
  expect queues(tab) != happened
  tab.click("Forget Morning")
  before = tab.texts(css("#results"))
  run_to_round(both, 140, "Fast", within: 60s)
  expect tab.texts(css("#results")) == before and hall_in_words(tab) == hall_in_words(untouched)
}
