import ./rules/helpers { Group, complaints, hall_with, link, office_with, parking, passports }
import ./rules/roster

test "a chain is told from the idle desk to the swamped queue" {
  [chain] = roster.plan(office_with([link(0, 1), link(1, 2)]), [9, 5, 4, 0, 0, 0, 0, 0]).chains[..]
    else never
  expect for_chain(chain) == "Spare time at Weddings passed to Parking → Passports."
  expect for_chain([]) == "No desk had to cover for another."
}

// Tells a round in which Complaints is at lunch, and Passports has five callers and covers for it.
fn story(overdue: Int, more_links: [Link], others: [Group]) -> Text {
  var hall = hall_with(
    [link(complaints, passports)] + more_links,
    [complaints],
    [Group { kind: complaints, count: overdue, wait: 10 }, Group { kind: passports, count: 5 }]
      + others,
  )
  for_round(hall.run_round())
}

test "a desk that gave way to overdue callers is said to have, and had no spare time" {
  expect story(3, [], []) == "Passports gave way to overdue callers."
  expect story(0, [], []) == "No desk had to cover for another."
}

test "spare time that reaches overdue callers is credited to the desk that really had it" {
  expect story(3, [link(passports, parking)], [Group { kind: parking, count: 2 }])
    == "Spare time at Parking passed to Passports → Complaints."
}

test "every queue that gave way is named" {
  expect story(5, [link(passports, parking)], [Group { kind: parking, count: 2 }])
    == "Passports and Parking gave way to overdue callers."
  busy = [Group { kind: parking, count: 5 }, Group { kind: 2, count: 5 }]
  expect story(3, [link(passports, parking), link(parking, 2)], busy)
    == "Passports, Parking and Weddings gave way to overdue callers."
}

test "spare time elsewhere in the hall is still told" {
  expect story(3, [link(3, 4)], [Group { kind: 3, count: 6 }])
    == "Passports gave way to overdue callers. Spare time at Taxes passed to Gardens."
}
