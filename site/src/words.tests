import ./departments
import ./rules/hall { Hall, count_by_kind }
import ./rules/helpers {
  Day, Group, complaints, covered_by_passports, fresh_hall, gardens, housing, link, parking,
  passports, pets, taxes, weddings,
}
import ./sparks

test "a chain is told from the idle desk to the swamped queue" {
  var hall = fresh_hall([link(0, 1), link(1, 2)], none, [9, 5, 4])
  [chain] = hall.run_round().chains[..] else never
  expect for_chain(chain) == "Spare time at Weddings passed to Parking → Passports."
  expect for_chain([]) == "No desk had to cover for another."
}

// Tells a round in which Passports covers for this many overdue callers from Complaints.
fn story(overdue: Int, more_links: [Link], others: [Group], favored: Kind? = none) -> Text {
  var hall = covered_by_passports(
    more_links,
    [Group { kind: complaints, count: overdue, wait: 10 }] + others,
  )
  hall.favored = favored
  for_round(hall.run_round())
}

test "a desk that gave way to overdue callers is said to have, and had no spare time" {
  expect story(3, [], []) == "Passports gave way to overdue callers."
  expect story(0, [], []) == "No desk had to cover for another."
}

test "spare time that reaches overdue callers is credited to the desk that really had it" {
  expect story(3, [link(passports, parking)], [Group { kind: parking, count: 2 }])
    == "Spare time at Parking passed to Passports → Complaints."
}

test "every queue that gave way is named" {
  expect story(5, [link(passports, parking)], [Group { kind: parking, count: 2 }])
    == "Passports and Parking gave way to overdue callers."
  busy = [Group { kind: parking, count: 5 }, Group { kind: 2, count: 5 }]
  expect story(3, [link(passports, parking), link(parking, 2)], busy)
    == "Passports, Parking and Weddings gave way to overdue callers."
}

test "spare time elsewhere in the hall is still told" {
  expect story(3, [link(3, 4)], [Group { kind: 3, count: 6 }])
    == "Passports gave way to overdue callers. Spare time at Taxes passed to Gardens."
}

fn fresh_story(links: [Link], favored: Kind?, waiting: [Int]) -> Text {
  var hall = fresh_hall(links, favored, waiting)
  for_round(hall.run_round())
}

const nothing_to_tell = "No desk had to cover for another."

test "a queue that got less than its share gave way to the favored one" {
  links = [link(passports, parking)]
  expect fresh_story(links, passports, [8, 5]) == "Parking gave way to Passports."
  expect fresh_story(links, passports, [20, 5]) == "Parking gave way to Passports."
  expect fresh_story(links, parking, [8, 5]) == nothing_to_tell
  expect fresh_story(links, none, [8, 5]) == nothing_to_tell
}

test "nobody gives way if a chain covers, and its spare time is told" {
  links = [link(passports, parking), link(parking, weddings)]
  told = fresh_story(links, passports, [8, 5, 2])
  expect told == "Spare time at Weddings passed to Parking → Passports."
  expect told == fresh_story(links, none, [8, 5, 2])
  expect fresh_story(links, passports, [8, 5, 5]) == "Parking and Weddings gave way to Passports."
}

test "a queue that only loses spare clerks hasn't given way" {
  expect fresh_story([link(passports, parking), link(weddings, parking)], passports, [7, 2, 30])
    .starts_with("Spare time at Parking passed to ")
}

test "nobody gives way to a queue that no open desk can serve" {
  var hall = covered_by_passports([], [Group { kind: complaints, count: 3 }])
  hall.favored = complaints
  var unlinked = copy hall
  unlinked.office.cut(link(complaints, passports))
  expect for_round(hall.run_round()) == "Passports gave way to Complaints."
  expect for_round(unlinked.run_round()) == nothing_to_tell
}

test "the favored queue isn't blamed for what overdue callers would have taken anyway" {
  told = "Passports gave way to overdue callers."
  expect story(3, [], [Group { kind: housing, count: 9 }], favored: housing) == told
  expect story(3, [], [], favored: complaints) == told
  expect story(3, [], [], favored: passports) == told
}

test "overdue callers aren't blamed for what the favored queue took" {
  others = [Group { kind: parking, count: 8 }, Group { kind: weddings, count: 5 }]
  expect story(3, [link(parking, weddings)], others, favored: parking)
    == "Passports gave way to overdue callers. Weddings gave way to Parking."
}

test "a queue that lost clerks to both is said to have" {
  expect story(3, [], [Group { kind: complaints, count: 1 }], favored: complaints)
    == "Passports gave way to Complaints and to overdue callers."

  // Passports gets just its own share, but with nobody first the two would have split the loss.
  expect story(
    3,
    [link(passports, parking)],
    [Group { kind: parking, count: 5 }],
    favored: passports,
  ) == "Parking gave way to Passports and to overdue callers."
}

test "one round can have both reasons to give way, a chain of spare time and three halos" {
  var hall = covered_by_passports(
    [link(parking, weddings), link(gardens, taxes), link(pets, taxes)],
    [
      Group { kind: complaints, count: 3, wait: 10 },
      Group { kind: parking, count: 8 },
      Group { kind: weddings, count: 5 },
      Group { kind: gardens, count: 7 },
      Group { kind: taxes, count: 2 },
      Group { kind: pets, count: 20 },
    ],
  )
  hall.favored = parking
  round = hall.run_round()
  expect count_by_kind(round) == [2, 8, 2, 5, 2, 8, 0, 3]
  expect for_round(round)
    == "Passports gave way to overdue callers. Weddings gave way to Parking. "
      + "Spare time at Taxes passed to Pets."
  expect round.shortages.map(for_shortage)
    == ["8 callers, 5 clerks", "13 callers, 10 clerks", "29 callers, 15 clerks"]
}

test "neither the line nor a spark credits a link that nobody took" {
  opening = [link(0, 1), link(1, 2), link(2, 3), link(5, 6)]
  links = opening[..] + [link(housing, weddings), link(housing, passports)]
  var hall = fresh_hall(links, none, [10, 3, 4, 1, 3, 26, 3, 4])
  round = hall.run_round()
  from_housing = round.calls.filter(call => call.kind == housing)
  expect round.calls.size == 37 and from_housing.map(call => Int(desk_of(call.clerk))) == [2, 2, 2]
  expect for_round(round) is "Spare time at Gardens passed to Weddings → Housing → Pets."
    | "Spare time at Gardens passed to Weddings → Parking → Passports."
  expect not round.chains.flat_map(sparks.route).has(link(housing, passports))
}

// Parking's one free clerk is first given to Passports, and then taken back for Gardens.
test "a round whose steps moved a clerk twice still tells of the links that it ended up using" {
  links = [link(passports, parking), link(passports, weddings), link(3, parking)]
  var hall = fresh_hall(links, none, [6, 4, 4, 6])
  round = hall.run_round()
  expect round.chains.map(for_chain).sorted()
    == ["Spare time at Parking passed to Gardens.", "Spare time at Weddings passed to Passports."]
}

// The links that a reader takes the line to speak of. "Spare time at Gardens passed to Weddings →
// Housing." says that Weddings callers went to the Gardens desk, and Housing's to the Weddings
// desk.
fn links_told(line: Str) -> List<Link> {
  chain = line.cut_text("Spare time at ").1 else return []
  named = chain
    .replace(" passed to", "")
    .replace(" →", "")
    .replace(".", "")
    .words()
    .list()
    .map(
      name => departments.Department.all.find_where(department => department.title == name)
        else panic("not a department")
    )
  List.filled_by(named.size - 1, at => link(named[at + 1], named[at]))
}

test "the line and the sparks tell only of links that were taken, and don't deny that any was" (
  day: Day,
) {
  set_time_limit(120s)
  var hall = day.start()
  for turn in day.turns[..min(day.turns.size, 12)] {
    // The day's own queues are long and overdue, and short ones leave more time to spare.
    var fresh = Hall(hall.office)
    turn.prepare(edit fresh)
    turn.prepare(edit hall)
    for round in [fresh.run_round(), hall.run_round()] {
      taken = round.calls
        .map(call => link(call.kind, desk_of(call.clerk)))
        .filter(way => way.kind != way.desk)
      expect links_told(for_round(round)).all(told => taken.has(told))
      expect round.chains.flat_map(sparks.route).all(leg => leg.kind == leg.desk or taken.has(leg))
      expect taken.is_empty() or for_round(round) != nothing_to_tell
    }
  }
}
