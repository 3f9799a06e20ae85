import ./helpers {
  Group, complaints, covered_by_passports, fresh_hall, hall_with, housing, link, office_with,
  parking, passports, weddings,
}
import ../patterns
import ./office { Desk, Link }

fn arrive_many(edit hall: Hall, kind: Kind, count: Int) {
  for _ in 0..count { _ = hall.arrive(kind) }
}

test "callers go in the order they came, whichever desk they're sent to" {
  var hall = Hall(office_with([link(0, 1)]))
  arrive_many(edit hall, 0, 12)
  round = hall.run_round()
  expect round.calls.map(call => call.caller.ticket) == [0, 1, 2, 3, 4, 5, 6, 7, 8, 9]
  expect round.calls.map(call => Int(desk_of(call.clerk))) == [0, 1, 0, 1, 0, 1, 0, 1, 0, 1]
  expect hall.run_round().calls.map(call => call.caller.ticket) == [10, 11]
}

test "a full queue turns callers away, and counts them" {
  var hall = Hall(office_with([]))
  arrive_many(edit hall, 4, 53)
  _ = hall.run_round()
  counted = hall.lines[4]
  expect (counted.arrived, counted.served, counted.waiting.size, counted.turned_away)
    == (53, 5, 45, 3)
}

test "a round in an empty hall does nothing" {
  var hall = Hall(office_with([link(0, 1)]))
  expect hall.run_round() == Round {}
}

test "a caller is overdue once ten rounds have left them waiting, and those behind them aren't" {
  var hall = Hall(office_with([]))
  hall.office.set_open(7, false)
  arrive_many(edit hall, 7, 2)
  _ = hall.run_round()
  arrive_many(edit hall, 7, 1)
  for _ in 0..8 { _ = hall.run_round() }
  expect hall.overdue()[7] == []
  _ = hall.run_round()
  expect hall.overdue()[7] == [10, 10]
  _ = hall.run_round()
  expect hall.overdue()[7] == [11, 11, 10] and hall.overdue()[0] == []
}

test "an open desk keeps a full queue from becoming overdue" {
  var hall = Hall(office_with([link(1, 0)]))
  for _ in 0..30 {
    for kind in 0..2 { arrive_many(edit hall, kind, 50) }
    expect hall.overdue() == duties.nobody_overdue
    _ = hall.run_round()
  }
}

pub fn count_by_kind(round: Round) -> List<Int> {
  List.filled_by(8, kind => round.calls.count(call => call.kind == kind))
}

test "a desk turns from its own queue for callers who have waited ten rounds, and not nine" {
  var early = covered_by_passports([], [Group { kind: complaints, count: 3, wait: 9 }])
  expect count_by_kind(early.run_round()) == [5, 0, 0, 0, 0, 0, 0, 0]
  var late = covered_by_passports([], [Group { kind: complaints, count: 3, wait: 10 }])
  expect count_by_kind(late.run_round()) == [2, 0, 0, 0, 0, 0, 0, 3]
}

test "only the overdue callers go first, and not those behind them" {
  var hall = covered_by_passports(
    [],
    [
      Group { kind: complaints, count: 2, wait: 10 },
      Group { kind: complaints, count: 20, wait: 3 },
    ],
  )
  expect hall.demand()[complaints] == 22 and hall.overdue()[complaints].size == 2
  expect count_by_kind(hall.run_round()) == [3, 0, 0, 0, 0, 0, 0, 2]
}

test "a chain covers for the desk that serves overdue callers" {
  var hall = covered_by_passports(
    [link(passports, parking)],
    [Group { kind: complaints, count: 3, wait: 10 }, Group { kind: parking, count: 2 }],
  )
  round = hall.run_round()
  expect count_by_kind(round) == [5, 2, 0, 0, 0, 0, 0, 3]
  expect round.calls.count(call => call.kind == passports and desk_of(call.clerk) == parking) == 3
}

test "when the overdue leave too few clerks for the desks' own shares, the longest goes first" {
  var hall = covered_by_passports(
    [link(passports, parking)],
    [Group { kind: complaints, count: 5, wait: 10 }, Group { kind: parking, count: 2 }],
  )
  expect count_by_kind(hall.run_round()) == [4, 1, 0, 0, 0, 0, 0, 5]
}

test "overdue callers go by their own waits, whatever their kind and however long their queue" {
  var hall = hall_with(
    [link(complaints, passports), link(housing, passports)],
    [complaints, housing],
    [
      Group { kind: passports, count: 5 },
      Group { kind: complaints, count: 2, wait: 14 },
      Group { kind: complaints, count: 30, wait: 10 },
      Group { kind: housing, count: 4, wait: 12 },
    ],
  )
  expect count_by_kind(hall.run_round()) == [0, 0, 0, 0, 0, 0, 3, 2]
}

test "overdue callers still go first once their own desk is back, and count toward its share" {
  var hall = covered_by_passports(
    [],
    [Group { kind: complaints, count: 8, wait: 11 }, Group { kind: complaints, count: 10 }],
  )
  hall.office.set_open(complaints, true)
  expect count_by_kind(hall.run_round()) == [2, 0, 0, 0, 0, 0, 0, 8]
}

test "a queue that no open desk can serve stays overdue, and holds up nobody" {
  var hall = covered_by_passports([], [Group { kind: complaints, count: 4, wait: 30 }])
  hall.office.cut(link(complaints, passports))
  expect count_by_kind(hall.run_round()) == [5, 0, 0, 0, 0, 0, 0, 0]
  expect hall.overdue()[complaints].size == 4
}

fn served_from(links: [Link], favored: Kind?, waiting: [Int]) -> List<Int> {
  var hall = fresh_hall(links, favored, waiting)
  count_by_kind(hall.run_round())[..waiting.size]
}

test "the favored queue takes as many of a linked desk's clerks as it can use" {
  links = [link(passports, parking)]
  expect served_from(links, none, [8, 5]) == [5, 5]
  expect served_from(links, parking, [8, 5]) == [5, 5]
  expect served_from(links, passports, [8, 5]) == [8, 2]
  expect served_from(links, passports, [20, 5]) == [10, 0]
}

test "a chain covers for the desk that serves the favored queue" {
  links = [link(passports, parking), link(parking, weddings)]
  expect served_from(links, passports, [8, 5, 2]) == [8, 5, 2]
}

test "the favored queue has spare clerks before a longer one" {
  links = [link(passports, parking), link(weddings, parking)]
  expect served_from(links, none, [7, 2, 30]) == [5, 2, 8]
  expect served_from(links, passports, [7, 2, 30]) == [7, 2, 6]
}

test "the favored queue goes first while its desk is at lunch, if it's linked" {
  var hall = covered_by_passports([], [Group { kind: complaints, count: 3 }])
  hall.favored = complaints
  var unlinked = copy hall
  unlinked.office.cut(link(complaints, passports))
  expect count_by_kind(hall.run_round()) == [2, 0, 0, 0, 0, 0, 0, 3]
  expect count_by_kind(unlinked.run_round()) == [5, 0, 0, 0, 0, 0, 0, 0]
}

test "with all 56 links, the others share the clerks who are left" {
  waiting = [30, 5, 5, 5, 5, 5, 5, 5]
  expect served_from(patterns.every_link(), none, waiting) == [5, 5, 5, 5, 5, 5, 5, 5]
  expect served_from(patterns.every_link(), passports, waiting) == [30, 2, 2, 2, 1, 1, 1, 1]
}

test "overdue callers go ahead of the favored queue, and those behind them don't" {
  var hall = hall_with(
    [link(passports, parking)],
    [],
    [
      Group { kind: passports, count: 20 },
      Group { kind: parking, count: 2, wait: 10 },
      Group { kind: parking, count: 9, wait: 9 },
    ],
  )
  hall.favored = passports
  expect count_by_kind(hall.run_round())[..2] == [8, 2]
}

test "a favored queue that never empties doesn't keep its neighbor waiting for ever" {
  var hall = fresh_hall([link(passports, parking)], passports, [0, 3])
  for round in 0..=10 {
    arrive_many(edit hall, passports, 20)
    expect count_by_kind(hall.run_round())[..2] == if round < 10 { [10, 0] } else { [7, 3] }
  }
}

type Event = crowd(Kind, u8) | toggle(Link) | open(Desk, Bool) | favor(Kind?) | round

test "whatever happens, each ticket is called once, in order, to a desk with the skill" (
  events: List<Event>,
) {
  var hall = Hall(Office(budget: 100)), given = [0; 8], next = [0; 8]
  for event in events {
    match event {
      :crowd(kind, count) => for _ in 0..count % 70 {
        if hall.arrive(kind) is not none { given[kind] += 1 }
      }
      :toggle(trained) => if hall.office.has_skill(trained) {
        hall.office.cut(trained)
      } else {
        hall.office.train(trained)
      }
      :open(desk, is_open) => hall.office.set_open(desk, is_open)
      :favor(kind) => hall.favored = kind
      :round => for call in hall.run_round().calls {
        desk = call.clerk % 8
        expect desk == call.kind or hall.office.links.has(link(call.kind, desk))
        expect hall.office.is_open[desk] and call.caller.ticket == next[call.kind]
        next[call.kind] += 1
      }
    }
  }

  for kind in 0..8 {
    expect given[kind] == next[kind] + hall.lines[kind].waiting.size
  }
}
