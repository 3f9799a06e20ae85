import ./words
import ./layout { angle_of, angle_of_clerk, visitor_ring }
import ./rules/advice
import ./rules/helpers { link }
import ./rules/office { Kind, Refusal }

test "the figures in each queue are the hall's callers, in order, and they set out in order" {
  var world = World(1), last_out = [-1; 8]
  world.move_surge(1, angle_of(0))
  for _ in 0..1500 {
    world.advance(0.03)
    for kind, queue in world.crowd.queues {
      uncalled = queue.filter(queuer => queuer.summons is none).map(queuer => queuer.figure.number)
      expect uncalled == world.hall.lines[kind].waiting.map(caller => caller.ticket)
    }

    for visitor in world.crowd.visitors {
      (kind, ticket) = (visitor.figure.kind, visitor.figure.number)
      if visitor.time > 0.031 or ticket <= last_out[kind] { continue }
      expect last_out[kind] == -1 or ticket == last_out[kind] + 1
      last_out[kind] = ticket
    }
  }

  expect last_out[0] > 300 and world.hall.lines[0].turned_away > 0
}

test "a visitor ends up across the counter from their clerk, who has nobody else there" {
  var world = World(1)
  for _ in 0..100 {
    world.advance(0.1)
    at_desks = world.crowd.visitors.filter(
      visitor => crowd.walk_time <= visitor.time <= crowd.walk_time + crowd.desk_time
    )
    expect at_desks.size > 15
    for visitor in at_desks {
      expect (
        visitor.figure.at - world.layout.at(angle_of_clerk(visitor.clerk), visitor_ring)
      ).length() < 0.01
      expect at_desks.count(other => other.clerk == visitor.clerk) == 1
    }
  }
}

test "visitors keep their places at the desks when a paused hall changes shape" {
  var world = World(1)
  world.resize(Layout(400, 900))
  at_desks = world.crowd.visitors.filter(visitor => visitor.time > crowd.walk_time)
  expect at_desks.size > 15
  for visitor in at_desks {
    expect (world.layout.polar(visitor.figure.at).ring - visitor_ring).abs() < 0.01
  }
}

test "an eleventh link is refused even after a \"what if?\", and every pattern still fits" {
  var full = World(1)
  for desk in 0..6 { full.obey(:train(link(7, desk))) }
  expect advice.gain(link(5, 3), full.hall.office, full.round.demand) > 0
  expect full.obey(:train(link(5, 3))) fails Refusal.over_budget
  for pattern in Pattern.all {
    var world = copy full
    world.obey(:adopt(pattern))
    expect world.hall.office.links == pattern.links()
  }
}

test "the hall and its rivals get just the callers that the same street sends by itself" {
  var world = World { hall: Hall(Office(link_budget)), street: Street(7) }, alone = Street(7)
  var sent = [0; 8]
  for _ in 0..2000 {
    world.advance(0.02)
    for kind in alone.step(0.02) { sent[kind] += 1 }
  }

  expect world.hall.ledger().turned_away > 0
  for hall in [world.hall, world.rivals.untrained, world.rivals.fully_trained] {
    expect hall.lines.map(line => line.arrived) == sent[..] and hall.rounds == world.hall.rounds
  }
}

type Play = order(Order) | surge(Kind, Kind) | crowds(u8) | resize(u8, u8) | wait(u8)

test "however it's played, everyone in the hall is shown once, at a real place" (
  plays: List<Play>,
) {
  set_time_limit(120s)
  var world = World { hall: Hall(Office(link_budget)), street: Street(1) }
  for play in plays[..min(plays.size, 12)] {
    match play {
      :order(order) => world.obey(order) catch _ {}
      :surge(index, door) => world.move_surge(index % 3, angle_of(door))
      :crowds(tenths) => world.set_trickle(2 + F32(tenths % 31) / 10)
      :resize(width, height) => world.resize(Layout(F32(width) + 1, F32(height) + 1))
      :wait(time) => world.advance(F32(time) / 100)
    }

    figures = world.crowd.queues.flat_map(queue => queue.map(queuer => queuer.figure))
      + world.crowd.visitors.map(visitor => visitor.figure)
    expect Set.of(figures.map(figure => (figure.kind, figure.number))).size == figures.size
    expect figures.all(figure => world.layout.polar(figure.at).ring < 103)
    expect world.crowd.queues.sum(queue => queue.count(queuer => queuer.summons is none))
      == world.hall.ledger().waiting
  }
}

fn longest_wait(hall: Hall) -> Int {
  hall.lines.flat_map(line => line.waiting.map(caller => hall.rounds - caller.since)).max() else 0
}

test "with one chain, the largest crowds and any desk at lunch, no wait passes 15" {
  set_time_limit(120s)
  desk = each(0..8)
  var world = World(1), longest = 0
  world.obey(:adopt(:chain))
  world.set_trickle(5)
  world.obey(:toggle_lunch(desk))
  last_round = world.hall.rounds + 200
  while world.hall.rounds < last_round {
    world.advance(0.5)
    longest = max(longest, longest_wait(world.hall))
  }

  expect 10 <= longest <= 15
}

test "no spark sets out from a desk whose own callers were left waiting" {
  var world = World(1), rounds_given_way = 0, sparks_seen = 0
  world.obey(:adopt(:chain))
  world.obey(:toggle_lunch(5))
  for _ in 0..100 {
    world = World { ..world, sparks: [] }
    world.welcome_callers(1)
    world.call_round()
    for spark in world.sparks {
      expect world.hall.lines[office.desk_of(spark.source)].waiting.is_empty()
    }

    rounds_given_way += Int(not world.round.gave_way.to_overdue.is_empty())
    sparks_seen += world.sparks.size
  }

  expect rounds_given_way > 10 and sparks_seen > 10
}

test "the stretch has everyone who came before the latest round, and nobody who came after it" {
  world = World(1)
  expect world.stretch.start.rounds == 0 and world.stretch.rounds.size == 10
  expect world.stretch.end().ledger().arrived == 365 and world.hall.ledger().arrived > 365
}

test "a lunch that ends before a round is called isn't in the stretch" {
  var world = World(1)
  world.obey(:toggle_lunch(2))
  world.advance(1)
  world.obey(:toggle_lunch(2))
  world.obey(:toggle_lunch(3))
  world.advance(0.2)
  world.obey(:toggle_lunch(3))
  world.advance(0.8)
  expect world.stretch.rounds[9..].map(played => played.hall.office.is_open.find(false))
    == [none, some(2), none]
}

// The figures were taken from the program as it was before a queue could be put first.
test "with nobody first, a crowded day with a lunch has the calls, chains and lines that it had" {
  set_time_limit(120s)
  var world = World(1), digest: u32 = 0
  world.obey(:adopt(:chain))
  world.set_trickle(4.5)
  for round in 11..=200 {
    if round is 60 | 150 { world.obey(:toggle_lunch(5)) }
    world.advance(1)
    numbers = world.round.calls.flat_map(call => [Int(call.clerk), call.kind, call.caller.ticket])
      + world.round.chains.flat_map(chain => chain.map(shift => Int(shift.clerk)))
    for number in numbers { digest = digest *% 31 +% u32(number) }
    for byte in words.for_round(world.round).bytes { digest = digest *% 31 +% u32(byte) }
  }

  expect digest == 2_687_797_945
  expect world.rivals.untrained.ledger().served == 7049
  expect world.rivals.fully_trained.ledger().served == 7513
}

test "a choice replaces the last, counts from the next round, and outlasts every other order" {
  var world = World(1), untouched = World(1)
  world.obey(:favor(0))
  world.obey(:favor(5))
  expect world.round.favored is none and world.hall.office == untouched.hall.office
  for order in [Order.adopt(:pairs), :toggle_lunch(5), :cut(link(0, 1)), :train(link(0, 2))] {
    world.obey(order)
    untouched.obey(order)
    world.advance(1)
    untouched.advance(1)
    expect world.round.favored == 5 and world.street.sent == untouched.street.sent
  }
}

test "a choice that's replaced before a round is called isn't in the stretch" {
  var world = World(1)
  world.obey(:favor(2))
  world.advance(1)
  world.obey(:favor(3))
  world.advance(0.2)
  world.obey(:favor(none))
  world.advance(0.8)
  expect world.stretch.rounds[9..].map(played => played.hall.favored) == [none, some(2), none]
}
