import ./helpers { Day, link, office_with, passports }
import ./office { Link }

fn busy_day(rounds: Int) -> Stretch {
  var hall = Hall(office_with([])), stretch = Stretch(hall)
  for _ in 0..rounds {
    for _ in 0..7 { _ = hall.arrive(passports) }
    played = play(hall)
    hall = played.hall
    stretch.record(played)
  }

  stretch
}

test "a stretch has the latest 100 rounds, and starts from the queues that the one before left" {
  for (rounds, first) in [(0, 0), (99, 0), (100, 0), (101, 1), (130, 30)] {
    stretch = busy_day(rounds)
    expect stretch.start == busy_day(first).end() and stretch.rounds.size == rounds - first
    expect stretch.end().rounds == rounds
  }
}

test "a replay gets the callers whom the real hall turned away" {
  real = busy_day(130)
  replayed = real.replay(office_with([link(0, 1)])).end().ledger()
  expect real.end().ledger().turned_away > 200
  expect replayed.arrived == 910 and replayed.waiting == 0
  expect replayed.turned_away == real.start.ledger().turned_away + 2
}

test "a replay is what the hall would have had with those links, in whatever order" (
  day: Day,
  links: List<Link>,
) {
  set_time_limit(120s)
  replayed = day.stretch().replay(office_with(links))
  real = day.stretch_with(links.reversed())
  expect replayed.start == real.start and replayed.rounds.size == real.rounds.size
  for at, played in replayed.rounds {
    expect played.calls == real.rounds[at].calls and played.hall.lines == real.rounds[at].hall.lines
  }
}
