import ./helpers { Day }

test "an average has its halves rounded up, and is none for nobody" {
  for (total_wait, callers, tenths) in [
    (1, 4, 3), (1, 20, 1), (1, 21, 0), (29, 20, 15), (199, 20, 100),
  ] {
    expect Figures { served: 1, waiting: callers - 1, total_wait }.average_tenths() == tenths
  }

  expect Figures { turned_away: 3 }.average_tenths() is none
}

test "more served wins, then fewer turned away, then the longest wait, and never the average" {
  usual = Figures { served: 10, turned_away: 5, waiting: 3, total_wait: 20, longest_wait: 4 }
  for better in [
    Figures { ..usual, served: 11, turned_away: 9, longest_wait: 9 },
    Figures { ..usual, turned_away: 4, longest_wait: 9 },
    Figures { ..usual, longest_wait: 3, total_wait: 39 },
  ] {
    expect better.beats(usual) and not usual.beats(better)
  }

  expect not Figures { ..usual, total_wait: 4 }.beats(usual) and not Figures {}.beats(Figures {})
}

// Follows one queue by README.md's rules, with a counter for each caller's wait. It only takes from
// the hall how many were called in each round.
fn by_hand(stretch: Stretch, day: Day, kind: Kind) -> Figures {
  var queue = stretch.start.lines[kind].waiting.map(caller => stretch.start.rounds - caller.since)
  var served = List<Int>(), turned_away = 0
  for at, turn in day.turns[day.turns.size - stretch.rounds.size..] {
    for _ in 0..turn.callers[kind] {
      if queue.size == 50 { turned_away += 1 } else { queue.push(0) }
    }

    for _ in 0..stretch.rounds[at].calls.count(call => call.kind == kind) {
      served.push(queue.remove(0))
    }

    for edit wait in queue { wait += 1 }
  }

  everyone = served + queue
  Figures {
    served: served.size,
    turned_away,
    waiting: queue.size,
    total_wait: everyone.sum(),
    longest_wait: everyone.max(),
  }
}

test "each queue's figures are what following its callers one by one gives" (day: Day) {
  set_time_limit(120s)
  stretch = day.stretch()
  for kind, queue in for_each_queue(stretch) { expect queue == by_hand(stretch, day, kind) }
}
