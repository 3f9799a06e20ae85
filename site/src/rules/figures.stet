// How callers fared over a stretch of rounds.
import ./office { Kind, kind_count }
import ./stretch { Stretch }

// Both waits take in everyone who was served or is still waiting.
pub data Figures {
  served: Int = 0,
  turned_away: Int = 0,
  waiting: Int = 0,
  total_wait: Int = 0,
  longest_wait: Int? = none,
}

// The average wait in tenths of a round, with halves rounded up.
pub fn Figures.average_tenths(self) -> Int? {
  callers = @served + @waiting
  if callers == 0 { return none }
  (@total_wait * 20 + callers) / (callers * 2)
}

pub fn for_queue(stretch: Stretch, kind: Kind) -> Figures {
  (before, after) = (stretch.start.lines[kind], stretch.end().lines[kind])
  waits = waits_in(stretch, kind)
  Figures {
    served: after.served - before.served,
    turned_away: after.turned_away - before.turned_away,
    waiting: after.waiting.size,
    total_wait: waits.sum(),
    longest_wait: waits.max(),
  }
}

// The round that serves a caller doesn't add to their wait.
fn waits_in(stretch: Stretch, kind: Kind) -> List<Int> {
  var waits = List<Int>()
  for played in stretch.rounds {
    for call in played.calls {
      if call.kind == kind { waits.push(played.hall.rounds - 1 - call.caller.since) }
    }
  }

  end = stretch.end()
  for caller in end.lines[kind].waiting { waits.push(end.rounds - caller.since) }
  waits
}

pub fn for_each_queue(stretch: Stretch) -> [Figures; kind_count] {
  var queues = [Figures {}; kind_count]
  for kind in 0..kind_count { queues[kind] = for_queue(stretch, kind) }
  queues
}

pub fn total(queues: [Figures]) -> Figures {
  Figures {
    served: queues.sum(queue => queue.served),
    turned_away: queues.sum(queue => queue.turned_away),
    waiting: queues.sum(queue => queue.waiting),
    total_wait: queues.sum(queue => queue.total_wait),
    longest_wait: queues.filter_map(queue => queue.longest_wait).max(),
  }
}

// Most served comes first, then fewest turned away, then the lowest longest wait.
pub fn Figures.beats(self, other: Figures) -> Bool {
  if @served != other.served { return @served > other.served }
  if @turned_away != other.turned_away { return @turned_away < other.turned_away }
  @longest_wait is some(own) and other.longest_wait is some(theirs) and own < theirs
}
