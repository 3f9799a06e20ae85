// How callers fared over a stretch of rounds.
import ./office { Kind, kind_count }
import ./stretch { Stretch }

// Both waits take in everyone who was served or is still waiting.
pub data Figures {
  served: Int = 0,
  turned_away: Int = 0,
  waiting: Int = 0,
  total_wait: Int = 0,
  longest_wait: Int? = none,
}

// The average wait in tenths of a round, with halves rounded up.
pub fn Figures.average_tenths(self) -> Int? {
  spec count = @served + @waiting
  claim (result is none) == (count == 0)

  // The true average is at least half a tenth below this, and less than half a tenth above it.
  claim if result is some(tenths) and count > 0 and @total_wait >= 0 {
    (tenths * 2 - 1) * count <= @total_wait * 20 < (tenths * 2 + 1) * count
  }

  callers = @served + @waiting
  if callers == 0 { return none }
  (@total_wait * 20 + callers) / (callers * 2)
}

// Those who were waiting at the start and those who came are each counted once.
pub spec fn Figures.accounts_for(self, stretch: Stretch, kind: Kind) -> Bool {
  came = stretch.end().lines[kind].arrived - stretch.start.lines[kind].arrived
  stretch.start.lines[kind].waiting.size + came == @served + @turned_away + @waiting
}

pub spec fn Figures.accounts_for_all(self, stretch: Stretch) -> Bool {
  came =
    stretch.end().lines.sum(line => line.arrived) - stretch.start.lines.sum(line => line.arrived)
  stretch.start.lines.sum(line => line.waiting.size) + came == @served + @turned_away + @waiting
}

pub fn for_queue(stretch: Stretch, kind: Kind) -> Figures {
  claim result.accounts_for(stretch, kind)
  claim (result.longest_wait is none) == (result.served + result.waiting == 0)

  (before, after) = (stretch.start.lines[kind], stretch.end().lines[kind])
  waits = waits_in(stretch, kind)
  Figures {
    served: after.served - before.served,
    turned_away: after.turned_away - before.turned_away,
    waiting: after.waiting.size,
    total_wait: waits.sum(),
    longest_wait: waits.max(),
  }
}

// The round that serves a caller doesn't add to their wait.
fn waits_in(stretch: Stretch, kind: Kind) -> List<Int> {
  // There's one for each caller who was served or is still waiting.
  spec last = stretch.end().lines[kind]
  claim result.size == last.served - stretch.start.lines[kind].served + last.waiting.size

  var waits = List<Int>()
  for at, played in stretch.rounds {
    invariant waits.size == stretch.after(at).lines[kind].served - stretch.start.lines[kind].served

    own = played.calls.filter(call => call.kind == kind)
    waits.append(own.map(call => played.hall.rounds - 1 - call.caller.since))
  }

  end = stretch.end()
  for caller in end.lines[kind].waiting { waits.push(end.rounds - caller.since) }
  waits
}

pub fn for_each_queue(stretch: Stretch) -> [Figures; kind_count] {
  claim every kind in 0..kind_count { result[kind] == for_queue(stretch, kind) }

  var queues = [Figures {}; kind_count]
  for kind in 0..kind_count { queues[kind] = for_queue(stretch, kind) }
  queues
}

pub fn total(queues: [Figures; kind_count]) -> Figures {
  Figures {
    served: queues.sum(queue => queue.served),
    turned_away: queues.sum(queue => queue.turned_away),
    waiting: queues.sum(queue => queue.waiting),
    total_wait: queues.sum(queue => queue.total_wait),
    longest_wait: queues.filter_map(queue => queue.longest_wait).max(),
  }
}

// Most served comes first, then fewest turned away, then the lowest longest wait.
pub fn Figures.beats(self, other: Figures) -> Bool {
  if @served != other.served { return @served > other.served }
  if @turned_away != other.turned_away { return @turned_away < other.turned_away }
  @longest_wait is some(own) and other.longest_wait is some(theirs) and own < theirs
}
