// The queue for one kind of caller, who each take a numbered ticket at the door.

pub const room = 50

// A caller is overdue once this many rounds have been called and left them waiting.
const overdue_wait = 10

// `since` is how many rounds had gone by when they came in.
pub data Caller { ticket: Int, since: Int }

pub type Line {
  pub readonly waiting: List<Caller> = [],
  pub readonly arrived: Int = 0,
  pub readonly served: Int = 0,
  pub readonly turned_away: Int = 0,
}
  // Everyone who came to the door is counted exactly once.
  claim @arrived == @served + @waiting.size + @turned_away
  // The tickets below `served` have been called, and the rest wait in order with none skipped.
  claim every place, caller in @waiting { caller.ticket == @served + place }
  claim @waiting.size <= room
  // Nobody has waited longer than someone who's ahead of them.
  claim every behind in 0..@waiting.size {
    every ahead in 0..behind { @waiting[ahead].since <= @waiting[behind].since }
  }

pub fn Line.new() -> Line {
  claim result.arrived == 0 and result.served == 0 and result.turned_away == 0

  Line {}
}

// Returns none for a caller who finds the queue full, and is turned away.
pub fn Line.join(edit self, round: Int) -> Caller? {
  proved require every caller in @waiting { caller.since <= round }
  claim (result is none) == (old @waiting.size == room)
  claim @waiting == if result is some(caller) { old @waiting + [caller] } else { old @waiting }
  claim @arrived == old @arrived + 1 and @served == old @served

  @arrived += 1
  if @waiting.size == room {
    @turned_away += 1
    return none
  }

  caller = Caller { ticket: @served + @waiting.size, since: round }
  @waiting.push(caller)
  caller
}

pub fn Line.call_next(edit self) -> Caller {
  proved require not @waiting.is_empty()
  claim [result] + @waiting == old @waiting
  claim @arrived == old @arrived and @turned_away == old @turned_away

  @served += 1
  @waiting.remove(0)
}

// These are the waits of just those callers who have waited ten rounds or more.
pub spec fn Line.has_overdue(self, waits: [Int], rounds: Int) -> Bool {
  waits.size <= @waiting.size
    and (every place, caller in @waiting { (place < waits.size) == (rounds - caller.since >= 10) })
    and every place, wait in waits { wait == rounds - @waiting[place].since }
}

// The wait of each overdue caller once `rounds` have been called, from the front of the queue.
pub fn Line.overdue_waits(self, rounds: Int) -> List<Int> {
  claim @has_overdue(result, rounds)

  var waits = List<Int>()
  for caller in @waiting {
    wait = rounds - caller.since
    if wait < overdue_wait { break }
    waits.push(wait)
  }

  waits
}
