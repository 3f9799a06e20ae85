// The chains that a round's spare time really runs along, traced from the clerks' final duties.
import ./duties { Duties, served, served_in_all }
import ./office { Clerk, Kind, clerk_count, desk_of, kind_count }
import ./shifting { Step }

// One clerk turns to another kind of caller, and is sent one.
pub data Shift { clerk: Clerk, kind: Kind }

// The first clerk turns to the queue that needs help. Each of the others covers for the one before,
// and the last was idle.
pub type Chain = List<Shift>

// Each clerk after the first covers for the desk of the one before.
pub spec fn goes_desk_to_desk(chain: [Shift]) -> Bool {
  every at in 1..chain.size { chain[at].kind == desk_of(chain[at - 1].clerk) }
}

// The chain goes from desk to desk, and each of its clerks has the duty that it says.
pub spec fn is_true_of(chain: [Shift], end: Duties) -> Bool {
  goes_desk_to_desk(chain) and every shift in chain { end[shift.clerk] == shift.kind }
}

// Each clerk is idle, serves their own desk's kind, or has the duty that they end with.
pub spec fn is_on_the_way(now: Duties, end: Duties) -> Bool {
  every clerk, duty in now { duty is none or duty == desk_of(clerk) or duty == end[clerk] }
}

// Gives chains that move each clerk just once, straight from `start` to their duty in `end`. The
// steps only set the order, so there's a chain just like each of them if they moved nobody twice.
pub fn trace(start: Duties, steps: [Step], end: Duties) -> List<Chain> {
  proved require is_on_the_way(start, end)
  proved require every kind in 0..kind_count { served(start, kind) <= served(end, kind) }
  claim every chain in result { is_true_of(chain, end) }
  claim every kind in 0..kind_count {
    served(start, kind) + result.count(chain => chain.first()?.kind == kind) == served(end, kind)
  }

  claim terminates

  in_turn = in_order_moved(steps)
  var now = start, traced = List<Chain>()
  while in_turn.first_where(clerk => can_begin(clerk, now, end)) is some(first) {
    invariant every kind in 0..kind_count {
      served(start, kind) + traced.count(chain => chain.first()?.kind == kind) == served(now, kind)
    }

    decreases clerk_count - served_in_all(now)

    traced.push(follow(end[first] else never, in_turn, edit now, end))
  }

  proof nothing_is_owed(now, end)
  traced
}

// A queue that's still owed a clerk has one who has yet to turn to it.
proof fn nothing_is_owed(now: Duties, end: Duties) {
  require every clerk in 0..clerk_count { not can_begin(clerk, now, end) }
  claim every kind in 0..kind_count { served(now, kind) >= served(end, kind) }
}

fn in_order_moved(steps: [Step]) -> List<Clerk> {
  claim every clerk in 0..clerk_count { result.has(clerk) }

  var turns = [0; clerk_count]
  for at, clerk in steps.flat_map(step => step.moved) { turns[clerk] = at }
  List.filled_by(clerk_count, clerk => Clerk(clerk)).sorted_by(clerk => turns[clerk])
}

// The clerk has yet to turn to a queue that's still owed one.
fn can_begin(clerk: Clerk, now: Duties, end: Duties) -> Bool {
  end[clerk] is some(kind) and now[clerk] != kind and served(now, kind) < served(end, kind)
}

// Turns a clerk to the needy kind, another to the kind that they left, and so on until one was
// idle.
fn follow(needy: Kind, in_turn: [Clerk], edit now: Duties, end: Duties) -> Chain {
  proved require every clerk in 0..clerk_count { in_turn.has(clerk) }
  proved require is_on_the_way(now, end) and served(now, needy) < served(end, needy)
  proved require every kind in 0..kind_count { served(now, kind) <= served(end, kind) }
  claim result.first()?.kind == needy and is_true_of(result, end) and is_on_the_way(now, end)
  claim every kind in 0..kind_count {
    served(now, kind) == served(old now, kind) + Int(kind == needy)
  }

  claim served_in_all(now) == served_in_all(old now) + 1
  claim terminates

  var chain: Chain = [], kind = needy
  loop {
    invariant is_true_of(chain, end) and is_on_the_way(now, end)
    invariant if chain.last() is some(last) { kind == desk_of(last.clerk) }
    invariant every other in 0..kind_count {
      served(now, other) + Int(other == kind) == served(old now, other) + Int(other == needy)
    }

    decreases yet_to_move(now, end)

    clerk = in_turn.first_where(other => end[other] == kind and now[other] != kind) else never
    chain.push(Shift { clerk, kind })
    spec before = now
    left = replace(edit now[clerk], kind)
    proof count_differs_at(
      range_list(0, clerk_count),
      clerk,
      other => now[other] != end[other],
      other => before[other] != end[other],
    )
    kind = left else return chain
  }
}

spec fn yet_to_move(now: Duties, end: Duties) -> Int {
  range_list(0, clerk_count).count(clerk => now[clerk] != end[clerk])
}
