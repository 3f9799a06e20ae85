// The whole hall: its queues, its desks, and the rounds in which one meets the other.
import ./advice
import ./chains { Chain }
import ./duties { Demand, Duties, Overdue, Situation, is_allowed, served, served_in_all }
import ./line { Caller, Line }
import ./office { Clerk, Kind, Office, clerk_count, desk_of, kind_count }
import ./roster { GaveWay, Roster }
import ./shortages { Shortage }

part lemmas/hall

// The office may be changed freely between rounds, since it keeps its own rules. World keeps the
// page's hall from being given one that has another budget. `favored` is the queue that's put
// first.
pub type Hall {
  pub office: Office,
  pub favored: Kind? = none,
  pub readonly lines: [Line; kind_count],
  pub readonly rounds: Int = 0,
}
  // No wait is less than zero.
  claim every queue in @lines {
    every caller in queue.waiting { caller.since <= @rounds }
  }
  // Nobody is served except in a round.
  claim every method except [run_round] {
    every kind in 0..kind_count { @lines[kind].served == (old @lines)[kind].served }
  }

// One caller is sent to one clerk.
pub data Call { caller: Caller, kind: Kind, clerk: Clerk }

// `demand` and `favored` are as they were when the round was called. `chains` has those along
// which callers were sent to use a desk's spare time.
pub data Round {
  demand: Demand = [0; kind_count],
  favored: Kind? = none,
  calls: List<Call> = [],
  chains: List<Chain> = [],
  gave_way: GaveWay = GaveWay {},
  shortages: List<Shortage> = [],
}

pub fn Hall.new(take office: Office) -> Hall { Hall { office, lines: [Line(); kind_count] } }

pub fn Hall.demand(self) -> Demand {
  claim every kind in 0..kind_count { result[kind] == @lines[kind].waiting.size }

  var demand: Demand = [0; kind_count]
  for kind in 0..kind_count { demand[kind] = @lines[kind].waiting.size }
  demand
}

pub fn Hall.overdue(self) -> Overdue {
  claim every kind in 0..kind_count { @lines[kind].has_overdue(result[kind], @rounds) }

  var overdue = duties.nobody_overdue
  for kind in 0..kind_count { overdue[kind] = @lines[kind].overdue_waits(@rounds) }
  overdue
}

// What the next round would find.
fn Hall.situation(self) -> Situation {
  Situation { office: @office, demand: @demand(), overdue: @overdue(), favored: @favored }
}

pub data Ledger { arrived: Int = 0, served: Int = 0, waiting: Int = 0, turned_away: Int = 0 }

// The totals of all the queues.
pub fn Hall.ledger(self) -> Ledger {
  claim result.arrived == result.served + result.waiting + result.turned_away
  claim result.arrived == @lines.sum(queue => queue.arrived)
  claim result.served == @lines.sum(queue => queue.served)
  claim result.waiting == @lines.sum(queue => queue.waiting.size)
  claim result.turned_away == @lines.sum(queue => queue.turned_away)

  var total = Ledger {}
  for queue in @lines {
    total.arrived += queue.arrived
    total.served += queue.served
    total.waiting += queue.waiting.size
    total.turned_away += queue.turned_away
  }

  total
}

// Returns none for a caller who is turned away.
pub fn Hall.arrive(edit self, kind: Kind) -> Caller? {
  spec before = (old @lines)[kind]
  claim @lines[kind].arrived == before.arrived + 1 and @lines[kind].served == before.served
  claim (result is none) == (before.waiting.size == 50)
  claim @lines[kind].waiting
    == if result is some(caller) { before.waiting + [caller] } else { before.waiting }
  claim every other in 0..kind_count { other == kind or @lines[other] == (old @lines)[other] }

  // Their wait starts at zero, and nobody else's changes.
  claim @rounds == old @rounds and if result is some(caller) { caller.since == @rounds }

  @lines[kind].join(@rounds)
}

pub spec fn called(calls: [Call], kind: Kind) -> [Caller] {
  calls.filter(call => call.kind == kind).map(call => call.caller)
}

// There's a call for each busy clerk, of the kind that's their duty.
pub spec fn carries_out(calls: [Call], assigned: Duties) -> Bool {
  (every call in calls { assigned[call.clerk] == call.kind })
    and every kind in 0..kind_count { called(calls, kind).size == served(assigned, kind) }
}

// No shifting of clerks could have called an overdue caller who's still waiting in place of someone
// who has waited less. `rounds` is how many had been called before this one.
spec fn passes_over_nobody_overdue(
  calls: [Call],
  assigned: Duties,
  after: Hall,
  rounds: Int,
) -> Bool {
  every helped in 0..kind_count {
    every left in 0..kind_count {
      every gone in called(calls, helped) {
        every caller in after.lines[left].waiting {
          if rounds - caller.since >= 10 and gone.since > caller.since {
            duties.cannot_pass_help(helped, left, assigned, after.office)
          }
        }
      }
    }
  }
}

spec fn calls_anyone_overdue(calls: [Call], rounds: Int) -> Bool {
  any kind in 0..kind_count {
    called(calls, kind).first() is some(caller) and rounds - caller.since >= 10
  }
}

// Every clerk who could serve this kind is busy, with it or with a queue that sent only overdue
// callers.
spec fn yields_only_to_overdue(kind: Kind, calls: [Call], office: Office, rounds: Int) -> Bool {
  (every clerk in 0..clerk_count {
    if office.can_serve(clerk, kind) {
      any call in calls { call.clerk == clerk }
    }
  })
    and every call in calls {
      if call.kind != kind and office.can_serve(call.clerk, kind) {
        every caller in called(calls, call.kind) { rounds - caller.since >= 10 }
      }
    }
}

spec fn is_under_share(kind: Kind, round: Round, office: Office) -> Bool {
  called(round.calls, kind).size < duties.own_share(kind, office, round.demand)
}

pub fn Hall.run_round(edit self) -> Round {
  // Nobody is sent to a clerk without the right skill, and no clerk is sent two callers.
  claim every call in result.calls { @office.can_serve(call.clerk, call.kind) }
  claim every at in 1..result.calls.size { result.calls[at - 1].clerk < result.calls[at].clerk }

  // The links allow no way to serve more.
  claim every other: Duties {
    if is_allowed(other, @office, old @demand()) { served_in_all(other) <= result.calls.size }
  }

  // It serves as many as it would with nobody favored.
  claim if advice.most_served(@office, old @demand()) returns most { result.calls.size == most }

  // While any of the favored queue are left waiting, no clerk who could serve them is idle, or
  // takes a caller from another queue who isn't overdue.
  claim if @favored is some(kind) and not @lines[kind].waiting.is_empty() {
    yields_only_to_overdue(kind, result.calls, @office, old @rounds)
  }

  // Overdue callers go first, then the favored queue, then each desk's own share, and spare clerks
  // go to the longest queue that they can reach.
  claim any assigned: Duties {
    carries_out(result.calls, assigned)
      and duties.calls_in_order(assigned, old @situation())
      and duties.fills_own_desk_first(assigned, @office)
      and passes_over_nobody_overdue(result.calls, assigned, self, old @rounds)
  }

  // No queue gets less than its own share unless an overdue caller is called, or the favored queue
  // gets more than its own.
  claim (every kind in 0..kind_count { not is_under_share(kind, result, @office) })
    or calls_anyone_overdue(result.calls, old @rounds)
    or (@favored is some(kind)
      and called(result.calls, kind).size > duties.own_share(kind, @office, old @demand()))

  // The round names each queue that got less than its own share, and blames nobody who's absent.
  claim every kind in 0..kind_count {
    (result.gave_way.to_overdue.has(kind) or result.gave_way.to_favored.has(kind))
      == is_under_share(kind, result, @office)
  }

  claim result.gave_way.to_overdue.is_empty() or calls_anyone_overdue(result.calls, old @rounds)
  claim result.gave_way.to_favored.is_empty() or @favored is not none

  // It gave way to the favored queue if it would have had more with nobody favored, and to overdue
  // callers if it would have been short even then.
  claim if Roster((old @situation()).with_nobody_favored()) returns usual {
    every kind in 0..kind_count {
      if is_under_share(kind, result, @office) {
        without = served(usual.duties, kind)
        result.gave_way.to_favored.has(kind) == (without > called(result.calls, kind).size)
          and result.gave_way.to_overdue.has(kind)
            == (without < duties.own_share(kind, @office, old @demand()))
      }
    }
  }

  // No spare time is credited to a desk whose own callers were left waiting.
  claim every chain in result.chains {
    chain.last() is some(source) and @lines[desk_of(source.clerk)].waiting.is_empty()
  }

  // Each clerk in a chain was sent a caller of the kind that the chain says, and after the first,
  // that's the kind whose desk the one before sits at. So a caller took every link in it.
  claim every chain in result.chains {
    chains.goes_desk_to_desk(chain) and every shift in chain {
      any call in result.calls { call.clerk == shift.clerk and call.kind == shift.kind }
    }
  }

  // Each queue is called from its front and in order, and the rest keep their places.
  claim every kind in 0..kind_count {
    called(result.calls, kind) + @lines[kind].waiting == (old @lines)[kind].waiting
      and @lines[kind].arrived == (old @lines)[kind].arrived
      and @lines[kind].turned_away == (old @lines)[kind].turned_away
  }

  // Each shortage is real, and whoever is left waiting is in one.
  claim every shortage in result.shortages { shortages.is_real(shortage, @office, old @demand()) }
  claim every kind in 0..kind_count {
    @lines[kind].waiting.is_empty() or any shortage in result.shortages { shortage.kinds[kind] }
  }

  // The groups' shortfalls add up to the callers who are left.
  claim result.shortages.sum(shortage => shortage.callers - shortage.clerks)
    == (old @demand()).sum() - result.calls.size

  // No group takes in a queue that adds nothing to its shortfall.
  claim every shortage in result.shortages {
    shortages.is_tight(shortage.kinds, @office, old @demand())
  }

  // Two queues are in one group only if they share clerks, directly or through others in it.
  claim shortages.are_apart(result.shortages, @office)
  claim every shortage in result.shortages { shortages.is_one_piece(shortage.kinds, @office) }

  claim result.demand == old @demand() and result.favored == @favored
  claim @office == old @office and @favored == old @favored and @rounds == old @rounds + 1
  claim terminates

  situation = @situation()
  demand = situation.demand
  roster = Roster(situation)
  usual = if @favored is none {
    roster.duties
  } else {
    Roster(situation.with_nobody_favored()).duties
  }

  found = shortages.find(roster, @office, demand)
  spec before = self
  @rounds += 1
  calls = call_forward(edit @lines, roster.duties)
  proof waits_are_the_callers(situation, calls, roster.duties, before, self)
  proof favored_has_its_clerks(situation, calls, roster.duties, before)
  proof duties.someone_overdue_is_served(roster.duties, usual, situation)
  Round {
    demand,
    favored: @favored,
    calls,
    chains: roster.spare_time(demand),
    gave_way: roster.gave_way(usual, situation),
    shortages: found,
  }
}

// Gives each busy clerk the caller who's next in the queue for their duty.
fn call_forward(edit lines: [Line; kind_count], assigned: Duties) -> List<Call> {
  proved require every kind in 0..kind_count { served(assigned, kind) <= lines[kind].waiting.size }
  claim result.size == served_in_all(assigned)
  claim every call in result { assigned[call.clerk] == call.kind }
  claim every clerk, duty in assigned {
    duty is none or any call in result { call.clerk == clerk }
  }

  claim every at in 1..result.size { result[at - 1].clerk < result[at].clerk }
  claim every kind in 0..kind_count {
    has_moved_up(lines[kind], (old lines)[kind], called(result, kind))
      and called(result, kind).size == served(assigned, kind)
  }

  var calls = List<Call>()
  for clerk, duty in assigned {
    invariant calls.size == assigned[..clerk].count(earlier => earlier is not none)
    invariant every call in calls { call.clerk < clerk and assigned[call.clerk] == call.kind }
    invariant every earlier in 0..clerk {
      assigned[earlier] is none or any call in calls { call.clerk == earlier }
    }

    invariant every at in 1..calls.size { calls[at - 1].clerk < calls[at].clerk }
    invariant every kind in 0..kind_count {
      has_moved_up(lines[kind], (old lines)[kind], called(calls, kind))
        and called(calls, kind).size == assigned[..clerk].count(earlier => earlier == kind)
    }

    if duty is some(kind) {
      calls.push(Call { caller: lines[kind].call_next(), kind, clerk })
    }
  }

  calls
}

spec fn has_moved_up(now: Line, before: Line, gone: [Caller]) -> Bool {
  gone + now.waiting == before.waiting
    and now.arrived == before.arrived
    and now.turned_away == before.turned_away
}
