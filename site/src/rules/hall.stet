// The whole hall: its queues, its desks, and the rounds in which one meets the other.
import ./advice
import ./chains { Chain }
import ./duties { Demand, Duties, Overdue, Situation, is_allowed, served, served_in_all }
import ./line { Caller, Line }
import ./office { Clerk, Kind, Office, clerk_count, desk_of, kind_count }
import ./roster { GaveWay, Roster }
import ./shortages { Shortage }

part round_terms
part lemmas/hall

// The office may be changed freely between rounds, since it keeps its own rules. World keeps the
// page's hall from being given one that has another budget. `favored` is the queue that's put
// first.
pub type Hall {
  pub office: Office,
  pub favored: Kind? = none,
  pub readonly lines: [Line; kind_count],
  pub readonly rounds: Int = 0,
}
  // No wait is less than zero.
  claim every queue in @lines {
    every caller in queue.waiting { caller.since <= @rounds }
  }
  // Nobody is served except in a round.
  claim every method except [run_round] {
    every kind in 0..kind_count { @lines[kind].served == (old @lines)[kind].served }
  }

// One caller is sent to one clerk.
pub data Call { caller: Caller, kind: Kind, clerk: Clerk }

// `demand` and `favored` are as they were when the round was called. `chains` has those along
// which callers were sent to use a desk's spare time.
pub data Round {
  demand: Demand = [0; kind_count],
  favored: Kind? = none,
  calls: List<Call> = [],
  chains: List<Chain> = [],
  gave_way: GaveWay = GaveWay {},
  shortages: List<Shortage> = [],
}

pub fn Hall.new(take office: Office) -> Hall { Hall { office, lines: [Line(); kind_count] } }

pub fn Hall.demand(self) -> Demand {
  claim every kind in 0..kind_count { result[kind] == @lines[kind].waiting.size }

  var demand: Demand = [0; kind_count]
  for kind in 0..kind_count { demand[kind] = @lines[kind].waiting.size }
  demand
}

pub fn Hall.overdue(self) -> Overdue {
  claim every kind in 0..kind_count { @lines[kind].has_overdue(result[kind], @rounds) }

  var overdue = duties.nobody_overdue
  for kind in 0..kind_count { overdue[kind] = @lines[kind].overdue_waits(@rounds) }
  overdue
}

pub data Ledger { arrived: Int = 0, served: Int = 0, waiting: Int = 0, turned_away: Int = 0 }

// The totals of all the queues.
pub fn Hall.ledger(self) -> Ledger {
  claim result.arrived == result.served + result.waiting + result.turned_away
  claim result.arrived == @lines.sum(queue => queue.arrived)
  claim result.served == @lines.sum(queue => queue.served)
  claim result.waiting == @lines.sum(queue => queue.waiting.size)
  claim result.turned_away == @lines.sum(queue => queue.turned_away)

  var total = Ledger {}
  for queue in @lines {
    total.arrived += queue.arrived
    total.served += queue.served
    total.waiting += queue.waiting.size
    total.turned_away += queue.turned_away
  }

  total
}

// Returns none for a caller who is turned away.
pub fn Hall.arrive(edit self, kind: Kind) -> Caller? {
  spec before = (old @lines)[kind]
  claim @lines[kind].arrived == before.arrived + 1 and @lines[kind].served == before.served
  claim (result is none) == (before.waiting.size == 50)
  claim @lines[kind].waiting
    == if result is some(caller) { before.waiting + [caller] } else { before.waiting }
  claim every other in 0..kind_count { other == kind or @lines[other] == (old @lines)[other] }

  // Their wait starts at zero, and nobody else's changes.
  claim @rounds == old @rounds and if result is some(caller) { caller.since == @rounds }

  @lines[kind].join(@rounds)
}

// The rules are numbered as in README.md, and the first four are the brief's. round_terms.stet
// defines the words that they use.
pub fn Hall.run_round(edit self) -> Round {
  spec given = Situation {
    office: old @office,
    demand: old @demand(),
    overdue: old @overdue(),
    favored: old @favored,
  }

  spec assigned = duties_in(result.calls)

  // 1. Nobody is sent to a clerk without the right skill, and no clerk is sent two callers.
  claim every call in result.calls { @office.can_serve(call.clerk, call.kind) }
  claim every at in 1..result.calls.size { result.calls[at - 1].clerk < result.calls[at].clerk }

  // 2. Each round serves as many callers as the links allow.
  claim every other: Duties {
    if is_allowed(other, @office, old @demand()) { served_in_all(other) <= result.calls.size }
  }

  claim terminates

  // 3. Callers of one kind go in arrival order.
  claim every kind in 0..kind_count {
    called(result.calls, kind) + @lines[kind].waiting == (old @lines)[kind].waiting
  }

  // 4. Every caller is counted exactly once. Each Line keeps that sum, so whoever was called is now
  // counted as served. Only `arrive` lets a caller in or turns one away.
  claim every kind in 0..kind_count {
    @lines[kind].arrived == (old @lines)[kind].arrived
      and @lines[kind].turned_away == (old @lines)[kind].turned_away
  }

  // 5. Overdue callers go first.
  claim duties.calls_overdue_first(assigned, given)
    and passes_over_nobody_overdue(result.calls, assigned, self, old @rounds)

  // 6. The favored queue comes next.
  claim duties.calls_favored_next(assigned, given)
  claim if @favored is some(kind) and not @lines[kind].waiting.is_empty() {
    yields_only_to_overdue(kind, result.calls, @office, old @rounds)
  }

  // 7. Favoring a queue never changes the total that a round serves.
  claim if advice.most_served(@office, old @demand()) returns most { result.calls.size == most }

  // 8. Each desk's own share comes after those two, and is missed only because of them.
  claim duties.fills_shares_next(assigned, given)
  claim if any kind in 0..kind_count { is_under_share(kind, result.calls, given) } {
    calls_anyone_overdue(result.calls, old @rounds) or favors_past_share(result.calls, given)
  }

  // 9. Spare clerks come last, and go to the longest queue that they can reach.
  claim duties.helps_longest_first(assigned, given)

  // 10. A round names just the queues that gave way, and blames nobody who's absent.
  claim names_who_gave_way(result, given)
  claim (result.gave_way.to_overdue.is_empty() or calls_anyone_overdue(result.calls, old @rounds))
    and (result.gave_way.to_favored.is_empty() or @favored is not none)

  // 11. Nobody is sent along a link while their own desk has an idle clerk.
  claim duties.fills_own_desk_first(assigned, @office)

  // 12. No spare time is credited to a desk whose own callers were left waiting.
  claim every chain in result.chains {
    chain.last() is some(source) and @lines[desk_of(source.clerk)].waiting.is_empty()
  }

  // 13. A caller took every link in each chain that a round reports.
  claim every chain in result.chains { is_taken(chain, result.calls) }

  // 14. Each short group really is short, and everyone who's left waiting is in one.
  claim every shortage in result.shortages { shortages.is_real(shortage, @office, old @demand()) }
  claim every kind in 0..kind_count {
    @lines[kind].waiting.is_empty() or any shortage in result.shortages { shortage.kinds[kind] }
  }

  // 15. No group is larger than it has to be.
  claim every shortage in result.shortages {
    shortages.is_tight(shortage.kinds, @office, old @demand())
      and shortages.is_one_piece(shortage.kinds, @office)
  }

  // 16. No two groups share a queue or a clerk, and their shortfalls add up to those who are left.
  claim shortages.are_apart(result.shortages, @office)
  claim result.shortages.sum(shortage => shortage.callers - shortage.clerks)
    == (old @demand()).sum() - result.calls.size

  // The calls match `assigned`, the round records what it found, and nothing else changes.
  claim carries_out(result.calls, assigned)
  claim result.demand == old @demand() and result.favored == @favored
  claim @office == old @office and @favored == old @favored and @rounds == old @rounds + 1

  situation = Situation {
    office: @office,
    demand: @demand(),
    overdue: @overdue(),
    favored: @favored,
  }

  demand = situation.demand
  roster = Roster(situation)
  usual = if @favored is none {
    roster.duties
  } else {
    Roster(situation.with_nobody_favored()).duties
  }

  found = shortages.find(roster, @office, demand)
  spec before = self
  @rounds += 1
  calls = call_forward(edit @lines, roster.duties)
  proof calls_show_the_duties(calls, roster.duties)
  proof waits_are_the_callers(situation, calls, roster.duties, before, self)
  proof favored_has_its_clerks(situation, calls, roster.duties, before)
  proof duties.someone_overdue_is_served(roster.duties, usual, situation)
  Round {
    demand,
    favored: @favored,
    calls,
    chains: roster.spare_time(demand),
    gave_way: roster.gave_way(usual, situation),
    shortages: found,
  }
}

// Gives each busy clerk the caller who's next in the queue for their duty.
fn call_forward(edit lines: [Line; kind_count], assigned: Duties) -> List<Call> {
  proved require every kind in 0..kind_count { served(assigned, kind) <= lines[kind].waiting.size }
  claim result.size == served_in_all(assigned)
  claim every call in result { assigned[call.clerk] == call.kind }
  claim every clerk, duty in assigned {
    duty is none or any call in result { call.clerk == clerk }
  }

  claim every at in 1..result.size { result[at - 1].clerk < result[at].clerk }
  claim every kind in 0..kind_count {
    has_moved_up(lines[kind], (old lines)[kind], called(result, kind))
      and called(result, kind).size == served(assigned, kind)
  }

  var calls = List<Call>()
  for clerk, duty in assigned {
    invariant calls.size == assigned[..clerk].count(earlier => earlier is not none)
    invariant every call in calls { call.clerk < clerk and assigned[call.clerk] == call.kind }
    invariant every earlier in 0..clerk {
      assigned[earlier] is none or any call in calls { call.clerk == earlier }
    }

    invariant every at in 1..calls.size { calls[at - 1].clerk < calls[at].clerk }
    invariant every kind in 0..kind_count {
      has_moved_up(lines[kind], (old lines)[kind], called(calls, kind))
        and called(calls, kind).size == assigned[..clerk].count(earlier => earlier == kind)
    }

    if duty is some(kind) {
      calls.push(Call { caller: lines[kind].call_next(), kind, clerk })
    }
  }

  calls
}

spec fn has_moved_up(now: Line, before: Line, gone: [Caller]) -> Bool {
  gone + now.waiting == before.waiting
    and now.arrived == before.arrived
    and now.turned_away == before.turned_away
}
