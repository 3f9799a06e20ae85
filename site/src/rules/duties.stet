// What each clerk does in one round, and what it means for that to be allowed, or to be the best.
import ./office { Clerk, Kind, Office, clerk_count, clerks_per_desk, desk_of, kind_count }

part lemmas/duties

// The kind of caller that each clerk serves, or none for a clerk who's idle.
pub type Duties = [Kind?; clerk_count]

// How many callers there are of each kind.
pub type Demand = [Size; kind_count]

// For each kind, the waits of its overdue callers, who are at the front of their queue.
pub type Overdue = [List<Int>; kind_count]

pub const nobody_overdue: Overdue = [[]; kind_count]

// All that decides whom a round serves. `favored` is the queue that the manager has put first.
pub data Situation {
  office: Office,
  demand: Demand,
  overdue: Overdue = nobody_overdue,
  favored: Kind? = none,
}

pub fn Situation.with_nobody_favored(self) -> Situation {
  claim result.office == @office and result.demand == @demand and result.overdue == @overdue
  claim result.favored is none

  Situation { ..self, favored: none }
}

// Whether each kind belongs.
pub type KindSet = [Bool; kind_count]

pub fn served(duties: Duties, kind: Kind) -> Size { duties.count(duty => duty == kind) }

pub fn served_in_all(duties: Duties) -> Size { duties.count(duty => duty is not none) }

pub fn served_by_kind(duties: Duties) -> Demand {
  claim every kind in 0..kind_count { result[kind] == served(duties, kind) }

  var counts: Demand = [0; kind_count]
  for kind in 0..kind_count { counts[kind] = served(duties, kind) }
  counts
}

// Every clerk is at an open desk that has the skill for their duty.
pub spec fn is_skilled(duties: Duties, office: Office) -> Bool {
  every clerk in 0..clerk_count {
    if duties[clerk] is some(kind) { office.can_serve(clerk, kind) }
  }
}

// The clerks have the skills, and nobody is served who isn't there.
pub spec fn is_allowed(duties: Duties, office: Office, demand: Demand) -> Bool {
  is_skilled(duties, office)
    and every kind in 0..kind_count { served(duties, kind) <= demand[kind] }
}

// No other way of sharing out the clerks would serve more callers.
pub spec fn is_best(duties: Duties, office: Office, demand: Demand) -> Bool {
  every other: Duties {
    if is_allowed(other, office, demand) { served_in_all(other) <= served_in_all(duties) }
  }
}

// Nobody waits while a clerk who could serve them is idle.
pub spec fn leaves_no_help_idle(duties: Duties, office: Office, demand: Demand) -> Bool {
  every clerk in 0..clerk_count {
    every kind in 0..kind_count {
      if duties[clerk] is none and office.can_serve(clerk, kind) {
        served(duties, kind) == demand[kind]
      }
    }
  }
}

// How many of a kind's callers its own desk could serve, with no links at all.
pub spec fn own_share(kind: Kind, office: Office, demand: Demand) -> Int {
  if office.is_open[kind] { min(demand[kind], clerks_per_desk) } else { 0 }
}

// No queue is worse off for its desk's second skills. Its desk may still turn to another queue, if
// a chain covers for it.
pub spec fn serves_own_first(duties: Duties, office: Office, demand: Demand) -> Bool {
  every kind in 0..kind_count { served(duties, kind) >= own_share(kind, office, demand) }
}

pub spec fn serves_any_overdue(duties: Duties, overdue: Overdue) -> Bool {
  any kind in 0..kind_count { served(duties, kind) > 0 and overdue[kind].size > 0 }
}

// A queue misses its own share only if someone overdue is served, or the favored queue gets more
// than its own.
pub spec fn misses_shares_only_for_cause(duties: Duties, situation: Situation) -> Bool {
  Situation { office, demand, overdue, favored } = situation
  serves_own_first(duties, office, demand)
    or serves_any_overdue(duties, overdue)
    or (favored is some(kind) and served(duties, kind) > own_share(kind, office, demand))
}

// Nobody is sent along a link while their own desk is open and has an idle clerk.
pub spec fn fills_own_desk_first(duties: Duties, office: Office) -> Bool {
  every clerk in 0..clerk_count {
    every idle in 0..clerk_count {
      if duties[idle] is none and office.is_open[desk_of(idle)] and duties[clerk] == desk_of(idle) {
        desk_of(clerk) == desk_of(idle)
      }
    }
  }
}

// The overdue are among those who are waiting, and none has waited longer than the one before.
pub spec fn has_overdue_in_front(situation: Situation) -> Bool {
  Situation { demand, overdue, .. } = situation
  every kind in 0..kind_count {
    overdue[kind].size <= demand[kind]
      and every place in 1..overdue[kind].size { overdue[kind][place] <= overdue[kind][place - 1] }
  }
}

// Overdue callers go first, then the favored queue, then each desk's own share, and then the
// longest queue.
pub spec fn calls_in_order(duties: Duties, situation: Situation) -> Bool {
  calls_overdue_first(duties, situation)
    and calls_favored_next(duties, situation)
    and fills_shares_next(duties, situation)
    and helps_longest_first(duties, situation)
}

// No overdue caller is left waiting who could have been called in place of one who has waited less.
pub spec fn calls_overdue_first(duties: Duties, situation: Situation) -> Bool {
  Situation { office, overdue, .. } = situation
  every helped in 0..kind_count {
    every left in 0..kind_count {
      if served(duties, helped) > 0
          and served(duties, left) < overdue[left].size
          and (served(duties, helped) > overdue[helped].size
            or overdue[helped][served(duties, helped) - 1] < overdue[left][served(duties, left)]) {
        cannot_pass_help(helped, left, duties, office)
      }
    }
  }
}

// Nobody in the favored queue is left waiting who could have been called in place of another
// queue's caller, unless that one is overdue.
pub spec fn calls_favored_next(duties: Duties, situation: Situation) -> Bool {
  Situation { office, demand, overdue, favored } = situation
  every helped in 0..kind_count {
    every left in 0..kind_count {
      if favored == left
          and helped != left
          and served(duties, left) < demand[left]
          and served(duties, helped) > overdue[helped].size {
        cannot_pass_help(helped, left, duties, office)
      }
    }
  }
}

// A queue that's short of its own share can't make it up from another's callers, unless those are
// overdue or favored, or are within the share of a queue that's about as long or longer.
pub spec fn fills_shares_next(duties: Duties, situation: Situation) -> Bool {
  Situation { office, demand, overdue, favored } = situation
  every helped in 0..kind_count {
    every short in 0..kind_count {
      if served(duties, short) < own_share(short, office, demand)
          and favored != helped
          and served(duties, helped) > overdue[helped].size
          and (served(duties, helped) > own_share(helped, office, demand)
            or left_over(short, duties, demand) > left_over(helped, duties, demand) + 1) {
        cannot_pass_help(helped, short, duties, office)
      }
    }
  }
}

// No queue but the favored one has been given a spare clerk who could have gone to a longer one. A
// difference of one doesn't count, since moving the clerk would only swap their lengths.
pub spec fn helps_longest_first(duties: Duties, situation: Situation) -> Bool {
  Situation { office, demand, overdue, favored } = situation
  every helped in 0..kind_count {
    every longer in 0..kind_count {
      if favored != helped
          and served(duties, helped) > max(own_share(helped, office, demand), overdue[helped].size)
          and left_over(longer, duties, demand) > left_over(helped, duties, demand) + 1 {
        cannot_pass_help(helped, longer, duties, office)
      }
    }
  }
}

pub spec fn left_over(kind: Kind, duties: Duties, demand: Demand) -> Int {
  demand[kind] - served(duties, kind)
}

// However the clerks shift, `to` can't be served more at the expense of `from` alone.
pub spec fn cannot_pass_help(from: Kind, to: Kind, duties: Duties, office: Office) -> Bool {
  every other: Duties {
    if is_skilled(other, office) and serves_as_many_but(from, other, duties) {
      served(other, to) <= served(duties, to)
    }
  }
}

pub spec fn serves_as_many_but(loser: Kind, other: Duties, duties: Duties) -> Bool {
  every kind in 0..kind_count { kind == loser or served(other, kind) >= served(duties, kind) }
}

// Every clerk who could serve one of these kinds is already serving one of them.
pub spec fn is_saturated(kinds: KindSet, duties: Duties, office: Office) -> Bool {
  every clerk in 0..clerk_count {
    every kind in 0..kind_count {
      if kinds[kind] and office.can_serve(clerk, kind) { serves_one_of(duties[clerk], kinds) }
    }
  }
}

pub spec fn serves_one_of(duty: Kind?, kinds: KindSet) -> Bool {
  duty is some(kind) and kinds[kind]
}
