// What each clerk does in one round, and what it means for that to be allowed, or to be the best.
import ./office { Kind, Office, clerk_count, clerks_per_desk, desk_of, kind_count }

part lemmas/duties

// The kind of caller that each clerk serves, or none for a clerk who's idle.
pub type Duties = [Kind?; clerk_count]

// How many callers there are of each kind.
pub type Demand = [Size; kind_count]

// For each kind, the waits of its overdue callers, who are at the front of their queue.
pub type Overdue = [List<Int>; kind_count]

pub const nobody_overdue: Overdue = [[]; kind_count]

// Whether each kind belongs.
pub type KindSet = [Bool; kind_count]

pub fn served(duties: Duties, kind: Kind) -> Size { duties.count(duty => duty == kind) }

pub fn served_in_all(duties: Duties) -> Size { duties.count(duty => duty is not none) }

// Every clerk is at an open desk that has the skill for their duty.
pub spec fn is_skilled(duties: Duties, office: Office) -> Bool {
  every clerk in 0..clerk_count {
    if duties[clerk] is some(kind) { office.can_serve(clerk, kind) }
  }
}

// The clerks have the skills, and nobody is served who isn't there.
pub spec fn is_allowed(duties: Duties, office: Office, demand: Demand) -> Bool {
  is_skilled(duties, office)
    and every kind in 0..kind_count { served(duties, kind) <= demand[kind] }
}

// No other way of sharing out the clerks would serve more callers.
pub spec fn is_best(duties: Duties, office: Office, demand: Demand) -> Bool {
  every other: Duties {
    if is_allowed(other, office, demand) { served_in_all(other) <= served_in_all(duties) }
  }
}

// How many of a kind's callers its own desk could serve, with no links at all.
pub spec fn own_share(kind: Kind, office: Office, demand: Demand) -> Int {
  if office.is_open[kind] { min(demand[kind], clerks_per_desk) } else { 0 }
}

// No queue is worse off for its desk's second skills. Its desk may still turn to another queue, if
// a chain covers for it.
pub spec fn serves_own_first(duties: Duties, office: Office, demand: Demand) -> Bool {
  every kind in 0..kind_count { served(duties, kind) >= own_share(kind, office, demand) }
}

// Nobody is sent along a link while their own desk is open and has an idle clerk.
pub spec fn fills_own_desk_first(duties: Duties, office: Office) -> Bool {
  every clerk in 0..clerk_count {
    every idle in 0..clerk_count {
      if duties[idle] is none and office.is_open[desk_of(idle)] and duties[clerk] == desk_of(idle) {
        desk_of(clerk) == desk_of(idle)
      }
    }
  }
}

// No queue has been given a spare clerk who could have gone to a longer one. A difference of one
// doesn't count, since moving the clerk would only swap their lengths.
pub spec fn helps_longest_first(duties: Duties, office: Office, demand: Demand) -> Bool {
  every helped in 0..kind_count {
    every longer in 0..kind_count {
      if served(duties, helped) > own_share(helped, office, demand)
          and left_over(longer, duties, demand) > left_over(helped, duties, demand) + 1 {
        cannot_pass_help(helped, longer, duties, office)
      }
    }
  }
}

pub spec fn left_over(kind: Kind, duties: Duties, demand: Demand) -> Int {
  demand[kind] - served(duties, kind)
}

// However the clerks shift, `to` can't be served more at the expense of `from` alone.
pub spec fn cannot_pass_help(from: Kind, to: Kind, duties: Duties, office: Office) -> Bool {
  every other: Duties {
    if is_skilled(other, office) and serves_as_many_but(from, other, duties) {
      served(other, to) <= served(duties, to)
    }
  }
}

pub spec fn serves_as_many_but(loser: Kind, other: Duties, duties: Duties) -> Bool {
  every kind in 0..kind_count { kind == loser or served(other, kind) >= served(duties, kind) }
}

// Every clerk who could serve one of these kinds is already serving one of them.
pub spec fn is_saturated(kinds: KindSet, duties: Duties, office: Office) -> Bool {
  every clerk in 0..clerk_count {
    every kind in 0..kind_count {
      if kinds[kind] and office.can_serve(clerk, kind) { serves_one_of(duties[clerk], kinds) }
    }
  }
}

pub spec fn serves_one_of(duty: Kind?, kinds: KindSet) -> Bool {
  duty is some(kind) and kinds[kind]
}
