// Sharing out the clerks for one round, so that as many callers as possible are served.
import ./chains { Chain, Helpers }
import ./duties {
  Demand, Duties, KindSet, is_allowed, is_best, is_saturated, served, served_in_all,
}
import ./office { Kind, Office, clerk_count, desk_of, kind_count }

// `chains` says how the duties came about, and `stuck` has the kinds that no more help can reach.
pub data Roster { duties: Duties, chains: List<Chain>, stuck: KindSet }

pub fn plan(office: Office, demand: Demand) -> Roster {
  claim is_allowed(result.duties, office, demand)
  claim is_best(result.duties, office, demand)
  claim duties.serves_own_first(result.duties, office, demand)
  claim duties.fills_own_desk_first(result.duties, office)
  claim duties.helps_longest_first(result.duties, office, demand)
  claim is_saturated(result.stuck, result.duties, office)
  claim every kind in 0..kind_count {
    result.stuck[kind] or served(result.duties, kind) == demand[kind]
  }

  // Nobody waits while a clerk who could serve them is idle.
  claim every clerk in 0..clerk_count {
    every kind in 0..kind_count {
      if result.duties[clerk] is none and office.can_serve(clerk, kind) {
        served(result.duties, kind) == demand[kind]
      }
    }
  }

  claim terminates

  var assigned = serve_own_callers(office, demand), found = List<Chain>()
  loop {
    invariant is_allowed(assigned, office, demand)
    invariant duties.serves_own_first(assigned, office, demand)
    invariant keeps_quiet_kinds_home(assigned, office, demand)

    // A queue is helped only when every longer one is stuck, and helping others never frees those.
    invariant duties.helps_longest_first(assigned, office, demand)
    decreases clerk_count - served_in_all(assigned)

    helpers = chains.find_helpers(assigned, office)
    needy = neediest(assigned, demand, helpers) else {
      stuck = chains.without_help(helpers)
      proof duties.saturated_is_best(assigned, office, demand, stuck)
      return Roster { duties: assigned, chains: found, stuck }
    }

    spec before = assigned
    found.push(chains.shift_toward(needy, helpers, edit assigned, proof_only(office)))
    proof duties.longest_stays_first(
      needy,
      chains.without_help(helpers),
      before,
      assigned,
      office,
      demand,
    )
  }
}

// Each desk begins with its own kind, so that second skills are only used where they're needed.
fn serve_own_callers(office: Office, demand: Demand) -> Duties {
  claim is_allowed(result, office, demand)
  claim every kind in 0..kind_count {
    served(result, kind) == duties.own_share(kind, office, demand)
  }

  claim keeps_quiet_kinds_home(result, office, demand)

  var assigned: Duties = [none; clerk_count]
  for clerk in 0..clerk_count {
    invariant every other in 0..clerk_count {
      assigned[other] is none or (other < clerk and assigned[other] == desk_of(other))
    }

    invariant every kind in 0..kind_count {
      served(assigned, kind)
        == if office.is_open[kind] {
          min(demand[kind], (clerk + kind_count - 1 - kind) / kind_count)
        } else {
          0
        }
    }

    invariant every other in 0..clerk {
      if assigned[other] is none and office.is_open[desk_of(other)] {
        served(assigned, desk_of(other)) == demand[desk_of(other)]
      }
    }

    kind = desk_of(clerk)
    if office.can_serve(clerk, kind) and served(assigned, kind) < demand[kind] {
      assigned[clerk] = kind
    }
  }

  assigned
}

// While an open desk has an idle clerk, all of its own callers are served there.
spec fn keeps_quiet_kinds_home(assigned: Duties, office: Office, demand: Demand) -> Bool {
  duties.fills_own_desk_first(assigned, office) and every idle in 0..clerk_count {
    if assigned[idle] is none and office.is_open[desk_of(idle)] {
      served(assigned, desk_of(idle)) == demand[desk_of(idle)]
    }
  }
}

// Of the kinds that help can reach, this is the one with the most callers left over.
fn neediest(assigned: Duties, demand: Demand, helpers: Helpers) -> Kind? {
  claim if result is some(kind) {
    helpers[kind] is not none and served(assigned, kind) < demand[kind]
  } else {
    every kind in 0..kind_count {
      helpers[kind] is none or served(assigned, kind) >= demand[kind]
    }
  }

  claim if result is some(longest) {
    every kind in 0..kind_count {
      helpers[kind] is none
        or duties.left_over(kind, assigned, demand) <= duties.left_over(longest, assigned, demand)
    }
  }

  var needy: Kind? = none, most = 0
  for kind in 0..kind_count {
    left_over = demand[kind] - served(assigned, kind)
    if helpers[kind] is not none and left_over > most { (needy, most) = (kind, left_over) }
  }

  needy
}
