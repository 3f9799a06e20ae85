// Sharing out the clerks for one round, so that as many callers as possible are served.
import ./shifting { Helpers, Step }
import ./duties {
  Demand, Duties, KindSet, Overdue, is_allowed, is_best, is_saturated, nobody_overdue, served,
  served_in_all,
}
import ./office { Kind, Office, clerk_count, clerks_per_desk, desk_of, kind_count }
import ./chains { Chain }

// The clerks began with the duties in `start`, and `steps` brought them to `duties`. The steps are
// only workings, from which `spare_time` traces the chains. `stuck` has the kinds that no more help
// can reach.
pub type Roster {
  start: Duties,
  steps: List<Step>,
  pub readonly duties: Duties,
  pub readonly stuck: KindSet,
}
  claim chains.is_on_the_way(@start, @duties)
  claim every kind in 0..kind_count { served(@start, kind) <= served(@duties, kind) }

// The queues that got less than their own share. One may have given way to both.
pub data GaveWay { to_overdue: List<Kind> = [], to_favored: List<Kind> = [] }

// `usual` has the same round's duties with nobody favored, which shows what the choice has cost.
pub fn Roster.gave_way(self, usual: Duties, office: Office, demand: Demand) -> GaveWay {
  claim every kind in 0..kind_count {
    (now, without) = (served(@duties, kind), served(usual, kind))
    share = duties.own_share(kind, office, demand)
    result.to_overdue.has(kind) == (now < share and without < share)
      and result.to_favored.has(kind) == (now < share and now < without)
  }

  claim result.to_overdue.is_empty() or not duties.serves_own_first(usual, office, demand)
  claim result.to_favored.is_empty() or usual != @duties

  var found = GaveWay {}
  for kind in 0..kind_count {
    (now, share) = (served(@duties, kind), min(demand[kind], clerks_per_desk))
    if not office.is_open[kind] or now >= share { continue }
    without = served(usual, kind)
    if without < share { found.to_overdue.push(kind) }
    if without > now { found.to_favored.push(kind) }
  }

  found
}

// The chains that callers really take. A desk that leaves its own callers waiting has no time to
// spare, so its chains are left out.
pub fn Roster.spare_time(self, demand: Demand) -> List<Chain> {
  claim every chain in result {
    chains.is_true_of(chain, @duties)
      and chain.last() is some(source)
      and served(@duties, desk_of(source.clerk)) == demand[desk_of(source.clerk)]
  }

  claim terminates

  chains.trace(@start, @steps, @duties).filter(
    chain => chain.last() is some(source)
      and served(@duties, desk_of(source.clerk)) == demand[desk_of(source.clerk)]
  )
}

pub fn plan(
  office: Office,
  demand: Demand,
  overdue: Overdue = nobody_overdue,
  favored: Kind? = none,
) -> Roster {
  proved require duties.are_at_the_front(overdue, demand)
  claim is_allowed(result.duties, office, demand)
  claim is_best(result.duties, office, demand)
  claim duties.calls_in_order(result.duties, office, demand, overdue, favored)
  claim duties.serves_own_first(result.duties, office, demand)
    or duties.serves_any_overdue(result.duties, overdue)
    or duties.favors_past_share(result.duties, office, demand, favored)
  claim duties.fills_own_desk_first(result.duties, office)
  claim is_saturated(result.stuck, result.duties, office)
  claim every kind in 0..kind_count {
    result.stuck[kind] or served(result.duties, kind) == demand[kind]
  }

  claim duties.leaves_no_help_idle(result.duties, office, demand)
  claim terminates

  if favored is none and overdue.all(waits => waits.is_empty()) {
    return from_own_desks(office, demand)
  }

  // Overdue and favored callers take whichever clerks are nearest, so a trial only settles how many
  // of each kind are called. Sharing those out afresh keeps callers at their own desks where it
  // can, and has each chain start where the time to spare really is.
  trial = share_out([none; clerk_count], office, demand, overdue, favored)
  counts = duties.served_by_kind(trial.duties)
  settled = from_own_desks(office, counts)
  proof duties.best_serves_all(settled.duties, trial.duties, office, counts)
  proof duties.same_counts_stay_saturated(trial.stuck, trial.duties, settled.duties, office)
  proof duties.same_counts_stay_in_order(
    trial.duties, settled.duties, office, demand, overdue, favored,
  )
  Roster { ..settled, stuck: trial.stuck }
}

fn from_own_desks(office: Office, demand: Demand) -> Roster {
  share_out(serve_own_callers(office, demand), office, demand, nobody_overdue, none)
}

// Calls one more caller at a time, always the most urgent whom a chain can reach.
fn share_out(
  start: Duties,
  office: Office,
  demand: Demand,
  overdue: Overdue,
  favored: Kind?,
) -> Roster {
  proved require duties.are_at_the_front(overdue, demand) and is_allowed(start, office, demand)
  proved require every clerk, duty in start { duty is none or duty == desk_of(clerk) }
  proved require duties.calls_in_order(start, office, demand, overdue, favored)
  proved require duties.spares_nobody_early(start, office, demand, overdue, favored)
  claim is_allowed(result.duties, office, demand) and is_best(result.duties, office, demand)
  claim duties.calls_in_order(result.duties, office, demand, overdue, favored)
  claim duties.serves_own_first(result.duties, office, demand)
    or duties.serves_any_overdue(result.duties, overdue)
    or duties.favors_past_share(result.duties, office, demand, favored)
  claim if keeps_quiet_kinds_home(start, office, demand) {
    duties.fills_own_desk_first(result.duties, office)
  }

  claim is_saturated(result.stuck, result.duties, office)
  claim every kind in 0..kind_count {
    result.stuck[kind] or served(result.duties, kind) == demand[kind]
  }

  claim terminates

  var assigned = start, steps = List<Step>()
  loop {
    invariant is_allowed(assigned, office, demand)
    invariant every kind in 0..kind_count { served(start, kind) <= served(assigned, kind) }
    invariant duties.spares_nobody_early(assigned, office, demand, overdue, favored)
    invariant if keeps_quiet_kinds_home(start, office, demand) {
      keeps_quiet_kinds_home(assigned, office, demand)
    }

    // A caller is called only when all who go before them are stuck, and helping others never frees
    // those.
    invariant duties.calls_in_order(assigned, office, demand, overdue, favored)
    decreases clerk_count - served_in_all(assigned)

    helpers = shifting.find_helpers(assigned, office)
    proof duties.shares_are_in_reach(
      shifting.without_help(helpers),
      assigned,
      serve_own_callers(office, demand),
      office,
      demand,
    )
    needy = neediest(assigned, office, demand, overdue, favored, helpers) else {
      stuck = shifting.without_help(helpers)
      proof duties.saturated_is_best(assigned, office, demand, stuck)
      return Roster { start, steps, duties: assigned, stuck }
    }

    spec before = assigned
    steps.push(shifting.shift_toward(needy, helpers, edit assigned, proof_only(office)))
    proof duties.order_is_kept(
      needy,
      shifting.without_help(helpers),
      before,
      assigned,
      office,
      demand,
      overdue,
      favored,
    )
  }
}

// Each desk begins with its own kind, so that second skills are only used where they're needed.
fn serve_own_callers(office: Office, demand: Demand) -> Duties {
  claim is_allowed(result, office, demand)
  claim every kind in 0..kind_count {
    served(result, kind) == duties.own_share(kind, office, demand)
  }

  claim every clerk, duty in result { duty is none or duty == desk_of(clerk) }
  claim keeps_quiet_kinds_home(result, office, demand)

  var assigned: Duties = [none; clerk_count]
  for clerk in 0..clerk_count {
    invariant every other in 0..clerk_count {
      assigned[other] is none or (other < clerk and assigned[other] == desk_of(other))
    }

    invariant every kind in 0..kind_count {
      served(assigned, kind)
        == if office.is_open[kind] {
          min(demand[kind], (clerk + kind_count - 1 - kind) / kind_count)
        } else {
          0
        }
    }

    invariant every other in 0..clerk {
      if assigned[other] is none and office.is_open[desk_of(other)] {
        served(assigned, desk_of(other)) == demand[desk_of(other)]
      }
    }

    kind = desk_of(clerk)
    if office.can_serve(clerk, kind) and served(assigned, kind) < demand[kind] {
      assigned[clerk] = kind
    }
  }

  assigned
}

// While an open desk has an idle clerk, all of its own callers are served there.
spec fn keeps_quiet_kinds_home(assigned: Duties, office: Office, demand: Demand) -> Bool {
  duties.fills_own_desk_first(assigned, office) and every idle in 0..clerk_count {
    if assigned[idle] is none and office.is_open[desk_of(idle)] {
      served(assigned, desk_of(idle)) == demand[desk_of(idle)]
    }
  }
}

// `rank` is 3 for an overdue caller, 2 for another in the favored queue, 1 for one within their
// desk's own share, and 0 for the rest. `weight` decides within a rank.
data Urgency { rank: Int, weight: Int }
Urgency is Ordered

// How urgent a caller is who has `ahead` others before them in the queue.
fn urgency(
  kind: Kind,
  ahead: Size,
  office: Office,
  demand: Demand,
  overdue: Overdue,
  favored: Kind?,
) -> Urgency {
  if overdue[kind].get(ahead) is some(wait) { return Urgency { rank: 3, weight: wait } }
  if favored == kind { return Urgency { rank: 2, weight: 0 } }
  is_in_share = office.is_open[kind] and ahead < clerks_per_desk
  Urgency { rank: Int(is_in_share), weight: demand[kind] - ahead }
}

// Of the kinds that help can reach, this is the one whose next caller is the most urgent.
fn neediest(
  assigned: Duties,
  office: Office,
  demand: Demand,
  overdue: Overdue,
  favored: Kind?,
  helpers: Helpers,
) -> Kind? {
  claim if result is some(kind) {
    helpers[kind] is not none and served(assigned, kind) < demand[kind]
  } else {
    every kind in 0..kind_count {
      helpers[kind] is none or served(assigned, kind) >= demand[kind]
    }
  }

  claim if result is some(first) {
    every kind in 0..kind_count {
      helpers[kind] is none
        or not duties.goes_before(kind, first, assigned, office, demand, overdue, favored)
    }
  }

  var needy: Kind? = none, most = Urgency { rank: 0, weight: 0 }
  for kind in 0..kind_count {
    ahead = served(assigned, kind)
    if helpers[kind] is none or ahead >= demand[kind] { continue }
    next = urgency(kind, ahead, office, demand, overdue, favored)
    if next > most { (needy, most) = (kind, next) }
  }

  needy
}
