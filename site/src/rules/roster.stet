// Sharing out the clerks for one round, so that as many callers as possible are served.
import ./chains { Chain }
import ./duties {
  Demand, Duties, KindSet, Situation, is_allowed, is_best, is_saturated, served, served_in_all,
}
import ./office { Kind, Office, clerk_count, clerks_per_desk, desk_of, kind_count }
import ./shifting { Helpers, Step }

// The clerks began with the duties in `start`, and `steps` brought them to `duties`. The steps are
// only workings, from which `spare_time` traces the chains. `stuck` has the kinds that no more help
// can reach.
pub type Roster {
  start: Duties,
  steps: List<Step>,
  pub readonly duties: Duties,
  pub readonly stuck: KindSet,
}
  claim chains.is_on_the_way(@start, @duties)
  claim every kind in 0..kind_count { served(@start, kind) <= served(@duties, kind) }

// The queues that got less than their own share. One may have given way to both.
pub data GaveWay { to_overdue: List<Kind> = [], to_favored: List<Kind> = [] }

// `usual` has the same round's duties with nobody favored, which shows what the choice has cost.
pub fn Roster.gave_way(self, usual: Duties, situation: Situation) -> GaveWay {
  spec office = situation.office
  spec demand = situation.demand
  claim every kind in 0..kind_count {
    (now, without) = (served(@duties, kind), served(usual, kind))
    share = duties.own_share(kind, office, demand)
    result.to_overdue.has(kind) == (now < share and without < share)
      and result.to_favored.has(kind) == (now < share and now < without)
  }

  claim result.to_overdue.is_empty() or not duties.serves_own_first(usual, office, demand)
  claim result.to_favored.is_empty() or usual != @duties

  var found = GaveWay {}
  for kind in 0..kind_count {
    (now, share) = (served(@duties, kind), share_of(kind, situation))
    if now >= share { continue }
    without = served(usual, kind)
    if without < share { found.to_overdue.push(kind) }
    if without > now { found.to_favored.push(kind) }
  }

  found
}

// The chains that callers really take. A desk that leaves its own callers waiting has no time to
// spare, so its chains are left out.
pub fn Roster.spare_time(self, demand: Demand) -> List<Chain> {
  claim every chain in result {
    chains.is_true_of(chain, @duties)
      and chain.last() is some(source)
      and served(@duties, desk_of(source.clerk)) == demand[desk_of(source.clerk)]
  }

  claim terminates

  chains.trace(@start, @steps, @duties).filter(
    chain => chain.last() is some(source)
      and served(@duties, desk_of(source.clerk)) == demand[desk_of(source.clerk)]
  )
}

pub fn Roster.new(situation: Situation) -> Roster {
  proved require duties.has_overdue_in_front(situation)
  claim result.is_right_for(situation)
  claim duties.fills_own_desk_first(result.duties, situation.office)
  claim duties.leaves_no_help_idle(result.duties, situation.office, situation.demand)
  claim terminates

  office = situation.office
  if situation.favored is none and situation.overdue.all(waits => waits.is_empty()) {
    return share_out(serve_own_callers(office, situation.demand), situation)
  }

  // Overdue and favored callers take whichever clerks are nearest, so a trial only settles how many
  // of each kind are called. Sharing those out afresh keeps callers at their own desks where it
  // can, and has each chain start where the time to spare really is.
  trial = share_out([none; clerk_count], situation)
  counts = duties.served_by_kind(trial.duties)
  settled = share_out(serve_own_callers(office, counts), Situation { office, demand: counts })
  proof duties.best_serves_all(settled.duties, trial.duties, office, counts)
  proof duties.same_counts_stay_saturated(trial.stuck, trial.duties, settled.duties, office)
  proof duties.same_counts_stay_in_order(trial.duties, settled.duties, situation)
  Roster { ..settled, stuck: trial.stuck }
}

// It serves as many as can be served, and in the right order. Whoever is left waiting is stuck.
pub spec fn Roster.is_right_for(self, situation: Situation) -> Bool {
  Situation { office, demand, .. } = situation
  is_allowed(@duties, office, demand)
    and is_best(@duties, office, demand)
    and duties.calls_in_order(@duties, situation)
    and duties.misses_shares_only_for_cause(@duties, situation)
    and is_saturated(@stuck, @duties, office)
    and every kind in 0..kind_count { @stuck[kind] or served(@duties, kind) == demand[kind] }
}

// Calls one more caller at a time, always the most urgent whom help can reach.
fn share_out(start: Duties, situation: Situation) -> Roster {
  spec office = situation.office
  spec demand = situation.demand
  proved require duties.has_overdue_in_front(situation) and is_allowed(start, office, demand)
  proved require every clerk, duty in start { duty is none or duty == desk_of(clerk) }
  proved require duties.calls_in_order(start, situation)
  proved require duties.spares_nobody_early(start, situation)
  claim result.is_right_for(situation)
  claim if keeps_quiet_kinds_home(start, office, demand) {
    duties.fills_own_desk_first(result.duties, office)
  }

  claim terminates

  spec shares = serve_own_callers(office, demand)
  var assigned = start, steps = List<Step>()
  loop {
    invariant is_allowed(assigned, office, demand)
    invariant duties.spares_nobody_early(assigned, situation)
    invariant if keeps_quiet_kinds_home(start, office, demand) {
      keeps_quiet_kinds_home(assigned, office, demand)
    }

    // A caller is called only when all who go before them are stuck, and helping others never frees
    // those.
    invariant duties.calls_in_order(assigned, situation)
    decreases clerk_count - served_in_all(assigned)

    helpers = shifting.find_helpers(assigned, situation.office)
    spec stuck = shifting.without_help(helpers)
    proof duties.shares_are_in_reach(stuck, assigned, shares, office, demand)
    needy = neediest(assigned, situation, helpers) else {
      proof duties.saturated_is_best(assigned, office, demand, stuck)
      return Roster { start, steps, duties: assigned, stuck: shifting.without_help(helpers) }
    }

    spec before = assigned
    steps.push(shifting.shift_toward(needy, helpers, edit assigned, proof_only(office)))
    proof duties.order_is_kept(needy, stuck, before, assigned, situation)
  }
}

// Each desk begins with its own kind, so that second skills are only used where they're needed.
fn serve_own_callers(office: Office, demand: Demand) -> Duties {
  claim is_allowed(result, office, demand)
  claim every kind in 0..kind_count {
    served(result, kind) == duties.own_share(kind, office, demand)
  }

  claim every clerk, duty in result { duty is none or duty == desk_of(clerk) }
  claim keeps_quiet_kinds_home(result, office, demand)

  var assigned: Duties = [none; clerk_count]
  for clerk in 0..clerk_count {
    invariant every other in 0..clerk_count {
      assigned[other] is none or (other < clerk and assigned[other] == desk_of(other))
    }

    invariant every kind in 0..kind_count {
      served(assigned, kind)
        == if office.is_open[kind] {
          min(demand[kind], (clerk + kind_count - 1 - kind) / kind_count)
        } else {
          0
        }
    }

    invariant every other in 0..clerk {
      if assigned[other] is none and office.is_open[desk_of(other)] {
        served(assigned, desk_of(other)) == demand[desk_of(other)]
      }
    }

    kind = desk_of(clerk)
    if office.can_serve(clerk, kind) and served(assigned, kind) < demand[kind] {
      assigned[clerk] = kind
    }
  }

  assigned
}

// While an open desk has an idle clerk, all of its own callers are served there.
spec fn keeps_quiet_kinds_home(assigned: Duties, office: Office, demand: Demand) -> Bool {
  duties.fills_own_desk_first(assigned, office) and every idle in 0..clerk_count {
    if assigned[idle] is none and office.is_open[desk_of(idle)] {
      served(assigned, desk_of(idle)) == demand[desk_of(idle)]
    }
  }
}

// How many of a kind's callers its own desk could serve.
fn share_of(kind: Kind, situation: Situation) -> Size {
  claim result == duties.own_share(kind, situation.office, situation.demand)

  if not situation.office.is_open[kind] { return 0 }
  min(situation.demand[kind], clerks_per_desk)
}

// The four steps by which callers are chosen, from the last to the first.
type Rank = spare | own_share | favored | overdue

// `weight` decides within a rank. It's an overdue caller's wait, or else how many of the queue have
// yet to be called.
data Urgency { rank: Rank, weight: Int }

fn Urgency.beats(self, other: Urgency) -> Bool {
  if @rank == other.rank { @weight > other.weight } else { Int(@rank) > Int(other.rank) }
}

// How urgent a caller is who has `ahead` others before them in the queue.
fn urgency(kind: Kind, ahead: Size, situation: Situation) -> Urgency {
  if situation.overdue[kind].get(ahead) is some(wait) {
    return Urgency { rank: :overdue, weight: wait }
  }

  weight = situation.demand[kind] - ahead
  if situation.favored == kind { return Urgency { rank: :favored, weight } }
  if ahead < share_of(kind, situation) { return Urgency { rank: :own_share, weight } }
  Urgency { rank: :spare, weight }
}

// Of the kinds that help can reach, this is the one whose next caller is the most urgent.
fn neediest(assigned: Duties, situation: Situation, helpers: Helpers) -> Kind? {
  claim if result is some(kind) {
    helpers[kind] is not none and served(assigned, kind) < situation.demand[kind]
  } else {
    every kind in 0..kind_count {
      helpers[kind] is none or served(assigned, kind) >= situation.demand[kind]
    }
  }

  claim if result is some(first) {
    every kind in 0..kind_count {
      helpers[kind] is none or not duties.goes_before(kind, first, assigned, situation)
    }
  }

  var needy: Kind? = none, most = Urgency { rank: :spare, weight: 0 }
  for kind in 0..kind_count {
    ahead = served(assigned, kind)
    if helpers[kind] is none or ahead >= situation.demand[kind] { continue }
    next = urgency(kind, ahead, situation)
    if next.beats(most) { (needy, most) = (kind, next) }
  }

  needy
}
