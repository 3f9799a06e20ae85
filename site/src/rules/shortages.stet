// The groups of queues that have too few clerks between them.
import ./duties { Demand, Duties, KindSet, is_allowed, is_saturated, served, serves_one_of }
import ./office { Clerk, Desk, Kind, Link, Office, clerk_at, clerk_count, kind_count }
import ./roster { Roster }

part lemmas/shortages

// These kinds have `callers` waiting, and only `clerks` who could serve any of them.
pub data Shortage { kinds: KindSet, callers: Int, clerks: Size }

pub spec fn is_real(shortage: Shortage, office: Office, demand: Demand) -> Bool {
  shortage.callers == callers_of(shortage.kinds, demand)
    and shortage.clerks == clerks_for(shortage.kinds, office)
    and shortage.callers > shortage.clerks
}

pub spec fn callers_of(kinds: KindSet, demand: Demand) -> Int {
  range_list(0, kind_count).sum(kind => within(kinds, demand, kind))
}

pub spec fn clerks_for(kinds: KindSet, office: Office) -> Int {
  range_list(0, clerk_count)
    .count(clerk => 0 <= clerk < clerk_count and can_serve_any(office, clerk, kinds))
}

pub spec fn within(kinds: KindSet, demand: Demand, kind: Int) -> Int {
  if kinds.get(kind) == true { demand[kind] } else { 0 }
}

// Every queue adds to the group's shortfall: leave out any of them, and the rest are less short.
pub spec fn is_tight(kinds: KindSet, office: Office, demand: Demand) -> Bool {
  every fewer: KindSet {
    if is_part_of(fewer, kinds) and not is_part_of(kinds, fewer) {
      shortfall(fewer, office, demand) < shortfall(kinds, office, demand)
    }
  }
}

pub spec fn shortfall(kinds: KindSet, office: Office, demand: Demand) -> Int {
  callers_of(kinds, demand) - clerks_for(kinds, office)
}

// No two of these groups have a queue or a clerk in common.
pub spec fn are_apart(found: [Shortage], office: Office) -> Bool {
  every later in 0..found.size {
    every earlier in 0..later {
      share_nothing(found[earlier].kinds, found[later].kinds, office)
    }
  }
}

pub spec fn share_nothing(these: KindSet, those: KindSet, office: Office) -> Bool {
  (every kind in 0..kind_count { not (these[kind] and those[kind]) })
    and every clerk in 0..clerk_count {
      not (can_serve_any(office, clerk, these) and can_serve_any(office, clerk, those))
    }
}

// The group can't be divided into two that share no clerk.
pub spec fn is_one_piece(kinds: KindSet, office: Office) -> Bool {
  every side: KindSet {
    if divides_no_clerk(side, kinds, office) { is_on_one_side(kinds, side) }
  }
}

// No clerk could serve both one of these kinds that's in `side` and one that isn't.
pub spec fn divides_no_clerk(side: KindSet, kinds: KindSet, office: Office) -> Bool {
  every clerk in 0..clerk_count {
    every kind in 0..kind_count {
      every other in 0..kind_count {
        if kinds[kind]
            and kinds[other]
            and office.can_serve(clerk, kind)
            and office.can_serve(clerk, other) {
          side[kind] == side[other]
        }
      }
    }
  }
}

pub spec fn is_on_one_side(kinds: KindSet, side: KindSet) -> Bool {
  every kind in 0..kind_count {
    every other in 0..kind_count {
      if kinds[kind] and kinds[other] { side[kind] == side[other] }
    }
  }
}

pub spec fn is_part_of(some_kinds: KindSet, kinds: KindSet) -> Bool {
  every kind in 0..kind_count { kinds[kind] or not some_kinds[kind] }
}

pub fn can_serve_any(office: Office, clerk: Clerk, kinds: KindSet) -> Bool {
  claim result == any kind in 0..kind_count { kinds[kind] and office.can_serve(clerk, kind) }

  for kind in 0..kind_count {
    if kinds[kind] and office.can_serve(clerk, kind) { return true }
  }

  false
}

// A desk's clerks all have the same skills, so the one in its first seat can stand for them.
pub fn desk_can_serve_any(office: Office, desk: Desk, kinds: KindSet) -> Bool {
  claim result
    == (office.is_open[desk]
      and any kind in 0..kind_count { kinds[kind] and office.has_skill(Link { kind, desk }) })

  can_serve_any(office, clerk_at(desk, seat: 0), kinds)
}

pub fn find(roster: Roster, office: Office, demand: Demand) -> List<Shortage> {
  proved require is_allowed(roster.duties, office, demand)
    and is_saturated(roster.stuck, roster.duties, office)
  proved require every kind in 0..kind_count {
    roster.stuck[kind] or served(roster.duties, kind) == demand[kind]
  }

  claim every shortage in result { is_real(shortage, office, demand) }
  claim every shortage in result { is_one_piece(shortage.kinds, office) }
  claim every shortage in result { is_tight(shortage.kinds, office, demand) }
  claim are_apart(result, office) and result.size <= kind_count
  claim every shortage in result { shortage.kinds.has(true) }
  claim result.sum(shortage => shortage.callers - shortage.clerks)
    == demand.sum() - duties.served_in_all(roster.duties)

  // Whoever is left waiting is in a shortage.
  claim every kind in 0..kind_count {
    served(roster.duties, kind) == demand[kind] or any shortage in result { shortage.kinds[kind] }
  }

  strained = strained_kinds(roster, office, demand)
  var found = List<Shortage>()
  for kind in 0..kind_count {
    invariant every shortage in found {
      is_part_of(shortage.kinds, strained) and divides_no_clerk(shortage.kinds, strained, office)
    }

    if served(roster.duties, kind) == demand[kind] or found.any(shortage => shortage.kinds[kind]) {
      continue
    }

    group = group_around(kind, strained, proof_only(roster.duties), office)
    proof saturated_is_full(group, roster.duties, office, demand, kind)
    proof shortfall_is_at_most_left(group, roster.duties, office, demand)
    proof piece_is_tight(group, strained, roster.duties, office, demand)
    prove every shortage in found { share_nothing(shortage.kinds, group, office) } by {
      pieces_are_apart(shortage.kinds, group, kind, strained, office)
    }

    found.push(measure(group, office, demand))
  }

  proof groups_hold_all_left(found, roster.duties, office, demand)
  found
}

// The kinds that are left waiting, and those that take up clerks who could have helped them.
fn strained_kinds(roster: Roster, office: Office, demand: Demand) -> KindSet {
  proved require is_saturated(roster.stuck, roster.duties, office)
  proved require every kind in 0..kind_count {
    roster.stuck[kind] or served(roster.duties, kind) == demand[kind]
  }

  claim holds_the_strain(result, roster.duties, office, demand)
  claim is_all_strained(result, roster.duties, office, demand)

  var kinds = [false; kind_count]
  for kind in 0..kind_count { kinds[kind] = served(roster.duties, kind) != demand[kind] }
  loop {
    invariant every kind in 0..kind_count {
      if kinds[kind] { roster.stuck[kind] } else { served(roster.duties, kind) == demand[kind] }
    }

    // A kind joins only when it has a clerk whom those that are already in could use.
    invariant is_all_strained(kinds, roster.duties, office, demand)
    decreases kinds.count(is_member => not is_member)

    kinds[rival(kinds, roster.duties, office) else return kinds] = true
  }
}

// The set has everyone who's left waiting, and every kind that takes up one of its clerks.
spec fn holds_the_strain(kinds: KindSet, assigned: Duties, office: Office, demand: Demand) -> Bool {
  is_saturated(kinds, assigned, office)
    and every kind in 0..kind_count { kinds[kind] or served(assigned, kind) == demand[kind] }
}

// No set can hold the strain without all of these kinds.
spec fn is_all_strained(kinds: KindSet, assigned: Duties, office: Office, demand: Demand) -> Bool {
  every other: KindSet {
    if holds_the_strain(other, assigned, office, demand) { is_part_of(kinds, other) }
  }
}

// A kind outside the set that's being served by a clerk whom the set could use.
fn rival(kinds: KindSet, assigned: Duties, office: Office) -> Kind? {
  for clerk in 0..clerk_count {
    if assigned[clerk] is some(kind) and not kinds[kind] and can_serve_any(office, clerk, kinds) {
      return kind
    }
  }

  none
}

// The strained kinds that share clerks with this one, directly or through others.
fn group_around(
  first: Kind,
  strained: KindSet,
  assigned: ProofOnly<Duties>,
  office: Office,
) -> KindSet {
  proved require strained[first]
    and is_saturated(strained, assigned, office)
    and duties.is_skilled(assigned, office)
  claim result[first] and is_saturated(result, assigned, office)
  claim is_part_of(result, strained) and divides_no_clerk(result, strained, office)
  claim is_one_piece(result, office)

  var kinds = [false; kind_count]
  kinds[first] = true
  loop {
    invariant kinds[first] and is_part_of(kinds, strained)

    // Each kind that joins shares a clerk with one that's already in.
    invariant is_one_piece(kinds, office)
    decreases kinds.count(is_member => not is_member)

    kinds[neighbor(kinds, strained, office) else return kinds] = true
  }
}

// A strained kind outside the set that shares a clerk with it.
fn neighbor(kinds: KindSet, strained: KindSet, office: Office) -> Kind? {
  claim if result is some(kind) {
    strained[kind] and not kinds[kind] and shares_a_clerk(kind, kinds, office)
  } else {
    every clerk in 0..clerk_count {
      every kind in 0..kind_count {
        if can_serve_any(office, clerk, kinds)
            and strained[kind]
            and office.can_serve(clerk, kind) {
          kinds[kind]
        }
      }
    }
  }

  for clerk in 0..clerk_count {
    if not can_serve_any(office, clerk, kinds) { continue }
    for kind in 0..kind_count {
      if strained[kind] and not kinds[kind] and office.can_serve(clerk, kind) { return kind }
    }
  }

  none
}

spec fn shares_a_clerk(kind: Kind, kinds: KindSet, office: Office) -> Bool {
  any clerk in 0..clerk_count {
    office.can_serve(clerk, kind) and can_serve_any(office, clerk, kinds)
  }
}

fn measure(kinds: KindSet, office: Office, demand: Demand) -> Shortage {
  claim result.kinds == kinds
  claim result.callers == callers_of(kinds, demand) and result.clerks == clerks_for(kinds, office)

  var callers = 0, clerks: Size = 0
  for kind in 0..kind_count {
    if kinds[kind] { callers += demand[kind] }
  }

  for clerk in 0..clerk_count {
    if can_serve_any(office, clerk, kinds) { clerks += 1 }
  }

  Shortage { kinds, callers, clerks }
}
