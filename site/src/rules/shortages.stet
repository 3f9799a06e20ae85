// The groups of queues that have too few clerks between them.
import ./duties { Demand, Duties, KindSet, is_allowed, is_saturated, served, serves_one_of }
import ./office { Clerk, Kind, Office, clerk_count, kind_count }
import ./roster { Roster }

part lemmas/shortages

// These kinds have `callers` waiting, and only `clerks` who could serve any of them.
pub data Shortage { kinds: KindSet, callers: Int, clerks: Size }

pub spec fn is_real(shortage: Shortage, office: Office, demand: Demand) -> Bool {
  shortage.callers == range_list(0, kind_count).sum(kind => within(shortage.kinds, demand, kind))
    and shortage.clerks == range_list(0, clerk_count)
      .count(clerk => 0 <= clerk < clerk_count and can_serve_any(office, clerk, shortage.kinds))
    and shortage.callers > shortage.clerks
}

pub spec fn within(kinds: KindSet, demand: Demand, kind: Int) -> Int {
  if kinds.get(kind) == true { demand[kind] } else { 0 }
}

pub fn can_serve_any(office: Office, clerk: Clerk, kinds: KindSet) -> Bool {
  claim result == any kind in 0..kind_count { kinds[kind] and office.can_serve(clerk, kind) }

  for kind in 0..kind_count {
    if kinds[kind] and office.can_serve(clerk, kind) { return true }
  }

  false
}

pub fn find(roster: Roster, office: Office, demand: Demand) -> List<Shortage> {
  proved require is_allowed(roster.duties, office, demand)
    and is_saturated(roster.stuck, roster.duties, office)
  proved require every kind in 0..kind_count {
    roster.stuck[kind] or served(roster.duties, kind) == demand[kind]
  }

  claim every shortage in result { is_real(shortage, office, demand) }

  // Whoever is left waiting is in a shortage.
  claim every kind in 0..kind_count {
    served(roster.duties, kind) == demand[kind] or any shortage in result { shortage.kinds[kind] }
  }

  strained = strained_kinds(roster, office, demand)
  var found = List<Shortage>()
  for kind in 0..kind_count {
    if served(roster.duties, kind) == demand[kind] or found.any(shortage => shortage.kinds[kind]) {
      continue
    }

    group = group_around(kind, strained, proof_only(roster.duties), office)
    proof saturated_is_full(group, roster.duties, office, demand, kind)
    found.push(measure(group, office, demand))
  }

  found
}

// The kinds that are left waiting, and those that take up clerks who could have helped them.
fn strained_kinds(roster: Roster, office: Office, demand: Demand) -> KindSet {
  proved require is_saturated(roster.stuck, roster.duties, office)
  proved require every kind in 0..kind_count {
    roster.stuck[kind] or served(roster.duties, kind) == demand[kind]
  }

  claim is_saturated(result, roster.duties, office)
  claim every kind in 0..kind_count { result[kind] or served(roster.duties, kind) == demand[kind] }

  var kinds = [false; kind_count]
  for kind in 0..kind_count { kinds[kind] = served(roster.duties, kind) != demand[kind] }
  loop {
    invariant every kind in 0..kind_count {
      if kinds[kind] { roster.stuck[kind] } else { served(roster.duties, kind) == demand[kind] }
    }

    decreases kinds.count(is_member => not is_member)

    kinds[rival(kinds, roster.duties, office) else return kinds] = true
  }
}

// A kind outside the set that's being served by a clerk whom the set could use.
fn rival(kinds: KindSet, assigned: Duties, office: Office) -> Kind? {
  for clerk in 0..clerk_count {
    if assigned[clerk] is some(kind) and not kinds[kind] and can_serve_any(office, clerk, kinds) {
      return kind
    }
  }

  none
}

// The strained kinds that share clerks with this one, directly or through others.
fn group_around(
  first: Kind,
  strained: KindSet,
  assigned: ProofOnly<Duties>,
  office: Office,
) -> KindSet {
  proved require strained[first]
    and is_saturated(strained, assigned, office)
    and duties.is_skilled(assigned, office)
  claim result[first] and is_saturated(result, assigned, office)

  var kinds = [false; kind_count]
  kinds[first] = true
  loop {
    invariant kinds[first] and every kind in 0..kind_count { strained[kind] or not kinds[kind] }

    decreases kinds.count(is_member => not is_member)

    kinds[neighbor(kinds, strained, office) else return kinds] = true
  }
}

// A strained kind outside the set that shares a clerk with it.
fn neighbor(kinds: KindSet, strained: KindSet, office: Office) -> Kind? {
  claim if result is some(kind) {
    strained[kind] and not kinds[kind]
  } else {
    every clerk in 0..clerk_count {
      every kind in 0..kind_count {
        if can_serve_any(office, clerk, kinds)
            and strained[kind]
            and office.can_serve(clerk, kind) {
          kinds[kind]
        }
      }
    }
  }

  for clerk in 0..clerk_count {
    if not can_serve_any(office, clerk, kinds) { continue }
    for kind in 0..kind_count {
      if strained[kind] and not kinds[kind] and office.can_serve(clerk, kind) { return kind }
    }
  }

  none
}

fn measure(kinds: KindSet, office: Office, demand: Demand) -> Shortage {
  claim result.kinds == kinds
  claim result.callers == range_list(0, kind_count).sum(kind => within(kinds, demand, kind))
  claim result.clerks == range_list(0, clerk_count)
    .count(clerk => 0 <= clerk < clerk_count and can_serve_any(office, clerk, kinds))

  var callers = 0, clerks: Size = 0
  for kind in 0..kind_count {
    if kinds[kind] { callers += demand[kind] }
  }

  for clerk in 0..clerk_count {
    if can_serve_any(office, clerk, kinds) { clerks += 1 }
  }

  Shortage { kinds, callers, clerks }
}
