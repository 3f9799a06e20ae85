// Finding the clerks who could shift to bring spare time to a queue, and shifting them.
import ./duties {
  Demand, Duties, KindSet, fills_own_desk_first, is_skilled, is_saturated, served, served_in_all,
}
import ./office { Clerk, Kind, Office, clerk_count, desk_of, kind_count }

// One step in sharing out the clerks. The first who `moved` turned to the needy queue, each of the
// others to the queue that the one before left, and the last was idle. A later step may move them
// again, so a step doesn't say which links callers take. Only a Chain does. Tracing those
// needs just `moved`, and `needy` lets a test replay the steps.
pub data Step { needy: Kind, moved: List<Clerk> }

// A clerk who could take one more caller of some kind, if `distance` other clerks shift to cover.
pub data Helper { clerk: Clerk, distance: Size }

// The nearest helper for each kind, or none for a kind that no help reaches.
pub type Helpers = [Helper?; kind_count]

// The clerk is idle, or their callers have a helper who's nearer than `distance`.
fn can_be_spared(duty: Kind?, helpers: Helpers, distance: Size) -> Bool {
  kind = duty else return true
  helpers[kind] is some(helper) and helper.distance < distance
}

pub spec fn leads_to_idle(helpers: Helpers, kind: Kind, duties: Duties, office: Office) -> Bool {
  if helpers[kind] is some(helper) {
    office.can_serve(helper.clerk, kind)
      and can_be_spared(duties[helper.clerk], helpers, helper.distance)
  }
}

// A kind that an idle clerk could serve needs nobody to shift.
pub spec fn prefers_idle(helpers: Helpers, duties: Duties, office: Office) -> Bool {
  every kind in 0..kind_count {
    every clerk in 0..clerk_count {
      if duties[clerk] is none and office.can_serve(clerk, kind) and helpers[kind] is some(helper) {
        helper.distance == 0
      }
    }
  }
}

pub spec fn has_idle_desk(kind: Kind, duties: Duties, office: Office) -> Bool {
  office.is_open[kind]
    and any clerk in 0..clerk_count { desk_of(clerk) == kind and duties[clerk] is none }
}

pub fn without_help(helpers: Helpers) -> KindSet {
  claim every kind in 0..kind_count { result[kind] == (helpers[kind] is none) }

  var kinds = [false; kind_count]
  for kind in 0..kind_count { kinds[kind] = helpers[kind] is none }
  kinds
}

// Searches outward from the idle clerks, one shift at a time, so that a step moves as few as it
// can.
pub fn find_helpers(duties: Duties, office: Office) -> Helpers {
  claim every kind in 0..kind_count { leads_to_idle(result, kind, duties, office) }
  claim is_saturated(without_help(result), duties, office)
  claim prefers_idle(result, duties, office)
  claim terminates

  var helpers: Helpers = [none; kind_count], distance: Size = 0
  while reach_further(edit helpers, distance, duties, office) {
    // Each pass finds the helpers who are one shift further from an idle clerk.
    invariant is_sound(helpers, distance, duties, office)
    decreases missing(helpers)

    distance += 1
  }

  helpers
}

// Gives a helper to each kind that has one at this distance, and returns whether there were any.
fn reach_further(edit helpers: Helpers, distance: Size, duties: Duties, office: Office) -> Bool {
  proved require is_sound(helpers, distance, duties, office)
  proved require prefers_idle(helpers, duties, office)
  proved require distance == 0 or has_every_idle_helper(helpers, duties, office, kind_count)
  claim is_sound(helpers, distance + 1, duties, office)
  claim prefers_idle(helpers, duties, office)
    and has_every_idle_helper(helpers, duties, office, kind_count)
  claim if result {
    missing(helpers) < missing(old helpers)
  } else {
    is_saturated(without_help(helpers), duties, office)
  }

  var has_grown = false
  for kind in 0..kind_count {
    invariant if has_grown {
      missing(helpers) < missing(old helpers)
    } else {
      helpers == old helpers
    }

    invariant has_grown or every earlier in 0..kind {
      helpers[earlier] is not none
        or spare_clerk(earlier, helpers, distance, duties, office) is none
    }

    invariant prefers_idle(helpers, duties, office)
    invariant has_every_idle_helper(
      helpers,
      duties,
      office,
      if distance == 0 { kind } else { kind_count },
    )

    if helpers[kind] is none
        and spare_clerk(kind, helpers, distance, duties, office) is some(clerk) {
      helpers[kind] = Helper { clerk, distance }
      has_grown = true
    }
  }

  has_grown
}

fn spare_clerk(
  kind: Kind,
  helpers: Helpers,
  distance: Size,
  duties: Duties,
  office: Office,
) -> Clerk? {
  for clerk in 0..clerk_count {
    if can_be_spared(duties[clerk], helpers, distance) and office.can_serve(clerk, kind) {
      return clerk
    }
  }

  none
}

// Every helper leads to an idle clerk, in fewer than `distance` shifts.
spec fn is_sound(helpers: Helpers, distance: Int, duties: Duties, office: Office) -> Bool {
  every kind in 0..kind_count {
    leads_to_idle(helpers, kind, duties, office)
      and (helpers[kind] is none or distance_of(helpers[kind]) < distance)
  }
}

// Each of the first `count` kinds has a helper if an idle clerk could serve it.
spec fn has_every_idle_helper(
  helpers: Helpers,
  duties: Duties,
  office: Office,
  count: Int,
) -> Bool {
  every kind in 0..kind_count {
    every clerk in 0..clerk_count {
      if kind < count and duties[clerk] is none and office.can_serve(clerk, kind) {
        helpers[kind] is not none
      }
    }
  }
}

spec fn missing(helpers: Helpers) -> Int { helpers.count(helper => helper is none) }

// Serves one more caller of the needy kind, and as many of every other kind as before.
pub fn shift_toward(
  needy: Kind,
  helpers: Helpers,
  edit duties: Duties,
  office: ProofOnly<Office>,
) -> Step {
  proved require helpers[needy] is not none and is_skilled(duties, office)
  proved require every kind in 0..kind_count { leads_to_idle(helpers, kind, duties, office) }
  proved require prefers_idle(helpers, duties, office)
  claim is_skilled(duties, office)
  claim if fills_own_desk_first(old duties, office)
      and not has_idle_desk(needy, old duties, office) {
    fills_own_desk_first(duties, office)
  }

  claim every clerk in 0..clerk_count { duties[clerk] is not none or (old duties)[clerk] is none }
  claim every kind in 0..kind_count {
    served(duties, kind) == served(old duties, kind) + Int(kind == needy)
  }

  claim served_in_all(duties) == served_in_all(old duties) + 1
  claim terminates

  spec is_settled =
    fills_own_desk_first(duties, office) and not has_idle_desk(needy, duties, office)
  var moved = List<Clerk>(), kind = needy
  loop {
    invariant every other in 0..kind_count {
      served(duties, other) + Int(other == kind) == served(old duties, other) + Int(other == needy)
    }

    // A step never moves the callers of a desk that has an idle clerk, since it would end there.
    invariant if is_settled { not has_idle_desk(kind, old duties, office) }
    invariant every clerk in 0..clerk_count {
      duties[clerk] == (old duties)[clerk]
        or ((old duties)[clerk] is not none
          and duties[clerk] is some(now)
          and if is_settled { not has_idle_desk(now, old duties, office) })
    }

    // The rest of the way to an idle clerk hasn't been disturbed.
    invariant every other in 0..kind_count {
      if distance_of(helpers[other]) <= distance_of(helpers[kind]) {
        leads_to_idle(helpers, other, duties, office)
      }
    }

    decreases distance_of(helpers[kind])

    helper = helpers[kind] else never
    moved.push(helper.clerk)
    kind = replace(edit duties[helper.clerk], kind) else return Step { needy, moved }
  }
}

spec fn distance_of(helper: Helper?) -> Int { helper?.distance else 0 }
