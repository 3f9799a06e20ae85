// The counting arguments which show that some duties are the best.
part of duties

// If every kind that's left waiting belongs to a saturated set, then nobody could do better. Others
// can't put more clerks on that set, and can't find more callers outside it.
pub proof fn saturated_is_best(duties: Duties, office: Office, demand: Demand, stuck: KindSet) {
  require is_saturated(stuck, duties, office)
  require every kind in 0..kind_count { stuck[kind] or served(duties, kind) == demand[kind] }
  claim is_best(duties, office, demand)

  prove every other: Duties {
    if is_allowed(other, office, demand) { served_in_all(other) <= served_in_all(duties) }
  } by {
    if is_allowed(other, office, demand) {
      rest = all_but(stuck)
      splits_in_two(duties, stuck, rest)
      splits_in_two(other, stuck, rest)
      adds_up_by_kind(duties, rest)
      adds_up_by_kind(other, rest)
      covers_count(other, duties, stuck)
      sum_le(
        range_list(0, kind_count),
        kind => served_within(other, rest, kind),
        kind => served_within(duties, rest, kind),
      )
    }
  }
}

pub spec fn served_within(duties: [Kind?], kinds: KindSet, kind: Int) -> Int {
  if kinds.get(kind) == true { duties.count(duty => duty is some(k) and k == kind) } else { 0 }
}

// The clerks who serve a set can be counted one kind at a time.
pub proof fn adds_up_by_kind(duties: [Kind?], kinds: KindSet) {
  claim duties.count(duty => serves_one_of(duty, kinds))
    == range_list(0, kind_count).sum(kind => served_within(duties, kinds, kind))

  if duties.last() is some(last) {
    rest = duties[..duties.size - 1]
    adds_up_by_kind(rest, kinds)
    sum_differs_at(
      range_list(0, kind_count),
      last else 0,
      kind => served_within(duties, kinds, kind),
      kind => served_within(rest, kinds, kind),
    )
  }
}

proof fn splits_in_two(duties: [Kind?], these: KindSet, those: KindSet) {
  require every kind in 0..kind_count { these[kind] != those[kind] }
  claim duties.count(duty => duty is not none)
    == duties.count(duty => serves_one_of(duty, these))
      + duties.count(duty => serves_one_of(duty, those))
}

spec fn all_but(kinds: KindSet) -> KindSet {
  claim every kind in 0..kind_count { result[kind] != kinds[kind] }

  [
    not kinds[0],
    not kinds[1],
    not kinds[2],
    not kinds[3],
    not kinds[4],
    not kinds[5],
    not kinds[6],
    not kinds[7],
  ]
}

proof fn covers_count(fewer: [Kind?], more: [Kind?], kinds: KindSet) {
  require fewer.size == more.size
  require every i in 0..fewer.size {
    if serves_one_of(fewer[i], kinds) { serves_one_of(more[i], kinds) }
  }

  claim fewer.count(duty => serves_one_of(duty, kinds))
    <= more.count(duty => serves_one_of(duty, kinds))
  claim if fewer.count(duty => serves_one_of(duty, kinds))
      == more.count(duty => serves_one_of(duty, kinds)) {
    every i in 0..fewer.size {
      serves_one_of(fewer[i], kinds) == serves_one_of(more[i], kinds)
    }
  }
}

// A saturated set has all the clerks that it can get, so it gains nothing from a kind outside it.
proof fn saturated_gains_nothing(
  stuck: KindSet,
  from: Kind,
  to: Kind,
  duties: Duties,
  office: Office,
) {
  require is_saturated(stuck, duties, office) and stuck[to] and not stuck[from]
  claim cannot_pass_help(from, to, duties, office)

  prove every other: Duties {
    if is_skilled(other, office) and serves_as_many_but(from, other, duties) {
      served(other, to) <= served(duties, to)
    }
  } by {
    adds_up_by_kind(duties, stuck)
    adds_up_by_kind(other, stuck)
    covers_count(other, duties, stuck)
    if served(other, to) > served(duties, to) {
      sum_grows(
        to,
        kind => served_within(duties, stuck, kind),
        kind => served_within(other, stuck, kind),
      )
    }
  }
}

// A sum over the kinds grows if one of its terms does, and none shrinks.
pub proof fn sum_grows(at: Kind, before: fn(Int) -> Int, after: fn(Int) -> Int) {
  require before(at) < after(at) and every kind in 0..kind_count { before(kind) <= after(kind) }
  claim range_list(0, kind_count).sum(before) < range_list(0, kind_count).sum(after)

  // Even with one more at that term, the first sum is no larger than the second.
  sum_le(range_list(0, kind_count), kind => before(kind) + Int(kind == at), after)
  sum_differs_at(range_list(0, kind_count), at, kind => before(kind) + Int(kind == at), before)
}

// The next caller of `kind` has a better right to a clerk than the next of `other`.
pub spec fn goes_before(kind: Kind, other: Kind, duties: Duties, situation: Situation) -> Bool {
  Situation { office, demand, overdue, favored } = situation
  (ahead, other_ahead) = (served(duties, kind), served(duties, other))
  is_in_share = ahead < own_share(kind, office, demand)
  if ahead >= demand[kind] {
    false
  } else if other_ahead < overdue[other].size {
    ahead < overdue[kind].size and overdue[kind][ahead] > overdue[other][other_ahead]
  } else if ahead < overdue[kind].size {
    true
  } else if (favored == kind) != (favored == other) {
    favored == kind
  } else if is_in_share != (other_ahead < own_share(other, office, demand)) {
    is_in_share
  } else {
    left_over(kind, duties, demand) > left_over(other, duties, demand)
  }
}

// Calling one more keeps the order, if everyone who goes before them is stuck. Those who were
// called earlier can't pass more along than they could then.
pub proof fn order_is_kept(
  needy: Kind,
  stuck: KindSet,
  before: Duties,
  after: Duties,
  situation: Situation,
) {
  require calls_in_order(before, situation) and has_overdue_in_front(situation)
  require is_saturated(stuck, before, situation.office) and not stuck[needy]
  require served(before, needy) < situation.demand[needy] and every kind in 0..kind_count {
    stuck[kind] or not goes_before(kind, needy, before, situation)
  }

  require every kind in 0..kind_count {
    served(after, kind) == served(before, kind) + Int(kind == needy)
  }

  claim calls_in_order(after, situation)

  prove every kind in 0..kind_count {
    if stuck[kind] { cannot_pass_help(needy, kind, before, situation.office) }
  } by {
    saturated_gains_nothing(stuck, needy, kind, before, situation.office)
  }

  prove every from in 0..kind_count {
    every to in 0..kind_count {
      if cannot_pass_help(from, to, before, situation.office) {
        cannot_pass_help(from, to, after, situation.office)
      }
    }
  }

  // Each of the four steps follows from those two facts.
  prove calls_overdue_first(after, situation)
  prove calls_favored_next(after, situation)
  prove fills_shares_next(after, situation)
  prove helps_longest_first(after, situation)
}

// If some duties serve all of a demand, then so do the best.
pub proof fn best_serves_all(best: Duties, witness: Duties, office: Office, demand: Demand) {
  require is_allowed(best, office, demand) and is_best(best, office, demand)
  require is_skilled(witness, office)
  require every kind in 0..kind_count { served(witness, kind) == demand[kind] }
  claim every kind in 0..kind_count { served(best, kind) == demand[kind] }
  claim served_in_all(best) == served_in_all(witness)

  all = [true; kind_count]
  prove is_allowed(witness, office, demand)
  adds_up_by_kind(best, all)
  adds_up_by_kind(witness, all)
  prove best.count(duty => serves_one_of(duty, all)) == served_in_all(best)
  prove witness.count(duty => serves_one_of(duty, all)) == served_in_all(witness)
  prove every short in 0..kind_count { served(best, short) == demand[short] } by {
    if served(best, short) < demand[short] {
      sum_grows(
        short,
        kind => served_within(best, all, kind),
        kind => served_within(witness, all, kind),
      )
    }
  }
}

// A saturated set needs every one of its clerks to serve as many again.
pub proof fn same_counts_stay_saturated(
  kinds: KindSet,
  before: Duties,
  after: Duties,
  office: Office,
) {
  require is_saturated(kinds, before, office) and is_skilled(after, office)
  require every kind in 0..kind_count { served(after, kind) == served(before, kind) }
  claim is_saturated(kinds, after, office)

  adds_up_by_kind(before, kinds)
  adds_up_by_kind(after, kinds)
  covers_count(after, before, kinds)
}

// The order is about how many are served, and not by whom.
pub proof fn same_counts_stay_in_order(before: Duties, after: Duties, situation: Situation) {
  require calls_in_order(before, situation)
  require every kind in 0..kind_count { served(after, kind) == served(before, kind) }
  claim calls_in_order(after, situation)
}

// Until an overdue caller is called, only the favored queue goes past its own share while another
// is short of it.
pub spec fn spares_nobody_early(duties: Duties, situation: Situation) -> Bool {
  misses_shares_only_for_cause(duties, situation)
    or is_within_shares(duties, situation.office, situation.demand)
}

pub spec fn is_within_shares(duties: Duties, office: Office, demand: Demand) -> Bool {
  every kind in 0..kind_count { served(duties, kind) <= own_share(kind, office, demand) }
}

// The shares can all be served at once, so no queue is stuck short of its own unless another has
// gone past.
pub proof fn shares_are_in_reach(
  stuck: KindSet,
  duties: Duties,
  shares: Duties,
  office: Office,
  demand: Demand,
) {
  require is_saturated(stuck, duties, office) and is_skilled(shares, office)
  require serves_own_first(shares, office, demand)
  claim every short in 0..kind_count {
    if is_within_shares(duties, office, demand) and stuck[short] {
      served(duties, short) == own_share(short, office, demand)
    }
  } by {
    adds_up_by_kind(duties, stuck)
    adds_up_by_kind(shares, stuck)
    if served(duties, short) < own_share(short, office, demand) {
      sum_grows(
        short,
        kind => served_within(duties, stuck, kind),
        kind => served_within(shares, stuck, kind),
      )
    }
  }
}

// The simplest way to pass help along is for one clerk to turn from one queue to the other.
pub proof fn clerks_can_turn(duties: Duties, office: Office) {
  require is_skilled(duties, office)
  claim every clerk in 0..clerk_count {
    every to in 0..kind_count {
      if duties[clerk] is some(from) and from != to and office.can_serve(clerk, to) {
        served(duties, from) > 0 and not cannot_pass_help(from, to, duties, office)
      }
    }
  } by {
    if duties[clerk] is some(from) and from != to and office.can_serve(clerk, to) {
      one_clerk_turns(clerk, from, to, duties, office)
    }
  }
}

proof fn one_clerk_turns(clerk: Clerk, from: Kind, to: Kind, duties: Duties, office: Office) {
  require is_skilled(duties, office)
  require duties[clerk] == from and from != to and office.can_serve(clerk, to)
  claim served(duties, from) > 0 and not cannot_pass_help(from, to, duties, office)

  turned = with_duty(clerk, to, duties)
  prove is_skilled(turned, office) and serves_as_many_but(from, turned, duties)
  prove served(turned, to) > served(duties, to)
}

spec fn with_duty(clerk: Clerk, kind: Kind, duties: Duties) -> Duties {
  var changed = duties
  changed[clerk] = kind
  changed
}

// A clerk who could serve an overdue caller isn't idle, so is serving that one or another.
pub proof fn someone_overdue_is_served(duties: Duties, other: Duties, situation: Situation) {
  spec office = situation.office
  spec overdue = situation.overdue

  require is_skilled(duties, office) and is_skilled(other, office)
  require has_overdue_in_front(situation) and calls_overdue_first(duties, situation)
  require leaves_no_help_idle(duties, office, situation.demand)

  claim if serves_any_overdue(other, overdue) { serves_any_overdue(duties, overdue) }

  clerks_can_turn(duties, office)
  prove every clerk in 0..clerk_count {
    if other[clerk] is some(kind) and overdue[kind].size > 0 { serves_any_overdue(duties, overdue) }
  }
}
