// Why each group that's found really has more callers than clerks, and is no larger than it must
// be.
part of shortages

// A saturated group has no more clerks than it has callers being served, so if one of its kinds is
// left waiting, it has more callers than clerks.
proof fn saturated_is_full(
  kinds: KindSet,
  assigned: Duties,
  office: Office,
  demand: Demand,
  short: Kind,
) {
  require is_saturated(kinds, assigned, office) and is_allowed(assigned, office, demand)
  require kinds[short] and served(assigned, short) < demand[short]
  claim clerks_for(kinds, office) < callers_of(kinds, demand)

  duties.adds_up_by_kind(assigned, kinds)
  duties.sum_grows(
    short,
    kind => duties.served_within(assigned, kinds, kind),
    kind => within(kinds, demand, kind),
  )
}

// A piece that starts outside a finished group can't reach into it.
proof fn pieces_are_apart(
  finished: KindSet,
  piece: KindSet,
  first: Kind,
  strained: KindSet,
  office: Office,
) {
  require is_part_of(finished, strained) and divides_no_clerk(finished, strained, office)
  require is_part_of(piece, strained) and is_one_piece(piece, office)
  require piece[first] and not finished[first]
  claim share_nothing(finished, piece, office)
}

// How many callers of these kinds are left waiting.
spec fn left_in(kinds: KindSet, assigned: Duties, demand: Demand) -> Int {
  range_list(0, kind_count).sum(kind => left_within(kinds, assigned, demand, kind))
}

spec fn left_within(kinds: KindSet, assigned: Duties, demand: Demand, kind: Int) -> Int {
  within(kinds, demand, kind) - duties.served_within(assigned, kinds, kind)
}

// Whoever serves a group is one of its clerks, so it's short by no more than it has left waiting.
// It's short by just that many when all of its clerks are serving it.
proof fn shortfall_is_at_most_left(
  kinds: KindSet,
  assigned: Duties,
  office: Office,
  demand: Demand,
) {
  require duties.is_skilled(assigned, office)
  claim if is_saturated(kinds, assigned, office) {
    shortfall(kinds, office, demand) == left_in(kinds, assigned, demand)
  } else {
    shortfall(kinds, office, demand) < left_in(kinds, assigned, demand)
  }

  duties.adds_up_by_kind(assigned, kinds)
  prove left_in(kinds, assigned, demand)
    == callers_of(kinds, demand) - assigned.count(duty => serves_one_of(duty, kinds))
  clerks_cover_duties(kinds, assigned, office, clerk_count)
}

proof fn clerks_cover_duties(kinds: KindSet, assigned: Duties, office: Office, end: Int) {
  require duties.is_skilled(assigned, office) and 0 <= end <= clerk_count

  spec able = range_list(0, end)
    .count(clerk => 0 <= clerk < clerk_count and can_serve_any(office, clerk, kinds))
  spec serving = assigned[..end].count(duty => serves_one_of(duty, kinds))
  claim serving <= able
  claim (serving == able) == every clerk in 0..end {
    if can_serve_any(office, clerk, kinds) { serves_one_of(assigned[clerk], kinds) }
  }

  if end > 0 { clerks_cover_duties(kinds, assigned, office, end - 1) }
}

// Each caller who's left is in just one group, so they can be counted by group or by kind.
proof fn groups_hold_all_left(found: [Shortage], assigned: Duties, office: Office, demand: Demand) {
  require are_apart(found, office)
  require every kind in 0..kind_count {
    served(assigned, kind) == demand[kind] or any shortage in found { shortage.kinds[kind] }
  }

  require every shortage in found {
    shortage.callers - shortage.clerks == left_in(shortage.kinds, assigned, demand)
  }

  claim found.sum(shortage => shortage.callers - shortage.clerks)
    == demand.sum() - duties.served_in_all(assigned)

  all = [true; kind_count]
  sum_by_rows_or_columns(
    found,
    range_list(0, kind_count),
    (shortage, kind) => left_within(shortage.kinds, assigned, demand, kind),
    shortage => shortage.callers - shortage.clerks,
    kind => left_within(all, assigned, demand, kind),
  )
  duties.adds_up_by_kind(assigned, all)
  prove callers_of(all, demand) == demand.sum()
  prove assigned.count(duty => serves_one_of(duty, all)) == duties.served_in_all(assigned)
}

// If some of a group's kinds were as short as all of them, they'd have everyone who's left waiting
// in it and would use all their own clerks. Then they could hold the strain in the group's place.
proof fn piece_is_tight(
  group: KindSet,
  strained: KindSet,
  assigned: Duties,
  office: Office,
  demand: Demand,
) {
  require is_allowed(assigned, office, demand) and is_saturated(group, assigned, office)
  require holds_the_strain(strained, assigned, office, demand)
    and is_all_strained(strained, assigned, office, demand)
  require is_part_of(group, strained) and divides_no_clerk(group, strained, office)
  claim is_tight(group, office, demand)

  // The whole group is short by just as many as it has left waiting.
  shortfall_is_at_most_left(group, assigned, office, demand)
  prove every fewer: KindSet {
    if is_part_of(fewer, group)
        and shortfall(fewer, office, demand) >= shortfall(group, office, demand) {
      is_part_of(group, fewer)
    }
  } by {
    shortfall_is_at_most_left(fewer, assigned, office, demand)
    fewer_have_fewer_left(fewer, group, assigned, demand)
    smaller = with_part_replaced(strained, group, fewer)
    prove is_saturated(smaller, assigned, office)
  }
}

proof fn fewer_have_fewer_left(fewer: KindSet, kinds: KindSet, assigned: Duties, demand: Demand) {
  require is_part_of(fewer, kinds)
  require every kind in 0..kind_count { served(assigned, kind) <= demand[kind] }
  claim left_in(fewer, assigned, demand) <= left_in(kinds, assigned, demand)
  claim every kind in 0..kind_count {
    if kinds[kind] and not fewer[kind] and served(assigned, kind) < demand[kind] {
      left_in(fewer, assigned, demand) < left_in(kinds, assigned, demand)
    }
  } by {
    duties.sum_grows(
      kind,
      other => left_within(fewer, assigned, demand, other),
      other => left_within(kinds, assigned, demand, other),
    )
  }
}

spec fn with_part_replaced(kinds: KindSet, old_part: KindSet, new_part: KindSet) -> KindSet {
  claim every kind in 0..kind_count {
    result[kind] == if old_part[kind] { new_part[kind] } else { kinds[kind] }
  }

  var replaced = kinds
  for kind in 0..kind_count {
    if old_part[kind] { replaced[kind] = new_part[kind] }
  }

  replaced
}
