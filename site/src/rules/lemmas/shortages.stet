// Why each group that's found really does have more callers than clerks.
part of shortages

// A saturated group has no more clerks than it has callers being served, so if one of its kinds is
// left waiting, it has more callers than clerks.
proof fn saturated_is_full(
  kinds: KindSet,
  assigned: Duties,
  office: Office,
  demand: Demand,
  short: Kind,
) {
  require is_saturated(kinds, assigned, office) and is_allowed(assigned, office, demand)
  require kinds[short] and served(assigned, short) < demand[short]
  claim clerks_for(kinds, office) < callers_of(kinds, demand)

  duties.adds_up_by_kind(assigned, kinds)
  sum_le(
    range_list(0, kind_count),
    kind => duties.served_within(assigned, kinds, kind) + Int(kind == short),
    kind => within(kinds, demand, kind),
  )
  sum_differs_at(
    range_list(0, kind_count),
    short,
    kind => duties.served_within(assigned, kinds, kind) + Int(kind == short),
    kind => duties.served_within(assigned, kinds, kind),
  )
}

// A group stays in one piece when it takes in a kind that shares a clerk with it.
proof fn grows_in_one_piece(kinds: KindSet, grown: KindSet, added: Kind, office: Office) {
  require is_one_piece(kinds, office) and shares_a_clerk(added, kinds, office)
  require every kind in 0..kind_count { grown[kind] == (kinds[kind] or kind == added) }
  claim is_one_piece(grown, office)

  prove every side: KindSet {
    if divides_no_clerk(side, grown, office) { is_on_one_side(grown, side) }
  } by {
    prove divides_no_clerk(side, kinds, office)
    prove is_on_one_side(kinds, side)
  }
}

// A piece that starts outside a finished group can't reach into it.
proof fn pieces_are_apart(
  finished: KindSet,
  piece: KindSet,
  first: Kind,
  strained: KindSet,
  office: Office,
) {
  require is_part_of(finished, strained) and divides_no_clerk(finished, strained, office)
  require is_part_of(piece, strained) and is_one_piece(piece, office)
  require piece[first] and not finished[first]
  claim share_nothing(finished, piece, office)

  prove divides_no_clerk(finished, piece, office)
  prove is_on_one_side(piece, finished)
}
