// Why each group that's found really does have more callers than clerks.
part of shortages

// A saturated group has no more clerks than it has callers being served, so if one of its kinds is
// left waiting, it has more callers than clerks.
proof fn saturated_is_full(
  kinds: KindSet,
  assigned: Duties,
  office: Office,
  demand: Demand,
  short: Kind,
) {
  require is_saturated(kinds, assigned, office) and is_allowed(assigned, office, demand)
  require kinds[short] and served(assigned, short) < demand[short]
  claim range_list(0, clerk_count)
      .count(clerk => 0 <= clerk < clerk_count and can_serve_any(office, clerk, kinds))
    < range_list(0, kind_count).sum(kind => within(kinds, demand, kind))

  usable_are_busy(kinds, assigned, office, clerk_count)
  prove assigned[..clerk_count] == assigned
  duties.adds_up_by_kind(assigned, kinds)
  sum_le(
    range_list(0, kind_count),
    kind => duties.served_within(assigned, kinds, kind) + Int(kind == short),
    kind => within(kinds, demand, kind),
  )
  sum_differs_at(
    range_list(0, kind_count),
    short,
    kind => duties.served_within(assigned, kinds, kind) + Int(kind == short),
    kind => duties.served_within(assigned, kinds, kind),
  )
}

proof fn usable_are_busy(kinds: KindSet, assigned: Duties, office: Office, first: Int) {
  require is_saturated(kinds, assigned, office) and 0 <= first <= clerk_count
  claim range_list(0, first)
      .count(clerk => 0 <= clerk < clerk_count and can_serve_any(office, clerk, kinds))
    <= assigned[..first].count(duty => serves_one_of(duty, kinds))

  if first > 0 { usable_are_busy(kinds, assigned, office, first - 1) }
}
