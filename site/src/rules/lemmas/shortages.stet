// Why each group that's found really does have more callers than clerks.
part of shortages

// A saturated group has no more clerks than it has callers being served, so if one of its kinds is
// left waiting, it has more callers than clerks.
proof fn saturated_is_full(
  kinds: KindSet,
  assigned: Duties,
  office: Office,
  demand: Demand,
  short: Kind,
) {
  require is_saturated(kinds, assigned, office) and is_allowed(assigned, office, demand)
  require kinds[short] and served(assigned, short) < demand[short]
  claim range_list(0, clerk_count)
      .count(clerk => 0 <= clerk < clerk_count and can_serve_any(office, clerk, kinds))
    < range_list(0, kind_count).sum(kind => within(kinds, demand, kind))

  duties.adds_up_by_kind(assigned, kinds)
  sum_le(
    range_list(0, kind_count),
    kind => duties.served_within(assigned, kinds, kind) + Int(kind == short),
    kind => within(kinds, demand, kind),
  )
  sum_differs_at(
    range_list(0, kind_count),
    short,
    kind => duties.served_within(assigned, kinds, kind) + Int(kind == short),
    kind => duties.served_within(assigned, kinds, kind),
  )
}
