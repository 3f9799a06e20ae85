// Why what a plan promises about lists of waits is true of the callers themselves.
part of hall

// Nobody who's called from a queue has waited less than the last of them, and nobody who's left in
// one has waited longer than the first.
proof fn waits_are_the_callers(
  overdue: Overdue,
  calls: [Call],
  assigned: Duties,
  before: Hall,
  after: Hall,
) {
  require duties.calls_overdue_first(assigned, after.office, overdue)
  require every kind in 0..kind_count {
    before.lines[kind].has_overdue(overdue[kind], before.rounds)
      and called(calls, kind) + after.lines[kind].waiting == before.lines[kind].waiting
      and called(calls, kind).size == served(assigned, kind)
  }

  claim passes_over_nobody_overdue(calls, assigned, after, before.rounds)
  claim if duties.serves_any_overdue(assigned, overdue) {
    calls_anyone_overdue(calls, before.rounds)
  }
}
