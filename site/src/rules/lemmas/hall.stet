// Why what a roster promises about lists of waits is true of the callers themselves.
part of hall

proof fn calls_show_the_duties(calls: [Call], assigned: Duties) {
  require every call in calls { assigned[call.clerk] == call.kind }
  require every clerk, duty in assigned {
    duty is none or any call in calls { call.clerk == clerk }
  }

  claim identical(duties_in(calls), assigned)
}

// Nobody who's called from a queue has waited less than the last of them, and nobody who's left in
// one has waited longer than the first.
proof fn waits_are_the_callers(
  situation: Situation,
  calls: [Call],
  assigned: Duties,
  before: Hall,
  after: Hall,
) {
  require situation.office == after.office and duties.calls_overdue_first(assigned, situation)
  require every kind in 0..kind_count {
    before.lines[kind].has_overdue(situation.overdue[kind], before.rounds)
      and called(calls, kind) + after.lines[kind].waiting == before.lines[kind].waiting
      and called(calls, kind).size == served(assigned, kind)
  }

  claim passes_over_nobody_overdue(calls, assigned, after, before.rounds)
  claim if duties.serves_any_overdue(assigned, situation.overdue) {
    calls_anyone_overdue(calls, before.rounds)
  }
}

// Any other clerk who could serve the favored queue would have turned to it.
proof fn favored_has_its_clerks(
  situation: Situation,
  calls: [Call],
  assigned: Duties,
  before: Hall,
) {
  require duties.is_skilled(assigned, before.office) and carries_out(calls, assigned)
  require situation.office == before.office and situation.favored == before.favored
  require duties.calls_favored_next(assigned, situation)
  require duties.leaves_no_help_idle(assigned, before.office, situation.demand)
  require every clerk, duty in assigned {
    duty is none or any call in calls { call.clerk == clerk }
  }

  require every kind in 0..kind_count {
    before.lines[kind].has_overdue(situation.overdue[kind], before.rounds)
      and served(assigned, kind) <= before.lines[kind].waiting.size
      and called(calls, kind) == before.lines[kind].waiting[..served(assigned, kind)]
  }

  claim if before.favored is some(kind) and served(assigned, kind) < situation.demand[kind] {
    yields_only_to_overdue(kind, calls, before.office, before.rounds)
  }

  duties.clerks_can_turn(assigned, before.office)
}
