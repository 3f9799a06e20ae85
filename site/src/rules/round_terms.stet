// The terms in which `Hall.run_round` states its rules. None of this is ever run.
part of hall

pub spec fn called(calls: [Call], kind: Kind) -> [Caller] {
  calls.filter(call => call.kind == kind).map(call => call.caller)
}

// Each clerk's duty is the kind of caller that they were sent.
spec fn duties_in(calls: [Call]) -> Duties {
  claim every call in calls { result[call.clerk] is not none }
  claim every clerk, duty in result {
    duty is none or any call in calls { call.clerk == clerk and duty == call.kind }
  }

  var assigned: Duties = [none; clerk_count]
  for call in calls { assigned[call.clerk] = call.kind }
  assigned
}

// There's a call for each busy clerk, of the kind that's their duty.
pub spec fn carries_out(calls: [Call], assigned: Duties) -> Bool {
  (every call in calls { assigned[call.clerk] == call.kind })
    and every kind in 0..kind_count { called(calls, kind).size == served(assigned, kind) }
}

// No shifting of clerks could have called an overdue caller who's still waiting in place of someone
// who has waited less. `rounds` is how many had been called before this one.
spec fn passes_over_nobody_overdue(
  calls: [Call],
  assigned: Duties,
  after: Hall,
  rounds: Int,
) -> Bool {
  every helped in 0..kind_count {
    every left in 0..kind_count {
      every gone in called(calls, helped) {
        every caller in after.lines[left].waiting {
          if rounds - caller.since >= 10 and gone.since > caller.since {
            duties.cannot_pass_help(helped, left, assigned, after.office)
          }
        }
      }
    }
  }
}

spec fn calls_anyone_overdue(calls: [Call], rounds: Int) -> Bool {
  any kind in 0..kind_count {
    called(calls, kind).first() is some(caller) and rounds - caller.since >= 10
  }
}

// Every clerk who could serve this kind is busy, with it or with a queue that sent only overdue
// callers.
spec fn yields_only_to_overdue(kind: Kind, calls: [Call], office: Office, rounds: Int) -> Bool {
  (every clerk in 0..clerk_count {
    if office.can_serve(clerk, kind) {
      any call in calls { call.clerk == clerk }
    }
  })
    and every call in calls {
      if call.kind != kind and office.can_serve(call.clerk, kind) {
        every caller in called(calls, call.kind) { rounds - caller.since >= 10 }
      }
    }
}

spec fn is_under_share(kind: Kind, calls: [Call], given: Situation) -> Bool {
  called(calls, kind).size < duties.own_share(kind, given.office, given.demand)
}

spec fn favors_past_share(calls: [Call], given: Situation) -> Bool {
  given.favored is some(kind)
    and called(calls, kind).size > duties.own_share(kind, given.office, given.demand)
}

// Only a queue that's under its share gave way. It did so to the favored queue if it would have had
// more with nobody favored, and to overdue callers if it would have been under its share even then.
spec fn names_who_gave_way(round: Round, given: Situation) -> Bool {
  usual = given.with_nobody_favored()
  Roster(usual) returns _ and every kind in 0..kind_count {
    (now, without) = (called(round.calls, kind).size, served(Roster(usual).duties, kind))
    share = duties.own_share(kind, given.office, given.demand)
    round.gave_way.to_favored.has(kind) == (now < share and now < without)
      and round.gave_way.to_overdue.has(kind) == (now < share and without < share)
  }
}

// Each clerk in the chain was sent a caller of the kind that it says, and after the first, that's
// the kind whose desk the one before sits at.
spec fn is_taken(chain: Chain, calls: [Call]) -> Bool {
  chains.goes_desk_to_desk(chain) and every shift in chain {
    any call in calls { call.clerk == shift.clerk and call.kind == shift.kind }
  }
}
