import ./helpers { Setup, link, office_with }

fn served_by_kind(roster: Roster) -> List<Int> {
  List.filled_by(8, kind => served(roster.duties, kind))
}

test "with no links, each desk serves up to five of its own" {
  roster = plan(office_with([]), [9, 5, 2, 0, 0, 0, 0, 1])
  expect served_by_kind(roster) == [5, 5, 2, 0, 0, 0, 0, 1]
  expect roster.chains.is_empty()
}

test "an idle desk frees a neighbor who frees another" {
  roster = plan(office_with([link(0, 1), link(1, 2), link(2, 3)]), [9, 5, 5, 4, 0, 0, 0, 0])
  expect served_by_kind(roster) == [6, 5, 5, 4, 0, 0, 0, 0]
  expect roster.chains.size == 1
  expect roster.chains[0].map(shift => link(shift.kind, desk_of(shift.clerk)))
    == [link(0, 1), link(1, 2), link(2, 3)]
}

test "a chain with a gap passes nothing along" {
  roster = plan(office_with([link(0, 1), link(2, 3)]), [9, 5, 5, 0, 0, 0, 0, 0])
  expect served_by_kind(roster) == [5, 5, 5, 0, 0, 0, 0, 0]
}

test "a desk serves its own queue first, however long the other is" {
  expect served_by_kind(plan(office_with([link(0, 1)]), [50, 4, 0, 0, 0, 0, 0, 0]))
    == [6, 4, 0, 0, 0, 0, 0, 0]
}

test "a desk turns from its own queue only as far as a chain covers for it" {
  roster = plan(office_with([link(0, 1), link(1, 2)]), [20, 6, 2, 0, 0, 0, 0, 0])
  expect served_by_kind(roster) == [8, 5, 2, 0, 0, 0, 0, 0]
}

test "spare clerks go to the longer of two queues" {
  roster = plan(office_with([link(0, 1), link(2, 1)]), [7, 2, 20, 0, 0, 0, 0, 0])
  expect served_by_kind(roster) == [5, 2, 8, 0, 0, 0, 0, 0]
}

test "spare clerks even out two long queues, though one is at the far end of a chain" {
  office = office_with([link(0, 1), link(1, 2), link(3, 2)])
  expect served_by_kind(plan(office, [13, 5, 0, 10, 0, 0, 0, 0])) == [9, 5, 0, 6, 0, 0, 0, 0]
}

test "spare clerks pass over a longer queue that no chain reaches" {
  expect served_by_kind(plan(office_with([link(2, 1)]), [50, 0, 7, 0, 0, 0, 0, 0]))
    == [5, 0, 7, 0, 0, 0, 0, 0]
}

// By Hall's theorem, the most that can be served is the least, over every set of kinds, of the
// clerks that the set can use and the callers outside it.
fn most_by_trying_every_set(office: Office, demand: Demand) -> Int {
  var least = Int.max_value()
  for set in 0..256 {
    var bound = 0, is_used = [false; 8]
    for kind in 0..8 {
      if (set >> kind) % 2 == 1 { is_used[kind] = true } else { bound += demand[kind] }
    }

    for trained in office.links {
      if (set >> trained.kind) % 2 == 1 { is_used[trained.desk] = true }
    }

    for desk in 0..8 {
      if is_used[desk] and office.is_open[desk] { bound += 5 }
    }

    least = min(least, bound)
  }

  least
}

test "it serves as many as a search of every set says it can" (setup: Setup) {
  roster = plan(setup.office(), setup.demand())
  expect served_in_all(roster.duties) == most_by_trying_every_set(setup.office(), setup.demand())
}

test "replaying the chains gives the duties, and each clerk covers for the one before" (
  setup: Setup,
) {
  roster = plan(setup.office(), setup.demand())
  var replayed = serve_own_callers(setup.office(), setup.demand())
  for chain in roster.chains {
    for at, shift in chain {
      expect replace(edit replayed[shift.clerk], shift.kind) == chain.get(at + 1)?.kind
    }
  }

  expect replayed == roster.duties
}
