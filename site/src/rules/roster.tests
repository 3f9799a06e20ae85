import ./chains { Shift }
import ./duties { Overdue, nobody_overdue }
import ./helpers { Setup, link, office_with }
import ./office { Link }
import ./shortages

fn roster_for(links: [Link], demand: Demand) -> Roster {
  Roster(Situation { office: office_with(links), demand })
}

fn served_by_kind(roster: Roster) -> List<Int> {
  List.filled_by(8, kind => served(roster.duties, kind))
}

test "with no links, each desk serves up to five of its own" {
  roster = roster_for([], [9, 5, 2, 0, 0, 0, 0, 1])
  expect served_by_kind(roster) == [5, 5, 2, 0, 0, 0, 0, 1]
  expect roster.steps.is_empty()
}

test "an idle desk frees a neighbor who frees another" {
  demand: Demand = [9, 5, 5, 4, 0, 0, 0, 0]
  roster = roster_for([link(0, 1), link(1, 2), link(2, 3)], demand)
  expect served_by_kind(roster) == [6, 5, 5, 4, 0, 0, 0, 0]
  expect roster.steps.map(step => step.moved.map(clerk => Int(desk_of(clerk)))) == [[1, 2, 3]]
  expect roster.spare_time(demand)
      .map(chain => chain.map(shift => link(shift.kind, desk_of(shift.clerk))))
    == [[link(0, 1), link(1, 2), link(2, 3)]]
}

test "a chain with a gap passes nothing along" {
  roster = roster_for([link(0, 1), link(2, 3)], [9, 5, 5, 0, 0, 0, 0, 0])
  expect served_by_kind(roster) == [5, 5, 5, 0, 0, 0, 0, 0]
}

test "a desk serves its own queue first, however long the other is" {
  expect served_by_kind(roster_for([link(0, 1)], [50, 4, 0, 0, 0, 0, 0, 0]))
    == [6, 4, 0, 0, 0, 0, 0, 0]
}

test "a desk turns from its own queue only as far as a chain covers for it" {
  roster = roster_for([link(0, 1), link(1, 2)], [20, 6, 2, 0, 0, 0, 0, 0])
  expect served_by_kind(roster) == [8, 5, 2, 0, 0, 0, 0, 0]
}

test "spare clerks go to the longer of two queues" {
  roster = roster_for([link(0, 1), link(2, 1)], [7, 2, 20, 0, 0, 0, 0, 0])
  expect served_by_kind(roster) == [5, 2, 8, 0, 0, 0, 0, 0]
}

test "spare clerks even out two long queues, though one is at the far end of a chain" {
  links = [link(0, 1), link(1, 2), link(3, 2)]
  expect served_by_kind(roster_for(links, [13, 5, 0, 10, 0, 0, 0, 0])) == [9, 5, 0, 6, 0, 0, 0, 0]
}

test "spare clerks pass over a longer queue that no chain reaches" {
  expect served_by_kind(roster_for([link(2, 1)], [50, 0, 7, 0, 0, 0, 0, 0]))
    == [5, 0, 7, 0, 0, 0, 0, 0]
}

// By Hall's theorem, the most that can be served is the least, over every set of kinds, of the
// clerks that the set can use and the callers outside it.
fn most_by_trying_every_set(office: Office, demand: Demand) -> Int {
  var least = Int.max_value()
  for set in 0..256 {
    var bound = 0, is_used = [false; 8]
    for kind in 0..8 {
      if (set >> kind) % 2 == 1 { is_used[kind] = true } else { bound += demand[kind] }
    }

    for trained in office.links {
      if (set >> trained.kind) % 2 == 1 { is_used[trained.desk] = true }
    }

    for desk in 0..8 {
      if is_used[desk] and office.is_open[desk] { bound += 5 }
    }

    least = min(least, bound)
  }

  least
}

test "it serves as many as a search of every set says it can" (setup: Setup) {
  roster = Roster(setup.situation())
  expect served_in_all(roster.duties) == most_by_trying_every_set(setup.office(), setup.demand())
}

test "replaying the steps gives the duties, and each clerk covers for the one before" (
  setup: Setup,
  drawn: DrawnWaits,
  favored: Kind?,
) {
  for overdue in [nobody_overdue, as_overdue(drawn, setup.demand())] {
    roster = Roster(Situation { ..setup.situation(), overdue, favored })
    var replayed = serve_own_callers(setup.office(), duties.served_by_kind(roster.duties))
    expect replayed == roster.start
    for step in roster.steps {
      var left: Kind? = step.needy
      for clerk in step.moved {
        expect left is not none
        left = replace(edit replayed[clerk], left)
      }

      expect left is none
    }

    expect replayed == roster.duties
  }
}

// A few waits are enough, and make ties likely.
type OverdueWait = Int where 10 <= it <= 13

type DrawnWaits = [List<OverdueWait>; 8]

fn as_overdue(drawn: DrawnWaits, demand: Demand) -> Overdue {
  var overdue = nobody_overdue
  for kind, waits in drawn {
    overdue[kind] =
      waits[..min(waits.size, demand[kind])].map(wait => Int(wait)).sorted().reversed()
  }

  overdue
}

// README.md's four steps, one after another. It shares out no clerks, and instead asks a search
// of every set whether one more caller could be served. Ties go to the first kind, as they do in
// the hall.
fn served_step_by_step(office: Office, demand: Demand, overdue: Overdue, favored: Kind?) -> Demand {
  var counts: Demand = [0; 8], callers = List<(Int, Kind)>(), shares: Demand = [0; 8]
  for kind in 0..8 {
    for wait in overdue[kind] { callers.push((-wait, kind)) }
    if office.is_open[kind] { shares[kind] = min(demand[kind], 5) }
  }

  for (_, kind) in callers.sorted() { _ = add_if_possible(edit counts, kind, office) }
  if favored is some(kind) {
    while counts[kind] < demand[kind] and add_if_possible(edit counts, kind, office) {}
  }

  add_from_longest(edit counts, shares, office, demand)
  add_from_longest(edit counts, demand, office, demand)
  counts
}

fn add_from_longest(edit counts: Demand, limits: Demand, office: Office, demand: Demand) {
  var open = List.filled_by(8, kind => kind)
  while open.min_by(kind => (counts[kind] - demand[kind], kind)) is some(longest) {
    if counts[longest] >= limits[longest] or not add_if_possible(edit counts, longest, office) {
      open.retain(kind => kind != longest)
    }
  }
}

fn add_if_possible(edit counts: Demand, kind: Kind, office: Office) -> Bool {
  counts[kind] += 1
  if most_by_trying_every_set(office, counts) == counts.sum() { return true }
  counts[kind] -= 1
  false
}

test "it calls just those whom the four steps would, taken one at a time" (
  setup: Setup,
  drawn: DrawnWaits,
  chosen: Kind,
) {
  set_time_limit(120s)
  (office, demand) = (setup.office(), setup.demand())
  overdue = as_overdue(drawn, demand)
  for favored in [none, some(chosen)] {
    roster = Roster(Situation { office, demand, overdue, favored })
    expect served_by_kind(roster) == served_step_by_step(office, demand, overdue, favored)[..]
  }
}

test "overdue callers change neither how many are served nor the halos" (
  setup: Setup,
  drawn: DrawnWaits,
) {
  (office, demand) = (setup.office(), setup.demand())
  usual = Roster(Situation { office, demand })
  urgent = Roster(Situation { office, demand, overdue: as_overdue(drawn, demand) })
  expect served_in_all(urgent.duties) == served_in_all(usual.duties)
  (expected, found) =
    (shortages.find(usual, office, demand), shortages.find(urgent, office, demand))
  expect found.size == expected.size and found.all(shortage => expected.has(shortage))
}

test "favoring a queue costs it nothing, gains no other anything, and leaves the halos alone" (
  setup: Setup,
  drawn: DrawnWaits,
  favored: Kind,
) {
  (office, demand) = (setup.office(), setup.demand())
  for overdue in [nobody_overdue, as_overdue(drawn, demand)] {
    usual = Roster(Situation { office, demand, overdue })
    partial = Roster(Situation { office, demand, overdue, favored })
    expect served_in_all(partial.duties) == served_in_all(usual.duties)
    for kind in 0..8 {
      gain = served(partial.duties, kind) - served(usual.duties, kind)
      expect if kind == favored { gain >= 0 } else { gain <= 0 }
    }

    (expected, found) =
      (shortages.find(usual, office, demand), shortages.find(partial, office, demand))
    expect found.size == expected.size and found.all(shortage => expected.has(shortage))
  }
}

// This is how the clerks are shared out if nobody is overdue or favored. It also gives the shifts
// that each of its steps made at the time.
fn roster_without_waits(office: Office, demand: Demand) -> (Duties, List<List<Shift>>) {
  var assigned: Duties = [none; 40], found = List<List<Shift>>()
  for clerk in 0..40 {
    if office.is_open[clerk % 8] and clerk / 8 < demand[clerk % 8] { assigned[clerk] = clerk % 8 }
  }

  loop {
    helpers = shifting.find_helpers(assigned, office)
    needy = List
        .filled_by(8, kind => kind)
        .filter(kind => helpers[kind] is not none and served(assigned, kind) < demand[kind])
        .min_by(kind => (served(assigned, kind) - demand[kind], kind))
      else return (assigned, found)
    step = shifting.shift_toward(needy, helpers, edit assigned, proof_only(office))
    found.push(step.moved.map(clerk => Shift { clerk, kind: assigned[clerk] else never }))
  }
}

test "while nobody is overdue or favored, the clerks do as they would if waits didn't count" (
  setup: Setup,
) {
  roster = Roster(setup.situation())
  (assigned, made) = roster_without_waits(setup.office(), setup.demand())
  expect roster.duties == assigned
  expect roster.steps
    == made.map(shifts => Step { needy: shifts[0].kind, moved: shifts.map(shift => shift.clerk) })

  // The same spare time reaches the same queues, and by the same shifts if nobody was moved twice.
  told = roster.spare_time(setup.demand())
  expect ends_of(told) == ends_of(made)
  moved = roster.steps.flat_map(step => step.moved)
  expect told == made or Set.of(moved).size < moved.size
}

// The queues that some runs of shifts help, and the idle clerks whose time they pass on.
fn ends_of(found: [List<Shift>]) -> (List<Kind>, List<office.Clerk>) {
  (
    found.map(shifts => shifts[0].kind).sorted(),
    found.map(shifts => shifts[shifts.size - 1].clerk).sorted(),
  )
}
