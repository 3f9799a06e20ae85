import ./helpers { Setup, link, office_with }

fn shortages_of(office: Office, demand: Demand) -> List<Shortage> {
  find(Roster(duties.Situation { office, demand }), office, demand)
}

fn summary(shortage: Shortage) -> (List<Int>, Int, Int) {
  (
    List.filled_by(8, kind => kind).filter(kind => shortage.kinds[kind]),
    shortage.callers,
    shortage.clerks,
  )
}

test "there's no shortage when everyone is served, even with every clerk busy" {
  expect shortages_of(office_with([link(0, 1)]), [7, 3, 5, 5, 5, 5, 5, 5]).is_empty()
}

test "a queue that's served in full is in the shortage if its clerks are wanted" {
  found = shortages_of(office_with([link(0, 1)]), [9, 4, 0, 0, 0, 6, 0, 0])
  expect found.map(summary) == [([0, 1], 13, 10), ([5], 6, 5)]
}

test "a queue that only could use the group's clerks stays out of it" {
  expect shortages_of(office_with([link(7, 0)]), [9, 0, 0, 0, 0, 0, 0, 5]).map(summary)
    == [([0], 9, 5)]
}

test "a queue with its desk closed has no clerks at all" {
  var office = office_with([])
  office.set_open(3, false)
  expect shortages_of(office, [0, 0, 0, 2, 0, 0, 0, 0]).map(summary) == [([3], 2, 0)]
}

test "shortages don't overlap, and add up to the callers who are left" (setup: Setup) {
  (office, demand) = (setup.office(), setup.demand())
  found = shortages_of(office, demand)
  for kind in 0..8 { expect found.count(shortage => shortage.kinds[kind]) <= 1 }
  left = demand.sum() - duties.served_in_all(Roster(setup.situation()).duties)
  expect found.sum(shortage => shortage.callers - shortage.clerks) == left
}

test "two groups stay apart though one queue could use the clerks of both" {
  found = shortages_of(office_with([link(2, 1), link(2, 3)]), [0, 9, 5, 9, 0, 0, 0, 0])
  expect found.map(summary) == [([1], 9, 5), ([3], 9, 5)]
}

test "a desk at lunch doesn't join the queues that are linked to it" {
  var office = office_with([link(0, 1), link(2, 1)])
  expect shortages_of(office, [9, 0, 9, 0, 0, 0, 0, 0]).map(summary) == [([0, 2], 18, 15)]
  office.set_open(1, false)
  expect shortages_of(office, [9, 0, 9, 0, 0, 0, 0, 0]).map(summary) == [([0], 9, 5), ([2], 9, 5)]
}

// The open desks that could serve any of these kinds.
fn desks_for(kinds: [Int], office: Office) -> List<Int> {
  List
    .filled_by(8, desk => desk)
    .filter(
      desk => office.is_open[desk]
        and kinds.any(kind => kind == desk or office.links.has(link(kind, desk)))
    )
}

// This shares out no clerks. It takes the smallest of the sets of queues that are shortest of
// clerks, and divides it wherever no desk is shared.
fn shortages_by_trying_every_set(office: Office, demand: Demand) -> List<(List<Int>, Int, Int)> {
  all = List.filled_by(8, kind => kind)
  sets = List.filled_by(256, set => all.filter(kind => (set >> kind) % 2 == 1))
  worst = sets.max_by(
    kinds => (kinds.sum(kind => demand[kind]) - 5 * desks_for(kinds, office).size, -kinds.size)
  ) else never
  var groups = List<(List<Int>, Int, Int)>()
  for first in worst {
    var group: List<Int> = [first]
    for _ in worst {
      desks = desks_for(group, office)
      group = worst.filter(
        kind => kind == first or desks_for([kind], office).any(desk => desks.has(desk))
      )
    }

    if group[0] == first {
      groups.push((group, group.sum(kind => demand[kind]), 5 * desks_for(group, office).size))
    }
  }

  groups
}

test "the groups are those that a search of every set finds" (setup: Setup) {
  (office, demand) = (setup.office(), setup.demand())
  expect shortages_of(office, demand).map(summary).sorted()
    == shortages_by_trying_every_set(office, demand)
}
