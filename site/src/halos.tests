import ./patterns
import ./rules/duties { Demand }
import ./rules/helpers { Setup, link, office_with }
import ./rules/office { Link, Office }

// Calls a round in a hall that has these queues, and lets the halos settle.
fn show_round(edit made: Halos, office: Office, waiting: Demand) -> List<Shortage> {
  var hall = Hall(office)
  for kind, count in waiting {
    for _ in 0..count { _ = hall.arrive(kind) }
  }

  found = hall.run_round().shortages
  made.enclose(found, hall)
  made.step(1)
  found
}

fn halos_for(links: [Link], waiting: Demand) -> Halos {
  var made = Halos()
  _ = show_round(edit made, office_with(links), waiting)
  made
}

// This is 1.0 for queues that are shown in the same layer.
fn overlap(made: Halos, kind: Kind, other: Kind) -> F32 {
  var total: F32 = 0
  for sheet in made.sheets { total += sheet[kind].queue.dot(sheet[other].queue) }
  total
}

test "a halo holds its queues, their desks and the gaps between them, and nothing else" {
  [first, second, third, fourth, ..] =
    halos_for([link(0, 1), link(1, 2)], [20, 8, 0, 5, 0, 0, 0, 0]).sheets[0][..] else never
  expect first.queue != nowhere
  expect first == Hold { queue: first.queue, desk: first.queue, gap: first.queue }
  expect second == Hold { queue: first.queue, desk: first.queue }
  expect third == Hold { desk: first.queue } and fourth == Hold {}
}

test "groups that are short separately get separate layers" {
  made = halos_for([], [9, 9, 0, 0, 9, 0, 0, 0])
  expect overlap(made, 0, 1) == 0 and overlap(made, 0, 4) == 0
  expect overlap(made, 4, 4) == 1 and made.sheets.all(sheet => sheet[0].gap == nowhere)
}

test "when one halo round the whole hall breaks into eight, each gets a layer" {
  var made = halos_for(patterns.Pattern.chain.links(), [9; 8])
  expect overlap(made, 0, 7) == 1
  _ = show_round(edit made, office_with([]), [9; 8])
  for kind in 0..8 {
    for other in 0..8 { expect overlap(made, kind, other) == F32(Int(kind == other)) }
  }
}

test "a halo stays in its layer while others come and go" {
  var made = halos_for([], [0, 0, 0, 0, 0, 0, 9, 0])
  before = made.goals[6]
  _ = show_round(edit made, office_with([link(6, 7)]), [20, 0, 20, 0, 0, 0, 12, 3])
  expect made.goals[6].queue == before.queue and made.goals[7].queue == before.queue
}

test "once a crush has cleared, four new halos fit on the first sheet" {
  var made = halos_for([], [9; 8])
  _ = show_round(edit made, office_with([]), [0; 8])
  _ = show_round(edit made, office_with([]), [0, 0, 0, 0, 9, 9, 9, 9])
  expect made.sheets[1] == [Hold {}; 8]
}

test "whatever came before, two queues share a layer only if they're short together" (
  rounds: [Setup; 3],
) {
  var made = Halos()
  for setup in rounds {
    found = show_round(edit made, setup.office(), setup.demand())
    for kind in 0..8 {
      for other in 0..8 {
        together = found.count(shortage => shortage.kinds[kind] and shortage.kinds[other])
        expect overlap(made, kind, other) == F32(together)
      }
    }
  }
}
