import ./rules/helpers { link, office_with }
import ./rules/office { Link }

fn halos_for(links: [Link], waiting: [Int; 8]) -> Halos {
  var hall = Hall(office_with(links)), made = Halos()
  for kind, count in waiting {
    for _ in 0..count { _ = hall.arrive(kind) }
  }

  made.enclose(hall.run_round().shortages, hall)
  made.step(1)
  made
}

test "a halo holds its queues, their desks and the gaps between them, and nothing else" {
  [first, second, third, fourth, ..] =
    halos_for([link(0, 1), link(1, 2)], [20, 8, 0, 5, 0, 0, 0, 0]).shown[..] else never
  expect first.queue != nowhere
  expect first == Hold { queue: first.queue, desk: first.queue, gap: first.queue }
  expect second == Hold { queue: first.queue, desk: first.queue }
  expect third == Hold { desk: first.queue } and fourth == Hold {}
}

test "groups that are short separately get separate layers" {
  shown = halos_for([], [9, 9, 0, 0, 9, 0, 0, 0]).shown
  expect shown[0].queue.dot(shown[1].queue) == 0 and shown[0].queue.dot(shown[4].queue) == 0
  expect shown[4].queue.length() == 1 and shown[0].gap == nowhere
}
