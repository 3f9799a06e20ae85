import ./rules/helpers { link, office_with }
import ./rules/roster

test "a chain is told from the idle desk to the swamped queue" {
  [chain] = roster.plan(office_with([link(0, 1), link(1, 2)]), [9, 5, 4, 0, 0, 0, 0, 0]).chains[..]
    else never
  expect for_chain(chain) == "Spare time at Weddings passed to Parking → Passports."
  expect for_chain([]) == "No desk had to cover for another."
}
