import ./layout
import ./plans { Plans }
import ./rules/hall { Hall }
import ./rules/helpers { Group, complaints, hall_with, link, parking, passports, pets, weddings }
import ./rules/office { Desk, Kind }
import ./rules/stretch { Played }
import ./words
import ./world { World }

// A hall for a case, with the stretch that it has had so far.
data Trial { hall: Hall, stretch: Stretch, plans: Plans = Plans() }

fn Trial.new(at_lunch: [Desk], waiting: [Group]) -> Trial {
  var hall = hall_with([], at_lunch, waiting)
  hall.office = Office(budget: 10)
  for desk in at_lunch { hall.office.set_open(desk, false) }
  Trial { hall, stretch: Stretch(hall) }
}

fn Trial.round(edit self, callers: [(Kind, Int)]) {
  for (kind, count) in callers {
    for _ in 0..count { _ = @hall.arrive(kind) }
  }

  calls = @hall.run_round().calls
  @stretch.record(Played { hall: @hall, calls })
}

fn Trial.compare(self) -> Comparison { Comparison(@stretch, @hall.office, @plans.kept) }

fn shown(figures: Figures) -> Text { words.for_figures(figures).join(", ") }

fn shown_rows(compared: Comparison) -> List<Text> {
  compared.rows.map(row => {
    mark = if compared.is_best(row) { " *" } else { "" }
    "{words.for_subject(row.subject)}: {shown(row.total)}{mark}"
  })
}

test "the longer chain is marked, and once it's forgotten both that tie are" {
  var trial = Trial([], [])
  trial.plans.keep("Short", [link(passports, parking)])
  trial.plans.keep("Long", [link(passports, parking), link(parking, weddings)])
  for _ in 0..3 { trial.round([(passports, 10), (parking, 5)]) }
  expect shown_rows(trial.compare()) == [
    "As it happened: 30, 0, 15, 0.7, 2",
    "Present links: 30, 0, 15, 0.7, 2",
    "Short: 30, 0, 15, 0.7, 2",
    "Long: 45, 0, 0, 0.0, 0 *",
    "No links: 30, 0, 15, 0.7, 2",
    "All 56 links: 45, 0, 0, 0.0, 0",
  ]

  trial.plans.forget("Long")
  again = trial.compare()
  expect shown_rows(again).filter(row => row.ends_with("*"))
    == ["Present links: 30, 0, 15, 0.7, 2 *", "Short: 30, 0, 15, 0.7, 2 *"]
  expect shown(again.rows[2].queues[passports]) == "15, 0, 15, 1.0, 2"
  expect shown(again.rows[2].queues[pets]) == "0, 0, 0, –, –"
}

test "a replay starts from the real queues, and turns away only whom it has no room for" {
  var trial = Trial([], [Group { kind: passports, count: 45, wait: 1 }])
  trial.plans.keep("Short", [link(passports, parking)])
  for _ in 0..2 { trial.round([(passports, 10)]) }
  compared = trial.compare()
  expect words.for_stretch(compared) == "Rounds 2 to 3: 45 waiting at the start, and 20 came."
  expect shown_rows(compared)[0] == "As it happened: 10, 10, 45, 2.5, 3"
  expect shown_rows(compared)[2] == "Short: 20, 5, 40, 2.1, 3 *"
}

test "the longest wait breaks a tie, and the queues show who pays" {
  var trial = Trial([complaints], [Group { kind: complaints, count: 3, wait: 9 }])
  trial.plans.keep("Cover", [link(complaints, passports)])
  for _ in 0..2 { trial.round([(passports, 5)]) }
  compared = trial.compare()
  expect shown_rows(compared)[1..3]
    == ["Present links: 10, 0, 3, 2.5, 11", "Cover: 10, 0, 3, 2.5, 10 *"]
  expect compared.rows.count(row => compared.is_best(row)) == 1
  expect shown(compared.rows[2].queues[complaints]) == "3, 0, 0, 10.0, 10"
  expect shown(compared.rows[2].queues[passports]) == "7, 0, 3, 0.3, 1"
}

test "a replay has each round's lunches, and one set of links throughout" {
  var trial = Trial([], [])
  for round in 1..=4 {
    trial.hall.office.set_open(parking, round != 2)
    if round == 4 { trial.hall.office.train(link(passports, parking)) }
    trial.round([(passports, 10)])
  }

  expect shown_rows(trial.compare())[..3] == [
    "As it happened: 25, 0, 15, 1.1, 2",
    "Present links: 35, 0, 5, 0.4, 1 *",
    "No links: 20, 0, 20, 1.3, 2",
  ]
}

test "with a sun moved and two lunches, unchanged links replay just as it happened" {
  set_time_limit(120s)
  var world = World(1)
  world.obey(:adopt(:chain))
  for round in 11..=130 {
    if round == 40 { world.move_surge(0, layout.angle_of(4)) }
    if round is 25 | 60 { world.obey(:toggle_lunch(4)) }
    if round is 50 | 110 { world.obey(:toggle_lunch(1)) }
    world.advance(1)
  }

  compared = Comparison(world.stretch, world.hall.office, [])
  expect (compared.first_round, compared.last_round) == (31, 130)
  expect compared.rows[1].queues == compared.rows[0].queues

  // It had callers at the start, turned some away, and let some become overdue.
  real = compared.rows[0].total
  expect compared.waiting > 0 and real.turned_away > 0 and (real.longest_wait else 0) >= 10
  for row in compared.rows {
    expect compared.waiting + compared.came
      == row.total.served + row.total.turned_away + row.total.waiting
  }
}

test "a replay has the first queue that each round really had" {
  var trial = Trial([], [])
  trial.hall.office.train(link(passports, parking))
  for favored in [some(passports), some(passports), none] {
    trial.hall.favored = favored
    trial.round([(passports, 10), (parking, 5)])
  }

  trial.hall.favored = parking
  for row in trial.compare().rows[..2] {
    expect shown(row.queues[passports]) == "25, 0, 5, 0.2, 1"
    expect shown(row.queues[parking]) == "5, 0, 10, 1.7, 2"
  }
}
