import ./duties { Demand, Situation }
import ./hall { Hall }
import ./office { Link, Office, kind_count }
import ./stretch { Played, Stretch }

pub type Small = Int where 0 <= it <= 12

// What a generated test needs to set up an office and its queues.
pub data Setup { links: List<Link>, closed: List<office.Desk>, waiting: [Small; kind_count] }

pub fn Setup.office(self) -> Office {
  var made = office_with(@links)
  for desk in @closed[..min(@closed.size, 2)] { made.set_open(desk, false) }
  made
}

pub fn Setup.demand(self) -> Demand {
  var demand: Demand = [0; kind_count]
  for kind, count in @waiting { demand[kind] = count }
  demand
}

pub fn Setup.situation(self) -> Situation { Situation { office: @office(), demand: @demand() } }

pub fn office_with(links: [Link]) -> Office {
  var made = Office(budget: links.size)
  for link in links {
    if not made.has_skill(link) { made.train(link) }
  }

  made
}

pub fn link(kind: office.Kind, desk: office.Desk) -> Link { Link { kind, desk } }

pub const passports = 0
pub const parking = 1
pub const weddings = 2
pub const gardens = 3
pub const taxes = 4
pub const pets = 5
pub const housing = 6
pub const complaints = 7

// `count` callers of one kind, who have each waited `wait` rounds.
pub data Group { kind: office.Kind, count: Int, wait: Int = 0 }

// A hall whose callers have really waited that long, because every desk was closed until now.
pub fn hall_with(links: [Link], at_lunch: [office.Desk], groups: [Group]) -> Hall {
  var made = Hall(office_with(links))
  for desk in 0..kind_count { made.office.set_open(desk, false) }
  for wait in reverse 0..=(groups.map(group => group.wait).max() else 0) {
    for group in groups.filter(other => other.wait == wait) {
      for _ in 0..group.count { _ = made.arrive(group.kind) }
    }

    if wait > 0 { _ = made.run_round() }
  }

  for desk in 0..kind_count { made.office.set_open(desk, not at_lunch.has(desk)) }
  made
}

// A hall whose callers have all just come in. The queues after these are empty.
pub fn fresh_hall(links: [Link], favored: office.Kind?, waiting: [Int]) -> Hall {
  groups = List.filled_by(waiting.size, kind => Group { kind, count: waiting[kind] })
  var made = hall_with(links, [], groups)
  made.favored = favored
  made
}

// Complaints is at lunch and linked to Passports, which has five callers of its own.
pub fn covered_by_passports(more_links: [Link], groups: [Group]) -> Hall {
  hall_with(
    [link(complaints, passports)] + more_links,
    [complaints],
    [Group { kind: passports, count: 5 }] + groups,
  )
}

// What happens before one round.
pub data Turn {
  links: List<Link>,
  at_lunch: List<office.Desk>,
  favored: office.Kind?,
  callers: [Small; kind_count],
}

// Some rounds for a generated test. Each queue starts with four times `waiting`, to be nearly full.
pub data Day { waiting: [Small; kind_count], waits: [Small; kind_count], turns: List<Turn> }

pub fn Day.start(self) -> Hall {
  groups = List.filled_by(kind_count, kind => Group {
    kind,
    count: @waiting[kind] * 4,
    wait: @waits[kind],
  })

  hall_with([], [], groups)
}

pub fn Turn.prepare(self, edit hall: Hall) {
  hall.office = office_with(@links)
  hall.favored = @favored
  for desk in @at_lunch[..min(@at_lunch.size, 4)] { hall.office.set_open(desk, false) }
  for kind, count in @callers {
    for _ in 0..count { _ = hall.arrive(kind) }
  }
}

pub fn Day.stretch(self) -> Stretch {
  var hall = @start(), stretch = Stretch(hall)
  for turn in @turns {
    turn.prepare(edit hall)
    calls = hall.run_round().calls
    stretch.record(Played { hall, calls })
  }

  stretch
}

// The day as it would have gone if the hall had had these links for its last 100 rounds.
pub fn Day.stretch_with(self, links: List<Link>) -> Stretch {
  var turns = copy @turns
  for edit turn in turns[max(turns.size - 100, 0)..] { turn.links = links }
  Day { ..self, turns }.stretch()
}
