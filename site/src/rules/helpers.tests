import ./duties { Demand }
import ./hall { Hall }
import ./office { Link, Office, kind_count }

pub type Small = Int where 0 <= it <= 12

// What a generated test needs to set up an office and its queues.
pub data Setup { links: List<Link>, closed: List<office.Desk>, waiting: [Small; kind_count] }

pub fn Setup.office(self) -> Office {
  var made = office_with(@links)
  for desk in @closed[..min(@closed.size, 2)] { made.set_open(desk, false) }
  made
}

pub fn Setup.demand(self) -> Demand {
  var demand: Demand = [0; kind_count]
  for kind, count in @waiting { demand[kind] = count }
  demand
}

pub fn office_with(links: [Link]) -> Office {
  var made = Office(budget: links.size)
  for link in links {
    if not made.has_skill(link) { made.train(link) }
  }

  made
}

pub fn link(kind: office.Kind, desk: office.Desk) -> Link { Link { kind, desk } }

pub const passports = 0
pub const parking = 1
pub const housing = 6
pub const complaints = 7

// `count` callers of one kind, who have each waited `wait` rounds.
pub data Group { kind: office.Kind, count: Int, wait: Int = 0 }

// A hall whose callers have really waited that long, because every desk was closed until now.
pub fn hall_with(links: [Link], at_lunch: [office.Desk], groups: [Group]) -> Hall {
  var made = Hall(office_with(links))
  for desk in 0..kind_count { made.office.set_open(desk, false) }
  for wait in reverse 0..=(groups.map(group => group.wait).max() else 0) {
    for group in groups.filter(other => other.wait == wait) {
      for _ in 0..group.count { _ = made.arrive(group.kind) }
    }

    if wait > 0 { _ = made.run_round() }
  }

  for desk in 0..kind_count { made.office.set_open(desk, not at_lunch.has(desk)) }
  made
}
