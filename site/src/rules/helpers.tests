import ./duties { Demand }
import ./office { Link, Office, kind_count }

pub type Small = Int where 0 <= it <= 12

// What a generated test needs to set up an office and its queues.
pub data Setup { links: List<Link>, closed: List<office.Desk>, waiting: [Small; kind_count] }

pub fn Setup.office(self) -> Office {
  var made = office_with(@links)
  for desk in @closed[..min(@closed.size, 2)] { made.set_open(desk, false) }
  made
}

pub fn Setup.demand(self) -> Demand {
  var demand: Demand = [0; kind_count]
  for kind, count in @waiting { demand[kind] = count }
  demand
}

pub fn office_with(links: [Link]) -> Office {
  var made = Office(budget: links.size)
  for link in links {
    if not made.has_skill(link) { made.train(link) }
  }

  made
}

pub fn link(kind: office.Kind, desk: office.Desk) -> Link { Link { kind, desk } }
