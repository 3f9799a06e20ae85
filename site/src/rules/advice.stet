// What a link would be worth, judged by planning a round with it and without it.
import ./duties { Demand, served_in_all }
import ./office { Link, Office }
import ./roster

pub fn most_served(office: Office, demand: Demand) -> Size {
  served_in_all(roster.plan(office, demand).duties)
}

// How many more callers would be served with this link, whether or not the budget allows it.
pub fn gain(link: Link, office: Office, demand: Demand) -> Int {
  claim result >= 0

  wider = office.supposing(link)
  proof links_never_hurt(office, wider, demand)
  most_served(wider, demand) - most_served(office, demand)
}

// Whatever was allowed before is still allowed, and a plan is the best of what's allowed.
proof fn links_never_hurt(office: Office, wider: Office, demand: Demand) {
  require wider.is_open == office.is_open and every link in office.links { wider.links.has(link) }
  claim most_served(wider, demand) >= most_served(office, demand)

  prove duties.is_allowed(roster.plan(office, demand).duties, wider, demand)
}
