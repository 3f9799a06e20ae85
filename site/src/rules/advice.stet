// What a link would be worth, judged by sharing out the clerks with it and without it.
import ./duties { Demand, Duties, Situation, is_allowed, is_best, served_in_all }
import ./office { Link, Office, kind_count }
import ./roster { Roster }

pub fn most_served(office: Office, demand: Demand) -> Size {
  claim any best: Duties {
    is_allowed(best, office, demand)
      and is_best(best, office, demand)
      and result == served_in_all(best)
  }

  served_in_all(Roster(Situation { office, demand }).duties)
}

// How many more callers would be served with this link, whether or not the budget allows it.
pub fn gain(link: Link, office: Office, demand: Demand) -> Int {
  claim result == most_served(office.supposing(link), demand) - most_served(office, demand)

  // A link never hurts, since the old duties are still allowed and the new ones are the best.
  claim result >= 0

  wider = office.supposing(link)
  most_served(wider, demand) - most_served(office, demand)
}

// A link to draw, and one to give up for it if the budget is spent.
pub data Suggestion { draw: Link, cut: Link? }

// How many desks along the ring a link reaches.
fn span(link: Link) -> Int {
  min((link.desk - link.kind).floor_mod(kind_count), (link.kind - link.desk).floor_mod(kind_count))
}

// A change that would have served more callers, if one is found.
pub fn suggest(office: Office, demand: Demand) -> Suggestion? {
  draw = try best_new_link(office, demand)
  if office.links.size < office.budget { return Suggestion { draw, cut: none } }
  wider = office.supposing(draw)
  cut = try office.links.max_by(link => (served_without(link, wider, demand), span(link)))
  if served_without(cut, wider, demand) <= most_served(office, demand) { return none }
  Suggestion { draw, cut }
}

// Short links are preferred, since they join up into chains that go on helping when a surge moves.
fn best_new_link(office: Office, demand: Demand) -> Link? {
  var helpful = List<(Link, Int)>()
  for kind in 0..kind_count {
    for desk in 0..kind_count {
      link = Link { kind, desk }
      worth = gain(link, office, demand)
      if worth > 0 { helpful.push((link, worth - 2 * span(link))) }
    }
  }

  (try helpful.max_by(((_, score)) => score)).0
}

fn served_without(link: Link, office: Office, demand: Demand) -> Size {
  var narrower = copy office
  narrower.cut(link)
  most_served(narrower, demand)
}
