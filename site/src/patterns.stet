// Ready-made ways to spend the budget.
import ./rules/office { Link, Office, kind_count }

pub table Pattern | title: Str  | description: Str {
  alone           | "None"      | "Every desk serves only its own queue."
  pairs           | "Pairs"     | "Eight links, with which neighbors cover for each other."
  chain           | "One chain" | "Eight links, with which each desk covers for the last."
}

pub fn every_link() -> List<Link> {
  claim every link: Link { result.has(link) == (link.kind != link.desk) }

  var links = List<Link>()
  for kind in 0..kind_count {
    for desk in 0..kind_count {
      if kind != desk { links.push(Link { kind, desk }) }
    }
  }

  links
}

pub fn Pattern.links(self) -> List<Link> {
  every_link().filter(link => @joins(link.kind, link.desk))
}

fn Pattern.joins(self, kind: Int, desk: Int) -> Bool {
  match self {
    :alone => false
    :pairs => kind / 2 == desk / 2
    :chain => (kind + 1) % kind_count == desk
  }
}

// Replaces all of an office's links. They have to be distinct, and to fit its budget.
pub fn relink(edit office: Office, links: [Link]) {
  claim office.links == links
  claim every at, link in links { link.kind != link.desk and not links[..at].has(link) }
  claim office.budget == old office.budget and office.is_open == old office.is_open

  for at, link in copy office.links {
    invariant every kept in office.links { (old office.links)[at..].has(kept) }

    office.cut(link)
  }

  for link in links {
    office.train(link) catch _ { panic("a pattern of links doesn't fit") }
  }
}

pub fn fully_trained() -> Office {
  var office = Office(every_link().size)
  relink(edit office, every_link())
  office
}
