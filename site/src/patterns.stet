// Ready-made ways to spend the budget.
import ./rules/office { Link, Office, kind_count }

pub table Pattern | title: Str   | description: Str {
  alone           | "None"       | "Every desk serves only its own queue."
  pairs           | "Pairs"      | "Eight links, with which neighbors cover for each other."
  chain           | "One chain"  | "Eight links, with which each desk covers for the last."
  everything      | "Everything" | "Every desk is trained in every kind."
}

pub fn Pattern.links(self) -> List<Link> {
  var links = List<Link>()
  for kind in 0..kind_count {
    for desk in 0..kind_count {
      if kind != desk and @joins(kind, desk) { links.push(Link { kind, desk }) }
    }
  }

  links
}

fn Pattern.joins(self, kind: Int, desk: Int) -> Bool {
  match self {
    :alone => false
    :pairs => kind / 2 == desk / 2
    :chain => (kind + 1) % kind_count == desk
    :everything => true
  }
}

// Replaces all of an office's links. They have to be distinct, and to fit its budget.
pub fn relink(edit office: Office, links: [Link]) {
  for link in copy office.links { office.cut(link) }
  for link in links {
    office.train(link) catch _ { panic("a pattern of links doesn't fit") }
  }
}

// An office with just enough budget for the pattern.
pub fn Pattern.office(self) -> Office {
  var office = Office(@links().size)
  relink(edit office, @links())
  office
}
