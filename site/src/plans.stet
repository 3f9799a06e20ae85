// The named sets of links that the manager keeps. Saved ones are only read if they meet the
// `where` lines here, so the page never has a plan that breaks them.
import json { Json }
import unicode
import ./rules/office { Link }
import ./world { link_budget }

pub const room = 4
pub const longest_name = 20

// A character is what a reader would count as one, such as a letter with its accent.
fn is_name(text: Str) -> Bool {
  unicode.trim(text) == text and 1 <= unicode.grapheme_count(text) <= longest_name
}

// A hall could have these links: they're distinct, within its budget, and all second skills.
pub fn could_be_drawn(links: [Link]) -> Bool {
  if links.size > link_budget { return false }
  for at, link in links {
    if link.kind == link.desk or links[..at].has(link) { return false }
  }

  true
}

pub type Name = Text where is_name(it)
pub type Links = List<Link> where could_be_drawn(it)

pub data Plan { name: Name, links: Links }
Plan is Json

pub fn Plan.is_called(self, name: Str) -> Bool { unicode.name_key(@name) == unicode.name_key(name) }

fn Plan.has_just(self, links: [Link]) -> Bool {
  @links.all(link => links.has(link)) and links.all(link => @links.has(link))
}

fn are_distinct(plans: [Plan]) -> Bool {
  for at, plan in plans {
    if plans[..at].any(other => other.is_called(plan.name) or other.has_just(plan.links)) {
      return false
    }
  }

  true
}

// The last two have the name of the plan that's in the way.
pub type Refusal = no_room | bad_name | name_in_use(Text) | links_kept(Text)

pub type Plans { pub readonly kept: List<Plan> } where kept.size <= room and are_distinct(kept)
pub Plans is Json

pub fn Plans.new() -> Plans { Plans { kept: [] } }

pub fn Plans.keep(edit self, typed: Str, links: Links) {
  spec trimmed = unicode.trim(typed)
  claim succeeds
    == (old @kept.size < 4 and is_name(trimmed) and every plan in old @kept {
      unicode.name_key(plan.name) != unicode.name_key(trimmed)
        and any link: Link { plan.links.has(link) != links.has(link) }
    })

  claim if fails {
    identical(self, old self)
  } else {
    @kept.last() is some(newest)
      and newest.name == trimmed
      and newest.links == links
      and @kept == old @kept + [newest]
  }

  claim never panics

  if @kept.size == room { fail Refusal.no_room }
  name = Name.of(unicode.trim(typed)) else fail Refusal.bad_name
  if @kept.first_where(plan => plan.is_called(name)) is some(plan) {
    fail Refusal.name_in_use(plan.name)
  }

  if @kept.first_where(plan => plan.has_just(links)) is some(plan) {
    fail Refusal.links_kept(plan.name)
  }

  @kept.push(Plan { name, links })
}

pub fn Plans.forget(edit self, name: Str) {
  claim @kept == (old @kept).filter(plan => plan.name != name)

  @kept.retain(plan => plan.name != name)
}

// What using a plan would do to a hall's links.
pub data Changes { new: List<Link> = [], cut: List<Link> = [] }

pub fn Plan.changes_to(self, links: [Link]) -> Changes {
  claim every link: Link {
    result.new.has(link) == (@links.has(link) and not links.has(link))
      and result.cut.has(link) == (links.has(link) and not @links.has(link))
  }

  Changes {
    new: @links.filter(link => not links.has(link)),
    cut: links.filter(link => not @links.has(link)),
  }
}
