// The named sets of links that the manager keeps. Saved ones are only read if they meet the
// `where` lines here, so the page never has a plan that breaks them.
import json { Json }
import unicode
import ./rules/office { Link }
import ./world { link_budget }

pub const room = 4
pub const longest_name = 20

// A character is what a reader would count as one, such as a letter with its accent.
fn is_name(text: Str) -> Bool {
  unicode.trim(text) == text and 1 <= unicode.grapheme_count(text) <= longest_name
}

// A hall could have these links: they're distinct, within its budget, and all second skills.
pub fn could_be_drawn(links: [Link]) -> Bool {
  if links.size > link_budget { return false }
  for at, link in links {
    if link.kind == link.desk or links[..at].has(link) { return false }
  }

  true
}

pub type Name = Text where is_name(it)
pub type Links = List<Link> where could_be_drawn(it)

pub data Plan { name: Name, links: Links }
Plan is Json

pub fn Plan.is_called(self, name: Str) -> Bool { unicode.name_key(@name) == unicode.name_key(name) }

// A name without its invisible characters, and with each run of spaces as one. Only Keep goes by
// this, since plans that are already saved may have names that are blank or alike by it.
fn as_seen(name: Str) -> Text {
  unicode.words(unicode.split_where(name, is_invisible).join("")).join(" ")
}

fn is_invisible(character: Char) -> Bool {
  unicode.is_default_ignorable(character)
    or (unicode.category(character) == :control and not character.is_space())
}

// This takes in the rule for saved plans, so that whatever is kept can be read back.
fn Plan.could_be_taken_for(self, name: Str) -> Bool {
  @is_called(name) or unicode.name_key(as_seen(@name)) == unicode.name_key(as_seen(name))
}

fn Plan.has_just(self, links: [Link]) -> Bool {
  @links.all(link => links.has(link)) and links.all(link => @links.has(link))
}

fn are_distinct(plans: [Plan]) -> Bool {
  for at, plan in plans {
    if plans[..at].any(other => other.is_called(plan.name) or other.has_just(plan.links)) {
      return false
    }
  }

  true
}

// The last two have the name of the plan that's in the way.
pub type Refusal = no_room | bad_name | name_in_use(Text) | links_kept(Text)

pub type Plans { pub readonly kept: List<Plan> } where kept.size <= room and are_distinct(kept)
pub Plans is Json

pub fn Plans.new() -> Plans { Plans { kept: [] } }

pub fn Plans.keep(edit self, typed: Str, links: Links) {
  spec trimmed = unicode.trim(typed)
  claim succeeds
    == (old @kept.size < 4
      and is_name(trimmed)
      and not as_seen(trimmed).is_empty()
      and every plan in old @kept {
        unicode.name_key(plan.name) != unicode.name_key(trimmed)
          and unicode.name_key(as_seen(plan.name)) != unicode.name_key(as_seen(trimmed))
          and any link: Link { plan.links.has(link) != links.has(link) }
      })

  claim if fails {
    identical(self, old self)
  } else {
    @kept.last() is some(newest)
      and newest.name == trimmed
      and newest.links == links
      and @kept == old @kept + [newest]
  }

  claim never panics

  if @kept.size == room { fail Refusal.no_room }
  name = Name.of(unicode.trim(typed)) else fail Refusal.bad_name
  if as_seen(name).is_empty() { fail Refusal.bad_name }
  if @kept.first_where(plan => plan.could_be_taken_for(name)) is some(plan) {
    fail Refusal.name_in_use(plan.name)
  }

  if @kept.first_where(plan => plan.has_just(links)) is some(plan) {
    fail Refusal.links_kept(plan.name)
  }

  @kept.push(Plan { name, links })
}

pub fn Plans.forget(edit self, name: Str) {
  claim @kept == (old @kept).filter(plan => plan.name != name)

  @kept.retain(plan => plan.name != name)
}

// What using a plan would do to a hall's links.
pub data Changes { new: List<Link> = [], cut: List<Link> = [] }

pub fn Plan.changes_to(self, links: [Link]) -> Changes {
  claim every link: Link {
    result.new.has(link) == (@links.has(link) and not links.has(link))
      and result.cut.has(link) == (links.has(link) and not @links.has(link))
  }

  Changes {
    new: @links.filter(link => not links.has(link)),
    cut: links.filter(link => not @links.has(link)),
  }
}
