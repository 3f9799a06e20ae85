// Who can serve whom. There's one desk for each kind of caller, and it always serves that kind.
// A link trains a desk in a second kind, and there's a budget for those.
import json { Json }

pub const kind_count = 8
pub const clerks_per_desk = 5
pub const clerk_count = kind_count * clerks_per_desk

pub type Kind = Int where 0 <= it < kind_count

// A desk has the number of the kind that it was set up for.
pub type Desk = Int where 0 <= it < kind_count
pub type Seat = Int where 0 <= it < clerks_per_desk
pub type Clerk = Int where 0 <= it < clerk_count

pub data Link { kind: Kind, desk: Desk }
pub Link is Json

pub type Refusal = already_skilled | over_budget

pub type Office {
  pub readonly budget: Size,
  pub readonly links: List<Link> = [],
  pub readonly is_open: [Bool; kind_count] = [true; kind_count],
}
  claim @links.size <= @budget

pub fn Office.new(budget: Size) -> Office {
  claim result.budget == budget and result.links.is_empty()

  Office { budget }
}

// Clerks are numbered round the desks in turn, so calling them in order keeps every desk fed.
pub fn desk_of(clerk: Clerk) -> Desk {
  claim clerk == seat_of(clerk) * kind_count + result

  clerk % kind_count
}

pub fn seat_of(clerk: Clerk) -> Seat { clerk / kind_count }

pub fn clerk_at(desk: Desk, seat: Seat) -> Clerk {
  claim desk_of(result) == desk and seat_of(result) == seat

  seat * kind_count + desk
}

pub fn Office.has_skill(self, link: Link) -> Bool { link.kind == link.desk or @links.has(link) }

pub fn Office.can_serve(self, clerk: Clerk, kind: Kind) -> Bool {
  spec desk = desk_of(clerk)
  claim result == (@is_open[desk] and (desk == kind or @links.has(Link { kind, desk })))

  @is_open[desk_of(clerk)] and @has_skill(Link { kind, desk: desk_of(clerk) })
}

pub fn Office.train(edit self, link: Link) {
  claim succeeds == (not old @has_skill(link) and old @links.size < @budget)
  claim @links == if succeeds { old @links + [link] } else { old @links }
  claim @budget == old @budget and @is_open == old @is_open

  if @has_skill(link) { fail Refusal.already_skilled }
  if @links.size >= @budget { fail Refusal.over_budget }
  @links.push(link)
}

// A copy with one more link and the budget for it, for asking "what if?".
pub fn Office.supposing(self, link: Link) -> Office {
  claim result.links == @links + [link] and result.is_open == @is_open

  Office { ..self, budget: @links.size + 1, links: @links + [link] }
}

pub fn Office.cut(edit self, link: Link) {
  claim every other: Link {
    @links.has(other) == (other != link and (old @links).has(other))
  }

  claim @budget == old @budget and @is_open == old @is_open

  @links.retain(other => other != link)
}

pub fn Office.set_open(edit self, desk: Desk, is_open: Bool) {
  claim every other in 0..kind_count {
    @is_open[other] == if other == desk { is_open } else { (old @is_open)[other] }
  }

  claim @budget == old @budget and @links == old @links

  @is_open[desk] = is_open
}
