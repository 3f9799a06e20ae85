// The sentences that explain what's going on.
import ./comparison { Comparison, Subject }
import ./departments { title }
import ./hand { Hand }
import ./rules/advice
import ./rules/chains { Chain }
import ./rules/figures { Figures }
import ./rules/hall { Round }
import ./rules/office { Kind, Link, desk_of }
import ./rules/shortages { Shortage }
import ./world { World }

pub fn for_link(link: Link) -> Text { "{title(link.kind)} callers to the {title(link.desk)} desk" }

pub fn for_shortage(shortage: Shortage) -> Text {
  "{shortage.callers.with_noun("caller", "callers")}, {shortage.clerks.with_noun("clerk", "clerks")}"
}

// Tells who gave way in a round, and its longest chain of spare time.
pub fn for_round(round: Round) -> Text {
  longest = round.chains.max_by(chain => chain.size) else []
  var told = for_giving_way(round)
  if told.is_empty() or not longest.is_empty() { told.push(for_chain(longest)) }
  told.join(" ")
}

// There's a sentence for each reason that came up, and each queue is named in just one.
fn for_giving_way(round: Round) -> List<Text> {
  (to_overdue, to_favored) = (round.gave_way.to_overdue, round.gave_way.to_favored)
  var reasons: List<(List<Kind>, Text)> = [
    (to_overdue.filter(kind => not to_favored.has(kind)), "overdue callers"),
  ]
  if round.favored is some(favored) {
    reasons.push(
      (to_favored.filter(kind => to_overdue.has(kind)), "{title(favored)} and to overdue callers")
    )
    reasons.push((to_favored.filter(kind => not to_overdue.has(kind)), title(favored)))
  }

  reasons
    .filter(((kinds, _)) => not kinds.is_empty())
    .map(((kinds, whom)) => "{as_list(kinds.map(kind => title(kind)))} gave way to {whom}.")
}

fn as_list(names: [Str]) -> Text {
  if names.size < 2 { return names.join("") }
  "{names[..names.size - 1].join(", ")} and {names[names.size - 1]}"
}

// Tells a chain from its idle end, which is the way that its spark runs.
fn for_chain(chain: Chain) -> Text {
  shifts = chain.reversed()
  first = shifts.first() else return "No desk had to cover for another."
  covered = shifts.map(shift => title(shift.kind))
  "Spare time at {title(desk_of(first.clerk))} passed to {covered.join(" → ")}."
}

// What pressing or letting go would do.
pub fn for_hand(hand: Hand, world: World) -> Text? {
  if hand.prospect(world) is some(link) { return for_prospect(link, world) }
  if hand.grip is not none { return none }
  match hand.target(world) {
    :nothing => none
    :surge(index) if world.street.surges[index].strength < 0 => "Drag the lull to quiet a door"
    :surge(_) => "Drag the surge to swamp a door"
    :queue(kind) => "Drag to a desk to train it in {title(kind)}"
    :desk(desk) if world.hall.office.is_open[desk] => "Click to send {title(desk)} to lunch"
    :desk(desk) => "Click to call {title(desk)} back"
    :link(_) => "Click to cut this link"
  }
}

pub fn for_prospect(link: Link, world: World) -> Text { "{for_link(link)}: {worth(link, world)}" }

fn worth(link: Link, world: World) -> Text {
  office = world.hall.office
  if office.has_skill(link) { return "already linked" }
  if office.links.size == office.budget { return "over budget" }
  gain = advice.gain(link, office, world.round.demand)
  if gain == 0 { "no gain just now" } else { "{gain} more served this round" }
}

pub fn for_stretch(compared: Comparison) -> Text {
  rounds = "Rounds {compared.first_round.with_commas()} to {compared.last_round.with_commas()}"
  "{rounds}: {compared.waiting} waiting at the start, and {compared.came.with_commas()} came."
}

pub fn for_subject(subject: Subject) -> Text {
  match subject {
    :as_it_happened => "As it happened"
    :present => "Present links"
    :kept(plan) => plan.name
    :untrained => "No links"
    :fully_trained => "All 56 links"
  }
}

// The five figures, in the table's order.
pub fn for_figures(figures: Figures) -> [Text; 5] {
  [
    figures.served.with_commas(),
    figures.turned_away.with_commas(),
    figures.waiting.with_commas(),
    figures.average_tenths().map(tenths => "{(tenths / 10).with_commas()}.{tenths % 10}") else "–",
    figures.longest_wait.map(wait => wait.with_commas()) else "–",
  ]
}
