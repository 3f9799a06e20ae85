import ./patterns { Pattern }
import ./rules/helpers { link }

fn with_morning() -> Plans {
  var plans = Plans()
  plans.keep("  Morning ", [link(0, 1), link(1, 2)])
  plans
}

fn names(plans: Plans) -> List<Text> { plans.kept.map(plan => "{plan.name}") }

test "a name has 1 to 20 characters, after trimming spaces" {
  expect names(with_morning()) == ["Morning"]
  for letter in ["x", "é", "e\u{301}", "🇳🇴"] {
    var plans = Plans()
    expect plans.keep(letter.repeat(21), []) fails Refusal.bad_name
    plans.keep(" {letter.repeat(20)}\u{a0}", [])
    plans.keep(letter, [link(0, 1)])
    expect names(plans) == [letter.repeat(20), letter]
  }

  var plans = Plans()
  for blank in ["", "   ", "\u{3000}"] { expect plans.keep(blank, []) fails Refusal.bad_name }
}

test "a name that's in use is refused, in any case" {
  var plans = with_morning()
  expect plans.keep(" morning ", []) fails Refusal.name_in_use("Morning")
  plans.keep("Été", [])
  expect plans.keep("éTÉ", [link(3, 4)]) fails Refusal.name_in_use("Été")
  expect names(plans) == ["Morning", "Été"]
}

test "Keep sees no invisible characters in a name, and a run of spaces as one" {
  var plans = Plans()
  for blank in ["\u{200b}", "\u{ad}", "\u{200b} \u{2060}"] {
    expect plans.keep(blank, []) fails Refusal.bad_name
  }

  plans.keep("a b", [])
  expect plans.keep("A  B", [link(0, 1)]) fails Refusal.name_in_use("a b")
  plans.keep("ab", [link(0, 1)])
  expect plans.keep("a\u{200b}b", [link(0, 2)]) fails Refusal.name_in_use("ab")
  plans.keep("👩\u{200d}💼", [link(0, 2)])
  expect names(plans) == ["a b", "ab", "👩\u{200d}💼"]
}

// Something that's typed, and what a reader makes of it.
table Piece   | typed: Str  | seen: Str {
  small_a     | "a"         | "a"
  capital_a   | "A"         | "a"
  accented    | "é"         | "é"
  space       | " "         | " "
  no_break    | "\u{a0}"    | " "
  tab         | "\t"        | " "
  zero_width  | "\u{200b}"  | ""
  soft_hyphen | "\u{ad}"    | ""
  order_mark  | "\u{feff}"  | ""
  filler      | "\u{3164}"  | ""
  selector    | "\u{fe0f}"  | ""
  tag         | "\u{e0041}" | ""
  control     | "\u{7f}"    | ""
}

type Pieces = List<Piece> where it.size <= 6

test "Keep takes a name just if a reader sees something new in it, and what it keeps reads back" (
  tries: [Pieces; 4],
) {
  var plans = Plans(), in_sight = List<Text>()
  for at, pieces in tries {
    typed = pieces.map(piece => piece.typed).join("")
    seen = pieces.map(piece => piece.seen).join("").words().list().join(" ")
    links: Links = [link(0, at + 1)]
    if seen.is_empty() {
      expect plans.keep(typed, links) fails Refusal.bad_name
    } else if in_sight.has(seen) {
      expect plans.keep(typed, links) fails Refusal.name_in_use(_)
    } else {
      plans.keep(typed, links)
      in_sight.push(seen)
    }
  }

  expect json.try_decode<Plans>(json.encode(plans)) == plans
}

test "links that are kept are refused in any order, but fewer, more or reversed ones aren't" {
  var plans = with_morning()
  expect plans.keep("Again", [link(1, 2), link(0, 1)]) fails Refusal.links_kept("Morning")
  plans.keep("Fewer", [link(0, 1)])
  plans.keep("More", [link(0, 1), link(1, 2), link(2, 3)])
  plans.keep("Reversed", [link(1, 0), link(2, 1)])
  expect plans.kept.size == 4
}

test "a fifth plan is refused until one is forgotten" {
  var plans = with_morning()
  for pattern in Pattern.all { plans.keep(pattern.title, pattern.links()) }
  expect plans.keep("Fifth", [link(7, 6)]) fails Refusal.no_room
  plans.forget("None")
  plans.keep("Fifth", [link(7, 6)])
  expect names(plans) == ["Morning", "Pairs", "One chain", "Fifth"]
}

// A plan, and then all of them, as the page saves them.
pub fn saved_plan(name: Str, links: [(Int, Int)]) -> Text {
  written = links.map(((kind, desk)) => "\{\"kind\":{kind},\"desk\":{desk}}")
  "\{\"name\":\"{name}\",\"links\":[{written.join(",")}]}"
}

pub fn saved_plans(plans: [Text]) -> Text { "\{\"kept\":[{plans.join(",")}]}" }

fn read_saved(plans: [Text]) -> Plans? { json.try_decode<Plans>(saved_plans(plans)) }

test "saved plans are read back, unless any of them breaks a rule or the budget" {
  morning = saved_plan("Morning", [(0, 1), (1, 2)])
  expect read_saved([morning]) == with_morning()
  expect json.try_decode<Plans>(json.encode(with_morning())) == with_morning()

  many = List.filled_by(11, at => (at % 8, (at + 1 + at / 8) % 8))
  expect read_saved([morning, saved_plan("Ten", many[..10])]) is not none
  for broken in [
    saved_plan("Eleven", many),
    saved_plan("Twice", [(3, 4), (3, 4)]),
    saved_plan("Own desk", [(3, 3)]),
    saved_plan("No such desk", [(3, 8)]),
    saved_plan("No such queue", [(-1, 3)]),
    saved_plan("", []),
    saved_plan(" Padded", []),
    saved_plan("x".repeat(21), []),
    saved_plan("MORNING", []),
    saved_plan("Again", [(1, 2), (0, 1)]),
    `{"name":"No links field"}`,
  ] {
    expect read_saved([morning, broken]) is none
  }

  five = List.filled_by(5, at => saved_plan("Plan {at}", many[..at]))
  expect read_saved(five[..4]) is not none and read_saved(five) is none
  for text in ["", "null", "[]", `{}`, `{"kept":null}`, `{"kept":[`] {
    expect json.try_decode<Plans>(text) is none
  }
}
