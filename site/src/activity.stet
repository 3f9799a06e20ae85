// How busy each link and clerk looks. These ease toward the truth, so that nothing blinks.
import ./crowd { Crowd, Visitor, desk_time, walk_time }
import ./rules/office { Kind, Link, Office, clerk_count, desk_of, kind_count }

// `drawn` runs from 0.0 to 1.0 as the link reaches its desk, and `traffic` is how many callers
// take it in a round.
pub data Lane { link: Link, drawn: F32 = 0, traffic: F32 = 0 }

// `serving` is the kind that the clerk has now, or had last.
pub data Post { serving: Kind, presence: F32 = 1, busyness: F32 = 0 }

pub type Activity { pub readonly lanes: List<Lane>, pub readonly posts: List<Post> }

pub fn Activity.new() -> Activity {
  Activity {
    lanes: List.filled_by(kind_count * kind_count, at => Lane {
      link: Link { kind: at / kind_count, desk: at % kind_count },
    }),
    posts: List.filled_by(clerk_count, clerk => Post { serving: desk_of(clerk) }),
  }
}

// Moves a value part of the way to its goal. `rate` is about how many times a round it gets there.
pub fn ease(edit value: F32, goal: F32, rate: F32, rounds: F32) {
  value += (goal - value) * min(rate * rounds, 1)
}

// Callers who were sent before a link was cut or a desk was closed are still served, so the link
// and the clerk stay until they're done.
pub fn Activity.step(edit self, rounds: F32, office: Office, crowd: Crowd) {
  var walking = [0; kind_count * kind_count], is_expected = [false; clerk_count]
  var at_desk: [Kind?; clerk_count] = [none; clerk_count]
  for visitor in crowd.visitors {
    if visitor.time < walk_time {
      walking[visitor.figure.kind * kind_count + desk_of(visitor.clerk)] += 1
    }

    if visitor.time < walk_time + desk_time { is_expected[visitor.clerk] = true }
    if holds_attention(visitor) { at_desk[visitor.clerk] = visitor.figure.kind }
  }

  for at, edit lane in @lanes {
    is_shown = office.has_skill(lane.link) or walking[at] > 0
    lane.drawn = (lane.drawn + rounds * if is_shown { 3.5 } else { -3.5 }).clamp(0, 1)
    ease(edit lane.traffic, F32(walking[at]) / walk_time, 2.5, rounds)
  }

  for clerk, edit post in @posts {
    post.serving = at_desk[clerk] else post.serving
    ease(edit post.busyness, F32(Int(at_desk[clerk] is not none)), 9, rounds)
    ease(
      edit post.presence,
      F32(Int(office.is_open[desk_of(clerk)] or is_expected[clerk])),
      5,
      rounds,
    )
  }
}

// A clerk looks up as a visitor comes near, so one who has a visitor in every round is never idle.
fn holds_attention(visitor: Visitor) -> Bool {
  desk_time - 1.05 < visitor.time - walk_time < desk_time
}
