// How busy each link and clerk looks. These ease toward the truth, so that nothing blinks.
import ./crowd { Crowd, Visitor, desk_time, walk_time }
import ./rules/office { Clerk, Kind, Link, Office, clerk_count, desk_of }
import ./strands { Strand }

// A lane follows the hall's links as they are now. `traffic` is how many callers take it in a
// round.
pub data Lane { strand: Strand, traffic: F32 = 0, is_cut: Bool = false }

// `serving` is the kind that the clerk has now, or had last.
pub data Post { serving: Kind, presence: F32 = 1, busyness: F32 = 0 }

pub type Activity { pub readonly lanes: List<Lane>, pub readonly posts: List<Post> }

pub fn Activity.new() -> Activity {
  Activity {
    lanes: strands.undrawn.map(strand => Lane { strand }),
    posts: List.filled_by(clerk_count, clerk => Post { serving: desk_of(clerk) }),
  }
}

// Moves a value part of the way to its goal. `rate` is about how many times a round it gets there.
fn ease(edit value: F32, goal: F32, rate: F32, rounds: F32) {
  value += (goal - value) * min(rate * rounds, 1)
}

// Callers who were sent before a link was cut or a desk was closed are still served, so the link
// and the clerk stay until they're done.
pub fn Activity.step(edit self, rounds: F32, office: Office, crowd: Crowd) {
  expected = crowd.expected()
  @step_lanes(rounds, office, crowd, expected)
  @step_posts(rounds, office, crowd, expected)
}

fn lane_for(kind: Kind, clerk: Clerk) -> Int {
  strands.index_of(Link { kind, desk: desk_of(clerk) })
}

fn Activity.step_lanes(
  edit self,
  rounds: F32,
  office: Office,
  crowd: Crowd,
  expected: [(Kind, Clerk)],
) {
  var walking = [0; strands.count], is_needed = [false; strands.count]
  for (kind, clerk) in expected { is_needed[lane_for(kind, clerk)] = true }
  for visitor in crowd.visitors {
    if visitor.time < walk_time { walking[lane_for(visitor.figure.kind, visitor.clerk)] += 1 }
  }

  for at, edit lane in @lanes {
    lane.is_cut = not office.has_skill(lane.strand.link)
    lane.strand.step(rounds, is_wanted: not lane.is_cut or is_needed[at])
    ease(edit lane.traffic, F32(walking[at]) / walk_time, 2.5, rounds)
  }
}

fn Activity.step_posts(
  edit self,
  rounds: F32,
  office: Office,
  crowd: Crowd,
  expected: [(Kind, Clerk)],
) {
  var is_needed = [false; clerk_count], at_desk: [Kind?; clerk_count] = [none; clerk_count]
  for (_, clerk) in expected { is_needed[clerk] = true }
  for visitor in crowd.visitors {
    if holds_attention(visitor) { at_desk[visitor.clerk] = visitor.figure.kind }
  }

  for clerk, edit post in @posts {
    is_present = office.is_open[desk_of(clerk)] or is_needed[clerk]
    post.serving = at_desk[clerk] else post.serving
    ease(edit post.busyness, F32(Int(at_desk[clerk] is not none)), 9, rounds)
    ease(edit post.presence, F32(Int(is_present)), 5, rounds)
  }
}

// A clerk looks up as a visitor comes near, so one who has a visitor in every round is never idle.
fn holds_attention(visitor: Visitor) -> Bool {
  desk_time - 1.05 < visitor.time - walk_time < desk_time
}
