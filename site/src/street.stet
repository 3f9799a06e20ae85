// The demand outside the hall. Every door gets a steady trickle, and the surges that wander round
// the street add to it or take from it.
import math { pi }
import random { Rng }
import shading { modulo }
import ./layout { angle_of, sector, turn_between }
import ./rules/office { Kind, kind_count }

// Callers at each door in a round, when no surge is near. A desk can serve five.
pub const usual_rate: F32 = 3.9

// Rush hour ends each day, and at its height brings more callers than all the clerks can serve.
const day_rounds: F32 = 100
const rush_rounds: F32 = 28
const rush_rate: F32 = 1.15

// How many rounds a surge stays where it's been put.
const rest_rounds: F32 = 25

// A surge brings `strength` more callers in a round, which is negative for a lull. It drifts by
// `pace` departments in a round, once `rest` has run out.
pub data Surge { angle: F32, strength: F32, pace: F32, rest: F32 = 0 }

// `sent` counts the callers who have come to each door.
pub type Street {
  pub readonly surges: List<Surge>,
  pub trickle: F32 = usual_rate,
  pub readonly sent: [Int; kind_count] = [0; kind_count],
  owed: [F32; kind_count] = [0; kind_count],
  time_of_day: F32 = 0,
  dice: Rng,
}
  claim every method except [step] { @sent == old @sent }

pub fn Street.new(seed: Int) -> Street {
  surges: List<Surge> = [
    Surge { angle: angle_of(0), strength: 4.4, pace: 0.045, rest: 24 },
    Surge { angle: angle_of(5), strength: 4.4, pace: -0.028, rest: 30 },
    Surge { angle: angle_of(3), strength: -3.4, pace: 0.02, rest: 30 },
  ]

  Street { surges, dice: random.new(seed) }
}

// A surge is shared between the two doors that it's between, so its total never changes.
pub fn Surge.share(self, kind: Kind) -> F32 {
  gap = min(turn_between(@angle, angle_of(kind)).abs() / sector, 1)
  (gap * F32(pi) / 2).cos().powi(2)
}

// This swells from 0.0 to 1.0 and back again during rush hour.
pub fn Street.rush(self) -> F32 {
  (max(@time_of_day - (day_rounds - rush_rounds), 0) / rush_rounds * F32(pi)).sin().powi(2)
}

// How many callers come to this door in a round, on average.
pub fn Street.rate(self, kind: Kind) -> F32 {
  var rate = @trickle + @rush() * rush_rate
  for surge in @surges { rate += surge.strength * surge.share(kind) }
  max(rate, 0)
}

pub fn Street.move_surge(edit self, index: Int, angle: F32) {
  @surges[index].angle = angle
  @surges[index].rest = rest_rounds
}

// Lets part of a round go by, and returns the kind of each caller who came.
pub fn Street.step(edit self, rounds: F32) -> List<Kind> {
  claim every kind in 0..kind_count {
    @sent[kind] == (old @sent)[kind] + result.count(arrival => arrival == kind)
  }

  @time_of_day = modulo(@time_of_day + rounds, day_rounds)
  for edit surge in @surges {
    surge.rest = max(surge.rest - rounds, 0)
    if surge.rest == 0 {
      surge.angle = turn_between(0, surge.angle + surge.pace * sector * rounds)
    }
  }

  var arrivals = List<Kind>()
  for kind in 0..kind_count {
    @owed[kind] += @rate(kind) * rounds
    while @owed[kind] >= 1 {
      // The gaps between callers vary, and come to one on average.
      @owed[kind] -= F32(0.5 + @dice.float())
      arrivals.push(kind)
    }
  }

  for kind in arrivals { @sent[kind] += 1 }
  arrivals
}
