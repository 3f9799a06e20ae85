// A spark shows one clerk's spare time running along a chain. It starts at the idle desk, and goes
// against the callers' flow from desk to gate to desk, until it reaches the queue that needed it.
import shading { Vec2 }
import ./layout { Layout, angle_of_clerk, counter_ring }
import ./paths { Sweep }
import ./rules/chains { Chain }
import ./rules/office { Link, desk_of }

// How many legs of its route a spark covers in a round.
const pace: F32 = 4.2

// How long a spark's arrival is shown for, in legs.
pub const afterglow: F32 = 2

// Each leg is a link, and is run outward and inward in turn. `progress` counts legs, and starts
// below zero for a spark that waits its turn.
pub data Spark { source: office.Clerk, legs: List<Link>, progress: F32 }

pub fn route(chain: Chain) -> List<Link> {
  var legs = List<Link>()
  for at, shift in reverse chain {
    legs.push(Link { kind: shift.kind, desk: desk_of(shift.clerk) })
    if at > 0 {
      legs.push(Link { kind: shift.kind, desk: desk_of(chain[at - 1].clerk) })
    }
  }

  legs
}

// A round's sparks set out one after another, through the whole round.
pub fn launch(edit flying: List<Spark>, found: [Chain]) {
  for at, chain in found {
    last = chain.last() else continue
    flying.push(Spark {
      source: last.clerk,
      legs: route(chain),
      progress: -pace * F32(at) / F32(found.size),
    })
  }
}

pub fn step(edit flying: List<Spark>, rounds: F32) {
  for edit spark in flying { spark.progress += rounds * pace }
  flying.retain(spark => spark.since_arrival() < afterglow)
}

// The first half leg is the hop from the clerk's lamp to the end of the link.
const hop: F32 = 0.5

pub fn Spark.since_arrival(self) -> F32 { @progress - hop - F32(@legs.size) }

// Where the spark was this many legs ago, or none if it wasn't in flight.
pub fn Spark.at(self, ago: F32, layout: Layout) -> Vec2? {
  if @progress < ago or @since_arrival() >= ago { return none }
  run = @progress - ago - hop
  leg = run.floor().to_int_clamped(0, @legs.size - 1)
  sweep = Sweep.of(@legs[leg])
  if run < 0 {
    return sweep.at(1, layout).mix(layout.at(angle_of_clerk(@source), counter_ring), -run / hop)
  }

  along = run - F32(leg)
  sweep.at(if leg % 2 == 0 { 1 - along } else { along }, layout)
}
