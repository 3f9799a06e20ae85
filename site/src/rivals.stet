// Two unseen halls get the same callers and take the same lunches as the real one. One has no
// second skills and the other has them all, so they show how much the real one's links achieve.
import ./patterns
import ./rules/hall { Hall }
import ./rules/office { Kind, Office, kind_count }

pub const remembered_rounds = 80

// How many callers each hall left waiting at the end of a round.
pub data Backlog { untrained: Int, real: Int, fully_trained: Int }

pub type Rivals {
  pub readonly untrained: Hall,
  pub readonly fully_trained: Hall,
  pub readonly history: List<Backlog> = [],
}

pub fn Rivals.new() -> Rivals {
  Rivals { untrained: Hall(Office(budget: 0)), fully_trained: Hall(patterns.fully_trained()) }
}

pub fn Rivals.arrive(edit self, kind: Kind) {
  _ = @untrained.arrive(kind)
  _ = @fully_trained.arrive(kind)
}

// Call this just after the real hall's round.
pub fn Rivals.run_round(edit self, real: Hall) {
  @history.push(Backlog {
    untrained: left_after_round(edit @untrained, real),
    real: real.ledger().waiting,
    fully_trained: left_after_round(edit @fully_trained, real),
  })

  if @history.size > remembered_rounds { _ = @history.remove(0) }
}

fn left_after_round(edit rival: Hall, real: Hall) -> Int {
  for desk in 0..kind_count { rival.office.set_open(desk, real.office.is_open[desk]) }
  _ = rival.run_round()
  rival.ledger().waiting
}
