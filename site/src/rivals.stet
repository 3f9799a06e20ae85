// Two unseen halls have the same callers, lunches and favored queue as the real one. One has no
// second skills and the other has them all, so they show how much the real one's links achieve.
import ./patterns
import ./rules/hall { Hall }
import ./rules/office { Kind, Link, Office, kind_count }

pub const remembered_rounds = 80

// How many callers each hall left waiting at the end of a round.
pub data Backlog { untrained: Int, real: Int, fully_trained: Int }

pub type Rivals {
  pub readonly untrained: Hall,
  pub readonly fully_trained: Hall,
  pub readonly history: List<Backlog> = [],
}
  claim @untrained.office.links.is_empty()
  claim every link: Link { @fully_trained.office.has_skill(link) }

pub fn Rivals.new() -> Rivals {
  Rivals { untrained: Hall(Office(budget: 0)), fully_trained: Hall(patterns.fully_trained()) }
}

// This many callers of one kind have come to each of them.
pub spec fn Rivals.have_had(self, count: Int, kind: Kind) -> Bool {
  @untrained.lines[kind].arrived == count and @fully_trained.lines[kind].arrived == count
}

pub fn Rivals.arrive(edit self, kind: Kind) {
  _ = @untrained.arrive(kind)
  _ = @fully_trained.arrive(kind)
}

pub fn Rivals.run_round(edit self, real: Hall) {
  // The real hall has had its round already, so its queues are those that the round left.
  proved require real.rounds == @untrained.rounds + 1
  claim has_kept_pace(@untrained, old @untrained, real)
  claim has_kept_pace(@fully_trained, old @fully_trained, real)
  claim @history.last() is some(latest)
    and latest.untrained == waiting_in(@untrained)
    and latest.real == waiting_in(real)
    and latest.fully_trained == waiting_in(@fully_trained)

  @history.push(Backlog {
    untrained: left_after_round(edit @untrained, real),
    real: real.ledger().waiting,
    fully_trained: left_after_round(edit @fully_trained, real),
  })

  if @history.size > remembered_rounds { _ = @history.remove(0) }
}

// The rival has had one more round, with its own links and callers and the real hall's lunches and
// favored queue.
spec fn has_kept_pace(rival: Hall, before: Hall, real: Hall) -> Bool {
  rival.rounds == before.rounds + 1
    and rival.favored == real.favored
    and rival.office.links == before.office.links
    and every kind in 0..kind_count {
      rival.office.is_open[kind] == real.office.is_open[kind]
        and rival.lines[kind].arrived == before.lines[kind].arrived
    }
}

spec fn waiting_in(hall: Hall) -> Int { hall.lines.sum(line => line.waiting.size) }

fn left_after_round(edit rival: Hall, real: Hall) -> Int {
  claim has_kept_pace(rival, old rival, real) and result == waiting_in(rival)

  // Its desks close and its queue is chosen before the round is called, and not after.
  claim before Hall.run_round(called) {
    called.office.is_open == real.office.is_open and called.favored == real.favored
  }

  for desk in 0..kind_count { rival.office.set_open(desk, real.office.is_open[desk]) }
  rival.favored = real.favored
  _ = rival.run_round()
  rival.ledger().waiting
}
