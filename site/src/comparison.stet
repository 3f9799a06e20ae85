// The table that Compare makes. It holds only what it shows, so it stays as it is while the hall
// carries on.
import ./patterns
import ./plans { Plan }
import ./rules/figures { Figures }
import ./rules/office { Link, Office, kind_count }
import ./rules/stretch { Stretch }

pub type Subject = as_it_happened | present | kept(Plan) | untrained | fully_trained

pub data Row { subject: Subject, queues: [Figures; kind_count], total: Figures }

// `waiting` is how many were waiting at the start.
pub type Comparison {
  pub readonly first_round: Int,
  pub readonly last_round: Int,
  pub readonly waiting: Int,
  pub readonly came: Int,
  pub readonly rows: List<Row>,
}

pub fn Comparison.new(real: Stretch, present: Office, kept: [Plan]) -> Comparison {
  // In every row and queue, each caller who was waiting or who really came is counted once.
  claim every row in result.rows {
    result.waiting + result.came == row.total.served + row.total.turned_away + row.total.waiting
      and every kind in 0..kind_count { row.queues[kind].accounts_for(real, kind) }
  }

  claim result.last_round - result.first_round + 1 == real.rounds.size

  subjects: List<Subject> = [Subject.as_it_happened, :present]
    + kept.map(plan => Subject.kept(plan))
    + [Subject.untrained, :fully_trained]
  Comparison {
    first_round: real.start.rounds + 1,
    last_round: real.end().rounds,
    waiting: real.start.ledger().waiting,
    came: real.end().ledger().arrived - real.start.ledger().arrived,
    rows: subjects.map(subject => row_for(subject, real, present)),
  }
}

fn row_for(subject: Subject, real: Stretch, present: Office) -> Row {
  claim result.subject == subject
  claim every kind in 0..kind_count { result.queues[kind].accounts_for(real, kind) }
  claim result.total.accounts_for_all(real)

  queues = match office_for(subject, present) {
    some(office) => figures.for_each_queue(real.replay(office))
    none => figures.for_each_queue(real)
  }

  Row { subject, queues, total: figures.total(queues) }
}

// What really happened isn't replayed, so it has none.
fn office_for(subject: Subject, present: Office) -> Office? {
  claim match subject {
    :as_it_happened => result is none
    :present => result == present
    :kept(plan) => result is some(office) and office.links == plan.links
    :untrained => result is some(office) and office.links.is_empty()
    :fully_trained => result is some(office) and every link: Link { office.has_skill(link) }
  }

  var office = copy present
  match subject {
    :as_it_happened => return none
    :present => {}
    :kept(plan) => patterns.relink(edit office, plan.links)
    :untrained => patterns.relink(edit office, [])
    :fully_trained => office = patterns.fully_trained()
  }

  office
}

fn Row.can_be_marked(self) -> Bool { @subject is :present | :kept(_) }

// `other` has served more, or as many with fewer turned away, or with a lower longest wait too.
spec fn is_outdone(row: Row, other: Row) -> Bool {
  (own, theirs) = (row.total, other.total)
  theirs.served > own.served
    or (theirs.served == own.served
      and (theirs.turned_away < own.turned_away
        or (theirs.turned_away == own.turned_away
          and theirs.longest_wait is some(lower)
          and own.longest_wait is some(higher)
          and lower < higher)))
}

pub fn Comparison.is_best(self, row: Row) -> Bool {
  claim result
    == (row.subject is :present | :kept(_) and every other in @rows {
      if other.subject is :present | :kept(_) { not is_outdone(row, other) }
    })

  row.can_be_marked()
    and not @rows.any(other => other.can_be_marked() and other.total.beats(row.total))
}
