// The table that Compare makes. It holds only what it shows, so it stays as it is while the hall
// carries on.
import ./patterns
import ./plans { Plan }
import ./rules/figures { Figures }
import ./rules/office { Office, kind_count }
import ./rules/stretch { Stretch }

pub type Subject = as_it_happened | present | kept(Plan) | untrained | fully_trained

pub data Row { subject: Subject, queues: [Figures; kind_count], total: Figures }

// `waiting` is how many were waiting at the start.
pub type Comparison {
  pub readonly first_round: Int,
  pub readonly last_round: Int,
  pub readonly waiting: Int,
  pub readonly came: Int,
  pub readonly rows: List<Row>,
}

pub fn Comparison.new(real: Stretch, present: Office, kept: [Plan]) -> Comparison {
  subjects: List<Subject> = [Subject.as_it_happened, :present]
    + kept.map(plan => Subject.kept(plan))
    + [Subject.untrained, :fully_trained]
  Comparison {
    first_round: real.start.rounds + 1,
    last_round: real.end().rounds,
    waiting: real.start.ledger().waiting,
    came: real.end().ledger().arrived - real.start.ledger().arrived,
    rows: subjects.map(subject => row_for(subject, real, present)),
  }
}

fn row_for(subject: Subject, real: Stretch, present: Office) -> Row {
  queues = match office_for(subject, present) {
    some(office) => figures.for_each_queue(real.replay(office))
    none => figures.for_each_queue(real)
  }

  Row { subject, queues, total: figures.total(queues) }
}

// What really happened isn't replayed, so it has none.
fn office_for(subject: Subject, present: Office) -> Office? {
  var office = copy present
  match subject {
    :as_it_happened => return none
    :present => {}
    :kept(plan) => patterns.relink(edit office, plan.links)
    :untrained => patterns.relink(edit office, [])
    :fully_trained => office = patterns.fully_trained()
  }

  office
}

fn Row.can_be_marked(self) -> Bool { @subject is :present | :kept(_) }

pub fn Comparison.is_best(self, row: Row) -> Bool {
  row.can_be_marked()
    and not @rows.any(other => other.can_be_marked() and other.total.beats(row.total))
}
