// A hall's latest rounds, kept so that they can be played again with other links.
import ./hall { Call, Hall }
import ./office { Kind, Office, kind_count }

pub const most_rounds = 100

// One round's calls, and the hall as it left it. That has the round's links and lunches, and has
// counted everyone who came before it.
pub data Played { hall: Hall, calls: List<Call> }

// `start` is the hall as the round before these left it.
pub type Stretch { pub readonly start: Hall, pub readonly rounds: List<Played> = [] }

pub fn Stretch.new(take start: Hall) -> Stretch { Stretch { start } }

// The hall as the first `count` of the rounds left it.
pub fn Stretch.after(self, count: Size) -> read Hall {
  if count == 0 { @start } else { @rounds[count - 1].hall }
}

pub fn Stretch.end(self) -> read Hall { @after(@rounds.size) }

pub fn Stretch.record(edit self, take played: Played) {
  @rounds.push(played)
  if @rounds.size > most_rounds { @start = @rounds.remove(0).hall }
}

// The same start, callers and lunches, with this office's links throughout.
pub fn Stretch.replay(self, office: Office) -> Stretch {
  var replayed = Stretch(@start)
  for real in @rounds {
    replayed.record(play(ready_for(real.hall, replayed.end(), office)))
  }

  replayed
}

// Gives a hall these links, and the lunches and callers that the real one had for its next round.
fn ready_for(real: Hall, take hall: Hall, office: Office) -> Hall {
  hall.office = office
  for kind in 0..kind_count {
    hall.office.set_open(kind, real.office.is_open[kind])
    while hall.lines[kind].arrived < real.lines[kind].arrived { _ = hall.arrive(kind) }
  }

  hall
}

pub fn play(take hall: Hall) -> Played {
  round = hall.run_round()
  Played { hall, calls: round.calls }
}
