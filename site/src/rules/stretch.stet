// A hall's latest rounds, kept so that they can be played again with other links.
import ./hall { Call, Hall }
import ./line { Line }
import ./office { Kind, Office, kind_count }

part lemmas/stretch

pub const most_rounds = 100

// One round's calls, and the hall as it left it. That has the round's links, lunches and favored
// queue, and has counted everyone who came before it.
pub data Played { hall: Hall, calls: List<Call> }

// `start` is the hall as the round before these left it.
pub type Stretch { pub readonly start: Hall, pub readonly rounds: List<Played> = [] }
  claim @rounds.size <= 100
  claim every at, played in @rounds { played.hall.rounds == @start.rounds + at + 1 }
  // Between two rounds callers come in, and nothing else happens to the queues.
  claim every at, played in @rounds {
    is_next_round(played, if at == 0 { @start } else { @rounds[at - 1].hall })
  }

// The hall's own rules, in `Hall.run_round`, made this round from those queues.
pub spec fn is_next_round(played: Played, before: Hall) -> Bool {
  any called: Hall {
    has_only_had_callers(called, before) and play(called) returns _ and play(called) == played
  }
}

// Those who came since have joined the back of their queues, as far as there was room.
pub spec fn has_only_had_callers(now: Hall, before: Hall) -> Bool {
  now.rounds == before.rounds and every kind in 0..kind_count {
    has_only_grown(now.lines[kind], before.lines[kind], now.rounds)
  }
}

spec fn has_only_grown(now: Line, before: Line, round: Int) -> Bool {
  now.arrived >= before.arrived
    and now.served == before.served
    and now.waiting.size == min(before.waiting.size + now.arrived - before.arrived, 50)
    and every place, caller in now.waiting {
      caller.since == if place < before.waiting.size { before.waiting[place].since } else { round }
    }
}

// It has had the real hall's rounds, callers, lunches and favored queue, and has this office's
// links.
spec fn is_like(hall: Hall, real: Hall, office: Office) -> Bool {
  hall.rounds == real.rounds
    and hall.favored == real.favored
    and hall.office.links == office.links
    and hall.office.budget == office.budget
    and every kind in 0..kind_count {
      hall.lines[kind].arrived == real.lines[kind].arrived
        and hall.office.is_open[kind] == real.office.is_open[kind]
    }
}

pub spec fn Stretch.is_replay_of(self, real: Stretch, office: Office) -> Bool {
  @start == real.start
    and @rounds.size == real.rounds.size
    and every at, played in @rounds { is_like(played.hall, real.rounds[at].hall, office) }
}

pub fn Stretch.new(take start: Hall) -> Stretch { Stretch { start } }

// The hall as the first `count` of the rounds left it.
pub fn Stretch.after(self, count: Size) -> read Hall {
  if count == 0 { @start } else { @rounds[count - 1].hall }
}

pub fn Stretch.end(self) -> read Hall { @after(@rounds.size) }

pub fn Stretch.record(edit self, take played: Played) {
  proved require is_next_round(played, @end())
  claim if old @rounds.size < 100 {
    @start == old @start and @rounds == old @rounds + [played]
  } else {
    @start == (old @rounds)[0].hall and @rounds == (old @rounds)[1..] + [played]
  }

  @rounds.push(played)
  if @rounds.size > most_rounds { @start = @rounds.remove(0).hall }
}

// The same start, callers, lunches and favored queues, with this office's links throughout.
pub fn Stretch.replay(self, office: Office) -> Stretch {
  claim result.is_replay_of(self, office)

  var replayed = Stretch(@start)
  for at, real in @rounds {
    invariant replayed.start == @start and replayed.rounds.size == at
    invariant every done, played in replayed.rounds {
      is_like(played.hall, @rounds[done].hall, office)
    }

    ready = ready_for(real.hall, replayed.end(), office)
    prove has_only_had_callers(ready, replayed.end())
    replayed.record(play(ready))
  }

  replayed
}

// Gives a hall these links, and all else that the real one had for its next round.
fn ready_for(real: Hall, take hall: Hall, office: Office) -> Hall {
  proved require every kind in 0..kind_count {
    hall.lines[kind].arrived <= real.lines[kind].arrived
  }

  claim has_only_had_callers(result, old hall) and result.favored == real.favored
  claim result.office.links == office.links and result.office.budget == office.budget
  claim every kind in 0..kind_count {
    result.lines[kind].arrived == real.lines[kind].arrived
      and result.office.is_open[kind] == real.office.is_open[kind]
  }

  hall.office = office
  hall.favored = real.favored
  for kind in 0..kind_count {
    hall.office.set_open(kind, real.office.is_open[kind])
    while hall.lines[kind].arrived < real.lines[kind].arrived { _ = hall.arrive(kind) }
  }

  hall
}

pub fn play(take hall: Hall) -> Played {
  claim result.hall.rounds == old hall.rounds + 1 and result.hall.office == old hall.office
  claim result.hall.favored == old hall.favored
  claim every kind in 0..kind_count {
    result.hall.lines[kind].arrived == (old hall.lines)[kind].arrived
      and result.hall.lines[kind].served
        == (old hall.lines)[kind].served + result.calls.count(call => call.kind == kind)
  }

  round = hall.run_round()
  Played { hall, calls: round.calls }
}
