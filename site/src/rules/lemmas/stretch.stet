// Why a replay is exactly what the real hall would have had: a start, the callers, the lunches, the
// favored queues and the links leave only one way for the rounds to go.
part of stretch

// `other` is the stretch of any hall that had the real one's start, callers, lunches and favored
// queues, and this office's links.
pub proof fn replay_is_exact(real: Stretch, office: Office, other: Stretch) {
  require other.is_replay_of(real, office)
  claim if real.replay(office) returns replayed { replayed == other }

  if real.replay(office) returns replayed {
    agree_up_to(other.rounds.size, replayed, other, real, office)
  }
}

pub proof fn unchanged_links_replay_as_it_happened(real: Stretch, office: Office) {
  require every played in real.rounds {
    played.hall.office.links == office.links and played.hall.office.budget == office.budget
  }

  claim if real.replay(office) returns replayed { replayed == real }

  replay_is_exact(real, office, real)
}

proof fn agree_up_to(count: Size, one: Stretch, other: Stretch, real: Stretch, office: Office) {
  require one.is_replay_of(real, office) and other.is_replay_of(real, office)
  require count <= real.rounds.size
  claim every at in 0..count { one.rounds[at] == other.rounds[at] }

  if count > 0 {
    agree_up_to(count - 1, one, other, real, office)
    next_rounds_agree(one.rounds[count - 1], other.rounds[count - 1], one.after(count - 1))
  }
}

proof fn next_rounds_agree(one: Played, other: Played, before: Hall) {
  require is_next_round(one, before) and is_next_round(other, before)
  require is_like(one.hall, other.hall, other.hall.office)
  claim one == other

  prove every first: Hall {
    every second: Hall {
      if have_had_the_same(first, second, before) { identical(first, second) }
    }
  } by {
    if have_had_the_same(first, second, before) { halls_agree(first, second, before) }
  }
}

spec fn have_had_the_same(one: Hall, other: Hall, before: Hall) -> Bool {
  has_only_had_callers(one, before)
    and has_only_had_callers(other, before)
    and is_like(one, other, other.office)
}

proof fn halls_agree(one: Hall, other: Hall, before: Hall) {
  require have_had_the_same(one, other, before)
  claim identical(one, other)
}
