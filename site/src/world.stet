// The hall in motion: callers come off the street, and a round is called every so often.
import ./activity { Activity }
import ./crowd { Crowd }
import ./halos { Halos }
import ./layout { Layout }
import ./patterns { Pattern }
import ./plans { Plan }
import ./rivals { Rivals }
import ./rules/hall { Hall, Round }
import ./rules/office { Desk, Kind, Link, Office, kind_count }
import ./rules/stretch { Played, Stretch }
import ./sparks { Spark }
import ./street { Street }

pub const round_seconds: F32 = 1.7
pub const link_budget = 10

// A longer step would show as a jerk in someone's walk.
const longest_step: F32 = 0.03

// The first screen has one chain that works, and a queue that's crying out for another.
const opening_links = [
  Link { kind: 0, desk: 1 },
  Link { kind: 1, desk: 2 },
  Link { kind: 2, desk: 3 },
  Link { kind: 5, desk: 6 },
]

pub type Order =
  | train(Link)
  | cut(Link)
  | toggle_lunch(Desk)
  | adopt(Pattern)
  | use(Plan)
  | favor(Kind?)

// Time is measured in rounds, and `phase` is how much of this one has gone.
pub type World {
  pub readonly hall: Hall,
  pub readonly street: Street,
  pub readonly layout: Layout = Layout(1120, 900),
  pub readonly rivals: Rivals = Rivals(),
  pub readonly stretch: Stretch = Stretch(Hall(Office(link_budget))),
  pub readonly crowd: Crowd = Crowd(),
  pub readonly activity: Activity = Activity(),
  pub readonly halos: Halos = Halos(),
  pub readonly sparks: List<Spark> = [],
  pub readonly round: Round = Round {},
  pub readonly phase: F32 = 0,
}
  // Whatever is done to it, the hall has a budget of ten links and keeps within it.
  claim @hall.office.budget == 10 and @hall.office.links.size <= 10
  // Its links could always be kept as a plan.
  claim plans.could_be_drawn(@hall.office.links)
  // Each caller from the street has come to the hall and to both its rivals, exactly once.
  claim every kind in 0..kind_count {
    @hall.lines[kind].arrived == @street.sent[kind] and @rivals.have_had(@street.sent[kind], kind)
  }
  claim @rivals.untrained.rounds == @hall.rounds and @rivals.fully_trained.rounds == @hall.rounds
  // The halos are those of the latest round, whose links and lunches may have changed since.
  claim halos.has_a_halo_each(@round.shortages, @halos.goals, @halos.office)
  claim @hall.rounds == 0 or @halos.office == @stretch.end().office
  // Nobody who waited through the latest round is outside a halo.
  claim every kind in 0..kind_count {
    @halos.goals[kind].queue is not none
      or every caller in @hall.lines[kind].waiting { caller.since == @hall.rounds }
  }
  // The stretch has every round up to the latest, and since then callers have only come in.
  claim stretch.has_only_had_callers(@hall, @stretch.end())
  claim @stretch.rounds.size == min(@hall.rounds, 100)
  // Only an order changes a link, a lunch or which queue is favored.
  claim every method except [obey] {
    identical(@hall.office, old @hall.office) and @hall.favored == old @hall.favored
  }

// The doors have been open a little while, so that there's something to see at once.
pub fn World.new(seed: Int) -> World {
  claim result.hall.favored is none

  var office = Office(link_budget)
  patterns.relink(edit office, opening_links)
  var world = World { hall: Hall(office), street: Street(seed) }
  world.advance(10.5)
  world
}

// The links and lunches are as they were, apart from what the order names.
spec fn is_obeyed(order: Order, before: Office, after: Office) -> Bool {
  links = match order {
    :train(link) => before.links + [link]
    :cut(link) => before.links.filter(other => other != link)
    :toggle_lunch(_) | :favor(_) => before.links
    :adopt(pattern) => pattern.links()
    :use(plan) => plan.links
  }

  after.links == links and every desk in 0..kind_count {
    (after.is_open[desk] != before.is_open[desk]) == (order == :toggle_lunch(desk))
  }
}

pub fn World.obey(edit self, order: Order) {
  spec before = old @hall.office
  claim identical(self, World { ..old self, hall: @hall })
  claim @hall.lines == old @hall.lines and @hall.rounds == old @hall.rounds
  claim if succeeds { is_obeyed(order, before, @hall.office) } else { identical(self, old self) }
  claim @hall.favored == if order is :favor(kind) { kind } else { old @hall.favored }

  // Only a link is refused, and only if the desk has that skill or ten links are drawn.
  claim fails == (order is :train(link) and (before.has_skill(link) or before.links.size == 10))

  edit office = @hall.office
  match order {
    :train(link) => office.train(link)
    :cut(link) => office.cut(link)
    :toggle_lunch(desk) => office.set_open(desk, not office.is_open[desk])
    :adopt(pattern) => patterns.relink(edit office, pattern.links())
    :use(plan) => patterns.relink(edit office, plan.links)
    :favor(kind) => @hall.favored = kind
  }
}

pub fn World.set_trickle(edit self, rate: F32) { @street.trickle = rate }

pub fn World.move_surge(edit self, index: Int, angle: F32) { @street.move_surge(index, angle) }

pub fn World.resize(edit self, layout: Layout) {
  if layout.scale != @layout.scale { @crowd.rescale(layout.scale / @layout.scale) }
  @layout = layout
}

// What's shown catches up with the hall even while it's paused: links appear, clerks leave when
// they're told to, and the halos become the latest round's.
pub fn World.linger(edit self, rounds: F32) {
  claim identical(self, World { ..old self, activity: @activity, halos: @halos })

  @activity.step(rounds, @hall.office, @crowd)
  @halos.step(rounds)
}

pub fn World.advance(edit self, rounds: F32) {
  steps = (rounds / longest_step).ceil().to_int_clamped(0, 1_000_000)
  for _ in 0..steps { @step(rounds / F32(steps)) }
}

fn World.step(edit self, rounds: F32) {
  @welcome_callers(rounds)
  @crowd.step(rounds, @layout)
  @linger(rounds)
  sparks.step(edit @sparks, rounds)
  @phase += rounds
  if @phase >= 1 {
    @phase -= 1
    @call_round()
  }
}

fn World.welcome_callers(edit self, rounds: F32) {
  arrivals = @street.step(rounds)
  for at, kind in arrivals {
    invariant every other in 0..kind_count {
      @hall.lines[other].arrived + arrivals[at..].count(arrival => arrival == other)
          == @street.sent[other]
        and @rivals.have_had(@hall.lines[other].arrived, other)
    }

    @rivals.arrive(kind)
    match @hall.arrive(kind) {
      some(caller) => @crowd.admit(kind, caller.ticket, @layout)
      none => @crowd.turn_away(kind, @hall.lines[kind].turned_away, @layout)
    }
  }
}

fn World.call_round(edit self) {
  claim halos.has_a_halo_each(@round.shortages, @halos.goals, @hall.office)

  // The stretch ends with this round, just as it really went.
  claim @stretch.rounds.last() == Played { hall: @hall, calls: @round.calls }

  // Nobody is left waiting outside a halo.
  claim every kind in 0..kind_count {
    @hall.lines[kind].waiting.is_empty() or @halos.goals[kind].queue is not none
  }

  @round = @hall.run_round()
  @stretch.record(Played { hall: @hall, calls: @round.calls })
  @rivals.run_round(@hall)
  for call in @round.calls { @crowd.summon(call) }
  sparks.launch(edit @sparks, @round.chains)
  @halos.enclose(@round.shortages, @hall)
}

// A clock for things that only flicker or sway. It starts again now and then, to stay precise.
pub fn World.clock(self) -> F32 { F32(@hall.rounds % 4096) + @phase }
