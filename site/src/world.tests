import ./layout { angle_of, angle_of_clerk, visitor_ring }

test "the figures in each queue are the hall's callers, in order, and they set out in order" {
  var world = World(1), last_out = [-1; 8]
  world.street.move_surge(1, angle_of(0))
  for _ in 0..1500 {
    world.advance(0.03)
    for kind, queue in world.crowd.queues {
      uncalled = queue.filter(queuer => queuer.summons is none).map(queuer => queuer.figure.number)
      expect uncalled == world.hall.lines[kind].waiting.map(caller => caller.ticket)
    }

    for visitor in world.crowd.visitors {
      (kind, ticket) = (visitor.figure.kind, visitor.figure.number)
      if visitor.time > 0.031 or ticket <= last_out[kind] { continue }
      expect last_out[kind] == -1 or ticket == last_out[kind] + 1
      last_out[kind] = ticket
    }
  }

  expect last_out[0] > 300 and world.hall.lines[0].turned_away > 0
}

test "a visitor ends up across the counter from their clerk, who has nobody else there" {
  var world = World(1)
  for _ in 0..100 {
    world.advance(0.1)
    at_desks = world.crowd.visitors.filter(
      visitor => crowd.walk_time <= visitor.time <= crowd.walk_time + crowd.desk_time
    )
    expect at_desks.size > 15
    for visitor in at_desks {
      expect (
        visitor.figure.at - world.layout.at(angle_of_clerk(visitor.clerk), visitor_ring)
      ).length() < 0.01
      expect at_desks.count(other => other.clerk == visitor.clerk) == 1
    }
  }
}

test "visitors keep their places at the desks when a paused hall changes shape" {
  var world = World(1)
  world.resize(Layout(400, 900))
  at_desks = world.crowd.visitors.filter(visitor => visitor.time > crowd.walk_time)
  expect at_desks.size > 15
  for visitor in at_desks {
    expect (world.layout.polar(visitor.figure.at).ring - visitor_ring).abs() < 0.01
  }
}
