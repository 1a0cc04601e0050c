// These need the simulation's private parts. The tests of what an office does are in src/tests/.
import ./tests/offices { server_and_desk }

// The office from one event until the next, which may come at the same moment.
pub data Snapshot {
  start: Duration,
  end: Duration,
  nodes: [Node],
  history: read History,
  next_packet: (MachineId, Message)?,  // its sender and message, if the next event is its arrival
}

// Runs a scenario, and shows `look` the office before each event and after the last.
pub fn replay(plan: Scenario, look: fn(Snapshot)) -> History {
  var world = Simulation.new(plan)
  loop {
    next = world.agenda.next_before(plan.length)
    end = next?.0 else plan.length
    look(Snapshot {
      start: world.now,
      end,
      nodes: world.office.nodes,
      history: world.history,
      next_packet: if next is some((_, :packet(sender, _, said))) { (sender, said) } else { none },
    })

    world.now = end
    world.handle((next else break).1)
  }

  world.history.finish(plan.length)
  take world.history
}

test "a replay shows the whole of a run, and has the same history" {
  plan = scenario.parse("{server_and_desk}\nloss 20%\ndown server day 1 02:00 for 1h")
  var shown_until = 0s
  past = replay(plan, seen => {
    expect seen.start == shown_until
    shown_until = seen.end
  })

  expect shown_until == plan.length and past == run(plan).history
}

test "the seed reaches the network, and not just the machines" {
  delays = [1, 2].map(seed => {
    var world = Simulation.new(scenario.parse("machine ann\nseed {seed}"))
    List.filled_by(10, _ => world.network.delay())
  })

  expect delays[0] != delays[1]
}

test "a client counts as waiting for a machine only if that has the service, and until it's served" {
  (request, has_waiting_client) =
    each(("desk ssh", true), ("desk web", false), ("spare ssh", false))
  text = "{server_and_desk}\nmachine spare ssh\nrequest {request} day 1 00:00"
  var world = Simulation.new(scenario.parse(text))
  expect not world.has_waiting_client(1)

  world.handle(:client_turn(0))
  expect world.has_waiting_client(1) == has_waiting_client

  world.handle(:answer(0, 1, :served))
  expect not world.has_waiting_client(1)
}
