import ../messages { note_from }

test "the awake machines share a round of probes" {
  (asleep, fewest, most) = each((0, 1, 1), (90, 8, 10), (99, 50, 75))
  var ann = Node.new(0, 100, [], Policy {}, seed: 1)
  duties = List.filled_by(asleep, at => Duty { machine: at + 1, stamp: 1, note: none })
  _ = ann.step(0s, :packet(1, :watching(duties)))
  expect fewest <= ann.run_due_tasks(1m).count(action => action is :send(_, :probe(_))) <= most
}

test "probes reach every other machine, wherever it's listed" {
  count = each(2, 64, 65, 257, 1100)
  id = each(0, count - 1)
  var prober = Node.new(id, count, [], Policy {}, seed: 1), probed = Set<MachineId>()

  // The others are asleep and watched, so a round is as many draws as there are machines.
  duties = List.filled_by(count, machine => Duty { machine, stamp: 1, note: none })
  for round in 1..=20 {
    _ = prober.step(1m * round, :packet(count - 1 - id, :watching(duties)))
    for action in prober.run_due_tasks(1m * round) {
      if action is :send(:address(target), :probe(_)) { probed.add(target) }
    }
  }

  expect probed.size == count - 1 and not probed.has(id)
}

test "the seed chooses whom a machine probes" {
  var first = Node.new(0, 1000, [], Policy {}, seed: 1)
  var second = Node.new(0, 1000, [], Policy {}, seed: 2)
  expect first.run_alone(0s, 5m) != second.run_alone(0s, 5m)
}

test "nobody adopts a sleeper whose watcher answers for it" {
  var (ann, bob) = sleeper_and_watcher()
  var cy = bystander(ann, bob), probes_for_ann = 0
  for second in 0..1800 {
    now = 1h + 1s * second
    sent = cy.run_due_tasks(now)
    probes_for_ann += sent.count(action => action is :send(_, :probe(0)))
    _ = cy.hear(now, 1, bob.hear(now, 2, sent))
  }

  expect probes_for_ann > 0 and cy.sleepers() == []
}

test "probes find a sleeper whose watcher has crashed, and only the silent watcher gets wake packets" {
  (ann, bob) = sleeper_and_watcher()
  var cy = bystander(ann, bob)
  sent = cy.run_alone(1h, 2h)
  expect cy.watchlist.duties() == [Duty { ..bob.watchlist.watches[0].duty, term: 0 }]
  expect wakes_for_ann(sent) == 0
  expect sent.count(action => action == :send(:machine(1), :wake(:silent))) == 10
  expect cy.presumes(1) == :gone and sent.has(:send(:machine(1), :wake(:second_chance)))
}

test "a silent machine is adopted after eight probes, and everyone is told" {
  var ann = Node.new(0, 2, [], Policy {}, seed: each(1..=5))
  _ = ann.step(0s, :user_arrived)
  sent = ann.run_alone(0s, 1h)
  adoption: Action = :send(:everyone, :watching([Duty { machine: 1, stamp: 0, note: none }]))
  at = sent.find(adoption) else panic("bob was never adopted")
  expect sent[..at].count(action => action == :send(:address(1), :probe(1))) == 8
}

// Returns what ann's neighbor cy sends in its first hour about her, and when.
fn doings_about_ann(take cy: Node, news: [(Duration, Input)]) -> List<(Duration, Message)> {
  var doings = List<(Duration, Message)>()
  for second in 1..3600 {
    now = 1s * second
    _ = cy.step(now, :packet(1, :awake(second)))
    for (at, input) in news {
      if at == now { _ = cy.step(now, input) }
    }

    for action in cy.run_due_tasks(now) {
      if action is :send(_, message) and message is :probe(0) | :gone(0, _, _) {
        doings.push((now, message))
      }
    }
  }

  doings
}

test "an earlier note changes nothing in the search for a machine that was last heard awake" (
  seed: Int,
  answers: List<(u8, Bool)>,
  was_found_silent: Bool,
) {
  var cy = Node.new(2, 3, [], Policy { probe_every: 20s }, seed)
  _ = cy.step(0s, :user_arrived)
  _ = cy.step(0s, :packet(0, :awake(5)))
  if was_found_silent { _ = cy.step(0s, :packet(1, watching_ann(5, none))) }

  // bob answers for her, or hands her over, before any verdict.
  duties: List<Duty> = [Duty { machine: 0, stamp: 3, note: note_from(0s) }]
  news = answers.map(((second, is_offer)) => {
    message: Message = if is_offer {
      :offer(Offer { stamp: 99, duties })
    } else {
      :watching(duties)
    }

    (1s * (Int(second) % 78), Input.packet(1, message))
  })

  unanswered = doings_about_ann(cy, [])
  expect unanswered.any(doing => doing.1 is :gone(_, _, _))
  expect doings_about_ann(cy, news) == unanswered
}
