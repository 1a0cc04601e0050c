import ../messages { note_from }

fn roll_calls(actions: [Action]) -> Int {
  actions.count(action => action == :send(:everyone, :roll_call))
}

test "a machine that has come up calls the roll until enough answer, or a full series has failed" {
  var ann = one_of_five(0), bob = one_of_five(1)
  _ = ann.step(1h, :crash)
  _ = ann.step(2h, :restart)
  sent = ann.run_due_tasks(2h)
  expect roll_calls(sent) == 1

  if each(true, false) {
    _ = ann.hear(2h, 1, bob.hear(2h, 0, sent))
    expect roll_calls(ann.run_alone(2h, 2h + 30s)) == 0 and ann.headcount?.finding == :whole
  } else {
    expect roll_calls(ann.run_alone(2h, 2h + 30s)) == 7 and ann.headcount?.finding == :short
  }
}

test "a machine stops counting when another finds it silent, under any stamp" {
  var ann = one_of_five(0)
  _ = ann.step(0s, :packet(1, :awake(5)))
  _ = ann.step(1s, :packet(2, :watching([Duty { machine: 1, stamp: each(4, 5, 6), note: none }])))
  expect ann.headcount?.counts(1) == false

  _ = ann.step(2s, :packet(1, :awake(7)))
  expect ann.headcount?.counts(1) == true
}

test "a watcher with an old note doesn't hide the crash of a machine that's relied on" {
  var last = Node.new(999, 1000, [], Policy { keep_awake: 2 }, seed: 1)
  _ = last.step(0s, :packet(0, :awake(5)))
  note = Frozen.of(Note { services: [], left_at: 0s, wakes_at: none })
  for second in 60..=84 {
    expect last.headcount?.counts(0) == true
    _ = last.run_due_tasks(1s * second)
    _ = last.step(1s * second, :packet(2, :watching([Duty { machine: 0, stamp: 3, note }])))
  }

  expect last.headcount?.counts(0) == false and last.probes.has(1)
}

test "a replacement that's held by an earlier note is woken for the reserve, and isn't probed" {
  var cy = Node.new(2, 3, [], Policy { keep_awake: 2 }, seed: 1)
  _ = cy.step(0s, :packet(0, :awake(5)))
  duties = List.filled_by(2, machine => Duty { machine, stamp: 3, note: note_from(0s) })
  _ = cy.step(0s, :packet(1, :offer(Offer { stamp: 3, duties })))

  // This is before the first random round.
  sent = cy.run_alone(0s, 30s)
  expect sent.has(:send(:machine(0), :wake(:reserve)))
  expect not sent.any(action => action is :send(_, :probe(_)))
}
