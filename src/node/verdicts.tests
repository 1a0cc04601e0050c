import ../messages { note_from }

test "an overdue sleeper is marked gone after ten attempts, and the neighbors are told" {
  var bob = sleeper_and_watcher(expected_back: 2h).1, cy = busy_machine(2)
  start = 2h + 15m
  expect wakes_for_ann(bob.run_due_tasks(start - 1s)) == 0
  for attempt in 0..10 {
    expect wakes_for_ann(bob.run_due_tasks(start + 3s * attempt)) == 1
  }

  _ = bob.run_due_tasks(start + 34s)
  expect bob.presumes(0) is :asleep(_)

  _ = cy.hear(start + 35s, 1, bob.run_due_tasks(start + 35s))
  expect bob.presumes(0) == :gone and cy.presumes(0) == :gone and not bob.sleepers().has(0)
}

test "an answer to the last attempt is in time" {
  var (ann, bob) = sleeper_and_watcher()
  _ = ann.step(7h, :user_arrived)
  for attempt in 0..9 { _ = bob.run_due_tasks(7h + 3s * attempt) }
  last = bob.run_due_tasks(7h + 27s)
  _ = bob.hear(7h + 29s, 0, ann.hear(7h + 28s, 1, last))
  _ = bob.run_due_tasks(8h)
  expect bob.presumes(0) == :awake
}

test "a sleeper that only the last attempt reaches has time to resume" {
  var (ann, bob) = sleeper_and_watcher()
  for attempt in 0..9 { _ = bob.run_due_tasks(7h + 3s * attempt) }
  _ = ann.hear(7h + 27s, 1, bob.run_due_tasks(7h + 27s))
  expect ann.power == :resuming(7h + 32s)

  _ = bob.run_alone(7h + 27s, 7h + 32s)
  expect bob.presumes(0) is :asleep(_)

  _ = bob.hear(7h + 32s, 0, ann.run_due_tasks(7h + 32s))
  expect bob.presumes(0) == :awake
}

test "a verdict says when the first wake attempt was sent, however late that was" {
  var (ann, bob) = sleeper_and_watcher()
  _ = bob.run_due_tasks(8h)
  expect bob.run_alone(9h, 10h).has(:send(:everyone, :gone(0, ann.stamp, 8h)))
}

test "a watcher doesn't give up on another's word" {
  var (ann, bob) = sleeper_and_watcher()
  _ = bob.step(2h, :packet(2, :gone(0, ann.stamp, 2h - 35s)))
  expect bob.sleepers() == [0] and bob.presumes(0) is :asleep(_)
}

test "only news from after the wake attempts began outweighs a verdict under an earlier stamp" {
  (at, news, is_believed) = each<(Duration, Input, Bool)>(
    (2h, :packet(0, :awake(5)), true),
    (2h + 1us, :packet(0, :awake(5)), false),
    (2h, :packet(0, :goodnight(5, note_from(2h - 1s))), true),
    (2h + 1us, :packet(0, :goodnight(5, note_from(2h - 1s))), false),
    (2h + 1s, :packet(1, watching_ann(5, note_from(2h))), true),
    (2h + 1s, :packet(1, watching_ann(5, note_from(2h + 1us))), false),
    (2h + 1s, :packet(1, watching_ann(5, none)), true),
    (2h + 1s, :packet(1, :last_heard(0, 5)), true),
    (2h + 1s, :packet(0, :awake(3)), true),
  )

  var cy = Node.new(2, 3, [], Policy { keep_awake: each(1, 2) }, seed: 1)
  _ = cy.step(1h, :packet(0, :awake(4)))
  _ = cy.step(at, news)
  before = cy.presumes(0)
  _ = cy.step(each(2h + 35s, 5h), :packet(1, :gone(0, 2, 2h)))
  expect cy.presumes(0) == if is_believed { :gone } else { before }

  _ = cy.step(5h, :packet(0, :awake(6)))
  expect cy.presumes(0) == :awake
}

// Returns ann, who has slept since 1h, and cy, who is in use and has adopted her by 2h.
fn sleeper_and_adopter() -> (Node, Node) {
  (ann, bob) = sleeper_and_watcher()
  var cy = bystander(ann, bob)
  _ = cy.run_alone(1h, 2h)
  (ann, cy)
}

test "an adopter that's told of a verdict makes every wake attempt itself, under any stamp" {
  var (ann, cy) = sleeper_and_adopter()
  var bob = busy_machine(1)
  _ = bob.step(90m, :packet(2, :gone(0, ann.stamp + each(-1, 0, 1), 89m)))
  _ = cy.hear(2h, 1, bob.hear(2h, 2, cy.step(2h, :user_arrived)))
  expect wakes_for_ann(cy.run_alone(2h, 2h + 34s)) == 10 and cy.presumes(0) is :asleep(_)

  _ = bob.hear(2h + 35s, 2, cy.run_due_tasks(2h + 35s))
  expect cy.sleepers() == [] and cy.presumes(0) == :gone and bob.presumes(0) == :gone
}

test "a wrong verdict that reaches a watcher is undone by its check" {
  var (ann, cy) = sleeper_and_adopter()
  news = each<Message>(
    :gone(0, ann.stamp, 2h - 35s),
    :past_verdicts([PastVerdict { machine: 0, marked_at: 90m }]),
  )
  _ = cy.step(2h, :packet(1, news))
  _ = ann.hear(2h, 2, cy.run_due_tasks(2h))
  _ = cy.hear(2h + 5s, 0, ann.run_due_tasks(2h + 5s))
  expect ann.power == :awake and cy.presumes(0) == :awake
  expect not cy.directory.marked_gone_at.has(0)
}

test "a verdict from before a sleeper's note doesn't wake it, and isn't kept" {
  var (ann, bob) = sleeper_and_watcher()
  var cy = busy_machine(2)
  _ = cy.step(30m, :packet(1, :gone(0, 0, 29m)))
  if each(true, false) {
    expect cy.hear(2h, 1, bob.step(2h, :user_arrived)) == []
    expect cy.presumes(0) is :asleep(_) and cy.directory.past_verdicts() == []
  } else {
    _ = cy.step(30m, :user_left(none))
    _ = bob.hear(2h, 2, cy.offer_to(1, 2h))
    expect bob.sleepers() == [0, 2] and bob.directory.past_verdicts() == []
  }

  expect ann.power == :asleep and wakes_for_ann(bob.run_alone(2h, 3h)) == 0
}
