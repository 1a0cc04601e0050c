test "a machine that adopted a sleeper by mistake gives way, whichever of the two speaks first" {
  var (ann, bob) = sleeper_and_watcher()
  var cy = bystander(ann, bob)
  adoption = cy.run_alone(1h, 2h)
  from_bob = if each(true, false) { bob.hear(2h, 2, adoption) } else { bob.run_due_tasks(2h) }
  _ = cy.hear(2h, 1, from_bob)
  expect bob.sleepers() == [0] and cy.sleepers() == []
}

test "one announcement and its answer settle all the sleepers that two watchers share" {
  count = each(1, 2, 3, 12, 100)
  var watchers = List.filled_by(2, id => Node.new(id, count + 2, [], Policy {}, seed: 1))
  for id in 0..2 {
    // The second has the later handover of every third sleeper, and the others are ties.
    duties = List.filled_by(count, at => {
      Duty { machine: at + 2, stamp: 1, note: none, term: if at % 3 == 0 { id } else { 0 } }
    })

    _ = watchers[id].step(0s, :packet(2, :offer(Offer { stamp: 1, duties })))
  }

  (speaker, hearer) = each((0, 1), (1, 0))
  announcement = watchers[speaker].step(1s, :user_arrived)
  answer = watchers[hearer].hear(1s, speaker, announcement)
  expect watchers[speaker].hear(1s, hearer, answer) == []

  sleepers = List.filled_by(count, at => at + 2)
  expect watchers[0].sleepers() == sleepers.filter(id => (id - 2) % 3 != 0)
  expect watchers[1].sleepers() == sleepers.filter(id => (id - 2) % 3 == 0)
}

test "a late packet from the old watcher doesn't make its successor give way" {
  var ann = machine(0), bob = busy_machine(1), cy = machine(2)
  hand_over(edit cy, edit ann, 1h)
  late = ann.run_due_tasks(2h)
  hand_over(edit ann, edit bob, 3h)
  _ = bob.hear(3h, 0, late)
  expect bob.sleepers() == [0, 2]
}
