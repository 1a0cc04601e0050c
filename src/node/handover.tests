test "an idle machine leaves its services and waking time with a neighbor, and sleeps" {
  var ann = Node.new(0, 2, ["ssh"], Policy {}, seed: 1), bob = busy_machine(1)
  _ = ann.step(0s, :user_left(9h))
  hand_over(edit ann, edit bob, 10m - 1s)
  expect ann.power == :awake

  hand_over(edit ann, edit bob, 10m)
  expect ann.power == :asleep and bob.sleepers() == [0]
  expect bob.presumes(0)
    == :asleep(Frozen.of(Note { services: ["ssh"], left_at: 10m, wakes_at: 9h }))

  _ = bob.hear(9h, 0, ann.step(9h, :user_arrived))
  expect ann.power == :awake and bob.sleepers() == [] and bob.presumes(0) == :awake
}

test "a watcher passes its sleepers on, and the last machine stays up" {
  var ann = machine(0), bob = machine(1), cy = machine(2)
  hand_over(edit cy, edit bob, 1h)
  hand_over(edit ann, edit bob, 1h)
  expect ann.power == :awake

  hand_over(edit bob, edit ann, 2h)
  _ = ann.run_due_tasks(3h)
  expect [ann.power, bob.power, cy.power] == [:awake, :asleep, :asleep]
  expect ann.sleepers() == [1, 2]
}

test "when offers cross, one machine sleeps and the other stays up" {
  var ann = machine(0), bob = machine(1)
  from_ann = ann.offer_to(1, 1h)
  from_bob = bob.offer_to(0, 1h)
  answer_to_ann = bob.hear(1h, 0, from_ann)
  _ = bob.hear(1h, 0, ann.hear(1h, 1, from_bob))
  _ = ann.hear(1h, 1, answer_to_ann)
  expect ann.power == :awake and bob.power == :asleep and ann.sleepers() == [1]
}

test "an acceptance is void if the machine has since taken on a sleeper or a user" {
  var ann = machine(0), bob = busy_machine(1), cy = machine(2)
  accepted = bob.hear(1h, 0, ann.offer_to(1, 1h))
  if each(true, false) {
    _ = ann.hear(1h, 2, cy.offer_to(0, 1h))
  } else {
    _ = ann.step(1h, :user_arrived)
    _ = ann.step(1h, :user_left(none))
  }

  _ = ann.offer_to(1, 2h)
  _ = ann.hear(2h, 1, accepted)
  expect ann.power == :awake
}

test "serving a request withdraws an open offer" {
  var ann = machine(0), bob = busy_machine(1)
  accepted = bob.hear(1h, 0, ann.offer_to(1, 1h))
  served = ann.step(1h, request_for_ann("ssh"))
  _ = ann.hear(1h, 1, accepted)
  _ = bob.hear(1h, 0, served)
  expect ann.power == :awake and bob.sleepers() == []
}

test "a machine that's probed or woken during a handover tells its successor too" {
  var ann = machine(0), bob = busy_machine(1)
  accepted = bob.hear(1h, 0, ann.offer_to(1, 1h))
  answer = ann.step(1h, :packet(2, each(:probe(0), :wake(:silent))))
  _ = ann.hear(1h, 1, accepted)
  _ = bob.hear(1h, 0, answer)
  expect ann.power == :awake and bob.sleepers() == [] and bob.presumes(0) == :awake
}

test "an offer that its withdrawal has overtaken is ignored" {
  var ann = machine(0), bob = busy_machine(1)
  offer = ann.offer_to(1, 1h)
  _ = bob.hear(1h, 0, ann.step(1h, :user_arrived))
  expect bob.hear(1h, 0, offer) == [] and bob.sleepers() == []
}

test "a successor takes on a sleeper even if it has later news than the watcher's note" {
  var (ann, bob) = sleeper_and_watcher()
  var cy = bystander(ann, bob)

  // cy misses ann's next waking and sleep, and then bob loses her in a crash.
  _ = bob.hear(2h, 0, ann.step(2h, :user_arrived))
  _ = ann.step(2h, :user_left(none))
  hand_over(edit ann, edit bob, 3h)
  _ = bob.step(3h, :crash)
  _ = cy.run_alone(3h, 4h)
  expect ann.power == :asleep and cy.sleepers() == [0]

  _ = cy.step(4h, :user_left(none))
  _ = cy.run_alone(4h, 5h - 1s)
  _ = bob.step(5h, :restart)
  hand_over(edit cy, edit bob, 5h)
  expect cy.power == :asleep and bob.sleepers() == [0, 2]
}

test "a successor soon lets go of a sleeper that woke while the offer was on its way" {
  var (ann, bob) = sleeper_and_watcher()
  var cy = busy_machine(2)
  _ = bob.step(1h, :user_left(none))
  offer = bob.offer_to(2, 2h)
  _ = cy.hear(2h, 0, ann.step(2h, :user_arrived))
  accepted = cy.hear(2h, 1, offer)
  _ = cy.hear(2h, 0, ann.hear(2h, 2, accepted))
  expect cy.sleepers() == [1] and cy.presumes(0) == :awake
}
