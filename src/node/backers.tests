test "a drowsy machine that gets no answer asks again every 15 seconds" {
  var ann = machine(0)
  expect ann.run_alone(0s, 11m).count(action => action == :send(:everyone, :seeking(0))) == 5
}

test "an offer waits for enough different backers, and goes to the first listed of them" {
  var ann = one_of_five(0, keep_awake: 3)
  for backer in [4, 2, 4] { expect ann.offer_to(backer, 1h) == [] }
  expect ann.offer_to(3, 1h) is [:send(:machine(2), :offer(_))]
}

test "a machine that starts to ask counts its backers afresh" {
  var ann = one_of_five(0)
  _ = ann.offer_to(1, 1h)
  expect ann.run_due_tasks(1h).has(:send(:everyone, :seeking(0)))
  expect ann.offer_to(2, 1h) == []
}

test "agreements add up over the tries, unless their giver falls silent or the asker is used" {
  var ann = one_of_five(0)
  _ = ann.seek_successor(1h)
  _ = ann.offer_to(1, 1h)
  inputs = each<List<Input>>([], [:packet(3, :gone(1, 0, 59m))], [:user_arrived, :user_left(none)])
  for input in inputs { _ = ann.step(1h, input) }

  _ = ann.seek_successor(2h)
  expect ann.offer_to(2, 2h).is_empty() != inputs.is_empty()
}

test "two machines that have counted on each other don't both sleep" {
  var ann = one_of_five(0), bob = one_of_five(1), cy = one_of_five(2)

  // cy agrees before it's drowsy, and bob's acceptance is late.
  from_cy = cy.step(5m, :packet(1, :seeking(bob.place)))
  _ = bob.hear(1h, 2, from_cy)
  accepted = ann.hear(1h, 1, bob.offer_to(0, 1h))
  _ = cy.hear(1h, 1, bob.step(1h, :packet(2, :seeking(cy.place))))
  _ = cy.hear(1h, 0, ann.hear(1h, 2, cy.offer_to(0, 1h)))
  _ = bob.hear(1h, 0, accepted)
  expect cy.power == :asleep and bob.power == :awake

  _ = bob.hear(1h, 2, from_cy)
  expect bob.offer_to(0, 1h) == []
}
