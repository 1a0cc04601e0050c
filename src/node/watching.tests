test "a watcher wakes its sleeper on demand" {
  var (ann, bob) = sleeper_and_watcher()
  expect ann.step(2h, request_for_ann("ssh")) == []
  expect bob.step(2h, request_for_ann("ssh")) == [:answer(:waking)]

  _ = ann.hear(2h, 1, bob.run_due_tasks(2h))
  expect ann.power == :resuming(2h + 5s)

  _ = bob.hear(2h + 5s, 0, ann.run_due_tasks(2h + 5s))
  expect bob.sleepers() == []
  expect ann.step(2h + 6s, request_for_ann("ssh")) == [:answer(:served)]
}

test "a watcher refuses a service that isn't in the note, and wakes nobody" {
  var bob = sleeper_and_watcher().1
  expect bob.step(2h, request_for_ann("web")) == [:answer(:no_such_service)]
  expect wakes_for_ann(bob.run_due_tasks(2h)) == 0
}
