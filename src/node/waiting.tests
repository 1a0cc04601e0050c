import ../policy { Interval }

test "a steady run of unanswered probes doesn't keep a machine up" {
  var ann = Node.new(0, 10, [], Policy { probe_every: 1s }, seed: 1)
  _ = ann.run_alone(0s, 10m)
  expect ann.offer_to(1, 10m) == []

  _ = ann.run_alone(10m, 10m + 24s)
  expect not ann.probes.is_empty()
  expect ann.offer_to(1, 10m + 24s) is [:send(_, :offer(_))]
}

test "only a waking for a request waits for reply_wait, if that's longer, and a press ends it" (
  earlier: WakeReason,
  reason: WakeReason,
  linger: Interval,
  reply_wait: Interval,
  is_pressed: Bool,
) {
  policy = Policy { linger: min(linger, 5h), reply_wait: min(reply_wait, 5h), probe_every: 100h }
  var ann = Node.new(0, 2, [], policy, seed: 1), bob = busy_machine(1)

  // The earlier waking leaves no trace on the next.
  for (at, why) in [(10h, earlier), (20h, reason)] {
    hand_over(edit ann, edit bob, at - 1h)
    _ = ann.step(at, :packet(1, :wake(why)))
    _ = ann.run_due_tasks(at + 5s)
  }

  if is_pressed { _ = ann.step(20h + 5s, :sleep_pressed) }
  wait = if reason == :request { max(policy.linger, policy.reply_wait) } else { policy.linger }
  expect ann.drowsy_at == 20h + 5s + if is_pressed { 0s } else { wait }
}

test "a waking is for a request if any wake packet in its resume is, unless that's cut short" {
  (for_request, for_check) = (Input.packet(1, :wake(:request)), Input.packet(1, :wake(:routine)))
  (inputs, bedtime) = each<(List<Input>, Duration)>(
    ([for_request, for_check], 3h + 5s),
    ([for_check, for_request], 3h + 5s),
    ([for_request, :sleep_pressed], 3h + 5s),
    ([for_check, for_check], 2h + 1m + 5s),
    ([for_request, :crash, :restart], 2h + 10m),
    ([for_request, :user_arrived, :user_left(none)], 2h + 10m),
  )

  var ann = Node.new(0, 2, [], Policy { reply_wait: 1h, probe_every: 9h }, seed: 1)
  var bob = busy_machine(1)
  hand_over(edit ann, edit bob, 1h)
  for input in inputs { _ = ann.step(2h, input) }
  _ = ann.run_due_tasks(2h + 5s)
  expect ann.drowsy_at == bedtime
}

test "a press starts the handover at once, even just after an earlier one" {
  var (ann, bob) = sleeper_and_watcher()
  _ = bob.hear(1h + 1s, 0, ann.step(1h + 1s, :user_arrived))
  _ = ann.step(1h + 2s, :user_left(none))
  expect ann.step(1h + 2s, :sleep_pressed) == [] and ann.power == :awake

  hand_over(edit ann, edit bob, 1h + 2s)
  expect ann.power == :asleep and bob.sleepers() == [0]
}

test "a press doesn't withdraw an open offer" {
  var ann = machine(0), bob = busy_machine(1)
  _ = ann.step(1s, :sleep_pressed)
  offer = ann.hear(1s, 1, bob.hear(1s, 0, ann.run_due_tasks(1s)))
  _ = ann.step(2s, :sleep_pressed)
  expect ann.run_due_tasks(2s) == []

  _ = ann.hear(3s, 1, bob.hear(3s, 0, offer))
  expect ann.power == :asleep
}

test "a press doesn't shorten the wait after a later use, request, restart or wake packet" {
  (inputs, wait) = each<(List<Input>, Duration)>(
    ([:sleep_pressed, :user_arrived, :user_left(none)], 10m),
    ([:user_arrived, :sleep_pressed, :user_left(none)], 10m),
    ([:sleep_pressed, request_for_ann("ssh")], 10m),
    ([:sleep_pressed, :crash, :restart], 10m),
    ([:crash, :sleep_pressed, :restart], 10m),
    ([:sleep_pressed, :packet(1, :wake(:silent))], 1m),
  )

  var ann = machine(0)
  for input in inputs { _ = ann.step(1s, input) }
  expect ann.offer_to(1, 1s + wait - 1us) == []
  expect ann.offer_to(1, 1s + wait) is [:send(_, :offer(_))]
}

test "a watcher whose button is pressed finishes its wake attempts first" {
  var bob = sleeper_and_watcher().1
  _ = bob.step(2h, :user_left(none))
  _ = bob.step(2h, request_for_ann("ssh"))
  _ = bob.run_due_tasks(2h)
  _ = bob.step(2h, :sleep_pressed)
  expect wakes_for_ann(bob.run_alone(2h, 2h + 34s)) == 9
  expect bob.offer_to(2, 2h + 34s) == []
}
