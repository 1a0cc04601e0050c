test "a crash loses the sleepers, but not the directory" {
  var ann = machine(0), bob = busy_machine(1)
  hand_over(edit ann, edit bob, 1h)
  _ = bob.step(2h, :crash)
  expect bob.alarm() is none

  _ = bob.step(3h, :restart)
  expect bob.power == :awake and bob.sleepers() == [] and bob.presumes(0) is :asleep(some(_))
}

test "a crash forgets the probes that had no answer" {
  var ann = Node.new(0, 30, [], Policy {}, seed: 1)
  expect ann.run_alone(0s, 1m + 10s).any(action => action is :send(_, :probe(_)))

  _ = ann.step(1m + 10s, :crash)
  _ = ann.step(1m + 11s, :restart)
  expect not ann.run_alone(1m + 11s, 2m - 1s).any(action => action is :send(_, :probe(_)))
}
