// An office of four keeps three awake for ten hours. Each change has its hour.
fn stretches_of(changes: [(Int, MachineId, Power)]) -> List<Stretch> {
  var shortages = Shortages.new(4, 3)
  for (hour, machine, power) in changes { shortages.record(1h * hour, machine, power) }
  shortages.judge_until(10h)
  shortages.stretches
}

test "a stretch names the last awake machine to crash, and lasts until a resume is over" {
  expect stretches_of([
    (1, 0, :asleep),
    (2, 3, :crashed),
    (3, 0, :resuming(4h)),
    (4, 0, :awake),
    (5, 3, :awake),
    (6, 2, :crashed),
    (7, 1, :asleep),
    (8, 1, :crashed),
  ])
    == [
      Stretch { start: 2h, end: 4h, crashed: 3, relief: :woke(0) },
      Stretch { start: 7h, end: 10h, crashed: 2, relief: :run_ended },
    ]
}

test "of machines that crash or come up together, the first listed is named" {
  (a, b) = each((1, 2), (2, 1))
  expect stretches_of([(0, a, :crashed), (0, b, :crashed), (2, a, :awake), (2, b, :awake)])
    == [Stretch { start: 0h, end: 2h, crashed: 1, relief: :restarted(1) }]
}

test "a sleeper that goes down isn't named, even if it's used at that moment" {
  expect stretches_of([
    (1, 0, :asleep),
    (2, 0, each(:awake, :asleep)),
    (2, 0, :crashed),
    (2, 3, :crashed),
  ]) == [Stretch { start: 2h, end: 10h, crashed: 3, relief: :run_ended }]
}

test "one machine that comes up as another crashes neither makes a stretch nor breaks one" {
  var exchange: List<(Int, MachineId, Power)> = [(3, 0, :awake), (3, 1, :crashed)]
  if each(true, false) { exchange.reverse() }
  expect stretches_of([(1, 0, :crashed), exchange[0], exchange[1]]) == []
  expect stretches_of([(1, 0, :crashed), (2, 2, :crashed), exchange[0], exchange[1]])
    == [Stretch { start: 2h, end: 10h, crashed: 2, relief: :run_ended }]
}
