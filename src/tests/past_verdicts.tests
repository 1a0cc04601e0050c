// After a verdict: neighbors that slept through it, and machines that come back.
import random
import ../messages { MachineId }
import ../policy { Policy }
import ../scenario { Scenario }
import ../simulation { replay, run }
import ./offices { OfficeSize, clock, server_and_desk, with_presses }
import ./runs { play, report_of }

test "a machine that slept through a verdict presumes what it did before" {
  text = """
    delay 1ms
    machine srv
    use srv daily 00:00-24:00
    machine ann ssh
    machine bob
    use ann day 1 01:00-09:00
    down ann day 1 00:48
    use bob day 1 00:00-00:20
    use bob day 1 02:00-09:00
    run 2h10s
    """

  expect report_of(text) == """
    3 machines at day 1 02:00:10, with 0% loss and seed 1

    Machine  Really  Presumed          Watcher  Idle hours  Hours slept  Needless wakings
    srv      awake   awake             -               0.0          0.0                 0
    ann      down    asleep 1, gone 1  -               0.8          0.6                 0
    bob      awake   awake             -               1.7          1.5                 0

    Sleep gained: 2.1 of 2.5 idle hours (86%)
    Needless wakings: none

    Unwatched periods: none

    Marked gone: 1
      day 1 01:15:35  ann  by srv  rightly

    Requests: none

    """
}

// If ann is down by 01:00, she is marked gone then, and bob sleeps through that.
const missed_verdict = """
  delay 1ms
  machine srv
  machine ann ssh
  machine bob ssh
  use bob day 1 00:00-00:20
  use bob day 1 02:00-12:00
  request ann ssh day 1 01:00
  """

test "a machine stays gone when a neighbor has slept through the verdict" {
  text = """
    {missed_verdict}
    use srv daily 00:00-24:00
    down ann day 1 00:48
    run 3h
    """

  expect report_of(text) == """
    3 machines at day 1 03:00:00, with 0% loss and seed 1

    Machine  Really  Presumed  Watcher  Idle hours  Hours slept  Needless wakings
    srv      awake   awake     -               0.0          0.0                 0
    ann      down    gone      -               0.8          0.6                 0
    bob      awake   awake     -               1.7          1.5                 0

    Sleep gained: 2.1 of 2.5 idle hours (86%)
    Needless wakings: none

    Unwatched periods: none

    Marked gone: 1
      day 1 01:00:35  ann  by srv  rightly

    Requests: 1
      day 1 01:00:00  ann  ssh  not served, after srv answered for it

    """
}

test "a machine stays gone when the one that marked it has gone to sleep" {
  text = """
    {missed_verdict}
    use srv day 1 00:00-01:30
    down ann day 1 00:48
    run 4h
    """

  expect report_of(text) == """
    3 machines at day 1 04:00:00, with 0% loss and seed 1

    Machine  Really  Presumed  Watcher  Idle hours  Hours slept  Needless wakings
    srv      asleep  asleep    bob             2.5          2.0                 0
    ann      down    gone      -               0.8          0.6                 0
    bob      awake   awake     -               1.7          1.5                 0

    Sleep gained: 4.1 of 5.0 idle hours (83%)
    Needless wakings: none

    Unwatched periods: none

    Marked gone: 1
      day 1 01:00:35  ann  by srv  rightly

    Requests: 1
      day 1 01:00:00  ann  ssh  not served, after srv answered for it

    """
}

test "nobody answers a later request for a machine that's gone" {
  text = """
    {missed_verdict}
    use srv daily 00:00-24:00
    down ann day 1 00:48
    request ann ssh day 1 04:00
    run 5h
    """

  expect report_of(text) == """
    3 machines at day 1 05:00:00, with 0% loss and seed 1

    Machine  Really  Presumed  Watcher  Idle hours  Hours slept  Needless wakings
    srv      awake   awake     -               0.0          0.0                 0
    ann      down    gone      -               0.8          0.6                 0
    bob      awake   awake     -               1.7          1.5                 0

    Sleep gained: 2.1 of 2.5 idle hours (86%)
    Needless wakings: none

    Unwatched periods: none

    Marked gone: 1
      day 1 01:00:35  ann  by srv  rightly

    Requests: 2
      day 1 01:00:00  ann  ssh  not served, after srv answered for it
      day 1 04:00:00  ann  ssh  not served

    """
}

// A morning of short uses and requests, so that machines sleep through each other's news. One of
// them goes down, whether it's asleep, in use or the only one awake, and nothing else goes wrong.
fn office_that_loses_one(count: Int, seed: Int, outage: Str) -> (Scenario, MachineId) {
  var rng = random.new(seed), lines: List<Text> = ["run 6h", "seed {seed}"]
  for id in 0..count {
    lines.push("machine pc{id} ssh")
    for _ in 0..rng.below(4) {
      (hour, minute) = (rng.below(6), rng.below(30))
      end = clock(hour, minute + 1 + rng.below(30))
      lines.push("use pc{id} day 1 {clock(hour, minute)}-{end}")
    }
  }

  // The first machine is the likeliest to be the only one awake.
  lost = if rng.chance(0.5) { 0 } else { rng.below(count) }
  lines.push("down pc{lost} day 1 {clock(rng.below(3), rng.below(60))} {outage}")
  for hour in 0..4 {
    for id in [lost, rng.below(count)] {
      lines.push("request pc{id} ssh day 1 {clock(hour, rng.below(60))}")
    }
  }

  (scenario.parse(lines.join("\n")), lost)
}

// Returns the longest stretch in which anyone answered for `lost`, after it was marked gone and
// while it was still down. That's none if it never was.
fn longest_pretense(plan: Scenario, lost: MachineId) -> Duration? {
  var longest: Duration? = none, stretch = 0s
  _ = replay(plan, seen => {
    record = seen.history.records[lost]
    if record.power is :crashed and seen.history.verdicts.any(each => each.machine == lost) {
      stretch = if record.watchers.is_empty() { 0s } else { stretch + (seen.end - seen.start) }
      longest = max(longest else 0s, stretch)
    }
  })

  longest
}

test "nobody answers for a machine that's gone for more than two minutes at a stretch" (
  count: OfficeSize,
  seed: Int,
  comes_back: Bool,
) {
  (plan, lost) = office_that_loses_one(count, seed, if comes_back { "for 3h" } else { "" })
  expect (longest_pretense(plan, lost) else 0s) <= 2m
}

test "nobody answers long for a machine that's gone in 300 small offices, and most do have one" {
  stretches = List.filled_by(300, seed => seed).filter_map(seed => {
    (plan, lost) = office_that_loses_one(3 + seed % 5, seed, "")
    longest_pretense(plan, lost)
  })

  expect stretches.size > 200
  expect stretches.count(stretch => stretch > 2m) == 0
}

test "with a reserve, nobody answers for a machine that's gone for more than two minutes" {
  for seed in 0..300 {
    (plan, lost) = office_that_loses_one(4 + seed % 5, seed, "")
    with_reserve = Scenario { ..plan, policy: Policy { keep_awake: 2 + seed % 2 } }
    expect (longest_pretense(with_reserve, lost) else 0s) <= 2m
  }
}

test "with presses, nobody answers for a machine that's gone for more than two minutes" (
  count: OfficeSize,
  seed: Int,
) {
  (plan, lost) = office_that_loses_one(count, seed, "")
  expect (longest_pretense(with_presses(plan), lost) else 0s) <= 2m
}

test "a machine that restarts after a verdict is watched like any other" {
  text = """
    {missed_verdict}
    use srv day 1 00:00-01:30
    down ann day 1 00:48 for 3h
    request ann ssh day 1 05:00
    run 6h
    """

  expect report_of(text) == """
    3 machines at day 1 06:00:00, with 0% loss and seed 1

    Machine  Really  Presumed  Watcher  Idle hours  Hours slept  Needless wakings
    srv      asleep  asleep    bob             4.5          4.0                 0
    ann      asleep  asleep    bob             3.0          2.5                 0
    bob      awake   awake     -               1.7          1.5                 0

    Sleep gained: 8.0 of 9.2 idle hours (87%)
    Needless wakings: none

    Unwatched periods: none

    Marked gone: 1
      day 1 01:00:35  ann  by srv  rightly

    Requests: 2
      day 1 01:00:00  ann  ssh  not served, after srv answered for it
      day 1 05:00:00  ann  ssh  served in 6.0s, after bob answered for it

    """
}

test "a verdict is listed once, and doesn't hide or wake a machine that has come back" (
  count: OfficeSize,
  seed: Int,
) {
  (plan, lost) = office_that_loses_one(count, seed, "for 2h")
  outcome = run(plan)
  expect outcome.history.verdicts.size <= 1
  expect not outcome.history.records[lost].needless_wakings.has(:second_chance)

  back = plan.machines[lost].outages.next(0s)?.end else panic("it comes back")
  expect outcome.history.gaps.all(gap => gap.machine != lost)
  expect outcome.history.verdicts.all(verdict => verdict.at <= back + 50ms)
  for index, demand in plan.demands {
    if demand.request.machine == lost and demand.at >= back {
      expect outcome.clients[index].status is :served(_)
    }
  }
}

test "a verdict that crosses a restart and a press costs one check at most, and hides nobody" {
  for seed in 0..100 {
    outcome = play([
      server_and_desk,
      "machine spare\nuse spare daily 00:00-24:00\nset request_attempts 1\nrun 1h\nseed {seed}",
      "down desk day 1 00:20 for 10m35s\nrequest desk ssh day 1 00:30\nsleep desk day 1 00:30:35",
    ])

    desk = outcome.history.records[1]
    expect desk.power is :asleep and desk.watchers.size == 1 and outcome.history.gaps == []
    expect desk.needless_wakings.size <= outcome.history.verdicts.size <= 1
    for id in [0, 2] {
      expect outcome.nodes[id].directory.entries[1].state is :asleep(some(_))
    }
  }
}
