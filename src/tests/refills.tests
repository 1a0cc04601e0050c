// Waking sleepers to refill a reserve that a crash has left short.
import ../scenario { Scenario }
import ../simulation { run }
import ./offices { CrashCount, OfficeSize, ReserveSize, eventful_office, with_presses }
import ./runs { Phase, phases_of, play, report_of, reserve_wakings }

test "a sleeper is woken only for the crash that leaves too few" {
  text = """
    delay 1ms
    set probe_every 20ms
    set keep_awake 2
    machine ann
    machine bob ssh
    machine cy ssh
    machine dee
    machine eve
    use ann daily 00:00-24:00
    use dee day 1 00:30-09:00
    use eve day 1 00:40-09:00
    down eve day 1 00:50
    down dee day 1 01:00
    run 2h16m
    """

  expect report_of(text) == """
    5 machines at day 1 02:16:00, with 0% loss and seed 1, keeping 2 awake

    Machine  Really  Presumed  Watcher  Idle hours  Hours slept  Needless wakings
    ann      awake   awake     -               0.0          0.0                 0
    bob      awake   awake     -               2.3          0.5                 1
    cy       asleep  asleep    ann             2.3          2.1                 0
    dee      down    gone      -               0.5          0.3                 0
    eve      down    gone      -               0.7          0.5                 0

    Sleep gained: 3.4 of 5.7 idle hours (60%)
    Needless wakings: 1 (reserve 1)

    Unwatched periods: none

    Short of the reserve: 1
      day 1 01:00:00  for 0:00:29  after dee crashed  until bob woke

    Marked gone: 2
      day 1 00:50:59  eve  by ann  rightly
      day 1 01:00:59  dee  by ann  rightly

    Requests: none

    """
}

test "a sleeper whose watcher crashed is adopted, and then woken for the reserve" {
  text = """
    delay 1ms
    set probe_every 20ms
    set keep_awake 2
    machine ann
    machine bob ssh
    machine cy ssh
    machine dee
    use dee day 1 00:30-00:36
    down ann day 1 01:00
    request cy ssh day 1 01:30
    run 2h16m
    """

  expect report_of(text) == """
    4 machines at day 1 02:16:00, with 0% loss and seed 1, keeping 2 awake

    Machine  Really  Presumed  Watcher  Idle hours  Hours slept  Needless wakings
    ann      down    gone      -               1.0          0.0                 0
    bob      awake   awake     -               2.3          0.5                 1
    cy       awake   awake     -               2.3          1.3                 0
    dee      asleep  asleep    bob             2.2          1.1                 0

    Sleep gained: 2.9 of 7.7 idle hours (38%)
    Needless wakings: 1 (reserve 1)

    Unwatched periods: 2
      day 1 01:00:00  bob  for 0:00:24  after ann crashed  until dee adopted it
      day 1 01:00:00  cy   for 0:00:24  after ann crashed  until dee adopted it

    Short of the reserve: 1
      day 1 01:00:00  for 0:00:29  after ann crashed  until bob woke

    Marked gone: 1
      day 1 01:00:59  ann  by dee  rightly

    Requests: 1
      day 1 01:30:00  cy  ssh  served in 6.0s, after dee answered for it

    """
}

test "the next sleeper is tried only when the first is marked gone, at its own pace" {
  text = """
    delay 1ms
    set probe_every 20ms
    set keep_awake 2
    machine ann
    machine bob ssh
    machine cy ssh
    machine dee
    machine eve
    use dee day 1 00:30-09:00
    down bob day 1 00:48
    down dee day 1 01:00
    request bob ssh day 1 01:00:10
    run 2h30m
    """

  expect report_of(text) == """
    5 machines at day 1 02:30:00, with 0% loss and seed 1, keeping 2 awake

    Machine  Really  Presumed  Watcher  Idle hours  Hours slept  Needless wakings
    ann      awake   awake     -               2.5          0.0                 0
    bob      down    gone      -               0.8          0.3                 0
    cy       awake   awake     -               2.5          0.8                 1
    dee      down    gone      -               0.5          0.3                 0
    eve      asleep  asleep    ann             2.5          2.3                 0

    Sleep gained: 3.8 of 8.8 idle hours (43%)
    Needless wakings: 1 (reserve 1)

    Unwatched periods: none

    Short of the reserve: 1
      day 1 01:00:00  for 0:00:50  after dee crashed  until cy woke

    Marked gone: 2
      day 1 01:00:45  bob  by ann  rightly
      day 1 01:00:59  dee  by ann  rightly

    Requests: 1
      day 1 01:00:10  bob  ssh  not served, after ann answered for it

    """
}

test "when the whole reserve crashes, the first to restart refills it" {
  text = """
    delay 1ms
    set probe_every 20ms
    set keep_awake 2
    machine ann
    machine bob ssh
    machine cy ssh
    machine dee
    use dee day 1 00:30-09:00
    down dee day 1 01:00
    down ann day 1 01:00 for 30m
    run 2h40m
    """

  expect report_of(text) == """
    4 machines at day 1 02:40:00, with 0% loss and seed 1, keeping 2 awake

    Machine  Really  Presumed  Watcher  Idle hours  Hours slept  Needless wakings
    ann      awake   awake     -               2.2          0.0                 0
    bob      awake   awake     -               2.7          1.0                 1
    cy       asleep  asleep    ann             2.7          2.5                 0
    dee      down    gone      -               0.5          0.3                 0

    Sleep gained: 3.8 of 8.0 idle hours (48%)
    Needless wakings: 1 (reserve 1)

    Unwatched periods: 2
      day 1 01:00:00  bob  for 0:30:24  after ann crashed  until ann adopted it
      day 1 01:00:00  cy   for 0:30:24  after ann crashed  until ann adopted it

    Short of the reserve: 1
      day 1 01:00:00  for 0:30:29  after ann crashed  until bob woke

    Marked gone: 1
      day 1 01:30:59  dee  by ann  rightly

    Requests: none

    """
}

test "with no other sleeper left, one that came back unheard is woken in time" {
  past = play([
    "machine ann\nmachine bob\nmachine cy\nmachine dee\nset keep_awake 2\nrun 3h",
    "use ann daily 00:00-24:00\nuse bob daily 00:00-24:00",
    "down dee day 1 00:00 for 30m\ndown ann day 1 01:00\ndown bob day 1 01:00",
    "use cy day 1 02:00-02:01\nseed {each(1..=10)}",
  ]).history

  [stretch] = past.shortages.stretches else panic("expected one stretch")
  expect stretch.relief == :woke(3) and stretch.end <= 2h + 90s
  expect past.records[3].needless_wakings == [:second_chance]
}

test "with no crash, news that's lost wakes nobody for the reserve" {
  for seed in 0..200 {
    past = run(Scenario { ..eventful_office(8, 2 + seed % 3, 0, seed), loss: 10.0 }).history
    expect reserve_wakings(past) == 0 and past.shortages.stretches == []
  }
}

// The time allowed starts again at each crash, and whenever a refill becomes possible.
fn is_refilled_in_time(phases: [Phase], reserve: Int) -> Bool {
  var deadline: Duration? = none
  for at in 1..phases.size {
    (before, phase) = (phases[at - 1], phases[at])
    for id, power in phase.powers {
      if power is :crashed and before.powers[id] is not :crashed { deadline = none }
    }

    if 0 < phase.awake() < reserve and phase.powers.size - phase.down() >= reserve {
      due = deadline else (phase.start + 2m + 1m * phase.down())
      if phase.end > due { return false }
      deadline = due
    } else {
      deadline = none
    }
  }

  true
}

// Returns the number of wakings for the reserve.
fn check_refills(
  count: Int,
  keep_awake: Int,
  crashes: Int,
  seed: Int,
  has_presses: Bool = false,
) -> Int {
  plan = eventful_office(count, keep_awake, crashes, seed)
  (phases, past) = phases_of(if has_presses { with_presses(plan) } else { plan })
  expect is_refilled_in_time(phases, min(keep_awake, count))

  // A sleeper's crash empties no place, so it's no excuse for a waking.
  var places_emptied = 0
  for at in 1..phases.size {
    for id, power in phases[at].powers {
      if power is :crashed and phases[at - 1].powers[id] is :awake | :resuming(_) {
        places_emptied += 1
      }
    }
  }

  expect reserve_wakings(past) <= places_emptied
  reserve_wakings(past)
}

test "with no loss, the reserve is refilled in time, by one waking at most for each crash" (
  count: OfficeSize,
  keep_awake: ReserveSize,
  crashes: CrashCount,
  seed: Int,
) {
  _ = check_refills(count, keep_awake, crashes, seed)
}

test "the reserve is refilled in time in 300 small offices, many of which do need a waking" {
  wakings =
    List.filled_by(300, seed => check_refills(5 + seed % 5, 2 + seed % 3, 1 + seed % 7, seed))
  expect wakings.count(count => count > 0) > 100
}

test "presses don't delay a refill of the reserve, or add to its wakings" (
  count: OfficeSize,
  keep_awake: ReserveSize,
  crashes: CrashCount,
  seed: Int,
) {
  _ = check_refills(count, keep_awake, crashes, seed, has_presses: true)
}
