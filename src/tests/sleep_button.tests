// When a press of the sleep button works, and what it can't override.
import ../messages { MachineId }
import ../scenario
import ../simulation { run }
import ./offices {
  AnyReserve, CrashCount, OfficeSize, eventful_office, server_and_desk, with_presses,
}
import ./runs { phases_of, play, report_of }

// Returns each time that a machine fell asleep, rounded down to the minute.
fn bedtimes(lines: [Str], id: MachineId = 1) -> List<Duration> {
  phases = phases_of(scenario.parse(lines.join("\n"))).0
  var times = List<Duration>()
  for at in 1..phases.size {
    if phases[at].powers[id] is :asleep and phases[at - 1].powers[id] is not :asleep {
      times.push(phases[at].start - phases[at].start % 1m)
    }
  }

  times
}

test "a press at the end of a use saves the whole of idle_after" {
  text = """
    delay 1ms
    set idle_after 1h
    machine srv
    use srv daily 00:00-24:00
    machine ann ssh
    machine bob
    sleep ann day 1 01:00
    use ann day 1 00:00-01:00
    use bob day 1 00:00-01:00
    run 4h
    """

  expect report_of(text) == """
    3 machines at day 1 04:00:00, with 0% loss and seed 1

    Machine  Really  Presumed  Watcher  Idle hours  Hours slept  Needless wakings
    srv      awake   awake     -               0.0          0.0                 0
    ann      asleep  asleep    srv             3.0          3.0                 0
    bob      asleep  asleep    srv             3.0          2.0                 0

    Sleep gained: 5.0 of 6.0 idle hours (83%)
    Needless wakings: none

    Unwatched periods: none

    Marked gone: none

    Requests: none

    """
}

test "a press ends the wait after a routine check" {
  text = """
    delay 1ms
    set linger 1h
    set check_every 2h
    machine srv
    use srv daily 00:00-24:00
    machine ann ssh
    sleep ann day 1 02:30:15
    run 5h
    """

  expect report_of(text) == """
    2 machines at day 1 05:00:00, with 0% loss and seed 1

    Machine  Really  Presumed  Watcher  Idle hours  Hours slept  Needless wakings
    srv      awake   awake     -               0.0          0.0                 0
    ann      awake   awake     -               5.0          4.0                 2

    Sleep gained: 4.0 of 5.0 idle hours (80%)
    Needless wakings: 2 (routine check 2)

    Unwatched periods: none

    Marked gone: none

    Requests: none

    """
}

test "a press in the last second of a use is lost, and one at the start of the run works" {
  text = """
    delay 1ms
    set idle_after 1h
    machine srv
    use srv daily 00:00-24:00
    machine ann ssh
    machine bob
    machine cy
    use ann day 1 00:00-01:00
    sleep ann day 1 00:59:59
    sleep bob day 1 00:00
    sleep cy weekdays 24:00
    run 4h
    """

  expect report_of(text) == """
    4 machines at day 1 04:00:00, with 0% loss and seed 1

    Machine  Really  Presumed  Watcher  Idle hours  Hours slept  Needless wakings
    srv      awake   awake     -               0.0          0.0                 0
    ann      asleep  asleep    srv             3.0          2.0                 0
    bob      asleep  asleep    srv             4.0          4.0                 0
    cy       asleep  asleep    srv             4.0          3.0                 0

    Sleep gained: 9.0 of 11.0 idle hours (82%)
    Needless wakings: none

    Unwatched periods: none

    Marked gone: none

    Requests: none

    """
}

test "a press works from the moment that the last use or outage ends, and is lost before then" {
  (lines, bedtime) = each(
    ("sleep desk daily 17:00", 17h),
    ("sleep desk daily 16:59:59", 17h + 10m),
    ("sleep desk daily 09:00", 17h + 10m),
    ("sleep desk daily 17:00\nuse desk day 1 17:00-18:00", 18h + 10m),
    ("sleep desk daily 17:00\nuse desk day 1 16:00-18:00", 18h + 10m),
    ("sleep desk daily 18:00\nuse desk day 1 16:00-18:00", 18h),
    ("sleep desk daily 17:00\ndown desk day 1 16:00 for 1h", 17h),
    ("sleep desk daily 17:00\ndown desk day 1 17:00 for 1h", 18h + 10m),
  )

  expect bedtimes([server_and_desk, "set check_every 1d", lines]) == [10m, bedtime]
}

test "a press does nothing during an outage, and works at its very end" {
  text = """
    delay 1ms
    set idle_after 1h
    machine srv
    use srv daily 00:00-24:00
    machine ann ssh
    machine bob
    sleep ann day 1 01:45
    sleep bob day 1 02:00
    down ann day 1 01:30 for 30m
    down bob day 1 01:30 for 30m
    run 4h
    """

  expect report_of(text) == """
    3 machines at day 1 04:00:00, with 0% loss and seed 1

    Machine  Really  Presumed  Watcher  Idle hours  Hours slept  Needless wakings
    srv      awake   awake     -               0.0          0.0                 0
    ann      asleep  asleep    srv             3.5          1.5                 0
    bob      asleep  asleep    srv             3.5          2.5                 0

    Sleep gained: 4.0 of 7.0 idle hours (57%)
    Needless wakings: none

    Unwatched periods: none

    Marked gone: none

    Requests: none

    """
}

test "a press works at the very end of a resume, and not before" {
  // The request and the wake packet take 1us each.
  (resume_time, bedtime) = each(("4999998us", 1h), ("4999999us", 1h + 1m))
  office = "{server_and_desk}\ndelay 1us\nrun 2h\nset request_attempts 1"
  events = "request desk ssh day 1 01:00\nsleep desk day 1 01:00:05"
  expect bedtimes([office, events, "set resume_time {resume_time}"]) == [10m, bedtime]
}

test "a machine that's pressed as its use ends is expected back for the next one" {
  lines = [server_and_desk, "sleep desk daily 17:00\ndown desk day 1 17:01"]
  verdicts = play([lines.join("\n"), "set check_every 1d\nrun 2d"]).history.verdicts
  expect verdicts.map(verdict => verdict.at) == [24h + 9h + 15m + 35s]
}

test "presses repeat daily or on weekdays" {
  text = """
    delay 1ms
    set idle_after 2h
    set check_every 7d
    machine srv
    use srv daily 00:00-24:00
    machine ann ssh
    use ann daily 09:00-17:00
    sleep ann daily 18:00
    sleep ann weekdays 17:00
    run 8d
    """

  expect report_of(text) == """
    2 machines at day 9 00:00:00, with 0% loss and seed 1

    Machine  Really  Presumed  Watcher  Idle hours  Hours slept  Needless wakings
    srv      awake   awake     -               0.0          0.0                 0
    ann      asleep  asleep    srv           128.0        124.0                 0

    Sleep gained: 124.0 of 128.0 idle hours (97%)
    Needless wakings: none

    Unwatched periods: none

    Marked gone: none

    Requests: none

    """
}

test "a press at 24:00 is at the end of its day, and only a daily one comes as the run starts" {
  (time, bedtime) = each(
    ("daily 00:00", 0s),
    ("daily 24:00", 0s),
    ("weekdays 00:00", 0s),
    ("weekdays 24:00", 24h),
    ("day 1 00:00", 0s),
    ("day 1 24:00", 24h),
    ("day 1000000 24:00", 30h),
  )

  office = "machine ann\nmachine bob\nset idle_after 30h\nset check_every 2d\nrun 31h"
  expect bedtimes([office, "sleep bob {time}"]) == [bedtime]
}

test "a daily press at 24:00 comes on day 1 too, and one on a sleeping or resuming machine is lost" {
  text = """
    delay 1ms
    set idle_after 1h
    machine srv
    use srv daily 00:00-24:00
    machine ann ssh
    sleep ann daily 24:00
    sleep ann day 1 01:30
    request ann ssh day 1 02:00
    sleep ann day 1 02:00:02
    run 5h
    """

  expect report_of(text) == """
    2 machines at day 1 05:00:00, with 0% loss and seed 1

    Machine  Really  Presumed  Watcher  Idle hours  Hours slept  Needless wakings
    srv      awake   awake     -               0.0          0.0                 0
    ann      asleep  asleep    srv             5.0          4.0                 0

    Sleep gained: 4.0 of 5.0 idle hours (80%)
    Needless wakings: none

    Unwatched periods: none

    Marked gone: none

    Requests: 1
      day 1 02:00:00  ann  ssh  served in 6.0s, after srv answered for it

    """
}

test "sleep lines may be repeated and in any order, and a later request gets its whole wait" {
  text = """
    delay 1ms
    set idle_after 1h
    machine srv
    use srv daily 00:00-24:00
    machine ann ssh
    sleep ann day 1 01:12
    sleep ann day 1 00:30
    sleep ann day 1 01:12
    request ann ssh day 1 01:00
    request ann ssh day 1 02:00
    run 5h
    """

  expect report_of(text) == """
    2 machines at day 1 05:00:00, with 0% loss and seed 1

    Machine  Really  Presumed  Watcher  Idle hours  Hours slept  Needless wakings
    srv      awake   awake     -               0.0          0.0                 0
    ann      asleep  asleep    srv             5.0          3.3                 0

    Sleep gained: 3.3 of 5.0 idle hours (66%)
    Needless wakings: none

    Unwatched periods: none

    Marked gone: none

    Requests: 2
      day 1 01:00:00  ann  ssh  served in 6.0s, after srv answered for it
      day 1 02:00:00  ann  ssh  served in 6.0s, after srv answered for it

    """
}

test "repeating presses, or changing their order, changes nothing" (
  count: OfficeSize,
  keep_awake: AnyReserve,
  crashes: CrashCount,
  seed: Int,
) {
  var plan = with_presses(eventful_office(count, keep_awake, crashes, seed))
  plan.loss = 10.0
  before = run(plan).history.records
  for edit machine in plan.machines {
    machine.presses.occasions = machine.presses.occasions.reversed() + machine.presses.occasions
  }

  expect run(plan).history.records == before
}

test "the last machine up outlasts its press, and sleeps once another can take over" {
  office = "machine ann\nmachine bob\nset idle_after 5h\nrun 3h\nuse ann day 1 02:00-03:00"
  expect bedtimes([office, "sleep ann day 1 00:30\nsleep bob day 1 01:00"]) == [2h]
}

test "the last machine up outlasts its press until a neighbor is used" {
  text = """
    delay 1ms
    set idle_after 5h
    machine ann
    machine bob
    sleep ann day 1 00:30
    sleep bob day 1 01:00
    use ann day 1 02:00-03:00
    run 3h
    """

  expect report_of(text) == """
    2 machines at day 1 03:00:00, with 0% loss and seed 1

    Machine  Really  Presumed  Watcher  Idle hours  Hours slept  Needless wakings
    ann      awake   awake     -               2.0          1.5                 0
    bob      asleep  asleep    ann             3.0          1.0                 0

    Sleep gained: 2.5 of 5.0 idle hours (50%)
    Needless wakings: none

    Unwatched periods: none

    Marked gone: none

    Requests: none

    """
}

test "a machine that the reserve needs outlasts its press until a neighbor is used" {
  text = """
    delay 1ms
    set keep_awake 2
    set idle_after 5h
    machine srv
    use srv daily 00:00-24:00
    machine ann ssh
    machine cy
    sleep cy day 1 00:30
    sleep ann day 1 01:00
    use cy day 1 02:00-03:00
    run 3h
    """

  expect report_of(text) == """
    3 machines at day 1 03:00:00, with 0% loss and seed 1, keeping 2 awake

    Machine  Really  Presumed  Watcher  Idle hours  Hours slept  Needless wakings
    srv      awake   awake     -               0.0          0.0                 0
    ann      asleep  asleep    srv             3.0          1.0                 0
    cy       awake   awake     -               2.0          1.5                 0

    Sleep gained: 2.5 of 5.0 idle hours (50%)
    Needless wakings: none

    Unwatched periods: none

    Short of the reserve: none

    Marked gone: none

    Requests: none

    """
}

test "when every button is pressed at once, just the reserve stays up" {
  keep_awake = each(1, 2, 7, 12)
  machines = List.filled_by(12, id => "machine pc{id}\nsleep pc{id} daily 00:02").join("\n")
  outcome = play([machines, "set keep_awake {keep_awake}", "run 5m", "seed {each(1..=3)}"])
  for each in outcome.nodes { expect (each.power is :awake) == (each.id < keep_awake) }
  expect outcome.history.gaps == [] and outcome.history.shortages.stretches == []
}

test "with no loss and no crash, presses cost no watcher, no request and no needless waking" (
  count: OfficeSize,
  keep_awake: AnyReserve,
  seed: Int,
) {
  outcome = run(with_presses(eventful_office(count, keep_awake, 0, seed)))
  past = outcome.history
  expect past.gaps == [] and past.verdicts == [] and past.shortages.stretches == []
  expect outcome.clients.all(asker => asker.status is :served(_))
  expect past.records.all(record => record.needless_wakings == [])
}
