fn report_of(text: Str) -> Text {
  plan = scenario.parse(text)
  write(plan, simulation.run(plan))
}

test "a lone machine that's always in use has nothing to report" {
  expect report_of("machine ann\nuse ann daily 00:00-24:00") == """
    1 machine at day 2 00:00:00, with 0% loss and seed 1

    Machine  Really  Presumed  Watcher  Idle hours  Hours slept  Needless wakings
    ann      awake   awake     -               0.0          0.0                 0

    Sleep gained: 0.0 of 0.0 idle hours
    Needless wakings: none

    Unwatched periods: none

    Marked gone: none

    Requests: none

    """
}

test "a report has every section" {
  text = """
    machine ann
    machine bob ssh
    machine cy
    use ann daily 00:00-24:00
    use cy day 1 09:00-10:00
    request bob web day 1 21:00
    request bob ssh day 1 08:00
    request bob ssh day 2 08:00
    down cy day 1 08:30
    down ann day 1 22:00
    """

  expect report_of(text) == """
    3 machines at day 2 00:00:00, with 0% loss and seed 1

    Machine  Really  Presumed  Watcher  Idle hours  Hours slept  Needless wakings
    ann      down    -         -               0.0          0.0                 0
    bob      asleep  -         -              24.0         23.6                 3
    cy       down    -         -               8.5          8.3                 1

    Sleep gained: 31.9 of 32.5 idle hours (98%)
    Needless wakings: 4 (routine check 4)

    Unwatched periods: 1
      day 1 22:00:00  bob  for 2:00:00  after ann crashed  until the run ended

    Marked gone: 1
      day 1 09:15:35  cy  by ann  rightly

    Requests: 2
      day 1 08:00:00  bob  ssh  served in 6.0s, after ann answered for it
      day 1 21:00:00  bob  web  refused by ann: no such service

    """
}

test "each opinion is counted, when neighbors have yet to hear that a machine has woken" {
  text = """
    machine ann
    machine bob
    machine cy
    use ann daily 00:00-24:00
    use bob day 1 01:00-02:00
    use cy day 1 01:30-02:00
    run 90m1us
    """

  expect report_of(text).contains("cy       awake   asleep 2, awake 1  ann")
}

test "a wrong verdict says what the machine was really doing" {
  // The only wake packet is so slow that its wait runs out during the resume.
  text = """
    machine ann
    machine bob
    use ann daily 00:00-24:00
    delay 5s
    set reply_wait 1s
    set wake_attempts 1
    set probe_every 1d
    run 6h10m12s
    """

  printed = report_of(text)
  expect printed.contains("bob      resuming  gone")
  expect printed.contains("day 1 06:10:10  bob  by ann  wrongly: it was resuming\n")
}

test "the report says how a gap ended, and what came of a request that nobody answered" {
  (line, ending) = each(
    ("use bob day 1 03:00-04:00", "bob  for 1:00:00  after ann crashed  until it woke\n"),
    ("down bob day 1 04:00", "bob  for 2:00:00  after ann crashed  until it went down\n"),
    ("request bob ssh day 1 03:00", "day 1 03:00:00  bob  ssh  not served\n"),
    ("request bob ssh day 1 23:59:50", "day 1 23:59:50  bob  ssh  still waiting\n"),
  )

  office = "machine ann\nmachine bob ssh\nuse ann daily 00:00-24:00\ndown ann day 1 02:00\n"
  expect report_of(office + line).contains(ending)
}

test "a daily night shift is under way when the run starts" {
  text = """
    delay 1ms
    machine srv
    machine ann ssh
    machine bob ssh
    machine cy ssh
    use srv daily 00:00-24:00
    use ann daily 22:00-06:00
    use bob weekdays 22:00-06:00
    use cy day 1 22:20-06:00
    """

  expect report_of(text) == """
    4 machines at day 2 00:00:00, with 0% loss and seed 1

    Machine  Really  Presumed  Watcher  Idle hours  Hours slept  Needless wakings
    srv      awake   awake     -               0.0          0.0                 0
    ann      awake   awake     -              16.0         15.8                 2
    bob      awake   awake     -              22.0         21.8                 3
    cy       awake   awake     -              22.3         22.1                 3

    Sleep gained: 59.7 of 60.3 idle hours (99%)
    Needless wakings: 8 (routine check 8)

    Unwatched periods: none

    Marked gone: none

    Requests: none

    """
}

test "the last of 100 machines is found when it crashes while it's awake" {
  names = List.filled_by(99, at => "pc{at + 1}")
  text = """
    delay 1ms
    set probe_every 50ms
    set idle_after 10s
    set handover_retry 100ms
    machine srv
    {names.map(name => "machine {name}").join("\n")}
    use srv daily 00:00-24:00
    use pc99 day 1 00:02-01:00
    down pc99 day 1 00:03
    run 440s
    """

  sleepers = names[..98].map(
    name => name.pad_end(9) + "asleep  asleep    srv             0.1          0.1                 0"
  )

  expect report_of(text) == """
    100 machines at day 1 00:07:20, with 0% loss and seed 1

    Machine  Really  Presumed  Watcher  Idle hours  Hours slept  Needless wakings
    srv      awake   awake     -               0.0          0.0                 0
    {sleepers.join("\n")}
    pc99     down    gone      -               0.0          0.0                 0

    Sleep gained: 11.7 of 12.0 idle hours (98%)
    Needless wakings: none

    Unwatched periods: none

    Marked gone: 1
      day 1 00:03:59  pc99  by srv  rightly

    Requests: none

    """
}

// If ann is down by 01:00, she is marked gone then, and bob sleeps through that.
const missed_verdict = """
  delay 1ms
  machine srv
  machine ann ssh
  machine bob ssh
  use bob day 1 00:00-00:20
  use bob day 1 02:00-12:00
  request ann ssh day 1 01:00
  """

test "a machine stays gone when a neighbor has slept through the verdict" {
  text = """
    {missed_verdict}
    use srv daily 00:00-24:00
    down ann day 1 00:48
    run 3h
    """

  expect report_of(text) == """
    3 machines at day 1 03:00:00, with 0% loss and seed 1

    Machine  Really  Presumed  Watcher  Idle hours  Hours slept  Needless wakings
    srv      awake   awake     -               0.0          0.0                 0
    ann      down    gone      -               0.8          0.6                 0
    bob      awake   awake     -               1.7          1.5                 0

    Sleep gained: 2.1 of 2.5 idle hours (86%)
    Needless wakings: none

    Unwatched periods: none

    Marked gone: 1
      day 1 01:00:35  ann  by srv  rightly

    Requests: 1
      day 1 01:00:00  ann  ssh  not served, after srv answered for it

    """
}

test "nobody answers a later request for a machine that's gone" {
  text = """
    {missed_verdict}
    use srv daily 00:00-24:00
    down ann day 1 00:48
    request ann ssh day 1 04:00
    run 5h
    """

  expect report_of(text) == """
    3 machines at day 1 05:00:00, with 0% loss and seed 1

    Machine  Really  Presumed  Watcher  Idle hours  Hours slept  Needless wakings
    srv      awake   awake     -               0.0          0.0                 0
    ann      down    gone      -               0.8          0.6                 0
    bob      awake   awake     -               1.7          1.5                 0

    Sleep gained: 2.1 of 2.5 idle hours (86%)
    Needless wakings: none

    Unwatched periods: none

    Marked gone: 1
      day 1 01:00:35  ann  by srv  rightly

    Requests: 2
      day 1 01:00:00  ann  ssh  not served, after srv answered for it
      day 1 04:00:00  ann  ssh  not served

    """
}

test "a machine stays gone when the one that marked it has gone to sleep" {
  text = """
    {missed_verdict}
    use srv day 1 00:00-01:30
    down ann day 1 00:48
    run 4h
    """

  expect report_of(text) == """
    3 machines at day 1 04:00:00, with 0% loss and seed 1

    Machine  Really  Presumed  Watcher  Idle hours  Hours slept  Needless wakings
    srv      asleep  asleep    bob             2.5          2.0                 0
    ann      down    gone      -               0.8          0.6                 0
    bob      awake   awake     -               1.7          1.5                 0

    Sleep gained: 4.1 of 5.0 idle hours (83%)
    Needless wakings: none

    Unwatched periods: none

    Marked gone: 1
      day 1 01:00:35  ann  by srv  rightly

    Requests: 1
      day 1 01:00:00  ann  ssh  not served, after srv answered for it

    """
}

test "a machine that restarts after a verdict is watched like any other" {
  text = """
    {missed_verdict}
    use srv day 1 00:00-01:30
    down ann day 1 00:48 for 3h
    request ann ssh day 1 05:00
    run 6h
    """

  expect report_of(text) == """
    3 machines at day 1 06:00:00, with 0% loss and seed 1

    Machine  Really  Presumed  Watcher  Idle hours  Hours slept  Needless wakings
    srv      asleep  asleep    bob             4.5          4.0                 0
    ann      asleep  asleep    bob             3.0          2.5                 0
    bob      awake   awake     -               1.7          1.5                 0

    Sleep gained: 8.0 of 9.2 idle hours (87%)
    Needless wakings: none

    Unwatched periods: none

    Marked gone: 1
      day 1 01:00:35  ann  by srv  rightly

    Requests: 2
      day 1 01:00:00  ann  ssh  not served, after srv answered for it
      day 1 05:00:00  ann  ssh  served in 6.0s, after bob answered for it

    """
}

test "a sleeper that's adopted after its watcher's crash isn't woken" {
  text = """
    delay 1ms
    set probe_every 50ms
    machine srv
    machine ann ssh
    machine bob ssh
    use srv daily 00:00-24:00
    use bob day 1 00:24-12:00
    down srv day 1 00:40
    run 1h
    """

  expect report_of(text) == """
    3 machines at day 1 01:00:00, with 0% loss and seed 1

    Machine  Really  Presumed  Watcher  Idle hours  Hours slept  Needless wakings
    srv      down    gone      -               0.0          0.0                 0
    ann      asleep  asleep    bob             1.0          0.8                 0
    bob      awake   awake     -               0.4          0.2                 0

    Sleep gained: 1.1 of 1.4 idle hours (76%)
    Needless wakings: none

    Unwatched periods: 1
      day 1 00:40:00  ann  for 0:00:24  after srv crashed  until bob adopted it

    Marked gone: 1
      day 1 00:40:59  srv  by bob  rightly

    Requests: none

    """
}

test "a machine that's woken for a request relieves the last of the reserve" {
  text = """
    delay 1ms
    set keep_awake 2
    machine ann
    machine bob
    machine cy ssh
    request cy ssh day 1 01:00
    run 3h
    """

  expect report_of(text) == """
    3 machines at day 1 03:00:00, with 0% loss and seed 1, keeping 2 awake

    Machine  Really  Presumed  Watcher  Idle hours  Hours slept  Needless wakings
    ann      awake   awake     -               3.0          0.0                 0
    bob      asleep  asleep    ann             3.0          2.0                 0
    cy       awake   awake     -               3.0          0.8                 0

    Sleep gained: 2.8 of 9.0 idle hours (31%)
    Needless wakings: none

    Unwatched periods: none

    Short of the reserve: none

    Marked gone: none

    Requests: 1
      day 1 01:00:00  cy  ssh  served in 6.0s, after ann answered for it

    """
}

test "the reserve sleeps as others are used, and the first listed of those takes the sleepers" {
  text = """
    delay 1ms
    set keep_awake 3
    machine ann
    machine bob ssh
    machine cy ssh
    machine dee
    machine eve
    machine fay
    machine gus
    use dee day 1 01:00-09:00
    use eve day 1 02:00-09:00
    use fay day 1 02:48-09:00
    run 4h
    """

  expect report_of(text) == """
    7 machines at day 1 04:00:00, with 0% loss and seed 1, keeping 3 awake

    Machine  Really  Presumed  Watcher  Idle hours  Hours slept  Needless wakings
    ann      asleep  asleep    dee             4.0          1.2                 0
    bob      asleep  asleep    dee             4.0          2.0                 0
    cy       asleep  asleep    dee             4.0          3.0                 0
    dee      awake   awake     -               1.0          0.8                 0
    eve      awake   awake     -               2.0          1.8                 0
    fay      awake   awake     -               2.8          2.6                 0
    gus      asleep  asleep    dee             4.0          3.8                 0

    Sleep gained: 15.3 of 21.8 idle hours (70%)
    Needless wakings: none

    Unwatched periods: none

    Short of the reserve: none

    Marked gone: none

    Requests: none

    """
}

test "an office that's smaller than its reserve never sleeps, and is short when one is down" {
  text = """
    delay 1ms
    set probe_every 20ms
    set keep_awake 3
    machine ann
    machine bob
    down bob day 1 01:00 for 30m
    down ann day 1 02:30
    run 3h
    """

  expect report_of(text) == """
    2 machines at day 1 03:00:00, with 0% loss and seed 1, keeping 3 awake

    Machine  Really  Presumed  Watcher  Idle hours  Hours slept  Needless wakings
    ann      down    gone      -               2.5          0.0                 0
    bob      awake   awake     -               2.5          0.0                 0

    Sleep gained: 0.0 of 5.0 idle hours (0%)
    Needless wakings: none

    Unwatched periods: none

    Short of the reserve: 2
      day 1 01:00:00  for 0:30:00  after bob crashed  until bob restarted
      day 1 02:30:00  for 0:30:00  after ann crashed  until the run ended

    Marked gone: 2
      day 1 01:00:59  bob  by ann  rightly
      day 1 02:30:59  ann  by bob  rightly

    Requests: none

    """
}

test "a sleeper whose watcher crashed is adopted, and then woken for the reserve" {
  text = """
    delay 1ms
    set probe_every 20ms
    set keep_awake 2
    machine ann
    machine bob ssh
    machine cy ssh
    machine dee
    use dee day 1 00:30-00:36
    down ann day 1 01:00
    request cy ssh day 1 01:30
    run 2h16m
    """

  expect report_of(text) == """
    4 machines at day 1 02:16:00, with 0% loss and seed 1, keeping 2 awake

    Machine  Really  Presumed  Watcher  Idle hours  Hours slept  Needless wakings
    ann      down    gone      -               1.0          0.0                 0
    bob      awake   awake     -               2.3          0.5                 1
    cy       awake   awake     -               2.3          1.3                 0
    dee      asleep  asleep    bob             2.2          1.1                 0

    Sleep gained: 2.9 of 7.7 idle hours (38%)
    Needless wakings: 1 (reserve 1)

    Unwatched periods: 2
      day 1 01:00:00  bob  for 0:00:24  after ann crashed  until dee adopted it
      day 1 01:00:00  cy   for 0:00:24  after ann crashed  until dee adopted it

    Short of the reserve: 1
      day 1 01:00:00  for 0:00:29  after ann crashed  until bob woke

    Marked gone: 1
      day 1 01:00:59  ann  by dee  rightly

    Requests: 1
      day 1 01:30:00  cy  ssh  served in 6.0s, after dee answered for it

    """
}

test "the next sleeper is tried only when the first is marked gone, at its own pace" {
  text = """
    delay 1ms
    set probe_every 20ms
    set keep_awake 2
    machine ann
    machine bob ssh
    machine cy ssh
    machine dee
    machine eve
    use dee day 1 00:30-09:00
    down bob day 1 00:48
    down dee day 1 01:00
    request bob ssh day 1 01:00:10
    run 2h30m
    """

  expect report_of(text) == """
    5 machines at day 1 02:30:00, with 0% loss and seed 1, keeping 2 awake

    Machine  Really  Presumed  Watcher  Idle hours  Hours slept  Needless wakings
    ann      awake   awake     -               2.5          0.0                 0
    bob      down    gone      -               0.8          0.3                 0
    cy       awake   awake     -               2.5          0.8                 1
    dee      down    gone      -               0.5          0.3                 0
    eve      asleep  asleep    ann             2.5          2.3                 0

    Sleep gained: 3.8 of 8.8 idle hours (43%)
    Needless wakings: 1 (reserve 1)

    Unwatched periods: none

    Short of the reserve: 1
      day 1 01:00:00  for 0:00:50  after dee crashed  until cy woke

    Marked gone: 2
      day 1 01:00:45  bob  by ann  rightly
      day 1 01:00:59  dee  by ann  rightly

    Requests: 1
      day 1 01:00:10  bob  ssh  not served, after ann answered for it

    """
}

test "when the whole reserve crashes, the first to restart refills it" {
  text = """
    delay 1ms
    set probe_every 20ms
    set keep_awake 2
    machine ann
    machine bob ssh
    machine cy ssh
    machine dee
    use dee day 1 00:30-09:00
    down dee day 1 01:00
    down ann day 1 01:00 for 30m
    run 2h40m
    """

  expect report_of(text) == """
    4 machines at day 1 02:40:00, with 0% loss and seed 1, keeping 2 awake

    Machine  Really  Presumed  Watcher  Idle hours  Hours slept  Needless wakings
    ann      awake   awake     -               2.2          0.0                 0
    bob      awake   awake     -               2.7          1.0                 1
    cy       asleep  asleep    ann             2.7          2.5                 0
    dee      down    gone      -               0.5          0.3                 0

    Sleep gained: 3.8 of 8.0 idle hours (48%)
    Needless wakings: 1 (reserve 1)

    Unwatched periods: 2
      day 1 01:00:00  bob  for 0:30:24  after ann crashed  until ann adopted it
      day 1 01:00:00  cy   for 0:30:24  after ann crashed  until ann adopted it

    Short of the reserve: 1
      day 1 01:00:00  for 0:30:29  after ann crashed  until bob woke

    Marked gone: 1
      day 1 01:30:59  dee  by ann  rightly

    Requests: none

    """
}

test "a sleeper is woken only for the crash that leaves too few" {
  text = """
    delay 1ms
    set probe_every 20ms
    set keep_awake 2
    machine ann
    machine bob ssh
    machine cy ssh
    machine dee
    machine eve
    use ann daily 00:00-24:00
    use dee day 1 00:30-09:00
    use eve day 1 00:40-09:00
    down eve day 1 00:50
    down dee day 1 01:00
    run 2h16m
    """

  expect report_of(text) == """
    5 machines at day 1 02:16:00, with 0% loss and seed 1, keeping 2 awake

    Machine  Really  Presumed  Watcher  Idle hours  Hours slept  Needless wakings
    ann      awake   awake     -               0.0          0.0                 0
    bob      awake   awake     -               2.3          0.5                 1
    cy       asleep  asleep    ann             2.3          2.1                 0
    dee      down    gone      -               0.5          0.3                 0
    eve      down    gone      -               0.7          0.5                 0

    Sleep gained: 3.4 of 5.7 idle hours (60%)
    Needless wakings: 1 (reserve 1)

    Unwatched periods: none

    Short of the reserve: 1
      day 1 01:00:00  for 0:00:29  after dee crashed  until bob woke

    Marked gone: 2
      day 1 00:50:59  eve  by ann  rightly
      day 1 01:00:59  dee  by ann  rightly

    Requests: none

    """
}

test "a press at the end of a use saves the whole of idle_after" {
  text = """
    delay 1ms
    set idle_after 1h
    machine srv
    use srv daily 00:00-24:00
    machine ann ssh
    machine bob
    sleep ann day 1 01:00
    use ann day 1 00:00-01:00
    use bob day 1 00:00-01:00
    run 4h
    """

  expect report_of(text) == """
    3 machines at day 1 04:00:00, with 0% loss and seed 1

    Machine  Really  Presumed  Watcher  Idle hours  Hours slept  Needless wakings
    srv      awake   awake     -               0.0          0.0                 0
    ann      asleep  asleep    srv             3.0          3.0                 0
    bob      asleep  asleep    srv             3.0          2.0                 0

    Sleep gained: 5.0 of 6.0 idle hours (83%)
    Needless wakings: none

    Unwatched periods: none

    Marked gone: none

    Requests: none

    """
}

test "presses repeat daily or on weekdays" {
  text = """
    delay 1ms
    set idle_after 2h
    set check_every 7d
    machine srv
    use srv daily 00:00-24:00
    machine ann ssh
    use ann daily 09:00-17:00
    sleep ann daily 18:00
    sleep ann weekdays 17:00
    run 8d
    """

  expect report_of(text) == """
    2 machines at day 9 00:00:00, with 0% loss and seed 1

    Machine  Really  Presumed  Watcher  Idle hours  Hours slept  Needless wakings
    srv      awake   awake     -               0.0          0.0                 0
    ann      asleep  asleep    srv           128.0        124.0                 0

    Sleep gained: 124.0 of 128.0 idle hours (97%)
    Needless wakings: none

    Unwatched periods: none

    Marked gone: none

    Requests: none

    """
}

test "sleep lines may be repeated and in any order, and a later request gets its whole wait" {
  text = """
    delay 1ms
    set idle_after 1h
    machine srv
    use srv daily 00:00-24:00
    machine ann ssh
    sleep ann day 1 01:12
    sleep ann day 1 00:30
    sleep ann day 1 01:12
    request ann ssh day 1 01:00
    request ann ssh day 1 02:00
    run 5h
    """

  expect report_of(text) == """
    2 machines at day 1 05:00:00, with 0% loss and seed 1

    Machine  Really  Presumed  Watcher  Idle hours  Hours slept  Needless wakings
    srv      awake   awake     -               0.0          0.0                 0
    ann      asleep  asleep    srv             5.0          3.3                 0

    Sleep gained: 3.3 of 5.0 idle hours (66%)
    Needless wakings: none

    Unwatched periods: none

    Marked gone: none

    Requests: 2
      day 1 01:00:00  ann  ssh  served in 6.0s, after srv answered for it
      day 1 02:00:00  ann  ssh  served in 6.0s, after srv answered for it

    """
}

test "a press ends the wait after a routine check" {
  text = """
    delay 1ms
    set linger 1h
    set check_every 2h
    machine srv
    use srv daily 00:00-24:00
    machine ann ssh
    sleep ann day 1 02:30:15
    run 5h
    """

  expect report_of(text) == """
    2 machines at day 1 05:00:00, with 0% loss and seed 1

    Machine  Really  Presumed  Watcher  Idle hours  Hours slept  Needless wakings
    srv      awake   awake     -               0.0          0.0                 0
    ann      awake   awake     -               5.0          4.0                 2

    Sleep gained: 4.0 of 5.0 idle hours (80%)
    Needless wakings: 2 (routine check 2)

    Unwatched periods: none

    Marked gone: none

    Requests: none

    """
}

test "a daily press at 24:00 comes on day 1 too, and one on a sleeping or resuming machine is lost" {
  text = """
    delay 1ms
    set idle_after 1h
    machine srv
    use srv daily 00:00-24:00
    machine ann ssh
    sleep ann daily 24:00
    sleep ann day 1 01:30
    request ann ssh day 1 02:00
    sleep ann day 1 02:00:02
    run 5h
    """

  expect report_of(text) == """
    2 machines at day 1 05:00:00, with 0% loss and seed 1

    Machine  Really  Presumed  Watcher  Idle hours  Hours slept  Needless wakings
    srv      awake   awake     -               0.0          0.0                 0
    ann      asleep  asleep    srv             5.0          4.0                 0

    Sleep gained: 4.0 of 5.0 idle hours (80%)
    Needless wakings: none

    Unwatched periods: none

    Marked gone: none

    Requests: 1
      day 1 02:00:00  ann  ssh  served in 6.0s, after srv answered for it

    """
}

test "a press does nothing during an outage, and works at its very end" {
  text = """
    delay 1ms
    set idle_after 1h
    machine srv
    use srv daily 00:00-24:00
    machine ann ssh
    machine bob
    sleep ann day 1 01:45
    sleep bob day 1 02:00
    down ann day 1 01:30 for 30m
    down bob day 1 01:30 for 30m
    run 4h
    """

  expect report_of(text) == """
    3 machines at day 1 04:00:00, with 0% loss and seed 1

    Machine  Really  Presumed  Watcher  Idle hours  Hours slept  Needless wakings
    srv      awake   awake     -               0.0          0.0                 0
    ann      asleep  asleep    srv             3.5          1.5                 0
    bob      asleep  asleep    srv             3.5          2.5                 0

    Sleep gained: 4.0 of 7.0 idle hours (57%)
    Needless wakings: none

    Unwatched periods: none

    Marked gone: none

    Requests: none

    """
}

test "all who hear a verdict presume the machine gone, whichever of them spoke to it last" {
  office = List.filled_by(5, at => "machine m{at + 1}\nuse m{at + 1} weekdays 09:00-17:00")
  printed = report_of(office.join("\n") + "\ndown m5 day 1 10:04\nrun 10h15m")
  expect printed.contains("m5       down    gone      -")
  expect printed.contains("Marked gone: 1\n  day 1 10:05:59  m5  by m1  rightly\n")
}

test "with a reserve, all presume a machine gone as soon as they hear the verdict" {
  text = """
    delay 1ms
    set keep_awake 2
    machine ann
    machine bob
    machine cy
    use ann daily 00:00-24:00
    use bob daily 00:00-24:00
    use cy day 1 00:00-00:02
    use cy day 1 02:06:40-09:00
    down ann day 1 03:00:50
    run 3h2m2s
    """

  expect report_of(text) == """
    3 machines at day 1 03:02:02, with 0% loss and seed 1, keeping 2 awake

    Machine  Really  Presumed  Watcher  Idle hours  Hours slept  Needless wakings
    ann      down    gone      -               0.0          0.0                 0
    bob      awake   awake     -               0.0          0.0                 0
    cy       awake   awake     -               2.1          1.9                 0

    Sleep gained: 1.9 of 2.1 idle hours (92%)
    Needless wakings: none

    Unwatched periods: none

    Short of the reserve: none

    Marked gone: 1
      day 1 03:01:59  ann  by bob  rightly

    Requests: none

    """
}

test "a machine that dies awake is soon marked gone, though a neighbor has its earlier note" {
  text = """
    machine srv
    machine ann ssh
    machine bob
    use srv daily 00:00-24:00
    use bob day 1 00:00-00:20
    use bob day 1 01:02-12:00
    request ann ssh day 1 01:00
    down ann day 1 01:02
    seed {each(1..=8)}
    run 7h
    """

  printed = report_of(text)
  expect printed.contains("ann      down    gone      -")
  [verdict] = printed.lines().filter(line => line.ends_with("rightly")) else panic("expected one")
  expect verdict.starts_with("  day 1 01:0") and verdict.ends_with("  ann  by srv  rightly")
}

test "an earlier note doesn't delay the verdict of a neighbor that knew better before it slept" {
  text = """
    delay 1ms
    set probe_every 50ms
    machine ann ssh
    machine bob
    machine cy
    use bob day 1 00:00-00:20
    use cy day 1 00:00-01:00
    request ann ssh day 1 01:08
    down ann day 1 01:24
    use bob day 1 02:00-09:00
    use cy day 1 02:00:10-09:00
    run 2h30m
    """

  expect report_of(text) == """
    3 machines at day 1 02:30:00, with 0% loss and seed 1

    Machine  Really  Presumed  Watcher  Idle hours  Hours slept  Needless wakings
    ann      down    gone      -               1.4          1.0                 0
    bob      awake   awake     -               1.7          1.5                 0
    cy       awake   awake     -               1.0          0.8                 0

    Sleep gained: 3.3 of 4.1 idle hours (81%)
    Needless wakings: none

    Unwatched periods: 2
      day 1 01:24:00  bob  for 0:36:00  after ann crashed  until it woke
      day 1 01:24:00  cy   for 0:36:10  after ann crashed  until it woke

    Marked gone: 1
      day 1 02:01:09  ann  by cy  rightly

    Requests: 1
      day 1 01:08:00  ann  ssh  served in 6.0s, after cy answered for it

    """
}

test "an earlier note doesn't delay the verdict of a neighbor that's handed it" {
  text = """
    delay 1ms
    set probe_every 50ms
    machine ann ssh
    machine bob
    machine cy
    use bob day 1 00:00-00:20
    use cy day 1 00:00-01:00
    request ann ssh day 1 01:08
    down ann day 1 01:24
    use bob day 1 02:00-02:00:25
    sleep bob day 1 02:00:25
    use cy day 1 02:00:10-09:00
    run 2h30m
    """

  expect report_of(text).contains("Marked gone: 1\n  day 1 02:01:09  ann  by cy  rightly\n")
}

test "a power cut leaves unwatched only the sleeper that outlasts its watcher" {
  text = """
    delay 1ms
    machine srv
    use srv daily 00:00-24:00
    machine ann ssh
    machine bob
    machine cy
    down srv day 1 02:00 for 1h
    down ann day 1 02:00 for 1h
    down bob day 1 02:00 for 1h
    down cy day 1 02:00:01 for 59m59s
    run 4h
    """

  expect report_of(text) == """
    4 machines at day 1 04:00:00, with 0% loss and seed 1

    Machine  Really  Presumed  Watcher  Idle hours  Hours slept  Needless wakings
    srv      awake   awake     -               0.0          0.0                 0
    ann      asleep  asleep    srv             3.0          2.7                 0
    bob      asleep  asleep    srv             3.0          2.7                 0
    cy       asleep  asleep    srv             3.0          2.7                 0

    Sleep gained: 8.0 of 9.0 idle hours (89%)
    Needless wakings: none

    Unwatched periods: 1
      day 1 02:00:00  cy  for 0:00:01  after srv crashed  until it went down

    Marked gone: none

    Requests: none

    """
}

test "a sleeper that's used just as its watcher crashes was never unwatched" {
  text = """
    delay 1ms
    set probe_every 50ms
    machine ann
    machine bob
    use bob day 1 02:00-03:00
    down ann day 1 02:00
    run 3h
    """

  expect report_of(text) == """
    2 machines at day 1 03:00:00, with 0% loss and seed 1

    Machine  Really  Presumed  Watcher  Idle hours  Hours slept  Needless wakings
    ann      down    gone      -               2.0          0.0                 0
    bob      awake   awake     -               2.0          1.8                 0

    Sleep gained: 1.8 of 4.0 idle hours (46%)
    Needless wakings: none

    Unwatched periods: none

    Marked gone: 1
      day 1 02:00:59  ann  by bob  rightly

    Requests: none

    """
}

test "a carriage return ends a line, and any comment on it" {
  text = "delay 1ms\r# an office\rmachine srv\r\nuse srv daily 00:00-24:00\rmachine ann ssh\n"
    + "machine bob # at the window\ruse ann day 1 0:00-1:00\rrun 3h\r\n"

  expect report_of(text) == """
    3 machines at day 1 03:00:00, with 0% loss and seed 1

    Machine  Really  Presumed  Watcher  Idle hours  Hours slept  Needless wakings
    srv      awake   awake     -               0.0          0.0                 0
    ann      asleep  asleep    srv             2.0          1.8                 0
    bob      asleep  asleep    srv             3.0          2.8                 0

    Sleep gained: 4.7 of 5.0 idle hours (93%)
    Needless wakings: none

    Unwatched periods: none

    Marked gone: none

    Requests: none

    """
}

test "a sleeper that's woken for a request stays up for the client's next try" {
  text = """
    delay 1ms
    set reply_wait 90s
    machine srv
    use srv daily 00:00-24:00
    machine ann ssh
    request ann ssh day 1 01:00
    run 3h
    """

  expect report_of(text) == """
    2 machines at day 1 03:00:00, with 0% loss and seed 1

    Machine  Really  Presumed  Watcher  Idle hours  Hours slept  Needless wakings
    srv      awake   awake     -               0.0          0.0                 0
    ann      asleep  asleep    srv             3.0          2.6                 0

    Sleep gained: 2.6 of 3.0 idle hours (88%)
    Needless wakings: none

    Unwatched periods: none

    Marked gone: none

    Requests: 1
      day 1 01:00:00  ann  ssh  served in 90.0s, after srv answered for it

    """
}

test "a routine check keeps to linger, however long a client would wait" {
  text = """
    delay 1ms
    set reply_wait 30m
    set idle_after 11m
    set check_every 2h
    machine srv
    use srv daily 00:00-24:00
    machine ann ssh
    request ann ssh day 1 01:00
    run 5h
    """

  expect report_of(text) == """
    2 machines at day 1 05:00:00, with 0% loss and seed 1

    Machine  Really  Presumed  Watcher  Idle hours  Hours slept  Needless wakings
    srv      awake   awake     -               0.0          0.0                 0
    ann      asleep  asleep    srv             5.0          4.1                 1

    Sleep gained: 4.1 of 5.0 idle hours (82%)
    Needless wakings: 1 (routine check 1)

    Unwatched periods: none

    Marked gone: none

    Requests: 1
      day 1 01:00:00  ann  ssh  served in 1800.0s, after srv answered for it

    """
}

test "a press in the last second of a use is lost, and one at the start of the run works" {
  text = """
    delay 1ms
    set idle_after 1h
    machine srv
    use srv daily 00:00-24:00
    machine ann ssh
    machine bob
    machine cy
    use ann day 1 00:00-01:00
    sleep ann day 1 00:59:59
    sleep bob day 1 00:00
    sleep cy weekdays 24:00
    run 4h
    """

  expect report_of(text) == """
    4 machines at day 1 04:00:00, with 0% loss and seed 1

    Machine  Really  Presumed  Watcher  Idle hours  Hours slept  Needless wakings
    srv      awake   awake     -               0.0          0.0                 0
    ann      asleep  asleep    srv             3.0          2.0                 0
    bob      asleep  asleep    srv             4.0          4.0                 0
    cy       asleep  asleep    srv             4.0          3.0                 0

    Sleep gained: 9.0 of 11.0 idle hours (82%)
    Needless wakings: none

    Unwatched periods: none

    Marked gone: none

    Requests: none

    """
}

test "the last machine up outlasts its press until a neighbor is used" {
  text = """
    delay 1ms
    set idle_after 5h
    machine ann
    machine bob
    sleep ann day 1 00:30
    sleep bob day 1 01:00
    use ann day 1 02:00-03:00
    run 3h
    """

  expect report_of(text) == """
    2 machines at day 1 03:00:00, with 0% loss and seed 1

    Machine  Really  Presumed  Watcher  Idle hours  Hours slept  Needless wakings
    ann      awake   awake     -               2.0          1.5                 0
    bob      asleep  asleep    ann             3.0          1.0                 0

    Sleep gained: 2.5 of 5.0 idle hours (50%)
    Needless wakings: none

    Unwatched periods: none

    Marked gone: none

    Requests: none

    """
}

test "a machine that the reserve needs outlasts its press until a neighbor is used" {
  text = """
    delay 1ms
    set keep_awake 2
    set idle_after 5h
    machine srv
    use srv daily 00:00-24:00
    machine ann ssh
    machine cy
    sleep cy day 1 00:30
    sleep ann day 1 01:00
    use cy day 1 02:00-03:00
    run 3h
    """

  expect report_of(text) == """
    3 machines at day 1 03:00:00, with 0% loss and seed 1, keeping 2 awake

    Machine  Really  Presumed  Watcher  Idle hours  Hours slept  Needless wakings
    srv      awake   awake     -               0.0          0.0                 0
    ann      asleep  asleep    srv             3.0          1.0                 0
    cy       awake   awake     -               2.0          1.5                 0

    Sleep gained: 2.5 of 5.0 idle hours (50%)
    Needless wakings: none

    Unwatched periods: none

    Short of the reserve: none

    Marked gone: none

    Requests: none

    """
}

test "a request that comes during a routine resume keeps the machine up for the client's next try" {
  text = """
    delay 1ms
    set reply_wait 30m
    set resume_time 40m
    set check_every 2h
    set probe_every 1d
    machine srv
    use srv daily 00:00-24:00
    machine ann ssh
    request ann ssh day 1 02:35
    run 4h2m
    """

  expect report_of(text) == """
    2 machines at day 1 04:02:00, with 0% loss and seed 1

    Machine  Really  Presumed  Watcher  Idle hours  Hours slept  Needless wakings
    srv      awake   awake     -               0.0          0.0                 0
    ann      asleep  asleep    srv             4.0          2.7                 1

    Sleep gained: 2.7 of 4.0 idle hours (67%)
    Needless wakings: 1 (routine check 1)

    Unwatched periods: none

    Marked gone: none

    Requests: 1
      day 1 02:35:00  ann  ssh  served in 1800.0s, after srv answered for it

    """
}

test "an unwatched period of under a second is listed as 0:00:00" {
  text = """
    delay 1ms
    set reply_wait 10ms
    set probe_every 20ms
    machine srv
    use srv daily 00:00-24:00
    machine ann ssh
    machine bob
    use bob day 1 00:24-09:00
    down srv day 1 00:40
    run 2h
    """

  expect report_of(text) == """
    3 machines at day 1 02:00:00, with 0% loss and seed 1

    Machine  Really  Presumed  Watcher  Idle hours  Hours slept  Needless wakings
    srv      down    gone      -               0.0          0.0                 0
    ann      asleep  asleep    bob             2.0          1.8                 0
    bob      awake   awake     -               0.4          0.2                 0

    Sleep gained: 2.1 of 2.4 idle hours (86%)
    Needless wakings: none

    Unwatched periods: 1
      day 1 00:40:00  ann  for 0:00:00  after srv crashed  until bob adopted it

    Marked gone: 1
      day 1 00:40:05  srv  by bob  rightly

    Requests: none

    """
}

test "requests are listed by their time, up to the end that the last run line gives" {
  text = """
    delay 1ms
    run 9h
    machine srv
    use srv daily 00:00-24:00
    machine ann ssh
    use ann day 1 00:00-00:40
    use ann day 1 00:20-00:50
    request ann web day 1 02:00
    request ann web day 1 00:55
    request ann ssh day 1 02:59:58
    request ann ssh day 1 03:00
    run 3h
    """

  expect report_of(text) == """
    2 machines at day 1 03:00:00, with 0% loss and seed 1

    Machine  Really    Presumed  Watcher  Idle hours  Hours slept  Needless wakings
    srv      awake     awake     -               0.0          0.0                 0
    ann      resuming  asleep    srv             2.2          2.0                 0

    Sleep gained: 2.0 of 2.2 idle hours (92%)
    Needless wakings: none

    Unwatched periods: none

    Marked gone: none

    Requests: 3
      day 1 00:55:00  ann  web  refused by ann: no such service
      day 1 02:00:00  ann  web  refused by srv: no such service
      day 1 02:59:58  ann  ssh  still waiting, after srv answered for it

    """
}

test "a machine that slept through a verdict presumes what it did before" {
  text = """
    delay 1ms
    machine srv
    use srv daily 00:00-24:00
    machine ann ssh
    machine bob
    use ann day 1 01:00-09:00
    down ann day 1 00:48
    use bob day 1 00:00-00:20
    use bob day 1 02:00-09:00
    run 2h10s
    """

  expect report_of(text) == """
    3 machines at day 1 02:00:10, with 0% loss and seed 1

    Machine  Really  Presumed          Watcher  Idle hours  Hours slept  Needless wakings
    srv      awake   awake             -               0.0          0.0                 0
    ann      down    asleep 1, gone 1  -               0.8          0.6                 0
    bob      awake   awake             -               1.7          1.5                 0

    Sleep gained: 2.1 of 2.5 idle hours (86%)
    Needless wakings: none

    Unwatched periods: none

    Marked gone: 1
      day 1 01:15:35  ann  by srv  rightly

    Requests: none

    """
}
