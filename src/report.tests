// The report's layout and wording. The tests of what an office does are in src/tests/.
import ./tests/runs { report_of }

test "a lone machine that's always in use has nothing to report" {
  expect report_of("machine ann\nuse ann daily 00:00-24:00") == """
    1 machine at day 2 00:00:00, with 0% loss and seed 1

    Machine  Really  Presumed  Watcher  Idle hours  Hours slept  Needless wakings
    ann      awake   awake     -               0.0          0.0                 0

    Sleep gained: 0.0 of 0.0 idle hours
    Needless wakings: none

    Unwatched periods: none

    Marked gone: none

    Requests: none

    """
}

test "a report has every section" {
  text = """
    machine ann
    machine bob ssh
    machine cy
    use ann daily 00:00-24:00
    use cy day 1 09:00-10:00
    request bob web day 1 21:00
    request bob ssh day 1 08:00
    request bob ssh day 2 08:00
    down cy day 1 08:30
    down ann day 1 22:00
    """

  expect report_of(text) == """
    3 machines at day 2 00:00:00, with 0% loss and seed 1

    Machine  Really  Presumed  Watcher  Idle hours  Hours slept  Needless wakings
    ann      down    -         -               0.0          0.0                 0
    bob      asleep  -         -              24.0         23.6                 3
    cy       down    -         -               8.5          8.3                 1

    Sleep gained: 31.9 of 32.5 idle hours (98%)
    Needless wakings: 4 (routine check 4)

    Unwatched periods: 1
      day 1 22:00:00  bob  for 2:00:00  after ann crashed  until the run ended

    Marked gone: 1
      day 1 09:15:35  cy  by ann  rightly

    Requests: 2
      day 1 08:00:00  bob  ssh  served in 6.0s, after ann answered for it
      day 1 21:00:00  bob  web  refused by ann: no such service

    """
}

test "each opinion is counted, when neighbors have yet to hear that a machine has woken" {
  text = """
    machine ann
    machine bob
    machine cy
    use ann daily 00:00-24:00
    use bob day 1 01:00-02:00
    use cy day 1 01:30-02:00
    run 90m1us
    """

  expect report_of(text).contains("cy       awake   asleep 2, awake 1  ann")
}

test "a wrong verdict says what the machine was really doing" {
  // The only wake packet is so slow that its wait runs out during the resume.
  text = """
    machine ann
    machine bob
    use ann daily 00:00-24:00
    delay 5s
    set reply_wait 1s
    set wake_attempts 1
    set probe_every 1d
    run 6h10m12s
    """

  printed = report_of(text)
  expect printed.contains("bob      resuming  gone")
  expect printed.contains("day 1 06:10:10  bob  by ann  wrongly: it was resuming\n")
}

test "the report says how a gap ended, and what came of a request that nobody answered" {
  (line, ending) = each(
    ("use bob day 1 03:00-04:00", "bob  for 1:00:00  after ann crashed  until it woke\n"),
    ("down bob day 1 04:00", "bob  for 2:00:00  after ann crashed  until it went down\n"),
    ("request bob ssh day 1 03:00", "day 1 03:00:00  bob  ssh  not served\n"),
    ("request bob ssh day 1 23:59:50", "day 1 23:59:50  bob  ssh  still waiting\n"),
  )

  office = "machine ann\nmachine bob ssh\nuse ann daily 00:00-24:00\ndown ann day 1 02:00\n"
  expect report_of(office + line).contains(ending)
}

test "a carriage return ends a line, and any comment on it" {
  text = "delay 1ms\r# an office\rmachine srv\r\nuse srv daily 00:00-24:00\rmachine ann ssh\n"
    + "machine bob # at the window\ruse ann day 1 0:00-1:00\rrun 3h\r\n"

  expect report_of(text) == """
    3 machines at day 1 03:00:00, with 0% loss and seed 1

    Machine  Really  Presumed  Watcher  Idle hours  Hours slept  Needless wakings
    srv      awake   awake     -               0.0          0.0                 0
    ann      asleep  asleep    srv             2.0          1.8                 0
    bob      asleep  asleep    srv             3.0          2.8                 0

    Sleep gained: 4.7 of 5.0 idle hours (93%)
    Needless wakings: none

    Unwatched periods: none

    Marked gone: none

    Requests: none

    """
}

test "requests are listed by their time, up to the end that the last run line gives" {
  text = """
    delay 1ms
    run 9h
    machine srv
    use srv daily 00:00-24:00
    machine ann ssh
    use ann day 1 00:00-00:40
    use ann day 1 00:20-00:50
    request ann web day 1 02:00
    request ann web day 1 00:55
    request ann ssh day 1 02:59:58
    request ann ssh day 1 03:00
    run 3h
    """

  expect report_of(text) == """
    2 machines at day 1 03:00:00, with 0% loss and seed 1

    Machine  Really    Presumed  Watcher  Idle hours  Hours slept  Needless wakings
    srv      awake     awake     -               0.0          0.0                 0
    ann      resuming  asleep    srv             2.2          2.0                 0

    Sleep gained: 2.0 of 2.2 idle hours (92%)
    Needless wakings: none

    Unwatched periods: none

    Marked gone: none

    Requests: 3
      day 1 00:55:00  ann  web  refused by ann: no such service
      day 1 02:00:00  ann  web  refused by srv: no such service
      day 1 02:59:58  ann  ssh  still waiting, after srv answered for it

    """
}

const readme: [u8] = embed "../README.md"
const small_example: [u8] = embed "../examples/small.txt"

test "README.md shows the small example, and the report that it gives" {
  text = small_example.utf8_lossy()
  expect readme.contains("```text\n{text}```")
  expect readme.contains("```text\n{report_of(text)}```")
}
