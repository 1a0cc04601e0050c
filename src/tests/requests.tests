// Clients that ask for a machine's services, and the wakings that they cause.
import ../client { Client }
import ./offices { Seconds, server_and_desk }
import ./runs { play, report_of }

fn ask(service: Str, time: Str, more: Str = "") -> Client {
  play([server_and_desk, "request desk {service} day 1 {time}", more]).clients[0]
}

test "a request is served at once by an awake machine, and after its resume by a sleeping one" {
  by_day = ask("ssh", "12:00")
  expect by_day.status is :served(at) and at <= 12h + 100ms and by_day.waker is none

  by_night = ask("ssh", "20:00")
  expect by_night.status is :served(at) and 20h + 5s < at < 20h + 7s and by_night.waker == 0
}

test "a service that isn't there is refused by the machine, or by its watcher" {
  expect ask("web", "12:00").status == :refused(1)
  expect ask("web", "20:00").status == :refused(0)
}

test "a client gives up on a machine that's down or unwatched" {
  expect ask("ssh", "20:00", "down {each("desk", "server")} day 1 19:00").status == :gave_up
}

test "a request may be cut off by the end of the run, or come after it" {
  expect ask("ssh", "23:59:58").status == :waiting
  expect ask("ssh", "24:00").status == :not_started
}

test "many clients at once are all served" {
  requests = "request desk ssh day 1 20:00\n".repeat(30)
  outcome = play([server_and_desk, requests, "loss 10%"])
  expect outcome.clients.all(asker => asker.status is :served(_))
}

test "a request and its answer can each be lost, and the seed chooses which" {
  requests = "request desk ssh day 1 12:00\n".repeat(1000)
  served = [1, 2].map(seed => {
    lines = [server_and_desk, requests, "loss 50%", "set request_attempts 1", "seed {seed}"]
    play(lines).clients.map(asker => asker.status is :served(_))
  })

  for each in served { expect 200 <= each.count(is_served => is_served) <= 300 }
  expect served[0] != served[1]
}

test "a sleeper that's woken for a request stays up for the client's next try" {
  text = """
    delay 1ms
    set reply_wait 90s
    machine srv
    use srv daily 00:00-24:00
    machine ann ssh
    request ann ssh day 1 01:00
    run 3h
    """

  expect report_of(text) == """
    2 machines at day 1 03:00:00, with 0% loss and seed 1

    Machine  Really  Presumed  Watcher  Idle hours  Hours slept  Needless wakings
    srv      awake   awake     -               0.0          0.0                 0
    ann      asleep  asleep    srv             3.0          2.6                 0

    Sleep gained: 2.6 of 3.0 idle hours (88%)
    Needless wakings: none

    Unwatched periods: none

    Marked gone: none

    Requests: 1
      day 1 01:00:00  ann  ssh  served in 90.0s, after srv answered for it

    """
}

test "a request that comes during a routine resume keeps the machine up for the client's next try" {
  text = """
    delay 1ms
    set reply_wait 30m
    set resume_time 40m
    set check_every 2h
    set probe_every 1d
    machine srv
    use srv daily 00:00-24:00
    machine ann ssh
    request ann ssh day 1 02:35
    run 4h2m
    """

  expect report_of(text) == """
    2 machines at day 1 04:02:00, with 0% loss and seed 1

    Machine  Really  Presumed  Watcher  Idle hours  Hours slept  Needless wakings
    srv      awake   awake     -               0.0          0.0                 0
    ann      asleep  asleep    srv             4.0          2.7                 1

    Sleep gained: 2.7 of 4.0 idle hours (67%)
    Needless wakings: 1 (routine check 1)

    Unwatched periods: none

    Marked gone: none

    Requests: 1
      day 1 02:35:00  ann  ssh  served in 1800.0s, after srv answered for it

    """
}

type LongWait = Int where 1 <= it <= 900

test "whatever the timings, a healthy sleeper serves the first try that comes after its resume" (
  resume_time: Seconds,
  reply_wait: LongWait,
  linger: Seconds,
  seed: Int,
) {
  // The half second keeps the end of the resume clear of the client's tries.
  lines = [
    "{server_and_desk}\nrequest desk ssh day 1 01:00\nrun 2h\nseed {seed}",
    "set resume_time {resume_time}.5s\nset reply_wait {reply_wait}s\nset linger {linger}s",
    "set request_attempts 200",
  ]

  first_try = 1h + 1s * reply_wait * (resume_time / reply_wait + 1)
  expect play([lines.join("\n")]).clients[0].status is :served(at)
    and first_try < at <= first_try + 100ms
}
