import ./history { Gap }
import ./node { Power }

fn play(lines: [Str]) -> Outcome { run(scenario.parse(lines.join("\n"))) }

fn Outcome.powers(self) -> List<Power> { @nodes.map(each => each.power) }

const server_and_desk = """
  machine server
  machine desk ssh
  use server daily 00:00-24:00
  use desk daily 09:00-17:00
  """

test "a desk sleeps whenever it has been idle for ten minutes" {
  outcome = play([server_and_desk, "set check_every 1d"])
  desk = outcome.history.records[1]
  expect desk.idle == 16h and 15h + 40m - 1s < desk.slept < 15h + 40m
  expect outcome.history.records[0].slept == 0s and outcome.history.gaps == []
}

test "overlapping uses count once" {
  outcome = play([server_and_desk, "use desk day 1 16:00-18:00", "use desk day 1 10:00-11:00"])
  expect outcome.history.records[1].idle == 15h
}

test "an idle office keeps exactly one machine up, which watches all the others" {
  machines = List.filled_by(12, id => "machine pc{id}").join("\n")
  outcome = play([machines, "run 1h", "seed {each(1..=5)}", each("loss 0%", "loss 20%")])
  expect outcome.powers().count(power => power is :awake) == 1
  expect outcome.nodes.any(each => each.watchlist.watches.size == 11)
}

test "when every packet is lost, nobody sleeps" {
  expect play([server_and_desk, "loss 100%"]).history.records.all(record => record.slept == 0s)
}

test "a sleeper is unwatched from its watcher's crash until a probe finds it" {
  outcome = play([
    server_and_desk,
    "machine spare",
    "use spare day 1 01:00-03:00",
    "down server day 1 02:00",
    "run 150m",
  ])

  [gap] = outcome.history.gaps else panic("expected one gap")
  expect gap is Gap { machine: 1, last_watcher: 0, lapse: :crashed, recovery: :adopted(2), .. }
  expect gap.start == 2h and 2h < gap.end < 2h + 15m
}

test "if the last awake machine crashes, its sleepers are unwatched until something changes" {
  (line, end, recovery) = each<(Str, Duration, history.Recovery)>(
    ("run 10h", 9h, :woke),
    ("run 5h", 5h, :run_ended),
    ("down desk day 1 04:00", 4h, :went_down),
  )

  gaps = play([server_and_desk, "down server day 1 02:00", line]).history.gaps
  expect gaps == [Gap { machine: 1, start: 2h, end, last_watcher: 0, lapse: :crashed, recovery }]
}

test "a watcher that restarts finds its own sleepers again" {
  gaps = play([server_and_desk, "down server day 1 02:00 for 1h"]).history.gaps
  expect gaps.size == 1 and gaps[0].recovery == :adopted(0) and 3h < gaps[0].end < 3h + 15m
}

fn ask(service: Str, time: Str, more: Str = "") -> Client {
  play([server_and_desk, "request desk {service} day 1 {time}", more]).clients[0]
}

test "a request is served at once by an awake machine, and after its resume by a sleeping one" {
  by_day = ask("ssh", "12:00")
  expect by_day.status is :served(at) and at <= 12h + 100ms and by_day.waker is none

  by_night = ask("ssh", "20:00")
  expect by_night.status is :served(at) and 20h + 5s < at < 20h + 7s and by_night.waker == 0
}

test "a service that isn't there is refused by the machine, or by its watcher" {
  expect ask("web", "12:00").status == :refused(1)
  expect ask("web", "20:00").status == :refused(0)
}

test "a client gives up on a machine that's down or unwatched" {
  expect ask("ssh", "20:00", "down {each("desk", "server")} day 1 19:00").status == :gave_up
}

test "a request may be cut off by the end of the run, or come after it" {
  expect ask("ssh", "23:59:58").status == :waiting
  expect ask("ssh", "24:00").status == :not_started
}

test "many clients at once are all served" {
  requests = "request desk ssh day 1 20:00\n".repeat(30)
  outcome = play([server_and_desk, requests, "loss 10%"])
  expect outcome.clients.all(asker => asker.status is :served(_))
}
