// Sleepers that lose their watcher: how they're found, and the unwatched periods that are listed.
import random
import ../history { Gap }
import ../messages { MachineId }
import ../scenario { Scenario }
import ../simulation { replay, run }
import ./offices {
  AnyReserve, CrashCount, Happening, OfficeSize, eventful_office, server_and_desk, small_office,
  with_presses,
}
import ./runs { play, report_of }

test "a sleeper is unwatched from its watcher's crash until a probe finds it" {
  outcome = play([
    server_and_desk,
    "machine spare",
    "use spare day 1 01:00-03:00",
    "down server day 1 02:00",
    "run 150m",
  ])

  [gap] = outcome.history.gaps else panic("expected one gap")
  expect gap is Gap { machine: 1, last_watcher: 0, lapse: :crashed, recovery: :adopted(2), .. }
  expect gap.start == 2h and 2h < gap.end < 2h + 15m
}

test "a sleeper that's adopted after its watcher's crash isn't woken" {
  text = """
    delay 1ms
    set probe_every 50ms
    machine srv
    machine ann ssh
    machine bob ssh
    use srv daily 00:00-24:00
    use bob day 1 00:24-12:00
    down srv day 1 00:40
    run 1h
    """

  expect report_of(text) == """
    3 machines at day 1 01:00:00, with 0% loss and seed 1

    Machine  Really  Presumed  Watcher  Idle hours  Hours slept  Needless wakings
    srv      down    gone      -               0.0          0.0                 0
    ann      asleep  asleep    bob             1.0          0.8                 0
    bob      awake   awake     -               0.4          0.2                 0

    Sleep gained: 1.1 of 1.4 idle hours (76%)
    Needless wakings: none

    Unwatched periods: 1
      day 1 00:40:00  ann  for 0:00:24  after srv crashed  until bob adopted it

    Marked gone: 1
      day 1 00:40:59  srv  by bob  rightly

    Requests: none

    """
}

test "a watcher that restarts finds its own sleepers again" {
  gaps = play([server_and_desk, "down server day 1 02:00 for 1h"]).history.gaps
  expect gaps.size == 1 and gaps[0].recovery == :adopted(0) and 3h < gaps[0].end < 3h + 15m
}

test "after a crash in a large office, each sleeper ends with one watcher, which has its note" {
  var lines: List<Text> = ["machine server", "use server daily 00:00-24:00"]
  for id in 1..=40 {
    // Four are up, and all of them probe.
    start = if id <= 4 { "01:00" } else { "09:{id.zero_pad(2)}" }
    lines += ["machine pc{id} ssh own{id}", "use pc{id} daily {start}-17:00"]
  }

  lines += ["down server day 1 02:00", "run 3h", "seed {each(1..=3)}"]
  outcome = run(scenario.parse(lines.join("\n")))
  expect outcome.history.gaps.size > 12
  for id in 5..=40 {
    duties = outcome.nodes.flat_map(watcher => watcher.watchlist.duties())
    [duty] = duties.filter(held => held.machine == id) else panic("expected one watcher")
    expect duty.note is some(note)
      and note.services == ["ssh", "own{id}"]
      and note.wakes_at == 9h + 1m * id
  }
}

test "probes find every sleeper in an office of 150, once its only watcher has restarted" {
  machines = List.filled_by(150, id => "machine pc{id}").join("\n")
  outcome = play([machines, "down pc0 day 1 01:00 for 1m", "use pc0 daily 00:00-24:00", "run 2h"])
  expect outcome.history.gaps.size == 149
  expect outcome.history.gaps.all(gap => gap.recovery == :adopted(0))
}

test "if the last awake machine crashes, its sleepers are unwatched until something changes" {
  (line, end, recovery) = each<(Str, Duration, history.Recovery)>(
    ("run 10h", 9h, :woke),
    ("run 5h", 5h, :run_ended),
    ("down desk day 1 04:00", 4h, :went_down),
  )

  gaps = play([server_and_desk, "down server day 1 02:00", line]).history.gaps
  expect gaps == [Gap { machine: 1, start: 2h, end, last_watcher: 0, lapse: :crashed, recovery }]
}

// A crash only explains a gap that begins while the machine's last packets are on their way.
fn unexplained_gaps(happenings: [Happening], seed: Int, loss: u8) -> List<Gap> {
  past = run(small_office(happenings, seed, loss)).history
  past.gaps.filter(gap => {
    follows_crash = happenings.any(
      each => each is :down(_, hour, _) and 0s <= gap.start - (1h * hour + 40m) <= 50ms
    )

    not follows_crash
      and not past.verdicts.any(each => each.machine == gap.machine and each.at <= gap.start)
  })
}

test "whatever is lost, only a crash or a verdict leaves a sleeper unwatched" (
  happenings: List<Happening>,
  seed: Int,
  loss: u8,
) {
  expect unexplained_gaps(happenings, seed, loss) == []
}

test "in offices that keep crashing, an adopted sleeper stays watched until the next crash" {
  for seed in 0..300 {
    var rng = random.new(seed), happenings = List<Happening>()
    for hour in 0..=7 {
      happenings.push(:down(rng.below(5), hour, 1))
      happenings.push(:use(rng.below(5), hour, 1))
      happenings.push(:request(rng.below(5), hour))
    }

    expect unexplained_gaps(happenings, seed, 0) == []
  }
}

test "a power cut leaves unwatched only the sleeper that outlasts its watcher" {
  text = """
    delay 1ms
    machine srv
    use srv daily 00:00-24:00
    machine ann ssh
    machine bob
    machine cy
    down srv day 1 02:00 for 1h
    down ann day 1 02:00 for 1h
    down bob day 1 02:00 for 1h
    down cy day 1 02:00:01 for 59m59s
    run 4h
    """

  expect report_of(text) == """
    4 machines at day 1 04:00:00, with 0% loss and seed 1

    Machine  Really  Presumed  Watcher  Idle hours  Hours slept  Needless wakings
    srv      awake   awake     -               0.0          0.0                 0
    ann      asleep  asleep    srv             3.0          2.7                 0
    bob      asleep  asleep    srv             3.0          2.7                 0
    cy       asleep  asleep    srv             3.0          2.7                 0

    Sleep gained: 8.0 of 9.0 idle hours (89%)
    Needless wakings: none

    Unwatched periods: 1
      day 1 02:00:00  cy  for 0:00:01  after srv crashed  until it went down

    Marked gone: none

    Requests: none

    """
}

test "a sleeper that's used just as its watcher crashes was never unwatched" {
  text = """
    delay 1ms
    set probe_every 50ms
    machine ann
    machine bob
    use bob day 1 02:00-03:00
    down ann day 1 02:00
    run 3h
    """

  expect report_of(text) == """
    2 machines at day 1 03:00:00, with 0% loss and seed 1

    Machine  Really  Presumed  Watcher  Idle hours  Hours slept  Needless wakings
    ann      down    gone      -               2.0          0.0                 0
    bob      awake   awake     -               2.0          1.8                 0

    Sleep gained: 1.8 of 4.0 idle hours (46%)
    Needless wakings: none

    Unwatched periods: none

    Marked gone: 1
      day 1 02:00:59  ann  by bob  rightly

    Requests: none

    """
}

test "a period is listed however short it is" {
  lines = [server_and_desk, "down server day 1 02:00", "run 2h1us"]
  expect play(lines).history.gaps.map(gap => (gap.start, gap.end)) == [(2h, 2h + 1us)]
}

test "an unwatched period of under a second is listed as 0:00:00" {
  text = """
    delay 1ms
    set reply_wait 10ms
    set probe_every 20ms
    machine srv
    use srv daily 00:00-24:00
    machine ann ssh
    machine bob
    use bob day 1 00:24-09:00
    down srv day 1 00:40
    run 2h
    """

  expect report_of(text) == """
    3 machines at day 1 02:00:00, with 0% loss and seed 1

    Machine  Really  Presumed  Watcher  Idle hours  Hours slept  Needless wakings
    srv      down    gone      -               0.0          0.0                 0
    ann      asleep  asleep    bob             2.0          1.8                 0
    bob      awake   awake     -               0.4          0.2                 0

    Sleep gained: 2.1 of 2.4 idle hours (86%)
    Needless wakings: none

    Unwatched periods: 1
      day 1 00:40:00  ann  for 0:00:00  after srv crashed  until bob adopted it

    Marked gone: 1
      day 1 00:40:05  srv  by bob  rightly

    Requests: none

    """
}

// Looks at the machines themselves, whenever time moves on. The history has to list the start,
// sleeper and end of each stretch with no awake watcher. Returns how many there were.
fn check_unwatched_periods(plan: Scenario) -> Int {
  var stretches = List<(Duration, MachineId, Duration)>()
  past = replay(plan, seen => {
    for id, sleeper in seen.nodes {
      if seen.end == seen.start or sleeper.power is not :asleep { continue }
      if seen.nodes.any(each => each.power is :awake and each.watchlist.watches.has(id)) {
        continue
      }

      if stretches.find_last_where(each => each.1 == id and each.2 == seen.start) is some(at) {
        stretches[at].2 = seen.end
      } else {
        stretches.push((seen.start, id, seen.end))
      }
    }
  })

  expect past.gaps.map(gap => (gap.start, gap.machine, gap.end)) == stretches
  stretches.size
}

test "whatever is lost, the periods listed are just those in which a sleeper was unwatched" (
  count: OfficeSize,
  keep_awake: AnyReserve,
  crashes: CrashCount,
  seed: Int,
  loss: u8,
) {
  plan = with_presses(eventful_office(count, keep_awake, crashes, seed))
  _ = check_unwatched_periods(Scenario { ..plan, loss: F64(loss % 101) })
}

test "just the unwatched periods are listed in 300 small offices, most of which do have one" {
  counts = List.filled_by(300, seed => {
    check_unwatched_periods(eventful_office(3 + seed % 5, 1, 1 + seed % 12, seed))
  })

  expect counts.count(count => count > 0) > 150
}
