// Machines that disappear are marked gone, no others are, and those that hear a verdict believe it.
import ../history { Verdict }
import ../messages { MachineId }
import ../node { Node }
import ../scenario { Scenario }
import ../simulation { replay, run }
import ./offices {
  AnyReserve, CrashCount, Happening, OfficeSize, Seconds, clock, eventful_office, server_and_desk,
  small_office, with_presses,
}
import ./runs { play, report_of }

test "a sleeper that disappears is marked gone at its next check, or when it's wanted" {
  (line, first_attempt) = each(
    ("down desk day 1 01:00", 6h + 10m),
    ("down desk day 1 08:00", 9h + 15m),
    ("down desk day 1 01:00\nrequest desk ssh day 1 02:00", 2h),
  )

  outcome = play([server_and_desk, line])
  [verdict] = outcome.history.verdicts else panic("expected one verdict")
  expect verdict is Verdict { machine: 1, watcher: 0, truth: :crashed, .. }
  expect first_attempt + 35s <= verdict.at < first_attempt + 36s
  expect outcome.nodes[0].directory.entries[1].state == :gone
}

test "a machine that crashes while awake is found by probes, and is welcomed back" {
  outcome = play([server_and_desk, "down desk day 1 12:00 for 1h", "run 14h"])
  expect outcome.history.verdicts.size == 1 and outcome.history.verdicts[0].at < 12h + 15m
  expect outcome.nodes[0].directory.entries[1].state == :awake
}

test "the last of 100 machines is found when it crashes while it's awake" {
  names = List.filled_by(99, at => "pc{at + 1}")
  text = """
    delay 1ms
    set probe_every 50ms
    set idle_after 10s
    set handover_retry 100ms
    machine srv
    {names.map(name => "machine {name}").join("\n")}
    use srv daily 00:00-24:00
    use pc99 day 1 00:02-01:00
    down pc99 day 1 00:03
    run 440s
    """

  sleepers = names[..98].map(
    name => name.pad_end(9) + "asleep  asleep    srv             0.1          0.1                 0"
  )

  expect report_of(text) == """
    100 machines at day 1 00:07:20, with 0% loss and seed 1

    Machine  Really  Presumed  Watcher  Idle hours  Hours slept  Needless wakings
    srv      awake   awake     -               0.0          0.0                 0
    {sleepers.join("\n")}
    pc99     down    gone      -               0.0          0.0                 0

    Sleep gained: 11.7 of 12.0 idle hours (98%)
    Needless wakings: none

    Unwatched periods: none

    Marked gone: 1
      day 1 00:03:59  pc99  by srv  rightly

    Requests: none

    """
}

test "of machines that find a neighbor silent together, the first listed marks it gone" {
  lost = each(0..5)
  var lines = List.filled_by(5, id => "machine pc{id}\nuse pc{id} daily 00:00-24:00")
  lines += ["set keep_awake 2", "down pc{lost} day 1 00:20:30", "run 30m", "seed {each(1..=5)}"]
  expect play([lines.join("\n")]).history.verdicts == [
    Verdict {
      at: 21m + 59s,
      machine: lost,
      watcher: if lost == 0 { 1 } else { 0 },
      truth: :crashed,
    },
  ]
}

// Someone uses one of these for a second in each minute of the first hour, so that the job of
// watching keeps changing hands.
fn restless_office() -> Text {
  var lines: List<Text> = ["machine pc0\nmachine pc1\nmachine pc2\nset idle_after 30s\nrun 1h"]
  for minute in 0..60 {
    lines.push("use pc{minute % 3} day 1 {clock(0, minute)}:00-{clock(0, minute)}:01")
  }

  lines.join("\n")
}

test "a sleeper that disappears is marked gone, though its watchers keep changing" {
  lost = "machine lost\ndown lost day 1 0:05"
  outcome = play([restless_office(), lost, "set check_every 10m", "set wake_attempts 40"])
  expect outcome.history.verdicts.map(verdict => verdict.machine) == [3]
}

test "a machine that falls silent is found, though the probers keep going to sleep" {
  outcome = play([restless_office(), "machine lost\ndown lost day 1 0:00", "set probe_attempts 60"])
  expect outcome.history.verdicts.map(verdict => verdict.machine) == [3]
}

type Minute = Int where 0 <= it <= 10
type ManyTries = Int where 1 <= it <= 100

test "however long a series is, and whenever a machine is lost, a restless office marks it gone" (
  lost_at: Minute,
  probe_attempts: ManyTries,
  wake_attempts: ManyTries,
  seed: Int,
) {
  outcome = play([
    restless_office(),
    "machine lost\ndown lost day 1 {clock(0, lost_at)}\nset check_every 10m\nseed {seed}",
    "set probe_attempts {probe_attempts}",
    "set wake_attempts {wake_attempts}",
  ])

  expect outcome.history.verdicts.map(verdict => verdict.machine) == [3]
}

test "with no loss, only a machine that was down is marked gone" (
  happenings: List<Happening>,
  seed: Int,
) {
  outcome = run(small_office(happenings, seed, 0))
  expect outcome.history.verdicts.all(verdict => verdict.truth is :crashed)
}

type Tries = Int where 1 <= it <= 12

test "whatever the timings, a machine that hears and answers in time is never marked gone" (
  resume_time: Seconds,
  reply_wait: Seconds,
  linger: Seconds,
  wake_attempts: Tries,
  seed: Int,
) {
  outcome = play([
    "machine ann\nmachine bob\nmachine cy\nrun 2h\nset check_every 30m\nseed {seed}",
    "set resume_time {resume_time}s",
    "set reply_wait {reply_wait}s",
    "set linger {linger}s",
    "set wake_attempts {wake_attempts}",
  ])

  expect outcome.history.records.any(record => record.needless_wakings.has(:routine))
  expect outcome.history.verdicts == []
}

test "a sleeper that's wrongly marked gone is brought back" {
  outcome = play([server_and_desk, "loss 50%", "set wake_attempts 1", "set check_every 30m"])
  expect outcome.history.verdicts.any(verdict => verdict.truth is :asleep)
  expect outcome.history.records[1].needless_wakings.has(:second_chance)
  expect not outcome.history.gaps.is_empty()
  expect outcome.history.gaps.all(gap => gap.lapse == :marked_gone and gap.end - gap.start < 1h)
}

test "all who hear a verdict presume the machine gone, whichever of them spoke to it last" {
  office = List.filled_by(5, at => "machine m{at + 1}\nuse m{at + 1} weekdays 09:00-17:00")
  printed = report_of(office.join("\n") + "\ndown m5 day 1 10:04\nrun 10h15m")
  expect printed.contains("m5       down    gone      -")
  expect printed.contains("Marked gone: 1\n  day 1 10:05:59  m5  by m1  rightly\n")
}

test "with a reserve, all presume a machine gone as soon as they hear the verdict" {
  text = """
    delay 1ms
    set keep_awake 2
    machine ann
    machine bob
    machine cy
    use ann daily 00:00-24:00
    use bob daily 00:00-24:00
    use cy day 1 00:00-00:02
    use cy day 1 02:06:40-09:00
    down ann day 1 03:00:50
    run 3h2m2s
    """

  expect report_of(text) == """
    3 machines at day 1 03:02:02, with 0% loss and seed 1, keeping 2 awake

    Machine  Really  Presumed  Watcher  Idle hours  Hours slept  Needless wakings
    ann      down    gone      -               0.0          0.0                 0
    bob      awake   awake     -               0.0          0.0                 0
    cy       awake   awake     -               2.1          1.9                 0

    Sleep gained: 1.9 of 2.1 idle hours (92%)
    Needless wakings: none

    Unwatched periods: none

    Short of the reserve: none

    Marked gone: 1
      day 1 03:01:59  ann  by bob  rightly

    Requests: none

    """
}

// Whoever reaches or hears a verdict on a machine that's down mustn't presume it awake again, until
// it has restarted. Returns how many times one of them had presumed it awake until the verdict.
fn check_verdicts_are_believed(plan: Scenario) -> Int {
  var told = Set<(MachineId, MachineId)>(), swayed = 0
  _ = replay(plan, seen => {
    told.retain(((_, lost)) => seen.nodes[lost].power is :crashed)
    for (hearer, lost) in told { expect not presumes_awake(seen.nodes[hearer], lost) }

    some((watcher, :gone(lost, _, _))) = seen.next_packet else return
    for hearer in seen.nodes {
      if hearer.power is :awake or hearer.id == watcher {
        told.add((hearer.id, lost))
        if presumes_awake(hearer, lost) { swayed += 1 }
      }
    }
  })

  swayed
}

fn presumes_awake(observer: Node, machine: MachineId) -> Bool {
  observer.directory.entries[machine].state is :awake
}

test "with no loss, nobody who hears a verdict goes on presuming the missing machine awake" (
  count: OfficeSize,
  keep_awake: AnyReserve,
  crashes: CrashCount,
  seed: Int,
) {
  plan = with_presses(eventful_office(count, keep_awake, crashes, seed))
  _ = check_verdicts_are_believed(plan)
}

test "verdicts are believed in 300 small offices, in many of which one does change a mind" {
  swayed = List.filled_by(300, seed => {
    var plan = eventful_office(4 + seed % 5, 1 + seed % 2, 1 + seed % 7, seed)
    if seed % 3 > 0 { plan.policy.idle_after = 1h }  // More are then awake to hear it.
    check_verdicts_are_believed(plan)
  })

  expect swayed.count(count => count > 0) > 30
}
