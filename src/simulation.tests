import random
import ./history { Gap, Verdict }
import ./node { Power }
import ./policy { Policy }
import ./schedule { format_length }
import ./shortages { Relief, Stretch }

fn play(lines: [Str]) -> Outcome { run(scenario.parse(lines.join("\n"))) }

fn clock(hour: Int, minute: Int) -> Text { "{hour}:{minute.zero_pad(2)}" }

fn Outcome.powers(self) -> List<Power> { @nodes.map(each => each.power) }

// The office from one event until the next, which may come at the same moment.
pub data Snapshot {
  start: Duration,
  end: Duration,
  nodes: [Node],
  history: read History,
  next_packet: (MachineId, Message)?,  // its sender and message, if the next event is its arrival
}

// Runs a scenario, and shows `look` the office before each event and after the last.
pub fn replay(plan: Scenario, look: fn(Snapshot)) -> History {
  var world = Simulation.new(plan)
  loop {
    next = world.agenda.next_before(plan.length)
    end = next?.0 else plan.length
    look(Snapshot {
      start: world.now,
      end,
      nodes: world.office.nodes,
      history: world.history,
      next_packet: if next is some((_, :packet(sender, _, said))) { (sender, said) } else { none },
    })

    world.now = end
    world.handle((next else break).1)
  }

  world.history.finish(plan.length)
  take world.history
}

test "a replay shows the whole of a run, and has the same history" {
  plan = scenario.parse("{server_and_desk}\nloss 20%\ndown server day 1 02:00 for 1h")
  var shown_until = 0s
  past = replay(plan, seen => {
    expect seen.start == shown_until
    shown_until = seen.end
  })

  expect shown_until == plan.length and past == run(plan).history
}

const server_and_desk = """
  machine server
  machine desk ssh
  use server daily 00:00-24:00
  use desk daily 09:00-17:00
  """

test "a desk sleeps whenever it has been idle for ten minutes" {
  outcome = play([server_and_desk, "set check_every 1d"])
  desk = outcome.history.records[1]
  expect desk.idle == 16h and 15h + 40m - 1s < desk.slept < 15h + 40m
  expect outcome.history.records[0].slept == 0s and outcome.history.gaps == []
}

test "overlapping uses count once" {
  outcome = play([server_and_desk, "use desk day 1 16:00-18:00", "use desk day 1 10:00-11:00"])
  expect outcome.history.records[1].idle == 15h
}

test "only a daily use that runs past midnight covers the first morning" {
  (hours, idle) = each(
    ("daily 22:00-06:00", 16h),
    ("daily 24:00-06:00", 18h),
    ("daily 22:00-00:00", 22h),
    ("daily 22:00-24:00", 22h),
    ("weekdays 22:00-06:00", 22h),
    ("day 1 22:00-06:00", 22h),
  )

  expect play(["machine ann", "use ann {hours}"]).history.records[0].idle == idle
}

test "an idle office keeps exactly one machine up, which watches all the others" {
  machines = List.filled_by(12, id => "machine pc{id}").join("\n")
  outcome = play([machines, "run 1h", "seed {each(1..=5)}", each("loss 0%", "loss 20%")])
  expect outcome.powers().count(power => power is :awake) == 1
  expect outcome.nodes.any(each => each.watchlist.watches.size == 11)
}

test "when every packet is lost, nobody sleeps" {
  expect play([server_and_desk, "loss 100%"]).history.records.all(record => record.slept == 0s)
}

test "a sleeper is unwatched from its watcher's crash until a probe finds it" {
  outcome = play([
    server_and_desk,
    "machine spare",
    "use spare day 1 01:00-03:00",
    "down server day 1 02:00",
    "run 150m",
  ])

  [gap] = outcome.history.gaps else panic("expected one gap")
  expect gap is Gap { machine: 1, last_watcher: 0, lapse: :crashed, recovery: :adopted(2), .. }
  expect gap.start == 2h and 2h < gap.end < 2h + 15m
}

test "if the last awake machine crashes, its sleepers are unwatched until something changes" {
  (line, end, recovery) = each<(Str, Duration, history.Recovery)>(
    ("run 10h", 9h, :woke),
    ("run 5h", 5h, :run_ended),
    ("down desk day 1 04:00", 4h, :went_down),
  )

  gaps = play([server_and_desk, "down server day 1 02:00", line]).history.gaps
  expect gaps == [Gap { machine: 1, start: 2h, end, last_watcher: 0, lapse: :crashed, recovery }]
}

test "after a crash in a large office, each sleeper ends with one watcher, which has its note" {
  var lines: List<Text> = ["machine server", "use server daily 00:00-24:00"]
  for id in 1..=40 {
    // Four are up, and all of them probe.
    start = if id <= 4 { "01:00" } else { "09:{id.zero_pad(2)}" }
    lines += ["machine pc{id} ssh own{id}", "use pc{id} daily {start}-17:00"]
  }

  lines += ["down server day 1 02:00", "run 3h", "seed {each(1..=3)}"]
  outcome = run(scenario.parse(lines.join("\n")))
  expect outcome.history.gaps.size > 12
  for id in 5..=40 {
    duties = outcome.nodes.flat_map(watcher => watcher.watchlist.duties())
    [duty] = duties.filter(held => held.machine == id) else panic("expected one watcher")
    expect duty.note is some(note)
      and note.services == ["ssh", "own{id}"]
      and note.wakes_at == 9h + 1m * id
  }
}

test "probes find every sleeper in an office of 150, once its only watcher has restarted" {
  machines = List.filled_by(150, id => "machine pc{id}").join("\n")
  outcome = play([machines, "down pc0 day 1 01:00 for 1m", "use pc0 daily 00:00-24:00", "run 2h"])
  expect outcome.history.gaps.size == 149
  expect outcome.history.gaps.all(gap => gap.recovery == :adopted(0))
}

test "a watcher that restarts finds its own sleepers again" {
  gaps = play([server_and_desk, "down server day 1 02:00 for 1h"]).history.gaps
  expect gaps.size == 1 and gaps[0].recovery == :adopted(0) and 3h < gaps[0].end < 3h + 15m
}

fn ask(service: Str, time: Str, more: Str = "") -> Client {
  play([server_and_desk, "request desk {service} day 1 {time}", more]).clients[0]
}

test "a request is served at once by an awake machine, and after its resume by a sleeping one" {
  by_day = ask("ssh", "12:00")
  expect by_day.status is :served(at) and at <= 12h + 100ms and by_day.waker is none

  by_night = ask("ssh", "20:00")
  expect by_night.status is :served(at) and 20h + 5s < at < 20h + 7s and by_night.waker == 0
}

test "a service that isn't there is refused by the machine, or by its watcher" {
  expect ask("web", "12:00").status == :refused(1)
  expect ask("web", "20:00").status == :refused(0)
}

test "a client gives up on a machine that's down or unwatched" {
  expect ask("ssh", "20:00", "down {each("desk", "server")} day 1 19:00").status == :gave_up
}

test "a request may be cut off by the end of the run, or come after it" {
  expect ask("ssh", "23:59:58").status == :waiting
  expect ask("ssh", "24:00").status == :not_started
}

test "many clients at once are all served" {
  requests = "request desk ssh day 1 20:00\n".repeat(30)
  outcome = play([server_and_desk, requests, "loss 10%"])
  expect outcome.clients.all(asker => asker.status is :served(_))
}

test "a request and its answer can each be lost, and the seed chooses which" {
  requests = "request desk ssh day 1 12:00\n".repeat(1000)
  served = [1, 2].map(seed => {
    lines = [server_and_desk, requests, "loss 50%", "set request_attempts 1", "seed {seed}"]
    play(lines).clients.map(asker => asker.status is :served(_))
  })

  for each in served { expect 200 <= each.count(is_served => is_served) <= 300 }
  expect served[0] != served[1]
}

test "the seed reaches the network, and not just the machines" {
  delays = [1, 2].map(seed => {
    var world = Simulation.new(scenario.parse("machine ann\nseed {seed}"))
    List.filled_by(10, _ => world.network.delay())
  })

  expect delays[0] != delays[1]
}

test "a client counts as waiting for a machine only if that has the service, and until it's served" {
  (request, has_waiting_client) =
    each(("desk ssh", true), ("desk web", false), ("spare ssh", false))
  text = "{server_and_desk}\nmachine spare ssh\nrequest {request} day 1 00:00"
  var world = Simulation.new(scenario.parse(text))
  expect not world.has_waiting_client(1)

  world.handle(:client_turn(0))
  expect world.has_waiting_client(1) == has_waiting_client

  world.handle(:answer(0, 1, :served))
  expect not world.has_waiting_client(1)
}

test "routine checks are needless wakings, and a waking on demand isn't" {
  outcome = play([server_and_desk, "request desk ssh day 1 20:00"])
  expect outcome.history.records[1].needless_wakings == [:routine]
  expect outcome.history.verdicts == []
}

test "a sleeper that disappears is marked gone at its next check, or when it's wanted" {
  (line, first_attempt) = each(
    ("down desk day 1 01:00", 6h + 10m),
    ("down desk day 1 08:00", 9h + 15m),
    ("down desk day 1 01:00\nrequest desk ssh day 1 02:00", 2h),
  )

  outcome = play([server_and_desk, line])
  [verdict] = outcome.history.verdicts else panic("expected one verdict")
  expect verdict is Verdict { machine: 1, watcher: 0, truth: :crashed, .. }
  expect first_attempt + 35s <= verdict.at < first_attempt + 36s
  expect outcome.nodes[0].directory.entries[1].state == :gone
}

test "a machine that crashes while awake is found by probes, and is welcomed back" {
  outcome = play([server_and_desk, "down desk day 1 12:00 for 1h", "run 14h"])
  expect outcome.history.verdicts.size == 1 and outcome.history.verdicts[0].at < 12h + 15m
  expect outcome.nodes[0].directory.entries[1].state == :awake
}

test "a sleeper that's wrongly marked gone is brought back" {
  outcome = play([server_and_desk, "loss 50%", "set wake_attempts 1", "set check_every 30m"])
  expect outcome.history.verdicts.any(verdict => verdict.truth is :asleep)
  expect outcome.history.records[1].needless_wakings.has(:second_chance)
  expect not outcome.history.gaps.is_empty()
  expect outcome.history.gaps.all(gap => gap.lapse == :marked_gone and gap.end - gap.start < 1h)
}

// Someone uses one of these for a second in each minute of the first hour, so that the job of
// watching keeps changing hands.
fn restless_office() -> Text {
  var lines: List<Text> = ["machine pc0\nmachine pc1\nmachine pc2\nset idle_after 30s\nrun 1h"]
  for minute in 0..60 {
    lines.push("use pc{minute % 3} day 1 {clock(0, minute)}:00-{clock(0, minute)}:01")
  }

  lines.join("\n")
}

test "a sleeper that disappears is marked gone, though its watchers keep changing" {
  lost = "machine lost\ndown lost day 1 0:05"
  outcome = play([restless_office(), lost, "set check_every 10m", "set wake_attempts 40"])
  expect outcome.history.verdicts.map(verdict => verdict.machine) == [3]
}

test "a machine that falls silent is found, though the probers keep going to sleep" {
  outcome = play([restless_office(), "machine lost\ndown lost day 1 0:00", "set probe_attempts 60"])
  expect outcome.history.verdicts.map(verdict => verdict.machine) == [3]
}

type Minute = Int where 0 <= it <= 10
type ManyTries = Int where 1 <= it <= 100

test "however long a series is, and whenever a machine is lost, a restless office marks it gone" (
  lost_at: Minute,
  probe_attempts: ManyTries,
  wake_attempts: ManyTries,
  seed: Int,
) {
  outcome = play([
    restless_office(),
    "machine lost\ndown lost day 1 {clock(0, lost_at)}\nset check_every 10m\nseed {seed}",
    "set probe_attempts {probe_attempts}",
    "set wake_attempts {wake_attempts}",
  ])

  expect outcome.history.verdicts.map(verdict => verdict.machine) == [3]
}

type Hour = Int where 0 <= it <= 7
type Hours = Int where 1 <= it <= 4
type Desk = Int where 0 <= it <= 4
type Happening = use(Desk, Hour, Hours) | request(Desk, Hour) | down(Desk, Hour, Hours?)

fn small_office(happenings: [Happening], seed: Int, loss: u8) -> Scenario {
  var lines = List.filled_by(5, id => "machine pc{id} ssh")
  lines += ["run 10h", "seed {seed}", "loss {loss % 101}%", "set check_every 2h"]
  for happening in happenings {
    lines.push(match happening {
      :use(id, hour, hours) => "use pc{id} day 1 {hour}:00-{hour + hours}:00"
      :request(id, hour) => "request pc{id} ssh day 1 {hour}:20"
      :down(id, hour, none) => "down pc{id} day 1 {hour}:40"
      :down(id, hour, some(hours)) => "down pc{id} day 1 {hour}:40 for {hours}h"
    })
  }

  scenario.parse(lines.join("\n"))
}

test "with no loss and no crash, every sleeper stays watched and every request is served" (
  happenings: List<Happening>,
  seed: Int,
) {
  outcome = run(small_office(happenings.filter(each => each is not :down(_, _, _)), seed, 0))
  expect outcome.history.gaps == [] and outcome.history.verdicts == []
  expect outcome.clients.all(asker => asker.status is :served(_))
  expect outcome.history.records.all(record => record.needless_wakings.all(why => why == :routine))
}

type Seconds = Int where 1 <= it <= 120
type Tries = Int where 1 <= it <= 12

test "whatever the timings, a machine that hears and answers in time is never marked gone" (
  resume_time: Seconds,
  reply_wait: Seconds,
  linger: Seconds,
  wake_attempts: Tries,
  seed: Int,
) {
  outcome = play([
    "machine ann\nmachine bob\nmachine cy\nrun 2h\nset check_every 30m\nseed {seed}",
    "set resume_time {resume_time}s",
    "set reply_wait {reply_wait}s",
    "set linger {linger}s",
    "set wake_attempts {wake_attempts}",
  ])

  expect outcome.history.records.any(record => record.needless_wakings.has(:routine))
  expect outcome.history.verdicts == []
}

test "with no loss, only a machine that was down is marked gone" (
  happenings: List<Happening>,
  seed: Int,
) {
  outcome = run(small_office(happenings, seed, 0))
  expect outcome.history.verdicts.all(verdict => verdict.truth is :crashed)
}

// A crash only explains a gap that begins while the machine's last packets are on their way.
fn unexplained_gaps(happenings: [Happening], seed: Int, loss: u8) -> List<Gap> {
  past = run(small_office(happenings, seed, loss)).history
  past.gaps.filter(gap => {
    follows_crash = happenings.any(
      each => each is :down(_, hour, _) and 0s <= gap.start - (1h * hour + 40m) <= 50ms
    )

    not follows_crash
      and not past.verdicts.any(each => each.machine == gap.machine and each.at <= gap.start)
  })
}

test "whatever is lost, only a crash or a verdict leaves a sleeper unwatched" (
  happenings: List<Happening>,
  seed: Int,
  loss: u8,
) {
  expect unexplained_gaps(happenings, seed, loss) == []
}

test "in offices that keep crashing, an adopted sleeper stays watched until the next crash" {
  for seed in 0..300 {
    var rng = random.new(seed), happenings = List<Happening>()
    for hour in 0..=7 {
      happenings.push(:down(rng.below(5), hour, 1))
      happenings.push(:use(rng.below(5), hour, 1))
      happenings.push(:request(rng.below(5), hour))
    }

    expect unexplained_gaps(happenings, seed, 0) == []
  }
}

test "the hours add up to those in the schedules" (
  happenings: List<Happening>,
  seed: Int,
  loss: u8,
) {
  outcome = run(small_office(happenings, seed, loss))
  for id, record in outcome.history.records {
    idle_minutes = List.filled_by(600, minute => minute).count(minute => {
      not happenings.any(happening => match happening {
        :use(desk, hour, hours) => desk == id and 60 * hour <= minute < 60 * (hour + hours)
        :down(desk, hour, hours) =>
          desk == id and 0 <= minute - 60 * hour - 40 < 60 * (hours else 10)
        :request(_, _) => false
      })
    })

    unwatched = outcome.history.gaps.sum(gap => if gap.machine == id {
      (gap.end - gap.start).micros()
    } else {
      0
    })

    expect record.idle == 1m * idle_minutes
    expect 1us * unwatched <= record.slept <= record.idle
  }
}

// A morning of short uses and requests, so that machines sleep through each other's news. One of
// them goes down, whether it's asleep, in use or the only one awake, and nothing else goes wrong.
fn office_that_loses_one(count: Int, seed: Int, outage: Str) -> (Scenario, MachineId) {
  var rng = random.new(seed), lines: List<Text> = ["run 6h", "seed {seed}"]
  for id in 0..count {
    lines.push("machine pc{id} ssh")
    for _ in 0..rng.below(4) {
      (hour, minute) = (rng.below(6), rng.below(30))
      end = clock(hour, minute + 1 + rng.below(30))
      lines.push("use pc{id} day 1 {clock(hour, minute)}-{end}")
    }
  }

  // The first machine is the likeliest to be the only one awake.
  lost = if rng.chance(0.5) { 0 } else { rng.below(count) }
  lines.push("down pc{lost} day 1 {clock(rng.below(3), rng.below(60))} {outage}")
  for hour in 0..4 {
    for id in [lost, rng.below(count)] {
      lines.push("request pc{id} ssh day 1 {clock(hour, rng.below(60))}")
    }
  }

  (scenario.parse(lines.join("\n")), lost)
}

// Returns the longest stretch in which anyone answered for `lost`, after it was marked gone and
// while it was still down. That's none if it never was.
fn longest_pretense(plan: Scenario, lost: MachineId) -> Duration? {
  var longest: Duration? = none, stretch = 0s
  _ = replay(plan, seen => {
    record = seen.history.records[lost]
    if record.power is :crashed and seen.history.verdicts.any(each => each.machine == lost) {
      stretch = if record.watchers.is_empty() { 0s } else { stretch + (seen.end - seen.start) }
      longest = max(longest else 0s, stretch)
    }
  })

  longest
}

type OfficeSize = Int where 2 <= it <= 20

test "nobody answers for a machine that's gone for more than two minutes at a stretch" (
  count: OfficeSize,
  seed: Int,
  comes_back: Bool,
) {
  (plan, lost) = office_that_loses_one(count, seed, if comes_back { "for 3h" } else { "" })
  expect (longest_pretense(plan, lost) else 0s) <= 2m
}

test "nobody answers long for a machine that's gone in 300 small offices, and most do have one" {
  stretches = List.filled_by(300, seed => seed).filter_map(seed => {
    (plan, lost) = office_that_loses_one(3 + seed % 5, seed, "")
    longest_pretense(plan, lost)
  })

  expect stretches.size > 200
  expect stretches.count(stretch => stretch > 2m) == 0
}

test "a verdict is listed once, and doesn't hide or wake a machine that has come back" (
  count: OfficeSize,
  seed: Int,
) {
  (plan, lost) = office_that_loses_one(count, seed, "for 2h")
  outcome = run(plan)
  expect outcome.history.verdicts.size <= 1
  expect not outcome.history.records[lost].needless_wakings.has(:second_chance)

  back = plan.machines[lost].outages.next(0s)?.end else panic("it comes back")
  expect outcome.history.gaps.all(gap => gap.machine != lost)
  expect outcome.history.verdicts.all(verdict => verdict.at <= back + 50ms)
  for index, demand in plan.demands {
    if demand.request.machine == lost and demand.at >= back {
      expect outcome.clients[index].status is :served(_)
    }
  }
}

test "an idle office soon settles at its reserve, which is the machines listed first" {
  count = each(2, 3, 12, 60)
  keep_awake = each(2, 3, 7)
  machines = List.filled_by(count, id => "machine pc{id}").join("\n")
  outcome = play([machines, "set keep_awake {keep_awake}", "run 13m", "seed {each(1..=3)}"])
  for each in outcome.nodes { expect (each.power is :awake) == (each.id < keep_awake) }
}

test "an idle office settles at its reserve despite loss, even if nearly all have to agree" {
  keep_awake = each(3, 11)
  machines = List.filled_by(12, id => "machine pc{id}").join("\n")
  outcome =
    play([machines, "set keep_awake {keep_awake}", "run 30m", "loss 20%", "seed {each(1..=5)}"])
  expect outcome.powers().count(power => power is :awake) == keep_awake
}

// Two hours of short uses and requests, so that machines sleep through each other's news. Most of
// what happens comes in bursts, often within the same second, and crashes favor the first listed.
fn eventful_office(count: Int, keep_awake: Int, crashes: Int, seed: Int) -> Scenario {
  var rng = random.new(seed), lines = List.filled_by(count, id => "machine pc{id} ssh")
  lines += ["run 2h", "seed {seed}", "set keep_awake {keep_awake}"]
  for _ in 0..rng.below(2 * count) {
    start = draw_time(edit rng)
    (from, to) = (format_length(start), format_length(start + 1s * (1 + rng.below(1200))))
    lines.push("use pc{rng.below(count)} day 1 {from}-{to}")
  }

  for _ in 0..rng.below(4) {
    lines.push("request pc{rng.below(count)} ssh day 1 {format_length(draw_time(edit rng))}")
  }

  for _ in 0..crashes {
    id = rng.below(if rng.chance(0.5) { min(keep_awake + 1, count) } else { count })
    length = ["", "", "for 10s", "for 70s", "for 20m"][rng.below(5)]
    lines.push("down pc{id} day 1 {format_length(draw_time(edit rng))} {length}")
  }

  scenario.parse(lines.join("\n"))
}

fn draw_time(edit rng: random.Rng) -> Duration {
  spread = [1, 10, 120][rng.below(3)]
  20m * rng.below(5) + 10s * rng.below(spread)
}

// Every machine's power from one moment until the next change.
data Phase { start: Duration, end: Duration, powers: List<Power> }

fn Phase.awake(self) -> Int { @powers.count(power => power is :awake) }

fn Phase.down(self) -> Int { @powers.count(power => power is :crashed) }

// Looks at the machines themselves, whenever time moves on. The first phase is before the run.
fn phases_of(plan: Scenario) -> (List<Phase>, History) {
  var phases: List<Phase> = [
    Phase { start: -1s, end: 0s, powers: plan.machines.map(_ => Power.awake) },
  ]

  past = replay(plan, seen => {
    if seen.end == seen.start { return }

    powers = seen.nodes.map(each => each.power)
    if powers == phases[phases.size - 1].powers {
      phases[phases.size - 1].end = seen.end
    } else {
      phases.push(Phase { start: seen.start, end: seen.end, powers })
    }
  })

  (phases, past)
}

// A slow model of the short stretches. Each lasts while too few are awake, and names the last awake
// machine to crash by its start, and the one that came up at its end. A tie goes to the first
// listed.
fn expected_stretches(phases: [Phase], reserve: Int) -> List<Stretch> {
  var stretches = List<Stretch>(), last_crash: MachineId? = none
  ids = List.filled_by(phases[0].powers.size, id => id)
  for at in 1..phases.size {
    (before, phase) = (phases[at - 1], phases[at])
    last_crash = ids.find_where(id => before.powers[id] is :awake and phase.powers[id] is :crashed)
      else last_crash
    if phase.awake() >= reserve or before.awake() < reserve { continue }

    var last = at
    while last + 1 < phases.size and phases[last + 1].awake() < reserve { last += 1 }

    var relief: Relief = :run_ended
    if phases.get(last + 1) is some(whole) {
      short = phases[last].powers
      first = ids.find_where(id => short[id] is not :awake and whole.powers[id] is :awake)
        else panic("nobody came up")
      relief = if short[first] is :crashed { :restarted(first) } else { :woke(first) }
    }

    crashed = last_crash else panic("the office is short with no crash")
    stretches.push(Stretch { start: phase.start, end: phases[last].end, crashed, relief })
  }

  stretches
}

// The time allowed starts again at each crash, and whenever a refill becomes possible.
fn is_refilled_in_time(phases: [Phase], reserve: Int) -> Bool {
  var deadline: Duration? = none
  for at in 1..phases.size {
    (before, phase) = (phases[at - 1], phases[at])
    for id, power in phase.powers {
      if power is :crashed and before.powers[id] is not :crashed { deadline = none }
    }

    if 0 < phase.awake() < reserve and phase.powers.size - phase.down() >= reserve {
      due = deadline else (phase.start + 2m + 1m * phase.down())
      if phase.end > due { return false }
      deadline = due
    } else {
      deadline = none
    }
  }

  true
}

fn reserve_wakings(past: History) -> Int {
  past.records.sum(record => record.needless_wakings.count(reason => reason == :reserve))
}

// Returns the number of wakings for the reserve.
fn check_refills(
  count: Int,
  keep_awake: Int,
  crashes: Int,
  seed: Int,
  has_presses: Bool = false,
) -> Int {
  plan = eventful_office(count, keep_awake, crashes, seed)
  (phases, past) = phases_of(if has_presses { with_presses(plan) } else { plan })
  expect is_refilled_in_time(phases, min(keep_awake, count))

  // A sleeper's crash empties no place, so it's no excuse for a waking.
  var places_emptied = 0
  for at in 1..phases.size {
    for id, power in phases[at].powers {
      if power is :crashed and phases[at - 1].powers[id] is :awake | :resuming(_) {
        places_emptied += 1
      }
    }
  }

  expect reserve_wakings(past) <= places_emptied
  reserve_wakings(past)
}

type ReserveSize = Int where 2 <= it <= 6
type CrashCount = Int where 0 <= it <= 12

test "with no loss, the reserve is refilled in time, by one waking at most for each crash" (
  count: OfficeSize,
  keep_awake: ReserveSize,
  crashes: CrashCount,
  seed: Int,
) {
  _ = check_refills(count, keep_awake, crashes, seed)
}

test "the reserve is refilled in time in 300 small offices, many of which do need a waking" {
  wakings =
    List.filled_by(300, seed => check_refills(5 + seed % 5, 2 + seed % 3, 1 + seed % 7, seed))
  expect wakings.count(count => count > 0) > 100
}

test "whatever is lost, the stretches listed are just those in which the office was short" (
  count: OfficeSize,
  keep_awake: ReserveSize,
  crashes: CrashCount,
  seed: Int,
  loss: u8,
) {
  plan = Scenario { ..eventful_office(count, keep_awake, crashes, seed), loss: F64(loss % 101) }
  (phases, past) = phases_of(plan)
  expect past.shortages.stretches == expected_stretches(phases, min(keep_awake, count))
}

test "with no crash, news that's lost wakes nobody for the reserve" {
  for seed in 0..200 {
    past = run(Scenario { ..eventful_office(8, 2 + seed % 3, 0, seed), loss: 10.0 }).history
    expect reserve_wakings(past) == 0 and past.shortages.stretches == []
  }
}

test "of machines that find a neighbor silent together, the first listed marks it gone" {
  lost = each(0..5)
  var lines = List.filled_by(5, id => "machine pc{id}\nuse pc{id} daily 00:00-24:00")
  lines += ["set keep_awake 2", "down pc{lost} day 1 00:20:30", "run 30m", "seed {each(1..=5)}"]
  expect play([lines.join("\n")]).history.verdicts == [
    Verdict {
      at: 21m + 59s,
      machine: lost,
      watcher: if lost == 0 { 1 } else { 0 },
      truth: :crashed,
    },
  ]
}

test "a machine that's used as another crashes takes its place, and relieves nobody" {
  (crash, use) = each(("00", "00"), ("05", "05"), ("05", "10"), ("05", "20"))
  past = play([
    "machine ann\nmachine bob\nmachine cy\nmachine dee\nset keep_awake 2\nrun 2h",
    "use dee daily 00:00-24:00\ndown dee day 1 01:00:{crash}",
    "use cy day 1 01:00:{use}-09:00",
  ]).history

  expect past.records[0].slept == 0s and reserve_wakings(past) == 0
}

test "with a reserve, nobody answers for a machine that's gone for more than two minutes" {
  for seed in 0..300 {
    (plan, lost) = office_that_loses_one(4 + seed % 5, seed, "")
    with_reserve = Scenario { ..plan, policy: Policy { keep_awake: 2 + seed % 2 } }
    expect (longest_pretense(with_reserve, lost) else 0s) <= 2m
  }
}

test "with no other sleeper left, one that came back unheard is woken in time" {
  past = play([
    "machine ann\nmachine bob\nmachine cy\nmachine dee\nset keep_awake 2\nrun 3h",
    "use ann daily 00:00-24:00\nuse bob daily 00:00-24:00",
    "down dee day 1 00:00 for 30m\ndown ann day 1 01:00\ndown bob day 1 01:00",
    "use cy day 1 02:00-02:01\nseed {each(1..=10)}",
  ]).history

  [stretch] = past.shortages.stretches else panic("expected one stretch")
  expect stretch.relief == :woke(3) and stretch.end <= 2h + 90s
  expect past.records[3].needless_wakings == [:second_chance]
}

// Returns each time that a machine fell asleep, rounded down to the minute.
fn bedtimes(lines: [Str], id: MachineId = 1) -> List<Duration> {
  phases = phases_of(scenario.parse(lines.join("\n"))).0
  var times = List<Duration>()
  for at in 1..phases.size {
    if phases[at].powers[id] is :asleep and phases[at - 1].powers[id] is not :asleep {
      times.push(phases[at].start - phases[at].start % 1m)
    }
  }

  times
}

test "a press works from the moment that the last use or outage ends, and is lost before then" {
  (lines, bedtime) = each(
    ("sleep desk daily 17:00", 17h),
    ("sleep desk daily 16:59:59", 17h + 10m),
    ("sleep desk daily 09:00", 17h + 10m),
    ("sleep desk daily 17:00\nuse desk day 1 17:00-18:00", 18h + 10m),
    ("sleep desk daily 17:00\nuse desk day 1 16:00-18:00", 18h + 10m),
    ("sleep desk daily 18:00\nuse desk day 1 16:00-18:00", 18h),
    ("sleep desk daily 17:00\ndown desk day 1 16:00 for 1h", 17h),
    ("sleep desk daily 17:00\ndown desk day 1 17:00 for 1h", 18h + 10m),
  )

  expect bedtimes([server_and_desk, "set check_every 1d", lines]) == [10m, bedtime]
}

test "a press at 24:00 is at the end of its day, and only a daily one comes as the run starts" {
  (time, bedtime) = each(
    ("daily 00:00", 0s),
    ("daily 24:00", 0s),
    ("weekdays 00:00", 0s),
    ("weekdays 24:00", 24h),
    ("day 1 00:00", 0s),
    ("day 1 24:00", 24h),
    ("day 1000000 24:00", 30h),
  )

  office = "machine ann\nmachine bob\nset idle_after 30h\nset check_every 2d\nrun 31h"
  expect bedtimes([office, "sleep bob {time}"]) == [bedtime]
}

test "a press works at the very end of a resume, and not before" {
  // The request and the wake packet take 1us each.
  (resume_time, bedtime) = each(("4999998us", 1h), ("4999999us", 1h + 1m))
  office = "{server_and_desk}\ndelay 1us\nrun 2h\nset request_attempts 1"
  events = "request desk ssh day 1 01:00\nsleep desk day 1 01:00:05"
  expect bedtimes([office, events, "set resume_time {resume_time}"]) == [10m, bedtime]
}

test "a machine that's pressed as its use ends is expected back for the next one" {
  lines = [server_and_desk, "sleep desk daily 17:00\ndown desk day 1 17:01"]
  verdicts = play([lines.join("\n"), "set check_every 1d\nrun 2d"]).history.verdicts
  expect verdicts.map(verdict => verdict.at) == [24h + 9h + 15m + 35s]
}

test "the last machine up outlasts its press, and sleeps once another can take over" {
  office = "machine ann\nmachine bob\nset idle_after 5h\nrun 3h\nuse ann day 1 02:00-03:00"
  expect bedtimes([office, "sleep ann day 1 00:30\nsleep bob day 1 01:00"]) == [2h]
}

test "when every button is pressed at once, just the reserve stays up" {
  keep_awake = each(1, 2, 7, 12)
  machines = List.filled_by(12, id => "machine pc{id}\nsleep pc{id} daily 00:02").join("\n")
  outcome = play([machines, "set keep_awake {keep_awake}", "run 5m", "seed {each(1..=3)}"])
  for each in outcome.nodes { expect (each.power is :awake) == (each.id < keep_awake) }
  expect outcome.history.gaps == [] and outcome.history.shortages.stretches == []
}

// Adds presses at random, at the ends of uses and outages, and in the seconds after requests.
fn with_presses(take plan: Scenario) -> Scenario {
  var rng = random.stream(plan.seed, -2)
  for id, edit machine in plan.machines {
    var times = List.filled_by(rng.below(8), _ => draw_time(edit rng))
    for rule in machine.usage.rules + machine.outages.rules {
      if rule is :once(span) and span.end is some(end) { times.push(end) }
    }

    for demand in plan.demands {
      if demand.request.machine == id { times.push(demand.at + 1s * rng.below(8)) }
    }

    for at in times {
      if rng.chance(0.7) { machine.presses.occasions.push(:once(at)) }
    }
  }

  plan
}

type AnyReserve = Int where 1 <= it <= 4

test "with no loss and no crash, presses cost no watcher, no request and no needless waking" (
  count: OfficeSize,
  keep_awake: AnyReserve,
  seed: Int,
) {
  outcome = run(with_presses(eventful_office(count, keep_awake, 0, seed)))
  past = outcome.history
  expect past.gaps == [] and past.verdicts == [] and past.shortages.stretches == []
  expect outcome.clients.all(asker => asker.status is :served(_))
  expect past.records.all(record => record.needless_wakings == [])
}

test "repeating presses, or changing their order, changes nothing" (
  count: OfficeSize,
  keep_awake: AnyReserve,
  crashes: CrashCount,
  seed: Int,
) {
  var plan = with_presses(eventful_office(count, keep_awake, crashes, seed))
  plan.loss = 10.0
  before = run(plan).history.records
  for edit machine in plan.machines {
    machine.presses.occasions = machine.presses.occasions.reversed() + machine.presses.occasions
  }

  expect run(plan).history.records == before
}

test "presses don't delay a refill of the reserve, or add to its wakings" (
  count: OfficeSize,
  keep_awake: ReserveSize,
  crashes: CrashCount,
  seed: Int,
) {
  _ = check_refills(count, keep_awake, crashes, seed, has_presses: true)
}

test "with presses, nobody answers for a machine that's gone for more than two minutes" (
  count: OfficeSize,
  seed: Int,
) {
  (plan, lost) = office_that_loses_one(count, seed, "")
  expect (longest_pretense(with_presses(plan), lost) else 0s) <= 2m
}

test "a verdict that crosses a restart and a press costs one check at most, and hides nobody" {
  for seed in 0..100 {
    outcome = play([
      server_and_desk,
      "machine spare\nuse spare daily 00:00-24:00\nset request_attempts 1\nrun 1h\nseed {seed}",
      "down desk day 1 00:20 for 10m35s\nrequest desk ssh day 1 00:30\nsleep desk day 1 00:30:35",
    ])

    desk = outcome.history.records[1]
    expect desk.power is :asleep and desk.watchers.size == 1 and outcome.history.gaps == []
    expect desk.needless_wakings.size <= outcome.history.verdicts.size <= 1
    for id in [0, 2] {
      expect outcome.nodes[id].directory.entries[1].state is :asleep(some(_))
    }
  }
}

// Whoever reaches or hears a verdict on a machine that's down mustn't presume it awake again, until
// it has restarted. Returns how many times one of them had presumed it awake until the verdict.
fn check_verdicts_are_believed(plan: Scenario) -> Int {
  var told = Set<(MachineId, MachineId)>(), swayed = 0
  _ = replay(plan, seen => {
    told.retain(((_, lost)) => seen.nodes[lost].power is :crashed)
    for (hearer, lost) in told { expect not presumes_awake(seen.nodes[hearer], lost) }

    some((watcher, :gone(lost, _, _))) = seen.next_packet else return
    for hearer in seen.nodes {
      if hearer.power is :awake or hearer.id == watcher {
        told.add((hearer.id, lost))
        if presumes_awake(hearer, lost) { swayed += 1 }
      }
    }
  })

  swayed
}

fn presumes_awake(observer: Node, machine: MachineId) -> Bool {
  observer.directory.entries[machine].state is :awake
}

test "with no loss, nobody who hears a verdict goes on presuming the missing machine awake" (
  count: OfficeSize,
  keep_awake: AnyReserve,
  crashes: CrashCount,
  seed: Int,
) {
  plan = with_presses(eventful_office(count, keep_awake, crashes, seed))
  _ = check_verdicts_are_believed(plan)
}

test "verdicts are believed in 300 small offices, in many of which one does change a mind" {
  swayed = List.filled_by(300, seed => {
    var plan = eventful_office(4 + seed % 5, 1 + seed % 2, 1 + seed % 7, seed)
    if seed % 3 > 0 { plan.policy.idle_after = 1h }  // More are then awake to hear it.
    check_verdicts_are_believed(plan)
  })

  expect swayed.count(count => count > 0) > 30
}

// Returns the longest that any machine stayed awake without presuming gone a neighbor that was
// down, and that had left no note since it was last heard to be awake.
fn longest_oversight(plan: Scenario) -> Duration {
  var since = Map<(MachineId, MachineId), Duration>(), longest = 0s, next_look = 0s
  _ = replay(plan, seen => {
    now = seen.start
    if now < next_look { return }

    next_look = now + 5s
    for observer in seen.nodes {
      for lost, entry in observer.directory.entries {
        if observer.power is :awake
            and seen.nodes[lost].power is :crashed
            and entry.state is :awake | :asleep(none) {
          longest = max(longest, now - since.get_or_insert((observer.id, lost), now))
        } else {
          since.swap_remove((observer.id, lost))
        }
      }
    }
  })

  longest
}

// Two hours of short uses, so that machines hold each other's old notes and keep handing them on.
// A crash comes during a use, and probes are so frequent that a miss is out of the question.
fn office_with_old_notes(count: Int, keep_awake: Int, seed: Int) -> Scenario {
  var rng = random.new(seed), lines = List.filled_by(count, id => "machine pc{id}")
  lines += ["run 2h", "seed {seed}", "set keep_awake {keep_awake}"]
  lines += ["set idle_after 10s", "set probe_every 2s"]
  for _ in 0..6 * count {
    (id, start) = (rng.below(count), 10s * rng.below(600))
    length = if rng.chance(0.2) { 8m } else { 1s * (1 + rng.below(60)) }
    lines.push("use pc{id} day 1 {format_length(start)}-{format_length(start + length)}")
    if rng.chance(0.15) {
      lines.push("down pc{id} day 1 {format_length(start + 1s)} for 40m")
    }
  }

  scenario.parse(lines.join("\n"))
}

type SmallOffice = Int where 3 <= it <= 6

test "with no loss, a machine that dies awake is soon marked gone by any neighbor that knew" (
  count: SmallOffice,
  keep_awake: AnyReserve,
  seed: Int,
) {
  expect longest_oversight(office_with_old_notes(count, keep_awake, seed)) <= 5m
}

test "in 200 small offices, a machine that dies awake is marked gone within five minutes" {
  waits =
    List.filled_by(200, seed => longest_oversight(office_with_old_notes(3 + seed % 4, 1, seed)))
  expect waits.count(wait => wait > 0s) > 150
  expect waits.count(wait => wait > 5m) == 0
}

// Looks at the machines themselves, whenever time moves on. The history has to list the start,
// sleeper and end of each stretch with no awake watcher. Returns how many there were.
fn check_unwatched_periods(plan: Scenario) -> Int {
  var stretches = List<(Duration, MachineId, Duration)>()
  past = replay(plan, seen => {
    for id, sleeper in seen.nodes {
      if seen.end == seen.start or sleeper.power is not :asleep { continue }
      if seen.nodes.any(each => each.power is :awake and each.watchlist.watches.has(id)) {
        continue
      }

      if stretches.find_last_where(each => each.1 == id and each.2 == seen.start) is some(at) {
        stretches[at].2 = seen.end
      } else {
        stretches.push((seen.start, id, seen.end))
      }
    }
  })

  expect past.gaps.map(gap => (gap.start, gap.machine, gap.end)) == stretches
  stretches.size
}

test "whatever is lost, the periods listed are just those in which a sleeper was unwatched" (
  count: OfficeSize,
  keep_awake: AnyReserve,
  crashes: CrashCount,
  seed: Int,
  loss: u8,
) {
  plan = with_presses(eventful_office(count, keep_awake, crashes, seed))
  _ = check_unwatched_periods(Scenario { ..plan, loss: F64(loss % 101) })
}

test "just the unwatched periods are listed in 300 small offices, most of which do have one" {
  counts = List.filled_by(300, seed => {
    check_unwatched_periods(eventful_office(3 + seed % 5, 1, 1 + seed % 12, seed))
  })

  expect counts.count(count => count > 0) > 150
}

test "a period is listed however short it is" {
  lines = [server_and_desk, "down server day 1 02:00", "run 2h1us"]
  expect play(lines).history.gaps.map(gap => (gap.start, gap.end)) == [(2h, 2h + 1us)]
}

type LongWait = Int where 1 <= it <= 900

test "whatever the timings, a healthy sleeper serves the first try that comes after its resume" (
  resume_time: Seconds,
  reply_wait: LongWait,
  linger: Seconds,
  seed: Int,
) {
  // The half second keeps the end of the resume clear of the client's tries.
  lines = [
    "{server_and_desk}\nrequest desk ssh day 1 01:00\nrun 2h\nseed {seed}",
    "set resume_time {resume_time}.5s\nset reply_wait {reply_wait}s\nset linger {linger}s",
    "set request_attempts 200",
  ]

  first_try = 1h + 1s * reply_wait * (resume_time / reply_wait + 1)
  expect play([lines.join("\n")]).clients[0].status is :served(at)
    and first_try < at <= first_try + 100ms
}
