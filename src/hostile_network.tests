// Runs a small office on the worst network there could be: any packet that was ever sent may arrive
// at any time, any number of times, or never. The rules are checked after every step, from outside.
import random
import ./messages { Action, MachineId, Message, Request }
import ./node { Input, Node }
import ./policy { Policy }

// These are short, so that one run sees every timer fire.
const brisk = Policy {
  idle_after: 4s,
  linger: 2s,
  resume_time: 1s,
  handover_retry: 6s,
  hello_every: 30s,
  probe_every: 10s,
  check_every: 40s,
  overdue_after: 5s,
  reply_wait: 2s,
  probe_attempts: 1,
  wake_attempts: 3,
}

data Packet { sender: MachineId, receiver: MachineId, message: Message }

// One sleep of one machine.
data Sleep { machine: MachineId, stamp: Int }

type Office {
  nodes: List<Node>,
  keep_awake: Int,
  now: Duration = 0s,
  sent: List<Packet> = [],
  wake_times: Map<(MachineId, Sleep), List<Duration>> = Map(),  // for each watcher
  excused: Set<Sleep> = Set(),  // it was marked gone, or its watcher crashed
  sleep_count: Int = 0,
  gone_count: Int = 0,
}

fn watched_by(watcher: Node) -> List<Sleep> {
  watcher.watchlist.duties().map(duty => Sleep { machine: duty.machine, stamp: duty.stamp })
}

fn Office.step(edit self, id: MachineId, input: Input) {
  was_asleep = @nodes[id].power is :asleep
  sleepers = watched_by(@nodes[id])
  if input is :crash { @excused.extend(sleepers) }

  for action in @nodes[id].step(@now, input) {
    :send(to, message) = action else continue
    @check_wake_attempts(id, sleepers, action)
    for receiver in 0..@nodes.size {
      if receiver != id and (to is not :machine(_) or to == :machine(receiver)) {
        @sent.push(Packet { sender: id, receiver, message })
      }
    }
  }

  if not was_asleep and @nodes[id].power is :asleep { @sleep_count += 1 }
  @check_every_sleeper_is_watched()

  // The reserve is never short by more than the machines that are down.
  if @keep_awake > 1 {
    expect @nodes.count(each => each.power is :awake | :crashed) >= min(@keep_awake, @nodes.size)
  }
}

fn Office.check_wake_attempts(edit self, watcher: MachineId, sleepers: [Sleep], action: Action) {
  if action is :send(:machine(machine), :wake(reason)) {
    if sleepers.first_where(each => each.machine == machine) is some(sleep) {
      @wake_times.get_or_insert((watcher, sleep), []).push(@now)
    } else {
      expect reason == :second_chance
    }
  }

  if action is :send(_, :gone(machine, stamp, _)) {
    sleep = Sleep { machine, stamp }
    times = @wake_times[(watcher, sleep)].last_items(3) + [@now]
    expect times.size == 4
    for at in 1..4 { expect times[at] - times[at - 1] >= 2s }

    @wake_times.swap_remove((watcher, sleep))
    @excused.add(sleep)
    @gone_count += 1
  }
}

fn Office.check_every_sleeper_is_watched(self) {
  for sleeper in @nodes {
    sleep = Sleep { machine: sleeper.id, stamp: sleeper.stamp }
    if sleeper.power is :asleep and not @excused.has(sleep) {
      expect @nodes.any(other => other.power is :awake and watched_by(other).has(sleep))
    }
  }
}

// Recent packets are the likeliest, or no handover would ever be finished.
fn Office.deliver_one(edit self, edit rng: random.Rng) {
  choices = if rng.chance(0.9) { @sent.last_items(6) } else { @sent[..] }
  packet = rng.choice(choices) else return
  @step(packet.receiver, :packet(packet.sender, packet.message))
}

fn play(
  seed: Int,
  machine_count: Size,
  has_crashes: Bool,
  keep_awake: Int = 1,
  has_presses: Bool = false,
) -> Office {
  rules = Policy { ..brisk, keep_awake }
  var rng = random.new(seed)
  var office = Office {
    nodes: List.filled_by(machine_count, id => Node.new(id, machine_count, ["ssh"], rules, seed)),
    keep_awake,
  }

  for _ in 0..1500 {
    id = rng.below(machine_count)
    if has_presses and rng.chance(0.1) { office.step(rng.below(machine_count), :sleep_pressed) }
    match rng.below(100) {
      0 => office.step(id, :user_arrived)
      1..=4 => office.step(id, :user_left(office.now + 20s))
      5 => office.step(id, :request(Request { machine: rng.below(machine_count), service: "ssh" }))
      6 => if has_crashes { office.step(id, :crash) }
      7..=9 => office.step(id, :restart)
      10..=19 => office.now += 1s
      20..=44 => office.step(id, :tick)
      else => office.deliver_one(edit rng)
    }
  }

  office
}

type MachineCount = Int where 2 <= it <= 5

test "no sleeper loses its watcher, and none is marked gone early" (
  seed: Int,
  machine_count: MachineCount,
  has_crashes: Bool,
) {
  _ = play(seed, machine_count, has_crashes)
}

test "runs on a hostile network do reach sleeps and verdicts" {
  offices = List.filled_by(50, seed => play(seed, 4, false))
  expect offices.sum(office => office.sleep_count) > 200
  expect offices.sum(office => office.gone_count) > 20
}

type ReserveSize = Int where 2 <= it <= 3

test "a reserve stays awake, no sleeper loses its watcher, and none is marked gone early" (
  seed: Int,
  machine_count: MachineCount,
  has_crashes: Bool,
  keep_awake: ReserveSize,
) {
  _ = play(seed, machine_count, has_crashes, keep_awake)
}

test "runs on a hostile network do reach sleeps with a reserve" {
  offices = List.filled_by(200, seed => play(seed, 3, false, keep_awake: 2))
  expect offices.sum(office => office.sleep_count) > 100
}

test "no press leaves a sleeper unwatched or the reserve short, or hurries a verdict" (
  seed: Int,
  machine_count: MachineCount,
  has_crashes: Bool,
  reserve: ReserveSize?,
) {
  _ = play(seed, machine_count, has_crashes, reserve else 1, has_presses: true)
}

// From here on nothing is lost or late. Each second, the machines do their tasks, and every new
// packet arrives.
fn Office.run_calmly(edit self, seconds: Int) {
  for _ in 0..seconds {
    @now += 1s
    for id in 0..@nodes.size {
      while @nodes[id].alarm() is some(at) and at <= @now {
        @sent.clear()
        @step(id, :tick)
        @deliver_all()
      }
    }
  }
}

fn Office.deliver_all(edit self) {
  while not @sent.is_empty() {
    packet = @sent.remove(0)
    @step(packet.receiver, :packet(packet.sender, packet.message))
  }
}

fn Office.watcher_count(self, machine: MachineId) -> Int {
  @nodes.count(other => other.watchlist.watches.has(machine))
}

test "once the network is calm, each sleeper has exactly one watcher" (
  seed: Int,
  machine_count: MachineCount,
  has_crashes: Bool,
) {
  var office = play(seed, machine_count, has_crashes)
  for id in 0..machine_count { office.step(id, :restart) }  // Somebody has to be up to probe.

  // One round of announcements ends every double watch.
  office.run_calmly(31)
  for each in office.nodes { expect office.watcher_count(each.id) <= 1 }

  // Probes are random, so they get long enough that a miss is out of the question.
  office.run_calmly(600)
  for each in office.nodes {
    if each.power is :asleep { expect office.watcher_count(each.id) == 1 }
    if each.power is :awake { expect office.watcher_count(each.id) == 0 }
  }
}

test "some runs on a hostile network do leave a sleeper with two watchers" {
  offices = List.filled_by(300, seed => play(seed, 4, false))
  expect offices.count(office => office.nodes.any(each => office.watcher_count(each.id) > 1)) > 5
}
