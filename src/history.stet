// What really happened in a run. It's worked out by looking at each node after each of its steps,
// so it doesn't depend on what the machines believe.
import ./messages { Action, MachineId, Stamp, WakeReason }
import ./node { Node, Power }
import ./shortages { Shortages }

// Why a sleeper's last watcher stopped.
pub table Lapse | label: Str {
  crashed       | "crashed"
  marked_gone   | "marked it gone"
  gave_way      | "left it to a watcher that had stopped"
}

pub type Recovery = adopted(by: MachineId) | woke | went_down | run_ended

// A time when a machine was asleep, and no awake machine answered for it.
pub data Gap {
  machine: MachineId,
  start: Duration,
  end: Duration,
  last_watcher: MachineId,
  lapse: Lapse,
  recovery: Recovery,
}

// A machine being marked gone, and its real state at the time.
pub data Verdict { at: Duration, machine: MachineId, watcher: MachineId, truth: Power }

pub data Record {
  power: Power = :awake,
  is_in_use: Bool = false,
  counted_until: Duration = 0s,
  idle: Duration = 0s,  // neither in use nor down, whether awake or asleep
  slept: Duration = 0s,
  sleepers: Set<MachineId> = Set(),
  watchers: List<MachineId> = [],
  last_lapse: (MachineId, Lapse)? = none,
  unwatched_since: Duration? = none,
  needless_wakings: List<WakeReason> = [],
  last_verdict: (Stamp, Power)? = none,  // the machine's own stamp and state at the time
}

pub type History {
  pub readonly records: List<Record>,
  pub readonly gaps: List<Gap> = [],
  pub readonly verdicts: List<Verdict> = [],
  pub readonly shortages: Shortages,
}
  // Each gap has some length.
  claim every gap in @gaps { gap.start < gap.end }

pub fn History.new(machine_count: Size, keep_awake: Int = 1) -> History {
  History {
    records: List.filled(machine_count, Record {}),
    shortages: Shortages.new(machine_count, keep_awake),
  }
}

fn Record.count_until(edit self, now: Duration) {
  if not @is_in_use and @power is not :crashed { @idle += now - @counted_until }
  if @power is :asleep { @slept += now - @counted_until }
  @counted_until = now
}

// Takes note of whatever has changed in a node in the step that gave `actions`.
pub fn History.observe(edit self, now: Duration, seen: Node, actions: [Action]) {
  edit record = @records[seen.id]
  record.count_until(now)
  if record.power != seen.power { @shortages.record(now, seen.id, seen.power) }
  record.power = seen.power
  record.is_in_use = seen.is_in_use
  @update_gap(now, seen.id)

  watches = seen.watchlist.watches
  known = @records[seen.id].sleepers
  if watches.size == known.size and known.all(sleeper => watches.has(sleeper)) { return }

  current = Set.of(watches.keys())
  before = replace(edit @records[seen.id].sleepers, current)
  for sleeper in current.difference(before) { @add_watcher(now, sleeper, seen.id) }
  for sleeper in before.difference(current) { @remove_watcher(now, sleeper, seen, actions) }
}

fn History.add_watcher(edit self, now: Duration, sleeper: MachineId, watcher: MachineId) {
  @records[sleeper].watchers.push(watcher)
  @update_gap(now, sleeper)
}

fn History.remove_watcher(
  edit self,
  now: Duration,
  sleeper: MachineId,
  watcher: Node,
  actions: [Action],
) {
  lapse: Lapse = if watcher.power is :crashed {
    :crashed
  } else if actions.any(action => action is :send(_, :gone(machine, _, _)) and machine == sleeper) {
    :marked_gone
  } else {
    :gave_way
  }

  @records[sleeper].watchers.retain(other => other != watcher.id)
  @records[sleeper].last_lapse = (watcher.id, lapse)
  @update_gap(now, sleeper)
}

fn History.update_gap(edit self, now: Duration, machine: MachineId) {
  edit record = @records[machine]
  recovery: Recovery = match record.power {
    :awake | :resuming(_) => :woke
    :crashed => :went_down
    :asleep => {
      if record.watchers.is_empty() {
        record.unwatched_since = record.unwatched_since else now
        return
      }

      :adopted(record.watchers[0])
    }
  }

  @close_gap(now, machine, recovery)
}

fn History.close_gap(edit self, now: Duration, machine: MachineId, recovery: Recovery) {
  start = @records[machine].unwatched_since.take() else return

  // The events of one moment come one at a time, and what lies between them never really was.
  if now <= start { return }

  (last_watcher, lapse) = @records[machine].last_lapse else panic("a machine slept unaccepted")
  @gaps.push(Gap { machine, start, end: now, last_watcher, lapse, recovery })
}

pub fn History.add_needless_waking(edit self, machine: MachineId, reason: WakeReason) {
  @records[machine].needless_wakings.push(reason)
}

// Machines that slept through a verdict reach it again for themselves. Only the first is kept.
pub fn History.add_verdict(edit self, now: Duration, watcher: MachineId, subject: Node) {
  state = (subject.stamp, subject.power)
  if @records[subject.id].last_verdict == state { return }
  @records[subject.id].last_verdict = state
  @verdicts.push(Verdict { at: now, machine: subject.id, watcher, truth: subject.power })
}

pub fn History.finish(edit self, end: Duration) {
  for machine in 0..@records.size {
    @records[machine].count_until(end)
    @close_gap(end, machine, :run_ended)
  }

  @gaps.sort_by(gap => (gap.start, gap.machine))
  @shortages.judge_until(end)
}
