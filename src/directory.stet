// What one machine presumes about each machine in the office. It's kept on disk, so it outlasts a
// sleep or a crash, though it's out of date afterward.
import ./messages { Duty, MachineId, Message, Note, PastVerdict, Stamp }

pub type Presumed = awake | asleep(Frozen<Note>?) | gone
pub data Entry { stamp: Stamp, state: Presumed }

pub type Directory {
  pub readonly entries: List<Entry>,
  pub readonly heard_at: List<Duration>,  // when each machine's own latest word arrived
  pub readonly marked_gone_at: Map<MachineId, Duration> = Map(),  // until it's known to be back
}
  claim @heard_at.size == @entries.size

pub fn Directory.new(machine_count: Size) -> Directory {
  Directory {
    entries: List.filled(machine_count, Entry { stamp: 0, state: :awake }),
    heard_at: List.filled(machine_count, 0s),
  }
}

// Others can only speak of a machine under its last stamp, so they may overrule what's known for
// that stamp, but only in this direction. A machine that is awake has to say so with a new one.
table overrules(news: Presumed, known: Presumed) -> Bool {
  :asleep(_) | :awake => true
  :gone      | _      => true
  _          | _      => false
}

// Keeps the news unless it's old.
pub fn Directory.record(edit self, machine: MachineId, stamp: Stamp, state: Presumed) {
  known = @entries[machine].stamp
  if stamp > known or (stamp == known and overrules(state, @entries[machine].state)) {
    @entries[machine] = Entry { stamp, state }
    forget_if_back(edit @marked_gone_at, machine, state)
  }
}

fn forget_if_back(
  edit marked_gone_at: Map<MachineId, Duration>,
  machine: MachineId,
  news: Presumed,
) {
  claim every other, marked_at in marked_gone_at { (old marked_gone_at).get(other) == marked_at }

  marked_at = marked_gone_at.get(machine) else return
  if news is :awake or has_slept_since(news, marked_at) { marked_gone_at.swap_remove(machine) }
}

fn has_slept_since(state: Presumed, time: Duration) -> Bool {
  state is :asleep(some(note)) and note.left_at > time
}

pub fn Directory.hear_from(edit self, machine: MachineId, stamp: Stamp, now: Duration) {
  if not @is_stale(machine, stamp) { @heard_at[machine] = now }
}

// Returns the stamp to record a verdict under. A machine answers each prober under a new stamp, so
// a later one than the watcher's doesn't show that it outlived the wake attempts. Only a time does.
pub fn Directory.verdict_stamp(
  self,
  machine: MachineId,
  stamp: Stamp,
  attempts_began: Duration,
) -> Stamp {
  known = @entries[machine]
  is_back = @heard_at[machine] > attempts_began or has_slept_since(known.state, attempts_began)
  if is_back { stamp } else { max(stamp, known.stamp) }
}

// Keeps the latest verdict on each machine, unless that machine has left a note since.
pub fn Directory.remember_verdict(edit self, verdict: PastVerdict) {
  PastVerdict { machine, marked_at } = verdict
  if has_slept_since(@entries[machine].state, marked_at) { return }
  @marked_gone_at[machine] = max(@marked_gone_at.get(machine) else marked_at, marked_at)
}

pub fn Directory.past_verdicts(self) -> List<PastVerdict> {
  @marked_gone_at.map((machine, marked_at) => PastVerdict { machine, marked_at })
}

// Returns the verdict on a duty's machine, if there has been one since it left that note.
pub fn Directory.past_verdict_on(self, duty: Duty) -> PastVerdict? {
  verdict = PastVerdict { machine: duty.machine, marked_at: try @marked_gone_at.get(duty.machine) }
  if verdict.applies_to(duty) { verdict } else { none }
}

pub fn Directory.is_stale(self, machine: MachineId, stamp: Stamp) -> Bool {
  stamp < @entries[machine].stamp
}

// Says whether the news is a note from before the machine was last heard to be awake. That doesn't
// explain its silence, so it's no answer to a probe, whoever holds it.
pub fn Directory.is_earlier_note(self, machine: MachineId, stamp: Stamp, news: Presumed) -> Bool {
  news is :asleep(some(_))
    and @is_stale(machine, stamp)
    and @entries[machine].state is :awake | :asleep(none)
}

// Says whether `machine` was last heard to be awake, and the duties have only earlier notes of it.
pub spec fn Directory.knows_better(self, machine: MachineId, duties: [Duty]) -> Bool {
  @entries.get(machine) is some(entry)
    and entry.state is :awake | :asleep(none)
    and every duty in duties {
      duty.machine != machine or (duty.note is not none and duty.stamp < entry.stamp)
    }
}

// Says whether there's news of `machine` that's later than both `stamp` and `time`.
pub spec fn Directory.has_later_news(
  self,
  machine: MachineId,
  stamp: Stamp,
  time: Duration,
) -> Bool {
  @entries.get(machine) is some(entry)
    and entry.stamp > stamp
    and (@heard_at[machine] > time or (entry.state is :asleep(some(note)) and note.left_at > time))
}

// What a machine that adopts `machine` takes it to be: asleep, with the note that it left, if any.
pub spec fn Directory.adoption_entry(self, machine: MachineId) -> Entry? {
  entry = try @entries.get(machine)
  match entry.state {
    :awake => Entry { stamp: entry.stamp, state: :asleep(none) }
    :asleep(_) => entry
    :gone => none
  }
}

// Says whether each entry is as it was `before`, or as one of the duties has it, and no older.
pub spec fn Directory.has_only_learned(self, before: Directory, duties: [Duty]) -> Bool {
  @entries.size == before.entries.size and every machine, entry in @entries {
    earlier = before.entries[machine]
    entry == earlier or (describes(duties, machine, entry) and entry.stamp >= earlier.stamp)
  }
}

pub spec fn entry_for(duty: Duty) -> Entry {
  Entry { stamp: duty.stamp, state: :asleep(duty.note) }
}

pub spec fn describes(duties: [Duty], machine: Int, entry: Entry) -> Bool {
  any duty in duties { duty.machine == machine and entry_for(duty) == entry }
}

// Says whether a message gives this news of `machine`.
pub spec fn tells(sender: MachineId, message: Message, machine: Int, entry: Entry) -> Bool {
  match message {
    :awake(stamp) => machine == sender and entry == Entry { stamp, state: :awake }
    :goodnight(stamp, note) => machine == sender and entry == Entry { stamp, state: :asleep(note) }
    :gone(subject, stamp, _) => machine == subject and entry == Entry { stamp, state: :gone }
    :last_heard(subject, stamp) => machine == subject and entry == Entry { stamp, state: :awake }
    :watching(duties) => describes(duties, machine, entry)
    :offer(offer) => describes(offer.duties, machine, entry)
    :seeking(_)
      | :willing(_)
      | :accepted(_)
      | :wake(_)
      | :past_verdicts(_)
      | :probe(_)
      | :roll_call => false
  }
}

pub fn Directory.awake_count(self) -> Int { @entries.count(entry => entry.state is :awake) }
