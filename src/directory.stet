// What one machine presumes about each machine in the office. It's kept on disk, so it outlasts a
// sleep or a crash, though it's out of date afterward.
import ./messages { Duty, MachineId, Message, Note, Stamp }

pub type Presumed = awake | asleep(Frozen<Note>?) | gone
pub data Entry { stamp: Stamp, state: Presumed }

pub type Directory { pub readonly entries: List<Entry> }

pub fn Directory.new(machine_count: Size) -> Directory {
  Directory { entries: List.filled(machine_count, Entry { stamp: 0, state: :awake }) }
}

// Keeps the news unless it's old. Others can only speak of a machine under its last stamp, so they
// may overrule what's known for that stamp. A machine that is awake has to say so with a new one.
pub fn Directory.record(edit self, machine: MachineId, stamp: Stamp, state: Presumed) {
  known = @entries[machine].stamp
  if stamp > known or (stamp == known and state is not :awake) {
    @entries[machine] = Entry { stamp, state }
  }
}

pub fn Directory.is_stale(self, machine: MachineId, stamp: Stamp) -> Bool {
  stamp < @entries[machine].stamp
}

pub spec fn Directory.has_later_news(self, duty: Duty) -> Bool {
  @entries.get(duty.machine) is some(entry) and entry.stamp > duty.stamp
}

// What a machine that adopts `machine` takes it to be: asleep, with the note that it left, if any.
pub spec fn Directory.adoption_entry(self, machine: MachineId) -> Entry? {
  entry = try @entries.get(machine)
  match entry.state {
    :awake => Entry { stamp: entry.stamp, state: :asleep(none) }
    :asleep(_) => entry
    :gone => none
  }
}

// Says whether each entry is as it was `before`, or as one of the duties has it.
pub spec fn Directory.has_only_learned(self, before: Directory, duties: [Duty]) -> Bool {
  @entries.size == before.entries.size and every machine, entry in @entries {
    entry == before.entries[machine] or describes(duties, machine, entry)
  }
}

pub spec fn entry_for(duty: Duty) -> Entry {
  Entry { stamp: duty.stamp, state: :asleep(duty.note) }
}

pub spec fn describes(duties: [Duty], machine: Int, entry: Entry) -> Bool {
  any duty in duties { duty.machine == machine and entry_for(duty) == entry }
}

// Says whether a message gives this news of `machine`.
pub spec fn tells(sender: MachineId, message: Message, machine: Int, entry: Entry) -> Bool {
  match message {
    :awake(stamp) => machine == sender and entry == Entry { stamp, state: :awake }
    :goodnight(stamp, note) => machine == sender and entry == Entry { stamp, state: :asleep(note) }
    :gone(subject, stamp) => machine == subject and entry == Entry { stamp, state: :gone }
    :watching(duties) => describes(duties, machine, entry)
    :offer(offer) => describes(offer.duties, machine, entry)
    :seeking | :willing | :accepted(_) | :wake(_) | :probe(_) => false
  }
}

pub fn Directory.awake_count(self) -> Int { @entries.count(entry => entry.state is :awake) }
