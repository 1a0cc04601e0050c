// What one machine presumes about each machine in the office. It's kept on disk, so it outlasts a
// sleep or a crash, though it's out of date afterward.
import ./messages { Duty, MachineId, Note, Stamp }

pub type Presumed = awake | asleep(Frozen<Note>?) | gone
pub data Entry { stamp: Stamp, state: Presumed }

pub type Directory { pub readonly entries: List<Entry> }

pub fn Directory.new(machine_count: Size) -> Directory {
  Directory { entries: List.filled(machine_count, Entry { stamp: 0, state: :awake }) }
}

// Keeps the news unless it's old. Others can only speak of a machine under its last stamp, so they
// may overrule what's known for that stamp. A machine that is awake has to say so with a new one.
pub fn Directory.record(edit self, machine: MachineId, stamp: Stamp, state: Presumed) {
  known = @entries[machine].stamp
  if stamp > known or (stamp == known and state is not :awake) {
    @entries[machine] = Entry { stamp, state }
  }
}

pub fn Directory.is_stale(self, machine: MachineId, stamp: Stamp) -> Bool {
  stamp < @entries[machine].stamp
}

pub spec fn Directory.has_later_news(self, duty: Duty) -> Bool {
  @entries.get(duty.machine) is some(entry) and entry.stamp > duty.stamp
}

pub fn Directory.awake_count(self) -> Int { @entries.count(entry => entry.state is :awake) }
