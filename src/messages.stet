// What machines say to each other. Any packet may be lost, late or repeated.

pub type MachineId = Size

// A machine numbers everything that it says about itself, so that old news can be told from new.
pub type Stamp = Int

// What a machine leaves with its neighbors before it sleeps. Times count from the start of the run.
pub data Note { services: List<Text>, left_at: Duration, wakes_at: Duration? }

// The job of watching over one sleep of one machine.
pub data Duty {
  machine: MachineId,
  stamp: Stamp,
  note: Frozen<Note>?,  // none if the machine fell silent, and no note reached its finder
  term: Int = 0,        // goes up at each handover
}

pub table WakeReason | label: Str {
  request            | "request"
  routine            | "routine check"
  overdue            | "overdue"
  silent             | "fell silent"
  second_chance      | "thought gone"
  reserve            | "reserve"
}

// That a machine was marked gone, and when. It may have come back since, so this is only ever a
// reason to check. It has a time and no stamp, since the verdict may have been under an old note.
pub data PastVerdict { machine: MachineId, marked_at: Duration }

pub fn PastVerdict.applies_to(self, duty: Duty) -> Bool {
  duty.machine == @machine and duty.note is some(note) and note.left_at <= @marked_at
}

// A drowsy machine's sleepers, with the machine itself among them, and the verdicts it knows of.
pub data Offer { stamp: Stamp, duties: List<Duty>, past_verdicts: List<PastVerdict> = [] }

// A machine's place in the line to sleep. One that agrees to stay up for another gets behind it.
pub type Place = Int

pub type Message =
  | awake(Stamp)
  | watching(List<Duty>)
  | seeking(Place)  // I want to sleep. Who will stay up?
  | willing(Place)  // I will, as long as you're at that place.
  | offer(Offer)
  | accepted(Stamp)
  | goodnight(Stamp, Frozen<Note>)
  | wake(WakeReason)  // the only packet that a sleeping machine hears
  | gone(MachineId, Stamp, attempts_began: Duration)
  // These sleepers of yours were marked gone after they left their notes.
  | past_verdicts(List<PastVerdict>)
  | probe(MachineId)  // Is anyone answering for this machine?
  | roll_call         // I count too few for the reserve. Who is awake?
  // This machine has stopped answering, and was awake at this stamp.
  | last_heard(MachineId, Stamp)

// A watcher takes over its sleeper's address, so a packet to `address` reaches both of them.
pub type Destination = everyone | machine(MachineId) | address(MachineId)

// A client outside the office asks for one of a machine's services, until it's served or refused.
pub data Request { machine: MachineId, service: Text }
pub type Answer = served | no_such_service | waking

pub type Action = send(Destination, Message) | answer(Answer)
