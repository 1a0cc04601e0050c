// Whom one machine counts toward the reserve. The directory won't do for that, since it's out of
// date after a sleep, and ignores word of a silence that comes under an old stamp.
import ./directory { Entry }
import ./messages { MachineId }
import ./policy { Policy }
import ./series { Series }

pub type Standing =
  | present
  | asleep_or_unheard  // every other machine is unheard when the owner comes up
  | silent             // a full series of probes or wake attempts went unanswered

// A count may be low just because news was missed, so a series of roll calls comes before any
// waking. That's skipped when a machine that was counted falls silent.
pub type Finding = whole | in_doubt(roll_calls: Series) | short

pub type Headcount {
  owner: MachineId,
  pub readonly reserve: Int,
  pub readonly standings: List<Standing>,
  present_count: Int,
  pub readonly finding: Finding = :whole,
  pub readonly needs_review: Bool = false,  // there may be something new to do for an empty place
}
  claim @present_count == @standings.count(standing => standing is :present)
  claim (@finding is :whole) == (@present_count >= @reserve)

pub fn Headcount.new(owner: MachineId, machine_count: Size, keep_awake: Int) -> Headcount {
  Headcount {
    owner,
    reserve: min(keep_awake, machine_count),
    standings: List.filled(machine_count, Standing.present),
    present_count: machine_count,
  }
}

pub fn Headcount.empty_places(self) -> Int { max(@reserve - @present_count, 0) }

pub fn Headcount.has_spare(self) -> Bool { @present_count > @reserve }

pub fn Headcount.counts(self, machine: MachineId) -> Bool { @standings[machine] is :present }

// The first two listed probe all that they count, so a crash is found by the first that's left. The
// rest probe just enough to make up the reserve. They take those listed next, round the office, as
// a machine that everyone probed would keep dropping its offers.
pub fn Headcount.to_probe(self) -> List<MachineId> {
  probes_all = @standings[..@owner].count(standing => standing is :present) < 2
  var others = List<MachineId>()
  for offset in 1..@standings.size {
    if others.size + 1 >= @reserve and not probes_all { break }
    machine = (@owner + offset) % @standings.size
    if @counts(machine) { others.push(machine) }
  }

  others
}

pub fn Headcount.uncounted(self) -> List<MachineId> {
  List
    .filled_by(@standings.size, machine => MachineId(machine))
    .filter(machine => not @counts(machine))
}

// The owner has slept or crashed, so it has to count afresh when it comes up.
pub fn Headcount.forget(edit self) {
  for machine in 0..@standings.size {
    if machine != @owner { @set(machine, :asleep_or_unheard) }
  }

  if @finding is not :whole { @finding = :in_doubt(Series.starting_at(0s)) }
}

// Takes in news of a machine. `known` is its entry in a directory that has had the same news.
pub fn Headcount.hear(edit self, machine: MachineId, news: Entry, known: Entry) {
  standing: Standing = match (known.state, news.state) {
    (:asleep(some(_)), _) => :asleep_or_unheard
    (:awake, :awake) if news.stamp == known.stamp => :present
    (:awake, :awake | :asleep(some(_))) => return

    // A machine answers each prober under a new stamp, so its finder seldom has the latest.
    (:awake, :asleep(none) | :gone) | (:asleep(none) | :gone, _) => :silent
  }

  @set(machine, standing)
}

pub fn Headcount.set(edit self, machine: MachineId, standing: Standing) {
  before = replace(edit @standings[machine], standing)
  if before == standing { return }

  @present_count += Int(standing is :present) - Int(before is :present)
  if @present_count >= @reserve {
    @finding = :whole
  } else if before is :present and standing is :silent {
    @finding = :short
  } else if @finding is :whole {
    @finding = :in_doubt(Series.starting_at(0s))
  }

  if standing is not :present { @ask_for_review() }
}

pub fn Headcount.ask_for_review(edit self) { @needs_review = @finding is not :whole }

// Returns when `advance` is next due.
pub fn Headcount.due(self) -> Duration? {
  if @needs_review { return 0s }
  if @finding is :in_doubt(roll_calls) { roll_calls.due } else { none }
}

// Says whether to call the roll now. If a full series has found too few, the reserve is short.
pub fn Headcount.advance(edit self, now: Duration, policy: Policy) -> Bool {
  @needs_review = false
  if edit @finding is :in_doubt(roll_calls) {
    progress = roll_calls.advance(now, policy.probe_attempts, policy.reply_wait)
    if progress == :failed { @finding = :short }
    return progress == :send
  }

  false
}
