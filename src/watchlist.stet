// The sleepers that one machine watches over, and the wake attempts for each.
import ./messages { Action, Duty, MachineId, PastVerdict, Stamp, WakeReason }
import ./policy { Policy }
import ./series { Progress, Series }

// Every watch has a series of wake attempts, which is scheduled for the next wake-up check.
pub data Watch { duty: Duty, series: Series, reason: WakeReason }

// What its watcher says when the wake attempts have failed.
pub spec fn Watch.verdict(self) -> Action {
  :send(:everyone, :gone(@duty.machine, @duty.stamp, @series.start))
}

pub type Watchlist { pub readonly watches: Map<MachineId, Watch> }
  claim every machine, watch in @watches { watch.duty.machine == machine }

pub fn Watchlist.new() -> Watchlist { Watchlist { watches: Map() } }

// The time of a check follows from the note alone, so a handover can't postpone it.
fn plan_check(duty: Duty, policy: Policy) -> (Duration, WakeReason) {
  note = duty.note else return (0s, :silent)
  routine = note.left_at + policy.check_every
  if note.wakes_at is some(expected) and expected + policy.overdue_after <= routine {
    return (expected + policy.overdue_after, :overdue)
  }

  (routine, :routine)
}

// Says whether `watcher` stays and `rival` gives way, when both watch one sleeper. A successor has
// to outrank the watcher that it relieved, or a late packet from that one would make it give way to
// a machine that's now asleep.
pub fn outranks(watcher: MachineId, duty: Duty, rival: MachineId, rival_duty: Duty) -> Bool {
  if duty.stamp != rival_duty.stamp { return duty.stamp > rival_duty.stamp }
  if duty.term != rival_duty.term { return duty.term > rival_duty.term }
  watcher < rival
}

// Says whether the list has this duty, or a later one for the same machine.
pub spec fn Watchlist.covers(self, duty: Duty) -> Bool {
  @watches.get(duty.machine) is some(watch)
    and (watch.duty.stamp > duty.stamp
      or (watch.duty.stamp == duty.stamp and watch.duty.term >= duty.term))
}

// Says whether the list has a duty that outranks this one, whoever holds it.
pub spec fn Watchlist.succeeds_to(self, duty: Duty) -> Bool {
  @watches.get(duty.machine) is some(watch)
    and (watch.duty.stamp > duty.stamp
      or (watch.duty.stamp == duty.stamp and watch.duty.term > duty.term))
}

pub spec fn Watchlist.holds(self, duty: Duty) -> Bool {
  @watches.get(duty.machine) is some(watch) and watch.duty == duty
}

// Says whether the list has this very sleep, with the same note.
pub spec fn Watchlist.has_note_of(self, duty: Duty) -> Bool {
  @watches.get(duty.machine) is some(watch)
    and watch.duty.stamp == duty.stamp
    and watch.duty.note == duty.note
}

// Says whether each sleeper's wake attempts have begun, or will by the time that it's overdue or
// has slept for `check_every`. One that left no note is due at once.
pub spec fn Watchlist.has_timely_checks(self, policy: Policy) -> Bool {
  every _, watch in @watches {
    due = watch.series.due
    watch.series.sent > 0
      or if watch.duty.note is some(note) {
        due <= note.left_at + policy.check_every
          and if note.wakes_at is some(expected) { due <= expected + policy.overdue_after }
      } else {
        due <= 0s
      }
  }
}

// Says whether each series of wake attempts has yet to begin, or stands just as it did `before`.
pub spec fn Watchlist.has_no_attempt_since(self, before: Watchlist) -> Bool {
  every machine, watch in @watches {
    watch.series.sent == 0
      or (before.watches.get(machine) is some(earlier)
        and earlier.duty.stamp == watch.duty.stamp
        and earlier.series == watch.series)
  }
}

// Says whether the list is as it was `before`, but for checks that have been brought forward.
pub spec fn Watchlist.has_only_hastened(self, before: Watchlist) -> Bool {
  @has_no_attempt_since(before)
    and (every _, earlier in before.watches { @holds(earlier.duty) })
    and every machine, watch in @watches {
      before.watches.get(machine) is some(earlier)
        and watch.duty == earlier.duty
        and watch.series.sent == earlier.series.sent
        and watch.series.due <= earlier.series.due
    }
}

// Says whether the wake attempts have begun or are due, if the sleeper's note is from before this.
pub spec fn Watchlist.has_heeded(self, verdict: PastVerdict) -> Bool {
  if @watches.get(verdict.machine) is some(watch)
      and watch.duty.note is some(note)
      and note.left_at <= verdict.marked_at {
    watch.series.sent > 0 or watch.series.due <= verdict.marked_at
  }
}

pub fn Watchlist.take_on(edit self, duty: Duty, policy: Policy) {
  claim @covers(duty)

  if edit @watches.get(duty.machine) is some(watch) and watch.duty.stamp >= duty.stamp {
    if watch.duty.stamp == duty.stamp { watch.duty.term = max(watch.duty.term, duty.term) }
    return
  }

  (start, reason) = plan_check(duty, policy)
  @watches[duty.machine] = Watch { duty, series: Series.starting_at(start), reason }
}

// Ends the watch over any sleep from before `stamp`, since the machine has been awake since then.
pub fn Watchlist.release_before(edit self, machine: MachineId, stamp: Stamp) {
  if @watches.get(machine) is some(watch) and watch.duty.stamp < stamp {
    @watches.swap_remove(machine)
  }
}

// Settles who keeps a sleeper, when this list's `owner` hears that `rival` is watching it too.
pub fn Watchlist.meet(edit self, owner: MachineId, rival: MachineId, rival_duty: Duty) {
  watch = @watches.get(rival_duty.machine) else return
  if not outranks(owner, watch.duty, rival, rival_duty) { @watches.swap_remove(rival_duty.machine) }
}

pub fn Watchlist.wake_on_demand(edit self, machine: MachineId, now: Duration) {
  edit watch = @watches.get(machine) else return
  watch.series.start_by(now)
  watch.reason = :request
}

// A series that has begun keeps its reason, as well as its pace.
pub fn Watchlist.wake_for_reserve(edit self, machines: [MachineId], now: Duration) {
  claim @has_only_hastened(old self)
  claim every machine, watch in @watches {
    if machines.has(machine) {
      watch.series.sent > 0 or watch.series.due <= now
    } else {
      (old @watches).get(machine) == watch
    }
  }

  for at, machine in machines {
    invariant @has_only_hastened(old self)
    invariant every other, watch in @watches {
      if machines[..at].has(other) {
        watch.series.sent > 0 or watch.series.due <= now
      } else {
        (old @watches).get(other) == watch
      }
    }

    if edit @watches.get(machine) is some(watch) and watch.series.sent == 0 {
      watch.series.start_by(now)
      watch.reason = :reserve
    }
  }
}

// Makes a sleeper's check due at once, if it was marked gone after it left its note.
pub fn Watchlist.heed(edit self, verdict: PastVerdict) {
  claim @has_only_hastened(old self) and @has_heeded(verdict)

  edit watch = @watches.get(verdict.machine) else return
  if not verdict.applies_to(watch.duty) { return }
  watch.series.start_by(verdict.marked_at)
  watch.reason = :second_chance
}

// Takes the next step in a sleeper's wake attempts. If they have all failed, the watch ends.
pub fn Watchlist.try_waking(
  edit self,
  machine: MachineId,
  now: Duration,
  policy: Policy,
) -> Progress {
  edit watch = @watches.get(machine) else return :wait

  // A sleeper can't answer until it has resumed, and the last attempt may be the one that wakes it.
  is_last = watch.series.sent == policy.wake_attempts - 1
  wait = if is_last { policy.resume_time + policy.reply_wait } else { policy.reply_wait }
  progress = watch.series.advance(now, policy.wake_attempts, wait)
  if progress == :failed { @watches.swap_remove(machine) }
  progress
}

pub fn Watchlist.duties(self) -> List<Duty> { @watches.map((_, watch) => watch.duty) }
