// Telling sleep from disappearance. A watcher whose wake attempts all fail gives its verdict, that
// the sleeper is gone. Those that hear it believe it, and pass it on to those that didn't.
part of node

fn Node.try_waking(edit self, now: Duration, machine: MachineId) -> List<Action> {
  stamp = @watchlist.watches[machine].duty.stamp
  reason = @watchlist.watches[machine].reason
  began = @watchlist.watches[machine].series.start
  match @watchlist.try_waking(machine, now, @policy) {
    :wait => []
    :send => [:send(:machine(machine), :wake(reason))]
    :failed => {
      @directory.record(machine, @directory.verdict_stamp(machine, stamp, began), :gone)
      @directory.remember_verdict(PastVerdict { machine, marked_at: now })
      if edit @headcount is some(count) { count.set(machine, :silent) }
      [:send(:everyone, :gone(machine, stamp, began))]
    }
  }
}

// A watcher takes nobody's word that its own sleeper is gone, since the fault may be in the other
// machine's link. It checks for itself.
fn Node.hear_gone(edit self, now: Duration, machine: MachineId, stamp: Stamp, began: Duration) {
  claim @watchlist.has_only_hastened(old @watchlist)
  claim @directory.entries.size == old @directory.entries.size
  claim every other, entry in @directory.entries {
    before = (old @directory).entries[other]
    if other == machine and (old self).believes_verdict(machine, stamp, began) {
      entry == Entry { stamp: max(stamp, before.stamp), state: :gone }
    } else {
      entry == before
    }
  }

  if not @watchlist.watches.has(machine) {
    @learn(machine, @directory.verdict_stamp(machine, stamp, began), :gone)
  }

  @heed_verdicts([PastVerdict { machine, marked_at: now }])
}

fn Node.heed_verdicts(edit self, verdicts: [PastVerdict]) {
  claim @watchlist.has_only_hastened(old @watchlist)
  claim every verdict in verdicts { @watchlist.has_heeded(verdict) }
  claim @directory.entries == old @directory.entries

  for at, verdict in verdicts {
    invariant @watchlist.has_only_hastened(old @watchlist)
    invariant every earlier in verdicts[..at] { @watchlist.has_heeded(earlier) }

    @directory.remember_verdict(verdict)
    @watchlist.heed(verdict)
  }
}

spec fn Node.believes_verdict(self, machine: MachineId, stamp: Stamp, began: Duration) -> Bool {
  machine != @id
    and not @watchlist.watches.has(machine)
    and not @directory.has_later_news(machine, stamp, began)
}

// Says whether `entry` comes of a verdict that this machine hears in `input`, or gives in
// `actions`.
spec fn Node.has_verdict_for(
  self,
  machine: MachineId,
  entry: Entry,
  input: Input,
  actions: [Action],
) -> Bool {
  known = @directory.entries.get(machine) else return false
  if input is :packet(_, :gone(subject, stamp, _)) {
    subject == machine and entry == Entry { stamp: max(stamp, known.stamp), state: :gone }
  } else {
    @watchlist.watches.get(machine) is some(watch)
      and actions.has(watch.verdict())
      and entry == Entry { stamp: max(watch.duty.stamp, known.stamp), state: :gone }
  }
}

// Says whether the actions tell `rival` of each verdict that came after one of its sleepers' notes.
spec fn Node.tells_of_verdicts(self, rival: MachineId, duties: [Duty], actions: [Action]) -> Bool {
  every duty in duties {
    if @directory.marked_gone_at.get(duty.machine) is some(marked_at)
        and duty.note is some(note)
        and note.left_at <= marked_at {
      actions.last() is some(:send(to, :past_verdicts(verdicts)))
        and to == :machine(rival)
        and verdicts.has(PastVerdict { machine: duty.machine, marked_at })
    }
  }
}
