// Telling sleep from disappearance. A watcher whose wake attempts all fail gives its verdict, that
// the sleeper is gone. Those that hear it believe it, and pass it on to those that didn't.
part of node

fn Node.try_waking(edit self, now: Duration, machine: MachineId) -> List<Action> {
  stamp = @watchlist.watches[machine].duty.stamp
  reason = @watchlist.watches[machine].reason
  began = @watchlist.watches[machine].series.start
  match @watchlist.try_waking(machine, now, @policy) {
    :wait => []
    :send => [:send(:machine(machine), :wake(reason))]
    :failed => {
      @directory.record(machine, @directory.verdict_stamp(machine, stamp, began), :gone)
      @directory.remember_verdict(PastVerdict { machine, marked_at: now })
      if edit @headcount is some(count) { count.set(machine, :silent) }
      [:send(:everyone, :gone(machine, stamp, began))]
    }
  }
}

// A watcher takes nobody's word that its own sleeper is gone, since the fault may be in the other
// machine's link. It checks for itself.
fn Node.hear_gone(edit self, now: Duration, machine: MachineId, stamp: Stamp, began: Duration) {
  claim @watchlist.has_only_hastened(old @watchlist)
  claim @directory.entries.size == old @directory.entries.size
  claim every other, entry in @directory.entries {
    before = (old @directory).entries[other]
    if other == machine and (old self).believes_verdict(machine, stamp, began) {
      entry == Entry { stamp: max(stamp, before.stamp), state: :gone }
    } else {
      entry == before
    }
  }

  if not @watchlist.watches.has(machine) {
    @learn(machine, @directory.verdict_stamp(machine, stamp, began), :gone)
  }

  @heed_verdicts([PastVerdict { machine, marked_at: now }])
}

fn Node.heed_verdicts(edit self, verdicts: [PastVerdict]) {
  claim @watchlist.has_only_hastened(old @watchlist)
  claim every verdict in verdicts { @watchlist.has_heeded(verdict) }
  claim @directory.entries == old @directory.entries

  for at, verdict in verdicts {
    invariant @watchlist.has_only_hastened(old @watchlist)
    invariant every earlier in verdicts[..at] { @watchlist.has_heeded(earlier) }

    @directory.remember_verdict(verdict)
    @watchlist.heed(verdict)
  }
}

spec fn Node.believes_verdict(self, machine: MachineId, stamp: Stamp, began: Duration) -> Bool {
  machine != @id
    and not @watchlist.watches.has(machine)
    and not @directory.has_later_news(machine, stamp, began)
}

// Says whether `entry` comes of a verdict that this machine hears in `input`, or gives in
// `actions`.
spec fn Node.has_verdict_for(
  self,
  machine: MachineId,
  entry: Entry,
  input: Input,
  actions: [Action],
) -> Bool {
  known = @directory.entries.get(machine) else return false
  if input is :packet(_, :gone(subject, stamp, _)) {
    subject == machine and entry == Entry { stamp: max(stamp, known.stamp), state: :gone }
  } else {
    @watchlist.watches.get(machine) is some(watch)
      and actions.has(watch.verdict())
      and entry == Entry { stamp: max(watch.duty.stamp, known.stamp), state: :gone }
  }
}

// Says whether the actions tell `rival` of each verdict that came after one of its sleepers' notes.
spec fn Node.tells_of_verdicts(self, rival: MachineId, duties: [Duty], actions: [Action]) -> Bool {
  every duty in duties {
    if @directory.marked_gone_at.get(duty.machine) is some(marked_at)
        and duty.note is some(note)
        and note.left_at <= marked_at {
      actions.last() is some(:send(to, :past_verdicts(verdicts)))
        and to == :machine(rival)
        and verdicts.has(PastVerdict { machine: duty.machine, marked_at })
    }
  }
}

spec fn Transition.follows_verdict_rules(self) -> Bool {
  @gives_up_only_after_every_attempt()
    and @counts_only_real_attempts()
    and @gives_the_last_attempt_time()
    and @takes_a_watchers_word()
    and @passes_on_past_verdicts()
    and @heeds_past_verdicts()
}

// It gives a verdict only when every wake attempt has been counted, and the last has had its time.
spec fn Transition.gives_up_only_after_every_attempt(self) -> Bool {
  every action in @actions {
    if action is :send(_, :gone(machine, stamp, began)) {
      @before.watchlist.watches.get(machine) is some(watch)
        and watch.duty.stamp == stamp
        and watch.series.sent >= @after.policy.wake_attempts
        and @now >= watch.series.due
        and began == watch.series.start
        and (@after.directory.entries.get(machine)?.state == :gone
          or @after.directory.has_later_news(machine, stamp, began))
    }
  }
}

// An attempt is counted only if it was sent, for this sleep, after the one before had its time.
spec fn Transition.counts_only_real_attempts(self) -> Bool {
  every machine, watch in @after.watchlist.watches {
    series = watch.series
    series.sent == 0
      or (@before.watchlist.watches.get(machine) is some(earlier)
        and earlier.duty.stamp == watch.duty.stamp
        and (series == earlier.series
          or (series.sent == earlier.series.sent + 1
            and @now >= earlier.series.due
            and series.start == (if series.sent == 1 { @now } else { earlier.series.start })
            and (series.due == @now + @after.policy.reply_wait
              or series.sent == @after.policy.wake_attempts)
            and @actions.has(:send(:machine(machine), :wake(watch.reason))))))
  }
}

// The last attempt can succeed too: a sleeper that it wakes has time to resume, and to answer.
spec fn Transition.gives_the_last_attempt_time(self) -> Bool {
  every machine, watch in @after.watchlist.watches {
    if watch.series.sent >= @after.policy.wake_attempts
        and @before.watchlist.watches.get(machine)?.series != watch.series {
      watch.series.due == @now + (@after.policy.resume_time + @after.policy.reply_wait)
    }
  }
}

// It believes a verdict, unless it watches that machine too, or has news of it from after the wake
// attempts began. Then it presumes what it did before.
spec fn Transition.takes_a_watchers_word(self) -> Bool {
  if @before.power is :awake and @input is :packet(_, :gone(machine, stamp, began)) {
    if @before.believes_verdict(machine, stamp, began) {
      @after.directory.entries.get(machine)?.state == :gone
    } else {
      @after.directory.entries.get(machine) == @before.directory.entries.get(machine)
    }
  }
}

// It passes on each verdict that it remembers, to its successor and to a watcher that missed it.
spec fn Transition.passes_on_past_verdicts(self) -> Bool {
  tells_successor = if @opened_offer() is some(open) {
    every machine, marked_at in @after.directory.marked_gone_at {
      open.offer.past_verdicts.has(PastVerdict { machine, marked_at })
    }
  }

  tells_successor
    and if @before.power is :awake and @input is :packet(rival, :watching(duties)) {
      @after.tells_of_verdicts(rival, duties, @actions)
    }
}

// A watcher that's told of a verdict checks at once.
spec fn Transition.heeds_past_verdicts(self) -> Bool {
  if @input is :packet(_, :past_verdicts(verdicts)) {
    every verdict in verdicts { @after.watchlist.has_heeded(verdict) }
  }
}
