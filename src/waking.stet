// Answering for sleepers, waking them, and telling sleep from disappearance.
part of node

// A watcher answers from the note, so a request for a service that isn't there wakes nobody.
fn Node.answer(edit self, now: Duration, request: Request) -> List<Action> {
  if request.machine == @id { return @serve(now, request.service) }

  watch = @watchlist.watches.get(request.machine) else return []
  if watch.duty.note is some(note) and not note.services.has(request.service) {
    return [:answer(:no_such_service)]
  }

  @watchlist.wake_on_demand(request.machine, now)
  [:answer(:waking)]
}

fn Node.serve(edit self, now: Duration, service: Str) -> List<Action> {
  if not @services.has(service) { return [:answer(:no_such_service)] }

  @stay_up_until(now + @policy.idle_after)
  @withdraw_offer() + [:answer(:served)]
}

fn Node.try_waking(edit self, now: Duration, machine: MachineId) -> List<Action> {
  stamp = @watchlist.watches[machine].duty.stamp
  reason = @watchlist.watches[machine].reason
  began = @watchlist.watches[machine].series.start
  match @watchlist.try_waking(machine, now, @policy) {
    :wait => []
    :send => [:send(:machine(machine), :wake(reason))]
    :failed => {
      @directory.record(machine, @directory.verdict_stamp(machine, stamp, began), :gone)
      @directory.remember_verdict(PastVerdict { machine, marked_at: now })
      if edit @headcount is some(count) { count.set(machine, :silent) }
      [:send(:everyone, :gone(machine, stamp, began))]
    }
  }
}

// A watcher takes nobody's word that its own sleeper is gone, since the fault may be in the other
// machine's link. It checks for itself.
fn Node.hear_gone(edit self, now: Duration, machine: MachineId, stamp: Stamp, began: Duration) {
  claim @watchlist.has_only_hastened(old @watchlist)
  claim @directory.entries.size == old @directory.entries.size
  claim every other, entry in @directory.entries {
    before = (old @directory).entries[other]
    if other == machine and (old self).believes_verdict(machine, stamp, began) {
      entry == Entry { stamp: max(stamp, before.stamp), state: :gone }
    } else {
      entry == before
    }
  }

  if not @watchlist.watches.has(machine) {
    @learn(machine, @directory.verdict_stamp(machine, stamp, began), :gone)
  }

  @heed_verdicts([PastVerdict { machine, marked_at: now }])
}

spec fn Node.believes_verdict(self, machine: MachineId, stamp: Stamp, began: Duration) -> Bool {
  machine != @id
    and not @watchlist.watches.has(machine)
    and not @directory.has_later_news(machine, stamp, began)
}

fn Node.heed_verdicts(edit self, verdicts: [PastVerdict]) {
  claim @watchlist.has_only_hastened(old @watchlist)
  claim every verdict in verdicts { @watchlist.has_heeded(verdict) }
  claim @directory.entries == old @directory.entries

  for at, verdict in verdicts {
    invariant @watchlist.has_only_hastened(old @watchlist)
    invariant every earlier in verdicts[..at] { @watchlist.has_heeded(earlier) }

    @directory.remember_verdict(verdict)
    @watchlist.heed(verdict)
  }
}

// Takes on a sleeper, and checks at once if it has been marked gone since it left that note.
fn Node.watch_over(edit self, duty: Duty) {
  proved require @power is :awake and @handover is none
  proved require not @probes.has(duty.machine) or @directory.is_stale(duty.machine, duty.stamp)
  claim @watchlist.has_no_attempt_since(old @watchlist)
  claim @watchlist.covers(duty)
  claim every _, watch in (old @watchlist).watches { @watchlist.covers(watch.duty) }
  claim every _, watch in @watchlist.watches {
    watch.duty == duty or (old @watchlist).has_note_of(watch.duty)
  }

  @watchlist.take_on(duty, @policy)
  if @directory.past_verdict_on(duty) is some(verdict) { @watchlist.heed(verdict) }
  if edit @headcount is some(count) {
    count.set(duty.machine, if duty.note is none { :silent } else { :asleep_or_unheard })
    count.ask_for_review()
  }
}
