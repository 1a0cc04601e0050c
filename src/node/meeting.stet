// Meeting another watcher. Of two that watch the same sleeper, the one that `outranks` the other
// keeps it.
part of node

// Where both machines watch a sleeper, the one that stays says so, in case the other hasn't heard.
// A watcher that has missed a verdict is told of it.
fn Node.hear_watcher(edit self, rival: MachineId, duties: [Duty]) -> List<Action> {
  claim every machine, watch in (old @watchlist).watches {
    @watchlist.watches.get(machine) == watch or @loses(watch.duty, rival, duties)
  }

  claim @keeps_only_what_it_wins(rival, duties)
  claim @watchlist.has_no_attempt_since(old @watchlist)
  claim every _, watch in @watchlist.watches { (old @watchlist).holds(watch.duty) }
  claim @directory.has_only_learned(old @directory, duties)
  claim every machine, entry in (old @directory).entries {
    @directory.entries[machine].stamp >= entry.stamp
  }

  claim result is [] | [:send(_, :watching(_) | :past_verdicts(_))]
    or result is [:send(_, :watching(_)), :send(_, :past_verdicts(_))]

  claim if result is [:send(_, :watching(kept)), ..] {
    every duty in kept { @watchlist.holds(duty) }
  }

  claim every theirs in duties {
    if @watchlist.watches.get(theirs.machine) is some(watch) {
      result is [:send(to, :watching(kept)), ..] and to == :machine(rival) and kept.has(watch.duty)
    }
  }

  claim @tells_of_verdicts(rival, duties, result)
  claim @is_not_put_off(old self, duties)

  for at, duty in duties {
    invariant @is_not_put_off(old self, duties)
    invariant every machine, watch in (old @watchlist).watches {
      @watchlist.watches.get(machine) == watch or @loses(watch.duty, rival, duties[..at])
    }

    invariant @keeps_only_what_it_wins(rival, duties[..at])
    invariant @watchlist.has_no_attempt_since(old @watchlist)
    invariant every _, watch in @watchlist.watches { (old @watchlist).holds(watch.duty) }
    invariant @directory.has_only_learned(old @directory, duties)

    @learn(duty.machine, duty.stamp, :asleep(duty.note))
    @watchlist.meet(@id, rival, duty)
  }

  kept = duties.filter_map(duty => @watchlist.watches.get(duty.machine)?.duty)
  missed = duties.filter_map(duty => @directory.past_verdict_on(duty))
  var answers = List<Action>()
  if not kept.is_empty() { answers.push(:send(:machine(rival), :watching(kept))) }
  if not missed.is_empty() { answers.push(:send(:machine(rival), :past_verdicts(missed))) }
  answers
}

pub spec fn Node.loses(self, duty: Duty, rival: MachineId, rival_duties: [Duty]) -> Bool {
  any theirs in rival_duties {
    theirs.machine == duty.machine and not outranks(@id, duty, rival, theirs)
  }
}

spec fn Node.keeps_only_what_it_wins(self, rival: MachineId, rival_duties: [Duty]) -> Bool {
  every theirs in rival_duties {
    if @watchlist.watches.get(theirs.machine) is some(watch) {
      outranks(@id, watch.duty, rival, theirs)
    }
  }
}
