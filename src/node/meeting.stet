// Meeting another watcher. Of two that watch the same sleeper, the one that `outranks` the other
// keeps it.
part of node

// Where both machines watch a sleeper, the one that stays says so, in case the other hasn't heard.
// A watcher that has missed a verdict is told of it.
fn Node.hear_watcher(edit self, rival: MachineId, duties: [Duty]) -> List<Action> {
  claim @has_settled_with(old self, rival, duties)
  claim @watchlist.has_no_attempt_since(old @watchlist)
  claim @is_not_put_off(old self, duties)
  claim @directory.has_only_learned(old @directory, duties)
  claim @answers_rival(rival, duties, result)
  claim @tells_of_verdicts(rival, duties, result)
  claim if result is [:send(_, :watching(kept)), ..] {
    every duty in kept { @watchlist.holds(duty) }
  }

  for at, duty in duties {
    invariant @has_settled_with(old self, rival, duties[..at])
    invariant @watchlist.has_no_attempt_since(old @watchlist)
    invariant @is_not_put_off(old self, duties)
    invariant @directory.has_only_learned(old @directory, duties)

    @learn(duty.machine, duty.stamp, :asleep(duty.note))
    @watchlist.meet(@id, rival, duty)
  }

  kept = duties.filter_map(duty => @watchlist.watches.get(duty.machine)?.duty)
  missed = duties.filter_map(duty => @directory.past_verdict_on(duty))
  var answers = List<Action>()
  if not kept.is_empty() { answers.push(:send(:machine(rival), :watching(kept))) }
  if not missed.is_empty() { answers.push(:send(:machine(rival), :past_verdicts(missed))) }
  answers
}

pub spec fn Node.loses(self, duty: Duty, rival: MachineId, rival_duties: [Duty]) -> Bool {
  any theirs in rival_duties {
    theirs.machine == duty.machine and not outranks(@id, duty, rival, theirs)
  }
}

spec fn Node.keeps_only_what_it_wins(self, rival: MachineId, rival_duties: [Duty]) -> Bool {
  every theirs in rival_duties {
    if @watchlist.watches.get(theirs.machine) is some(watch) {
      outranks(@id, watch.duty, rival, theirs)
    }
  }
}

spec fn Transition.follows_meeting_rules(self) -> Bool {
  if @input is :packet(rival, :watching(duties)) {
    @after.has_settled_with(@before, rival, duties)
      and @after.answers_rival(rival, duties, @actions)
  }
}

// Says whether it has kept just the sleepers for which it outranks `rival`, and has no new duty.
spec fn Node.has_settled_with(self, before: Node, rival: MachineId, rival_duties: [Duty]) -> Bool {
  @keeps_only_what_it_wins(rival, rival_duties)
    and (every _, watch in @watchlist.watches { before.watchlist.holds(watch.duty) })
    and every machine, watch in before.watchlist.watches {
      @watchlist.watches.get(machine) == watch or @loses(watch.duty, rival, rival_duties)
    }
}

// Says whether the actions name each shared sleeper that it has kept, and otherwise only verdicts.
spec fn Node.answers_rival(
  self,
  rival: MachineId,
  rival_duties: [Duty],
  actions: [Action],
) -> Bool {
  (actions is [] | [:send(_, :watching(_) | :past_verdicts(_))]
      or actions is [:send(_, :watching(_)), :send(_, :past_verdicts(_))])
    and every theirs in rival_duties {
      if @watchlist.watches.get(theirs.machine) is some(watch) {
        actions is [:send(to, :watching(kept)), ..]
          and to == :machine(rival)
          and kept.has(watch.duty)
      }
    }
}
