// Finding the sleepers that have lost their watcher, and the machines that have fallen silent.
part of node

// The awake machines share the work, so a round comes to about one probe for each machine in the
// office, however few are awake.
fn Node.start_probe_round(edit self, now: Duration) {
  // Each draw is from the whole office, and leads to a probe unless this machine answers for it,
  // with no reason to think that its note is from an earlier sleep.
  claim @directory.entries.is_empty() or random.Rng.below called
  claim every random.Rng.below(_, choices) returned target {
    choices == @directory.entries.size
      and (@probes.has(target)
        or target == @id
        or (@watchlist.watches.get(target) is some(watch)
          and not @directory.knows_better(target, [watch.duty])))
  }

  @next_probe_round = now + @policy.probe_every
  machine_count = @directory.entries.size
  for _ in 0..machine_count.ceil_div(@directory.awake_count()) {
    target = @rng.below(machine_count)
    if target != @id and not @accounts_for(target) { @start_probe(now, target) }
  }
}

// The reserve's probes skip all this machine's sleepers, even those that it holds by an earlier
// note. A random round probes those to learn whether they died awake. But the reserve only needs
// someone to be able to wake them, and this machine already can.
fn Node.probe_unless_watching(edit self, now: Duration, targets: [MachineId]) {
  for target in targets {
    if not @watchlist.watches.has(target) { @start_probe(now, target) }
  }
}

// A series that's under way keeps its pace.
fn Node.start_probe(edit self, now: Duration, target: MachineId) {
  proved require @may_probe(target)

  if not @probes.has(target) { @probes[target] = Series.starting_at(now) }
}

// Says whether `machine` is one of its sleepers, and not just by a note from an earlier sleep.
fn Node.accounts_for(self, machine: MachineId) -> Bool {
  @watchlist.watches.get(machine) is some(watch)
    and not @directory.is_earlier_note(machine, watch.duty.stamp, :asleep(watch.duty.note))
}

// Any news of a machine answers a probe for it, except an earlier note, which could hide its crash.
fn Node.end_probe(edit self, machine: MachineId, stamp: Stamp, news: Presumed) {
  if not @directory.is_earlier_note(machine, stamp, news) { @probes.swap_remove(machine) }
}

fn Node.answer_probe(edit self, prober: MachineId, target: MachineId) -> List<Action> {
  if target == @id { return @reply_awake(prober) }

  watch = @watchlist.watches.get(target) else return []
  [:send(:machine(prober), :watching([watch.duty]))]
}

fn Node.try_probing(edit self, now: Duration, target: MachineId) -> List<Action> {
  proved require @power is :awake
  claim @watchlist.has_no_attempt_since(old @watchlist)
  claim @stamp >= old @stamp and (@handover is none or @handover == old @handover)
  claim every action in result {
    action is :send(_, message)
      and @may_say(message, old self)
      and message is not :willing(_) | :gone(_, _, _)
  }

  match @probes[target].advance(now, @policy.probe_attempts, @policy.reply_wait) {
    :wait => []
    :send => [:send(:address(target), :probe(target))] + @share_last_word(target)
    :failed => {
      @probes.swap_remove(target)
      was_counted = @counts(target)
      actions = @handle_silence(target)

      // The one that's relied on in its place may have crashed too.
      if was_counted { @probe_reserve(now) }
      actions
    }
  }
}

// Nobody answers for `target`. If it's thought to be gone, one more wake packet costs nothing, and
// brings it back if that was a mistake. Otherwise this machine becomes its watcher, under its own
// latest news, even if it was handed an earlier note.
fn Node.handle_silence(edit self, target: MachineId) -> List<Action> {
  proved require @power is :awake and not @probes.has(target) and @may_probe(target)

  entry = @directory.entries[target]
  note: Frozen<Note>? = match entry.state {
    :gone => return [:send(:machine(target), :wake(:second_chance))]
    :asleep(left) => left
    :awake => none
  }

  // Its term is 0, so it gives way to a watcher that accepted the duty and just wasn't heard.
  duty = Duty { machine: target, stamp: entry.stamp, note }
  withdrawal = @withdraw_offer()
  @directory.record(target, duty.stamp, :asleep(note))
  @watch_over(duty)
  withdrawal + [:send(:everyone, :watching([duty]))]
}

spec fn Node.may_probe(self, machine: MachineId) -> Bool {
  if @watchlist.watches.get(machine) is some(watch) {
    @directory.entries.get(machine) is some(entry) and entry.stamp > watch.duty.stamp
  }
}

// Says whether each neighbor of which it knew better than the duties is presumed and probed just as
// it was `before`.
spec fn Node.is_not_put_off(self, before: Node, duties: [Duty]) -> Bool {
  every machine, entry in before.directory.entries {
    if machine != @id and before.directory.knows_better(machine, duties) {
      @directory.entries.get(machine) == entry
        and @probes.get(machine) == before.probes.get(machine)
    }
  }
}

spec fn Transition.follows_probing_rules(self) -> Bool {
  @answers_probes_for_sleepers() and @probes_past_earlier_notes()
}

spec fn Transition.answers_probes_for_sleepers(self) -> Bool {
  if @input is :packet(prober, :probe(machine)) and machine != @after.id {
    if @after.watchlist.watches.get(machine) is some(watch) {
      @actions == [:send(:machine(prober), :watching([watch.duty]))]
    }
  }
}

// If it last heard that a machine was awake, an earlier note changes neither that nor its probes,
// whether another watcher names it or hands it over.
spec fn Transition.probes_past_earlier_notes(self) -> Bool {
  if @input is :packet(_, :watching(duties) | :offer(Offer { duties, .. })) {
    @after.is_not_put_off(@before, duties)
  }
}
