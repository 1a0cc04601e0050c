// Keeping the reserve whole. Every awake machine makes sure of enough others. If there are too few,
// they all pick the same sleepers for the empty places, and each wakes just those that it watches.
part of node

// Says whether `machine` is another that this one counts toward the reserve.
fn Node.counts(self, machine: MachineId) -> Bool {
  machine != @id and @headcount is some(count) and count.counts(machine)
}

// Random probes could take too long to find that one of these has crashed.
fn Node.probe_reserve(edit self, now: Duration) {
  if @headcount is some(count) { @probe_unless_watching(now, count.to_probe()) }
}

// A replacement's watcher may have crashed since the last round. And if there are too few sleepers,
// one that's thought gone may have come back while this machine was asleep.
fn Node.review_empty_places(edit self, now: Duration) {
  found = @replacements().size
  edit count = @headcount else return
  count.ask_for_review()
  if found < count.empty_places() {
    uncounted = count.uncounted()
    @probe_unless_watching(now, uncounted)
  }
}

// Several machines may be about to find `target` silent, each with a different stamp for it. So the
// last repeat of a probe shares that stamp. They then adopt it as equals, and the first listed
// stays.
fn Node.share_last_word(self, target: MachineId) -> List<Action> {
  entry = @directory.entries[target]
  is_last_repeat = @probes[target].sent == max(@policy.probe_attempts, 2)
  if not (is_last_repeat and @counts(target) and entry.state is :awake) { return [] }
  [:send(:everyone, :last_heard(target, entry.stamp))]
}

fn Node.tend_reserve(edit self, now: Duration) -> List<Action> {
  claim @watchlist.has_only_hastened(old @watchlist)
  claim result is [] | [:send(:everyone, :roll_call)]

  // It wakes nobody until it has found the reserve short, and then just the replacements.
  claim if @headcount?.finding == :short {
    Watchlist.wake_for_reserve(now: now) called
  } else {
    identical(@watchlist, old @watchlist)
  }

  claim before Watchlist.wake_for_reserve(_, machines, _) { Node.replacements returned machines }

  edit count = @headcount else return []
  calls_roll = count.advance(now, @policy)
  is_short = count.finding is :short

  // The probes find any that have lost their watcher.
  chosen = @replacements()
  @probe_unless_watching(now, chosen)
  if is_short { @watchlist.wake_for_reserve(chosen, now) }
  if calls_roll { [:send(:everyone, :roll_call)] } else { [] }
}

// Returns a sleeper for each empty place. One keeps its place until it wakes or is marked gone.
fn Node.replacements(self) -> List<MachineId> {
  claim if @headcount is some(tally) {
    result.size <= tally.empty_places()
      and result.all_distinct(each => each)
      and every machine, standing in tally.standings {
        // One that could fill a place is left out only if those listed before it have filled all.
        result.has(machine)
          == (@could_fill_a_place(machine, standing)
            and not (result.size == tally.empty_places() and result.all(each => each < machine)))
      }
  }

  count = @headcount else return []
  var chosen = List<MachineId>()
  for machine, standing in count.standings {
    invariant chosen.size <= count.empty_places() and chosen.all_distinct(each => each)
    invariant every each in chosen { each < machine }

    if chosen.size >= count.empty_places() { break }
    if @could_fill_a_place(machine, standing) { chosen.push(machine) }
  }

  chosen
}

// One that has fallen silent or was marked gone has a check of its own, which holds no place.
fn Node.could_fill_a_place(self, machine: MachineId, standing: Standing) -> Bool {
  if @watchlist.watches.get(machine) is some(watch) {
    return watch.duty.note is not none and @directory.past_verdict_on(watch.duty) is none
  }

  standing is :asleep_or_unheard and not @directory.marked_gone_at.has(machine)
}

// It names its sleepers too, so that both machines would pick the same ones for an empty place.
fn Node.answer_roll_call(edit self, caller: MachineId) -> List<Action> {
  var answers = @reply_awake(caller)
  duties = @watchlist.duties()
  if not duties.is_empty() { answers.push(:send(:machine(caller), :watching(duties))) }
  answers
}
