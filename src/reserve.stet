// Keeping the reserve whole. Every awake machine makes sure of enough others.
part of node

// Random probes could take too long to find that one of these has crashed.
fn Node.probe_reserve(edit self, now: Duration) {
  if @headcount is some(count) { @start_probes(now, count.relied_on()) }
}

fn Node.start_probes(edit self, now: Duration, targets: [MachineId]) {
  for target in targets {
    if not @watchlist.watches.has(target) and not @probes.has(target) {
      @probes[target] = Series.starting_at(now)
    }
  }
}

fn Node.tend_reserve(edit self, now: Duration) -> List<Action> {
  edit count = @headcount else return []
  calls_roll = count.advance(now, @policy)
  if calls_roll { [:send(:everyone, :roll_call)] } else { [] }
}

// It names its sleepers too, so that both machines would pick the same ones for an empty place.
fn Node.answer_roll_call(edit self, caller: MachineId) -> List<Action> {
  var answers = @reply_awake(caller)
  duties = @watchlist.duties()
  if not duties.is_empty() { answers.push(:send(:machine(caller), :watching(duties))) }
  answers
}
