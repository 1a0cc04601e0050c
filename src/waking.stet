// Answering for sleepers, waking them, and telling sleep from disappearance.
part of node

// A watcher answers from the note, so a request for a service that isn't there wakes nobody.
fn Node.answer(edit self, now: Duration, request: Request) -> List<Action> {
  if request.machine == @id { return @serve(now, request.service) }

  watch = @watchlist.watches.get(request.machine) else return []
  if watch.duty.note is some(note) and not note.services.has(request.service) {
    return [:answer(:no_such_service)]
  }

  @watchlist.wake_on_demand(request.machine, now)
  [:answer(:waking)]
}

fn Node.serve(edit self, now: Duration, service: Str) -> List<Action> {
  if not @services.has(service) { return [:answer(:no_such_service)] }

  @stay_up_until(now + @policy.idle_after)
  @withdraw_offer() + [:answer(:served)]
}

fn Node.try_waking(edit self, now: Duration, machine: MachineId) -> List<Action> {
  stamp = @watchlist.watches[machine].duty.stamp
  reason = @watchlist.watches[machine].reason
  match @watchlist.try_waking(machine, now, @policy) {
    :wait => []
    :send => [:send(:machine(machine), :wake(reason))]
    :failed => {
      @directory.record(machine, stamp, :gone)
      [:send(:everyone, :gone(machine, stamp))]
    }
  }
}

// A watcher takes nobody's word that its own sleeper is gone, since the fault may be in the other
// machine's link.
fn Node.hear_gone(edit self, machine: MachineId, stamp: Stamp) {
  if not @watchlist.watches.has(machine) { @learn(machine, stamp, :gone) }
}
