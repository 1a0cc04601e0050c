// Keeping sleepers, and answering requests for them.
part of node

// Takes on a sleeper, and checks at once if it has been marked gone since it left that note.
fn Node.watch_over(edit self, duty: Duty) {
  proved require @power is :awake and @handover is none
  proved require not @probes.has(duty.machine) or @directory.is_stale(duty.machine, duty.stamp)
  claim @watchlist.has_no_attempt_since(old @watchlist)
  claim @watchlist.covers(duty)
  claim every _, watch in (old @watchlist).watches { @watchlist.covers(watch.duty) }
  claim every _, watch in @watchlist.watches {
    watch.duty == duty or (old @watchlist).has_note_of(watch.duty)
  }

  @watchlist.take_on(duty, @policy)
  if @directory.past_verdict_on(duty) is some(verdict) { @watchlist.heed(verdict) }
  if edit @headcount is some(count) {
    count.set(duty.machine, if duty.note is none { :silent } else { :asleep_or_unheard })
    count.ask_for_review()
  }
}

// A watcher answers from the note, so a request for a service that isn't there wakes nobody.
fn Node.answer(edit self, now: Duration, request: Request) -> List<Action> {
  if request.machine == @id { return @serve(now, request.service) }

  watch = @watchlist.watches.get(request.machine) else return []
  if watch.duty.note is some(note) and not note.services.has(request.service) {
    return [:answer(:no_such_service)]
  }

  @watchlist.wake_on_demand(request.machine, now)
  [:answer(:waking)]
}

fn Node.serve(edit self, now: Duration, service: Str) -> List<Action> {
  if not @services.has(service) { return [:answer(:no_such_service)] }

  @stay_up_until(now + @policy.idle_after)
  @withdraw_offer() + [:answer(:served)]
}

// Says whether the input is the duty's own machine, saying that it has woken or slept again since.
pub spec fn is_later_word(input: Input, duty: Duty) -> Bool {
  input is :packet(sender, message)
    and sender == duty.machine
    and message is :awake(stamp) | :goodnight(stamp, _)
    and stamp > duty.stamp
}
