// Keeping sleepers, and answering requests for them.
part of node

// Takes on a sleeper, and checks at once if it has been marked gone since it left that note.
fn Node.watch_over(edit self, duty: Duty) {
  proved require @power is :awake and @handover is none
  proved require not @probes.has(duty.machine) or @directory.is_stale(duty.machine, duty.stamp)
  claim @watchlist.has_no_attempt_since(old @watchlist)
  claim @watchlist.covers(duty)
  claim every _, watch in (old @watchlist).watches { @watchlist.covers(watch.duty) }
  claim every _, watch in @watchlist.watches {
    watch.duty == duty or (old @watchlist).has_note_of(watch.duty)
  }

  @watchlist.take_on(duty, @policy)
  if @directory.past_verdict_on(duty) is some(verdict) { @watchlist.heed(verdict) }
  if edit @headcount is some(count) {
    count.set(duty.machine, if duty.note is none { :silent } else { :asleep_or_unheard })
    count.ask_for_review()
  }
}

// A watcher answers from the note, so a request for a service that isn't there wakes nobody.
fn Node.answer(edit self, now: Duration, request: Request) -> List<Action> {
  if request.machine == @id { return @serve(now, request.service) }

  watch = @watchlist.watches.get(request.machine) else return []
  if watch.duty.note is some(note) and not note.services.has(request.service) {
    return [:answer(:no_such_service)]
  }

  @watchlist.wake_on_demand(request.machine, now)
  [:answer(:waking)]
}

fn Node.serve(edit self, now: Duration, service: Str) -> List<Action> {
  if not @services.has(service) { return [:answer(:no_such_service)] }

  @stay_up_until(now + @policy.idle_after)
  @withdraw_offer() + [:answer(:served)]
}

// Says whether the input is the duty's own machine, saying that it has woken or slept again since.
pub spec fn is_later_word(input: Input, duty: Duty) -> Bool {
  input is :packet(sender, message)
    and sender == duty.machine
    and message is :awake(stamp) | :goodnight(stamp, _)
    and stamp > duty.stamp
}

spec fn Transition.follows_watching_rules(self) -> Bool {
  @alters_no_note()
    and @lets_go_only_with_cause()
    and @lets_go_of_one_that_answers()
    and @answers_requests_for_sleepers()
}

// It keeps each sleeper's note just as it was offered, or as its directory had it at the adoption.
spec fn Transition.alters_no_note(self) -> Bool {
  every machine, watch in @after.watchlist.watches {
    @before.watchlist.has_note_of(watch.duty)
      or (@input is :packet(_, :offer(offer))
        and describes(offer.duties, machine, entry_for(watch.duty)))
      or (@input is :tick and @before.directory.adoption_entry(machine) == entry_for(watch.duty))
  }
}

// While it stays awake, it lets go of a sleeper, or of its rank for one, only on that machine's own
// later word, or if it's gone, or has a watcher that outranks this one.
spec fn Transition.lets_go_only_with_cause(self) -> Bool {
  if @after.power is :awake {
    every _, watch in @before.watchlist.watches {
      @after.watchlist.covers(watch.duty)
        or is_later_word(@input, watch.duty)
        or @actions.has(watch.verdict())
        or (@input is :packet(rival, :watching(duties)) and @after.loses(watch.duty, rival, duties))
    }
  }
}

// A sleeper's answer ends the watch, and with it the wake attempts.
spec fn Transition.lets_go_of_one_that_answers(self) -> Bool {
  if @input is :packet(sender, :awake(stamp)) and sender != @after.id {
    if @after.watchlist.watches.get(sender) is some(watch) { watch.duty.stamp >= stamp }
  }
}

// A request for a sleeper is refused if its note lacks the service. Any other starts the wake
// attempts at once, unless they have begun.
spec fn Transition.answers_requests_for_sleepers(self) -> Bool {
  if @input is :request(request) and request.machine != @after.id {
    if @before.watchlist.watches.get(request.machine) is some(earlier) {
      @after.watchlist.watches.get(request.machine) is some(watch)
        and if earlier.duty.note is some(note) and not note.services.has(request.service) {
          @actions == [:answer(:no_such_service)] and watch == earlier
        } else {
          @actions == [:answer(:waking)] and (watch.series.sent > 0 or watch.series.due <= @now)
        }
    }
  }
}
