// How long an idle machine stays up before it's drowsy, and how the sleep button ends that wait.
part of node

fn Node.is_drowsy(self, now: Duration) -> Bool {
  not @is_in_use and now >= @drowsy_at and not @has_series_to_finish()
}

// A series isn't handed over, so if machines slept in the middle of one, none might ever end.
// Probes that began after its bedtime don't count, or new ones could keep it up for good.
fn Node.has_series_to_finish(self) -> Bool {
  @watchlist.watches.any((_, watch) => watch.series.sent > 0)
    or @probes.any((_, series) => series.start < @drowsy_at)
}

fn Node.stay_up_until(edit self, time: Duration) {
  @drowsy_at = max(@drowsy_at, time)
  @saw_spare = false
}

// An open offer keeps its time for an answer, since asking again would withdraw it.
fn Node.stop_waiting(edit self, now: Duration) {
  @drowsy_at = min(@drowsy_at, now)
  if @handover is none { @next_seek = min(@next_seek, now) }
}

spec fn Transition.follows_waiting_rules(self) -> Bool {
  @waits_before_offering()
    and @waits_after_a_use()
    and @lingers_after_a_waking()
    and @waits_for_a_client()
    and @obeys_the_sleep_button()
}

// Only a press can shorten the wait. It also finishes its wake attempts, so a successor needn't
// start again.
spec fn Transition.waits_before_offering(self) -> Bool {
  (@after.drowsy_at >= @before.drowsy_at or @input is :sleep_pressed)
    and if @opened_offer() is not none {
      @now >= @after.drowsy_at
        and every _, watch in @after.watchlist.watches { watch.series.sent == 0 }
    }
}

// A restart and a served request count as uses.
spec fn Transition.waits_after_a_use(self) -> Bool {
  if (@input is :user_left(_) and @before.is_in_use)
      or (@input is :restart and @before.power is :crashed)
      or @actions.has(:answer(:served)) {
    @after.drowsy_at >= @now + @after.policy.idle_after and @after.handover is none
  }
}

spec fn Transition.lingers_after_a_waking(self) -> Bool {
  if @has_resumed() or (@after.power is :awake and @input is :packet(_, :wake(_))) {
    @after.drowsy_at >= @now + @after.policy.linger and @after.handover is none
  }
}

spec fn Transition.has_resumed(self) -> Bool {
  @input is :tick and @before.power is :resuming(_) and @after.power is :awake
}

// A waking is for a request if one of the wake packets in its resume was. Such a waking waits for
// `reply_wait` too, and no other does.
spec fn Transition.waits_for_a_client(self) -> Bool {
  was_for_request = @before.power is :resuming(_) and @before.is_woken_for_request
  if @after.power is :resuming(_) {
    return @after.is_woken_for_request == (was_for_request or @input is :packet(_, :wake(:request)))
  }

  policy = @after.policy
  wait = if was_for_request { max(policy.linger, policy.reply_wait) } else { policy.linger }
  if @has_resumed() { @after.drowsy_at == max(@before.drowsy_at, @now + wait) }
}

// A press ends the wait of a machine that's awake and not in use, and leaves no trace on any other.
// It's no way round the handover, and it doesn't spoil one that's under way.
spec fn Transition.obeys_the_sleep_button(self) -> Bool {
  if @input is :sleep_pressed {
    @actions.is_empty()
      and @after.power == @before.power
      and @after.handover == @before.handover
      and (@after.handover is none or @after.next_seek == @before.next_seek)
      and if @before.power is :awake and not @before.is_in_use {
        @after.drowsy_at == min(@before.drowsy_at, @now)
          and (@after.next_seek <= @now or @after.handover is not none)
      } else {
        identical(@after, @before)
      }
  }
}
