// Going down and coming up. A user wakes a machine at once, and a wake packet starts a resume.
part of node

// Starts a sleeper's resume. A request that catches up with one makes it a waking for that too.
fn Node.start_resume(edit self, now: Duration, reason: WakeReason) {
  if @power is :asleep {
    @power = :resuming(now + @policy.resume_time)
    @is_woken_for_request = false
  }

  if reason is :request { @is_woken_for_request = true }
}

fn Node.finish_resume(edit self, now: Duration) -> List<Action> {
  @power = :awake
  @stay_up_until(now + @policy.linger)

  // The client's next try is due by then.
  if @is_woken_for_request { @stay_up_until(now + @policy.reply_wait) }
  @hello(now)
}

fn Node.shut_down(edit self, power: Power) {
  proved require power is :crashed or @handover is not none

  @handover = none
  @watchlist = Watchlist.new()
  @probes.clear()
  if edit @headcount is some(count) { count.forget() }
  @power = power
}
