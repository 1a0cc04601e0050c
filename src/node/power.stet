// Going down and coming up. A user wakes a machine at once, and a wake packet starts a resume.
part of node

// Starts a sleeper's resume. A request that catches up with one makes it a waking for that too.
fn Node.start_resume(edit self, now: Duration, reason: WakeReason) {
  if @power is :asleep {
    @power = :resuming(now + @policy.resume_time)
    @is_woken_for_request = false
  }

  if reason is :request { @is_woken_for_request = true }
}

fn Node.finish_resume(edit self, now: Duration) -> List<Action> {
  @power = :awake
  @stay_up_until(now + @policy.linger)

  // The client's next try is due by then.
  if @is_woken_for_request { @stay_up_until(now + @policy.reply_wait) }
  @hello(now)
}

fn Node.shut_down(edit self, power: Power) {
  proved require power is :crashed or @handover is not none

  @handover = none
  @watchlist = Watchlist.new()
  @probes.clear()
  if edit @headcount is some(count) { count.forget() }
  @power = power
}

spec fn Transition.follows_power_rules(self) -> Bool {
  @is_down_from_crash_to_restart()
    and @never_resumes_while_awake()
    and @sleeps_until_disturbed()
    and @resumes_on_time()
    and @announces_coming_up()
}

spec fn Transition.is_down_from_crash_to_restart(self) -> Bool {
  (@after.power is :crashed)
    == (@input is :crash or (@before.power is :crashed and @input is not :restart))
}

// So a sleep and a crash are its only ways to stop watching its sleepers.
spec fn Transition.never_resumes_while_awake(self) -> Bool {
  if @before.power is :awake { @after.power is :awake | :asleep | :crashed }
}

// Only a user, a wake packet or a crash ends a sleep, and each of them does.
spec fn Transition.sleeps_until_disturbed(self) -> Bool {
  if @before.power is :asleep {
    match @input {
      :user_arrived => @after.power is :awake
      :packet(_, :wake(_)) =>
        @after.power is :resuming(until) and until == @now + @after.policy.resume_time
      :crash => @after.power is :crashed
      else => @after.power is :asleep and @after.stamp == @before.stamp and @actions.is_empty()
    }
  }
}

// More wake packets can't put off a resume.
spec fn Transition.resumes_on_time(self) -> Bool {
  if @before.power is :resuming(until) and @input is not :crash {
    if @input is :user_arrived or (@input is :tick and @now >= until) {
      @after.power is :awake
    } else {
      @after.power == @before.power
    }
  }
}

spec fn Transition.announces_coming_up(self) -> Bool {
  if @before.power is not :awake and @after.power is :awake {
    @after.stamp > @before.stamp and @actions.has(:send(:everyone, :awake(@after.stamp)))
  }
}
