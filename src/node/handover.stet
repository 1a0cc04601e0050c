// Handing over. A drowsy machine offers its sleepers and its own note to the first listed of its
// backers, and sleeps once that offer is accepted.
part of node

fn Node.make_offer(edit self, now: Duration, successor: MachineId) -> List<Action> {
  proved require @power is :awake and not @is_in_use and @backers.size >= @policy.keep_awake
  proved require @backers.has(successor) and every backer in @backers { successor <= backer }

  @stamp += 1
  note = Frozen.of(Note { services: @services, left_at: now, wakes_at: @expected_use })
  own_duty = Duty { machine: @id, stamp: @stamp, note }
  duties = @watchlist.duties() + [own_duty]
  offer = Offer { stamp: @stamp, duties, past_verdicts: @directory.past_verdicts() }
  @handover = Handover { successor, offer, note }
  @next_seek = now + @policy.handover_retry
  [:send(:machine(successor), :offer(offer))]
}

// The offer may have been accepted, with only the answer lost, so everyone has to be told.
fn Node.withdraw_offer(edit self) -> List<Action> {
  if @handover is none { [] } else { [:send(:everyone, @say_awake())] }
}

fn Node.consider_offer(edit self, now: Duration, sender: MachineId, offer: Offer) -> List<Action> {
  proved require @power is :awake
  claim @is_not_put_off(old self, offer.duties)
  claim result.is_empty() or every duty in offer.duties { @has_inherited(duty) }
  claim transition(old self, now, :packet(sender, :offer(offer)), self, result).follows_the_rules()

  is_withdrawn = @directory.is_stale(sender, offer.stamp)
  if is_withdrawn or not @would_relieve(sender, now) { return [] }

  @handover = none
  for at, duty in offer.duties {
    invariant @watchlist.has_no_attempt_since(old @watchlist)
    invariant every _, watch in (old @watchlist).watches { @watchlist.covers(watch.duty) }
    invariant @is_not_put_off(old self, offer.duties)
    invariant @directory.has_only_learned(old @directory, offer.duties)
    invariant every machine, watch in @watchlist.watches {
      (old @watchlist).has_note_of(watch.duty)
        or describes(offer.duties, machine, entry_for(watch.duty))
    }

    invariant every earlier in offer.duties[..at] { @has_inherited(earlier) }

    @inherit(duty)
  }

  @heed_verdicts(offer.past_verdicts)

  @hello(now) + [:send(:machine(sender), :accepted(offer.stamp))] + @probe_outdated(offer.duties)
}

fn Node.inherit(edit self, duty: Duty) {
  proved require @power is :awake and @handover is none

  if duty.machine == @id { return }
  @directory.record(duty.machine, duty.stamp, :asleep(duty.note))
  @end_probe(duty.machine, duty.stamp, :asleep(duty.note))
  @watch_over(Duty { ..duty, term: duty.term + 1 })
}

// A machine that has been awake since its note may still be. If so, its answer ends the watch.
fn Node.probe_outdated(self, duties: [Duty]) -> List<Action> {
  outdated = duties.filter(duty => @directory.is_stale(duty.machine, duty.stamp))
  outdated.map(duty => :send(:machine(duty.machine), :probe(duty.machine)))
}

fn Node.sleep_if_relieved(edit self, sender: MachineId, stamp: Stamp) -> List<Action> {
  open = @handover else return []
  if sender != open.successor or stamp != open.offer.stamp { return [] }

  note = open.note
  @shut_down(:asleep)
  [:send(:everyone, :goodnight(stamp, note))]
}

pub spec fn accepts(input: Input, open: Handover) -> Bool {
  input is :packet(sender, :accepted(stamp))
    and sender == open.successor
    and stamp == open.offer.stamp
}

// Knowing that a machine has been awake since is no excuse, as it may be asleep again.
pub spec fn Node.has_inherited(self, duty: Duty) -> Bool {
  @watchlist.succeeds_to(duty) or duty.machine == @id
}

spec fn Transition.follows_handover_rules(self) -> Bool {
  @sends_each_offer_with_its_note()
    and @sleeps_just_when_accepted()
    and @announces_a_withdrawal()
    and @accepts_whom_it_should()
    and @inherits_what_it_accepts()
}

// Returns the offer that this step opened, if it did.
spec fn Transition.opened_offer(self) -> Handover? {
  if @after.handover == @before.handover { none } else { @after.handover }
}

// An offer is opened by sending it, under a stamp that no earlier offer had. The machine's own note
// has all its services and its expected waking time.
spec fn Transition.sends_each_offer_with_its_note(self) -> Bool {
  if @opened_offer() is some(open) {
    @actions.has(:send(:machine(open.successor), :offer(open.offer)))
      and open.offer.stamp > @before.stamp
      and open.note.services == @after.services
      and open.note.wakes_at == @after.expected_use
      and open.note.left_at == @now
  }
}

// It falls asleep exactly when its successor accepts its open offer, and everyone gets its note.
spec fn Transition.sleeps_just_when_accepted(self) -> Bool {
  falls_asleep = @before.power is not :asleep and @after.power is :asleep
  falls_asleep == (@before.handover is some(open) and accepts(@input, open))
    and if @before.handover is some(open) and @after.power is :asleep {
      @after.stamp == @before.stamp
        and @actions == [:send(:everyone, :goodnight(@after.stamp, open.note))]
    }
}

// The offer may have been accepted, so a machine that drops it and stays up tells everyone.
spec fn Transition.announces_a_withdrawal(self) -> Bool {
  if @before.handover is some(open)
      and @after.handover != @before.handover
      and @after.power is :awake {
    @after.stamp > open.offer.stamp and @actions.has(:send(:everyone, :awake(@after.stamp)))
  }
}

// It ignores an offer that it knows to be withdrawn.
spec fn Transition.accepts_whom_it_should(self) -> Bool {
  if @before.power is :awake and @input is :packet(neighbor, :offer(offer)) {
    known = @before.directory.entries.get(neighbor) else return false
    if @before.should_stay_up_for(neighbor, @now) and offer.stamp >= known.stamp {
      @actions.has(:send(:machine(neighbor), :accepted(offer.stamp)))
    } else {
      @actions.is_empty() and @after.handover == @before.handover
    }
  }
}

// It only accepts an offer if it takes responsibility for every sleeper in it.
spec fn Transition.inherits_what_it_accepts(self) -> Bool {
  every action in @actions {
    if action is :send(to, :accepted(stamp)) {
      @input is :packet(sender, :offer(offer))
        and to == :machine(sender)
        and offer.stamp == stamp
        and @after.has_new_awake_stamp(@before)
        and every duty in offer.duties { @after.has_inherited(duty) }
    }
  }
}
