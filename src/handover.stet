// Going to sleep. A drowsy machine asks who is willing to stay up. When `keep_awake` have agreed,
// it offers its sleepers and its own note to the first listed of them, and sleeps once that offer
// is accepted. If anything is lost, it asks again.
part of node

fn Node.is_drowsy(self, now: Duration) -> Bool {
  not @is_in_use and now >= @drowsy_at and not @has_series_to_finish()
}

// A series isn't handed over, so if machines slept in the middle of one, none might ever end.
// Probes that began after its bedtime don't count, or new ones could keep it up for good.
fn Node.has_series_to_finish(self) -> Bool {
  @watchlist.watches.any((_, watch) => watch.series.sent > 0)
    or @probes.any((_, series) => series.start < @drowsy_at)
}

// Of two drowsy machines, the first in the office stays up for the other.
fn Node.would_relieve(self, neighbor: MachineId, now: Duration) -> Bool {
  not @is_drowsy(now) or @id < neighbor
}

fn Node.seek_successor(edit self, now: Duration) -> List<Action> {
  proved require @power is :awake

  @next_seek = now + @policy.handover_retry
  withdrawal = @withdraw_offer()

  // With loss, a large reserve would never all answer at once, so agreements add up over the tries.
  // But none is saved for when a machine can be spared, as its giver may have crashed by then.
  sees_spare = @headcount is some(count) and count.has_spare()
  if @saw_spare and sees_spare and @headcount is some(count) {
    @backers.retain(backer => count.counts(backer))
  } else {
    @backers.clear()
  }

  @saw_spare = sees_spare
  withdrawal + [:send(:everyone, :seeking(@place))]
}

// A machine only counts on those behind it in line, so no two can count on each other. Ties put the
// first listed last, so the drowsy machines of an idle office can back each other without moving.
pub fn Node.is_behind(self, neighbor: MachineId, place: Place) -> Bool {
  @place > place or (@place == place and @id < neighbor)
}

// Says whether the machine is behind the one that it backs, if the action is an agreement.
pub spec fn Node.stands_by(self, action: Action) -> Bool {
  if @policy.has_reserve() and action is :send(to, :willing(place)) {
    to is :machine(asker) and @is_behind(asker, place)
  }
}

pub spec fn Node.has_only_willing_backers(self, before: Node, input: Input) -> Bool {
  every backer in @backers {
    (before.backers.has(backer) and @place == before.place)
      or (input is :packet(sender, :willing(place)) and sender == backer and place == @place)
  }
}

// With no reserve, the line isn't needed, as accepting an offer withdraws the successor's own.
fn Node.agree_to_stay_up(edit self, neighbor: MachineId, place: Place) -> List<Action> {
  proved require @power is :awake

  agreement: Action = :send(:machine(neighbor), :willing(place))
  if not @policy.has_reserve() or @is_behind(neighbor, place) { return [agreement] }

  // Its own backers may be ahead of its new place.
  withdrawal = @withdraw_offer()
  @backers.clear()
  @place = if @id < neighbor { place } else { place + 1 }
  withdrawal + [agreement]
}

fn Node.hear_backer(edit self, now: Duration, backer: MachineId) -> List<Action> {
  proved require @power is :awake

  if not @is_drowsy(now) or @handover is not none { return [] }

  // A full set was spent on an earlier offer.
  if @backers.size >= @policy.keep_awake { @backers.clear() }
  @backers.add(backer)
  if @backers.size < @policy.keep_awake { return [] }

  @make_offer(now, @backers.keys().min() else panic("a backer was just added"))
}

// The offer may have been accepted, with only the answer lost, so everyone has to be told.
fn Node.withdraw_offer(edit self) -> List<Action> {
  if @handover is none { [] } else { [:send(:everyone, @say_awake())] }
}

fn Node.make_offer(edit self, now: Duration, successor: MachineId) -> List<Action> {
  proved require @power is :awake and not @is_in_use and @backers.size >= @policy.keep_awake
  proved require @backers.has(successor) and every backer in @backers { successor <= backer }

  @stamp += 1
  note = Frozen.of(Note { services: @services, left_at: now, wakes_at: @expected_use })
  own_duty = Duty { machine: @id, stamp: @stamp, note }
  duties = @watchlist.duties() + [own_duty]
  offer = Offer { stamp: @stamp, duties, past_verdicts: @directory.past_verdicts() }
  @handover = Handover { successor, offer, note }
  @next_seek = now + @policy.handover_retry
  [:send(:machine(successor), :offer(offer))]
}

fn Node.consider_offer(edit self, now: Duration, sender: MachineId, offer: Offer) -> List<Action> {
  proved require @power is :awake
  claim @watchlist.has_no_attempt_since(old @watchlist)
  claim @stamp >= old @stamp and (@handover is none or @handover == old @handover)
  claim every action in result {
    action is :send(_, message)
      and @may_say(message, old self)
      and message is not :willing(_) | :gone(_, _, _)
  }

  claim result.is_empty() or every duty in offer.duties { @has_inherited(duty) }
  claim every _, watch in (old @watchlist).watches { @watchlist.covers(watch.duty) }
  claim @is_not_put_off(old self, offer.duties)

  is_withdrawn = @directory.is_stale(sender, offer.stamp)
  if is_withdrawn or not @would_relieve(sender, now) { return [] }

  @handover = none
  for at, duty in offer.duties {
    invariant @watchlist.has_no_attempt_since(old @watchlist)
    invariant every _, watch in (old @watchlist).watches { @watchlist.covers(watch.duty) }
    invariant @directory.has_only_learned(old @directory, offer.duties)
    invariant every machine, watch in @watchlist.watches {
      (old @watchlist).has_note_of(watch.duty)
        or describes(offer.duties, machine, entry_for(watch.duty))
    }

    invariant every earlier in offer.duties[..at] { @has_inherited(earlier) }

    @inherit(duty)
  }

  @heed_verdicts(offer.past_verdicts)

  @hello(now) + [:send(:machine(sender), :accepted(offer.stamp))] + @probe_outdated(offer.duties)
}

// A machine that has been awake since its note may still be. If so, its answer ends the watch.
fn Node.probe_outdated(self, duties: [Duty]) -> List<Action> {
  outdated = duties.filter(duty => @directory.is_stale(duty.machine, duty.stamp))
  outdated.map(duty => :send(:machine(duty.machine), :probe(duty.machine)))
}

// Knowing that a machine has been awake since is no excuse, as it may be asleep again.
pub spec fn Node.has_inherited(self, duty: Duty) -> Bool {
  @watchlist.succeeds_to(duty) or duty.machine == @id
}

fn Node.inherit(edit self, duty: Duty) {
  proved require @power is :awake and @handover is none

  if duty.machine == @id { return }
  @directory.record(duty.machine, duty.stamp, :asleep(duty.note))
  @end_probe(duty.machine, duty.stamp, :asleep(duty.note))
  @watch_over(Duty { ..duty, term: duty.term + 1 })
}

pub spec fn accepts(input: Input, open: Handover) -> Bool {
  input is :packet(sender, :accepted(stamp))
    and sender == open.successor
    and stamp == open.offer.stamp
}

fn Node.sleep_if_relieved(edit self, sender: MachineId, stamp: Stamp) -> List<Action> {
  open = @handover else return []
  if sender != open.successor or stamp != open.offer.stamp { return [] }

  note = open.note
  @shut_down(:asleep)
  [:send(:everyone, :goodnight(stamp, note))]
}
