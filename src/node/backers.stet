// Finding backers. A drowsy machine asks who is willing to stay up, and makes its offer when
// `keep_awake` have agreed. If anything is lost, it asks again.
part of node

fn Node.seek_successor(edit self, now: Duration) -> List<Action> {
  proved require @power is :awake

  @next_seek = now + @policy.handover_retry
  withdrawal = @withdraw_offer()

  // With loss, a large reserve would never all answer at once, so agreements add up over the tries.
  // But none is saved for when a machine can be spared, as its giver may have crashed by then.
  sees_spare = @headcount is some(count) and count.has_spare()
  if @saw_spare and sees_spare and @headcount is some(count) {
    @backers.retain(backer => count.counts(backer))
  } else {
    @backers.clear()
  }

  @saw_spare = sees_spare
  withdrawal + [:send(:everyone, :seeking(@place))]
}

// Of two drowsy machines, the first in the office stays up for the other.
fn Node.would_relieve(self, neighbor: MachineId, now: Duration) -> Bool {
  not @is_drowsy(now) or @id < neighbor
}

// With no reserve, the line isn't needed, as accepting an offer withdraws the successor's own.
fn Node.agree_to_stay_up(edit self, neighbor: MachineId, place: Place) -> List<Action> {
  proved require @power is :awake

  agreement: Action = :send(:machine(neighbor), :willing(place))
  if not @policy.has_reserve() or @is_behind(neighbor, place) { return [agreement] }

  // Its own backers may be ahead of its new place.
  withdrawal = @withdraw_offer()
  @backers.clear()
  @place = if @id < neighbor { place } else { place + 1 }
  withdrawal + [agreement]
}

// A machine only counts on those behind it in line, so no two can count on each other. Ties put the
// first listed last, so the drowsy machines of an idle office can back each other without moving.
pub fn Node.is_behind(self, neighbor: MachineId, place: Place) -> Bool {
  @place > place or (@place == place and @id < neighbor)
}

fn Node.hear_backer(edit self, now: Duration, backer: MachineId) -> List<Action> {
  proved require @power is :awake

  if not @is_drowsy(now) or @handover is not none { return [] }

  // A full set was spent on an earlier offer.
  if @backers.size >= @policy.keep_awake { @backers.clear() }
  @backers.add(backer)
  if @backers.size < @policy.keep_awake { return [] }

  @make_offer(now, @backers.keys().min() else panic("a backer was just added"))
}

// Says whether the machine is behind the one that it backs, if the action is an agreement.
pub spec fn Node.stands_by(self, action: Action) -> Bool {
  if @policy.has_reserve() and action is :send(to, :willing(place)) {
    to is :machine(asker) and @is_behind(asker, place)
  }
}

pub spec fn Node.has_only_willing_backers(self, before: Node, input: Input) -> Bool {
  every backer in @backers {
    (before.backers.has(backer) and @place == before.place)
      or (input is :packet(sender, :willing(place)) and sender == backer and place == @place)
  }
}

// It stays up for a neighbor unless it's drowsy itself, and the neighbor is listed first.
spec fn Node.should_stay_up_for(self, neighbor: MachineId, now: Duration) -> Bool {
  @is_in_use or now < @drowsy_at or @has_series_to_finish() or @id < neighbor
}

spec fn Transition.follows_backer_rules(self) -> Bool {
  @backs_whom_it_should() and @respects_the_line() and @offers_once_backed()
}

spec fn Transition.backs_whom_it_should(self) -> Bool {
  if @before.power is :awake and @input is :packet(neighbor, :seeking(place)) {
    @actions.has(:send(:machine(neighbor), :willing(place)))
      == @before.should_stay_up_for(neighbor, @now)
  }
}

// It never moves forward in line, it gets behind whoever it backs, and it counts only on those that
// have agreed to its present place.
spec fn Transition.respects_the_line(self) -> Bool {
  @after.place >= @before.place
    and @after.has_only_willing_backers(@before, @input)
    and every action in @actions { @after.stands_by(action) }
}

// Once it's drowsy, it makes an offer as soon as enough neighbors are willing.
spec fn Transition.offers_once_backed(self) -> Bool {
  keep_awake = @after.policy.keep_awake
  if @input is :packet(neighbor, :willing(place))
      and place == @after.place
      and @before.power is :awake
      and @before.handover is none {
    if not @after.is_in_use and @now >= @after.drowsy_at and not @before.has_series_to_finish() {
      @after.backers.has(neighbor)
        and (@before.backers.size >= keep_awake or @after.backers.has_all(@before.backers))
        and if @after.backers.size >= keep_awake {
          @after.handover is some(open)
            and @actions == [:send(:machine(open.successor), :offer(open.offer))]
        }
    }
  }
}
