// Two machines agree on which of them stays. These functions are only here to be proved, for any
// states that the machines may be in.
part of node

// One watcher names a sleeper that both have, in any list of its duties. If that packet and its
// answer arrive, exactly one of them is left watching.
pub fn two_watchers_agree(
  take first: Node,
  take second: Node,
  sleeper: MachineId,
  said: List<Duty>,
  now: Duration,
) -> Bool {
  require first.id != second.id
  require first.watchlist.watches.has(sleeper), second.watchlist.watches.has(sleeper)
  require said.has(first.watchlist.watches[sleeper].duty)
  proved require every duty in said { first.watchlist.holds(duty) }
  claim result

  spec ours = first.watchlist.watches[sleeper].duty
  spec theirs = second.watchlist.watches[sleeper].duty
  spec first_wins = outranks(first.id, ours, second.id, theirs)
  prove outranks(second.id, theirs, first.id, ours) != first_wins
  prove second.loses(theirs, first.id, said) == first_wins
  answer = second.step(now, :packet(first.id, :watching(said)))
  prove second.watchlist.watches.has(sleeper) != first_wins
  prove first_wins or second.watchlist.holds(theirs)
  if answer is [:send(to, :watching(kept)), ..] and to == :machine(first.id) {
    prove first.loses(ours, second.id, kept) != first_wins
    _ = first.step(now, :packet(second.id, :watching(kept)))
    prove first.watchlist.watches.has(sleeper) == first_wins
  }

  first.watchlist.watches.has(sleeper) != second.watchlist.watches.has(sleeper)
}

// `two_watchers_agree` leaves out packets that cross. Here each watcher has named its duty before
// it hears the other's, and still exactly one of them is left watching.
pub fn exactly_one_stays(
  first_owner: MachineId,
  take first: Watchlist,
  second_owner: MachineId,
  take second: Watchlist,
  sleeper: MachineId,
) -> Bool {
  require first_owner != second_owner, first.watches.has(sleeper), second.watches.has(sleeper)
  claim result

  first_duty = first.watches[sleeper].duty
  second_duty = second.watches[sleeper].duty
  first.meet(first_owner, second_owner, second_duty)
  second.meet(second_owner, first_owner, first_duty)
  first.watches.has(sleeper) != second.watches.has(sleeper)
}

// Two drowsy machines with no reserve to keep offer their sleepers to each other at once. If every
// packet arrives, one of them falls asleep and the other stays up.
pub fn two_drowsy_machines_agree(take first: Node, take second: Node, now: Duration) -> Bool {
  require first.id != second.id
  require first.policy.keep_awake == 1, second.policy.keep_awake == 1
  require first.power is :awake, first.is_drowsy(now), first.handover is none
  require second.power is :awake, second.is_drowsy(now), second.handover is none

  // Neither has heard a stamp that the other has yet to use.
  require not first.directory.is_stale(second.id, second.stamp)
  require not second.directory.is_stale(first.id, first.stamp)
  claim result

  [:send(_, :offer(from_first))] =
    first.step(now, :packet(second.id, :willing(first.place))) else return false
  [:send(_, :offer(from_second))] =
    second.step(now, :packet(first.id, :willing(second.place))) else return false
  prove first.should_stay_up_for(second.id, now) == (first.id < second.id)
  prove second.should_stay_up_for(first.id, now) == (second.id < first.id)
  prove not first.directory.is_stale(second.id, from_second.stamp)
  prove not second.directory.is_stale(first.id, from_first.stamp)
  prove first.handover is some(open) and open.successor == second.id and open.offer == from_first
  prove second.handover is some(open) and open.successor == first.id and open.offer == from_second
  to_first = second.step(now, :packet(first.id, :offer(from_first)))
  to_second = first.step(now, :packet(second.id, :offer(from_second)))

  // Only the machine that's listed first accepts.
  prove to_first.has(:send(:machine(first.id), :accepted(from_first.stamp)))
    == (second.id < first.id)

  if to_first.has(:send(:machine(first.id), :accepted(from_first.stamp))) {
    _ = first.step(now, :packet(second.id, :accepted(from_first.stamp)))
  }

  if to_second.has(:send(:machine(second.id), :accepted(from_second.stamp))) {
    _ = second.step(now, :packet(first.id, :accepted(from_second.stamp)))
  }

  (first.power, second.power) is (:awake, :asleep) | (:asleep, :awake)
}

// `two_drowsy_machines_agree` leaves out a reserve, and offers that are already open. With those
// too, exactly one of two drowsy machines is willing to stay up for the other.
pub proof fn one_of_two_drowsy_machines_stays_up(first: Node, second: Node, now: Duration) {
  require first.id != second.id, first.is_drowsy(now), second.is_drowsy(now)

  claim first.would_relieve(second.id, now) != second.would_relieve(first.id, now)
}
