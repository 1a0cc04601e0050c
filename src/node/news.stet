// What a machine says of itself and its sleepers, and what it learns from others.
part of node

// Tells everyone that this machine is awake, and whom it's watching.
fn Node.hello(edit self, now: Duration) -> List<Action> {
  @next_hello = now + @policy.hello_every
  var actions: List<Action> = [:send(:everyone, @say_awake())]
  duties = @watchlist.duties()
  if not duties.is_empty() { actions.push(:send(:everyone, :watching(duties))) }
  actions
}

// Returns a message that overrules all that has been said of this machine. That includes the note
// in an open offer, so the offer is withdrawn.
fn Node.say_awake(edit self) -> Message {
  @handover = none
  @stamp += 1
  @directory.record(@id, @stamp, :awake)
  :awake(@stamp)
}

// Answers a probe or a wake packet. If that withdraws an offer, the successor has to hear it too.
fn Node.reply_awake(edit self, asker: MachineId) -> List<Action> {
  if @handover is none { [:send(:machine(asker), @say_awake())] } else { @withdraw_offer() }
}

fn Node.hear_from(edit self, now: Duration, sender: MachineId, stamp: Stamp, state: Presumed) {
  @directory.hear_from(sender, stamp, now)
  @learn(sender, stamp, state)
}

fn Node.learn(edit self, machine: MachineId, stamp: Stamp, state: Presumed) {
  if machine == @id { return }
  @directory.record(machine, stamp, state)
  @watchlist.release_before(machine, stamp)
  if edit @headcount is some(count) {
    count.hear(machine, Entry { stamp, state }, @directory.entries[machine])
  }

  @end_probe(machine, stamp, state)
}

// Says whether its stamp is later than it was `before`, and isn't an offer's.
pub spec fn Node.has_new_awake_stamp(self, before: Node) -> Bool {
  @stamp > before.stamp and @power is :awake and @handover is none
}

// Says whether a message is true of this machine, which was `before` when the step began.
pub spec fn Node.may_say(self, message: Message, before: Node) -> Bool {
  match message {
    :awake(stamp) => stamp == @stamp and @has_new_awake_stamp(before)
    :goodnight(stamp, note) =>
      stamp == @stamp and @power is :asleep and before.handover is some(open) and note == open.note
    :watching(duties) => every duty in duties { @watchlist.holds(duty) }
    :offer(offer) => {
      @stamp > before.stamp
        and @handover is some(open)
        and open.offer == offer
        and every duty in offer.duties {
          @watchlist.holds(duty) or duty == Duty { machine: @id, stamp: @stamp, note: open.note }
        }
    }
    :gone(machine, _, _) => not @watchlist.watches.has(machine)
    :last_heard(machine, stamp) => @directory.entries.get(machine) == Entry { stamp, state: :awake }
    :seeking(_)
      | :willing(_)
      | :accepted(_)
      | :wake(_)
      | :past_verdicts(_)
      | :probe(_)
      | :roll_call => @power is :awake
  }
}

spec fn Node.announces_every_sleeper(self, actions: [Action]) -> Bool {
  actions.has(:send(:everyone, :awake(@stamp)))
    and (@watchlist.watches.is_empty() or any action in actions {
      action is :send(:everyone, :watching(duties))
        and every _, watch in @watchlist.watches { duties.has(watch.duty) }
    })
}
