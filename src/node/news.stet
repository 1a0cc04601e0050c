// What a machine says of itself and its sleepers, and what it learns from others.
part of node

// Tells everyone that this machine is awake, and whom it's watching.
fn Node.hello(edit self, now: Duration) -> List<Action> {
  @next_hello = now + @policy.hello_every
  var actions: List<Action> = [:send(:everyone, @say_awake())]
  duties = @watchlist.duties()
  if not duties.is_empty() { actions.push(:send(:everyone, :watching(duties))) }
  actions
}

// Returns a message that overrules all that has been said of this machine. That includes the note
// in an open offer, so the offer is withdrawn.
fn Node.say_awake(edit self) -> Message {
  @handover = none
  @stamp += 1
  @directory.record(@id, @stamp, :awake)
  :awake(@stamp)
}

// Answers a probe or a wake packet. If that withdraws an offer, the successor has to hear it too.
fn Node.reply_awake(edit self, asker: MachineId) -> List<Action> {
  if @handover is none { [:send(:machine(asker), @say_awake())] } else { @withdraw_offer() }
}

fn Node.hear_from(edit self, now: Duration, sender: MachineId, stamp: Stamp, state: Presumed) {
  @directory.hear_from(sender, stamp, now)
  @learn(sender, stamp, state)
}

fn Node.learn(edit self, machine: MachineId, stamp: Stamp, state: Presumed) {
  if machine == @id { return }
  @directory.record(machine, stamp, state)
  @watchlist.release_before(machine, stamp)
  if edit @headcount is some(count) {
    count.hear(machine, Entry { stamp, state }, @directory.entries[machine])
  }

  @end_probe(machine, stamp, state)
}

// Says whether its stamp is later than it was `before`, and isn't an offer's.
pub spec fn Node.has_new_awake_stamp(self, before: Node) -> Bool {
  @stamp > before.stamp and @power is :awake and @handover is none
}

// Says whether a message is true of this machine, which was `before` when the step began.
pub spec fn Node.may_say(self, message: Message, before: Node) -> Bool {
  match message {
    :awake(stamp) => stamp == @stamp and @has_new_awake_stamp(before)
    :goodnight(stamp, note) =>
      stamp == @stamp and @power is :asleep and before.handover is some(open) and note == open.note
    :watching(duties) => every duty in duties { @watchlist.holds(duty) }
    :offer(offer) => {
      @stamp > before.stamp
        and @handover is some(open)
        and open.offer == offer
        and every duty in offer.duties {
          @watchlist.holds(duty) or duty == Duty { machine: @id, stamp: @stamp, note: open.note }
        }
    }
    :gone(machine, _, _) => not @watchlist.watches.has(machine)
    :last_heard(machine, stamp) => @directory.entries.get(machine) == Entry { stamp, state: :awake }
    :seeking(_)
      | :willing(_)
      | :accepted(_)
      | :wake(_)
      | :past_verdicts(_)
      | :probe(_)
      | :roll_call => @power is :awake
  }
}

spec fn Node.announces_every_sleeper(self, actions: [Action]) -> Bool {
  actions.has(:send(:everyone, :awake(@stamp)))
    and (@watchlist.watches.is_empty() or any action in actions {
      action is :send(:everyone, :watching(duties))
        and every _, watch in @watchlist.watches { duties.has(watch.duty) }
    })
}

spec fn Transition.follows_news_rules(self) -> Bool {
  @says_only_what_is_so()
    and @announces_on_time()
    and @answers_for_itself()
    and @makes_nothing_up()
    and @never_goes_back_to_older_news()
    and @believes_a_machine_about_itself()
    and @dates_a_word_by_its_arrival()
}

// That's as things stand at the end of the step.
spec fn Transition.says_only_what_is_so(self) -> Bool {
  every action in @actions {
    if action is :send(_, message) { @after.may_say(message, @before) }
  }
}

// It only puts off its next announcement by making one, and a tick makes it when its turn has come.
spec fn Transition.announces_on_time(self) -> Bool {
  announces = @after.announces_every_sleeper(@actions)
  is_next = @before.power is :awake and @before.alarm() == @before.next_hello
  (@after.next_hello == @before.next_hello
      or (announces and @after.next_hello == @now + @after.policy.hello_every))
    and if @input is :tick and is_next and @now >= @before.next_hello { announces }
}

// An awake machine answers each wake packet, and each probe for itself, under a new stamp.
spec fn Transition.answers_for_itself(self) -> Bool {
  if @before.power is :awake and @input is :packet(asker, message) {
    if message is :wake(_) or message == :probe(@after.id) {
      @after.stamp > @before.stamp
        and (@actions == [:send(:machine(asker), :awake(@after.stamp))]
          or @actions == [:send(:everyone, :awake(@after.stamp))])
    }
  }
}

// What it presumes of another machine is what it was told, unless it has just adopted that machine.
// In particular, it marks one gone only if it has just said so, or has just been told so.
spec fn Transition.makes_nothing_up(self) -> Bool {
  @after.directory.entries.size == @before.directory.entries.size
    and every machine, entry in @after.directory.entries {
      entry == @before.directory.entries[machine]
        or (@input is :packet(sender, message) and tells(sender, message, machine, entry))
        or (machine == @after.id
          and @after.has_new_awake_stamp(@before)
          and entry == Entry { stamp: @after.stamp, state: :awake })
        or (@input is :tick and @before.directory.adoption_entry(machine) == entry)
        or @before.has_verdict_for(machine, entry, @input, @actions)
    }
}

spec fn Transition.never_goes_back_to_older_news(self) -> Bool {
  @after.stamp >= @before.stamp and every machine, earlier in @before.directory.entries {
    @after.directory.entries.get(machine) is some(entry) and entry.stamp >= earlier.stamp
  }
}

spec fn Transition.believes_a_machine_about_itself(self) -> Bool {
  if @before.power is :awake and @input is :packet(sender, message) and sender != @after.id {
    if message is :awake(stamp) | :goodnight(stamp, _) {
      @before.directory.entries.get(sender) is some(earlier)
        and @after.directory.entries.get(sender) is some(entry)
        and (stamp <= earlier.stamp or tells(sender, message, sender, entry))
    }
  }
}

// A machine's own word is dated by its arrival, unless a later one came first. No other counts.
spec fn Transition.dates_a_word_by_its_arrival(self) -> Bool {
  known = @before.directory
  @after.directory.heard_at.size == known.heard_at.size
    and every machine, heard_at in @after.directory.heard_at {
      is_heard = @before.power is :awake
        and @input is :packet(sender, :awake(stamp) | :goodnight(stamp, _))
        and sender == machine
        and stamp >= known.entries[machine].stamp
      heard_at == if is_heard { @now } else { known.heard_at[machine] }
    }
}
