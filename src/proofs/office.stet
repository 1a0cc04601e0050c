// Why no sleeper loses its watcher. Nothing that's said or believed is false, though it may be out
// of date. And once a machine has claimed a duty, somebody of that rank or higher always has it. So
// a watcher that gives way, even to a packet from long ago, leaves a better one behind.
part of office

// Says whether news of a machine is out of date, or else right.
spec fn is_true(nodes: [Node], past: Past, machine: Int, entry: Entry) -> Bool {
  0 <= machine < nodes.size
    and machine < past.notes.size
    and (entry.stamp < nodes[machine].stamp
      or (entry.stamp == nodes[machine].stamp and match entry.state {
        :awake => past.notes[machine] is none
        :asleep(note) => note == past.notes[machine]
        :gone => true
      }))
}

// No machine is listed before this one, so only a later handover outranks it.
const nobody = -1

// Says whether `keeper` has the duty, and ranks at least as high as `holder` would with it.
spec fn keeps(keeper: Node, duty: Duty, holder: Int) -> Bool {
  keeper.watchlist.watches.get(duty.machine) is some(watch)
    and watch.duty.stamp == duty.stamp
    and (watch.duty.term > duty.term or (watch.duty.term == duty.term and keeper.id <= holder))
}

// Says whether the duty has such a keeper, or no longer needs one.
spec fn is_kept(nodes: [Node], past: Past, duty: Duty, holder: Int) -> Bool {
  (duty.machine < nodes.size and duty.stamp < nodes[duty.machine].stamp)
    or past.excuses(duty.machine, duty.stamp)
    or any keeper in nodes { keeps(keeper, duty, holder) }
}

// Says whether a packet would do no harm if it arrived now.
spec fn is_sound(nodes: [Node], past: Past, sender: MachineId, action: Action) -> Bool {
  :send(to, message) = action else return true
  sender < nodes.size and match message {
    :awake(stamp) => is_true(nodes, past, sender, Entry { stamp, state: :awake })
    :goodnight(stamp, note) => is_true(nodes, past, sender, Entry { stamp, state: :asleep(note) })
    :gone(machine, stamp, _) => is_true(nodes, past, machine, Entry { stamp, state: :gone })
    :last_heard(machine, stamp) => is_true(nodes, past, machine, Entry { stamp, state: :awake })
    :watching(duties) => every duty in duties {
      is_true(nodes, past, duty.machine, entry_for(duty)) and is_kept(nodes, past, duty, sender)
    }
    :offer(offer) => {
      offer.stamp <= nodes[sender].stamp
        and (every duty in offer.duties { is_true(nodes, past, duty.machine, entry_for(duty)) })
        and if nodes[sender].handover is some(open) and open.offer.stamp == offer.stamp {
          open.offer == offer
        }
    }
    :accepted(stamp) => {
      to is :machine(asker)
        and asker < nodes.size
        and stamp <= nodes[asker].stamp
        and if nodes[asker].handover is some(open) and open.offer.stamp == stamp {
          every duty in open.offer.duties { is_kept(nodes, past, duty, nobody) }
        }
    }
    :seeking(_) | :willing(_) | :wake(_) | :past_verdicts(_) | :probe(_) | :roll_call => true
  }
}

spec fn knows_only_truth(nodes: [Node], past: Past, node: Node) -> Bool {
  (every machine, entry in node.directory.entries { is_true(nodes, past, machine, entry) })
    and every machine, watch in node.watchlist.watches {
      is_true(nodes, past, machine, entry_for(watch.duty))
    }
}

// A machine's own duty has term 0, so a sleeper's keeper is one that took it on from an offer.
spec fn has_left_note(nodes: [Node], past: Past, node: Node) -> Bool {
  node.id < past.notes.size
    and (if node.handover is some(open) { past.notes[node.id] == open.note })
    and if node.power is :asleep {
      past.notes[node.id] is some(note)
        and is_kept(nodes, past, Duty { machine: node.id, stamp: node.stamp, note }, nobody)
    }
}

spec fn is_consistent(nodes: [Node], past: Past) -> Bool {
  past.notes.size == nodes.size
    and (every id, node in nodes { node.id == id })
    and (every node in nodes { knows_only_truth(nodes, past, node) })
    and (every node in nodes { has_left_note(nodes, past, node) })
    and every each in past.sent { is_sound(nodes, past, each.sender, each.action) }
}

// One machine's step, from `before` to `node`, in an office that was `nodes` and `past`.
spec data Step {
  nodes: List<Node>,
  past: Past,
  before: Node,
  input: Input,
  node: Node,
  actions: List<Action>,
}

spec fn Step.next_nodes(self) -> [Node] {
  if @node.id < @nodes.size { @nodes.with_item_at(@node.id, @node) } else { @nodes }
}

spec fn Step.next_past(self) -> Past { @past.after(@before, @input, @node, @actions) }

// The last four parts are all that the proof needs of a machine. `Node.step`'s claims give them.
spec fn Step.is_possible(self) -> Bool {
  is_consistent(@nodes, @past)
    and @node.id < @nodes.size
    and identical(@nodes[@node.id], @before)
    and (if @input is :packet(sender, message) { @past.may_deliver(sender, @node.id, message) })
    and @changes_state_by_the_rules()
    and @speaks_by_the_rules()
    and @keeps_sleepers_by_the_rules()
    and @learns_by_the_rules()
}

spec fn Step.changes_state_by_the_rules(self) -> Bool {
  @node.stamp >= @before.stamp
    and (if @node.handover is some(open) {
      open.offer.stamp == @node.stamp
        and (@node.handover == @before.handover or @node.stamp > @before.stamp)
    })
    and (if @before.handover is some(open) {
      open.offer.stamp == @before.stamp
        and open.offer.duties.has(Duty {
          machine: @before.id,
          stamp: @before.stamp,
          note: open.note,
        })
        and every _, watch in @before.watchlist.watches { open.offer.duties.has(watch.duty) }
    })
    and if @node.power is :asleep {
      @node.stamp == @before.stamp and (@before.power is :asleep or @is_relieved())
    }
}

spec fn Step.is_relieved(self) -> Bool { @before.handover is some(open) and accepts(@input, open) }

spec fn Step.speaks_by_the_rules(self) -> Bool {
  every action in @actions {
    if action is :send(to, message) { @may_send(to, message) }
  }
}

spec fn Step.may_send(self, to: Destination, message: Message) -> Bool {
  @node.may_say(message, @before) and match message {
    :accepted(stamp) => {
      @input is :packet(sender, :offer(offer))
        and to == :machine(sender)
        and offer.stamp == stamp
        and @node.stamp > @before.stamp
        and every duty in offer.duties { @node.has_inherited(duty) }
    }
    :gone(machine, stamp, _) =>
      @before.watchlist.watches.get(machine) is some(watch) and watch.duty.stamp == stamp
    else => true
  }
}

spec fn Step.keeps_sleepers_by_the_rules(self) -> Bool {
  @input is :crash or @is_relieved() or every _, watch in @before.watchlist.watches {
    @node.watchlist.covers(watch.duty)
      or is_later_word(@input, watch.duty)
      or @actions.has(watch.verdict())
      or (@input is :packet(rival, :watching(duties)) and @node.loses(watch.duty, rival, duties))
  }
}

spec fn Step.may_presume(self, machine: MachineId, entry: Entry) -> Bool {
  @before.directory.entries.get(machine) == entry
    or (@input is :packet(sender, message) and tells(sender, message, machine, entry))
    or (machine == @node.id
      and @node.has_new_awake_stamp(@before)
      and entry == Entry { stamp: @node.stamp, state: :awake })
    or @before.directory.adoption_entry(machine) == entry
    or (entry.state is :gone and @before.directory.entries.get(machine)?.stamp == entry.stamp)
    or (@before.watchlist.watches.get(machine) is some(watch)
      and (entry == entry_for(watch.duty)
        or entry == Entry { stamp: watch.duty.stamp, state: :gone }))
}

spec fn Step.learns_by_the_rules(self) -> Bool {
  (every machine, entry in @node.directory.entries { @may_presume(machine, entry) })
    and every machine, watch in @node.watchlist.watches {
      @may_presume(machine, entry_for(watch.duty))
    }
}

proof fn input_is_sound(step: Step, sender: MachineId, message: Message) {
  require step.is_possible(), step.input == :packet(sender, message)
  claim is_sound(step.nodes, step.past, sender, :send(:machine(step.node.id), message))
}

proof fn presumption_is_true(step: Step, machine: MachineId, entry: Entry) {
  require step.is_possible(), step.may_presume(machine, entry)
  claim is_true(step.next_nodes(), step.next_past(), machine, entry)
}

proof fn node_knows_only_truth(step: Step) {
  require step.is_possible()
  claim knows_only_truth(step.next_nodes(), step.next_past(), step.node)

  prove every machine, entry in step.node.directory.entries {
    is_true(step.next_nodes(), step.next_past(), machine, entry)
  } by {
    presumption_is_true(step, machine, entry)
  }
}

// A keeper only lets go on a crash or a verdict, or for a packet that shows a better keeper.
proof fn keeper_is_replaced(step: Step, duty: Duty, holder: Int) {
  require step.is_possible(), keeps(step.before, duty, holder)
  claim is_kept(step.next_nodes(), step.next_past(), duty, holder)

  node_knows_only_truth(step)
  if step.input is :packet(sender, message) { input_is_sound(step, sender, message) }
}

proof fn duty_stays_kept(step: Step, duty: Duty, holder: Int) {
  require step.is_possible(), is_kept(step.nodes, step.past, duty, holder)
  claim is_kept(step.next_nodes(), step.next_past(), duty, holder)

  if keeps(step.before, duty, holder) { keeper_is_replaced(step, duty, holder) }
}

// A packet stays harmless, since the duties that it vouches for stay kept.
proof fn old_packet_stays_sound(step: Step, sender: MachineId, action: Action) {
  require step.is_possible(), is_sound(step.nodes, step.past, sender, action)
  claim is_sound(step.next_nodes(), step.next_past(), sender, action)

  // So a machine may sleep on this acceptance however late it comes.
  if action is :send(to, :accepted(_))
      and to is :machine(asker)
      and step.nodes[asker].handover is some(open) {
    prove every duty in open.offer.duties {
      if is_kept(step.nodes, step.past, duty, nobody) {
        is_kept(step.next_nodes(), step.next_past(), duty, nobody)
      }
    } by {
      duty_stays_kept(step, duty, nobody)
    }
  }

  // So a watcher may give way to this packet however late it comes.
  if action is :send(_, :watching(duties)) {
    prove every duty in duties { is_kept(step.next_nodes(), step.next_past(), duty, sender) } by {
      duty_stays_kept(step, duty, sender)
    }
  }
}

proof fn new_packet_is_sound(step: Step, action: Action) {
  require step.is_possible(), step.actions.has(action)
  claim is_sound(step.next_nodes(), step.next_past(), step.node.id, action)

  node_knows_only_truth(step)
  if step.input is :packet(sender, message) { input_is_sound(step, sender, message) }
}

proof fn note_stays_left(step: Step, id: MachineId) {
  require step.is_possible(), id < step.nodes.size
  claim has_left_note(step.next_nodes(), step.next_past(), step.next_nodes()[id])

  if step.input is :packet(sender, message) { input_is_sound(step, sender, message) }
  if step.next_nodes()[id].power is :asleep {
    duty = Duty { machine: id, stamp: step.nodes[id].stamp, note: step.past.notes[id] }
    duty_stays_kept(step, duty, nobody)
  }
}

proof fn stays_consistent(step: Step) {
  require step.is_possible()
  claim is_consistent(step.next_nodes(), step.next_past())

  nodes = step.next_nodes()
  past = step.next_past()
  node_knows_only_truth(step)
  prove every id in 0..nodes.size { has_left_note(nodes, past, nodes[id]) } by {
    note_stays_left(step, id)
  }

  // Any packet that was ever sent may still arrive.
  prove every each in step.past.sent { is_sound(nodes, past, each.sender, each.action) } by {
    old_packet_stays_sound(step, each.sender, each.action)  // What it vouches for is still kept.
  }

  prove every action in step.actions { is_sound(nodes, past, step.node.id, action) } by {
    new_packet_is_sound(step, action)
  }
}

proof fn consistency_is_enough(nodes: [Node], past: Past) {
  require is_consistent(nodes, past)
  require every node in nodes { node.power is :awake or node.watchlist.watches.is_empty() }
  claim every_sleeper_is_watched(nodes, past)
}
