// All the machines together, on any network. A packet that was sent may arrive at any time, any
// number of times or never, and the machines' clocks needn't agree.
part proofs/office, proofs/reserve

import ./directory { Entry, entry_for, tells }
import ./messages { Action, Destination, Duty, MachineId, Message, Note, Stamp }
import ./node { Input, Node, accepts, is_later_word }
import ./policy { Policy }
import ./watchlist { Watchlist }

pub type Office { pub readonly nodes: List<Node>, keep_awake: Int, past: ProofOnly<Past> }
  // Every sleeper has an awake watcher that holds the note it left, unless a machine crashed while
  // watching over this sleep, or marked it gone.
  claim every_sleeper_is_watched(@nodes, @past)

  // That follows from this, which each step keeps true.
  claim is_consistent(@nodes, @past)

  // A reserve is never short by more than the machines that are down.
  claim if @keep_awake >= 2 { keeps_reserve(@nodes, @keep_awake) }

  // That follows from this, in the same way.
  claim if @keep_awake >= 2 { is_in_line(@nodes, @past, @keep_awake) }

spec fn keeps_reserve(nodes: [Node], keep_awake: Int) -> Bool {
  nodes.count(node => node.power is :awake | :crashed) >= min(keep_awake, nodes.size)
}

spec fn every_sleeper_is_watched(nodes: [Node], past: Past) -> Bool {
  every sleeper in nodes {
    if sleeper.power is :asleep and not past.excuses(sleeper.id, sleeper.stamp) {
      past.notes.get(sleeper.id) is some(some(note))
        and any watcher in nodes { watches_over(watcher, sleeper, note) }
    }
  }
}

spec fn watches_over(watcher: Node, sleeper: Node, note: Frozen<Note>) -> Bool {
  watcher.power is :awake
    and watcher.watchlist.has_note_of(Duty { machine: sleeper.id, stamp: sleeper.stamp, note })
}

// What has happened so far. Only proofs see this, so it costs nothing.
spec data Past {
  sent: List<Sent>,
  notes: List<Frozen<Note>?>,  // each machine's own note, if its stamp is an offer's
  lost: List<Watchlist>,       // the sleepers of each machine that crashed
}

spec data Sent { sender: MachineId, action: Action }

// There is a list of services for each machine.
pub fn Office.new(services: [List<Text>], policy: Policy, seed: Int) -> Office {
  count = services.size
  Office {
    nodes: List.filled_by(count, id => Node.new(id, count, services[id], policy, seed)),
    keep_awake: policy.keep_awake,
    past: proof_only(Past { sent: [], notes: services.map(_ => none), lost: [] }),
  }
}

pub fn Office.step(edit self, now: Duration, id: MachineId, input: Input) -> List<Action> {
  proved require if input is :packet(sender, message) { @may_deliver(sender, id, message) }
  claim @has_sent_all_of(old self) and every action in result { @has_sent(id, action) }

  // The machine gets just this input, so what's proved of its step holds here. No other changes.
  claim Node.step.calls.size == 1 and Node.step(now: now, input: input) returned result
  claim @nodes.size == old @nodes.size
    and every other, each in @nodes { other == id or identical(each, (old @nodes)[other]) }

  spec nodes = @nodes
  spec past = @past
  actions = @nodes[id].step(now, input)
  @past = proof_only(past.after(nodes[id], input, @nodes[id], actions))
  spec step = Step { nodes, past, before: nodes[id], input, node: @nodes[id], actions }
  prove step.is_possible()  // This is where `Node.step`'s claims are used.
  proof stays_consistent(step)
  proof consistency_is_enough(@nodes, @past)  // Without this, the search is long.
  prove if @keep_awake >= 2 {
    is_in_line(@nodes, @past, @keep_awake) and keeps_reserve(@nodes, @keep_awake)
  } by {
    stays_in_line(step, @keep_awake)
    the_line_is_enough(@nodes, @past, @keep_awake)
  }

  actions
}

pub spec fn Office.has_sent(self, sender: MachineId, action: Action) -> Bool {
  @past.sent.has(Sent { sender, action })
}

pub spec fn Office.has_sent_all_of(self, earlier: Office) -> Bool {
  every each in earlier.past.sent { @past.sent.has(each) }
}

// All that's asked of the network: it invents no packet, sends none back to its sender, and gives
// one that's for a single machine to no other.
pub spec fn Office.may_deliver(
  self,
  sender: MachineId,
  receiver: MachineId,
  message: Message,
) -> Bool {
  @past.may_deliver(sender, receiver, message)
}

spec fn Past.may_deliver(self, sender: MachineId, receiver: MachineId, message: Message) -> Bool {
  sender != receiver and any each in @sent {
    each.sender == sender
      and each.action is :send(to, sent)
      and sent == message
      and (to is not :machine(_) or to == :machine(receiver))
  }
}

spec fn Past.after(self, before: Node, input: Input, node: Node, actions: [Action]) -> Past {
  Past {
    sent: @sent + actions.map(action => Sent { sender: node.id, action }),
    notes: if node.stamp != before.stamp and node.id < @notes.size {
      @notes.with_item_at(node.id, node.handover?.note)
    } else {
      @notes
    },
    lost: if input is :crash { @lost + [before.watchlist] } else { @lost },
  }
}

// Says whether this sleep was marked gone, or a machine crashed while watching over it.
spec fn Past.excuses(self, machine: MachineId, stamp: Stamp) -> Bool {
  was_marked_gone = any each in @sent {
    each.action is :send(:everyone, :gone(subject, under, _))
      and subject == machine
      and under == stamp
  }

  was_marked_gone or any list in @lost {
    list.watches.get(machine) is some(watch) and watch.duty.stamp == stamp
  }
}
