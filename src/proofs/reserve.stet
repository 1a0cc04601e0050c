// Why the reserve stays awake. A machine's backers are all behind it in line, and nobody ever moves
// forward. So the sleeper that's last in line has a whole reserve of backers, and none is a
// sleeper.
part of office

spec fn is_dormant(node: Node) -> Bool { node.power is :asleep | :resuming(_) }

// Says whether an agreement would still be safe to count on if it arrived now.
spec fn is_binding(nodes: [Node], sender: MachineId, action: Action) -> Bool {
  sender < nodes.size and nodes[sender].stands_by(action)
}

spec fn has_backers_behind(nodes: [Node], node: Node) -> Bool {
  every backer in node.backers {
    backer < nodes.size and nodes[backer].is_behind(node.id, node.place)
  }
}

spec fn is_in_line(nodes: [Node], past: Past, keep_awake: Int) -> Bool {
  (every id, node in nodes { node.id == id and node.policy.keep_awake == keep_awake })
    and (every node in nodes { has_backers_behind(nodes, node) })
    and every each in past.sent { is_binding(nodes, each.sender, each.action) }
}

// This is all that the proof needs of a machine's step.
spec fn Step.queues_by_the_rules(self) -> Bool {
  @node.id < @nodes.size
    and identical(@nodes[@node.id], @before)
    and (if @input is :packet(sender, message) { @past.may_deliver(sender, @node.id, message) })
    and @node.policy.keep_awake == @before.policy.keep_awake
    and @node.place >= @before.place
    and @node.has_only_willing_backers(@before, @input)
    and every action in @actions { @node.stands_by(action) }
}

proof fn stays_in_line(step: Step, keep_awake: Int) {
  require keep_awake >= 2, is_in_line(step.nodes, step.past, keep_awake), step.queues_by_the_rules()
  claim is_in_line(step.next_nodes(), step.next_past(), keep_awake)
}

// Returns the dormant machine that's last in line, of the first `count`.
spec fn last_dormant(nodes: [Node], count: Int) -> Int? {
  claim if result is some(last) {
    0 <= last < nodes.size and is_dormant(nodes[last]) and every id, node in nodes {
      if id < count and is_dormant(node) { not node.is_behind(nodes[last].id, nodes[last].place) }
    }
  } else {
    every id, node in nodes { id >= count or not is_dormant(node) }
  }

  if count <= 0 { return none }
  earlier = last_dormant(nodes, count - 1)
  node = nodes.get(count - 1) else return earlier
  if not is_dormant(node) { return earlier }
  if earlier is some(id)
      and nodes.get(id) is some(other)
      and not node.is_behind(other.id, other.place) {
    return earlier
  }

  count - 1
}

proof fn the_line_is_enough(nodes: [Node], past: Past, keep_awake: Int) {
  require is_in_line(nodes, past, keep_awake)
  require every node in nodes {
    if is_dormant(node) { node.backers.size >= keep_awake }
  }

  claim keeps_reserve(nodes, keep_awake)

  if last_dormant(nodes, nodes.size) is some(last) {
    others = nodes.filter(node => node.power is :awake | :crashed)
    ids = others.map(node => node.id)
    prove every backer in nodes[last].backers { not is_dormant(nodes[backer]) }
    pigeonhole(nodes[last].backers.keys(), backer => backer, ids)
  }
}
