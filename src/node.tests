// Helpers for the tests of each part, in src/node/. Machine 0 is ann, 1 is bob and 2 is cy. Each
// test carries the packets by hand.

fn machine(id: MachineId) -> Node { Node.new(id, 3, ["ssh"], Policy {}, seed: 1) }

fn busy_machine(id: MachineId) -> Node {
  var node = machine(id)
  _ = node.step(0s, :user_arrived)
  node
}

fn one_of_five(id: MachineId, keep_awake: Int = 2) -> Node {
  Node.new(id, 5, [], Policy { keep_awake }, seed: 1)
}

// Gives the node every packet in `actions` that's meant for it, and returns its answers.
fn Node.hear(edit self, now: Duration, sender: MachineId, actions: [Action]) -> List<Action> {
  var answers = List<Action>()
  for action in actions {
    if action is :send(to, message) and (to is not :machine(_) or to == :machine(@id)) {
      answers.append(@step(now, :packet(sender, message)))
    }
  }

  answers
}

fn Node.run_due_tasks(edit self, now: Duration) -> List<Action> {
  var actions = List<Action>()
  while @alarm() is some(at) and at <= now { actions.append(@step(now, :tick)) }
  actions
}

// Runs a machine's tasks up to `end`, with nothing reaching it, and returns all that it sends.
fn Node.run_alone(edit self, start: Duration, end: Duration) -> List<Action> {
  var actions = @run_due_tasks(start)
  while @alarm() is some(at) and at <= end { actions.append(@run_due_tasks(at)) }
  actions
}

fn Node.offer_to(edit self, successor: MachineId, now: Duration) -> List<Action> {
  @step(now, :packet(successor, :willing(@place)))
}

// Plays a whole handover with nothing lost.
fn hand_over(edit drowsy: Node, edit successor: Node, now: Duration) {
  seeking = drowsy.run_due_tasks(now)
  offer = drowsy.hear(now, successor.id, successor.hear(now, drowsy.id, seeking))
  goodnight = drowsy.hear(now, successor.id, successor.hear(now, drowsy.id, offer))
  _ = successor.hear(now, drowsy.id, goodnight)
}

// Returns ann, who has slept since 1h, and bob, who is in use and watches her.
fn sleeper_and_watcher(expected_back: Duration? = none) -> (Node, Node) {
  var ann = machine(0), bob = busy_machine(1)
  _ = ann.step(0s, :user_left(expected_back))
  hand_over(edit ann, edit bob, 1h)
  (ann, bob)
}

// Returns cy, who is in use, and has heard ann say goodnight.
fn bystander(ann: Node, bob: Node) -> Node {
  var cy = busy_machine(2)
  note = bob.watchlist.watches[0].duty.note else panic("ann left a note")
  _ = cy.step(1h, :packet(0, :goodnight(ann.stamp, note)))
  cy
}

fn request_for_ann(service: Str) -> Input { :request(Request { machine: 0, service }) }

fn watching_ann(stamp: Stamp, note: Frozen<Note>?) -> Message {
  :watching([Duty { machine: 0, stamp, note }])
}

fn Node.sleepers(self) -> List<MachineId> { @watchlist.watches.keys().sorted() }

fn Node.presumes(self, other: MachineId) -> Presumed { @directory.entries[other].state }

fn wakes_for_ann(actions: [Action]) -> Int {
  actions.count(action => action is :send(:machine(0), :wake(_)))
}
