// Machine 0 is ann, 1 is bob and 2 is cy. Each test carries the packets by hand.
import ./messages { Destination, WakeReason, note_from }
import ./policy { Interval }

fn machine(id: MachineId) -> Node { Node.new(id, 3, ["ssh"], Policy {}, seed: 1) }

fn busy_machine(id: MachineId) -> Node {
  var node = machine(id)
  _ = node.step(0s, :user_arrived)
  node
}

// Gives the node every packet in `actions` that's meant for it, and returns its answers.
fn Node.hear(edit self, now: Duration, sender: MachineId, actions: [Action]) -> List<Action> {
  var answers = List<Action>()
  for action in actions {
    if action is :send(to, message) and (to is not :machine(_) or to == :machine(@id)) {
      answers.append(@step(now, :packet(sender, message)))
    }
  }

  answers
}

fn Node.run_due_tasks(edit self, now: Duration) -> List<Action> {
  var actions = List<Action>()
  while @alarm() is some(at) and at <= now { actions.append(@step(now, :tick)) }
  actions
}

fn Node.offer_to(edit self, successor: MachineId, now: Duration) -> List<Action> {
  @step(now, :packet(successor, :willing(@place)))
}

fn Node.sleepers(self) -> List<MachineId> { @watchlist.watches.keys().sorted() }

fn Node.presumes(self, other: MachineId) -> Presumed { @directory.entries[other].state }

// Plays a whole handover with nothing lost.
fn hand_over(edit drowsy: Node, edit successor: Node, now: Duration) {
  seeking = drowsy.run_due_tasks(now)
  offer = drowsy.hear(now, successor.id, successor.hear(now, drowsy.id, seeking))
  goodnight = drowsy.hear(now, successor.id, successor.hear(now, drowsy.id, offer))
  _ = successor.hear(now, drowsy.id, goodnight)
}

test "an idle machine leaves its services and waking time with a neighbor, and sleeps" {
  var ann = Node.new(0, 2, ["ssh"], Policy {}, seed: 1), bob = busy_machine(1)
  _ = ann.step(0s, :user_left(9h))
  hand_over(edit ann, edit bob, 10m - 1s)
  expect ann.power == :awake

  hand_over(edit ann, edit bob, 10m)
  expect ann.power == :asleep and bob.sleepers() == [0]
  expect bob.presumes(0)
    == :asleep(Frozen.of(Note { services: ["ssh"], left_at: 10m, wakes_at: 9h }))

  _ = bob.hear(9h, 0, ann.step(9h, :user_arrived))
  expect ann.power == :awake and bob.sleepers() == [] and bob.presumes(0) == :awake
}

test "a watcher passes its sleepers on, and the last machine stays up" {
  var ann = machine(0), bob = machine(1), cy = machine(2)
  hand_over(edit cy, edit bob, 1h)
  hand_over(edit ann, edit bob, 1h)
  expect ann.power == :awake

  hand_over(edit bob, edit ann, 2h)
  _ = ann.run_due_tasks(3h)
  expect [ann.power, bob.power, cy.power] == [:awake, :asleep, :asleep]
  expect ann.sleepers() == [1, 2]
}

test "when offers cross, one machine sleeps and the other stays up" {
  var ann = machine(0), bob = machine(1)
  from_ann = ann.offer_to(1, 1h)
  from_bob = bob.offer_to(0, 1h)
  answer_to_ann = bob.hear(1h, 0, from_ann)
  _ = bob.hear(1h, 0, ann.hear(1h, 1, from_bob))
  _ = ann.hear(1h, 1, answer_to_ann)
  expect ann.power == :awake and bob.power == :asleep and ann.sleepers() == [1]
}

test "an acceptance is void if the machine has since taken on a sleeper or a user" {
  var ann = machine(0), bob = busy_machine(1), cy = machine(2)
  accepted = bob.hear(1h, 0, ann.offer_to(1, 1h))
  if each(true, false) {
    _ = ann.hear(1h, 2, cy.offer_to(0, 1h))
  } else {
    _ = ann.step(1h, :user_arrived)
    _ = ann.step(1h, :user_left(none))
  }

  _ = ann.offer_to(1, 2h)
  _ = ann.hear(2h, 1, accepted)
  expect ann.power == :awake
}

test "a late packet from the old watcher doesn't make its successor give way" {
  var ann = machine(0), bob = busy_machine(1), cy = machine(2)
  hand_over(edit cy, edit ann, 1h)
  late = ann.run_due_tasks(2h)
  hand_over(edit ann, edit bob, 3h)
  _ = bob.hear(3h, 0, late)
  expect bob.sleepers() == [0, 2]
}

test "a crash loses the sleepers, but not the directory" {
  var ann = machine(0), bob = busy_machine(1)
  hand_over(edit ann, edit bob, 1h)
  _ = bob.step(2h, :crash)
  expect bob.alarm() is none

  _ = bob.step(3h, :restart)
  expect bob.power == :awake and bob.sleepers() == [] and bob.presumes(0) is :asleep(some(_))
}

// Returns ann, who has slept since 1h, and bob, who is in use and watches her.
fn sleeper_and_watcher(expected_back: Duration? = none) -> (Node, Node) {
  var ann = machine(0), bob = busy_machine(1)
  _ = ann.step(0s, :user_left(expected_back))
  hand_over(edit ann, edit bob, 1h)
  (ann, bob)
}

fn request_for_ann(service: Str) -> Input { :request(Request { machine: 0, service }) }

fn wakes_for_ann(actions: [Action]) -> Int {
  actions.count(action => action is :send(:machine(0), :wake(_)))
}

test "a watcher refuses a service that isn't in the note, and wakes nobody" {
  var bob = sleeper_and_watcher().1
  expect bob.step(2h, request_for_ann("web")) == [:answer(:no_such_service)]
  expect wakes_for_ann(bob.run_due_tasks(2h)) == 0
}

test "a watcher wakes its sleeper on demand" {
  var (ann, bob) = sleeper_and_watcher()
  expect ann.step(2h, request_for_ann("ssh")) == []
  expect bob.step(2h, request_for_ann("ssh")) == [:answer(:waking)]

  _ = ann.hear(2h, 1, bob.run_due_tasks(2h))
  expect ann.power == :resuming(2h + 5s)

  _ = bob.hear(2h + 5s, 0, ann.run_due_tasks(2h + 5s))
  expect bob.sleepers() == []
  expect ann.step(2h + 6s, request_for_ann("ssh")) == [:answer(:served)]
}

test "serving a request withdraws an open offer" {
  var ann = machine(0), bob = busy_machine(1)
  accepted = bob.hear(1h, 0, ann.offer_to(1, 1h))
  served = ann.step(1h, request_for_ann("ssh"))
  _ = ann.hear(1h, 1, accepted)
  _ = bob.hear(1h, 0, served)
  expect ann.power == :awake and bob.sleepers() == []
}

test "an overdue sleeper is marked gone after ten attempts, and the neighbors are told" {
  var bob = sleeper_and_watcher(expected_back: 2h).1, cy = busy_machine(2)
  start = 2h + 15m
  expect wakes_for_ann(bob.run_due_tasks(start - 1s)) == 0
  for attempt in 0..10 {
    expect wakes_for_ann(bob.run_due_tasks(start + 3s * attempt)) == 1
  }

  _ = bob.run_due_tasks(start + 34s)
  expect bob.presumes(0) is :asleep(_)

  _ = cy.hear(start + 35s, 1, bob.run_due_tasks(start + 35s))
  expect bob.presumes(0) == :gone and cy.presumes(0) == :gone and not bob.sleepers().has(0)
}

test "an answer to the last attempt is in time" {
  var (ann, bob) = sleeper_and_watcher()
  _ = ann.step(7h, :user_arrived)
  for attempt in 0..9 { _ = bob.run_due_tasks(7h + 3s * attempt) }
  last = bob.run_due_tasks(7h + 27s)
  _ = bob.hear(7h + 29s, 0, ann.hear(7h + 28s, 1, last))
  _ = bob.run_due_tasks(8h)
  expect bob.presumes(0) == :awake
}

test "a sleeper that only the last attempt reaches has time to resume" {
  var (ann, bob) = sleeper_and_watcher()
  for attempt in 0..9 { _ = bob.run_due_tasks(7h + 3s * attempt) }
  _ = ann.hear(7h + 27s, 1, bob.run_due_tasks(7h + 27s))
  expect ann.power == :resuming(7h + 32s)

  _ = bob.run_alone(7h + 27s, 7h + 32s)
  expect bob.presumes(0) is :asleep(_)

  _ = bob.hear(7h + 32s, 0, ann.run_due_tasks(7h + 32s))
  expect bob.presumes(0) == :awake
}

test "a watcher doesn't give up on another's word" {
  var (ann, bob) = sleeper_and_watcher()
  _ = bob.step(2h, :packet(2, :gone(0, ann.stamp, 2h - 35s)))
  expect bob.sleepers() == [0] and bob.presumes(0) is :asleep(_)
}

// Runs a machine's tasks up to `end`, with nothing reaching it, and returns all that it sends.
fn Node.run_alone(edit self, start: Duration, end: Duration) -> List<Action> {
  var actions = @run_due_tasks(start)
  while @alarm() is some(at) and at <= end { actions.append(@run_due_tasks(at)) }
  actions
}

// Returns cy, who is in use, and has heard ann say goodnight.
fn bystander(ann: Node, bob: Node) -> Node {
  var cy = busy_machine(2)
  note = bob.watchlist.watches[0].duty.note else panic("ann left a note")
  _ = cy.step(1h, :packet(0, :goodnight(ann.stamp, note)))
  cy
}

test "nobody adopts a sleeper whose watcher answers for it" {
  var (ann, bob) = sleeper_and_watcher()
  var cy = bystander(ann, bob), probes_for_ann = 0
  for second in 0..1800 {
    now = 1h + 1s * second
    sent = cy.run_due_tasks(now)
    probes_for_ann += sent.count(action => action is :send(_, :probe(0)))
    _ = cy.hear(now, 1, bob.hear(now, 2, sent))
  }

  expect probes_for_ann > 0 and cy.sleepers() == []
}

test "probes find a sleeper whose watcher has crashed, and only the silent watcher gets wake packets" {
  (ann, bob) = sleeper_and_watcher()
  var cy = bystander(ann, bob)
  sent = cy.run_alone(1h, 2h)
  expect cy.watchlist.duties() == [Duty { ..bob.watchlist.watches[0].duty, term: 0 }]
  expect wakes_for_ann(sent) == 0
  expect sent.count(action => action == :send(:machine(1), :wake(:silent))) == 10
  expect cy.presumes(1) == :gone and sent.has(:send(:machine(1), :wake(:second_chance)))
}

test "a machine that adopted a sleeper by mistake gives way, whichever of the two speaks first" {
  var (ann, bob) = sleeper_and_watcher()
  var cy = bystander(ann, bob)
  adoption = cy.run_alone(1h, 2h)
  from_bob = if each(true, false) { bob.hear(2h, 2, adoption) } else { bob.run_due_tasks(2h) }
  _ = cy.hear(2h, 1, from_bob)
  expect bob.sleepers() == [0] and cy.sleepers() == []
}

test "a successor takes on a sleeper even if it has later news than the watcher's note" {
  var (ann, bob) = sleeper_and_watcher()
  var cy = bystander(ann, bob)

  // cy misses ann's next waking and sleep, and then bob loses her in a crash.
  _ = bob.hear(2h, 0, ann.step(2h, :user_arrived))
  _ = ann.step(2h, :user_left(none))
  hand_over(edit ann, edit bob, 3h)
  _ = bob.step(3h, :crash)
  _ = cy.run_alone(3h, 4h)
  expect ann.power == :asleep and cy.sleepers() == [0]

  _ = cy.step(4h, :user_left(none))
  _ = cy.run_alone(4h, 5h - 1s)
  _ = bob.step(5h, :restart)
  hand_over(edit cy, edit bob, 5h)
  expect cy.power == :asleep and bob.sleepers() == [0, 2]
}

// Returns ann, who has slept since 1h, and cy, who is in use and has adopted her by 2h.
fn sleeper_and_adopter() -> (Node, Node) {
  (ann, bob) = sleeper_and_watcher()
  var cy = bystander(ann, bob)
  _ = cy.run_alone(1h, 2h)
  (ann, cy)
}

test "an adopter that's told of a verdict makes every wake attempt itself, under any stamp" {
  var (ann, cy) = sleeper_and_adopter()
  var bob = busy_machine(1)
  _ = bob.step(90m, :packet(2, :gone(0, ann.stamp + each(-1, 0, 1), 89m)))
  _ = cy.hear(2h, 1, bob.hear(2h, 2, cy.step(2h, :user_arrived)))
  expect wakes_for_ann(cy.run_alone(2h, 2h + 34s)) == 10 and cy.presumes(0) is :asleep(_)

  _ = bob.hear(2h + 35s, 2, cy.run_due_tasks(2h + 35s))
  expect cy.sleepers() == [] and cy.presumes(0) == :gone and bob.presumes(0) == :gone
}

test "a wrong verdict that reaches a watcher is undone by its check" {
  var (ann, cy) = sleeper_and_adopter()
  news = each<Message>(
    :gone(0, ann.stamp, 2h - 35s),
    :past_verdicts([PastVerdict { machine: 0, marked_at: 90m }]),
  )
  _ = cy.step(2h, :packet(1, news))
  _ = ann.hear(2h, 2, cy.run_due_tasks(2h))
  _ = cy.hear(2h + 5s, 0, ann.run_due_tasks(2h + 5s))
  expect ann.power == :awake and cy.presumes(0) == :awake
  expect not cy.directory.marked_gone_at.has(0)
}

test "a verdict from before a sleeper's note doesn't wake it, and isn't kept" {
  var (ann, bob) = sleeper_and_watcher()
  var cy = busy_machine(2)
  _ = cy.step(30m, :packet(1, :gone(0, 0, 29m)))
  if each(true, false) {
    expect cy.hear(2h, 1, bob.step(2h, :user_arrived)) == []
    expect cy.presumes(0) is :asleep(_) and cy.directory.past_verdicts() == []
  } else {
    _ = cy.step(30m, :user_left(none))
    _ = bob.hear(2h, 2, cy.offer_to(1, 2h))
    expect bob.sleepers() == [0, 2] and bob.directory.past_verdicts() == []
  }

  expect ann.power == :asleep and wakes_for_ann(bob.run_alone(2h, 3h)) == 0
}

test "a successor soon lets go of a sleeper that woke while the offer was on its way" {
  var (ann, bob) = sleeper_and_watcher()
  var cy = busy_machine(2)
  _ = bob.step(1h, :user_left(none))
  offer = bob.offer_to(2, 2h)
  _ = cy.hear(2h, 0, ann.step(2h, :user_arrived))
  accepted = cy.hear(2h, 1, offer)
  _ = cy.hear(2h, 0, ann.hear(2h, 2, accepted))
  expect cy.sleepers() == [1] and cy.presumes(0) == :awake
}

test "an offer that its withdrawal has overtaken is ignored" {
  var ann = machine(0), bob = busy_machine(1)
  offer = ann.offer_to(1, 1h)
  _ = bob.hear(1h, 0, ann.step(1h, :user_arrived))
  expect bob.hear(1h, 0, offer) == [] and bob.sleepers() == []
}

test "a machine that's probed or woken during a handover tells its successor too" {
  var ann = machine(0), bob = busy_machine(1)
  accepted = bob.hear(1h, 0, ann.offer_to(1, 1h))
  answer = ann.step(1h, :packet(2, each(:probe(0), :wake(:silent))))
  _ = ann.hear(1h, 1, accepted)
  _ = bob.hear(1h, 0, answer)
  expect ann.power == :awake and bob.sleepers() == [] and bob.presumes(0) == :awake
}

test "one announcement and its answer settle all the sleepers that two watchers share" {
  count = each(1, 2, 3, 12, 100)
  var watchers = List.filled_by(2, id => Node.new(id, count + 2, [], Policy {}, seed: 1))
  for id in 0..2 {
    // The second has the later handover of every third sleeper, and the others are ties.
    duties = List.filled_by(count, at => {
      Duty { machine: at + 2, stamp: 1, note: none, term: if at % 3 == 0 { id } else { 0 } }
    })

    _ = watchers[id].step(0s, :packet(2, :offer(Offer { stamp: 1, duties })))
  }

  (speaker, hearer) = each((0, 1), (1, 0))
  announcement = watchers[speaker].step(1s, :user_arrived)
  answer = watchers[hearer].hear(1s, speaker, announcement)
  expect watchers[speaker].hear(1s, hearer, answer) == []

  sleepers = List.filled_by(count, at => at + 2)
  expect watchers[0].sleepers() == sleepers.filter(id => (id - 2) % 3 != 0)
  expect watchers[1].sleepers() == sleepers.filter(id => (id - 2) % 3 == 0)
}

test "a silent machine is adopted after eight probes, and everyone is told" {
  var ann = Node.new(0, 2, [], Policy {}, seed: each(1..=5))
  _ = ann.step(0s, :user_arrived)
  sent = ann.run_alone(0s, 1h)
  adoption: Action = :send(:everyone, :watching([Duty { machine: 1, stamp: 0, note: none }]))
  at = sent.find(adoption) else panic("bob was never adopted")
  expect sent[..at].count(action => action == :send(:address(1), :probe(1))) == 8
}

test "a crash forgets the probes that had no answer" {
  var ann = Node.new(0, 30, [], Policy {}, seed: 1)
  expect ann.run_alone(0s, 1m + 10s).any(action => action is :send(_, :probe(_)))

  _ = ann.step(1m + 10s, :crash)
  _ = ann.step(1m + 11s, :restart)
  expect not ann.run_alone(1m + 11s, 2m - 1s).any(action => action is :send(_, :probe(_)))
}

test "the awake machines share a round of probes" {
  (asleep, fewest, most) = each((0, 1, 1), (90, 8, 10), (99, 50, 75))
  var ann = Node.new(0, 100, [], Policy {}, seed: 1)
  duties = List.filled_by(asleep, at => Duty { machine: at + 1, stamp: 1, note: none })
  _ = ann.step(0s, :packet(1, :watching(duties)))
  expect fewest <= ann.run_due_tasks(1m).count(action => action is :send(_, :probe(_))) <= most
}

test "probes reach every other machine, wherever it's listed" {
  count = each(2, 64, 65, 257, 1100)
  id = each(0, count - 1)
  var prober = Node.new(id, count, [], Policy {}, seed: 1), probed = Set<MachineId>()

  // The others are asleep and watched, so a round is as many draws as there are machines.
  duties = List.filled_by(count, machine => Duty { machine, stamp: 1, note: none })
  for round in 1..=20 {
    _ = prober.step(1m * round, :packet(count - 1 - id, :watching(duties)))
    for action in prober.run_due_tasks(1m * round) {
      if action is :send(:address(target), :probe(_)) { probed.add(target) }
    }
  }

  expect probed.size == count - 1 and not probed.has(id)
}

test "the seed chooses whom a machine probes" {
  var first = Node.new(0, 1000, [], Policy {}, seed: 1)
  var second = Node.new(0, 1000, [], Policy {}, seed: 2)
  expect first.run_alone(0s, 5m) != second.run_alone(0s, 5m)
}

test "a drowsy machine that gets no answer asks again every 15 seconds" {
  var ann = machine(0)
  expect ann.run_alone(0s, 11m).count(action => action == :send(:everyone, :seeking(0))) == 5
}

test "a steady run of unanswered probes doesn't keep a machine up" {
  var ann = Node.new(0, 10, [], Policy { probe_every: 1s }, seed: 1)
  _ = ann.run_alone(0s, 10m)
  expect ann.offer_to(1, 10m) == []

  _ = ann.run_alone(10m, 10m + 24s)
  expect not ann.probes.is_empty()
  expect ann.offer_to(1, 10m + 24s) is [:send(_, :offer(_))]
}

fn one_of_five(id: MachineId, keep_awake: Int = 2) -> Node {
  Node.new(id, 5, [], Policy { keep_awake }, seed: 1)
}

test "an offer waits for enough different backers, and goes to the first listed of them" {
  var ann = one_of_five(0, keep_awake: 3)
  for backer in [4, 2, 4] { expect ann.offer_to(backer, 1h) == [] }
  expect ann.offer_to(3, 1h) is [:send(:machine(2), :offer(_))]
}

test "a machine that starts to ask counts its backers afresh" {
  var ann = one_of_five(0)
  _ = ann.offer_to(1, 1h)
  expect ann.run_due_tasks(1h).has(:send(:everyone, :seeking(0)))
  expect ann.offer_to(2, 1h) == []
}

test "agreements add up over the tries, unless their giver falls silent or the asker is used" {
  var ann = one_of_five(0)
  _ = ann.seek_successor(1h)
  _ = ann.offer_to(1, 1h)
  inputs = each<List<Input>>([], [:packet(3, :gone(1, 0, 59m))], [:user_arrived, :user_left(none)])
  for input in inputs { _ = ann.step(1h, input) }

  _ = ann.seek_successor(2h)
  expect ann.offer_to(2, 2h).is_empty() != inputs.is_empty()
}

test "two machines that have counted on each other don't both sleep" {
  var ann = one_of_five(0), bob = one_of_five(1), cy = one_of_five(2)

  // cy agrees before it's drowsy, and bob's acceptance is late.
  from_cy = cy.step(5m, :packet(1, :seeking(bob.place)))
  _ = bob.hear(1h, 2, from_cy)
  accepted = ann.hear(1h, 1, bob.offer_to(0, 1h))
  _ = cy.hear(1h, 1, bob.step(1h, :packet(2, :seeking(cy.place))))
  _ = cy.hear(1h, 0, ann.hear(1h, 2, cy.offer_to(0, 1h)))
  _ = bob.hear(1h, 0, accepted)
  expect cy.power == :asleep and bob.power == :awake

  _ = bob.hear(1h, 2, from_cy)
  expect bob.offer_to(0, 1h) == []
}

fn roll_calls(actions: [Action]) -> Int {
  actions.count(action => action == :send(:everyone, :roll_call))
}

test "a machine that has come up calls the roll until enough answer, or a full series has failed" {
  var ann = one_of_five(0), bob = one_of_five(1)
  _ = ann.step(1h, :crash)
  _ = ann.step(2h, :restart)
  sent = ann.run_due_tasks(2h)
  expect roll_calls(sent) == 1

  if each(true, false) {
    _ = ann.hear(2h, 1, bob.hear(2h, 0, sent))
    expect roll_calls(ann.run_alone(2h, 2h + 30s)) == 0 and ann.headcount?.finding == :whole
  } else {
    expect roll_calls(ann.run_alone(2h, 2h + 30s)) == 7 and ann.headcount?.finding == :short
  }
}

test "a watcher with an old note doesn't hide the crash of a machine that's relied on" {
  var last = Node.new(999, 1000, [], Policy { keep_awake: 2 }, seed: 1)
  _ = last.step(0s, :packet(0, :awake(5)))
  note = Frozen.of(Note { services: [], left_at: 0s, wakes_at: none })
  for second in 60..=84 {
    expect last.headcount?.counts(0) == true
    _ = last.run_due_tasks(1s * second)
    _ = last.step(1s * second, :packet(2, :watching([Duty { machine: 0, stamp: 3, note }])))
  }

  expect last.headcount?.counts(0) == false and last.probes.has(1)
}

test "a replacement that's held by an earlier note is woken for the reserve, and isn't probed" {
  var cy = Node.new(2, 3, [], Policy { keep_awake: 2 }, seed: 1)
  _ = cy.step(0s, :packet(0, :awake(5)))
  duties = List.filled_by(2, machine => Duty { machine, stamp: 3, note: note_from(0s) })
  _ = cy.step(0s, :packet(1, :offer(Offer { stamp: 3, duties })))

  // This is before the first random round.
  sent = cy.run_alone(0s, 30s)
  expect sent.has(:send(:machine(0), :wake(:reserve)))
  expect not sent.any(action => action is :send(_, :probe(_)))
}

test "a machine stops counting when another finds it silent, under any stamp" {
  var ann = one_of_five(0)
  _ = ann.step(0s, :packet(1, :awake(5)))
  _ = ann.step(1s, :packet(2, :watching([Duty { machine: 1, stamp: each(4, 5, 6), note: none }])))
  expect ann.headcount?.counts(1) == false

  _ = ann.step(2s, :packet(1, :awake(7)))
  expect ann.headcount?.counts(1) == true
}

test "a press starts the handover at once, even just after an earlier one" {
  var (ann, bob) = sleeper_and_watcher()
  _ = bob.hear(1h + 1s, 0, ann.step(1h + 1s, :user_arrived))
  _ = ann.step(1h + 2s, :user_left(none))
  expect ann.step(1h + 2s, :sleep_pressed) == [] and ann.power == :awake

  hand_over(edit ann, edit bob, 1h + 2s)
  expect ann.power == :asleep and bob.sleepers() == [0]
}

test "a press doesn't withdraw an open offer" {
  var ann = machine(0), bob = busy_machine(1)
  _ = ann.step(1s, :sleep_pressed)
  offer = ann.hear(1s, 1, bob.hear(1s, 0, ann.run_due_tasks(1s)))
  _ = ann.step(2s, :sleep_pressed)
  expect ann.run_due_tasks(2s) == []

  _ = ann.hear(3s, 1, bob.hear(3s, 0, offer))
  expect ann.power == :asleep
}

test "a press doesn't shorten the wait after a later use, request, restart or wake packet" {
  (inputs, wait) = each<(List<Input>, Duration)>(
    ([:sleep_pressed, :user_arrived, :user_left(none)], 10m),
    ([:user_arrived, :sleep_pressed, :user_left(none)], 10m),
    ([:sleep_pressed, request_for_ann("ssh")], 10m),
    ([:sleep_pressed, :crash, :restart], 10m),
    ([:crash, :sleep_pressed, :restart], 10m),
    ([:sleep_pressed, :packet(1, :wake(:silent))], 1m),
  )

  var ann = machine(0)
  for input in inputs { _ = ann.step(1s, input) }
  expect ann.offer_to(1, 1s + wait - 1us) == []
  expect ann.offer_to(1, 1s + wait) is [:send(_, :offer(_))]
}

test "a watcher whose button is pressed finishes its wake attempts first" {
  var bob = sleeper_and_watcher().1
  _ = bob.step(2h, :user_left(none))
  _ = bob.step(2h, request_for_ann("ssh"))
  _ = bob.run_due_tasks(2h)
  _ = bob.step(2h, :sleep_pressed)
  expect wakes_for_ann(bob.run_alone(2h, 2h + 34s)) == 9
  expect bob.offer_to(2, 2h + 34s) == []
}

fn watching_ann(stamp: Stamp, note: Frozen<Note>?) -> Message {
  :watching([Duty { machine: 0, stamp, note }])
}

test "only news from after the wake attempts began outweighs a verdict under an earlier stamp" {
  (at, news, is_believed) = each<(Duration, Input, Bool)>(
    (2h, :packet(0, :awake(5)), true),
    (2h + 1us, :packet(0, :awake(5)), false),
    (2h, :packet(0, :goodnight(5, note_from(2h - 1s))), true),
    (2h + 1us, :packet(0, :goodnight(5, note_from(2h - 1s))), false),
    (2h + 1s, :packet(1, watching_ann(5, note_from(2h))), true),
    (2h + 1s, :packet(1, watching_ann(5, note_from(2h + 1us))), false),
    (2h + 1s, :packet(1, watching_ann(5, none)), true),
    (2h + 1s, :packet(1, :last_heard(0, 5)), true),
    (2h + 1s, :packet(0, :awake(3)), true),
  )

  var cy = Node.new(2, 3, [], Policy { keep_awake: each(1, 2) }, seed: 1)
  _ = cy.step(1h, :packet(0, :awake(4)))
  _ = cy.step(at, news)
  before = cy.presumes(0)
  _ = cy.step(each(2h + 35s, 5h), :packet(1, :gone(0, 2, 2h)))
  expect cy.presumes(0) == if is_believed { :gone } else { before }

  _ = cy.step(5h, :packet(0, :awake(6)))
  expect cy.presumes(0) == :awake
}

test "a verdict says when the first wake attempt was sent, however late that was" {
  var (ann, bob) = sleeper_and_watcher()
  _ = bob.run_due_tasks(8h)
  expect bob.run_alone(9h, 10h).has(:send(:everyone, :gone(0, ann.stamp, 8h)))
}

// Returns what ann's neighbor cy sends in its first hour about her, and when.
fn doings_about_ann(take cy: Node, news: [(Duration, Input)]) -> List<(Duration, Message)> {
  var doings = List<(Duration, Message)>()
  for second in 1..3600 {
    now = 1s * second
    _ = cy.step(now, :packet(1, :awake(second)))
    for (at, input) in news {
      if at == now { _ = cy.step(now, input) }
    }

    for action in cy.run_due_tasks(now) {
      if action is :send(_, message) and message is :probe(0) | :gone(0, _, _) {
        doings.push((now, message))
      }
    }
  }

  doings
}

test "an earlier note changes nothing in the search for a machine that was last heard awake" (
  seed: Int,
  answers: List<(u8, Bool)>,
  was_found_silent: Bool,
) {
  var cy = Node.new(2, 3, [], Policy { probe_every: 20s }, seed)
  _ = cy.step(0s, :user_arrived)
  _ = cy.step(0s, :packet(0, :awake(5)))
  if was_found_silent { _ = cy.step(0s, :packet(1, watching_ann(5, none))) }

  // bob answers for her, or hands her over, before any verdict.
  duties: List<Duty> = [Duty { machine: 0, stamp: 3, note: note_from(0s) }]
  news = answers.map(((second, is_offer)) => {
    message: Message = if is_offer {
      :offer(Offer { stamp: 99, duties })
    } else {
      :watching(duties)
    }

    (1s * (Int(second) % 78), Input.packet(1, message))
  })

  unanswered = doings_about_ann(cy, [])
  expect unanswered.any(doing => doing.1 is :gone(_, _, _))
  expect doings_about_ann(cy, news) == unanswered
}

test "only a waking for a request waits for reply_wait, if that's longer, and a press ends it" (
  earlier: WakeReason,
  reason: WakeReason,
  linger: Interval,
  reply_wait: Interval,
  is_pressed: Bool,
) {
  policy = Policy { linger: min(linger, 5h), reply_wait: min(reply_wait, 5h), probe_every: 100h }
  var ann = Node.new(0, 2, [], policy, seed: 1), bob = busy_machine(1)

  // The earlier waking leaves no trace on the next.
  for (at, why) in [(10h, earlier), (20h, reason)] {
    hand_over(edit ann, edit bob, at - 1h)
    _ = ann.step(at, :packet(1, :wake(why)))
    _ = ann.run_due_tasks(at + 5s)
  }

  if is_pressed { _ = ann.step(20h + 5s, :sleep_pressed) }
  wait = if reason == :request { max(policy.linger, policy.reply_wait) } else { policy.linger }
  expect ann.drowsy_at == 20h + 5s + if is_pressed { 0s } else { wait }
}

test "a waking is for a request if any wake packet in its resume is, unless that's cut short" {
  (for_request, for_check) = (Input.packet(1, :wake(:request)), Input.packet(1, :wake(:routine)))
  (inputs, bedtime) = each<(List<Input>, Duration)>(
    ([for_request, for_check], 3h + 5s),
    ([for_check, for_request], 3h + 5s),
    ([for_request, :sleep_pressed], 3h + 5s),
    ([for_check, for_check], 2h + 1m + 5s),
    ([for_request, :crash, :restart], 2h + 10m),
    ([for_request, :user_arrived, :user_left(none)], 2h + 10m),
  )

  var ann = Node.new(0, 2, [], Policy { reply_wait: 1h, probe_every: 9h }, seed: 1)
  var bob = busy_machine(1)
  hand_over(edit ann, edit bob, 1h)
  for input in inputs { _ = ann.step(2h, input) }
  _ = ann.run_due_tasks(2h + 5s)
  expect ann.drowsy_at == bedtime
}
