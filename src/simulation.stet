// Plays a scenario: it drives each node with the schedules, its own alarms and the others' packets.
import ./agenda { Agenda }
import ./client { Client }
import ./history { History }
import ./messages { Answer, Destination, MachineId, Message }
import ./network { Network }
import ./node { Input, Node }
import ./office { Office }
import ./scenario { Scenario }
import ./schedule { Span }

// There is a client for each of the scenario's demands, in the same order.
pub data Outcome { nodes: List<Node>, clients: List<Client>, history: History }

type Event =
  | usage(MachineId)   // a span in its schedule starts or ends
  | outage(MachineId)  // the same
  | press_due(MachineId)
  | press(MachineId)
  | alarm(MachineId)
  | packet(sender: MachineId, Destination, Message)
  | client_turn(client: Size)
  | request(client: Size)
  | answer(client: Size, sender: MachineId, Answer)

type Simulation {
  plan: Scenario,
  now: Duration = 0s,
  agenda: Agenda<Event>,
  network: Network,
  office: Office,
  alarms: List<Duration?>,  // each node's earliest alarm on the agenda
  clients: List<Client>,
  asking: Set<Size> = Set(),  // the clients that sent a request at their last turn
  history: History,
}
  // The network only carries what was sent.
  claim every event in @agenda.events() { was_sent(event, @office) }

spec fn was_sent(event: Event, office: Office) -> Bool {
  if event is :packet(sender, to, message) { office.has_sent(sender, :send(to, message)) }
}

fn Simulation.new(plan: Scenario) -> Simulation {
  count = plan.machines.size
  var agenda = Agenda<Event>.new()
  for id in 0..count {
    agenda.add(0s, :outage(id))
    agenda.add(0s, :usage(id))
    if plan.machines[id].presses.next(previous: none) is some(at) { agenda.add(at, :press_due(id)) }
  }

  for index, demand in plan.demands {
    invariant every event in agenda.events() { event is not :packet(_, _, _) }

    agenda.add(demand.at, :client_turn(index))
  }

  Simulation {
    plan,
    agenda,
    network: Network.new(plan.loss, plan.max_delay, plan.seed),
    office: Office.new(plan.machines.map(machine => machine.services), plan.policy, plan.seed),
    alarms: List.filled(count, none),
    clients: plan.demands.map(demand => Client.new(demand.at)),
    history: History.new(count, plan.policy.keep_awake),
  }
}

// It can't read a clock or a real random number, so a scenario and its seed decide the outcome.
pub fn run(plan: Scenario) -> Outcome uses nothing {
  var world = Simulation.new(plan)
  while world.agenda.next_before(plan.length) is some((at, event)) {
    world.now = at
    world.handle(event)
  }

  world.history.finish(plan.length)
  Outcome { nodes: world.office.nodes, clients: take world.clients, history: take world.history }
}

fn Simulation.handle(edit self, event: Event) {
  proved require was_sent(event, @office)

  match event {
    :usage(id) => {
      span = @plan.machines[id].usage.next(@now)
      @step(id, if @follow(span, event) { :user_arrived } else { :user_left(span?.start) })
    }
    :outage(id) => {
      span = @plan.machines[id].outages.next(@now)
      @step(id, if @follow(span, event) { :crash } else { :restart })
    }
    :press_due(id) => {
      // This puts the press behind any use or outage that ends now, which is already on the agenda.
      @agenda.add(@now, :press(id))
      if @plan.machines[id].presses.next(previous: @now) is some(at) { @agenda.add(at, event) }
    }
    :press(id) => @step(id, :sleep_pressed)
    :alarm(id) => if @alarms[id] == @now {
      @alarms[id] = none
      @step(id, :tick)
    }
    :packet(sender, to, message) => {
      input: Input = :packet(sender, message)
      for receiver in @receivers(to) {
        invariant was_sent(event, @office)

        if receiver != sender and @network.delivers() { @step(receiver, input) }
      }
    }
    :client_turn(index) => if @clients[index].should_send(@now, @plan.policy) {
      @asking.add(index)
      @send(:request(index))
      @agenda.add(@now + @plan.policy.reply_wait, event)
    } else {
      @asking.swap_remove(index)
    }
    :request(index) => {
      request = @plan.demands[index].request
      for receiver in @receivers(:address(request.machine)) {
        if @network.delivers() { @step(receiver, :request(request), asker: index) }
      }
    }
    :answer(index, sender, answer) => if @network.delivers() {
      @clients[index].hear(@now, sender, answer)
    }
  }
}

// Says whether a schedule's next span has begun, and repeats the event for when that changes.
fn Simulation.follow(edit self, next: Span?, event: Event) -> Bool {
  proved require event is :usage(_) | :outage(_)

  span = next else return false
  has_begun = span.start <= @now
  change: Duration? = if has_begun { span.end } else { span.start }
  if change is some(at) { @agenda.add(at, event) }
  has_begun
}

fn Simulation.receivers(self, to: Destination) -> List<MachineId> {
  match to {
    :everyone => @office.nodes.filter_map(each => if each.power is :awake { each.id } else { none })
    :machine(id) => [id]
    :address(id) => @history.records[id].watchers + [id]
  }
}

fn Simulation.send(edit self, take arrival: Event) {
  proved require was_sent(arrival, @office)

  @agenda.add(@now + @network.delay(), arrival)
}

// `asker` is the client that the input came from, if it's a request.
fn Simulation.step(edit self, id: MachineId, input: Input, asker: Size? = none) {
  proved require if input is :packet(sender, message) { @office.may_deliver(sender, id, message) }
  claim @office.has_sent_all_of(old @office)

  was_asleep = @office.nodes[id].power is :asleep
  actions = @office.step(@now, id, input)
  @history.observe(@now, @office.nodes[id], actions)
  if was_asleep and input is :packet(_, :wake(reason)) and not @has_waiting_client(id) {
    @history.add_needless_waking(id, reason)
  }

  for action in take actions {
    if action is :send(_, :gone(machine, _, _)) {
      @history.add_verdict(@now, id, @office.nodes[machine])
    }

    match take action {
      :send(to, message) => @send(:packet(id, to, message))
      :answer(answer) => @send(:answer(asker else panic("nobody asked"), id, answer))
    }
  }

  @set_alarm(id)
}

// Says whether some client is waiting for a service that the machine has.
fn Simulation.has_waiting_client(self, id: MachineId) -> Bool {
  @asking.any(index => {
    request = @plan.demands[index].request
    request.machine == id
      and @clients[index].status is :waiting
      and @plan.machines[id].services.has(request.service)
  })
}

// An alarm that has become too early is left alone, since a node ignores a tick that isn't due.
fn Simulation.set_alarm(edit self, id: MachineId) {
  at = max(@office.nodes[id].alarm() else return, @now)
  if @alarms[id] is some(earlier) and earlier <= at { return }
  @alarms[id] = at
  @agenda.add(at, :alarm(id))
}
