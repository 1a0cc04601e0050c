// The rules that each machine follows. A node uses no clock and no network: `step` takes the time
// and one input, and returns what to send.
//
// This file holds a machine's state, and passes each input to the part for its subject. A part has
// its code first, and then what's proved of every step on that subject.
part node/power, node/waiting, node/backers, node/handover, node/watching, node/meeting
part node/news, node/probing, node/verdicts, node/reserve, node/pairs

import random
import ./directory { Directory, Entry, Presumed, describes, entry_for, tells }
import ./headcount { Headcount, Standing }
import ./messages {
  Action, Duty, MachineId, Message, Note, Offer, PastVerdict, Place, Request, Stamp, WakeReason,
}
import ./policy { Policy }
import ./series { Series }
import ./watchlist { Watchlist, outranks }

pub type Power = awake | asleep | resuming(until: Duration) | crashed

pub type Input =
  | tick  // the time that `alarm` gave has come
  | packet(sender: MachineId, Message)
  | request(Request)
  | user_arrived
  | user_left(expected_back: Duration?)
  | sleep_pressed
  | crash
  | restart

// An offer that's waiting for its answer.
pub data Handover { successor: MachineId, offer: Offer, note: Frozen<Note> }

pub type Node {
  pub readonly id: MachineId,
  pub readonly policy: Policy,
  services: List<Text>,
  pub readonly power: Power = :awake,
  is_woken_for_request: Bool = false,  // by any wake packet in its latest resume
  pub readonly stamp: Stamp = 0,
  pub readonly is_in_use: Bool = false,
  expected_use: Duration? = none,
  pub readonly directory: Directory,
  pub readonly watchlist: Watchlist,
  pub readonly handover: Handover? = none,
  pub readonly place: Place = 0,
  pub readonly backers: Set<MachineId> = Set(),  // those that have agreed to stay up for it
  saw_spare: Bool = false,  // at its last try, if it has been drowsy ever since
  probes: Map<MachineId, Series> = Map(),  // those that have had no answer yet
  headcount: Headcount?,  // only kept if the policy `can_refill_reserve`
  rng: random.Rng,
  drowsy_at: Duration,
  next_seek: Duration = 0s,
  next_hello: Duration = 0s,
  next_probe_round: Duration,
}
  // A machine never sleeps while someone is using it.
  claim if @is_in_use { @power is not :asleep and @handover is none }

  // Only an awake machine has sleepers.
  claim if @power is not :awake { @watchlist.watches.is_empty() and @handover is none }

  // It probes for one of its own sleepers only if it has later news than the note.
  claim every machine, _ in @probes { @may_probe(machine) }

  // No sleeper's check is put off, however often it's handed over.
  claim @watchlist.has_timely_checks(@policy)

  // It never puts off the check of a sleeper that it knows was marked gone after it left its note.
  claim every machine, marked_at in @directory.marked_gone_at {
    @watchlist.has_heeded(PastVerdict { machine, marked_at })
  }

  // It makes an offer, and sleeps, only when a whole reserve has agreed to stay up.
  claim if @handover is not none or @power is :asleep | :resuming(_) {
    @backers.size >= @policy.keep_awake
  }

  // The offer goes to the first listed of those.
  claim if @handover is some(open) {
    @backers.has(open.successor) and every backer in @backers { open.successor <= backer }
  }

  // An open offer holds the machine itself and every sleeper that it has now. So whatever adds a
  // sleeper has to withdraw the offer first.
  claim if @handover is some(open) {
    open.offer.stamp == @stamp
      and open.offer.duties.has(Duty { machine: @id, stamp: @stamp, note: open.note })
      and every _, watch in @watchlist.watches { open.offer.duties.has(watch.duty) }
  }

pub fn Node.new(
  id: MachineId,
  machine_count: Size,
  services: [Text],
  policy: Policy,
  seed: Int,
) -> Node {
  claim result.id == id and result.services == services and result.policy == policy

  Node {
    id,
    policy,
    services,
    directory: Directory.new(machine_count),
    watchlist: Watchlist.new(),
    headcount: if policy.can_refill_reserve(machine_count) {
      Headcount.new(id, machine_count, policy.keep_awake)
    } else {
      none
    },
    rng: random.stream(seed, id),
    drowsy_at: policy.idle_after,
    next_probe_round: policy.probe_every,
  }
}

// One step of a machine, as the claims see it.
spec data Transition {
  before: Node,
  now: Duration,
  input: Input,
  after: Node,
  actions: List<Action>,
}

spec fn transition(
  before: Node,
  now: Duration,
  input: Input,
  after: Node,
  actions: [Action],
) -> Transition {
  Transition { before, now, input, after, actions }
}

// `step`'s largest branches claim this too, since it's much quicker to prove a piece at a time.
spec fn Transition.follows_the_rules(self) -> Bool {
  @follows_power_rules()
    and @follows_waiting_rules()
    and @follows_backer_rules()
    and @follows_handover_rules()
    and @follows_watching_rules()
    and @follows_meeting_rules()
    and @follows_news_rules()
    and @follows_probing_rules()
    and @follows_verdict_rules()
}

pub fn Node.step(edit self, now: Duration, input: Input) -> List<Action> {
  claim @id == old @id and @policy == old @policy and @services == old @services
  claim @expected_use == if input is :user_left(back) { back } else { old @expected_use }
  claim @is_in_use == (input is :user_arrived or (old @is_in_use and input is not :user_left(_)))
  claim transition(old self, now, input, self, result).follows_the_rules()

  match input {
    :tick => @tick(now)
    :packet(sender, message) => {
      if @power is :awake { return @receive(now, sender, message) }
      if message is :wake(reason) { @start_resume(now, reason) }
      []
    }
    :request(request) => if @power is :awake { @answer(now, request) } else { [] }
    :user_arrived => {
      if @power is not :crashed { @power = :awake }
      @handover = none
      @is_in_use = true
      if @power is :awake { @hello(now) } else { [] }
    }
    :user_left(expected_back) => {
      if @is_in_use { @stay_up_until(now + @policy.idle_after) }
      @is_in_use = false
      @expected_use = expected_back
      []
    }
    :sleep_pressed => {
      if @power is :awake and not @is_in_use { @stop_waiting(now) }
      []
    }
    :crash => {
      @shut_down(:crashed)
      []
    }
    :restart => {
      if @power is not :crashed { return [] }
      @power = :awake
      @stay_up_until(now + @policy.idle_after)
      @hello(now)
    }
  }
}

fn Node.receive(edit self, now: Duration, sender: MachineId, message: Message) -> List<Action> {
  proved require @power is :awake
  claim transition(old self, now, :packet(sender, message), self, result).follows_the_rules()

  match message {
    :awake(stamp) => @hear_from(now, sender, stamp, :awake)
    :goodnight(stamp, note) => @hear_from(now, sender, stamp, :asleep(note))
    :watching(duties) => return @hear_watcher(sender, duties)
    :seeking(place) => if @would_relieve(sender, now) { return @agree_to_stay_up(sender, place) }
    :willing(place) => if place == @place { return @hear_backer(now, sender) }
    :offer(offer) => return @consider_offer(now, sender, offer)
    :accepted(stamp) => return @sleep_if_relieved(sender, stamp)
    :wake(_) => {
      @stay_up_until(now + @policy.linger)
      return @reply_awake(sender)
    }
    :gone(machine, stamp, began) => @hear_gone(now, machine, stamp, began)
    :past_verdicts(verdicts) => @heed_verdicts(verdicts)
    :probe(machine) => return @answer_probe(sender, machine)
    :roll_call => return @answer_roll_call(sender)
    :last_heard(machine, stamp) => if @counts(machine) { @directory.record(machine, stamp, :awake) }
  }

  []
}

type Task =
  | finish_resume
  | hello
  | seek
  | wake(MachineId)
  | probe_round
  | probe(MachineId)
  | reserve

data Alarm { at: Duration, task: Task }

fn sooner(first: Alarm, second: Alarm) -> Alarm {
  if second.at < first.at { second } else { first }
}

fn Node.next_task(self) -> Alarm? {
  claim if @power is :awake {
    result is some(first)
      and (first.at < @next_hello or first == Alarm { at: @next_hello, task: :hello })
  }

  if @power is :resuming(until) { return Alarm { at: until, task: :finish_resume } }
  if @power is not :awake { return none }

  var next = Alarm { at: @next_hello, task: :hello }
  next = sooner(next, Alarm { at: @next_probe_round, task: :probe_round })
  if not @is_in_use
      and not @has_series_to_finish()
      and not @policy.reserves_whole_office(@directory.entries.size) {
    next = sooner(next, Alarm { at: max(@drowsy_at, @next_seek), task: :seek })
  }

  if @headcount?.due() is some(at) { next = sooner(next, Alarm { at, task: :reserve }) }

  for machine, watch in @watchlist.watches {
    next = sooner(next, Alarm { at: watch.series.due, task: :wake(machine) })
  }

  for machine, series in @probes {
    next = sooner(next, Alarm { at: series.due, task: :probe(machine) })
  }

  next
}

// Returns when the node next needs a tick, which may be at once. Each tick does one task.
pub fn Node.alarm(self) -> Duration? {
  // It never misses an announcement, a wake attempt or the end of a resume.
  claim if @power is :resuming(until) { result == until }
  claim if @power is :awake {
    result is some(at)
      and at <= @next_hello
      and every _, watch in @watchlist.watches { at <= watch.series.due }
  }

  // Nor a round of probes, or work for the reserve.
  claim if @power is :awake and result is some(at) {
    at <= @next_probe_round and if @headcount?.due() is some(due) { at <= due }
  }

  @next_task()?.at
}

fn Node.tick(edit self, now: Duration) -> List<Action> {
  claim transition(old self, now, :tick, self, result).follows_the_rules()

  // The prover won't open this much code unless it's asked to.
  proof unfold Node.try_probing

  next = @next_task() else return []
  if now < next.at { return [] }

  match next.task {
    :finish_resume => @finish_resume(now)
    :hello => @hello(now)
    :seek => @seek_successor(now)
    :wake(machine) => @try_waking(now, machine)
    :probe_round => {
      @start_probe_round(now)
      @probe_reserve(now)
      @review_empty_places(now)
      []
    }
    :probe(machine) => @try_probing(now, machine)
    :reserve => @tend_reserve(now)
  }
}
