// The rules that each machine follows. A node uses no clock and no network: `step` takes the time
// and one input, and returns what to send.
part node/power, node/waiting, node/backers, node/handover, node/watching, node/meeting
part node/news, node/probing, node/verdicts, node/reserve, node/pairs

import random
import ./directory { Directory, Entry, Presumed, describes, entry_for, tells }
import ./headcount { Headcount, Standing }
import ./messages {
  Action, Duty, MachineId, Message, Note, Offer, PastVerdict, Place, Request, Stamp, WakeReason,
}
import ./policy { Policy }
import ./series { Series }
import ./watchlist { Watchlist, outranks }

pub type Power = awake | asleep | resuming(until: Duration) | crashed

pub type Input =
  | tick  // the time that `alarm` gave has come
  | packet(sender: MachineId, Message)
  | request(Request)
  | user_arrived
  | user_left(expected_back: Duration?)
  | sleep_pressed
  | crash
  | restart

// An offer that's waiting for its answer.
pub data Handover { successor: MachineId, offer: Offer, note: Frozen<Note> }

pub type Node {
  pub readonly id: MachineId,
  pub readonly policy: Policy,
  services: List<Text>,
  pub readonly power: Power = :awake,
  is_woken_for_request: Bool = false,  // by any wake packet in its latest resume
  pub readonly stamp: Stamp = 0,
  pub readonly is_in_use: Bool = false,
  expected_use: Duration? = none,
  pub readonly directory: Directory,
  pub readonly watchlist: Watchlist,
  pub readonly handover: Handover? = none,
  pub readonly place: Place = 0,
  pub readonly backers: Set<MachineId> = Set(),  // those that have agreed to stay up for it
  saw_spare: Bool = false,  // at its last try, if it has been drowsy ever since
  probes: Map<MachineId, Series> = Map(),  // those that have had no answer yet
  headcount: Headcount?,  // only kept if the policy `can_refill_reserve`
  rng: random.Rng,
  drowsy_at: Duration,
  next_seek: Duration = 0s,
  next_hello: Duration = 0s,
  next_probe_round: Duration,
}
  // A machine never sleeps while someone is using it.
  claim if @is_in_use { @power is not :asleep and @handover is none }

  // Only an awake machine has sleepers.
  claim if @power is not :awake { @watchlist.watches.is_empty() and @handover is none }

  // It probes for one of its own sleepers only if it has later news than the note.
  claim every machine, _ in @probes { @may_probe(machine) }

  // No sleeper's check is put off, however often it's handed over.
  claim @watchlist.has_timely_checks(@policy)

  // It never puts off the check of a sleeper that it knows was marked gone after it left its note.
  claim every machine, marked_at in @directory.marked_gone_at {
    @watchlist.has_heeded(PastVerdict { machine, marked_at })
  }

  // It makes an offer, and sleeps, only when a whole reserve has agreed to stay up.
  claim if @handover is not none or @power is :asleep | :resuming(_) {
    @backers.size >= @policy.keep_awake
  }

  // The offer goes to the first listed of those.
  claim if @handover is some(open) {
    @backers.has(open.successor) and every backer in @backers { open.successor <= backer }
  }

  // An open offer holds the machine itself and every sleeper that it has now. So whatever adds a
  // sleeper has to withdraw the offer first.
  claim if @handover is some(open) {
    open.offer.stamp == @stamp
      and open.offer.duties.has(Duty { machine: @id, stamp: @stamp, note: open.note })
      and every _, watch in @watchlist.watches { open.offer.duties.has(watch.duty) }
  }

pub fn Node.new(
  id: MachineId,
  machine_count: Size,
  services: [Text],
  policy: Policy,
  seed: Int,
) -> Node {
  claim result.id == id and result.services == services and result.policy == policy

  Node {
    id,
    policy,
    services,
    directory: Directory.new(machine_count),
    watchlist: Watchlist.new(),
    headcount: if policy.can_refill_reserve(machine_count) {
      Headcount.new(id, machine_count, policy.keep_awake)
    } else {
      none
    },
    rng: random.stream(seed, id),
    drowsy_at: policy.idle_after,
    next_probe_round: policy.probe_every,
  }
}

// One step of a machine. Each part ends with the rules that every step follows on its subject.
spec data Transition {
  before: Node,
  now: Duration,
  input: Input,
  after: Node,
  actions: List<Action>,
}

spec fn Transition.new(
  before: Node,
  now: Duration,
  input: Input,
  after: Node,
  actions: [Action],
) -> Transition {
  Transition { before, now, input, after, actions }
}

pub fn Node.step(edit self, now: Duration, input: Input) -> List<Action> {
  claim @id == old @id and @policy == old @policy and @services == old @services
  claim @expected_use == if input is :user_left(back) { back } else { old @expected_use }
  claim @is_in_use == (input is :user_arrived or (old @is_in_use and input is not :user_left(_)))

  claim Transition(old self, now, input, self, result).follows_power_rules()
  claim Transition(old self, now, input, self, result).follows_waiting_rules()
  claim Transition(old self, now, input, self, result).follows_backer_rules()
  claim Transition(old self, now, input, self, result).follows_handover_rules()
  claim @stamp >= old @stamp

  // It keeps each sleeper's note just as it was offered, or as its directory had it at the
  // adoption.
  claim every machine, watch in @watchlist.watches {
    (old @watchlist).has_note_of(watch.duty)
      or (input is :packet(_, :offer(offer))
        and describes(offer.duties, machine, entry_for(watch.duty)))
      or (input is :tick and (old @directory).adoption_entry(machine) == entry_for(watch.duty))
  }

  // While it stays awake, it lets go of a sleeper, or of its rank for one, only on that machine's
  // own later word, or if it's gone, or has a watcher that outranks this one.
  claim if @power is :awake {
    every _, watch in (old @watchlist).watches {
      @watchlist.covers(watch.duty)
        or is_later_word(input, watch.duty)
        or result.has(watch.verdict())
        or (input is :packet(rival, :watching(duties)) and @loses(watch.duty, rival, duties))
    }
  }

  // When it hears another watcher, it keeps just the sleepers for which it outranks that one.
  claim if input is :packet(rival, :watching(duties)) {
    @keeps_only_what_it_wins(rival, duties) and every machine, watch in (old @watchlist).watches {
      @watchlist.watches.get(machine) == watch or @loses(watch.duty, rival, duties)
    }
  }

  // That gives it no new duty, and its only answers name the shared sleepers that it has kept, and
  // those that were marked gone.
  claim if input is :packet(_, :watching(_)) {
    (result is [] | [:send(_, :watching(_) | :past_verdicts(_))]
        or result is [:send(_, :watching(_)), :send(_, :past_verdicts(_))])
      and every _, watch in @watchlist.watches { (old @watchlist).holds(watch.duty) }
  }

  claim if input is :packet(rival, :watching(duties)) {
    every theirs in duties {
      if @watchlist.watches.get(theirs.machine) is some(watch) {
        result is [:send(to, :watching(kept)), ..]
          and to == :machine(rival)
          and kept.has(watch.duty)
      }
    }
  }

  // Whatever it says of itself and its sleepers is so, as things stand at the end of the step.
  claim every action in result {
    if action is :send(_, message) { @may_say(message, old self) }
  }

  // It only puts off its next announcement by making one, which names every sleeper.
  claim if @next_hello != old @next_hello {
    @next_hello == now + @policy.hello_every and @announces_every_sleeper(result)
  }

  // A tick makes that announcement when its turn has come.
  claim if input is :tick and old @power is :awake and (old self).alarm() == old @next_hello {
    now < old @next_hello or @announces_every_sleeper(result)
  }

  // An awake machine answers each wake packet, and each probe for itself, under a new stamp.
  claim if old @power is :awake and input is :packet(asker, message) {
    if message is :wake(_) or message == :probe(@id) {
      @stamp > old @stamp
        and (result == [:send(:machine(asker), :awake(@stamp))]
          or result == [:send(:everyone, :awake(@stamp))])
    }
  }

  // It answers each probe for a sleeper.
  claim if input is :packet(prober, :probe(machine)) and machine != @id {
    if @watchlist.watches.get(machine) is some(watch) {
      result == [:send(:machine(prober), :watching([watch.duty]))]
    }
  }

  // If it last heard that a machine was awake, an earlier note changes neither that nor its probes,
  // whether another watcher names it or hands it over.
  claim if input is :packet(_, :watching(duties) | :offer(Offer { duties, .. })) {
    @is_not_put_off(old self, duties)
  }

  // A request for a sleeper is refused if its note lacks the service. Any other starts the wake
  // attempts at once, unless they have begun.
  claim if input is :request(request) and request.machine != @id {
    if (old @watchlist).watches.get(request.machine) is some(before) {
      @watchlist.watches.get(request.machine) is some(watch)
        and if before.duty.note is some(note) and not note.services.has(request.service) {
          result == [:answer(:no_such_service)] and watch == before
        } else {
          result == [:answer(:waking)] and (watch.series.sent > 0 or watch.series.due <= now)
        }
    }
  }

  // A sleeper's answer ends the watch, and with it the wake attempts.
  claim if input is :packet(sender, :awake(stamp)) and sender != @id {
    if @watchlist.watches.get(sender) is some(watch) { watch.duty.stamp >= stamp }
  }

  // It makes nothing up. What it presumes of another machine is what it was told, unless it has
  // just adopted that machine or given up on it.
  claim @directory.entries.size == old @directory.entries.size
  claim every machine, entry in @directory.entries {
    entry == (old @directory).entries[machine]
      or (input is :packet(sender, message) and tells(sender, message, machine, entry))
      or (machine == @id
        and @has_new_awake_stamp(old self)
        and entry == Entry { stamp: @stamp, state: :awake })
      or (input is :tick and (old @directory).adoption_entry(machine) == entry)
      or (old self).has_verdict_for(machine, entry, input, result)
  }

  // It never goes back to older news, and it believes what a machine says of itself, if that's new.
  claim every machine, entry in (old @directory).entries {
    @directory.entries[machine].stamp >= entry.stamp
  }

  claim if old @power is :awake and input is :packet(sender, message) and sender != @id {
    if message is :awake(stamp) | :goodnight(stamp, _)
        and stamp > (old @directory).entries[sender].stamp {
      tells(sender, message, sender, @directory.entries[sender])
    }
  }

  // It marks a machine gone only if it has just said so, or has just been told so.
  claim every machine in 0..@directory.entries.size {
    entry = @directory.entries[machine]
    if entry.state is :gone and (old @directory).entries.get(machine) != entry {
      (old self).has_verdict_for(machine, entry, input, result)
    }
  }

  // It takes a watcher's word, unless it watches that machine too, or has news of it from after the
  // wake attempts began. Then it presumes what it did before.
  claim if old @power is :awake and input is :packet(_, :gone(machine, stamp, began)) {
    if (old self).believes_verdict(machine, stamp, began) {
      @directory.entries[machine].state is :gone
    } else {
      @directory.entries.get(machine) == (old @directory).entries.get(machine)
    }
  }

  // A machine's own word is dated by its arrival, unless a later one came first. No other counts.
  claim every machine, heard_at in @directory.heard_at {
    is_heard = old @power is :awake
      and input is :packet(sender, :awake(stamp) | :goodnight(stamp, _))
      and sender == machine
      and stamp >= (old @directory).entries[machine].stamp
    heard_at == if is_heard { now } else { (old @directory).heard_at[machine] }
  }

  // It says so only when every wake attempt has been counted, and the last has had its time.
  claim every action in result {
    if action is :send(_, :gone(machine, stamp, began)) {
      (old @watchlist).watches.get(machine) is some(watch)
        and watch.duty.stamp == stamp
        and watch.series.sent >= @policy.wake_attempts
        and now >= watch.series.due
        and began == watch.series.start
        and (@directory.entries[machine].state is :gone
          or @directory.has_later_news(machine, stamp, began))
    }
  }

  // An attempt is counted only if it was sent, for this sleep, after the one before had its time.
  claim every machine, watch in @watchlist.watches {
    watch.series.sent == 0
      or ((old @watchlist).watches.get(machine) is some(before)
        and before.duty.stamp == watch.duty.stamp
        and (watch.series == before.series
          or (watch.series.sent == before.series.sent + 1
            and now >= before.series.due
            and watch.series.start
              == (if watch.series.sent == 1 { now } else { before.series.start })
            and (watch.series.due == now + @policy.reply_wait
              or watch.series.sent == @policy.wake_attempts)
            and result.has(:send(:machine(machine), :wake(watch.reason))))))
  }

  // The last attempt can succeed too: a sleeper that it wakes has time to resume, and to answer.
  claim every machine, watch in @watchlist.watches {
    if watch.series.sent >= @policy.wake_attempts
        and (old @watchlist).watches.get(machine)?.series != watch.series {
      watch.series.due == now + (@policy.resume_time + @policy.reply_wait)
    }
  }

  // It passes on each verdict that it remembers, to its successor and to a watcher that missed it.
  claim if @handover is some(open) and @handover != old @handover {
    every machine, marked_at in @directory.marked_gone_at {
      open.offer.past_verdicts.has(PastVerdict { machine, marked_at })
    }
  }

  claim if old @power is :awake and input is :packet(rival, :watching(duties)) {
    @tells_of_verdicts(rival, duties, result)
  }

  // A watcher that's told of a verdict checks at once.
  claim if input is :packet(_, :past_verdicts(verdicts)) {
    every verdict in verdicts { @watchlist.has_heeded(verdict) }
  }

  // The prover won't open this much code unless it's asked to.
  proof {
    unfold Node.tick
    unfold Node.consider_offer
    unfold Node.try_probing
  }

  match input {
    :tick => @tick(now)
    :packet(sender, message) => {
      if @power is :awake { return @receive(now, sender, message) }
      if message is :wake(reason) { @start_resume(now, reason) }
      []
    }
    :request(request) => if @power is :awake { @answer(now, request) } else { [] }
    :user_arrived => {
      if @power is not :crashed { @power = :awake }
      @handover = none
      @is_in_use = true
      if @power is :awake { @hello(now) } else { [] }
    }
    :user_left(expected_back) => {
      if @is_in_use { @stay_up_until(now + @policy.idle_after) }
      @is_in_use = false
      @expected_use = expected_back
      []
    }
    :sleep_pressed => {
      if @power is :awake and not @is_in_use { @stop_waiting(now) }
      []
    }
    :crash => {
      @shut_down(:crashed)
      []
    }
    :restart => {
      if @power is not :crashed { return [] }
      @power = :awake
      @stay_up_until(now + @policy.idle_after)
      @hello(now)
    }
  }
}

fn Node.receive(edit self, now: Duration, sender: MachineId, message: Message) -> List<Action> {
  proved require @power is :awake

  match message {
    :awake(stamp) => @hear_from(now, sender, stamp, :awake)
    :goodnight(stamp, note) => @hear_from(now, sender, stamp, :asleep(note))
    :watching(duties) => return @hear_watcher(sender, duties)
    :seeking(place) => if @would_relieve(sender, now) { return @agree_to_stay_up(sender, place) }
    :willing(place) => if place == @place { return @hear_backer(now, sender) }
    :offer(offer) => return @consider_offer(now, sender, offer)
    :accepted(stamp) => return @sleep_if_relieved(sender, stamp)
    :wake(_) => {
      @stay_up_until(now + @policy.linger)
      return @reply_awake(sender)
    }
    :gone(machine, stamp, began) => @hear_gone(now, machine, stamp, began)
    :past_verdicts(verdicts) => @heed_verdicts(verdicts)
    :probe(machine) => return @answer_probe(sender, machine)
    :roll_call => return @answer_roll_call(sender)
    :last_heard(machine, stamp) => if @counts(machine) { @directory.record(machine, stamp, :awake) }
  }

  []
}

type Task =
  | finish_resume
  | hello
  | seek
  | wake(MachineId)
  | probe_round
  | probe(MachineId)
  | reserve

data Alarm { at: Duration, task: Task }

fn sooner(first: Alarm, second: Alarm) -> Alarm {
  if second.at < first.at { second } else { first }
}

fn Node.next_task(self) -> Alarm? {
  claim if @power is :awake {
    result is some(first)
      and (first.at < @next_hello or first == Alarm { at: @next_hello, task: :hello })
  }

  if @power is :resuming(until) { return Alarm { at: until, task: :finish_resume } }
  if @power is not :awake { return none }

  var next = Alarm { at: @next_hello, task: :hello }
  next = sooner(next, Alarm { at: @next_probe_round, task: :probe_round })
  can_ever_sleep = not @policy.reserves_whole_office(@directory.entries.size)
  if can_ever_sleep and not @is_in_use and not @has_series_to_finish() {
    next = sooner(next, Alarm { at: max(@drowsy_at, @next_seek), task: :seek })
  }

  if @headcount?.due() is some(at) { next = sooner(next, Alarm { at, task: :reserve }) }

  for machine, watch in @watchlist.watches {
    next = sooner(next, Alarm { at: watch.series.due, task: :wake(machine) })
  }

  for machine, series in @probes {
    next = sooner(next, Alarm { at: series.due, task: :probe(machine) })
  }

  next
}

// Returns when the node next needs a tick, which may be at once. Each tick does one task.
pub fn Node.alarm(self) -> Duration? {
  // It never misses an announcement, a wake attempt or the end of a resume.
  claim if @power is :resuming(until) { result == until }
  claim if @power is :awake {
    result is some(at)
      and at <= @next_hello
      and every _, watch in @watchlist.watches { at <= watch.series.due }
  }

  // Nor a round of probes, or work for the reserve.
  claim if @power is :awake and result is some(at) {
    at <= @next_probe_round and if @headcount?.due() is some(due) { at <= due }
  }

  @next_task()?.at
}

fn Node.tick(edit self, now: Duration) -> List<Action> {
  next = @next_task() else return []
  if now < next.at { return [] }

  match next.task {
    :finish_resume => @finish_resume(now)
    :hello => @hello(now)
    :seek => @seek_successor(now)
    :wake(machine) => @try_waking(now, machine)
    :probe_round => {
      @start_probe_round(now)
      @probe_reserve(now)
      @review_empty_places(now)
      []
    }
    :probe(machine) => @try_probing(now, machine)
    :reserve => @tend_reserve(now)
  }
}
