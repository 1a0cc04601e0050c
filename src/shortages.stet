// The stretches in which fewer machines than the reserve were really awake. A moment is judged only
// when it's over, so the order of the events in it doesn't matter.
import ./messages { MachineId }
import ./node { Power }

pub type Relief = woke(MachineId) | restarted(MachineId) | run_ended

// `crashed` is the last awake machine to have crashed by the start.
pub data Stretch { start: Duration, end: Duration, crashed: MachineId, relief: Relief }

pub type Shortages {
  reserve: Int,
  powers: List<Power>,
  awake_count: Int,
  moment: Duration = 0s,                   // all the time before this has been judged
  changed: Map<MachineId, Power> = Map(),  // how those that changed in this moment were before it
  last_crash: MachineId? = none,
  pub readonly stretches: List<Stretch> = [],
}
  claim @awake_count == @powers.count(power => power is :awake)

  // Each stretch has some length, they're in order, and no two touch.
  claim every stretch in @stretches { stretch.start < stretch.end <= @moment }
  claim every at in 1..@stretches.size { @stretches[at - 1].end < @stretches[at].start }

spec fn Shortages.lists(self, time: Duration) -> Bool {
  any stretch in @stretches { stretch.start <= time < stretch.end }
}

// Says whether the time from `before` until `now` was added if too few were awake, and no other.
pub spec fn Shortages.has_judged(self, before: Shortages, now: Duration) -> Bool {
  was_short = before.powers.count(power => power is :awake) < before.reserve
  @reserve == before.reserve and @moment == max(before.moment, now) and every time: Duration {
    @lists(time) == (before.lists(time) or (was_short and before.moment <= time < now))
  }
}

pub fn Shortages.new(machine_count: Size, keep_awake: Int) -> Shortages {
  Shortages {
    reserve: min(keep_awake, machine_count),
    powers: List.filled(machine_count, Power.awake),
    awake_count: machine_count,
  }
}

pub fn Shortages.record(edit self, now: Duration, machine: MachineId, power: Power) {
  claim @has_judged(old self, now) and @powers == (old @powers).with_item_at(machine, power)

  @judge_until(now)
  before = replace(edit @powers[machine], power)
  @awake_count += Int(power is :awake) - Int(before is :awake)
  if not @changed.has(machine) { @changed[machine] = before }

  // One that was awake for no time at all is named only if there's no other.
  if before is :awake and power is :crashed { @last_crash = @last_crash else machine }
}

pub fn Shortages.judge_until(edit self, now: Duration) {
  claim @has_judged(old self, now)

  if now <= @moment { return }

  @last_crash = @first_to_crash() else @last_crash
  is_short = @awake_count < @reserve
  last = @stretches.size - 1
  if last >= 0 and @stretches[last].end == @moment {
    if is_short {
      @stretches[last].end = now
    } else {
      @stretches[last].relief = @first_to_come_up()
    }
  } else if is_short {
    crashed = @last_crash else panic("the reserve is short, and nothing has crashed")
    @stretches.push(Stretch { start: @moment, end: now, crashed, relief: :run_ended })
  }

  @changed.clear()
  @moment = now
}

fn Shortages.first_to_crash(self) -> MachineId? {
  @changed.keys().filter(id => @changed[id] is :awake and @powers[id] is :crashed).min()
}

fn Shortages.first_to_come_up(self) -> Relief {
  first = @changed.keys().filter(id => @changed[id] is not :awake and @powers[id] is :awake).min()
    else panic("the reserve is whole again, and nothing has come up")
  if @changed[first] is :crashed { :restarted(first) } else { :woke(first) }
}
