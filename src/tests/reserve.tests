// Which machines stay awake as the reserve, and the stretches in which it's listed as short.
import ../messages { MachineId }
import ../scenario { Scenario }
import ../shortages { Relief, Stretch }
import ./offices { CrashCount, OfficeSize, ReserveSize, eventful_office }
import ./runs { Phase, phases_of, play, report_of, reserve_wakings }

test "an idle office soon settles at its reserve, which is the machines listed first" {
  count = each(2, 3, 12, 60)
  keep_awake = each(2, 3, 7)
  machines = List.filled_by(count, id => "machine pc{id}").join("\n")
  outcome = play([machines, "set keep_awake {keep_awake}", "run 13m", "seed {each(1..=3)}"])
  for each in outcome.nodes { expect (each.power is :awake) == (each.id < keep_awake) }
}

test "an idle office settles at its reserve despite loss, even if nearly all have to agree" {
  keep_awake = each(3, 11)
  machines = List.filled_by(12, id => "machine pc{id}").join("\n")
  outcome =
    play([machines, "set keep_awake {keep_awake}", "run 30m", "loss 20%", "seed {each(1..=5)}"])
  expect outcome.nodes.count(each => each.power is :awake) == keep_awake
}

test "a machine that's woken for a request relieves the last of the reserve" {
  text = """
    delay 1ms
    set keep_awake 2
    machine ann
    machine bob
    machine cy ssh
    request cy ssh day 1 01:00
    run 3h
    """

  expect report_of(text) == """
    3 machines at day 1 03:00:00, with 0% loss and seed 1, keeping 2 awake

    Machine  Really  Presumed  Watcher  Idle hours  Hours slept  Needless wakings
    ann      awake   awake     -               3.0          0.0                 0
    bob      asleep  asleep    ann             3.0          2.0                 0
    cy       awake   awake     -               3.0          0.8                 0

    Sleep gained: 2.8 of 9.0 idle hours (31%)
    Needless wakings: none

    Unwatched periods: none

    Short of the reserve: none

    Marked gone: none

    Requests: 1
      day 1 01:00:00  cy  ssh  served in 6.0s, after ann answered for it

    """
}

test "the reserve sleeps as others are used, and the first listed of those takes the sleepers" {
  text = """
    delay 1ms
    set keep_awake 3
    machine ann
    machine bob ssh
    machine cy ssh
    machine dee
    machine eve
    machine fay
    machine gus
    use dee day 1 01:00-09:00
    use eve day 1 02:00-09:00
    use fay day 1 02:48-09:00
    run 4h
    """

  expect report_of(text) == """
    7 machines at day 1 04:00:00, with 0% loss and seed 1, keeping 3 awake

    Machine  Really  Presumed  Watcher  Idle hours  Hours slept  Needless wakings
    ann      asleep  asleep    dee             4.0          1.2                 0
    bob      asleep  asleep    dee             4.0          2.0                 0
    cy       asleep  asleep    dee             4.0          3.0                 0
    dee      awake   awake     -               1.0          0.8                 0
    eve      awake   awake     -               2.0          1.8                 0
    fay      awake   awake     -               2.8          2.6                 0
    gus      asleep  asleep    dee             4.0          3.8                 0

    Sleep gained: 15.3 of 21.8 idle hours (70%)
    Needless wakings: none

    Unwatched periods: none

    Short of the reserve: none

    Marked gone: none

    Requests: none

    """
}

test "a machine that's used as another crashes takes its place, and relieves nobody" {
  (crash, use) = each(("00", "00"), ("05", "05"), ("05", "10"), ("05", "20"))
  past = play([
    "machine ann\nmachine bob\nmachine cy\nmachine dee\nset keep_awake 2\nrun 2h",
    "use dee daily 00:00-24:00\ndown dee day 1 01:00:{crash}",
    "use cy day 1 01:00:{use}-09:00",
  ]).history

  expect past.records[0].slept == 0s and reserve_wakings(past) == 0
}

test "an office that's smaller than its reserve never sleeps, and is short when one is down" {
  text = """
    delay 1ms
    set probe_every 20ms
    set keep_awake 3
    machine ann
    machine bob
    down bob day 1 01:00 for 30m
    down ann day 1 02:30
    run 3h
    """

  expect report_of(text) == """
    2 machines at day 1 03:00:00, with 0% loss and seed 1, keeping 3 awake

    Machine  Really  Presumed  Watcher  Idle hours  Hours slept  Needless wakings
    ann      down    gone      -               2.5          0.0                 0
    bob      awake   awake     -               2.5          0.0                 0

    Sleep gained: 0.0 of 5.0 idle hours (0%)
    Needless wakings: none

    Unwatched periods: none

    Short of the reserve: 2
      day 1 01:00:00  for 0:30:00  after bob crashed  until bob restarted
      day 1 02:30:00  for 0:30:00  after ann crashed  until the run ended

    Marked gone: 2
      day 1 01:00:59  bob  by ann  rightly
      day 1 02:30:59  ann  by bob  rightly

    Requests: none

    """
}

// A slow model of the short stretches. Each lasts while too few are awake, and names the last awake
// machine to crash by its start, and the one that came up at its end. A tie goes to the first
// listed.
fn expected_stretches(phases: [Phase], reserve: Int) -> List<Stretch> {
  var stretches = List<Stretch>(), last_crash: MachineId? = none
  ids = List.filled_by(phases[0].powers.size, id => id)
  for at in 1..phases.size {
    (before, phase) = (phases[at - 1], phases[at])
    last_crash = ids.find_where(id => before.powers[id] is :awake and phase.powers[id] is :crashed)
      else last_crash
    if phase.awake() >= reserve or before.awake() < reserve { continue }

    var last = at
    while last + 1 < phases.size and phases[last + 1].awake() < reserve { last += 1 }

    var relief: Relief = :run_ended
    if phases.get(last + 1) is some(whole) {
      short = phases[last].powers
      first = ids.find_where(id => short[id] is not :awake and whole.powers[id] is :awake)
        else panic("nobody came up")
      relief = if short[first] is :crashed { :restarted(first) } else { :woke(first) }
    }

    crashed = last_crash else panic("the office is short with no crash")
    stretches.push(Stretch { start: phase.start, end: phases[last].end, crashed, relief })
  }

  stretches
}

test "whatever is lost, the stretches listed are just those in which the office was short" (
  count: OfficeSize,
  keep_awake: ReserveSize,
  crashes: CrashCount,
  seed: Int,
  loss: u8,
) {
  plan = Scenario { ..eventful_office(count, keep_awake, crashes, seed), loss: F64(loss % 101) }
  (phases, past) = phases_of(plan)
  expect past.shortages.stretches == expected_stretches(phases, min(keep_awake, count))
}
