// A note from an earlier sleep mustn't hide a machine that has since died while it was awake.
import random
import ../messages { MachineId }
import ../scenario { Scenario }
import ../schedule { format_length }
import ../simulation { replay }
import ./offices { AnyReserve, Hours }
import ./runs { report_of }

test "a machine that dies awake is soon marked gone, though a neighbor has its earlier note" {
  text = """
    machine srv
    machine ann ssh
    machine bob
    use srv daily 00:00-24:00
    use bob day 1 00:00-00:20
    use bob day 1 01:02-12:00
    request ann ssh day 1 01:00
    down ann day 1 01:02
    seed {each(1..=8)}
    run 7h
    """

  printed = report_of(text)
  expect printed.contains("ann      down    gone      -")
  [verdict] = printed.lines().filter(line => line.ends_with("rightly")) else panic("expected one")
  expect verdict.starts_with("  day 1 01:0") and verdict.ends_with("  ann  by srv  rightly")
}

test "an earlier note doesn't delay the verdict of a neighbor that knew better before it slept" {
  text = """
    delay 1ms
    set probe_every 50ms
    machine ann ssh
    machine bob
    machine cy
    use bob day 1 00:00-00:20
    use cy day 1 00:00-01:00
    request ann ssh day 1 01:08
    down ann day 1 01:24
    use bob day 1 02:00-09:00
    use cy day 1 02:00:10-09:00
    run 2h30m
    """

  expect report_of(text) == """
    3 machines at day 1 02:30:00, with 0% loss and seed 1

    Machine  Really  Presumed  Watcher  Idle hours  Hours slept  Needless wakings
    ann      down    gone      -               1.4          1.0                 0
    bob      awake   awake     -               1.7          1.5                 0
    cy       awake   awake     -               1.0          0.8                 0

    Sleep gained: 3.3 of 4.1 idle hours (81%)
    Needless wakings: none

    Unwatched periods: 2
      day 1 01:24:00  bob  for 0:36:00  after ann crashed  until it woke
      day 1 01:24:00  cy   for 0:36:10  after ann crashed  until it woke

    Marked gone: 1
      day 1 02:01:09  ann  by cy  rightly

    Requests: 1
      day 1 01:08:00  ann  ssh  served in 6.0s, after cy answered for it

    """
}

test "an earlier note doesn't delay the verdict of a neighbor that's handed it" {
  text = """
    delay 1ms
    set probe_every 50ms
    machine ann ssh
    machine bob
    machine cy
    use bob day 1 00:00-00:20
    use cy day 1 00:00-01:00
    request ann ssh day 1 01:08
    down ann day 1 01:24
    use bob day 1 02:00-02:00:25
    sleep bob day 1 02:00:25
    use cy day 1 02:00:10-09:00
    run 2h30m
    """

  expect report_of(text).contains("Marked gone: 1\n  day 1 02:01:09  ann  by cy  rightly\n")
}

// Returns the longest that any machine stayed awake without presuming gone a neighbor that was
// down, and that had left no note since it was last heard to be awake.
fn longest_oversight(plan: Scenario) -> Duration {
  var since = Map<(MachineId, MachineId), Duration>(), longest = 0s, next_look = 0s
  _ = replay(plan, seen => {
    now = seen.start
    if now < next_look { return }

    next_look = now + 5s
    for observer in seen.nodes {
      for lost, entry in observer.directory.entries {
        if observer.power is :awake
            and seen.nodes[lost].power is :crashed
            and entry.state is :awake | :asleep(none) {
          longest = max(longest, now - since.get_or_insert((observer.id, lost), now))
        } else {
          since.swap_remove((observer.id, lost))
        }
      }
    }
  })

  longest
}

// Two hours of short uses, so that machines hold each other's old notes and keep handing them on.
// A crash comes during a use, and probes are so frequent that a miss is out of the question.
fn office_with_old_notes(count: Int, keep_awake: Int, seed: Int) -> Scenario {
  var rng = random.new(seed), lines = List.filled_by(count, id => "machine pc{id}")
  lines += ["run 2h", "seed {seed}", "set keep_awake {keep_awake}"]
  lines += ["set idle_after 10s", "set probe_every 2s"]
  for _ in 0..6 * count {
    (id, start) = (rng.below(count), 10s * rng.below(600))
    length = if rng.chance(0.2) { 8m } else { 1s * (1 + rng.below(60)) }
    lines.push("use pc{id} day 1 {format_length(start)}-{format_length(start + length)}")
    if rng.chance(0.15) {
      lines.push("down pc{id} day 1 {format_length(start + 1s)} for 40m")
    }
  }

  scenario.parse(lines.join("\n"))
}

type SmallOffice = Int where 3 <= it <= 6

test "with no loss, a machine that dies awake is soon marked gone by any neighbor that knew" (
  count: SmallOffice,
  keep_awake: AnyReserve,
  seed: Int,
) {
  expect longest_oversight(office_with_old_notes(count, keep_awake, seed)) <= 5m
}

test "in 200 small offices, a machine that dies awake is marked gone within five minutes" {
  waits =
    List.filled_by(200, seed => longest_oversight(office_with_old_notes(3 + seed % 4, 1, seed)))
  expect waits.count(wait => wait > 0s) > 150
  expect waits.count(wait => wait > 5m) == 0
}
