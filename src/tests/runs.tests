// Ways to run a scenario, for the tests of a whole office.
import ../history { History }
import ../node { Power }
import ../report
import ../scenario { Scenario }
import ../simulation { Outcome, replay, run }

pub fn play(lines: [Str]) -> Outcome { run(scenario.parse(lines.join("\n"))) }

pub fn report_of(text: Str) -> Text {
  plan = scenario.parse(text)
  report.write(plan, run(plan))
}

// Every machine's power from one moment until the next change.
pub data Phase { start: Duration, end: Duration, powers: List<Power> }

pub fn Phase.awake(self) -> Int { @powers.count(power => power is :awake) }

pub fn Phase.down(self) -> Int { @powers.count(power => power is :crashed) }

// Looks at the machines themselves, whenever time moves on. The first phase is before the run.
pub fn phases_of(plan: Scenario) -> (List<Phase>, History) {
  var phases: List<Phase> = [
    Phase { start: -1s, end: 0s, powers: plan.machines.map(_ => Power.awake) },
  ]

  past = replay(plan, seen => {
    if seen.end == seen.start { return }

    powers = seen.nodes.map(each => each.power)
    if powers == phases[phases.size - 1].powers {
      phases[phases.size - 1].end = seen.end
    } else {
      phases.push(Phase { start: seen.start, end: seen.end, powers })
    }
  })

  (phases, past)
}

pub fn reserve_wakings(past: History) -> Int {
  past.records.sum(record => record.needless_wakings.count(reason => reason == :reserve))
}
