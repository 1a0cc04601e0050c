import cli
import io
import system
import ./policy { Count, Interval, Policy }
import ./report
import ./scenario { Percent, Scenario }
import ./simulation

// Simulates office computers that watch over their sleeping neighbors, and reports how it went.
data Options {
  file: cli.FileOrDash,  // the scenario, or - for standard input
  run: Interval?,        // how long to run, in place of the scenario's length
  loss: Percent?,        // the packets to lose, from 0 to 100, in place of the scenario's
  seed: Int?,            // the random seed, in place of the scenario's
  keep_awake: Count?,    // how many machines to keep awake, in place of the scenario's
}

Options is cli.Cli {
  file as "SCENARIO",
  run as "--run DURATION",
  loss as "--loss PERCENT",
  seed as "--seed NUMBER",
  keep_awake as "--keep-awake COUNT"
}

fn load(options: Options) -> Scenario {
  bytes = io.reader_or_stdin(options.file.path()).read_all()
  text = bytes.utf8() else fail scenario.Invalid { message: "the scenario isn't UTF-8" }
  plan = scenario.parse(text)
  Scenario {
    ..plan,
    length: options.run else plan.length,
    loss: options.loss else plan.loss,
    seed: options.seed else plan.seed,
    policy: Policy { ..plan.policy, keep_awake: options.keep_awake else plan.policy.keep_awake },
  }
}

fn complain(exit_code: u8, message: Str) -> u8 {
  io.report(exit_code, "asleep-or-gone: {system.unquoted_line(message)}")
}

fn main() -> u8 {
  // Neither the time nor chance can get into a report, as they would through a made-up seed.
  claim never uses Clock
  claim never uses Random

  options = cli.read<Options>("asleep-or-gone") catch e { return cli.report(e) }
  plan = load(options) catch e {
    return match e {
      scenario.Invalid(invalid) => complain(1, invalid.message)
      io.Error(reason) => complain(2, "{reason}")
    }
  }

  text = report.write(plan, simulation.run(plan))
  io.with_stdout(add => add(text)) catch e { return complain(3, "the output is incomplete: {e}") }
  0
}
