// These tests run the real main on a simulated machine.
import server/scenarios { CommandResult, run_command, start_command }

const office = """
  machine ann
  machine bob ssh
  use ann daily 00:00-24:00
  request bob ssh day 1 03:00
  loss 30%
  seed 5
  """

fn with_tool(scene: fn()) {
  scenarios.run(main, autostart: false, files: [("office", office)], scene)
}

test "a scenario gives the same report from a file and from standard input" with scenarios {
  with_tool(() => {
    result = run_command("office")
    expect result.exit_code == 0 and result.stderr == ""
    expect result.stdout.starts_with("2 machines at day 2 00:00:00, with 30% loss and seed 5\n")
    expect run_command("-", input: office) == result
  })
}

test "options take the place of the scenario's lines" with scenarios {
  with_tool(() => {
    result = run_command("office --run 2d --loss 2.5 --seed 9")
    expect result.stdout.starts_with("2 machines at day 3 00:00:00, with 2.5% loss and seed 9\n")
    expect result == run_command("-", input: "{office}\nrun 2d\nloss 2.5%\nseed 9")
  })
}

test "--keep-awake takes the place of the setting, and has to be a count" with scenarios {
  with_tool(() => {
    with_reserve = "{office}\nset keep_awake 2"
    expect run_command("- --keep-awake 1", input: with_reserve) == run_command("office")

    result = run_command("- --keep-awake 3", input: with_reserve)
    expect result.stdout.lines()[0].ends_with("and seed 5, keeping 3 awake")
    expect result == run_command("-", input: "{office}\nset keep_awake 3")

    for count in ["0", "-1", "1.5", "two"] {
      refused = run_command("office --keep-awake {count}")
      expect refused.exit_code == 2 and refused.stdout == ""
    }
  })
}

test "a mistake in the scenario exits with 1" with scenarios {
  with_tool(() => {
    expect run_command("-", input: "machine ann\n\nmachine ann") == CommandResult {
      exit_code: 1,
      stderr: "asleep-or-gone: line 3: there is already a machine named ann\n",
    }
  })
}

test "a mistake in a sleep line exits with 1" with scenarios {
  with_tool(() => {
    expect run_command("-", input: "machine ann\nsleep ann weekends 17:00\n") == CommandResult {
      exit_code: 1,
      stderr: "asleep-or-gone: line 2: expected daily, weekdays or day N, but found \"weekends\"\n",
    }
  })
}

test "a scenario that's cut short in the middle of a time exits with 1" with scenarios {
  with_tool(() => {
    expect run_command("-", input: "machine ann\nuse ann weekdays 09:00-17:3") == CommandResult {
      exit_code: 1,
      stderr: "asleep-or-gone: line 2: expected a time from 00:00 to 24:00, but found \"17:3\"\n",
    }
  })
}

test "a scenario that isn't UTF-8 exits with 1" with scenarios {
  with_tool(() => {
    scenarios.write_file("latin1", concat(["machine ren", [0xe9]]))
    expect run_command("latin1")
      == CommandResult { exit_code: 1, stderr: "asleep-or-gone: the scenario isn't UTF-8\n" }
  })
}

test "a missing file or a bad option exits with 2" with scenarios {
  with_tool(() => {
    expect run_command("x")
      == CommandResult { exit_code: 2, stderr: "asleep-or-gone: \"x\": no such file or folder\n" }
    for arguments in ["", "office --loss 101", "office --loss nan", "office --run 0s"] {
      result = run_command(arguments)
      expect result.exit_code == 2 and result.stdout == ""
    }
  })
}

test "a reader that goes away ends the tool with 141" with scenarios {
  with_tool(() => {
    process = start_command("office")
    process.close_output()
    expect process.wait_for_exit(1m) == 141
  })
}
