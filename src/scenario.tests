import ./schedule { Occasion, Rule }

const every_kind_of_line = """
  # An office
  run 2d
  loss 2.5%
  delay 1s
  seed -7
  set wake_attempts 4
  set check_every 90m

  machine ann ssh files  # two services
  machine bob
  use ann weekdays 9:00-17:00
  use ann day 2 22:00-01:00
  sleep ann weekdays 17:00
  sleep ann day 2 17:00
  sleep ann daily 22:30:15
  down bob day 1 12:00 for 1h
  down bob day 2 12:00:30
  request ann ssh day 1 20:00
  """

test "every kind of line is read" {
  usage_rules: List<Rule> = [:repeated(:weekdays, 9h, 8h), :once(Span { start: 46h, end: 49h })]
  outage_rules: List<Rule> = [
    :once(Span { start: 12h, end: 13h }),
    :once(Span { start: 36h + 30s, end: none }),
  ]

  occasions: List<Occasion> = [
    :repeated(:weekdays, 17h),
    :once(41h),
    :repeated(:daily, 22h + 30m + 15s),
  ]

  expect parse(every_kind_of_line) == Scenario {
    machines: [
      Machine {
        name: "ann",
        services: ["ssh", "files"],
        usage: Schedule { rules: usage_rules },
        presses: Timetable { occasions },
      },
      Machine { name: "bob", services: [], outages: Schedule { rules: outage_rules } },
    ],
    demands: [Demand { at: 20h, request: Request { machine: 0, service: "ssh" } }],
    length: 48h,
    loss: 2.5,
    max_delay: 1s,
    seed: -7,
    policy: Policy { wake_attempts: 4, check_every: 90m },
  }
}

fn complaint(line: Str) -> Text {
  _ = parse("machine ann\n{line}") catch e { return e.message.trim_prefix("line 2: ") }
  "none"
}

test complaint {
  "machine ann"              => "there is already a machine named ann"
  "machine a\u{1b}b"         => "it has a control character"
  "use bob daily 1:00-2:00"  => "no earlier line adds a machine named bob"
  "use ann often 1:00-2:00"  => `expected daily, weekdays or day N, but found "often"`
  "use ann daily 1:00"       => `expected hours such as 09:00-17:00, but found "1:00"`
  "use ann daily 1:00-25:00" => `expected a time from 00:00 to 24:00, but found "25:00"`
  "use ann daily 1:00-1:00"  => "1:00-1:00 is empty; a whole day is 00:00-24:00"
  "down ann day 0 1:00"      => `expected the number of a day, counting from 1, but found "0"`
  "down ann"                 => `expected down NAME day N HH:MM [for DURATION], but found "down ann"`
  "loss 101%"                => `expected a percentage from 0% to 100%, but found "101%"`
  "loss nan%"                => `expected a percentage from 0% to 100%, but found "nan%"`
  "loss 0.5"                 => `expected a percentage from 0% to 100%, but found "0.5"`
  "set linger 0s"            => `expected a duration above zero, such as 90s, 5m or 2d, but found "0s"`
  "set wake_attempts 0"      => `expected a count of 1 or more, but found "0"`
  "set keep_awake 0"         => `expected a count of 1 or more, but found "0"`
  "set keep_awake 1.5"       => `expected a count of 1 or more, but found "1.5"`
  "set speed 1"              => "there is no setting named speed"
}

test "a mistake in a sleep line is refused as in a use line, even if there are several" {
  start = "{each("ann", "bob")} {each("daily", "weekends", "day", "day 0", "day 2", "day x")}"
  clock = each("17:00", "24:00", "24:01", "17", "1:00:60")
  expect complaint("sleep {start} {clock}") == complaint("use {start} {clock}-18:00")
}

test "each kind of line looks for its mistakes in a set order" {
  (line, culprit) = each(
    ("use bob day 0 25:00-26:00", "25:00"),
    ("use bob day 0 1:00-2:00", `"0"`),
    ("use bob often 25:00-26:00", "often"),
    ("down bob day 0 25:00 for ever", `"0"`),
    ("down bob day 1 25:00", "25:00"),
    ("down bob day 1 1:00 for ever", "ever"),
    ("request bob ssh day 0 25:00", "bob"),
  )

  expect complaint(line).contains(culprit)
}

test "a machine can't be named before the line that adds it" {
  expect complaint("down bob day 1 01:00\nmachine bob")
    == "no earlier line adds a machine named bob"
}

test "a sleep line takes just one time" {
  line = each("sleep", "sleep ann 17:00", "sleep ann day 1 17:00 for 1h")
  expect complaint(line) == "expected sleep NAME daily|weekdays|day N HH:MM, but found \"{line}\""
  expect complaint("sleep ann daily 1:00-2:00")
    == `expected a time from 00:00 to 24:00, but found "1:00-2:00"`
}

test "every kind of line takes a time just if its minutes and seconds have two digits" {
  (before, after) = each(
    ("use ann daily ", "-23:00"),
    ("use ann weekdays 23:00-", ""),
    ("use ann day 2 ", "-23:00"),
    ("sleep ann daily ", ""),
    ("sleep ann day 2 ", ""),
    ("down ann day 2 ", ""),
    ("down ann day 2 ", " for 1h"),
    ("request ann ssh day 2 ", ""),
  )

  // Each part has from 0 to 3 digits, and is in range.
  hours = each("", "5", "05", "005")
  minutes = each(":", ":5", ":05", ":005")
  seconds = each("", ":", ":5", ":05", ":005")
  clock = "{hours}{minutes}{seconds}"
  is_time = hours is "5" | "05" and minutes == ":05" and seconds is "" | ":05"
  refusal = "expected a time from 00:00 to 24:00, but found \"{clock}\""
  expect complaint("{before}{clock}{after}") == if is_time { "none" } else { refusal }
}

table Ending      | text: Str {
  carriage_return | "\r"
  line_feed       | "\n"
  pair            | "\r\n"
}

test "any mix of line endings gives the same scenario, and the same line numbers" (
  endings: [Ending; 18],
  has_byte_order_mark: Bool,
) {
  lines = every_kind_of_line.lines()
  var text = if has_byte_order_mark { "\u{feff}" } else { "" }
  for at, line in lines {
    // With nothing between them, a carriage return and a line feed would be a pair.
    is_split_pair = line.is_empty() and text.ends_with("\r") and endings[at] == :line_feed
    text.add(if is_split_pair { " \n" } else { line + endings[at].text })
  }

  expect parse(text) == parse(every_kind_of_line)
  expect parse(text + "machine bob") fails Invalid {
    message: "line 19: there is already a machine named bob",
  }
}

expect parse("# nothing") fails Invalid { message: "the scenario has no machine" }

test "a damaged file is read or refused, and never panics" (position: u16, new_byte: u8?) {
  var bytes = copy every_kind_of_line.bytes
  index = Int(position) % bytes.size
  if new_byte is some(byte) { bytes[index] = byte } else { bytes.truncate(index) }
  scenario = parse(bytes.utf8_lossy()) catch _ { return }
  expect not scenario.machines.is_empty()
}

test "each setting changes its own field" {
  text = """
    machine ann
    set idle_after 1s
    set linger 2s
    set resume_time 3s
    set handover_retry 4s
    set hello_every 5s
    set probe_every 6s
    set check_every 7s
    set overdue_after 8s
    set reply_wait 9s
    set probe_attempts 1
    set wake_attempts 2
    set request_attempts 3
    set keep_awake 4
    """

  expect parse(text).policy == Policy {
    idle_after: 1s,
    linger: 2s,
    resume_time: 3s,
    handover_retry: 4s,
    hello_every: 5s,
    probe_every: 6s,
    check_every: 7s,
    overdue_after: 8s,
    reply_wait: 9s,
    probe_attempts: 1,
    wake_attempts: 2,
    request_attempts: 3,
    keep_awake: 4,
  }
}
