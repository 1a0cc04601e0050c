// A scenario file says what happens in an office. README.md describes its lines.
import time
import ./messages { MachineId, Request }
import ./policy { Count, Interval, Policy }
import ./schedule { Days, Schedule, Span, Timetable, day, parse_day, parse_time_of_day }

pub type Percent = F64 where 0.0 <= it <= 100.0, "must be from 0 to 100"

pub data Machine {
  name: Text,
  services: List<Text>,
  usage: Schedule = Schedule {},
  outages: Schedule = Schedule {},
  presses: Timetable = Timetable {},  // of its sleep button
}

pub data Demand { at: Duration, request: Request }

pub data Scenario {
  machines: List<Machine> = [],
  demands: List<Demand> = [],
  length: Interval = 24h,
  loss: Percent = 0.0,
  max_delay: Interval = 50ms,
  seed: Int = 1,
  policy: Policy = Policy {},
}

pub data Invalid { message: Text }

type BadLine { message: Text }

fn expected(what: Str, found: Str) -> BadLine {
  BadLine { message: "expected {what}, but found \"{found}\"" }
}

table usage(keyword: Str) -> Str {
  "machine" => "machine NAME [SERVICE...]"
  "use"     => "use NAME daily|weekdays|day N HH:MM-HH:MM"
  "sleep"   => "sleep NAME daily|weekdays|day N HH:MM"
  "down"    => "down NAME day N HH:MM [for DURATION]"
  "request" => "request NAME SERVICE day N HH:MM"
  "run"     => "run DURATION"
  "loss"    => "loss PERCENT"
  "delay"   => "delay DURATION"
  "seed"    => "seed NUMBER"
  "set"     => "set SETTING VALUE"
  else      => "machine, use, sleep, down, request, run, loss, delay, seed or set"
}

pub fn parse(text: Str) -> Scenario uses nothing {
  var scenario = Scenario {}
  with_line_feeds = text.replace("\r\n", "\n").replace("\r", "\n")
  for index, line in with_line_feeds.lines() {
    words = line.cut('#').0.words().list()
    if words.is_empty() { continue }
    _ = scenario.add_line(words) catch e {
      fail Invalid { message: "line {index + 1}: {e.message}" }
    }
  }

  if scenario.machines.is_empty() { fail Invalid { message: "the scenario has no machine" } }
  scenario
}

fn Scenario.add_line(edit self, words: [Str]) {
  // Names are printed in the report, where such a character could drive the terminal.
  if words.any(word => word.char_list().any(c => c.is_unsafe_to_print())) {
    fail BadLine { message: "it has a control character" }
  }

  match words {
    ["machine", name, ..] => @add_machine(name, words[2..])
    ["use", name, "day", number, hours] => {
      (from, length) = read_hours(hours)
      start = read_day(number) + from
      @machine(name).usage.rules.push(:once(Span { start, end: start + length }))
    }
    ["use", name, repeat, hours] => {
      days = read_days(repeat)
      (from, length) = read_hours(hours)
      @machine(name).usage.rules.push(:repeated(days, from, length))
    }
    ["sleep", name, "day", number, clock] => {
      // This isn't `read_time`, since a bad time is reported before a bad day, as in a `use` line.
      time_of_day = read_clock(clock)
      at = read_day(number) + time_of_day
      @machine(name).presses.occasions.push(:once(at))
    }
    ["sleep", name, repeat, clock] => {
      days = read_days(repeat)
      time_of_day = read_clock(clock)
      @machine(name).presses.occasions.push(:repeated(days, time_of_day))
    }
    ["down", name, "day", number, clock] => {
      start = read_time(number, clock)
      @machine(name).outages.rules.push(:once(Span { start, end: none }))
    }
    ["down", name, "day", number, clock, "for", length] => {
      start = read_time(number, clock)
      end = start + read_interval(length)
      @machine(name).outages.rules.push(:once(Span { start, end }))
    }
    ["request", name, service, "day", number, clock] => {
      request = Request { machine: @find(name), service }
      @demands.push(Demand { at: read_time(number, clock), request })
    }
    ["run", length] => @length = read_interval(length)
    ["loss", percent] => @loss = read_percent(percent)
    ["delay", length] => @max_delay = read_interval(length)
    ["seed", number] => @seed = number.to_int() else fail expected("a whole number", number)
    ["set", setting, value] => set(edit @policy, setting, value)
    else => fail expected(usage(words[0]), words.join(" "))
  }
}

fn Scenario.add_machine(edit self, name: Str, services: [Str]) {
  if @machines.any(machine => machine.name == name) {
    fail BadLine { message: "there is already a machine named {name}" }
  }

  @machines.push(Machine { name, services: services.map(service => "{service}") })
}

fn Scenario.find(self, name: Str) -> MachineId {
  @machines.find_where(machine => machine.name == name)
    else fail BadLine { message: "no earlier line adds a machine named {name}" }
}

fn Scenario.machine(self, name: Str) -> edit Machine fails BadLine { @machines[@find(name)] }

fn set(edit rules: Policy, setting: Str, value: Str) {
  match setting {
    "idle_after" => rules.idle_after = read_interval(value)
    "linger" => rules.linger = read_interval(value)
    "resume_time" => rules.resume_time = read_interval(value)
    "handover_retry" => rules.handover_retry = read_interval(value)
    "hello_every" => rules.hello_every = read_interval(value)
    "probe_every" => rules.probe_every = read_interval(value)
    "check_every" => rules.check_every = read_interval(value)
    "overdue_after" => rules.overdue_after = read_interval(value)
    "reply_wait" => rules.reply_wait = read_interval(value)
    "probe_attempts" => rules.probe_attempts = read_count(value)
    "wake_attempts" => rules.wake_attempts = read_count(value)
    "request_attempts" => rules.request_attempts = read_count(value)
    "keep_awake" => rules.keep_awake = read_count(value)
    else => fail BadLine { message: "there is no setting named {setting}" }
  }
}

fn read_interval(text: Str) -> Interval {
  if time.parse_duration(text) is some(length) and length > 0s { return length }
  fail expected("a duration above zero, such as 90s, 5m or 2d", text)
}

fn read_count(text: Str) -> Count {
  if text.to_int() is some(count) and count >= 1 { return count }
  fail expected("a count of 1 or more", text)
}

fn read_percent(text: Str) -> Percent {
  if text.strip_suffix("%")?.to_float() is some(number) and Percent.of(number) is some(percent) {
    return percent
  }

  fail expected("a percentage from 0% to 100%", text)
}

fn read_days(text: Str) -> Days {
  Days.from_name(text) else fail expected("daily, weekdays or day N", text)
}

fn read_day(text: Str) -> Duration {
  parse_day(text) else fail expected("the number of a day, counting from 1", text)
}

fn read_clock(text: Str) -> Duration {
  parse_time_of_day(text) else fail expected("a time from 00:00 to 24:00", text)
}

fn read_time(day_number: Str, clock: Str) -> Duration { read_day(day_number) + read_clock(clock) }

// Reads hours such as 09:00-17:00 as a start and a length. They may run past midnight.
fn read_hours(text: Str) -> (Duration, Duration) {
  (first, some(second)) = text.cut('-') else fail expected("hours such as 09:00-17:00", text)
  start = read_clock(first)
  end = read_clock(second)
  length = if end < start { end + day - start } else { end - start }
  if length == 0s {
    fail BadLine { message: "{text} is empty; a whole day is 00:00-24:00" }
  }

  (start, length)
}
