// Times in a run, and the spans of time when a machine is in use or down. A time is a Duration from
// the start of the run, which is midnight at the start of day 1, a Monday.

pub const day = 24h

// A span with no end lasts for good.
pub data Span { start: Duration, end: Duration? }

pub type Days = daily | weekdays

pub type Rule = once(Span) | repeated(days: Days, time_of_day: Duration, length: Duration)

pub data Schedule { rules: List<Rule> = [] }

// Returns the first span that isn't over by `now`. It may have begun, and others may overlap it.
pub fn Schedule.next(self, now: Duration) -> Span? {
  @rules.filter_map(rule => rule.next(now)).min_by(span => span.start)
}

fn Rule.next(self, now: Duration) -> Span? {
  match self {
    :once(span) => if span.end is some(end) and end <= now { none } else { span }
    :repeated(days, time_of_day, length) => {
      // Day 1 has index 0. A span from the Sunday before it may run into its morning.
      sunday_end = time_of_day + length - day
      var index = if now < sunday_end { -1 } else { (now - sunday_end) / day }
      while days is :weekdays and index.floor_mod(7) >= 5 { index += 1 }
      start = day * index + time_of_day
      Span { start, end: start + length }
    }
  }
}

// Reads HH:MM or HH:MM:SS, from 00:00 to 24:00. Only the hour may have one digit.
pub fn parse_time_of_day(text: Str) -> Duration? {
  parts = text.split(':').list()
  if not (2 <= parts.size <= 3) { return none }
  if parts[0].size > 2 or parts[1..].any(part => part.size != 2) { return none }

  hours = try parts[0].parse_digits(10)
  minutes = try parts[1].parse_digits(10)
  seconds = if parts.size == 3 { try parts[2].parse_digits(10) } else { 0 }
  time = 1h * hours + 1m * minutes + 1s * seconds
  if minutes < 60 and seconds < 60 and time <= day { time } else { none }
}

// Reads the number of a day, and returns the time when that day starts.
pub fn parse_day(text: Str) -> Duration? {
  number = try text.parse_digits(10)
  if number < 1 { return none }
  Duration.checked_from_micros(try (number - 1).checked_mul(day.micros()))
}

pub fn format_time(time: Duration) -> Text {
  "day {time / day + 1} {format_length(time % day).pad_start(8, '0')}"
}

// Writes H:MM:SS, rounded down.
pub fn format_length(length: Duration) -> Text {
  seconds = length.seconds()
  "{seconds / 3600}:{(seconds / 60 % 60).zero_pad(2)}:{(seconds % 60).zero_pad(2)}"
}
