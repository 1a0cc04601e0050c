// When things happen in a run. A Schedule has spans of time, such as uses and outages, and a
// Timetable has moments, such as presses of a sleep button. A time is a Duration from the start of
// the run, which is midnight at the start of day 1, a Monday.

pub const day = 24h

pub type Days = daily | weekdays

// Returns the start of the first of these days whose index is `earliest` or more. Day 1 has
// index 0.
fn Days.first_from(self, earliest: Int) -> Duration {
  var index = earliest
  while self is :weekdays and index.floor_mod(7) >= 5 { index += 1 }
  day * index
}

// A span with no end lasts for good.
pub data Span { start: Duration, end: Duration? }

pub type Rule = once(Span) | repeated(days: Days, time_of_day: Duration, length: Duration)

pub data Schedule { rules: List<Rule> = [] }

// Returns the first span that isn't over by `now`. It may have begun, and others may overlap it.
pub fn Schedule.next(self, now: Duration) -> Span? {
  @rules.filter_map(rule => rule.next(now)).min_by(span => span.start)
}

fn Rule.next(self, now: Duration) -> Span? {
  match self {
    :once(span) => if span.end is some(end) and end <= now { none } else { span }
    :repeated(days, time_of_day, length) => {
      // A span from the Sunday before day 1 may run into its morning.
      sunday_end = time_of_day + length - day
      index = if now < sunday_end { -1 } else { (now - sunday_end) / day }
      start = days.first_from(index) + time_of_day
      Span { start, end: start + length }
    }
  }
}

pub type Occasion = once(at: Duration) | repeated(days: Days, time_of_day: Duration)

pub data Timetable { occasions: List<Occasion> = [] }

// Returns the first moment after `previous`, or with none, the first in the run.
pub fn Timetable.next(self, previous: Duration?) -> Duration? {
  @occasions.filter_map(occasion => occasion.next(previous)).min()
}

fn Occasion.next(self, previous: Duration?) -> Duration? {
  match self {
    :once(at) => if previous is some(time) and at <= time { none } else { at }
    :repeated(days, time_of_day) => {
      index = match previous {
        some(time) => (time - (time_of_day - day)) / day
        none => if time_of_day == day { -1 } else { 0 }  // The run starts at 24:00 on a Sunday.
      }

      days.first_from(index) + time_of_day
    }
  }
}

// Reads HH:MM or HH:MM:SS, from 00:00 to 24:00. Only the hour may have one digit.
pub fn parse_time_of_day(text: Str) -> Duration? {
  parts = text.split(':').list()
  if not (2 <= parts.size <= 3) { return none }
  if parts[0].size > 2 or parts[1..].any(part => part.size != 2) { return none }

  hours = try parts[0].parse_digits(10)
  minutes = try parts[1].parse_digits(10)
  seconds = if parts.size == 3 { try parts[2].parse_digits(10) } else { 0 }
  time = 1h * hours + 1m * minutes + 1s * seconds
  if minutes < 60 and seconds < 60 and time <= day { time } else { none }
}

// Reads the number of a day, and returns the time when that day starts.
pub fn parse_day(text: Str) -> Duration? {
  number = try text.parse_digits(10)
  if number < 1 { return none }
  Duration.checked_from_micros(try (number - 1).checked_mul(day.micros()))
}

pub fn format_time(time: Duration) -> Text {
  "day {time / day + 1} {format_length(time % day).pad_start(8, '0')}"
}

// Writes H:MM:SS, rounded down.
pub fn format_length(length: Duration) -> Text {
  seconds = length.seconds()
  "{seconds / 3600}:{(seconds / 60 % 60).zero_pad(2)}:{(seconds % 60).zero_pad(2)}"
}
