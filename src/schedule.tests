test parse_time_of_day {
  "9:00"        => 9h
  "23:59:59"    => 86399s
  "24:00"       => 24h
  "24:01"       => none
  "12:60"       => none
  "12:00:60"    => none
  "12"          => none
  "12:"         => none
  "-1:00"       => none
  "1:2:3:4"     => none
  "99999999:00" => none
}

test parse_day {
  "1"                   => 0s
  "3"                   => 48h
  "0"                   => none
  "9000000000000000000" => none
}

expect format_time(24h + 9h + 5m + 1.9s) == "day 2 09:05:01"
expect format_length(100h + 1s) == "100:00:01"

test "a night shift on Friday runs into Saturday, and the next is on Monday" {
  shifts = Schedule { rules: [:repeated(:weekdays, 22h, 8h)] }
  expect shifts.next(day * 5 + 1h) == Span { start: day * 4 + 22h, end: day * 5 + 6h }
  expect shifts.next(day * 5 + 6h)?.start == day * 7 + 22h
}

test "rules may be in any order, and a span with no end is never over" {
  forever = Span { start: 5h, end: none }
  schedule = Schedule { rules: [:once(forever), :once(Span { start: 1h, end: 2h })] }
  expect schedule.next(0s)?.start == 1h
  expect schedule.next(each(2h, 1000h)) == forever
  expect Schedule {}.next(0s) is none
}

type Hour = Int where 0 <= it <= 24

test "a repeated rule matches a list of its days" (
  days: Days,
  start: Hour,
  length: Hour,
  hour: u8,
) {
  // The list begins on the Sunday before the run.
  spans = List
    .filled_by(21, index => (index, 24 * (index - 1) + start))
    .filter(((index, _)) => days == :daily or 1 <= index % 7 <= 5)
    .map(((_, from)) => (from, from + length))
  (from, until) = spans.first_where(span => span.1 > hour) else panic("three weeks are enough")
  rule: Rule = :repeated(days, 1h * start, 1h * length)
  expect rule.next(1h * hour) == Span { start: 1h * from, end: 1h * until }
}

test "a timetable gives each of its moments once, in order, from the start of the run" {
  (days, hour, once) = (each(Days.all), each(0, 9, 24), each(0, 9, 130))

  // The list begins on the Sunday before the run.
  repeats = List
    .filled_by(21, index => index)
    .filter(index => days == :daily or 1 <= index % 7 <= 5)
    .map(index => 24 * (index - 1) + hour)
  var hours = (repeats + [once]).filter(at => at >= 0).sorted()
  hours.dedup()

  timetable = Timetable { occasions: [:once(1h * once), :repeated(days, 1h * hour)] }
  var previous: Duration? = none
  for at in hours {
    previous = timetable.next(previous)
    expect previous == 1h * at
  }
}
