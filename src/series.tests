test "a series sends each attempt, and waits for the last before it fails" {
  var series = Series.starting_at(10s)
  progress = [9s, 10s, 12s, 13s, 15s, 16s].map(now => series.advance(now, 2, 3s))
  expect progress == [:wait, :send, :wait, :send, :wait, :failed]
}

test "a late clock skips no attempt" {
  var series = Series.starting_at(0s)
  progress = [1h, 1h, 2h, 3h].map(now => series.advance(now, 2, 3s))
  expect progress == [:send, :wait, :send, :failed]
}

test "a series can be started early, but not hurried once it has begun" {
  var series = Series.starting_at(6h)
  series.start_by(1h)
  expect series.advance(1h, 2, 3s) == :send

  series.start_by(1h + 1s)
  expect series.advance(1h + 1s, 2, 3s) == :wait
}
