test "late news changes nothing" {
  var directory = Directory.new(2)
  directory.record(1, 5, :awake)
  directory.record(1, 4, each(:asleep(none), :gone))
  expect directory.entries[1] == Entry { stamp: 5, state: :awake }
  expect directory.is_stale(1, 4) and not directory.is_stale(1, 5)
}

test "a machine that was thought gone comes back with a new stamp, and not by a repeated packet" {
  var directory = Directory.new(2)
  directory.record(1, 5, :awake)
  directory.record(1, 5, :gone)
  directory.record(1, 5, :awake)
  expect directory.awake_count() == 1

  directory.record(1, 6, :awake)
  expect directory.awake_count() == 2
}
