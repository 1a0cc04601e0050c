import ./messages { note_from }

test "late news changes nothing" {
  var directory = Directory.new(2)
  directory.record(1, 5, :awake)
  directory.record(1, 4, each(:asleep(none), :gone))
  expect directory.entries[1] == Entry { stamp: 5, state: :awake }
  expect directory.is_stale(1, 4) and not directory.is_stale(1, 5)
}

test "a machine that was thought gone comes back with a new stamp, and not by a repeated packet" {
  var directory = Directory.new(2)
  directory.record(1, 5, :awake)
  directory.record(1, 5, :gone)
  directory.record(1, 5, :awake)
  expect directory.awake_count() == 1

  directory.record(1, 6, :awake)
  expect directory.awake_count() == 2
}

test "a watcher's word doesn't undo a verdict on the same sleep" {
  var directory = Directory.new(2)
  directory.record(1, 5, :gone)
  directory.record(1, 5, :asleep(none))
  expect directory.entries[1].state == :gone
}

test "the latest verdict is kept until the machine says it's awake, or leaves a later note" {
  (state, is_kept) = each<(Presumed, Bool)>(
    (:awake, false),
    (:asleep(note_from(2h + 1us)), false),
    (:asleep(note_from(2h)), true),
    (:asleep(none), true),
    (:gone, true),
  )

  var directory = Directory.new(2)
  for marked_at in [1h, 2h, 90m] {
    directory.remember_verdict(PastVerdict { machine: 1, marked_at })
  }

  directory.record(1, 5, state)
  expect directory.past_verdicts()
    == if is_kept { [PastVerdict { machine: 1, marked_at: 2h }] } else { [] }
}
