import ./messages { Note }

const ward = 7

fn duty(stamp: Stamp = 1, term: Int = 0, wakes_at: Duration? = none) -> Duty {
  note = Note { services: ["ssh"], left_at: 1h, wakes_at }
  Duty { machine: ward, stamp, note: Frozen.of(note), term }
}

fn list_with(held: Duty) -> Watchlist {
  var list = Watchlist.new()
  list.take_on(held, Policy {})
  list
}

test "a sleeper is checked when it's overdue, or else after six hours" {
  expect plan_check(duty(), Policy {}) == (7h, :routine)
  expect plan_check(duty(wakes_at: 9h), Policy {}) == (7h, :routine)
  expect plan_check(duty(wakes_at: 2h), Policy {}) == (2h + 15m, :overdue)
  expect plan_check(Duty { ..duty(), note: none }, Policy {}) == (0s, :silent)
}

test "the later sleep stays, then the later handover, then the first machine" {
  expect outranks(5, duty(stamp: 2), 1, duty(stamp: 1, term: 9))
  expect outranks(5, duty(term: 2), 1, duty(term: 1))
  expect outranks(1, duty(), 5, duty())
  expect not outranks(5, duty(), 1, duty())
}

test "of two watchers that meet, one stays and the other gives way" {
  theirs = duty(stamp: each(1..=3), term: each(0..=2))
  ours = duty(stamp: 2, term: 1)
  var first = list_with(ours), second = list_with(theirs)
  first.meet(1, 2, theirs)
  second.meet(2, 1, ours)
  expect first.watches.size + second.watches.size == 1
}

test "only news from after the sleep ends a watch" {
  var list = list_with(duty(stamp: 4))
  list.release_before(ward, 4)
  expect list.watches.has(ward)

  list.release_before(ward, 5)
  expect list.watches.is_empty()
}

test "a repeated duty keeps its wake attempts, and a new sleep starts them again" {
  var list = list_with(duty())
  expect list.try_waking(ward, 7h, Policy {}) == :send

  list.take_on(duty(term: 3), Policy {})
  expect list.watches[ward].series.sent == 1 and list.duties() == [duty(term: 3)]

  list.take_on(duty(stamp: 2), Policy {})
  list.take_on(duty(stamp: 1, term: 9), Policy {})
  expect list.watches[ward].series.sent == 0 and list.duties() == [duty(stamp: 2)]
}

test "a demand starts the wake attempts, and the watch ends when they fail" {
  policy = Policy { wake_attempts: 2 }
  var list = list_with(duty())
  expect list.try_waking(ward, 2h, policy) == :wait

  list.wake_on_demand(ward, 2h)
  progress = [0s, 3s, 10s, 11s].map(wait => list.try_waking(ward, 2h + wait, policy))
  expect progress == [:send, :send, :wait, :failed]
  expect list.watches.is_empty()
}
