// These show a history some nodes that were stepped by hand.
import ./messages { Duty, Offer }
import ./policy { Policy }

fn machine(id: MachineId) -> Node { Node.new(id, 4, [], Policy {}, seed: 1) }

// Puts a machine to sleep at 1h, with machine 0 as its watcher. Returns it and its duty.
fn History.put_to_sleep(edit self, id: MachineId, edit watcher: Node) -> (Node, Duty) {
  var sleeper = machine(id)
  [:send(_, :offer(offer))] =
    sleeper.step(1h, :packet(0, :willing(0))) else panic("it made no offer")
  _ = watcher.step(1h, :packet(id, :offer(offer)))
  _ = sleeper.step(1h, :packet(0, :accepted(offer.stamp)))
  @observe(1h, watcher, [])
  @observe(1h, sleeper, [])
  (sleeper, offer.duties[0])
}

test "a gap begins when the last watcher gives way, and gaps are listed by their start" {
  var history = History.new(4), watcher = machine(0)
  duties = [history.put_to_sleep(1, edit watcher).1, history.put_to_sleep(2, edit watcher).1]
  for (at, duty) in [(2h, duties[1]), (3h, duties[0])] {
    _ = watcher.step(at, :packet(3, :watching([Duty { ..duty, term: 5 }])))
    history.observe(at, watcher, [])
  }

  history.finish(4h)
  expect history.gaps.map(gap => (gap.machine, gap.start, gap.end)) == [(2, 2h, 4h), (1, 3h, 4h)]
  expect history.gaps.all(gap => gap.lapse == :gave_way and gap.last_watcher == 0)
}

test "a gap is put down to what the watcher did, whatever it presumes" {
  var history = History.new(4), watcher = machine(0)
  duty = history.put_to_sleep(1, edit watcher).1

  // This watcher has later news than the note, so its verdict isn't under the stamp that it knows.
  watcher = machine(0)
  _ = watcher.step(1h, :packet(1, :awake(duty.stamp + 1)))
  _ = watcher.step(1h, :packet(2, :offer(Offer { stamp: 1, duties: [duty] })))
  while watcher.watchlist.watches.has(1) and watcher.alarm() is some(due) {
    now = max(due, 1h)
    actions = watcher.step(now, :tick)
    history.observe(now, watcher, actions)
  }

  history.finish(8h)
  expect watcher.directory.entries[1].state == :gone
  expect history.gaps.map(gap => gap.lapse) == [:marked_gone]
}

test "a machine that's resuming is idle, but no longer asleep" {
  var history = History.new(4), watcher = machine(0)
  var sleeper = history.put_to_sleep(1, edit watcher).0
  _ = sleeper.step(3h, :packet(0, :wake(:routine)))
  history.observe(3h, sleeper, [])
  history.finish(4h)
  expect history.records[1].slept == 2h and history.records[1].idle == 4h
}

test "a verdict is listed again only when the machine has changed state or spoken" {
  var history = History.new(4), subject = machine(1)
  history.add_verdict(1h, 0, subject)
  history.add_verdict(2h, 2, subject)

  _ = subject.step(3h, :crash)
  history.add_verdict(3h, 0, subject)

  _ = subject.step(4h, :restart)
  _ = subject.step(4h, :crash)
  history.add_verdict(4h, 0, subject)
  history.add_verdict(5h, 3, subject)
  expect history.verdicts.map(verdict => verdict.at) == [1h, 3h, 4h]
}
