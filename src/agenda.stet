// The events that are still to come in a simulation. Those at one time keep the order in which they
// were added, so a run never depends on how the heap breaks a tie.

data Slot<T> { at: Duration, order: Int, event: T }

pub type Agenda<T> { slots: Heap<Slot<T>>, added: Int }

fn is_before<T>(first: Slot<T>, second: Slot<T>) -> Bool {
  first.at < second.at or (first.at == second.at and first.order < second.order)
}

pub spec fn Agenda.events(self) -> [T] { @slots.items().map(slot => slot.event) }

pub fn Agenda.new() -> Agenda<T> { Agenda { slots: Heap(), added: 0 } }

pub fn Agenda.add(edit self, at: Duration, take event: T) {
  @slots.push(Slot { at, order: @added, event }, is_before)
  @added += 1
}

// Removes and returns the next event and its time, if that's before `end`.
pub fn Agenda.next_before(edit self, end: Duration) -> (Duration, T)? {
  if (try @slots.peek()).at >= end { return none }
  Slot { at, event, .. } = try @slots.pop(is_before)
  (at, event)
}

test "events come out by time, and then in the order they were added" (seconds: List<u8>) {
  var agenda = Agenda<Int>.new(), taken = List<Int>()
  for index, second in seconds { agenda.add(1s * Int(second), index) }
  while agenda.next_before(100s) is some((_, index)) { taken.push(index) }

  due = List.filled_by(seconds.size, index => index).filter(index => seconds[index] < 100)
  expect taken == due.sorted_by(index => seconds[index])
}
