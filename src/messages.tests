// The tests of several modules need a note, and care only when it was left.
pub fn note_from(left_at: Duration) -> Frozen<Note> {
  Frozen.of(Note { services: [], left_at, wakes_at: none })
}
