// The timings and counts that every machine in an office shares.

pub type Interval = Duration where it > 0s
pub type Count = Int where it >= 1

pub data Policy {
  idle_after: Interval = 10m,      // from the last use until the machine wants to sleep
  linger: Interval = 1m,           // how long it stays up after any wake packet, at the least
  resume_time: Interval = 5s,      // from a wake packet until the machine can answer
  handover_retry: Interval = 15s,  // between tries at finding a successor
  hello_every: Interval = 5m,      // between an awake machine's announcements
  probe_every: Interval = 1m,      // between rounds of random probes
  check_every: Interval = 6h,      // the longest that a machine sleeps without a wake-up check
  overdue_after: Interval = 15m,   // how far past its expected waking time it's checked
  reply_wait: Interval = 3s,       // how long each attempt waits for an answer
  probe_attempts: Count = 8,
  wake_attempts: Count = 10,
  request_attempts: Count = 20,  // how often a client asks before it gives up
  keep_awake: Count = 1,         // how many machines stay awake, as a reserve
}

// One machine stays up in any case, to watch the rest, so the reserve's rules begin at two.
pub fn Policy.has_reserve(self) -> Bool { @keep_awake >= 2 }

// An office that's no larger than its reserve never sleeps.
pub fn Policy.reserves_whole_office(self, machine_count: Size) -> Bool {
  @has_reserve() and machine_count <= @keep_awake
}

// Any larger office has sleepers to refill its reserve with.
pub fn Policy.can_refill_reserve(self, machine_count: Size) -> Bool {
  @has_reserve() and machine_count > @keep_awake
}
