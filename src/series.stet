// A series of attempts to reach a machine. Its owner drops it as soon as the machine answers.
import ./policy { Count, Interval }

pub type Series {
  pub readonly start: Duration,  // when the first attempt was sent, or until then, its planned time
  pub readonly sent: Int,
  pub readonly due: Duration,  // when to send the next attempt, or to give up on the last one
}
  claim @sent >= 0

pub type Progress = wait | send | failed

pub fn Series.starting_at(start: Duration) -> Series { Series { start, sent: 0, due: start } }

pub fn Series.advance(edit self, now: Duration, attempts: Count, reply_wait: Interval) -> Progress {
  // It fails only when every attempt has been sent, and the last has had its time.
  claim (result == :failed) == (old @sent >= attempts and now >= old @due)
  claim (result == :wait) == (now < old @due)
  claim if result == :send {
    @sent == old @sent + 1
      and @due == now + reply_wait
      and @start == if @sent == 1 { now } else { old @start }
  } else {
    self == old self
  }

  if now < @due { return :wait }
  if @sent >= attempts { return :failed }

  if @sent == 0 { @start = now }
  @sent += 1
  @due = now + reply_wait
  :send
}

// Brings the first attempt forward to `time`. A series that has begun keeps its pace, or a burst
// of requests could use up the attempts before the machine had time to resume.
pub fn Series.start_by(edit self, time: Duration) {
  claim @sent == old @sent
  claim @due == if @sent == 0 { min(old @due, time) } else { old @due }

  if @sent == 0 { @due = min(@due, time) }
}
