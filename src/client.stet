// A client outside the office, which repeats one request until it's served or refused.
import ./messages { Answer, MachineId }
import ./policy { Policy }
import ./series { Series }

pub type Status = not_started | waiting | served(at: Duration) | refused(by: MachineId) | gave_up

pub type Client {
  series: Series,
  pub readonly status: Status = :not_started,
  pub readonly waker: MachineId? = none,  // the watcher that last said it was waking the machine
}

pub fn Client.new(start: Duration) -> Client { Client { series: Series.starting_at(start) } }

// Says whether to send the request now. If so, ask again after the policy's `reply_wait`.
pub fn Client.should_send(edit self, now: Duration, rules: Policy) -> Bool {
  if @status is not :not_started | :waiting { return false }

  progress = @series.advance(now, rules.request_attempts, rules.reply_wait)
  match progress {
    :wait => {}
    :send => @status = :waiting
    :failed => @status = :gave_up
  }

  progress == :send
}

pub fn Client.hear(edit self, now: Duration, sender: MachineId, answer: Answer) {
  if @status is not :waiting { return }

  match answer {
    :served => @status = :served(now)
    :no_such_service => @status = :refused(sender)
    :waking => @waker = sender
  }
}
