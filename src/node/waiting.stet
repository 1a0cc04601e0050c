// How long an idle machine stays up before it's drowsy, and how the sleep button ends that wait.
part of node

fn Node.is_drowsy(self, now: Duration) -> Bool {
  not @is_in_use and now >= @drowsy_at and not @has_series_to_finish()
}

// A series isn't handed over, so if machines slept in the middle of one, none might ever end.
// Probes that began after its bedtime don't count, or new ones could keep it up for good.
fn Node.has_series_to_finish(self) -> Bool {
  @watchlist.watches.any((_, watch) => watch.series.sent > 0)
    or @probes.any((_, series) => series.start < @drowsy_at)
}

fn Node.stay_up_until(edit self, time: Duration) {
  @drowsy_at = max(@drowsy_at, time)
  @saw_spare = false
}

// An open offer keeps its time for an answer, since asking again would withdraw it.
fn Node.stop_waiting(edit self, now: Duration) {
  @drowsy_at = min(@drowsy_at, now)
  if @handover is none { @next_seek = min(@next_seek, now) }
}
