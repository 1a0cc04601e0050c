// The simulated network's luck. Each packet has its own delay, so one can overtake another.
import random
import ./policy { Interval }
import ./scenario { Percent }

pub type Network { loss: Percent, max_delay: Interval, rng: random.Rng }

// The nodes' random streams are numbered from 0.
const stream_number = -1

pub fn Network.new(loss: Percent, max_delay: Interval, seed: Int) -> Network {
  Network { loss, max_delay, rng: random.stream(seed, stream_number) }
}

// This is asked once for each receiver, so a broadcast may reach only some of them.
pub fn Network.delivers(edit self) -> Bool { not @rng.chance(@loss / 100.0) }

pub fn Network.delay(edit self) -> Duration { 1us * (1 + @rng.below(@max_delay.micros())) }

fn delivered_of_10_000(loss: Percent) -> Int {
  var network = Network.new(loss, 1s, 1)
  List.filled_by(10_000, _ => network.delivers()).count(is_delivered => is_delivered)
}

test delivered_of_10_000 {
  0.0   => 10_000
  25.0  => 7350..=7650
  100.0 => 0
}

test "a packet takes some time, and no more than the longest delay" (seed: Int, longest: Interval) {
  var network = Network.new(0.0, longest, seed)
  delay = network.delay()
  expect 0s < delay <= longest
}
