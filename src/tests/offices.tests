// The offices that the tests of several subjects share, and the sizes that they're drawn in.
import random
import ../scenario { Scenario }
import ../schedule { format_length }

pub const server_and_desk = """
  machine server
  machine desk ssh
  use server daily 00:00-24:00
  use desk daily 09:00-17:00
  """

pub fn clock(hour: Int, minute: Int) -> Text { "{hour}:{minute.zero_pad(2)}" }

pub type Hour = Int where 0 <= it <= 7
pub type Hours = Int where 1 <= it <= 4
pub type Desk = Int where 0 <= it <= 4
pub type Happening = use(Desk, Hour, Hours) | request(Desk, Hour) | down(Desk, Hour, Hours?)

pub fn small_office(happenings: [Happening], seed: Int, loss: u8) -> Scenario {
  var lines = List.filled_by(5, id => "machine pc{id} ssh")
  lines += ["run 10h", "seed {seed}", "loss {loss % 101}%", "set check_every 2h"]
  for happening in happenings {
    lines.push(match happening {
      :use(id, hour, hours) => "use pc{id} day 1 {hour}:00-{hour + hours}:00"
      :request(id, hour) => "request pc{id} ssh day 1 {hour}:20"
      :down(id, hour, none) => "down pc{id} day 1 {hour}:40"
      :down(id, hour, some(hours)) => "down pc{id} day 1 {hour}:40 for {hours}h"
    })
  }

  scenario.parse(lines.join("\n"))
}

pub type OfficeSize = Int where 2 <= it <= 20
pub type AnyReserve = Int where 1 <= it <= 4
pub type ReserveSize = Int where 2 <= it <= 6
pub type CrashCount = Int where 0 <= it <= 12
pub type Seconds = Int where 1 <= it <= 120

// Two hours of short uses and requests, so that machines sleep through each other's news. Most of
// what happens comes in bursts, often within the same second, and crashes favor the first listed.
pub fn eventful_office(count: Int, keep_awake: Int, crashes: Int, seed: Int) -> Scenario {
  var rng = random.new(seed), lines = List.filled_by(count, id => "machine pc{id} ssh")
  lines += ["run 2h", "seed {seed}", "set keep_awake {keep_awake}"]
  for _ in 0..rng.below(2 * count) {
    start = draw_time(edit rng)
    (from, to) = (format_length(start), format_length(start + 1s * (1 + rng.below(1200))))
    lines.push("use pc{rng.below(count)} day 1 {from}-{to}")
  }

  for _ in 0..rng.below(4) {
    lines.push("request pc{rng.below(count)} ssh day 1 {format_length(draw_time(edit rng))}")
  }

  for _ in 0..crashes {
    id = rng.below(if rng.chance(0.5) { min(keep_awake + 1, count) } else { count })
    length = ["", "", "for 10s", "for 70s", "for 20m"][rng.below(5)]
    lines.push("down pc{id} day 1 {format_length(draw_time(edit rng))} {length}")
  }

  scenario.parse(lines.join("\n"))
}

// Adds presses at random, at the ends of uses and outages, and in the seconds after requests.
pub fn with_presses(take plan: Scenario) -> Scenario {
  var rng = random.stream(plan.seed, -2)
  for id, edit machine in plan.machines {
    var times = List.filled_by(rng.below(8), _ => draw_time(edit rng))
    for rule in machine.usage.rules + machine.outages.rules {
      if rule is :once(span) and span.end is some(end) { times.push(end) }
    }

    for demand in plan.demands {
      if demand.request.machine == id { times.push(demand.at + 1s * rng.below(8)) }
    }

    for at in times {
      if rng.chance(0.7) { machine.presses.occasions.push(:once(at)) }
    }
  }

  plan
}

fn draw_time(edit rng: random.Rng) -> Duration {
  spread = [1, 10, 120][rng.below(3)]
  20m * rng.below(5) + 10s * rng.below(spread)
}
