// Decides what becomes of each message.
import random
import ./faults { Effect }
import ./index { index_shard }
import ./messages { Request }

pub type Percent = Int where 0 <= it <= 100

// A network that lost every message would have its clients try forever.
pub type Loss = Int where 0 <= it <= 99

// A message takes a random time in this range, in milliseconds.
pub data Latency { least: u32, most: u32 } where least <= most

pub type Server = oracle | shard(Text)

// A server that's down hears nothing. It comes back with all that it had, as if from its disk.
pub data Outage { server: Server, from: Duration, until: Duration }

pub data Network {
  latency: Latency = Latency { least: 1, most: 5 },
  loss: Loss = 0,
  duplicates: Percent = 0,
  stalls: Percent = 0,
  longest_stall: u32 = 0,  // In milliseconds.
  outages: List<Outage> = [],
}

// Longer than any round trip that has no mishap.
pub fn Network.round_trip(self) -> Duration { Duration.from_ms(2 * Int(@latency.most) + 1) }

pub fn Network.is_server_down(self, request: Request, now: Duration) -> Bool {
  server: Server = match request {
    :oracle(_) => :oracle
    :row(row, _) => :shard(row.shard())
    :scan(_, _) => :shard(index_shard)
  }

  @outages.any(outage => outage.server == server and outage.from <= now < outage.until)
}

// Returns how long each copy of a message takes to arrive. There are none if it's lost.
pub fn Network.travel_times(self, effects: [Effect], edit rng: random.Rng) -> List<Duration> {
  if happens(@loss, edit rng) { return [] }
  var delay = 0ms
  for effect in effects {
    if effect is :delay(extra) { delay += extra }
  }

  first = delay + @travel_time(edit rng)
  var times: List<Duration> = [first]
  if happens(@duplicates, edit rng) { times.push(delay + @travel_time(edit rng)) }
  for effect in effects {
    if effect is :repeat(later) { times.push(first + later) }
  }

  times
}

fn Network.travel_time(self, edit rng: random.Rng) -> Duration {
  stall = if happens(@stalls, edit rng) { rng.between(0, @longest_stall) } else { 0 }
  Duration.from_ms(stall + rng.between(@latency.least, @latency.most))
}

fn happens(chance: Percent, edit rng: random.Rng) -> Bool { rng.below(100) < chance }
