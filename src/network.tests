import ./terms { RowId }

const steady = Network { latency: Latency { least: 2, most: 2 } }

fn thousand_messages(network: Network) -> List<Duration> {
  var rng = random.new(1), times = List<Duration>()
  for _ in 0..1000 { times.append(network.travel_times([], edit rng)) }
  times
}

test "messages are lost, duplicated and stalled about as often as asked" {
  expect thousand_messages(steady) == List.filled(1000, 2ms)
  expect 650 < thousand_messages(Network { ..steady, loss: 30 }).size < 750
  expect thousand_messages(Network { ..steady, duplicates: 100 }).size == 2000

  times = thousand_messages(Network { ..steady, stalls: 20, longest_stall: 500 })
  expect 150 < times.count(time => time > 2ms) < 250
  expect times.all(time => time <= 502ms)
}

test "a message takes any time in the latency's range" {
  times = thousand_messages(Network { latency: Latency { least: 2, most: 4 } })
  expect Set.of(times) == Set.of([2ms, 3ms, 4ms])
}

test "delays add up" {
  var rng = random.new(1)
  expect steady.travel_times([:delay(10ms), :delay(30ms)], edit rng) == [42ms]
}

test "a delay holds up every copy of a message by just that much" (seed: Int, extra: u32) {
  network = Network { loss: 10, duplicates: 60, stalls: 30, longest_stall: 100 }
  delay = Duration.from_ms(extra)
  repeats = List.filled_by(each(0..3), index => Effect.repeat(10ms * index))
  var rng = random.new(seed), same_rng = random.new(seed)
  for _ in 0..20 {
    usual = network.travel_times(repeats, edit rng)
    expect network.travel_times(repeats + [:delay(delay)], edit same_rng)
      == usual.map(time => time + delay)
  }
}

test "a repeat follows the delayed message" {
  var rng = random.new(1)
  expect steady.travel_times([:repeat(10ms), :delay(30ms)], edit rng) == [32ms, 42ms]
}

test "an outage covers one server, up to but not including its end" {
  network = Network { outages: [Outage { server: :shard("a"), from: 5ms, until: 7ms }] }
  request = Request.row(RowId("a", "1"), :read(1))
  expect [4ms, 5ms, 6ms, 7ms].map(now => network.is_server_down(request, now))
    == [false, true, true, false]
  expect not network.is_server_down(:oracle(:begin), 5ms)
  expect not network.is_server_down(:row(RowId("b", "1"), :read(1)), 5ms)
}

test "a scan goes to the index shard" {
  name = each("index", "red")
  network = Network { outages: [Outage { server: :shard(name), from: 5ms, until: 7ms }] }
  expect network.is_server_down(:scan("red", 1), 5ms) == (name == "index")
}
