import random
import ./model

fn rows() -> List<RowId> { [RowId("a", "1"), RowId("a", "2"), RowId("b", "1")] }

fn entries() -> List<RowId> {
  [RowId("index", "red/a/1"), RowId("index", "red/a/2"), RowId("index", "blue/a/1")]
}

// Has an open client scan a tag, or put and delete a few entries.
fn Cluster.use_index(edit self, client: ClientId, edit rng: random.Rng) {
  if rng.chance(0.7) {
    return @scan(client, if rng.chance(0.7) { "red" } else { "blue" })
  }

  chosen = rng.sample(entries(), 1 + rng.below(entries().size))
  @commit(client, chosen.map(row => Write {
    row,
    change: if rng.chance(0.6) { :put("x") } else { :delete },
  }))
}

// Has an open client read a row, or commit to a few.
fn Cluster.use_rows(edit self, client: ClientId, hurries: Bool, edit rng: random.Rng) {
  if rng.chance(0.7) {
    return @read(client, rows()[rng.below(rows().size)], is_hurried: hurries and rng.chance(0.8))
  }

  chosen = rng.sample(rows(), 1 + rng.below(rows().size))
  @commit(client, chosen.map(row => Write { row, change: :put("{client} {row}") }))
}

// Sends a client's request, and usually delivers it and its reply. Copies of both stay in flight.
fn Cluster.exchange(edit self, client: ClientId, edit rng: random.Rng) {
  now = Duration.from_ms(rng.below(110))  // The clocks are all wrong.
  var next = @send(client, now)
  while next is some(message) and rng.chance(0.9) { next = @deliver(@repeat(message), now) }
}

// The three newest clients take turns at random, so the others have as good as crashed. Any message
// that was ever sent may turn up in between.
fn run_at_random(seed: Int, scans: Bool = false, hurries: Bool = false) -> Cluster {
  var rng = random.new(seed), cluster = Cluster.new(), decided = Map<Transaction, Outcome>()
  for step in 0..240 {
    if step % 12 == 0 { _ = cluster.add_client(30ms) }
    client = cluster.clients.size - 1 - rng.below(min(cluster.clients.size, 3))
    if cluster.clients[client].phase is :open(_) {
      if scans {
        cluster.use_index(client, edit rng)
      } else {
        cluster.use_rows(client, hurries, edit rng)
      }
    }

    cluster.exchange(client, edit rng)
    if rng.choice(cluster.in_flight.keys()) is some(late) { _ = cluster.deliver(late, 0ms) }

    for transaction in cluster.clients.filter_map(each_one => each_one.transaction()) {
      outcome = cluster.outcome(transaction)
      if decided.get(transaction) is some(earlier) { expect outcome == earlier }
      if outcome is some(latest) { decided[transaction] = latest }
    }
  }

  cluster
}

test "the rules hold in any order of delivery" (seed: Int) {
  model.expect_rules_hold(run_at_random(seed))
}

test "the rules hold in any order of delivery, when most reads are hurried" (seed: Int) {
  model.expect_rules_hold(run_at_random(seed, hurries: true))
}

test "in random runs, hurried reads pass writers that already have an earlier commit timestamp" {
  expect List
    .filled_by(40, seed => run_at_random(seed, hurries: true))
    .any(
      cluster => model.commits(cluster)
        .any(commit => cluster.clients.any(client => client.start() == commit.at))
    )
}

test "a scan lists just the entries in its snapshot, in any order of delivery" (seed: Int) {
  model.expect_rules_hold(run_at_random(seed, scans: true))
}

test "in random runs, scans meet leftovers, and find lists of every size" {
  clients = [1, 2, 3, 4, 5, 6, 7, 8].flat_map(seed => run_at_random(seed, scans: true).clients)
  expect clients.any(client => client.phase is :scanning(_, _) and client.obstacle is not none)
  for size in 0..=2 {
    expect clients.any(client => client.scans.any(scan => scan.documents.size == size))
  }
}

test "random runs reach commits, rollbacks by others and reads of committed rows" {
  clients = [1, 2, 3, 4, 5, 6, 7, 8].flat_map(seed => run_at_random(seed).clients)
  expect clients.any(client => client.phase is :committing(_, :done(:committed(_))))
  expect clients.any(client => client.setback is some(:refused(_, :newer_commit)))
  expect clients.any(client => client.setback is some(:gave_way(_, _)))
  expect clients.any(
    client => client.phase is :committing(_, :done(:rolled_back)) and client.setback is none
  )
  expect clients.any(client => client.reads.any(read => read.found is not none))
}

// Its claims are only about calls that return.
test "clear_leftover returns, from wherever a random run stops" {
  var cleared = 0
  for seed in 1..=8 {
    var cluster = run_at_random(seed)
    for client in 0..cluster.clients.size {
      met = copy cluster.clients[client].obstacle else continue
      clear_leftover(edit cluster, client, met, 1s)
      cleared += 1
    }

    model.expect_rules_hold(cluster)
  }

  expect cleared >= 8
}

test "get_by returns from wherever a random run stops, both by clearing a write and by passing it" {
  var cleared = 0, passed = 0
  for seed in 1..=120 {
    var cluster = run_at_random(seed, hurries: true)
    for client in 0..cluster.clients.size {
      met = copy cluster.clients[client].obstacle else continue
      if cluster.clients[client].phase is not :reading(_, _, :hurried) { continue }
      get_by(edit cluster, client, met, met.lock.since)
      if cluster.clients[client].phase is :reading(_, _, :past(_)) {
        passed += 1
      } else {
        cleared += 1
      }
    }

    model.expect_rules_hold(cluster)
  }

  expect cleared >= 3 and passed >= 1
}
