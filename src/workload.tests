import ./model
import ./parse { parse }
import ./simulation { Simulation }

fn run_workload(workload: Workload, more: Str) -> Simulation {
  simulation.run(parse(scenario_text(workload) + more))
}

// In a snapshot, a document is listed under its own tag and no other.
fn expect_index_agrees(run: Simulation) {
  for host in run.hosts {
    seen = Map.of(model.sightings(host), sighting => (sighting.row, sighting.value))
    for row, value in seen {
      for tag in tags {
        if seen.get(index_entry(tag, row)) is some(entry) {
          expect (entry is not none) == (value == tag)
        }
      }
    }
  }
}

// Each client that's alive gets to its end, and the sweeper leaves no leftovers.
fn expect_nothing_is_stuck(run: Simulation) {
  for client in run.cluster.clients {
    if run.hosts[client.id].crashed_at is none {
      expect client.phase is :open(_) | :committing(_, :done(_))
    }
  }

  expect run.cluster.shards.all((_, shard) => shard.rows.all((_, row) => row.lock is none))
}

table Weather | lines: Str {
  usual       | ""
  no_lease    | "lease 0"
  slow        | "latency 20 to 90\nlease 2000"
  stormy      | "lose 40%\nduplicate 60%\nstall 30% up to 900"
  outages     | "down shard index from 150 to 600\ndown oracle from 700 to 900"
}

test "the rules hold in a random run" (
  seed: Int,
  crashes: Percent,
  share: Percent,
  weather: Weather,
) {
  queries: Percent = each(0, share)
  run = run_workload(Workload { seed, clients: 14, documents: 3, crashes, queries }, weather.lines)
  model.expect_rules_hold(run.cluster)
  expect_index_agrees(run)
  expect_nothing_is_stuck(run)
}

test "as many clients get a query as was asked, and some of those crash or are delayed" {
  (queries, least, most) = each((0, 0, 0), (30, 250, 350), (100, 1000, 1000))
  text = scenario_text(Workload { seed: 1, clients: 1000, documents: 3, crashes: 30, queries })
  scripts = parse(text).scripts
    .filter(script => script.steps.any(step => step is :find(_) | :remove(_) | :retag(_, _)))
  expect least <= scripts.size <= most
  if queries == 0 { return }
  for word in [": find ", ": remove ", ": retag "] { expect text.contains(word) }
  faults = scripts.flat_map(script => copy script.faults)
  expect faults.any(fault => fault.effect is :crash_after)
  expect faults.any(fault => fault.effect is :delay(_))
}

test "the sweeper reads every document that a step names" (seed: Int) {
  text = scenario_text(Workload { seed, clients: 10, documents: 100, crashes: 0, queries: 100 })
  scripts = parse(text).scripts
  for step in scripts.flat_map(script => copy script.steps) {
    if step.row() is some(row) { expect scripts[10].steps.has(:get(row)) }
  }
}

test "as many clients are set to crash as was asked" {
  (crashes, least, most) = each((0, 0, 0), (60, 550, 650), (100, 1000, 1000))
  text =
    scenario_text(Workload { seed: 1, clients: 1000, documents: 3, crashes, queries: each(0, 100) })
  expect least <= text.lines().count(line => line.starts_with("crash ")) <= most
}

test "a random run has commits and rollbacks that others complete" {
  run = run_workload(Workload { seed: 1, clients: 60, documents: 3, crashes: 30 }, "")
  outcomes = run.cluster.clients.filter_map(client => {
    last = try run.hosts[client.id].resolutions.last()
    if last.by == client.id { none } else { run.cluster.outcome(try client.transaction()) }
  })

  expect outcomes.any(outcome => outcome is :committed(_))
  expect outcomes.has(:rolled_back)
}
