import ./model
import ./parse { parse }
import ./terms { Outcome }

// Every message takes 1 ms, unless the text says otherwise.
fn run_text(text: Str) -> Simulation {
  simulation = run(parse("latency 1 to 1\n{text}"))
  model.expect_rules_hold(simulation.cluster)
  expect simulation.cluster.in_flight.is_empty()
  simulation
}

fn Simulation.outcome(self, client: ClientId) -> Outcome? {
  @cluster.outcome(try @cluster.clients[client].transaction())
}

fn Simulation.seen_by(self, client: ClientId) -> Text {
  @hosts[client].session.sightings.map(sighting => copy sighting.value else "-").join(" ")
}

fn Simulation.resolvers(self, client: ClientId) -> Text {
  @hosts[client].resolutions
    .map(entry => "{entry.row}:{@scenario.scripts[entry.by].name}")
    .join(" ")
}

test "a client that's left alone commits and finishes its own rows" {
  simulation = run_text("""
    client ann at 0: put a/1 x; put b/1 y
    client bob afterward: get a/1; get b/1; get b/2
    """)
  expect simulation.outcome(0) == :committed(2)
  expect simulation.resolvers(0) == "a/1:ann b/1:ann"
  expect simulation.seen_by(1) == "x y -"
}

test "a reader that began before a commit doesn't see it, however late it reads" {
  simulation = run_text("""
    client ann at 0: put a/1 x
    client bob at 1: get b/1; get b/2; get b/3; get b/4; get b/5; get a/1
    """)
  expect simulation.outcome(0) == :committed(3)
  expect simulation.seen_by(1) == "- - - - - -"
}

test "of two writers that take the same rows in opposite orders, the older commits" {
  simulation = run_text("""
    client ann at 0: put a/1 ann; put b/1 ann
    client bob at 0: put b/1 bob; put a/1 bob
    client cy afterward: get a/1; get b/1
    """)
  expect simulation.outcome(1) == :rolled_back
  expect simulation.seen_by(2) == "ann ann"
}

test "overlapping writers of different rows both commit, even if each read the other's" {
  simulation = run_text("""
    client ann at 0: get b/1; put a/1 x
    client bob at 0: get a/1; put b/1 y
    client cy afterward: get a/1; get b/1
    """)
  expect simulation.seen_by(2) == "x y"
}
