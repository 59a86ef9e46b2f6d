// Makes up scenarios for tests. Unlike the random command's, these have every kind of step and
// fault, and names that could be mistaken for each other.
import random
import ./faults { Kind }
import ./parse { parse }
import ./simulation { Simulation }

const documents: List<Text> = ["d/1", "b/c/d", "c/d"]
const entries: List<Text> = ["index/a/d/1", "index/a/b/c/d", "index/q/c/d"]
const tags: List<Text> = ["a", "q"]
const values: List<Text> = ["a", "x", "a/b"]

const other_kinds = Kind.all.filter(kind => kind != :scan)

const weather: List<Text> = [
  "",
  "latency 0 to 0",
  "latency 1 to 1",
  "lose 10%\nduplicate 10%\nstall 5% up to 300",
  "lose 40%\nduplicate 60%\nstall 30% up to 900",
  "down shard index from 60 to 300\ndown oracle from 320 to 400",
]

pub fn run(seed: Int) -> Simulation { simulation.run(parse(scenario_text(seed)), is_traced: true) }

pub fn scenario_text(seed: Int) -> Text {
  var rng = random.new(seed), query_rng = random.new(~seed), time = 0
  var text = "seed {seed}\nlease {pick(["0", "8", "40", "200"], edit rng)}\n"
  text.add("{pick(weather, edit rng)}\n")

  // No `put` or `delete` names the other rows, so that the index has to agree with them.
  plain = rng.sample(documents, 1) + rng.sample(entries, 1)
  for client in 0..12 {
    start = if rng.chance(0.15) { "afterward" } else { "at {time}" }
    var steps = List.filled_by(rng.between(1, 4), _ => step(plain, edit rng))
    while query_rng.chance(0.4) {
      steps.insert(query_rng.between(0, steps.size), query(edit query_rng))
    }

    text.add("client c{client} {start}: {steps.join("; ")}\n")
    for _ in 0..rng.below(3) { text.add("{fault("c{client}", other_kinds, edit rng)}\n") }
    if query_rng.chance(0.3) { text.add("{fault("c{client}", [:scan], edit query_rng)}\n") }
    time += rng.below(80)
  }

  text + hurry_lines(edit rng)
}

// Half of the runs have none. In the others, about half of the clients hurry.
fn hurry_lines(edit rng: random.Rng) -> Text {
  if rng.chance(0.5) { return "" }
  List.filled_by(12, client => if rng.chance(0.5) { "hurry c{client}\n" } else { "" }).join("")
}

// Each client reads one of three rows and writes the others, so it often meets the same holder
// twice. Many replies come late, or more than once.
pub fn run_crowded(seed: Int) -> Simulation {
  var rng = random.new(seed)
  var text = "seed {seed}\nlease {pick(["20", "60", "200"], edit rng)}\n"
  text.add("latency 1 to 1\nduplicate 80%\nstall 40% up to 60\n")
  for client in 0..12 {
    rows = rng.sample(documents, 3)
    text.add("client c{client} at {client * 25}: get {rows[0]}; put {rows[1]} x; put {rows[2]} x\n")
    if rng.chance(0.6) {
      text.add("crash c{client} {pick(["before", "after"], edit rng)} commit\n")
    }
  }

  simulation.run(parse(text + hurry_lines(edit rng)), is_traced: true)
}

// Commits are slow and everyone starts with a hurried `get`, so many writers are passed after
// they've taken their commit timestamp. The other steps then act on what those reads found.
pub fn run_hurried(seed: Int) -> Simulation {
  var rng = random.new(seed)
  var text = "seed {seed}\nlease {pick(["60", "400"], edit rng)}\n{pick(weather, edit rng)}\n"
  for client in 0..12 {
    gets = rng.sample(documents + entries, 3).map(row => "get {row}").join("; ")
    last = if rng.chance(0.3) {
      query(edit rng)
    } else {
      "tag {pick(documents, edit rng)} {pick(tags, edit rng)}"
    }

    text.add("client c{client} at {client * 40}: {gets}; {last}\nhurry c{client}\n")
    text.add("delay c{client} commit by {rng.below(100)}\n")
    if rng.chance(0.3) { text.add("{fault("c{client}", other_kinds, edit rng)}\n") }
  }

  simulation.run(parse(text), is_traced: true)
}

// `plain` is a document and then an index entry, which can't be tagged.
fn step(plain: [Text], edit rng: random.Rng) -> Text {
  match rng.below(10) {
    0..=3 => "get {pick(documents + entries, edit rng)}"
    4..=6 => "tag {pick(documents + plain[..1], edit rng)} {pick(tags, edit rng)}"
    7..=8 => "put {pick(plain, edit rng)} {pick(values, edit rng)}"
    else => "delete {pick(plain, edit rng)}"
  }
}

// These often write nothing, so they come on top of the other steps, which keep the run busy.
fn query(edit rng: random.Rng) -> Text {
  match rng.below(4) {
    0 => "remove {pick(documents, edit rng)}"
    1 => "retag {pick(tags, edit rng)} {pick(tags, edit rng)}"
    else => "find {pick(tags, edit rng)}"
  }
}

fn fault(client: Str, kinds: [Kind], edit rng: random.Rng) -> Text {
  request = kinds[rng.below(kinds.size)].name
  match rng.below(4) {
    0 => "crash {client} before {request}"
    1 => "crash {client} after {request}"
    2 => "delay {client} {request} by {rng.below(150)}"
    else => "repeat {client} {request} after {rng.below(150)}"
  }
}

fn pick(choices: [Text], edit rng: random.Rng) -> Text { choices[rng.below(choices.size)] }
