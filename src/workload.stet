// Makes up a scenario in which clients tag and check a few documents while things go wrong. It's
// written as text, so that the user can save it and edit it.
import random
import ./index { index_entry }
import ./network { Percent }
import ./terms { RowId }

pub type Count = Int where it >= 1, "has to be at least 1"

pub data Workload {
  seed: Int,
  clients: Count,
  documents: Count,
  crashes: Percent,
  queries: Percent = 0,
}

pub const tags: List<Text> = ["red", "green", "blue"]

const crash_points: List<Text> = [
  "after write",
  "before stamp",
  "before commit",
  "after commit",
  "before finish",
  "after finish",
]

pub fn scenario_text(workload: Workload) -> Text {
  var rng = random.new(workload.seed), used = Set<RowId>(), time = 0
  var text = "seed {workload.seed}\nlease 100\nlose 5%\nduplicate 5%\nstall 3% up to 400\n\n"
  for index in 0..workload.clients {
    name = "c{index + 1}"
    chosen = Set.of(List.filled_by(rng.between(1, 2), _ => document(rng.below(workload.documents))))
    used.add_all(chosen)
    is_writer = rng.chance(0.7)
    var steps =
      chosen.map(row => if is_writer { "tag {row} {pick(tags, edit rng)}" } else { check(row) })

    // A run without queries draws nothing for them, so that its seed keeps giving the same run.
    if workload.queries > 0 and rng.below(100) < workload.queries {
      steps.insert(0, query(is_writer, workload.documents, edit used, edit rng))
    }

    text.add("client {name} at {time}: {steps.join("; ")}\n")
    if rng.below(100) < workload.crashes {
      text.add(
        "crash {name} {if is_writer { pick(crash_points, edit rng) } else { "before finish" }}\n"
      )
    } else if is_writer and rng.chance(0.15) {
      text.add("delay {name} commit by {rng.between(50, 300)}\n")
    }

    time += rng.below(200)
  }

  // This one meets whatever is still left.
  text + "client sweeper afterward: {used.map(check).join("; ")}\n"
}

// This comes on top of a client's usual steps, so there's something to find even if all have one.
fn query(is_writer: Bool, documents: Count, edit used: Set<RowId>, edit rng: random.Rng) -> Text {
  if not is_writer { return "find {pick(tags, edit rng)}" }
  if rng.chance(0.5) {
    pair = rng.sample(tags, 2)
    return "retag {pair[0]} {pair[1]}"
  }

  row = document(rng.below(documents))
  used.add(row)
  "remove {row}"
}

// The documents are spread over two shards, and the index has a third.
fn document(index: Int) -> RowId {
  RowId(if index % 2 == 0 { "east" } else { "west" }, "doc{index + 1}")
}

// Reads a document, and then each index entry that it could have.
fn check(row: RowId) -> Text {
  "get {row}; {tags.map(tag => "get {index_entry(tag, row)}").join("; ")}"
}

fn pick(choices: [Text], edit rng: random.Rng) -> Text { choices[rng.below(choices.size)] }
