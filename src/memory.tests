// Checks that what a finished run holds is in proportion to its report. slow/memory.sh measures
// the built program.
import sim
import ./parse { parse }
import ./report
import ./simulation { Simulation }

type Query = find | retag | retag_in_place | find_twice | retag_and_find
type Fate = commits | loses_a_conflict | crashes_reading | crashes_committing
data Visitor { query: Query, fate: Fate }
type Visitors = List<Visitor> where 1 <= it.size <= 3

fn Query.steps(self) -> Text {
  match self {
    :find => "find red"
    :retag => "retag red blue"
    :retag_in_place => "retag red red"
    :find_twice => "find red; find red"
    :retag_and_find => "retag red blue; find blue"
  }
}

// A rival writes the first document while the visitor is reading the rest.
fn Fate.lines(self, name: Str, start: Int, first: Str) -> Text {
  match self {
    :commits => ""
    :loses_a_conflict => "client {name}-rival at {start + 20}: tag {first} red\n"
    :crashes_reading => "crash {name} before read\n"
    :crashes_committing => "crash {name} before write\n"
  }
}

// A copy allocates all that the run holds, apart from what's shared and any spare room.
fn held_bytes(run: Simulation) -> Int {
  var copies = List<Simulation>()
  sim.bytes_allocated(() => copies.push(run))
}

// A line may stand for a new row and three writes, but a document in a list is only a reference.
fn allowed_bytes(run: Simulation) -> Int {
  text = report.describe(run)
  700 * text.count("\n") + 32 * text.count(", docs/")
}

test "whatever clients do with a long list, a run holds no more than its report accounts for" (
  visitors: Visitors,
) {
  set_time_limit(120s)
  documents = List.filled_by(200, index => "docs/{index}")
  var text = "client ann at 0: {documents.map(document => "tag {document} red").join("; ")}\n"
  before = simulation.run(parse(text))
  for index, visitor in visitors {
    start = 20_000 * (index + 1)
    text.add("client c{index} at {start}: {visitor.query.steps()}\n")
    text.add(visitor.fate.lines("c{index}", start, documents[0]))
  }

  after = simulation.run(parse(text))
  expect held_bytes(after) - held_bytes(before) <= allowed_bytes(after) - allowed_bytes(before)
}
