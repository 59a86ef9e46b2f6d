import ./model
import ./parse { parse }
import ./replay
import ./samples
import ./scenario { Script }
import ./session { Step }
import ./terms { Outcome }

// Every message takes 1 ms, unless the text says otherwise.
fn run_text(text: Str) -> Simulation {
  simulation = run(parse("latency 1 to 1\n{text}"))
  model.expect_rules_hold(simulation.cluster)
  expect simulation.cluster.in_flight.is_empty()
  simulation
}

fn Simulation.outcome(self, client: ClientId) -> Outcome? {
  @cluster.outcome(try @cluster.clients[client].transaction())
}

fn Simulation.seen_by(self, client: ClientId) -> Text {
  model.sightings(@hosts[client]).map(sighting => copy sighting.value else "-").join(" ")
}

fn Simulation.resolvers(self, client: ClientId) -> Text {
  @hosts[client].resolutions
    .map(entry => "{entry.row}:{@scenario.scripts[entry.by].name}")
    .join(" ")
}

test "a client that's left alone commits and finishes its own rows" {
  simulation = run_text("""
    client ann at 0: put a/1 x; put b/1 y
    client bob afterward: get a/1; get b/1; get b/2
    """)
  expect simulation.outcome(0) == :committed(2)
  expect simulation.resolvers(0) == "a/1:ann b/1:ann"
  expect simulation.seen_by(1) == "x y -"
}

test "a reader that began before a commit doesn't see it, however late it reads" {
  simulation = run_text("""
    client ann at 0: put a/1 x
    client bob at 1: get b/1; get b/2; get b/3; get b/4; get b/5; get a/1
    """)
  expect simulation.outcome(0) == :committed(3)
  expect simulation.seen_by(1) == "- - - - - -"
}

test "of two writers that take the same rows in opposite orders, the older commits" {
  simulation = run_text("""
    client ann at 0: put a/1 ann; put b/1 ann
    client bob at 0: put b/1 bob; put a/1 bob
    client cy afterward: get a/1; get b/1
    """)
  expect simulation.outcome(1) == :rolled_back
  expect simulation.seen_by(2) == "ann ann"
}

test "overlapping writers of different rows both commit, even if each read the other's" {
  simulation = run_text("""
    client ann at 0: get b/1; put a/1 x
    client bob at 0: get a/1; put b/1 y
    client cy afterward: get a/1; get b/1
    """)
  expect simulation.seen_by(2) == "x y"
}

test "a value with a slash isn't taken for a tag, whose entry would be another document's" {
  simulation = run_text("""
    client ann afterward: tag b/c/d a
    client bob afterward: put c/d a/b
    client cy afterward: tag c/d q
    client di afterward: get b/c/d; get index/a/b/c/d; get c/d; get index/q/c/d
    """)
  expect simulation.seen_by(3) == "a listed q listed"
}

test "put and delete leave the index alone" {
  (step, value) = each(("delete d/1", "-"), ("put d/1 blue", "blue"))
  simulation = run_text("""
    client ann afterward: tag d/1 red
    client bob afterward: {step}
    client cy afterward: get d/1; get index/red/d/1; get index/blue/d/1
    """)
  expect simulation.seen_by(2) == "{value} listed -"
}

test "an index entry can be repaired by hand" {
  simulation = run_text("""
    client ann afterward: tag d/1 red
    client bob afterward: put d/1 blue
    client cy afterward: delete index/red/d/1; put index/blue/d/1 listed
    client di afterward: get d/1; get index/red/d/1; get index/blue/d/1
    """)
  expect simulation.seen_by(3) == "blue - listed"
}

test "retag moves what the client has just tagged, and sees what an earlier retag moved" {
  simulation = run_text("""
    client ann afterward: tag d/1 red
    client bob afterward: tag d/2 red; retag red blue; retag blue green; retag red pink
    client cy afterward: get d/1; get d/2; get index/green/d/1; get index/blue/d/1
    """)
  expect simulation.seen_by(1) == "- red red blue blue"
  expect simulation.seen_by(2) == "green green listed -"
}

test "a retag to the same tag writes the document, and keeps its entry" {
  simulation = run_text("""
    client ann afterward: tag d/1 red
    client bob afterward: retag red red
    client cy afterward: get d/1; get index/red/d/1
    """)
  expect simulation.resolvers(1) == "d/1:bob index/red/d/1:bob"
  expect simulation.seen_by(2) == "red listed"
}

// Every point at which a client that writes three rows can crash, and what a reader then sees.
table CrashPoint | words: Str         | seen: Str {
  first_write    | "after write a/1"  | "- - -"
  second_write   | "after write b/1"  | "- - -"
  third_write    | "after write c/1"  | "- - -"
  stamp          | "after stamp"      | "- - -"
  before_commit  | "before commit"    | "- - -"
  commit         | "after commit"     | "x y z"
  first_finish   | "after finish b/1" | "x y z"
  second_finish  | "after finish c/1" | "x y z"
}

test "wherever a client crashes, a reader sees all of its writes or none" {
  point = each(CrashPoint.all)
  simulation = run_text("""
    client ann at 0: put a/1 x; put b/1 y; put c/1 z
    client bob at 30: get {each("a/1", "b/1", "c/1")}; get a/1; get b/1; get c/1
    crash ann {point.words}
    """)
  expect simulation.seen_by(1)[2..] == point.seen
  expect simulation.cluster.shards.all((_, shard) => shard.rows.all((_, row) => row.lock is none))
}

test "a reader that crashes while it cleans up leaves the rest to the next one" {
  simulation = run_text("""
    client ann at 0: put a/1 x; put b/1 y
    client bob at 30: get b/1
    client cy afterward: get b/1
    crash ann before commit
    crash bob before finish
    """)
  expect simulation.resolvers(0) == "a/1:bob b/1:cy"
  expect simulation.seen_by(2) == "-"
}

test "a writer clears an abandoned write too" {
  simulation = run_text("""
    client ann at 0: put a/1 x; put b/1 y
    client bob at 200: put b/1 z
    client cy afterward: get a/1; get b/1
    crash ann before commit
    """)
  expect simulation.resolvers(0) == "a/1:bob b/1:bob"
  expect simulation.seen_by(2) == "- z"
}

test "an \"undecided\" that comes after the lease doesn't stop a writer from clearing the write" {
  // Bob asks within the lease and hears after it, either before or after he asks for a rollback.
  simulation = run_text("""
    lease 20
    client ann at 0: put a/1 x; put b/1 y
    client bob at 10: put b/1 z
    crash ann before commit
    delay bob consult by {each(12, 20)}
    delay bob rollback by 20
    """)
  expect simulation.cluster.clients[1].setback is none
  expect simulation.resolvers(0) == "a/1:bob b/1:bob"
  expect simulation.outcome(1) is some(:committed(_))
}

test "a reader asks for a rollback as soon as the write is a lease old" {
  // Ann's write lands at 3 ms, and Bob hears of it 4 ms after he starts. If that's still within
  // the lease, he spends a round trip on consulting first.
  (start, decided) = each((98, 105ms), (99, 104ms))
  simulation = run_text("""
    client ann at 0: put a/1 x
    client bob at {start}: get a/1
    crash ann before commit
    """)
  expect simulation.hosts[0].resolutions[0].time == decided
}

// Ann writes that many rows. Around the end of her lease, a new reader comes every millisecond.
fn outcome_among_readers(rows: Size, lease: Int, settings: Str) -> Outcome? {
  steps = List.filled_by(rows, row => "put a/{row} x").join("; ")
  var text = "{settings}\nlease {lease}\nclient ann at 0: {steps}\n"
  for time in max(lease - 20, 0)..lease + 20 { text.add("client r{time} at {time}: get a/0\n") }
  run_text(text).outcome(0)
}

test "a lease of more than a round trip for each row, and one more, is long enough" (seed: Int) {
  (rows, (least, most)) = (each(1, 30), each((0, 1), (1, 5), (5, 5)))
  lease = 2 * most * (rows + 1) + 1
  expect outcome_among_readers(rows, lease, "seed {seed}\nlatency {least} to {most}")
    is some(:committed(_))
}

test "a lease isn't renewed, so with just a round trip for each row, a writer can be rolled back" {
  rows = each(1, 30)
  expect outcome_among_readers(rows, 10 * rows + 1, "latency 5 to 5") == :rolled_back
}

test "a slow commit is waited for within its lease, and can't revive the transaction after it" {
  (delay, outcome, seen) = each((50, Outcome.committed(2), "y"), (300, Outcome.rolled_back, "-"))
  simulation = run_text("""
    client ann at 0: put a/1 x; put b/1 y
    client bob at 20: get b/1
    delay ann commit by {delay}
    """)
  expect simulation.cluster.clients[0].phase is :committing(_, :done(told)) and told == outcome
  expect simulation.seen_by(1) == seen
}

test "late copies of a transaction's writes can't revive it, or lock its rows again" {
  simulation = run_text("""
    client ann at 0: put a/1 x; put b/1 y
    client bob at 20: get b/1
    client cy afterward: get a/1; get b/1
    crash ann after commit
    delay ann commit by 600
    repeat ann write after 500
    """)
  expect simulation.resolvers(0) == "a/1:bob b/1:bob"
  expect simulation.seen_by(2) == "- -"
}

test "a write that first arrives after the rollback is a leftover like any other" {
  simulation = run_text("""
    client ann at 0: put a/1 x; put b/1 y
    client bob at 20: get a/1
    client cy afterward: get b/1
    delay ann write b/1 by 500
    crash ann after write b/1
    """)
  expect simulation.resolvers(0) == "a/1:bob b/1:cy"
  expect simulation.seen_by(2) == "-"
}

test "a lone writer commits through any weather" {
  weather = each(
    "lose 90%",
    "duplicate 100%",
    "stall 100% up to 5000",
    "latency 0 to 0",
    "down oracle from 3 to 900",
    "down shard b from 0 to 10000000",
  )
  simulation = run_text("""
    client ann at 0: put a/1 x; put b/1 y
    client bob afterward: get a/1; get b/1
    {weather}
    """)
  expect simulation.resolvers(0) == "a/1:ann b/1:ann"
  expect simulation.seen_by(1) == "x y"
}

test "a reader doesn't guess while the deciding row's shard is down" {
  simulation = run_text("""
    client ann at 0: put a/1 x; put b/1 y
    client bob at 20: get b/1
    crash ann before finish
    down shard a from 15 to 1000
    """)
  expect simulation.seen_by(1) == "y"
  expect simulation.hosts[0].resolutions[1].time > 1000ms
}

test "nothing commits while the oracle is down" {
  simulation = run_text("client ann at 0: put a/1 x\ndown oracle from 3 to 900")
  expect simulation.outcome(0) == :committed(2)
  expect simulation.hosts[0].resolutions[0].time > 900ms
}

// Ann has taken t2 by the time that Cy begins at t3, and her commit lands at 29 ms.
fn run_passing(steps: Str, extra: Str = "") -> Simulation {
  run_text("""
    client ann at 0: put a/1 x; put b/1 y
    client cy at 10: {steps}
    client di afterward: get a/1; get b/1
    delay ann commit by 20
    hurry cy
    {extra}
    """)
}

test "a reader that has passed one of a transaction's writes sees none, even after the commit" {
  simulation = run_passing("get a/1; get b/1", "delay cy read b/1 by {each(0, 10, 50)}")
  expect simulation.seen_by(1) == "- -"
  expect simulation.seen_by(2) == "x y"
}

test "a reader that has passed a write can't overwrite it unseen once it's committed" {
  simulation = run_passing("get b/1; put b/1 z", "delay cy write by 50")
  expect simulation.cluster.clients[1].setback is some(:refused(_, :newer_commit))
  expect simulation.seen_by(2) == "x y"
}

test "a reader that waits agrees with the timestamp that a passed writer commits at" {
  (start, seen) = each((9, "- -"), (11, "y x"))
  simulation = run_passing("get a/1", "client ed at {start}: get b/1; get a/1")
  expect simulation.seen_by(3) == seen
}

test "find agrees with a hurried get that passed the entry" {
  simulation = run_text("""
    client ann at 0: tag d/1 red
    client cy at 12: get index/red/d/1; find red; get d/1
    delay ann commit by 20
    hurry cy
    """)
  expect simulation.outcome(0) == :committed(3)
  expect simulation.seen_by(1) == "- -"
  expect simulation.cluster.clients[1].scans[0].documents.is_empty()
}

test "a stream of hurried readers neither holds a writer up nor rolls it back" {
  readers = List.filled_by(60, time => "client r{time} at {time}: get b/1\nhurry r{time}")
  simulation = run_passing("get a/1", readers.join("\n"))
  expect simulation.hosts[0].resolutions[0].time == 29ms
  expect simulation.resolvers(0).starts_with("a/1:ann ")
  expect simulation.seen_by(2) == "x y"
}

test "a hurried get is never idle, and never asks twice, whatever the writers do" (
  seed: Int,
  start: u8,
) {
  var scenario = parse("{samples.scenario_text(seed)}lease 2000")
  scenario.network = parse("latency 1 to 1").network
  steps =
    scenario.scripts.flat_map(script => script.steps.filter_map(step => Step.get(try step.row())))
  (reader, began) = (scenario.scripts.size, Duration.from_ms(3 * Int(start)))
  scenario.scripts.push(Script { name: "cy", start: :at(began), steps, is_hurried: true })
  simulation = run(scenario, is_traced: true)
  expect model.sightings(simulation.hosts[reader]).size == steps.size

  own = simulation.trace.filter(
    passage => passage.message is :request(client, _) | :reply(client, _) and client == reader
  )
  for index, passage in own {
    expect passage.time == began + 1ms * (index + 1)
    if passage.message is :reply(_, :may_pass(holder, at)) {
      expect own[index - 2].message is :reply(_, :read(row, _, :blocked(_)))
        and own[index + 1].message == :request(reader, :row(row, :read_past(holder, at)))
    }
  }
}

// The documents that rule 4 of NOTES.md covers.
fn indexed_documents(scenario: Scenario) -> List<RowId> {
  steps = scenario.scripts.flat_map(script => copy script.steps)
  tagged = steps.filter_map(step => if step is :tag(row, _) { copy row } else { none })
  tagged.filter(document => steps.all(step => match step {
    :get(_) | :tag(_, _) | :remove(_) | :find(_) | :retag(_, _) => true
    :put(row, _) | :delete(row) => row != document and tag_listing(row, document) is none
  }))
}

// Returns none unless the row is one of the document's index entries.
fn tag_listing(row: RowId, document: RowId) -> Text? {
  (tag, rest) = row.name().cut('/')
  if row.shard() == "index" and rest == "{document}" { tag } else { none }
}

test "in every snapshot, a document that's not written by hand is listed under its tag alone" (
  seed: Int,
) {
  simulation = if each(false, true) { samples.run_hurried(seed) } else { samples.run(seed) }
  commits = model.commits(simulation.cluster)
  for commit in commits {
    rows = model.snapshot(commits, commit.at + 1)
    present = rows.keys().filter(row => rows[row].change is :put(_))
    for document in indexed_documents(simulation.scenario) {
      listed = present.filter_map(row => tag_listing(row, document))
      if rows.get(document)?.change is some(:put(tag)) {
        expect listed == [tag]
      } else {
        expect listed.is_empty()
      }
    }
  }
}

test "nobody else asks to roll a transaction back within its lease" (seed: Int) {
  simulation = samples.run(seed)
  stories = replay.stories(simulation)
  for passage in simulation.trace {
    :request(by, :row(_, :decide(about, :rolled_back))) = passage.message else continue
    if by != about.client {
      first_write = stories[about.client].written[about.deciding_row]
      expect passage.time >= first_write + simulation.scenario.lease
    }
  }
}

// The holder was undecided when its write first stopped the client's. The client heard so within
// the lease, and had heard of no decision.
fn expect_was_writing(simulation: Simulation, holder: Transaction, row: RowId, client: ClientId) {
  story = replay.stories(simulation)[holder.client]
  heard = simulation.trace.filter(
    passage => passage.fate == :delivered and passage.message is :reply(to, _) and to == client
  )
  met = heard.find_where(
    passage => passage.message is :reply(_, :wrote(id, _, :blocked(lock)))
      and id == row
      and lock.holder == holder
  ) else panic("the client never met that write")
  expect story.ends.all(end => end.time >= heard[met].time)

  wait = heard[met..].find_where(
    passage => passage.message == :reply(client, :verdict(holder, none))
  ) else panic("the client never heard that it was undecided")
  expect heard[met + wait].time < story.written[row] + simulation.scenario.lease
  expect not heard[..met + wait].any(
    passage => passage.message is :reply(_, :verdict(about, some(_))) and about == holder
  )
}

test "a client only gives up for the reason that it gives" (seed: Int) {
  simulation = if each(false, true) { samples.run_crowded(seed) } else { samples.run(seed) }
  stories = replay.stories(simulation)
  for client in simulation.cluster.clients {
    mine = client.transaction() else continue
    decision = stories[client.id].ends.first()
    match client.setback {
      some(:refused(row, :newer_commit)) => expect stories.any(
        story => story.ends.any(
          end => end.row == row and end.outcome is :committed(at) and at >= mine.start
        )
      )
      some(:refused(_, :already_rolled_back)) =>
        expect decision?.outcome == :rolled_back and decision?.by != client.id
      some(:gave_way(row, holder)) => {
        expect holder.start < mine.start and stories[holder.client].written.has(row)
        expect_was_writing(simulation, holder, row, client.id)
      }
      none => expect decision?.outcome != :rolled_back or decision?.by != client.id
    }
  }
}

test "each client that doesn't crash reaches its end, and no session is kept" (seed: Int) {
  simulation = samples.run(seed)
  for id, script in simulation.scenario.scripts {
    expect simulation.hosts[id].application is :over(_, _)
    if simulation.hosts[id].crashed_at is not none { continue }
    phase = simulation.cluster.clients[id].phase

    // Whether some steps write depends on what they read. report.tests checks that they do.
    has_written = not simulation.cluster.clients[id].writes.is_empty()
    if script.steps.any(step => step is :put(_, _) | :delete(_) | :tag(_, _)) { expect has_written }
    if script.steps.all(step => step is :get(_) | :find(_)) { expect not has_written }
    if not has_written {
      expect phase is :open(_)
    } else {
      expect phase is :committing(_, :done(_))
      expect replay.stories(simulation)[id].leftovers().is_empty()
    }
  }
}

test "in the made-up scenarios, others decide and finish transactions, and clients give up" {
  var decided = 0, finished = 0, setbacks = 0
  for seed in 0..20 {
    simulation = samples.run(seed)
    setbacks += simulation.cluster.clients.count(client => client.setback is not none)
    for id, story in replay.stories(simulation) {
      if story.ends.first() is some(end) and end.by != id { decided += 1 }
      if story.ends.last() is some(end) and end.by != id and end.outcome is :committed(_) {
        finished += 1
      }
    }
  }

  expect decided >= 5 and finished >= 5 and setbacks >= 5
}

test "in the hurried scenarios, many commits move up to a reader's timestamp" {
  var moved = 0
  for seed in 0..20 {
    cluster = samples.run_hurried(seed).cluster
    moved += model.commits(cluster)
      .count(commit => cluster.clients.any(client => client.start() == commit.at))
  }

  expect moved >= 15
}
