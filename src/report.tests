// Compares the printed report with a plain model, which runs each client's steps on a copy of its
// snapshot. The model shares no code with sessions, and takes no value from a client or a row.
import ./model
import ./replay { Story }
import ./samples
import ./scenario { Script }
import ./simulation

data Cell { value: Text?, writer: Text }
data Effects { read_lines: List<Text> = [], writes: Map<Text, Cell> = Map() }
data Commit { client: ClientId, at: Int, writes: Map<Text, Cell> }

fn play(script: Script, snapshot: Map<Text, Cell>) -> Effects {
  var lines = List<Text>(), writes = Map<Text, Cell>()
  writer = script.name
  for step in script.steps {
    match step {
      :get(row) => lines.push(read_line("{row}", writes.get("{row}") else snapshot.get("{row}")))
      :put(row, value) => writes["{row}"] = Cell { value, writer }
      :delete(row) => writes["{row}"] = Cell { value: none, writer }
      :tag(row, tag) => {
        before: Cell? = copy writes.get("{row}") else snapshot.get("{row}")
        lines.push(read_line("{row}", before))
        writes["{row}"] = Cell { value: tag, writer }
        if before?.value is some(value) and not value.has('/') {
          writes["index/{value}/{row}"] = Cell { value: none, writer }
        }

        writes["index/{tag}/{row}"] = Cell { value: "listed", writer }
      }
      :remove(row) => {
        before: Cell? = copy writes.get("{row}") else snapshot.get("{row}")
        lines.push(read_line("{row}", before))
        value = before?.value else continue
        writes["{row}"] = Cell { value: none, writer }
        if not value.has('/') { writes["index/{value}/{row}"] = Cell { value: none, writer } }
      }
      :find(tag) => lines.push(found_line(tag, listed(tag, snapshot, writes)))
      :retag(from, to) => {
        documents = listed(from, snapshot, writes)
        lines.push(found_line(from, documents))
        for row in documents {
          before: Cell? = copy writes.get(row) else snapshot.get(row)
          lines.push(read_line(row, before))
          if before?.value != from { continue }
          writes[row] = Cell { value: to, writer }
          writes["index/{from}/{row}"] = Cell { value: none, writer }
          writes["index/{to}/{row}"] = Cell { value: "listed", writer }
        }
      }
    }
  }

  Effects { read_lines: lines, writes }
}

fn read_line(row: Str, seen: Cell?) -> Text {
  cell = seen else return "read {row}: empty"
  value = cell.value else return "read {row}: deleted by {cell.writer}"
  "read {row} = {value}, from {cell.writer}"
}

fn listed(tag: Str, snapshot: Map<Text, Cell>, writes: Map<Text, Cell>) -> List<Text> {
  var rows = copy snapshot
  for row, cell in writes { rows[row] = cell }
  model.listed(tag, rows.filter((_, cell) => cell.value is not none).keys())
}

fn found_line(tag: Str, documents: [Text]) -> Text {
  "found {tag}: {if documents.is_empty() { "nothing" } else { documents.join(", ") }}"
}

fn snapshot_at(commits: [Commit], at: Int) -> Map<Text, Cell> {
  var rows = Map<Text, Cell>()
  for commit in commits.filter(each_one => each_one.at < at) {
    for row, cell in commit.writes { rows[row] = cell }
  }

  rows
}

// The oldest comes first.
fn play_commits(run: Simulation) -> List<Commit> {
  var commits = List<Commit>()
  for real in model.commits(run.cluster).sorted_by(each_one => each_one.at) {
    client = real.writer.client
    effects = play(run.scenario.scripts[client], snapshot_at(commits, real.writer.start))
    commits.push(Commit { client, at: real.at, writes: effects.writes })
  }

  commits
}

// Returns the indented lines that follow a heading.
fn section(report: Str, heading: Str) -> List<Text> {
  lines = report.lines()
  first = lines.find_where(line => line.starts_with(heading)) else return []
  rest = lines[first + 1..]
  size = rest.find_where(line => not line.starts_with("  ")) else rest.size
  rest[..size].map(line => "{line[2..]}")
}

test "each read or list that's printed comes from the snapshot or the client's writes" (seed: Int) {
  run = if each(false, true) { samples.run_hurried(seed) } else { samples.run(seed) }
  model.expect_rules_hold(run.cluster)
  (report, commits) = (describe(run), play_commits(run))
  for id, script in run.scenario.scripts {
    client = run.cluster.clients[id]
    printed = section(report, "{script.name}: ")
      .filter(line => line.starts_with("read ") or line.starts_with("found "))
    expected = play(script, snapshot_at(commits, client.start() else 0)).read_lines
    if run.hosts[id].crashed_at is not none and client.transaction() is none {
      expect printed.size <= expected.size and printed == expected[..printed.size]
    } else {
      expect printed == expected
    }
  }
}

test "a client commits just what its steps write, in the order that they first wrote it" (
  seed: Int,
) {
  run = samples.run(seed)
  commits = play_commits(run)
  for id, script in run.scenario.scripts {
    client = run.cluster.clients[id]
    if run.hosts[id].crashed_at is not none and client.transaction() is none { continue }
    expected = play(script, snapshot_at(commits, client.start() else 0)).writes
    expect client.writes.map(write => ("{write.row}", value_after(write.change)))
      == expected.map((row, cell) => (copy row, copy cell.value))
  }
}

// Maps each row that still has a provisional write to the client that left it.
fn holders(run: Simulation) -> Map<Text, ClientId> {
  var rows = Map<Text, ClientId>()
  for client in run.cluster.clients {
    transaction = client.transaction() else continue
    for write in client.writes {
      if run.cluster.record(write.row, transaction) is some(:provisional(_)) {
        rows["{write.row}"] = client.id
      }
    }
  }

  rows
}

test "the rows at the end are the last snapshot, and name their leftovers" (seed: Int) {
  run = samples.run(seed)
  (held, commits) = (holders(run), play_commits(run))
  var values = Map<Text, Text?>()
  for commit in commits {
    for row, cell in commit.writes { values[row] = cell.value }
  }

  var expected = List<Text>()
  for row in Set.of(values.keys() + held.keys()) {
    value: Text? = if values.has(row) { values[row] } else { none }
    line = if value is some(text) { "{row} = {text}" } else { "{row}: empty" }
    if held.get(row) is some(holder) {
      who = run.scenario.scripts[holder].name
      if commits.any(commit => commit.client == holder) {
        expected.push("{line}, in a committed leftover from {who}")
      } else {
        expected.push("{line}, under a leftover from {who}")
      }
    } else if value is not none {
      expected.push(line)
    }
  }

  expect section(describe(run), "Rows at the end:") == expected.sorted()
}

// Runs the scenario again with one more client, which reads every row afterward.
fn found_by_one_more_reader(run: Simulation) -> List<Text> {
  var scenario = copy run.scenario, reader = Script { name: "last", start: :afterward, steps: [] }
  for shard, held in run.cluster.shards {
    for name, _ in held.rows { reader.steps.push(:get(RowId(shard, name))) }
  }

  scenario.scripts.push(reader)
  sightings = model.sightings(simulation.run(scenario).hosts[run.hosts.size])
  expect sightings.size == reader.steps.size
  sightings.filter_map(sighting => "{sighting.row} = {try sighting.value}")
}

test "the values at the end are just those that one more reader would find" (seed: Int) {
  run = if each(false, true) { samples.run_crowded(seed) } else { samples.run(seed) }
  printed = section(describe(run), "Rows at the end:").map(line => "{line.cut(',').0}")
  expect printed.filter(line => not line.ends_with(": empty")).sorted()
    == found_by_one_more_reader(run).sorted()
}

// The first line about a client that started to commit, and then the lines about its rows.
fn expected_ending(names: [Text], story: Story) -> (Text, List<Text>) {
  var label = "undecided", completer: Text? = none, lines = List<Text>()
  for index, end in story.ends {
    credit = "by {names[end.by]} at {end.time.ms()}ms"
    if index == 0 {
      label = if end.outcome is :committed(_) { "committed" } else { "rolled back" }
      stamp = if end.outcome is :committed(at) { " at t{at}" } else { "" }
      lines.push("{end.row} decided {credit}: {label}{stamp}")
    } else if story.written.has(end.row) {
      lines.push("{end.row} finished {credit}")
    } else {
      continue
    }

    completer = names[end.by]
  }

  for row in story.leftovers() { lines.push("{row} still has its provisional write") }
  rest = match story.leftovers().size {
    0 => if completer is some(who) { "completed by {who}" } else { "with nothing written" }
    1 => "with 1 leftover"
    count => "with {count} leftovers"
  }

  ("{label}, {rest}", lines)
}

test "each timestamp, outcome and credit that's printed is what the messages show" (seed: Int) {
  run = if each(false, true) { samples.run_hurried(seed) } else { samples.run(seed) }
  (report, names) = (describe(run), run.scenario.scripts.map(script => copy script.name))
  var headlines = List<Text>()
  for id, story in replay.stories(run) {
    var (first, expected) = expected_ending(names, story)
    if run.cluster.clients[id].transaction() is none {
      first = if run.hosts[id].crashed_at is none { "read only" } else { "crashed early" }
    }

    if story.start is some(start) { expected.insert(0, "began at t{start}") }
    printed = section(report, "{names[id]}: ").filter(
      line => not ["read ", "found ", "gave up: ", "crashed "].any(word => line.starts_with(word))
    )
    expect report.lines().has("{names[id]}: {first}")
    expect printed == expected
    headlines.push(first)
  }

  counts = ["committed", "rolled back", "undecided", "crashed early", "read only"].map(
    label => "{headlines.count(line => line.starts_with(label))} {label}"
  )
  expect report.ends_with("\n\n{counts.join(", ")}\n")
}

test "the reason that's printed for giving up is the client's" (seed: Int) {
  run = samples.run(seed)
  (report, names) = (describe(run), run.scenario.scripts.map(script => copy script.name))
  for client in run.cluster.clients {
    expected: List<Text> = match client.setback {
      some(:refused(row, :newer_commit)) => [
        "gave up: an overlapping transaction had committed {row}",
      ]
      some(:refused(row, :already_rolled_back)) => [
        "gave up: it had already been rolled back on {row}",
      ]
      some(:gave_way(row, holder)) => [
        "gave up: {names[holder.client]} began earlier and was writing {row}",
      ]
      none => []
    }

    printed = section(report, "{names[client.id]}: ").filter(line => line.starts_with("gave up: "))
    expect printed == expected
  }
}

test "the made-up scenarios reach each kind of line in a report" {
  reports = List.filled_by(60, seed => describe(samples.run(seed))).join("")
  expect reports.contains(
    each(
      ": committed, with 1 leftover",
      ": rolled back, with 1 leftover",
      ": undecided, with 1 leftover",
      ": undecided, with nothing written",
      ": crashed early",
      ": read only",
      " = a/b, from ",
      " = listed, from ",
      ": deleted by ",
      "found a: nothing",
      "found a: b/c/d, c/d",
      "gave up: an overlapping ",
      "gave up: it had already ",
      " began earlier and ",
      ": empty, under a leftover",
      " = a, under a leftover",
      ": empty, in a committed leftover",
      " = listed, in a committed leftover",
    )
  )
}
