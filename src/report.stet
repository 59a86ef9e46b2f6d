// Says how each transaction ended, who completed it, and what the rows hold at the end.
import ./client { Setback }
import ./index { Document }
import ./row { Row }
import ./session { Sighting, value_after }
import ./simulation { Simulation }
import ./terms { ClientId, Outcome, RowId, Transaction }

table Ending  | label: Str {
  committed   | "committed"
  rolled_back | "rolled back"
  undecided   | "undecided"
  cut_short   | "crashed early"  // It hadn't started to commit.
  read_only   | "read only"
}

pub fn describe(run: Simulation) -> Text {
  var text = ""
  for client in 0..run.hosts.size {
    text.add("{name(run, client)}: {headline(run, client)}\n")
    for line in details(run, client) { text.add("  {line}\n") }
  }

  rows = row_lines(run)
  if not rows.is_empty() { text.add("\nRows at the end:\n") }
  for line in rows { text.add("  {line}\n") }
  text.add("\n{totals(run)}\n")
  text
}

pub fn name(run: Simulation, client: ClientId) -> Str { run.scenario.scripts[client].name }

fn ending(run: Simulation, client: ClientId) -> Ending {
  transaction = run.cluster.clients[client].transaction() else {
    return if run.hosts[client].crashed_at is none { :read_only } else { :cut_short }
  }

  match run.cluster.outcome(transaction) {
    some(:committed(_)) => :committed
    some(:rolled_back) => :rolled_back
    none => :undecided
  }
}

fn headline(run: Simulation, client: ClientId) -> Text {
  label = ending(run, client).label
  transaction = run.cluster.clients[client].transaction() else return label
  left = leftovers(run, transaction)
  if not left.is_empty() {
    return "{label}, with {left.size.with_noun("leftover", "leftovers")}"
  }

  // It's complete once it has been decided and its last provisional write is gone.
  if run.hosts[client].resolutions.last() is some(entry) {
    "{label}, completed by {name(run, entry.by)}"
  } else {
    "{label}, with nothing written"
  }
}

fn leftovers(run: Simulation, transaction: Transaction) -> List<RowId> {
  rows = run.cluster.clients[transaction.client].writes.map(write => write.row)
  rows.filter(row => run.cluster.record(row, transaction) is some(:provisional(_)))
}

fn details(run: Simulation, client: ClientId) -> List<Text> {
  node = run.cluster.clients[client]
  var lines = List<Text>()
  if node.start() is some(start) { lines.push("began at t{start}") }
  for observation in run.hosts[client].observations() {
    lines.push(match observation {
      :read(sighting) => sighting_line(run, sighting)
      :found(finding) => "found {finding.tag}: {list_text(finding.documents)}"
    })
  }

  if node.setback is some(setback) { lines.push("gave up: {reason(run, setback)}") }
  if run.hosts[client].crashed_at is some(time) { lines.push("crashed at {time.ms()}ms") }
  if node.transaction() is some(transaction) { lines.append(resolution_lines(run, transaction)) }
  lines
}

fn sighting_line(run: Simulation, sighting: Sighting) -> Text {
  match (sighting.value, sighting.writer) {
    (some(value), some(writer)) => "read {sighting.row} = {value}, from {name(run, writer)}"
    (none, some(writer)) => "read {sighting.row}: deleted by {name(run, writer)}"
    (_, none) => "read {sighting.row}: empty"
  }
}

pub fn list_text(documents: [Document]) -> Text {
  if documents.is_empty() { return "nothing" }
  documents.map(document => "{document}").join(", ")
}

fn reason(run: Simulation, setback: Setback) -> Text {
  match setback {
    :refused(row, :newer_commit) => "an overlapping transaction had committed {row}"
    :refused(row, :already_rolled_back) => "it had already been rolled back on {row}"
    :gave_way(row, holder) => "{name(run, holder.client)} began earlier and was writing {row}"
  }
}

fn resolution_lines(run: Simulation, transaction: Transaction) -> List<Text> {
  var lines = List<Text>()
  if run.cluster.outcome(transaction) is some(outcome) {
    for entry in run.hosts[transaction.client].resolutions {
      credit = "by {name(run, entry.by)} at {entry.time.ms()}ms"
      if entry.row == transaction.deciding_row {
        lines.push("{entry.row} decided {credit}: {outcome_text(outcome)}")
      } else {
        lines.push("{entry.row} finished {credit}")
      }
    }
  }

  for row in leftovers(run, transaction) { lines.push("{row} still has its provisional write") }
  lines
}

pub fn outcome_text(outcome: Outcome) -> Text {
  match outcome {
    :committed(at) => "committed at t{at}"
    :rolled_back => "rolled back"
  }
}

fn row_lines(run: Simulation) -> List<Text> {
  var lines = List<Text>()
  for shard_name, shard in run.cluster.shards {
    for row_name, row in shard.rows {
      id = RowId(shard_name, row_name)
      if row_line(run, id, row) is some(line) { lines.push(line) }
    }
  }

  lines.sort()
  lines
}

// Returns none for a row that holds nothing.
fn row_line(run: Simulation, id: RowId, row: Row) -> Text? {
  latest = run.cluster.last_commit(id)
  value = if latest is some(version) { value_after(version.change) } else { none }
  held = if value is some(text) { "{id} = {text}" } else { "{id}: empty" }
  if row.lock is some(lock) {
    place = if latest?.writer == lock.holder { "in a committed" } else { "under a" }
    return "{held}, {place} leftover from {name(run, lock.holder.client)}"
  }

  if value is none { none } else { held }
}

fn totals(run: Simulation) -> Text {
  endings = run.cluster.clients.map(client => ending(run, client.id))
  Ending.all.map(kind => "{endings.count(other => other == kind)} {kind.label}").join(", ")
}
