// Works out what happened to each transaction from the delivered messages alone. It uses neither
// the shards nor the simulation's notes, so it can judge both.
import ./messages { RowRequest }
import ./simulation { Simulation }
import ./terms { ClientId, Outcome, RowId, Timestamp }

// The end of a transaction on one row.
pub data End { row: RowId, outcome: Outcome, by: ClientId, time: Duration }

pub data Story {
  start: Timestamp? = none,
  written: Map<RowId, Duration> = Map(),  // When each provisional write was made.
  ends: List<End> = [],                   // The first is the decision.
  passed_at: Timestamp = 0,               // The latest hurried reader that has asked about it.
}

pub fn Story.leftovers(self) -> List<RowId> { @written.keys().filter(row => @end_on(row) is none) }

fn Story.end_on(self, row: RowId) -> End? { @ends.first_where(end => end.row == row) }

// True if this transaction turns away a write to the row by one that began at `start`.
fn Story.excludes(self, row: RowId, start: Timestamp) -> Bool {
  end = @end_on(row) else return @written.has(row)
  end.outcome is :committed(at) and at >= start
}

// Returns a story for each client.
pub fn stories(run: Simulation) -> List<Story> {
  var all = List.filled(run.hosts.size, Story {})
  for passage in run.trace.filter(each_one => each_one.fate == :delivered) {
    match passage.message {
      :reply(client, :began(at)) => if all[client].start is none { all[client].start = at }
      :request(client, :row(row, request)) => apply(edit all, client, row, request, passage.time)
      else => {}
    }
  }

  all
}

fn apply(edit all: List<Story>, by: ClientId, row: RowId, request: RowRequest, time: Duration) {
  match request {
    :write(writer, _) => {
      is_free = not all.any(story => story.excludes(row, writer.start))
      if is_free and all[writer.client].end_on(row) is none {
        all[writer.client].written[row] = time
      }
    }
    :consult_to_pass(about, at) => if at > all[about.client].passed_at {
      all[about.client].passed_at = at
    }
    :decide(about, asked) | :finish(about, asked) => {
      edit story = all[about.client]
      is_too_early = story.ends.is_empty() and asked is :committed(at) and at < story.passed_at
      outcome: Outcome = if is_too_early { :committed(story.passed_at) } else { asked }
      if story.end_on(row) is none { story.ends.push(End { row, outcome, by, time }) }
    }
    :read(_) | :read_past(_, _) | :consult(_) => {}
  }
}
