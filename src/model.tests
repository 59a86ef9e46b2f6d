// The spec's rules, checked in the slow and obvious way. This looks only at what the clients asked
// for and were told, and at each row's records.
import ./cluster { Cluster }
import ./host { Host }
import ./session { Sighting }
import ./terms { Outcome, RowId, Timestamp, Transaction, Version, Write }

pub data Commit { writer: Transaction, at: Timestamp, writes: List<Write> }

pub fn commits(cluster: Cluster) -> List<Commit> {
  cluster.clients.filter_map(client => {
    writer = try client.transaction()
    some(:committed(at, _)) = cluster.record(writer.deciding_row, writer) else return none
    Commit { writer, at, writes: client.writes }
  })
}

// Replays the transactions that committed before `at`, in order.
pub fn snapshot(all: [Commit], at: Timestamp) -> Map<RowId, Version> {
  var rows = Map<RowId, Version>()
  for commit in all.filter(each_one => each_one.at < at).sorted_by(each_one => each_one.at) {
    for write in commit.writes {
      rows[write.row] = Version {
        writer: commit.writer,
        committed_at: commit.at,
        change: write.change,
      }
    }
  }

  rows
}

// The documents whose entries under the tag are among these rows.
pub fn listed(tag: Str, rows: [Text]) -> List<Text> {
  rows
    .filter_map(row => {
      ending = try row.strip_prefix("index/{tag}/")
      slash = try ending.find('/')
      if 0 < slash < ending.size - 1 and not ending.starts_with("index/") {
        "{ending}"
      } else {
        none
      }
    })
    .sorted()
}

// What the host's steps saw in single rows.
pub fn sightings(host: Host) -> List<Sighting> {
  host.observations().filter_map(seen => if seen is :read(sighting) { sighting } else { none })
}

pub fn expect_rules_hold(cluster: Cluster) {
  all = commits(cluster)
  for client in cluster.clients {
    for read in client.reads { expect read.found == snapshot(all, read.at).get(read.row) }
    for scan in client.scans {
      present = snapshot(all, scan.at).filter((_, version) => version.change is :put(_))
      expect scan.at == client.start()
      expect scan.documents.map(document => "{document}")
        == listed(scan.tag, present.map((row, _) => "{row}"))
    }

    if client.phase is :committing(mine, :done(told)) {
      commit = all.first_where(each_one => each_one.writer == mine)
      expect told == if commit is some(found) { Outcome.committed(found.at) } else { :rolled_back }
    }
  }

  for index, first in all {
    for second in all[..index] {
      if first.writes.any(a => second.writes.any(b => a.row == b.row)) {
        expect first.at < second.writer.start or second.at < first.writer.start
      }
    }

    for write in first.writes {
      record = cluster.record(write.row, first.writer)
      expect record == :provisional(write.change) or record == :committed(first.at, write.change)
    }
  }
}
