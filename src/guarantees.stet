// What's promised of the nodes. Each promise holds for every Cluster, and so after any sequence of
// calls to its methods. Their terms are in definitions.stet, and their helpers in lemmas.stet.
part of cluster

// ## Reads

// A read is made at its client's start timestamp. What it found was written to that row by a
// transaction that committed before then.
pub proof fn reads_see_only_earlier_commits(cluster: Cluster, reader: Client, read: Read) {
  require cluster.clients.has(reader), reader.reads.has(read)
  claim read.at == reader.start()
  claim cluster.found_only_an_earlier_commit(read)
}

// A read found each commit to its row from before its timestamp, or else a later one. That includes
// a commit that was only decided after the read had been answered.
pub proof fn reads_miss_no_commit(cluster: Cluster, reader: Client, read: Read) {
  require cluster.clients.has(reader), reader.reads.has(read)
  claim cluster.missed_no_commit(read)
}

// If a commit was decided before a client was given a start timestamp, each of that client's reads
// finds that commit or a later one.
pub proof fn later_clients_see_a_decided_commit(
  earlier: Cluster,
  later: Cluster,
  reader: Client,
  read: Read,
  writer: Client,
) {
  require earlier.leads_to(later),
    every start: Timestamp { not earlier.was_given(reader.id, start) }
  require later.clients.has(reader), reader.reads.has(read)
  require later.clients.has(writer), writes_to(writer, read.row)
  claim if earlier.commit_time(writer) is some(at) { is_as_new_as(read.found, at) }

  reads_miss_no_commit(later, reader, read)
  prove later.was_given(reader.id, read.at)
}

// Each method leads from one cluster to a later one, and so does any sequence of them. So the
// promise above covers any two moments of a run.
pub proof fn steps_add_up(first: Cluster, second: Cluster, third: Cluster) {
  require first.leads_to(second), second.leads_to(third)
  claim first.leads_to(third)
}

// ## Lists
//
// A scan is as good as a read of every entry that its tag could have. That includes an entry that
// has no row yet, since whoever writes it after the scan gets a later commit timestamp.

// A scan is made at its client's start timestamp, and lists an entry just when the last commit to
// it from before then put a value. That includes a commit that was only decided after the scan.
pub proof fn scans_list_just_the_snapshot(
  cluster: Cluster,
  reader: Client,
  scan: Scan,
  link: Link,
) {
  require cluster.clients.has(reader), reader.scans.has(scan)
  require link.is_findable(), link.tag == scan.tag
  claim scan.at == reader.start()
  claim every document in scan.documents { can_be_tagged(document) }
  claim any found: Version? {
    cluster.found_the_last_commit(Read { row: link.entry, at: scan.at, found })
      and is_listed(link.document, scan.documents) == (found?.change is some(:put(_)))
  }

  prove every found: Version? {
    if cluster.history.is_final(Read { row: link.entry, at: scan.at, found }) {
      cluster.found_the_last_commit(Read { row: link.entry, at: scan.at, found })
    }
  } by {
    final_reads_find_the_last_commit(cluster, Read { row: link.entry, at: scan.at, found })
  }
}

// If a client scans a tag and reads one of its entries, in either order, the two agree.
pub proof fn scans_agree_with_reads(
  cluster: Cluster,
  reader: Client,
  scan: Scan,
  link: Link,
  read: Read,
) {
  require cluster.clients.has(reader), reader.scans.has(scan), reader.reads.has(read)
  require link.is_findable(), link.tag == scan.tag, read.row == link.entry
  claim is_listed(link.document, scan.documents) == (read.found?.change is some(:put(_)))

  prove every found: Version? {
    if cluster.history.is_final(Read { ..read, found }) { found == read.found }
  } by {
    final_reads_agree(cluster.history, read, Read { ..read, found })
  }
}

// ## Commits

// If two transactions write the same row and both commit, one committed before the other began.
pub proof fn overlapping_writers_never_both_commit(
  cluster: Cluster,
  a: Client,
  b: Client,
  row: RowId,
) {
  require cluster.clients.has(a), cluster.clients.has(b), a.id != b.id
  require writes_to(a, row), writes_to(b, row)
  claim if cluster.commit_time(a) is some(a_end) and cluster.commit_time(b) is some(b_end) {
    a.start() is some(a_start)
      and b.start() is some(b_start)
      and (a_start < a_end < b_start < b_end or b_start < b_end < a_start < a_end)
  }

  if a.transaction() is some(first) and b.transaction() is some(second) {
    prove is_over_by(cluster.record(row, first), second.start)
      or is_over_by(cluster.record(row, second), first.start)
  }
}

// No row ends a transaction differently from its deciding row, and once that has committed, every
// row that it writes holds its change.
pub proof fn rows_follow_the_deciding_row(cluster: Cluster, client: Client, row: RowId) {
  require cluster.clients.has(client)
  claim if client.transaction() is some(transaction) {
    match cluster.record(row, transaction) {
      some(:provisional(change)) => client.writes.has(Write { row, change })
      some(:committed(at, change)) =>
        client.writes.has(Write { row, change }) and cluster.commit_time(client) == at
      some(:rolled_back) => cluster.outcome(transaction) == :rolled_back
      none => not writes_to(client, row) or cluster.commit_time(client) is none
    }
  }
}

pub proof fn clients_are_told_the_real_outcome(cluster: Cluster, client: Client) {
  require cluster.clients.has(client)
  claim if client.phase is :committing(transaction, :finishing(told, _) | :done(told)) {
    cluster.outcome(transaction) == told
  }
}

// `last_commit` finds a real commit to the row, and misses no later one.
pub proof fn rows_hold_the_last_commit(cluster: Cluster, id: RowId, client: Client) {
  require cluster.clients.has(client)
  claim if cluster.last_commit(id) is some(last) { cluster.is_real_commit(id, last) }
  claim if writes_to(client, id) and cluster.commit_time(client) is some(at) {
    is_as_new_as(cluster.last_commit(id), at)
  }

  rows_follow_the_deciding_row(cluster, client, id)
  if cluster.last_commit(id) is some(last) {
    prove cluster.record(id, last.writer) == :committed(last.committed_at, last.change)
      or cluster.record(id, last.writer) == :provisional(last.change)
  }
}
