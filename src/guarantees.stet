// The spec's rules. Each holds for every Cluster, and so after any sequence of calls to its
// methods.
part of cluster

// Returns none unless the client's deciding row says that it committed.
spec fn Cluster.commit_time(self, client: Client) -> Timestamp? {
  if @outcome_for(client) is some(:committed(at)) { at } else { none }
}

spec fn Cluster.outcome_for(self, client: Client) -> Outcome? {
  if client.transaction() is some(transaction) { @outcome(transaction) } else { none }
}

spec fn writes_to(client: Client, row: RowId) -> Bool {
  any write in client.writes { write.row == row }
}

// True if a client wrote this version to the row, and committed it at that timestamp.
spec fn Cluster.is_real_commit(self, row: RowId, version: Version) -> Bool {
  @clients.get(version.writer.client) is some(writer)
    and writer.writes.has(Write { row, change: version.change })
    and @commit_time(writer) == version.committed_at
}

// True if what was found is the commit at that timestamp, or a later one.
spec fn is_as_new_as(found: Version?, at: Timestamp) -> Bool {
  found is some(version) and at <= version.committed_at
}

// True if whatever the read found is a real commit to its row, from before its timestamp.
spec fn Cluster.found_only_an_earlier_commit(self, read: Read) -> Bool {
  if read.found is some(version) {
    @is_real_commit(read.row, version) and version.committed_at < read.at
  }
}

// True if the read found each commit to its row from before its timestamp, or else a later one.
spec fn Cluster.missed_no_commit(self, read: Read) -> Bool {
  every writer in @clients {
    if writes_to(writer, read.row) and @commit_time(writer) is some(at) and at < read.at {
      is_as_new_as(read.found, at)
    }
  }
}

spec fn Cluster.found_the_last_commit(self, read: Read) -> Bool {
  @found_only_an_earlier_commit(read) and @missed_no_commit(read)
}

// A read is made at its client's start timestamp. What it found was written to that row by a
// transaction that committed before then.
pub proof fn reads_see_only_earlier_commits(cluster: Cluster, reader: Client, read: Read) {
  require cluster.clients.has(reader), reader.reads.has(read)
  claim read.at == reader.start()
  claim cluster.found_only_an_earlier_commit(read)
}

// A read found each commit to its row from before its timestamp, or else a later one. That includes
// a commit that was only decided after the read had been answered.
pub proof fn reads_miss_no_commit(cluster: Cluster, reader: Client, read: Read) {
  require cluster.clients.has(reader), reader.reads.has(read)
  claim cluster.missed_no_commit(read)
}

spec fn Cluster.start_of(self, id: ClientId) -> Timestamp? {
  if @clients.get(id) is some(client) { client.start() } else { none }
}

// True if the client has this start timestamp, or it's on its way there.
spec fn Cluster.was_given(self, id: ClientId, start: Timestamp) -> Bool {
  @start_of(id) == start or is_among(@in_flight, :reply(id, :began(start)))
}

// Each method leads from the cluster as it was to the cluster as it is.
spec fn Cluster.leads_to(self, later: Cluster) -> Bool {
  @oracle.latest <= later.oracle.latest
    and (every transaction: Transaction {
      if @outcome(transaction) is some(outcome) { later.outcome(transaction) == outcome }
    })
    and every id: ClientId, start: Timestamp {
      if later.was_given(id, start) { @was_given(id, start) or start > @oracle.latest }
    }
}

// And so does any sequence of them.
pub proof fn steps_add_up(first: Cluster, second: Cluster, third: Cluster) {
  require first.leads_to(second), second.leads_to(third)
  claim first.leads_to(third)
}

// If a commit was decided before a client was given a start timestamp, each of that client's reads
// finds that commit or a later one.
pub proof fn later_clients_see_a_decided_commit(
  earlier: Cluster,
  later: Cluster,
  reader: Client,
  read: Read,
  writer: Client,
) {
  require earlier.leads_to(later),
    every start: Timestamp { not earlier.was_given(reader.id, start) }
  require later.clients.has(reader), reader.reads.has(read)
  require later.clients.has(writer), writes_to(writer, read.row)
  claim if earlier.commit_time(writer) is some(at) { is_as_new_as(read.found, at) }

  reads_miss_no_commit(later, reader, read)
  prove later.was_given(reader.id, read.at)
}

// If two transactions write the same row and both commit, one committed before the other began.
pub proof fn overlapping_writers_never_both_commit(
  cluster: Cluster,
  a: Client,
  b: Client,
  row: RowId,
) {
  require cluster.clients.has(a), cluster.clients.has(b), a.id != b.id
  require writes_to(a, row), writes_to(b, row)
  claim if cluster.commit_time(a) is some(a_end) and cluster.commit_time(b) is some(b_end) {
    a.start() is some(a_start)
      and b.start() is some(b_start)
      and (a_start < a_end < b_start < b_end or b_start < b_end < a_start < a_end)
  }

  if a.transaction() is some(first) and b.transaction() is some(second) {
    prove is_over_by(cluster.record(row, first), second.start)
      or is_over_by(cluster.record(row, second), first.start)
  }
}

// No row ends a transaction differently from its deciding row, and once that has committed, every
// row that it writes holds its change.
pub proof fn rows_follow_the_deciding_row(cluster: Cluster, client: Client, row: RowId) {
  require cluster.clients.has(client)
  claim if client.transaction() is some(transaction) {
    match cluster.record(row, transaction) {
      some(:provisional(change)) => client.writes.has(Write { row, change })
      some(:committed(at, change)) =>
        client.writes.has(Write { row, change }) and cluster.commit_time(client) == at
      some(:rolled_back) => cluster.outcome(transaction) == :rolled_back
      none => not writes_to(client, row) or cluster.commit_time(client) is none
    }
  }
}

pub proof fn clients_are_told_the_real_outcome(cluster: Cluster, client: Client) {
  require cluster.clients.has(client)
  claim if client.phase is :committing(transaction, :finishing(told, _) | :done(told)) {
    cluster.outcome(transaction) == told
  }
}

// `last_commit` finds a real commit to the row, and misses no later one.
pub proof fn rows_hold_the_last_commit(cluster: Cluster, id: RowId, client: Client) {
  require cluster.clients.has(client)
  claim if cluster.last_commit(id) is some(last) { cluster.is_real_commit(id, last) }
  claim if writes_to(client, id) and cluster.commit_time(client) is some(at) {
    is_as_new_as(cluster.last_commit(id), at)
  }

  rows_follow_the_deciding_row(cluster, client, id)
  if cluster.last_commit(id) is some(last) {
    prove cluster.record(id, last.writer) == :committed(last.committed_at, last.change)
      or cluster.record(id, last.writer) == :provisional(last.change)
  }
}
