// The terms in which guarantees.stet makes its promises. A slip here would change what's promised.
part of cluster

// ## Commits

// Returns none unless the client's deciding row says that it committed.
spec fn Cluster.commit_time(self, client: Client) -> Timestamp? {
  if @outcome_for(client) is some(:committed(at)) { at } else { none }
}

spec fn Cluster.outcome_for(self, client: Client) -> Outcome? {
  if client.transaction() is some(transaction) { @outcome(transaction) } else { none }
}

spec fn writes_to(client: Client, row: RowId) -> Bool {
  any write in client.writes { write.row == row }
}

// True if a client wrote this version to the row, and committed it at that timestamp.
spec fn Cluster.is_real_commit(self, row: RowId, version: Version) -> Bool {
  @clients.get(version.writer.client) is some(writer)
    and writer.writes.has(Write { row, change: version.change })
    and @commit_time(writer) == version.committed_at
}

// True if what was found is the commit at that timestamp, or a later one.
spec fn is_as_new_as(found: Version?, at: Timestamp) -> Bool {
  found is some(version) and at <= version.committed_at
}

// ## Reads

// True if whatever the read found is a real commit to its row, from before its timestamp.
spec fn Cluster.found_only_an_earlier_commit(self, read: Read) -> Bool {
  if read.found is some(version) {
    @is_real_commit(read.row, version) and version.committed_at < read.at
  }
}

// True if the read found each commit to its row from before its timestamp, or else a later one.
spec fn Cluster.missed_no_commit(self, read: Read) -> Bool {
  every writer in @clients {
    if writes_to(writer, read.row) and @commit_time(writer) is some(at) and at < read.at {
      is_as_new_as(read.found, at)
    }
  }
}

spec fn Cluster.found_the_last_commit(self, read: Read) -> Bool {
  @found_only_an_earlier_commit(read) and @missed_no_commit(read)
}

// ## One cluster and a later one

spec fn Cluster.start_of(self, id: ClientId) -> Timestamp? {
  if @clients.get(id) is some(client) { client.start() } else { none }
}

// True if the client has this start timestamp, or it's on its way there.
spec fn Cluster.was_given(self, id: ClientId, start: Timestamp) -> Bool {
  @start_of(id) == start or is_among(@in_flight, :reply(id, :began(start)))
}

// Each method leads from the cluster as it was to the cluster as it is.
spec fn Cluster.leads_to(self, later: Cluster) -> Bool {
  @oracle.latest <= later.oracle.latest
    and (every transaction: Transaction {
      if @outcome(transaction) is some(outcome) { later.outcome(transaction) == outcome }
    })
    and every id: ClientId, start: Timestamp {
      if later.was_given(id, start) { @was_given(id, start) or start > @oracle.latest }
    }
}
