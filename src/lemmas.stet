// Helpers for the proofs in guarantees.stet, agreement.stet and cluster.stet. They're about the
// reads that history.stet calls final, and promise nothing by themselves.
part of cluster

proof fn final_reads_agree(history: History, a: Read, b: Read) {
  require history.is_sound(), history.is_final(a), history.is_final(b), a.row == b.row, a.at == b.at
  claim a.found == b.found
}

proof fn final_reads_find_the_last_commit(cluster: Cluster, read: Read) {
  require cluster.history.is_final(read)
  claim cluster.found_the_last_commit(read)
}

// The version's writer is its client's one transaction, which began before it committed.
proof fn author_is_known(cluster: Cluster, read: Read, version: Version) {
  require cluster.history.is_final(read), read.found == version
  claim cluster.clients.get(version.writer.client) is some(writer)
    and writer.transaction() == version.writer
    and version.writer.start < version.committed_at
}

spec fn Cluster.would_read(self, id: RowId, at: Timestamp) -> ReadAnswer {
  if @shards.get(id.shard()) is some(shard) {
    shard.would_read(id.name(), at)
  } else {
    :found(none)
  }
}

proof fn answered_reads_are_final(cluster: Cluster, row: RowId, at: Timestamp) {
  require at <= cluster.history.latest
  claim if cluster.would_read(row, at) is :found(found) {
    cluster.history.is_final_presence(row, at, found?.change is some(:put(_)))
  }

  if cluster.would_read(row, at) is :found(found) {
    prove cluster.history.is_final(Read { row, at, found })
  }
}
