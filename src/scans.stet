// A scan is as good as a read of every entry that its tag could have. That includes an entry that
// has no row yet, since whoever writes it after the scan gets a later commit timestamp.
part of cluster

// A scan is made at its client's start timestamp, and lists an entry just when the last commit to
// it from before then put a value. That includes a commit that was only decided after the scan.
pub proof fn scans_list_just_the_snapshot(
  cluster: Cluster,
  reader: Client,
  scan: Scan,
  link: Link,
) {
  require cluster.clients.has(reader), reader.scans.has(scan)
  require link.is_findable(), link.tag == scan.tag
  claim scan.at == reader.start()
  claim every document in scan.documents { can_be_tagged(document) }
  claim any found: Version? {
    cluster.found_the_last_commit(Read { row: link.entry, at: scan.at, found })
      and is_listed(link.document, scan.documents) == (found?.change is some(:put(_)))
  }

  prove every found: Version? {
    if cluster.history.is_final(Read { row: link.entry, at: scan.at, found }) {
      cluster.found_the_last_commit(Read { row: link.entry, at: scan.at, found })
    }
  } by {
    final_reads_find_the_last_commit(cluster, Read { row: link.entry, at: scan.at, found })
  }
}

// If a client scans a tag and reads one of its entries, in either order, the two agree.
pub proof fn scans_agree_with_reads(
  cluster: Cluster,
  reader: Client,
  scan: Scan,
  link: Link,
  read: Read,
) {
  require cluster.clients.has(reader), reader.scans.has(scan), reader.reads.has(read)
  require link.is_findable(), link.tag == scan.tag, read.row == link.entry
  claim is_listed(link.document, scan.documents) == (read.found?.change is some(:put(_)))

  prove every found: Version? {
    if cluster.history.is_final(Read { ..read, found }) { found == read.found }
  } by {
    final_reads_agree(cluster.history, read, Read { ..read, found })
  }
}

proof fn final_reads_agree(history: History, a: Read, b: Read) {
  require history.is_sound(), history.is_final(a), history.is_final(b), a.row == b.row, a.at == b.at
  claim a.found == b.found
}

proof fn final_reads_find_the_last_commit(cluster: Cluster, read: Read) {
  require cluster.history.is_final(read)
  claim cluster.found_the_last_commit(read)
}

spec fn Cluster.would_read(self, id: RowId, at: Timestamp) -> ReadAnswer {
  if @shards.get(id.shard()) is some(shard) {
    shard.would_read(id.name(), at)
  } else {
    :found(none)
  }
}

proof fn answered_reads_are_final(cluster: Cluster, row: RowId, at: Timestamp) {
  require at <= cluster.history.latest
  claim if cluster.would_read(row, at) is :found(found) {
    cluster.history.is_final_presence(row, at, found?.change is some(:put(_)))
  }

  if cluster.would_read(row, at) is :found(found) {
    prove cluster.history.is_final(Read { row, at, found })
  }
}
