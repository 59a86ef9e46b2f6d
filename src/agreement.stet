// Why a document and its index agree in every snapshot, if each transaction leaves them agreeing.
//
// Whoever writes an entry writes its document too, so those transactions never overlap. Each one
// therefore starts from what the one before it left. These are lemmas for the promises in
// step_guarantees.stet.
part of cluster

pub spec fn Cluster.keeps(self, link: Link) -> Bool {
  every client in @clients { link.is_kept_by(client.reads, client.writes) }
}

pub proof fn reads_agree_with_the_index(
  cluster: Cluster,
  link: Link,
  reader: Client,
  document: Read,
  entry: Read,
) {
  require cluster.keeps(link), cluster.clients.has(reader)
  require reader.reads.has(document), document.row == link.document
  require reader.reads.has(entry), entry.row == link.entry
  claim link.agrees(document.found?.change, entry.found?.change)

  snapshots_agree(cluster, link, document, entry)
}

pub proof fn scans_agree_with_documents(
  cluster: Cluster,
  link: Link,
  reader: Client,
  document: Read,
  scan: Scan,
) {
  require cluster.keeps(link), link.is_findable(), cluster.clients.has(reader)
  require reader.reads.has(document), document.row == link.document
  require reader.scans.has(scan), scan.tag == link.tag
  claim is_listed(link.document, scan.documents) == (document.found?.change == :put(link.tag))

  prove every found: Version? {
    if cluster.history.is_final(Read { row: link.entry, at: scan.at, found }) {
      link.agrees(document.found?.change, found?.change)
    }
  } by {
    snapshots_agree(cluster, link, document, Read { row: link.entry, at: scan.at, found })
  }
}

// These needn't be reads that anyone made.
proof fn snapshots_agree(cluster: Cluster, link: Link, document: Read, entry: Read) {
  require cluster.keeps(link), document.at == entry.at
  require document.row == link.document, cluster.history.is_final(document)
  require entry.row == link.entry, cluster.history.is_final(entry)
  claim link.agrees(document.found?.change, entry.found?.change)
  decreases document.at - Int.min_value()

  // Neither read misses a commit, so the document was last written no earlier than the entry.
  final_reads_find_the_last_commit(cluster, document)
  final_reads_find_the_last_commit(cluster, entry)

  if document.found is some(tagged) {
    author_is_known(cluster, document, tagged)
    spec tagger = cluster.clients[tagged.writer.client]
    if entry.found is some(listed) and listed.writer.client != tagger.id {
      overlapping_writers_never_both_commit(
        cluster,
        tagger,
        cluster.clients[listed.writer.client],
        link.document,
      )

      // Both wrote the document, so the tagger began after the entry was committed.
      prove listed.committed_at < tagged.writer.start
    }

    // If the tagger wrote the entry too, that's its last write, and the two agree. If not, the
    // entry is as the tagger found it, when the document didn't have the tag either.
    if not writes_to(tagger, link.entry) {
      spec earlier = tagger.reads.first_where(
        read => read.row == link.document and read.found?.change != :put(link.tag)
      )
      if earlier is some(read) {
        snapshots_agree(cluster, link, read, Read { ..entry, at: read.at })
      }
    }
  }
}
