// A node that holds some of the rows. It never talks to another shard.
import sorted { SortedMap }
import ./index { Document, entry_named, in_order, index_shard }
import ./messages { Reply, RowRequest, ScanAnswer }
import ./row { Record, Row, outcome_of }
import ./terms { RowId, Segment, Timestamp, Transaction }

// One tag's entries, by the names of their rows.
data Entries {
  written: Map<Text, Document> = Map(),  // Each that has ever had a provisional write.
  // Those that have one now. A client scans again after each leftover that it clears, so a scan
  // has to find the next without going through the whole list.
  locked: SortedMap<Text, ()> = SortedMap.new(),
}

pub type Shard {
  pub readonly rows: Map<Text, Row> = Map(),
  tags: Map<Text, Entries> = Map(),  // It goes by names alone. Only the index shard is scanned.
}

pub fn Shard.new() -> Shard { Shard {} }

pub fn Shard.record(self, name: Str, transaction: Transaction) -> Record? {
  row = try @rows.get(name)
  row.record(transaction)
}

pub fn Shard.answer(edit self, id: RowId, request: RowRequest, now: Duration) -> Reply {
  proved require if request is :decide(about, :committed(at)) | :finish(about, :committed(at)) {
    about.start < at
  }

  edit row = @rows.get_or_insert(id.name, Row.new())
  was_locked = row.lock is not none
  reply: Reply = match request {
    :read(at) => :read(id, at, row.read(at))
    :write(writer, change) => :wrote(id, writer, row.write(writer, change, now))
    :consult(transaction) => :verdict(transaction, outcome_of(row.record(transaction)))
    :decide(transaction, proposal) => :verdict(transaction, row.resolve(transaction, proposal))
    :finish(transaction, outcome) => {
      _ = row.resolve(transaction, outcome)
      :finished(id, transaction)
    }
  }

  is_locked = row.lock is not none
  if is_locked != was_locked { note_lock(edit @tags, id.name, is_locked) }
  reply
}

fn note_lock(edit tags: Map<Text, Entries>, name: Str, is_locked: Bool) {
  entry = entry_named(name) else return
  edit entries = tags.get_or_insert(entry.tag, Entries {})
  if is_locked {
    entries.written[name] = entry.document
    _ = entries.locked.put(name, ())
  } else {
    _ = entries.locked.remove(name)
  }
}

// Reads all of a tag's entries in one atomic step.
pub fn Shard.scan(self, tag: Segment, at: Timestamp) -> ScanAnswer {
  entries = @tags.get(tag) else return :listed([])
  for locked in entries.locked.iter() {
    if @rows[locked.key].read(at) is :blocked(lock) {
      return :blocked(RowId { shard: index_shard, name: locked.key }, lock)
    }
  }

  var documents = List<Document>()
  for name, document in entries.written {
    if @rows[name].read(at) is :found(some(version)) and version.change is :put(_) {
      documents.push(document)
    }
  }

  :listed(in_order(documents))
}
