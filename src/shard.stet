// A node that holds some of the rows. It never talks to another shard.
import ./index {
  Document, Link, can_be_tagged, in_order, index_shard, is_findable_name, is_listed,
  parse_entry_name,
}
import ./locks { Locks }
import ./messages { Reply, RowRequest, ScanAnswer }
import ./row { ReadAnswer, Record, Row, outcome_of }
import ./terms { Lock, Outcome, RowId, Segment, Timestamp, Transaction }

// One tag's entries, by the names of their rows.
data Entries {
  written: Map<Text, Document> = Map(),  // Each that has ever had a provisional write.
  locked: Locks = Locks.new(),           // Those that have one now.
}

pub type Shard {
  pub readonly rows: Map<Text, Row> = Map(),
  tags: Map<Segment, Entries> = Map(),  // It goes by names alone. Only the index shard is scanned.
  // For a transaction that's decided here, the latest reader that has been let past it.
  pub readonly promises: Map<Transaction, Timestamp> = Map(),
}
  claim has_entries_under_own_tags(@tags)
  // `tags` agrees with the rows about which entries are locked, and lacks none that has a version.
  claim every link: Link {
    if link.is_findable() {
      match @rows.get(link.entry.name()) {
        some(row) => start_among_locked(@tags, link) == row.lock?.holder.start
          and ((row.lock is none and row.versions.is_empty()) or is_among_written(@tags, link))
        none => start_among_locked(@tags, link) is none
      }
    }
  }

// True if each written entry is under its own tag, and each locked one is among the written.
spec fn has_entries_under_own_tags(tags: Map<Segment, Entries>) -> Bool {
  every tag, entries in tags {
    (every name, document in entries.written { is_findable_name(name, tag, document) })
      and every name: Text {
        entries.locked.start_of(name) is none or entries.written.has(name)
      }
  }
}

// True if the link's entry is in its tag's `written`.
spec fn is_among_written(tags: Map<Segment, Entries>, link: Link) -> Bool {
  tags.get(link.tag) is some(entries) and entries.written.has(link.entry.name())
}

// When the holder of the link's entry began, according to its tag's `locked`.
spec fn start_among_locked(tags: Map<Segment, Entries>, link: Link) -> Timestamp? {
  entries = tags.get(link.tag) else return none
  entries.locked.start_of(link.entry.name())
}

pub fn Shard.new() -> Shard { Shard {} }

pub fn Shard.record(self, name: Str, transaction: Transaction) -> Record? {
  row = try @rows.get(name)
  row.record(transaction)
}

pub fn Shard.answer(edit self, id: RowId, request: RowRequest, now: Duration) -> Reply {
  proved require if request is :decide(about, :committed(at)) | :finish(about, :committed(at)) {
    about.start < at
  }

  edit row = @rows.get_or_insert(id.name(), Row.new())
  start_before = row.lock?.holder.start
  reply: Reply = match request {
    :read(at) => :read(id, at, row.read(at))
    :read_past(holder, at) => :read(id, at, row.read(at, past: holder))
    :write(writer, change) => :wrote(id, writer, row.write(writer, change, now))
    :consult(transaction) => :verdict(transaction, outcome_of(row.record(transaction)))
    :consult_to_pass(transaction, at) => match outcome_of(row.record(transaction)) {
      some(outcome) => :verdict(transaction, outcome)
      none => {
        @promises[transaction] = max(at, @promises.get(transaction) else at)
        :may_pass(transaction, at)
      }
    }
    :decide(transaction, proposal) => {
      outcome = row.resolve(transaction, postponed(proposal, @promises.get(transaction)))
      :verdict(transaction, outcome)
    }
    :finish(transaction, outcome) => {
      _ = row.resolve(transaction, outcome)
      :finished(id, transaction)
    }
  }

  start = row.lock?.holder.start
  if start != start_before { update_entry_lock(edit @tags, id.name(), start) }
  reply
}

// A transaction may have taken its commit timestamp before a reader began, and still be undecided
// when that reader passes it. So it commits at the reader's timestamp, which is the earliest that
// the reader doesn't see. All of its rows were locked by then, so no other read is spoiled.
pub fn postponed(proposal: Outcome, promise: Timestamp?) -> Outcome {
  match (proposal, promise) {
    (:committed(at), some(earliest)) => :committed(max(at, earliest))
    else => proposal
  }
}

// Keeps `tags` up to date if the row is an entry. `start` is that of the row's new holder, or none
// if it has none now.
fn update_entry_lock(edit tags: Map<Segment, Entries>, name: Text, start: Timestamp?) {
  proved require has_entries_under_own_tags(tags)
  claim has_entries_under_own_tags(tags)
  claim every link: Link {
    if link.is_findable() {
      (if is_among_written(old tags, link) { is_among_written(tags, link) })
        and if link.entry.name() == name {
          start_among_locked(tags, link) == start
            and (start is none or is_among_written(tags, link))
        } else {
          start_among_locked(tags, link) == start_among_locked(old tags, link)
        }
    }
  }

  parts = parse_entry_name(name) else return
  edit entries = tags.get_or_insert(parts.tag, Entries {})
  if start is not none { entries.written[name] = parts.document }
  entries.locked.set(name, start)
}

// What a `read` request would be told.
pub spec fn Shard.would_read(self, name: Text, at: Timestamp) -> ReadAnswer {
  if @rows.get(name) is some(row) { row.read(at) } else { :found(none) }
}

// Reads all of a tag's entries in one atomic step.
pub fn Shard.scan(self, tag: Segment, at: Timestamp) -> ScanAnswer {
  // Only one of this tag's entries can block it, and only as it would block a read.
  claim if result is :blocked(id, lock) {
    id.shard() == "index"
      and @would_read(id.name(), at) == :blocked(lock)
      and any document: RowId { is_findable_name(id.name(), tag, document) }
  }

  claim if result is :listed(listed) {
    every link: Link {
      if link.is_findable() and link.tag == tag {
        @would_read(link.entry.name(), at) is :found(found)
          and is_listed(link.document, listed) == (found?.change is some(:put(_)))
      }
    }
  }

  claim if result is :listed(listed) {
    every document in listed { can_be_tagged(document) }
  }

  if @first_blocked(tag, at) is some((id, lock)) { return :blocked(id, lock) }
  :listed(in_order(@listed_at(tag, at)))
}

fn Shard.first_blocked(self, tag: Segment, at: Timestamp) -> (RowId, Lock)? {
  claim match result {
    some((id, lock)) => id.shard() == "index"
      and @would_read(id.name(), at) == :blocked(lock)
      and any document: RowId { is_findable_name(id.name(), tag, document) }
    none => every link: Link {
      if link.is_findable() and link.tag == tag { @would_read(link.entry.name(), at) is :found(_) }
    }
  }

  entries = try @tags.get(tag)
  name = try entries.locked.first_before(at)
  lock = @rows[name].lock else panic("the entry has no provisional write")
  (RowId(index_shard, name), lock)
}

fn Shard.listed_at(self, tag: Segment, at: Timestamp) -> List<Document> {
  claim every document in result { can_be_tagged(document) }
  claim every link: Link {
    if link.is_findable() and link.tag == tag {
      is_listed(link.document, result) == @has_value(link.entry.name(), at)
    }
  }

  entries = @tags.get(tag) else return []
  prove every link: Link {
    if link.is_findable() and link.tag == tag and @has_value(link.entry.name(), at) {
      entries.written.get(link.entry.name()) is some(document) and document == link.document
    }
  }

  entries.written.filter_map((name, document) => if @has_value(name, at) { document } else { none })
}

fn Shard.has_value(self, name: Str, at: Timestamp) -> Bool {
  @rows.get(name) is some(row)
    and row.read(at) is :found(some(version))
    and version.change is :put(_)
}
