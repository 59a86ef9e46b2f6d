// The rules for one row. Each call is one atomic step of the shard that holds the row.
import ./terms { Change, Lock, Outcome, Timestamp, Transaction, Version }

// What a row remembers about one transaction. It's never forgotten, since a message can always be
// later still.
pub type Record = provisional(Change) | committed(Timestamp, Change) | rolled_back

pub type ReadAnswer = found(Version?) | blocked(Lock)
pub type WriteAnswer = written | blocked(Lock) | refused(Refusal)
pub type Refusal = newer_commit | already_rolled_back

pub type Row {
  records: Map<Transaction, Record> = Map(),
  // Those that were rolled back before they wrote here. A wide transaction that gives up leaves one
  // on each row that it didn't reach, so they're kept in less room than a record takes.
  barred: Set<Transaction> = Set(),
  pub readonly lock: Lock? = none,
  pub readonly versions: List<Version> = [],  // The oldest comes first.
}
  // `lock` and `versions` only index the records.
  claim every transaction: Transaction {
    match @records.get(transaction) {
      some(:provisional(_)) => @lock?.holder == transaction
      some(:committed(at, change)) =>
        @versions.has(Version { writer: transaction, committed_at: at, change })
      some(:rolled_back) | none => true
    }
  }
  claim if @lock is some(lock) { @records.get(lock.holder) is some(:provisional(_)) }
  claim every version in @versions {
    @records.get(version.writer) == :committed(version.committed_at, version.change)
  }
  // Versions are in order, and the lock's holder began after all of them.
  claim every j in 0..@versions.size {
    every i in 0..j { @versions[i].committed_at < @versions[j].committed_at }
  }
  claim if @lock is some(lock) {
    every version in @versions { version.committed_at < lock.holder.start }
  }

pub fn outcome_of(record: Record?) -> Outcome? {
  match record {
    some(:committed(at, _)) => :committed(at)
    some(:rolled_back) => :rolled_back
    some(:provisional(_)) | none => none
  }
}

// True if this record can't be part of the snapshot at `at`, or else is no newer than `found`.
pub spec fn is_covered(
  writer: Transaction,
  record: Record?,
  at: Timestamp,
  found: Version?,
) -> Bool {
  match record {
    some(:provisional(_)) => writer.start >= at
    some(:committed(committed_at, _)) =>
      committed_at >= at or (found is some(version) and committed_at <= version.committed_at)
    some(:rolled_back) | none => true
  }
}

// True if this record's transaction has no effect on the row, or committed before `start`.
pub spec fn is_over_by(record: Record?, start: Timestamp) -> Bool {
  match record {
    some(:provisional(_)) => false
    some(:committed(at, _)) => at < start
    some(:rolled_back) | none => true
  }
}

// What a record becomes when an outcome is proposed.
pub spec fn resolved(record: Record?, proposal: Outcome) -> Record {
  match (record, proposal) {
    (some(:provisional(change)), :committed(at)) => :committed(at, change)
    (some(:committed(at, change)), _) => :committed(at, change)
    else => :rolled_back
  }
}

pub fn Row.new() -> Row { Row {} }

pub fn Row.record(self, transaction: Transaction) -> Record? {
  if @records.get(transaction) is some(record) { return record }
  if @barred.has(transaction) { :rolled_back } else { none }
}

// Finds the last version that was committed before `at`. A provisional write that began earlier
// blocks the read, since it may have a commit timestamp that this row hasn't heard of yet. The
// exception is that of `past`, which the reader has to know won't commit before `at`.
pub fn Row.read(self, at: Timestamp, past: Transaction? = none) -> ReadAnswer {
  claim match result {
    :blocked(lock) => @record(lock.holder) is some(:provisional(_)) and lock.holder.start < at
    :found(found) => every writer: Transaction {
      writer == past or is_covered(writer, @record(writer), at, found)
    }
  }

  claim if result is :blocked(lock) { @lock == lock and lock.holder != past }
  claim if result is :found(some(version)) {
    version.committed_at < at
      and @record(version.writer) == :committed(version.committed_at, version.change)
  }

  if @lock is some(lock) and lock.holder.start < at and lock.holder != past {
    return :blocked(lock)
  }

  :found(@versions.last_where(version => version.committed_at < at))
}

// Leaves a provisional write. A repeated request changes nothing.
pub fn Row.write(edit self, writer: Transaction, change: Change, now: Duration) -> WriteAnswer {
  spec is_new = result is :written and (old self).record(writer) is none
  claim @record(writer) == if is_new { :provisional(change) } else { (old self).record(writer) }
  claim every other: Transaction {
    other == writer or @record(other) == (old self).record(other)
  }

  claim if is_new {
    every other: Transaction { is_over_by((old self).record(other), writer.start) }
  }

  // A write is only turned away for the reason that's given.
  claim match result {
    :written => @record(writer) is some(:provisional(_) | :committed(_, _))
    :blocked(lock) =>
      @record(lock.holder) is some(:provisional(_)) and @lock == lock and lock.holder != writer
    :refused(:newer_commit) => any version in @versions { version.committed_at >= writer.start }
    :refused(:already_rolled_back) => @record(writer) == :rolled_back
  }

  // The lease runs from the first copy of the request.
  claim @lock == if is_new { Lock { holder: writer, since: now } } else { old @lock }

  if @record(writer) is some(record) {
    return if record is :rolled_back { :refused(:already_rolled_back) } else { :written }
  }

  if @versions.last() is some(latest) and latest.committed_at >= writer.start {
    return :refused(:newer_commit)
  }

  if @lock is some(lock) { return :blocked(lock) }

  @lock = Lock { holder: writer, since: now }
  @records[writer] = :provisional(change)
  :written
}

// Ends a transaction on this row, and returns how it ended. The first proposal to arrive wins.
pub fn Row.resolve(edit self, transaction: Transaction, proposal: Outcome) -> Outcome {
  proved require if proposal is :committed(at) { transaction.start < at }
  claim @record(transaction) == resolved((old self).record(transaction), proposal)
  claim result == outcome_of(@record(transaction))
  claim @lock is none or @lock == old @lock
  claim every other: Transaction {
    other == transaction or @record(other) == (old self).record(other)
  }

  match @record(transaction) {
    some(:committed(at, _)) => :committed(at)
    some(:rolled_back) => :rolled_back
    some(:provisional(change)) => {
      @lock = none
      if proposal is :committed(at) {
        @versions.push(Version { writer: transaction, committed_at: at, change })
        @records[transaction] = :committed(at, change)
      } else {
        @records[transaction] = :rolled_back
      }

      proposal
    }
    // There's nothing to commit. This turns the write away if it's still on its way here.
    none => {
      @barred.add(transaction)
      :rolled_back
    }
  }
}
