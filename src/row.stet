// The rules for one row. Each call is one atomic step of the shard that holds the row.
import ./terms { Change, Lock, Outcome, Timestamp, Transaction, Version }

// What a row remembers about one transaction. It's never forgotten, since a message can always be
// later still.
pub type Record = provisional(Change) | committed(Timestamp, Change) | rolled_back

pub type ReadAnswer = found(Version?) | blocked(Lock)
pub type WriteAnswer = written | blocked(Lock) | refused(Refusal)
pub type Refusal = newer_commit | already_rolled_back

pub type Row {
  records: Map<Transaction, Record> = Map(),
  pub readonly lock: Lock? = none,
  pub readonly versions: List<Version> = [],  // The oldest comes first.
}

pub fn outcome_of(record: Record?) -> Outcome? {
  match record {
    some(:committed(at, _)) => :committed(at)
    some(:rolled_back) => :rolled_back
    some(:provisional(_)) | none => none
  }
}

pub fn Row.new() -> Row { Row {} }

pub fn Row.record(self, transaction: Transaction) -> Record? { @records.get(transaction) }

// Finds the last version that was committed before `at`. A provisional write that began earlier
// blocks the read, since it may have a commit timestamp that this row hasn't heard of yet.
pub fn Row.read(self, at: Timestamp) -> ReadAnswer {
  if @lock is some(lock) and lock.holder.start < at { return :blocked(lock) }
  :found(@versions.last_where(version => version.committed_at < at))
}

// Leaves a provisional write. A repeated request changes nothing.
pub fn Row.write(edit self, writer: Transaction, change: Change, now: Duration) -> WriteAnswer {
  if @record(writer) is some(record) {
    return if record is :rolled_back { :refused(:already_rolled_back) } else { :written }
  }

  if @versions.last() is some(latest) and latest.committed_at >= writer.start {
    return :refused(:newer_commit)
  }

  if @lock is some(lock) { return :blocked(lock) }

  @lock = Lock { holder: writer, since: now }
  @records[writer] = :provisional(change)
  :written
}

// Ends a transaction on this row, and returns how it ended. The first proposal to arrive wins.
pub fn Row.resolve(edit self, transaction: Transaction, proposal: Outcome) -> Outcome {
  match @record(transaction) {
    some(:committed(at, _)) => :committed(at)
    some(:rolled_back) => :rolled_back
    some(:provisional(change)) => {
      @lock = none
      if proposal is :committed(at) {
        @versions.push(Version { writer: transaction, committed_at: at, change })
        @records[transaction] = :committed(at, change)
      } else {
        @records[transaction] = :rolled_back
      }

      proposal
    }
    // There's nothing to commit. The record turns the write away if it's still on its way here.
    none => {
      @records[transaction] = :rolled_back
      :rolled_back
    }
  }
}
