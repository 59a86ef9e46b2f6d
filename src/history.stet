// Why the protocol is safe. None of this is built into the program.
//
// A History holds all that has happened so far. It *backs* a message if what the message says or
// assumes is true, and each such fact stays true for good. That's why a message does no harm by
// being late or repeated.
import ./index { Document, Link, can_be_tagged, is_listed }
import ./messages { Message, Reply, Request }
import ./row { Record, is_covered, is_over_by, outcome_of, resolved }
import ./shard { postponed }
import ./terms { Lock, Outcome, Read, RowId, Segment, Timestamp, Transaction, Version, Write }

pub spec data History {
  latest: Timestamp,                         // The last that the oracle gave out.
  plans: SpecMap<Transaction, List<Write>>,  // What each transaction set out to write.
  records: SpecMap<(RowId, Transaction), Record>,
  stamps: SpecSet<(Transaction, Timestamp)>,  // Each commit timestamp, whether or not it was used.
  reads: SpecSet<Read>,                       // Each read that a shard has answered.
  locks: SpecSet<Lock>,                       // Who made each provisional write, and when.
  promises: SpecMap<Transaction, Timestamp>,  // The latest reader that was let past each one.
}

pub spec fn History.empty() -> History {
  History {
    latest: 0,
    plans: SpecMap(),
    records: SpecMap(),
    stamps: SpecSet(),
    reads: SpecSet(),
    locks: SpecSet(),
    promises: SpecMap(),
  }
}

pub spec fn History.record(self, row: RowId, transaction: Transaction) -> Record? {
  @records.get((row, transaction))
}

pub spec fn History.outcome(self, transaction: Transaction) -> Outcome? {
  outcome_of(@record(transaction.deciding_row, transaction))
}

pub spec fn History.is_planned(self, transaction: Transaction, write: Write) -> Bool {
  @plans.get(transaction) is some(writes) and writes.has(write)
}

// The deciding row has heard of the transaction, and so has every other row that it writes.
pub spec fn History.is_prepared(self, transaction: Transaction) -> Bool {
  @record(transaction.deciding_row, transaction) is not none
    and @plans.get(transaction) is some(writes)
    and every write in writes { @record(write.row, transaction) is not none }
}

// The deciding row has said that the transaction won't commit before `at`.
pub spec fn History.is_promised(self, transaction: Transaction, at: Timestamp) -> Bool {
  @promises.get(transaction) is some(earliest) and at <= earliest
}

// The invariant.
pub spec fn History.is_sound(self) -> Bool {
  @records_agree()
    and @stamps_are_earned()
    and @reads_are_final()
    and @writers_take_turns()
    and @promises_are_kept()
}

// A record holds a planned change, and never has an outcome that the deciding row doesn't.
pub spec fn History.records_agree(self) -> Bool {
  every row: RowId, transaction: Transaction {
    match @record(row, transaction) {
      some(:provisional(change)) => @is_planned(transaction, Write { row, change })
      some(:committed(at, change)) => @is_planned(transaction, Write { row, change })
        and @stamps.has((transaction, at))
        and @outcome(transaction) == :committed(at)
      some(:rolled_back) => @outcome(transaction) == :rolled_back
      none => true
    }
  }
}

pub spec fn History.stamps_are_earned(self) -> Bool {
  every transaction: Transaction, at: Timestamp {
    if @stamps.has((transaction, at)) {
      transaction.start < at <= @latest and @is_prepared(transaction)
    }
  }
}

pub spec fn History.promises_are_kept(self) -> Bool {
  every transaction: Transaction {
    if @promises.get(transaction) is some(earliest) {
      earliest <= @latest and if @outcome(transaction) is some(:committed(at)) { earliest <= at }
    }
  }
}

pub spec fn History.reads_are_final(self) -> Bool {
  every read: Read {
    if @reads.has(read) { @is_final(read) }
  }
}

// The read found the latest version before its timestamp, and no other can still appear there.
pub spec fn History.is_final(self, read: Read) -> Bool {
  read.at <= @latest
    and (if read.found is some(version) {
      version.committed_at < read.at
        and @record(read.row, version.writer) == :committed(version.committed_at, version.change)
    })
    and every writer: Transaction, stamp: Timestamp {
      if @stamps.has((writer, stamp)) and stamp < read.at {
        is_covered(writer, @record(read.row, writer), read.at, read.found)
          or (@is_promised(writer, read.at) and @record(read.row, writer) is some(:provisional(_)))
      }
    }
}

// A scan is as good as a read of each entry that the tag could have, whether or not its row exists.
pub spec fn History.is_final_scan(
  self,
  tag: Segment,
  at: Timestamp,
  documents: [Document],
) -> Bool {
  (every document in documents { can_be_tagged(document) }) and every link: Link {
    if link.is_findable() and link.tag == tag {
      @is_final_presence(link.entry, at, is_listed(link.document, documents))
    }
  }
}

// A final read of the row finds a value just if `is_present`.
pub spec fn History.is_final_presence(self, row: RowId, at: Timestamp, is_present: Bool) -> Bool {
  any found: Version? {
    @is_final(Read { row, at, found }) and is_present == (found?.change is some(:put(_)))
  }
}

pub spec fn History.writers_take_turns(self) -> Bool {
  every row: RowId, a: Transaction, b: Transaction {
    a == b or is_over_by(@record(row, a), b.start) or is_over_by(@record(row, b), a.start)
  }
}

// True if nothing that a message relies on has been taken back in `later`.
pub spec fn History.leads_to(self, later: History) -> Bool {
  @latest <= later.latest
    and (every transaction: Transaction {
      if @plans.has(transaction) { later.plans.get(transaction) == @plans.get(transaction) }
    })
    and (every row: RowId, transaction: Transaction {
      match @record(row, transaction) {
        some(:provisional(_)) => later.record(row, transaction) is not none
        some(final) => later.record(row, transaction) == final
        none => true
      }
    })
    and (every transaction: Transaction, at: Timestamp {
      if @stamps.has((transaction, at)) { later.stamps.has((transaction, at)) }
    })
    and (every transaction: Transaction {
      if @promises.get(transaction) is some(at) { later.is_promised(transaction, at) }
    })
    and (every lock: Lock {
      if @locks.has(lock) { later.locks.has(lock) }
    })
    and (every read: Read {
      if @reads.has(read) { later.reads.has(read) }
    })
    and every read: Read {
      if @is_final(read) { later.is_final(read) }
    }
}

// What a client has to know before it sends each request.
pub spec fn History.backs_request(self, request: Request) -> Bool {
  match request {
    :oracle(:begin) => true
    :oracle(:stamp(transaction)) => transaction.start <= @latest and @is_prepared(transaction)
    :row(_, :read(at)) | :scan(_, at) => at <= @latest
    :row(_, :read_past(holder, at)) => @is_promised(holder, at)
    :row(row, :write(transaction, change)) => @is_planned(transaction, Write { row, change })
    :row(row, :consult(transaction)) => row == transaction.deciding_row
    :row(row, :consult_to_pass(transaction, at)) =>
      row == transaction.deciding_row and at <= @latest
    :row(row, :decide(transaction, proposal)) => row == transaction.deciding_row
      and if proposal is :committed(at) { @stamps.has((transaction, at)) }
    :row(row, :finish(transaction, outcome)) => @outcome(transaction) == outcome
      and if outcome is :committed(_) { @record(row, transaction) is not none }
  }
}

// What a client learns from each reply.
pub spec fn History.backs_reply(self, reply: Reply) -> Bool {
  match reply {
    :began(at) => at <= @latest
    :stamped(transaction, at) => @stamps.has((transaction, at))
    :read(row, at, :found(found)) => @reads.has(Read { row, at, found })
    :scanned(tag, at, :listed(documents)) => @is_final_scan(tag, at, documents)
    :read(row, _, :blocked(lock))
      | :scanned(_, _, :blocked(row, lock))
      | :wrote(row, _, :blocked(lock)) => @record(row, lock.holder) is not none and @locks.has(lock)
    :wrote(row, transaction, :written) => @record(row, transaction) is not none
    :verdict(transaction, some(outcome)) => @outcome(transaction) == outcome
    :may_pass(transaction, at) => @is_promised(transaction, at)
    :finished(row, transaction) => outcome_of(@record(row, transaction)) is not none
    :wrote(_, _, :refused(_)) | :verdict(_, none) => true
  }
}

pub spec fn History.backs(self, message: Message) -> Bool {
  match message {
    :request(_, request) => @backs_request(request)
    :reply(_, reply) => @backs_reply(reply)
  }
}

// Each of the steps below keeps the invariant, and takes nothing back.

pub spec fn History.with_plan(self, transaction: Transaction, writes: List<Write>) -> History {
  claim if @is_sound() and not @plans.has(transaction) { result.is_sound() and @leads_to(result) }

  History { ..self, plans: @plans.with_entry(transaction, writes) }
}

pub spec fn History.with_start(self, at: Timestamp) -> History {
  claim if @is_sound() and @latest < at { result.is_sound() and @leads_to(result) }

  History { ..self, latest: at }
}

// The new timestamp is later than every read so far, so it can't spoil one.
pub spec fn History.with_stamp(self, transaction: Transaction, at: Timestamp) -> History {
  claim if @is_sound() and @latest < at and @backs_request(:oracle(:stamp(transaction))) {
    result.is_sound() and @leads_to(result)
  }

  History { ..self, latest: at, stamps: @stamps.with_key((transaction, at)) }
}

pub spec fn History.with_read(self, read: Read) -> History {
  claim if @is_sound() and @is_final(read) { result.is_sound() and @leads_to(result) }

  History { ..self, reads: @reads.with_key(read) }
}

// Only an undecided transaction can be promised.
pub spec fn History.with_promise(self, transaction: Transaction, at: Timestamp) -> History {
  claim if @is_sound() and at <= @latest and @outcome(transaction) is none {
    result.is_sound() and @leads_to(result)
  }

  earliest = max(at, @promises.get(transaction) else at)
  History { ..self, promises: @promises.with_entry(transaction, earliest) }
}

// The writer has no commit timestamp yet, since this row hadn't heard of it.
pub spec fn History.with_write(self, writer: Transaction, write: Write, now: Duration) -> History {
  claim if @is_sound()
      and @is_planned(writer, write)
      and @record(write.row, writer) is none
      and every other: Transaction { is_over_by(@record(write.row, other), writer.start) } {
    result.is_sound() and @leads_to(result)
  }

  History {
    ..self,
    records: @records.with_entry((write.row, writer), :provisional(write.change)),
    locks: @locks.with_key(Lock { holder: writer, since: now }),
  }
}

pub spec fn History.with_resolution(
  self,
  row: RowId,
  transaction: Transaction,
  proposal: Outcome,
) -> History {
  claim if @is_sound()
      and ((@backs_request(:row(row, :decide(transaction, proposal)))
          and proposal == postponed(proposal, @promises.get(transaction)))
        or @backs_request(:row(row, :finish(transaction, proposal)))) {
    result.is_sound() and @leads_to(result)
  }

  record = resolved(@record(row, transaction), proposal)
  History { ..self, records: @records.with_entry((row, transaction), record) }
}

// A commit that moves up to its promise has that for a commit timestamp too. It's later than one
// that the transaction already had, so it can't spoil a read.
pub spec fn History.with_postponement(
  self,
  transaction: Transaction,
  proposal: Outcome,
) -> History {
  claim if @is_sound() and if proposal is :committed(at) { @stamps.has((transaction, at)) } {
    result.is_sound() and @leads_to(result)
  }

  :committed(at) = postponed(proposal, @promises.get(transaction)) else return self
  History { ..self, stamps: @stamps.with_key((transaction, at)) }
}

// True if the request asks the deciding row for this outcome, or for a commit that had to move up
// to the timestamp of a reader that was let past.
pub spec fn History.is_asked_for(
  self,
  request: Request,
  about: Transaction,
  outcome: Outcome,
) -> Bool {
  request is :row(row, :decide(named, proposal))
    and row == about.deciding_row
    and named == about
    and (outcome == proposal
      or (proposal is :committed(asked)
        and outcome is :committed(at)
        and asked < at
        and @promises.get(about) == at))
}

// The history once a server has given this reply to this request.
pub spec fn History.with_exchange(self, request: Request, reply: Reply, now: Duration) -> History {
  claim every about: Transaction {
    if @is_sound()
        and @backs_request(request)
        and @outcome(about) is none
        and result.outcome(about) is some(outcome) {
      @is_asked_for(request, about, outcome)
    }
  }

  claim every lock: Lock {
    if result.locks.has(lock) and not @locks.has(lock) {
      request is :row(_, :write(writer, _)) and lock == Lock { holder: writer, since: now }
    }
  }

  claim every about: Transaction {
    if result.promises.get(about) != @promises.get(about) {
      reply is :may_pass(holder, at) and holder == about and result.promises.get(about) == at
    }
  }

  match (request, reply) {
    (_, :began(at)) => @with_start(at)
    (_, :stamped(transaction, at)) => @with_stamp(transaction, at)
    (_, :read(row, at, :found(found))) => @with_read(Read { row, at, found })
    (:row(row, :write(writer, change)), :wrote(_, _, :written)) if @record(row, writer) is none =>
      @with_write(writer, Write { row, change }, now)
    (_, :may_pass(transaction, at)) => @with_promise(transaction, at)
    (:row(row, :decide(transaction, proposal)), _) => @with_postponement(transaction, proposal)
      .with_resolution(row, transaction, postponed(proposal, @promises.get(transaction)))
    (:row(row, :finish(transaction, outcome)), _) => @with_resolution(row, transaction, outcome)
    else => self
  }
}

pub proof fn messages_stay_backed(earlier: History, later: History) {
  require earlier.leads_to(later)
  claim every message: Message {
    if earlier.backs(message) { later.backs(message) }
  }
}
