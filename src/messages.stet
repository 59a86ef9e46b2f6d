// What the nodes say to each other. Any message may be lost, repeated or late, so each reply names
// what it's about.
import ./index { Document }
import ./row { ReadAnswer, WriteAnswer }
import ./terms { Change, ClientId, Lock, Outcome, RowId, Segment, Timestamp, Transaction }

pub type OracleRequest = begin | stamp(Transaction)

pub type RowRequest =
  | read(Timestamp)
  | read_past(Transaction, Timestamp)  // Looks under that transaction's provisional write.
  | write(Transaction, Change)
  | consult(Transaction)                     // Has it been decided?
  | consult_to_pass(Transaction, Timestamp)  // The same, from a reader that won't wait for it.
  | decide(Transaction, Outcome)             // Proposes an outcome to the deciding row.
  | finish(Transaction, Outcome)             // Tells any other row what was decided.

pub type Request =
  | oracle(OracleRequest)
  | row(RowId, RowRequest)
  | scan(Segment, Timestamp)  // Asks the index shard what a tag lists.

// Every document that a tag lists, in order, or else the first entry that would block a read.
pub type ScanAnswer = listed(List<Document>) | blocked(RowId, Lock)

pub type Reply =
  | began(Timestamp)
  | stamped(Transaction, Timestamp)
  | read(RowId, Timestamp, ReadAnswer)
  | scanned(Segment, Timestamp, ScanAnswer)
  | wrote(RowId, Transaction, WriteAnswer)
  | verdict(Transaction, Outcome?)    // What the deciding row says. It's none while undecided.
  | may_pass(Transaction, Timestamp)  // It's undecided, and won't commit before that timestamp.
  | finished(RowId, Transaction)

// Only clients ask, and the oracle and the shards only answer.
pub type Message = request(ClientId, Request) | reply(ClientId, Reply)
