// The terms that all nodes share.

// A number from the oracle. These order transactions, and have nothing to do with any clock.
pub type Timestamp = Int

pub type ClientId = Size

// A shard's name or a tag. A slash follows it in a row's name, so it can't have one of its own.
pub type Segment = Text where not it.has('/')

// A run holds on to millions of these, in its lists, reads, writes and records. So a copy shares
// the text, and takes eight bytes however long that is.
pub data RowId { parts: Frozen<(Segment, Text)> }

pub fn RowId.new(take shard: Segment, take name: Text) -> RowId {
  RowId { parts: Frozen.of((shard, name)) }
}

pub fn RowId.shard(self) -> read Segment { @parts.0 }
pub fn RowId.name(self) -> read Text { @parts.1 }

RowId is Shown {
  fn text(self) -> Text { "{@shard()}/{@name()}" }
}

// Names a transaction. Each provisional write carries this, so that anyone can find its deciding
// row.
pub data Transaction { client: ClientId, start: Timestamp, deciding_row: RowId }

pub type Change = put(Text) | delete

pub type Outcome = committed(Timestamp) | rolled_back

// A change that has been committed.
pub data Version { writer: Transaction, committed_at: Timestamp, change: Change }

pub data Write { row: RowId, change: Change }
pub data Read { row: RowId, at: Timestamp, found: Version? }

// Marks a row as having a provisional write. `since` is a clock's time, which no safety rule
// trusts.
pub data Lock { holder: Transaction, since: Duration }
