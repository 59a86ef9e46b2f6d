// The rules for a client, which runs one transaction.
//
// A client waits for one reply at a time. `request` says what it's asking for, and is safe to send
// any number of times. `receive` ignores any reply that the client isn't waiting for.
import ./messages { Reply, Request }
import ./row { Refusal }
import ./terms { Change, ClientId, Lock, Outcome, RowId, Timestamp, Transaction, Version }

pub data Write { row: RowId, change: Change }
pub data Read { row: RowId, at: Timestamp, found: Version? }

pub type Phase =
  | starting
  | open(start: Timestamp)
  | reading(start: Timestamp, RowId)
  | committing(Transaction, Stage)

// A position is that of one of the client's writes. The first is the deciding row's.
pub type Stage =
  | writing(position: Size)
  | stamping
  | deciding(proposal: Outcome)
  | finishing(Outcome, position: Size)
  | done(Outcome)

// Why a client asked for its own transaction to be rolled back.
pub type Setback = refused(RowId, Refusal) | blocked(RowId, Transaction)

pub type Client {
  pub readonly id: ClientId,
  pub readonly phase: Phase = :starting,
  pub readonly reads: List<Read> = [],
  pub readonly writes: List<Write> = [],
  pub readonly setback: Setback? = none,
}

pub fn Client.new(id: ClientId) -> Client { Client { id } }

// Returns none until the client starts to commit.
pub fn Client.transaction(self) -> Transaction? {
  if @phase is :committing(transaction, _) { transaction } else { none }
}

// The answer is added to `reads`, and then the client is open again.
pub fn Client.read(edit self, row: RowId) {
  require @phase is :open(_)

  if @phase is :open(start) { @phase = :reading(start, row) }
}

// Each write has to be to a different row.
pub fn Client.commit(edit self, take writes: List<Write>) {
  require @phase is :open(_), writes.size > 0

  if @phase is :open(start) {
    transaction = Transaction { client: @id, start, deciding_row: writes[0].row }
    @phase = :committing(transaction, :writing(0))
    @writes = writes
  }
}

// Returns none if the client isn't waiting for anything.
pub fn Client.request(self) -> Request? {
  match @phase {
    :starting => :oracle(:begin)
    :open(_) => none
    :reading(start, row) => :row(row, :read(start))
    :committing(mine, stage) => match stage {
      :writing(position) => :row(@writes[position].row, :write(mine, @writes[position].change))
      :stamping => :oracle(:stamp(mine))
      :deciding(proposal) => :row(mine.deciding_row, :decide(mine, proposal))
      :finishing(outcome, position) => :row(@writes[position].row, :finish(mine, outcome))
      :done(_) => none
    }
  }
}

pub fn Client.receive(edit self, reply: Reply) {
  match copy @phase {
    :starting => if reply is :began(start) { @phase = :open(start) }
    :open(_) => {}
    :reading(start, row) => if reply is :read(id, at, :found(found)) and id == row and at == start {
      @reads.push(Read { row, at, found })
      @phase = :open(start)
    }
    :committing(mine, stage) => {
      next = @next_stage(mine, stage, reply)
      @phase = :committing(mine, next)
    }
  }
}

fn Client.next_stage(edit self, mine: Transaction, stage: Stage, reply: Reply) -> Stage {
  match (stage, reply) {
    (:writing(position), :wrote(row, about, answer))
      if about == mine and row == @writes[position].row => match answer {
        // The commit timestamp is only taken once every row is locked. So a reader with a later
        // timestamp is sure to meet each write.
        :written => if position + 1 < @writes.size { :writing(position + 1) } else { :stamping }
        :refused(refusal) => @give_up(:refused(row, refusal))
        :blocked(lock) => @give_up(:blocked(row, lock.holder))
      }
    (:stamping, :stamped(about, at)) if about == mine => :deciding(:committed(at))
    // This may not be what the client proposed, since someone else may have got there first.
    (:deciding(_), :verdict(about, some(outcome))) if about == mine => @finish_from(1, outcome)
    (:finishing(outcome, position), :finished(row, about))
      if about == mine and row == @writes[position].row => @finish_from(position + 1, outcome)
    else => stage
  }
}

fn Client.give_up(edit self, setback: Setback) -> Stage {
  @setback = setback
  :deciding(:rolled_back)
}

fn Client.finish_from(self, position: Size, outcome: Outcome) -> Stage {
  if position < @writes.size { :finishing(outcome, position) } else { :done(outcome) }
}
