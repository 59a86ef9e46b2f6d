// The rules for a client, which runs one transaction.
//
// A client waits for one reply at a time. `request` says what it's asking for, and is safe to send
// any number of times. `receive` ignores any reply that the client isn't waiting for.
import ./history { History }
import ./index { Scan }
import ./messages { Reply, Request }
import ./row { Refusal }
import ./terms { ClientId, Lock, Outcome, Read, RowId, Segment, Timestamp, Transaction, Write }

pub type Phase =
  | starting
  | open(start: Timestamp)
  | reading(start: Timestamp, RowId, Pace)
  | scanning(start: Timestamp, Segment)
  | committing(Transaction, Stage)

// What a read does about an undecided write that blocks it.
pub type Pace =
  | patient
  | hurried            // It asks to pass the write.
  | past(Transaction)  // It's hurried, and has been let past this one's.

// A position is that of one of the client's writes. The first is the deciding row's.
pub type Stage =
  | writing(position: Size)
  | stamping
  | deciding(proposal: Outcome)
  | finishing(Outcome, position: Size)
  | done(Outcome)

// Why a client asked for its own transaction to be rolled back.
pub type Setback = refused(RowId, Refusal) | gave_way(RowId, Transaction)

// Someone else's provisional write, which is in the client's way.
pub data Obstacle {
  row: RowId,
  lock: Lock,
  outcome: Outcome? = none,  // What the holder's deciding row has said.
}

pub type Client {
  pub readonly id: ClientId,
  pub readonly lease: Duration,
  pub readonly phase: Phase = :starting,
  pub readonly reads: List<Read> = [],
  pub readonly scans: List<Scan> = [],
  pub readonly writes: List<Write> = [],
  pub readonly obstacle: Obstacle? = none,
  pub readonly setback: Setback? = none,
  decided: Set<Transaction> = Set(),  // Holders whose outcome it has heard.
}
  claim if @phase is :starting | :open(_) { @obstacle is none }
  claim @writes.first()?.row == @transaction()?.deciding_row  // So it has none until it commits.
  claim if @phase is :committing(_, :deciding(:rolled_back)) { @setback is not none }

// All that the client believes is true.
pub spec fn Client.is_backed_by(self, history: History) -> Bool {
  (if @start() is some(start) { start <= history.latest })
    and (every read in @reads { read.at == @start() and history.reads.has(read) })
    and (every scan in @scans {
      scan.at == @start() and history.is_final_scan(scan.tag, scan.at, scan.documents)
    })
    and (if @phase is :reading(start, _, :past(holder)) { history.is_promised(holder, start) })
    and (every holder in @decided { history.outcome(holder) is not none })
    and (if @obstacle is some(obstacle) {
      history.record(obstacle.row, obstacle.lock.holder) is not none
        and history.locks.has(obstacle.lock)
        and (obstacle.outcome is none or obstacle.outcome == history.outcome(obstacle.lock.holder))
    })
    and if @phase is :committing(mine, stage) {
      mine.client == @id
        and history.plans.get(mine) == @writes
        and is_stage_backed(mine, stage, @writes, history)
    }
}

spec fn is_stage_backed(
  mine: Transaction,
  stage: Stage,
  writes: [Write],
  history: History,
) -> Bool {
  match stage {
    :writing(position) => position < writes.size
      and every i in 0..position { history.record(writes[i].row, mine) is not none }
    :stamping => history.is_prepared(mine)
    :deciding(proposal) => if proposal is :committed(at) { history.stamps.has((mine, at)) }
    :finishing(outcome, position) => position < writes.size and history.outcome(mine) == outcome
    :done(outcome) => history.outcome(mine) == outcome
  }
}

// True if the reply has taken the client a step further in clearing or passing its obstacle, where
// it can. Once that's a lease old, no other reply changes what the client is doing.
pub spec fn Client.has_heeded(self, before: Client, reply: Reply, now: Duration) -> Bool {
  met = before.obstacle else return true
  is_abandoned = now - met.lock.since >= before.lease
  (not is_abandoned or @phase == before.phase) and match reply {
    :verdict(about, some(outcome)) if about == met.lock.holder => if met.row == about.deciding_row {
      @obstacle is none
    } else {
      @obstacle == Obstacle { ..met, outcome }
    }
    :finished(row, about) if about == met.lock.holder and row == met.row => @obstacle is none
    :may_pass(about, at) if about == met.lock.holder and not is_abandoned => match before.phase {
      :reading(start, row, :hurried) if at == start and not before.decided.has(about) =>
        @obstacle is none and @phase == :reading(start, row, :past(about))
      else => true
    }
    else => not is_abandoned or @obstacle == met
  }
}

pub fn Client.new(id: ClientId, lease: Duration) -> Client { Client { id, lease } }

// Returns none until the oracle has answered.
pub fn Client.start(self) -> Timestamp? {
  match @phase {
    :starting => none
    :open(start) | :reading(start, _, _) | :scanning(start, _) => start
    :committing(mine, _) => mine.start
  }
}

// Returns none until the client starts to commit.
pub fn Client.transaction(self) -> Transaction? {
  if @phase is :committing(transaction, _) { transaction } else { none }
}

// The answer is added to `reads`, and then the client is open again.
pub fn Client.read(edit self, row: RowId, is_hurried: Bool = false) {
  require @phase is :open(_)

  if @phase is :open(start) {
    @phase = :reading(start, row, if is_hurried { :hurried } else { :patient })
  }
}

// The answer is added to `scans`, and then the client is open again.
pub fn Client.scan(edit self, tag: Segment) {
  require @phase is :open(_)

  if @phase is :open(start) { @phase = :scanning(start, tag) }
}

// Each write has to be to a different row.
pub fn Client.commit(edit self, take writes: List<Write>) {
  require @phase is :open(_), writes.size > 0

  if @phase is :open(start) {
    transaction = Transaction { client: @id, start, deciding_row: writes[0].row }
    @phase = :committing(transaction, :writing(0))
    @writes = writes
  }
}

// Returns none if the client isn't waiting for anything.
pub fn Client.request(self, now: Duration) -> Request? {
  claim every history: History {
    if history.is_sound() and @is_backed_by(history) and result is some(request) {
      history.backs_request(request)
    }
  }

  claim if result is some(:row(_, :decide(about, :rolled_back))) {
    (@transaction() == about and @setback is not none)
      or (@obstacle is some(met) and met.lock.holder == about and now - met.lock.since >= @lease)
  }

  if @obstacle is some(obstacle) { return @request_about(obstacle, now) }
  match @phase {
    :starting => :oracle(:begin)
    :open(_) => none
    :reading(start, row, :patient | :hurried) => :row(row, :read(start))
    :reading(start, row, :past(holder)) => :row(row, :read_past(holder, start))
    :scanning(start, tag) => :scan(tag, start)
    :committing(mine, stage) => match stage {
      :writing(position) => :row(@writes[position].row, :write(mine, @writes[position].change))
      :stamping => :oracle(:stamp(mine))
      :deciding(proposal) => :row(mine.deciding_row, :decide(mine, proposal))
      :finishing(outcome, position) => :row(@writes[position].row, :finish(mine, outcome))
      :done(_) => none
    }
  }
}

fn Obstacle.is_leased(self, now: Duration, lease: Duration) -> Bool { now - @lock.since < lease }

// The holder has until its lease runs out. After that, anyone may propose to roll it back.
fn Client.request_about(self, obstacle: Obstacle, now: Duration) -> Request {
  holder = obstacle.lock.holder
  if obstacle.outcome is some(outcome) { return :row(obstacle.row, :finish(holder, outcome)) }
  if not obstacle.is_leased(now, @lease) {
    return :row(holder.deciding_row, :decide(holder, :rolled_back))
  }

  match @phase {
    :reading(start, _, :hurried) => :row(holder.deciding_row, :consult_to_pass(holder, start))
    else => :row(holder.deciding_row, :consult(holder))
  }
}

// An "undecided" may be so late that the holder has been decided since, or its lease has run out.
fn Client.trusts_undecided(self, obstacle: Obstacle, now: Duration) -> Bool {
  not @decided.has(obstacle.lock.holder) and obstacle.is_leased(now, @lease)
}

pub fn Client.receive(edit self, reply: Reply, now: Duration) {
  claim @id == old @id and @lease == old @lease
  claim @writes == old @writes and @transaction() == (old self).transaction()

  claim @has_heeded(old self, reply, now)
  claim every read in old @reads { @reads.has(read) }
  claim every scan in old @scans { @scans.has(scan) }

  // Its start timestamp is the first that the oracle sends it.
  claim if (old self).start() is none and reply is :began(at) {
    @start() == at
  } else {
    @start() == (old self).start()
  }

  claim every history: History {
    if (old self).is_backed_by(history) and history.backs_reply(reply) { @is_backed_by(history) }
  }

  // A hurried read may have moved on by the time that this comes.
  if reply is :verdict(about, some(_)) and about.client != @id { @decided.add(about) }

  if @obstacle is some(obstacle) { return @deal_with_obstacle(obstacle, reply, now) }
  match copy @phase {
    :starting => if reply is :began(start) { @phase = :open(start) }
    :open(_) => {}
    :reading(start, row, pace) => if reply is :read(id, at, answer) and id == row and at == start {
      match answer {
        :found(found) => {
          @reads.push(Read { row, at, found })
          @phase = :open(start)
        }
        // If it's already past this holder, that's a late answer to its first read.
        :blocked(lock) => if pace != :past(lock.holder) {
          if pace is :past(_) { @phase = :reading(start, row, :hurried) }
          @obstacle = Obstacle { row, lock }
        }
      }
    }
    :scanning(start, tag) => if reply is :scanned(of, at, answer) and of == tag and at == start {
      match answer {
        :listed(documents) => {
          @scans.push(Scan { tag, at, documents })
          @phase = :open(start)
        }
        :blocked(row, lock) => @obstacle = Obstacle { row, lock }
      }
    }
    :committing(mine, stage) => @continue_commit(mine, stage, reply)
  }
}

fn Client.continue_commit(edit self, mine: Transaction, stage: Stage, reply: Reply) {
  proved require @phase == :committing(mine, stage)

  match (stage, reply) {
    (:writing(position), :wrote(row, about, answer)) if about == mine => {
      if row != @writes[position].row { return }
      match answer {
        // The commit timestamp is only taken once every row is locked. So a reader with a later
        // timestamp is sure to meet each write.
        :written => {
          next: Stage = if position + 1 < @writes.size { :writing(position + 1) } else { :stamping }
          @phase = :committing(mine, next)
        }
        :refused(refusal) => @give_up(mine, :refused(row, refusal))
        :blocked(lock) => @obstacle = Obstacle { row, lock }
      }
    }
    (:stamping, :stamped(about, at)) if about == mine => {
      @phase = :committing(mine, :deciding(:committed(at)))
    }
    // This may not be what the client proposed, since someone else may have got there first.
    (:deciding(_), :verdict(about, some(outcome))) if about == mine => {
      @phase = :committing(mine, @finish_from(1, outcome))
    }
    (:finishing(outcome, position), :finished(row, about)) if about == mine => {
      if row != @writes[position].row { return }
      @phase = :committing(mine, @finish_from(position + 1, outcome))
    }
    else => {}
  }
}

// The client clears the obstacle, reads past it, gives way to it or goes on waiting. Once it's
// cleared or passed, `request` goes back to the read, scan or write that met it.
fn Client.deal_with_obstacle(edit self, obstacle: Obstacle, reply: Reply, now: Duration) {
  proved require @obstacle == obstacle

  holder = obstacle.lock.holder
  match reply {
    :verdict(about, some(outcome)) if about == holder => {
      is_cleared = obstacle.row == holder.deciding_row
      @obstacle = if is_cleared { none } else { Obstacle { ..obstacle, outcome } }
    }
    :may_pass(about, at) if about == holder and @trusts_undecided(obstacle, now) => {
      if copy @phase is :reading(start, row, :hurried) and at == start {
        @phase = :reading(start, row, :past(holder))
        @obstacle = none
      }
    }
    :verdict(about, none) if about == holder and @trusts_undecided(obstacle, now) => {
      // A writer only waits for one that began later, so two can't wait for each other.
      if @transaction() is some(mine) and holder.start < mine.start {
        @give_up(mine, :gave_way(obstacle.row, holder))
      }
    }
    :finished(row, about) if about == holder and row == obstacle.row => @obstacle = none
    else => {}
  }
}

fn Client.give_up(edit self, mine: Transaction, setback: Setback) {
  proved require @transaction() == mine

  @obstacle = none
  @setback = setback
  @phase = :committing(mine, :deciding(:rolled_back))
}

fn Client.finish_from(self, position: Size, outcome: Outcome) -> Stage {
  if position < @writes.size { :finishing(outcome, position) } else { :done(outcome) }
}
