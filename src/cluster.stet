// All of the nodes, and the messages that are on their way between them.
//
// The caller plays the network. It can deliver, lose or repeat any message, in any order, and say
// that it's any time. A node has crashed if the caller stops calling on it.
part agreement, definitions, guarantees, lemmas, progress

import ./client { Client, Obstacle }
import ./history { History, messages_stay_backed }
import ./index { Link, Scan, can_be_tagged, index_shard, is_listed }
import ./messages { Message, Reply, Request, RowRequest, ScanAnswer }
import ./oracle { Oracle }
import ./row { ReadAnswer, Record, Row, is_over_by, outcome_of, resolved }
import ./shard { Shard, postponed }
import ./terms {
  ClientId, Lock, Outcome, Read, RowId, Segment, Timestamp, Transaction, Version, Write,
}

pub type MessageId = Int

pub type Cluster {
  oracle: Oracle = Oracle.new(),
  pub readonly shards: Map<Text, Shard> = Map(),
  pub readonly clients: List<Client> = [],
  pub readonly in_flight: Map<MessageId, Message> = Map(),
  next_message: MessageId = 0,
  history: ProofOnly<History> = proof_only(History.empty()),
}
  // Once a transaction is committed or rolled back, nothing changes that.
  claim every method {
    every transaction: Transaction {
      if (old self).outcome(transaction) is some(outcome) { @outcome(transaction) == outcome }
    }
  }
  // Nor does a client ever get a timestamp from the past. `post` only puts a message in flight.
  claim every method except [post] { (old self).leads_to(self) }
  // Only a message that arrives decides a transaction, starts a lease or gets a promise.
  claim every method except [deliver, answer] {
    identical(@shards, old @shards) and identical(@history.locks, old @history.locks)
  }
  // Only `send` makes a new request.
  claim every method except [send, post] {
    every _, message in @in_flight { message is :reply(_, _) or is_among(old @in_flight, message) }
  }
  // A client keeps what it has read and scanned, and what it's writing.
  claim every method except [add_client] {
    @clients.size == old @clients.size and every id, client in @clients {
      (every read in (old @clients)[id].reads { client.reads.has(read) })
        and every scan in (old @clients)[id].scans { client.scans.has(scan) }
    }
  }
  claim every method except [add_client, commit] {
    every id, client in @clients { client.writes == (old @clients).get(id)?.writes }
  }
  // The nodes and the messages agree with a sound history. The rules in guarantees.stet follow.
  claim @history.is_sound()
  claim @history.latest == @oracle.latest
  claim every id: RowId, transaction: Transaction {
    record_in(@shards, id, transaction) == @history.record(id, transaction)
  }
  claim every id: RowId {
    if lock_in(@shards, id) is some(lock) { @history.locks.has(lock) }
  }
  claim every transaction: Transaction {
    promise_in(@shards, transaction.deciding_row.shard(), transaction)
      == @history.promises.get(transaction)
  }
  claim every _, message in @in_flight { @history.backs(message) }
  claim every id, client in @clients { client.id == id and client.is_backed_by(@history) }
  claim every transaction: Transaction {
    if @history.plans.has(transaction) {
      @clients.get(transaction.client) is some(client) and client.transaction() == transaction
    }
  }

pub fn Cluster.new() -> Cluster { Cluster {} }

pub fn Cluster.record(self, id: RowId, transaction: Transaction) -> Record? {
  record_in(@shards, id, transaction)
}

fn record_in(shards: Map<Text, Shard>, id: RowId, transaction: Transaction) -> Record? {
  shard = try shards.get(id.shard())
  shard.record(id.name(), transaction)
}

spec fn is_among(in_flight: Map<MessageId, Message>, message: Message) -> Bool {
  any _, other in in_flight { other == message }
}

spec fn lock_in(shards: Map<Text, Shard>, id: RowId) -> Lock? {
  if shards.get(id.shard()) is some(shard) { shard.rows.get(id.name())?.lock } else { none }
}

spec fn promise_in(shards: Map<Text, Shard>, name: Text, transaction: Transaction) -> Timestamp? {
  if shards.get(name) is some(shard) { shard.promises.get(transaction) } else { none }
}

// A transaction's outcome is whatever its deciding row says.
pub fn Cluster.outcome(self, transaction: Transaction) -> Outcome? {
  outcome_of(@record(transaction.deciding_row, transaction))
}

// The last commit to a row, whether or not anyone has finished it there.
pub fn Cluster.last_commit(self, id: RowId) -> Version? {
  shard = try @shards.get(id.shard())
  row = try shard.rows.get(id.name())
  if row.lock is some(lock)
      and row.record(lock.holder) is some(:provisional(change))
      and @outcome(lock.holder) is some(:committed(committed_at)) {
    return Version { writer: lock.holder, committed_at, change }
  }

  row.versions.last()
}

pub fn Cluster.add_client(edit self, lease: Duration) -> ClientId {
  claim result == old @clients.size and @clients == old @clients + [Client.new(result, lease)]

  id = @clients.size
  @clients.push(Client.new(id, lease))
  id
}

pub fn Cluster.read(edit self, client: ClientId, row: RowId, is_hurried: Bool = false) {
  @clients[client].read(row, is_hurried)
}

pub fn Cluster.scan(edit self, client: ClientId, tag: Segment) { @clients[client].scan(tag) }

pub fn Cluster.commit(edit self, client: ClientId, take writes: List<Write>) {
  claim every id, each_one in @clients {
    each_one.writes == if id == client { old writes } else { (old @clients).get(id)?.writes }
  }

  spec earlier = @history
  @clients[client].commit(writes)
  @history = proof_only(
    if @clients[client].transaction() is some(transaction) {
      earlier.with_plan(transaction, @clients[client].writes)
    } else {
      earlier
    }
  )
  proof messages_stay_backed(earlier, @history)
}

// Has a client send its request, whether or not it has before. Returns none if it has no request.
pub fn Cluster.send(edit self, client: ClientId, now: Duration) -> MessageId? {
  // A client only asks for a rollback if it has given up on its own transaction, or a whole lease
  // after that transaction made a provisional write.
  claim if result is some(id) {
    @in_flight.get(id) is some(:request(from, request))
      and from == client
      and if request is :row(_, :decide(about, :rolled_back)) {
        (@clients[client].transaction() == about and @clients[client].setback is not none)
          or any lock: Lock {
            @history.locks.has(lock)
              and lock.holder == about
              and now - lock.since >= @clients[client].lease
          }
      }
  }

  claim every id, message in @in_flight { result == id or (old @in_flight).get(id) == message }
  claim identical(@clients, old @clients)
  claim if @clients[client].request(now) is some(request) {
    result is some(id) and @in_flight.get(id) == :request(client, request)
  }

  request = try @clients[client].request(now)
  @post(:request(client, request))
}

pub fn Cluster.lose(edit self, message: MessageId) { @in_flight.swap_remove(message) }

// Returns a second copy of the message.
pub fn Cluster.repeat(edit self, message: MessageId) -> MessageId { @post(@in_flight[message]) }

// Hands a message to the node that it's for, and returns that node's reply if it makes one.
pub fn Cluster.deliver(edit self, message: MessageId, now: Duration) -> MessageId? {
  // A reply goes to the client that asked, and a client starts at the timestamp in its reply.
  claim match (old @in_flight).get(message) {
    some(:request(asker, request)) => identical(@clients, old @clients)
      and result is some(id)
      and @in_flight.get(id) is some(:reply(to, reply))
      and to == asker
      and @has_obeyed(request, reply)
    some(:reply(to, reply)) => identical(@shards, old @shards)
      and @clients.size == old @clients.size
      and to < @clients.size
      and @clients[to].has_heeded((old @clients)[to], reply, now)
      and if reply is :began(at) { @start_of(to) == ((old self).start_of(to) else at) }
    none => true
  }

  // Whatever arrives, a client keeps at a leftover that's a lease old until it's gone.
  claim every id, client in old @clients {
    if client.obstacle is some(met) and now - met.lock.since >= client.lease {
      @clients.get(id) is some(later) and @has_persisted(later, client, met)
    }
  }

  // A transaction is only decided by a request for that outcome, though a commit may move up.
  claim every about: Transaction {
    if (old self).outcome(about) is none and @outcome(about) is some(outcome) {
      (old @in_flight).get(message) is some(:request(_, request))
        and (old @history).is_asked_for(request, about, outcome)
    }
  }

  // It only moves up to the timestamp of a hurried reader that has asked about it.
  claim every about: Transaction {
    if @history.promises.get(about) != (old @history).promises.get(about) {
      (old @in_flight).get(message) is some(:request(_, :row(_, :consult_to_pass(holder, at))))
        and holder == about
        and @history.promises.get(about) == at
    }
  }

  // A lease runs from when a write arrives.
  claim every lock: Lock {
    if @history.locks.has(lock) and not (old @history).locks.has(lock) {
      (old @in_flight).get(message) is some(:request(_, :row(_, :write(writer, _))))
        and lock == Lock { holder: writer, since: now }
    }
  }

  arrived = @in_flight.swap_remove(message) else panic("the message isn't in flight")
  match arrived {
    :request(client, request) => {
      reply = @answer(request, now)
      @post(:reply(client, reply))
    }
    :reply(client, reply) => {
      @clients[client].receive(reply, now)
      none
    }
  }
}

// True if a request to end a transaction on a row has ended it there, and the reply says so. A
// hurried reader is let past whatever is undecided.
spec fn Cluster.has_obeyed(self, request: Request, reply: Reply) -> Bool {
  match request {
    :row(_, :decide(about, _)) =>
      @outcome(about) is some(outcome) and reply == :verdict(about, outcome)
    :row(row, :finish(about, _)) =>
      outcome_of(@record(row, about)) is not none and reply == :finished(row, about)
    :row(_, :consult_to_pass(about, at)) => match @outcome(about) {
      some(outcome) => reply == :verdict(about, outcome)
      none => reply == :may_pass(about, at)
    }
    else => true
  }
}

// True if the client hasn't given up or lost ground, and has only left its obstacle if that's gone.
spec fn Cluster.has_persisted(self, client: Client, before: Client, met: Obstacle) -> Bool {
  client.phase == before.phase and match client.obstacle {
    some(rest) => rest.row == met.row
      and rest.lock == met.lock
      and (met.outcome is none or rest.outcome is not none)
    none => outcome_of(@record(met.row, met.lock.holder)) is not none
  }
}

fn Cluster.answer(edit self, request: Request, now: Duration) -> Reply {
  proved require @history.backs_request(request)
  claim @has_obeyed(request, result)
  claim if result is :began(at) { at > old @oracle.latest }
  claim if result is :may_pass(about, at) {
    request == :row(about.deciding_row, :consult_to_pass(about, at))
  }

  claim @history.backs_reply(result) and (old @history).leads_to(@history)
  claim identical(@history, (old @history).with_exchange(request, result, now))

  reply = match request {
    :oracle(question) => @oracle.answer(question)
    :row(id, question) => answer_on_row(edit @shards, id, question, now)
    :scan(tag, at) => :scanned(tag, at, @scan_index(tag, at))
  }

  spec earlier = @history
  @history = proof_only(earlier.with_exchange(request, reply, now))
  prove @history.is_sound() and earlier.leads_to(@history) by { cases reply }
  proof messages_stay_backed(earlier, @history)
  prove every client in @clients { client.is_backed_by(@history) }

  reply
}

fn answer_on_row(
  edit shards: Map<Text, Shard>,
  id: RowId,
  request: RowRequest,
  now: Duration,
) -> Reply {
  proved require if request is :decide(about, :committed(at)) | :finish(about, :committed(at)) {
    about.start < at
  }

  claim every other: RowId, about: Transaction {
    other == id or record_in(shards, other, about) == record_in(old shards, other, about)
  }

  claim every about: Transaction {
    record_in(shards, id, about) == match (request, record_in(old shards, id, about)) {
      (:write(writer, change), none) if writer == about and result is :wrote(_, _, :written) =>
        some(Record.provisional(change))
      (:decide(ending, proposal), before) if ending == about =>
        some(resolved(before, postponed(proposal, promise_in(old shards, id.shard(), about))))
      (:finish(ending, outcome), before) if ending == about => some(resolved(before, outcome))
      (_, before) => before
    }
  }

  shards.get_or_insert(id.shard(), Shard.new()).answer(id, request, now)
}

fn Cluster.scan_index(self, tag: Segment, at: Timestamp) -> ScanAnswer {
  proved require at <= @history.latest
  claim @history.backs_reply(:scanned(tag, at, result))

  answer: ScanAnswer = if @shards.get(index_shard) is some(shard) {
    shard.scan(tag, at)
  } else {
    :listed([])
  }

  prove every link: Link {
    if link.is_findable() and link.tag == tag and answer is :listed(documents) {
      @history.is_final_presence(link.entry, at, is_listed(link.document, documents))
    }
  } by {
    answered_reads_are_final(self, link.entry, at)
  }

  answer
}

fn Cluster.post(edit self, take message: Message) -> MessageId {
  proved require @history.backs(message)

  id = @next_message
  @next_message += 1
  @in_flight[id] = message
  id
}
