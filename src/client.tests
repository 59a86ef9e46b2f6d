fn document() -> RowId { RowId("docs", "1") }
fn entry() -> RowId { RowId("index", "red") }

fn mine() -> Transaction {
  Transaction { client: 0, start: 5, deciding_row: document() }
}

fn older() -> Transaction { Transaction { client: 1, start: 3, deciding_row: entry() } }
fn newer() -> Transaction { Transaction { client: 2, start: 7, deciding_row: entry() } }

fn older_lock() -> Lock { Lock { holder: older(), since: 20ms } }

fn open_client() -> Client {
  var client = Client.new(0, 100ms)
  client.exchange(:oracle(:begin), :began(5))
  client
}

fn committing_client() -> Client {
  var client = open_client()
  client.commit([
    Write { row: document(), change: :put("red") },
    Write { row: entry(), change: :delete },
  ])
  client
}

// Checks what the client is asking for, and gives it the reply.
fn Client.exchange(edit self, request: Request, reply: Reply) {
  expect @request(0ms) == request
  @receive(reply, 0ms)
}

fn Client.write_both_rows(edit self) {
  @exchange(:row(document(), :write(mine(), :put("red"))), :wrote(document(), mine(), :written))
  @exchange(:row(entry(), :write(mine(), :delete)), :wrote(entry(), mine(), :written))
}

test "a client reads at its start timestamp" {
  var client = open_client()
  client.read(document())
  client.receive(:read(entry(), 5, :found(none)), 0ms)
  client.exchange(:row(document(), :read(5)), :read(document(), 5, :found(none)))
  expect client.reads == [Read { row: document(), at: 5, found: none }]
  expect client.request(0ms) is none
}

test "a client writes every row, takes a timestamp, and follows the deciding row's verdict" {
  var client = committing_client()
  client.write_both_rows()
  client.exchange(:oracle(:stamp(mine())), :stamped(mine(), 8))
  verdict = each(Outcome.committed(8), :rolled_back)
  client.exchange(:row(document(), :decide(mine(), :committed(8))), :verdict(mine(), verdict))
  client.exchange(:row(entry(), :finish(mine(), verdict)), :finished(entry(), mine()))
  expect client.phase == :committing(mine(), :done(verdict))
}

test "a client that's refused rolls back through its deciding row" {
  var client = committing_client()
  client.receive(:wrote(document(), mine(), :written), 0ms)
  client.receive(:wrote(entry(), mine(), :refused(:newer_commit)), 0ms)
  expect client.request(0ms) == :row(document(), :decide(mine(), :rolled_back))
  expect client.setback == :refused(entry(), :newer_commit)
}

test "a repeated reply doesn't count for the next row" {
  var client = committing_client()
  for _ in 0..2 { client.receive(:wrote(document(), mine(), :written), 0ms) }
  expect client.phase == :committing(mine(), :writing(1))
}

test "a timestamp that was asked for earlier isn't used to commit" {
  var client = committing_client()
  client.write_both_rows()
  client.receive(each(Reply.began(6), :stamped(older(), 6)), 0ms)
  expect client.phase == :committing(mine(), :stamping)
}

fn reader_blocked_on(row: RowId, is_hurried: Bool = false) -> Client {
  var client = open_client()
  client.read(row, is_hurried)
  client.receive(:read(row, 5, :blocked(older_lock())), 0ms)
  client
}

test "a reader finishes a leftover as its deciding row says, and then reads again" {
  var client = reader_blocked_on(document())
  verdict = each(Outcome.committed(4), :rolled_back)
  client.exchange(:row(entry(), :consult(older())), :verdict(older(), verdict))
  client.exchange(:row(document(), :finish(older(), verdict)), :finished(document(), older()))
  expect client.request(0ms) == :row(document(), :read(5))
}

test "a client scans at its start timestamp, and ignores the answer to any other scan" {
  var client = open_client()
  client.scan("red")
  client.receive(each(Reply.scanned("blue", 5, :listed([])), :scanned("red", 4, :listed([]))), 0ms)
  client.exchange(:scan("red", 5), :scanned("red", 5, :listed([document()])))
  expect client.scans == [Scan { tag: "red", at: 5, documents: [document()] }]
  expect client.request(0ms) is none
}

test "a client finishes a leftover that blocks its scan, and then scans again" {
  var client = open_client()
  row = RowId("index", "red/docs/1")
  client.scan("red")
  client.receive(:scanned("red", 5, :blocked(row, older_lock())), 0ms)
  verdict = each(Outcome.committed(4), :rolled_back)
  client.exchange(:row(entry(), :consult(older())), :verdict(older(), verdict))
  client.exchange(:row(row, :finish(older(), verdict)), :finished(row, older()))
  expect client.request(0ms) == :scan("red", 5)
}

test "a leftover on the deciding row is gone once there's a verdict" {
  var client = reader_blocked_on(entry())
  client.receive(:verdict(older(), :rolled_back), 0ms)
  expect client.request(0ms) == :row(entry(), :read(5))
}

test "a reader waits until the lease runs out, and then proposes a rollback" {
  var client = reader_blocked_on(document())
  client.receive(:verdict(older(), none), 0ms)
  client.receive(:verdict(newer(), :rolled_back), 0ms)
  expect client.request(119ms) == :row(entry(), :consult(older()))
  expect client.request(120ms) == :row(entry(), :decide(older(), :rolled_back))
}

test "a writer gives way to an older writer, and waits for a newer one" {
  var client = committing_client()
  holder = each(older(), newer())
  client.receive(:wrote(document(), mine(), :blocked(Lock { holder, since: 0ms })), 0ms)
  client.exchange(:row(entry(), :consult(holder)), :verdict(holder, none))
  if holder == older() {
    expect client.request(0ms) == :row(document(), :decide(mine(), :rolled_back))
    expect client.setback == :gave_way(document(), older())
  } else {
    expect client.request(0ms) == :row(entry(), :consult(newer()))
  }
}

test "a writer gives way until the very end of the lease, and no longer" {
  var client = committing_client()
  client.receive(:wrote(document(), mine(), :blocked(older_lock())), 30ms)
  (now, loser) = each((119ms, mine()), (120ms, older()))
  client.receive(:verdict(older(), none), now)
  expect client.request(now) == :row(loser.deciding_row, :decide(loser, :rolled_back))
}

test "a late \"undecided\" doesn't make a writer give way to one that it has rolled back" {
  var client = reader_blocked_on(entry())
  client.receive(:verdict(older(), :rolled_back), 0ms)
  client.receive(:read(entry(), 5, :found(none)), 0ms)
  client.commit([Write { row: document(), change: :delete }])
  client.receive(:wrote(document(), mine(), :blocked(older_lock())), 0ms)

  client.receive(:verdict(older(), none), 0ms)  // This answers what it asked as a reader.
  expect client.setback is none
}

test "late copies of the replies about a cleared leftover don't make a writer give way" {
  var client = committing_client()
  blocked = Reply.wrote(document(), mine(), :blocked(Lock { holder: older(), since: 0ms }))
  client.receive(blocked, 0ms)
  client.receive(:verdict(older(), each(Outcome.committed(4), :rolled_back)), 0ms)
  client.receive(:finished(document(), older()), 0ms)

  client.receive(blocked, 0ms)
  client.receive(:verdict(older(), none), 0ms)
  expect client.setback is none
}

fn reader_past_older() -> Client {
  var client = reader_blocked_on(document(), is_hurried: true)
  client.exchange(:row(entry(), :consult_to_pass(older(), 5)), :may_pass(older(), 5))
  client
}

test "a hurried reader reads past an undecided write, even if it's told again that it's blocked" {
  var client = reader_past_older()
  client.receive(:read(document(), 5, :blocked(older_lock())), 0ms)
  client.exchange(:row(document(), :read_past(older(), 5)), :read(document(), 5, :found(none)))
  expect client.reads == [Read { row: document(), at: 5, found: none }]
}

test "a hurried reader consults afresh for another row" {
  var client = reader_past_older()
  client.receive(:read(document(), 5, :found(none)), 0ms)
  client.read(entry(), is_hurried: true)
  client.exchange(:row(entry(), :read(5)), :read(entry(), 5, :blocked(older_lock())))
  expect client.request(0ms) == :row(entry(), :consult_to_pass(older(), 5))
}

test "a hurried reader consults about the next write that it meets, and passes or clears that" {
  var client = reader_past_older()
  holder = Transaction { client: 2, start: 4, deciding_row: document() }
  client.receive(:read(document(), 5, :blocked(Lock { holder, since: 0ms })), 0ms)
  (answer, next) = each(
    (Reply.may_pass(holder, 5), Request.row(document(), :read_past(holder, 5))),
    (Reply.verdict(holder, :rolled_back), Request.row(document(), :read(5))),
  )
  client.exchange(:row(document(), :consult_to_pass(holder, 5)), answer)
  expect client.request(0ms) == next
}

test "a hurried reader only passes on a promise about that write and its own timestamp" {
  var client = reader_blocked_on(document(), is_hurried: true)
  client.receive(
    each(Reply.verdict(older(), none), :may_pass(newer(), 5), :may_pass(older(), 4)),
    0ms,
  )
  expect client.request(0ms) == :row(entry(), :consult_to_pass(older(), 5))
}

test "a hurried reader passes until the very end of the lease, and then asks for a rollback" {
  var client = reader_blocked_on(document(), is_hurried: true)
  (now, next) = each(
    (119ms, Request.row(document(), :read_past(older(), 5))),
    (120ms, Request.row(entry(), :decide(older(), :rolled_back))),
  )
  client.receive(:may_pass(older(), 5), now)
  expect client.request(now) == next
}

test "word of an outcome counts even if it comes after the client has passed that write" {
  var client = reader_past_older()
  client.receive(:verdict(older(), :rolled_back), 0ms)
  client.receive(:read(document(), 5, :found(none)), 0ms)
  client.read(entry(), is_hurried: true)
  client.receive(:read(entry(), 5, :blocked(older_lock())), 0ms)
  client.receive(:may_pass(older(), 5), 0ms)
  expect client.request(0ms) == :row(entry(), :consult_to_pass(older(), 5))
}

test "a late answer to a hurried read neither hurries a later read nor makes a writer give way" {
  var client = reader_past_older()
  client.receive(:read(document(), 5, :found(none)), 0ms)
  if each(false, true) {
    client.read(entry())
    client.receive(:read(entry(), 5, :blocked(older_lock())), 0ms)
  } else {
    client.commit([Write { row: document(), change: :delete }])
    client.receive(:wrote(document(), mine(), :blocked(older_lock())), 0ms)
  }

  client.receive(:may_pass(older(), 5), 0ms)
  expect client.request(0ms) == :row(entry(), :consult(older()))
}
