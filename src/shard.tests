import ./terms { Change, Lock, Version }

fn first() -> RowId { RowId("docs", "1") }
fn second() -> RowId { RowId("docs", "2") }
fn ann() -> Transaction { Transaction { client: 0, start: 1, deciding_row: first() } }

test "consulting a row reports its decision, and doesn't make one" {
  var shard = Shard.new()
  expect shard.answer(first(), :consult(ann()), 0ms) == :verdict(ann(), none)
  expect shard.answer(first(), :write(ann(), :delete), 0ms) == :wrote(first(), ann(), :written)
  expect shard.answer(first(), :consult(ann()), 0ms) == :verdict(ann(), none)
  expect shard.answer(first(), :decide(ann(), :committed(2)), 0ms) == :verdict(ann(), :committed(2))
  expect shard.answer(first(), :consult(ann()), 0ms) == :verdict(ann(), :committed(2))
  expect shard.answer(first(), :decide(ann(), :rolled_back), 0ms) == :verdict(ann(), :committed(2))
}

test "each row is finished by itself, even on one shard" {
  var shard = Shard.new()
  for id in [first(), second()] { _ = shard.answer(id, :write(ann(), :put("red")), 0ms) }
  _ = shard.answer(first(), :decide(ann(), :committed(2)), 0ms)
  expect shard.answer(second(), :read(3), 0ms) is :read(_, 3, :blocked(_))

  expect shard.answer(second(), :finish(ann(), :committed(2)), 0ms) == :finished(second(), ann())
  version = Version { writer: ann(), committed_at: 2, change: :put("red") }
  expect shard.answer(second(), :read(3), 0ms) == :read(second(), 3, :found(version))
}

test "a transaction commits no earlier than the latest reader that was let past it" {
  var shard = Shard.new()
  _ = shard.answer(first(), :write(ann(), :delete), 0ms)
  for at in [4, 6, 3] {
    expect shard.answer(first(), :consult_to_pass(ann(), at), 0ms) == :may_pass(ann(), at)
  }

  expect shard.answer(first(), :read_past(ann(), 6), 0ms) == :read(first(), 6, :found(none))
  expect shard.answer(first(), :read(6), 0ms) is :read(_, 6, :blocked(_))

  (proposal, outcome) = each(
    (Outcome.committed(2), Outcome.committed(6)),
    (Outcome.committed(5), Outcome.committed(6)),
    (Outcome.committed(7), Outcome.committed(7)),
    (Outcome.rolled_back, Outcome.rolled_back),
  )
  expect shard.answer(first(), :decide(ann(), proposal), 0ms) == :verdict(ann(), outcome)
  expect shard.answer(first(), :read(6), 0ms) == :read(first(), 6, :found(none))

  // Once it's decided, nobody is let past it, and nothing moves it.
  expect shard.answer(first(), :consult_to_pass(ann(), 9), 0ms) == :verdict(ann(), outcome)
  expect shard.answer(first(), :decide(ann(), proposal), 0ms) == :verdict(ann(), outcome)
}

test "letting a reader past one transaction doesn't move another's commit" {
  var shard = Shard.new()
  bob = Transaction { client: 1, start: 2, deciding_row: second() }
  for writer in [ann(), bob] {
    _ = shard.answer(writer.deciding_row, :write(writer, :delete), 0ms)
  }

  expect shard.answer(first(), :consult_to_pass(ann(), 6), 0ms) == :may_pass(ann(), 6)
  expect shard.answer(second(), :decide(bob, :committed(3)), 0ms) == :verdict(bob, :committed(3))
}

fn entry(name: Str) -> RowId { RowId("index", name) }

fn began_at(start: Timestamp) -> Transaction { Transaction { ..ann(), start } }

fn Shard.lock(edit self, name: Str, start: Timestamp, change: Change = :put("x")) {
  expect @answer(entry(name), :write(began_at(start), change), 0ms) is :wrote(_, _, :written)
}

fn Shard.finish(edit self, name: Str, start: Timestamp) {
  _ = @answer(entry(name), :finish(began_at(start), :committed(start + 1)), 0ms)
}

// The commit has the next timestamp.
fn Shard.commit(edit self, name: Str, start: Timestamp, change: Change = :put("x")) {
  @lock(name, start, change)
  @finish(name, start)
}

fn Shard.listed(self, tag: Segment, at: Timestamp) -> Text {
  :listed(documents) = @scan(tag, at) else panic("the scan is blocked")
  documents.map(document => "{document}").join(" ")
}

test "a scan lists the entries that hold a value at its timestamp" {
  var shard = Shard.new()
  expect shard.listed("red", 1) == ""
  shard.commit("red/a/1", 1)
  shard.commit("red/a/2", 4)
  shard.commit("red/a/1", 7, :delete)
  expect [1, 3, 6, 9].map(at => shard.listed("red", at)) == ["", "a/1", "a/1 a/2", "a/2"]
}

test "a scan's list is sorted by the bytes of the whole name" {
  var shard = Shard.new()
  for name in ["b/2", "é/1", "a/1", "b/10", "a0/1", "a-b/1", "b/1/x", "B/1"] {
    shard.commit("red/{name}", 1)
  }

  expect shard.listed("red", 3) == "B/1 a-b/1 a/1 a0/1 b/1/x b/10 b/2 é/1"
}

test "a scan neither lists nor waits for another tag's entry, or a row that's not an entry" {
  var shard = Shard.new()
  name = each(
    "reddish/a/1",
    "re/a/1",
    "blue/red/a/1",
    "red",
    "red/",
    "red/junk",
    "red/a/",
    "red//1",
    "red/index/1",
    "/red/a/1",
  )
  shard.commit("red/d/1", 1)
  shard.commit(name, 1)
  expect shard.listed("red", 3) == "d/1"
  shard.lock(name, 4)
  expect shard.listed("red", 5) == "d/1"
}

test "a scan is blocked by the first entry, in the list's order, that would block a read" {
  var shard = Shard.new()
  shard.commit("red/b/2", 1)
  shard.lock("red/b/2", 3, :delete)
  shard.lock("red/a/1", 4)
  shard.lock("red/A/1", 9)
  shard.lock("red/a-b/1", 5)
  for (name, start) in [("red/a-b/1", 5), ("red/a/1", 4), ("red/b/2", 3)] {
    lock = Lock { holder: began_at(start), since: 0ms }
    expect shard.scan("red", 8) == :blocked(entry(name), lock)
    shard.finish(name, start)
  }

  expect shard.listed("red", 8) == "a-b/1 a/1"
}

test "ending another transaction on an entry doesn't hide its lock from a scan" {
  var shard = Shard.new()
  shard.lock("red/a/1", 2)
  _ = shard.answer(entry("red/a/1"), :finish(began_at(1), :rolled_back), 0ms)
  expect shard.scan("red", 3) is :blocked(_, _)
}
