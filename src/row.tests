import ./terms { RowId }

fn began_at(start: Size) -> Transaction {
  Transaction { client: start, start, deciding_row: RowId("docs", "1") }
}

fn Row.commit(edit self, start: Size, at: Timestamp, value: Str) {
  expect @write(began_at(start), :put(value), 0ms) == :written
  expect @resolve(began_at(start), :committed(at)) == :committed(at)
}

fn Row.change_at(self, at: Timestamp) -> Change? {
  :found(version) = @read(at) else panic("the read is blocked")
  version?.change
}

test "a read finds the last version before its timestamp" {
  var row = Row.new()
  row.commit(1, 3, "red")
  row.commit(5, 7, "blue")
  expect row.change_at(2) is none
  expect row.change_at(4) == :put("red")
  expect row.change_at(6) == :put("red")
  expect row.change_at(8) == :put("blue")
}

test "a provisional write blocks later readers and all other writers" {
  var row = Row.new()
  expect row.write(began_at(5), :put("red"), 9ms) == :written
  lock = Lock { holder: began_at(5), since: 9ms }
  expect row.read(4) == :found(none)
  expect row.read(6) == :blocked(lock)
  expect row.write(began_at(each(4, 6)), :delete, 10ms) == :blocked(lock)
}

test "a read past a provisional write finds what's under it, and passes no other" {
  var row = Row.new()
  row.commit(1, 2, "red")
  expect row.write(began_at(5), :put("blue"), 9ms) == :written
  version = Version { writer: began_at(1), committed_at: 2, change: :put("red") }
  expect row.read(6, past: began_at(5)) == :found(version)
  expect row.read(6, past: began_at(4)) == :blocked(Lock { holder: began_at(5), since: 9ms })
}

test "a write is refused if the row was committed after the writer began" {
  var row = Row.new()
  row.commit(2, 4, "red")
  expect row.write(began_at(each(1, 3)), :delete, 0ms) == :refused(:newer_commit)
  expect row.write(began_at(5), :delete, 0ms) == :written
}

test "late messages don't revive a transaction that was rolled back" {
  var row = Row.new()
  if each(true, false) { expect row.write(began_at(1), :put("red"), 0ms) == :written }
  expect row.resolve(began_at(1), :rolled_back) == :rolled_back
  expect row.write(began_at(1), :put("red"), 0ms) == :refused(:already_rolled_back)
  expect row.resolve(began_at(1), :committed(2)) == :rolled_back
  expect row.read(3) == :found(none)
}

test "late messages don't undo a commit, or lock the row again" {
  var row = Row.new()
  row.commit(1, 2, "red")
  expect row.resolve(began_at(1), :rolled_back) == :committed(2)
  expect row.write(began_at(1), :put("red"), 0ms) == :written
  expect row.change_at(3) == :put("red")
}

test "ending one transaction leaves another's lock alone" {
  var row = Row.new()
  expect row.write(began_at(2), :put("red"), 0ms) == :written
  expect row.resolve(began_at(1), each(Outcome.rolled_back, :committed(3))) == :rolled_back
  expect row.lock?.holder == began_at(2)
}
