import ./terms { Transaction, Version }

const document = RowId { shard: "docs", name: "1" }

fn read_of(value: Str) -> Read {
  writer = Transaction { client: 7, start: 1, deciding_row: document }
  Read { row: document, at: 3, found: Version { writer, committed_at: 2, change: :put(value) } }
}

test "a session that only reads has nothing to commit, and reads each row once" {
  var session = Session.new(0, [:get(document), :get(document)])
  expect session.advance() == :read(document)
  session.learn(read_of("red"))
  expect session.advance() == :stop
  sighting = Sighting { row: document, value: "red", writer: 7 }
  expect session.sightings == [sighting, sighting]
}

test "a session sees its own writes, and commits only the last to each row" {
  var session = Session.new(0, [:put(document, "red"), :get(document), :delete(document)])
  expect session.advance() == :commit([Write { row: document, change: :delete }])
  expect session.sightings == [Sighting { row: document, value: "red", writer: 0 }]
}

test "a new tag moves the index entry, and the document is the deciding row" {
  var session = Session.new(0, [:tag(document, "blue")])
  expect session.advance() == :read(document)
  session.learn(read_of("red"))
  expect session.advance() == :commit([
    Write { row: document, change: :put("blue") },
    Write { row: RowId { shard: "index", name: "red/docs/1" }, change: :delete },
    Write { row: RowId { shard: "index", name: "blue/docs/1" }, change: :put("listed") },
  ])
}

test "the same tag again keeps the index entry" {
  var session = Session.new(0, [:tag(document, "red")])
  expect session.advance() == :read(document)
  session.learn(read_of("red"))
  expect session.advance() == :commit([
    Write { row: document, change: :put("red") },
    Write { row: index_entry("red", document), change: :put("listed") },
  ])
}

test "remove deletes the document, and then the entry that its value names" {
  var session = Session.new(0, [:remove(document)])
  expect session.advance() == :read(document)
  session.learn(read_of("red"))
  expect session.advance() == :commit([
    Write { row: document, change: :delete },
    Write { row: RowId { shard: "index", name: "red/docs/1" }, change: :delete },
  ])
}

test "remove deletes no entry for a value that isn't a tag" {
  var session = Session.new(0, [:remove(document)])
  session.learn(read_of("a/b"))
  expect session.advance() == :commit([Write { row: document, change: :delete }])
}

test "remove writes nothing if the document is empty" {
  var session = Session.new(0, [:remove(document)])
  session.learn(Read { row: document, at: 3, found: none })
  expect session.advance() == :stop
}
