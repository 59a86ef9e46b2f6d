import ./terms { Transaction, Version }

fn document() -> RowId { RowId("docs", "1") }

fn read_of(value: Str) -> Read {
  writer = Transaction { client: 7, start: 1, deciding_row: document() }
  Read { row: document(), at: 3, found: Version { writer, committed_at: 2, change: :put(value) } }
}

test "a session that only reads has nothing to commit, and reads each row once" {
  var session = Session.new(0, [:get(document()), :get(document())])
  expect session.advance() == :read(document())
  session.learn(read_of("red"))
  expect session.advance() == :stop
  sighting = Sighting { row: document(), value: "red", writer: 7 }
  expect session.observations == [:read(sighting), :read(sighting)]
}

test "a session sees its own writes, and commits only the last to each row" {
  var session = Session.new(0, [:put(document(), "red"), :get(document()), :delete(document())])
  expect session.advance() == :commit([Write { row: document(), change: :delete }])
  expect session.observations == [:read(Sighting { row: document(), value: "red", writer: 0 })]
}

test "a new tag moves the index entry, and the document is the deciding row" {
  var session = Session.new(0, [:tag(document(), "blue")])
  expect session.advance() == :read(document())
  session.learn(read_of("red"))
  expect session.advance() == :commit([
    Write { row: document(), change: :put("blue") },
    Write { row: RowId("index", "red/docs/1"), change: :delete },
    Write { row: RowId("index", "blue/docs/1"), change: :put("listed") },
  ])
}

test "the same tag again keeps the index entry" {
  var session = Session.new(0, [:tag(document(), "red")])
  expect session.advance() == :read(document())
  session.learn(read_of("red"))
  expect session.advance() == :commit([
    Write { row: document(), change: :put("red") },
    Write { row: index_entry("red", document()), change: :put("listed") },
  ])
}

test "remove deletes the document, and then the entry that its value names" {
  var session = Session.new(0, [:remove(document())])
  expect session.advance() == :read(document())
  session.learn(read_of("red"))
  expect session.advance() == :commit([
    Write { row: document(), change: :delete },
    Write { row: RowId("index", "red/docs/1"), change: :delete },
  ])
}

test "remove deletes no entry for a value that isn't a tag" {
  var session = Session.new(0, [:remove(document())])
  session.learn(read_of("a/b"))
  expect session.advance() == :commit([Write { row: document(), change: :delete }])
}

test "remove writes nothing if the document is empty" {
  var session = Session.new(0, [:remove(document())])
  session.learn(Read { row: document(), at: 3, found: none })
  expect session.advance() == :stop
}

fn doc(name: Str) -> Document { RowId("docs", name) }

test "a session scans a tag once, and each find counts its own writes so far" {
  var session = Session.new(0, [
    :put(index_entry("red", doc("3")), "x"),
    :find("red"),
    :delete(index_entry("red", doc("2"))),
    :delete(index_entry("red", doc("3"))),
    :put(index_entry("red", doc("4")), "x"),
    :put(index_entry("red", doc("1")), "x"),
    :put(index_entry("reddish", doc("5")), "x"),
    :put(RowId("index", "red/junk"), "x"),
    :put(RowId("other", "red/docs/6"), "x"),
    :find("red"),
  ])
  expect session.advance() == :scan("red")
  session.learn_scan(Scan { tag: "red", at: 3, documents: [doc("2"), doc("4")] })
  expect session.advance() is :commit(_)
  expect session.observations == [
    :found(Finding { tag: "red", documents: [doc("2"), doc("3"), doc("4")] }),
    :found(Finding { tag: "red", documents: [doc("1"), doc("4")] }),
  ]
}

test "of a hurried session's reads, only those of get are hurried" {
  (step, action) = each(
    (Step.get(document()), Action.read_in_a_hurry(document())),
    (Step.tag(document(), "red"), Action.read(document())),
    (Step.remove(document()), Action.read(document())),
    (Step.retag("red", "blue"), Action.read(document())),
  )
  var session = Session.new(0, [step], is_hurried: true)
  session.learn_scan(Scan { tag: "red", at: 3, documents: [document()] })
  expect session.advance() == action
}
