import ./terms { Transaction }

fn rows() -> List<RowId> {
  [
    RowId("a", "1"),
    RowId("a", "2"),
    RowId("a", "11"),
    RowId("aa", "1"),
    RowId("b", "1"),
    RowId("1", "a"),
  ]
}

// Each request that can name a row.
fn requests_to(row: RowId) -> List<(Kind, Request)> {
  about = Transaction { client: 0, start: 1, deciding_row: rows()[0] }
  [
    (:read, :row(row, :read(1))),
    (:read, :row(row, :read_past(about, 2))),
    (:write, :row(row, :write(about, :delete))),
    (:consult, :row(row, :consult(about))),
    (:consult, :row(row, :consult_to_pass(about, 2))),
    (:commit, :row(row, :decide(about, :committed(2)))),
    (:rollback, :row(row, :decide(about, :rolled_back))),
    (:finish, :row(row, :finish(about, :rolled_back))),
  ]
}

test "a fault that names a row applies to that row alone, and one that doesn't to every row" {
  effect = each(Effect.crash_before, Effect.crash_after, Effect.delay(5ms), Effect.repeat(5ms))
  kind = each(Kind.all)
  for position, row in rows() {
    for (sent, request) in requests_to(row) {
      expected: List<Effect> = if sent == kind { [effect] } else { [] }
      expect effects_on(request, [Fault { effect, kind }]) == expected
      for other, named in rows() {
        effects = effects_on(request, [Fault { effect, kind, row: named }])
        if other == position { expect effects == expected } else { expect effects.is_empty() }
      }
    }
  }
}

test "a fault on scan applies to the tag that it names or to all, and no other kind applies" {
  (effect, kind) = (Effect.delay(5ms), each(Kind.all))
  expected: List<Effect> = if kind == :scan { [effect] } else { [] }
  expect effects_on(:scan("red", 1), [Fault { effect, kind }]) == expected

  named = Fault { effect, kind: :scan, tag: "red" }
  expect effects_on(:scan("red", 1), [named]) == [effect]
  expect effects_on(:scan(each("re", "reddish", "blue"), 1), [named]).is_empty()
}
