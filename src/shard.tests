import ./terms { Version }

const first = RowId { shard: "docs", name: "1" }
const second = RowId { shard: "docs", name: "2" }
const ann = Transaction { client: 0, start: 1, deciding_row: first }

test "consulting a row reports its decision, and doesn't make one" {
  var shard = Shard.new()
  expect shard.answer(first, :consult(ann), 0ms) == :verdict(ann, none)
  expect shard.answer(first, :write(ann, :delete), 0ms) == :wrote(first, ann, :written)
  expect shard.answer(first, :consult(ann), 0ms) == :verdict(ann, none)
  expect shard.answer(first, :decide(ann, :committed(2)), 0ms) == :verdict(ann, :committed(2))
  expect shard.answer(first, :consult(ann), 0ms) == :verdict(ann, :committed(2))
  expect shard.answer(first, :decide(ann, :rolled_back), 0ms) == :verdict(ann, :committed(2))
}

test "each row is finished by itself, even on one shard" {
  var shard = Shard.new()
  for id in [first, second] { _ = shard.answer(id, :write(ann, :put("red")), 0ms) }
  _ = shard.answer(first, :decide(ann, :committed(2)), 0ms)
  expect shard.answer(second, :read(3), 0ms) is :read(_, 3, :blocked(_))

  expect shard.answer(second, :finish(ann, :committed(2)), 0ms) == :finished(second, ann)
  version = Version { writer: ann, committed_at: 2, change: :put("red") }
  expect shard.answer(second, :read(3), 0ms) == :read(second, 3, :found(version))
}
