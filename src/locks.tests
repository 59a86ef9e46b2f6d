import random

fn depth(tree: Tree) -> Int {
  if tree is :node(node) { 1 + max(depth(node.left), depth(node.right)) } else { 0 }
}

test "the first row before a timestamp is the one that a plain map gives" (seed: Int) {
  var rng = random.new(seed), locks = Locks.new(), plain = Map<Text, Timestamp>()
  for _ in 0..100 {
    name = "red/d/{rng.below(30)}"
    start: Timestamp? = if rng.chance(0.6) { rng.below(10) } else { none }
    locks.set(name, start)
    if start is some(began) { plain[name] = began } else { plain.swap_remove(name) }

    at = rng.below(11)
    expect locks.first_before(at) == plain.filter((_, began) => began < at).keys().sorted().first()
  }
}

test "the tree stays shallow when names come in order, and as they leave in order" {
  names = List.filled_by(4000, index => "red/d/{index.zero_pad(4)}")
  var locks = Locks.new()
  for start, name in if each(false, true) { names.reversed() } else { copy names } {
    locks.set(name, start)
  }

  expect depth(locks.root) <= 40
  for name in names[..2000] { locks.set(name, none) }
  expect depth(locks.root) <= 40
}
