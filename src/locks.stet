// The rows that have a provisional write, and when each one's holder began.
//
// A client scans again after each leftover that it clears. So a scan has to find the first that
// blocks it without going through the others, or through the writes of clients that began later.
import xxh
import ./terms { Timestamp }

// A treap: a search tree by name, in which no node outranks its parent. A rank is a hash, so the
// tree stays shallow whatever order the names come in.
type Tree = empty | node(Node)

data Node {
  name: Text,
  start: Timestamp,
  rank: u64,
  earliest: Timestamp,  // Of the starts in this node and below it.
  left: Tree = :empty,
  right: Tree = :empty,
}

pub type Locks { root: Tree = :empty }
  claim is_sound(@root)

spec fn is_sound(tree: Tree) -> Bool {
  :node(node) = tree else return true
  is_sound(node.left)
    and is_sound(node.right)
    and node.earliest == min(node.start, min(earliest(node.left), earliest(node.right)))
    and (every name: Text {
      if start_in(node.left, name) is not none { name < node.name }
    })
    and every name: Text {
      if start_in(node.right, name) is not none { node.name < name }
    }
}

spec fn start_in(tree: Tree, name: Text) -> Timestamp? {
  :node(node) = tree else return none
  if name == node.name {
    node.start
  } else {
    start_in(node.left, name) else start_in(node.right, name)
  }
}

// When the holder of this row's provisional write began, if it has one.
pub spec fn Locks.start_of(self, name: Text) -> Timestamp? { start_in(@root, name) }

pub fn Locks.new() -> Locks {
  claim every name: Text { result.start_of(name) is none }

  Locks {}
}

// With no start, the row no longer has a provisional write.
pub fn Locks.set(edit self, name: Text, start: Timestamp?) {
  claim every other: Text {
    @start_of(other) == if other == name { start } else { (old self).start_of(other) }
  }

  (before, after) = split(replace(edit @root, :empty), name)
  middle: Tree = if start is some(began) {
    :node(Node { name, start: began, rank: xxh.xxh64(name), earliest: began })
  } else {
    :empty
  }

  @root = joined(joined(before, middle), after)
}

// The first row, by name, whose holder began before `at`.
pub fn Locks.first_before(self, at: Timestamp) -> Text? {
  claim if result is some(first) { @start_of(first) is some(start) and start < at }
  claim every name: Text {
    if @start_of(name) is some(start) and start < at { result is some(first) and first <= name }
  }

  first_in(@root, at)
}

fn first_in(tree: Tree, at: Timestamp) -> Text? {
  proved require is_sound(tree)
  claim if result is some(first) { start_in(tree, first) is some(start) and start < at }
  claim every name: Text {
    if start_in(tree, name) is some(start) and start < at {
      result is some(first) and first <= name
    }
  }

  :node(node) = tree else return none
  proof none_began_earlier(tree)
  if node.earliest >= at { return none }
  if first_in(node.left, at) is some(first) { return first }
  if node.start < at { node.name } else { first_in(node.right, at) }
}

proof fn none_began_earlier(tree: Tree) {
  require is_sound(tree)
  claim every name: Text {
    if start_in(tree, name) is some(start) { earliest(tree) <= start }
  }
}

fn earliest(tree: Tree) -> Timestamp {
  if tree is :node(node) { node.earliest } else { Int.max_value() }
}

// Call this once a node's children have changed.
fn mended(take node: Node) -> Tree {
  node.earliest = min(node.start, min(earliest(node.left), earliest(node.right)))
  :node(node)
}

// Returns the rows that come before `name` and those that come after it.
fn split(take tree: Tree, name: Text) -> (Tree, Tree) {
  proved require is_sound(tree)
  claim is_sound(result.0) and is_sound(result.1)
  claim every other: Text {
    start_in(result.0, other) == (if other < name { start_in(old tree, other) } else { none })
      and start_in(result.1, other) == if name < other { start_in(old tree, other) } else { none }
  }

  :node(node) = take tree else return (:empty, :empty)
  if name == node.name { return (take node.left, take node.right) }
  if name < node.name {
    (before, after) = split(take node.left, name)
    (before, mended(Node { ..node, left: after }))
  } else {
    (before, after) = split(take node.right, name)
    (mended(Node { ..node, right: before }), after)
  }
}

fn joined(take before: Tree, take after: Tree) -> Tree {
  proved require is_sound(before), is_sound(after)
  proved require every a: Text, b: Text {
    if start_in(before, a) is not none and start_in(after, b) is not none { a < b }
  }

  claim is_sound(result)
  claim every name: Text {
    start_in(result, name) == (start_in(old before, name) else start_in(old after, name))
  }

  :node(first) = take before else return after
  :node(second) = take after else return :node(first)
  if first.rank >= second.rank {
    rest = joined(take first.right, :node(second))
    mended(Node { ..first, right: rest })
  } else {
    rest = joined(:node(first), take second.left)
    mended(Node { ..second, left: rest })
  }
}
