// The writes that a session is holding back until its commit.
import ./index { Document, Link, can_be_tagged, is_findable_name, is_listed, parse_entry }
import ./terms { Change, RowId, Segment, Write }

pub type Changes {
  pub readonly by_row: Map<RowId, Change> = Map(),  // In the order that they were first written.
  // For each tag, the entries whose last change is a put. A `find` looks at no others.
  put_entries: Map<Segment, Map<RowId, Document>> = Map(),
}
  // `put_entries` has just the entries that the changes put, each under its tag.
  claim every tag, entries in @put_entries {
    every row, document in entries {
      @by_row.get(row) is some(:put(_))
        and row.shard() == "index"
        and is_findable_name(row.name(), tag, document)
    }
  }
  claim every link: Link {
    if link.is_findable() and @by_row.get(link.entry) is some(:put(_)) {
      @put_entries.get(link.tag) is some(entries) and entries.has(link.entry)
    }
  }

pub fn Changes.new() -> Changes { Changes {} }

// The session's claims call these three as its code does, so each has a claim of its own.
pub fn Changes.is_empty(self) -> Bool {
  claim result == (@by_row.size == 0)

  @by_row.is_empty()
}

pub fn Changes.has(self, row: RowId) -> Bool {
  claim result == (@by_row.get(row) is not none)

  @by_row.has(row)
}

pub fn Changes.get(self, row: RowId) -> read Change? {
  claim result == @by_row.get(row)

  @by_row.get(row)
}

// Replaces any earlier change to the row, which may be an index entry.
pub fn Changes.set(edit self, row: RowId, take change: Change) {
  claim every other: RowId {
    @by_row.get(other) == if other == row { old change } else { (old @by_row).get(other) }
  }

  if parse_entry(row) is some(parts) {
    edit entries = @put_entries.get_or_insert(parts.tag, Map())
    if change is :put(_) { entries[row] = parts.document } else { entries.swap_remove(row) }
  }

  @by_row[row] = change
}

// The documents whose entries under the tag have been put.
pub fn Changes.newly_listed(self, tag: Segment) -> List<Document> {
  claim every document in result { can_be_tagged(document) }
  claim every link: Link {
    if link.is_findable() and link.tag == tag {
      is_listed(link.document, result) == (@get(link.entry) is some(:put(_)))
    }
  }

  entries = @put_entries.get(tag) else return []
  entries.values()
}

pub fn Changes.writes(self) -> List<Write> { @by_row.map((row, change) => Write { row, change }) }
