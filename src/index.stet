// The index, which lists each document under its tag. An *entry* is the row that does so, and is
// named index/TAG/SHARD/NAME.
import ./terms { Change, Read, RowId, Segment, Timestamp, Write }

pub const index_shard = "index"

// Any row that's not on the index shard, where it could also be another document's entry.
pub type Document = RowId where it.shard() != index_shard

pub fn index_entry(tag: Segment, document: RowId) -> RowId {
  // Together, these say that an entry belongs to one tag and one document.
  claim every link: Link {
    if link.is_spelled_right() {
      (result == link.entry) == (tag == link.tag and document == link.document)
    }
  }

  claim Link { document, tag, entry: result }.is_spelled_right()

  RowId(index_shard, "{tag}/{document.shard()}/{document.name()}")
}

// The tag and the document that an entry's name spells out.
pub data EntryParts { tag: Segment, document: Document }

// Returns none unless the row is an entry.
pub fn parse_entry(row: RowId) -> EntryParts? {
  if row.shard() == index_shard { parse_entry_name(row.name()) } else { none }
}

// Returns none unless the name is a tag and then a row that could be tagged.
pub fn parse_entry_name(name: Str) -> EntryParts? {
  claim if result is some(parts) { is_findable_name(name, parts.tag, parts.document) }
  claim every link: Link {
    if link.is_findable() and link.entry.name() == name {
      result is some(parts) and parts.tag == link.tag and parts.document == link.document
    }
  }

  (tag, some(rest)) = name.cut('/') else return none
  (shard, some(ending)) = rest.cut('/') else return none
  if tag.is_empty() or shard.is_empty() or ending.is_empty() { return none }
  EntryParts { tag, document: try Document.of(RowId(shard, ending)) }
}

// The documents whose entries under a tag hold a value in the snapshot at `at`.
pub data Scan { tag: Segment, at: Timestamp, documents: List<Document> }

// Sorts by the bytes of the whole name, which puts `a-b/1` before `a/1`.
pub fn in_order(take documents: List<Document>) -> List<Document> {
  claim is_permutation(result, old documents)

  documents.sort_by(document => "{document}")
  documents
}

// ## Terms for claims

// A document, a tag that it may have, and the entry that's there if it does. A claim about the
// index is made of every Link, which saves it from building or parsing a name.
pub data Link { document: RowId, tag: Segment, entry: RowId }

// True if `entry` is the row that the tag and the document spell out.
pub spec fn Link.is_spelled_right(self) -> Bool {
  @entry.shard() == "index"
    and @entry.name().bytes
      == @tag.bytes + ['/'] + @document.shard().bytes + ['/'] + @document.name().bytes
}

// True if `find` looks at this entry, since a step could have tagged the document.
pub spec fn Link.is_findable(self) -> Bool {
  @is_spelled_right() and @tag.size > 0 and can_be_tagged(@document)
}

// True if this is the name, on the index shard, of a findable link's entry.
pub spec fn is_findable_name(name: Text, tag: Segment, document: RowId) -> Bool {
  Link { document, tag, entry: RowId("index", name) }.is_findable()
}

// True of a Document that has no empty part. The parser refuses any other in a `tag` step.
pub spec fn can_be_tagged(row: RowId) -> Bool {
  row.shard() != "index" and row.shard().size > 0 and row.name().size > 0
}

pub spec fn is_listed(document: RowId, documents: [Document]) -> Bool {
  any other in documents { other == document }
}

// True if the entry is there just when the document has the tag.
pub spec fn Link.agrees(self, in_document: Change?, in_entry: Change?) -> Bool {
  (in_entry is some(:put(_))) == (in_document == :put(@tag))
}

// True if a transaction with these reads and writes leaves the two rows in agreement.
pub spec fn Link.is_kept_by(self, reads: [Read], writes: [Write]) -> Bool {
  if has_row(writes, @entry) {
    has_row(writes, @document) and every a in writes {
      every b in writes {
        if a.row == @document and b.row == @entry { @agrees(a.change, b.change) }
      }
    }
  } else {
    every write in writes {
      if write.row == @document {
        write.change != :put(@tag)
          and any read in reads { read.row == @document and read.found?.change != :put(@tag) }
      }
    }
  }
}

spec fn has_row(writes: [Write], row: RowId) -> Bool {
  any write in writes { write.row == row }
}
