// The index, which lists each document under its tag.
import ./terms { Change, Read, RowId, Segment, Timestamp, Write }

pub const index_shard = "index"

// A row that can be tagged. One on the index shard could also be another document's entry.
pub type Document = RowId where it.shard() != index_shard

pub fn index_entry(tag: Segment, document: RowId) -> RowId {
  claim every listing: Listing {
    if listing.names_entry() {
      (result == listing.entry) == (tag == listing.tag and document == listing.document)
    }
  }

  claim Listing { document, tag, entry: result }.names_entry()

  RowId(index_shard, "{tag}/{document.shard()}/{document.name()}")
}

// What a row on the index shard stands for, if it's an entry.
pub data Entry { tag: Segment, document: Document }

pub fn entry_at(row: RowId) -> Entry? {
  if row.shard() == index_shard { entry_named(row.name()) } else { none }
}

// Returns none unless the name is a tag and then a row that could be tagged.
pub fn entry_named(name: Str) -> Entry? {
  claim if result is some(entry) { names(name, entry.tag, entry.document) }
  claim every listing: Listing {
    if listing.is_entry() and listing.entry.name() == name {
      result is some(entry) and entry.tag == listing.tag and entry.document == listing.document
    }
  }

  (tag, some(rest)) = name.cut('/') else return none
  (shard, some(ending)) = rest.cut('/') else return none
  if tag.is_empty() or shard.is_empty() or ending.is_empty() { return none }
  Entry { tag, document: try Document.of(RowId(shard, ending)) }
}

// The documents whose entries under a tag hold a value in the snapshot at `at`.
pub data Scan { tag: Segment, at: Timestamp, documents: List<Document> }

// Sorts by the bytes of the whole name, which puts `a-b/1` before `a/1`.
pub fn in_order(take documents: List<Document>) -> List<Document> {
  claim is_permutation(result, old documents)

  documents.sort_by(document => "{document}")
  documents
}

// An index entry belongs to one tag and one document.
pub proof fn entries_are_never_shared(tag: Segment, a: RowId, other_tag: Segment, b: RowId) {
  claim if index_entry(tag, a) == index_entry(other_tag, b) { tag == other_tag and a == b }
}

// A document, a tag that it may have, and the row that's there if it does.
pub data Listing { document: RowId, tag: Segment, entry: RowId }

pub spec fn Listing.names_entry(self) -> Bool {
  @entry.shard() == "index"
    and @entry.name().bytes
      == @tag.bytes + ['/'] + @document.shard().bytes + ['/'] + @document.name().bytes
}

// True if `find` looks at this entry, since a step could have tagged the document.
pub spec fn Listing.is_entry(self) -> Bool {
  @names_entry() and @tag.size > 0 and can_be_tagged(@document)
}

pub spec fn can_be_tagged(row: RowId) -> Bool {
  row.shard() != "index" and row.shard().size > 0 and row.name().size > 0
}

pub spec fn is_listed(document: RowId, documents: [Document]) -> Bool {
  any other in documents { other == document }
}

// True if this is the name of the document's entry under the tag.
pub spec fn names(name: Text, tag: Segment, document: RowId) -> Bool {
  Listing { document, tag, entry: RowId("index", name) }.is_entry()
}

// True if the entry is there just when the document has the tag.
pub spec fn Listing.agrees(self, in_document: Change?, in_entry: Change?) -> Bool {
  (in_entry is some(:put(_))) == (in_document == :put(@tag))
}

// True if a transaction with these reads and writes leaves the two rows in agreement.
pub spec fn Listing.is_kept_by(self, reads: [Read], writes: [Write]) -> Bool {
  if has_row(writes, @entry) {
    has_row(writes, @document) and every a in writes {
      every b in writes {
        if a.row == @document and b.row == @entry { @agrees(a.change, b.change) }
      }
    }
  } else {
    every write in writes {
      if write.row == @document {
        write.change != :put(@tag)
          and any read in reads { read.row == @document and read.found?.change != :put(@tag) }
      }
    }
  }
}

spec fn has_row(writes: [Write], row: RowId) -> Bool {
  any write in writes { write.row == row }
}
