// The lists that a session has scanned, and what a `find` makes of them.
import ./changes { Changes }
import ./index { Document, Link, Scan, can_be_tagged, in_order, index_entry, is_listed }
import ./terms { Segment }

// The documents that a step found under a tag, in order.
pub data Finding { tag: Segment, documents: List<Document> }

// What a scan listed. A `find` drops each document whose entry the client has written, so that no
// later one has to look at it.
data ScannedList { whole: ProofOnly<List<Document>>, remaining: List<Document> }

pub type Lists { by_tag: Map<Segment, ScannedList> = Map() }

pub fn Lists.new() -> Lists { Lists {} }

pub fn Lists.has(self, tag: Segment) -> Bool {
  claim result == (@by_tag.get(tag) is not none)

  @by_tag.has(tag)
}

// Only a tag's first scan counts.
pub fn Lists.add(edit self, scan: Scan) {
  claim if (old self).has(scan.tag) { identical(self, old self) }
  claim @has(scan.tag)
  claim every tag, list in @by_tag {
    (old @by_tag).get(tag)?.whole == list.whole
      or (tag == scan.tag and list.whole == scan.documents)
  }

  if @has(scan.tag) { return }
  @by_tag[scan.tag] = ScannedList { whole: proof_only(scan.documents), remaining: scan.documents }
}

// As with a row, the client's own write to an entry comes before its snapshot.
pub fn Lists.find(edit self, tag: Segment, changes: Changes) -> Finding {
  proved require @lack_only(changes)
  claim result.tag == tag and @has(tag)
  claim every link: Link {
    if link.is_findable() and link.tag == tag {
      is_listed(link.document, result.documents) == match changes.get(link.entry) {
        some(change) => change is :put(_)
        none => is_listed(link.document, @by_tag[tag].whole)
      }
    }
  }

  claim every document in result.documents {
    is_listed(document, @by_tag[tag].whole) or can_be_tagged(document)
  }

  @by_tag[tag].remaining.retain(document => not changes.has(index_entry(tag, document)))
  Finding { tag, documents: in_order(@by_tag[tag].remaining + changes.newly_listed(tag)) }
}

// ## Terms for claims

// True if what remains of each list only lacks documents whose entries are among the changes.
pub spec fn Lists.lack_only(self, changes: Changes) -> Bool {
  every tag, list in @by_tag {
    (every document in list.remaining { is_listed(document, list.whole) }) and every link: Link {
      if link.is_findable() and link.tag == tag and not changes.has(link.entry) {
        is_listed(link.document, list.remaining) == is_listed(link.document, list.whole)
      }
    }
  }
}

// True if the finding only differs from its tag's scan in entries that are among the changes.
pub spec fn Lists.account_for(self, finding: Finding, changes: Changes) -> Bool {
  @by_tag.get(finding.tag) is some(scanned) and every link: Link {
    if link.is_findable() and link.tag == finding.tag and not changes.has(link.entry) {
      is_listed(link.document, finding.documents) == is_listed(link.document, scanned.whole)
    }
  }
}

// True if each list is that of one of these scans.
pub spec fn Lists.come_from(self, scans: [Scan]) -> Bool {
  every tag, list in @by_tag {
    any scan in scans { scan.tag == tag and scan.documents == list.whole }
  }
}

// True if both have the same scans, whatever a `find` has dropped from either.
pub spec fn Lists.have_the_scans_of(self, other: Lists) -> Bool {
  every tag: Segment { @by_tag.get(tag)?.whole == other.by_tag.get(tag)?.whole }
}
