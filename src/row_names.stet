// Saves memory. Each session spells out its own index entries, and a client's writes last as long
// as the run. So all the writes to a row share the name that the first one had.
import ./terms { RowId, Write }

pub type RowNames { known: Set<RowId> = Set() }

pub fn RowNames.new() -> RowNames { RowNames {} }

pub fn RowNames.share(edit self, take writes: List<Write>) -> List<Write> {
  claim result == old writes

  for edit write in writes {
    if @known.position(write.row) is some(at) {
      write.row = @known.key_at(at)
    } else {
      @known.add(write.row)
    }
  }

  writes
}
