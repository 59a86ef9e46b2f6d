// The application's side of a transaction. It runs a client's steps, and holds back their writes
// until the commit.
import ./index { index_entry }
import ./terms { Change, ClientId, Read, RowId, Segment, Write }

pub type Step =
  | get(RowId)
  | put(RowId, Text)
  | delete(RowId)
  | tag(document: RowId, Segment)  // Sets the document's value, and moves its index entry to match.

// What a step saw in a row, and who had put or deleted it.
pub data Sighting { row: RowId, value: Text? = none, writer: ClientId? = none }

pub type Action = read(RowId) | commit(List<Write>) | stop

pub type Session {
  pub readonly client: ClientId,
  steps: Deque<Step>,
  pub readonly snapshot: Map<RowId, Sighting> = Map(),  // The rows that have been read so far.
  pub readonly changes: Map<RowId, Change> = Map(),
  pub readonly sightings: List<Sighting> = [],
}
  claim every sighting in @sightings {
    @snapshot.get(sighting.row) == sighting
      or (sighting.writer == @client and @changes.has(sighting.row))
  }
  claim every row, sighting in @snapshot { sighting.row == row }

// True if the sighting says just what the read found.
pub spec fn shows(sighting: Sighting, read: Read) -> Bool {
  sighting.row == read.row and match read.found {
    some(version) => sighting.writer == version.writer.client and holds(sighting, version.change)
    none => sighting.writer is none and sighting.value is none
  }
}

spec fn holds(sighting: Sighting, change: Change) -> Bool {
  match change {
    :put(value) => sighting.value == value
    :delete => sighting.value is none
  }
}

pub fn value_after(change: Change) -> Text? {
  if change is :put(value) { value } else { none }
}

pub fn Session.new(client: ClientId, steps: [Step]) -> Session {
  var queue = Deque<Step>()
  for step in steps { queue.push_back(step) }
  Session { client, steps: queue }
}

// Runs steps until one needs a row that hasn't been read, or there are none left.
pub fn Session.advance(edit self) -> Action {
  claim @client == old @client and identical(@snapshot, old @snapshot)
  claim if result is :commit(writes) {
    every row: RowId, change: Change {
      writes.has(Write { row, change }) == (@changes.get(row) == change)
    }
  }

  while @steps.pop_front() is some(step) {
    if step is :get(row) | :tag(row, _) and not @knows(row) {
      needed = copy row
      @steps.push_front(step)
      return :read(needed)
    }

    @run(step)
  }

  if @changes.is_empty() { return :stop }
  :commit(@changes.map((row, change) => Write { row, change }))
}

// Takes in the answer to a `read` action.
pub fn Session.learn(edit self, read: Read) {
  claim @client == old @client and @snapshot.has(read.row)
  claim every row, sighting in @snapshot {
    (old @snapshot).get(row) == sighting or shows(sighting, read)
  }

  if @snapshot.has(read.row) { return }
  @snapshot[read.row] = match read.found {
    some(version) => Sighting {
      row: read.row,
      value: value_after(version.change),
      writer: version.writer.client,
    }
    none => Sighting { row: read.row }
  }
}

fn Session.knows(self, row: RowId) -> Bool { @changes.has(row) or @snapshot.has(row) }

// A client sees its own last write to a row, and otherwise its snapshot.
fn Session.look(self, row: RowId) -> Sighting {
  claim if @changes.get(row) is some(change) {
    result.row == row and result.writer == @client and holds(result, change)
  } else {
    @snapshot.get(row) == result
  }

  change = @changes.get(row) else return @snapshot[row]
  Sighting { row, value: value_after(change), writer: @client }
}

fn Session.run(edit self, step: Step) {
  match step {
    :get(row) => @sightings.push(@look(row))
    :put(row, value) => @changes[row] = :put(value)
    :delete(row) => @changes[row] = :delete
    :tag(document, tag) => {
      before = @look(document)
      @changes[document] = :put(tag)

      // `put` can leave a value that isn't a tag, and so has no entry.
      if before.value is some(value) and Segment.of(value) is some(old_tag) {
        @changes[index_entry(old_tag, document)] = :delete
      }

      @changes[index_entry(tag, document)] = :put("listed")
      @sightings.push(before)
    }
  }
}
