// The application's side of a transaction. It runs a client's steps, and holds back their writes
// until the commit.
import ./terms { Change, ClientId, Read, RowId, Segment, Write }

pub type Step =
  | get(RowId)
  | put(RowId, Text)
  | delete(RowId)
  | tag(document: RowId, Segment)  // Sets the document's value, and moves its index entry to match.

// What a step saw in a row, and who had put or deleted it.
pub data Sighting { row: RowId, value: Text? = none, writer: ClientId? = none }

pub type Action = read(RowId) | commit(List<Write>) | stop

pub type Session {
  client: ClientId,
  steps: Deque<Step>,
  known: Map<RowId, Sighting> = Map(),
  changes: Map<RowId, Change> = Map(),
  pub readonly sightings: List<Sighting> = [],
}

pub fn index_entry(tag: Segment, document: RowId) -> RowId {
  RowId { shard: "index", name: "{tag}/{document.shard}/{document.name}" }
}

// An index entry belongs to one tag and one document.
pub proof fn entries_are_never_shared(tag: Segment, a: RowId, other_tag: Segment, b: RowId) {
  claim if index_entry(tag, a) == index_entry(other_tag, b) { tag == other_tag and a == b }
}

pub fn value_after(change: Change) -> Text? {
  if change is :put(value) { value } else { none }
}

pub fn Session.new(client: ClientId, steps: [Step]) -> Session {
  var queue = Deque<Step>()
  for step in steps { queue.push_back(step) }
  Session { client, steps: queue }
}

// Runs steps until one needs a row that hasn't been read, or there are none left.
pub fn Session.advance(edit self) -> Action {
  while @steps.pop_front() is some(step) {
    if step is :get(row) | :tag(row, _) and not @known.has(row) {
      needed = copy row
      @steps.push_front(step)
      return :read(needed)
    }

    @run(step)
  }

  if @changes.is_empty() { return :stop }
  :commit(@changes.map((row, change) => Write { row, change }))
}

// Takes in the answer to a `read` action.
pub fn Session.learn(edit self, read: Read) {
  @known[read.row] = match read.found {
    some(version) => Sighting {
      row: read.row,
      value: value_after(version.change),
      writer: version.writer.client,
    }
    none => Sighting { row: read.row }
  }
}

fn Session.run(edit self, step: Step) {
  match step {
    :get(row) => @sightings.push(@known[row])
    :put(row, value) => @change(row, :put(value))
    :delete(row) => @change(row, :delete)
    :tag(document, tag) => {
      before = copy @known[document]
      @sightings.push(before)
      @change(document, :put(tag))

      // `put` can leave a value that isn't a tag, and so has no entry.
      if before.value is some(value) and Segment.of(value) is some(old_tag) {
        @change(index_entry(old_tag, document), :delete)
      }

      @change(index_entry(tag, document), :put("listed"))
    }
  }
}

fn Session.change(edit self, row: RowId, change: Change) {
  @changes[row] = change
  @known[row] = Sighting { row, value: value_after(change), writer: @client }
}
