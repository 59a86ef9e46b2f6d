// The application's side of a transaction. It runs a client's steps, and holds back their writes
// until the commit.
import ./changes { Changes }
import ./index { Document, Link, Scan, index_entry }
import ./lists { Finding, Lists }
import ./terms { Change, ClientId, Read, RowId, Segment, Write }

pub type Step =
  | get(RowId)
  | put(RowId, Text)
  | delete(RowId)
  | tag(Document, Segment)  // Sets the document's value, and moves its index entry to match.
  | remove(Document)  // Deletes the document and its index entry.
  | find(Segment)  // Lists the documents that have an entry under the tag.
  | retag(from: Segment, to: Segment)  // Finds the first tag, and moves each document that has it.

// A `retag` leaves a `move` to do for each document that it finds.
type Task = step(Step) | move(Document, from: Segment, to: Segment)

// The row that the step names.
pub fn Step.row(self) -> read RowId? {
  match self {
    :get(row) | :put(row, _) | :delete(row) => row
    :tag(document, _) | :remove(document) => document
    :find(_) | :retag(_, _) => none
  }
}

// What a step saw in a row, and who had put or deleted it.
pub data Sighting { row: RowId, value: Text? = none, writer: ClientId? = none }

pub type Observation = read(Sighting) | found(Finding)

pub type Action = read(RowId) | read_in_a_hurry(RowId) | scan(Segment) | commit(List<Write>) | stop

pub type Session {
  pub readonly client: ClientId,
  is_hurried: Bool,
  tasks: Deque<Task>,
  snapshot: Map<RowId, Sighting> = Map(),  // The rows that have been read so far.
  lists: Lists = Lists.new(),              // The tags that have been scanned so far.
  pub readonly changes: Changes = Changes.new(),
  pub readonly observations: List<Observation> = [],
  pub readonly script: ProofOnly<List<Step>>,  // All of its steps, including those that have run.
}
  claim every task in @tasks {
    if task is :step(step) { @script.has(step) }
  }
  // Its steps keep the index, except where they write it by hand.
  claim every link: Link {
    if is_left_to_tag(link, @script) { is_in_step(link, @snapshot, @changes) }
  }
  // All that a step saw or found came from the snapshot or from the session's own changes.
  claim every observation in @observations {
    if observation is :read(sighting) {
      @snapshot.get(sighting.row) == sighting
        or (sighting.writer == @client and @changes.has(sighting.row))
    }
  }
  claim every observation in @observations {
    if observation is :found(finding) { @lists.account_for(finding, @changes) }
  }
  claim every row, sighting in @snapshot { sighting.row == row }
  claim @lists.lack_only(@changes)
  claim every method { @client == old @client and @script == old @script }

pub fn Session.new(client: ClientId, steps: [Step], is_hurried: Bool = false) -> Session {
  Session {
    client,
    is_hurried,
    tasks: Deque.of(steps.map(step => Task.step(step))),
    script: proof_only(steps),
  }
}

// Runs steps until one needs a row or a list that it doesn't have, or there are none left.
pub fn Session.advance(edit self) -> Action {
  claim identical(@snapshot, old @snapshot)
  claim @lists.have_the_scans_of(old @lists)
  claim match result {
    :read(row) | :read_in_a_hurry(row) => not @knows(row)
    :scan(tag) => not @lists.has(tag)
    :commit(writes) => @tasks.is_empty() and @is_written_by(writes)
    :stop => @tasks.is_empty() and @changes.is_empty()
  }

  while @tasks.pop_front() is some(task) {
    if @needed_by(task) is some(action) {
      @tasks.push_front(task)
      return action
    }

    match task {
      :step(step) => @run(step)
      // An entry may be out of date, since `put` and `delete` don't keep the index.
      :move(document, from, to) => @set_tag(document, to, :if_tagged(from))
    }
  }

  if @changes.is_empty() { return :stop }
  :commit(@changes.writes())
}

// Takes in the answer to either kind of read. Only a row's first read counts.
pub fn Session.learn(edit self, read: Read) {
  claim if (old @snapshot).has(read.row) { identical(self, old self) }
  claim @snapshot.has(read.row)
  claim every row, sighting in @snapshot {
    (old @snapshot).get(row) == sighting or shows(sighting, read)
  }

  if @snapshot.has(read.row) { return }
  @snapshot[read.row] = match read.found {
    some(version) => Sighting {
      row: read.row,
      value: value_after(version.change),
      writer: version.writer.client,
    }
    none => Sighting { row: read.row }
  }
}

// Takes in the answer to a `scan` action. Only a tag's first scan counts.
pub fn Session.learn_scan(edit self, scan: Scan) {
  claim @lists.has(scan.tag)

  @lists.add(scan)
}

// What the client has to ask for before the task can run.
fn Session.needed_by(self, task: Task) -> Action? {
  match task {
    :step(:get(row)) if not @knows(row) => if @is_hurried {
      :read_in_a_hurry(row)
    } else {
      :read(row)
    }
    :step(:tag(row, _) | :remove(row)) | :move(row, _, _) if not @knows(row) => :read(row)
    :step(:find(tag) | :retag(tag, _)) if not @lists.has(tag) => :scan(tag)
    else => none
  }
}

fn Session.knows(self, row: RowId) -> Bool { @changes.has(row) or @snapshot.has(row) }

// A client sees its own last write to a row, and otherwise its snapshot.
fn Session.look(self, row: RowId) -> Sighting {
  claim if @changes.get(row) is some(change) {
    result.row == row and result.writer == @client and holds(result, change)
  } else {
    @snapshot.get(row) == result
  }

  change = @changes.get(row) else return @snapshot[row]
  Sighting { row, value: value_after(change), writer: @client }
}

fn Session.run(edit self, step: Step) {
  proved require @script.has(step)

  match step {
    :get(row) => @observations.push(:read(@look(row)))
    :put(row, value) => @changes.set(row, :put(value))
    :delete(row) => @changes.set(row, :delete)
    :tag(document, tag) => @set_tag(document, tag, :always)
    :remove(document) => @set_tag(document, none, :unless_empty)
    :find(tag) => @observations.push(:found(@lists.find(tag, @changes)))
    :retag(from, to) => {
      finding = @lists.find(from, @changes)
      for document in reverse finding.documents { @tasks.push_front(:move(document, from, to)) }
      @observations.push(:found(finding))
    }
  }
}

// When a step changes the document that it has read.
type Condition = always | unless_empty | if_tagged(Str)

fn Condition.is_met_by(self, sighting: Sighting) -> Bool {
  match self {
    :always => true
    :unless_empty => sighting.value is not none
    :if_tagged(tag) => sighting.value == tag
  }
}

// Reads a document. If it meets the condition, this writes it and moves its entry to match, or with
// no tag deletes both.
fn Session.set_tag(edit self, document: Document, tag: Segment?, condition: Condition) {
  before = @look(document)
  if condition.is_met_by(before) {
    @changes.set(document, if tag is some(value) { :put(value) } else { :delete })

    // `put` can leave a value that isn't a tag, and so has no entry.
    if before.value is some(value) and Segment.of(value) is some(old_tag) {
      @changes.set(index_entry(old_tag, document), :delete)
    }

    if tag is some(new_tag) { @changes.set(index_entry(new_tag, document), :put("listed")) }
  }

  @observations.push(:read(before))
}

pub fn value_after(change: Change) -> Text? {
  if change is :put(value) { value } else { none }
}

// ## Terms for claims

// True if the entry is the document's, and no `put` or `delete` among these steps names either.
pub spec fn is_left_to_tag(link: Link, steps: [Step]) -> Bool {
  link.is_spelled_right()
    and link.document.shard() != "index"
    and every step in steps { spares(step, link) }
}

spec fn spares(step: Step, link: Link) -> Bool {
  match step {
    :get(_) | :tag(_, _) | :remove(_) | :find(_) | :retag(_, _) => true
    :put(row, _) | :delete(row) => row != link.document and row != link.entry
  }
}

// The changes so far move the entry along with the document, or else had no need to.
spec fn is_in_step(link: Link, snapshot: Map<RowId, Sighting>, changes: Changes) -> Bool {
  match (changes.get(link.document), changes.get(link.entry)) {
    (none, entry) => entry is none
    (some(document), some(entry)) => link.agrees(document, entry)
    (some(document), none) => document != :put(link.tag)
      and snapshot.get(link.document) is some(seen)
      and seen.value != link.tag
  }
}

// True if the writes are just the session's changes.
pub spec fn Session.is_written_by(self, writes: [Write]) -> Bool {
  (every write in writes { @changes.get(write.row) == write.change })
    and every row, change in @changes.by_row { writes.has(Write { row, change }) }
}

// True if all of the session's snapshot comes from these reads.
pub spec fn Session.is_read_from(self, reads: [Read]) -> Bool {
  every _, sighting in @snapshot {
    any read in reads { shows(sighting, read) }
  }
}

// True if all of the session's lists come from these scans.
pub spec fn Session.is_scanned_from(self, scans: [Scan]) -> Bool { @lists.come_from(scans) }

// True if the sighting says just what the read found.
pub spec fn shows(sighting: Sighting, read: Read) -> Bool {
  sighting.row == read.row and match read.found {
    some(version) => sighting.writer == version.writer.client and holds(sighting, version.change)
    none => sighting.writer is none and sighting.value is none
  }
}

spec fn holds(sighting: Sighting, change: Change) -> Bool {
  match change {
    :put(value) => sighting.value == value
    :delete => sighting.value is none
  }
}

// ## A lemma for step_guarantees.stet

pub proof fn commits_keep_the_index(session: Session, reads: [Read], writes: [Write]) {
  require session.is_read_from(reads), session.is_written_by(writes)
  claim every link: Link {
    if is_left_to_tag(link, session.script) { link.is_kept_by(reads, writes) }
  }
}
