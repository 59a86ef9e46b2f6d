// Reads a scenario from its text. README.md describes the format.
import ./faults { Effect, Fault, Kind }
import ./index { Document, index_shard, parse_entry }
import ./network { Latency, Loss, Outage, Percent, Server }
import ./scenario { Scenario, Script, Start }
import ./session { Step }
import ./terms { ClientId, RowId, Segment }

pub table Problem | message: Str {
  unknown_line    | "expected client, crash, delay, repeat, hurry, seed, lease, latency, lose, duplicate, stall or down"
  bad_client      | "expected `client NAME at TIME: STEPS` or `client NAME afterward: STEPS`"
  repeated_client | "there's already a client with this name"
  bad_step        | "expected `get ROW`, `put ROW VALUE`, `delete ROW`, `tag ROW TAG`, `remove ROW`, `find TAG` or `retag OLD NEW`"
  bad_row         | "expected a row as SHARD/NAME"
  bad_tag         | "a tag can't contain a slash"
  bad_document    | "a row on the index shard can't be tagged"
  bad_removal     | "a row on the index shard can't be removed, but `delete` can name it"
  unknown_client  | "no earlier line has a client with this name"
  bad_crash       | "expected `crash CLIENT before REQUEST` or `crash CLIENT after REQUEST`"
  bad_delay       | "expected `delay CLIENT REQUEST by TIME`"
  bad_repeat      | "expected `repeat CLIENT REQUEST after TIME`"
  bad_hurry       | "expected `hurry CLIENT`"
  bad_request     | "expected begin or stamp, or scan and perhaps a tag, or else read, write, consult, commit, rollback or finish, and perhaps a row"
  bad_time        | "expected a time in milliseconds, from 0 to 4294967295"
  bad_seed        | "expected `seed NUMBER`"
  bad_lease       | "expected `lease TIME`"
  bad_latency     | "expected `latency LEAST to MOST`, with the smaller time first"
  bad_loss        | "expected `lose N%`, from 0 to 99"
  bad_duplicate   | "expected `duplicate N%`"
  bad_stall       | "expected `stall N% up to TIME`"
  bad_percent     | "expected a percentage, from 0% to 100%"
  bad_outage      | "expected `down oracle` or `down shard NAME`, and then `from TIME to LATER`"
  unprintable     | "the line has a control character"
  unnamed_shard   | "no step names a row on this shard"
  unnamed_row     | "no step names this row"
  unscanned_tag   | "no step scans this tag"
}

pub data BadLine { number: Int, problem: Problem }

// What an outage or a fault is aimed at.
type Target = shard(Text) | row(RowId) | tag(Segment)

// What a scenario's steps could send a request about.
data Named {
  rows: Set<RowId> = Set(),
  shards: Set<Text> = Set(),
  tags: Set<Text> = Set(),
  has_whole_index: Bool = false,  // Which entries a step uses depends on the run.
}

type Parser {
  scenario: Scenario = Scenario {},
  ids: Map<Text, ClientId> = Map(),
  line_number: Int = 0,
  targets: List<(Int, Target)> = [],  // Each has the number of its line.
}

pub fn parse(text: Str) -> Scenario {
  var parser = Parser {}
  for line in text.lines() {
    parser.line_number += 1
    parser.add_line(line) catch problem { fail BadLine { number: parser.line_number, problem } }
  }

  parser.check_targets()
  take parser.scenario
}

// A `#` starts a comment at the start of a line or after a blank, and nowhere else.
fn without_comment(line: Str) -> Str {
  for at, byte in line.bytes {
    if byte == '#' and (at == 0 or line[at - 1] is ' ' | '\t') { return line[..at] }
  }

  line
}

fn Parser.add_line(edit self, whole: Str) {
  // An editor may show this as the end of a line, so a comment mustn't hide what follows it.
  if whole.has('\r') { fail Problem.unprintable }

  // Names and values end up in the report.
  line = without_comment(whole)
  if line.chars.any(c => c != '\t' and c.is_unsafe_to_print()) { fail Problem.unprintable }

  words = line.words().list()
  match words {
    [] => {}
    ["client", ..] => @add_client(line)
    ["crash", name, "before", ..] => @add_fault(name, :crash_before, words[3..])
    ["crash", name, "after", ..] => @add_fault(name, :crash_after, words[3..])
    ["crash", ..] => fail Problem.bad_crash
    ["delay", name, .., "by", time] =>
      @add_fault(name, :delay(parse_time(time)), words[2..words.size - 2])
    ["delay", ..] => fail Problem.bad_delay
    ["repeat", name, .., "after", time] =>
      @add_fault(name, :repeat(parse_time(time)), words[2..words.size - 2])
    ["repeat", ..] => fail Problem.bad_repeat
    ["hurry", name] => @hurry(name)
    ["hurry", ..] => fail Problem.bad_hurry
    ["seed", word] => @scenario.seed = word.to_int() else fail Problem.bad_seed
    ["seed", ..] => fail Problem.bad_seed
    ["lease", word] => @scenario.lease = parse_time(word)
    ["lease", ..] => fail Problem.bad_lease
    ["latency", least, "to", most] => @scenario.network.latency = parse_latency(least, most)
    ["latency", ..] => fail Problem.bad_latency
    ["lose", share] =>
      @scenario.network.loss = Loss.of(parse_percent(share)) else fail Problem.bad_loss
    ["lose", ..] => fail Problem.bad_loss
    ["duplicate", share] => @scenario.network.duplicates = parse_percent(share)
    ["duplicate", ..] => fail Problem.bad_duplicate
    ["stall", share, "up", "to", time] => {
      @scenario.network.stalls = parse_percent(share)
      @scenario.network.longest_stall = parse_milliseconds(time)
    }
    ["stall", ..] => fail Problem.bad_stall
    ["down", "oracle", "from", first, "to", last] => @add_outage(:oracle, first, last)
    ["down", "shard", name, "from", first, "to", last] => @add_outage(:shard(name), first, last)
    ["down", ..] => fail Problem.bad_outage
    else => fail Problem.unknown_line
  }
}

fn Parser.add_client(edit self, line: Str) {
  (head, some(body)) = line.cut(':') else fail Problem.bad_client
  (name, start) = match head.words().list() {
    [_, word, "at", time] => (word, Start.at(parse_time(time)))
    [_, word, "afterward"] => (word, Start.afterward)
    else => fail Problem.bad_client
  }

  if @ids.has(name) { fail Problem.repeated_client }
  @ids[name] = @scenario.scripts.size
  @scenario.scripts.push(Script { name, start, steps: body.split(';').map(parse_step) })
}

fn Parser.add_fault(edit self, name: Str, effect: Effect, request: [Str]) {
  client = @ids.get(name) else fail Problem.unknown_client
  [word, ..] = request else fail Problem.bad_request
  kind = Kind.from_name(word) else fail Problem.bad_request
  fault = match request {
    [_] => Fault { effect, kind }
    [_, tag] if kind is :scan => Fault { effect, kind, tag: parse_tag(tag) }
    [_, row] if kind is not :begin | :stamp => Fault { effect, kind, row: parse_row(row) }
    else => fail Problem.bad_request
  }

  if fault.row is some(row) { @targets.push((@line_number, :row(row))) }
  if fault.tag is some(tag) { @targets.push((@line_number, :tag(tag))) }
  @scenario.scripts[client].faults.push(fault)
}

fn Parser.hurry(edit self, name: Str) {
  client = @ids.get(name) else fail Problem.unknown_client
  @scenario.scripts[client].is_hurried = true
}

fn Parser.add_outage(edit self, server: Server, first: Str, last: Str) {
  outage = Outage { server, from: parse_time(first), until: parse_time(last) }
  if outage.from > outage.until { fail Problem.bad_outage }
  if server is :shard(name) { @targets.push((@line_number, :shard(name))) }
  @scenario.network.outages.push(outage)
}

// Refuses the first target that no request could go to.
fn Parser.check_targets(self) {
  named = named_by(@scenario.scripts)
  for (number, target) in @targets {
    if named.problem_with(target) is some(problem) { fail BadLine { number, problem } }
  }
}

// Any client's steps count, since one that meets a leftover asks the holder's deciding row.
fn named_by(scripts: [Script]) -> Named {
  var named = Named {}
  has_retag = scripts.any(script => script.steps.any(step => step is :retag(_, _)))
  for script in scripts {
    for step in script.steps {
      if step.row() is some(row) { named.add_row(row) }
      if step is :find(tag) | :retag(tag, _) { named.tags.add(tag) }
      if step is not :get(_) | :put(_, _) | :delete(_) {
        named.shards.add(index_shard)
        named.has_whole_index = true
      }

      // A `retag` reads each document that's listed, even by hand.
      if has_retag and step is :put(row, _) and parse_entry(row) is some(parts) {
        named.add_row(parts.document)
      }
    }
  }

  named
}

fn Named.add_row(edit self, row: RowId) {
  @rows.add(row)
  @shards.add(row.shard())
}

fn Named.problem_with(self, target: Target) -> Problem? {
  match target {
    :shard(name) if not @shards.has(name) => :unnamed_shard
    :row(row) if not @rows.has(row) and not (@has_whole_index and row.shard() == index_shard) =>
      :unnamed_row
    :tag(tag) if not @tags.has(tag) => :unscanned_tag
    else => none
  }
}

fn parse_step(text: Str) -> Step {
  match text.words().list() {
    ["get", row] => :get(parse_row(row))
    ["put", row, value] => :put(parse_row(row), value)
    ["delete", row] => :delete(parse_row(row))
    ["tag", row, word] => {
      tag = parse_tag(word)
      document = Document.of(parse_row(row)) else fail Problem.bad_document
      :tag(document, tag)
    }
    ["remove", row] => :remove(Document.of(parse_row(row)) else fail Problem.bad_removal)
    ["find", tag] => :find(parse_tag(tag))
    ["retag", from, to] => :retag(parse_tag(from), parse_tag(to))
    else => fail Problem.bad_step
  }
}

fn parse_tag(word: Str) -> Segment { Segment.of(word) else fail Problem.bad_tag }

fn parse_row(word: Str) -> RowId {
  (shard, some(name)) = word.cut('/') else fail Problem.bad_row
  if shard.is_empty() or name.is_empty() { fail Problem.bad_row }
  RowId(shard, name)
}

fn parse_latency(first: Str, second: Str) -> Latency {
  (least, most) = (parse_milliseconds(first), parse_milliseconds(second))
  if least > most { fail Problem.bad_latency }
  Latency { least, most }
}

fn parse_percent(word: Str) -> Percent {
  digits = word.strip_suffix("%") else fail Problem.bad_percent
  number = digits.to_int() else fail Problem.bad_percent
  Percent.of(number) else fail Problem.bad_percent
}

fn parse_time(word: Str) -> Duration { Duration.from_ms(parse_milliseconds(word)) }

fn parse_milliseconds(word: Str) -> u32 {
  number = word.to_int() else fail Problem.bad_time
  u32.of(number) else fail Problem.bad_time
}
