import ./faults { kind_of }
import ./network { Network }
import ./samples

fn document() -> RowId { RowId("docs", "a/b") }

fn problem_in(line: Str) -> Problem? {
  _ = parse("client ann at 0: get a/1\n{line}") catch bad {
    expect bad.number == 2
    return bad.problem
  }

  none
}

test "settings and clients" {
  text = """
    # A comment.
    seed -3
    lease 40  # Another.
    latency 2 to 2

    client ann at 7: put docs/a/b x:y;delete docs/a/b
    client bob afterward: get docs/a/b ; tag docs/a/b red
    """
  expect parse(text) == Scenario {
    seed: -3,
    lease: 40ms,
    network: Network { latency: Latency { least: 2, most: 2 } },
    scripts: [
      Script {
        name: "ann",
        start: :at(7ms),
        steps: [:put(document(), "x:y"), :delete(document())],
      },
      Script { name: "bob", start: :afterward, steps: [:get(document()), :tag(document(), "red")] },
    ],
  }
}

test "faults" {
  text = """
    client ann at 0: get docs/a/b
    crash ann before finish docs/a/b
    crash ann after stamp
    delay ann commit by 30
    repeat ann write docs/a/b after 40
    """
  expect parse(text).scripts[0].faults == [
    Fault { effect: :crash_before, kind: :finish, row: document() },
    Fault { effect: :crash_after, kind: :stamp },
    Fault { effect: :delay(30ms), kind: :commit },
    Fault { effect: :repeat(40ms), kind: :write, row: document() },
  ]
}

test "hurry applies to the client that it names, and twice is the same as once" {
  text = "client ann at 0: get a/1\nclient bob at 0: get a/1\n{"hurry bob\n".repeat(each(1, 2))}"
  expect parse(text).scripts.map(script => script.is_hurried) == [false, true]
}

test "the network" {
  text = """
    lose 99%
    duplicate 100%
    stall 5% up to 400
    down oracle from 1 to 2
    down shard oracle from 3 to 4
    client ann at 0: get oracle/1
    """
  expect parse(text).network == Network {
    loss: 99,
    duplicates: 100,
    stalls: 5,
    longest_stall: 400,
    outages: [
      Outage { server: :oracle, from: 1ms, until: 2ms },
      Outage { server: :shard("oracle"), from: 3ms, until: 4ms },
    ],
  }
}

table Mark  | text: Str {
  hash      | "#"
  letter    | "x"
  accent    | "é"
  comma     | ","
  quote     | "\""
  backslash | "\\"
}

test "every word is read whole, and a comment changes nothing" (marks: List<Mark>, note: Text) {
  rest = marks.map(mark => mark.text).join("")
  (word, gap) = ("w{rest}", each(" ", "\t"))
  row = RowId(word, "{rest}#")
  comment = "#{note.replace("\n", "").replace("\r", "")}"
  ending = each("", "{gap}{comment}")
  text = """
    {comment}
    {gap}{comment}
    client {word} at 0: put {row} {word};{gap}tag {row} {word}{ending}
    crash {word} after write {row}{ending}
    down shard {word} from 1 to 2{ending}
    """
  faults = [Fault { effect: :crash_after, kind: :write, row }]
  expect parse(text) == Scenario {
    scripts: [
      Script { name: word, start: :at(0ms), steps: [:put(row, word), :tag(row, word)], faults },
    ],
    network: Network { outages: [Outage { server: :shard(word), from: 1ms, until: 2ms }] },
  }
}

type Content = blank | note | client | client_and_note

table LineEnd | text: Str {
  lf          | "\n"
  cr_lf       | "\r\n"
  cr          | "\r"
  cr_cr_lf    | "\r\r\n"
}

test "however lines end, each client is read, or else the first lone carriage return is refused" (
  lines: List<(Content, LineEnd)>,
) {
  var text = "", names = List<Text>()
  for index, (content, end) in lines {
    if content is :client | :client_and_note {
      names.push("c{index}")
      text.add("client c{index} at 0: get a/1")
    }

    text.add(if content is :note | :client_and_note { " # note{end.text}" } else { " {end.text}" })
  }

  if lines.find_where(((_, end)) => end is :cr | :cr_cr_lf) is some(index) {
    expect parse(text) fails BadLine { number, problem: :unprintable } and number == index + 1
  } else {
    expect parse(text).scripts.map(script => copy script.name) == names
  }
}

expect parse("") == Scenario {}

test problem_in {
  "hello"                              => :unknown_line
  "client bob at 0"                    => :bad_client
  "client bob: get a/1"                => :bad_client
  "client ann at 0: get a/1"           => :repeated_client
  "client bob at 0:"                   => :bad_step
  "client bob at 0: put a/1"           => :bad_step
  "client bob at 0: get a"             => :bad_row
  "client bob at 0: get /1"            => :bad_row
  "client bob at 0: get a/"            => :bad_row
  "client bob at 0: tag a/1 x/y"       => :bad_tag
  "client bob at 0: tag index/1 x"     => :bad_document
  "client bob at 0: tag a/index index" => none
  "client bob at 0: remove index/1"    => :bad_removal
  "client bob at 0: remove a"          => :bad_row
  "client bob at 0: remove a/1 x"      => :bad_step
  "client bob at 0: find x/y"          => :bad_tag
  "client bob at 0: find"              => :bad_step
  "client bob at 0: retag x/y z"       => :bad_tag
  "client bob at 0: retag z x/y"       => :bad_tag
  "client bob at 0: retag x"           => :bad_step
  "client bob at 0: put index/1 x"     => none
  "client bob at 0: delete index/1"    => none
  "client bob at -1: get a/1"          => :bad_time
  "client bob at 0: put a/1 \u{1b}[2J" => :unprintable
  "lease\t4294967295"                  => none
  "lease 4294967296"                   => :bad_time
  "lease"                              => :bad_lease
  "lease 40#ms"                        => :bad_time
  "client bob at 0: get a/1;# why"     => :bad_step
  "client bob at 0: put a/1 #x"        => :bad_step
  "crash bob before write"             => :unknown_client
  "crash ann"                          => :bad_crash
  "crash ann before"                   => :bad_request
  "crash ann before lunch"             => :bad_request
  "crash ann before stamp a/1"         => :bad_request
  "delay ann commit"                   => :bad_delay
  "delay ann by 5"                     => :bad_request
  "repeat ann write by 5"              => :bad_repeat
  "hurry ann"                          => none
  "hurry bob"                          => :unknown_client
  "hurry"                              => :bad_hurry
  "hurry ann now"                      => :bad_hurry
  "lose 100%"                          => :bad_loss
  "lose"                               => :bad_loss
  "lose 5"                             => :bad_percent
  "lose x%"                            => :bad_percent
  "lease soon"                         => :bad_time
  "duplicate 101%"                     => :bad_percent
  "duplicate"                          => :bad_duplicate
  "stall 5%"                           => :bad_stall
  "down a from 1 to 2"                 => :bad_outage
  "down oracle from 2 to 1"            => :bad_outage
  "down shard b from 1 to 2"           => :unnamed_shard
  "down shard a/1 from 1 to 2"         => :unnamed_shard
  "crash ann before read a/2"          => :unnamed_row
  "crash ann before read b/1"          => :unnamed_row
  "crash ann before write a/1"         => none
  "crash ann before scan"              => none
  "crash ann before scan red"          => :unscanned_tag
  "crash ann before scan a/1"          => :bad_tag
  "crash ann before scan red blue"     => :bad_request
  "seed x"                             => :bad_seed
  "seed"                               => :bad_seed
  "latency 3 to 2"                     => :bad_latency
  "latency 3"                          => :bad_latency
}

const parser_source: [u8] = embed "parse.stet"

fn words_in(text: Str) -> Set<Text> {
  Set.of(text.split_in(ascii_set_where(c => c is not 'a'..='z')).map(word => "{word}"))
}

// Any word that the parser knows is in its source, or else is a request's name.
fn known_words(is_known: fn(Str) -> Bool) -> List<Text> {
  words = words_in(parser_source.utf8_lossy()).keys() + Kind.all.map(kind => "{kind.name}")
  Set.of(words).keys().filter(word => not word.is_empty() and is_known(word))
}

test "a message that lists the kinds of line, step or request leaves none out" {
  (start, problem) = each(
    ("", Problem.unknown_line),
    ("client bob at 0: ", Problem.bad_step),
    ("crash ann before ", Problem.bad_request),
  )
  endings = ["", " a/1", " a/1 x"]
  known = known_words(word => endings.any(ending => problem_in("{start}{word}{ending}") != problem))
  expect known.size >= 7
  expect known.filter(word => not words_in(problem.message).has(word)) == []
}

// Names that are easily mistaken for each other.
type ShardName = doc | docs | index
data Place { shard: ShardName, is_long: Bool }

fn Place.row(self) -> Text { "{@shard.name}/{if @is_long { "11" } else { "1" }}" }

type Color = red | reddish
type Verb = get | put | delete | tag | remove
type Mishap = crash_before | crash_after | delay | repeat

// Any of these can follow the line of a client named ann.
type Line =
  | client(Verb, Place)
  | finder(Color)
  | retagger(Color, Color)
  | entry_user(Verb, Place)  // Names the place's entry.
  | fault(Mishap, Place?)
  | scan_fault(Mishap, Color?)
  | outage(ShardName?)
  | comment
  | nonsense

fn fault_text(mishap: Mishap, request: Str) -> Text {
  match mishap {
    :crash_before => "crash ann before {request}"
    :crash_after => "crash ann after {request}"
    :delay => "delay ann {request} by 5"
    :repeat => "repeat ann {request} after 5"
  }
}

fn line_text(line: Line, number: Int) -> Text {
  match line {
    :client(verb, place) => {
      value = if verb is :put | :tag { " red" } else { "" }
      "client c{number} at 0: get own/1; {verb.name} {place.row()}{value}"
    }
    :finder(color) => "client c{number} at 0: find {color.name}"
    :retagger(from, to) => "client c{number} at 0: retag {from.name} {to.name}"
    :entry_user(verb, place) => {
      value = if verb is :put | :tag { " red" } else { "" }
      "client c{number} at 0: {verb.name} index/red/{place.row()}{value}"
    }
    :fault(mishap, some(place)) => fault_text(mishap, "consult {place.row()}")
    :fault(mishap, none) => fault_text(mishap, "consult")
    :scan_fault(mishap, some(color)) => fault_text(mishap, "scan {color.name}")
    :scan_fault(mishap, none) => fault_text(mishap, "scan")
    :outage(some(shard)) => "down shard {shard.name} from 0 to 50"
    :outage(none) => "down oracle from 0 to 50"
    :comment => "# client bob at 0: tag doc/1 x"
    :nonsense => "hello"
  }
}

// Returns the position of the line that has to be refused.
fn first_refused(lines: [Line]) -> Int? {
  bad = lines.find_where(
    line => line is :nonsense
      | :client(:tag | :remove, Place { shard: :index, .. })
      | :entry_user(:tag | :remove, _)
  )
  if bad is not none { return bad }

  has_retag = lines.any(line => line is :retagger(_, _))
  places = lines.filter_map(line => match line {
    :client(_, place) => place
    :entry_user(:put, place) if has_retag and place.shard != :index => place
    else => none
  })

  names_entry = lines.any(line => line is :entry_user(_, _))
  uses_index = lines.any(line => line is :client(:tag | :remove, _) | :finder(_) | :retagger(_, _))
  lines.find_where(line => match line {
    :fault(_, some(place)) => not (places.has(place) or (uses_index and place.shard == :index))
    :scan_fault(_, some(color)) =>
      not lines.any(other => other is :finder(tag) | :retagger(tag, _) and tag == color)
    :outage(some(shard)) => not (places.any(place => place.shard == shard)
      or ((uses_index or names_entry) and shard == :index))
    else => false
  })
}

fn refused_line(lines: [Line]) -> Int? {
  var text = "client ann at 0: get own/1\n"
  for number, line in lines { text.add("{line_text(line, number)}\n") }
  _ = parse(text) catch bad { return bad.number - 2 }
  none
}

test "a mishap is refused just if no step names its row, tag or shard" (drawn: List<Line>) {
  // Dropping each refused line in turn reaches the later ones, and ends with a good scenario.
  var lines = copy drawn
  loop {
    expect refused_line(lines) == first_refused(lines)
    lines.remove(first_refused(lines) else break)
  }
}

test "a mishap that's aimed at any request of a run is accepted" (seed: Int) {
  var text = samples.scenario_text(seed)
  run = samples.run(seed)
  for passage in run.trace {
    :request(client, request) = passage.message else continue
    (target, shard) = match request {
      :oracle(_) => continue
      :row(row, _) => ("{row}", "{row.shard()}")
      :scan(tag, _) => ("{tag}", "index")
    }

    text.add("delay {run.scenario.scripts[client].name} {kind_of(request).name} {target} by 1\n")
    text.add("down shard {shard} from 0 to 1\n")
  }

  expect parse(text) succeeds
}

test "the document of an entry is only named by a put, and only if there's a retag" {
  (step, other) =
    (each("put index/red/e/9 x", "delete index/red/e/9"), each("retag a b", "find red"))
  mishap = each("down shard e from 0 to 1", "crash ann before read e/9")
  text = "client ann at 0: {step}\n{mishap}\nclient bob at 0: {other}"
  if step.starts_with("put") and other.starts_with("retag") {
    expect parse(text) succeeds
  } else {
    expect parse(text) fails BadLine { number: 2, .. }
  }
}
