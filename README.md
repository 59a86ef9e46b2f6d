# Transactions Anyone Can Finish

`txsim` is for a team that wants to update documents and their indexes on different shards, with no
transaction coordinator. You write a scenario of clients, crashes and late messages. It simulates
them, and then reports how each transaction ended and who completed it.

A client takes a timestamp, leaves a provisional write on each of its rows, and takes a second
timestamp. Then it commits its first row, the *deciding row*, and that one step decides them all.
Anyone who meets a provisional write asks its deciding row what happened, and finishes it that way.
If it's still undecided when its lease runs out, they roll it back through that same row. A
provisional write that its client has left behind is a *leftover*.

## Running it

Here is the scenario in scenarios/abandoned.txt.

```
# Two clients die in the middle of tagging a document. Ann had committed her deciding row, and Bob
# hadn't. Cy only wants to read the index, and ends up completing both.
latency 1 to 1
client ann at 0: tag docs/1 red
client bob at 0: tag docs/2 red
client cy at 50: get index/red/docs/1; get index/red/docs/2
crash ann after commit
crash bob before commit
```

These commands build the program and run that scenario.

```
stet build
tmp/main run scenarios/abandoned.txt
```

This is its whole report. `t3` is a timestamp, and `11ms` is simulated time.

```
ann: committed, completed by cy
  began at t1
  read docs/1: empty
  crashed at 10ms
  docs/1 decided by ann at 11ms: committed at t3
  index/red/docs/1 finished by cy at 57ms
bob: rolled back, completed by cy
  began at t2
  read docs/2: empty
  crashed at 10ms
  docs/2 decided by cy at 108ms: rolled back
  index/red/docs/2 finished by cy at 110ms
cy: read only
  began at t5
  read index/red/docs/1 = listed, from ann
  read index/red/docs/2: empty

Rows at the end:
  docs/1 = red
  index/red/docs/1 = listed

1 committed, 1 rolled back, 0 undecided, 0 crashed early, 1 read only
```

Cy finishes Ann's transaction at once, since she had committed. Bob's is undecided, so Cy waits for
its lease to run out and then rolls it back.

The report ends with the values that one more reader would find, though printing them finishes
nothing. A row that still has a provisional write says so:

    b/1 = y, in a committed leftover from ann      # Ann committed y, and nobody has finished it
    b/3 = r, under a leftover from bob             # Bob is undecided or rolled back, so r stands

With no file, `run` reads its scenario from standard input. You can also list a run's messages, or
have a scenario made up for you.

    tmp/main run --trace scenarios/late-commit.txt     # lists every message too
    tmp/main random --seed 7 --clients 20              # makes up a scenario
    tmp/main random --seed 7 --queries 40              # about 40% also find, remove or retag
    tmp/main random --seed 7 --print-scenario | tmp/main run

The same scenario always gives the same report. The exit code is 1 for a bad scenario, 2 for a bad
option or a file that can't be read, and 3 if output was lost.

## Scenarios

Each client runs one transaction. A row is `SHARD/NAME`, a value is one word, and a time is in
milliseconds. A `#` starts a comment at the start of a line, or after a space or a tab. Anywhere
else it's an ordinary character. A line ends with LF or CR LF. Any other carriage return is refused,
even in a comment.

| Line | Meaning |
|-|-|
| `client ann at 0: STEP; STEP` | Ann starts at that time, runs the steps and commits. |
| `client bob afterward: STEP` | Bob starts once everything else has come to rest. |
| `crash ann before REQUEST` | Ann dies instead of sending it. With `after`, she sends it first. |
| `delay ann REQUEST by 60` | Each such request takes that much longer, retries included. |
| `repeat ann REQUEST after 200` | A second copy of each arrives that much later. |
| `hurry cy` | Cy's `get` steps read past undecided writes, and don't wait for them. |
| `down shard docs from 10 to 90` | The shard hears nothing meanwhile. `down oracle from …` stops timestamps. |
| `lose 5%`, `duplicate 5%`, `stall 3% up to 400` | Random mishaps, for all messages. |
| `latency 1 to 5`, `lease 100`, `seed 1` | Settings, shown here with their defaults. |

| STEP | What it does |
|-|-|
| `get ROW` | Reads the row. |
| `put ROW VALUE`, `delete ROW` | Write just that row, so they don't keep the index. They may name an index entry, so that one can be repaired by hand. |
| `tag docs/1 red` | Reads the document, sets it to `red`, and moves its index entry to `index/red/docs/1`. |
| `remove docs/1` | Reads the document, and deletes it and then its entry. It writes nothing if the document is empty. |
| `find red` | Lists each document whose entry under `red` holds a value, counting the client's own writes. |
| `retag red blue` | Does `find red`, reads each listed document, and tags it `blue` if its value is `red`. |

A tag with a slash is refused, and so is a `tag` or a `remove` of a row on the `index` shard.

`find` prints `found red: a/1, b/10, b/2`, sorted by the bytes of the whole name, or else
`found red: nothing`. It reads no documents, so an entry that was `put` by hand counts. A row such
as `index/red/junk`, whose ending couldn't be tagged, is ignored. A client's first `find` of a tag
sends a `scan` to the `index` shard, and a later one sends nothing. If one of that tag's entries
would block a read, the client deals with the first as `get` would, and scans again.

**`retag` can leave documents with the old tag.** It only moves those that its snapshot lists. If
another client tags a document `red` and commits after that snapshot, both can commit, and the
document stays `red`. To catch those, run `retag` again in a later client.

**Only writes conflict.** Two clients that each read a row that the other writes can both commit.
So if Ann runs `get b/1; put a/1 x` while Bob runs `get a/1; put b/1 y`, both can commit, and
neither sees what the other wrote.

A REQUEST is `begin` or `stamp`, which ask for the two timestamps, or else `read`, `write`,
`consult`, `commit`, `rollback` or `finish`. Those six can name a row, as in `write docs/1`. It
can also be `scan`, which can name a tag, as in `delay cy scan red by 40`. A fault on `read` doesn't
apply to scans.

A scenario is refused if a `crash`, `delay` or `repeat` line names a row that no step names or a tag
that no `find` or `retag` scans, or a `down shard` line names a shard on which no step names a row.
Every client's steps count, on any line. If any step is a `tag`, `remove`, `find` or `retag`, the
`index` shard and all of its rows count as named. If any is a `retag`, a `put` of an entry also
names that entry's document. The first such line is reported, unless some line is refused for
another reason.

That check only looks at names. Any other fault that matches no request does nothing, and there's no
warning. One example is `crash ann before write a/1` when Ann only reads `a/1`, and another is a
misspelled index entry in a scenario that has a `tag`. `--trace` shows which requests were made.

## Reading in a hurry

With `hurry cy`, a `get` of Cy's that's blocked consults the deciding row as usual. If the answer is
"undecided", it reads again at once, and finds what lies under that write, which stays where it is.
`--trace` shows that as `cy -> a/1: read at t3, past ann`, and a fault on `read` applies to it. Cy
consults afresh for each row and each holder, and clears a write as usual if it has been decided, or
is a lease old when the answer comes.

Only `get` hurries. Scans, writes and the reads of `tag`, `remove` and `retag` wait or give up as
usual, though later steps reuse what a `get` found. Like a fault, the line has to come after its
client's line. Giving it twice is the same as once, and `random` never makes one.

**A hurried `get` still sees exactly what committed before its timestamp.** Ann may already have
taken `t2` to commit with when Cy, at `t3`, is told that she's undecided. Her deciding row remembers
that, and commits her at `t3`, which Cy doesn't see. So a report can show one timestamp as both a
reader's start and a writer's commit. It costs Ann no time and no extra message. But a third client
that began after she took her timestamp, and before the reader began, now overlaps her. So it's
rolled back if it writes one of her rows.

**A hurried client that writes what it read can lose to a crashed writer.** Say that Ann writes
`a/1` and crashes, and then Cy runs `get a/1; put a/1 y` within her lease. Without `hurry`, Cy waits
out the lease, rolls her back and commits. With it, Cy reads past her write, but then has to give
way to it, and is rolled back.

## Choosing a lease

A lease runs from a transaction's first provisional write, and isn't renewed. So a healthy client
can be rolled back just for being slow. From that write to its commit, a client that writes N rows
takes N + 1 round trips. **It needs a lease of more than 2 × (N + 1) × the top of `latency`.** With
the default latency, that's more than 310 ms for 30 rows, and the default lease is enough for 8. A
`tag` writes up to three rows, and a `remove` up to two. A `retag` writes three for each document
that it moves, so the default lease is only enough for two of those.

Allow more for messages that are lost, stalled or delayed, for outages, and for other clients'
provisional writes that it has to wait for or clear.

Readers pay for a long lease. One that meets an undecided write waits for the writer to decide, or
for the lease to run out if it has crashed. That can take longer than you'd expect, for two reasons.

- **A reader counts the lease from the write that it met,** which may be later than the writer's
  first. With `lease 20`, if Ann's writes land at 3 ms and 20 ms, a reader that meets the second
  waits until at least 40 ms.
- **A waiting reader asks less and less often,** even though it's answered each time. So it can be
  late to hear of a commit. After a wait of 1,700 ms it can be about 90 ms late, even if a round
  trip takes 2 ms.

Give a client that can't wait a `hurry` line, and its `get` steps only wait for their own messages.
Its `find` steps still wait, and writers don't need a longer lease because of it.

## What's proved, and what's only tested

In short, it's proved that reads see just the earlier commits, that overlapping writers of a row
never both commit, and that an outcome never changes. Reading a scenario, simulating the network and
printing the report are only tested. Each topic below lists the two sides apart.

The proofs are about the code that's run by the clients, the shards and the oracle, which hands out
timestamps. They hold for any number of clients and rows, whatever the clocks say, however messages
are lost, repeated or reordered, and wherever a client stops. They assume that a shard or the oracle
takes each step atomically and forgets nothing, and that no message is forged. They say nothing of a
run that panics or never ends.

Most of the testing is done on made-up scenarios with every kind of step and fault, against a plain
model of the steps and a replay of the messages.

### Reads

**Proved,** whether or not the read is hurried:
- A read from a shard finds the last write to that row that committed before the reader's
  timestamp, or nothing if there's none. No commit that's decided later can make that untrue.
- A client's timestamp is the first that reaches it from the oracle.
- If a commit was decided before the oracle first answered a client, that client's read of a row
  that the commit wrote finds that commit or a later one.
- What a step sees in a row is what one of its client's reads found, unless the client has written
  that row itself.

**Only tested:**
- Each step runs once and in order, and looks at and changes the rows that it should.
- A client sees its own writes.

### Commits

**Proved:**
- If two transactions write the same row and both commit, one committed before the other began.
- Once a transaction is rolled back or committed, that never changes.
- A transaction's writes are just the changes that its steps have made.
- No row ends a transaction differently from its deciding row. Once that has committed, each of the
  transaction's rows holds its write, finished or not.
- The outcome that a client learns is the one on its deciding row.
- A row only turns a write away if it has someone else's provisional write, it has a commit that the
  writer's snapshot lacks, or the writer was rolled back there.

**Only tested:**
- A client only gives up for a true reason.
- Transactions do commit, lost messages are sent again, and each living client reaches its end.

### Lists and the index

**Proved:**
- A scan lists an entry just when the last commit to it before the client's timestamp put a value,
  so it agrees with any read of that entry by the same client. No commit that's decided later can
  make that untrue, even of a brand-new entry.
- A scan lists nothing that couldn't be tagged.
- A scan is only blocked by one of its own tag's entries, and only where a read would be.
- `find` lists the documents that the client's scan did, except that the client's own last write to
  an entry decides for that entry.
- Take a document that's not on the `index` shard and one of its entries, in a scenario where no
  `put` or `delete` names either row. Whoever reads both from the shards finds the entry just when
  the document has that tag. Nothing that's done to other rows can disturb that.
- On the same terms, whoever reads the document and scans a tag finds it listed just when it has
  that tag, and so under none once it's removed.

**Only tested:**
- A list is in order, and has nothing twice.
- The entry that blocks a scan is the first such entry in the list's order.
- A client scans each tag once.
- `remove` and `retag` change the documents that they should.

### Leases and leftovers

**Proved:**
- A transaction is only rolled back by a request to its deciding row. A client only sends one if the
  transaction is its own and it has given up, or if the transaction made a provisional write at
  least a lease ago.
- Once a leftover is a lease old, a client that has met it removes it in two round trips, with no
  help from its holder, if those messages arrive. No other message that comes meanwhile makes it
  give up, start over, or move on before the leftover is gone.

**Only tested:**
- The simulation gives the nodes the right time and lease.
- The lease that's given under "Choosing a lease" is long enough.

### Hurried reads

**Proved:**
- However new a write is, a hurried read that has met it clears it or gets permission to read past
  it, with no help from its holder. That takes at most two round trips, if those messages arrive and
  the lease doesn't run out meanwhile.
- A transaction commits at the timestamp that it asks for, unless a reader with a later one has
  asked to read past it. Then it commits at such a reader's timestamp.

**Only tested:**
- The next read does get past the write, so a hurried `get` never waits for a writer.
- Only a hurried client's `get` steps hurry, and no other read asks to pass a write.
- Hurried reads don't hold a writer up.

### The command

**Proved:**
- The value that's looked up for "Rows at the end" is that of the last commit to the row, even if
  that's still a leftover there.

**Only tested:**
- The report lists the right rows, and prints the right reads, lists, timestamps, outcomes, values,
  totals and credit.
- Scenarios are read correctly, and the right ones are refused. A fault or an outage that could have
  taken effect is never refused.
- The simulated network does what the scenario says, and the trace shows what it did.
- A `find` isn't slowed by other tags' entries, by later clients' writes while it clears leftovers,
  or by documents that its own client has moved on.
- What a run holds in memory is in proportion to its report. slow/memory.sh measures the peak of two
  large runs, and is run by hand.

## What's checked at run time

A client only reads, scans or commits while it's open, a message is only delivered while it's in
flight, a shard's name or a tag has no slash, and a document isn't on the `index` shard. The parser
refuses such a step, so only a bug could break one of these. The program would then panic, as it
would on an overflow or an index that's out of range.

## The code

| In src/ | What's there |
|-|-|
| terms, messages, row, shard, locks, oracle, client | The rules that each node follows |
| cluster | The nodes together |
| session, changes, lists, index | The application's steps, and its index |
| scenario, parse, workload | Scenarios, written or made up |
| simulation, host, network, faults | Time, the clients' machines, and what goes wrong |
| row_names | A way to save memory |
| main, report, trace | The command |
| guarantees, step_guarantees, progress | The main promises that are proved |
| definitions | The terms that those promises use |
| history, lemmas, agreement | Why they hold |

The other claims are beside the code that they're about, mostly in cluster, client, row, shard,
locks, session, lists and simulation. `stet prove` proves them all.

A module's tests are in the .tests file of the same name, and those of the whole command are in
main.tests and main_*.tests. The scripts in test/ run the built program, mostly on large scenarios.
`stet test --scripts` runs both kinds.
