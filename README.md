# Transactions Anyone Can Finish

`txsim` simulates transactions across shards that have no coordinator. It interleaves clients,
crashes and late messages, and then lists each outcome and who completed it.

A client takes a timestamp, leaves a provisional write on each of its rows, and takes a second
timestamp. Then it commits its first row, the *deciding row*, and that one step decides them all.
Anyone who meets a provisional write asks its deciding row what happened, and finishes it that way.
If it's still undecided when its lease runs out, they roll it back through that same row.

## Running it

    stet build
    tmp/main run scenarios/abandoned.txt
    tmp/main run --trace scenarios/late-commit.txt     # lists every message too
    tmp/main random --seed 7 --clients 20              # makes up a scenario
    tmp/main random --seed 7 --print-scenario | tmp/main run

The first run's report begins like this. `t3` is a timestamp, and `11ms` is simulated time.

    ann: committed, completed by cy
      began at t1
      read docs/1: empty
      crashed at 10ms
      docs/1 decided by ann at 11ms: committed at t3
      index/red/docs/1 finished by cy at 57ms
    bob: rolled back, completed by cy

The same scenario always gives the same report. The exit code is 1 for a bad scenario, 2 for a bad
option or a file that can't be read, and 3 if output was lost.

## Scenarios

Each client runs one transaction. A row is `SHARD/NAME`, a value is one word, a time is in
milliseconds, and `#` starts a comment.

| Line | Meaning |
|-|-|
| `client ann at 0: STEP; STEP` | Ann starts at that time, runs the steps and commits. |
| `client bob afterward: STEP` | Bob starts once everything else has come to rest. |
| `crash ann before REQUEST` | Ann dies instead of sending it. With `after`, she sends it first. |
| `delay ann REQUEST by 60` | Each such request takes that much longer, retries included. |
| `repeat ann REQUEST after 200` | A second copy of each arrives that much later. |
| `down shard docs from 10 to 90` | The shard hears nothing meanwhile. `down oracle from …` stops timestamps. |
| `lose 5%`, `duplicate 5%`, `stall 3% up to 400` | Random mishaps, for all messages. |
| `latency 1 to 5`, `lease 100`, `seed 1` | Settings, shown here with their defaults. |

A STEP is `get ROW`, `put ROW VALUE`, `delete ROW` or `tag ROW TAG`. `tag docs/1 red` reads the
document, sets it to `red`, and moves its index entry to `index/red/docs/1`.

A REQUEST is `begin` or `stamp`, which ask for the two timestamps, or else `read`, `write`,
`consult`, `commit`, `rollback` or `finish`. Those six can name a row, as in `write docs/1`.

## What's proved

These are proved of the code that the clients, the shards and the oracle run. They hold for any
number of clients and rows, whatever the clocks say, however messages are lost, repeated or
reordered, and wherever a client stops. They assume that a shard or the oracle takes each step
atomically and forgets nothing, and that no message is forged.

- A read from a shard finds the last write to that row that committed before the reader's
  timestamp, or nothing if there's none. No commit that's decided later can make that untrue.
- If two transactions write the same row and both commit, one committed before the other began.
- Once a transaction is rolled back or committed, that never changes.
- No row ends a transaction differently from its deciding row, and once that has committed, each of
  its rows holds its write, finished or not.
- The outcome that a client learns is the one on its deciding row.

src/guarantees.stet and src/cluster.stet state them, and src/history.stet says why they hold.

## What's only tested

- Progress: that transactions do commit, that each living client reaches its end, and that whoever
  meets a leftover clears it.
- The application's steps: that `tag` keeps the index right, and that a client sees its own writes.
- Reading scenarios, the simulated network, the trace and the report, including who gets the credit.

## The code

| In src/ | |
|-|-|
| terms, messages, row, shard, oracle, client | The rules that each node follows |
| cluster, history, guarantees | The nodes together, and the proof |
| session | The application's steps |
| scenario, parse, workload | Scenarios, written or made up |
| simulation, network, faults | Time, and what goes wrong |
| main, report, trace | The command |
