# Notes

## Open questions about the spec
None.

## Rules that must always hold
1. Every read, hurried or not, sees exactly the transactions that committed before its timestamp. A
   client that begins after a commit has been decided sees that commit, and a write that a hurried
   `get` reads past never commits before that reader's timestamp.
2. Of two overlapping transactions that write the same row, at most one commits.
3. A transaction that was rolled back stays rolled back, however late a message comes, and one that
   committed stays committed.
4. A transaction takes effect on all of its rows or on none. So in every snapshot, a document that
   only `tag`, `retag` and `remove` write is listed under its tag and no other, and under none once
   it's removed, whatever is done to other documents. That doesn't cover a document if `put` or
   `delete` names it or one of its index entries. No row on the `index` shard is ever tagged, or
   removed by `remove`.
5. A client is never told an outcome other than the real one.
6. A crashed client holds nobody up for good: whoever meets its leftovers can finish them.
7. A hurried `get` only waits for its own messages, never for a writer that's slow or has crashed.
   All the other rules hold for it too.
8. Nobody else rolls a transaction back within its lease, which runs from its first provisional
   write.
9. The values under "Rows at the end" are just those that one more reader, starting afterward, would
   find.
10. A scenario is never refused for a fault or an outage that could have taken effect in it.
11. `find` lists exactly the entries that `get` would find at that point in the same transaction,
    whoever crashes and however late a message comes.
12. A `find` doesn't pay for entries that don't concern it. Other tags' entries don't slow it, and
    their leftovers neither hold it up nor get cleared by it. A later client's provisional writes
    under its own tag don't slow the clearing of a leftover that blocks it. When it's repeated, it
    takes time for what it lists, and not for what its client has already moved or removed.

## Other rules
- Nobody cleans up if nobody reads. A leftover stays until a client's read, scan or write meets it,
  or longer if that's a hurried `get` that reads past it.
- A transaction lasts from its start timestamp to its commit timestamp, and two overlap if those
  spans do, even just at their ends.
- If several hurried readers move a commit, it takes the latest of their timestamps. A reader counts
  once the deciding row has answered it, whether or not that answer arrives.
- A writer clears leftovers as a reader does. If the holder is undecided and within its lease, a
  writer gives up when the holder began earlier, and otherwise waits. An "undecided" doesn't count
  if it reaches the writer after the lease, or after word of the holder's outcome, or if it answers
  one of the client's hurried `get` steps.
- A hurried `get` also accepts a late "undecided" that answers an earlier `get`, if it's about the
  same holder. It only reads past the write that last blocked it.
- `tag` and `remove` only delete the entry that the document's old value names, and `put` and
  `delete` don't read that value. So after `tag d/1 red` and `put d/1 blue`, no later `tag` to
  another value removes `index/red/d/1`. A value with a slash, which only `put` can leave, isn't a
  tag and names no entry.
- An entry is a row `index/TAG/SHARD/NAME` in which no part is empty and SHARD isn't `index`. NAME
  may have slashes. SHARD may start with `#`, though no step could name such a document.
- A scan doesn't stand in for a read, so a `get` of an entry that `find` listed still sends one. Nor
  does the shard know of a client's own writes, so a leftover holds a scan up even on an entry that
  the client has since written.
- `retag red red` tags each red document again, so it writes them and can conflict.
- A client that's rolled back doesn't try again, and one that crashes doesn't come back.
- A client writes and finishes its rows one at a time, in the order that it first wrote them.
- A client resends a request until it's answered, and waits a round trip longer each time.
- A transaction is "completed by" whoever removed its last provisional write, or by whoever decided
  it if it left none.
- A client that crashed before it started to commit is listed as "crashed early". One that started,
  but got no write to a row, stays "undecided, with nothing written".
- Clients that start `afterward` run one at a time, in the order of their lines. Each waits for
  every retry timer to run out, even one whose request has been answered.
- In a random run, a client that `--queries` picks has one more step before its usual ones. A reader
  gets a `find`, and a writer gets a `remove` or a `retag`. Every random run ends with a client
  named sweeper, which reads every row that the others could write.
- Two delays of one request add up. If a setting is given twice, the later line wins.
- `lose 100%` is refused, since the run would never end. A time is at most 4,294,967,295 ms, and a
  run that passes about 36,000 simulated years stops with exit code 1.
- A run stays in memory until its report is printed, so memory depends on how much its clients read,
  list and write, and not just on how many there are. With short names, allow for the report itself,
  and then about 2 KB for each client and for each `tag` step, and 1 KB for each `get` or `put`.
  Add up to 1.5 KB each time that a `retag` moves a document, even if it's rolled back, and up to 25
  bytes each time that a `find` or a `retag` lists one. `--trace` adds 250 bytes for each message.
- So a random run takes up to about 7 KB for each client, but only without `--queries`. With it,
  memory grows with the clients times the length of the lists, and is about ten times the report.
  At `--queries 40`, 8,000 clients and documents take 0.6 GB, and 15,000 take 1.9 GB.
- A scan that isn't blocked visits every entry that its tag has ever had, deleted ones too, since an
  old snapshot may need them. For 50,000 of those it takes about 3 ms.
- Each request is checked against every `down` line and each of its client's faults. So 20,000 such
  lines, with as many writes, take about five seconds.
