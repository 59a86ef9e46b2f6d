# Reviews

## 2027-01-07, of cc4cb7f

One bug, which is about speed. No wrong answer, lost write or panic was found.

### Bug: a `find` takes minutes if a later client is writing under the same tag

Ann tags 100,000 documents and crashes, so Bob's `find` has her leftovers to clear. Cy begins just
after Bob, and tags 100,000 other documents with the same tag. None of Cy's writes blocks Bob.

    awk -v n=100000 -v s=d 'BEGIN {
      printf "lease 10000000\nclient ann at 0: tag m/0 red"
      for (i = 1; i < n; i++) printf "; tag m/%d red", i
      printf "\nclient bob at 2000000: find red\nclient cy at 2000100: tag %s/0 red", s
      for (i = 1; i < n; i++) printf "; tag %s/%d red", s, i
      print "\ncrash ann before commit\ncrash cy before commit"
    }' | tmp/main run

**Right:** the report in a few seconds. With `s=z`, which only renames Cy's shard, it takes 2.9 s.
NOTES.md gives no such cost for a blocked scan, and test/large.sh clears 50,000 leftovers under one
tag to check that it doesn't take minutes.

**Seen:** the same totals after 7 min 21 s. It takes 4.7 s for `n=12500`, 19 s for 25,000 and 82 s
for 50,000 (1.3 s with `s=z`), so twice the input takes at least four times as long. Cy needn't
crash: with Ann crashed `after commit`, and a healthy Cy who starts 100 ms after Bob, 50,000 take
31 s.

### For the owner to decide

None of these breaks the spec or a ticket, but each could hurt a user. All were seen with
`latency 1 to 1`.

1. **One client's `hurry` can cost a third client its commit.** Here Bob reads Ann's `x` and
   commits. Add `hurry cy`, and Ann's commit moves from t2 to t4, so Bob, at t3, reads `a/1` as
   empty and is rolled back. Cy only reads. README.md says that this costs Ann nothing, and neither
   it nor the open question in NOTES.md mentions the cost to others.

       client ann at 0: put a/1 x
       delay ann commit by 20
       client bob at 10: tag a/1 red
       client cy at 12: get a/1

2. **A hurried client that reads a row and then writes it can lose to a crashed one.** Ann puts
   `a/1` and crashes before `stamp`. `client cy at 10: get a/1; put a/1 y` waits out her lease and
   commits, but with `hurry cy` it gives way to her and is rolled back. The ticket has such a case,
   but README.md doesn't warn of it.
3. **`put` can leave a removed document listed.** After `tag d/1 red`, `put d/1 blue` and
   `remove d/1`, `find red` still lists `d/1`, and `retag red green` doesn't mend that.
   `delete index/red/d/1` does.
4. **`retag` misses a document that's tagged meanwhile.** With `d/1` red, `retag red blue` and
   `tag d/2 red` start together. Both commit, and `d/2` stays red, as README.md warns.
5. **Two clients that each read what the other writes both commit,** as `get a/1; put b/1 x` and
   `get b/1; put a/1 y` do. The spec allows it, but only NOTES.md says so.
6. **A misspelled fault on an index entry does nothing, with no warning.** With `tag d/1 red` and
   `crash ann before write index/rde/d/1`, Ann commits, so the run doesn't try what its author meant.

### What was tried

- 60,000 made-up scenarios with every step, `hurry`, faults, outages, leases from 0 and latencies
  from 0, against a separate model. It checked reads, lists, overlapping commits, the index, leases,
  leftovers, credit and the last rows. They had about 9,000 reads past a write. All agreed, and so
  did the 24 given cases.
- An empty scenario, CR LF, a byte order mark, joiners and emoji, `#` and `:` in values, a client
  named `hurry`, and the largest times and options. Also a folder, a missing file, closed input, a
  full disk, and piping the program into itself.
- 50,000 each of writers of one row, versions of one row, `retag` steps, chained writers and crashed
  taggers, and a `retag` after 20,000 leftovers on a bad network. Each took under 2 s. 5,000 readers
  waiting out a lease of an hour took 5 s.

### What README.md called proved

Three statements said more than their claims do, and the next commit corrects them.

- A hurried read doesn't always get by in two round trips. If the lease runs out during its consult,
  it can take three, as the ticket requires. With `latency 1 to 1`, let Ann put `a/1` and `b/1` at 0
  and crash before `stamp`, and a hurried Cy get `b/1` at 99.
- That a read gets past the write isn't proved. In a scratch copy whose shard treated that read as
  an ordinary one, all 171 claims were still proved.
- Nor is it proved that only a hurried reader moves a commit. In the same copy, every blocked read
  asked to pass.

## 2027-01-07, of 1f34207

A second look, at what the review above didn't try. Two bugs, one about memory and one about speed.
No wrong answer, lost write or panic was found. The code is the same, so the bug above still stands.

### Bug: `random --queries` takes gigabytes where NOTES.md promises megabytes

    tmp/main random --clients 15000 --documents 15000 --queries 40

**Right:** about 90 MB, since NOTES.md says that a random run "takes about 6 KB for each client",
with no exception. This report is 187 MB, so that figure may be out of reach, but then the note has
to say so, and memory should be near the report's size.

**Seen:** 8.6 GB at the peak, which is over 500 KB for each client, and 72 s. Without `--queries` it
takes 155 MB and 0.8 s. With 4,000 clients and documents it takes 0.7 GB, and with 8,000 it takes
2.5 GB, so 30,000 would need over 30 GB, which wasn't tried. 30,000 clients with just 2,000 documents
take 6.8 GB. Written scenarios do it too: after one client tags 50,000 documents, 100 clients that
each run `find red` raise the peak from 170 MB to 1.7 GB, for 44 MB more of report.

### Bug: a client that keeps filling and emptying one tag takes minutes

Ann tags each document `new`, and then moves it on. Every list has at most one document.

    awk -v n=100000 -v own=0 'BEGIN {
      printf "client ann at 0: find new"
      for (i = 0; i < n; i++) {
        t = own ? "new" i : "new"
        printf "; tag d/%d %s; retag %s done", i, t, t
      }
      print ""
    }' | tmp/main run

**Right:** the report in a few seconds. With `own=1`, which gives each document a tag of its own, it
takes 2.5 s, and test/large.sh checks a case like that one. The cost that NOTES.md gives for a scan
doesn't cover this, since Ann sends just one, while the index is empty.

**Seen:** the same totals after 7 min 56 s. It takes 14 s for `n=25000` and 58 s for 50,000. Likewise,
a client that retags 20,000 red documents, and then runs `find red` as many times, takes 41 s to
find nothing.

### For the owner to decide

The first two were seen with `latency 1 to 1` and `lease 2000`.

1. **A reader can wait well past the end of a crashed writer's lease.** README.md says that a lease
   runs from the first write, and that a reader waits "for the rest of the lease". Here that ends at
   2003ms, but Bob waits until 3913ms. He counts from the write that he met, as only NOTES.md says.

       client ann at 0: put a/1 x; put b/1 y
       delay ann write b/1 by 1900
       crash ann before stamp
       client bob at 1910: get b/1

2. **A waiting reader asks less and less often, so it's late to hear of a commit.** With
   `client ann at 0: put a/1 x`, `delay ann commit by 1700` and `client bob at 10: get a/1`, Ann
   commits at 1707ms, and Bob reads about 90 ms later, though a round trip is 2 ms. NOTES.md gives
   that slowing only for a request that hasn't been answered, and each of Bob's is.
3. **A scenario whose lines end in a lone CR runs as an empty one if it starts with a comment.**
   `printf '# note\rclient ann at 0: put a/1 x\r' | tmp/main run` prints five zero totals and exits 0.

### What was tried

- The tickets' promise that older scenarios print just what they did, against builds of 70cea6b
  (before `hurry`) and 1264250 (before `find`). 12,000 made-up scenarios and 1,800 random runs gave
  the same reports and traces.
- 18,000 made-up scenarios, a third of them with `hurry`, with names such as `a-b/1`, `a/1/2` and
  `b/index/red`, a tag named `index`, up to 80% loss and 100% duplicates. `--trace` never changed a
  report. One more reader, hurried or not, found just the last rows and the lists that they imply. A
  `crash` aimed at a request from the trace was accepted and took effect, and an outage of its shard
  was accepted. No run had more than 13,000 messages.
- Clients, shards and tags named `by` or `after`, a comma in a name, Unicode spaces, signed numbers
  and an outage of no length.
- A scan of 50,000 entries delayed by an hour took 9 s. 20,000 readers that sat out an outage of 17
  minutes, while 20,000 commits went by, took 16 s. 2,000 writers of one row with too short a lease
  took 6 s, and 1,000 took 1.3 s, as all the rest try to roll back each holder in turn.
  The 3 ms that NOTES.md gives for scanning 50,000 deleted entries is right.
