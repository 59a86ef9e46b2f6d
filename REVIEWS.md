# Reviews

## 2027-01-07, of cc4cb7f

One bug, which is about speed. No wrong answer, lost write or panic was found.

### Bug: a `find` takes minutes if a later client is writing under the same tag

Ann tags 100,000 documents and crashes, so Bob's `find` has her leftovers to clear. Cy begins just
after Bob, and tags 100,000 other documents with the same tag. None of Cy's writes blocks Bob.

    awk -v n=100000 -v s=d 'BEGIN {
      printf "lease 10000000\nclient ann at 0: tag m/0 red"
      for (i = 1; i < n; i++) printf "; tag m/%d red", i
      printf "\nclient bob at 2000000: find red\nclient cy at 2000100: tag %s/0 red", s
      for (i = 1; i < n; i++) printf "; tag %s/%d red", s, i
      print "\ncrash ann before commit\ncrash cy before commit"
    }' | tmp/main run

**Right:** the report in a few seconds. With `s=z`, which only renames Cy's shard, it takes 2.9 s.
NOTES.md gives no such cost for a blocked scan, and test/large.sh clears 50,000 leftovers under one
tag to check that it doesn't take minutes.

**Seen:** the same totals after 7 min 21 s. It takes 4.7 s for `n=12500`, 19 s for 25,000 and 82 s
for 50,000 (1.3 s with `s=z`), so twice the input takes at least four times as long. Cy needn't
crash: with Ann crashed `after commit`, and a healthy Cy who starts 100 ms after Bob, 50,000 take
31 s.

### For the owner to decide

None of these breaks the spec or a ticket, but each could hurt a user. All were seen with
`latency 1 to 1`.

1. **One client's `hurry` can cost a third client its commit.** Here Bob reads Ann's `x` and
   commits. Add `hurry cy`, and Ann's commit moves from t2 to t4, so Bob, at t3, reads `a/1` as
   empty and is rolled back. Cy only reads. README.md says that this costs Ann nothing, and neither
   it nor the open question in NOTES.md mentions the cost to others.

       client ann at 0: put a/1 x
       delay ann commit by 20
       client bob at 10: tag a/1 red
       client cy at 12: get a/1

2. **A hurried client that reads a row and then writes it can lose to a crashed one.** Ann puts
   `a/1` and crashes before `stamp`. `client cy at 10: get a/1; put a/1 y` waits out her lease and
   commits, but with `hurry cy` it gives way to her and is rolled back. The ticket has such a case,
   but README.md doesn't warn of it.
3. **`put` can leave a removed document listed.** After `tag d/1 red`, `put d/1 blue` and
   `remove d/1`, `find red` still lists `d/1`, and `retag red green` doesn't mend that.
   `delete index/red/d/1` does.
4. **`retag` misses a document that's tagged meanwhile.** With `d/1` red, `retag red blue` and
   `tag d/2 red` start together. Both commit, and `d/2` stays red, as README.md warns.
5. **Two clients that each read what the other writes both commit,** as `get a/1; put b/1 x` and
   `get b/1; put a/1 y` do. The spec allows it, but only NOTES.md says so.
6. **A misspelled fault on an index entry does nothing, with no warning.** With `tag d/1 red` and
   `crash ann before write index/rde/d/1`, Ann commits, so the run doesn't try what its author meant.

### What was tried

- 60,000 made-up scenarios with every step, `hurry`, faults, outages, leases from 0 and latencies
  from 0, against a separate model. It checked reads, lists, overlapping commits, the index, leases,
  leftovers, credit and the last rows. They had about 9,000 reads past a write. All agreed, and so
  did the 24 given cases.
- An empty scenario, CR LF, a byte order mark, joiners and emoji, `#` and `:` in values, a client
  named `hurry`, and the largest times and options. Also a folder, a missing file, closed input, a
  full disk, and piping the program into itself.
- 50,000 each of writers of one row, versions of one row, `retag` steps, chained writers and crashed
  taggers, and a `retag` after 20,000 leftovers on a bad network. Each took under 2 s. 5,000 readers
  waiting out a lease of an hour took 5 s.

### What README.md called proved

Three statements said more than their claims do, and the next commit corrects them.

- A hurried read doesn't always get by in two round trips. If the lease runs out during its consult,
  it can take three, as the ticket requires. With `latency 1 to 1`, let Ann put `a/1` and `b/1` at 0
  and crash before `stamp`, and a hurried Cy get `b/1` at 99.
- That a read gets past the write isn't proved. In a scratch copy whose shard treated that read as
  an ordinary one, all 171 claims were still proved.
- Nor is it proved that only a hurried reader moves a commit. In the same copy, every blocked read
  asked to pass.
