# Notes

## Open questions about the spec
- **When is a transaction abandoned?** The spec doesn't say, and no node can tell a dead client from
  a slow one. Here it's abandoned once the provisional write that someone meets is a lease old. So a
  slow client can be rolled back, which costs it the commit but breaks no rule.
- **Who cleans up if nobody reads?** Nobody. The report lists what was left behind.

## Rules that must always hold
1. Every read sees exactly the transactions that committed before its timestamp.
2. Of two overlapping transactions that write the same row, at most one commits.
3. A transaction that was rolled back stays rolled back, however late a message comes, and one that
   committed stays committed.
4. A transaction takes effect on all of its rows or on none, so a document and its index agree.
5. A client is never told an outcome other than the real one.
6. A crashed client holds nobody up for good: whoever meets its leftovers can finish them.
