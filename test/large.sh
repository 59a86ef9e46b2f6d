#!/bin/sh
# Runs many clients, very wide transactions, long lists and many faults through the built program.
set -eu

check_random_run() {
  "$PROGRAM" random --clients 30000 --documents 50 "$@" > out
  test "$(grep -c '^c[0-9]*: ' out)" = 30000
  if grep -q leftover out; then
    echo "the sweeper left something behind"
    exit 1
  fi

  # At the end, the index lists each document under its tag, and has nothing else.
  sed -n '/^Rows at the end/,$p' out > rows
  awk '$1 ~ /^(east|west)\// { print "index/" $3 "/" $1 }' rows | sort > expected
  awk '$1 ~ /^index\// { print $1 }' rows | sort > listed
  diff expected listed
}

check_random_run
test "$(wc -l < expected)" -eq 50
check_random_run --queries 50
test -s expected

awk 'BEGIN {
  rows = 50000
  printf "client ann at 0: put s0/0 x"
  for (i = 1; i < rows; i++) printf "; put s%d/%d x", i % 7, i
  printf "\ncrash ann after commit\nclient bob afterward: get s0/0"
  for (i = 1; i < rows; i++) printf "; get s%d/%d", i % 7, i
  print ""
}' > wide
"$PROGRAM" run wide > out
grep -q '^ann: committed, completed by bob$' out
test "$(grep -c '= x, from ann$' out)" = 50000

# Ann leaves 50,000 leftovers under one tag. As many scans of another tag pass them by, and then Bob
# clears them all, scanning again after each. Either would take minutes if each scan visited them.
awk 'BEGIN {
  printf "client ann at 0: tag d/0 red"
  for (i = 1; i < 50000; i++) printf "; tag d/%d red", i
  print "\ncrash ann after commit"
  for (i = 0; i < 50000; i++) printf "client c%d afterward: find re\n", i
  print "client bob afterward: retag red blue\nclient cy afterward: find red; find blue"
}' > lists
timeout 60 "$PROGRAM" run lists > out
test "$(grep -c '^  found re: nothing$' out)" = 50000
test "$(grep -c '^  index/red/d/[0-9]* finished by bob ' out)" = 100000
grep -q '^  found red: nothing$' out
seq -f 'd/%.0f' 0 49999 | LC_ALL=C sort > expected
grep '^  found blue: ' out | cut -d: -f2 | tr -d ' ' | tr , '\n' | diff expected -

# Nor does Bob go through Cy's later writes each time, though they come first in the list.
awk 'BEGIN {
  printf "lease 10000000\nclient ann at 0: tag m/0 red"
  for (i = 1; i < 75000; i++) printf "; tag m/%d red", i
  printf "\nclient bob at 2000000: find red\nclient cy at 2000100: tag d/0 red"
  for (i = 1; i < 75000; i++) printf "; tag d/%d red", i
  print "\ncrash ann before commit\ncrash cy before commit"
}' > later
timeout 60 "$PROGRAM" run later > out
test "$(grep -c '^  index/red/m/[0-9]* finished by bob ' out)" = 75000
test "$(grep -c '^  index/red/d/[0-9]*: empty, under a leftover from cy$' out)" = 75000
grep -q '^  found red: nothing$' out

# Nor do a client's own writes under other tags slow its finds.
awk 'BEGIN {
  printf "client ann at 0: find t0"
  for (i = 0; i < 50000; i++) printf "; tag d/%d t%d; find t%d", i, i, i
  print ""
}' > own
timeout 60 "$PROGRAM" run own > out
test "$(grep -c '^  found t\([0-9]*\): d/\1$' out)" = 50000

# Nor do the documents that it has moved on, whether it had tagged them itself or scanned them.
awk 'BEGIN {
  printf "client ann at 0: find new"
  for (i = 0; i < 75000; i++) printf "; tag d/%d new; retag new done", i
  print ""
}' > reused
timeout 60 "$PROGRAM" run reused > out
test "$(grep -c '^  found new: d/[0-9]*$' out)" = 75000
test "$(grep -c '^  d/[0-9]* = done$' out)" = 75000

awk 'BEGIN {
  printf "client ann at 0: tag d/0 red"
  for (i = 1; i < 50000; i++) printf "; tag d/%d red", i
  printf "\nclient bob afterward: retag red blue"
  for (i = 0; i < 50000; i++) printf "; find red"
  print ""
}' > moved
timeout 60 "$PROGRAM" run moved > out
test "$(grep -c '^  found red: nothing$' out)" = 50000

# Ann's commit of 50,000 rows is held up within a long lease. One hurried client reads past them all,
# and 50,000 more past one each. They don't hold her up, and she commits at the last one's timestamp.
awk 'BEGIN {
  printf "latency 1 to 1\nlease 1000000\nclient ann at 0: put a/0 x"
  for (i = 1; i < 50000; i++) printf "; put a/%d x", i
  printf "\ndelay ann commit by 500000\nclient bob at 110000: get a/0"
  for (i = 1; i < 50000; i++) printf "; get a/%d", i
  print "\nhurry bob"
  for (i = 0; i < 50000; i++) printf "client c%d at %d: get a/%d\nhurry c%d\n", i, 120000 + i, i, i
}' > hurried
timeout 60 "$PROGRAM" run hurried > out
test "$(grep -c '^  read a/[0-9]*: empty$' out)" = 100000
grep -q '^  a/0 decided by ann at 600005ms: committed at t50003$' out
test "$(grep -c '^  a/[0-9]* = x$' out)" = 50000

# Each client leaves a committed leftover, by a fault that names its row.
awk 'BEGIN {
  for (i = 0; i < 50000; i++) {
    printf "client c%d at %d: put a/%d x; put b/%d y#%d\n", i, i, i, i, i
    printf "crash c%d before finish b/%d\n", i, i
  }
}' > faults
"$PROGRAM" run faults > out
test "$(grep -c '^  b/\([0-9]*\) = y#\1, in a committed leftover from c\1$' out)" = 50000

echo 'delay c0 write b/50000 by 1' >> faults
code=0
"$PROGRAM" run faults > out 2> err || code=$?
test "$code" = 1
test ! -s out
grep -q '^txsim: line 100001: no step names this row$' err
