#!/bin/sh
# Runs many clients, very wide transactions, long lists and many faults through the built program.
# later_writers.sh and moved_on.sh have the lists that could slow a find under its own tag.
set -eu
. "$(dirname "$0")/helpers.sh"

# Leaves the entries that the documents should have in the file `expected`.
expect_random_run_keeps_the_index() {
  "$PROGRAM" random --clients 30000 --documents 50 "$@" > out
  expect_lines 30000 '^c[0-9]*: '
  expect_lines 0 leftover

  # At the end, the index lists each document under its tag, and has nothing else.
  sed -n '/^Rows at the end/,$p' out > rows
  awk '$1 ~ /^(east|west)\// { print "index/" $3 "/" $1 }' rows | sort > expected
  awk '$1 ~ /^index\// { print $1 }' rows | sort > listed
  diff expected listed
}

many_random_clients() {
  expect_random_run_keeps_the_index
  [ "$(wc -l < expected)" -eq 50 ] || fail "some document has no tag"
}

many_random_clients_with_queries() {
  expect_random_run_keeps_the_index --queries 50
  [ -s expected ] || fail "no document has a tag"
}

a_reader_finishes_a_wide_transaction() {
  awk 'BEGIN {
    rows = 50000
    printf "client ann at 0: put s0/0 x"
    for (i = 1; i < rows; i++) printf "; put s%d/%d x", i % 7, i
    printf "\ncrash ann after commit\nclient bob afterward: get s0/0"
    for (i = 1; i < rows; i++) printf "; get s%d/%d", i % 7, i
    print ""
  }' > scenario
  run_scenario
  expect_lines 1 '^ann: committed, completed by bob$'
  expect_lines 50000 '= x, from ann$'
}

# Ann leaves 50,000 leftovers under one tag. As many scans of another tag pass them by, and then Bob
# clears them all, scanning again after each. Either would take minutes if each scan visited them.
scans_pass_or_clear_many_leftovers() {
  cat > scenario <<END
client ann at 0: $(repeat_steps 50000 'tag d/%d red')
crash ann after commit
$(repeat_lines 50000 'client c%d afterward: find re')
client bob afterward: retag red blue
client cy afterward: find red; find blue
END
  run_scenario
  expect_lines 50000 '^  found re: nothing$'
  expect_lines 100000 '^  index/red/d/[0-9]* finished by bob '
  expect_lines 1 '^  found red: nothing$'
  repeat_lines 50000 'd/%d' | LC_ALL=C sort > expected
  grep '^  found blue: ' out | cut -d: -f2 | tr -d ' ' | tr , '\n' | diff expected -
}

own_writes_under_other_tags_dont_slow_a_find() {
  echo "client ann at 0: find t0; $(repeat_steps 50000 'tag d/%d t%d; find t%d')" > scenario
  run_scenario
  expect_lines 50000 '^  found t\([0-9]*\): d/\1$'
}

# Ann's commit of 50,000 rows is held up within a long lease. One hurried client reads past them
# all, and 50,000 more past one each. They don't hold her up, and she commits at the last one's
# timestamp.
hurried_readers_pass_a_wide_commit() {
  cat > scenario <<END
latency 1 to 1
lease 1000000
client ann at 0: $(repeat_steps 50000 'put a/%d x')
delay ann commit by 500000
client bob at 110000: $(repeat_steps 50000 'get a/%d')
hurry bob
END
  awk 'BEGIN {
    for (i = 0; i < 50000; i++) {
      printf "client c%d at %d: get a/%d\nhurry c%d\n", i, 120000 + i, i, i
    }
  }' >> scenario
  run_scenario
  expect_lines 100000 '^  read a/[0-9]*: empty$'
  expect_lines 1 '^  a/0 decided by ann at 600005ms: committed at t50003$'
  expect_lines 50000 '^  a/[0-9]* = x$'
}

# Each client leaves a committed leftover, by a fault that names its row.
print_many_faults() {
  awk 'BEGIN {
    for (i = 0; i < 50000; i++) {
      printf "client c%d at %d: put a/%d x; put b/%d y#%d\n", i, i, i, i, i
      printf "crash c%d before finish b/%d\n", i, i
    }
  }'
}

many_faults_each_hit_their_own_row() {
  print_many_faults > scenario
  run_scenario
  expect_lines 50000 '^  b/\([0-9]*\) = y#\1, in a committed leftover from c\1$'
}

a_bad_fault_after_many_good_ones_is_refused() {
  print_many_faults > scenario
  echo 'delay c0 write b/50000 by 1' >> scenario
  code=0
  "$PROGRAM" run scenario > out 2> err || code=$?
  [ "$code" = 1 ] || fail "exit code $code"
  [ ! -s out ] || fail "it printed a report"
  grep -q '^txsim: line 100001: no step names this row$' err || fail "it said: $(cat err)"
}

check many_random_clients
check many_random_clients_with_queries
check a_reader_finishes_a_wide_transaction
check scans_pass_or_clear_many_leftovers
check own_writes_under_other_tags_dont_slow_a_find
check hurried_readers_pass_a_wide_commit
check many_faults_each_hit_their_own_row
check a_bad_fault_after_many_good_ones_is_refused
