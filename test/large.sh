#!/bin/sh
# Runs many clients, one very wide transaction and many faults through the built program.
set -eu

"$PROGRAM" random --clients 30000 --documents 50 > out
test "$(grep -c '^c[0-9]*: ' out)" = 30000
if grep -q leftover out; then
  echo "the sweeper left something behind"
  exit 1
fi

# At the end, the index lists each document under its tag, and has nothing else.
sed -n '/^Rows at the end/,$p' out > rows
awk '$1 ~ /^(east|west)\// { print "index/" $3 "/" $1 }' rows | sort > expected
awk '$1 ~ /^index\// { print $1 }' rows | sort > listed
test "$(wc -l < expected)" -eq 50
diff expected listed

awk 'BEGIN {
  rows = 50000
  printf "client ann at 0: put s0/0 x"
  for (i = 1; i < rows; i++) printf "; put s%d/%d x", i % 7, i
  printf "\ncrash ann after commit\nclient bob afterward: get s0/0"
  for (i = 1; i < rows; i++) printf "; get s%d/%d", i % 7, i
  print ""
}' > wide
"$PROGRAM" run wide > out
grep -q '^ann: committed, completed by bob$' out
test "$(grep -c '= x, from ann$' out)" = 50000

# Each client leaves a committed leftover, by a fault that names its row.
awk 'BEGIN {
  for (i = 0; i < 50000; i++) {
    printf "client c%d at %d: put a/%d x; put b/%d y#%d\n", i, i, i, i, i
    printf "crash c%d before finish b/%d\n", i, i
  }
}' > faults
"$PROGRAM" run faults > out
test "$(grep -c '^  b/\([0-9]*\) = y#\1, in a committed leftover from c\1$' out)" = 50000

echo 'delay c0 write b/50000 by 1' >> faults
code=0
"$PROGRAM" run faults > out 2> err || code=$?
test "$code" = 1
test ! -s out
grep -q '^txsim: line 100001: no step names this row$' err
