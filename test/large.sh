#!/bin/sh
# Runs many clients, and then one very wide transaction, through the built program.
set -eu

"$PROGRAM" random --clients 30000 --documents 50 > out
test "$(grep -c '^c[0-9]*: ' out)" = 30000
if grep -q leftover out; then
  echo "the sweeper left something behind"
  exit 1
fi

# At the end, the index lists each document under its tag, and has nothing else.
sed -n '/^Rows at the end/,$p' out > rows
awk '$1 ~ /^(east|west)\// { print "index/" $3 "/" $1 }' rows | sort > expected
awk '$1 ~ /^index\// { print $1 }' rows | sort > listed
test "$(wc -l < expected)" -eq 50
diff expected listed

awk 'BEGIN {
  rows = 50000
  printf "client ann at 0: put s0/0 x"
  for (i = 1; i < rows; i++) printf "; put s%d/%d x", i % 7, i
  printf "\ncrash ann after commit\nclient bob afterward: get s0/0"
  for (i = 1; i < rows; i++) printf "; get s%d/%d", i % 7, i
  print ""
}' > wide
"$PROGRAM" run wide > out
grep -q '^ann: committed, completed by bob$' out
test "$(grep -c '= x, from ann$' out)" = 50000
