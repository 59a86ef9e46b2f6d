#!/bin/sh
# Measures the peak memory of runs with long lists. It needs GNU time. Run it by hand:
#     stet build && PROGRAM=tmp/main slow/memory.sh
set -eu

scratch=$(mktemp -d)
trap 'rm -r "$scratch"' EXIT
code=0

expect_megabytes() {
  limit=$1
  shift
  env time -f %M -o "$scratch/peak" "$PROGRAM" "$@" > "$scratch/out"
  peak=$(($(cat "$scratch/peak") * 1024 / 1000000))
  echo "$peak MB of $limit, for a report of $(($(wc -c < "$scratch/out") / 1000000)) MB: $*"
  [ "$peak" -le "$limit" ] || code=1
}

expect_megabytes 700 random --clients 8000 --documents 8000 --queries 40

awk 'BEGIN {
  printf "client ann at 0: tag d/0 red"
  for (i = 1; i < 50000; i++) printf "; tag d/%d red", i
  print ""
  for (i = 0; i < 100; i++) printf "client c%d afterward: find red\n", i
}' > "$scratch/finds"
expect_megabytes 700 run "$scratch/finds"

exit $code
