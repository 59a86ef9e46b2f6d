#!/bin/sh
# Checks that a find takes no time for entries that it neither lists nor waits for. Each scenario is
# timed against a twin in which those entries are under another tag.
set -eu

milliseconds() { echo $(($(date +%s%N) / 1000000)); }

# Takes a command that prints a scenario, and gives it the bystanders' tag as one more argument.
expect_no_slower() {
  "$@" other > twin
  "$@" red > scenario
  start=$(milliseconds)
  "$PROGRAM" run twin > out
  limit=$((($(milliseconds) - start) * 5 / 1000 + 3))
  timeout "$limit" "$PROGRAM" run scenario > out || { echo "$*: not done in $limit s"; exit 1; }
}

# Bob's find clears 20,000 leftovers on shard m, while clients that began later write as many
# entries, which come before those in the list, among them or after them.
later_writers() {
  awk -v earlier="$1" -v crash="$2" -v later="$3" -v shard="$4" -v fate="$5" -v tag="$6" '
    function writers(name, count, time, step, when,    c, i) {
      for (c = 0; c < count; c++) {
        printf "client %s%d at %d: " step, name, c, time, c
        for (i = c + count; i < 20000; i += count) printf "; " step, i
        print when == "never" ? "" : "\ncrash " name c " " when " commit"
      }
    }
    BEGIN {
      print "latency 1 to 1\nlease 1000000"
      writers("ann", earlier, 0, "tag m/%d red", crash)
      print "client bob at 200000: find red"
      writers("cy", later, 200100, "tag " shard "/%dx " tag, fate)
    }'
}

expect_bob_clears() {
  expect_no_slower later_writers "$@"
  test "$(grep -c '^  index/red/m/[0-9]* finished by bob ' out)" = 20000
}

for earlier in 1 20000; do
  for later in 1 20000; do
    for shard in d m z; do expect_bob_clears $earlier before $later $shard before; done
    expect_bob_clears $earlier after $later d after
  done

  expect_bob_clears $earlier after 1 d never
done

# Bob takes 20,000 documents off a list, which he or Ann had put there, and runs as many finds,
# either as he goes or afterward. A last document stays on the list.
moved_on() {
  awk -v tagger="$1" -v step="$2" -v when="$3" -v tag="$4" 'BEGIN {
    sub("TAG", tag, step)
    printf "client ann at 0: tag d/last red"
    if (tagger == "ann") for (i = 0; i < 20000; i++) printf "; tag d/%d %s", i, tag
    printf "\nclient bob afterward: get d/last"
    for (i = 0; i < 20000; i++) {
      if (tagger == "bob") printf "; tag d/%d %s", i, tag
      printf "; " step, i
      if (when == "meanwhile") printf "; find red"
    }
    if (when == "afterward") for (i = 0; i < 20000; i++) printf "; find red"
    print ""
  }'
}

expect_bob_finds_one() {
  expect_no_slower moved_on "$@"
  test "$(grep -c '^  found red: d/last$' out)" = 20000
}

for step in 'tag d/%d blue' 'remove d/%d' 'delete index/TAG/d/%d'; do
  expect_bob_finds_one ann "$step" afterward
  expect_bob_finds_one bob "$step" afterward
  expect_bob_finds_one bob "$step" meanwhile
done
