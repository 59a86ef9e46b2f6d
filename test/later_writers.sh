#!/bin/sh
# Checks that later clients' writes under the same tag don't slow a find that's clearing leftovers.
set -eu
. "$(dirname "$0")/helpers.sh"

## Every arrangement of the writers, each timed against its twin

# Bob's find clears 20,000 leftovers on shard m, while clients that began later write as many
# entries, which come before those in the list, among them or after them. It takes:
# - how many clients leave the leftovers, and whether they crash before or after their commit
# - how many clients write later, on which shard, and when they crash, which may be never
# - the tag that those later clients use
print_later_writers() {
  awk -v earlier="$1" -v crash="$2" -v later="$3" -v shard="$4" -v fate="$5" -v tag="$6" '
    function writers(name, count, time, step, when,    c, i) {
      for (c = 0; c < count; c++) {
        printf "client %s%d at %d: " step, name, c, time, c
        for (i = c + count; i < 20000; i += count) printf "; " step, i
        print when == "never" ? "" : "\ncrash " name c " " when " commit"
      }
    }
    BEGIN {
      print "latency 1 to 1\nlease 1000000"
      writers("ann", earlier, 0, "tag m/%d red", crash)
      print "client bob at 200000: find red"
      writers("cy", later, 200100, "tag " shard "/%dx " tag, fate)
    }'
}

bob_clears_every_leftover() {
  expect_no_slower_than_twin print_later_writers "$@"
  expect_lines 20000 '^  index/red/m/[0-9]* finished by bob '
}

for earlier in 1 20000; do
  for later in 1 20000; do
    for shard in d m z; do
      check bob_clears_every_leftover $earlier before $later $shard before
    done

    check bob_clears_every_leftover $earlier after $later d after
  done

  check bob_clears_every_leftover $earlier after 1 d never
done

## One much larger run, which also checks the list, and that the later writes are left alone

# Bob clears Ann's leftovers, while Cy's later writes come first in the list.
many_later_writes_dont_slow_a_find() {
  cat > scenario <<END
lease 10000000
client ann at 0: $(repeat_steps 75000 'tag m/%d red')
client bob at 2000000: find red
client cy at 2000100: $(repeat_steps 75000 'tag d/%d red')
crash ann before commit
crash cy before commit
END
  run_scenario
  expect_lines 75000 '^  index/red/m/[0-9]* finished by bob '
  expect_lines 75000 '^  index/red/d/[0-9]*: empty, under a leftover from cy$'
  expect_lines 1 '^  found red: nothing$'
}

check many_later_writes_dont_slow_a_find
