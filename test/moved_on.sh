#!/bin/sh
# Checks that a client's finds aren't slowed by the documents that it has taken off the list.
set -eu
. "$(dirname "$0")/helpers.sh"

## Tag, remove and delete, each timed against its twin

# Bob takes 20,000 documents off a list, which he or Ann had put there, and runs as many finds,
# either as he goes or afterward. A last document stays on the list.
print_moved_on() {
  awk -v tagger="$1" -v step="$2" -v when="$3" -v tag="$4" 'BEGIN {
    sub("TAG", tag, step)
    printf "client ann at 0: tag d/last red"
    if (tagger == "ann") for (i = 0; i < 20000; i++) printf "; tag d/%d %s", i, tag
    printf "\nclient bob afterward: get d/last"
    for (i = 0; i < 20000; i++) {
      if (tagger == "bob") printf "; tag d/%d %s", i, tag
      printf "; " step, i
      if (when == "meanwhile") printf "; find red"
    }
    if (when == "afterward") for (i = 0; i < 20000; i++) printf "; find red"
    print ""
  }'
}

bob_finds_just_the_last_document() {
  expect_no_slower_than_twin print_moved_on "$@"
  expect_lines 20000 '^  found red: d/last$'
}

for step in 'tag d/%d blue' 'remove d/%d' 'delete index/TAG/d/%d'; do
  check bob_finds_just_the_last_document ann "$step" afterward
  check bob_finds_just_the_last_document bob "$step" afterward
  check bob_finds_just_the_last_document bob "$step" meanwhile
done

## Retag, which both finds and moves, in two much larger runs

a_client_keeps_filling_and_emptying_a_list() {
  echo "client ann at 0: find new; $(repeat_steps 75000 'tag d/%d new; retag new done')" > scenario
  run_scenario
  expect_lines 75000 '^  found new: d/[0-9]*$'
  expect_lines 75000 '^  d/[0-9]* = done$'
}

a_client_retags_a_long_list_and_keeps_finding_it_empty() {
  cat > scenario <<END
client ann at 0: $(repeat_steps 50000 'tag d/%d red')
client bob afterward: retag red blue; $(repeat_steps 50000 'find red')
END
  run_scenario
  expect_lines 50000 '^  found red: nothing$'
}

check a_client_keeps_filling_and_emptying_a_list
check a_client_retags_a_long_list_and_keeps_finding_it_empty
