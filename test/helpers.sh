# What the scripts that run large scenarios share. Each of them starts in an empty folder.

# Runs one case, which is a function and its arguments. Whatever fails in it, the case is named.
check() {
  current_case=$*
  "$@"
}

trap '[ $? = 0 ] || echo "failed: ${current_case-}"' EXIT

fail() {
  echo "$*"
  exit 1
}

# Prints COUNT copies of some steps, separated by semicolons. Each %d is the copy's number, from 0.
repeat_steps() {
  awk -v count="$1" -v steps="$2" 'BEGIN {
    for (i = 0; i < count; i++) printf (i ? "; " : "") steps, i, i, i, i, i
  }'
}

# The same, with each copy on a line of its own.
repeat_lines() {
  awk -v count="$1" -v line="$2" 'BEGIN {
    for (i = 0; i < count; i++) printf line "\n", i, i, i, i, i
  }'
}

# Runs the file `scenario`, and saves its report in the file `out`. It has 60 seconds by default.
run_scenario() {
  seconds=${1-60}
  code=0
  timeout "$seconds" "$PROGRAM" run scenario > out || code=$?
  [ "$code" != 124 ] || fail "not done in $seconds s"
  [ "$code" = 0 ] || fail "exit code $code"
}

# Checks that just COUNT of the report's lines match a pattern.
expect_lines() {
  matched=$(grep -c -- "$2" out) || true
  [ "$matched" = "$1" ] || fail "expected $1 lines to match '$2', but $matched did"
}

milliseconds() { echo $(($(date +%s%N) / 1000000)); }

# Times a scenario against a twin, in which the entries that mustn't slow its `find red` are under
# another tag. It takes a command that prints either, given those entries' tag as one more argument.
expect_no_slower_than_twin() {
  "$@" other > scenario
  start=$(milliseconds)
  run_scenario
  limit=$((($(milliseconds) - start) * 5 / 1000 + 3))
  "$@" red > scenario
  run_scenario "$limit"
}
