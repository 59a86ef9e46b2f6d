// What the command prints with --trace.
import server/scenarios { CommandResult, run_command, write_file }
import ./main { conflict, late_commit, with_tool }

// Every message takes 1 ms. Checks the whole trace, and that the usual report follows it.
fn expect_trace(scenario: Str, expected: Str) {
  input = "latency 1 to 1\n{scenario}"
  with_tool(() => {
    (messages, rest) = run_command("run --trace", input: input).stdout.cut_text("\n\n")
    expect messages.lines().map(line => line.trim()) == expected.lines()
    expect rest == run_command("run", input: input).stdout
  })
}

test "the trace of a commit that comes too late" with scenarios {
  scenario = """
    lease 10
    client ann at 0: put a/1 x; delete b/1
    client bob at 20: get b/1
    delay ann commit by 50
    crash ann after commit
    """
  expect_trace(scenario, """
    1ms  ann -> oracle: begin
    2ms  ann <- oracle: t1
    3ms  ann -> a/1: write x
    4ms  ann <- a/1: written
    5ms  ann -> b/1: write a deletion
    6ms  ann <- b/1: written
    7ms  ann -> oracle: stamp
    8ms  ann <- oracle: t2
    21ms  bob -> oracle: begin
    22ms  bob <- oracle: t3
    23ms  bob -> b/1: read at t3
    24ms  bob <- b/1: locked by ann
    25ms  bob -> a/1: rollback ann
    26ms  bob <- a/1: ann is rolled back
    27ms  bob -> b/1: finish ann as rolled back
    28ms  bob <- b/1: ann is finished
    29ms  bob -> b/1: read at t3
    30ms  bob <- b/1: empty
    59ms  ann -> a/1: commit ann at t2
    60ms  ann <- a/1: ann is rolled back (the receiver is down)
    """)
}

test "a file's trace has its times lined up, and then a blank line and the report" with scenarios {
  scenario = """
    latency 1 to 1
    lease 10
    client ann at 0: put a/1 x
    delay ann commit by 30
    crash ann after commit
    client bob at 20: get a/1
    """
  expected = """
        1ms  ann -> oracle: begin
        2ms  ann <- oracle: t1
        3ms  ann -> a/1: write x
        4ms  ann <- a/1: written
        5ms  ann -> oracle: stamp
        6ms  ann <- oracle: t2
       21ms  bob -> oracle: begin
       22ms  bob <- oracle: t3
       23ms  bob -> a/1: read at t3
       24ms  bob <- a/1: locked by ann
       25ms  bob -> a/1: rollback ann
       26ms  bob <- a/1: ann is rolled back
       27ms  bob -> a/1: read at t3
       28ms  bob <- a/1: empty
       37ms  ann -> a/1: commit ann at t2
       38ms  ann <- a/1: ann is rolled back (the receiver is down)

    ann: rolled back, completed by bob
      began at t1
      crashed at 6ms
      a/1 decided by bob at 25ms: rolled back
    bob: read only
      began at t3
      read a/1: empty

    0 committed, 1 rolled back, 0 undecided, 0 crashed early, 1 read only
    """
  with_tool(() => {
    write_file("late.txt", scenario)
    expect run_command("run --trace late.txt") == CommandResult { stdout: "{expected}\n" }
  })
}

test "the trace of a scan that meets a leftover" with scenarios {
  scenario = """
    client ann at 0: tag d/1 red; tag d/2 red
    client cy at 50: find red; find blue; find red
    crash ann before finish index/red/d/2
    """
  expect_trace(scenario, """
    1ms  ann -> oracle: begin
    2ms  ann <- oracle: t1
    3ms  ann -> d/1: read at t1
    4ms  ann <- d/1: empty
    5ms  ann -> d/2: read at t1
    6ms  ann <- d/2: empty
    7ms  ann -> d/1: write red
    8ms  ann <- d/1: written
    9ms  ann -> index/red/d/1: write listed
    10ms  ann <- index/red/d/1: written
    11ms  ann -> d/2: write red
    12ms  ann <- d/2: written
    13ms  ann -> index/red/d/2: write listed
    14ms  ann <- index/red/d/2: written
    15ms  ann -> oracle: stamp
    16ms  ann <- oracle: t2
    17ms  ann -> d/1: commit ann at t2
    18ms  ann <- d/1: ann is committed at t2
    19ms  ann -> index/red/d/1: finish ann as committed at t2
    20ms  ann <- index/red/d/1: ann is finished
    21ms  ann -> d/2: finish ann as committed at t2
    22ms  ann <- d/2: ann is finished
    51ms  cy -> oracle: begin
    52ms  cy <- oracle: t3
    53ms  cy -> index/red: scan at t3
    54ms  cy <- index/red: index/red/d/2 is locked by ann
    55ms  cy -> d/1: consult about ann
    56ms  cy <- d/1: ann is committed at t2
    57ms  cy -> index/red/d/2: finish ann as committed at t2
    58ms  cy <- index/red/d/2: ann is finished
    59ms  cy -> index/red: scan at t3
    60ms  cy <- index/red: d/1, d/2
    61ms  cy -> index/blue: scan at t3
    62ms  cy <- index/blue: nothing
    """)
}

test "the trace of a hurried get that passes a commit on its way, and so moves it" with scenarios {
  scenario = """
    client ann at 0: put a/1 x; put b/1 y
    client cy at 10: get b/1
    delay ann commit by 20
    crash ann after commit
    hurry cy
    """
  expect_trace(scenario, """
    1ms  ann -> oracle: begin
    2ms  ann <- oracle: t1
    3ms  ann -> a/1: write x
    4ms  ann <- a/1: written
    5ms  ann -> b/1: write y
    6ms  ann <- b/1: written
    7ms  ann -> oracle: stamp
    8ms  ann <- oracle: t2
    11ms  cy -> oracle: begin
    12ms  cy <- oracle: t3
    13ms  cy -> b/1: read at t3
    14ms  cy <- b/1: locked by ann
    15ms  cy -> a/1: consult about ann
    16ms  cy <- a/1: ann is undecided
    17ms  cy -> b/1: read at t3, past ann
    18ms  cy <- b/1: empty
    29ms  ann -> a/1: commit ann at t2
    30ms  ann <- a/1: ann is committed at t3 (the receiver is down)
    """)
}

test "the trace shows waiting, refusals, committed values and lost messages" with scenarios {
  with_tool(() => {
    late = run_command("run --trace", input: late_commit).stdout
    expect late.contains("20ms  bob -> docs/1: consult about ann\n")
    expect late.contains("21ms  bob <- docs/1: ann is undecided\n")
    expect late.contains("206ms  ann <- docs/1: refused, since it was rolled back\n")

    refused = run_command("run --trace", input: conflict).stdout
    expect refused.contains("ann <- docs/1: refused, since it has a newer commit\n")
    expect refused.contains("cy <- docs/1: blue, committed at t3\n")

    lossy = run_command("run --trace", input: "lose 90%\nclient ann at 0: get a/1").stdout
    expect lossy.contains("ann -> oracle: begin (lost)\n")
  })
}
