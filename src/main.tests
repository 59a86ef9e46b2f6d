// These tests run the real main on a simulated machine.
import server/scenarios { CommandResult, run_command }

fn with_tool(scene: fn()) {
  scenarios.run(main, autostart: false, files: [("quiet", "client ann at 0: get a/1\n")], scene)
}

// Every message takes 1 ms.
fn expect_report(scenario: Str, expected: Str) {
  with_tool(() => {
    expect run_command("run", input: "latency 1 to 1\n{scenario}")
      == CommandResult { stdout: "{expected}\n" }
  })
}

test "the report of a commit, a conflict and a read" with scenarios {
  scenario = """
    client ann at 0: tag docs/1 red
    client bob at 0: tag docs/1 blue
    client cy at 50: tag docs/1 green
    client di at 90: get docs/1; get index/red/docs/1
    """
  expect_report(scenario, """
    ann: committed, completed by ann
      began at t1
      read docs/1: empty
      docs/1 decided by ann at 11ms: committed at t3
      index/red/docs/1 finished by ann at 13ms
    bob: rolled back, completed by bob
      began at t2
      read docs/1: empty
      gave up: ann began earlier and was writing docs/1
      docs/1 decided by bob at 9ms: rolled back
    cy: committed, completed by cy
      began at t4
      read docs/1 = red, from ann
      docs/1 decided by cy at 63ms: committed at t5
      index/red/docs/1 finished by cy at 65ms
      index/green/docs/1 finished by cy at 67ms
    di: read only
      began at t6
      read docs/1 = green, from cy
      read index/red/docs/1: deleted by cy

    Rows at the end:
      docs/1 = green
      index/green/docs/1 = listed

    2 committed, 1 rolled back, 0 undecided, 1 read only
    """)
}

test "files, and each kind of bad input" with scenarios {
  with_tool(() => {
    expect run_command("run quiet").stdout.starts_with("ann: read only\n")
    expect run_command("run x")
      == CommandResult { exit_code: 2, stderr: "txsim: \"x\": no such file or folder\n" }
    expect run_command("run", input: "\nseed")
      == CommandResult { exit_code: 1, stderr: "txsim: line 2: expected `seed NUMBER`\n" }
    expect run_command("--help").stdout.contains("usage")
  })
}
