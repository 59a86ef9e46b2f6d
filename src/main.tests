// These tests run the real main on a simulated machine. This file has its files, options and sample
// scenarios. Its reports are in main_reports, main_lists and main_hurry, and the rest of what it
// prints is in main_traces and main_refusals.
import server/scenarios { CommandResult, run_command }

pub fn with_tool(scene: fn()) {
  scenarios.run(main, autostart: false, files: [("quiet", "client ann at 0: get a/1\n")], scene)
}

// Every message takes 1 ms.
pub fn expect_report(scenario: Str, expected: Str) {
  with_tool(() => {
    expect run_command("run", input: "latency 1 to 1\n{scenario}")
      == CommandResult { stdout: "{expected}\n" }
  })
}

// ## Files and help

test "a scenario is read from the file that's named" with scenarios {
  with_tool(() => {
    expect run_command("run quiet").stdout.starts_with("ann: read only\n")
  })
}

test "a file that's missing is named in the message" with scenarios {
  name = each("x", "missing.txt")
  with_tool(() => {
    expect run_command("run {name}")
      == CommandResult { exit_code: 2, stderr: "txsim: \"{name}\": no such file or folder\n" }
  })
}

test "--help prints the usage" with scenarios {
  with_tool(() => { expect run_command("--help").stdout.contains("usage") })
}

// ## Random runs

test "a random run is the same as running the scenario that it prints" with scenarios {
  with_tool(() => {
    scenario = run_command("random --seed 7 --print-scenario").stdout
    report = run_command("random --seed 7")
    expect report.stdout.contains("sweeper: read only")
    expect run_command("run", input: scenario) == report
    expect run_command("random --seed 8") != report
  })
}

test "a seed gives the scenario that it always has, unless there are queries" with scenarios {
  expected = """
    seed 21
    lease 100
    lose 5%
    duplicate 5%
    stall 3% up to 400

    client c1 at 0: tag east/doc3 red
    delay c1 commit by 287
    client c2 at 87: tag east/doc1 green; tag west/doc2 blue
    crash c2 after commit
    client c3 at 241: tag east/doc1 blue
    client c4 at 364: tag east/doc1 green; tag west/doc2 red
    client sweeper afterward:
    """
  command = "random --seed 21 --clients 4 --print-scenario"
  with_tool(() => {
    expect run_command("{command}{each("", " --queries 0")}").stdout.starts_with(expected)
    expect not run_command("{command} --queries 100").stdout.starts_with(expected)
  })
}

test "with --queries 100, each client's steps start with a query" with scenarios {
  expected = """
    seed 5
    lease 100
    lose 5%
    duplicate 5%
    stall 3% up to 400

    client c1 at 0: remove west/doc2; tag west/doc2 blue
    client c2 at 76: find blue; get east/doc1; get index/red/east/doc1; get index/green/east/doc1; get index/blue/east/doc1
    client c3 at 240: remove west/doc2; tag west/doc2 green
    client c4 at 264: remove west/doc2; tag west/doc2 blue
    client sweeper afterward: get west/doc2; get index/red/west/doc2; get index/green/west/doc2; get index/blue/west/doc2; get east/doc1; get index/red/east/doc1; get index/green/east/doc1; get index/blue/east/doc1
    """
  with_tool(() => {
    expect run_command("random --seed 5 --clients 4 --documents 2 --queries 100 --print-scenario")
      == CommandResult { stdout: "{expected}\n" }
  })
}

test "a random run's options are checked" with scenarios {
  with_tool(() => {
    expect run_command("random {each("--clients 0", "--documents 0", "--crashes 101")}").exit_code
      == 2
    expect run_command("random --queries {each(-1, 101)}").exit_code == 2
  })
}

// ## Sample scenarios

const abandoned: [u8] = embed "../scenarios/abandoned.txt"
pub const late_commit: [u8] = embed "../scenarios/late-commit.txt"
pub const conflict: [u8] = embed "../scenarios/conflict.txt"

// Returns the first line about each of the first two clients.
fn headlines(scenario: [u8]) -> List<Text> {
  lines = run_command("run", input: scenario).stdout.lines().map(line => "{line}")
  lines.filter(line => line.starts_with("ann: ") or line.starts_with("bob: "))
}

test "the sample scenarios end as their comments say" with scenarios {
  with_tool(() => {
    expect headlines(abandoned)
      == ["ann: committed, completed by cy", "bob: rolled back, completed by cy"]
    expect headlines(late_commit) == ["ann: rolled back, completed by bob", "bob: read only"]
    expect headlines(conflict)
      == ["ann: rolled back, completed by ann", "bob: committed, completed by bob"]
  })
}

const readme: [u8] = embed "../README.md"

test "README.md shows a sample scenario and its whole report" with scenarios {
  with_tool(() => {
    expect readme.contains("```\n{abandoned.utf8_lossy()}```")
    expect readme.contains("```\n{run_command("run", input: abandoned).stdout}```")
  })
}
