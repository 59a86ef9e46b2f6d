// Scenarios that the command refuses, and what it says. parse.tests tries every kind of bad line.
import server/scenarios { CommandResult, run_command }
import ./main { with_tool }

fn expect_refusal(scenario: Str, message: Str) {
  with_tool(() => {
    expect run_command("run", input: scenario)
      == CommandResult { exit_code: 1, stderr: "txsim: {message}\n" }
  })
}

// ## Bad lines

test "a bad line is refused by its number, which counts blank lines" with scenarios {
  expect_refusal("\nseed", "line 2: expected `seed NUMBER`")
}

test "a mistyped hurry is told that there's such a line" with scenarios {
  kinds =
    "client, crash, delay, repeat, hurry, seed, lease, latency, lose, duplicate, stall or down"
  expect_refusal("client cy at 0: get a/1\nhury cy\n", "line 2: expected {kinds}")
}

test "hurry has to come after its client's line" with scenarios {
  scenario = """
    client ann at 0: get a/1
    hurry ann
    hurry cy
    client cy at 0: get a/1
    """
  expect_refusal(scenario, "line 3: no earlier line has a client with this name")
}

test "a comment can't hold a carriage return that has no line feed after it" with scenarios {
  (scenario, line) = each(
    ("# note\rclient ann at 0: put a/1 x\r", 1),
    ("latency 1 to 1\r\nclient ann at 0: put a/1 x # note\rclient bob at 0: get a/1\n", 2),
  )
  expect_refusal(scenario, "line {line}: the line has a control character")
}

test "a tag of a row on the index shard is refused" with scenarios {
  scenario = """
    down shard doc from 0 to 50
    client bob at 0: tag d/1 red
    client ann at 0: get d/1; tag index/red/d/1 blue
    """
  expect_refusal(scenario, "line 3: a row on the index shard can't be tagged")
}

// ## Mishaps that name what no step does

test "an outage of a shard that no step names is refused" with scenarios {
  scenario = """
    down shard docs from 0 to 50
    down shard doc from 0 to 50
    client ann at 0: put docs/1 x
    down shard index from 0 to 50
    """
  expect_refusal(scenario, "line 2: no step names a row on this shard")
}

test "a fault on a row that no step names is refused" with scenarios {
  scenario = """
    client ann at 0: tag docs/1 red
    delay ann write docs/1 by 5
    crash ann before write docs/11
    down shard doc from 0 to 50
    """
  expect_refusal(scenario, "line 3: no step names this row")
}

test "a fault on a tag that no step scans is refused" with scenarios {
  scenario = """
    client ann at 0: retag red blue
    delay ann scan red by 5
    delay ann scan blue by 5
    """
  expect_refusal(scenario, "line 3: no step scans this tag")
}

// ## Runs that are too long

test "a run that would outlast the simulated clock is stopped" with scenarios {
  scenario = """
    latency 4294967295 to 4294967295
    lose 99%
    client ann at 0: put a/1 x; put b/1 y
    client bob afterward: get b/1
    crash ann before commit
    """
  expect_refusal(scenario, "the simulated clock ran out after 36,000 years")
}
