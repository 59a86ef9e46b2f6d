// These tests run the real main on a simulated machine.
import server/scenarios { CommandResult, run_command }

pub fn with_tool(scene: fn()) {
  scenarios.run(main, autostart: false, files: [("quiet", "client ann at 0: get a/1\n")], scene)
}

// Every message takes 1 ms.
fn expect_report(scenario: Str, expected: Str) {
  with_tool(() => {
    expect run_command("run", input: "latency 1 to 1\n{scenario}")
      == CommandResult { stdout: "{expected}\n" }
  })
}

test "the report of a commit, a conflict and a read" with scenarios {
  scenario = """
    client ann at 0: tag docs/1 red
    client bob at 0: tag docs/1 blue
    client cy at 50: tag docs/1 green
    client di at 90: get docs/1; get index/red/docs/1
    """
  expect_report(scenario, """
    ann: committed, completed by ann
      began at t1
      read docs/1: empty
      docs/1 decided by ann at 11ms: committed at t3
      index/red/docs/1 finished by ann at 13ms
    bob: rolled back, completed by bob
      began at t2
      read docs/1: empty
      gave up: ann began earlier and was writing docs/1
      docs/1 decided by bob at 9ms: rolled back
    cy: committed, completed by cy
      began at t4
      read docs/1 = red, from ann
      docs/1 decided by cy at 63ms: committed at t5
      index/red/docs/1 finished by cy at 65ms
      index/green/docs/1 finished by cy at 67ms
    di: read only
      began at t6
      read docs/1 = green, from cy
      read index/red/docs/1: deleted by cy

    Rows at the end:
      docs/1 = green
      index/green/docs/1 = listed

    2 committed, 1 rolled back, 0 undecided, 0 crashed early, 1 read only
    """)
}

test "the report of crashes, with leftovers that are finished and others that nobody meets"
    with scenarios {
  scenario = """
    client ann at 0: put a/1 x; put b/1 y
    client bob at 0: put a/2 x; put b/2 y
    client cy at 0: put a/3 x; put b/3 y
    client di at 0: get a/4
    client ed at 50: get b/1
    crash ann after commit
    crash bob before finish
    crash cy before write b/3
    crash di before begin
    """
  expect_report(scenario, """
    ann: committed, completed by ed
      began at t1
      crashed at 8ms
      a/1 decided by ann at 9ms: committed at t4
      b/1 finished by ed at 57ms
    bob: committed, with 1 leftover
      began at t2
      crashed at 10ms
      a/2 decided by bob at 9ms: committed at t5
      b/2 still has its provisional write
    cy: undecided, with 1 leftover
      began at t3
      crashed at 4ms
      a/3 still has its provisional write
    di: crashed early
      crashed at 0ms
    ed: read only
      began at t6
      read b/1 = y, from ann

    Rows at the end:
      a/1 = x
      a/2 = x
      a/3: empty, under a leftover from cy
      b/1 = y
      b/2 = y, in a committed leftover from bob

    2 committed, 0 rolled back, 1 undecided, 1 crashed early, 1 read only
    """)
}

test "the rows at the end show what a committed leftover wrote, and no other leftover's write"
    with scenarios {
  scenario = """
    client zoe at 0: put b/1 p; put b/2 q; put b/3 r
    client ann at 50: put a/1 x; put b/1 y; delete b/2
    crash ann after commit
    client bob at 100: put b/3 z
    crash bob before commit
    client cy at 150: put a/2 u; put b/4 v
    crash cy before commit
    client dee at 300: get a/2
    """
  expect_report(scenario, """
    zoe: committed, completed by zoe
      began at t1
      b/1 decided by zoe at 11ms: committed at t2
      b/2 finished by zoe at 13ms
      b/3 finished by zoe at 15ms
    ann: committed, with 2 leftovers
      began at t3
      crashed at 60ms
      a/1 decided by ann at 61ms: committed at t4
      b/1 still has its provisional write
      b/2 still has its provisional write
    bob: undecided, with 1 leftover
      began at t5
      crashed at 106ms
      b/3 still has its provisional write
    cy: rolled back, with 1 leftover
      began at t7
      crashed at 158ms
      a/2 decided by dee at 305ms: rolled back
      b/4 still has its provisional write
    dee: read only
      began at t9
      read a/2: empty

    Rows at the end:
      a/1 = x
      b/1 = y, in a committed leftover from ann
      b/2: empty, in a committed leftover from ann
      b/3 = r, under a leftover from bob
      b/4: empty, under a leftover from cy

    2 committed, 1 rolled back, 1 undecided, 0 crashed early, 1 read only
    """)
}

test "a # inside a word is part of it" with scenarios {
  scenario = """
    #a comment
    lease 100\t# another
    client ann at 0: put a/1 x#y; put b/1 z #; put c/1 w
    """
  expect_report(scenario, """
    ann: committed, completed by ann
      began at t1
      a/1 decided by ann at 9ms: committed at t2
      b/1 finished by ann at 11ms

    Rows at the end:
      a/1 = x#y
      b/1 = z

    1 committed, 0 rolled back, 0 undecided, 0 crashed early, 0 read only
    """)
}

test "a comment can hold any other control character, and end with CR LF" with scenarios {
  scenario = "# note \u{7}\r\nlatency 1 to 1 # quick\r\nclient ann at 0: put a/1 x # last\r\n"
  expect_report(scenario, """
    ann: committed, completed by ann
      began at t1
      a/1 decided by ann at 7ms: committed at t2

    Rows at the end:
      a/1 = x

    1 committed, 0 rolled back, 0 undecided, 0 crashed early, 0 read only
    """)
}

test "a fault may name a row of a later client, or any index entry if there's a tag"
    with scenarios {
  scenario = """
    down shard index from 500 to 600
    client ann at 0: tag d/1 red
    crash ann before finish index/red/d/1
    delay ann consult e/1 by 10
    delay ann write index/blue/d/1 by 10
    client bob at 100: delete d/1; delete index/red/d/1; put e/1 gone
    """
  expect_report(scenario, """
    ann: committed, completed by bob
      began at t1
      read d/1: empty
      crashed at 12ms
      d/1 decided by ann at 11ms: committed at t2
      index/red/d/1 finished by bob at 109ms
    bob: committed, completed by bob
      began at t3
      d/1 decided by bob at 117ms: committed at t4
      index/red/d/1 finished by bob at 119ms
      e/1 finished by bob at 121ms

    Rows at the end:
      e/1 = gone

    2 committed, 0 rolled back, 0 undecided, 0 crashed early, 0 read only
    """)
}

test "a crash at one row doesn't happen at another of its shard" with scenarios {
  scenario = """
    client ann at 0: put a/1 x; put a/2 y
    crash ann before write a/2
    """
  expect_report(scenario, """
    ann: undecided, with 1 leftover
      began at t1
      crashed at 4ms
      a/1 still has its provisional write

    Rows at the end:
      a/1: empty, under a leftover from ann

    0 committed, 0 rolled back, 1 undecided, 0 crashed early, 0 read only
    """)
}

test "a delay holds up duplicates and retries too" with scenarios {
  scenario = """
    duplicate 100%
    client ann at 0: put a/1 x
    delay ann write by 40
    """
  expect_report(scenario, """
    ann: committed, completed by ann
      began at t1
      a/1 decided by ann at 47ms: committed at t3

    Rows at the end:
      a/1 = x

    1 committed, 0 rolled back, 0 undecided, 0 crashed early, 0 read only
    """)
}

test "find lists a tag's entries in order, and no other rows" with scenarios {
  scenario = """
    client ann at 0: tag b/2 red; tag b/10 red; tag a/1 reddish; put index/red/a/7 x; put index/red/junk x
    client bob at 100: find red; find blue; get b/2; find reddish
    """
  expect_report(scenario, """
    ann: committed, completed by ann
      began at t1
      read b/2: empty
      read b/10: empty
      read a/1: empty
      b/2 decided by ann at 27ms: committed at t2
      index/red/b/2 finished by ann at 29ms
      b/10 finished by ann at 31ms
      index/red/b/10 finished by ann at 33ms
      a/1 finished by ann at 35ms
      index/reddish/a/1 finished by ann at 37ms
      index/red/a/7 finished by ann at 39ms
      index/red/junk finished by ann at 41ms
    bob: read only
      began at t3
      found red: a/7, b/10, b/2
      found blue: nothing
      read b/2 = red, from ann
      found reddish: a/1

    Rows at the end:
      a/1 = reddish
      b/10 = red
      b/2 = red
      index/red/a/7 = x
      index/red/b/10 = listed
      index/red/b/2 = listed
      index/red/junk = x
      index/reddish/a/1 = listed

    1 committed, 0 rolled back, 0 undecided, 0 crashed early, 1 read only
    """)
}

test "find counts the client's own writes, and remove takes the entry too" with scenarios {
  scenario = """
    client ann at 0: tag d/1 red; tag d/2 red
    client bob at 100: find red; remove d/1; tag d/3 red; find red; remove d/9
    client cy afterward: remove d/1; find red
    """
  expect_report(scenario, """
    ann: committed, completed by ann
      began at t1
      read d/1: empty
      read d/2: empty
      d/1 decided by ann at 17ms: committed at t2
      index/red/d/1 finished by ann at 19ms
      d/2 finished by ann at 21ms
      index/red/d/2 finished by ann at 23ms
    bob: committed, completed by bob
      began at t3
      found red: d/1, d/2
      read d/1 = red, from ann
      read d/3: empty
      found red: d/2, d/3
      read d/9: empty
      d/1 decided by bob at 121ms: committed at t4
      index/red/d/1 finished by bob at 123ms
      d/3 finished by bob at 125ms
      index/red/d/3 finished by bob at 127ms
    cy: read only
      began at t5
      read d/1: deleted by bob
      found red: d/2, d/3

    Rows at the end:
      d/2 = red
      d/3 = red
      index/red/d/2 = listed
      index/red/d/3 = listed

    2 committed, 0 rolled back, 0 undecided, 0 crashed early, 1 read only
    """)
}

test "find clears its own tag's leftovers, and no others" with scenarios {
  scenario = """
    client ann at 0: tag d/1 red
    client bob at 20: tag d/2 red
    client cy at 40: tag d/3 blue
    client dee at 200: find red
    crash ann after commit
    crash bob before commit
    crash cy after commit
    """
  expect_report(scenario, """
    ann: committed, completed by dee
      began at t1
      read d/1: empty
      crashed at 10ms
      d/1 decided by ann at 11ms: committed at t2
      index/red/d/1 finished by dee at 207ms
    bob: rolled back, completed by dee
      began at t3
      read d/2: empty
      crashed at 30ms
      d/2 decided by dee at 211ms: rolled back
      index/red/d/2 finished by dee at 213ms
    cy: committed, with 1 leftover
      began at t5
      read d/3: empty
      crashed at 50ms
      d/3 decided by cy at 51ms: committed at t6
      index/blue/d/3 still has its provisional write
    dee: read only
      began at t7
      found red: d/1

    Rows at the end:
      d/1 = red
      d/3 = blue
      index/blue/d/3 = listed, in a committed leftover from cy
      index/red/d/1 = listed

    2 committed, 1 rolled back, 0 undecided, 0 crashed early, 1 read only
    """)
}

test "a late scan still lists its snapshot, and a fault on read doesn't touch it" with scenarios {
  scenario = """
    client ann at 0: tag d/1 red
    client cy at 50: find red; find blue; put e/1 done
    client bob at 55: tag d/1 blue
    delay cy scan red by 60
    delay cy scan blue by 10
    delay cy read by 500
    """
  expect_report(scenario, """
    ann: committed, completed by ann
      began at t1
      read d/1: empty
      d/1 decided by ann at 11ms: committed at t2
      index/red/d/1 finished by ann at 13ms
    cy: committed, completed by cy
      began at t3
      found red: d/1
      found blue: nothing
      e/1 decided by cy at 131ms: committed at t6
    bob: committed, completed by bob
      began at t4
      read d/1 = red, from ann
      d/1 decided by bob at 68ms: committed at t5
      index/red/d/1 finished by bob at 70ms
      index/blue/d/1 finished by bob at 72ms

    Rows at the end:
      d/1 = blue
      e/1 = done
      index/blue/d/1 = listed

    3 committed, 0 rolled back, 0 undecided, 0 crashed early, 0 read only
    """)
}

test "retag leaves a stale entry alone, and misses a document that's listed later" with scenarios {
  scenario = """
    client ann at 0: tag d/1 red; tag d/2 red; put d/2 green
    client bob at 100: retag red blue
    client cy at 101: tag d/3 red
    client dee afterward: find red; find blue
    """
  expect_report(scenario, """
    ann: committed, completed by ann
      began at t1
      read d/1: empty
      read d/2: empty
      d/1 decided by ann at 17ms: committed at t2
      index/red/d/1 finished by ann at 19ms
      d/2 finished by ann at 21ms
      index/red/d/2 finished by ann at 23ms
    bob: committed, completed by bob
      began at t3
      found red: d/1, d/2
      read d/1 = red, from ann
      read d/2 = green, from ann
      d/1 decided by bob at 117ms: committed at t6
      index/red/d/1 finished by bob at 119ms
      index/blue/d/1 finished by bob at 121ms
    cy: committed, completed by cy
      began at t4
      read d/3: empty
      d/3 decided by cy at 112ms: committed at t5
      index/red/d/3 finished by cy at 114ms
    dee: read only
      began at t7
      found red: d/2, d/3
      found blue: d/1

    Rows at the end:
      d/1 = blue
      d/2 = green
      d/3 = red
      index/blue/d/1 = listed
      index/red/d/2 = listed
      index/red/d/3 = listed

    3 committed, 0 rolled back, 0 undecided, 0 crashed early, 1 read only
    """)
}

test "a retag that conflicts over one document moves none" with scenarios {
  scenario = """
    client ann at 0: tag d/1 red; tag d/2 red
    client bob at 100: retag red blue
    client cy at 103: remove d/2
    client dee afterward: find red; find blue
    """
  expect_report(scenario, """
    ann: committed, completed by ann
      began at t1
      read d/1: empty
      read d/2: empty
      d/1 decided by ann at 17ms: committed at t2
      index/red/d/1 finished by ann at 19ms
      d/2 finished by ann at 21ms
      index/red/d/2 finished by ann at 23ms
    bob: rolled back, completed by bob
      began at t3
      found red: d/1, d/2
      read d/1 = red, from ann
      read d/2 = red, from ann
      gave up: an overlapping transaction had committed d/2
      d/1 decided by bob at 117ms: rolled back
      index/red/d/1 finished by bob at 119ms
      index/blue/d/1 finished by bob at 121ms
    cy: committed, completed by cy
      began at t4
      read d/2 = red, from ann
      d/2 decided by cy at 114ms: committed at t5
      index/red/d/2 finished by cy at 116ms
    dee: read only
      began at t6
      found red: d/1
      found blue: nothing

    Rows at the end:
      d/1 = red
      index/red/d/1 = listed

    2 committed, 1 rolled back, 0 undecided, 0 crashed early, 1 read only
    """)
}

test "with a retag, a mishap may name the document of an entry that was put" with scenarios {
  scenario = """
    down shard e from 0 to 10
    client ann at 0: put index/red/e/9 listed
    client bob at 50: retag red blue
    client cy at 60: find green
    crash bob before read e/9
    crash cy after scan
    """
  expect_report(scenario, """
    ann: committed, completed by ann
      began at t1
      index/red/e/9 decided by ann at 7ms: committed at t2
    bob: crashed early
      began at t3
      found red: e/9
      crashed at 54ms
    cy: crashed early
      began at t4
      crashed at 62ms

    Rows at the end:
      index/red/e/9 = listed

    1 committed, 0 rolled back, 0 undecided, 2 crashed early, 0 read only
    """)
}

test "a retag that crashes leaves the list, and a later find sees its own remove" with scenarios {
  scenario = """
    client ann at 0: tag d/1 red; tag d/2 red
    client bob at 30: retag red blue
    crash bob before read d/2
    client cy at 40: find red; remove d/1; find red
    repeat cy scan after 100
    client dee at 70: find red
    """
  expect_report(scenario, """
    ann: committed, completed by ann
      began at t1
      read d/1: empty
      read d/2: empty
      d/1 decided by ann at 17ms: committed at t2
      index/red/d/1 finished by ann at 19ms
      d/2 finished by ann at 21ms
      index/red/d/2 finished by ann at 23ms
    bob: crashed early
      began at t3
      found red: d/1, d/2
      read d/1 = red, from ann
      crashed at 36ms
    cy: committed, completed by cy
      began at t4
      found red: d/1, d/2
      read d/1 = red, from ann
      found red: d/2
      d/1 decided by cy at 53ms: committed at t5
      index/red/d/1 finished by cy at 55ms
    dee: read only
      began at t6
      found red: d/2

    Rows at the end:
      d/2 = red
      index/red/d/2 = listed

    2 committed, 0 rolled back, 0 undecided, 1 crashed early, 1 read only
    """)
}

test "a find clears an earlier writer's leftovers, and passes a later one's" with scenarios {
  scenario = """
    client ann at 0: tag m/1 red; tag m/2 red
    crash ann after commit
    client bob at 30: find red
    client cy at 31: tag d/1 red
    crash cy before commit
    client dee at 200: find red
    """
  expect_report(scenario, """
    ann: committed, with 1 leftover
      began at t1
      read m/1: empty
      read m/2: empty
      crashed at 16ms
      m/1 decided by ann at 17ms: committed at t2
      index/red/m/1 finished by bob at 37ms
      index/red/m/2 finished by bob at 43ms
      m/2 still has its provisional write
    bob: read only
      began at t3
      found red: m/1, m/2
    cy: rolled back, completed by dee
      began at t4
      read d/1: empty
      crashed at 41ms
      d/1 decided by dee at 205ms: rolled back
      index/red/d/1 finished by dee at 207ms
    dee: read only
      began at t6
      found red: m/1, m/2

    Rows at the end:
      index/red/m/1 = listed
      index/red/m/2 = listed
      m/1 = red
      m/2 = red, in a committed leftover from ann

    1 committed, 1 rolled back, 0 undecided, 0 crashed early, 2 read only
    """)
}

test "a find clears leftovers in the list's order, and not in their holders'" with scenarios {
  scenario = """
    client ann at 0: tag m/1 red
    crash ann after commit
    client zoe at 20: tag d/1 red
    crash zoe after commit
    client bob at 50: find red
    """
  expect_report(scenario, """
    ann: committed, completed by bob
      began at t1
      read m/1: empty
      crashed at 10ms
      m/1 decided by ann at 11ms: committed at t2
      index/red/m/1 finished by bob at 63ms
    zoe: committed, completed by bob
      began at t3
      read d/1: empty
      crashed at 30ms
      d/1 decided by zoe at 31ms: committed at t4
      index/red/d/1 finished by bob at 57ms
    bob: read only
      began at t5
      found red: d/1, m/1

    Rows at the end:
      d/1 = red
      index/red/d/1 = listed
      index/red/m/1 = listed
      m/1 = red

    2 committed, 0 rolled back, 0 undecided, 0 crashed early, 1 read only
    """)
}

test "a client can empty a list and fill it again" with scenarios {
  rest = "find new; retag new done; find new; find done"
  scenario = """
    client zoe at 0: tag d/1 new
    client ann at 20: retag new done; find new; tag d/2 new; tag d/1 new; {rest}
    """
  expect_report(scenario, """
    zoe: committed, completed by zoe
      began at t1
      read d/1: empty
      d/1 decided by zoe at 11ms: committed at t2
      index/new/d/1 finished by zoe at 13ms
    ann: committed, completed by ann
      began at t3
      found new: d/1
      read d/1 = new, from zoe
      found new: nothing
      read d/2: empty
      read d/1 = done, from ann
      found new: d/1, d/2
      found new: d/1, d/2
      read d/1 = new, from ann
      read d/2 = new, from ann
      found new: nothing
      found done: d/1, d/2
      d/1 decided by ann at 45ms: committed at t4
      index/new/d/1 finished by ann at 47ms
      index/done/d/1 finished by ann at 49ms
      d/2 finished by ann at 51ms
      index/new/d/2 finished by ann at 53ms
      index/done/d/2 finished by ann at 55ms

    Rows at the end:
      d/1 = done
      d/2 = done
      index/done/d/1 = listed
      index/done/d/2 = listed

    2 committed, 0 rolled back, 0 undecided, 0 crashed early, 0 read only
    """)
}

test "a hurried get reads past a crashed writer, and leaves its writes" with scenarios {
  scenario = """
    client zoe at 0: put a/1 p
    client ann at 20: put a/1 x; put b/1 y
    crash ann before stamp
    client cy at 40: get a/1; get b/1; put c/1 z
    hurry cy
    """
  expect_report(scenario, """
    zoe: committed, completed by zoe
      began at t1
      a/1 decided by zoe at 7ms: committed at t2
    ann: undecided, with 2 leftovers
      began at t3
      crashed at 26ms
      a/1 still has its provisional write
      b/1 still has its provisional write
    cy: committed, completed by cy
      began at t4
      read a/1 = p, from zoe
      read b/1: empty
      c/1 decided by cy at 59ms: committed at t5

    Rows at the end:
      a/1 = p, under a leftover from ann
      b/1: empty, under a leftover from ann
      c/1 = z

    2 committed, 0 rolled back, 1 undecided, 0 crashed early, 0 read only
    """)
}

test "a hurried get reads past a slow writer, which still commits" with scenarios {
  scenario = """
    client ann at 0: put a/1 x; put b/1 y
    delay ann write b/1 by 50
    client cy at 10: get a/1; put c/1 z
    hurry cy
    hurry cy
    """
  expect_report(scenario, """
    ann: committed, completed by ann
      began at t1
      a/1 decided by ann at 59ms: committed at t4
      b/1 finished by ann at 61ms
    cy: committed, completed by cy
      began at t2
      read a/1: empty
      c/1 decided by cy at 23ms: committed at t3

    Rows at the end:
      a/1 = x
      b/1 = y
      c/1 = z

    2 committed, 0 rolled back, 0 undecided, 0 crashed early, 0 read only
    """)
}

test "a hurried get finishes a write that has been committed" with scenarios {
  scenario = """
    client ann at 0: put a/1 x; put b/1 y
    crash ann after commit
    client cy at 20: get b/1
    hurry cy
    """
  expect_report(scenario, """
    ann: committed, completed by cy
      began at t1
      crashed at 8ms
      a/1 decided by ann at 9ms: committed at t2
      b/1 finished by cy at 27ms
    cy: read only
      began at t3
      read b/1 = y, from ann

    Rows at the end:
      a/1 = x
      b/1 = y

    1 committed, 0 rolled back, 0 undecided, 0 crashed early, 1 read only
    """)
}

test "an \"undecided\" doesn't let a hurried get past once the lease is over" with scenarios {
  scenario = """
    client ann at 0: put a/1 x
    crash ann before stamp
    client cy at 96: get a/1; put c/1 z
    client dan at 97: get a/1
    hurry cy
    hurry dan
    """
  expect_report(scenario, """
    ann: rolled back, completed by dan
      began at t1
      crashed at 4ms
      a/1 decided by dan at 104ms: rolled back
    cy: committed, completed by cy
      began at t2
      read a/1: empty
      c/1 decided by cy at 109ms: committed at t4
    dan: read only
      began at t3
      read a/1: empty

    Rows at the end:
      c/1 = z

    1 committed, 1 rolled back, 0 undecided, 0 crashed early, 1 read only
    """)
}

test "a hurried client's find still waits" with scenarios {
  scenario = """
    client ann at 0: tag d/1 red
    crash ann before stamp
    client cy at 20: get d/1; find red
    hurry cy
    """
  expect_report(scenario, """
    ann: rolled back, completed by cy
      began at t1
      read d/1: empty
      crashed at 8ms
      d/1 decided by cy at 115ms: rolled back
      index/red/d/1 finished by cy at 117ms
    cy: read only
      began at t2
      read d/1: empty
      found red: nothing

    0 committed, 1 rolled back, 0 undecided, 0 crashed early, 1 read only
    """)
}

test "a later step reuses what a hurried get found, and its write still gives way" with scenarios {
  scenario = """
    client ann at 0: put d/1 x
    crash ann before stamp
    client cy at 20: get d/1; tag d/1 blue
    hurry cy
    """
  expect_report(scenario, """
    ann: undecided, with 1 leftover
      began at t1
      crashed at 4ms
      d/1 still has its provisional write
    cy: rolled back, completed by cy
      began at t2
      read d/1: empty
      read d/1: empty
      gave up: ann began earlier and was writing d/1
      d/1 decided by cy at 33ms: rolled back

    Rows at the end:
      d/1: empty, under a leftover from ann

    0 committed, 1 rolled back, 1 undecided, 0 crashed early, 0 read only
    """)
}

test "a hurried client's remove still waits" with scenarios {
  scenario = """
    client ann at 0: put d/1 x
    crash ann before stamp
    client cy at 20: remove d/1
    hurry cy
    """
  expect_report(scenario, """
    ann: rolled back, completed by cy
      began at t1
      crashed at 4ms
      d/1 decided by cy at 109ms: rolled back
    cy: read only
      began at t2
      read d/1: empty

    0 committed, 1 rolled back, 0 undecided, 0 crashed early, 1 read only
    """)
}

test "a scenario is read from the file that's named" with scenarios {
  with_tool(() => {
    expect run_command("run quiet").stdout.starts_with("ann: read only\n")
  })
}

test "a file that's missing is named in the message" with scenarios {
  name = each("x", "missing.txt")
  with_tool(() => {
    expect run_command("run {name}")
      == CommandResult { exit_code: 2, stderr: "txsim: \"{name}\": no such file or folder\n" }
  })
}

test "--help prints the usage" with scenarios {
  with_tool(() => { expect run_command("--help").stdout.contains("usage") })
}

test "a random run is the same as running the scenario that it prints" with scenarios {
  with_tool(() => {
    scenario = run_command("random --seed 7 --print-scenario").stdout
    report = run_command("random --seed 7")
    expect report.stdout.contains("sweeper: read only")
    expect run_command("run", input: scenario) == report
    expect run_command("random --seed 8") != report
  })
}

test "a seed gives the scenario that it always has, unless there are queries" with scenarios {
  expected = """
    seed 21
    lease 100
    lose 5%
    duplicate 5%
    stall 3% up to 400

    client c1 at 0: tag east/doc3 red
    delay c1 commit by 287
    client c2 at 87: tag east/doc1 green; tag west/doc2 blue
    crash c2 after commit
    client c3 at 241: tag east/doc1 blue
    client c4 at 364: tag east/doc1 green; tag west/doc2 red
    client sweeper afterward:
    """
  command = "random --seed 21 --clients 4 --print-scenario"
  with_tool(() => {
    expect run_command("{command}{each("", " --queries 0")}").stdout.starts_with(expected)
    expect not run_command("{command} --queries 100").stdout.starts_with(expected)
  })
}

test "a random run's options are checked" with scenarios {
  with_tool(() => {
    expect run_command("random {each("--clients 0", "--documents 0", "--crashes 101")}").exit_code
      == 2
    expect run_command("random --queries {each(-1, 101)}").exit_code == 2
  })
}

const abandoned: [u8] = embed "../scenarios/abandoned.txt"
pub const late_commit: [u8] = embed "../scenarios/late-commit.txt"
pub const conflict: [u8] = embed "../scenarios/conflict.txt"

// Returns the first line about each of the first two clients.
fn headlines(scenario: [u8]) -> List<Text> {
  lines = run_command("run", input: scenario).stdout.lines().map(line => "{line}")
  lines.filter(line => line.starts_with("ann: ") or line.starts_with("bob: "))
}

test "the sample scenarios end as their comments say" with scenarios {
  with_tool(() => {
    expect headlines(abandoned)
      == ["ann: committed, completed by cy", "bob: rolled back, completed by cy"]
    expect headlines(late_commit) == ["ann: rolled back, completed by bob", "bob: read only"]
    expect headlines(conflict)
      == ["ann: rolled back, completed by ann", "bob: committed, completed by bob"]
  })
}

test "a client that dies before any of its writes lands leaves nothing to decide" with scenarios {
  with_tool(() => {
    expect headlines("client ann at 0: put a/1 x\ncrash ann before write")
      == ["ann: undecided, with nothing written"]
  })
}
