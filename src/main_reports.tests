// The whole report of scenarios that neither list nor hurry.
import server/scenarios
import ./main { expect_report }

// ## Commits and conflicts

test "the report of a commit, a conflict and a read" with scenarios {
  scenario = """
    client ann at 0: tag docs/1 red
    client bob at 0: tag docs/1 blue
    client cy at 50: tag docs/1 green
    client di at 90: get docs/1; get index/red/docs/1
    """
  expect_report(scenario, """
    ann: committed, completed by ann
      began at t1
      read docs/1: empty
      docs/1 decided by ann at 11ms: committed at t3
      index/red/docs/1 finished by ann at 13ms
    bob: rolled back, completed by bob
      began at t2
      read docs/1: empty
      gave up: ann began earlier and was writing docs/1
      docs/1 decided by bob at 9ms: rolled back
    cy: committed, completed by cy
      began at t4
      read docs/1 = red, from ann
      docs/1 decided by cy at 63ms: committed at t5
      index/red/docs/1 finished by cy at 65ms
      index/green/docs/1 finished by cy at 67ms
    di: read only
      began at t6
      read docs/1 = green, from cy
      read index/red/docs/1: deleted by cy

    Rows at the end:
      docs/1 = green
      index/green/docs/1 = listed

    2 committed, 1 rolled back, 0 undecided, 0 crashed early, 1 read only
    """)
}

test "two clients that each read a row that the other writes both commit" with scenarios {
  scenario = """
    client ann at 0: get b/1; put a/1 x
    client bob at 0: get a/1; put b/1 y
    """
  expect_report(scenario, """
    ann: committed, completed by ann
      began at t1
      read b/1: empty
      a/1 decided by ann at 9ms: committed at t3
    bob: committed, completed by bob
      began at t2
      read a/1: empty
      b/1 decided by bob at 9ms: committed at t4

    Rows at the end:
      a/1 = x
      b/1 = y

    2 committed, 0 rolled back, 0 undecided, 0 crashed early, 0 read only
    """)
}

test "of two writers that block each other, the one that began later gives way" with scenarios {
  scenario = """
    client ann at 0: put a/1 x; put b/1 x
    client bob at 0: put b/1 y; put a/1 y
    """
  expect_report(scenario, """
    ann: committed, completed by ann
      began at t1
      a/1 decided by ann at 16ms: committed at t3
      b/1 finished by ann at 18ms
    bob: rolled back, completed by bob
      began at t2
      gave up: ann began earlier and was writing a/1
      b/1 decided by bob at 9ms: rolled back

    Rows at the end:
      a/1 = x
      b/1 = x

    1 committed, 1 rolled back, 0 undecided, 0 crashed early, 0 read only
    """)
}

// ## Crashes and leftovers

test "the report of crashes, with leftovers that are finished and others that nobody meets"
    with scenarios {
  scenario = """
    client ann at 0: put a/1 x; put b/1 y
    client bob at 0: put a/2 x; put b/2 y
    client cy at 0: put a/3 x; put b/3 y
    client di at 0: get a/4
    client ed at 50: get b/1
    crash ann after commit
    crash bob before finish
    crash cy before write b/3
    crash di before begin
    """
  expect_report(scenario, """
    ann: committed, completed by ed
      began at t1
      crashed at 8ms
      a/1 decided by ann at 9ms: committed at t4
      b/1 finished by ed at 57ms
    bob: committed, with 1 leftover
      began at t2
      crashed at 10ms
      a/2 decided by bob at 9ms: committed at t5
      b/2 still has its provisional write
    cy: undecided, with 1 leftover
      began at t3
      crashed at 4ms
      a/3 still has its provisional write
    di: crashed early
      crashed at 0ms
    ed: read only
      began at t6
      read b/1 = y, from ann

    Rows at the end:
      a/1 = x
      a/2 = x
      a/3: empty, under a leftover from cy
      b/1 = y
      b/2 = y, in a committed leftover from bob

    2 committed, 0 rolled back, 1 undecided, 1 crashed early, 1 read only
    """)
}

test "the rows at the end show what a committed leftover wrote, and no other leftover's write"
    with scenarios {
  scenario = """
    client zoe at 0: put b/1 p; put b/2 q; put b/3 r
    client ann at 50: put a/1 x; put b/1 y; delete b/2
    crash ann after commit
    client bob at 100: put b/3 z
    crash bob before commit
    client cy at 150: put a/2 u; put b/4 v
    crash cy before commit
    client dee at 300: get a/2
    """
  expect_report(scenario, """
    zoe: committed, completed by zoe
      began at t1
      b/1 decided by zoe at 11ms: committed at t2
      b/2 finished by zoe at 13ms
      b/3 finished by zoe at 15ms
    ann: committed, with 2 leftovers
      began at t3
      crashed at 60ms
      a/1 decided by ann at 61ms: committed at t4
      b/1 still has its provisional write
      b/2 still has its provisional write
    bob: undecided, with 1 leftover
      began at t5
      crashed at 106ms
      b/3 still has its provisional write
    cy: rolled back, with 1 leftover
      began at t7
      crashed at 158ms
      a/2 decided by dee at 305ms: rolled back
      b/4 still has its provisional write
    dee: read only
      began at t9
      read a/2: empty

    Rows at the end:
      a/1 = x
      b/1 = y, in a committed leftover from ann
      b/2: empty, in a committed leftover from ann
      b/3 = r, under a leftover from bob
      b/4: empty, under a leftover from cy

    2 committed, 1 rolled back, 1 undecided, 0 crashed early, 1 read only
    """)
}

test "a client that dies before any of its writes lands leaves nothing to decide" with scenarios {
  expect_report(
    "client ann at 0: put a/1 x\ncrash ann before write",
    """
      ann: undecided, with nothing written
        began at t1
        crashed at 2ms

      0 committed, 0 rolled back, 1 undecided, 0 crashed early, 0 read only
      """,
  )
}

// ## Waiting

test "a reader counts the lease from the write that it met" with scenarios {
  // Ann's writes land at 3 ms and 20 ms, so Bob waits until 40 ms and not 23 ms.
  scenario = """
    lease 20
    client ann at 0: put a/1 x; put b/1 y
    delay ann write b/1 by 15
    crash ann after write b/1
    client bob at 22: get b/1
    """
  expect_report(scenario, """
    ann: rolled back, completed by bob
      began at t1
      crashed at 4ms
      a/1 decided by bob at 45ms: rolled back
      b/1 finished by bob at 47ms
    bob: read only
      began at t2
      read b/1: empty

    0 committed, 1 rolled back, 0 undecided, 0 crashed early, 1 read only
    """)
}

test "a waiting reader asks less and less often, so it's late to hear of a commit" with scenarios {
  // Bob's own commit shows when he got his answer.
  scenario = """
    lease 2000
    client ann at 0: put a/1 x
    delay ann commit by 1700
    client bob at 10: get a/1; put b/1 y
    """
  expect_report(scenario, """
    ann: committed, completed by ann
      began at t1
      a/1 decided by ann at 1707ms: committed at t2
    bob: committed, completed by bob
      began at t3
      read a/1 = x, from ann
      b/1 decided by bob at 1808ms: committed at t4

    Rows at the end:
      a/1 = x
      b/1 = y

    2 committed, 0 rolled back, 0 undecided, 0 crashed early, 0 read only
    """)
}

// ## Faults and outages

test "a fault may name a row of a later client, or any index entry if there's a tag"
    with scenarios {
  scenario = """
    down shard index from 500 to 600
    client ann at 0: tag d/1 red
    crash ann before finish index/red/d/1
    delay ann consult e/1 by 10
    delay ann write index/blue/d/1 by 10
    client bob at 100: delete d/1; delete index/red/d/1; put e/1 gone
    """
  expect_report(scenario, """
    ann: committed, completed by bob
      began at t1
      read d/1: empty
      crashed at 12ms
      d/1 decided by ann at 11ms: committed at t2
      index/red/d/1 finished by bob at 109ms
    bob: committed, completed by bob
      began at t3
      d/1 decided by bob at 117ms: committed at t4
      index/red/d/1 finished by bob at 119ms
      e/1 finished by bob at 121ms

    Rows at the end:
      e/1 = gone

    2 committed, 0 rolled back, 0 undecided, 0 crashed early, 0 read only
    """)
}

test "a crash at one row doesn't happen at another of its shard" with scenarios {
  scenario = """
    client ann at 0: put a/1 x; put a/2 y
    crash ann before write a/2
    """
  expect_report(scenario, """
    ann: undecided, with 1 leftover
      began at t1
      crashed at 4ms
      a/1 still has its provisional write

    Rows at the end:
      a/1: empty, under a leftover from ann

    0 committed, 0 rolled back, 1 undecided, 0 crashed early, 0 read only
    """)
}

test "a delay holds up duplicates and retries too" with scenarios {
  scenario = """
    duplicate 100%
    client ann at 0: put a/1 x
    delay ann write by 40
    """
  expect_report(scenario, """
    ann: committed, completed by ann
      began at t1
      a/1 decided by ann at 47ms: committed at t3

    Rows at the end:
      a/1 = x

    1 committed, 0 rolled back, 0 undecided, 0 crashed early, 0 read only
    """)
}

test "a commit waits for the oracle to come back" with scenarios {
  scenario = """
    client ann at 0: put a/1 x
    down oracle from 3 to 20
    """
  expect_report(scenario, """
    ann: committed, completed by ann
      began at t1
      a/1 decided by ann at 25ms: committed at t2

    Rows at the end:
      a/1 = x

    1 committed, 0 rolled back, 0 undecided, 0 crashed early, 0 read only
    """)
}

// ## Comments

test "a # inside a word is part of it" with scenarios {
  scenario = """
    #a comment
    lease 100\t# another
    client ann at 0: put a/1 x#y; put b/1 z #; put c/1 w
    """
  expect_report(scenario, """
    ann: committed, completed by ann
      began at t1
      a/1 decided by ann at 9ms: committed at t2
      b/1 finished by ann at 11ms

    Rows at the end:
      a/1 = x#y
      b/1 = z

    1 committed, 0 rolled back, 0 undecided, 0 crashed early, 0 read only
    """)
}

test "a comment can hold any other control character, and end with CR LF" with scenarios {
  scenario = "# note \u{7}\r\nlatency 1 to 1 # quick\r\nclient ann at 0: put a/1 x # last\r\n"
  expect_report(scenario, """
    ann: committed, completed by ann
      began at t1
      a/1 decided by ann at 7ms: committed at t2

    Rows at the end:
      a/1 = x

    1 committed, 0 rolled back, 0 undecided, 0 crashed early, 0 read only
    """)
}
