// The whole report of scenarios that have a hurried client.
import server/scenarios
import ./main { expect_report }

// ## What a hurried get does about a write

test "a hurried get reads past a crashed writer, and leaves its writes" with scenarios {
  scenario = """
    client zoe at 0: put a/1 p
    client ann at 20: put a/1 x; put b/1 y
    crash ann before stamp
    client cy at 40: get a/1; get b/1; put c/1 z
    hurry cy
    """
  expect_report(scenario, """
    zoe: committed, completed by zoe
      began at t1
      a/1 decided by zoe at 7ms: committed at t2
    ann: undecided, with 2 leftovers
      began at t3
      crashed at 26ms
      a/1 still has its provisional write
      b/1 still has its provisional write
    cy: committed, completed by cy
      began at t4
      read a/1 = p, from zoe
      read b/1: empty
      c/1 decided by cy at 59ms: committed at t5

    Rows at the end:
      a/1 = p, under a leftover from ann
      b/1: empty, under a leftover from ann
      c/1 = z

    2 committed, 0 rolled back, 1 undecided, 0 crashed early, 0 read only
    """)
}

test "a hurried get reads past a slow writer, which still commits" with scenarios {
  scenario = """
    client ann at 0: put a/1 x; put b/1 y
    delay ann write b/1 by 50
    client cy at 10: get a/1; put c/1 z
    hurry cy
    hurry cy
    """
  expect_report(scenario, """
    ann: committed, completed by ann
      began at t1
      a/1 decided by ann at 59ms: committed at t4
      b/1 finished by ann at 61ms
    cy: committed, completed by cy
      began at t2
      read a/1: empty
      c/1 decided by cy at 23ms: committed at t3

    Rows at the end:
      a/1 = x
      b/1 = y
      c/1 = z

    2 committed, 0 rolled back, 0 undecided, 0 crashed early, 0 read only
    """)
}

test "a hurried get finishes a write that has been committed" with scenarios {
  scenario = """
    client ann at 0: put a/1 x; put b/1 y
    crash ann after commit
    client cy at 20: get b/1
    hurry cy
    """
  expect_report(scenario, """
    ann: committed, completed by cy
      began at t1
      crashed at 8ms
      a/1 decided by ann at 9ms: committed at t2
      b/1 finished by cy at 27ms
    cy: read only
      began at t3
      read b/1 = y, from ann

    Rows at the end:
      a/1 = x
      b/1 = y

    1 committed, 0 rolled back, 0 undecided, 0 crashed early, 1 read only
    """)
}

test "an \"undecided\" doesn't let a hurried get past once the lease is over" with scenarios {
  scenario = """
    client ann at 0: put a/1 x
    crash ann before stamp
    client cy at 96: get a/1; put c/1 z
    client dan at 97: get a/1
    hurry cy
    hurry dan
    """
  expect_report(scenario, """
    ann: rolled back, completed by dan
      began at t1
      crashed at 4ms
      a/1 decided by dan at 104ms: rolled back
    cy: committed, completed by cy
      began at t2
      read a/1: empty
      c/1 decided by cy at 109ms: committed at t4
    dan: read only
      began at t3
      read a/1: empty

    Rows at the end:
      c/1 = z

    1 committed, 1 rolled back, 0 undecided, 0 crashed early, 1 read only
    """)
}

// ## The client's other steps

test "a hurried client's find still waits" with scenarios {
  scenario = """
    client ann at 0: tag d/1 red
    crash ann before stamp
    client cy at 20: get d/1; find red
    hurry cy
    """
  expect_report(scenario, """
    ann: rolled back, completed by cy
      began at t1
      read d/1: empty
      crashed at 8ms
      d/1 decided by cy at 115ms: rolled back
      index/red/d/1 finished by cy at 117ms
    cy: read only
      began at t2
      read d/1: empty
      found red: nothing

    0 committed, 1 rolled back, 0 undecided, 0 crashed early, 1 read only
    """)
}

test "a hurried client's remove still waits" with scenarios {
  scenario = """
    client ann at 0: put d/1 x
    crash ann before stamp
    client cy at 20: remove d/1
    hurry cy
    """
  expect_report(scenario, """
    ann: rolled back, completed by cy
      began at t1
      crashed at 4ms
      d/1 decided by cy at 109ms: rolled back
    cy: read only
      began at t2
      read d/1: empty

    0 committed, 1 rolled back, 0 undecided, 0 crashed early, 1 read only
    """)
}

test "a later step reuses what a hurried get found, and its write still gives way" with scenarios {
  scenario = """
    client ann at 0: put d/1 x
    crash ann before stamp
    client cy at 20: get d/1; tag d/1 blue
    hurry cy
    """
  expect_report(scenario, """
    ann: undecided, with 1 leftover
      began at t1
      crashed at 4ms
      d/1 still has its provisional write
    cy: rolled back, completed by cy
      began at t2
      read d/1: empty
      read d/1: empty
      gave up: ann began earlier and was writing d/1
      d/1 decided by cy at 33ms: rolled back

    Rows at the end:
      d/1: empty, under a leftover from ann

    0 committed, 1 rolled back, 1 undecided, 0 crashed early, 0 read only
    """)
}

test "a client that isn't hurried waits out a crashed writer, and then commits" with scenarios {
  scenario = """
    client ann at 0: put d/1 x
    crash ann before stamp
    client cy at 20: get d/1; tag d/1 blue
    """
  expect_report(scenario, """
    ann: rolled back, completed by cy
      began at t1
      crashed at 4ms
      d/1 decided by cy at 109ms: rolled back
    cy: committed, completed by cy
      began at t2
      read d/1: empty
      read d/1: empty
      d/1 decided by cy at 119ms: committed at t3
      index/blue/d/1 finished by cy at 121ms

    Rows at the end:
      d/1 = blue
      index/blue/d/1 = listed

    1 committed, 1 rolled back, 0 undecided, 0 crashed early, 0 read only
    """)
}

// ## Other clients

test "a hurried get that moves a commit can cost a third client its own" with scenarios {
  scenario = """
    client ann at 0: put a/1 x
    delay ann commit by 20
    client bob at 10: tag a/1 red
    client cy at 12: get a/1
    hurry cy
    """
  expect_report(scenario, """
    ann: committed, completed by ann
      began at t1
      a/1 decided by ann at 27ms: committed at t4
    bob: rolled back, completed by bob
      began at t3
      read a/1: empty
      gave up: an overlapping transaction had committed a/1
      a/1 decided by bob at 39ms: rolled back
    cy: read only
      began at t4
      read a/1: empty

    Rows at the end:
      a/1 = x

    1 committed, 1 rolled back, 0 undecided, 0 crashed early, 1 read only
    """)
}
