// The whole report of scenarios that find, remove or retag.
import server/scenarios
import ./main { expect_report }

// ## What a find lists

test "find lists a tag's entries in order, and no other rows" with scenarios {
  scenario = """
    client ann at 0: tag b/2 red; tag b/10 red; tag a/1 reddish; put index/red/a/7 x; put index/red/junk x
    client bob at 100: find red; find blue; get b/2; find reddish
    """
  expect_report(scenario, """
    ann: committed, completed by ann
      began at t1
      read b/2: empty
      read b/10: empty
      read a/1: empty
      b/2 decided by ann at 27ms: committed at t2
      index/red/b/2 finished by ann at 29ms
      b/10 finished by ann at 31ms
      index/red/b/10 finished by ann at 33ms
      a/1 finished by ann at 35ms
      index/reddish/a/1 finished by ann at 37ms
      index/red/a/7 finished by ann at 39ms
      index/red/junk finished by ann at 41ms
    bob: read only
      began at t3
      found red: a/7, b/10, b/2
      found blue: nothing
      read b/2 = red, from ann
      found reddish: a/1

    Rows at the end:
      a/1 = reddish
      b/10 = red
      b/2 = red
      index/red/a/7 = x
      index/red/b/10 = listed
      index/red/b/2 = listed
      index/red/junk = x
      index/reddish/a/1 = listed

    1 committed, 0 rolled back, 0 undecided, 0 crashed early, 1 read only
    """)
}

test "find counts the client's own writes, and remove takes the entry too" with scenarios {
  scenario = """
    client ann at 0: tag d/1 red; tag d/2 red
    client bob at 100: find red; remove d/1; tag d/3 red; find red; remove d/9
    client cy afterward: remove d/1; find red
    """
  expect_report(scenario, """
    ann: committed, completed by ann
      began at t1
      read d/1: empty
      read d/2: empty
      d/1 decided by ann at 17ms: committed at t2
      index/red/d/1 finished by ann at 19ms
      d/2 finished by ann at 21ms
      index/red/d/2 finished by ann at 23ms
    bob: committed, completed by bob
      began at t3
      found red: d/1, d/2
      read d/1 = red, from ann
      read d/3: empty
      found red: d/2, d/3
      read d/9: empty
      d/1 decided by bob at 121ms: committed at t4
      index/red/d/1 finished by bob at 123ms
      d/3 finished by bob at 125ms
      index/red/d/3 finished by bob at 127ms
    cy: read only
      began at t5
      read d/1: deleted by bob
      found red: d/2, d/3

    Rows at the end:
      d/2 = red
      d/3 = red
      index/red/d/2 = listed
      index/red/d/3 = listed

    2 committed, 0 rolled back, 0 undecided, 0 crashed early, 1 read only
    """)
}

test "a client can empty a list and fill it again" with scenarios {
  rest = "find new; retag new done; find new; find done"
  scenario = """
    client zoe at 0: tag d/1 new
    client ann at 20: retag new done; find new; tag d/2 new; tag d/1 new; {rest}
    """
  expect_report(scenario, """
    zoe: committed, completed by zoe
      began at t1
      read d/1: empty
      d/1 decided by zoe at 11ms: committed at t2
      index/new/d/1 finished by zoe at 13ms
    ann: committed, completed by ann
      began at t3
      found new: d/1
      read d/1 = new, from zoe
      found new: nothing
      read d/2: empty
      read d/1 = done, from ann
      found new: d/1, d/2
      found new: d/1, d/2
      read d/1 = new, from ann
      read d/2 = new, from ann
      found new: nothing
      found done: d/1, d/2
      d/1 decided by ann at 45ms: committed at t4
      index/new/d/1 finished by ann at 47ms
      index/done/d/1 finished by ann at 49ms
      d/2 finished by ann at 51ms
      index/new/d/2 finished by ann at 53ms
      index/done/d/2 finished by ann at 55ms

    Rows at the end:
      d/1 = done
      d/2 = done
      index/done/d/1 = listed
      index/done/d/2 = listed

    2 committed, 0 rolled back, 0 undecided, 0 crashed early, 0 read only
    """)
}

test "a late scan still lists its snapshot, and a fault on read doesn't touch it" with scenarios {
  scenario = """
    client ann at 0: tag d/1 red
    client cy at 50: find red; find blue; put e/1 done
    client bob at 55: tag d/1 blue
    delay cy scan red by 60
    delay cy scan blue by 10
    delay cy read by 500
    """
  expect_report(scenario, """
    ann: committed, completed by ann
      began at t1
      read d/1: empty
      d/1 decided by ann at 11ms: committed at t2
      index/red/d/1 finished by ann at 13ms
    cy: committed, completed by cy
      began at t3
      found red: d/1
      found blue: nothing
      e/1 decided by cy at 131ms: committed at t6
    bob: committed, completed by bob
      began at t4
      read d/1 = red, from ann
      d/1 decided by bob at 68ms: committed at t5
      index/red/d/1 finished by bob at 70ms
      index/blue/d/1 finished by bob at 72ms

    Rows at the end:
      d/1 = blue
      e/1 = done
      index/blue/d/1 = listed

    3 committed, 0 rolled back, 0 undecided, 0 crashed early, 0 read only
    """)
}

// ## Leftovers that a find meets

test "find clears its own tag's leftovers, and no others" with scenarios {
  scenario = """
    client ann at 0: tag d/1 red
    client bob at 20: tag d/2 red
    client cy at 40: tag d/3 blue
    client dee at 200: find red
    crash ann after commit
    crash bob before commit
    crash cy after commit
    """
  expect_report(scenario, """
    ann: committed, completed by dee
      began at t1
      read d/1: empty
      crashed at 10ms
      d/1 decided by ann at 11ms: committed at t2
      index/red/d/1 finished by dee at 207ms
    bob: rolled back, completed by dee
      began at t3
      read d/2: empty
      crashed at 30ms
      d/2 decided by dee at 211ms: rolled back
      index/red/d/2 finished by dee at 213ms
    cy: committed, with 1 leftover
      began at t5
      read d/3: empty
      crashed at 50ms
      d/3 decided by cy at 51ms: committed at t6
      index/blue/d/3 still has its provisional write
    dee: read only
      began at t7
      found red: d/1

    Rows at the end:
      d/1 = red
      d/3 = blue
      index/blue/d/3 = listed, in a committed leftover from cy
      index/red/d/1 = listed

    2 committed, 1 rolled back, 0 undecided, 0 crashed early, 1 read only
    """)
}

test "a find clears an earlier writer's leftovers, and passes a later one's" with scenarios {
  scenario = """
    client ann at 0: tag m/1 red; tag m/2 red
    crash ann after commit
    client bob at 30: find red
    client cy at 31: tag d/1 red
    crash cy before commit
    client dee at 200: find red
    """
  expect_report(scenario, """
    ann: committed, with 1 leftover
      began at t1
      read m/1: empty
      read m/2: empty
      crashed at 16ms
      m/1 decided by ann at 17ms: committed at t2
      index/red/m/1 finished by bob at 37ms
      index/red/m/2 finished by bob at 43ms
      m/2 still has its provisional write
    bob: read only
      began at t3
      found red: m/1, m/2
    cy: rolled back, completed by dee
      began at t4
      read d/1: empty
      crashed at 41ms
      d/1 decided by dee at 205ms: rolled back
      index/red/d/1 finished by dee at 207ms
    dee: read only
      began at t6
      found red: m/1, m/2

    Rows at the end:
      index/red/m/1 = listed
      index/red/m/2 = listed
      m/1 = red
      m/2 = red, in a committed leftover from ann

    1 committed, 1 rolled back, 0 undecided, 0 crashed early, 2 read only
    """)
}

test "a find clears leftovers in the list's order, and not in their holders'" with scenarios {
  scenario = """
    client ann at 0: tag m/1 red
    crash ann after commit
    client zoe at 20: tag d/1 red
    crash zoe after commit
    client bob at 50: find red
    """
  expect_report(scenario, """
    ann: committed, completed by bob
      began at t1
      read m/1: empty
      crashed at 10ms
      m/1 decided by ann at 11ms: committed at t2
      index/red/m/1 finished by bob at 63ms
    zoe: committed, completed by bob
      began at t3
      read d/1: empty
      crashed at 30ms
      d/1 decided by zoe at 31ms: committed at t4
      index/red/d/1 finished by bob at 57ms
    bob: read only
      began at t5
      found red: d/1, m/1

    Rows at the end:
      d/1 = red
      index/red/d/1 = listed
      index/red/m/1 = listed
      m/1 = red

    2 committed, 0 rolled back, 0 undecided, 0 crashed early, 1 read only
    """)
}

// ## Retagging

test "retag leaves a stale entry alone, and misses a document that's listed later" with scenarios {
  scenario = """
    client ann at 0: tag d/1 red; tag d/2 red; put d/2 green
    client bob at 100: retag red blue
    client cy at 101: tag d/3 red
    client dee afterward: find red; find blue
    """
  expect_report(scenario, """
    ann: committed, completed by ann
      began at t1
      read d/1: empty
      read d/2: empty
      d/1 decided by ann at 17ms: committed at t2
      index/red/d/1 finished by ann at 19ms
      d/2 finished by ann at 21ms
      index/red/d/2 finished by ann at 23ms
    bob: committed, completed by bob
      began at t3
      found red: d/1, d/2
      read d/1 = red, from ann
      read d/2 = green, from ann
      d/1 decided by bob at 117ms: committed at t6
      index/red/d/1 finished by bob at 119ms
      index/blue/d/1 finished by bob at 121ms
    cy: committed, completed by cy
      began at t4
      read d/3: empty
      d/3 decided by cy at 112ms: committed at t5
      index/red/d/3 finished by cy at 114ms
    dee: read only
      began at t7
      found red: d/2, d/3
      found blue: d/1

    Rows at the end:
      d/1 = blue
      d/2 = green
      d/3 = red
      index/blue/d/1 = listed
      index/red/d/2 = listed
      index/red/d/3 = listed

    3 committed, 0 rolled back, 0 undecided, 0 crashed early, 1 read only
    """)
}

test "a retag that conflicts over one document moves none" with scenarios {
  scenario = """
    client ann at 0: tag d/1 red; tag d/2 red
    client bob at 100: retag red blue
    client cy at 103: remove d/2
    client dee afterward: find red; find blue
    """
  expect_report(scenario, """
    ann: committed, completed by ann
      began at t1
      read d/1: empty
      read d/2: empty
      d/1 decided by ann at 17ms: committed at t2
      index/red/d/1 finished by ann at 19ms
      d/2 finished by ann at 21ms
      index/red/d/2 finished by ann at 23ms
    bob: rolled back, completed by bob
      began at t3
      found red: d/1, d/2
      read d/1 = red, from ann
      read d/2 = red, from ann
      gave up: an overlapping transaction had committed d/2
      d/1 decided by bob at 117ms: rolled back
      index/red/d/1 finished by bob at 119ms
      index/blue/d/1 finished by bob at 121ms
    cy: committed, completed by cy
      began at t4
      read d/2 = red, from ann
      d/2 decided by cy at 114ms: committed at t5
      index/red/d/2 finished by cy at 116ms
    dee: read only
      began at t6
      found red: d/1
      found blue: nothing

    Rows at the end:
      d/1 = red
      index/red/d/1 = listed

    2 committed, 1 rolled back, 0 undecided, 0 crashed early, 1 read only
    """)
}

test "a retag that crashes leaves the list, and a later find sees its own remove" with scenarios {
  scenario = """
    client ann at 0: tag d/1 red; tag d/2 red
    client bob at 30: retag red blue
    crash bob before read d/2
    client cy at 40: find red; remove d/1; find red
    repeat cy scan after 100
    client dee at 70: find red
    """
  expect_report(scenario, """
    ann: committed, completed by ann
      began at t1
      read d/1: empty
      read d/2: empty
      d/1 decided by ann at 17ms: committed at t2
      index/red/d/1 finished by ann at 19ms
      d/2 finished by ann at 21ms
      index/red/d/2 finished by ann at 23ms
    bob: crashed early
      began at t3
      found red: d/1, d/2
      read d/1 = red, from ann
      crashed at 36ms
    cy: committed, completed by cy
      began at t4
      found red: d/1, d/2
      read d/1 = red, from ann
      found red: d/2
      d/1 decided by cy at 53ms: committed at t5
      index/red/d/1 finished by cy at 55ms
    dee: read only
      began at t6
      found red: d/2

    Rows at the end:
      d/2 = red
      index/red/d/2 = listed

    2 committed, 0 rolled back, 0 undecided, 1 crashed early, 1 read only
    """)
}

test "with a retag, a mishap may name the document of an entry that was put" with scenarios {
  scenario = """
    down shard e from 0 to 10
    client ann at 0: put index/red/e/9 listed
    client bob at 50: retag red blue
    client cy at 60: find green
    crash bob before read e/9
    crash cy after scan
    """
  expect_report(scenario, """
    ann: committed, completed by ann
      began at t1
      index/red/e/9 decided by ann at 7ms: committed at t2
    bob: crashed early
      began at t3
      found red: e/9
      crashed at 54ms
    cy: crashed early
      began at t4
      crashed at 62ms

    Rows at the end:
      index/red/e/9 = listed

    1 committed, 0 rolled back, 0 undecided, 2 crashed early, 0 read only
    """)
}
