// Which prefixes an event runs again, and what comes of it.
import server/scenarios
import ./commands { expect_ending, expect_report }
import ./samples

test "an origin can move, and only its own prefix is run again" with scenarios {
  input = """
    network A \{ originate 10.0.0.0/8, 11.0.0.0/8 }; network B; link A to B
    then withdraw 10.0.0.0/8 at A
    then originate 10.0.0.0/8 at B
    """
  expected = """
    Order: queue (one message at a time, oldest first)

    10.0.0.0/8 settles after 2 steps.
      A originates it
      B chooses [A]

    Then withdraw 10.0.0.0/8 at A (line 2)

    10.0.0.0/8 settles after 2 steps.
      A has no route
      B has no route

    Then originate 10.0.0.0/8 at B (line 3)

    10.0.0.0/8 settles after 2 steps.
      A chooses [B]
      B originates it

    11.0.0.0/8 settles after 2 steps.
      A originates it
      B chooses [A]
    """
  expect_report("-", input, 0, expected)
}

test "an event waits for its prefix to settle" with scenarios {
  input = samples.disagree_example() + "then cut A to B"
  _ = expect_ending("-", input, 3, "\nNot reached, since it hasn't settled: cut A to B (line 11)")
}

test "an event isn't run on a prefix that was given up on" with scenarios {
  input = "network A \{ originate ::/0 }; network B; link A to B; then cut A to B"
  expected = """
    Order: queue (one message at a time, oldest first)

    ::/0 is undecided: after 1 step it hasn't settled or been seen to repeat.

    Not reached, since it hasn't settled: cut A to B (line 1)
    """
  expect_report("- --max-steps 1", input, 4, expected)
}

test "a withdrawal in a full mesh has every step counted" with scenarios {
  var input = "network N0 \{ originate 192.0.2.0/24 }; then withdraw 192.0.2.0/24 at N0"
  var first = "", last = "\n  N0 has no route"
  for network in 1..20 {
    input += "\nnetwork N{network}"
    for other in 0..network { input += "; link N{network} to N{other}" }
    first += "\n  N{network} chooses [N0]"
    last += "\n  N{network} has no route"
  }

  expected = """
    Order: queue (one message at a time, oldest first)

    192.0.2.0/24 settles after 380 steps.
      N0 originates it{first}

    Then withdraw 192.0.2.0/24 at N0 (line 1)

    192.0.2.0/24 settles after 5,320 steps.{last}
    """
  expect_report("- --brief", input, 0, expected)
}

test "each link is cut and restored in turn, with expectations among the events" with scenarios {
  input = """
    order queue
    link N1 to N0
    link N2 to N1
    link N2 to N0
    link N3 to N1
    link N4 to N2
    link N4 to N1
    link N5 to N2
    link N5 to N1
    link N6 to N3
    link N6 to N2
    network N0 \{
      originate 10.0.0.0/24
    }
    network N1 \{
    }
    network N2 \{
    }
    network N3 \{
    }
    network N4 \{
    }
    network N5 \{
    }
    network N6 \{
      originate 10.0.1.0/24
    }
    always expect * to reach 10.0.0.0/23
    always expect N6 not to reach 10.0.0.0/24 via N3
    then cut N1 to N0
    then restore N1 to N0
    then cut N2 to N1
    then restore N2 to N1
    then cut N2 to N0
    then restore N2 to N0
    then cut N3 to N1
    then restore N3 to N1
    then cut N4 to N2
    then restore N4 to N2
    then cut N4 to N1
    then restore N4 to N1
    then cut N5 to N2
    then restore N5 to N2
    then cut N5 to N1
    then restore N5 to N1
    then cut N6 to N3
    expect N6 to reach 10.0.0.0/24 via N2
    then restore N6 to N3
    then cut N6 to N2
    expect N6 to reach 10.0.0.0/24 via N2
    then restore N6 to N2
    """
  expected = """
    Order: queue (one message at a time, oldest first)

    10.0.0.0/24 settles after 20 steps.
      N0 originates it
      N1 chooses [N0]
      N2 chooses [N0]
      N3 chooses [N1 N0]
      N4 chooses [N1 N0]
      N5 chooses [N1 N0]
      N6 chooses [N2 N0]

    Then cut N1 to N0 (line 30)

    10.0.0.0/24 settles after 12 steps.
      N1 chooses [N2 N0]
        before, it chose [N0]
      N3 chooses [N1 N2 N0]
        before, it chose [N1 N0]
      N4 chooses [N2 N0]
        before, it chose [N1 N0]
      N5 chooses [N2 N0]
        before, it chose [N1 N0]

    Then restore N1 to N0 (line 31)

    10.0.0.0/24 settles after 12 steps.
      N1 chooses [N0]
        before, it chose [N2 N0]
      N3 chooses [N1 N0]
        before, it chose [N1 N2 N0]
      N4 chooses [N1 N0]
        before, it chose [N2 N0]
      N5 chooses [N1 N0]
        before, it chose [N2 N0]

    Then cut N2 to N1 (line 32)

    10.0.0.0/24 settles after 2 steps, and no choice changes.

    Then restore N2 to N1 (line 33)

    10.0.0.0/24 settles after 2 steps, and no choice changes.

    Then cut N2 to N0 (line 34)

    10.0.0.0/24 settles after 8 steps.
      N2 chooses [N1 N0]
        before, it chose [N0]
      N6 chooses [N2 N1 N0]
        before, it chose [N2 N0]

    Then restore N2 to N0 (line 35)

    10.0.0.0/24 settles after 8 steps.
      N2 chooses [N0]
        before, it chose [N1 N0]
      N6 chooses [N2 N0]
        before, it chose [N2 N1 N0]

    Then cut N3 to N1 (line 36)

    10.0.0.0/24 settles after 3 steps.
      N3 chooses [N6 N2 N0]
        before, it chose [N1 N0]

    Then restore N3 to N1 (line 37)

    10.0.0.0/24 settles after 3 steps.
      N3 chooses [N1 N0]
        before, it chose [N6 N2 N0]

    Then cut N4 to N2 (line 38)

    10.0.0.0/24 settles after 2 steps, and no choice changes.

    Then restore N4 to N2 (line 39)

    10.0.0.0/24 settles after 2 steps, and no choice changes.

    Then cut N4 to N1 (line 40)

    10.0.0.0/24 settles after 3 steps.
      N4 chooses [N2 N0]
        before, it chose [N1 N0]

    Then restore N4 to N1 (line 41)

    10.0.0.0/24 settles after 3 steps.
      N4 chooses [N1 N0]
        before, it chose [N2 N0]

    Then cut N5 to N2 (line 42)

    10.0.0.0/24 settles after 2 steps, and no choice changes.

    Then restore N5 to N2 (line 43)

    10.0.0.0/24 settles after 2 steps, and no choice changes.

    Then cut N5 to N1 (line 44)

    10.0.0.0/24 settles after 3 steps.
      N5 chooses [N2 N0]
        before, it chose [N1 N0]

    Then restore N5 to N1 (line 45)

    10.0.0.0/24 settles after 3 steps.
      N5 chooses [N1 N0]
        before, it chose [N2 N0]

    Then cut N6 to N3 (line 46)

    10.0.0.0/24 settles after 2 steps, and no choice changes.

    Then restore N6 to N3 (line 48)

    10.0.0.0/24 settles after 2 steps, and no choice changes.

    Then cut N6 to N2 (line 49)

    10.0.0.0/24 settles after 3 steps.
      N6 chooses [N3 N1 N0]
        before, it chose [N2 N0]

    Then restore N6 to N2 (line 51)

    10.0.0.0/24 settles after 3 steps.
      N6 chooses [N2 N0]
        before, it chose [N3 N1 N0]

    10.0.1.0/24 settles after 20 steps.
      N0 chooses [N2 N6]
      N1 chooses [N2 N6]
      N2 chooses [N6]
      N3 chooses [N6]
      N4 chooses [N2 N6]
      N5 chooses [N2 N6]
      N6 originates it

    Then cut N1 to N0 (line 30)

    10.0.1.0/24 settles after 2 steps, and no choice changes.

    Then restore N1 to N0 (line 31)

    10.0.1.0/24 settles after 2 steps, and no choice changes.

    Then cut N2 to N1 (line 32)

    10.0.1.0/24 settles after 6 steps.
      N1 chooses [N3 N6]
        before, it chose [N2 N6]

    Then restore N2 to N1 (line 33)

    10.0.1.0/24 settles after 7 steps.
      N1 chooses [N2 N6]
        before, it chose [N3 N6]

    Then cut N2 to N0 (line 34)

    10.0.1.0/24 settles after 3 steps.
      N0 chooses [N1 N2 N6]
        before, it chose [N2 N6]

    Then restore N2 to N0 (line 35)

    10.0.1.0/24 settles after 4 steps.
      N0 chooses [N2 N6]
        before, it chose [N1 N2 N6]

    Then cut N3 to N1 (line 36)

    10.0.1.0/24 settles after 2 steps, and no choice changes.

    Then restore N3 to N1 (line 37)

    10.0.1.0/24 settles after 2 steps, and no choice changes.

    Then cut N4 to N2 (line 38)

    10.0.1.0/24 settles after 3 steps.
      N4 chooses [N1 N2 N6]
        before, it chose [N2 N6]

    Then restore N4 to N2 (line 39)

    10.0.1.0/24 settles after 3 steps.
      N4 chooses [N2 N6]
        before, it chose [N1 N2 N6]

    Then cut N4 to N1 (line 40)

    10.0.1.0/24 settles after 2 steps, and no choice changes.

    Then restore N4 to N1 (line 41)

    10.0.1.0/24 settles after 2 steps, and no choice changes.

    Then cut N5 to N2 (line 42)

    10.0.1.0/24 settles after 3 steps.
      N5 chooses [N1 N2 N6]
        before, it chose [N2 N6]

    Then restore N5 to N2 (line 43)

    10.0.1.0/24 settles after 3 steps.
      N5 chooses [N2 N6]
        before, it chose [N1 N2 N6]

    Then cut N5 to N1 (line 44)

    10.0.1.0/24 settles after 2 steps, and no choice changes.

    Then restore N5 to N1 (line 45)

    10.0.1.0/24 settles after 2 steps, and no choice changes.

    Then cut N6 to N3 (line 46)

    10.0.1.0/24 settles after 3 steps.
      N3 chooses [N1 N2 N6]
        before, it chose [N6]

    Then restore N6 to N3 (line 48)

    10.0.1.0/24 settles after 4 steps.
      N3 chooses [N6]
        before, it chose [N1 N2 N6]

    Then cut N6 to N2 (line 49)

    10.0.1.0/24 settles after 23 steps.
      N0 chooses [N1 N3 N6]
        before, it chose [N2 N6]
      N1 chooses [N3 N6]
        before, it chose [N2 N6]
      N2 chooses [N1 N3 N6]
        before, it chose [N6]
      N4 chooses [N1 N3 N6]
        before, it chose [N2 N6]
      N5 chooses [N1 N3 N6]
        before, it chose [N2 N6]

    Then restore N6 to N2 (line 51)

    10.0.1.0/24 settles after 18 steps.
      N0 chooses [N2 N6]
        before, it chose [N1 N3 N6]
      N1 chooses [N2 N6]
        before, it chose [N3 N6]
      N2 chooses [N6]
        before, it chose [N1 N3 N6]
      N4 chooses [N2 N6]
        before, it chose [N1 N3 N6]
      N5 chooses [N2 N6]
        before, it chose [N1 N3 N6]

    Expectations:
      Line 28 holds: always expect * to reach 10.0.0.0/23
      Line 29 fails after line 49: always expect N6 not to reach 10.0.0.0/24 via N3
        N6 to 10.0.0.0 visits N6 (10.0.0.0/24), N3 (10.0.0.0/24), N1 (10.0.0.0/24), N0 (10.0.0.0/24)
      Line 47 holds: expect N6 to reach 10.0.0.0/24 via N2
      Line 50 fails: expect N6 to reach 10.0.0.0/24 via N2
        N6 to 10.0.0.0 visits N6 (10.0.0.0/24), N3 (10.0.0.0/24), N1 (10.0.0.0/24), N0 (10.0.0.0/24)
    """
  expect_report("- --brief --changes", input, 5, expected)
}
