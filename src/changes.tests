// What --changes lists after an event.
import server/scenarios
import ./commands { expect_report }
import ./samples

test "a changed choice has its reasons, and then the earlier choice" with scenarios {
  input = """
    order queue
    link Home to A
    link Home to B
    link A to B
    link A to C
    network Home \{
      originate 192.0.2.0/24
    }
    network A \{
      import \{
        if from Home then prefer 200
      }
    }
    network B \{
      export \{
        if to A then prepend 2, tag spare
      }
    }
    network C \{
    }
    then cut Home to A
    then restore Home to A
    """
  expected = """
    Order: queue (one message at a time, oldest first)

    192.0.2.0/24 settles after 8 steps.
      Home originates it
      A chooses [Home] (preference 200)
          A import, line 11: if from Home then prefer 200
        passes over [B Home] (length 4, tagged spare) for a higher preference
          B export, line 16: if to A then prepend 2, tag spare
      B chooses [Home]
        passes over [A Home] for a shorter path
      C chooses [A Home]

    Then cut Home to A (line 21)

    192.0.2.0/24 settles after 5 steps.
      A chooses [B Home] (length 4, tagged spare)
          B export, line 16: if to A then prepend 2, tag spare
        before, it chose [Home] (preference 200)
      C chooses [A B Home] (length 5, tagged spare)
        before, it chose [A Home]

    Then restore Home to A (line 22)

    192.0.2.0/24 settles after 5 steps.
      A chooses [Home] (preference 200)
          A import, line 11: if from Home then prefer 200
        passes over [B Home] (length 4, tagged spare) for a higher preference
          B export, line 16: if to A then prepend 2, tag spare
        before, it chose [B Home] (length 4, tagged spare)
      C chooses [A Home]
        before, it chose [A B Home] (length 5, tagged spare)
    """
  expect_report("- --changes", input, 0, expected)
}

test "leaks and expectations follow the changes in full" with scenarios {
  input = """
    order queue
    link Cloud customer of Backbone
    link Backbone peer of Metro
    link Mill customer of Backbone
    link Mill customer of Metro
    network Cloud \{
      originate 192.0.2.0/24
    }
    network Backbone \{
      export \{
        if from self or from customer or to customer then accept
        reject
      }
    }
    network Metro \{
      export \{
        if from self or from customer or to customer then accept
        reject
      }
    }
    network Mill \{
      export \{
        if from Metro then reject
      }
    }
    always expect * to reach 192.0.2.0/24 at Cloud
    always expect * not to reach 192.0.2.0/24 via Mill
    then cut Backbone to Metro
    """
  expected = """
    Order: queue (one message at a time, oldest first)

    192.0.2.0/24 settles after 7 steps.
      Cloud originates it
      Backbone chooses [Cloud]
      Metro chooses [Backbone Cloud]
      Mill chooses [Backbone Cloud]

      Leak: Mill passes a route from its provider Backbone to its provider Metro

    Then cut Backbone to Metro (line 28)

    192.0.2.0/24 settles after 2 steps.
      Metro chooses [Mill Backbone Cloud]
        before, it chose [Backbone Cloud]

      Leak: Mill passes a route from its provider Backbone to its provider Metro

    Expectations:
      Line 26 holds: always expect * to reach 192.0.2.0/24 at Cloud
      Line 27 fails after line 28: always expect * not to reach 192.0.2.0/24 via Mill
        Metro to 192.0.2.0 visits Metro (192.0.2.0/24), Mill (192.0.2.0/24), Backbone (192.0.2.0/24), Cloud (192.0.2.0/24)
    """
  expect_report("- --brief --changes", input, 5, expected)
}

test "an oscillation after an event lists every network" with scenarios {
  input = """
    order queue
    {samples.ring_links}
    network Home \{
    }
    {samples.ring_members()}
    network Far \{
      originate 192.0.2.0/24
    }
    then originate 192.0.2.0/24 at Home
    then cut Home to A
    """
  expected = """
    Order: queue (one message at a time, oldest first)

    192.0.2.0/24 settles after 0 steps.
      Home has no route
      A has no route
      B has no route
      C has no route
      Far originates it

    Then originate 192.0.2.0/24 at Home (line 28)

    192.0.2.0/24 oscillates: the whole state after step 12 comes back after step 30.
      Home originates it
      A keeps changing its mind
        it chooses [B Home] (preference 200)
        it chooses [Home]
      B keeps changing its mind
        it chooses [Home]
        it chooses [C Home] (preference 200)
      C keeps changing its mind
        it chooses [A Home] (preference 200)
        it chooses [Home]
      Far originates it

    Not reached, since it hasn't settled: cut Home to A (line 29)
    """
  expect_report("- --brief --changes", input, 3, expected)
}

test "a run that's given up on after an event lists no changes" with scenarios {
  input = """
    network A; network B; link A to B
    then originate ::/0 at A
    then cut A to B
    """
  expected = """
    Order: rounds (all waiting messages arrive at once)

    ::/0 settles after 0 steps.
      A has no route
      B has no route

    Then originate ::/0 at A (line 2)

    ::/0 is undecided: after 1 step it hasn't settled or been seen to repeat.

    Not reached, since it hasn't settled: cut A to B (line 3)
    """
  expect_report("- --changes --order rounds --max-steps 1", input, 4, expected)
}

test "an event that changes no choice gets one line" with scenarios {
  input = """
    order queue
    link Shop customer of Main
    link Shop customer of Backup
    link Backup customer of Transit
    link Transit peer of Main
    network Shop \{
      originate 192.0.2.0/24
      export \{
        if to Backup then tag last-resort
        if from self or from customer or to customer then accept
        reject
      }
    }
    network Main \{
      import \{
        if from customer then prefer 200
        if tagged last-resort then prefer 50, untag last-resort
      }
      export \{
        if from self or from customer or to customer then accept
        reject
      }
    }
    network Backup \{
      import \{
        if from customer then prefer 200
        if tagged last-resort then prefer 50, untag last-resort
      }
      export \{
        if from self or from customer or to customer then accept
        reject
      }
    }
    network Transit \{
      import \{
        if from customer then prefer 200
        if tagged last-resort then prefer 50, untag last-resort
      }
      export \{
        if from self or from customer or to customer then accept
        reject
      }
    }
    then cut Shop to Backup
    then restore Shop to Backup
    then cut Shop to Main
    then restore Shop to Main
    """
  expected = """
    Order: queue (one message at a time, oldest first)

    192.0.2.0/24 settles after 8 steps.
      Shop originates it
      Main chooses [Shop] (preference 200)
      Backup chooses [Shop] (preference 50)
      Transit chooses [Backup Shop] (preference 200)

    Then cut Shop to Backup (line 44)

    192.0.2.0/24 settles after 5 steps.
      Backup chooses [Transit Main Shop]
        before, it chose [Shop] (preference 50)
      Transit chooses [Main Shop]
        before, it chose [Backup Shop] (preference 200)

    Then restore Shop to Backup (line 45)

    192.0.2.0/24 settles after 2 steps, and no choice changes.

    Then cut Shop to Main (line 46)

    192.0.2.0/24 settles after 8 steps.
      Main chooses [Transit Backup Shop]
        before, it chose [Shop] (preference 200)
      Backup chooses [Shop] (preference 50)
        before, it chose [Transit Main Shop]
      Transit chooses [Backup Shop] (preference 200)
        before, it chose [Main Shop]

    Then restore Shop to Main (line 47)

    192.0.2.0/24 settles after 3 steps.
      Main chooses [Shop] (preference 200)
        before, it chose [Transit Backup Shop]
    """
  expect_report("- --brief --changes", input, 0, expected)
}

test "an origin that comes or goes has the choice from before the event" with scenarios {
  input = """
    order queue
    link A to B
    link B to C
    network A \{
      originate 192.0.2.0/24
    }
    network B \{
    }
    network C \{
    }
    then originate 198.51.100.0/24 at C
    then originate 192.0.2.0/24 at C
    then cut B to C
    then withdraw 192.0.2.0/24 at A
    """
  expected = """
    Order: queue (one message at a time, oldest first)

    192.0.2.0/24 settles after 4 steps.
      A originates it
      B chooses [A]
      C chooses [B A]

    Then originate 192.0.2.0/24 at C (line 12)

    192.0.2.0/24 settles after 1 step.
      C originates it
        before, it chose [B A]

    Then cut B to C (line 13)

    192.0.2.0/24 settles after 2 steps, and no choice changes.

    Then withdraw 192.0.2.0/24 at A (line 14)

    192.0.2.0/24 settles after 2 steps.
      A has no route
        before, it was an origin
      B has no route
        before, it chose [A]

    198.51.100.0/24 settles after 0 steps.
      A has no route
      B has no route
      C has no route

    Then originate 198.51.100.0/24 at C (line 11)

    198.51.100.0/24 settles after 4 steps.
      A chooses [B C]
        before, it had no route
      B chooses [C]
        before, it had no route
      C originates it
        before, it had no route

    Then cut B to C (line 13)

    198.51.100.0/24 settles after 4 steps.
      A has no route
        before, it chose [B C]
      B has no route
        before, it chose [C]
    """
  expect_report("- --brief --changes", input, 0, expected)
}

test "a trace has every message, even if no choice changes" with scenarios {
  input = """
    order queue
    link Home to A
    link A to B
    network Home \{
      originate 192.0.2.0/24
    }
    network A \{
    }
    network B \{
      import \{
        reject
      }
    }
    then cut A to B
    then cut Home to A
    then restore A to B
    """
  expected = """
    Order: queue (one message at a time, oldest first)

    192.0.2.0/24, step by step:
      Step 1
        Home -> A: announce [Home]
        A now chooses [Home]
      Step 2
        A -> Home: announce [A Home], dropped as a loop
      Step 3
        A -> B: announce [A Home], rejected by line 11

    192.0.2.0/24 settles after 3 steps.
      Home originates it
      A chooses [Home]
      B has no route

    Then cut A to B (line 14)

    192.0.2.0/24, step by step:
      Step 1
        A -> B: withdraw

    192.0.2.0/24 settles after 1 step, and no choice changes.

    Then cut Home to A (line 15)

    192.0.2.0/24, step by step:
      Step 1
        Home -> A: withdraw
        A now has no route
      Step 2
        A -> Home: withdraw

    192.0.2.0/24 settles after 2 steps.
      A has no route
        before, it chose [Home]

    Then restore A to B (line 16)

    192.0.2.0/24 settles after 0 steps, and no choice changes.
    """
  expect_report("- --brief --trace --changes", input, 0, expected)
}

// Returns a line for each of a hub's spokes from this number on, with its name in place of `S#`.
fn for_spokes(first: Int, line: Str) -> Text {
  List.filled_by(31 - first, at => line.replace("S#", "S{first + at}")).join("\n")
}

test "a hub's changes reach each of its 33 neighbors, as its policy allows" with scenarios {
  input = """
    order queue
    link Home to A
    link Home to Hub
    link A to Hub
    {for_spokes(0, "link S# to Hub")}
    network Home \{
      originate 192.0.2.0/24
    }
    network A \{
    }
    network Hub \{
      import \{
        if from A then prefer 200
      }
      export \{
        if to S0 and from A then reject
      }
    }
    {for_spokes(0, "network S# \{\n}")}
    then cut A to Hub
    then restore A to Hub
    """
  expected = """
    Order: queue (one message at a time, oldest first)

    192.0.2.0/24 settles after 67 steps.
      Home originates it
      A chooses [Home]
      Hub chooses [A Home] (preference 200)
      S0 has no route
    {for_spokes(1, "  S# chooses [Hub A Home]")}

    Then cut A to Hub (line 111)

    192.0.2.0/24 settles after 65 steps.
      Hub chooses [Home]
        before, it chose [A Home] (preference 200)
      S0 chooses [Hub Home]
        before, it had no route
    {for_spokes(1, "  S# chooses [Hub Home]\n    before, it chose [Hub A Home]")}

    Then restore A to Hub (line 112)

    192.0.2.0/24 settles after 65 steps.
      Hub chooses [A Home] (preference 200)
        before, it chose [Home]
      S0 has no route
        before, it chose [Hub Home]
    {for_spokes(1, "  S# chooses [Hub A Home]\n    before, it chose [Hub Home]")}
    """
  expect_report("- --brief --changes", input, 0, expected)
}
