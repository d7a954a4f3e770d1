// What --trace shows of each step.
import server/scenarios
import ./commands { expect_ending, expect_report }
import ./samples

test "a trace shows announcements, refusals and withdrawals in order" with scenarios {
  input = """
    network Home \{ originate ::/0 }
    network A \{ import \{ if from B then prefer 200 }; export \{ if from B then reject } }
    network B \{ import \{ if from A then reject } }
    link Home to A, B; link A to B
    """
  expected = """
    Order: rounds (all waiting messages arrive at once)

    ::/0, step by step:
      Step 1
        Home -> A: announce [Home]
        Home -> B: announce [Home]
        A now chooses [Home]
        B now chooses [Home]
      Step 2
        A -> Home: announce [A Home], dropped as a loop
        A -> B: announce [A Home], rejected by line 3
        B -> Home: announce [B Home], dropped as a loop
        B -> A: announce [B Home]
        A now chooses [B Home] (preference 200)
      Step 3
        A -> Home: withdraw
        A -> B: withdraw

    ::/0 settles after 3 steps.
      Home originates it
      A chooses [B Home] (preference 200)
      B chooses [Home]
    """
  expect_report("- --order rounds --trace --brief", input, 0, expected)
}

test "a trace has the cycle's messages, even in a brief report" with scenarios {
  expected = """
      Step 3
        A -> Home: announce [A B Home], dropped as a loop
        A -> B: announce [A B Home], dropped as a loop
        B -> Home: announce [B A Home], dropped as a loop
        B -> A: announce [B A Home], dropped as a loop
        A now chooses [Home]
        B now chooses [Home]
    """
  report = expect_ending("- --brief --trace", samples.disagree_example(), 3, expected)
  expect not report.contains("import, line")
}

test "a trace stops where the cycle starts, and the cycle's steps follow the verdict"
    with scenarios {
  input = """
    order queue
    link Home to A, B; link A to B
    network Home \{ originate 192.0.2.0/24 }
    network A \{ import \{ if from B then prefer 200 } }
    network B \{ import \{ if from A then prefer 200 } }
    """
  expected = """
    Order: rounds (all waiting messages arrive at once)

    192.0.2.0/24, step by step:
      Step 1
        Home -> A: announce [Home]
        Home -> B: announce [Home]
        A now chooses [Home]
        B now chooses [Home]

    192.0.2.0/24 oscillates: the whole state after step 1 comes back after step 3.
      Home originates it
      A keeps changing its mind
        it chooses [Home]
        it chooses [B Home] (preference 200)
      B keeps changing its mind
        it chooses [Home]
        it chooses [A Home] (preference 200)

      Waiting after step 1, and again after step 3:
        A -> Home: announce [A Home]
        A -> B: announce [A Home]
        B -> Home: announce [B Home]
        B -> A: announce [B Home]

      The cycle:
      Step 2
        A -> Home: announce [A Home], dropped as a loop
        A -> B: announce [A Home]
        B -> Home: announce [B Home], dropped as a loop
        B -> A: announce [B Home]
        A now chooses [B Home] (preference 200)
        B now chooses [A Home] (preference 200)
      Step 3
        A -> Home: announce [A B Home], dropped as a loop
        A -> B: announce [A B Home], dropped as a loop
        B -> Home: announce [B A Home], dropped as a loop
        B -> A: announce [B A Home], dropped as a loop
        A now chooses [Home]
        B now chooses [Home]
    """
  expect_report("- --order rounds --brief --trace", input, 3, expected)
}
