// A cycle's choices and messages. Its leaks are in cycle_leaks.tests.
import server/scenarios
import ./commands { expect_lines }
import ./samples

test "a choice in a cycle has the clauses of the offer that was read, not a later one"
    with scenarios {
  input = """
    network Home \{ originate ::/0 }
    network A \{ import \{ if from B then prefer 200 }; export \{ if from B and to C then tag far } }
    network B \{ import \{ if from A then prefer 200 } }
    network C \{ import \{ if tagged far then untag far } }
    link Home to A, B; link A to B, C
    """
  expected = """
      C keeps changing its mind
        it chooses [A Home]
        it chooses [A B Home]
          A export, line 2: if from B and to C then tag far
          C import, line 4: if tagged far then untag far

      Waiting after step 2, and again after step 4:
    """
  _ = expect_lines("- --order rounds", input, 3, expected)
}

test "a cycle's queue is shown oldest first, and not in declaration order" with scenarios {
  input = """
    network Home \{ originate ::/0 }
    {samples.ring_members("A C B")}
    {samples.ring_links}
    """
  expected = """
      Waiting after step 11, and again after step 29:
        B -> C: announce [B Home]
        A -> Home: announce [A B Home]
        A -> C: announce [A B Home]
        A -> B: announce [A B Home]

      The cycle:
      Step 12
        B -> C: announce [B Home]
    """
  _ = expect_lines("-", input, 3, expected)
}
