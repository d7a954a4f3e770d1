// Leaks in a cycle, and which of its routes each is shown with.
import server/scenarios
import ./commands { expect_ending, expect_lines, expect_report }
import ./samples

test "leaks that come and go in a cycle are reported once each" with scenarios {
  input = samples.disagree_example()
    .replace("Home to", "Home provider of")
    .replace("A to B", "A peer of B")
  expected = """
      Leak: A passes a route from its provider Home to its peer B
      Leak: B passes a route from its provider Home to its peer A
    """
  _ = expect_ending("- --brief", input, 3, "\n{expected}")
}

test "a leak whose path changes in a cycle is shown once, as it is at the start" with scenarios {
  input = """
    {samples.disagree}
    network C; network D; link C customer of A, D
    """
  expected = """
        it chooses [C A Home]
        it chooses [C A B Home]

      Leak: C passes a route from its provider A to its provider D
        D admits [C A Home]
          C export: no clause applies

      Waiting after step 3, and again after step 5:
    """
  _ = expect_lines("- --order rounds", input, 3, expected)
}

test "a leak that starts partway through a cycle is shown with its first route" with scenarios {
  input = """
    network Home \{ originate ::/0 }
    network A
    network B \{ import \{ if from C then prefer 200 } }
    network C \{ import \{ if from D then prefer 200 } }
    network D \{ import \{ if from B then prefer 200 } }
    link Home to B, C, D; link B peer of A, C; link D to B, C
    """
  expected = """
      Leak: B passes a route from its peer C to its peer A
        A admits [B C Home]
          B export: no clause applies

      Waiting after step 2, and again after step 5:
    """
  report = expect_lines("- --order rounds", input, 3, expected)
  expect report.contains("    B -> A: announce [B C D Home]\n")
}

test "a leak in a cycle is reported even if it's always replaced before it's read" with scenarios {
  is_wary = each(false, true)
  filter = if is_wary { "if path is [D B Home] then reject" } else { "" }
  input = """
    network Home \{ originate ::/0 }
    network A \{ import \{ if from B then prefer 200; {filter} } }
    network B \{ import \{ if from D then prefer 200 } }
    network C \{ import \{ if path is [B Home] then prefer 200 } }
    network D
    link Home to A, B, C; link A to B, C; link C to B, D; link D peer of A, B
    """
  expected = """
      Leak: D passes a route from its peer A to its peer B
        B admits [D A Home] (preference 200)
          D export: no clause applies
          B import, line 3: if from D then prefer 200
      Leak: D passes a route from its peer B to its peer A
        A would {if is_wary { "reject" } else { "admit" }} [D B Home], but it's replaced before it's read
          D export: no clause applies
    {if is_wary { "      A import, line 2: {filter}\n" } else { "" }}
      Waiting after step 22, and again after step 52:
    """
  report = expect_lines("-", input, 3, expected)
  expect report.contains("    D -> A: announce [D B Home]\n    D -> B: ")
}

test "a leak isn't shown as rejected if a later route of it is admitted" with scenarios {
  input = """
    order turns A, B, C
    {samples.ring_links}
    link L customer of A
    link L customer of V
    network Home \{
      originate 192.0.2.0/24
    }
    {samples.ring_members()}
    network L \{
    }
    network V \{
      import \{
        if not path has B then reject
      }
    }
    """
  expected = """
    Order: turns (each network in turn reads all its messages: A, B, C, Home, L, V)

    192.0.2.0/24 oscillates: the whole state after step 8 comes back after step 30.
      Home originates it
      A keeps changing its mind
        it chooses [B Home] (preference 200)
          A import, line 15: if path is [B Home] then prefer 200
        it chooses [Home]
      B keeps changing its mind
        it chooses [Home]
        it chooses [C Home] (preference 200)
          B import, line 20: if path is [C Home] then prefer 200
      C keeps changing its mind
        it chooses [A Home] (preference 200)
          C import, line 25: if path is [A Home] then prefer 200
        it chooses [Home]
      L keeps changing its mind
        it chooses [A Home]
        it chooses [A B Home]
      V keeps changing its mind
        it has no route
        it chooses [L A B Home]

      Leak: L passes a route from its provider A to its provider V
        V admits [L A B Home]
          L export: no clause applies

      Waiting after step 8, and again after step 30:
        A -> Home: announce [A B Home]
        A -> C: announce [A B Home]
        A -> L: announce [A B Home]

      The cycle:
      Step 9
        A -> C: announce [A B Home]
        C now chooses [Home]
      Step 10
        A -> Home: announce [A B Home], dropped as a loop
        C -> Home: announce [C Home], dropped as a loop
      Step 11
        A -> L: announce [A B Home]
        L now chooses [A B Home]
      Step 12
        L -> V: announce [L A B Home]
        V now chooses [L A B Home]
      Step 13
        C -> A: announce [C Home]
        L -> A: announce [L A B Home], dropped as a loop
      Step 14
        C -> B: announce [C Home]
        B now chooses [C Home] (preference 200)
      Step 15
        B -> C: announce [B C Home], dropped as a loop
      Step 16
        B -> Home: announce [B C Home], dropped as a loop
      Step 17
        V -> L: announce [V L A B Home], dropped as a loop
      Step 18
        B -> A: announce [B C Home]
        A now chooses [Home]
      Step 19
        A -> B: announce [A Home]
      Step 20
        A -> C: announce [A Home]
        C now chooses [A Home] (preference 200)
      Step 21
        A -> Home: announce [A Home], dropped as a loop
        C -> Home: announce [C A Home], dropped as a loop
      Step 22
        A -> L: announce [A Home]
        L now chooses [A Home]
      Step 23
        L -> V: announce [L A Home], rejected by line 32
        V now has no route
      Step 24
        C -> A: announce [C A Home], dropped as a loop
        L -> A: announce [L A Home], dropped as a loop
      Step 25
        C -> B: announce [C A Home]
        B now chooses [Home]
      Step 26
        B -> C: announce [B Home]
      Step 27
        B -> Home: announce [B Home], dropped as a loop
      Step 28
        V -> L: withdraw
      Step 29
        B -> A: announce [B Home]
        A now chooses [B Home] (preference 200)
      Step 30
        A -> B: announce [A B Home], dropped as a loop
    """
  expect_report("-", input, 3, expected)
}

test "each leak has its first admitted route, or else its first" with scenarios {
  input = """
    order turns A, B, C
    {samples.ring_links}
    link L customer of A
    link L customer of U
    link L customer of V
    link L customer of W
    link L customer of X
    network Home \{
      originate 192.0.2.0/24
    }
    {samples.ring_members()}
    network L \{
    }
    network U \{
      import \{
        if path has B then reject
      }
    }
    network V \{
      import \{
        if length <= 3 then reject
      }
    }
    network W \{
      import \{
        if from customer then reject
      }
    }
    network X \{
    }
    """
  expected = """
    Order: turns (each network in turn reads all its messages: A, B, C, Home, L, U, V, W, X)

    192.0.2.0/24 oscillates: the whole state after step 14 comes back after step 42.
      Home originates it
      A keeps changing its mind
        it chooses [B Home] (preference 200)
          A import, line 18: if path is [B Home] then prefer 200
        it chooses [Home]
      B keeps changing its mind
        it chooses [Home]
        it chooses [C Home] (preference 200)
          B import, line 23: if path is [C Home] then prefer 200
      C keeps changing its mind
        it chooses [Home]
        it chooses [A Home] (preference 200)
          C import, line 28: if path is [A Home] then prefer 200
      L keeps changing its mind
        it chooses [A B Home]
        it chooses [A Home]
      U keeps changing its mind
        it chooses [L A Home]
        it has no route
      V keeps changing its mind
        it has no route
        it chooses [L A B Home]
      W has no route
      X keeps changing its mind
        it chooses [L A Home]
        it chooses [L A B Home]

      Leak: L passes a route from its provider A to its provider U
        U admits [L A Home]
          L export: no clause applies
      Leak: L passes a route from its provider A to its provider V
        V admits [L A B Home]
          L export: no clause applies
      Leak: L passes a route from its provider A to its provider W
        W rejects [L A Home]
          L export: no clause applies
          W import, line 45: if from customer then reject
      Leak: L passes a route from its provider A to its provider X
        X admits [L A Home]
          L export: no clause applies

      Waiting after step 14, and again after step 42:
        C -> A: announce [C Home]
        C -> B: announce [C Home]
        L -> A: announce [L A B Home]
        L -> U: announce [L A B Home]
        L -> V: announce [L A B Home]
        L -> W: announce [L A B Home]
        L -> X: announce [L A B Home]

      The cycle:
      Step 15
        L -> U: announce [L A B Home], rejected by line 35
        U now has no route
      Step 16
        L -> V: announce [L A B Home]
        V now chooses [L A B Home]
      Step 17
        L -> W: announce [L A B Home], rejected by line 45
      Step 18
        L -> X: announce [L A B Home]
        X now chooses [L A B Home]
      Step 19
        C -> A: announce [C Home]
        L -> A: announce [L A B Home], dropped as a loop
      Step 20
        C -> B: announce [C Home]
        B now chooses [C Home] (preference 200)
      Step 21
        B -> C: announce [B C Home], dropped as a loop
      Step 22
        B -> Home: announce [B C Home], dropped as a loop
      Step 23
        U -> L: withdraw
        V -> L: announce [V L A B Home], dropped as a loop
        X -> L: announce [X L A B Home], dropped as a loop
      Step 24
        B -> A: announce [B C Home]
        A now chooses [Home]
      Step 25
        A -> B: announce [A Home]
      Step 26
        A -> C: announce [A Home]
        C now chooses [A Home] (preference 200)
      Step 27
        A -> Home: announce [A Home], dropped as a loop
        C -> Home: announce [C A Home], dropped as a loop
      Step 28
        A -> L: announce [A Home]
        L now chooses [A Home]
      Step 29
        L -> U: announce [L A Home]
        U now chooses [L A Home]
      Step 30
        L -> V: announce [L A Home], rejected by line 40
        V now has no route
      Step 31
        L -> W: announce [L A Home], rejected by line 45
      Step 32
        L -> X: announce [L A Home]
        X now chooses [L A Home]
      Step 33
        C -> A: announce [C A Home], dropped as a loop
        L -> A: announce [L A Home], dropped as a loop
      Step 34
        C -> B: announce [C A Home]
        B now chooses [Home]
      Step 35
        B -> C: announce [B Home]
      Step 36
        B -> Home: announce [B Home], dropped as a loop
      Step 37
        U -> L: announce [U L A Home], dropped as a loop
        V -> L: withdraw
        X -> L: announce [X L A Home], dropped as a loop
      Step 38
        B -> A: announce [B Home]
        A now chooses [B Home] (preference 200)
      Step 39
        A -> B: announce [A B Home], dropped as a loop
      Step 40
        A -> C: announce [A B Home]
        C now chooses [Home]
      Step 41
        A -> Home: announce [A B Home], dropped as a loop
        C -> Home: announce [C Home], dropped as a loop
      Step 42
        A -> L: announce [A B Home]
        L now chooses [A B Home]
    """
  expect_report("-", input, 3, expected)
}

test "a leak that's never read has the first route that would be admitted" with scenarios {
  input = """
    network Home \{ originate ::/0 }
    network A \{ import \{ if from B then prefer 200 } }
    network B \{ import \{ if from C then prefer 200; if length == 3 then reject } }
    network C \{ import \{ if path is [A Home] or from L then prefer 200 } }
    network L \{ import \{ if path has B then reject } }
    network V \{ import \{ if not path has L then reject } }
    link Home peer of A, B, C; link A peer of B, C; link B peer of C
    link L peer of A, B, C; link V peer of B, C
    """
  expected = """
      Leak: L passes a route from its peer C to its peer B
        B would admit [L C A Home], but it's replaced before it's read
          L export: no clause applies
    """
  _ = expect_lines("-", input, 3, expected)
}

test "a leak is shown as rejected if its only admissible route is never read" with scenarios {
  input = """
    network Home \{ originate ::/0 }
    {samples.ring_members()}
    network V \{ import \{ if not path has B then reject } }
    network L \{ import \{ if length == 4 then reject } }
    link Home peer of A, B, C; link A peer of B, C; link B peer of C; link L peer of A, C, V
    """
  expected = """
      Leak: L passes a route from its peer A to its peer V
        V rejects [L A Home]
    """
  _ = expect_lines("-", input, 3, expected)
}

test "a leak that's never read is listed after one that is, in a full report" with scenarios {
  input = """
    order queue
    link Home to A
    link Home to B
    link Home to C
    link A to B
    link A to C
    link C to B
    link C to D
    link D peer of A
    link D peer of B
    network Home \{
      originate 192.0.2.0/24
    }
    network A \{
      import \{
        if from B then prefer 200
      }
    }
    network B \{
      import \{
        if from D then prefer 200
      }
    }
    network C \{
      import \{
        if path is [B Home] then prefer 200
      }
    }
    network D \{
    }
    """
  expected = """
    Order: queue (one message at a time, oldest first)

    192.0.2.0/24 oscillates: the whole state after step 22 comes back after step 52.
      Home originates it
      A keeps changing its mind
        it chooses [B Home] (preference 200)
          A import, line 16: if from B then prefer 200
        it chooses [Home]
      B keeps changing its mind
        it chooses [D A Home] (preference 200)
          B import, line 21: if from D then prefer 200
        it chooses [Home]
      C keeps changing its mind
        it chooses [B Home] (preference 200)
          C import, line 26: if path is [B Home] then prefer 200
        it chooses [Home]
      D keeps changing its mind
        it chooses [B Home]
        it chooses [A B Home]
        it chooses [A Home]

      Leak: D passes a route from its peer A to its peer B
        B admits [D A Home] (preference 200)
          D export: no clause applies
          B import, line 21: if from D then prefer 200
      Leak: D passes a route from its peer B to its peer A
        A would admit [D B Home], but it's replaced before it's read
          D export: no clause applies

      Waiting after step 22, and again after step 52:
        B -> Home: announce [B D A Home]
        B -> A: announce [B D A Home]
        B -> C: announce [B D A Home]
        B -> D: announce [B D A Home]
        D -> A: announce [D B Home]
        D -> B: announce [D B Home]
        D -> C: announce [D B Home]

      The cycle:
      Step 23
        B -> Home: announce [B D A Home], dropped as a loop
      Step 24
        B -> A: announce [B D A Home], dropped as a loop
        A now chooses [Home]
      Step 25
        B -> C: announce [B D A Home]
        C now chooses [Home]
      Step 26
        B -> D: announce [B D A Home], dropped as a loop
        D now chooses [A B Home]
      Step 27
        D -> A: announce [D A B Home], dropped as a loop
      Step 28
        D -> B: announce [D A B Home], dropped as a loop
        B now chooses [Home]
      Step 29
        D -> C: announce [D A B Home]
      Step 30
        A -> Home: announce [A Home], dropped as a loop
      Step 31
        A -> B: announce [A Home]
      Step 32
        A -> C: announce [A Home]
      Step 33
        A -> D: announce [A Home]
        D now chooses [A Home]
      Step 34
        C -> Home: announce [C Home], dropped as a loop
      Step 35
        C -> A: announce [C Home]
      Step 36
        C -> B: announce [C Home]
      Step 37
        C -> D: announce [C Home]
      Step 38
        B -> Home: announce [B Home], dropped as a loop
      Step 39
        B -> A: announce [B Home]
        A now chooses [B Home] (preference 200)
      Step 40
        B -> C: announce [B Home]
        C now chooses [B Home] (preference 200)
      Step 41
        B -> D: announce [B Home]
      Step 42
        D -> A: announce [D A Home], dropped as a loop
      Step 43
        D -> B: announce [D A Home]
        B now chooses [D A Home] (preference 200)
      Step 44
        D -> C: announce [D A Home]
      Step 45
        A -> Home: announce [A B Home], dropped as a loop
      Step 46
        A -> B: announce [A B Home], dropped as a loop
      Step 47
        A -> C: announce [A B Home]
      Step 48
        A -> D: announce [A B Home]
        D now chooses [B Home]
      Step 49
        C -> Home: announce [C B Home], dropped as a loop
      Step 50
        C -> A: announce [C B Home]
      Step 51
        C -> B: announce [C B Home], dropped as a loop
      Step 52
        C -> D: announce [C B Home]
    """
  expect_report("-", input, 3, expected)
}
