// A settled network's choices, and the reasons for them.
import server/scenarios
import ./commands { expect_report }

test "ties, rival origins and rejections are explained" with scenarios {
  expect_report(
    "-",
    """
      network Z \{ originate ::/0 }
      network Y \{ originate ::/0; export \{ tag b, tag a } }
      network X
      network W \{ import \{ if tagged a then reject } }
      link X to Y, Z; link Y to W
      """,
    0,
    """
      Order: queue (one message at a time, oldest first)

      ::/0 settles after 5 steps.
        Z originates it
        Y originates it
          passes over [X Z] for its own route
        X chooses [Z]
          passes over [Y] (tagged a b) in a tie, since Z is declared first
            Y export, line 2: tag b, tag a
        W has no route
          rejects [Y] (tagged a b)
            Y export, line 2: tag b, tag a
            W import, line 4: if tagged a then reject
      """,
  )
}

test "a named policy's clauses are quoted with their own lines" with scenarios {
  input = """
    policy careful \{
      if not prefix within 192.0.0.0/16 then reject
      if path is [? * Home] and length > 3 then prefer 50, tag far
    }
    link Home to A, B; link C to A, B
    network Home \{ originate 192.0.2.0/24, 10.0.0.0/8; export \{ if to A then prepend 2 } }
    network A \{ import \{ use careful } }
    network B
    network C \{ import \{ use careful; if from B then untag far, accept } }
    """
  expected = """
    Order: queue (one message at a time, oldest first)

    192.0.2.0/24 settles after 8 steps.
      Home originates it
      A chooses [Home] (length 3)
          Home export, line 6: if to A then prepend 2
        passes over [C B Home] in a tie, since Home is declared first
      B chooses [Home]
      C chooses [B Home]
          C import, line 9: if from B then untag far, accept
        passes over [A Home] (preference 50, length 4, tagged far) for a higher preference
          C import, line 3: if path is [? * Home] and length > 3 then prefer 50, tag far

    10.0.0.0/8 settles after 4 steps.
      Home originates it
      A has no route
        rejects [Home] (length 3)
          Home export, line 6: if to A then prepend 2
          A import, line 2: if not prefix within 192.0.0.0/16 then reject
      B chooses [Home]
      C has no route
        rejects [B Home]
          C import, line 2: if not prefix within 192.0.0.0/16 then reject
    """
  expect_report("-", input, 0, expected)
}
