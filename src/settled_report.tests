// A settled network's choices, and the reasons for them.
import server/scenarios
import ./commands { expect_report }

test "ties, rival origins and rejections are explained" with scenarios {
  expect_report(
    "-",
    """
      network Z \{ originate ::/0 }
      network Y \{ originate ::/0; export \{ tag b, tag a } }
      network X
      network W \{ import \{ if tagged a then reject } }
      link X to Y, Z; link Y to W
      """,
    0,
    """
      Order: queue (one message at a time, oldest first)

      ::/0 settles after 5 steps.
        Z originates it
        Y originates it
          passes over [X Z] for its own route
        X chooses [Z]
          passes over [Y] (tagged a b) in a tie, since Z is declared first
            Y export, line 2: tag b, tag a
        W has no route
          rejects [Y] (tagged a b)
            Y export, line 2: tag b, tag a
            W import, line 4: if tagged a then reject
      """,
  )
}
