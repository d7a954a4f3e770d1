// Leaks in a settled network. Those in a cycle are in cycle_leaks.tests.
import server/scenarios
import ./commands { expect_ending, expect_report, run_parley }

test "a route leaks only from a peer or a provider, to a peer or a provider" with scenarios {
  source = each("customer of", "peer of", "provider of", "to")
  receiver = each("customer of", "peer of", "provider of", "to")
  is_leak = [source, receiver].all(link => link == "peer of" or link == "provider of")
  input = """
    network A \{ originate ::/0 }; network B; network C
    link A {source} B; link C {receiver} B
    """
  result = run_parley("-", input)
  expect result.stdout.count("Leak: ") == Int(is_leak) and Int(result.exit_code) == Int(is_leak)
}

test "a leak is reported even if its receiver rejects it" with scenarios {
  input = """
    network A \{ originate ::/0 }
    network B \{ export \{ tag oops } }
    network C \{ import \{ if length > 1 then reject } }
    link B customer of A; link B peer of C
    """
  expected = """
      Leak: B passes a route from its provider A to its peer C
        C rejects [B A] (tagged oops)
          B export, line 2: tag oops
          C import, line 3: if length > 1 then reject
    """
  _ = expect_ending("-", input, 1, expected)
}

test "a packet can pass through a leaker that isn't on its sender's chosen path" with scenarios {
  input = """
    order queue
    link Cloud customer of Backbone
    link Backbone peer of Metro
    link Mill customer of Backbone
    link Mill customer of Metro
    link School customer of Metro
    network Cloud \{
      originate 192.0.2.0/24
    }
    network Backbone \{
      export \{
        if from self or from customer or to customer then accept
        reject
      }
    }
    network Metro \{
      originate 0.0.0.0/0
      import \{
        if from customer then prefer 200
      }
      export \{
        if from self or from customer or to customer then accept
        reject
      }
    }
    network Mill \{
      export \{
        if from Metro then reject
      }
    }
    network School \{
      import \{
        if not prefix is 0.0.0.0/0 then reject
      }
    }
    expect School not to reach 192.0.2.0/24 via Mill
    """
  expected = """
    Order: queue (one message at a time, oldest first)

    192.0.2.0/24 settles after 11 steps.
      Cloud originates it
      Backbone chooses [Cloud]
      Metro chooses [Mill Backbone Cloud] (preference 200)
          Metro import, line 19: if from customer then prefer 200
        passes over [Backbone Cloud] for a higher preference
          Backbone export, line 12: if from self or from customer or to customer then accept
      Mill chooses [Backbone Cloud]
          Backbone export, line 12: if from self or from customer or to customer then accept
      School has no route
        rejects [Metro Mill Backbone Cloud]
          Metro export, line 22: if from self or from customer or to customer then accept
          School import, line 33: if not prefix is 0.0.0.0/0 then reject

      Leak: Mill passes a route from its provider Backbone to its provider Metro
        Metro admits [Mill Backbone Cloud] (preference 200)
          Mill export: no clause applies
          Metro import, line 19: if from customer then prefer 200
        for this prefix, it's on the chosen path of Metro

    0.0.0.0/0 settles after 7 steps.
      Cloud chooses [Backbone Metro]
          Backbone export, line 12: if from self or from customer or to customer then accept
      Backbone chooses [Metro]
          Metro export, line 22: if from self or from customer or to customer then accept
        isn't offered [Mill Metro]
          Mill export, line 28: if from Metro then reject
      Metro originates it
      Mill chooses [Metro]
          Metro export, line 22: if from self or from customer or to customer then accept
        passes over [Backbone Metro] for a shorter path
          Backbone export, line 12: if from self or from customer or to customer then accept
      School chooses [Metro]
          Metro export, line 22: if from self or from customer or to customer then accept

    Expectations:
      Line 36 fails: expect School not to reach 192.0.2.0/24 via Mill
        School to 192.0.2.0 visits School (0.0.0.0/0), Metro (192.0.2.0/24), Mill (192.0.2.0/24), Backbone (192.0.2.0/24), Cloud (192.0.2.0/24)
    """
  expect_report("-", input, 5, expected)
}

test "a leak can be on a chosen path that no packet takes" with scenarios {
  input = """
    order queue
    link L customer of Home
    link L customer of V
    link Home peer of V
    link W customer of V
    network Home \{
      originate 10.0.0.0/24, 10.0.0.0/25, 10.0.0.128/25
    }
    network L \{
      export \{
        if not prefix is 10.0.0.0/24 then reject
      }
    }
    network V \{
      import \{
        if from customer then prefer 200
      }
    }
    network W \{
    }
    expect * not to reach 10.0.0.0/24 via L
    """
  expected = """
    Order: queue (one message at a time, oldest first)

    10.0.0.0/24 settles after 8 steps.
      Home originates it
      L chooses [Home]
      V chooses [L Home] (preference 200)
          V import, line 16: if from customer then prefer 200
        passes over [Home] for a higher preference
      W chooses [V L Home]

      Leak: L passes a route from its provider Home to its provider V
        V admits [L Home] (preference 200)
          L export: no clause applies
          V import, line 16: if from customer then prefer 200
        for this prefix, it's on the chosen path of V, W

    10.0.0.0/25 settles after 6 steps.
      Home originates it
      L chooses [Home]
        passes over [V Home] for a shorter path
      V chooses [Home]
        isn't offered [L Home]
          L export, line 11: if not prefix is 10.0.0.0/24 then reject
      W chooses [V Home]

    10.0.0.128/25 settles after 6 steps.
      Home originates it
      L chooses [Home]
        passes over [V Home] for a shorter path
      V chooses [Home]
        isn't offered [L Home]
          L export, line 11: if not prefix is 10.0.0.0/24 then reject
      W chooses [V Home]

    Expectations:
      Line 21 holds: expect * not to reach 10.0.0.0/24 via L
    """
  expect_report("-", input, 1, expected)
}

test "an old leak is listed again, even if no choice changes" with scenarios {
  input = """
    order queue
    link L customer of Home
    link L customer of V
    link X to Home
    link X to L
    network Home \{
      originate 192.0.2.0/24
    }
    network L \{
    }
    network V \{
    }
    network X \{
    }
    then cut X to L
    """
  expected = """
    Order: queue (one message at a time, oldest first)

    192.0.2.0/24 settles after 8 steps.
      Home originates it
      L chooses [Home]
        passes over [X Home] for a shorter path
      V chooses [L Home]
      X chooses [Home]
        passes over [L Home] for a shorter path

      Leak: L passes a route from its provider Home to its provider V
        V admits [L Home]
          L export: no clause applies
        for this prefix, it's on the chosen path of V

    Then cut X to L (line 15)

    192.0.2.0/24 settles after 2 steps, and no choice changes.

      Leak: L passes a route from its provider Home to its provider V
        V admits [L Home]
          L export: no clause applies
        for this prefix, it's on the chosen path of V
    """
  expect_report("- --changes", input, 1, expected)
}

test "a leak is listed for as long as it lasts, even if no choice changes" with scenarios {
  input = """
    network Home \{ originate ::/0 }; network Mill; network Metro; network Idle
    link Home to Metro; link Mill customer of Home, Metro; link Idle to Home, Metro
    then cut Mill to Metro
    then restore Mill to Metro
    then cut Idle to Metro
    """
  expected = """
    Order: rounds (all waiting messages arrive at once)

    ::/0 settles after 2 steps.
      Home originates it
      Mill chooses [Home]
      Metro chooses [Home]
      Idle chooses [Home]

      Leak: Mill passes a route from its provider Home to its provider Metro

    Then cut Mill to Metro (line 3)

    ::/0 settles after 1 step, and no choice changes.

    Then restore Mill to Metro (line 4)

    ::/0 settles after 1 step, and no choice changes.

      Leak: Mill passes a route from its provider Home to its provider Metro

    Then cut Idle to Metro (line 5)

    ::/0 settles after 1 step, and no choice changes.

      Leak: Mill passes a route from its provider Home to its provider Metro
    """
  expect_report("- --changes --brief --order rounds", input, 1, expected)
}

test "events end a leak, start it again and change its source" with scenarios {
  input = """
    order turns Metro, Mill
    link Home to Metro
    link Home customer of Up
    link Mill customer of Home
    link Mill customer of Up
    link Mill customer of Metro
    network Home \{
      originate 192.0.2.0/24
    }
    network Up \{
    }
    network Mill \{
    }
    network Metro \{
    }
    then cut Mill to Metro
    then restore Mill to Metro
    then cut Mill to Home
    """
  expected = """
    Order: turns (each network in turn reads all its messages: Metro, Mill, Home, Up)

    192.0.2.0/24 settles after 7 steps.
      Home originates it
      Up chooses [Home]
      Mill chooses [Home]
      Metro chooses [Home]

      Leak: Mill passes a route from its provider Home to its provider Up
      Leak: Mill passes a route from its provider Home to its provider Metro

    Then cut Mill to Metro (line 16)

    192.0.2.0/24 settles after 2 steps, and no choice changes.

      Leak: Mill passes a route from its provider Home to its provider Up

    Then restore Mill to Metro (line 17)

    192.0.2.0/24 settles after 2 steps, and no choice changes.

      Leak: Mill passes a route from its provider Home to its provider Up
      Leak: Mill passes a route from its provider Home to its provider Metro

    Then cut Mill to Home (line 18)

    192.0.2.0/24 settles after 4 steps.
      Mill chooses [Up Home]
        before, it chose [Home]

      Leak: Mill passes a route from its provider Up to its provider Metro
    """
  expect_report("- --brief --changes", input, 1, expected)
}

test "a leak that passes before things settle isn't reported" with scenarios {
  input = """
    order rounds
    link Home peer of L
    link Home customer of C
    link C customer of L
    link L customer of V
    link M to V
    link M customer of W
    network Home \{
      originate 192.0.2.0/24
    }
    network C \{
    }
    network V \{
    }
    network L \{
      import \{
        if from customer then prefer 200
      }
    }
    network M \{
    }
    network W \{
    }
    """
  expected = """
    Order: rounds (all waiting messages arrive at once)

    192.0.2.0/24, step by step:
      Step 1
        Home -> C: announce [Home]
        Home -> L: announce [Home]
        C now chooses [Home]
        L now chooses [Home]
      Step 2
        C -> Home: announce [C Home], dropped as a loop
        C -> L: announce [C Home]
        L -> Home: announce [L Home], dropped as a loop
        L -> C: announce [L Home]
        L -> V: announce [L Home]
        V now chooses [L Home]
        L now chooses [C Home] (preference 200)
      Step 3
        V -> L: announce [V L Home], dropped as a loop
        V -> M: announce [V L Home]
        L -> Home: announce [L C Home], dropped as a loop
        L -> C: announce [L C Home], dropped as a loop
        L -> V: announce [L C Home]
        V now chooses [L C Home]
        M now chooses [V L Home]
      Step 4
        V -> L: announce [V L C Home], dropped as a loop
        V -> M: announce [V L C Home]
        M -> V: announce [M V L Home], dropped as a loop
        M -> W: announce [M V L Home]
        M now chooses [V L C Home]
        W now chooses [M V L Home]
      Step 5
        M -> V: announce [M V L C Home], dropped as a loop
        M -> W: announce [M V L C Home]
        W -> M: announce [W M V L Home], dropped as a loop
        W now chooses [M V L C Home]
      Step 6
        W -> M: announce [W M V L C Home], dropped as a loop

    192.0.2.0/24 settles after 6 steps.
      Home originates it
      C chooses [Home]
      V chooses [L C Home]
      L chooses [C Home] (preference 200)
      M chooses [V L C Home]
      W chooses [M V L C Home]
    """
  expect_report("- --brief --trace", input, 0, expected)
}
