// These tests run the real main on a simulated machine.
import server/scenarios { CommandResult, run_command }
import ./commands { expect_ending, expect_lines, expect_refusal, expect_report, run_parley }

const tour: [u8] = embed "../examples/tour.routes"
const tour_report: [u8] = embed "../examples/tour.out"
const disagree: [u8] = embed "../examples/disagree.routes"

fn with_parley(scene: fn()) {
  scenarios.run(main, autostart: false, files: [("tour", tour), ("disagree", disagree)], scene)
}

test "a settled network's paths come with the clauses responsible" with scenarios {
  with_parley(() => {
    expect run_command("tour") == CommandResult { stdout: tour_report.utf8_lossy() }
  })
}

test "the command line can overrule the file's order" with scenarios {
  with_parley(() => {
    expect run_command("disagree --order turns --brief") == CommandResult {
      stdout: """
        Order: turns (each network in turn reads all its messages: Home, A, B)

        192.0.2.0/24 settles after 4 steps.
          Home originates it
          A chooses [Home]
          B chooses [A Home] (preference 200)

        """,
    }
  })
}

test "ties, rival origins and rejections are explained" with scenarios {
  expect_report(
    "-",
    """
      network Z \{ originate ::/0 }
      network Y \{ originate ::/0; export \{ tag b, tag a } }
      network X
      network W \{ import \{ if tagged a then reject } }
      link X to Y, Z; link Y to W
      """,
    0,
    """
      Order: queue (one message at a time, oldest first)

      ::/0 settles after 5 steps.
        Z originates it
        Y originates it
          passes over [X Z] for its own route
        X chooses [Z]
          passes over [Y] (tagged a b) in a tie, since Z is declared first
            Y export, line 2: tag b, tag a
        W has no route
          rejects [Y] (tagged a b)
            Y export, line 2: tag b, tag a
            W import, line 4: if tagged a then reject
      """,
  )
}

test "each prefix has its own verdict" with scenarios {
  expect_report(
    "- --brief --max-steps 1",
    """
      network A \{ originate 10.0.0.0/8, 11.0.0.0/8 }
      network B \{ import \{ if prefix is 11.0.0.0/8 then reject } }
      link A to B
      """,
    4,
    """
      Order: queue (one message at a time, oldest first)

      10.0.0.0/8 is undecided: after 1 step it hasn't settled or been seen to repeat.

      11.0.0.0/8 settles after 1 step.
        A originates it
        B has no route
      """,
  )
}

test "bad input is refused before anything is printed" with scenarios {
  input = "network A \{ originate ::/0 }\nlink A to B"
  expect_refusal("-", input, "parley: -:2:11: there's no network called B")
  expect_refusal("-", [0xff], "parley: -:1:1: unexpected character U+FFFD")
  expect_refusal("missing", "", "parley: missing: no such file or folder")
  with_parley(() => {
    expect run_command(each("", "tour --order any", "tour --max-steps -1")).exit_code == 2
  })
}

test "a trace shows announcements, refusals and withdrawals in order" with scenarios {
  input = """
    network Home \{ originate ::/0 }
    network A \{ import \{ if from B then prefer 200 }; export \{ if from B then reject } }
    network B \{ import \{ if from A then reject } }
    link Home to A, B; link A to B
    """
  expected = """
    Order: rounds (all waiting messages arrive at once)

    ::/0, step by step:
      Step 1
        Home -> A: announce [Home]
        Home -> B: announce [Home]
        A now chooses [Home]
        B now chooses [Home]
      Step 2
        A -> Home: announce [A Home], dropped as a loop
        A -> B: announce [A Home], rejected by line 3
        B -> Home: announce [B Home], dropped as a loop
        B -> A: announce [B Home]
        A now chooses [B Home] (preference 200)
      Step 3
        A -> Home: withdraw
        A -> B: withdraw

    ::/0 settles after 3 steps.
      Home originates it
      A chooses [B Home] (preference 200)
      B chooses [Home]
    """
  expect_report("- --order rounds --trace --brief", input, 0, expected)
}

test "a choice in a cycle has the clauses of the offer that was read, not a later one"
    with scenarios {
  input = """
    network Home \{ originate ::/0 }
    network A \{ import \{ if from B then prefer 200 }; export \{ if from B and to C then tag far } }
    network B \{ import \{ if from A then prefer 200 } }
    network C \{ import \{ if tagged far then untag far } }
    link Home to A, B; link A to B, C
    """
  expected = """
      C keeps changing its mind
        it chooses [A Home]
        it chooses [A B Home]
          A export, line 2: if from B and to C then tag far
          C import, line 4: if tagged far then untag far

      Waiting after step 2, and again after step 4:
    """
  _ = expect_lines("- --order rounds", input, 3, expected)
}

test "a route leaks only from a peer or a provider, to a peer or a provider" with scenarios {
  source = each("customer of", "peer of", "provider of", "to")
  receiver = each("customer of", "peer of", "provider of", "to")
  is_leak = [source, receiver].all(link => link == "peer of" or link == "provider of")
  input = """
    network A \{ originate ::/0 }; network B; network C
    link A {source} B; link C {receiver} B
    """
  result = run_parley("-", input)
  expect result.stdout.count("Leak: ") == Int(is_leak) and Int(result.exit_code) == Int(is_leak)
}

test "a leak is reported even if its receiver rejects it" with scenarios {
  input = """
    network A \{ originate ::/0 }
    network B \{ export \{ tag oops } }
    network C \{ import \{ if length > 1 then reject } }
    link B customer of A; link B peer of C
    """
  expected = """
      Leak: B passes a route from its provider A to its peer C
        C rejects [B A] (tagged oops)
          B export, line 2: tag oops
          C import, line 3: if length > 1 then reject
    """
  _ = expect_ending("-", input, 1, expected)
}

test "leaks that come and go in a cycle are reported once each" with scenarios {
  input =
    disagree.utf8_lossy().replace("Home to", "Home provider of").replace("A to B", "A peer of B")
  expected = """
      Leak: A passes a route from its provider Home to its peer B
      Leak: B passes a route from its provider Home to its peer A
    """
  _ = expect_ending("- --brief", input, 3, "\n{expected}")
}

test "an origin can move, and only its own prefix is run again" with scenarios {
  input = """
    network A \{ originate 10.0.0.0/8, 11.0.0.0/8 }; network B; link A to B
    then withdraw 10.0.0.0/8 at A
    then originate 10.0.0.0/8 at B
    """
  expected = """
    Order: queue (one message at a time, oldest first)

    10.0.0.0/8 settles after 2 steps.
      A originates it
      B chooses [A]

    Then withdraw 10.0.0.0/8 at A (line 2)

    10.0.0.0/8 settles after 2 steps.
      A has no route
      B has no route

    Then originate 10.0.0.0/8 at B (line 3)

    10.0.0.0/8 settles after 2 steps.
      A chooses [B]
      B originates it

    11.0.0.0/8 settles after 2 steps.
      A originates it
      B chooses [A]
    """
  expect_report("-", input, 0, expected)
}

test "an event waits for its prefix to settle" with scenarios {
  input = disagree.utf8_lossy() + "then cut A to B"
  _ = expect_ending("-", input, 3, "\nNot reached, since it hasn't settled: cut A to B (line 11)")
}

test "an event isn't run on a prefix that was given up on" with scenarios {
  input = "network A \{ originate ::/0 }; network B; link A to B; then cut A to B"
  expected = """
    Order: queue (one message at a time, oldest first)

    ::/0 is undecided: after 1 step it hasn't settled or been seen to repeat.

    Not reached, since it hasn't settled: cut A to B (line 1)
    """
  expect_report("- --max-steps 1", input, 4, expected)
}

test "an oscillation outranks giving up on another prefix" with scenarios {
  var input = disagree.utf8_lossy() + "network N0 \{ originate ::/0 }\n"
  for id in 1..10 { input += "network N{id}; link N{id} to N{id - 1}\n" }

  result = run_parley("- --order rounds --max-steps 9", input)
  expect result.stdout.contains("192.0.2.0/24 oscillates")
    and result.stdout.contains("::/0 is undecided")
  expect result.exit_code == 3
}

test "a cycle's queue is shown oldest first, and not in declaration order" with scenarios {
  input = """
    network Home \{ originate ::/0 }
    network A \{ import \{ if path is [B Home] then prefer 200 } }
    network C \{ import \{ if path is [A Home] then prefer 200 } }
    network B \{ import \{ if path is [C Home] then prefer 200 } }
    link Home to A, B, C; link A to B, C; link B to C
    """
  expected = """
      Waiting after step 11, and again after step 29:
        B -> C: announce [B Home]
        A -> Home: announce [A B Home]
        A -> C: announce [A B Home]
        A -> B: announce [A B Home]

      The cycle:
      Step 12
        B -> C: announce [B Home]
    """
  _ = expect_lines("-", input, 3, expected)
}

test "a leak whose path changes in a cycle is shown once, as it is at the start" with scenarios {
  input = """
    network Home \{ originate ::/0 }
    network A \{ import \{ if from B then prefer 200 } }
    network B \{ import \{ if from A then prefer 200 } }
    network C; network D
    link Home to A, B; link A to B; link C customer of A, D
    """
  expected = """
        it chooses [C A Home]
        it chooses [C A B Home]

      Leak: C passes a route from its provider A to its provider D
        D admits [C A Home]
          C export: no clause applies

      Waiting after step 3, and again after step 5:
    """
  _ = expect_lines("- --order rounds", input, 3, expected)
}

test "a leak in a cycle is reported even if it's always replaced before it's read" with scenarios {
  is_wary = each(false, true)
  filter = if is_wary { "if path is [D B Home] then reject" } else { "" }
  input = """
    network Home \{ originate ::/0 }
    network A \{ import \{ if from B then prefer 200; {filter} } }
    network B \{ import \{ if from D then prefer 200 } }
    network C \{ import \{ if path is [B Home] then prefer 200 } }
    network D
    link Home to A, B, C; link A to B, C; link C to B, D; link D peer of A, B
    """
  expected = """
      Leak: D passes a route from its peer A to its peer B
        B admits [D A Home] (preference 200)
          D export: no clause applies
          B import, line 3: if from D then prefer 200
      Leak: D passes a route from its peer B to its peer A
        A would {if is_wary { "reject" } else { "admit" }} [D B Home], but it's replaced before it's read
          D export: no clause applies
    {if is_wary { "      A import, line 2: {filter}\n" } else { "" }}
      Waiting after step 22, and again after step 52:
    """
  report = expect_lines("-", input, 3, expected)
  expect report.contains("    D -> A: announce [D B Home]\n    D -> B: ")
}

test "a trace has the cycle's messages, even in a brief report" with scenarios {
  expected = """
      Step 3
        A -> Home: announce [A B Home], dropped as a loop
        A -> B: announce [A B Home], dropped as a loop
        B -> Home: announce [B A Home], dropped as a loop
        B -> A: announce [B A Home], dropped as a loop
        A now chooses [Home]
        B now chooses [Home]
    """
  report = expect_ending("- --brief --trace", disagree.utf8_lossy(), 3, expected)
  expect not report.contains("import, line")
}

test "a comment can't hide the lines after a lone carriage return" with scenarios {
  input = "network A \{ originate ::/0 }  # café\rnetwork B; link A to B\r"
  expect_refusal("-", input, "parley: -:1:37: unexpected character U+000D")
}

test "a leak that starts partway through a cycle is shown with its first route" with scenarios {
  input = """
    network Home \{ originate ::/0 }
    network A
    network B \{ import \{ if from C then prefer 200 } }
    network C \{ import \{ if from D then prefer 200 } }
    network D \{ import \{ if from B then prefer 200 } }
    link Home to B, C, D; link B peer of A, C; link D to B, C
    """
  expected = """
      Leak: B passes a route from its peer C to its peer A
        A admits [B C Home]
          B export: no clause applies

      Waiting after step 2, and again after step 5:
    """
  report = expect_lines("- --order rounds", input, 3, expected)
  expect report.contains("    B -> A: announce [B C D Home]\n")
}

test "a withdrawal in a full mesh has every step counted" with scenarios {
  var input = "network N0 \{ originate 192.0.2.0/24 }; then withdraw 192.0.2.0/24 at N0"
  var first = "", last = "\n  N0 has no route"
  for network in 1..20 {
    input += "\nnetwork N{network}"
    for other in 0..network { input += "; link N{network} to N{other}" }
    first += "\n  N{network} chooses [N0]"
    last += "\n  N{network} has no route"
  }

  expected = """
    Order: queue (one message at a time, oldest first)

    192.0.2.0/24 settles after 380 steps.
      N0 originates it{first}

    Then withdraw 192.0.2.0/24 at N0 (line 1)

    192.0.2.0/24 settles after 5,320 steps.{last}
    """
  expect_report("- --brief", input, 0, expected)
}
