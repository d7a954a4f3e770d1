// The report's section on expectations.
import server/scenarios
import ./commands { expect_refusal, expect_report, run_parley }
import ./samples

fn is_expectation(line: Str) -> Bool { line.starts_with("always ") or line.contains(" to reach ") }

// Expects this exit code and this section, below just the report that the file would have without
// its expectations.
fn expect_section(input: Str, exit_code: u8, section: Str, arguments: Str = "-") {
  bare = input.lines().map(line => if is_expectation(line) { "" } else { line })
  for option in ["", " --brief", " --trace"] {
    above = run_parley("{arguments}{option}", bare.join("\n")).stdout
    expect_report("{arguments}{option}", input, exit_code, "{above}\nExpectations:\n{section}")
  }
}

test "a longer prefix draws packets away, even from a network that rejects it" with scenarios {
  input = """
    order queue
    link Home to B
    link A to B
    link Evil to B
    network Home \{
      originate 10.0.0.0/22
    }
    network A \{
      import \{
        if path has Evil then reject
      }
    }
    network B \{
    }
    network Evil \{
      originate 10.0.1.0/24
    }
    network C \{
    }
    expect A to reach 10.0.2.0/23 at Home via B
    expect * to reach 10.0.0.0/22 at Home
    expect B, A not to reach 10.0.0.0/22 at Evil
    expect C not to reach 10.0.0.0/22
    """
  section = """
      Line 20 holds: expect A to reach 10.0.2.0/23 at Home via B
      Line 21 fails: expect * to reach 10.0.0.0/22 at Home
        Home to 10.0.1.0 visits Home (10.0.1.0/24), B (10.0.1.0/24), Evil (10.0.1.0/24)
        A to 10.0.1.0 visits A (10.0.0.0/22), B (10.0.1.0/24), Evil (10.0.1.0/24)
        B to 10.0.1.0 visits B (10.0.1.0/24), Evil (10.0.1.0/24)
        Evil to 10.0.1.0 visits Evil (10.0.1.0/24)
        C to 10.0.0.0 has no route
      Line 22 fails: expect B, A not to reach 10.0.0.0/22 at Evil
        A to 10.0.1.0 visits A (10.0.0.0/22), B (10.0.1.0/24), Evil (10.0.1.0/24)
        B to 10.0.1.0 visits B (10.0.1.0/24), Evil (10.0.1.0/24)
      Line 23 holds: expect C not to reach 10.0.0.0/22
    """
  expect_section(input, 5, section)
}

test "a packet passes through neither its sender nor the network where it arrives" with scenarios {
  input = """
    order queue
    link Cloud customer of Backbone
    link Backbone peer of Metro
    link Mill customer of Backbone
    link Mill customer of Metro
    link School customer of Metro
    network Cloud \{
      originate 203.0.113.0/24
    }
    network Backbone \{
      import \{
        if from customer then prefer 200
      }
      export \{
        if from self or from customer or to customer then accept
        reject
      }
    }
    network Metro \{
      import \{
        if from customer then prefer 200
      }
      export \{
        if from self or from customer or to customer then accept
        reject
      }
    }
    network Mill \{
      export \{
        if from Metro then reject
      }
    }
    network School \{
    }
    expect * to reach 203.0.113.0/24 at Cloud
    expect * not to reach 203.0.113.0/24 via Mill
    expect Mill, Backbone to reach 203.0.113.9/32 via Backbone
    expect * not to reach 203.0.113.0/24 via Cloud
    """
  section = """
      Line 35 holds: expect * to reach 203.0.113.0/24 at Cloud
      Line 36 fails: expect * not to reach 203.0.113.0/24 via Mill
        Metro to 203.0.113.0 visits Metro (203.0.113.0/24), Mill (203.0.113.0/24), Backbone (203.0.113.0/24), Cloud (203.0.113.0/24)
        School to 203.0.113.0 visits School (203.0.113.0/24), Metro (203.0.113.0/24), Mill (203.0.113.0/24), Backbone (203.0.113.0/24), Cloud (203.0.113.0/24)
      Line 37 fails: expect Mill, Backbone to reach 203.0.113.9/32 via Backbone
        Backbone to 203.0.113.9 visits Backbone (203.0.113.0/24), Cloud (203.0.113.0/24)
      Line 38 holds: expect * not to reach 203.0.113.0/24 via Cloud
    """
  expect_section(input, 5, section)
}

test "an expectation is checked at its own point, and `always` up to the first that breaks it"
    with scenarios {
  input = """
    order queue
    link Home to A
    link A to Evil
    network Home \{
      originate 10.0.0.0/22
    }
    network A \{
    }
    network Evil \{
    }
    expect A to reach 10.0.0.0/22 at Home
    then originate 10.0.1.0/24 at Evil
    then originate 10.0.1.0/25 at Home
    expect A to reach 10.0.0.0/22 at Home
    then originate 10.0.1.128/25 at Home
    expect * to reach 10.0.0.0/22 at Home
    then cut Home to A
    always expect A to reach 10.0.0.0/22 at Home
    always expect A to reach 10.0.1.0/24
    always expect Evil to reach 10.0.0.0/22
    always expect A to reach 10.0.1.0/24 at Evil
    """
  section = """
      Line 11 holds: expect A to reach 10.0.0.0/22 at Home
      Line 14 fails: expect A to reach 10.0.0.0/22 at Home
        A to 10.0.1.128 visits A (10.0.1.0/24), Evil (10.0.1.0/24)
      Line 16 holds: expect * to reach 10.0.0.0/22 at Home
      Line 18 fails after line 12: always expect A to reach 10.0.0.0/22 at Home
        A to 10.0.1.0 visits A (10.0.1.0/24), Evil (10.0.1.0/24)
      Line 19 holds: always expect A to reach 10.0.1.0/24
      Line 20 fails after line 17: always expect Evil to reach 10.0.0.0/22
        Evil to 10.0.0.0 has no route
      Line 21 fails at the start: always expect A to reach 10.0.1.0/24 at Evil
        A to 10.0.1.0 visits A (10.0.0.0/22), Home (10.0.0.0/22)
    """
  expect_section(input, 5, section)
}

test "every address is checked, up to the highest, and only by its own family's prefixes"
    with scenarios {
  input = """
    order queue
    link A to B
    network A \{
      originate 0.0.0.0/0, 2001:db8::/33
    }
    network B \{
      originate 255.255.255.255/32
    }
    expect * to reach 0.0.0.0/0
    expect B to reach 0.0.0.0/0 at A
    expect B to reach 2001:db8::/32
    expect B not to reach ::/0
    expect * not to reach ffff::/16
    """
  section = """
      Line 9 holds: expect * to reach 0.0.0.0/0
      Line 10 fails: expect B to reach 0.0.0.0/0 at A
        B to 255.255.255.255 visits B (255.255.255.255/32)
      Line 11 fails: expect B to reach 2001:db8::/32
        B to 2001:db8:8000:: has no route
      Line 12 fails: expect B not to reach ::/0
        B to 2001:db8:: visits B (2001:db8::/33), A (2001:db8::/33)
      Line 13 holds: expect * not to reach ffff::/16
    """
  expect_section(input, 5, section)
}

test "longer prefixes can cover a block between them, and the new words can name networks"
    with scenarios {
  input = """
    order queue
    link expect to not
    link not to via
    link expect to via
    network expect \{
    }
    network not \{
    }
    network via \{
      originate 192.0.2.0/25, 192.0.2.128/25
    }
    always expect * to reach 192.0.2.0/24 at via
    expect expect, not not to reach 192.0.2.0/24 via not
    then cut expect to via
    expect expect to reach 192.0.2.0/24 at via via not
    expect not not to reach 198.51.100.0/24
    """
  section = """
      Line 12 holds: always expect * to reach 192.0.2.0/24 at via
      Line 13 holds: expect expect, not not to reach 192.0.2.0/24 via not
      Line 15 holds: expect expect to reach 192.0.2.0/24 at via via not
      Line 16 holds: expect not not to reach 198.51.100.0/24
    """
  expect_section(input, 0, section)
}

test "an oscillation makes unknown only the expectations that it overlaps, from its point on"
    with scenarios {
  input = """
    order queue
    {samples.ring_links}
    network Home \{
      originate 10.0.0.0/22
    }
    {samples.ring_members(only_for: "10.0.1.0/24")}
    expect * to reach 10.0.0.0/22 at Home
    always expect A to reach 10.0.0.0/22
    then originate 10.0.1.0/24 at Home
    then cut Home to A
    expect A to reach 10.0.1.9/32
    expect A to reach 10.0.2.0/24 via B
    expect A to reach 10.0.2.0/24 via C
    """
  section = """
      Line 26 holds: expect * to reach 10.0.0.0/22 at Home
      Line 27 is unknown after line 28: always expect A to reach 10.0.0.0/22
        10.0.1.0/24 hasn't settled
      Line 30 is unknown: expect A to reach 10.0.1.9/32
        10.0.1.0/24 hasn't settled
      Line 31 holds: expect A to reach 10.0.2.0/24 via B
      Line 32 fails: expect A to reach 10.0.2.0/24 via C
        A to 10.0.2.0 visits A (10.0.0.0/22), B (10.0.0.0/22), Home (10.0.0.0/22)
    """
  expect_section(input, 3, section)
}

test "an unknown lists each undecided prefix, and giving up outranks a failure" with scenarios {
  input = """
    link A to B
    network A \{ originate 10.0.0.0/8, 10.1.0.0/16 }
    network B
    always  expect B,   # both ends
      A to reach 10.1.0.0/24; expect B to reach 192.0.2.0/24
    """
  section = """
      Line 4 is unknown at the start: always expect B, A to reach 10.1.0.0/24
        10.0.0.0/8 hasn't settled
        10.1.0.0/16 hasn't settled
      Line 5 fails: expect B to reach 192.0.2.0/24
        B to 192.0.2.0 has no route
    """
  expect_section(input, 4, section, "- --max-steps 1")
}

test "a sender that's listed twice is refused, and nothing is run" with scenarios {
  input = """
    link A to B
    network A \{ originate 10.0.0.0/8 }
    network B
    expect B, A, B to reach 10.0.0.0/8
    """
  expect_refusal("-", input, "parley: -:4:14: B is already a sender")
}

test "giving up after an event makes only the later expectations unknown" with scenarios {
  input = """
    network A \{ originate 192.0.2.0/24 }; network B; network C; network D; network E
    link A to B; link C to D, E
    expect B to reach 192.0.2.0/24 at A
    then originate 192.0.2.0/24 at C
    expect B to reach 192.0.2.0/24 at A
    then cut A to B
    """
  expected = """
    Order: queue (one message at a time, oldest first)

    192.0.2.0/24 settles after 2 steps.
      A originates it
      B chooses [A]
      C has no route
      D has no route
      E has no route

    Then originate 192.0.2.0/24 at C (line 4)

    192.0.2.0/24 is undecided: after 2 steps it hasn't settled or been seen to repeat.

    Not reached, since it hasn't settled: cut A to B (line 6)

    Expectations:
      Line 3 holds: expect B to reach 192.0.2.0/24 at A
      Line 5 is unknown: expect B to reach 192.0.2.0/24 at A
        192.0.2.0/24 hasn't settled
    """
  expect_report("- --brief --max-steps 2", input, 4, expected)
}
