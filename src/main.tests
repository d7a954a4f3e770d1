// Files, options, refusals and exit codes.
import server/scenarios { CommandResult, run_command }
import ./commands { expect_refusal, expect_report, run_parley }
import ./samples

const tour: [u8] = embed "../examples/tour.routes"
const tour_report: [u8] = embed "../examples/tour.out"

fn with_parley(scene: fn()) {
  disagree = samples.disagree_example()
  scenarios.run(
    main,
    autostart: false,
    files: [("tour", tour), ("disagree", disagree.bytes)],
    scene,
  )
}

test "a settled network's paths come with the clauses responsible" with scenarios {
  with_parley(() => {
    expect run_command("tour") == CommandResult { stdout: tour_report.utf8_lossy() }
  })
}

test "the command line can overrule the file's order" with scenarios {
  with_parley(() => {
    expect run_command("disagree --order turns --brief") == CommandResult {
      stdout: """
        Order: turns (each network in turn reads all its messages: Home, A, B)

        192.0.2.0/24 settles after 4 steps.
          Home originates it
          A chooses [Home]
          B chooses [A Home] (preference 200)

        """,
    }
  })
}

test "each prefix has its own verdict" with scenarios {
  expect_report(
    "- --brief --max-steps 1",
    """
      network A \{ originate 10.0.0.0/8, 11.0.0.0/8 }
      network B \{ import \{ if prefix is 11.0.0.0/8 then reject } }
      link A to B
      """,
    4,
    """
      Order: queue (one message at a time, oldest first)

      10.0.0.0/8 is undecided: after 1 step it hasn't settled or been seen to repeat.

      11.0.0.0/8 settles after 1 step.
        A originates it
        B has no route
      """,
  )
}

test "bad input is refused before anything is printed" with scenarios {
  input = "network A \{ originate ::/0 }\nlink A to B"
  expect_refusal("-", input, "parley: -:2:11: there's no network called B")
  expect_refusal("-", [0xff], "parley: -:1:1: unexpected character U+FFFD")
  expect_refusal("missing", "", "parley: missing: no such file or folder")
  with_parley(() => {
    expect run_command(each("", "tour --order any", "tour --max-steps -1")).exit_code == 2
  })
}

test "an oscillation outranks giving up on another prefix" with scenarios {
  var input = samples.disagree_example() + "network N0 \{ originate ::/0 }\n"
  for id in 1..10 { input += "network N{id}; link N{id} to N{id - 1}\n" }

  result = run_parley("- --order rounds --max-steps 9", input)
  expect result.stdout.contains("192.0.2.0/24 oscillates")
    and result.stdout.contains("::/0 is undecided")
  expect result.exit_code == 3
}

test "a comment can't hide the lines after a lone carriage return" with scenarios {
  input = "network A \{ originate ::/0 }  # café\rnetwork B; link A to B\r"
  expect_refusal("-", input, "parley: -:1:37: unexpected character U+000D")
}

test "a link can't be cut twice, even from its other end" with scenarios {
  input = """
    network A \{ originate 192.0.2.0/24 }; network B; link A to B
    then cut A to B
    then cut B to A
    """
  expect_refusal("-", input, "parley: -:3:6: can't cut B to A: that link is already cut")
}
