// Compares the program's expectations with the model's, on random networks whose prefixes nest.
import random
import server/scenarios { run_command }
import ./generators { random_traffic_event, random_wish, random_world }
import ./main
import ./model { World }
import ./model_traffic { Block, Wish, track, wish_text }

// Rebuilds the full brief report from one with --changes, as a reader would. Each `before` line has
// to agree with the table so far.
fn with_changes_put_in(report: Str) -> Text {
  var paragraphs = List<Text>(), choices = Map<Text, Text>(), is_after_event = false
  for paragraph in report.trim_end().split_text("\n\n") {
    lines = paragraph.lines()
    if lines[0].starts_with("Then ") { is_after_event = true }
    if not lines[0].contains(" settles after ") {
      if lines[0].contains(" oscillates") { is_after_event = false }
      paragraphs.push(paragraph)
      continue
    }

    for entry in lines[1..].chunks(if is_after_event { 2 } else { 1 }) {
      (name, some(choice)) = entry[0].trim().cut(' ') else panic("a choice follows the name")
      if is_after_event {
        earlier = entry[1]
          .replace("    before, it ", "")
          .replace("chose", "chooses")
          .replace("had no", "has no")
          .replace("was an origin", "originates it")
        expect earlier == choices[name] and earlier != choice
      }

      choices[name] = choice
    }

    rows = choices.map((name, choice) => "\n  {name} {choice}").join("")
    paragraphs.push(lines[0].replace(", and no choice changes", "") + rows)
    is_after_event = false
  }

  paragraphs.join("\n\n") + "\n"
}

// Checks the expectations of one random scenario, whose prefixes nest, and returns their section.
fn check_traffic(seed: Int) -> Text {
  var rng = random.new(seed), lines = List<Text>()
  first = random_world(edit rng, edit lines)
  var now = Map.of_pairs([(Block { first: 0, length: 0 }, first)])
  var events = List<model.Event>(), wishes = List<Wish>()
  event_count = 8
  for point in 0..=event_count {
    if point > 0 {
      events.push(random_traffic_event(edit rng, edit now, edit lines))
    }

    wishes.push(random_wish(edit rng, first.size, point, event_count, edit lines))
  }

  tracks = now.keys().map(block => {
    origins = if block.length == 0 { first.origins } else { Set<Int>() }
    track(block, World { ..first, prefix: block.text(), origins }, events)
  })

  section = wishes.map(wish => wish_text(wish, tracks, events)).join("")

  bare = lines.map(line => if line.contains("expect") { "" } else { line })
  above = run_command("- --brief", input: bare.join("\n"))
  result = run_command("- --brief", input: lines.join("\n"))
  expect result.stdout == "{above.stdout}\nExpectations:\n{section}" and result.stderr == ""
  expect result.exit_code
    == if above.exit_code != 3 and section.contains(" fails") { 5 } else { above.exit_code }

  // Nothing is lost by showing only the changes: no choice, leak, result or exit code.
  changes = run_command("- --brief --changes", input: lines.join("\n"))
  expect with_changes_put_in(changes.stdout) == result.stdout
  expect changes.exit_code == result.exit_code and changes.stderr == ""

  section
}

test "expectations on random networks match the model's" with scenarios {
  set_time_limit(120s)
  var sections = List<Text>()
  scenarios.run(main.main, autostart: false, () => {
    for seed in 0..1000 { sections.push(check_traffic(seed)) }
  })

  // The sample has plenty of each kind of result.
  kinds = ["holds: e", "holds: a", "fails:", "fails at", "fails after", "unknown:", "has no route"]
  for kind in kinds { expect sections.count(it => it.contains(kind)) >= 50 }
  for kind in ["unknown at", "unknown after"] {
    expect sections.count(it => it.contains(kind)) >= 10
  }

  expect sections.count(it => it.lines().any(line => line.count("(") > line.count("(::/0)") > 0))
    >= 10
}

// `stet test --for` gives this one new seeds.
test "expectations match the model's on any network" (seed: Int) with scenarios {
  set_time_limit(120s)
  scenarios.run(main.main, autostart: false, () => { _ = check_traffic(seed) })
}
