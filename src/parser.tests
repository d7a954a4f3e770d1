fn refusal(text: Str) -> Text {
  _ = parse(text) catch mistake { return "{mistake.line}:{mistake.column}: {mistake.message}" }
  "accepted"
}

const sample = """
  link A customer of B, C  # A network can be named before it's declared.
  policy fussy \{
    if path has C then reject
    tag seen
  }
  network A \{ originate 10.0.0.0/8, 2001:db8::/32 }
  network B \{
    import \{ prefer 5; use fussy; accept }
    export \{ use fussy }
    originate 10.0.0.0/8
  }
  network C; link B to C
  order turns C, A
  then cut C to B; then originate ::/0 at C
  always expect C, A not to reach 10.1.0.0/16 at A via B
  """

test "a whole file" {
  scenario = parse(sample)
  networks = scenario.topology.networks
  expect networks.map(network => network.name) == ["A", "B", "C"]
  expect networks[1].import_program.map(clause => clause.line) == [8, 3, 4, 8]
  expect networks[1].export_program.map(clause => clause.line) == [3, 4]
  expect scenario.origins.map((prefix, ids) => "{prefix} {ids}")
    == ["10.0.0.0/8 [0, 1]", "2001:db8::/32 [0]", "::/0 []"]
  expect scenario.topology.sessions.map(it => "{it.from}{it.to} {it.sender_role.name}").join(", ")
    == "01 customer, 02 customer, 10 provider, 12 plain, 20 provider, 21 plain"
  expect scenario.order == :turns and scenario.turns == [2, 0, 1]
  expect scenario.events.map(event => event.source) == ["cut C to B", "originate ::/0 at C"]
}

test "the order is queue unless the file says otherwise" {
  expect parse("network A \{ originate ::/0 }").order == :queue
}

test "mistakes in the outline of a file" {
  expect refusal("") == "1:1: no network originates a prefix"
  expect refusal("net A")
    == "1:1: expected network, link, policy, order, then, expect or always, but found 'net'"
  expect refusal("network A\n}") == "2:1: this '}' closes nothing"
  expect refusal("network A \{\n") == "1:12: expected '}', but found the end of the file"
  expect refusal("network A\nnetwork A") == "2:9: there's already a network called A"
  expect refusal("network peer") == "1:9: 'peer' is a keyword, so it can't name a network"
  expect refusal("network A \{ originate ::/0, ::/0 }")
    == "1:29: this network already originates ::/0"
  expect refusal("network A \{ import \{}; import \{} }")
    == "1:24: this network already has an import program"
  expect refusal("order queue; order rounds") == "1:14: the order has already been stated"
  expect refusal("order any") == "1:7: expected queue, rounds or turns, but found 'any'"
  expect refusal("network A; order turns A, A") == "1:27: A already has a turn"
}

test "mistakes in links" {
  two = "network A; network B\n"
  expect refusal(two + "link A to A") == "2:11: a network can't link to itself"
  expect refusal(two + "link A to C") == "2:11: there's no network called C"
  expect refusal(two + "link A to B; link B peer of A") == "2:29: B and A are already linked"
  expect refusal(two + "link A B")
    == "2:8: expected 'to', 'customer of', 'peer of' or 'provider of', but found 'B'"
}

test "mistakes in programs" {
  expect refusal("network A \{ import \{ use p } }") == "1:26: no policy above is called p"
  expect refusal("policy p \{}; policy p \{}") == "1:21: there's already a policy called p"
  expect refusal("policy p \{ use p }") == "1:12: a policy can't use another"
  expect refusal("network A \{ export \{ prefer 1 } }")
    == "1:22: 'prefer' has no meaning in an export program"
  expect refusal("network A \{ import \{ prepend 1 } }")
    == "1:22: 'prepend' has no meaning in an import program"
  expect refusal("network A \{ import \{ if from self then reject } }")
    == "1:22: 'from self' has no meaning in an import program"
  expect refusal(
    "policy p \{ if tagged x or not to A then reject }\nnetwork A \{ import \{ use p } }"
  ) == "2:22: 'to' on line 1 has no meaning in an import program"
}

test "events that would change nothing" {
  start = "network A \{ originate ::/0 }; network B; network C; link A to B\nthen "
  expect refusal(start + "cut A to C") == "2:6: can't cut A to C: there's no such link"
  expect refusal(start + "restore A to B") == "2:6: can't restore A to B: that link isn't cut"
  expect refusal(start + "cut A to B; then cut B to A")
    == "2:23: can't cut B to A: that link is already cut"
  expect refusal(start + "originate ::/0 at A")
    == "2:6: can't originate ::/0 at A: it already originates that prefix"
  expect refusal(start + "withdraw ::/0 at B")
    == "2:6: can't withdraw ::/0 at B: it doesn't originate that prefix"
  expect refusal(start + "cut A to B; then restore B to A; then cut A to B") == "accepted"
}

test "an expectation has its parts, and its point among the events" {
  scenario = parse("""
    network A \{ originate ::/0 }; network B; link A to B
    expect * to reach 10.0.0.0/8; then cut A to B; expect B to reach ::/1 via A
    always  expect B,  # both ends
      A not to reach ::/0 at B
    """)
  found = scenario.expectations
  expect found.map(it => (it.line, it.timing)) == [(2, :once(0)), (2, :once(1)), (3, :always)]
  expect found[0].senders is none and found[1].senders == [1] and found[2].senders == [0, 1]
  expect found.map(it => it.is_negated) == [false, false, true]
  expect found.map(it => (it.at, it.via)) == [(none, none), (none, 0), (1, none)]
  expect found[2].source == "always expect B, A not to reach ::/0 at B"
  expect "{found[0].prefix}" == "10.0.0.0/8" and scenario.origins.size == 1
}

test "an expectation's words may name networks, even first on a line" {
  name: Str = each("always", "expect", "not", "to", "reach", "at", "via", "network")
  is_negated = each(false, true)
  scenario = parse("""
    network A \{ originate ::/0 }
    expect A,

      {name} {if is_negated { "not" } else { "" }} to reach ::/0 at {name} via {name}
    network {name}
    """)
  found = scenario.expectations[0]
  expect found.senders == [0, 1] and found.is_negated == is_negated
  expect found.at == 1 and found.via == 1 and scenario.topology.networks.size == 2
}

test "mistakes in expectations" {
  start = "network A \{ originate ::/0 }; network B\n"
  expect refusal(start + "expect B, A, B to reach ::/0") == "2:14: B is already a sender"
  expect refusal(start + "expect C to reach ::/0") == "2:8: there's no network called C"
  expect refusal(start + "expect A to reach ::/0 at C") == "2:27: there's no network called C"
  expect refusal(start + "expect A to reach ::/0 via C") == "2:28: there's no network called C"
  expect refusal(start + "expect *, A to reach ::/0") == "2:9: expected 'to', but found ','"
  expect refusal(start + "expect A, * to reach ::/0") == "2:11: expected a network, but found '*'"
  expect refusal(start + "expect A to ::/0") == "2:13: expected 'reach', but found '::/0'"
  expect refusal(start + "always A to reach ::/0") == "2:8: expected 'expect', but found 'A'"
  expect refusal(start + "expect A to reach ::/0 via A at B")
    == "2:30: expected the end of the line, but found 'at'"
  expect refusal("network A; expect A to reach ::/0") == "1:34: no network originates a prefix"
}

// A mistake is at the start of a word or a symbol, or at the end of a line.
fn is_token_start(text: Str, line: Int, column: Int) -> Bool {
  row = text.split('\n').get(line - 1) else return false
  if column == 1 or column == row.size + 1 { return true }
  if column < 1 or column > row.size { return false }

  is_in_word =
    [row[column - 2], row[column - 1]].all(c => c.is_letter() or c.is_digit() or "-_.:/".has(c))
  row[column - 1] != ' ' and not is_in_word and not row[..column - 1].has('#')
}

test "a damaged file is read, or refused at one of its words" {
  for at in 0..sample.size {
    for damage in ["", "\n", ",", ";", "\{", "}", " network "] {
      for text in ["{sample[..at]}{damage}", "{sample[..at]}{damage}{sample[at + 1..]}"] {
        _ = parse(text) catch mistake { expect is_token_start(text, mistake.line, mistake.column) }
      }
    }
  }
}

test "a stray character is refused at its own line and column" {
  stray: Str = each("@", "é", "=")
  line_end: Str = each("\n", "\r\n")
  lines = sample.lines()
  for index, line in lines {
    code = line.cut('#').0
    for at in 0..=code.size {
      var damaged = lines.map(it => "{it}")
      damaged[index] = "{line[..at]}{stray}{line[at..]}"
      expect refusal(damaged.join(line_end)).starts_with("{index + 1}:{at + 1}: ")
    }
  }
}

test "no kind of line break makes a line vanish" {
  line_break: Str = each("\n", "\r\n", "\r", "\u{85}", "\u{2028}", "\u{2029}")
  ending: Str = each("", " #", " # é")
  lines = sample.lines()
  for at in 1..lines.size {
    text = "{lines[..at].join("\n")}{ending}{line_break}{lines[at..].join("\n")}"
    if line_break.ends_with("\n") {
      expect parse(text) == parse(sample)
    } else {
      column = "{lines[at - 1]}{ending}".char_count() + 1
      expect refusal(text).starts_with("{at}:{column}: unexpected character")
    }
  }
}
