// Reads one clause of a policy: [if CONDITION then] ACTION, ACTION…
import ./patterns
import ./policy { Action, Clause, Comparison, Condition, Ending, Measure, Who }
import ./tokens { Tokens }
import ./word_parser { Names, read_network, read_prefix, read_role }

pub fn read_clause(edit tokens: Tokens, names: Names) -> Clause {
  start = tokens.at
  first = tokens.peek()
  var condition: Condition = :all_of([])
  if tokens.eat("if") {
    condition = read_alternatives(edit tokens, names) catch TooDeep(_) {
      fail first.mistake("this condition is nested too deeply")
    }

    if not tokens.eat_joiner("then") { fail tokens.expected("'and', 'or' or 'then'") }
  }

  var actions = List<Action>(), ending: Ending = :go_on
  loop {
    if tokens.eat("accept") {
      ending = :accept
    } else if tokens.eat("reject") {
      ending = :reject
    } else {
      actions.push(read_action(edit tokens))
    }

    if not tokens.eat_joiner(",") { break }
    if ending is not :go_on {
      fail tokens.peek().mistake("nothing runs after '{ending.name}'")
    }
  }

  Clause { line: first.line, source: tokens.source_since(start), condition, actions, ending }
}

fn read_action(edit tokens: Tokens) -> Action {
  if tokens.eat("prefer") { return :prefer(read_number(edit tokens)) }
  if tokens.eat("prepend") { return :prepend(read_number(edit tokens)) }
  if tokens.eat("tag") { return :tag(tokens.word("a tag").text) }
  if tokens.eat("untag") { return :untag(tokens.word("a tag").text) }
  fail tokens.expected("an action (prefer, prepend, tag, untag, accept or reject)")
}

fn read_alternatives(edit tokens: Tokens, names: Names) -> Condition {
  var parts: List<Condition> = [read_conjunction(edit tokens, names)]
  while tokens.eat_joiner("or") { parts.push(read_conjunction(edit tokens, names)) }
  if parts.size == 1 { parts.remove(0) } else { :any_of(parts) }
}

fn read_conjunction(edit tokens: Tokens, names: Names) -> Condition {
  var parts: List<Condition> = [read_term(edit tokens, names)]
  while tokens.eat_joiner("and") { parts.push(read_term(edit tokens, names)) }
  if parts.size == 1 { parts.remove(0) } else { :all_of(parts) }
}

fn read_term(edit tokens: Tokens, names: Names) -> Condition {
  max_depth 1000  // Deeper input is refused, rather than left to overflow the stack.

  if tokens.eat("not") { return :negated(read_term(edit tokens, names)) }
  if not tokens.eat("(") { return read_test(edit tokens, names) }

  inner = read_alternatives(edit tokens, names)
  tokens.need(")")
  inner
}

fn read_test(edit tokens: Tokens, names: Names) -> Condition {
  if tokens.eat("from") {
    return if tokens.eat("self") { :is_own } else { :from(read_who(edit tokens, names)) }
  }

  if tokens.eat("to") { return :to(read_who(edit tokens, names)) }
  if tokens.eat("tagged") { return :tagged(tokens.word("a tag").text) }
  if tokens.eat("length") { return read_comparison(edit tokens, :length) }
  if tokens.eat("preference") { return read_comparison(edit tokens, :preference) }

  if tokens.eat("path") {
    if tokens.eat("is") { return :path_is(read_pattern(edit tokens, names)) }
    if not tokens.eat("has") { fail tokens.expected("'is' or 'has'") }
    return :path_is([:any_run, :network(read_network(edit tokens, names)), :any_run])
  }

  if tokens.eat("prefix") {
    if tokens.eat("is") { return :prefix_is(read_prefix(edit tokens)) }
    if not tokens.eat("within") { fail tokens.expected("'is' or 'within'") }
    return :prefix_within(read_prefix(edit tokens))
  }

  fail tokens.expected("a condition (from, to, path, prefix, tagged, length or preference)")
}

fn read_comparison(edit tokens: Tokens, measure: Measure) -> Condition {
  for comparison in Comparison.all {
    if tokens.eat(comparison.symbol) {
      return :compare(measure, comparison, read_number(edit tokens))
    }
  }

  fail tokens.expected("a comparison (<, <=, ==, !=, >= or >)")
}

fn read_pattern(edit tokens: Tokens, names: Names) -> List<patterns.Element> {
  tokens.need("[")
  var pattern = List<patterns.Element>()
  while pattern.is_empty() or not tokens.eat("]") {
    if tokens.eat("*") {
      pattern.push(:any_run)
    } else if tokens.eat("?") {
      pattern.push(:any_one)
    } else if tokens.peek().kind is :word {
      pattern.push(:network(read_network(edit tokens, names)))
    } else {
      fail tokens.expected(if pattern.is_empty() { "a network, '?' or '*'" } else { "']'" })
    }
  }

  pattern
}

fn read_who(edit tokens: Tokens, names: Names) -> Who {
  if read_role(edit tokens) is some(role) {
    :role(role)
  } else {
    :network(read_network(edit tokens, names))
  }
}

fn read_number(edit tokens: Tokens) -> u32 {
  word = tokens.word("a number")
  if word.text.to_u64() is some(number) and u32.of(number) is some(small) { return small }
  fail word.mistake("expected a number from 0 to {u32.max_value()}, but found '{word.text}'")
}
