// Reads [always] expect SENDERS [not] to reach PREFIX [at NETWORK] [via NETWORK]
import ./routes { NetworkId }
import ./scenario { Expectation, Timing }
import ./tokens { Tokens }
import ./word_parser { Names, read_network, read_prefix }

// Any of these words may also name a network, so only its place says what a word is.
pub fn read_expectation(edit tokens: Tokens, names: Names, events_so_far: Size) -> Expectation {
  start = tokens.at
  line = tokens.peek().line
  timing: Timing = if tokens.eat("always") { :always } else { :once(events_so_far) }
  tokens.need("expect")
  senders = read_senders(edit tokens, names)
  is_negated = tokens.eat("not")
  tokens.need("to")
  tokens.need("reach")
  prefix = read_prefix(edit tokens)
  at: NetworkId? = if tokens.eat("at") { read_network(edit tokens, names) } else { none }
  via: NetworkId? = if tokens.eat("via") { read_network(edit tokens, names) } else { none }
  source = tokens.source_since(start)
  Expectation { line, source, timing, senders, is_negated, prefix, at, via }
}

fn read_senders(edit tokens: Tokens, names: Names) -> List<NetworkId>? {
  if tokens.eat("*") { return none }

  var senders = Set<NetworkId>()
  loop {
    name = tokens.peek()
    is_new = senders.add(read_network(edit tokens, names))
    if not is_new { fail name.mistake("{name.text} is already a sender") }
    if not tokens.eat_joiner(",") { return senders.keys().sorted() }
  }
}
