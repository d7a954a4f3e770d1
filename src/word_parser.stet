// Reads the words that several kinds of statement have: networks, roles and prefixes.
import addr
import ./routes { NetworkId, Role }
import ./tokens { Tokens }

pub type Names = Map<Text, NetworkId>

pub const business_roles: List<Role> = [:customer, :peer, :provider]

pub fn read_role(edit tokens: Tokens) -> Role? {
  for role in business_roles {
    if tokens.eat(role.name) { return role }
  }

  none
}

pub fn read_network(edit tokens: Tokens, names: Names) -> NetworkId {
  name = tokens.word("a network")
  names.get(name.text) else fail name.mistake("there's no network called {name.text}")
}

pub fn read_prefix(edit tokens: Tokens) -> addr.Net {
  word = tokens.word("a prefix such as 192.0.2.0/24")
  if addr.parse_net(word.text) is some(prefix) and word.text.has('/') { return prefix }

  if addr.parse_net_masked(word.text) is some(masked) {
    fail word.mistake("{word.text} isn't a prefix. Did you mean {masked}?")
  }

  fail word.mistake("expected a prefix such as 192.0.2.0/24, but found '{word.text}'")
}
