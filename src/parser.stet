// Reads a scenario file.
import addr
import ./clause_parser { read_clause }
import ./event_parser { check_events, read_event }
import ./expectation_parser { read_expectation }
import ./policy { Clause, Condition, Program }
import ./routes { NetworkId, Role }
import ./scenario { Event, Expectation, Order, Scenario }
import ./tokens { Token, Tokens }
import ./topology { LinkKey, Network, Session, Topology, link_key }
import ./word_parser { Names, business_roles, read_network, read_prefix, read_role }

table Direction | keyword: Str {
  inward        | "import"
  outward       | "export"
}

// What has been read so far.
type Draft {
  names: Names,
  networks: List<Network> = [],
  policies: Map<Text, Program> = Map(),
  links: Map<LinkKey, Session> = Map(),
  origins: Map<addr.Net, List<NetworkId>> = Map(),
  order: Order? = none,
  turns: Set<NetworkId> = Set(),
  events: List<Event> = [],
  expectations: List<Expectation> = [],
}

pub fn parse(text: Str) -> Scenario uses nothing {
  var tokens = Tokens(text)
  var draft = Draft { names: declared_names(tokens.all) }
  while tokens.has_statement() {
    draft.read_statement(edit tokens)
    tokens.end_statement()
  }

  if tokens.peek().kind is not :file_end { fail tokens.peek().mistake("this '}' closes nothing") }
  if draft.origins.is_empty() { fail tokens.peek().mistake("no network originates a prefix") }

  for id in 0..draft.networks.size { draft.turns.add(id) }
  scenario = Scenario {
    topology: Topology(draft.networks, draft.links.values()),
    origins: draft.origins,
    order: draft.order else :queue,
    turns: draft.turns.keys(),
    events: draft.events,
    expectations: draft.expectations,
  }

  check_events(scenario)
  scenario
}

// Finds the networks before anything else is read, since policies name each other's owners.
fn declared_names(all: [Token]) -> Names {
  var names = Names()
  for at in 1..all.size {
    starts_statement = at == 1 or all[at - 2].kind is :line_end or all[at - 2].text == ";"
    name = all[at]
    if not (starts_statement and all[at - 1].text == "network" and name.kind is :word) { continue }
    if is_last_sender(all, at - 1) { continue }

    if name.text == "self" or business_roles.any(role => role.name == name.text) {
      fail name.mistake("'{name.text}' is a keyword, so it can't name a network")
    }

    if names.has(name.text) {
      fail name.mistake("there's already a network called {name.text}")
    }

    names[name.text] = names.size
  }

  names
}

// An expectation's senders may go on to a new line, where one that's called `network` is followed
// by `to reach` or `not to`, and declares nothing.
fn is_last_sender(all: [Token], at: Size) -> Bool {
  all[at + 2].kind is :word and all[..at].last_where(it => it.kind is not :line_end)?.text == ","
}

fn Draft.read_statement(edit self, edit tokens: Tokens) {
  first = tokens.peek()
  if tokens.eat("network") { return @read_network_block(edit tokens) }
  if tokens.eat("policy") { return @read_policy(edit tokens) }
  if tokens.eat("link") { return @read_links(edit tokens) }
  if tokens.eat("order") { return @read_order(edit tokens, first) }
  if tokens.eat("then") { return @add_event(read_event(edit tokens, @names)) }
  if first.text == "expect" or first.text == "always" {
    return @expectations.push(read_expectation(edit tokens, @names, @events.size))
  }

  fail tokens.expected("network, link, policy, order, then, expect or always")
}

fn Draft.add_event(edit self, take event: Event) {
  // A prefix is run even if nobody originates it at first.
  if event.change is :origin(_, prefix, _) and not @origins.has(prefix) { @origins[prefix] = [] }
  @events.push(event)
}

fn read_block<E>(edit tokens: Tokens, read_statement: fn(edit Tokens) fails E) {
  tokens.need("\{")
  while tokens.has_statement() {
    read_statement(edit tokens)
    tokens.end_statement()
  }

  tokens.need("}")
}

fn Draft.read_network_block(edit self, edit tokens: Tokens) {
  name = tokens.word("a name for the network")
  var programs = Map<Direction, Program>()
  if tokens.peek().text == "\{" {
    read_block(edit tokens, (edit inner) => @read_network_part(edit inner, edit programs))
  }

  @networks.push(Network {
    name: name.text,
    import_program: programs.get(:inward) else [],
    export_program: programs.get(:outward) else [],
  })
}

fn Draft.read_network_part(edit self, edit tokens: Tokens, edit programs: Map<Direction, Program>) {
  if tokens.eat("originate") { return @read_origins(edit tokens, @networks.size) }

  first = tokens.peek()
  direction = Direction.all.first_where(it => it.keyword == first.text)
    else fail tokens.expected("originate, import, export or '}'")
  if programs.has(direction) {
    fail first.mistake("this network already has an {direction.keyword} program")
  }

  tokens.need(direction.keyword)
  programs[direction] = @read_program(edit tokens, direction)
}

fn Draft.read_origins(edit self, edit tokens: Tokens, id: NetworkId) {
  loop {
    first = tokens.peek()
    edit origins = @origins.get_or_insert(read_prefix(edit tokens), [])
    if origins.last() == id {
      fail first.mistake("this network already originates {first.text}")
    }

    origins.push(id)
    if not tokens.eat_joiner(",") { return }
  }
}

fn Draft.read_program(self, edit tokens: Tokens, direction: Direction) -> Program {
  var program = Program()
  read_block(edit tokens, (edit inner) => {
    first = inner.peek()
    clauses: Program = if inner.eat("use") {
      name = inner.word("the name of a policy")
      @policies.get(name.text) else fail name.mistake("no policy above is called {name.text}")
    } else {
      [Frozen.of(read_clause(edit inner, @names))]
    }

    for clause in clauses {
      word = misplaced_word(clause.value, direction) else continue
      place = if first.text == "use" { " on line {clause.line}" } else { "" }
      fail first.mistake("'{word}'{place} has no meaning in an {direction.keyword} program")
    }

    program.append(clauses)
  })

  program
}

fn misplaced_word(clause: Clause, direction: Direction) -> Text? {
  match direction {
    :inward if clause.actions.any(action => action is :prepend(_)) => "prepend"
    :inward => export_only_test(clause.condition)
    :outward if clause.actions.any(action => action is :prefer(_)) => "prefer"
    :outward => none
  }
}

fn export_only_test(condition: Condition) -> Text? {
  match condition {
    :all_of(parts) | :any_of(parts) => parts.filter_map(part => export_only_test(part)).first()
    :negated(inner) => export_only_test(inner)
    :to(_) => "to"
    :is_own => "from self"
    :from(_) | :path_is(_) | :prefix_is(_) | :prefix_within(_) | :tagged(_) | :compare(_, _, _) =>
      none
  }
}

fn Draft.read_policy(edit self, edit tokens: Tokens) {
  name = tokens.word("a name for the policy")
  if @policies.has(name.text) {
    fail name.mistake("there's already a policy called {name.text}")
  }

  var program = Program()
  read_block(edit tokens, (edit inner) => {
    if inner.peek().text == "use" { fail inner.peek().mistake("a policy can't use another") }
    program.push(Frozen.of(read_clause(edit inner, @names)))
  })

  @policies[name.text] = program
}

fn Draft.read_links(edit self, edit tokens: Tokens) {
  name = tokens.peek()
  from = read_network(edit tokens, @names)
  sender_role = read_relationship(edit tokens)
  loop {
    other = tokens.peek()
    to = read_network(edit tokens, @names)
    if to == from { fail other.mistake("a network can't link to itself") }
    if @links.has(link_key(from, to)) {
      fail other.mistake("{name.text} and {other.text} are already linked")
    }

    @links[link_key(from, to)] = Session { from, to, sender_role }
    if not tokens.eat_joiner(",") { return }
  }
}

fn read_relationship(edit tokens: Tokens) -> Role {
  if tokens.eat("to") { return :plain }
  role = read_role(edit tokens)
    else fail tokens.expected("'to', 'customer of', 'peer of' or 'provider of'")
  tokens.need("of")
  role
}

fn Draft.read_order(edit self, edit tokens: Tokens, keyword: Token) {
  if @order is not none { fail keyword.mistake("the order has already been stated") }

  order = Order.from_name(tokens.peek().text) else fail tokens.expected("queue, rounds or turns")
  tokens.need(order.name)
  @order = order
  if order is not :turns or tokens.peek().kind is not :word { return }

  loop {
    name = tokens.peek()
    is_new = @turns.add(read_network(edit tokens, @names))
    if not is_new { fail name.mistake("{name.text} already has a turn") }
    if not tokens.eat_joiner(",") { return }
  }
}
