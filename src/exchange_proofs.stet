// What follows from an exchange's rules, in the terms of the spec.
part of exchange

// No network's choice has a path that contains that network, at any step.
pub proof fn no_choice_contains_its_network(exchange: Exchange) {
  claim every network, choice in exchange.state.choices {
    if choice is :learned(offer) { not offer.route.path.has(network) }
  }
}

// Once no message is waiting, each choice is the best of the offers, and each offer is what the
// receiver's policy admits of what the sender's policy announces for its present choice. A cut
// link has no offer.
pub proof fn settled_choices_are_best(exchange: Exchange) {
  require exchange.is_settled()

  spec state = exchange.state
  spec topology = exchange.topology.value
  claim every network, choice in state.choices {
    is_best(choice, state.is_origin[network], topology.incoming[network], state.offers)
  }

  claim every id, session in topology.sessions {
    message = announce(
      topology.networks[session.from],
      exchange.prefix,
      session,
      state.choices[session.from],
    )
    offer = admit(topology.networks[session.to], exchange.prefix, session, message)
    state.offers[id] == if state.is_cut[id] { none } else { offer }
  }
}

// Once things settle, nobody is left with a stale route. Its link is up, and the rest of its path
// is the one that the neighbor really uses.
pub proof fn settled_paths_are_live(exchange: Exchange, id: SessionId) {
  require exchange.is_settled() and id < exchange.topology.sessions.size

  spec sender = exchange.topology.sessions[id].from
  claim if exchange.state.offers[id] is some(offer) {
    not exchange.state.is_cut[id] and match exchange.state.choices[sender] {
      :no_route => false
      :own => exchange.state.is_origin[sender] and offer.route.path == [sender]
      :learned(onward) => offer.route.path == [sender] + onward.route.path
    }
  }
}
