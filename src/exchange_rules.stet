// What holds of an exchange, and what its methods promise. Only claims use these.
part of exchange

spec fn is_put_off(state: State, topology: Topology, id: SessionId) -> Bool {
  state.is_waiting[id] and is_hub(topology, topology.sessions[id].from)
}

// What holds even in the middle of a step. A path starts with its sender, no offer contains its
// receiver, and an offer is only out of date while a message is waiting to replace it.
pub spec fn is_sound(state: State, topology: Topology, prefix: addr.Net) -> Bool {
  state.is_origin.size == state.choices.size == topology.networks.size
    and state.is_waiting.size == state.messages.size == state.offers.size == topology.sessions.size
    and state.is_cut.size == topology.sessions.size
    and state.waiting_count == state.is_waiting.count(is_waiting => is_waiting)
    and (every id, session in topology.sessions {
      match state.messages[id] {
        :put_off => is_put_off(state, topology, id)
        :written(none) => not is_put_off(state, topology, id)
        :written(some(route)) =>
          not is_put_off(state, topology, id) and route.path.first() == session.from
      }
    })
    and (every id, session in topology.sessions {
      if state.offers[id] is some(offer) {
        offer.from == session.sender()
          and offer.route.path.first() == session.from
          and not offer.route.path.has(session.to)
      }
    })
    and every id, session in topology.sessions {
      state.is_waiting[id]
        or (state.messages[id] is :written(message)
          and state.offers[id] == admit(topology.networks[session.to], prefix, session, message))
    }
}

pub spec fn has_chosen(state: State, topology: Topology, network: NetworkId) -> Bool {
  is_best(
    state.choices[network],
    state.is_origin[network],
    topology.incoming[network],
    state.offers,
  )
}

// If the network has a learned choice, it may have been withdrawn, but nothing beats it.
spec fn is_unbeaten(state: State, topology: Topology, network: NetworkId) -> Bool {
  some(:learned(chosen)) = state.choices.get(network) else return true
  state.is_origin.get(network) == false
    and network < topology.incoming.size
    and every id in topology.incoming[network] {
      if state.offers.get(id) is some(some(offer)) { not is_better(offer, chosen) }
    }
}

pub spec fn has_told(state: State, topology: Topology, prefix: addr.Net, id: SessionId) -> Bool {
  is_put_off(state, topology, id)
    or state.messages[id] == :written(state.run_export(topology, prefix, id))
}

pub spec fn has_told_all(state: State, topology: Topology, prefix: addr.Net) -> Bool {
  every id in 0..topology.sessions.size { has_told(state, topology, prefix, id) }
}

// The batch's messages have been read, and no others. A message waits if it's new or still unread.
pub spec fn has_delivered(was: Exchange, batch: [SessionId], now: State) -> Bool {
  now.is_origin == was.state.is_origin
    and now.is_cut == was.state.is_cut
    and now.offers.size == now.is_waiting.size == was.topology.sessions.size
    and now.choices.size == was.topology.networks.size
    and (every id, session in was.topology.sessions {
      offer = admit(was.topology.networks[session.to], was.prefix, session, was.run_export(id))
      now.offers[id] == if batch.has(id) { offer } else { was.state.offers[id] }
    })
    and every id in 0..was.topology.sessions.size {
      is_unread = was.state.is_waiting[id] and not batch.has(id)
      now.is_waiting[id]
        == (is_unread or now.run_export(was.topology.value, was.prefix, id) != was.run_export(id))
    }
}

// Nothing has been read. A message waits if it's new or was waiting already.
pub spec fn has_read_nothing(was: Exchange, now: Exchange) -> Bool {
  now.state.offers == was.state.offers
    and now.topology == was.topology
    and every id, is_waiting in now.state.is_waiting {
      is_waiting == (was.state.is_waiting[id] or now.run_export(id) != was.run_export(id))
    }
}

// A link is cut or restored in both directions, and an event changes no other link or origin. Its
// news waits for the stated order, and nobody forgets what they've heard.
pub spec fn has_applied(was: Exchange, change: Change, now: Exchange) -> Bool {
  has_read_nothing(was, now) and now.prefix == was.prefix and match change {
    :origin(network, _, is_origin) => network < was.topology.networks.size
      and now.state.is_origin == was.state.is_origin.with_item_at(network, is_origin)
      and now.state.is_cut == was.state.is_cut
      and now.state.choices == was.state.choices.with_item_at(network, now.state.choices[network])
    :link(a, b, is_cut) => now.state.is_origin == was.state.is_origin
      and now.state.choices == was.state.choices
      and every id, session in now.topology.sessions {
        is_named =
          (session.from == a and session.to == b) or (session.from == b and session.to == a)
        now.state.is_cut[id] == if is_named { is_cut } else { was.state.is_cut[id] }
      }
  }
}

// The list has just the sessions that have started to wait, in order.
pub spec fn have_joined(ids: [SessionId], was: State, now: State) -> Bool {
  is_ascending(ids)
    and was.is_waiting.size == now.is_waiting.size
    and (every id in ids { id < now.is_waiting.size })
    and every id, is_waiting in now.is_waiting {
      ids.has(id) == (is_waiting and not was.is_waiting[id])
    }
}

pub spec fn is_reader(topology: Topology, batch: [SessionId], network: NetworkId) -> Bool {
  any id in batch {
    id < topology.sessions.size and topology.sessions[id].to == network
  }
}
