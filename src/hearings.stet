// Works out which clauses acted on a route as it crossed a session. The state doesn't record them,
// so this runs the same programs again.
import ./decision { Choice, export_ruling, import_ruling }
import ./exchange { Exchange }
import ./policy { Context, Program }
import ./routes { Neighbor, NetworkId, Route, default_preference }
import ./topology { Session, SessionId }

pub type Fate =
  | looped    // it contains the receiver, who would drop it if it were sent
  | withheld  // by the sender's export program
  | rejected  // by the receiver's import program
  | admitted

// `route` is as the last program to see it left it.
pub data Hearing {
  id: SessionId,
  session: Session,
  source: Neighbor?,  // who the sender learned it from, or none for its own route
  route: Route,
  fate: Fate,
  export_clauses: Program,
  import_clauses: Program = [],
}

pub fn Hearing.led_to(self, choice: Choice) -> Bool {
  choice is :learned(offer) and offer.from.id == @session.from
}

// Follows the sender's present choice across the session. Returns none if it has no route, or
// the link is cut.
pub fn hear(exchange: Exchange, id: SessionId) -> Hearing? {
  spec link = exchange.topology.sessions[id]
  spec chosen = exchange.state.choices[link.from]
  spec told = exchange.run_export(id)
  claim (result is none) == (exchange.state.is_cut[id] or chosen is :no_route)
  claim if result is some(it) {
    it.id == id
      and it.session == link
      and if chosen is :learned(offer) { it.source == offer.from } else { it.source is none }
  }

  // The export clauses are those that acted on the sender's choice. A route that the receiver's
  // program never sees is as they left it.
  claim if result is some(it) {
    export_ruling(exchange.topology.networks[link.from], exchange.prefix, link, chosen)
        is some(ruling)
      and it.export_clauses == ruling.clauses
      and (it.fate == :looped) == ruling.route.path.has(link.to)
      and (it.fate is :admitted | :rejected
        or it.route == Route { ..ruling.route, preference: default_preference })
  }

  // The import clauses are those that act on the message that was really sent, if there was one.
  claim if result is some(it) {
    if it.fate == :looped {
      it.import_clauses.is_empty()
    } else if told is some(message) {
      context = Context { prefix: exchange.prefix, from: link.sender(), to: none }
      ruling = policy.run(exchange.topology.networks[link.to].import_program, context, message)
      it.import_clauses == ruling.clauses
        and it.route == ruling.route
        and it.fate == if ruling.is_accepted { :admitted } else { :rejected }
    } else {
      it.import_clauses.is_empty() and it.fate == :withheld
    }
  }

  if exchange.state.is_cut[id] { return none }

  session = exchange.topology.sessions[id]
  networks = exchange.topology.networks
  choice = exchange.state.choices[session.from]
  exported = try export_ruling(networks[session.from], exchange.prefix, session, choice)
  message = Route { ..exported.route, preference: default_preference }
  source: Neighbor? = if choice is :learned(offer) { offer.from } else { none }
  unread = Hearing {
    id,
    session,
    source,
    route: message,
    fate: :withheld,
    export_clauses: exported.clauses,
  }

  imported = import_ruling(networks[session.to], exchange.prefix, session, message)
    else return Hearing { ..unread, fate: :looped }
  if not exported.is_accepted { return unread }

  fate: Fate = if imported.is_accepted { :admitted } else { :rejected }
  Hearing { ..unread, route: imported.route, fate, import_clauses: imported.clauses }
}

// In a settled network, the report explains the very offers that the choices were made from.
pub proof fn hearings_match_offers(exchange: Exchange, id: SessionId) {
  require exchange.is_settled() and id < exchange.topology.sessions.size
  claim match exchange.state.offers[id] {
    some(offer) =>
      hear(exchange, id) is some(it) and it.fate == :admitted and it.route == offer.route
    none => hear(exchange, id)?.fate != :admitted
  }
}

// In a settled network, a learned choice has a hearing to explain it, and no other route's hearing
// can be taken for that one.
pub proof fn a_choice_is_explained_by_its_own_hearing(exchange: Exchange, network: NetworkId) {
  require exchange.is_settled() and network < exchange.topology.networks.size

  spec choice = exchange.state.choices[network]
  spec incoming = exchange.topology.incoming[network]
  claim if choice is :learned(offer) {
    every id in incoming {
      hearing = hear(exchange, id)
      is_credited = hearing is some(it) and it.led_to(choice)
      is_credited == (exchange.state.offers[id] == offer)
        and if is_credited { hearing?.fate == :admitted and hearing?.route == offer.route }
    }
  }

  claim if choice is :learned(offer) {
    any id in incoming { exchange.state.offers[id] == offer }
  }
}
