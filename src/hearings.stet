// Works out which clauses acted on a route as it crossed a session. The state doesn't record them,
// so this runs the same programs again.
import ./decision { Choice, export_ruling, import_ruling }
import ./exchange { Exchange }
import ./policy { Program }
import ./routes { Neighbor, Route, default_preference }
import ./topology { Session, SessionId }

pub type Fate =
  | looped    // it contains the receiver, who would drop it if it were sent
  | withheld  // by the sender's export program
  | rejected  // by the receiver's import program
  | admitted

// `route` is as the last program to see it left it.
pub data Hearing {
  session: Session,
  source: Neighbor?,  // who the sender learned it from, or none for its own route
  route: Route,
  fate: Fate,
  export_clauses: Program,
  import_clauses: Program = [],
}

pub fn Hearing.led_to(self, choice: Choice) -> Bool {
  choice is :learned(offer) and offer.from.id == @session.from
}

// Follows the sender's present choice across the session. Returns none if it has no route, or
// the link is cut.
pub fn hear(exchange: Exchange, id: SessionId) -> Hearing? {
  if exchange.state.is_cut[id] { return none }

  session = exchange.topology.sessions[id]
  networks = exchange.topology.networks
  choice = exchange.state.choices[session.from]
  exported = try export_ruling(networks[session.from], exchange.prefix, session, choice)
  message = Route { ..exported.route, preference: default_preference }
  source: Neighbor? = if choice is :learned(offer) { offer.from } else { none }
  unread = Hearing {
    session,
    source,
    route: message,
    fate: :withheld,
    export_clauses: exported.clauses,
  }

  imported = import_ruling(networks[session.to], exchange.prefix, session, message)
    else return Hearing { ..unread, fate: :looped }
  if not exported.is_accepted { return unread }

  fate: Fate = if imported.is_accepted { :admitted } else { :rejected }
  Hearing { ..unread, route: imported.route, fate, import_clauses: imported.clauses }
}

// In a settled network, the report explains the very offers that the choices were made from.
pub proof fn hearings_match_offers(exchange: Exchange, id: SessionId) {
  require exchange.is_settled() and id < exchange.topology.sessions.size
  claim match exchange.state.offers[id] {
    some(offer) =>
      hear(exchange, id) is some(it) and it.fate == :admitted and it.route == offer.route
    none => hear(exchange, id)?.fate != :admitted
  }
}
