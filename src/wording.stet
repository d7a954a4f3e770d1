// How routes, choices and clauses are written in a report.
import ./decision { Choice }
import ./hearings { Hearing }
import ./policy { Program }
import ./routes { Route, default_preference }
import ./topology { Topology }

// Only mentions what a policy has changed, as in [B Home] (preference 200, tagged backup).
pub fn route_text(topology: Topology, route: Route) -> Text {
  var details = List<Text>()
  if route.preference != default_preference { details.push("preference {route.preference}") }
  if route.padding > 0 { details.push("length {route.length()}") }
  if not route.tags.is_empty() { details.push("tagged {route.tags.join(" ")}") }

  path = "[{route.path.map(id => topology.name(id)).join(" ")}]"
  if details.is_empty() { path } else { "{path} ({details.join(", ")})" }
}

pub fn choice_text(topology: Topology, choice: Choice) -> Text {
  match choice {
    :no_route => "has no route"
    :own => "originates it"
    :learned(offer) => "chooses {route_text(topology, offer.route)}"
  }
}

pub fn earlier_choice_text(topology: Topology, choice: Choice) -> Text {
  match choice {
    :no_route => "had no route"
    :own => "was an origin"
    :learned(offer) => "chose {route_text(topology, offer.route)}"
  }
}

// Prints the sender's clauses and then the receiver's, in the order that they ran.
pub fn print_clauses(topology: Topology, hearing: Hearing) {
  print_program("{topology.name(hearing.session.from)} export", hearing.export_clauses)
  print_program("{topology.name(hearing.session.to)} import", hearing.import_clauses)
}

fn print_program(title: Str, clauses: Program) {
  for clause in clauses {
    Console.print("      {title}, line {clause.line}: {clause.source}")
  }
}
