// Prints each network's choice once things have settled, and what became of its other offers.
import ./decision { Choice, Offer }
import ./events { Shift }
import ./exchange { Exchange }
import ./hearings { Hearing, hear }
import ./routes { NetworkId }
import ./topology { Topology }
import ./wording { choice_text, earlier_choice_text, print_clauses, route_text }

pub fn print_choices(exchange: Exchange, is_brief: Bool) {
  proved require exchange.is_settled()

  for network in 0..exchange.state.choices.size { print_choice(exchange, network, is_brief) }
}

// Prints just the networks that have changed, each with its earlier choice.
pub fn print_changes(exchange: Exchange, shifts: [Shift], is_brief: Bool) {
  proved require exchange.is_settled()

  for shift in shifts {
    print_choice(exchange, shift.network, is_brief)
    Console.print("    before, it {earlier_choice_text(exchange.topology.value, shift.earlier)}")
  }
}

fn print_choice(exchange: Exchange, network: NetworkId, is_brief: Bool) {
  topology = exchange.topology.value
  choice = exchange.state.choices[network]
  Console.print("  {topology.name(network)} {choice_text(topology, choice)}")
  if not is_brief { print_reasons(exchange, network, choice) }
}

fn print_reasons(exchange: Exchange, network: NetworkId, choice: Choice) {
  topology = exchange.topology.value
  heard = topology.incoming[network].filter_map(id => hear(exchange, id))
  if heard.first_where(it => it.led_to(choice)) is some(winner) { print_clauses(topology, winner) }

  for hearing in heard {
    if hearing.led_to(choice) { continue }

    route = route_text(topology, hearing.route)
    Console.print(match hearing.fate {
      :looped => continue
      :withheld => "    isn't offered {route}"
      :rejected => "    rejects {route}"
      :admitted => "    passes over {route} {why_it_lost(topology, hearing, choice)}"
    })

    print_clauses(topology, hearing)
  }
}

fn why_it_lost(topology: Topology, loser: Hearing, choice: Choice) -> Text {
  match choice {
    :no_route => panic("a network with an offer has a route")
    :own => "for its own route"
    :learned(winner) => {
      advantage = winner.advantage_over(Offer { from: loser.session.sender(), route: loser.route })
      match advantage else panic("the choice beats every other offer") {
        :higher_preference => "for a higher preference"
        :shorter_path => "for a shorter path"
        :declared_first => "in a tie, since {topology.name(winner.from.id)} is declared first"
      }
    }
  }
}
