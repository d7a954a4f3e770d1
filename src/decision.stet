// What one network does with a prefix: it admits offers, chooses the best and announces it.
import addr
import ./policy { Context, Ruling }
import ./routes { Neighbor, NetworkId, Route, default_preference }
import ./topology { Network, Session, SessionId }

// A neighbor's route, as the import program left it.
pub data Offer { from: Neighbor, route: Route }

pub type Choice = no_route | own | learned(Offer)

// Returns none for a path that contains the receiver, which its program never gets to see.
pub fn import_ruling(
  receiver: Network,
  prefix: addr.Net,
  session: Session,
  route: Route,
) -> Ruling? {
  claim (result is none) == route.path.has(session.to)
  claim if result is some(ruling) { ruling.route.path == route.path }
  claim if result is some(ruling) {
    context = Context { prefix, from: session.sender(), to: none }
    ruling == policy.run(receiver.import_program, context, route)
  }

  if route.path.has(session.to) { return none }
  policy.run(receiver.import_program, Context { prefix, from: session.sender(), to: none }, route)
}

// Returns what the receiver keeps of a message, which is none for a withdrawal.
pub fn admit(receiver: Network, prefix: addr.Net, session: Session, message: Route?) -> Offer? {
  claim if result is some(offer) { not offer.route.path.has(session.to) }
  claim if result is some(offer) { message is some(route) and offer.route.path == route.path }
  claim if result is some(offer) { offer.from == session.sender() }

  // Any other path is admitted exactly when the receiver's own program accepts it.
  claim if message is some(route) and not route.path.has(session.to) {
    context = Context { prefix, from: session.sender(), to: none }
    verdict = policy.run(receiver.import_program, context, route)
    if verdict.is_accepted {
      result is some(offer) and offer.route == verdict.route
    } else {
      result is none
    }
  }

  ruling = try import_ruling(receiver, prefix, session, try message)
  if ruling.is_accepted { Offer { from: session.sender(), route: ruling.route } } else { none }
}

// The ways that one offer can beat another, in the order that they're tried.
pub type Advantage = higher_preference | shorter_path | declared_first

// Returns why this offer beats the other, or none if it doesn't.
pub fn Offer.advantage_over(self, other: Offer) -> Advantage? {
  claim (result is not none) == is_better(self, other)

  if @route.preference != other.route.preference {
    if @route.preference > other.route.preference { :higher_preference } else { none }
  } else if @route.length() != other.route.length() {
    if @route.length() < other.route.length() { :shorter_path } else { none }
  } else {
    if @from.id < other.from.id { :declared_first } else { none }
  }
}

pub spec fn is_better(a: Offer, b: Offer) -> Bool {
  extra_hops = a.route.path.size + a.route.padding - b.route.path.size - b.route.padding
  a.route.preference > b.route.preference
    or (a.route.preference == b.route.preference
      and (extra_hops < 0 or (extra_hops == 0 and a.from.id < b.from.id)))
}

// A network that originates the prefix uses its own route. Any other has one of the offers from
// its `incoming` sessions, which none of them beats, and has no route only if there's no offer.
pub spec fn is_best(
  choice: Choice,
  is_origin: Bool,
  incoming: [SessionId],
  offers: [Offer?],
) -> Bool {
  match choice {
    :own => is_origin
    :no_route => not is_origin and every id in incoming { offers.get(id) is not some(some(_)) }
    :learned(chosen) => not is_origin
      and (any id in incoming { offers.get(id) is some(some(offer)) and offer == chosen })
      and every id in incoming {
        if offers.get(id) is some(some(offer)) { not is_better(offer, chosen) }
      }
  }
}

pub fn choose(is_origin: Bool, incoming: [SessionId], offers: [Offer?]) -> Choice {
  claim is_best(result, is_origin, incoming, offers)

  if is_origin { return :own }

  var best: Choice = :no_route
  for id in incoming {
    offer = offers[id] else continue
    if best is :learned(rival) and offer.advantage_over(rival) is none { continue }
    best = :learned(offer)
  }

  best
}

// Returns the best offer if it has the same preference and length as an `earlier` choice, which no
// offer beats. That's only found from the same neighbor or a later one, and usually very soon.
pub fn choose_in_tie(
  earlier: Offer,
  incoming: [SessionId],
  sessions: [Session],
  offers: [Offer?],
) -> Offer? {
  proved require offers.size == sessions.size and every id in incoming {
    id < offers.size
      and if offers[id] is some(offer) {
        offer.from.id == sessions[id].from and not is_better(offer, earlier)
      }
  }

  proved require every later in 0..incoming.size {
    every at in 0..later { sessions[incoming[at]].from < sessions[incoming[later]].from }
  }

  claim if result is some(offer) { is_best(:learned(offer), false, incoming, offers) }

  for id in incoming[incoming.partition_point(id => sessions[id].from < earlier.from.id)..] {
    offer = offers[id] else continue
    if earlier.advantage_over(offer) is none | :declared_first { return offer }
  }

  none
}

// Returns none if there's no route to export. The program sees the path as the receiver will, with
// the sender at its front.
pub fn export_ruling(
  sender: Network,
  prefix: addr.Net,
  session: Session,
  choice: Choice,
) -> Ruling? {
  claim (result is none) == (choice is :no_route)

  // It's the sender's own export program that rules, on the route that the sender has chosen.
  claim if choice is :own {
    context = Context { prefix, from: none, to: session.receiver() }
    result == policy.run(sender.export_program, context, Route { path: [session.from] })
  }

  claim if choice is :learned(offer) {
    context = Context { prefix, from: offer.from, to: session.receiver() }
    route = Route { ..offer.route, path: [session.from] + offer.route.path }
    result == policy.run(sender.export_program, context, route)
  }

  context = Context { prefix, from: none, to: session.receiver() }
  match choice {
    :no_route => none
    :own => policy.run(sender.export_program, context, Route { path: [session.from] })
    :learned(offer) => {
      route = Route { ..offer.route, path: [session.from] + offer.route.path }
      policy.run(sender.export_program, Context { ..context, from: offer.from }, route)
    }
  }
}

// Returns what the sender should be telling the receiver, or none if it has nothing for it.
pub fn announce(sender: Network, prefix: addr.Net, session: Session, choice: Choice) -> Route? {
  claim if result is some(route) {
    route.preference == default_preference and match choice {
      :no_route => false
      :own => route.path == [session.from]
      :learned(offer) => route.path == [session.from] + offer.route.path
    }
  }

  // There's a message exactly when the export program accepts the route. It's the route as that
  // program left it, apart from the preference.
  claim match export_ruling(sender, prefix, session, choice) {
    some(verdict) if verdict.is_accepted => result is some(route)
      and route.padding == verdict.route.padding
      and route.tags == verdict.route.tags
    else => result is none
  }

  ruling = try export_ruling(sender, prefix, session, choice)
  if ruling.is_accepted { Route { ..ruling.route, preference: default_preference } } else { none }
}
