// Works out what an event has changed, by looking only where it has reached.
import ./decision { Choice }
import ./exchange { Exchange }
import ./leaks { Leak, has_every_leak }
import ./lists { is_ascending }
import ./routes { NetworkId }
import ./scenario { Change }
import ./topology { Session, SessionId }

// A network whose choice has changed.
pub data Shift { network: NetworkId, earlier: Choice }

// Just the networks whose choices differ are listed, in declaration order, with their earlier ones.
pub spec fn are_the_shifts(shifts: [Shift], earlier: [Choice], now: [Choice]) -> Bool {
  earlier.size == now.size
    and is_ascending(shifts.map(shift => shift.network))
    and (every shift in shifts {
      shift.network < now.size
        and shift.earlier == earlier[shift.network]
        and shift.earlier != now[shift.network]
    })
    and every network, choice in now {
      choice == earlier[network] or any shift in shifts { shift.network == network }
    }
}

// Only looks at the networks that the event has `reached`, which can be in any order.
pub fn shifts_among(
  take reached: List<NetworkId>,
  earlier: [Choice],
  exchange: Exchange,
) -> List<Shift> {
  proved require earlier.size == exchange.state.choices.size
  proved require every network, choice in exchange.state.choices {
    choice == earlier[network] or reached.has(network)
  }

  claim are_the_shifts(result, earlier, exchange.state.choices)

  now = exchange.state.choices
  reached.retain(network => now[network] != earlier[network])
  reached.sort()
  reached.dedup()
  prove every network, choice in now { choice == earlier[network] or reached.has(network) }
  shifts = reached.map(network => Shift { network, earlier: earlier[network] })
  prove every at, network in reached { shifts[at].network == network }
  prove every network in reached {
    any shift in shifts { shift.network == network }
  }

  shifts
}

// Returns the sessions that may have a leak after an event: those that had one, and those on which
// the event may have started one.
pub fn leak_candidates(
  earlier: [Leak],
  now: Exchange,
  change: Change,
  shifts: [Shift],
) -> List<SessionId> {
  claim every leak in earlier { result.has(leak.hearing.id) }
  claim every id, session in now.topology.sessions {
    if is_link_of(change, session) or any shift in shifts { shift.network == session.from } {
      result.has(id)
    }
  }

  var candidates = earlier.map(leak => leak.hearing.id)
  if change is :link(a, b, _) { candidates.extend(now.topology.value.sessions_of_link(a, b)) }
  for shift in shifts { candidates.extend(now.topology.outgoing[shift.network]) }
  candidates
}

spec fn is_link_of(change: Change, session: Session) -> Bool {
  change is :link(a, b, _)
    and ((session.from == a and session.to == b) or (session.from == b and session.to == a))
}

// A leak can only start where an event has changed the link or the sender's choice.
pub proof fn no_leak_escapes(was: Exchange, now: Exchange, candidates: [SessionId]) {
  require now.topology == was.topology
    and now.prefix == was.prefix
    and has_every_leak(candidates, was)
  require every id, session in now.topology.sessions {
    candidates.has(id)
      or (now.state.is_cut[id] == was.state.is_cut[id]
        and now.state.choices[session.from] == was.state.choices[session.from])
  }

  claim has_every_leak(candidates, now)
}
