// Finds the verdict after an event, and what it has changed. Most events only reach a few networks,
// and those mustn't cost a copy or a search of the whole state.
import ./decision { Choice }
import ./exchange { Exchange }
import ./leaks { has_every_leak }
import ./routes { NetworkId }
import ./runs { Run }
import ./scenario { Change }
import ./topology { Session, SessionId, is_ascending }
import ./verdicts {
  Verdict, decide, is_consistent, is_true_of, settle_quickly, settling_is_the_verdict,
}

// A network whose choice has changed.
pub data Shift { network: NetworkId, earlier: Choice }

// Just the networks whose choices differ are listed, in declaration order, with their earlier ones.
pub spec fn are_the_shifts(shifts: [Shift], earlier: [Choice], now: [Choice]) -> Bool {
  earlier.size == now.size
    and is_ascending(shifts.map(shift => shift.network))
    and (every shift in shifts {
      shift.network < now.size
        and shift.earlier == earlier[shift.network]
        and shift.earlier != now[shift.network]
    })
    and every network, choice in now {
      choice == earlier[network] or any shift in shifts { shift.network == network }
    }
}

pub fn restarted(take run: Run, change: Change) -> Run {
  run.apply(change)
  run
}

// Replaces the `verdict` with the one after the event. `before` is a copy of its settled run.
// Returns the shifts, and whether it settled quickly.
pub fn decide_after(
  edit verdict: Verdict,
  before: Run,
  change: Change,
  max_steps: Int?,
) -> (List<Shift>, Bool) {
  proved require verdict.run == before

  // Whichever way it's found, it's the verdict of the full search.
  claim if decide(restarted(before, change), max_steps) returns search { verdict == search }
  claim is_true_of(verdict, restarted(before, change), max_steps) and is_consistent(verdict)
  claim are_the_shifts(result.0, before.exchange.state.choices, verdict.run.exchange.state.choices)

  var suspects: List<NetworkId> = if change is :origin(network, _, _) { [network] } else { [] }
  verdict.run.apply(change)
  spec start = verdict.run
  quick_steps = settle_quickly(edit verdict.run, max_steps, edit suspects)
  if quick_steps is some(steps) {
    verdict.outcome = :settles
    verdict.steps = steps
    proof settling_is_the_verdict(start, max_steps, steps)
  } else {
    verdict.run = restarted(before, change)
    verdict = decide(verdict.run, max_steps)
    suspects = List.filled_by(before.exchange.state.choices.size, network => network)
  }

  shifts = shifts_among(suspects, before.exchange.state.choices, verdict.run.exchange.state.choices)
  (shifts, quick_steps is not none)
}

fn shifts_among(take suspects: List<NetworkId>, earlier: [Choice], now: [Choice]) -> List<Shift> {
  proved require earlier.size == now.size
  proved require every network, choice in now {
    choice == earlier[network] or suspects.has(network)
  }

  claim are_the_shifts(result, earlier, now)

  suspects.retain(network => now[network] != earlier[network])
  suspects.sort()
  suspects.dedup()
  prove every network, choice in now { choice == earlier[network] or suspects.has(network) }
  shifts = suspects.map(network => Shift { network, earlier: earlier[network] })
  prove every at, network in suspects { shifts[at].network == network }
  prove every network in suspects {
    any shift in shifts { shift.network == network }
  }

  shifts
}

// Adds the sessions on which an event may have started a leak.
pub fn add_suspects(
  edit suspects: List<SessionId>,
  now: Exchange,
  change: Change,
  shifts: [Shift],
) {
  claim every id in old suspects { suspects.has(id) }
  claim every id, session in now.topology.sessions {
    if is_link_of(change, session) or any shift in shifts { shift.network == session.from } {
      suspects.has(id)
    }
  }

  if change is :link(a, b, _) { suspects.extend(now.topology.value.sessions_of_link(a, b)) }
  for shift in shifts { suspects.extend(now.topology.outgoing[shift.network]) }
}

spec fn is_link_of(change: Change, session: Session) -> Bool {
  change is :link(a, b, _)
    and ((session.from == a and session.to == b) or (session.from == b and session.to == a))
}

// A leak can only start where an event has changed the link or the sender's choice.
pub proof fn no_leak_escapes(was: Exchange, now: Exchange, suspects: [SessionId]) {
  require now.topology == was.topology
    and now.prefix == was.prefix
    and has_every_leak(suspects, was)
  require every id, session in now.topology.sessions {
    suspects.has(id)
      or (now.state.is_cut[id] == was.state.is_cut[id]
        and now.state.choices[session.from] == was.state.choices[session.from])
  }

  claim has_every_leak(suspects, now)
}
