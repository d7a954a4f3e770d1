// Prints the cycle that keeps a prefix from settling.
import ./decision { Choice }
import ./exchange { Exchange }
import ./hearings { Hearing, hear }
import ./leaks { Leak, is_leak, leak_at, leak_in, print_leaks }
import ./routes { NetworkId }
import ./runs { Run, is_due }
import ./topology { SessionId, Topology }
import ./trace
import ./verdicts { after }
import ./wording { choice_text, print_clauses }

// One of the choices that a network makes in the cycle, and how it heard of the route.
data Stop { choice: Choice, hearing: Hearing? }

data Survey {
  stops: List<List<Stop>>,  // each network's different choices, from the one that it starts with
  leaks: Map<(NetworkId, NetworkId, NetworkId), Leak> = Map(),  // by leaker, receiver and source
}

// `start` is the first state that repeats.
pub fn print_cycle(start: Run, period: Int, is_brief: Bool) {
  proved require period >= 1 and after(start, period) == start

  topology = start.exchange.topology.value
  survey = survey_cycle(start, period)
  for network, stops in survey.stops {
    print_stops(topology, topology.name(network), stops, is_brief)
  }

  print_leaks(topology, survey.leaks.values(), is_brief)
}

// `start` is the first state that repeats, which came after `done` steps.
pub fn print_messages(start: Run, done: Int, period: Int) {
  proved require period >= 1 and after(start, period) == start

  Console.print("\n  Waiting after step {done}, and again after step {done + period}:")
  for id in start.waiting() {
    Console.print("    {trace.message_text(start.exchange, id)}")
  }

  Console.print("\n  The cycle:")
  trace.print_steps(start, done, period)
}

fn print_stops(topology: Topology, name: Str, stops: [Stop], is_brief: Bool) {
  if stops.size > 1 { Console.print("  {name} keeps changing its mind") }
  for stop in stops {
    subject = if stops.size > 1 { "  it" } else { name }
    Console.print("  {subject} {choice_text(topology, stop.choice)}")
    if not is_brief and stop.hearing is some(hearing) { print_clauses(topology, hearing) }
  }
}

// Each leak that's being announced has an entry.
spec fn Survey.has_leaks_of(self, exchange: Exchange) -> Bool {
  every id in 0..exchange.topology.sessions.size { @covers(exchange, id) }
}

spec fn Survey.covers(self, exchange: Exchange, id: SessionId) -> Bool {
  session = exchange.topology.sessions[id]
  not is_leak(exchange, id)
    or (exchange.state.told[id]?.path.get(1) is some(source)
      and @leaks.has((session.from, session.to, source)))
}

// If the session has a leak that its receiver admits, then that leak is shown as read and admitted.
spec fn Survey.warns_of(self, exchange: Exchange, id: SessionId) -> Bool {
  leak = leak_at(exchange, id) else return true
  session = leak.hearing.session
  leak.hearing.fate is :rejected
    or (@leaks.get((session.from, session.to, leak.source.id)) is some(shown)
      and shown.is_read
      and shown.hearing.fate is :admitted)
}

// It's just what crosses some session, with the same clauses, at some step of the cycle.
spec fn is_heard(hearing: Hearing, start: Run, period: Int) -> Bool {
  any step in 0..=period {
    after(start, step) is some(run) and any id in 0..run.exchange.topology.sessions.size {
      hear(run.exchange, id) == hearing
    }
  }
}

// Each entry is a leak from its own source to its own receiver, whose route is heard in the cycle.
spec fn Survey.is_truthful(self, start: Run, period: Int) -> Bool {
  every key, leak in @leaks {
    key == (leak.hearing.session.from, leak.hearing.session.to, leak.source.id)
      and leak_in(leak.hearing)?.source == leak.source
      and is_heard(leak.hearing, start, period)
  }
}

fn survey_cycle(start: Run, period: Int) -> Survey {
  // No leak is missed, at whichever step of the cycle it's announced.
  claim every step in 0..period {
    if after(start, step) is some(run) { result.has_leaks_of(run.exchange) }
  }

  // No leak looks blocked if its receiver reads and admits any route of it.
  claim every step in 0..period {
    if after(start, step) is some(run) {
      every id in 0..run.exchange.topology.sessions.size {
        if is_due(run, id) { result.warns_of(run.exchange, id) }
      }
    }
  }

  claim result.is_truthful(start, period)

  topology = start.exchange.topology.value
  var run = start

  // A network may hold an offer that its neighbor has since given up, so the clauses have to be
  // noted as each message is read. The first lap only brings those notes up to date.
  var heard = List.filled_by(topology.sessions.size, id => hear(start.exchange, id))
  for _ in 0..period { step_and_listen(edit run, edit heard) }

  var survey = Survey { stops: List.filled(topology.networks.size, List<Stop>()) }
  for hearing in heard { survey.note_leak(hearing) }
  for network in 0..topology.networks.size { survey.note_choice(run.exchange, network, heard) }

  for _ in 0..period {
    (batch, readers) = (run.next_batch(), run.next_readers())
    step_and_listen(edit run, edit heard)
    for id in batch { survey.note_leak(heard[id]) }
    for network in readers { survey.note_choice(run.exchange, network, heard) }
  }

  survey.add_unread_leaks(start, period)
  survey
}

fn step_and_listen(edit run: Run, edit heard: List<Hearing?>) {
  for id in run.next_batch() { heard[id] = hear(run.exchange, id) }
  run.step()
}

fn Survey.note_choice(edit self, exchange: Exchange, network: NetworkId, heard: [Hearing?]) {
  choice = exchange.state.choices[network]
  if @stops[network].any(stop => stop.choice == choice) { return }

  hearings = exchange.topology.incoming[network].filter_map(id => heard[id])
  @stops[network].push(Stop { choice, hearing: hearings.first_where(it => it.led_to(choice)) })
}

fn Survey.note_leak(edit self, hearing: Hearing?) {
  @add_leak(leak_in(hearing else return) else return)
}

// Goes round again, once the leaks that are read have been noted, to find those that never are.
fn Survey.add_unread_leaks(edit self, start: Run, period: Int) {
  claim every step in 0..period {
    if after(start, step) is some(run) { @has_leaks_of(run.exchange) }
  }

  topology = start.exchange.topology.value
  var run = start
  @note_unread(run.exchange, List.filled_by(topology.sessions.size, id => id))
  for done in 0..period {
    invariant after(start, done) == run and run.exchange.topology == start.exchange.topology
    invariant @has_leaks_of(run.exchange)
    invariant every step in 0..done {
      if after(start, step) is some(was) { @has_leaks_of(was.exchange) }
    }

    // Only a network that changes its choice has anything new to announce.
    changed = run.step_and_compare()
    @note_unread(run.exchange, changed.flat_map(network => topology.outgoing[network]))
  }
}

fn Survey.note_unread(edit self, exchange: Exchange, ids: [SessionId]) {
  claim every id in ids {
    id < exchange.topology.sessions.size and @covers(exchange, id)
  }

  claim every key, _ in old @leaks { @leaks.has(key) }

  for id in ids {
    leak = leak_at(exchange, id) else continue
    @add_leak(Leak { ..leak, is_read: false })
  }
}

fn Survey.add_leak(edit self, take leak: Leak) {
  key = (leak.hearing.session.from, leak.hearing.session.to, leak.source.id)
  if not @leaks.has(key) { @leaks[key] = leak }
}
