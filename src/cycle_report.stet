// Prints the cycle that keeps a prefix from settling.
import ./decision { Choice }
import ./exchange { Exchange }
import ./hearings { Hearing, hear }
import ./leaks { Leak, is_leak, leak_at, leak_in, print_leaks }
import ./routes { NetworkId }
import ./runs { Run, is_due }
import ./topology { SessionId, Topology }
import ./trace
import ./verdicts { after }
import ./wording { choice_text, print_clauses }

// One of the choices that a network makes in the cycle, and how it heard of the route.
data Stop { choice: Choice, hearing: Hearing? }

// The leaker, the receiver and the source.
type LeakKey = (NetworkId, NetworkId, NetworkId)

data Survey {
  stops: List<List<Stop>>,  // each network's different choices, from the one that it starts with
  leaks: Map<LeakKey, Leak> = Map(),
}

// `start` is the first state that repeats.
pub fn print_cycle(start: Run, period: Int, is_brief: Bool) {
  proved require period >= 1 and after(start, period) == start

  topology = start.exchange.topology.value
  survey = survey_cycle(start, period)
  for network, stops in survey.stops {
    print_stops(topology, topology.name(network), stops, is_brief)
  }

  print_leaks(start.exchange, survey.leaks.values(), is_brief)
}

// `start` is the first state that repeats, which came after `done` steps.
pub fn print_messages(start: Run, done: Int, period: Int) {
  proved require period >= 1 and after(start, period) == start

  Console.print("\n  Waiting after step {done}, and again after step {done + period}:")
  for id in start.waiting() {
    Console.print("    {trace.message_text(start.exchange, id)}")
  }

  Console.print("\n  The cycle:")
  var run = copy start
  trace.print_steps(edit run, done, period)
}

fn print_stops(topology: Topology, name: Str, stops: [Stop], is_brief: Bool) {
  if stops.size > 1 { Console.print("  {name} keeps changing its mind") }
  for stop in stops {
    subject = if stops.size > 1 { "  it" } else { name }
    Console.print("  {subject} {choice_text(topology, stop.choice)}")
    if not is_brief and stop.hearing is some(hearing) { print_clauses(topology, hearing) }
  }
}

// Each leak that's being announced has an entry.
spec fn Survey.has_leaks_of(self, exchange: Exchange) -> Bool {
  every id in 0..exchange.topology.sessions.size { @covers(exchange, id) }
}

spec fn Survey.covers(self, exchange: Exchange, id: SessionId) -> Bool {
  session = exchange.topology.sessions[id]
  not is_leak(exchange, id)
    or (exchange.run_export(id)?.path.get(1) is some(source)
      and @leaks.has((session.from, session.to, source)))
}

spec fn Survey.shows_as_admitted(self, key: LeakKey) -> Bool {
  @leaks.get(key) is some(shown) and shown.is_read and shown.hearing.fate is :admitted
}

// If this is a leak that its receiver admits, then that leak is shown as admitted.
spec fn Survey.warns_of(self, hearing: Hearing?) -> Bool {
  heard = hearing else return true
  leak = leak_in(heard) else return true
  heard.fate is :rejected
    or @shows_as_admitted((heard.session.from, heard.session.to, leak.source.id))
}

// The same goes for each message that the next step delivers.
spec fn Survey.warns_of_step(self, run: Run) -> Bool {
  opaque
  every id in 0..run.exchange.topology.sessions.size {
    if is_due(run, id) { @warns_of(hear(run.exchange, id)) }
  }
}

spec fn Survey.keeps_warnings_of(self, earlier: Survey) -> Bool {
  every key: LeakKey {
    if earlier.shows_as_admitted(key) { @shows_as_admitted(key) }
  }
}

// It's just what crosses some session, with the same clauses, at some step of the cycle.
spec fn is_heard(hearing: Hearing, start: Run, period: Int) -> Bool {
  opaque
  any step in 0..=period {
    after(start, step) is some(run) and is_heard_in(hearing, run.exchange)
  }
}

spec fn is_heard_in(hearing: Hearing, exchange: Exchange) -> Bool {
  opaque
  any id in 0..exchange.topology.sessions.size { hear(exchange, id) == hearing }
}

// It's a route of the leak that has this key.
spec fn is_route_of(key: LeakKey, leak: Leak) -> Bool {
  key == (leak.hearing.session.from, leak.hearing.session.to, leak.source.id)
    and leak_in(leak.hearing)?.source == leak.source
}

spec fn Survey.is_truthful(self, start: Run, period: Int) -> Bool {
  every key, leak in @leaks {
    is_route_of(key, leak) and is_heard(leak.hearing, start, period)
  }
}

fn survey_cycle(start: Run, period: Int) -> Survey {
  proved require period >= 1 and after(start, period) == start

  // No leak is missed, at whichever step of the cycle it's announced.
  claim every step in 0..period {
    if after(start, step) is some(run) { result.has_leaks_of(run.exchange) }
  }

  // No leak looks blocked if its receiver reads and admits any route of it.
  claim every step in 0..period {
    if after(start, step) is some(run) { result.warns_of_step(run) }
  }

  // The route that's shown is one of that leak's, with the clauses that acted on it.
  claim result.is_truthful(start, period)

  topology = start.exchange.topology.value
  var run = start

  // A network may hold an offer that its neighbor has since given up, so the clauses have to be
  // noted as each message is read. The first lap only brings those notes up to date.
  var heard = List.filled_by(topology.sessions.size, id => hear(start.exchange, id))
  for done in 0..period {
    invariant after(start, done) == run
    invariant every hearing in heard {
      if hearing is some(it) { is_heard(it, start, period) }
    }

    step_and_listen(edit run, edit heard)
  }

  var survey = Survey { stops: List.filled(topology.networks.size, List<Stop>()) }
  for hearing in heard { survey.note_leak(hearing) }
  for network in 0..topology.networks.size { survey.note_choice(run.exchange, network, heard) }

  for done in 0..period {
    // The second lap goes through the same states as the first.
    invariant after(start, done) == run
    invariant every hearing in heard {
      if hearing is some(it) { is_heard(it, start, period) }
    }

    invariant survey.is_truthful(start, period)
    invariant every step in 0..done {
      if after(start, step) is some(past) { survey.warns_of_step(past) }
    }

    spec was = run
    (batch, readers) = (run.next_batch(), run.next_readers())
    proof heard_at(start, period, done, run)
    step_and_listen(edit run, edit heard)
    prove every hearing in heard {
      if hearing is some(it) { is_heard(it, start, period) }
    }

    for at, id in batch {
      invariant every other in batch[..at] { survey.warns_of(heard[other]) }

      survey.note_leak(heard[id])
    }

    prove survey.warns_of_step(was)
    for network in readers { survey.note_choice(run.exchange, network, heard) }
    prove every step in 0..done {
      if after(start, step) is some(past) { survey.warns_of_step(past) }
    }
  }

  survey.add_unread_leaks(start, period)

  survey
}

fn step_and_listen(edit run: Run, edit heard: List<Hearing?>) {
  claim run == after(old run, 1)
  claim heard.size == (old heard).size and every id, hearing in heard {
    hearing
      == if (old run).next_batch().has(id) { hear((old run).exchange, id) } else { (old heard)[id] }
  }

  for id in run.next_batch() { heard[id] = hear(run.exchange, id) }
  run.step()
}

fn Survey.note_choice(edit self, exchange: Exchange, network: NetworkId, heard: [Hearing?]) {
  choice = exchange.state.choices[network]
  if @stops[network].any(stop => stop.choice == choice) { return }

  hearings = exchange.topology.incoming[network].filter_map(id => heard[id])
  @stops[network].push(Stop { choice, hearing: hearings.first_where(it => it.led_to(choice)) })
}

fn Survey.note_leak(edit self, hearing: Hearing?) {
  claim @warns_of(hearing) and @keeps_warnings_of(old self)
  claim every key, leak in @leaks {
    (old @leaks).get(key) == leak or (is_route_of(key, leak) and leak.hearing == hearing)
  }

  @add_leak(leak_in(hearing else return) else return)
}

// Goes round again, once the leaks that are read have been noted, to find those that never are.
fn Survey.add_unread_leaks(edit self, start: Run, period: Int) {
  proved require period >= 0 and @is_truthful(start, period)
  claim every step in 0..period {
    if after(start, step) is some(run) { @has_leaks_of(run.exchange) }
  }

  claim @keeps_warnings_of(old self)
  claim @is_truthful(start, period)

  topology = start.exchange.topology.value
  var run = start
  proof heard_at(start, period, 0, run)
  @note_unread(run.exchange, topology.session_ids())
  for done in 0..period {
    invariant after(start, done) == run and run.exchange.topology == start.exchange.topology
    invariant @has_leaks_of(run.exchange)
    invariant @is_truthful(start, period) and @keeps_warnings_of(old self)
    invariant every step in 0..done {
      if after(start, step) is some(was) { @has_leaks_of(was.exchange) }
    }

    // Only a network that changes its choice has anything new to announce.
    spec earlier = run.exchange
    changed = run.step_and_compare()
    ids = changed.flat_map(network => topology.outgoing[network])
    prove after(start, done + 1) == run
    proof heard_at(start, period, done + 1, run)
    proof old_leaks_stay_covered(self, earlier, run.exchange, ids)
    @note_unread(run.exchange, ids)
  }
}

proof fn heard_at(start: Run, period: Int, step: Int, run: Run) {
  require 0 <= step <= period and after(start, step) == run
  claim every hearing: Hearing {
    if is_heard_in(hearing, run.exchange) { is_heard(hearing, start, period) }
  }
}

proof fn old_leaks_stay_covered(survey: Survey, was: Exchange, now: Exchange, ids: [SessionId]) {
  require survey.has_leaks_of(was)
  require now.topology == was.topology
    and now.prefix == was.prefix
    and now.state.is_cut == was.state.is_cut
  require every id, session in now.topology.sessions {
    ids.has(id) or now.state.choices[session.from] == was.state.choices[session.from]
  }

  claim every id in 0..now.topology.sessions.size { ids.has(id) or survey.covers(now, id) }
}

fn Survey.note_unread(edit self, exchange: Exchange, ids: [SessionId]) {
  claim every id in ids {
    id < exchange.topology.sessions.size and @covers(exchange, id)
  }

  claim every key, _ in old @leaks { @leaks.has(key) }
  claim @keeps_warnings_of(old self)
  claim every key, leak in @leaks {
    (old @leaks).get(key) == leak
      or (is_route_of(key, leak) and is_heard_in(leak.hearing, exchange))
  }

  for id in ids {
    leak = leak_at(exchange, id) else continue
    @add_leak(Leak { ..leak, is_read: false })
  }
}

// A leak keeps its place in the list, and the first of its gravest routes.
fn Survey.add_leak(edit self, take leak: Leak) {
  key = (leak.hearing.session.from, leak.hearing.session.to, leak.source.id)
  if @leaks.get(key) is some(shown) and gravity(shown) >= gravity(leak) { return }
  @leaks[key] = leak
}

// A route that's read outranks any that isn't. After that, an admitted one outranks a rejected one.
fn gravity(leak: Leak) -> (Bool, Bool) { (leak.is_read, leak.hearing.fate is :admitted) }
