// Goes round a cycle, to find the choices that each network makes in it and the routes that leak.
part cycle_rules

import ./decision { Choice }
import ./exchange { Exchange }
import ./hearings { Hearing, hear }
import ./leaks { Leak, is_leak, leak_at, leak_in }
import ./routes { NetworkId }
import ./runs { Run, is_due }
import ./topology { SessionId }
import ./verdicts { after }

// One of the choices that a network makes in the cycle, and how it heard of the route.
pub data Stop { choice: Choice, hearing: Hearing? }

// A cycle lists a leak once, however many routes it has.
pub data LeakKey { leaker: NetworkId, source: NetworkId, receiver: NetworkId }

// What becomes of a leaked route, from the least serious to the most.
type Gravity = would_be_rejected | would_be_admitted | rejected | admitted

pub data Survey {
  stops: List<List<Stop>>,  // each network's different choices, from the one that it starts with
  leaks: Map<LeakKey, Leak> = Map(),
}

// `start` is the first state that repeats.
pub fn survey_cycle(start: Run, period: Int) -> Survey {
  proved require period >= 1 and after(start, period) == start

  // No leak is missed, at whichever step of the cycle it's announced.
  claim every step in 0..period {
    if after(start, step) is some(run) { result.has_leaks_of(run.exchange) }
  }

  // No leak looks blocked if its receiver reads and admits any route of it.
  claim every step in 0..period {
    if after(start, step) is some(run) { result.has_admissions_in_step(run) }
  }

  // The route that's shown is one of that leak's, with the clauses that acted on it.
  claim result.is_truthful(start, period)

  // Each lap leaves the run back at the start.
  var run = start
  heard = lap_to_listen(edit run, period)
  var survey = lap_for_reads(edit run, period, heard)
  survey.lap_for_unread_leaks(edit run, period)
  survey
}

// A network may hold an offer that its neighbor has since given up, so the clauses have to be noted
// as each message is read. Returns what each session's receiver has last read as a lap starts.
fn lap_to_listen(edit run: Run, period: Int) -> List<Hearing?> {
  proved require period >= 1 and after(run, period) == run
  claim run == old run and are_heard(result, old run, period)

  spec start = run
  var heard = List.filled_by(run.exchange.topology.sessions.size, id => hear(run.exchange, id))
  for done in 0..period {
    invariant after(start, done) == run and are_heard(heard, start, period)

    step_and_listen(edit run, edit heard)
  }

  heard
}

// Notes each choice that's made, and each leak that's read.
fn lap_for_reads(edit run: Run, period: Int, take heard: List<Hearing?>) -> Survey {
  proved require period >= 1 and after(run, period) == run and are_heard(heard, run, period)
  claim run == old run and result.is_truthful(old run, period)
  claim every step in 0..period {
    if after(old run, step) is some(past) { result.has_admissions_in_step(past) }
  }

  spec start = run
  topology = run.exchange.topology
  var survey = Survey { stops: List.filled(topology.networks.size, List<Stop>()) }
  for hearing in heard { survey.note_leak(hearing) }
  for network in 0..topology.networks.size { survey.note_choice(run.exchange, network, heard) }

  for done in 0..period {
    invariant after(start, done) == run and are_heard(heard, start, period)
    invariant every step in 0..done {
      if after(start, step) is some(past) { survey.has_admissions_in_step(past) }
    }

    survey.step_and_note(edit run, edit heard)
    prove every step in 0..done {
      if after(start, step) is some(past) { survey.has_admissions_in_step(past) }
    }
  }

  survey
}

// Once the leaks that are read have been noted, this finds those that never are.
fn Survey.lap_for_unread_leaks(edit self, edit run: Run, period: Int) {
  proved require period >= 0 and @is_truthful(run, period)
  claim every step in 0..period {
    if after(old run, step) is some(past) { @has_leaks_of(past.exchange) }
  }

  claim @keeps_admissions_of(old self)
  claim @is_truthful(old run, period)

  spec start = run
  topology = run.exchange.topology
  proof heard_at(start, period, 0, run)
  @note_unread(run.exchange, topology.value.session_ids())
  for done in 0..period {
    invariant after(start, done) == run and run.exchange.topology == start.exchange.topology
    invariant @has_leaks_of(run.exchange)
    invariant @is_truthful(start, period) and @keeps_admissions_of(old self)
    invariant every step in 0..done {
      if after(start, step) is some(was) { @has_leaks_of(was.exchange) }
    }

    // Only a network that changes its choice has anything new to announce.
    spec earlier = run.exchange
    changed = run.step_and_compare()
    ids = changed.flat_map(network => topology.outgoing[network])
    prove after(start, done + 1) == run
    proof heard_at(start, period, done + 1, run)
    proof old_leaks_stay_covered(self, earlier, run.exchange, ids)
    @note_unread(run.exchange, ids)
  }
}

fn Survey.step_and_note(edit self, edit run: Run, edit heard: List<Hearing?>) {
  claim run == after(old run, 1)
  claim @has_admissions_in_step(old run) and @keeps_admissions_of(old self)
  claim every hearing in heard {
    (old heard).has(hearing) or if hearing is some(it) { is_heard_in(it, (old run).exchange) }
  }

  claim every key, leak in @leaks {
    (old @leaks).get(key) == leak
      or (is_route_of(key, leak) and is_heard_in(leak.hearing, (old run).exchange))
  }

  spec was = run
  (batch, readers) = (run.next_batch(), run.next_readers())
  step_and_listen(edit run, edit heard)
  for network in readers { @note_choice(run.exchange, network, heard) }

  prove every id in batch { heard[id] == hear(was.exchange, id) }
  prove every id in batch {
    if heard[id] is some(it) { is_heard_in(it, was.exchange) }
  }

  for at, id in batch {
    invariant @keeps_admissions_of(old self)
    invariant every other in batch[..at] { @has_admission_in(heard[other]) }
    invariant every key, leak in @leaks {
      (old @leaks).get(key) == leak
        or (is_route_of(key, leak) and is_heard_in(leak.hearing, was.exchange))
    }

    @note_leak(heard[id])
  }

  prove every id in batch { @has_admission_in(hear(was.exchange, id)) }
}

fn step_and_listen(edit run: Run, edit heard: List<Hearing?>) {
  claim run == after(old run, 1)
  claim heard.size == (old heard).size and every id, hearing in heard {
    hearing
      == if (old run).next_batch().has(id) { hear((old run).exchange, id) } else { (old heard)[id] }
  }

  for id in run.next_batch() { heard[id] = hear(run.exchange, id) }
  run.step()
}

fn Survey.note_choice(edit self, exchange: Exchange, network: NetworkId, heard: [Hearing?]) {
  choice = exchange.state.choices[network]
  if @stops[network].any(stop => stop.choice == choice) { return }

  hearings = exchange.topology.incoming[network].filter_map(id => heard[id])
  @stops[network].push(Stop { choice, hearing: hearings.first_where(it => it.led_to(choice)) })
}

fn Survey.note_leak(edit self, hearing: Hearing?) {
  claim @has_admission_in(hearing) and @keeps_admissions_of(old self)
  claim every key, leak in @leaks {
    (old @leaks).get(key) == leak or (is_route_of(key, leak) and leak.hearing == hearing)
  }

  @add_leak(leak_in(hearing else return) else return)
}

fn Survey.note_unread(edit self, exchange: Exchange, ids: [SessionId]) {
  claim every id in ids {
    id < exchange.topology.sessions.size and @covers(exchange, id)
  }

  claim every key, _ in old @leaks { @leaks.has(key) }
  claim @keeps_admissions_of(old self)
  claim every key, leak in @leaks {
    (old @leaks).get(key) == leak
      or (is_route_of(key, leak) and is_heard_in(leak.hearing, exchange))
  }

  for id in ids {
    leak = leak_at(exchange, id) else continue
    @add_leak(Leak { ..leak, is_read: false })
  }
}

// A leak keeps its place in the list, and the first of its gravest routes.
fn Survey.add_leak(edit self, take leak: Leak) {
  session = leak.hearing.session
  key = LeakKey { leaker: session.from, source: leak.source().id, receiver: session.to }
  if @leaks.get(key) is some(shown) and Int(gravity(shown)) >= Int(gravity(leak)) { return }
  @leaks[key] = leak
}

fn gravity(leak: Leak) -> Gravity {
  is_admitted = leak.hearing.fate is :admitted
  if leak.is_read {
    if is_admitted { :admitted } else { :rejected }
  } else {
    if is_admitted { :would_be_admitted } else { :would_be_rejected }
  }
}
