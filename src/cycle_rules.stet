// What a survey of a cycle promises about its leaks, and two lemmas that help to prove it.
part of cycles

// Each leak that's being announced has an entry.
pub spec fn Survey.has_leaks_of(self, exchange: Exchange) -> Bool {
  every id in 0..exchange.topology.sessions.size { @covers(exchange, id) }
}

spec fn Survey.covers(self, exchange: Exchange, id: SessionId) -> Bool {
  session = exchange.topology.sessions[id]
  not is_leak(exchange, id)
    or (exchange.run_export(id)?.path.get(1) is some(source)
      and @leaks.has(LeakKey { leaker: session.from, source, receiver: session.to }))
}

spec fn key_of(leak: Leak) -> LeakKey {
  session = leak.hearing.session
  LeakKey { leaker: session.from, source: leak.source().id, receiver: session.to }
}

spec fn Survey.shows_as_admitted(self, key: LeakKey) -> Bool {
  @leaks.get(key) is some(shown) and shown.is_read and shown.hearing.fate is :admitted
}

// If this is a leak that its receiver admits, then that leak is shown as admitted.
spec fn Survey.has_admission_in(self, hearing: Hearing?) -> Bool {
  heard = hearing else return true
  leak = leak_in(heard) else return true
  heard.fate is :rejected or @shows_as_admitted(key_of(leak))
}

// The same goes for each message that the next step delivers.
pub spec fn Survey.has_admissions_in_step(self, run: Run) -> Bool {
  opaque
  every id in 0..run.exchange.topology.sessions.size {
    if is_due(run, id) { @has_admission_in(hear(run.exchange, id)) }
  }
}

spec fn Survey.keeps_admissions_of(self, earlier: Survey) -> Bool {
  every key: LeakKey {
    if earlier.shows_as_admitted(key) { @shows_as_admitted(key) }
  }
}

// It's just what crosses some session, with the same clauses, at some step of the cycle.
spec fn is_heard(hearing: Hearing, start: Run, period: Int) -> Bool {
  opaque
  any step in 0..=period {
    after(start, step) is some(run) and is_heard_in(hearing, run.exchange)
  }
}

spec fn are_heard(hearings: [Hearing?], start: Run, period: Int) -> Bool {
  every hearing in hearings {
    if hearing is some(it) { is_heard(it, start, period) }
  }
}

spec fn is_heard_in(hearing: Hearing, exchange: Exchange) -> Bool {
  opaque
  any id in 0..exchange.topology.sessions.size { hear(exchange, id) == hearing }
}

// It's a route of the leak that has this key.
spec fn is_route_of(key: LeakKey, leak: Leak) -> Bool {
  key == key_of(leak) and leak_in(leak.hearing) is not none
}

pub spec fn Survey.is_truthful(self, start: Run, period: Int) -> Bool {
  every key, leak in @leaks {
    is_route_of(key, leak) and is_heard(leak.hearing, start, period)
  }
}

proof fn heard_at(start: Run, period: Int, step: Int, run: Run) {
  require 0 <= step <= period and after(start, step) == run
  claim every hearing: Hearing {
    if is_heard_in(hearing, run.exchange) { is_heard(hearing, start, period) }
  }
}

proof fn old_leaks_stay_covered(survey: Survey, was: Exchange, now: Exchange, ids: [SessionId]) {
  require survey.has_leaks_of(was)
  require now.topology == was.topology
    and now.prefix == was.prefix
    and now.state.is_cut == was.state.is_cut
  require every id, session in now.topology.sessions {
    ids.has(id) or now.state.choices[session.from] == was.state.choices[session.from]
  }

  claim every id in 0..now.topology.sessions.size { ids.has(id) or survey.covers(now, id) }
}
