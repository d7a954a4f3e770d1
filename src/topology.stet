// The networks, and the sessions over which they talk.
import ./lists { is_ascending }
import ./policy { Program }
import ./routes { Neighbor, NetworkId, Role }

pub data Network { name: Text, import_program: Program = [], export_program: Program = [] }

// One direction of a link. `sender_role` is what the sender is to the receiver.
pub data Session { from: NetworkId, to: NetworkId, sender_role: Role }
pub type SessionId = Size

// Identifies a link, whichever of its ends is named first.
pub type LinkKey = (NetworkId, NetworkId)

pub fn link_key(a: NetworkId, b: NetworkId) -> LinkKey { (min(a, b), max(a, b)) }

table opposite(role: Role) -> Role {
  :customer => :provider
  :provider => :customer
  :peer     => :peer
  :plain    => :plain
}

pub fn Session.reversed(self) -> Session {
  claim result.sender() == @receiver() and result.receiver() == @sender()

  Session { from: @to, to: @from, sender_role: opposite(@sender_role) }
}

pub fn Session.sender(self) -> Neighbor {
  claim result.id == @from and result.role == @sender_role

  Neighbor { id: @from, role: @sender_role }
}

pub fn Session.receiver(self) -> Neighbor {
  claim result.id == @to
  claim (result.role == :provider) == (@sender_role == :customer)
  claim (result.role == :customer) == (@sender_role == :provider)
  claim (result.role == :peer) == (@sender_role == :peer)

  Neighbor { id: @to, role: opposite(@sender_role) }
}

pub type Topology {
  pub readonly networks: List<Network>,
  pub readonly sessions: List<Session>,
  pub readonly incoming: List<List<SessionId>>,
  pub readonly outgoing: List<List<SessionId>>,
}
  claim is_index(@incoming, @sessions.map(session => session.to), @networks.size)
  claim is_index(@outgoing, @sessions.map(session => session.from), @networks.size)
  claim every ids in @incoming { is_ascending(ids) }
  claim every ids in @outgoing { is_ascending(ids) }
  // Sessions are numbered by sender and then by receiver, and no two have the same ends.
  claim every later in 0..@sessions.size {
    every earlier in 0..later {
      (a, b) = (@sessions[earlier], @sessions[later])
      a.from < b.from or (a.from == b.from and a.to < b.to)
    }
  }

// Each network's list has exactly the sessions that have that network at this end.
pub spec fn is_index(lists: [List<SessionId>], ends: [NetworkId], network_count: Int) -> Bool {
  lists.size == network_count
    and (every id, end in ends { end < network_count and lists[end].has(id) })
    and every network, ids in lists {
      every id in ids { id < ends.size and ends[id] == network }
    }
}

// `links` has one session of each link. Each network's neighbors end up in declaration order.
pub fn Topology.new(take networks: List<Network>, links: [Session]) -> Topology {
  // Each link runs both ways, its ends agree on what they are to each other, and there's no other.
  claim result.networks == old networks
  claim every link in links {
    result.sessions.has(link) and result.sessions.has(link.reversed())
  }

  claim every session in result.sessions {
    any link in links { session == link or session == link.reversed() }
  }

  var sessions = links + links.map(link => link.reversed())
  sessions.sort_by(session => (session.from, session.to))
  for at in 1..sessions.size {
    (a, b) = (sessions[at - 1], sessions[at])
    if a.from == b.from and a.to == b.to { panic("the parser refuses a second link") }
  }

  incoming = index_by_end(sessions.map(session => session.to), networks.size)
  outgoing = index_by_end(sessions.map(session => session.from), networks.size)
  Topology { networks, sessions, incoming, outgoing }
}

pub fn Topology.name(self, id: NetworkId) -> Str { @networks[id].name }

pub fn Topology.session_ids(self) -> List<SessionId> { List.filled_by(@sessions.size, id => id) }

pub fn Topology.session_between(self, from: NetworkId, to: NetworkId) -> SessionId? {
  claim if result is some(id) { id < @sessions.size }
  claim every id, session in @sessions {
    (result == id) == (session.from == from and session.to == to)
  }

  @outgoing[from].first_where(id => @sessions[id].to == to)
}

// Returns both directions of a link, in order.
pub fn Topology.sessions_of_link(self, a: NetworkId, b: NetworkId) -> [SessionId; 2] {
  claim result[0] <= result[1] < @sessions.size
  claim every id, session in @sessions {
    is_named = (session.from == a and session.to == b) or (session.from == b and session.to == a)
    is_named == (id == result[0] or id == result[1])
  }

  there = @session_between(a, b) else panic("the parser found the link")
  back = @session_between(b, a) else panic("a link runs both ways")
  [min(there, back), max(there, back)]
}

fn index_by_end(ends: [NetworkId], network_count: Size) -> List<List<SessionId>> {
  claim is_index(result, ends, network_count)
  claim every ids in result { is_ascending(ids) }

  var lists = List.filled(network_count, List<SessionId>())
  for id, end in ends { lists[end].push(id) }

  lists
}

test "a link is a session each way, and neighbors are in declaration order" {
  topology = Topology.new(["A", "B", "C"].map(name => Network { name }), [
    Session { from: 2, to: 0, sender_role: :customer },
    Session { from: 0, to: 1, sender_role: :peer },
  ])

  neighbors = [Neighbor { id: 1, role: :peer }, Neighbor { id: 2, role: :customer }]
  expect topology.incoming[0].map(id => topology.sessions[id].sender()) == neighbors
  expect topology.outgoing[0].map(id => topology.sessions[id].receiver()) == neighbors
  expect topology.incoming[2].map(id => topology.sessions[id].sender_role) == [:provider]
}
