// The section on expectations that the model expects. It sends a packet to every address, at every
// point, and shares no code with the program.
import ./model { Event, Snapshot, World }

// The model has only 16 addresses, from :: to ::f. A block has those that agree with `first` in
// their leading `length` bits, out of 128.
pub data Block { first: Int, length: Int }

fn Block.has(self, address: Int) -> Bool {
  size = 1 << min(128 - @length, 4)
  address / size == @first / size
}

pub fn Block.text(self) -> Text { "{address_text(@first)}/{@length}" }

fn address_text(address: Int) -> Text {
  if address == 0 { "::" } else { "::{address.hex(1)}" }
}

pub data Wish {
  line: Int,
  source: Text,
  points: List<Int>,
  senders: List<Int>,
  is_negated: Bool,
  block: Block,
  at: Int?,
  via: Int?,
}

// A prefix, and its state at the start and after each event.
pub data Track { block: Block, states: List<Snapshot> }

pub fn track(block: Block, take world: World, events: [Event]) -> Track {
  var now = Snapshot {}, states = List<Snapshot>()
  for point in 0..=events.size {
    if now.waiting.is_empty() {
      if events.get(point - 1) is some(event) {
        is_other = event.change is :origin(_, prefix) and prefix != world.prefix
        if not is_other { world.toggle(event.change) }
      }

      for network in 0..world.size { world.think(edit now, network) }
      now = world.history(now).last() else panic("a history has its start")
    }

    states.push(now)
  }

  Track { block, states }
}

// Returns each network that the packet visits, with the prefix used there.
fn send(tracks: [Track], point: Int, sender: Int, address: Int) -> List<(Int, Block)> {
  var visits = List<(Int, Block)>(), network = sender
  loop {
    usable = tracks.filter(it => it.block.has(address) and it.states[point].chosen.has(network))
    best = usable.max_by(it => it.block.length) else break
    expect not visits.any(visit => visit.0 == network)
    visits.push((network, best.block))
    network = best.states[point].chosen[network].path.first() else return visits
  }

  // Only its sender can lack a route.
  expect visits.is_empty()
  visits
}

fn fits(wish: Wish, visits: [(Int, Block)]) -> Bool {
  (end, _) = visits.last() else return false
  passed = visits.map(visit => visit.0).filter(network => network != visits[0].0 and network != end)
  (wish.at is none or wish.at == end) and (wish.via is none or passed.any(it => wish.via == it))
}

// Returns the verdict and the lines below it, unless the wish holds at this point.
fn complaint(wish: Wish, tracks: [Track], point: Int) -> (Text, Text)? {
  addresses = List.filled_by(16, address => address).filter(address => wish.block.has(address))
  var text = ""
  for other in tracks {
    if addresses.any(it => other.block.has(it)) and not other.states[point].waiting.is_empty() {
      text += "    {other.block.text()} hasn't settled\n"
    }
  }

  if not text.is_empty() { return ("is unknown", text) }

  for sender in wish.senders.sorted() {
    for address in addresses {
      visits = send(tracks, point, sender, address)
      is_fine = if wish.is_negated { not fits(wish, visits) } else { fits(wish, visits) }
      if is_fine { continue }

      stops = visits.map(((network, block)) => "N{network} ({block.text()})").join(", ")
      fate = if visits.is_empty() { "has no route" } else { "visits {stops}" }
      text += "    N{sender} to {address_text(address)} {fate}\n"
      break
    }
  }

  if text.is_empty() { none } else { ("fails", text) }
}

pub fn wish_text(wish: Wish, tracks: [Track], events: [Event]) -> Text {
  for point in wish.points {
    (verdict, details) = complaint(wish, tracks, point) else continue
    var place = ""
    if wish.source.starts_with("always") {
      place = if point == 0 { " at the start" } else { " after line {events[point - 1].line}" }
    }

    return "  Line {wish.line} {verdict}{place}: {wish.source}\n{details}"
  }

  "  Line {wish.line} holds: {wish.source}\n"
}
