import ./policy { Action, Clause, Condition, Ending, Program }

fn prefix() -> addr.Net { addr.parse_net("10.0.0.0/8") else panic("not a prefix") }

const from_customer = Session { from: 1, to: 0, sender_role: :customer }

fn network_that(condition: Condition, actions: [Action], ending: Ending) -> Network {
  program: Program = [Frozen.of(Clause { line: 1, source: "", condition, actions, ending })]
  Network { name: "A", import_program: program, export_program: program }
}

fn offer(from: NetworkId, preference: u32, padding: Int) -> Offer {
  route = Route { path: [from, 9], preference, padding }
  Offer { from: Neighbor { id: from, role: :peer }, route }
}

test "a path that contains the receiver is dropped, even by a program that accepts everything" {
  network = network_that(:all_of([]), [], :accept)
  expect admit(network, prefix(), from_customer, Route { path: [1, 2, 3] }) is not none
  expect admit(network, prefix(), from_customer, Route { path: [1, 0, 3] }) is none
  expect admit(network, prefix(), from_customer, Route { path: [1, 0] }) is none
}

test "an offer is what the import program made of the message" {
  message = Route { path: [1] }
  fond = network_that(:from(:role(:customer)), [:prefer(200)], :accept)
  expect admit(fond, prefix(), from_customer, message) == Offer {
    from: Neighbor { id: 1, role: :customer },
    route: Route { ..message, preference: 200 },
  }

  expect admit(fond, prefix(), from_customer, none) is none

  wary = network_that(:from(:network(1)), [], :reject)
  expect admit(wary, prefix(), from_customer, message) is none
}

test "preference comes before length, and length before declaration order" {
  expect offer(2, 101, 5).advantage_over(offer(1, 100, 0)) == :higher_preference
  expect offer(2, 100, 0).advantage_over(offer(1, 100, 1)) == :shorter_path
  expect offer(1, 100, 0).advantage_over(offer(2, 100, 0)) == :declared_first

  offers: List<Offer?> = [offer(3, 100, 0), none, offer(2, 100, 0), offer(1, 99, 0)]
  expect choose(false, [0, 1, 2, 3], offers) == :learned(offer(2, 100, 0))
  expect choose(false, [1], offers) == :no_route
  expect choose(true, [0, 1, 2, 3], offers) == :own
}

test "an export program sees the preference, but the neighbor doesn't" {
  network = network_that(:compare(:preference, :below, 200), [], :reject)
  to_customer = from_customer.reversed()
  expect announce(network, prefix(), to_customer, :learned(offer(2, 200, 1)))
    == Route { path: [0, 2, 9], padding: 1 }
  expect announce(network, prefix(), to_customer, :learned(offer(2, 199, 1))) is none
}
