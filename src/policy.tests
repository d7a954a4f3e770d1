fn net(text: Str) -> addr.Net { addr.parse_net(text) else panic("not a prefix") }

// A route of length 4 that's passing from customer 1 to peer 2.
fn sample_route() -> Route { Route { path: [0, 1, 3], padding: 1, tags: ["blue"] } }

fn sample_context() -> Context {
  Context {
    prefix: net("10.1.0.0/16"),
    from: Neighbor { id: 1, role: :customer },
    to: Neighbor { id: 2, role: :peer },
  }
}

fn is_met(condition: Condition) -> Bool { holds(condition, sample_context(), sample_route()) }

fn clause(line: Int, condition: Condition, actions: [Action], ending: Ending) -> Frozen<Clause> {
  Frozen.of(Clause { line, source: "", condition, actions, ending })
}

test "conditions on neighbors" {
  expect is_met(:from(:network(1))) and is_met(:from(:role(:customer)))
  expect not is_met(:from(:network(2))) and not is_met(:from(:role(:peer)))
  expect is_met(:to(:network(2))) and is_met(:to(:role(:peer)))
  expect not is_met(:to(:network(1))) and not is_met(:to(:role(:customer)))

  own = Context { ..sample_context(), from: none }
  expect not is_met(:is_own) and holds(:is_own, own, sample_route())
  expect not holds(:from(:role(:customer)), own, sample_route())
}

test "conditions on the prefix" {
  expect is_met(:prefix_is(net("10.1.0.0/16"))) and not is_met(:prefix_is(net("10.0.0.0/8")))
  expect is_met(:prefix_within(net(each("10.1.0.0/16", "10.0.0.0/8", "0.0.0.0/0"))))
  expect not is_met(:prefix_within(net(each("10.1.0.0/17", "11.0.0.0/8", "::/0"))))
}

test "a length counts padding, and a pattern doesn't see it" {
  expect is_met(:path_is([:network(0), :any_one, :network(3)]))

  met = Comparison.all.map(comparison => {
    [u32(3), 4, 5].filter(limit => is_met(:compare(:length, comparison, limit)))
  })

  expect met == [[5], [4, 5], [4], [3, 5], [3, 4], [3]]
}

test "a clause sees what earlier ones did, and accept or reject ends the program" {
  ending = each(Ending.all)
  program: Program = [
    clause(1, :tagged("red"), [], :reject),
    clause(2, :tagged("blue"), [:untag("blue"), :tag("red"), :prefer(7)], :go_on),
    clause(3, :all_of([:tagged("red"), :compare(:preference, :equal, 7)]), [:prepend(2)], ending),
    clause(4, :any_of([:is_own, :negated(:tagged("blue"))]), [], :go_on),
  ]

  ruling = run(program, sample_context(), sample_route())
  expect ruling.route == Route { path: [0, 1, 3], padding: 3, tags: ["red"], preference: 7 }
  expect ruling.is_accepted == (ending != :reject)
  expect ruling.clauses.map(it => it.line) == if ending == :go_on { [2, 3, 4] } else { [2, 3] }
}

test "prepending adds exactly, however long the path already is" (earlier: Int, hops: List<u32>) {
  padding = earlier & Int.max_value()
  program: Program = [
    clause(1, :all_of([]), hops.map(count => Action.prepend(count)), :go_on),
    clause(2, :compare(:length, :above, u32.max_value()), [], :reject),
  ]

  ruling = run(program, sample_context(), Route { path: [0], padding })
  length = i128(padding) + hops.sum(count => Int(count)) + 1
  expect ruling.route.length() == length
  expect ruling.is_accepted == (length <= u32.max_value())
}
