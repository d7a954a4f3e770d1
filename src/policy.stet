// Import and export programs, and how they run.
import addr
import ./patterns
import ./routes { Neighbor, NetworkId, Role, Route }

pub type Who = network(NetworkId) | role(Role)
pub type Measure = length | preference

pub table Comparison | symbol: Str {
  below              | "<"
  at_most            | "<="
  equal              | "=="
  unequal            | "!="
  at_least           | ">="
  above              | ">"
}

pub type Condition =
  | all_of(List<Condition>)
  | any_of(List<Condition>)
  | negated(Condition)
  | is_own
  | from(Who)
  | to(Who)
  | path_is(List<patterns.Element>)
  | prefix_is(addr.Net)
  | prefix_within(addr.Net)
  | tagged(Text)
  | compare(Measure, Comparison, u32)

pub type Action = prefer(u32) | prepend(u32) | tag(Text) | untag(Text)
pub type Ending = go_on | accept | reject

pub data Clause {
  line: Int,
  source: Text,
  condition: Condition,
  actions: List<Action>,
  ending: Ending,
}

// Networks that use the same named policy share its clauses.
pub type Program = List<Frozen<Clause>>

// What a program can see beside the route. `from` is none for a network's own route, and `to` is
// none in an import program.
pub data Context { prefix: addr.Net, from: Neighbor?, to: Neighbor? }

// The route as the program left it, and the clauses that acted on it, in order.
pub data Ruling { is_accepted: Bool, route: Route, clauses: Program }

// Runs the clauses from the top until one accepts or rejects. A route that reaches the end is
// accepted.
pub fn run(program: Program, context: Context, take route: Route) -> Ruling {
  // No policy can forge a path, or hide a network that's on it.
  claim result.route.path == (old route).path

  // The ruling names the clauses that acted, all of them and in order.
  spec trail = follow(program, context, old route)
  claim result.clauses == trail.clauses and result.route == trail.route
  claim result.is_accepted == (trail.ending != :reject)

  spec start = route
  var ruling = Ruling { is_accepted: true, route, clauses: [] }
  for at, clause in program {
    spec done = follow(program[..at], context, start)

    invariant done.route == ruling.route and done.clauses == ruling.clauses
    invariant done.ending == :go_on and ruling.is_accepted

    if not clause.value.act(context, edit ruling.route) { continue }

    ruling.clauses.push(clause)
    proof nothing_follows_an_ending(program, context, start, at + 1)
    match clause.ending {
      :go_on => {}
      :accept => break
      :reject => return Ruling { ..ruling, is_accepted: false }
    }
  }

  ruling
}

// Takes the clause's actions if its condition holds, and returns whether it did.
fn Clause.act(self, context: Context, edit route: Route) -> Bool {
  claim result == holds(@condition, context, old route)
  claim result or route == old route

  if not holds(@condition, context, route) { return false }
  for action in @actions { apply(action, edit route) }
  true
}

fn apply(action: Action, edit route: Route) {
  match action {
    :prefer(preference) => route.preference = preference
    :prepend(hops) => route.padding += hops
    :tag(tag) => route.add_tag(tag)
    :untag(tag) => route.remove_tag(tag)
  }
}

fn holds(condition: Condition, context: Context, route: Route) -> Bool {
  match condition {
    :all_of(parts) => parts.all(part => holds(part, context, route))
    :any_of(parts) => parts.any(part => holds(part, context, route))
    :negated(inner) => not holds(inner, context, route)
    :is_own => context.from is none
    :from(who) => context.from is some(neighbor) and who.includes(neighbor)
    :to(who) => context.to is some(neighbor) and who.includes(neighbor)
    :path_is(pattern) => patterns.matches(pattern, route.path)
    :prefix_is(prefix) => context.prefix == prefix
    :prefix_within(block) => block.contains_net(context.prefix)
    :tagged(tag) => route.tags.has(tag)
    :compare(:length, comparison, limit) => comparison.holds(route.length(), limit)
    :compare(:preference, comparison, limit) => comparison.holds(route.preference, limit)
  }
}

fn Who.includes(self, neighbor: Neighbor) -> Bool {
  match self {
    :network(id) => neighbor.id == id
    :role(role) => neighbor.role == role
  }
}

fn Comparison.holds(self, left: i128, right: i128) -> Bool {
  match self {
    :below => left < right
    :at_most => left <= right
    :equal => left == right
    :unequal => left != right
    :at_least => left >= right
    :above => left > right
  }
}

// Returns the route as the clause leaves it, or none if the clause doesn't act on it.
fn acted_on(clause: Clause, context: Context, take route: Route) -> Route? {
  if clause.act(context, edit route) { route } else { none }
}

// The clauses that have acted so far, the route as they left it, and how the last one ended.
pub spec data Trail { clauses: List<Frozen<Clause>>, route: Route, ending: Ending }

// A clause acts if its condition holds of the route as the earlier clauses left it, unless one of
// those accepted or rejected it.
pub spec fn follow(program: [Frozen<Clause>], context: Context, route: Route) -> Trail {
  clause = program.last() else return Trail { clauses: [], route, ending: :go_on }
  earlier = follow(program[..program.size - 1], context, route)
  if earlier.ending != :go_on { return earlier }

  changed = acted_on(clause.value, context, earlier.route) else return earlier
  Trail { clauses: earlier.clauses + [clause], route: changed, ending: clause.ending }
}

proof fn nothing_follows_an_ending(
  program: [Frozen<Clause>],
  context: Context,
  route: Route,
  count: Int,
) {
  require 0 <= count <= program.size

  spec trail = follow(program[..count], context, route)
  claim if trail.ending != :go_on { follow(program, context, route) == trail }
}

// An engineer who's shown these clauses has the whole explanation. They're all from the program,
// and with the rest deleted, each would still act and the route would end up the same.
pub proof fn named_clauses_explain_the_ruling(
  program: [Frozen<Clause>],
  context: Context,
  route: Route,
) {
  spec trail = follow(program, context, route)
  claim every clause in trail.clauses { program.has(clause) }
  claim follow(trail.clauses, context, route) == trail
}

// A rejection can always be blamed on the last clause that's named.
pub proof fn the_last_clause_decides(program: [Frozen<Clause>], context: Context, route: Route) {
  spec trail = follow(program, context, route)
  claim trail.ending == (trail.clauses.last()?.ending else :go_on)
}
