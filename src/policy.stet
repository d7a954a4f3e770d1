// Import and export programs, and how they run.
import addr
import ./patterns
import ./routes { Neighbor, NetworkId, Role, Route }

pub type Who = network(NetworkId) | role(Role)
pub type Measure = length | preference

pub table Comparison | symbol: Str {
  below              | "<"
  at_most            | "<="
  equal              | "=="
  unequal            | "!="
  at_least           | ">="
  above              | ">"
}

pub type Condition =
  | all_of(List<Condition>)
  | any_of(List<Condition>)
  | negated(Condition)
  | is_own
  | from(Who)
  | to(Who)
  | path_is(List<patterns.Element>)
  | prefix_is(addr.Net)
  | prefix_within(addr.Net)
  | tagged(Text)
  | compare(Measure, Comparison, u32)

pub type Action = prefer(u32) | prepend(u32) | tag(Text) | untag(Text)
pub type Ending = go_on | accept | reject

pub data Clause {
  line: Int,
  source: Text,
  condition: Condition,
  actions: List<Action>,
  ending: Ending,
}

// Networks that use the same named policy share its clauses.
pub type Program = List<Frozen<Clause>>

// What a program can see beside the route. `from` is none for a network's own route, and `to` is
// none in an import program.
pub data Context { prefix: addr.Net, from: Neighbor?, to: Neighbor? }

// The route as the program left it, and the clauses that acted on it, in order.
pub data Ruling { is_accepted: Bool, route: Route, clauses: Program }

// Runs the clauses from the top until one accepts or rejects. A route that reaches the end is
// accepted.
pub fn run(program: Program, context: Context, take route: Route) -> Ruling {
  // No policy can forge a path, or hide a network that's on it.
  claim result.route.path == (old route).path

  var ruling = Ruling { is_accepted: true, route, clauses: [] }
  for clause in program {
    if not holds(clause.condition, context, ruling.route) { continue }

    ruling.clauses.push(clause)
    for action in clause.actions { apply(action, edit ruling.route) }
    match clause.ending {
      :go_on => {}
      :accept => break
      :reject => return Ruling { ..ruling, is_accepted: false }
    }
  }

  ruling
}

fn apply(action: Action, edit route: Route) {
  match action {
    :prefer(preference) => route.preference = preference
    :prepend(hops) => route.padding += hops
    :tag(tag) => route.add_tag(tag)
    :untag(tag) => route.remove_tag(tag)
  }
}

fn holds(condition: Condition, context: Context, route: Route) -> Bool {
  match condition {
    :all_of(parts) => parts.all(part => holds(part, context, route))
    :any_of(parts) => parts.any(part => holds(part, context, route))
    :negated(inner) => not holds(inner, context, route)
    :is_own => context.from is none
    :from(who) => context.from is some(neighbor) and who.includes(neighbor)
    :to(who) => context.to is some(neighbor) and who.includes(neighbor)
    :path_is(pattern) => patterns.matches(pattern, route.path)
    :prefix_is(prefix) => context.prefix == prefix
    :prefix_within(block) => block.contains_net(context.prefix)
    :tagged(tag) => route.tags.has(tag)
    :compare(:length, comparison, limit) => comparison.holds(route.length(), limit)
    :compare(:preference, comparison, limit) => comparison.holds(route.preference, limit)
  }
}

fn Who.includes(self, neighbor: Neighbor) -> Bool {
  match self {
    :network(id) => neighbor.id == id
    :role(role) => neighbor.role == role
  }
}

fn Comparison.holds(self, left: Int, right: Int) -> Bool {
  match self {
    :below => left < right
    :at_most => left <= right
    :equal => left == right
    :unequal => left != right
    :at_least => left >= right
    :above => left > right
  }
}
