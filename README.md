# parley

Routing policies that look sensible separately can behave strangely together. `parley` runs import
and export programs around a made-up network until the announcements settle. It prints each
network's path with the clauses responsible and any leaked routes, or else the cycle that keeps
them from settling.

    stet build -o tmp/parley
    tmp/parley examples/tour.routes                    # paths, and the reasons for them
    tmp/parley examples/leak.routes                    # a customer leaks between its providers
    tmp/parley examples/bad-gadget.routes --trace      # preferences that chase each other forever
    tmp/parley examples/disagree.routes --order turns  # settles or not, depending on the order
    tmp/parley examples/wedgie.routes --brief          # a repaired link that isn't used again

`--brief` leaves out the reasons, `--trace` adds every message, and `--order` overrules the file.
A large cycle can take very long to find, so `--max-steps N` gives up on a run after N steps. A file
named `-` is standard input.

It exits with 0 if everything settles, 1 if it settles with a leak, 2 for bad input, 3 for an
oscillation and 4 if it gave up.

## An example

    link Home to A, B
    link A to B
    network Home { originate 192.0.2.0/24 }
    network A { import { if from B then prefer 200 } }
    network B

gives

    Order: queue (one message at a time, oldest first)

    192.0.2.0/24 settles after 8 steps.
      Home originates it
      A chooses [B Home] (preference 200)
          A import, line 4: if from B then prefer 200
        passes over [Home] for a higher preference
      B chooses [Home]

## The language

A statement ends at a line break or a `;`, but may go on after `,`, `and`, `or` or `then` in the
middle of it. `#` starts a comment. Names and tags are made of ASCII letters, digits and `-_.:/`.

| Statement | Meaning |
|-|-|
| `network A`, `network A { … }` | A network. Its block may have `originate PREFIX, …`, `import { … }` and `export { … }`. |
| `link A customer of B, C` | Links. Also `provider of`, `peer of`, or `to` for no business relationship. |
| `policy NAME { … }` | Clauses that a later import or export program can include with `use NAME`. |
| `order queue` | Each step delivers the oldest message. This is the default. |
| `order rounds` | Each step delivers all waiting messages at once. |
| `order turns B, A` | In each step, the next network that has messages reads them all. Any that aren't listed come last, as declared. |
| `then cut A to B` | An event, which happens once things have settled. Also `restore A to B`, `withdraw PREFIX at A` and `originate PREFIX at A`. |

A program is a list of clauses, `if CONDITION then ACTION, …` or just `ACTION, …`. They run from the
top until one accepts or rejects. **A route that reaches the end is accepted.**

| Action | Effect |
|-|-|
| `accept`, `reject` | Ends the program. |
| `prefer 200` | Sets the preference, which starts at 100 in each network. Import only. |
| `prepend 2` | Makes the path count as that many hops longer from here on. Export only. |
| `tag x`, `untag x` | Attaches or removes a tag. Tags travel with the route. |

| Condition | Holds if |
|-|-|
| `from B`, `from customer` | the route was learned from that neighbor, or from a `customer`, `peer` or `provider` |
| `from self` | this network originates the route. Export only. |
| `to B`, `to peer` | the route is being sent to such a neighbor. Export only. |
| `path is [B ? * Home]` | the whole path matches, where `?` is any one network and `*` any number of them |
| `path has B` | B is anywhere on the path |
| `length > 3`, `preference == 100` | the comparison does, with `<`, `<=`, `==`, `!=`, `>=` or `>` |
| `prefix is 10.0.0.0/8`, `prefix within 10.0.0.0/8` | it's that prefix, or that one or a part of it. IPv6 works too. |
| `tagged x` | the route has that tag |

Conditions combine with `not`, `and`, `or` and parentheses. A path runs from the network that
announces it to the origin, so in an export program it starts with the exporter. Prepending counts
in `length`, and patterns don't see it.

A network drops any path that contains itself. It chooses its own route if it originates the prefix,
and otherwise the offer with the highest preference, then the shortest length, then the neighbor
that's declared first. It tells each neighbor whenever what it exports to that neighbor changes.

A **leak** is a route learned from a peer or a provider, and announced to a peer or a provider.

## What's proved, and what's tested

Proved of the simulator, for any network, policies and order of delivery, in any run that finishes:

- No network ever holds or chooses a path that contains itself, and no policy can alter which
  networks are on a path.
- Once no message is waiting, each network that isn't an origin has chosen the best of the offers
  that its own import program accepts, out of what its neighbors now export to it. It has no route
  only if there's no such offer.
- No settled route is stale: its link is up, and it continues along the neighbor's own choice.
- An oscillation is reported only if the whole state, with its waiting messages, is exactly the same
  at the two steps named. Such a run would never settle.

Only tested: reading the file, what each condition and action does, applying events, that messages
follow the stated order, that the cycle shown is the first and shortest, that a verdict is reached,
finding leaks, and all that's printed, including the clauses. The tests compare reports with a
separate plain simulator's on 1,500 random networks, and run one of 75,000 networks.
