# parley

`parley` is for network engineers who want to try out routing policies before they rely on them.
Policies that look sensible separately can behave strangely together. You describe a made-up network
in a file, with each member's import and export programs, and `parley` passes announcements around
it until they settle. It prints each network's path with the clauses responsible and any leaked
routes, or else the cycle that keeps them from settling. The file can also say where traffic should
go, and have that checked.

Its main rules are proved, such as that no path has a loop and that each settled choice is the best
offer. Reading the file and wording the report are only tested.
[The last section](#whats-proved-and-whats-tested) has the details.

## An example

Run these commands from the top of the project. They build the program, and give it three networks,
of which A would rather reach Home through B.

```sh
stet build -o tmp/parley
tmp/parley - <<'END'
link Home to A, B
link A to B
network Home { originate 192.0.2.0/24 }
network A { import { if from B then prefer 200 } }
network B
END
```

The report shows that A takes the longer path, and which clause made it do so.

```text
Order: queue (one message at a time, oldest first)

192.0.2.0/24 settles after 8 steps.
  Home originates it
  A chooses [B Home] (preference 200)
      A import, line 4: if from B then prefer 200
    passes over [Home] for a higher preference
  B chooses [Home]
```

There are larger scenarios in `examples/`:

    tmp/parley examples/tour.routes                    # paths, and the reasons for them
    tmp/parley examples/leak.routes                    # a customer leaks between its providers
    tmp/parley examples/bad-gadget.routes --trace      # preferences that chase each other forever
    tmp/parley examples/disagree.routes --order turns  # settles or not, depending on the order
    tmp/parley examples/wedgie.routes --brief          # a repaired link that isn't used again
    tmp/parley examples/hijack.routes --brief          # a longer prefix that steals traffic

## Options and exit codes

The command is `parley FILE`, with any of these options. A file named `-` is standard input.

| Option | Effect |
|-|-|
| `--brief` | It leaves out the reasons for each choice, and the steps of a cycle. |
| `--trace` | It adds every message. |
| `--changes` | It shows [only what each event changes](#showing-only-what-an-event-changes). |
| `--order ORDER` | It delivers messages by `queue`, `rounds` or `turns`, whatever the file says. |
| `--max-steps N` | It gives up on a run after N steps, since a large cycle can take very long to find. |

Each prefix gets a *verdict* at the start, and another after each event that concerns it. The verdict
is that it settles, that it oscillates, or that it's undecided because the steps ran out.

| Exit code | Meaning |
|-|-|
| 0 | Everything settles, with no leak, and every expectation holds. |
| 1 | A prefix settles with a leak. |
| 2 | The file or the command line is wrong, and nothing was run. |
| 3 | A prefix oscillates. |
| 4 | A prefix is undecided. |
| 5 | An expectation fails. |
| 101 | The report couldn't be written. |

With several verdicts, the exit code is the first of 3, 4, 5, 1 and 0 that applies.

## The language

A statement ends at a line break or a `;`, but may go on after `,`, `and`, `or` or `then` in the
middle of it. `#` starts a comment. Names and tags are made of ASCII letters, digits and `-_.:/`.

| Statement | Meaning |
|-|-|
| `network A`, `network A { … }` | A network. Its block may have `originate PREFIX, …`, `import { … }` and `export { … }`. |
| `link A customer of B, C` | Links. Also `provider of`, `peer of`, or `to` for no business relationship. |
| `policy NAME { … }` | Clauses that a later import or export program can include with `use NAME`. |
| `order queue` | Each step delivers the oldest message. This is the default. |
| `order rounds` | Each step delivers all waiting messages at once. |
| `order turns B, A` | In each step, the next network that has messages reads them all. Any that aren't listed come last, as declared. |
| `then cut A to B` | An event, which happens once things have settled. Also `restore A to B`, `withdraw PREFIX at A` and `originate PREFIX at A`. |
| `expect A, B to reach PREFIX` | Where traffic should go. See [Expectations](#expectations). |

A program is a list of clauses, `if CONDITION then ACTION, …` or just `ACTION, …`. They run from the
top until one accepts or rejects. **A route that reaches the end is accepted.**

| Action | Effect |
|-|-|
| `accept`, `reject` | Ends the program. |
| `prefer 200` | Sets the preference, which starts at 100 in each network. Import only. |
| `prepend 2` | Makes the path count as that many hops longer from here on. Export only. |
| `tag x`, `untag x` | Attaches or removes a tag. Tags travel with the route. |

| Condition | Holds if |
|-|-|
| `from B`, `from customer` | the route was learned from that neighbor, or from a `customer`, `peer` or `provider` |
| `from self` | this network originates the route. Export only. |
| `to B`, `to peer` | the route is being sent to such a neighbor. Export only. |
| `path is [B ? * Home]` | the whole path matches, where `?` is any one network and `*` any number of them |
| `path has B` | B is anywhere on the path |
| `length > 3`, `preference == 100` | the comparison does, with `<`, `<=`, `==`, `!=`, `>=` or `>` |
| `prefix is 10.0.0.0/8`, `prefix within 10.0.0.0/8` | it's that prefix, or that one or a part of it. IPv6 works too. |
| `tagged x` | the route has that tag |

Conditions combine with `not`, `and`, `or` and parentheses. A path runs from the network that
announces it to the origin, so in an export program it starts with the exporter. Prepending counts
in `length`, and patterns don't see it.

A network drops any path that contains itself. It chooses its own route if it originates the prefix,
and otherwise the offer with the highest preference, then the shortest length, then the neighbor
that's declared first. It tells each neighbor whenever what it exports to that neighbor changes. A
prefix only competes with a shorter or a longer one for packets, and never when routes are chosen.

A **leak** is a route learned from a peer or a provider, and announced to a peer or a provider (types
1 to 4 of RFC 7908). Once things settle, the report says whose paths take it:

    for this prefix, it's on the chosen path of Metro

That line only knows the paths chosen for the leaked prefix, and not where packets go. It leaves out
a network that reaches the leaker by a shorter prefix, such as a default route, and it names one
whose traffic longer prefixes have all won back. To find whose packets really pass through a leaker,
add an [expectation](#expectations) with `via`. If it fails, it lists each such sender, with a packet:

    expect * not to reach 203.0.113.0/24 via Mill

## Expectations

    [always] expect SENDERS [not] to reach PREFIX [at NETWORK] [via NETWORK]

SENDERS is `*` for every network, or names separated by commas. Nobody need originate PREFIX. An
expectation is checked at one point: after the events written before it, and before the rest. With
`always`, wherever it's written, it's checked at the start and after each event, up to the first
point where it doesn't hold.

Each network takes the longest prefix that contains a packet's address and for which it has a route.
If it originates that prefix, the packet arrives. Otherwise it hands the packet to the first network
on its chosen path, which decides afresh. An IPv4 prefix contains no IPv6 address, and the reverse.

A packet *fits* if it arrives, at the `at` network if there is one, and passes through the `via`
network if there is one. Neither its sender nor the network where it arrives counts as passed through.

An expectation **holds** if the packets from every sender to every address in PREFIX all fit or, with
`not`, if none does. Otherwise it **fails**. But it **is unknown** if a prefix that equals, contains
or lies inside PREFIX has oscillated or been left undecided by that point. The results end the
report, with each offending sender's lowest offending address, and the prefix used at each network:

    Expectations:
      Line 9 holds: expect A to reach 10.0.2.0/23
      Line 10 fails after line 14: always expect * to reach 10.0.0.0/22 at Home
        A to 10.0.1.0 visits A (10.0.0.0/22), B (10.0.1.0/24), Evil (10.0.1.0/24)
        C to 10.0.0.0 has no route
      Line 11 is unknown: expect A to reach 192.0.2.0/24
        192.0.2.0/24 hasn't settled

## Showing only what an event changes

With `--changes`, a prefix's first verdict is printed in full. When it settles after an event, only
the networks whose choice differs from the one just before that event are listed. Each has its
reasons, unless `--brief` is given, and then its earlier choice. This is part of the report for
`examples/wedgie.routes --brief --changes`:

    Then cut Shop to Backup (line 26)

    192.0.2.0/24 settles after 5 steps.
      Backup chooses [Transit Main Shop]
        before, it chose [Shop] (preference 50)
      Transit chooses [Main Shop]
        before, it chose [Backup Shop] (preference 200)

The other forms are `before, it had no route` and `before, it was an origin`. A network whose choice
ends up the same isn't listed, even if it left that choice for a while, or its other offers have
changed. If no choice changes, the verdict is:

    192.0.2.0/24 settles after 2 steps, and no choice changes.

Every settled verdict still lists all its leaks, even that one, since an event can start a leak
without changing any choice. The rest of the report and the exit code are as they are without the
option, and it combines with all the others.

## Limits

- A misspelt tag, a condition that can never hold, or a mistyped prefix in `not to reach` draws no
  warning.
- The order can hide an oscillation. A newer message replaces one that's still waiting on the same
  link, so that every run has a verdict in the end. Because of that, `examples/disagree.routes`
  settles with `--order queue`, and would oscillate if every message were delivered.
- There's no limit on steps unless `--max-steps` sets one, and nothing is printed during a search. A
  file of under a hundred networks can run for minutes, if it has several cycles of different lengths.
- A repeat may not be noticed until about three times as many steps have run, so `--max-steps` can
  give up on a run that has already repeated.
- Without `--brief`, every step of a cycle is printed, however long it is. A ring of 1,001 networks
  gives 470 MB.
- Once a prefix has oscillated or been given up on, its remaining events are listed and not run, and
  it stays unsettled for every later expectation. So an event can't show the cure for an oscillation.
- A leak that passes on the way to a verdict isn't reported, even if it draws traffic for a while, so
  the exit code can be 0. `--trace` shows its messages, but doesn't mark them.
- A `to` link is never part of a leak. So none is reported if two networks that are joined by one
  carry traffic from one provider to another.
- `--changes` lists the old leaks again after every event, and doesn't mark which are new.
- `always` shows only the first event that breaks it, so trying each link's failure finds one weak
  link for each expectation.
- A network with over 32 neighbors may run its export program twice for one message.
- With `--changes`, an event costs about as much as it changes, except that `order turns` searches the
  networks for each turn.

## What's proved, and what's tested

`stet prove --thorough` checks the proofs, and `stet test --thorough --scripts` runs the tests.

### Proved

These hold for any network, policies and order of delivery. The proofs don't show that a run ends,
how long it takes, or that it never crashes.

- **Loops.** No network ever holds or chooses a path that contains itself, and no policy can alter
  which networks are on a path.
- **Choices.** A network announces its choice over a link that's up exactly when its export program
  accepts it. Once no message is waiting, each network that isn't an origin has chosen the best of
  the announcements that its own import program accepts. It has no route only if there's none.
- **Stale routes.** A settled route's link is up, and it continues along the neighbor's own choice.
- **Order.** Each step delivers at least one message, and just those that the order names. The queue
  holds exactly the waiting messages, and new ones join at the back. A turn goes to the next network
  that has something to read. A message waits until it's read or replaced.
- **Oscillation.** It's reported only if the whole state, with its waiting messages, is exactly the
  same at the two steps found. Some network changes its choice in between, and the run would never
  settle. Only a state with nothing waiting is reported as settled.
- **Clauses.** The clauses found for a route are exactly those that acted on it on its last link, in
  order: the sender's export clauses, and then the receiver's import clauses. Deleting the rest of
  those two programs wouldn't change what they do to it. Once things settle, each choice is matched
  with its own route's clauses.
- **Patterns.** The matcher says that a path fits a pattern exactly when it does, with `?` and `*` as
  above.
- **Leaks.** Once things settle, every leak is found once, and nothing else is. A route whose receiver
  is already on its path doesn't count. In a cycle, if a network leaks from one neighbor to another at
  any step, that's found. If the receiver reads and admits any route of that leak, it's marked as
  admitted. The route given really is one of that leak's, with the clauses that acted on it. Leaks
  that end before things settle or cycle aren't looked for.
- **Events.** Applying one changes the link, in both directions, or the origin that it names, and no
  other. It delivers no message, and nobody loses an offer until the news is read. A small event is
  settled in place, and gets just the verdict that the full search would give.
- **Packets.** At each network, a packet follows the settled choice for the longest prefix that
  contains its address and has a route there. One that leaves its sender arrives at an origin, and
  visits no network twice.
- **Expectations.** Given each prefix's choices at each point, one is said to hold only if it's true
  for every sender and every address, at each of its points. Otherwise it's reported at the first
  point where it doesn't hold. It's unknown exactly when an overlapping prefix hasn't settled there,
  and lists just those prefixes. A failure has every offending sender, with its lowest offending
  address, and each packet really goes the way that's given, and really offends.
- **Changes.** With `--changes`, the networks found to have changed are exactly those whose settled
  choice differs, in declaration order. The earlier choices are those from just before the event.
  However few networks are listed, all of a settled verdict's leaks are passed on to be printed.
- **Mistakes.** Once the parser finds one, nothing is run, no report is printed and the exit code is 2.
- **Output.** The report so far is written out before work starts on each verdict. If any of the
  report couldn't be written, the exit code is 101, whatever the verdict.

### Only tested

- Reading the file and the options is only tested, which includes finding mistakes and their lines
  and columns. The parser refuses a second link between two networks, and that's checked again on
  every run.
- No proof shows that the simulator is given the links, policies, origins and order that were read,
  or that every prefix, event and expectation gets its turn.
- The proofs about policies take each condition and action as it's written. Apart from matching a
  pattern, what those do is only tested.
- Turning what was found into the report's text is only tested, and so is combining the verdicts and
  expectations into one exit code.
- For a cycle, only tests show that it's the first and shortest one, that its choices and their
  clauses are gathered rightly, and that nothing else is called a leak. The same goes for which of a
  leak's routes is shown, beyond what's said above.
- Whose chosen paths a leak is on is only tested, as is the reason given for passing over an offer.
- Only tests show that packets and expectations are judged by the choices of every overlapping prefix,
  as they were at the right point. They also show that a failure lists its senders once each and in
  order, and that expectations change nothing in the report above their section.
- For `--changes`, only tests show that each network that was found is printed with its `before` line,
  that the report says when no choice changes, and that the option never alters the exit code or the
  results of expectations.
- Time and memory are only tested or measured.

### What the tests cover

- **Written cases** check the parser's messages, and reports and exit codes for each part of the
  language and each option.
- **Random networks**, some thousands of them, are compared with a plain model that shares no code
  with the program. Reports have to match line for line below the one that states the order, with
  any options. Most have 3 to 7 members, and some have hubs with over 32 neighbors. For expectations,
  the model sends a packet to every address of a block of 16. The changes that `--changes` lists also
  have to add up to the full report.
- **Scripts** in `test/` run the built program on the examples, a full disk, an interrupted search and
  large inputs. Those include 75,000 networks, every address from 1,000 networks with 200 prefixes, a
  sweep that cuts and restores each of 1,963 links under 200 prefixes, and a withdrawal in a full mesh
  of 250. The last two take 4 to 10 seconds each.
- **Memory** is tested by counting the next hops that are kept for expectations, which only grow with
  the changes up to the points that are checked. Measured by hand, the sweep takes 7 MB, or 8 MB with
  one expectation and 41 MB with `always`.
