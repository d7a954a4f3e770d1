# Notes

## Open questions about the spec
None.

## Rules that must always hold
1. No network accepts a path that already contains itself, whatever its policy says.
2. Once things settle, each network's choice is the best offer that its own policy admits, out of
   what its neighbors announce now. Nobody is left holding a route that was withdrawn.
3. Oscillation is claimed only when the whole state, including queued messages, repeats exactly.
4. Messages are delivered in the stated order, so the same file always gives the same report.
5. The clauses that the report names are the ones that acted on that route.
6. Every leak in a settled network or in a cycle is reported, and nothing else is called a leak.
7. A mistake in the file is refused with its line and column, and nothing is run.
8. A verdict's exit code means that the whole report was written.
9. An expectation is said to hold only if it's true for every sender and every address, by the
   settled choices at its point. Each packet shown really goes that way, and really offends.
10. Once things settle, a packet that leaves its sender arrives, and visits no network twice.
11. Expectations change nothing in the report above their section.
12. With `--changes`, a prefix's first table and the changes shown give exactly the choices that the
    full report has after each event that settles.
13. Each `before` line gives the choice that the network really had just before that event.
14. `--changes` never alters the exit code or the results of expectations.
15. A cycle shows a leak as rejected only if its receiver rejects every route of that leak that it
    reads in the cycle. The route shown is one of that leak's, with the clauses that acted on it.

## Other rules
- Each prefix is run alone, and gets a verdict of its own. Its "whole state" is every network's
  offers and choice, what each last told each neighbor, the waiting messages in their order, and
  whose turn it is.
- A newer message replaces one that's still waiting on the same link, so every run has a verdict in
  the end. That decides some verdicts: examples/disagree.routes settles with `--order queue`, and
  would oscillate if every message were delivered.
- There's no step limit unless `--max-steps` sets one, however far off the verdict is.
- A leak is a route that a network learned from a peer or a provider and announces to a peer or a
  provider (types 1 to 4 of RFC 7908).
- A leak that passes on the way to a verdict isn't reported, even if it draws traffic for a while, so
  the exit code can be 0. `--trace` shows its messages, but doesn't mark them.
- Networks that act in the same step do so in declaration order, and each sends to its neighbors in
  declaration order. The order of the `link` lines doesn't matter.
- A message that replaces a waiting one keeps its place in the queue, and is delivered even if it
  says what the receiver already knows.
- Prefixes are reported in the order that an `originate` or an event first names them. An
  expectation doesn't make its prefix run. A prefix only competes with a shorter or a longer one for
  packets, and never when routes are chosen.
- Steps are counted afresh after each event, and turns start again from the first network.
- A cut link reaches each end as a withdrawal, which is delivered like any other message.
- If a prefix doesn't settle, its remaining events are listed and not run. An event that would change
  nothing, such as cutting a link twice, is a mistake in the file.
- A leak is reported even if its receiver rejects it, but not if the receiver is already on its path.
  A `to` link is never part of a leak.
- A cycle shows each of a network's choices once, with the clauses that it first has in the cycle.
- A cycle lists a leak once for each leaker, source and receiver. Of the routes that the receiver
  reads, it shows the first that's admitted, or else the first. That counts from the route that the
  receiver had last read when the cycle starts.
- A leak that's announced in a cycle, but always replaced before it's read, is listed after the
  others, with the first route that would be admitted, or else its first.
- The reasons for a choice leave out paths that contain the network. `--trace` shows them.
- With `--changes`, a verdict lists old leaks as well as new ones, and nothing marks which are new.
- `--changes` doesn't list a network that leaves its choice after an event, and is back at it once
  things settle.
- With several verdicts, the exit code is the first of 3, 4, 5, 1 and 0 that applies.
- An expectation's point goes by the order of the statements, even on one line. A prefix that hasn't
  settled stays so at every later point. Until an event first originates a prefix, nobody has a
  route for it.
- A failure lists each offending sender once, in declaration order, with its lowest offending
  address. An unknown lists each prefix responsible, in the report's order. `--brief` and `--trace`
  change neither.
- To a packet, an IPv4-mapped address such as `::ffff:10.0.0.1` is IPv6 and not IPv4.
- An expectation with an unknown network or a sender listed twice is a mistake in the file. Its
  words (`always`, `expect`, `not`, `to`, `reach`, `at` and `via`) may still name networks.
- Stopping a long search keeps the verdicts before it. A closed pipe ends the program with 141.
- A repeat may not be noticed until about three times as many steps have run, so `--max-steps` can
  give up on a run that has already repeated.
- A number is from 0 to 4,294,967,295. A condition may nest 1,000 deep, counting its innermost test.
  A named policy can't `use` another. No network may be called `self`, `customer`, `peer` or
  `provider`.
- A line ends with LF or CR LF. A lone CR, U+0085, U+2028 or U+2029 is a mistake, even in a comment.
- A file in which nothing is ever originated is refused, even if it has expectations.
