# Notes

## Open questions about the spec
None.

## Rules that must always hold
1. No network accepts a path that already contains itself, whatever its policy says.
2. Once things settle, each network's choice is the best offer that its own policy admits, out of
   what its neighbors announce now. Nobody is left holding a route that was withdrawn.
3. Oscillation is claimed only when the whole state, including queued messages, repeats exactly.
4. Messages are delivered in the stated order, so the same file always gives the same report.
5. The clauses that the report names are the ones that acted on that route.
6. Every leak in a settled network or in a cycle is reported, with one of its own routes, and nothing
   else is called a leak. A cycle shows one as rejected only if its receiver rejects every route of
   it that it reads in the cycle.
7. A mistake in the file is refused with its line and column, and nothing is run.
8. A verdict's exit code means that the whole report was written.
9. An expectation is said to hold only if it's true for every sender and every address, by the
   settled choices at its point. Each packet shown really goes that way, and really offends.
   Expectations only observe, so the report above their section never depends on them.
10. Once things settle, a packet that leaves its sender arrives, and visits no network twice.
11. `--changes` loses nothing. A prefix's first table and the changes shown give exactly the choices
    that the full report has after each event that settles, and each `before` line gives the choice
    from just before that event. The exit code and the results of expectations never depend on it.

## Other rules

### Runs
- Each prefix is run alone, and gets a verdict of its own. Its "whole state" is every network's
  offers and choice, what each last told each neighbor, the waiting messages in their order, and
  whose turn it is.
- Prefixes are reported in the order that an `originate` or an event first names them. An
  expectation doesn't make its prefix run.
- Networks that act in the same step do so in declaration order, and each sends to its neighbors in
  declaration order. The order of the `link` lines doesn't matter.
- A message that replaces a waiting one keeps its place in the queue, and is delivered even if it
  says what the receiver already knows.
- Steps are counted afresh after each event, and turns start again from the first network.
- A cut link reaches each end as a withdrawal, which is delivered like any other message.

### Reports
- The reasons for a choice leave out paths that contain the network. `--trace` shows them.
- A cycle shows each of a network's choices once, with the clauses that it first has in the cycle.
- A leak is reported even if its receiver rejects it, but not if the receiver is already on its path.
- A cycle lists a leak once for each leaker, source and receiver. It shows the first route that the
  receiver reads and admits, or else the first that it reads, counting from the one that it had last
  read when the cycle starts. A leak that's always replaced before it's read comes after the others,
  with the first route that would be admitted, or else its first.
- Stopping a long search keeps the verdicts before it. A closed pipe ends the program with 141.

### Expectations
- An expectation's point goes by the order of the statements, even on one line. Until an event first
  originates a prefix, nobody has a route for it.
- A failure lists each offending sender once, in declaration order. An unknown lists each prefix
  responsible, in the report's order. `--brief` shortens neither list.
- To a packet, an IPv4-mapped address such as `::ffff:10.0.0.1` is IPv6 and not IPv4.

### Mistakes in the file
- An event that would change nothing, such as cutting a link twice, is a mistake.
- So is an expectation with an unknown network, or with a sender that's listed twice.
- So is a file in which nothing is ever originated, even if it has expectations.
- A number is from 0 to 4,294,967,295. A condition may nest 1,000 deep, counting its innermost test.
  A named policy can't `use` another.
- No network may be called `self`, `customer`, `peer` or `provider`. Other words of the language,
  such as `expect`, `not` and `via`, may name networks.
- A line ends with LF or CR LF. A lone CR, U+0085, U+2028 or U+2029 is a mistake, even in a comment.
