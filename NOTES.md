# Notes

## Open questions about the spec
- **Is "the whole state" one prefix's, or every prefix's together?** No policy can see one prefix
  while it judges another, so each prefix is run alone, and gets a verdict of its own. Its whole
  state is every network's offers and choice, what each last told each neighbor, the waiting
  messages in their order, and whose turn it is.
- **May a queue grow forever?** Then a run could neither settle nor repeat. So a newer message
  replaces one that's still waiting on the same link, as it does in a router that paces its
  updates. That leaves finitely many states, and every run has a verdict in the end.
- **What is a leak?** The spec doesn't say. Here it's a route that a network learned from a peer or
  a provider and announces to a peer or a provider (types 1 to 4 of RFC 7908).

## Rules that must always hold
1. No network accepts a path that already contains itself, whatever its policy says.
2. Once things settle, each network's choice is the best offer that its own policy admits, out of
   what its neighbors announce now. Nobody is left holding a route that was withdrawn.
3. Oscillation is claimed only when the whole state, including queued messages, repeats exactly.
4. Messages are delivered in the stated order, so the same file always gives the same report.
5. The clauses that the report names are the ones that acted on that route.
6. Every leak in a settled network is reported, and nothing else is called a leak.
7. A mistake in the file is refused with its line and column, and nothing is run.
