# Reviews

## 2027-01-09, after `--changes`

One bug, which is about time. No wrong answer, lost output or panic was found.

### Bug: trying the failure of each link takes over seven minutes

This has the ticket's size, 1,000 networks and 200 prefixes, with no policies. It cuts and restores
each of its 1,963 links in turn, as an engineer would to find the single failures that matter.

    awk -v n=1000 -v tried=1000 'BEGIN {
      for (i = 0; i < n; i++) {
        print "network N" i (i < 200 ? " { originate 10.0." i ".0/24 }" : "")
        for (k = 8; k <= 9; k++) {
          if (i == 0 || (k == 9 && int(i / 9) == int(i / 8))) continue
          ends = "N" i " to N" int(i / k)
          print "link " ends
          if (i >= n - tried) print "then cut " ends "\nthen restore " ends
        }
      }
    }' > tmp/sweep.routes
    tmp/main tmp/sweep.routes --brief --changes > tmp/sweep.out

**Right answer:** the same report in seconds. The whole run is 9.2 million steps and 7.2 million
lines. The same file without its events does 785,200 steps and 200,401 lines in 0.25 s, and at that
rate this would take under 10 s.

**What it did:** it took 7 min 26 s, nearly all of it CPU time. A random network of customers and
providers of that size took 7 min 10 s. An event's time grows with the whole network, however little
it changes. For a quicker look, set `tried=20`. Its 80 events add 40,000 steps and 80,000 lines at
either size (single runs):

| Networks | `tried=0` | `tried=20` |
|-|-|-|
| `n=1000` | 0.25 s | 9.0 s |
| `n=4000` | 1.1 s | 39.6 s |

### For the owner to decide

README.md or NOTES.md allows each of these, but each could hurt a user. All were seen.

1. **A cycle's leak can look blocked when it isn't.** Add the line below to
   examples/bad-gadget.routes. The only leak shown says `V rejects [L A Home]`, as if V's filter
   worked. Yet V admits and chooses the leaked `[L A B Home]` in every lap.

       link L customer of A, V; network L; network V { import { if not path has B then reject } }

2. **`--changes` repeats every old leak after every event.** That includes the verdict `no choice
   changes`, which the ticket wants "with nothing under it" (the open question in NOTES.md). On 1,000
   networks with no export filters, 40 events changed 51 choices, and 22,068 of the report's 23,374
   lines were leaks. Nothing marks the new ones. A small case:

       network Home { originate 192.0.2.0/24 }; network L; network V; network X
       link L customer of Home, V; link X to Home, L
       then cut X to L

3. **A leak that passes before things settle gives exit code 0.** With `--order rounds`, V chooses
   the leaked `[L Home]` for a while here, and not even `--trace` calls it a leak.

       network Home { originate 192.0.2.0/24 }; network C; network V
       network L { import { if from customer then prefer 200 } }
       link Home peer of L; link Home customer of C; link C customer of L; link L customer of V

4. **The default order can hide an oscillation.** examples/disagree.routes with `--order queue`
   settles and exits with 0, because a newer message replaces a waiting one. Only NOTES.md states that
   rule. The report says just "one message at a time, oldest first".

5. **A small file can run for minutes in silence.** Take rings of 3, 5, 7, 11, 13, 17 and 19 networks
   around one origin, Home. Each member links to Home and to the next member, and has
   `if path is [NEXT Home] then prefer 200`. Those 76 networks had no verdict after 200 s in the
   default order, and nothing suggested `--max-steps`. The other orders take under a second.

6. **`--max-steps` can miss a repeat that's within its limit.** examples/bad-gadget.routes repeats at
   step 22, but with `--max-steps 30` it's undecided.

7. **An event can't show the cure for an oscillation.** Add `then cut A to B` to
   examples/bad-gadget.routes. The cut isn't reached, and an expectation after it is unknown.

### What else was tried

- A separate model, on 6,000 random files of 3 to 9 networks. They had every condition, action and
  order, nested prefixes, six events and six expectations, and 77 oscillated. Half ran with
  `--changes`. The `--brief` reports and exit codes all agreed, and `--trace` changed no exit code.
  The order of leaks wasn't compared, and reasons were only read by hand, in small cases.
- Odd text: an empty file, one cut short, a byte order mark, CR LF, a lone CR, bad UTF-8, networks
  named like keywords, a trailing comma, and odd numbers and prefixes.
- IPv4, IPv6 and IPv4-mapped prefixes together, in conditions and in expectations. Events before any
  origin, two origins, and `--max-steps` at 0 and at the settling step.
- The same file twice over, the report piped back in, a link, a pipe, a folder, closed input, closed
  output and a full disk.
- A withdrawal among 75,000 networks (6 to 14 s, by order), an oscillation among 10,000 (under 2 s),
  and a network with 10,000 neighbors (0.2 s).
