# Reviews

## 2027-01-09, after `--changes`

One bug, which is about time. No wrong answer, lost output or panic was found.

### Bug: trying the failure of each link takes over seven minutes

This has the ticket's size, 1,000 networks and 200 prefixes, with no policies. It cuts and restores
each of its 1,963 links in turn, as an engineer would to find the single failures that matter.

    awk -v n=1000 -v tried=1000 'BEGIN {
      for (i = 0; i < n; i++) {
        print "network N" i (i < 200 ? " { originate 10.0." i ".0/24 }" : "")
        for (k = 8; k <= 9; k++) {
          if (i == 0 || (k == 9 && int(i / 9) == int(i / 8))) continue
          ends = "N" i " to N" int(i / k)
          print "link " ends
          if (i >= n - tried) print "then cut " ends "\nthen restore " ends
        }
      }
    }' > tmp/sweep.routes
    tmp/main tmp/sweep.routes --brief --changes > tmp/sweep.out

**Right answer:** the same report in seconds. The whole run is 9.2 million steps and 7.2 million
lines. The same file without its events does 785,200 steps and 200,401 lines in 0.25 s, and at that
rate this would take under 10 s.

**What it did:** it took 7 min 26 s, nearly all of it CPU time. A random network of customers and
providers of that size took 7 min 10 s. An event's time grows with the whole network, however little
it changes. For a quicker look, set `tried=20`. Its 80 events add 40,000 steps and 80,000 lines at
either size (single runs):

| Networks | `tried=0` | `tried=20` |
|-|-|-|
| `n=1000` | 0.25 s | 9.0 s |
| `n=4000` | 1.1 s | 39.6 s |

### For the owner to decide

README.md or NOTES.md allows each of these, but each could hurt a user. All were seen.

1. **A cycle's leak can look blocked when it isn't.** Add the line below to
   examples/bad-gadget.routes. The only leak shown says `V rejects [L A Home]`, as if V's filter
   worked. Yet V admits and chooses the leaked `[L A B Home]` in every lap.

       link L customer of A, V; network L; network V { import { if not path has B then reject } }

2. **`--changes` repeats every old leak after every event.** That includes the verdict `no choice
   changes`, which the ticket wants "with nothing under it" (the open question in NOTES.md). On 1,000
   networks with no export filters, 40 events changed 51 choices, and 22,068 of the report's 23,374
   lines were leaks. Nothing marks the new ones. A small case:

       network Home { originate 192.0.2.0/24 }; network L; network V; network X
       link L customer of Home, V; link X to Home, L
       then cut X to L

3. **A leak that passes before things settle gives exit code 0.** With `--order rounds`, V chooses
   the leaked `[L Home]` for a while here, and not even `--trace` calls it a leak.

       network Home { originate 192.0.2.0/24 }; network C; network V
       network L { import { if from customer then prefer 200 } }
       link Home peer of L; link Home customer of C; link C customer of L; link L customer of V

4. **The default order can hide an oscillation.** examples/disagree.routes with `--order queue`
   settles and exits with 0, because a newer message replaces a waiting one. Only NOTES.md states that
   rule. The report says just "one message at a time, oldest first".

5. **A small file can run for minutes in silence.** Take rings of 3, 5, 7, 11, 13, 17 and 19 networks
   around one origin, Home. Each member links to Home and to the next member, and has
   `if path is [NEXT Home] then prefer 200`. Those 76 networks had no verdict after 200 s in the
   default order, and nothing suggested `--max-steps`. The other orders take under a second.

6. **`--max-steps` can miss a repeat that's within its limit.** examples/bad-gadget.routes repeats at
   step 22, but with `--max-steps 30` it's undecided.

7. **An event can't show the cure for an oscillation.** Add `then cut A to B` to
   examples/bad-gadget.routes. The cut isn't reached, and an expectation after it is unknown.

### What else was tried

- A separate model, on 6,000 random files of 3 to 9 networks. They had every condition, action and
  order, nested prefixes, six events and six expectations, and 77 oscillated. Half ran with
  `--changes`. The `--brief` reports and exit codes all agreed, and `--trace` changed no exit code.
  The order of leaks wasn't compared, and reasons were only read by hand, in small cases.
- Odd text: an empty file, one cut short, a byte order mark, CR LF, a lone CR, bad UTF-8, networks
  named like keywords, a trailing comma, and odd numbers and prefixes.
- IPv4, IPv6 and IPv4-mapped prefixes together, in conditions and in expectations. Events before any
  origin, two origins, and `--max-steps` at 0 and at the settling step.
- The same file twice over, the report piped back in, a link, a pipe, a folder, closed input, closed
  output and a full disk.
- A withdrawal among 75,000 networks (6 to 14 s, by order), an oscillation among 10,000 (under 2 s),
  and a network with 10,000 neighbors (0.2 s).

## 2027-01-09, a second look

One more bug, which is also about time. No wrong choice, verdict or expectation, and no lost output
or panic, was found. The bug above is still open: that run took 14 min this time, beside another.

### Bug: one withdrawal among 250 networks takes over three minutes

Every network links to every other, with no policies. That's the textbook experiment on how slowly a
withdrawal spreads, and test/large.sh runs it with 50 networks.

    awk -v n=250 'BEGIN {
      print "network N0 { originate 192.0.2.0/24 }; then withdraw 192.0.2.0/24 at N0"
      for (i = 1; i < n; i++) {
        print "network N" i
        for (j = 0; j < i; j++) print "link N" i " to N" j
      }
    }' > tmp/mesh.routes
    tmp/main tmp/mesh.routes --brief

**Right answer:** the same 507 lines in seconds. The withdrawal does need 11,609,625 steps in the
default order, but a throwaway C program, for networks without policies, took those same steps in
2.4 s.

**What it did:** it took 3 min 15 s and 3 min 40 s in two runs, with no output after the `Then` line
until the end. This isn't the bug above, since there's one prefix and one event, or item 5, since it
settles. Each step gets slower as the mesh grows. `--order rounds` takes 2 s, and `turns` takes 5 s.

| `n` | Steps after the withdrawal | Time | For each step |
|-|-|-|-|
| 50 | 89,425 | 0.2 s | 2 µs |
| 100 | 732,600 | 2.5 s | 3 µs |
| 200 | 5,930,200 | 69 s | 12 µs |
| 250 | 11,609,625 | 195 s | 17 µs |

### For the owner to decide

These go on from the seven above. Nothing written rules them out, but each could hurt a user. All
were seen.

8. **"It draws traffic from" can disagree with where packets go.** That line only looks at the leaked
   prefix, which neither README.md nor NOTES.md says. It misses a customer that has just a default
   route. In examples/leak.routes, replace the last line with the three below. The leak `draws
   traffic from Metro` alone, yet the same report shows School's packet going through Mill.

       network School { import { if not prefix is 0.0.0.0/0 then reject } }
       then originate 0.0.0.0/0 at Metro
       expect School not to reach 203.0.113.0/24 via Mill

   It also names networks whose traffic has been won back by longer prefixes. Here the leak `draws
   traffic from V`, while the expectation holds that no packet passes through L.

       network Home { originate 10.0.0.0/24, 10.0.0.0/25, 10.0.0.128/25 }
       network L { export { if not prefix is 10.0.0.0/24 then reject } }
       network V { import { if from customer then prefer 200 } }
       link L customer of Home, V; link Home peer of V
       expect * not to reach 10.0.0.0/24 via L

9. **One `to` link hides a leak.** L and M, say two networks of one company, carry V's traffic from
   one provider to another. No leak is reported, and the exit code is 0.

       network Home { originate 192.0.2.0/24 }; network L; network M; network V
       link L customer of Home; link L to M; link M customer of V

10. **A slip of the pen can switch a check off, with no warning.** The tag and the prefix are each
    mistyped here. B gets the route that was meant to stay at A, the expectation holds, and the exit
    code is 0. A condition that can never hold is as silent, such as `from B` where B isn't a
    neighbor, or `path is [Home]` in A's export program.

        network Home { originate 192.0.2.0/24; export { tag no-export } }; network B
        network A { export { if tagged no_export then reject } }; link A to Home, B
        expect B not to reach 192.0.3.0/24

11. **One expectation can cost gigabytes.** Put `expect N0 not to reach 10.0.0.0/16 via N999` at the
    top of the first review's tmp/sweep.routes. It's checked only before the first event, yet the
    run's memory goes from under 15 MB to 3.5 GB.

12. **A cycle can fill the screen, or the disk, without `--trace`.** Every step of it is printed. One
    ring as in item 5, with 101 members, gives 140,695 lines, and one with 1,001 gives 470 MB. Only
    `--brief` stops that, and it drops the clauses too.

13. **`always` shows only the first event that breaks it,** as its ticket asked. So trying each
    link's failure finds one weak link per run. Here it names the cut that strands B, and not the
    later one that strands everybody but Home.

        network Home { originate 192.0.2.0/24 }; network A; network B; link A to Home, B
        always expect * to reach 192.0.2.0/24
        then cut A to B; then restore A to B
        then cut A to Home

### What else was tried

- The parts of the report that the first review only read by hand. A separate model wrote all that's
  below the `Order` line: the reasons, the leaks with their order and traffic, `--trace` and cycles.
  It ran on 4,000 random files of 4 to 12 networks, with up to five events, in every order and every
  mix of `--brief`, `--trace` and `--changes`. They were built to oscillate, and 994 did, with 32
  leaks that are never read. All the text and exit codes agreed. They had no expectations, named
  policies or conditions on prefixes.
- Other kinds of size, each under 10 s: 200,000 prefixes, 200,000 expectations on 1,000 networks,
  20,000 prefixes with an event or an expectation each, a filter of 2,000 clauses shared by 1,000
  networks, and 40,000 customers of the same two providers.
- A withdrawal in random networks of customers and providers, where some have no export filter. With
  10,000 networks and a tenth unfiltered, it took 68 s for 18 million steps.
- Odd, repeated and out-of-range options, odd ways to write a prefix, and a comment inside a clause.
