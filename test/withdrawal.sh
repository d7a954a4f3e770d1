#!/bin/sh
# A withdrawal in a full mesh takes millions of steps, so each has to be cheap.
set -eu
ulimit -t 90  # seconds of CPU time for each run, which is many times what it needs

awk 'BEGIN {
  print "network N0 { originate 192.0.2.0/24 }; then withdraw 192.0.2.0/24 at N0"
  for (i = 1; i < 250; i++) {
    print "network N" i
    for (j = 0; j < i; j++) print "link N" i " to N" j
  }
}' > mesh
"$PROGRAM" mesh --brief > out
grep -qx "192.0.2.0/24 settles after 11,609,625 steps." out
[ "$(wc -l < out)" -eq 507 ]
[ "$(grep -c "has no route" out)" = 250 ]
