#!/bin/sh
# A withdrawal in a full mesh takes millions of steps, so each has to be cheap.
set -eu
. "$(dirname "$0")/helpers.sh"
ulimit -t 90  # seconds of CPU time for each run, which is many times what it needs

mesh 250 192.0.2.0/24 > mesh
run 0 mesh --brief
count out '^192\.0\.2\.0/24 settles after 11,609,625 steps\.$' 1
count out "^" 507
count out "has no route" 250

# Whatever the policies and the event, a step mustn't run a program for every neighbor. Here each
# network has a long one, and the mesh loses its only way to the origin.
filtered() {
  awk -v event="$1" -v clause="$2" 'BEGIN {
    print "policy filter {"
    for (i = 0; i < 800; i++) print "if tagged t" i " then reject"
    print "}; network N0 { originate ::/0 }; link N0 to N1; then " event
    for (i = 1; i <= 120; i++) {
      print "network N" i " { export { use filter; " clause " } }"
      for (j = 1; j < i; j++) print "link N" i " to N" j
    }
  }' > filtered
  run 0 filtered --brief
  count out "^  N[1-9][0-9]* has no route" 120
}
filtered "cut N0 to N1" "prepend 1"
filtered "withdraw ::/0 at N0" "if length > 100 then reject"
