#!/bin/sh
# An event should cost about as much as it changes, however large the network is.
set -eu
. "$(dirname "$0")/helpers.sh"
ulimit -t 90  # seconds of CPU time for each run, which is many times what it needs

# Cuts and restores each link of 1,000 networks, with 200 prefixes. The checksum is of the report
# that came from working out every verdict afresh.
awk 'BEGIN {
  for (i = 0; i < 1000; i++) {
    print "network N" i (i < 200 ? " { originate 10.0." i ".0/24 }" : "")
    for (k = 8; k <= 9; k++) {
      if (i == 0 || (k == 9 && int(i / 9) == int(i / 8))) continue
      ends = "N" i " to N" int(i / k)
      print "link " ends "\nthen cut " ends "\nthen restore " ends
    }
  }
}' > sweep
checksum=$("$PROGRAM" sweep --brief --changes | md5sum | cut -c 1-10)  # It's too large to keep.
[ "$checksum" = 3b0a98cf94 ] || fail "sweep: expected the checksum 3b0a98cf94, but got $checksum"

# 20,000 small events of every kind among 20,000 networks, which have policies, a leak and an
# expectation. Copying the network or running its policies for each event would take minutes.
awk 'BEGIN {
  print "policy out { if from self or from customer or to customer then accept; reject }"
  print "network N0 { originate ::/0 }; network Mill; link Mill customer of N1, N2"
  for (i = 1; i < 20000; i++) {
    ends = "N" i " to N" int(i / 8)
    print "network N" i " { export { use out } }; link N" i " customer of N" int(i / 8)
    if (i < 15000) continue
    print "network Twig" i "; link Twig" i " customer of N" i
    print "then cut " ends "\nthen originate ::/0 at Twig" i
    print "then withdraw ::/0 at Twig" i "\nthen restore " ends
  }
  print "expect * to reach ::/0 at N0"
}' > twigs
for options in "--brief" "--trace" "--max-steps 100000" "--order rounds" "--order turns"; do
  run 1 twigs --changes $options
  count out "^  Leak: Mill" 20001
  count out "^    before, " 40000
  count out "holds: expect" 1
done
