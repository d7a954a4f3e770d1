#!/bin/sh
# An event should cost about as much as it changes, however large the network is.
set -eu
ulimit -t 90  # seconds of CPU time for each run, which is many times what it needs

# Cuts and restores each link of 1,000 networks, with 200 prefixes. The checksum is of the report
# that came from working out every verdict afresh.
awk 'BEGIN {
  for (i = 0; i < 1000; i++) {
    print "network N" i (i < 200 ? " { originate 10.0." i ".0/24 }" : "")
    for (k = 8; k <= 9; k++) {
      if (i == 0 || (k == 9 && int(i / 9) == int(i / 8))) continue
      ends = "N" i " to N" int(i / k)
      print "link " ends "\nthen cut " ends "\nthen restore " ends
    }
  }
}' > sweep
"$PROGRAM" sweep --brief --changes | md5sum | grep -q ^3b0a98cf94
