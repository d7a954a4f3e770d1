#!/bin/sh
# Runs the built program on large and awkward inputs.
set -eu
. "$(dirname "$0")/helpers.sh"

# About as many networks as the internet has, each with two providers.
awk 'BEGIN {
  print "policy in { if from customer then prefer 200 }"
  print "policy out { if from self or from customer or to customer then accept; reject }"
  for (i = 0; i < 75000; i++) {
    own = i == 74999 ? "originate 10.0.0.0/8;" : ""
    print "network N" i " { " own " import { use in }; export { use out } }"
    if (i > 0) print "link N" i " customer of N" int(i / 8)
    if (int(i / 9) != int(i / 8)) print "link N" i " customer of N" int(i / 9)
  }
}' > internet
for order in queue rounds turns; do
  run 0 internet --brief --order $order
  count out " chooses " 74999
done

# Very long paths.
awk 'BEGIN {
  print "network N0 { originate ::/0 }"
  for (i = 1; i < 2000; i++) print "network N" i "; link N" i " to N" i - 1
}' > chain
run 0 chain --order rounds
count out "N1999 chooses \[N1998 N1997 " 1

# Every address from each of 1,000 networks, with 200 prefixes. Then the same, with an event for each.
traffic() {
  awk -v when="$1" 'BEGIN {
    print "network N0 { originate 0.0.0.0/0 }"
    for (i = 1; i < 1000; i++) {
      own = i > 800 ? "originate 10." i - 800 ".1.0/24" : ""
      print "link N" i " to N" int(i / 2)
      print "network N" i " { " (when == "start" ? own : "") " }"
      if (when == "later" && own != "") print "then " own " at N" i
    }
    print "always expect * to reach 0.0.0.0/0"
    print "expect * not to reach 0.0.0.0/0 at N999"
  }' > traffic
}
for when in start later; do
  traffic $when
  started=$(date +%s)
  run 5 traffic --brief
  [ $(($(date +%s) - started)) -le 10 ] || fail "$when: the expectations took too long"
  count out "holds: always expect" 1
  count out " to 10\.199\.1\.0 visits " 1000
done

# The same networks and prefixes, with a cut that sends N999 through N998. That changes its routes
# to 198 prefixes, and 998 networks' routes to its own. The routes between those two stay.
traffic start
echo "link N998 to N999; then cut N499 to N999" >> traffic
run 5 traffic --brief --changes
count out "    before, it chose " $((198 + 998))

# A withdrawal in a full mesh, where each network tries stale paths before it gives up.
mesh 50 ::/0 > mesh
run 0 mesh --brief
count out "has no route" 50

# The deepest condition that's allowed, and one that's far deeper.
nested() {
  awk -v depth="$1" 'BEGIN {
    for (i = 0; i < depth; i++) { left = left "(from A and "; right = right ")" }
    print "network A { originate ::/0 }; link A to B"
    print "network B { import { if " left "from A" right " then reject } }"
  }' > nested
}
nested 999
run 0 nested
count out "B has no route" 1
nested 10000
run 2 nested
count err "nested too deeply" 1

# So much prepending that the length needs more than 64 bits.
awk 'BEGIN {
  printf "policy far { "
  for (i = 1; i < 47000; i++) printf "prepend 4294967295, "
  print "prepend 4294967295 }; network B; link A to B"
  print "network A { originate ::/0; export {"
  for (i = 0; i < 47000; i++) print "use far"
  print "} }"
}' > far
run 0 far --brief
count out "B chooses \[A] (length 9487582754655000001)" 1
