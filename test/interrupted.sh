#!/bin/sh
# Whoever stops a long search still has the verdicts that came before it.
set -eu
. "$(dirname "$0")/helpers.sh"

# Each ring goes round at its own pace, so the whole state takes an age to repeat.
awk 'BEGIN {
  print "network Home { originate 10.0.0.0/8, ::/0 }"
  split("3 5 7 11 13 17 19 23 29", sizes)
  for (r in sizes) for (i = 0; i < sizes[r]; i++) {
    name = "R" r "." i; favorite = "R" r "." (i + 1) % sizes[r]
    print "link " name " to Home, " favorite
    print "network " name " { import {"
    print "if prefix is ::/0 and path is [" favorite " Home] then prefer 200 } }"
  }
}' > rings

: > out
"$PROGRAM" rings --brief --max-steps 1000000000 > out &
search=$!
tries=0
while [ ! -s out ] && [ $tries -lt 200 ]; do sleep 0.1; tries=$((tries + 1)); done
sleep 1
kill $search
wait $search 2> /dev/null || true

[ "$(grep -cF "chooses [Home]" out)" = 127 ] || fail "the first verdict was lost"
