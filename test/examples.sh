#!/bin/sh
# Runs the built program on each example, and compares its report and exit code.
set -eu
. "$(dirname "$0")/helpers.sh"

check() {
  run "$2" "$examples/$1.routes"
  diff "$examples/$1.out" out
}

check tour 0
check wedgie 0
check leak 1
check disagree 3
check bad-gadget 3
check hijack 5
