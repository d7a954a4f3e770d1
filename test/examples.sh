#!/bin/sh
# Runs the built program on each example, and compares its report and exit code.
set -eu
examples=$(dirname "$0")/../examples

check() {
  code=0
  "$PROGRAM" "$examples/$1.routes" > out || code=$?
  diff "$examples/$1.out" out
  [ "$code" = "$2" ] || { echo "$1: expected exit code $2, but got $code"; exit 1; }
}

check tour 0
check wedgie 0
check leak 1
check disagree 3
check bad-gadget 3
check hijack 5
