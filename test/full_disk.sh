#!/bin/sh
# A report that couldn't be written is never passed off as a verdict.
set -eu
examples=$(dirname "$0")/../examples
[ -w /dev/full ] || { echo "there's no /dev/full" > "$SKIP_FILE"; exit 0; }

check() {
  example=$1
  shift
  code=0
  "$PROGRAM" "$examples/$example.routes" "$@" > /dev/full 2> err || code=$?
  [ "$code" = 101 ] || { echo "$example: expected exit code 101, but got $code"; exit 1; }
  grep -q "couldn't write" err || { echo "$example: nothing says that it was lost"; exit 1; }
}

check tour
check leak
check disagree
check hijack
check tour --max-steps 1
