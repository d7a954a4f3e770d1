#!/bin/sh
# A report that couldn't be written is never passed off as a verdict.
set -eu
. "$(dirname "$0")/helpers.sh"
[ -w /dev/full ] || { echo "there's no /dev/full" > "$SKIP_FILE"; exit 0; }

check() {
  example=$1
  shift
  code=0
  "$PROGRAM" "$examples/$example.routes" "$@" > /dev/full 2> err || code=$?
  [ "$code" = 101 ] || fail "$example: expected exit code 101, but got $code"
  grep -q "couldn't write" err || fail "$example: nothing says that it was lost"
}

check tour
check leak
check disagree
check hijack
check tour --max-steps 1
