# What the scripts share. Each check says what was wrong before it ends the script.

examples=$(dirname "$0")/../examples

fail() {
  echo "$*"
  exit 1
}

# run CODE ARGUMENT…: checks the exit code, and leaves the report in out and any complaint in err.
run() {
  expected=$1
  shift
  last_run=$*
  code=0
  "$PROGRAM" "$@" > out 2> err || code=$?
  [ "$code" = "$expected" ] || fail "$last_run: expected exit code $expected, but got $code. $(cat err)"
}

# count FILE PATTERN N: checks that N lines match this regular expression.
count() {
  found=$(grep -c -- "$2" "$1" || true)
  [ "$found" = "$3" ] || fail "${last_run:-$1}: expected $3 lines with '$2', but found $found"
}

# mesh SIZE PREFIX: prints a full mesh, whose first network originates the prefix and withdraws it.
mesh() {
  awk -v size="$1" -v prefix="$2" 'BEGIN {
    print "network N0 { originate " prefix " }; then withdraw " prefix " at N0"
    for (i = 1; i < size; i++) {
      print "network N" i
      for (j = 0; j < i; j++) print "link N" i " to N" j
    }
  }'
}
