#!/bin/sh
# Runs the examples in README.md, just as they're shown.
set -eu
. "$(dirname "$0")/helpers.sh"

cp "$PROGRAM" whymine
umask 022

# Runs the lines from the one that starts with $1 to the one that starts with $2, and expects them
# to find a difference. They're run in this shell, so that it can see the jobs that they start.
run_example() {
  sed -n "\\|^    $1|,\\|^    $2|s/^    //p" "$(dirname "$0")/../README.md" > lines
  set +e
  . ./lines > out
  code=$?
  set -e
  [ "$code" = 1 ] || fail "the example gave $code"
}

run_example 'sleep 60 &' 'sleep 1;'
started="$good $(cat bad.pid)"
expect_text '1. The file creation mask differs'
expect_text '2. PIN is set only on the failing side'
expect_no_text zq7xk

run_example 'cat > saved' './whymine good.launch'
grep -q '^Failing was saved at ' out
grep -q '^   failing: 0077$' out
grep -q '^   failing: "UTC0"$' out
expect_no_text 'arguments differ'
