#!/bin/sh
# Runs the lines in README.md that save a command's launch, just as they're shown.
set -eu

sed -n '/^    cat > saved/,/^    .\/whymine good.launch/s/^    //p' "$(dirname "$0")/../README.md" > lines
cp "$PROGRAM" whymine
umask 022

code=0
sh lines > out || code=$?
[ "$code" = 1 ]
grep -q '^Failing was saved at ' out
grep -q '^   failing: 0077$' out
grep -q '^   failing: "UTC0"$' out
if grep 'arguments differ' out; then exit 1; fi
