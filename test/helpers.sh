# The scripts in this folder share these. Each starts in an empty folder, and runs the built
# program, $PROGRAM, on real processes.

# The processes to kill when the script ends.
started=
trap 'kill $started 2> /dev/null || :' EXIT

# Ends the script with a message, and with the start of what the program last printed.
fail() {
  echo "$1"
  if [ -f out ]; then head -n 100 out; fi
  exit 1
}

# Runs the command until it succeeds, for up to a minute.
wait_until() {
  tries=0
  until "$@"; do
    tries=$((tries + 1))
    [ "$tries" -lt 1200 ] || fail "gave up waiting for: $*"
    sleep 0.05
  done
}

# Waits until the process has become sleep, and has gone to sleep. Sets $pid to its ID.
await() {
  pid=$1
  started="$started $pid"
  wait_until grep -q '(sleep) S' "/proc/$pid/stat"
}

# Prints the ID that a job writes to this file, once it has.
id_in() {
  wait_until test -s "$1" >&2
  cat "$1"
}

# Runs the program, saves what it prints in the file out, and checks its exit code.
expect_exit() {
  expected=$1
  shift
  code=0
  "$PROGRAM" "$@" > out || code=$?
  [ "$code" = "$expected" ] || fail "$*: expected $expected, got $code"
}

expect_text() { grep -qF -- "$1" out || fail "expected '$1' in:"; }

expect_no_text() { if grep -qF -- "$1" out; then fail "didn't expect '$1' in:"; fi; }
