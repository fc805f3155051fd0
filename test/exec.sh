#!/bin/sh
# Reads a process that execs over and over. A large environment makes each exec slow enough to hit.
set -eu

started=
trap 'kill $started 2> /dev/null || :' EXIT

fail() { echo "$1"; head -n 40 out; exit 1; }

# Waits until the process has become sleep, and has gone to sleep.
await() {
  tries=0
  until grep -q '(sleep) S' "/proc/$1/stat"; do
    tries=$((tries + 1))
    [ "$tries" -lt 600 ] || { echo "$1 never started"; exit 1; }
    sleep 0.05
  done
}

services=$(seq -f 'SVC_%g_PORT=tcp://10.0.0.1:80' 2000)
echo ': > running; exec sh again "$@"' > again
env $services PIN=other sleep 600 &
good=$!
started=$good
await "$good"

# The arguments are a command to start the job with.
expect_no_variable_lost() {
  rm -f running
  "$@" env $services PIN=zq7xk sh again zq7xk &
  bad=$!
  started="$started $bad"
  until [ -e running ]; do kill -0 "$bad"; sleep 0.05; done

  for _ in $(seq 200); do
    code=0
    "$PROGRAM" --try --secret PIN "$good" "$bad" > out 2>&1 || code=$?
    [ "$code" != 0 ] && [ "$code" -le 3 ] || fail "comparing gave $code"
    if grep -q -e SVC_ -e zq7xk -e overwritten out; then fail 'the report is wrong'; fi

    code=0
    "$PROGRAM" --secret 'PIN*' --save "$bad" > out 2>&1 || code=$?
    if grep -q zq7xk out; then fail 'the record has the secret'; fi
    case $code in
      0) [ "$(grep -c '"SVC_[0-9]*_PORT"' out)" = 2000 ] || fail 'the record lacks variables' ;;
      2) grep -q 'kept changing' out || fail 'saving was refused' ;;
      3) grep -q no_memory out || fail 'the process was unreadable' ;;
      *) fail "saving gave $code" ;;
    esac
  done
  kill "$bad"
}

expect_no_variable_lost

# Without random addresses, /proc/PID/stat is the same before an exec and after it.
if setarch -R true 2> /dev/null; then expect_no_variable_lost setarch -R; fi

# A process that really has no variables is still read as having none.
env -i A=1 /bin/sleep 60 &
one=$!
env -i /bin/sleep 60 &
none=$!
started="$started $one $none"
await "$one"
await "$none"
"$PROGRAM" "$one" "$none" > out || :
grep -q 'A is set only on the working side' out || fail 'A was not missed'
"$PROGRAM" --save "$none" > out
