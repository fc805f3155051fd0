#!/bin/sh
# Reads a process that execs over and over. A large environment makes each exec slow enough to hit.
set -eu
. "$(dirname "$0")/helpers.sh"

services=$(seq -f 'SVC_%g_PORT=tcp://10.0.0.1:80' 2000)
echo ': > running; exec sh again "$@"' > again
env $services PIN=other sleep 600 &
await $!
good=$pid

# The arguments are a command to start the job with.
expect_no_variable_lost() {
  rm -f running
  "$@" env $services PIN=zq7xk sh again zq7xk &
  bad=$!
  started="$started $bad"
  until [ -e running ]; do kill -0 "$bad"; sleep 0.05; done

  for _ in $(seq 200); do
    code=0
    "$PROGRAM" --try --secret PIN "$good" "$bad" > out 2>&1 || code=$?
    [ "$code" != 0 ] && [ "$code" -le 3 ] || fail "comparing gave $code"
    if grep -q -e SVC_ -e zq7xk -e overwritten out; then fail 'the report is wrong'; fi

    code=0
    "$PROGRAM" --secret 'PIN*' --save "$bad" > out 2>&1 || code=$?
    if grep -q zq7xk out; then fail 'the record has the secret'; fi
    case $code in
      0) [ "$(grep -c '"SVC_[0-9]*_PORT"' out)" = 2000 ] || fail 'the record lacks variables' ;;
      2) grep -q 'kept changing' out || fail 'saving was refused' ;;
      3) grep -q no_memory out || fail 'the process was unreadable' ;;
      *) fail "saving gave $code" ;;
    esac
  done
  kill "$bad"
}

expect_no_variable_lost

# Without random addresses, /proc/PID/stat is the same before an exec and after it.
if setarch -R true 2> /dev/null; then expect_no_variable_lost setarch -R; fi

# A process that really has no variables is still read as having none.
env -i A=1 /bin/sleep 60 &
await $!
one=$pid
env -i /bin/sleep 60 &
await $!
none=$pid
expect_exit 1 "$one" "$none"
expect_text 'A is set only on the working side'
expect_exit 0 --save "$none"
