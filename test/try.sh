#!/bin/bash
# Pastes the commands that --try gives for real processes into a real bash.
set -eu
. "$(dirname "$0")/helpers.sh"

here=$(pwd -P)
umask 022

# Compares two sides, and leaves the commands in a file. The rest has to be as without --try.
compare() {
  local plain=0 code=0
  "$PROGRAM" "$@" > plain || plain=$?
  "$PROGRAM" --try "$@" > out || code=$?
  [ "$code" = "$plain" ] && [ "$code" != 2 ] || fail "the exit codes are $plain and $code"
  grep -v '^   try: ' out | diff plain -
  sed -n 's/^   try: //p' out > commands
}

expect_commands() { [ "$(cat commands)" = "$(printf '%s\n' "$@")" ] || fail "expected: $*"; }

# Types its input into an interactive bash that has these variables, and keeps its history here.
type_in() {
  env -i HOME="$here" LC_CTYPE=C.UTF-8 "$@" setsid -w "$BASH" --norc -i 2> /dev/null
}

env -i /bin/sleep 60 & await $!
bare=$pid

# Each printable character, and each pair of those that mean something to bash, arrives as it was.
variables=("MSG=it's \$(date) \"x\" \\ !" 'EMPTY=' 'WIDE=é 語' "RUN='\$(>ran)'\`>ran\`';>ran;'")
for code in $(seq 32 126); do variables+=("C$code=$(printf "\\$(printf %o "$code")")"); done
signs=("'" '"' '\' '!' '$' '`' '#' '^' '~' ' ' '!!' '$(')
for a in "${!signs[@]}"; do
  for b in "${!signs[@]}"; do variables+=("P${a}_$b=${signs[a]}${signs[b]}x${signs[a]}"); done
done

env -i GONE=1 /bin/sleep 60 & await $!
good=$pid
env -i "${variables[@]}" /bin/sleep 60 & await $!
compare "$good" "$pid"
{ cat commands; echo /usr/bin/env; } | type_in GONE=1 > got
grep -Ev '^(HOME|LC_CTYPE|PWD|SHLVL|_)=' got | sort | diff <(printf '%s\n' "${variables[@]}" | sort) -
[ ! -e ran ] || fail 'a value was run'

# Each variable that this bash knows of is set exactly, or else has no command. None is noise, since
# they're all named as search paths.
names="$(echo 'true | [[ a =~ a ]]; f() { compgen -v; }; f' | type_in) PROMPT_COMMAND PS0 BASH_ENV"
options=$(printf -- '-p %s ' $names)
for value in 007 'a[$(>ran)]' '\044(>ran)'; do
  env -i $(for name in $names; do echo "$name=$value"; done) /bin/sleep 60 & await $!
  compare $options "$bare" "$pid"
  grep -q '^export HOSTNAME=' commands || fail 'HOSTNAME has no command'
  while IFS= read -r command; do
    name=${command%%=*}
    printf '%s\n' "$command" /usr/bin/env 'set -x' '/bin/bash -c :' | type_in > got || :
    grep -qxF "${name#export }=$value" got || fail "$command set something else"
    [ ! -e ran ] || fail "$command ran its value"
  done < commands
done

# The folder and the mask, from a process and from its record.
mkdir "it's my dir"
(cd "it's my dir"; umask 077; ulimit -S -n 64; exec env -i /bin/sleep 61) & await $!
"$PROGRAM" --save "$pid" > bad.launch
for side in "$pid" bad.launch; do
  compare "$bare" "$side"
  [ "$(grep -c '^[0-9]*\. ' out)" = 4 ] || fail 'expected four findings'
  expect_commands "cd '$here/it'\\''s my dir'" 'umask 0077'
done
[ "$({ cat commands; echo 'echo "$(pwd -P) $(umask)"'; } | type_in)" = "$here/it's my dir 0077" ]

# Linux gives a removed folder this name, which another may really have.
rmdir "it's my dir"
mkdir "it's my dir (deleted)"
for side in "$pid" bad.launch; do
  compare "$bare" "$side"
  expect_commands 'umask 0077'
done

# A shell can't give a variable twice, so the record is edited to have A=2, then A=3.
mkdir gone
(cd gone; exec env -i A=2 a.b=1 SHLVL=4 /bin/sleep 60) & await $!
rmdir gone
"$PROGRAM" --save "$pid" | sed 's/"last": "2"/"last": "3"/' > twice.launch
compare --all "$bare" twice.launch
[ "$(grep -c '^[0-9]*\. ' out)" = 4 ] || fail 'expected four findings'
expect_commands
