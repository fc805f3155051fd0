#!/bin/sh
# Runs the built program, $PROGRAM, on real processes. It starts in an empty folder.
set -eu
. "$(dirname "$0")/helpers.sh"

here=$(pwd -P)
printf '#!/bin/sh\necho $$ > "$1"\nexec /bin/sleep 60\n' > job
chmod +x job
mkdir elsewhere
umask 022

env -i PATH=/usr/bin:/bin ./job good.pid &
await "$(id_in good.pid)"
good=$pid

env -i PATH=/usr/bin:/bin:/usr/bin ./job twin.pid &
await "$(id_in twin.pid)"
expect_exit 0 "$good" "$pid"

(cd elsewhere; umask 077; ulimit -S -n 64; exec env -i PIN=zq7xk URL=db://zq7xk ../job ../bad.pid) &
await "$(id_in bad.pid)"
expect_exit 1 "$good" "$pid" --secret PIN
expect_text "failing: $here/elsewhere"
expect_text 'failing: 0077'
expect_text 'failing: 64 files'
expect_text 'failing: "db://***"'
if grep zq7xk out; then exit 1; fi

rmdir elsewhere
expect_exit 1 "$good" "$pid"
expect_text 'failing: a folder that was removed'

# The runner stays alive as the job's parent.
printf '#!/bin/sh\necho $$ > runner.pid\n./job "$1" &\nwait\n' > runner
chmod +x runner
env -i PATH=/usr/bin:/bin ONLY_IN_RUNNER=1 ./runner run.pid &
await "$(id_in run.pid)"
expect_exit 1 "$good" "$pid"
expect_text "first appears on the failing side in runner (pid $(cat runner.pid)), a child of"

mkdir tools
cp job tools/sleep
env -i PATH="$here/tools:/usr/bin:/bin" ./job shadowed.pid &
await "$(id_in shadowed.pid)"
expect_exit 1 "$good" "$pid"
expect_text 'PATH differs, and selects different programs'
expect_text "sleep (in the command): working finds /usr/bin/sleep, failing $here/tools/sleep"

rm tools/sleep
expect_exit 1 "$good" "$pid"
expect_text 'PATH differs, and selects the same programs'

# A link supplies a program just when the kernel can follow it to one.
ln -s .. tools/up
for start in '' "$here/" ../ up/ up// up/. up/./ up/tools/../ ../job/../ none/../../; do
  for end in '' / // /. /..; do
    ln -sfn "${start}job$end" tools/linked
    expect_exit 1 "$good" "$pid"
    if [ -f tools/linked ]; then
      expect_text 'linked: working finds nothing'
    else
      expect_text 'selects the same programs'
    fi
  done
done

# The launcher exits at once, so the job is adopted by a process in another session.
env -i PATH=/usr/bin:/bin setsid sh -c 'umask 027; ./job orphan.pid &'
await "$(id_in orphan.pid)"
expect_exit 1 "$good" "$pid"
expect_text '< a lost launcher <'
if grep 'on the failing side in' out; then exit 1; fi

# The common parent keeps changing, but it's one process, so it can't differ from itself.
cat > restless <<'END'
#!/bin/sh
top=$PWD
eval "$1"; "$top/job" "$top/first.pid" &
eval "$2"; "$top/job" "$top/second.pid" &
while [ -d "/proc/$!" ]; do eval "$1"; eval "$2"; done
END
chmod +x restless

expect_one_parent() {
  rm -f first.pid second.pid
  ./restless "$1" "$2" &
  parent=$!
  started="$started $parent"
  await "$(id_in first.pid)"
  first=$pid
  await "$(id_in second.pid)"
  for _ in $(seq 50); do
    expect_exit 1 "$first" "$pid"
    if grep 'already differ' out; then exit 1; fi
  done
  kill "$parent"
}

expect_one_parent 'umask 022' 'umask 077'
expect_one_parent 'cd /' 'cd /usr'
expect_one_parent 'ulimit -S -n 64' 'ulimit -S -n 65'

expect_exit 2 "$good" 99999999

# A record gives the report that its process gave, though the process and its programs are gone.
mkdir gone
cp job gone/sleep
(umask 077; exec env -i PATH="$here/gone" B="$(printf 'a\n\033\377')" ./job saved.pid) &
await "$(id_in saved.pid)"
expect_exit 1 "$good" "$pid"
sed 's/are as they are now,/are as they were when read or saved,/' out > running
expect_exit 0 --save "$pid"
mv out bad.launch
if tr -d '\n' < bad.launch | LC_ALL=C grep -q '[^ -~]'; then exit 1; fi
kill "$pid"
rm -r gone
expect_exit 1 "$good" bad.launch
expect_text 'Failing was saved at 2'
grep -v ' was saved at ' out | diff running -
cat bad.launch | expect_exit 0 bad.launch /dev/stdin

sed "s/$(cat /proc/sys/kernel/random/boot_id)/another/" bad.launch > old.launch
expect_exit 1 "$good" old.launch
expect_text 'They have no ancestor in common'
expect_text 'PATH differs, and may select different programs'

sed '$d' bad.launch > cut.launch
for file in cut.launch none.launch tools /dev/zero; do expect_exit 2 "$good" "$file"; done

env -i PATH=/usr/bin:/bin PIN=zq7xk URL=db://zq7xk@h ./job secret.pid &
await "$(id_in secret.pid)"
expect_exit 0 --save "$pid" --secret PIN
mv out secret.launch
if grep -e zq7xk -e db:// secret.launch; then exit 1; fi
expect_exit 3 "$pid" secret.launch
expect_text 'Not compared: PIN, URL'

# The job's title takes the place of its PIN, which is still in its parent's arguments.
sh -c 'PIN=zq7xk perl -e "\$0=q(sleep); sleep 60" & echo $! > titled.pid; wait' &
await "$(id_in titled.pid)"
expect_exit 3 --save "$pid" --secret PIN 2> warning
grep -q 'other copies of a secret may remain in the record' warning
if grep zq7xk out warning; then exit 1; fi
mv out titled.launch
expect_exit 3 "$pid" titled.launch
expect_text "failing side's environment (the process has overwritten it)"
expect_text "failing side's arguments (the process has overwritten it)"
expect_exit 3 --save "$pid" 2> warning
expect_text 'PIN=zq7xk perl'
[ ! -s warning ]

code=0
sh -c 'exec "$PROGRAM" --save $$' > out || code=$?
[ "$code" = 2 ]
[ ! -s out ]

install_tool() {
  mkdir -p "$1/bin"
  printf '#!/bin/sh\n%s\n' "$2" > "$1/bin/tool"
  chmod +x "$1/bin/tool"
}

# On a disk such as ext4, the new workspace gets the inode numbers of the one that was removed.
# So no other file is made or removed in between.
install_tool job1 'echo ok'
env -i -C job1 PATH=bin ../job ../job1.pid &
await "$(id_in job1.pid)"
expect_exit 0 --save "$pid"
cp out job1.launch
kill "$pid"
wait "$pid" || :
rm -r job1
install_tool job2 'exit 1'
env -i -C job2 PATH=bin ../job ../job2.pid &
await "$(id_in job2.pid)"
expect_exit 1 job1.launch "$pid"
expect_text 'The working folder differs, and PATH selects different programs'
expect_text ' tool: '

install_tool rel/1 'echo ok'
ln -s rel/1 current
env -i PATH="$here/current/bin" ./job rel1.pid &
await "$(id_in rel1.pid)"
expect_exit 0 --save "$pid"
cp out rel1.launch
rm -r rel/1
install_tool rel/2 'exit 1'
ln -sfn rel/2 current
env -i PATH="$here/current/bin:/none" ./job rel2.pid &
await "$(id_in rel2.pid)"
expect_exit 1 rel1.launch "$pid"
expect_text '== Likely causes =='
expect_text '1. PATH differs, and selects different programs'
expect_text ' tool: '
