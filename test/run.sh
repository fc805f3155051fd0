#!/bin/sh
# Compares and saves real processes. Each scene is a function, and they're run at the end.
set -eu
. "$(dirname "$0")/helpers.sh"

top=$(pwd -P)
umask 022

# Runs a scene in a new folder, $here, where ./job writes its ID to a file and becomes sleep.
# One such job is already running there, as $good.
play() {
  echo "scene: $1"
  here=$top/$1
  mkdir "$here"
  cd "$here"
  printf '#!/bin/sh\necho $$ > "$1"\nexec /bin/sleep 60\n' > job
  chmod +x job
  start_job PATH=/usr/bin:/bin
  good=$pid
  "$1"
}

# Starts a job with just these variables, and sets $pid to its ID. env's options may come first.
start_job() {
  env -i "$@" "$here/job" /dev/null &
  await $!
}

install_tool() {
  mkdir -p "$1/bin"
  printf '#!/bin/sh\n%s\n' "$2" > "$1/bin/tool"
  chmod +x "$1/bin/tool"
}

later_duplicates_are_ignored() {
  start_job PATH=/usr/bin:/bin:/usr/bin
  expect_exit 0 "$good" "$pid"
}

each_part_is_read() {
  mkdir elsewhere
  (cd elsewhere; umask 077; ulimit -S -n 64; exec env -i PIN=zq7xk URL=db://zq7xk ../job /dev/null) &
  await $!
  expect_exit 1 "$good" "$pid" --secret PIN
  expect_text "failing: $here/elsewhere"
  expect_text 'failing: 0077'
  expect_text 'failing: 64 files'
  expect_text 'failing: "db://***"'
  expect_no_text zq7xk

  rmdir elsewhere
  expect_exit 1 "$good" "$pid"
  expect_text 'failing: a folder that was removed'
}

a_missing_process_is_refused() { expect_exit 2 "$good" 99999999; }

# The runner stays alive as the job's parent.
a_runner_is_blamed() {
  printf '#!/bin/sh\n./job "$1" &\nwait\n' > runner
  chmod +x runner
  env -i PATH=/usr/bin:/bin ONLY_IN_RUNNER=1 ./runner job.pid &
  runner=$!
  await "$(id_in job.pid)"
  expect_exit 1 "$good" "$pid"
  expect_text "first appears on the failing side in runner (pid $runner), a child of"
}

# The launcher exits at once, so the job is adopted by a process in another session.
an_adoption_is_not_pinned() {
  env -i PATH=/usr/bin:/bin setsid sh -c 'umask 027; ./job orphan.pid &'
  await "$(id_in orphan.pid)"
  expect_exit 1 "$good" "$pid"
  expect_text '< a lost launcher <'
  expect_no_text 'on the failing side in'
}

# The parent starts a job after each of the two commands, and then runs them over and over.
expect_one_parent() {
  rm -f first.pid second.pid
  ./restless "$1" "$2" &
  parent=$!
  started="$started $parent"
  await "$(id_in first.pid)"
  first=$pid
  await "$(id_in second.pid)"
  for _ in $(seq 50); do
    expect_exit 1 "$first" "$pid"
    expect_no_text 'already differ'
  done
  kill "$parent"
}

# The common parent keeps changing, but it's one process, so it can't differ from itself.
a_changing_parent_is_read_once() {
  cat > restless <<'END'
#!/bin/sh
top=$PWD
eval "$1"; "$top/job" "$top/first.pid" &
eval "$2"; "$top/job" "$top/second.pid" &
while [ -d "/proc/$!" ]; do eval "$1"; eval "$2"; done
END
  chmod +x restless
  expect_one_parent 'umask 022' 'umask 077'
  expect_one_parent 'cd /' 'cd /usr'
  expect_one_parent 'ulimit -S -n 64' 'ulimit -S -n 65'
}

a_shadowed_program_is_named() {
  mkdir tools
  cp job tools/sleep
  start_job PATH="$here/tools:/usr/bin:/bin"
  expect_exit 1 "$good" "$pid"
  expect_text 'PATH differs, and selects different programs'
  expect_text "sleep (in the command): working finds /usr/bin/sleep, failing $here/tools/sleep"

  rm tools/sleep
  expect_exit 1 "$good" "$pid"
  expect_text 'PATH differs, and selects the same programs'
}

# A link supplies a program just when the kernel can follow it to one.
links_are_followed_as_by_the_kernel() {
  mkdir tools
  ln -s .. tools/up
  start_job PATH="$here/tools:/usr/bin:/bin"
  for start in '' "$here/" ../ up/ up// up/. up/./ up/tools/../ ../job/../ none/../../; do
    for end in '' / // /. /..; do
      ln -sfn "${start}job$end" tools/linked
      expect_exit 1 "$good" "$pid"
      if [ -f tools/linked ]; then
        expect_text 'linked: working finds nothing'
      else
        expect_text 'selects the same programs'
      fi
    done
  done
}

# Saves a job that finds sleep in a folder of its own, as bad.launch.
save_odd_job() {
  mkdir tools
  cp job tools/sleep
  (umask 077; exec env -i PATH="$here/tools" B="$(printf 'a\n\033\377')" ./job /dev/null) &
  await $!
  expect_exit 0 --save "$pid"
  mv out bad.launch
}

# A record gives the report that its process gave, though the process and its programs are gone.
a_record_outlives_its_process() {
  save_odd_job
  if tr -d '\n' < bad.launch | LC_ALL=C grep -q '[^ -~]'; then fail 'the record is not plain'; fi
  expect_exit 1 "$good" "$pid"
  sed 's/are as they are now,/are as they were when read or saved,/' out > running
  kill "$pid"
  rm -r tools
  expect_exit 1 "$good" bad.launch
  expect_text 'Failing was saved at 2'
  grep -v ' was saved at ' out | diff running -
  cat bad.launch | expect_exit 0 bad.launch /dev/stdin
}

a_record_from_another_boot_is_in_doubt() {
  save_odd_job
  sed "s/$(cat /proc/sys/kernel/random/boot_id)/another/" bad.launch > old.launch
  expect_exit 1 "$good" old.launch
  expect_text 'They have no ancestor in common'
  expect_text 'PATH differs, and may select different programs'
}

what_is_not_a_record_is_refused() {
  save_odd_job
  sed '$d' bad.launch > cut.launch
  for file in cut.launch none.launch tools /dev/zero; do expect_exit 2 "$good" "$file"; done
}

the_program_does_not_save_itself() {
  code=0
  sh -c 'exec "$PROGRAM" --save $$' > out || code=$?
  [ "$code" = 2 ]
  [ ! -s out ]
}

a_record_withholds_a_secret() {
  start_job PATH=/usr/bin:/bin PIN=zq7xk URL=db://zq7xk@h
  expect_exit 0 --save "$pid" --secret PIN
  expect_no_text zq7xk
  expect_no_text db://
  mv out secret.launch
  expect_exit 3 "$pid" secret.launch
  expect_text 'Not compared: PIN, URL'
}

# The job's title takes the place of its PIN, which is still in its parent's arguments.
saving_a_titled_job_warns_of_copies() {
  sh -c 'PIN=zq7xk perl -e "\$0=q(sleep); sleep 60" & echo $! > titled.pid; wait' &
  await "$(id_in titled.pid)"
  expect_exit 3 --save "$pid" --secret PIN 2> warning
  grep -q 'other copies of a secret may remain in the record' warning
  if grep zq7xk out warning; then exit 1; fi
  mv out titled.launch
  expect_exit 3 "$pid" titled.launch
  expect_text "failing side's environment (the process has overwritten it)"
  expect_text "failing side's arguments (the process has overwritten it)"
  expect_exit 3 --save "$pid" 2> warning
  expect_text 'PIN=zq7xk perl'
  [ ! -s warning ]
}

a_lost_record_is_not_warned_of() {
  PIN=zq7xk perl -e '$0="job"; sleep 60' &
  pid=$!
  started="$started $pid"
  wait_until grep -q '(job) S' "/proc/$pid/stat"
  code=0
  "$PROGRAM" --save "$pid" --secret PIN > /dev/full 2> out || code=$?
  [ "$code" = 2 ] || fail "saving gave $code"
  [ "$(wc -l < out)" = 1 ] || fail 'expected one line in:'
  grep -q '^whymine: the output is incomplete' out || fail 'expected another error than:'
}

# On a disk such as ext4, the new workspace gets the inode numbers of the one that was removed.
# So no other file is made or removed in between.
a_new_workspace_has_different_programs() {
  install_tool job1 'echo ok'
  start_job -C job1 PATH=bin
  expect_exit 0 --save "$pid"
  cp out job1.launch
  kill "$pid"
  wait "$pid" || :
  rm -r job1
  install_tool job2 'exit 1'
  start_job -C job2 PATH=bin
  expect_exit 1 job1.launch "$pid"
  expect_text 'The working folder differs, and PATH selects different programs'
  expect_text ' tool: '
}

a_new_release_has_different_programs() {
  install_tool rel/1 'echo ok'
  ln -s rel/1 current
  start_job PATH="$here/current/bin"
  expect_exit 0 --save "$pid"
  cp out rel1.launch
  rm -r rel/1
  install_tool rel/2 'exit 1'
  ln -sfn rel/2 current
  start_job PATH="$here/current/bin:/none"
  expect_exit 1 rel1.launch "$pid"
  expect_text '== Likely causes =='
  expect_text '1. PATH differs, and selects different programs'
  expect_text ' tool: '
}

play later_duplicates_are_ignored
play each_part_is_read
play a_missing_process_is_refused
play a_runner_is_blamed
play an_adoption_is_not_pinned
play a_changing_parent_is_read_once
play a_shadowed_program_is_named
play links_are_followed_as_by_the_kernel
play a_record_outlives_its_process
play a_record_from_another_boot_is_in_doubt
play what_is_not_a_record_is_refused
play the_program_does_not_save_itself
play a_record_withholds_a_secret
play saving_a_titled_job_warns_of_copies
play a_lost_record_is_not_warned_of
play a_new_workspace_has_different_programs
play a_new_release_has_different_programs
