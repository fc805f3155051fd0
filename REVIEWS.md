# Reviews

The three bugs below have been fixed, and the behavior in questions 1 and 4 has changed. The owner
has settled the other questions: the behavior stays, and README.md gives each as a limit.

## 2027-01-07, at 5a65b52

### Bug: against a record, different programs are said to be the same

A job's workspace is removed after its record is saved, and the next job gets a new one. On ext4:

    mkdir -p job1/bin; printf '#!/bin/sh\necho ok\n' > job1/bin/tool; chmod +x job1/bin/tool
    env -i -C job1 PATH=bin /bin/sleep 60 & sleep 1
    ./whymine --save $! > good.launch; kill $!; wait; rm -r job1
    mkdir -p job2/bin; printf '#!/bin/sh\nexit 1\n' > job2/bin/tool; chmod +x job2/bin/tool
    env -i -C job2 PATH=bin /bin/sleep 60 & sleep 1
    ./whymine good.launch $!

- **Right answer:** "and PATH selects different programs", naming `tool`. One side found
  job1/bin/tool and the other finds job2/bin/tool, which does something else. NOTES.md says that a
  file found at two paths, once by a record, is one only if it hasn't changed in between.
- **What it did:** "1. The working folder differs, and PATH selects the same programs", with no
  program named and no warning about them. It did so in both of two runs, in which ext4 could reuse
  the removed files' inode numbers. On tmpfs, which gave new numbers, the answer was right.
- **With full paths too.** Save a process with `PATH=/d/current/bin`, where `current` links to
  `rel/1`. Remove `rel/1`, make `rel/2` with another `bin/tool`, and point `current` at it. Against
  a process with `PATH=/d/current/bin:/none` and `tool` as its first word, the report has "PATH
  differs, and selects the same programs", under "Unlikely causes". The command itself was replaced.

### For the owner to decide

README.md or NOTES.md allows each of these. I saw each, and each could hurt a user.

1. **A record can hold a marked secret in plain text, without a warning.** Start
   `sh -c 'PIN=zq7xk perl -e "\$0=q(job); sleep 60" & wait'`, and save perl with `--secret PIN`. Its
   title has overwritten PIN, so the record has its parent's arguments, with `PIN=zq7xk`. The exit
   code is 3, and nothing is said. Rule 9 covers only values that could be read, and README.md's
   limit speaks only of an unreadable *ancestor*. Should saving warn, or withhold more?
2. **A secret that a record withholds is printed from the other side's copy.** Against a record of
   `PIN=zq7xk` saved with `--secret PIN`, a process with only `URL=db://u:zq7xk@h` has that value
   shown, and in a `try:` line. The warning comes after it, when it's already in the log.
3. **Other encodings of a secret are printed.** With `--secret PIN` and `PIN=p"ss\w0rd`, its copy in
   JSON gives `try: export CFG='{"pw": "p\"ss\\w0rd"}'`, which anyone can read. Base64 shows too.
4. **"Selects the same files" is said of paths that load different modules.** With p1/Foo/A.pm and
   p2/Foo/B.pm, `PERL5LIB=p1:p2` against `PERL5LIB=p1` (as full paths) gets those words, though
   `perl -MFoo::B` works only with the first. Only the names directly in each folder are compared.
   Should that be "may select different" where both folders have a subfolder of one name?
5. **Equal paths are alike, though the program was replaced since saving.** In the `current` case
   above with one PATH on both sides, it's "No meaningful differences", and the exit code is 0.
6. **A parent's `cd` is pinned on its first child.** A parent starts the working job in a/, moves to
   b/ and starts the failing one. The folder "first appears on the working side", in a job that
   never moved. Only the general closing line hints at it.

### What else I tried, and found right

All on real processes.

- 400 random pairs of PATHs and folders, with links, loops and relative and empty entries, against a
  plain search. Each pair gave the same report live, with either side a record, and with both.
- 600 random secrets with quotes, spacing, stars and bytes that aren't UTF-8, copied plain, respaced
  and percent-encoded into variables, paths, arguments and folders. No whole copy reached a live
  report or its holder's record. A folder does show one whose `//` Linux has made `/`. `--try`
  changed no other line, and no exit code.
- Typing `try:` lines into bash 5.2 on a terminal: 4,000 random values of quotes and expansions, and
  some 140 capitalized words from bash's own binary as names, with values meant to be run. Each was
  set exactly, and nothing ran.
- A record cut at every line, piped in, and compared with its own process. Folders, devices and odd
  bytes as operands, a kernel thread, a title, a folder deeper than PATH_MAX, `/proc/self` in PATH,
  a job under `setsid`, a full disk, and eight saves at once.
- 20,000 variables, 50,000 arguments, a key of 1,600 lines and 200,000 programs: 7 seconds to
  compare with `--all --try`, and 2 to save.

Not tried: another user, a container, a real reboot, and blame on init, which is unreadable here.

## 2027-01-07, a second look, at 7177ed0

The code hasn't changed since the review above, so its bug is still open.

### Bug 1: shortening a value prints a marked secret that `--all` masks

A private key is kept on one line with `\n`, as in a dotenv file, and a job expands it. In bash:

    k='[REDACTED]'
    SIGNER=$k sleep 60 & good=$!
    SIGNER=$k PEM=$(printf %b "$k") sleep 60 & sleep 1
    ./whymine --secret SIGNER $good $!

- **Right answer:** `failing: "***"`, which is what it prints with `--all`. SPEC.md says that a
  marked value never appears. README.md excuses copies that aren't recognized, but this one is:
  `--all` masks it, and `--save` withholds it. A shorter report mustn't show more.
- **What it did:** printed the marked value's first 99 bytes exactly, every time. They hold the whole
  of this (made-up) key, and nothing warns of it:

      failing: "[REDACTED]\n----...

- **As an argument too.** The `failing:` line has the start of the key, while `only failing:`, two
  lines down, has `"***"` for the same argument.

### Bug 2: a process that's in the middle of an exec is said to have no variables

It takes a large environment, such as Kubernetes gives a pod in a namespace with many services. This
script execs over and over, to make the moment easy to hit. In bash:

    for i in $(seq 2000); do export SVC_${i}_PORT=tcp://10.0.0.1:80; done
    echo 'exec sh again "$@"' > again
    PIN=other sleep 600 & good=$!
    PIN=zq7xk sh again zq7xk & bad=$!; sleep 1
    for i in $(seq 200); do ./whymine --secret PIN $good $bad; done > out 2>&1; kill $good $bad
    grep -c 'SVC_1_PORT is set only' out; grep zq7xk out

- **Right answer:** no finding about any SVC variable, since both sides have them all throughout, and
  no `zq7xk`. Or else "the process is starting or exiting", or "kept changing", as some runs do say.
  NOTES.md's rules 1, 2 and 9 apply.
- **What it did:** in 24 and 27 of 200 runs, it reported every variable as "set only on the working
  side", blamed a process for each, and printed `failing: sh again zq7xk`. Nothing said that the
  failing side was unread. With `--try`, it gave `try: unset SVC_1_PORT`.
- **A record keeps the mistake.** `--secret 'PIN*' --save $bad` exited with 0 and wrote `zq7xk` in
  plain text, in 24 of 200 runs.
- **An ordinary launch does it too.** I saved `env nice nohup sleep 60` within 2 ms of starting it,
  1,000 times for each size. The record had an empty environment, with exit code 0, 214 times with
  3,000 variables, 17 times with 1,000, and never with 500, 200 or 50.

### For the owner to decide

README.md or NOTES.md allows each of these. I saw each, and each could hurt a user.

7. **Different scripts are called alike if they set one title.** `node a.js` and `node b.js`, which
   both set `process.title = "billing-worker"`, get "No meaningful differences" and exit code 0. The
   title fills the arguments' memory, so there's no padding to notice.
8. **An unset PATH "selects the same programs" where bash finds others.** Bash without PATH finds a
   program in /usr/local/bin, and with `PATH=/usr/bin:/bin` it doesn't. That's under "Unlikely
   causes", though both processes are bash and their command names the program. A line does give the
   search that was assumed. Should the report say "may select different" here?
9. **A mask can give a weak secret away.** With `--secret PGPASSWORD` and `PGPASSWORD=postgres`, a
   URL is shown as `"***://h/a"`. And README.md's own `'AWS_*'`, with `AWS_MAX_ATTEMPTS=3`, gives
   `python***` and `pid 2***5`, and makes saving fail without saying which variable is the cause.
10. **The wrong process is blamed, with no hint of doubt, in two more cases.** A parent starts the
    working job, execs itself with `MODE=x` and starts the failing one: MODE "first appears on the
    working side", in the job that never had it. And a job that a subreaper adopts within its own
    session is blamed, as that subreaper's child, for what its lost launcher set.
11. **A process in a chroot is alike with one outside it,** with exit code 0, though its PATH finds
    none of the same programs. Should differing root folders at least get a closing line?
12. **Invisible characters aren't spelled out.** `prod` against `prod` with a byte order mark or a
    zero-width space shows two values that look the same.

### What else I tried, and found right

All on real processes.

- 600 pairs from 150 random process trees that change variables, folders, masks and limits, including
  a process against its own ancestor. Each difference was found, and each blamed step really differed
  from its parent. The report was the same with either side a record, and with both.
- PATHs through `/proc/thread-self`, `/proc/PID/cwd` and `/dev/fd`, which are put in doubt, and a
  search inside a chroot, with an absolute link and `..` at its root.
- A record against its own process after an exec, one with its boot ID changed by hand, one with CRLF
  line ends, two in one file, and JSON nested a million deep. Control codes on the command line.
- Two ancestries 800 deep that differ in 200 variables (under a second), 5,000 names that look secret
  among 10,000 (2 seconds), and a 93 KB secret with plain and percent-encoded copies.

Not tried: another user, a container, a real reboot, and blame on init, as before.
