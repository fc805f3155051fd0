# Reviews

## 2027-01-07, at 5a65b52

### Bug: against a record, different programs are said to be the same

A job's workspace is removed after its record is saved, and the next job gets a new one. On ext4:

    mkdir -p job1/bin; printf '#!/bin/sh\necho ok\n' > job1/bin/tool; chmod +x job1/bin/tool
    env -i -C job1 PATH=bin /bin/sleep 60 & sleep 1
    ./whymine --save $! > good.launch; kill $!; wait; rm -r job1
    mkdir -p job2/bin; printf '#!/bin/sh\nexit 1\n' > job2/bin/tool; chmod +x job2/bin/tool
    env -i -C job2 PATH=bin /bin/sleep 60 & sleep 1
    ./whymine good.launch $!

- **Right answer:** "and PATH selects different programs", naming `tool`. One side found
  job1/bin/tool and the other finds job2/bin/tool, which does something else. NOTES.md says that a
  file found at two paths, once by a record, is one only if it hasn't changed in between.
- **What it did:** "1. The working folder differs, and PATH selects the same programs", with no
  program named and no warning about them. It did so in both of two runs, in which ext4 could reuse
  the removed files' inode numbers. On tmpfs, which gave new numbers, the answer was right.
- **With full paths too.** Save a process with `PATH=/d/current/bin`, where `current` links to
  `rel/1`. Remove `rel/1`, make `rel/2` with another `bin/tool`, and point `current` at it. Against
  a process with `PATH=/d/current/bin:/none` and `tool` as its first word, the report has "PATH
  differs, and selects the same programs", under "Unlikely causes". The command itself was replaced.

### For the owner to decide

README.md or NOTES.md allows each of these. I saw each, and each could hurt a user.

1. **A record can hold a marked secret in plain text, without a warning.** Start
   `sh -c 'PIN=zq7xk perl -e "\$0=q(job); sleep 60" & wait'`, and save perl with `--secret PIN`. Its
   title has overwritten PIN, so the record has its parent's arguments, with `PIN=zq7xk`. The exit
   code is 3, and nothing is said. Rule 9 covers only values that could be read, and README.md's
   limit speaks only of an unreadable *ancestor*. Should saving warn, or withhold more?
2. **A secret that a record withholds is printed from the other side's copy.** Against a record of
   `PIN=zq7xk` saved with `--secret PIN`, a process with only `URL=db://u:zq7xk@h` has that value
   shown, and in a `try:` line. The warning comes after it, when it's already in the log.
3. **Other encodings of a secret are printed.** With `--secret PIN` and `PIN=p"ss\w0rd`, its copy in
   JSON gives `try: export CFG='{"pw": "p\"ss\\w0rd"}'`, which anyone can read. Base64 shows too.
4. **"Selects the same files" is said of paths that load different modules.** With p1/Foo/A.pm and
   p2/Foo/B.pm, `PERL5LIB=p1:p2` against `PERL5LIB=p1` (as full paths) gets those words, though
   `perl -MFoo::B` works only with the first. Only the names directly in each folder are compared.
   Should that be "may select different" where both folders have a subfolder of one name?
5. **Equal paths are alike, though the program was replaced since saving.** In the `current` case
   above with one PATH on both sides, it's "No meaningful differences", and the exit code is 0.
6. **A parent's `cd` is pinned on its first child.** A parent starts the working job in a/, moves to
   b/ and starts the failing one. The folder "first appears on the working side", in a job that
   never moved. Only the general closing line hints at it.

### What else I tried, and found right

All on real processes.

- 400 random pairs of PATHs and folders, with links, loops and relative and empty entries, against a
  plain search. Each pair gave the same report live, with either side a record, and with both.
- 600 random secrets with quotes, spacing, stars and bytes that aren't UTF-8, copied plain, respaced
  and percent-encoded into variables, paths, arguments and folders. No whole copy reached a live
  report or its holder's record. A folder does show one whose `//` Linux has made `/`. `--try`
  changed no other line, and no exit code.
- Typing `try:` lines into bash 5.2 on a terminal: 4,000 random values of quotes and expansions, and
  some 140 capitalized words from bash's own binary as names, with values meant to be run. Each was
  set exactly, and nothing ran.
- A record cut at every line, piped in, and compared with its own process. Folders, devices and odd
  bytes as operands, a kernel thread, a title, a folder deeper than PATH_MAX, `/proc/self` in PATH,
  a job under `setsid`, a full disk, and eight saves at once.
- 20,000 variables, 50,000 arguments, a key of 1,600 lines and 200,000 programs: 7 seconds to
  compare with `--all --try`, and 2 to save.

Not tried: another user, a container, a real reboot, and blame on init, which is unreadable here.
