# whymine

The same command works in your terminal and fails under a job runner. `whymine` is a Linux program
that helps you find out why. Give it the process IDs of both running copies, and it compares their
starting environments, arguments, limits, working folders and file creation masks. It works out
whether their search paths select different programs. Then it lists the differences, with the
likeliest cause first, and names the ancestor in which each one came in.

## A first comparison

Build the program in this folder:

    stet build && cp tmp/main whymine

These lines start two jobs and compare them. The second job has another file creation mask, and a
PIN that mustn't be shown.

    sleep 60 & good=$!
    sh -c 'umask 077; PIN=zq7xk sleep 60 & echo $! > bad.pid; wait' &
    sleep 1; ./whymine --secret PIN $good $(cat bad.pid)

The report looks like this, though your process IDs and session noise will differ:

    Working: sleep (pid 501) < bash (pid 500)
    Failing: sleep (pid 503) < sh (pid 502) < bash (pid 500)
    Their ancestries meet at bash (pid 500).

    == Possible causes ==

    1. The file creation mask differs
       working: 0022
       failing: 0077
       first appears on the failing side in sh (pid 502), a child of bash (pid 500)

    2. PIN is set only on the failing side
       working: not set
       failing: hidden
       first appears on the failing side in sleep (pid 503), a child of sh (pid 502)

    Session noise, which --all shows: _

    Folders, limits and masks are as they are now, and may have changed since launch.

If an ancestor such as pid 1 can't be read, one more line warns that its secrets can't be known.

## Reading the report

A variable first appears in the process that was *started* with it, so look at what its parent did,
or at a wrapper such as `env` that it replaced. A folder, limit or mask may also have been set by
the process itself.

If a variable is given more than once, getenv finds its first value and a shell uses its last. So
both are compared, and where they differ they're shown as `"1", then "3"`.

When two search paths differ, the report lists the names for which they select different files. A
line such as `tool: working finds /d/bin/tool, failing /d/bin/tool`, with one path twice, can mean
that the file changed between the two readings, as after a record was saved.

A search path other than PATH is compared by the names directly in its folders. If no difference is
found there, but two of one side's folders each have a subfolder of one name, such as `com`, the
path "may select different files". The subfolder is named, and isn't looked into.

A process that's caught in the middle of an exec is "starting or exiting". Its environment and
arguments then count as unread, so try again. Reading another user's process takes root.

## Options and exit codes

    whymine [--secret NAME]... [--search-path NAME]... [--all] [--try] WORKING FAILING
    whymine [--secret NAME]... [--search-path NAME]... --save PID

- WORKING and FAILING are each a process ID, or the file of a record that `--save` printed. A word
  of digits alone is a process ID, so write `./123` for a file of that name.
- `--secret` marks a variable whose value must never be shown. Give it once for each name. Case is
  ignored, and `*` matches any text, as in `'AWS_*'`. A mark that matches no variable in either
  process or any ancestor is refused, unless it has a `*` and no comma, or either process's own
  environment is unreadable.
- `--search-path` treats another variable as a list of folders, like PATH or PYTHONPATH.
- `--all` also explains session noise such as SHLVL, and shortens nothing.
- `--try` ends each finding with a bash command that gives your shell what the failing side has.
- `--save` prints a record of one process, to compare later. `--all` and `--try` make no difference
  to it.

A comparison exits with 0 if there's no meaningful difference, 1 if there is, 2 if it couldn't run,
and 3 if it found none but couldn't read everything.

## Try each difference

To find the guilty one, paste each `try:` command into bash in turn, and run your command again.
With `--try`, the first finding above is:

    1. The file creation mask differs
       working: 0022
       failing: 0077
       first appears on the failing side in sh (pid 502), a child of bash (pid 500)
       try: umask 0077

The others are `export NAME='value'`, `unset NAME` and `cd '/the/path'`. A command is never
shortened, and a search path keeps its duplicates. Either side may be a record. A finding has no
line if it's about:

- the arguments, a limit or session noise
- a variable whose first and last values differ on the failing side
- a name that bash can't set, such as `a.b`, or that it keeps for itself, such as UID or RANDOM
- a value that bash would run part of: BASH_ENV, ENV, MAILPATH or a prompt such as PS4, if it has a
  `$`, a backquote or a backslash
- a folder that was removed, or that its path doesn't lead to now, as may happen with a container or
  an old record
- a value or a folder that's hidden or withheld, or a command of which any part would be masked. A
  secret that the failing side lacks still gets its `unset`, and an empty one its `export`
- a value or a path that has a control code such as a newline or a tab, a direction mark, or bytes
  that aren't UTF-8

No finding has a line if adding them would change where a secret of several lines is masked.

Once it's set, a variable such as LD_PRELOAD acts on whatever you run, as it does on the failing
side. So read a command before you paste it.

## Save a launch, and compare it later

If the failing job exits at once, have it leave a record. This wrapper saves its own launch, and
then becomes the command:

    cat > saved <<'END'
    #!/bin/sh
    ./whymine --save $$ > last.launch
    exec "$@"
    END
    chmod +x saved

    ./saved date && mv last.launch good.launch
    (umask 077; TZ=UTC0 ./saved date) && mv last.launch bad.launch
    ./whymine good.launch bad.launch

In a real job, give the wrapper full paths and any `--secret`, and put it before the command. The
record has the wrapper's arguments, which end with the command's, so start both sides through it.
It has to be a new process, since Linux shows only the environment that a shell *started* with. And
`whymine` can't be its last command, or the shell may become `whymine`, which won't save itself.

`--save` exits with 0, with 3 if part of the process was unreadable, or with 2 and no record. A
comparison refuses a file that's missing, cut short or not a record. Otherwise its report is the one
that the processes would have given, with a line on when each record was saved, except that:

- **Programs.** A record has what each search path, and an unset PATH, selected when it was saved.
  Nothing is looked up for it later, so a path that's only named afterwards "may select different"
  files. A file that was replaced or changed between the two readings counts as different, even at
  one path. Equal paths aren't searched, even if the disk has changed.
- **Options.** `--secret` and `--search-path` carry over from saving, and apply to both sides.
- **Folders, limits and masks.** The closing line says that they're as they were when read or saved.
- **Ancestors.** If a shared ancestor has changed since, as by `cd`, the report says so, and pins no
  step for that change. A process may be compared with its own record.
- **Another machine or boot.** The sides have no common ancestor, and folders and programs are
  compared by path alone, so differing search paths only "may select different" programs.
- **Secrets.** A record withholds, whole, each value, argument list, folder or name that a report
  would hide or mask, and each search that would reveal one. It keeps only whether a variable is set
  or empty. What's withheld isn't compared, except with an unset or empty variable, and a closing
  line names it. If the record would still spell a marked value, as with `PIN=1`, saving is refused.
  With a mark, if the process's own environment is unreadable or damaged, its arguments and working
  folder are withheld, and so are every ancestor's. Saving then warns that other copies of a secret
  may remain in the record, and exits with 3.

**Read a record before you share it.** It's JSON, and it holds every ancestor's other variables and
arguments, as well as their folders and user IDs, the names of the files on your search paths, and
your marks as you typed them.

## Limits

### Secrets

- A copy of a secret is masked if it's plain or percent-encoded. Other encodings, such as base64,
  JSON's escapes or percent-encoding done twice, aren't recognized, so they show, even in a `try:`
  line. Nor are most partial copies (see NOTES.md).
- A mask can give a weak secret away, as `"***://h/a"` does for the password `postgres`, and a
  marked value such as `3` garbles the report and makes saving fail, without saying which variable
  it is.
- If the report's own line breaks spell a secret of several lines, shortening may leave those of its
  lines that have under 6 bytes unmasked.
- Looking for encoded copies is slow at the extremes. A secret of 1,500 lines against 1.4 MB of
  escapes takes some 13 seconds, and one of 100,000 percent signs can take minutes.
- A mistake in the command line is reported before any secret is known. That error leaves out
  values, but it names an unknown option.
- A secret that only an unreadable ancestor holds can't be known, so a copy of it may show, as in an
  argument. With `--secret`, a closing line names those ancestors. A record may hold such a copy
  too, and saving doesn't warn of it.

### Records

- A record doesn't hold the secrets that it withholds, so the other side's copies of one may show,
  even in a `try:` line. Only a closing line says so. Mark a secret when you save, since a later
  mark can't take it out of the file.
- A record has no checksum, so one that was edited is believed if it's still well formed.

### Search paths

- Equal search paths aren't searched, so they're alike even if a program has been replaced since one
  side was saved.
- A change to a file is noticed by its status change time, so one within the disk's last clock tick
  may be missed.
- Only the names directly in a path's folders are looked at. So if `com/a/A.class` is rewritten
  after saving, two class paths that have just one `com` still select "the same files".
- An unset PATH is taken for /bin:/usr/bin, so it may be said to select the same programs where a
  shell such as bash would find others.
- The user and the root folder aren't compared, so one PATH in two containers, or inside and outside
  a chroot, is alike, though it may select different programs.

### Blame

- A parent's `cd` between starting the two jobs is pinned on the first job, which never moved.
- If a parent execs itself with a new variable between starting the two jobs, that's pinned on the
  first job too.
- A step may be pinned though it was an adoption. After `setsid job &`, once the shell exits, the
  job looks just like a service, and is reported as a child of init.
- A job that a subreaper adopts within its own session is blamed for what its lost launcher set.

### Values that seem alike

- Different scripts that set one title are called alike, if the title fills their arguments' memory
  and leaves no padding to notice.
- Invisible characters, such as a byte order mark or a zero-width space, aren't spelled out, so two
  values that differ may look the same.

## What's proved, and what's only tested

A rule that's proved holds for every input. One that's only tested has been tried on a simulated
machine or on real processes. Another user's permissions and a container's root are tested only in
simulation. The proofs don't rule out a panic or an endless loop.

The proofs start from the two launches as they were read, and most end at the comparison's results.
So these steps are only tested, for every rule below:

- Reading /proc or a record, and that each process in an ancestry is the child of the next.
- Noticing a process that was adopted, is in the middle of an exec, is exiting, or has overwritten
  its environment or arguments. An adoption or an overwriting can't always be noticed.
- Handing the two launches to the comparison, whole and the right way round.
- Turning the results into the report's words and the exit code. But the rules on secrets and
  control codes are proved of the very bytes that are printed.

### Differences

It's proved that whatever was read on both sides and differs is a finding, and that nothing else is.
A variable differs if its first or its last value does. Only findings that are ranked as noise are
listed as noise, and only a variable that isn't a search path is ranked so.

Picking out the first and last values is only tested, and so is the rest of the ranking.

### What couldn't be read

It's proved that two launches are called alike only if the environment, arguments, limits, folder
and mask of both were read, and that a side with an unread part gets a "Not compared" line.

It's only tested that every such part gets its own line.

### Blame

It's proved that a process is named as the place where a difference appears only beside its own
parent, and only if both could be read and they really differ. A withheld variable differs only from
an unset or empty one.

It's only tested that a trace starts at the right ancestor, and reports each later change.

### Search paths

It's proved that two paths are a finding exactly when they differ by more than later duplicates, in
their first values or in their last. Dropping later duplicates never changes the folder in which a
search ends.

It's also proved that two searches count as selecting the same only if all of this is so:

- No look at the disk failed.
- Neither side has two different values, or was found to have a shared subfolder.
- Each name that was found has the same device and inode numbers and the same time of last change on
  both sides, in a folder with the same numbers.

These are only tested:

- Knowing which variables are search paths, and comparing one that's empty or unset.
- Choosing the paths to search, and finding the names, their times and the shared subfolders.
- Noticing entries that a program would expand.
- Putting a search in doubt across boots, or if an older record doesn't say which subfolders are
  shared.

### Secrets

It's proved that no report or record holds the value of a variable that you marked by its name,
ignoring case. Nor does any error after the command line is accepted. A record's own marks protect
both sides in the same way. For a record, the rule is checked on every save, which is refused if it
would break it.

That covers whole, exact copies, plain or percent-encoded, of each value that was read from either
process or any ancestor. It includes the values of a repeated name, and a `NAME=value` in a damaged
environment.

These are only tested:

- No part of a copy is left, and none shows with backslashes added, as a report or a record would
  spell a quote or a newline.
- Copies are hidden if they were respaced, split, shortened, exported as variables or cut off in a
  name.
- A short report masks all that `--all` does.
- Marks with `*` work, names that only look secret are hidden, and a mark that matches nothing is
  refused.
- More is hidden when an environment is damaged or unreadable, and the closing warnings are given.

### Records

These are proved:

- If both environments were read, a variable that either record withholds by name is a finding, or
  else is set aside as not compared. If one is set aside, the launches aren't called alike.
- A record's search is the one that it holds for that variable and path, and nothing is looked up
  for it.
- With a mark, the record of a process whose environment was unreadable has nobody's arguments or
  working folder. Passing the marks on to this rule is only tested, and so is its warning.

These are only tested:

- A record keeps and withholds the right things otherwise, including its marks.
- It's the same whatever the secrets are.
- It gives the report that its process would have given, and is refused if it's cut short.
- Ancestors that have changed, and folders from different boots, are handled as described above.

### Commands to try

These are proved:

- A command has the failing side's own folder or mask, or the value that's both its variable's first
  and last. It unsets only a variable that the side is known to lack.
- A name has only letters, digits and underscores. By a model of bash, a quoted value or path is
  read as just that text, with nothing expanded.
- No line is given for a value that its finding hides, or that holds a secret.

These are only tested:

- A finding gets a line when it should, and the line is put together correctly.
- The lists of variables that bash keeps for itself or expands are right, and a real bash does as
  the model says.
- A path still leads to its folder.
- `--try` changes nothing else in the report.

### Your terminal and your machine

It's proved that `whymine` writes no file, runs no program and sends no signal.

A report or a record is UTF-8, with no control character but the newline. The last step before
printing checks that on every run, and drops any that's left in a report. It's only tested that a
process's control codes, newlines and direction marks are spelled out before then.
