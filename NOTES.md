# Notes

## Rules that must always hold
1. The value of a variable that I marked secret is nowhere in a report or an error, plain or
   percent-encoded, even where it was copied into an argument, a path or another variable. If it
   could be read, it isn't in a record either, and nor is anything to work it out from. A shorter
   report never shows more of a secret than the full one.
2. An ancestor is blamed only if it and its parent could both be read, and they really differ.
   No step is pinned on the strength of something that was withheld or cut off.
3. Search paths that differ only by later duplicates aren't reported. Any other difference is, even
   one of order.
4. I'm never told that two launches match, or select the same programs, on the strength of
   something that was unread, withheld or cut off.
5. No difference is lost: each is in the account, or is named as session noise. That includes one in
   just a variable's first value or its last, so two launches aren't called alike if either of those
   meaningfully differs.
6. Looking changes nothing: no file is written, no program is run and no process is signaled.
7. Nothing that a process holds can send control codes to my terminal.
8. With no secrets, the same options and nothing changed since, a record gives the same findings,
   order, origins and exit code as its process.
9. Run in bash, a `try:` command sets exactly what the failing side has, and no part of a value is
   run as a command. A command that would break this rule, rule 1 or rule 7 is left out. Those lines
   are all that `--try` adds to a report, and it has no effect on the exit code.
10. No variable is reported missing, or saved as missing, from a process that had it throughout.
11. I'm never told that two paths select the same, if they select a name directly in their folders
    whose file changed between the two readings. This doesn't reach below a subfolder.

## Other rules

### Secrets
- A variable is hidden without a mark if its name looks secret, which is if a word such as KEY,
  TOKEN, SECRET or PASSWORD comes between its underscores. Such a value is masked elsewhere only if
  it has 6 bytes or more, while a marked one is masked however short it is.
- What's left of a damaged environment still supplies secrets. It counts as a match for a mark, and
  so does a variable that a record withholds.
- If several marks match nothing, the error gives the position of the first, counting from 1, and
  never its text.
- Of a secret, the report says only whether it's set, is empty, or differs, even if it has two
  values. A secret search path is still ranked by what it selects.
- A secret is also recognized when it's trimmed, or has each run of spacing as one space. Each of
  its lines that has 6 bytes or more is masked by itself too.
- A percent-encoded copy may have any of its bytes as `%` and two hex digits, in either case, or a
  space as `+`.
- A value is masked as `--all` would mask it, and only then shortened. A line isn't shortened at all
  if a secret runs past the edge of its value, or past the place where its list would stop.
- Linux cuts a process's name at 15 bytes. If its last 4 bytes or more begin a copy of a secret,
  they're masked.
- A variable whose `NAME=value` spells a word of a secret, as after `export $DOTENV`, has both its
  name and its value hidden.
- Arguments or a search path are hidden whole if splitting them would cut a secret.
- With `--secret`, a process whose environment is unreadable is named by its ID alone. If it's one
  of the two that are compared, the arguments and working folders are hidden too.
- The closing line on ancestors whose secrets can't be known comes last, and names each once, even
  above where the two sides meet. It's never shortened, and leaves the exit code alone. Launchers
  that were lost to an adoption can't be told apart, so they're one "a lost launcher".

### Reading a process
- An environment that a process has overwritten with a title is unreadable, as are its arguments.
- One word followed by 4 or more empty ones is taken for a title, so those arguments are unreadable.
  Other changes in place, which leave well-formed words or variables, can't be noticed.
- An environment is also unreadable if an entry has no `=`, as after strtok on PATH, but the
  arguments are still compared. An empty entry counts as one of those if it has variables before and
  after it, and otherwise as a title's padding.
- A process that's starting or exiting isn't waited for. It's taken to be so if less of its
  environment can be read than Linux says it has, and its arguments are then unreadable too. If it
  has no arguments at all, they're unreadable for that reason, and so is an empty environment.
- A thread's ID stands for its process. Comparing a running process with itself is refused.
- A process whose first thread has exited is read through another, but its searches are in doubt.

### Tracing a difference
- A difference first appears just below the nearest value that the two sides had in common. A
  change above that isn't blamed.
- The values between a variable's first and its last are neither compared nor traced.
- An argument is traced through the ancestors whose own arguments have the same word.
- A process that's in another session than its parent, and doesn't lead it, is taken to have been
  adopted, and nothing is pinned on that step.

### Search paths
- Programs are looked up with each process's own root, working folder and user, by mode bits alone.
  Access control lists, noexec mounts, and a shell's aliases and cache aren't considered.
- An equal PATH is still searched if it has a relative entry and the working folders differ.
- Only the same spelling is a duplicate. `/usr/bin/` for `/usr/bin` is reported, as a difference
  that selects the same programs.
- A search path is shown without its later duplicates.
- A search path's two values each lose their later duplicates. If they still differ on either side,
  the path "may select different" programs. The first values are searched, and so are the last, and
  it's ranked by all that they select.
- An empty entry is the working folder, and so is an empty PATH. Any other search path that's empty
  has no entries, so it differs from `:`.
- A search is in doubt if an entry that isn't a folder starts with `~`. Outside PATH, so is one
  where it holds `*`, `$` or `;`, or leads into a file, such as a zip. So is one where CLASSPATH,
  GEM_PATH, GOPATH, INFOPATH, MANPATH or an XDG path is unset, is empty or has an empty entry.
- Search paths other than PATH are never ranked as unlikely.
- A link to a folder counts as a subfolder, and so does one that can't be followed, if an earlier
  folder has its name. Two spellings of one folder share no subfolder.
- A chmod or a new hard link counts as a change to a file, and adding or removing a name directly in
  a subfolder counts as a change to that. That goes for two running processes as well.

### Records
- What's withheld doesn't count as unreadable for the exit code of saving.
- A variable whose first or last value is withheld has all its values withheld.
- If a variable's name is withheld, any variable that the process seems to lack may be that one, and
  so isn't compared.
- With `--secret`, all that's left of a damaged environment is withheld, since a title may be in it.
- If the saved process's own secrets can't be known, its ancestors still keep their names and their
  variables. The warning of that comes only once the whole record is printed.
- A search is withheld whole if its path is, if it has a relative entry and the working folder is
  withheld, or if anything that it found would be masked. It's then in doubt, and lists nothing.
- Saving is refused if a mark spells any secret. The record's own words may happen to spell a value
  whose name only looks secret.
- Each of a record's marks carries over, even one that matched nothing, and may be given again. Any
  mark is let off if the name of one of either process's own variables is withheld.
- A difference in a withheld variable is traced only by where the variable is unset, empty or set,
  if any process on the way has it withheld.
- If a comparison marks a withheld variable that saving didn't, the closing line says that either
  side's copies may show, since saving may have kept some.
- A record that lacks even its last newline is cut short.
- An older record doesn't say which subfolders are shared. Outside PATH, its path "may select
  different" files in place of "selects the same", if it has several entries and found anything.
- If a shared ancestor's two readings differ, that's reported only if the two ancestries have no
  value in common. Otherwise the difference is traced from that value as usual.
- Across machines or boots, two working folders that both have no path aren't compared.
- A record is taken to be from another boot if either side's boot ID couldn't be read. Two working
  folders that have the same path but seem to be separate then aren't compared.

### Commands to try
- A search path has a command only if its first and last values are spelled alike, duplicates and
  all.
- If a record is from another boot, any folder at its working folder's path will do for a `cd`.
