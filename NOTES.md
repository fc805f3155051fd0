# Notes

## Rules that must always hold
1. The value of a variable that I marked secret is nowhere in the report or in an error, plain or
   percent-encoded, even where it was copied into an argument, a path or another variable.
2. An ancestor is blamed only if it and its parent could both be read, and they really differ.
3. Search paths that differ only by later duplicates aren't reported. Any other difference is, even
   one of order.
4. I'm never told that two launches match, or select the same programs, on the strength of
   something that couldn't be read.
5. No difference is lost: each is in the account, or is named as session noise.
6. Looking changes nothing: no file is written, no program is run and no process is signaled.
7. Nothing that a process holds can send control codes to my terminal.
8. Two launches aren't called alike if a variable's first or last value meaningfully differs.
9. A record never holds a marked value that could be read, plain or percent-encoded, or anything to
   work it out from.
10. With no secrets, the same options and nothing changed since, a record gives the same findings,
    order, origins and exit code as its process.
11. A record is never called alike, and no step is pinned, on the strength of something withheld,
    unread or cut off.
12. Run in bash, a `try:` command sets exactly what the failing side has, and no part of a value is
    run as a command.
13. `--try` only adds `try:` lines. The rest of the report and the exit code stay as they are.
14. A shorter report never shows more of a secret than the full one.
15. No variable is reported missing, or saved as missing, from a process that had it throughout.
16. I'm never told that two paths select the same, if they select a name directly in their folders
    whose file changed between the two readings. This doesn't reach below a subfolder.

## Other rules
- A variable is marked secret by `--secret NAME`. One whose name only looks secret is hidden too.
- A name looks secret if a word such as KEY, TOKEN, SECRET or PASSWORD comes between its
  underscores. Such a value is masked elsewhere only if it has 6 bytes or more. Marks ignore case.
- What's left of a damaged environment counts as a match for a mark. If several marks match nothing,
  the error gives the position of the first, counting from 1, and never its text.
- A marked value is masked however short it is. If it's `1`, so is every 1, even in a process ID.
- Of a secret, the report says only whether it's set, is empty, or differs. A secret search path is
  still ranked by what it selects.
- A secret is also recognized when it's trimmed, or has each run of spacing as one space. Each of
  its lines that has 6 bytes or more is masked by itself too.
- Wherever a plain copy is masked, so is one with any of its bytes as `%` and two hex digits, in
  either case, or a space as `+`.
- A value is masked as `--all` would mask it, and only then shortened. A line isn't shortened at all
  if a secret runs past the edge of its value, or past the place where its list would stop.
- Linux cuts a process's name at 15 bytes. If its last 4 bytes or more begin a copy of a secret,
  they're masked.
- A variable whose `NAME=value` spells a word of a secret, as after `export $DOTENV`, has both its
  name and its value hidden.
- Arguments or a search path are hidden whole if splitting them would cut a secret.
- With `--secret`, a process whose environment is unreadable is named by its ID alone. If it's one
  of the two that are compared, the arguments and working folders are hidden too.
- With `--secret`, the last line names each ancestor whose environment is unreadable or damaged,
  once, even above where the two sides meet. It's never shortened, and leaves the exit code alone.
  Launchers that were lost to an adoption can't be told apart, so they're one "a lost launcher".
- An environment that a process has overwritten with a title is unreadable, as are its arguments.
- One word followed by 4 or more empty ones is taken for a title, so those arguments are unreadable.
  Other changes in place, which leave well-formed words or variables, can't be noticed.
- An environment is also unreadable if an entry has no `=`, as after strtok on PATH, but the
  arguments are still compared. An empty entry counts as one of those if it has variables before and
  after it, and otherwise as a title's padding.
- Secrets are still taken from whatever is left of a damaged environment.
- A process is taken to be starting or exiting if it's in the middle of an exec, or if less of its
  environment can be read than Linux says it has. Both that and its arguments are then unreadable.
  It isn't waited for.
- A process that has no arguments at all is taken to be starting or exiting. Its arguments are
  unreadable, and so is its environment if that's empty too.
- A variable is compared and traced by both its first and its last value, and not by those between.
  Where a side's two differ, both are shown, as `"1", then "3"`. A secret is still just `hidden`.
- A search path's two values each lose their later duplicates. If they still differ on either side,
  the path "may select different" programs. The first values are searched, and so are the last, and
  it's ranked by all that they select.
- A difference first appears just below the nearest value that the two sides had in common. A
  change above that isn't blamed.
- An argument is traced through the ancestors whose own arguments have the same word.
- A process that's in another session than its parent, and doesn't lead it, is taken to have been
  adopted, and nothing is pinned on that step. Other adoptions can't be told from launches, so
  those steps are pinned.
- Programs are looked up with each process's own root, working folder and user, by mode bits alone.
  Access control lists, noexec mounts, and a shell's aliases and cache aren't considered.
- A search is made only if the paths differ, or if PATH has a relative entry and the working
  folders differ. An unset PATH is taken for /bin:/usr/bin.
- Only the same spelling is a duplicate. `/usr/bin/` for `/usr/bin` is reported, as a difference
  that selects the same programs.
- A search path is shown without its later duplicates.
- An empty entry is the working folder, and so is an empty PATH. Any other search path that's empty
  has no entries, so it differs from `:`.
- A search is in doubt if an entry that isn't a folder starts with `~`. Outside PATH, so is one
  where it holds `*`, `$` or `;`, or leads into a file, such as a zip. So is one where CLASSPATH,
  GEM_PATH, GOPATH, INFOPATH, MANPATH or an XDG path is unset, is empty or has an empty entry.
- Search paths other than PATH are compared by the names directly in their folders, and are never
  ranked as unlikely.
- Subfolders that a path's folders share are named only if no name ends differently. A link to a
  folder counts as a subfolder, and so does one that can't be followed, if an earlier folder has its
  name. Two spellings of one folder share nothing.
- A file has changed if its status change time has, so chmod or a new hard link counts too. So does
  adding or removing a name directly in a subfolder. That goes for two running processes as well.
- The user and the root folder aren't compared.
- A thread's ID stands for its process. Comparing a process with itself is refused, but it may be
  compared with its own record.
- A process whose first thread has exited is read through another, but its searches are in doubt.

### Records
- What's withheld doesn't count as unreadable for the exit code of saving.
- A variable whose first or last value is withheld has all its values withheld.
- If a variable's name is withheld, any variable that the process seems to lack may be that one, and
  so isn't compared.
- With `--secret`, all that's left of a damaged environment is withheld, since a title may be in it.
- If the saved process's own secrets can't be known, its ancestors still keep their names and their
  variables. The warning of that comes only once the whole record is printed.
- A search is withheld whole if its path is, if it has a relative entry and the working folder is
  withheld, or if anything that it found would be masked. It's then in doubt, and lists nothing.
- Saving is refused if the record would still spell a marked value, or if a mark spells any secret.
  The record's own words may happen to spell a value whose name only looks secret.
- Each of a record's marks carries over, even one that matched nothing, and may be given again. A
  withheld variable counts as a match for a mark. Any mark is let off if the name of one of either
  process's own variables is withheld.
- A withheld variable differs from an unset or empty one. Such a difference is traced only by where
  the variable is unset, empty or set, if any process on the way has it withheld.
- If a comparison marks a withheld variable that saving didn't, the closing line says that either
  side's copies may show, since saving may have kept some.
- `--all` makes no difference to saving.
- A record that lacks even its last newline is cut short.
- An older record doesn't say which subfolders are shared. Outside PATH, its path "may select
  different" files in place of "selects the same", if it has several entries and found anything.
- If a shared ancestor's two readings differ, that's reported only if the two ancestries have no
  value in common. Otherwise the difference is traced from that value as usual.
- Across machines or boots, two working folders that both have no path aren't compared.
- A record is taken to be from another boot if either side's boot ID couldn't be read. Two working
  folders that have the same path but seem to be separate then aren't compared.

### Commands to try
- Rules 1 and 7 outrank `--try`. A masked or escaped command would break rule 12, so it's left out.
- A search path's first and last values have to be spelled alike, duplicates and all.
- A variable that bash keeps for itself is neither exported nor unset, whatever its value.
- A folder's path is checked when comparing, even for a record. If the record is from another boot,
  any folder at that path will do.
