# Notes

## Open questions
- **How is a variable marked secret?** SPEC.md doesn't say. Here it's by `--secret NAME`. A name
  that only looks secret, such as API_TOKEN, is hidden too, as a courtesy.
- **Does "never appear" cover a very short secret?** It's taken literally. If a marked variable
  holds `1`, every 1 in the report is masked, even in a process ID, and a reader can guess why.
- **Is `/usr/bin/` a duplicate of `/usr/bin`?** Here only the same spelling is. The other is
  reported, as a difference that selects the same programs.

## Rules that must always hold
1. The value of a variable that I marked secret is nowhere in the output, even where it was copied
   into an argument, a path or another variable.
2. An ancestor is blamed only if it and its parent could both be read, and they really differ.
3. Search paths that differ only by later duplicates aren't reported. Any other difference is, even
   one of order.
4. I'm never told that two launches match, or select the same programs, on the strength of
   something that couldn't be read.
5. No difference is lost: each is in the account, or is named as session noise.
6. Looking changes nothing: no file is written, no program is run and no process is signaled.
7. Nothing that a process holds can send control codes to my terminal.
