expect Command.export("B", "").text() == "export B=''"

expect Command.export("MSG", `it's $(date) "x" \ !`).text()
  == `export MSG='it'\''s $(date) "x" \ !'`

expect Command.unset("C").text() == "unset C"
expect Command.cd("/t/my dir/''").text() == `cd '/t/my dir/'\'''\'''`
expect Command.umask(0o77).text() == "umask 0077"

expect can_set(each("A", "a1", "_a", "__", "uid", "UID2", "PATH", "BASH_ENV"))
expect not can_set(each("", "1a", "a.b", "a b", "a;b", "a[0]", "A+", "-f", "é", "BASH_FUNC_f%%"))
expect not can_set(each("UID", "SHELLOPTS", "GROUPS", "_", "RANDOM", "OPTIND", "PROMPT_COMMAND"))

expect may_run_part_of(each("PS0", "PS4", "BASH_ENV"), each("$(date)", "`date`", `\044(date)`))
expect not may_run_part_of("BASH_ENV", "/etc/job's profile")
expect not may_run_part_of("MSG", "$(date)")
