const stat_tail = "2424 2424 1524 0 -1 4194304 144 0 0 0 0 0 0 0 20 0 1 0 11463 2990080 442 "
  + "18446744073709551615 93992455262208 93992455280137 140725703070624 0 0 0 0 0 0 1 0 0 17 2 "
  + "0 0 0 0 0 93992455294000 93992455295000 93992455296000 140725703075000 140725703075009 "
  + "140725703075009 140725703076000 0\n"

const status = "Name:\tsleep\nUmask:\t0027\nUid:\t1\t2\t3\t4\nGid:\t5\t6\t7\t8\nGroups:\t20 30 \n"

const limits = """
  Limit                     Soft Limit           Hard Limit           Units
  Max open files            1024                 unlimited            files
  Max nice priority         0                    5
  """

test "a process's name can't disguise the fields after it" {
  name = each("sleep", "a) Z 1 (b", "", "two\nlines")
  expect parse_stat("2445 ({name}) S {stat_tail}") == Stat {
    name,
    parent: 2424,
    session: 1524,
    started: 11463,
    stack_start: 140725703070624,
    has_exited: false,
    is_kernel_thread: false,
    is_loaded: true,
    arguments_size: 9,
    environment_size: 991,
  }
}

expect parse_stat("1 (a) Z {stat_tail}")?.has_exited == true
expect parse_stat("2 (a) S {stat_tail.replace("4194304", "2129984")}")?.is_kernel_thread == true
expect parse_stat("1 (a) R {stat_tail.replace("93992455262208", "0")}")?.is_loaded == false
expect parse_stat("1 (a) S {stat_tail.cut_text(" 17 2 ").0}")?.environment_size == 0
expect parse_stat("1 (a) S 0 1") is none

expect parse_words("").is_empty()
expect parse_words("a\0\0b c\0") == ["a", "", "b c"]
expect parse_words("nginx: worker") == ["nginx: worker"]

test "the first and last values of a name count, and all the later ones are kept" {
  expect parse_environment("A=1=2\0B=\0A=3\0") == :known(Environment {
    values: Map.of_pairs([("A", Ends { first: "1=2", last: "3" }), ("B", launch.once(""))]),
    repeats: [Variable { name: "A", value: "3" }],
  })
}

expect parse_environment("A=1=2\0B=\0junk\0A=3\0") == :unreadable(:cut_up)
expect parse_environment("") == :known(Environment {})

test "an environment that a title has replaced is unreadable" {
  contents = each("\0\0\0\0", "\0", "worker\0A=1\0", "a=b\0\0\0", "a=b     ", "    \0")
  expect parse_environment(contents) == :unreadable(:overwritten)
}

test "an environment is known only if every byte of it is accounted for" {
  contents = List.filled_by(each(0..=6), _ => "{each("a", "=", "\0")}").join("")
  :known(environment) = parse_environment(contents) else return
  entries = environment.values.map((name, ends) => "{name}={ends.first}\0")
    + environment.repeats.map(repeat => "{repeat.name}={repeat.value}\0")
  expect entries.join("").size == contents.size
}

test "an empty entry is padding, unless it's between variables, where it's like any other junk" {
  entries = List.filled_by(each(1..=5), _ => "{each("A=1", "junk", "")}")
  variables = List.filled_by(entries.size, at => at).filter(at => entries[at] == "A=1")
  with_junk = List.filled_by(entries.size, at => {
    is_between = variables.any(other => other < at) and variables.any(other => other > at)
    if entries[at] == "" and is_between { "junk" } else { entries[at] }
  })

  found = parse_environment(entries.join("\0") + "\0")
  expect found == parse_environment(with_junk.join("\0") + "\0")
  expect (found is :unreadable(:overwritten)) == (with_junk[0] != "A=1" or with_junk.has(""))
}

test "limits are read by name" {
  parsed = parse_limits(limits) else panic("the sample is valid")
  expect parsed.keys() == ["open files", "nice priority"]
  expect parsed.get("open files") == Limit { soft: 1024, hard: launch.unlimited, unit: "files" }
  expect parsed.get("nice priority") == Limit { soft: 0, hard: 5, unit: "" }
}

expect parse_limits("") is none
expect parse_umask(status) == 0o27
expect parse_umask("Name:\tUmask: 7\n") is none
expect parse_user(status) == User { id: 4, groups: [20, 30, 8] }

test "no damage makes a parser panic" (position: u16, new_byte: u8?) {
  for sample in ["1 (a) S {stat_tail}", status, limits, "A=1\0B=2\0"] {
    var contents = copy sample.bytes
    index = Int(position) % contents.size
    if new_byte is some(byte) { contents[index] = byte } else { contents.truncate(index) }
    _ = parse_stat(contents)
    _ = parse_environment(contents)
    _ = parse_limits(contents)
    _ = parse_umask(contents)
    _ = parse_user(contents)
  }
}
