// --try ends a finding with a command that's exact and safe, or else with none.
import io
import server/scenarios { CommandResult, run_command }
import /src/fake_proc { Process }
import ./helpers/boots { process_in_t, save_and_reboot }
import ./helpers/copies { Shape, Spellings, expect_no_trace }
import ./helpers/machine {
  deny, failing, launchers, sibling, with_environments, with_processes, working,
}
import ./helpers/runs { either_order, expect_report, expect_same_as_running, save_as }
import ./helpers/values { SampleValue, process_with_values, shown_as }

const try_prefix = "   try: "

// Returns the commands that --try gives, and expects it to change nothing else.
fn commands_of(arguments: Str) -> List<Text> {
  result = run_command("--try {arguments}")
  lines = result.stdout.split('\n').list()
  for at, line in lines {
    if line.starts_with(try_prefix) { expect lines[at + 1] == "" }
  }

  rest = lines.filter(line => not line.starts_with(try_prefix)).join("\n")
  expect CommandResult { ..result, stdout: rest } == run_command(arguments)
  expect result.stderr == ""
  lines.filter_map(line => line.strip_prefix(try_prefix).map(command => "{command}"))
}

test "a finding ends with a command that exports or unsets its variable" with scenarios {
  with_environments(["A=1", "C=3"], ["A=2", "B="], () => {
    expect commands_of("20 30") == ["unset C", "export A='2'", "export B=''"]
    expect_report(
      "20 30 --try",
      """
        2. A differs
           working: "1"
           failing: "2"
           first appears on the working side in job (pid 20), a child of bash (pid 2)
           first appears on the failing side in job (pid 30), a child of bash (pid 2)
           try: export A='2'
        """,
    )
  })
}

test "a value is quoted, so that none of it is run" with scenarios {
  with_environments([], [`MSG=it's $(date) "x" \ ! é`], () => {
    expect commands_of("20 30") == [`export MSG='it'\''s $(date) "x" \ ! é'`]
  })
}

test "a command keeps a path's duplicates, and is never shortened" with scenarios {
  long = "x".repeat(500)
  with_environments(["PATH=/t/a"], ["PATH=/t/b:/t/a:/t/b", "LONG={long}"], () => {
    expect commands_of("20 30") == ["export LONG='{long}'", "export PATH='/t/b:/t/a:/t/b'"]
  })
}

test "a PATH that's just the default is an unlikely cause, and is still unset" with scenarios {
  with_environments(["PATH=/bin:/usr/bin"], [], () => {
    for path in ["/bin/sh", "/usr/bin/cc"] { fake_proc.install(path) }
    report = expect_report(
      "20 30 --try",
      """
        == Unlikely causes ==

        1. PATH is set only on the working side, and selects the same programs
           working: "/bin:/usr/bin"
           failing: not set
           without PATH, the search is taken to be /bin:/usr/bin
           first appears on the working side in job (pid 20), a child of bash (pid 2)
           try: unset PATH
        """,
    )

    expect report.ends_with("   try: unset PATH\n")
  })
}

test "the folder and the mask have commands, but arguments and limits don't" with scenarios {
  bad = Process {
    ..sibling,
    arguments: ["job", "61"],
    folder: "/t/my dir",
    umask: "0077",
    open_files: "64 4096",
  }

  with_processes([Process { ..working, folder: "/t/a" }, bad], () => {
    expect commands_of("20 30") == ["cd '/t/my dir'", "umask 0077"]
    expect_report("20 30 --try", "4. The file creation mask differs")
    expect_same_as_running("--try")
  })
}

test "a variable has a command just if the failing side's first and last values are one" (
  is_path: Bool,
  good: List<SampleValue>,
  bad: List<SampleValue>,
) with scenarios {
  name = if is_path { "PATH" } else { "A" }
  expected: List<Text> = if shown_as(name, good) == shown_as(name, bad) {
    []
  } else if bad.is_empty() {
    ["unset {name}"]
  } else if bad[0] == bad[bad.size - 1] {
    ["export {name}='{bad[0].text}'"]
  } else {
    []
  }

  with_processes(
    [process_with_values(working, name, good), process_with_values(sibling, name, bad)],
    () => { expect commands_of("20 30") == expected },
  )
}

test "there's no command for noise, or for a name that bash can't set" with scenarios {
  name = each("SHLVL", "a.b", "x;date", "UID", "RANDOM")
  with_environments([], ["{name}=4"], () => {
    expect_report("20 30 --all", "1. {name} is set only on the failing side", Int(name != "SHLVL"))
    expect commands_of("{each(either_order)} --all").is_empty()
  })
}

test "a variable that bash expands is exported only if there's nothing in it to run"
    with scenarios {
  with_environments([], ["PS0=$(date)", "BASH_ENV=/etc/job"], () => {
    expect commands_of("20 30") == ["export BASH_ENV='/etc/job'"]
    expect commands_of("30 20") == ["unset BASH_ENV", "unset PS0"]
  })
}

test "there's no command for a value that would have to be escaped" with scenarios {
  code = each<List<u8>>(['\n'], ['\t'], ['\r'], [0x1b], [0xff], copy "\u{202e}".bytes)
  with_environments([], [], () => {
    fake_proc.write("/proc/30/environ", concat(["A=a".bytes, code, "b\0B=1\0".bytes]))
    expect commands_of("20 30") == ["export B='1'"]
    expect commands_of("30 20") == ["unset A", "unset B"]
  })
}

test "a record gives its process's commands, and --try leaves saving alone" with scenarios {
  with_environments(["A=1", "C=3"], ["A=2", "B="], () => {
    expect save_as("bad.launch", "30") == run_command("--try --save 30").stdout
    expect_same_as_running("--try")
    expect commands_of("20.launch bad.launch") == ["unset C", "export A='2'", "export B=''"]
    expect commands_of("bad.launch bad.launch").is_empty()
    expect_report("--try bad.launch bad.launch", "No meaningful differences.", 0)
  })
}

test "there's no cd to a path that has ceased to lead to the folder" with scenarios {
  with_processes([working, process_in_t(sibling, "")], () => {
    save_as("bad", "30")
    expect commands_of("20 bad").has("cd '/t/a'")
    io.rename("/t", "/old")
    if each(true, false) { io.make_folders("/t/a") }
    expect commands_of("20 bad") == ["export PATH=''"]
  })
}

test "a folder from another boot is entered by its path, if there's one there" with scenarios {
  with_processes([working, Process { ..sibling, folder: "/t/a" }], () => {
    save_and_reboot()
    expect commands_of("20 bad") == ["cd '/t/a'"]
    io.remove_tree("/t/a")
    if each(true, false) { fake_proc.install("/t/a") }
    expect commands_of("20 bad").is_empty()
  })
}

test "there's no command for a record's folder without a full path, or its impossible mask"
    with scenarios {
  with_processes([working, Process { ..sibling, folder: "/t/a", umask: "1000" }], () => {
    path = each("", `"path": ".",`, `"path": "/t/a\u0000",`)
    record = save_as("bad", "30").replace(`"path": "/t/a",`, path)
    scenarios.write_file("bad", record.replace("this-boot", "next-boot"))
    expect_report("20 bad", "2. The file creation mask differs")
    expect commands_of("20 bad").is_empty()
  })
}

test "there's no command for a secret, or for a copy of one" with scenarios {
  (secret, copied) = each(
    ("zq7xk", "zq7xk"),
    ("zq7'xk", "zq7'xk"),
    ("zq7:xk", "zq7%3Axk"),
    (`zq7'\''xk`, "zq7'xk"),
    (`zq7\\xk`, `zq7\xk`),
  )

  bad: List<Text> = ["PIN={secret}", "URL=db://{copied}", "PATH=/{copied}", "MY_KEY=abc", "Z=1"]
  with_environments([], bad, () => {
    expect commands_of("20 30 -s PIN {each("", "--all")}") == ["export Z='1'"]
  })
}

test "a secret is unset or emptied, unless its name gives it away" with scenarios {
  good: List<Text> = ["PIN=zq7xk", "Nzq7xk=1", "API_TOKEN=mw4=pjjj", "mw4=pjjj"]
  with_environments(good, ["PIN="], () => {
    expect commands_of("20 30 -s PIN") == ["unset API_TOKEN", "export PIN=''"]
  })
}

test "there's no command for a value that's hidden because of the other side's" with scenarios {
  with_environments(["PIN=zq7:xk", "PATH=/zq7:xk"], ["PIN=zq7:xk", "PATH=/zq7"], () => {
    expect commands_of("20 30 -s PIN").is_empty()
  })
}

test "there's no line whose own words would be masked" with scenarios {
  secret = each("export", "try", "'1'", "Z='")
  with_environments(["PIN={secret}"], ["PIN={secret}", "Z=1"], () => {
    expect commands_of("20 30 -s PIN").is_empty()
  })
}

test "the commands are the same whatever secret is encoded, however it's spelled" (
  shape: Shape,
  spellings: Spellings,
) with scenarios {
  expect_no_trace(shape, spellings, "--try")
}

test "what a record withholds is never exported, but may be unset" with scenarios {
  with_environments([], ["PIN=zq7xk", "URL=db://zq7xk"], () => {
    save_as("bad", "30 -s PIN")
    expect commands_of("20 bad").is_empty()
    expect commands_of("bad 20") == ["unset PIN", "unset URL"]
  })
}

test "there's no cd to a folder that's masked, escaped or hidden" with scenarios {
  (folder, denied) = each(("/zq7'xk", "/none"), ("/a\nb", "/none"), ("/srv", "/proc/20/environ"))
  runner = Process { ..launchers[2], environment: ["PIN=zq7'xk"] }
  with_processes([runner, working, Process { ..failing, folder }], () => {
    deny(denied)
    expect_report("20 30 -s PIN", "1. The working folder differs")
    expect commands_of("20 30 -s PIN").is_empty()
  })
}

test "a secret of several lines can't change a command, or the report around one" with scenarios {
  // These run out of a command, into one, and across the place where one would go.
  secret = each("1'\n\n2.", "2)\n   try", "2)\n\n2.")
  with_environments(["PIN={secret}"], ["PIN={secret}", "A=1", "B=2"], () => {
    expect commands_of("20 30 -s PIN").is_empty()
  })
}

test "a secret of several lines that's clear of the commands leaves them in" with scenarios {
  pin = "PIN=BEGIN\nzq7xk9\nEND\n"
  with_environments([pin], [pin, "A=1", "B=zq7xk9"], () => {
    expect commands_of("20 30 -s PIN") == ["export A='1'"]
  })
}
