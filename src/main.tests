// These tests run the real main on a simulated machine, as do those in scenes/.
import io
import tasks
import time
import server/scenarios { CommandResult, run_command, start_command }
import ./fake_proc { Process }
import ./records { Record }
import ./scenes/helpers/boots { process_in_t, save_and_reboot }
import ./scenes/helpers/copies {
  Shape, Spellings, expect_no_trace, process_with_copies, secret_and_copy,
}
import ./scenes/helpers/machine {
  deny, failing, launchers, replace_process, sibling, tall_family, with_environments,
  with_processes, working,
}
import ./scenes/helpers/parts { Part }
import ./scenes/helpers/runs {
  as_now, as_saved, copies_may_show, either_order, expect_report, expect_same_as_running, refusal,
  save_as,
}
import ./scenes/helpers/values { SampleValue, process_with_values, shown_as }

test "bad process IDs are refused" with scenarios {
  with_processes([working], () => {
    expect run_command("20 30") == CommandResult {
      exit_code: 2,
      stderr: "whymine: can't read pid 30: the process has exited or is hidden\n",
    }

    expect run_command(each("20 20", "20", "20 0", "20 x")).exit_code == 2
  })
}

test "a reader that goes away ends the tool with 141" with scenarios {
  with_processes([working, failing], () => {
    process = start_command("20 30")
    process.close_output()
    expect process.wait_for_exit(1m) == 141
  })
}

test "a record has the process, all its ancestors and what its paths select" with scenarios {
  var all = tall_family()
  all[3].environment = ["FAR=up"]
  all[5].environment = ["PYTHONPATH=/lib", "MINE=/mine", "OTHER=/other"]
  with_processes(all, () => {
    for path in ["/usr/bin/cc", "/lib/a.py", "/mine/b", "/other/c"] { fake_proc.install(path) }
    record = save_as("bad", "30 --search-path MINE")
    expect ["runner", "FAR", "/usr/bin/cc", "/lib/a.py", "/mine/b"].all(
      part => record.contains(part)
    )
    expect not record.contains("bash") and not record.contains("/other/c")
  })
}

test "saving exits with 3 if part of the process was unreadable, but not of an ancestor"
    with scenarios {
  (pid, file) = (each(3, 30), each(Part.all).file)
  with_processes([failing], () => {
    deny("/proc/{pid}/{file}")
    save_as("bad", "30", exit_code: if pid == 30 { 3 } else { 0 })
  })
}

test "saving is refused for a missing process, this program or an idle mark" with scenarios {
  with_processes([working, Process { ..failing, environment: ["PIN=zq7xk"] }], () => {
    fake_proc.write("/proc/self/status", "Tgid:\t20\n")
    expect run_command("--save 40")
      == refusal("can't read pid 40: the process has exited or is hidden")
    expect run_command("--save 20") == refusal("PID is this program itself, as after exec")
    expect run_command("--save 30 --secret PIN --secret PIM") == refusal(
      "--secret number 2 matches no variable in the process or its ancestors "
        + "(give each name its own --secret)"
    )

    result = run_command(each("--save", "--save 0", "--save x", "--save 30 20", "20 30 --save 30"))
    expect result.exit_code == 2 and result.stdout == ""
  })
}

test "saving is refused if the record would spell a marked value" with scenarios {
  (variable, options) = each(
    ("PIN=1", "-s PIN"),
    ("PIN=1024\n", "-s PIN"),
    ("PIN=umask", "-s PIN"),
    ("PIN=zq7xk", "-s PIN -s zq7xk*"),
    ("MY_KEY=zq7xk9", "-s zq7xk9*"),
  )

  with_processes([Process { ..launchers[2], environment: [variable] }, failing], () => {
    expect run_command("--save 30 {options}")
      == refusal("the record would spell a secret value, so it can't be saved")
  })
}

test "a value that only looks secret may be one of the record's own words" with scenarios {
  with_processes([Process { ..failing, environment: ["DB_PASSWORD=running"] }], () => {
    save_as("bad", "30")
  })
}

// The runner holds the secret, and it and process 30 have a copy in each place that's recorded.
fn record_with_copy(shape: Shape, spellings: Spellings, letters: Str) -> Text {
  (first, second) = (letters[..2], letters[2..])
  (secret, encoded) = secret_and_copy(shape, spellings, first, second)
  copied = encoded.replace("/", "%2F")  // It has to be one name on the disk.

  // What's beside a copy has some of the secret's letters, so that has to be withheld too.
  var copier = process_with_copies(copied, host: first)
  copier.environment += ["CPATH=.", "CDPATH=/lib"]
  copier.arguments.insert(1, first)
  runner = Process { ..copier, pid: 3, parent: 1, environment: ["PIN={secret}", "B={copied}"] }
  var record = ""
  with_processes([runner, copier], () => {
    for folder in ["/a/{copied}/b", "/srv/{copied}", "/lib/{copied}"] {
      fake_proc.install("{folder}/{first}")
    }

    record = save_as("bad", "30 --secret PIN")
  })

  record
}

test "a record is the same whatever a secret is, however it's spelled" (
  shape: Shape,
  spellings: Spellings,
) with scenarios {
  expect record_with_copy(shape, spellings, "zzqq") == record_with_copy(shape, spellings, "jjxxx")
}

test "a record gives its process's report, and says when it was saved" with scenarios {
  parent = Process { ..launchers[1], environment: ["A=1"] }
  good = Process { ..working, environment: ["A=1"] }
  with_processes([parent, good, Process { ..sibling, umask: "0077" }], () => {
    fake_proc.write("/proc/30/environ", concat(["A=2\0A=3\0B=\n\u{1b}".bytes, [0xff, 0]]))
    night = time.parse("2031-01-07T03:15:07Z") else panic("it's a time")
    _ = tasks.sleep(night - Clock.now())
    save_as("bad", "30")
    _ = tasks.sleep(1h)
    expect_report("20 bad", "meet at bash (pid 2).\nFailing was saved at 2031-01-07 03:15:07 UTC.")
    expect_report("bad 20", "Working was saved at 2031-01-07 03:15:07 UTC.")
    expect_report("20 bad", `   failing: "\n\x1b\xff"`)
    expect_report(each("bad bad", "bad 30", "30 bad"), "No meaningful differences.", 0)
    expect_same_as_running()
  })
}

test "a report on a record doesn't say that masks are as they are now" with scenarios {
  with_processes([working, Process { ..sibling, umask: "0077" }], () => {
    for pid in [20, 30] { save_as("{pid}.launch", "{pid}") }
    pair = each("20.launch 30", "20 30.launch", "20.launch 30.launch")
    expect not expect_report(pair, as_saved).contains(as_now)
    expect not expect_report("20 30", as_now).contains(as_saved)
  })
}

// One of the things that a process may have to set it apart, or one that can't be read.
type Trait =
  | variable(SampleValue)
  | path(SampleValue)
  | own_path(SampleValue)
  | relative_path
  | argument(SampleValue)
  | folder
  | umask
  | limit
  | adopted
  | title
  | damaged
  | denied(Part)

fn process_with_traits(process: Process, traits: [Trait]) -> Process {
  var changed = copy process
  for each in traits {
    match each {
      :variable(value) => changed.environment.push("A={value.text}")
      :path(value) => changed.environment.push("PATH={value.text}")
      :own_path(value) => changed.environment.push("MINE={value.text}")
      :relative_path => changed.environment.push("PATH=.")
      :argument(value) => changed.arguments.push(value.text)
      :folder => changed.folder = "/a"
      :umask => changed.umask = "0077"
      :limit => changed.open_files = "64 unlimited"
      :adopted => changed.session = 7
      :title => changed.environment.push("")
      :damaged => changed.environment.push("junk")
      :denied(_) => {}
    }
  }

  changed
}

test "without secrets, a record gives the same report as any process" (traits: [List<Trait>; 6])
    with scenarios {
  var all = tall_family()
  for at, edit process in all {
    process = process_with_traits(process, traits[at].first_items(3))
  }

  with_processes(all, () => {
    for path in ["/a/job", "/b/job", "/b/cc", "/usr/bin/cc"] { fake_proc.install(path) }
    for at, process in all {
      for each in traits[at].first_items(3) {
        if each is :denied(part) { deny("/proc/{process.pid}/{part.file}") }
      }
    }

    expect_same_as_running("-p MINE")
  })
}

test "a record has what its paths selected, and nothing is looked up for it" with scenarios {
  good = Process { ..working, environment: ["PATH=/t/a", "PLUGINS=/t/a"] }
  with_processes([good, Process { ..sibling, environment: ["PATH=/t/b", "PLUGINS=/t/b"] }], () => {
    for path in ["/t/a/cc", "/t/b/cc"] { fake_proc.install(path) }
    save_as("plain", "30")
    save_as("bad", "30 --search-path PLUGINS")
    io.remove_tree("/t/b")
    expect_report("20 plain", "PATH differs, and selects different programs")
    expect_report("20 plain", "     cc: working finds /t/a/cc, failing /t/b/cc")
    expect_report(each("20 bad", "bad 20"), "PLUGINS differs, and selects different files")
    expect_report(
      "20 plain --search-path PLUGINS",
      """
        2. PLUGINS differs, and may select different files
           working: "/t/a"
           failing: "/t/b"
           only working: /t/a
           only failing: /t/b
           a record doesn't say what its path selected
        """,
    )
  })
}

test "a file that's missing, cut short or not a record is refused, and isn't quoted"
    with scenarios {
  with_processes([working, sibling], () => {
    record = save_as("bad", "30")
    all_but_last_line = record.trim_end().cut_last('\n').0 + "\n"
    for contents in [
      "",
      record[..record.size / 2],
      all_but_last_line,
      "PIN=zq7xk",
      "\{\"zq7xk\":1}\n",
    ] {
      scenarios.write_file("bad", contents)
      for command in ["20 bad", "bad 20"] {
        expect run_command(command) == refusal("bad isn't a record, or is cut short")
      }
    }

    expect run_command("20 20x") == refusal("can't read 20x: no such file or folder")
  })
}

test "any two well-formed records can be compared" (good: Record, bad: Record) with scenarios {
  with_processes([], () => {
    scenarios.write_file("good", good.text())
    scenarios.write_file("bad", bad.text())
    result = run_command("good bad --all {each("", "--try")}")
    expect result.exit_code is 0 | 1 | 3 and result.stderr == ""
  })
}

test "what a record withholds isn't compared, and is named" with scenarios {
  environment: List<Text> = ["PIN=zq7xk", "URL=db://zq7xk@h"]
  with_processes([Process { ..working, environment }, Process { ..sibling, environment }], () => {
    record = save_as("bad", "30 --secret PIN")
    expect not record.contains("zq7xk") and not record.contains("db://")
    report = expect_report(
      "20 bad {each("", "-s PIN", "-s pin -a")}",
      """
        No meaningful differences in what could be read.

        Not compared: PIN, URL (withheld from a record).
        {copies_may_show}
        """,
      3,
    )

    expect not report.contains("zq7xk")
    expect_report("bad bad", "Not compared: PIN, URL (withheld from a record).", 3)

    fake_proc.write("/proc/30/environ", "PIN=other-and-longer\0URL=x/other-and-longer\0")
    expect save_as("other", "30 --secret PIN") == record
  })
}

test "a withheld variable differs from an unset or empty one" with scenarios {
  name = each("PIN", "PATH")
  (environment, shown) = each<(List<Text>, Text)>(([], "not set"), (["{name}="], "empty"))
  bad = Process { ..sibling, environment: ["{name}=zq7xk"] }
  with_processes(
    [Process { ..launchers[1], environment }, Process { ..working, environment }, bad],
    () => {
      save_as("bad", "30 --secret {name}")
      expect_report(
        "20 bad",
        """
             working: {shown}
             failing: hidden
             first appears on the failing side in job (pid 30), a child of bash (pid 2)

          {copies_may_show}
          """,
      )
    },
  )
}

test "a secret that the failing job lost is pinned, though its parent's is withheld"
    with scenarios {
  environment: List<Text> = ["API_TOKEN=zq7xk9"]
  all = [Process { ..launchers[1], environment }, Process { ..working, environment }, sibling]
  with_processes(all, () => {
    save_as("bad", "30")
    expect_report(
      "20 bad",
      """
        1. API_TOKEN is set only on the working side
           working: hidden
           failing: not set
           first appears on the failing side in job (pid 30), a child of bash (pid 2)

        {copies_may_show}
        """,
    )
  })
}

test "withheld arguments, folders, names and searches count as unreadable" with scenarios {
  runner = Process { ..launchers[2], name: "zq7xk", environment: ["PIN=zq7xk"] }
  bad = Process {
    ..failing,
    environment: ["Nzq7xk=1", "PATH=/a", "CPATH=/zq7xk"],
    arguments: ["job", "zq7xk"],
    folder: "/zq7xk",
  }

  with_processes([runner, Process { ..working, environment: ["B=1", "PATH=/b"] }, bad], () => {
    for path in ["/a/zq7xk", "/a/cc", "/b/cc"] { fake_proc.install(path) }
    save_as("bad", "30 --secret PIN")
    expect_report("20 bad", "Failing: job (pid 30) < pid 3 < init (pid 1)")
    expect_report("20 bad", "CPATH is set only on the failing side, and may select different files")
    expect_report("20 bad", "PATH differs, and may select different programs")
    expect not expect_report(
      "20 bad",
      """
        Not compared: the failing side's variables whose names hold a secret (withheld from its record).
        Not compared: the failing side's arguments (withheld from its record).
        Not compared: the failing side's working folder (withheld from its record).
        Not compared: B (withheld from a record).
        """,
    ).contains("cc")
  })
}

test "a withheld variable matches a mark, and copies that saving kept are warned of"
    with scenarios {
  with_processes([working, Process { ..sibling, environment: ["MY_KEY=abc", "A=abc"] }], () => {
    save_as("bad", "30")
    expect_report("20 bad", copies_may_show)
    expect_report("20 bad -s my_key", "so either side's copies of it may show.")
  })
}

// What a process has for A. With the mark PIN, the last two are withheld from a record.
table ValueOfA | entry: Str {
  nothing      | "B=1"
  empty        | "A="
  one          | "A=1"
  two          | "A=2"
  copy_one     | "A=1zq7xk"
  copy_two     | "A=2zq7xk"
}

// The values are those of the processes in `tall_family`.
test "a record never gives a verdict or a pin that its process belies" (values: [ValueOfA; 6])
    with scenarios {
  var all = tall_family()
  for at, edit process in all { process.environment = ["B=1", values[at].entry] }
  all[3].environment.push("PIN=zq7xk")
  value_in = Map.of_pairs(List.filled_by(6, at => ("{all[at].pid}", values[at])))
  with_processes(all, () => {
    running = run_command("20 30 -s PIN")
    for pid in [20, 30] { save_as("{pid}.launch", "{pid} -s PIN") }
    for pair in ["20.launch 30", "20 30.launch", "20.launch 30.launch"] {
      result = run_command(pair)
      expect result.exit_code == running.exit_code
        or (result.exit_code == 3 and result.stdout.contains("Not compared: A "))
      expect not result.stdout.contains("zq7xk") and not result.stdout.contains("changed between")
      for line in result.stdout.lines().filter(line => line.contains("a child of")) {
        pids = line.split_text("(pid ").map(piece => "{piece.cut(')').0}")
        expect value_in.get(pids[1]) != value_in.get(pids[2])
      }
    }
  })
}

test "sides from different boots are unrelated, and their folders go by path" with scenarios {
  with_processes([process_in_t(working), process_in_t(sibling)], () => {
    save_and_reboot()
    report = expect_report(each("20 bad", "bad 20"), "No meaningful differences.", 0)
    expect report.contains("They have no ancestor in common")
    replace_process(Process { ..process_in_t(working), folder: "/t" })
    expect_report("20 bad", "The working folder differs\n   working: /t\n   failing: /t/a")
  })
}

test "in one boot, or one that's unknown, a new folder isn't taken for the old" with scenarios {
  (id, line, exit_code) = each(
    ("this-boot\n", "   they are separate folders", 1),
    ("", "Not compared: the failing side's working folder (it may be from another boot).", 3),
  )

  with_processes([process_in_t(working), process_in_t(sibling)], () => {
    save_and_reboot(id)
    expect_report("20 bad", line, exit_code)
  })
}

test "folders without paths aren't called alike across boots" with scenarios {
  with_processes([process_in_t(working), process_in_t(sibling)], () => {
    record = save_as("bad", "30").replace(`"path": "/t/a",`, "")
    scenarios.write_file("bad", record)
    scenarios.write_file("other", record.replace("this-boot", "next-boot"))
    expect_report("bad other", "folder (it has no path to compare with another boot's).", 3)
    expect_report("20 other", "   failing: a folder that was removed, or is out of sight")
  })
}

test "paths from different boots list only what's on one side or at different paths"
    with scenarios {
  with_processes([process_in_t(working), process_in_t(sibling, "/t/none:/t/a")], () => {
    fake_proc.install("/t/a/cc")
    has_others = each(false, true)
    if has_others {
      for path in ["/t/none/ld", "/t/a/gone"] { fake_proc.install(path) }
    }

    save_and_reboot()
    if has_others { fake_proc.install("/t/a/ld") }
    report = expect_report("20 bad", "1. PATH differs, and may select different programs")
    expect report.contains("affected") == has_others
    if has_others {
      expect_report(
        "20 bad",
        """
             programs affected:
               ld: working finds /t/a/ld, failing /t/none/ld
               gone: working finds nothing, failing /t/a/gone
          """,
      )

      expect not report.contains("cc:")
    }
  })
}

const try_prefix = "   try: "

// Returns the commands that --try gives, and expects it to change nothing else.
fn commands_of(arguments: Str) -> List<Text> {
  result = run_command("--try {arguments}")
  lines = result.stdout.split('\n').list()
  for at, line in lines {
    if line.starts_with(try_prefix) { expect lines[at + 1] == "" }
  }

  rest = lines.filter(line => not line.starts_with(try_prefix)).join("\n")
  expect CommandResult { ..result, stdout: rest } == run_command(arguments)
  expect result.stderr == ""
  lines.filter_map(line => line.strip_prefix(try_prefix).map(command => "{command}"))
}

test "a finding ends with a command that exports or unsets its variable" with scenarios {
  with_environments(["A=1", "C=3"], ["A=2", "B="], () => {
    expect commands_of("20 30") == ["unset C", "export A='2'", "export B=''"]
    expect_report(
      "20 30 --try",
      """
        2. A differs
           working: "1"
           failing: "2"
           first appears on the working side in job (pid 20), a child of bash (pid 2)
           first appears on the failing side in job (pid 30), a child of bash (pid 2)
           try: export A='2'
        """,
    )
  })
}

test "a value is quoted, so that none of it is run" with scenarios {
  with_environments([], [`MSG=it's $(date) "x" \ ! é`], () => {
    expect commands_of("20 30") == [`export MSG='it'\''s $(date) "x" \ ! é'`]
  })
}

test "a command keeps a path's duplicates, and is never shortened" with scenarios {
  long = "x".repeat(500)
  with_environments(["PATH=/t/a"], ["PATH=/t/b:/t/a:/t/b", "LONG={long}"], () => {
    expect commands_of("20 30") == ["export LONG='{long}'", "export PATH='/t/b:/t/a:/t/b'"]
  })
}

test "the folder and the mask have commands, but arguments and limits don't" with scenarios {
  bad = Process {
    ..sibling,
    arguments: ["job", "61"],
    folder: "/t/my dir",
    umask: "0077",
    open_files: "64 4096",
  }

  with_processes([Process { ..working, folder: "/t/a" }, bad], () => {
    expect commands_of("20 30") == ["cd '/t/my dir'", "umask 0077"]
    expect_report("20 30 --try", "4. The file creation mask differs")
    expect_same_as_running("--try")
  })
}

test "a variable has a command just if the failing side's first and last values are one" (
  is_path: Bool,
  good: List<SampleValue>,
  bad: List<SampleValue>,
) with scenarios {
  name = if is_path { "PATH" } else { "A" }
  expected: List<Text> = if shown_as(name, good) == shown_as(name, bad) {
    []
  } else if bad.is_empty() {
    ["unset {name}"]
  } else if bad[0] == bad[bad.size - 1] {
    ["export {name}='{bad[0].text}'"]
  } else {
    []
  }

  with_processes(
    [process_with_values(working, name, good), process_with_values(sibling, name, bad)],
    () => { expect commands_of("20 30") == expected },
  )
}

test "there's no command for noise, or for a name that bash can't set" with scenarios {
  name = each("SHLVL", "a.b", "x;date", "UID", "RANDOM")
  with_environments([], ["{name}=4"], () => {
    expect_report("20 30 --all", "1. {name} is set only on the failing side", Int(name != "SHLVL"))
    expect commands_of("{each(either_order)} --all").is_empty()
  })
}

test "a variable that bash expands is exported only if there's nothing in it to run"
    with scenarios {
  with_environments([], ["PS0=$(date)", "BASH_ENV=/etc/job"], () => {
    expect commands_of("20 30") == ["export BASH_ENV='/etc/job'"]
    expect commands_of("30 20") == ["unset BASH_ENV", "unset PS0"]
  })
}

test "there's no command for a value that would have to be escaped" with scenarios {
  code = each<List<u8>>(['\n'], ['\t'], ['\r'], [0x1b], [0xff], copy "\u{202e}".bytes)
  with_environments([], [], () => {
    fake_proc.write("/proc/30/environ", concat(["A=a".bytes, code, "b\0B=1\0".bytes]))
    expect commands_of("20 30") == ["export B='1'"]
    expect commands_of("30 20") == ["unset A", "unset B"]
  })
}

test "there's no command for a secret, or for a copy of one" with scenarios {
  (secret, copied) = each(
    ("zq7xk", "zq7xk"),
    ("zq7'xk", "zq7'xk"),
    ("zq7:xk", "zq7%3Axk"),
    (`zq7'\''xk`, "zq7'xk"),
    (`zq7\\xk`, `zq7\xk`),
  )

  bad: List<Text> = ["PIN={secret}", "URL=db://{copied}", "PATH=/{copied}", "MY_KEY=abc", "Z=1"]
  with_environments([], bad, () => {
    expect commands_of("20 30 -s PIN {each("", "--all")}") == ["export Z='1'"]
  })
}

test "a secret is unset or emptied, unless its name gives it away" with scenarios {
  good: List<Text> = ["PIN=zq7xk", "Nzq7xk=1", "API_TOKEN=mw4=pjjj", "mw4=pjjj"]
  with_environments(good, ["PIN="], () => {
    expect commands_of("20 30 -s PIN") == ["unset API_TOKEN", "export PIN=''"]
  })
}

test "there's no command for a value that's hidden because of the other side's" with scenarios {
  with_environments(["PIN=zq7:xk", "PATH=/zq7:xk"], ["PIN=zq7:xk", "PATH=/zq7"], () => {
    expect commands_of("20 30 -s PIN").is_empty()
  })
}

test "there's no line whose own words would be masked" with scenarios {
  secret = each("export", "try", "'1'", "Z='")
  with_environments(["PIN={secret}"], ["PIN={secret}", "Z=1"], () => {
    expect commands_of("20 30 -s PIN").is_empty()
  })
}

test "the commands are the same whatever secret is encoded, however it's spelled" (
  shape: Shape,
  spellings: Spellings,
) with scenarios {
  expect_no_trace(shape, spellings, "--try")
}

test "a record gives its process's commands, and --try leaves saving alone" with scenarios {
  with_environments(["A=1", "C=3"], ["A=2", "B="], () => {
    expect save_as("bad.launch", "30") == run_command("--try --save 30").stdout
    expect_same_as_running("--try")
    expect commands_of("20.launch bad.launch") == ["unset C", "export A='2'", "export B=''"]
    expect commands_of("bad.launch bad.launch").is_empty()
    expect_report("--try bad.launch bad.launch", "No meaningful differences.", 0)
  })
}

test "what a record withholds is never exported, but may be unset" with scenarios {
  with_environments([], ["PIN=zq7xk", "URL=db://zq7xk"], () => {
    save_as("bad", "30 -s PIN")
    expect commands_of("20 bad").is_empty()
    expect commands_of("bad 20") == ["unset PIN", "unset URL"]
  })
}

test "there's no cd to a folder that's masked, escaped or hidden" with scenarios {
  (folder, denied) = each(("/zq7'xk", "/none"), ("/a\nb", "/none"), ("/srv", "/proc/20/environ"))
  runner = Process { ..launchers[2], environment: ["PIN=zq7'xk"] }
  with_processes([runner, working, Process { ..failing, folder }], () => {
    deny(denied)
    expect_report("20 30 -s PIN", "1. The working folder differs")
    expect commands_of("20 30 -s PIN").is_empty()
  })
}

test "there's no cd to a path that has ceased to lead to the folder" with scenarios {
  with_processes([working, process_in_t(sibling, "")], () => {
    save_as("bad", "30")
    expect commands_of("20 bad").has("cd '/t/a'")
    io.rename("/t", "/old")
    if each(true, false) { io.make_folders("/t/a") }
    expect commands_of("20 bad") == ["export PATH=''"]
  })
}

test "a folder from another boot is entered by its path, if there's one there" with scenarios {
  with_processes([working, Process { ..sibling, folder: "/t/a" }], () => {
    save_and_reboot()
    expect commands_of("20 bad") == ["cd '/t/a'"]
    io.remove_tree("/t/a")
    if each(true, false) { fake_proc.install("/t/a") }
    expect commands_of("20 bad").is_empty()
  })
}

test "there's no command for a record's folder without a full path, or its impossible mask"
    with scenarios {
  with_processes([working, Process { ..sibling, folder: "/t/a", umask: "1000" }], () => {
    path = each("", `"path": ".",`, `"path": "/t/a\u0000",`)
    record = save_as("bad", "30").replace(`"path": "/t/a",`, path)
    scenarios.write_file("bad", record.replace("this-boot", "next-boot"))
    expect_report("20 bad", "2. The file creation mask differs")
    expect commands_of("20 bad").is_empty()
  })
}

test "a secret of several lines can't change a command, or the report around one" with scenarios {
  // These run out of a command, into one, and across the place where one would go.
  secret = each("1'\n\n2.", "2)\n   try", "2)\n\n2.")
  with_environments(["PIN={secret}"], ["PIN={secret}", "A=1", "B=2"], () => {
    expect commands_of("20 30 -s PIN").is_empty()
  })
}

test "a secret of several lines that's clear of the commands leaves them in" with scenarios {
  pin = "PIN=BEGIN\nzq7xk9\nEND\n"
  with_environments([pin], [pin, "A=1", "B=zq7xk9"], () => {
    expect commands_of("20 30 -s PIN") == ["export A='1'"]
  })
}
