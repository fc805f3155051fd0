// What saving keeps, and that a record gives the report that its process gave.
import io
import tasks
import time
import server/scenarios { run_command }
import /src/fake_proc { Process }
import /src/records { Record }
import ./helpers/machine { deny, failing, launchers, sibling, tall_family, with_processes, working }
import ./helpers/parts { Part }
import ./helpers/runs { as_now, as_saved, expect_report, expect_same_as_running, refusal, save_as }
import ./helpers/values { SampleValue }

test "a record has the process, all its ancestors and what its paths select" with scenarios {
  var all = tall_family()
  all[3].environment = ["FAR=up"]
  all[5].environment = ["PYTHONPATH=/lib", "MINE=/mine", "OTHER=/other"]
  with_processes(all, () => {
    for path in ["/usr/bin/cc", "/lib/a.py", "/mine/b", "/other/c"] { fake_proc.install(path) }
    record = save_as("bad", "30 --search-path MINE")
    expect ["runner", "FAR", "/usr/bin/cc", "/lib/a.py", "/mine/b"].all(
      part => record.contains(part)
    )
    expect not record.contains("bash") and not record.contains("/other/c")
  })
}

test "saving exits with 3 if part of the process was unreadable, but not of an ancestor"
    with scenarios {
  (pid, file) = (each(3, 30), each(Part.all).file)
  with_processes([failing], () => {
    deny("/proc/{pid}/{file}")
    save_as("bad", "30", exit_code: if pid == 30 { 3 } else { 0 })
  })
}

test "saving is refused for a missing process, this program or an idle mark" with scenarios {
  with_processes([working, Process { ..failing, environment: ["PIN=zq7xk"] }], () => {
    fake_proc.write("/proc/self/status", "Tgid:\t20\n")
    expect run_command("--save 40")
      == refusal("can't read pid 40: the process has exited or is hidden")
    expect run_command("--save 20") == refusal("PID is this program itself, as after exec")
    expect run_command("--save 30 --secret PIN --secret PIM") == refusal(
      "--secret number 2 matches no variable in the process or its ancestors "
        + "(give each name its own --secret)"
    )

    result = run_command(each("--save", "--save 0", "--save x", "--save 30 20", "20 30 --save 30"))
    expect result.exit_code == 2 and result.stdout == ""
  })
}

test "a record gives its process's report, and says when it was saved" with scenarios {
  parent = Process { ..launchers[1], environment: ["A=1"] }
  good = Process { ..working, environment: ["A=1"] }
  with_processes([parent, good, Process { ..sibling, umask: "0077" }], () => {
    fake_proc.write("/proc/30/environ", concat(["A=2\0A=3\0B=\n\u{1b}".bytes, [0xff, 0]]))
    night = time.parse("2031-01-07T03:15:07Z") else panic("it's a time")
    _ = tasks.sleep(night - Clock.now())
    save_as("bad", "30")
    _ = tasks.sleep(1h)
    expect_report("20 bad", "meet at bash (pid 2).\nFailing was saved at 2031-01-07 03:15:07 UTC.")
    expect_report("bad 20", "Working was saved at 2031-01-07 03:15:07 UTC.")
    expect_report("20 bad", `   failing: "\n\x1b\xff"`)
    expect_report(each("bad bad", "bad 30", "30 bad"), "No meaningful differences.", 0)
    expect_same_as_running()
  })
}

test "a report on a record doesn't say that masks are as they are now" with scenarios {
  with_processes([working, Process { ..sibling, umask: "0077" }], () => {
    for pid in [20, 30] { save_as("{pid}.launch", "{pid}") }
    pair = each("20.launch 30", "20 30.launch", "20.launch 30.launch")
    expect not expect_report(pair, as_saved).contains(as_now)
    expect not expect_report("20 30", as_now).contains(as_saved)
  })
}

// One of the things that a process may have to set it apart, or one that can't be read.
type Trait =
  | variable(SampleValue)
  | path(SampleValue)
  | own_path(SampleValue)
  | relative_path
  | argument(SampleValue)
  | folder
  | umask
  | limit
  | adopted
  | title
  | damaged
  | denied(Part)

fn process_with_traits(process: Process, traits: [Trait]) -> Process {
  var changed = copy process
  for each in traits {
    match each {
      :variable(value) => changed.environment.push("A={value.text}")
      :path(value) => changed.environment.push("PATH={value.text}")
      :own_path(value) => changed.environment.push("MINE={value.text}")
      :relative_path => changed.environment.push("PATH=.")
      :argument(value) => changed.arguments.push(value.text)
      :folder => changed.folder = "/a"
      :umask => changed.umask = "0077"
      :limit => changed.open_files = "64 unlimited"
      :adopted => changed.session = 7
      :title => changed.environment.push("")
      :damaged => changed.environment.push("junk")
      :denied(_) => {}
    }
  }

  changed
}

test "without secrets, a record gives the same report as any process" (traits: [List<Trait>; 6])
    with scenarios {
  var all = tall_family()
  for at, edit process in all {
    process = process_with_traits(process, traits[at].first_items(3))
  }

  with_processes(all, () => {
    for path in ["/a/job", "/b/job", "/b/cc", "/usr/bin/cc"] { fake_proc.install(path) }
    for at, process in all {
      for each in traits[at].first_items(3) {
        if each is :denied(part) { deny("/proc/{process.pid}/{part.file}") }
      }
    }

    expect_same_as_running("-p MINE")
  })
}

test "a record has what its paths selected, and nothing is looked up for it" with scenarios {
  good = Process { ..working, environment: ["PATH=/t/a", "PLUGINS=/t/a"] }
  with_processes([good, Process { ..sibling, environment: ["PATH=/t/b", "PLUGINS=/t/b"] }], () => {
    for path in ["/t/a/cc", "/t/b/cc"] { fake_proc.install(path) }
    save_as("plain", "30")
    save_as("bad", "30 --search-path PLUGINS")
    io.remove_tree("/t/b")
    expect_report("20 plain", "PATH differs, and selects different programs")
    expect_report("20 plain", "     cc: working finds /t/a/cc, failing /t/b/cc")
    expect_report(each("20 bad", "bad 20"), "PLUGINS differs, and selects different files")
    expect_report(
      "20 plain --search-path PLUGINS",
      """
        2. PLUGINS differs, and may select different files
           working: "/t/a"
           failing: "/t/b"
           only working: /t/a
           only failing: /t/b
           a record doesn't say what its path selected
        """,
    )
  })
}

test "a file that's missing, cut short or not a record is refused, and isn't quoted"
    with scenarios {
  with_processes([working, sibling], () => {
    record = save_as("bad", "30")
    all_but_last_line = record.trim_end().cut_last('\n').0 + "\n"
    for contents in [
      "",
      record[..record.size / 2],
      all_but_last_line,
      "PIN=zq7xk",
      "\{\"zq7xk\":1}\n",
    ] {
      scenarios.write_file("bad", contents)
      for command in ["20 bad", "bad 20"] {
        expect run_command(command) == refusal("bad isn't a record, or is cut short")
      }
    }

    expect run_command("20 20x") == refusal("can't read 20x: no such file or folder")
  })
}

test "any two well-formed records can be compared" (good: Record, bad: Record) with scenarios {
  with_processes([], () => {
    scenarios.write_file("good", good.text())
    scenarios.write_file("bad", bad.text())
    result = run_command("good bad --all {each("", "--try")}")
    expect result.exit_code is 0 | 1 | 3 and result.stderr == ""
  })
}
