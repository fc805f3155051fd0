// How search paths are compared and shown, and what they're said to select.
import server/scenarios { run_command }
import /src/fake_proc { Process }
import /src/search_paths
import ./helpers/machine { deny, failing, with_processes, working }
import ./helpers/runs { either_order, expect_report }

test "paths that differ only by later duplicates are alike" with scenarios {
  good = Process { ..working, environment: ["PATH=/a:/b", "MINE=/a"] }
  bad = Process { ..failing, environment: ["PATH=/a:/b:/a:/b", "MINE=/a:/a"] }
  with_processes([good, bad], () => {
    expect_report("20 30 --search-path MINE", "No meaningful differences.", exit_code: 0)
    expect_report("20 30", "1. MINE differs")
  })
}

test "the usual search paths need no option" with scenarios {
  name = each("LD_LIBRARY_PATH", "PYTHONPATH", "CLASSPATH", "NODE_PATH")
  good = Process { ..working, environment: ["{name}=/a:/b"] }
  with_processes([good, Process { ..failing, environment: ["{name}=/a:/b:/a"] }], () => {
    expect_report("20 30", "No meaningful differences.", exit_code: 0)
  })
}

test "a path of just the working folder doesn't look empty" with scenarios {
  good = Process { ..working, environment: ["LD_LIBRARY_PATH="] }
  with_processes([good, Process { ..failing, environment: ["LD_LIBRARY_PATH=:"] }], () => {
    expect_report("20 30", "   working: \"\"\n   failing: \":\"")
  })
}

test "a path is shown as one that searches the same entries" with scenarios {
  name = each("PATH", "PYTHONPATH")
  value = List.filled_by(each(0..=3), _ => "{each(":", "a")}").join("")
  with_processes([working, Process { ..failing, environment: ["{name}={value}"] }], () => {
    report = run_command("20 30").stdout
    shown = (report.cut_text(`failing: "`).1 else panic("the path is shown")).cut('"').0
    expect search_paths.entries(name, shown) == search_paths.entries(name, value)
  })
}

test "the programs that a path selects are named, unless it's secret" with scenarios {
  good = Process { ..working, environment: ["PATH=/new:/old"] }
  with_processes([good, Process { ..failing, environment: ["PATH=/old"] }], () => {
    for path in ["/new/job", "/old/job", "/new/cc"] { fake_proc.install(path) }
    expect_report(
      "20 30",
      """
        1. PATH differs, and selects different programs
           working: "/new:/old"
           failing: "/old"
           only working: /new
           programs affected:
             job (in the command): working finds /new/job, failing /old/job
             cc: working finds /new/cc, failing nothing
        """,
    )

    expect not run_command("20 30 --secret PATH").stdout.contains("/")
    expect_report("20 30 --secret PATH", "1. PATH differs\n   working: hidden\n   failing: hidden")
  })
}

test "a program that's reached by another link isn't said to be the same" with scenarios {
  good = Process { ..working, environment: ["PATH=/venv"] }
  with_processes([good, Process { ..failing, environment: ["PATH=/usr"] }], () => {
    fake_proc.install("/usr/python")
    fake_proc.write("/venv/notes", "")
    fake_proc.link("/usr/python", "/venv/python")
    expect_report("20 30", "1. PATH differs, and reaches the same programs by other links")
    expect_report("20 30", "     python: one file, as /venv/python and as /usr/python")
  })
}

test "a search path other than PATH selects files that needn't be programs" with scenarios {
  with_processes([Process { ..working, environment: ["PYTHONPATH=/lib"] }, failing], () => {
    fake_proc.install("/lib/util.py", mode: 0o644)
    expect_report(
      "20 30",
      "1. PYTHONPATH is set only on the working side, and selects different files",
    )
    expect_report(
      "20 30",
      "   files affected:\n     util.py: working finds /lib/util.py, failing nothing",
    )
  })
}

test "paths aren't said to select the same if either has a folder that's denied" with scenarios {
  name = each("PATH", "PYTHONPATH")
  good = Process { ..working, environment: ["{name}=/a"] }
  with_processes([good, Process { ..failing, environment: ["{name}=/b:/a"] }], () => {
    for path in ["/a/cc", "/b/cc"] { fake_proc.install(path) }
    deny("/b")
    report = run_command(each(either_order)).stdout
    expect report.contains("{name} differs, and may select different ")
    expect report.contains("   couldn't look in: /b")
  })
}

test "class paths with wildcards aren't said to select the same" with scenarios {
  good = Process { ..working, environment: ["CLASSPATH=/new/*"] }
  with_processes([good, Process { ..failing, environment: ["CLASSPATH=/old/*"] }], () => {
    for path in ["/new/app.jar", "/old/app.jar"] { fake_proc.install(path) }
    expect_report("20 30", "1. CLASSPATH differs, and may select different files")
    expect_report("20 30", "   couldn't look in: /new/*, /old/*")
  })
}

test "a search is in doubt wherever a program would look further" with scenarios {
  (name, plain, further) = each(
    ("PATH", "/none", some("~/bin")),
    ("CLASSPATH", "/none", some("*")),
    ("LD_LIBRARY_PATH", "/none", some("$ORIGIN/../lib")),
    ("LD_LIBRARY_PATH", "/none", some("/none;/lib")),
    ("PYTHONPATH", "/none", some("/lib/all.zip/inner")),
    ("PYTHONPATH", "/none", some("/lib/all.zip/")),
    ("MANPATH", "/none", some("/none:")),
    ("XDG_DATA_DIRS", "/none", some("")),
    ("XDG_DATA_DIRS", "/none", none),
    ("GOPATH", "/lib", none),
  )

  good = Process { ..working, environment: ["{name}={plain}"] }
  var bad = failing
  if further is some(value) { bad.environment.push("{name}={value}") }
  with_processes([good, bad], () => {
    fake_proc.install("/lib/all.zip")
    expect run_command(each(either_order)).stdout.contains(", and may select different ")
  })
}

test "a missing folder leaves a search in no doubt" with scenarios {
  (name, missing) = each(("PATH", "$HOME/bin"), ("PATH", "/a~/*"), ("CLASSPATH", "/lib/no/such"))
  good = Process { ..working, environment: ["{name}=/lib"] }
  with_processes([good, Process { ..failing, environment: ["{name}={missing}:/lib"] }], () => {
    fake_proc.install("/lib/tool")
    expect run_command("20 30").stdout.contains(", and selects the same ")
  })
}
