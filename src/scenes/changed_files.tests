// A file that changed between the two readings isn't called the same.
import file_details
import io
import tasks
import server/scenarios { run_command }
import /src/fake_proc { Process }
import ./helpers/machine { sibling, with_environments, with_processes, working }
import ./helpers/runs { expect_report, save_as }

test "a file at another path counts as the same only if it hasn't changed" with scenarios {
  good = Process { ..working, environment: ["PATH=/t/a"] }
  with_processes([good, Process { ..sibling, environment: ["PATH=/t/b"] }], () => {
    fake_proc.install("/t/b/cc")
    save_as("bad", "30")
    io.rename("/t/b", "/t/a")
    expect_report("20 bad", "PATH differs, and selects the same programs")

    // It keeps its ID, just as if a new file had been given that.
    _ = tasks.sleep(1s)
    io.append_lines("/t/a/cc", "new\n")
    expect_report("20 bad", "     cc: working finds /t/a/cc, failing /t/b/cc")
  })
}

test "a program that was changed in place differs, and those beside it don't" with scenarios {
  same = Process { ..working, pid: 21, environment: ["PATH=/d/bin"] }
  longer = Process { ..working, environment: ["PATH=/d/bin:/none"] }
  with_processes([same, longer, Process { ..same, pid: 30 }], () => {
    for path in ["/d/bin/tool", "/d/bin/other"] { fake_proc.install(path) }
    save_as("good", "30")
    _ = tasks.sleep(1s)
    fake_proc.install("/d/bin/notes", mode: 0o644)
    expect_report("good 20", "1. PATH differs, and selects the same programs")

    io.append_lines("/d/bin/tool", "exit 1\n")
    report = expect_report("good 20", "1. PATH differs, and selects different programs")
    expect report.contains("     tool: ") and not report.contains("other")
    expect_report("good 21", "No meaningful differences.", 0)
  })
}

test "a file that's rewritten in a subfolder isn't noticed, but a new name there is"
    with scenarios {
  with_environments(["CLASSPATH=/d/c1"], ["CLASSPATH=/d/c1:/none"], () => {
    fake_proc.install("/d/c1/com/a/A.class")
    save_as("good", "20")
    _ = tasks.sleep(1s)
    io.open_to_write("/d/c1/com/a/A.class").write_at(0, "other")
    expect_report("good 30", "1. CLASSPATH differs, and selects the same files")

    fake_proc.install("/d/c1/com/B.class")
    expect_report("good 30", "1. CLASSPATH differs, and selects different files")
    expect_report("good 30", "     com: working finds /d/c1/com, failing /d/c1/com")
  })
}

test "a program whose mode has changed differs from its record, though it still runs"
    with scenarios {
  with_environments(["PATH=/d/bin"], ["PATH=/d/bin:/none"], () => {
    fake_proc.install("/d/bin/tool")
    file_details.chown("/d/bin/tool", user: working.user, group: working.user)
    save_as("good", "20")
    _ = tasks.sleep(1s)
    file_details.chmod("/d/bin/tool", 0o700)
    expect_report("good 30", "1. PATH differs, and selects different programs")
    expect_report("good 30", "     tool: working finds /d/bin/tool, failing /d/bin/tool")
    expect_report("20 30", "1. PATH differs, and selects the same programs")
  })
}

type Fate = untouched | read | appended | overwritten | replaced | removed

fn apply_fate(fate: Fate, name: Str) {
  path: Path = "/d/{name}"
  match fate {
    :untouched => {}
    :read => _ = io.read(path)
    :appended => io.append_lines(path, "new\n")
    :overwritten => io.open_to_write(path).write_at(0, "new")
    :replaced => io.save(path, "old")
    :removed => io.remove(path)
  }
}

test "just the files that changed between two readings are named" (fates: [Fate; 2], is_path: Bool)
    with scenarios {
  (variable, names) = (if is_path { "PATH" } else { "CPATH" }, ["one", "two"])
  with_environments(["{variable}=/d"], ["{variable}=/d:/none"], () => {
    for name in names {
      fake_proc.install("/d/{name}")
      io.open_to_write("/d/{name}").write_at(0, "old")
    }

    save_as("good", "20")
    _ = tasks.sleep(1ms)
    for at, name in names { apply_fate(fates[at], name) }
    save_as("bad", "30")
    is_changed = fates.map(fate => fate is not :untouched | :read)
    for pair in ["good 30", "30 good", "good bad"] {
      report = run_command(pair).stdout
      expect report.contains("selects the same") == not is_changed.has(true)
      for at, name in names { expect report.contains("     {name}: ") == is_changed[at] }
    }
  })
}
