// Launches aren't called alike on the strength of something that couldn't be read.
import server/scenarios
import /src/fake_proc { Process }
import ./helpers/machine { deny, failing, sibling, with_processes, working }
import ./helpers/runs { expect_report, expect_same_as_running, save_as }

test "launches aren't called alike if a part couldn't be read" with scenarios {
  with_processes([working, failing], () => {
    deny("/proc/30/environ")
    expect_report(
      "20 30",
      "Not compared: the failing side's environment (permission denied).",
      exit_code: 3,
    )
  })
}

test "each part that couldn't be read is named, on either side" with scenarios {
  (side, pid) = each(("working", 20), ("failing", 30))
  (file, part) = each(
    ("environ", "environment"),
    ("cmdline", "arguments"),
    ("limits", "limits"),
    ("cwd", "working folder"),
    ("status", "file creation mask"),
  )

  with_processes([working, failing], () => {
    deny("/proc/{pid}/{file}")
    expect_report(
      "20 30",
      "No meaningful differences in what could be read.\n\n"
        + "Not compared: the {side} side's {part} (permission denied).",
      exit_code: 3,
    )
  })
}

test "paths that strtok has cut up aren't called alike" with scenarios {
  good = Process { ..working, environment: ["PATH=/a", "/usr/bin"] }
  with_processes([good, Process { ..failing, environment: ["PATH=/a", "/opt/bin"] }], () => {
    expect_report("20 30", "No meaningful differences in what could be read.", exit_code: 3)
  })
}

test "an empty entry between variables leaves the arguments to be compared" with scenarios {
  good = Process { ..working, environment: ["A=1"], arguments: ["sleep", "20"] }
  bad = Process { ..failing, environment: ["A=1", "", "B=2"], arguments: ["sleep", "21"] }
  with_processes([good, bad], () => {
    expect_report("20 30", "1. The arguments differ")
    expect not expect_report(
      "20 30",
      "Not compared: the failing side's environment (it has an entry that isn't a variable).",
    ).contains("overwritten")
  })
}

test "arguments that a short title has replaced aren't called alike" with scenarios {
  with_processes([working, failing], () => {
    for pid in [20, 30] {
      fake_proc.write("/proc/{pid}/cmdline", "job{"\0".repeat(17)}")
    }

    expect_report(
      "20 30",
      "Not compared: the failing side's arguments (the process has overwritten it).",
      exit_code: 3,
    )
  })
}

test "what a process had overwritten stays unreadable in its record" with scenarios {
  with_processes([working, Process { ..sibling, environment: ["title", ""] }], () => {
    save_as("bad", "30", exit_code: 3)
    expect_report("20 bad", "side's environment (the process has overwritten it).", 3)
    expect_same_as_running()
  })
}
