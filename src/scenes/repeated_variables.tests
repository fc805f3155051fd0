// A variable that's given more than once counts by its first and its last value.
import server/scenarios { CommandResult, run_command }
import /src/fake_proc { Process }
import ./helpers/machine { failing, launchers, with_processes, working }
import ./helpers/runs { expect_report }
import ./helpers/values { SampleValue, process_with_values, shown_as }

test "a variable that's given twice differs by its last value" with scenarios {
  good = Process { ..working, environment: ["A=1", "A=2"] }
  with_processes([good, Process { ..failing, environment: ["A=1", "A=3"] }], () => {
    expect_report(
      "20 30",
      """
        1. A differs
           working: "1", then "2"
           failing: "1", then "3"
        """,
    )
  })
}

test "a variable's middle values don't count, nor do its last path's later duplicates"
    with scenarios {
  good = Process { ..working, environment: ["A=1", "PATH=/usr/bin"] }
  environment: List<Text> = ["A=1", "A=9", "A=1", "PATH=/usr/bin", "PATH=/usr/bin:/usr/bin"]
  with_processes([good, Process { ..failing, environment }], () => {
    expect_report("20 30", "No meaningful differences.", exit_code: 0)
  })
}

test "a second PATH is traced, and isn't said to select the same" with scenarios {
  parent = Process { ..launchers[1], environment: ["PATH=/usr/bin"] }
  bad = Process { ..failing, parent: 2, environment: ["PATH=/usr/bin", "PATH=/opt/x"] }
  with_processes([parent, Process { ..working, environment: ["PATH=/usr/bin"] }, bad], () => {
    expect_report(
      "20 30",
      """
        1. PATH differs, and may select different programs
           working: "/usr/bin"
           failing: "/usr/bin", then "/opt/x"
        """,
    )

    expect_report(
      "20 30",
      "   first appears on the failing side in job (pid 30), a child of bash (pid 2)",
    )
  })
}

test "a variable is compared, shown and traced by just its first and last values" (
  is_path: Bool,
  good: List<SampleValue>,
  bad: List<SampleValue>,
  parent: List<SampleValue>,
) with scenarios {
  name = if is_path { "PATH" } else { "A" }
  all = [
    process_with_values(launchers[1], name, parent),
    process_with_values(working, name, good),
    process_with_values(Process { ..failing, parent: 2 }, name, bad),
  ]

  var result = CommandResult {}
  with_processes(all, () => { result = run_command("20 30") })
  differs = shown_as(name, good) != shown_as(name, bad)
  expect result.exit_code == if differs { 1 } else { 0 }
  if not differs { return }

  report = result.stdout
  for (side, shown) in [("working", shown_as(name, good)), ("failing", shown_as(name, bad))] {
    expect report.contains("   {side}: {shown}\n")
    expect report.contains("first appears on the {side} side") == (shown != shown_as(name, parent))
  }

  expect report.contains("selects the same") == (is_path and not report.contains(", then "))
}

test "the programs that either of two paths selects are named" with scenarios {
  good = Process { ..working, environment: ["PATH=/old"] }
  with_processes(
    [good, Process { ..failing, environment: ["PATH=/more:/old", "PATH=/new"] }],
    () => {
      for path in ["/new/job", "/old/job", "/more/cc"] { fake_proc.install(path) }
      expect_report(
        "20 30",
        """
          == Likely causes ==

          1. PATH differs, and may select different programs
             working: "/old"
             failing: "/more:/old", then "/new"
             first value, only failing: /more
             last value, only working: /old
             last value, only failing: /new
             programs affected, by the first or the last value:
               job (in the command): working finds /old/job, failing /new/job
               cc: working finds nothing, failing /more/cc
          """,
      )
    },
  )
}

test "a PATH with two values is in doubt, even if both sides have the same two" with scenarios {
  environment: List<Text> = ["PATH=/a", "PATH=bin"]
  bad = Process { ..failing, environment, folder: "/srv" }
  with_processes([Process { ..working, environment }, bad], () => {
    expect_report("20 30", "1. The working folder differs, and PATH may select different programs")
  })
}
