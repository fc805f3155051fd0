// A step is pinned only if both of its sides could be read, and they really differ.
import server/scenarios { CommandResult, run_command }
import /src/fake_proc { Process }
import ./helpers/machine {
  deny, end_process, failing, launchers, replace_process, sibling, with_processes, working,
}
import ./helpers/parts { Held, Part, process_with_part }
import ./helpers/runs { expect_report, save_as }

test "a difference is pinned where it first appears, and followed down" with scenarios {
  runner = Process { ..launchers[2], environment: ["TZ=UTC"] }
  wrapper = Process { pid: 4, parent: 3, name: "wrap", environment: ["TZ=UTC"] }
  bad = Process { ..failing, parent: 4, environment: ["TZ=CET"] }
  with_processes([runner, wrapper, working, bad], () => {
    expect_report(
      "20 30",
      """
        Working: job (pid 20) < bash (pid 2) < init (pid 1)
        Failing: job (pid 30) < wrap (pid 4) < runner (pid 3) < init (pid 1)
        Their ancestries meet at init (pid 1).
        """,
    )

    expect_report(
      "20 30",
      """
           failing: "CET"
           first appears on the failing side in runner (pid 3), a child of init (pid 1)
           changes again on the failing side in job (pid 30), a child of wrap (pid 4)
        """,
    )
  })
}

test "nobody is blamed for a step with an unreadable side" with scenarios {
  with_processes([working, Process { ..failing, environment: ["TZ=CET"] }], () => {
    deny("/proc/3/environ")
    expect_report(
      "20 30",
      "   failing: \"CET\"\n   not pinned: changes on the failing side between init (pid 1) and "
        + "job (pid 30); can't read runner (pid 3): permission denied",
    )

    deny("/proc/1/environ")
    expect_report(
      "20 30",
      "   failing: \"CET\"\n   not pinned: bash (pid 2) and job (pid 30) already differ, and nothing "
        + "above could be compared",
    )
  })
}

test "nobody is blamed across several unreadable ancestors" with scenarios {
  count = each(2, 3)
  wrappers = List.filled_by(count, i => Process { pid: 4 + i, parent: 3 + i, name: "wrap" })
  bad = Process { ..failing, parent: 3 + count, environment: ["TZ=CET"] }
  with_processes(wrappers + [working, bad], () => {
    for wrapper in wrappers { deny("/proc/{wrapper.pid}/environ") }
    unread = wrappers.reversed().map(wrapper => "wrap (pid {wrapper.pid}): permission denied")
    expect_report(
      "20 30",
      "   failing: \"CET\"\n   not pinned: changes on the failing side between runner (pid 3) and "
        + "job (pid 30); can't read {unread.join("; ")}",
    )
  })
}

test "an ancestor that is exiting isn't blamed" with scenarios {
  runner = Process { ..launchers[2], environment: [], arguments: [] }
  with_processes([runner, working, Process { ..failing, environment: ["TZ=CET"] }], () => {
    expect_report(
      "20 30",
      "   failing: \"CET\"\n   not pinned: changes on the failing side between init (pid 1) and "
        + "job (pid 30); can't read runner (pid 3): the process is starting or exiting",
    )
  })
}

test "the parent that adopted a process isn't blamed" with scenarios {
  with_processes([working, Process { ..failing, parent: 1, session: 9, umask: "0077" }], () => {
    expect_report(
      "20 30",
      "   failing: 0077\n   not pinned: changes on the failing side between init (pid 1) and "
        + "job (pid 30); can't read a lost launcher: the process has exited",
    )
  })
}

test "one process may be the other's parent, or no relation" with scenarios {
  child = Process { ..failing, parent: 20, umask: "0077" }
  with_processes([working, child, Process { pid: 40, umask: "0002" }], () => {
    expect_report(
      "20 30",
      "   first appears on the failing side in job (pid 30), a child of job (pid 20)",
    )
    report = run_command("20 40").stdout
    expect report.contains("They have no ancestor in common that can be seen.\n")
    expect report.contains("not pinned: init (pid 1) and job (pid 40) already differ")
  })
}

// What a process holds, and then each of its ancestors below init.
type Line = List<Held> where 1 <= it.size <= 5

// The lines that blame someone on one side, without their verbs. `line` ends with init.
fn expected_blames(side: Str, first_pid: Int, line: [Held], top: Int) -> List<Text> {
  var blames = List<Text>()
  for height in reverse 0..top {
    (child, parent) = (line[height], line[height + 1])
    if child is :denied or parent is :denied or child == parent { continue }
    parent_pid = if height + 2 == line.size { 1 } else { first_pid + height + 1 }
    blames.push("{side} side in job (pid {first_pid + height}), a child of job (pid {parent_pid})")
  }

  blames
}

fn expect_plain_blames(part: Part, good: [Held], bad: [Held], init: Held) {
  var all: List<(Int, Int, Held)> = [(1, 0, init)]  // each pid, its parent and what it holds
  for (first_pid, line) in [(20, good), (30, bad)] {
    for height, held in line {
      all.push(
        (first_pid + height, if height + 1 == line.size { 1 } else { first_pid + height + 1 }, held)
      )
    }
  }

  var result = CommandResult {}
  with_processes(
    all.map(((pid, parent, held)) => process_with_part(pid, parent, part, held)),
    () => {
      for (pid, _, held) in all {
        if held is :denied { deny("/proc/{pid}/{part.file}") }
      }

      result = run_command("20 30")
    },
  )

  exit_code = if good[0] is :denied or bad[0] is :denied {
    3
  } else if good[0] == bad[0] {
    0
  } else {
    1
  }

  expect result.exit_code == exit_code
  expect result.stdout.contains("1. {part.name} differs") == (exit_code == 1)

  var expected = List<Text>()
  if exit_code == 1 {
    (left, right) = (good + [init], bad + [init])
    agreement = left.find_where(held => held is not :denied and right.has(held))
    left_top = agreement else good.size
    right_top = agreement.map(at => right.find(left[at]) else panic("both have it")) else bad.size
    expected = expected_blames("working", 20, left, left_top)
      + expected_blames("failing", 30, right, right_top)
  }

  blames = result.stdout.lines().filter(line => line.contains("a child of"))
  expect blames.map(line => "{line.cut_text(" on the ").1 else line}") == expected
}

test "the verdict and the blame agree with a plain model" (
  part: Part,
  good: Line,
  bad: Line,
  init: Held,
) with scenarios {
  expect_plain_blames(part, good, bad, init)
}

test "every part is traced on both sides, past an unreadable ancestor" with scenarios {
  expect_plain_blames(each(Part.all), [:two, :one], [:three, :two, :denied, :three], each(Held.all))
}

test "a change in a shared ancestor is reported as that, and isn't pinned" with scenarios {
  part = each(Part.all)
  with_processes(
    [process_with_part(2, 1, part, :one), process_with_part(30, 2, part, :one)],
    () => {
      save_as("bad", "30")
      end_process(30)
      replace_process(process_with_part(2, 1, part, :two))
      fake_proc.add(process_with_part(20, 2, part, :two))
      report = expect_report(
        each("20 bad", "bad 20"),
        "   not pinned: job (pid 2) changed between the two readings",
      )
      expect report.contains("1. {part.name} differs") and not report.contains("a child of")
    },
  )
}

test "a step below an ancestor that changed is still pinned" with scenarios {
  with_processes([working, Process { ..sibling, umask: "0077" }], () => {
    save_as("bad", "30")
    for process in [launchers[1], working] { replace_process(Process { ..process, umask: "0002" }) }
    expect_report(
      "20 bad",
      """
           not pinned: bash (pid 2) changed between the two readings
           changes again on the failing side in job (pid 30), a child of bash (pid 2)
        """,
    )
  })
}

test "a process is still itself after exec, but a newer one with its ID isn't" with scenarios {
  with_processes([sibling], () => {
    save_as("bad", "30")
    replace_process(Process { ..sibling, name: "other", arguments: ["other"] })
    expect_report("30 bad", "   not pinned: other (pid 30) changed between the two readings")
    replace_process(Process { ..sibling, started: 101, umask: "0077" })
    expect_report("30 bad", "Their ancestries meet at bash (pid 2).")
  })
}
