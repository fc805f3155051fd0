// What's hidden, withheld and warned of if a process's secrets can't be known.
import io
import server/scenarios { CommandResult, run_command }
import /src/fake_proc { Process }
import ./helpers/machine {
  deny, failing, launchers, replace_process, tall_family, with_processes, working,
}
import ./helpers/runs { either_order, expect_report, refusal_of_mark, save_as, warning_about }

test "arguments are hidden if the secrets in them can't be known" with scenarios {
  bad = Process { ..failing, environment: ["PIN=zq7xk"], arguments: ["job", "zq7xk"] }
  with_processes([working, bad], () => {
    deny("/proc/30/environ")
    expect_report(
      "20 30 --secret PIN",
      "The arguments differ\n   working: hidden\n   failing: hidden",
    )
    expect not run_command("{each(either_order)} --secret PIN").stdout.contains("zq7xk")
  })
}

test "arguments are hidden whatever kept the environment from being read" with scenarios {
  with_processes([working, Process { ..failing, arguments: ["job", "zq7xk"] }], () => {
    io.remove("/proc/30/environ")
    expect_report(
      "20 30 --secret PIN",
      "The arguments differ\n   working: hidden\n   failing: hidden",
    )
  })
}

test "a process that has put a secret in its title doesn't give it away" with scenarios {
  bad = Process { ..failing, name: "job zq7xk", environment: ["         "], folder: "/srv/zq7xk" }
  with_processes([working, bad], () => {
    expect not run_command("20 30 --secret PIN").stdout.contains("zq7xk")
    expect_report("20 30 --secret PIN", "Failing: pid 30 < runner (pid 3) < init (pid 1)")
    expect_report("20 30", "   working: /home\n   failing: /srv/zq7xk")
  })
}

test "the report is the same whatever a process with unknown secrets says" with scenarios {
  holder = each(1, 2, 3, 20, 30)
  obstacle = each("denied", "gone", "overwritten")
  command = "20 30 --secret PIN* {each("", "--all")}"
  var results = List<CommandResult>()
  for value in ["zq7xk", "mw4"] {
    var all = launchers + [working, Process { ..failing, environment: ["TZ=CET"], umask: "0077" }]
    for edit process in all {
      if process.pid != holder { continue }
      process.name = value
      process.arguments.push(value)
      process.folder = "/srv/{value}"
      process.environment = [if obstacle == "overwritten" { "   " } else { "PIN={value}" }]
    }

    with_processes(all, () => {
      if obstacle == "denied" { deny("/proc/{holder}/environ") }
      if obstacle == "gone" { io.remove("/proc/{holder}/environ") }
      results.push(run_command(command))
    })
  }

  expect results[0] == results[1] and results[0].exit_code == 1
}

test "a closing line names a runner whose secrets can't be known" with scenarios {
  runner = Process { ..launchers[2], environment: ["runner: idle", ""] }
  with_processes([runner, Process { ..working, environment: ["DB_PW=dev111"] }, failing], () => {
    marked = run_command("20 30 --secret DB_PW")
    expect marked.exit_code == 1 and marked.stdout.ends_with("\n{warning_about("pid 3")}")
    expect not run_command("20 30").stdout.contains("may show")

    replace_process(working)
    expect run_command("20 30 --secret DB_PW") == refusal_of_mark(1)
  })
}

type Condition = readable | denied | overwritten | damaged

// Runs the scene with each process's environment in the condition that's at its position.
fn with_conditions(family: [Process], conditions: [Condition], scene: fn()) {
  var all = copy family
  for at, edit process in all {
    match conditions[at] {
      :overwritten => process.environment = ["title", ""]
      :damaged => {
        process.environment.insert(0, "A=1")
        process.environment.push("junk")
      }
      :readable | :denied => {}
    }
  }

  with_processes(all, () => {
    for at, process in all {
      if conditions[at] is :denied { deny("/proc/{process.pid}/environ") }
    }

    scene()
  })
}

// The conditions are those of the processes in `tall_family`.
fn expect_plain_warning(conditions: [Condition], pair: Str, ancestors: [Int]) {
  all = tall_family()
  var unreadable = List<Int>()
  for at, process in all {
    if conditions[at] is not :readable { unreadable.push(process.pid) }
  }

  named = ancestors.filter(pid => unreadable.has(pid)).map(pid => "pid {pid}").join(", ")
  with_conditions(all, conditions, () => {
    (plain, marked) = (run_command(pair), run_command("{pair} --secret PIN*"))
    expect marked.exit_code == plain.exit_code and not plain.stdout.contains("may show")
    expect marked.stdout.count("may show") == if named == "" { 0 } else { 1 }
    expect named == "" or marked.stdout.ends_with(warning_about(named))
  })
}

test "the warning of unknown secrets names each unreadable ancestor once, and nobody else" (
  conditions: [Condition; 6],
) with scenarios {
  expect_plain_warning(conditions, "20 30", [2, 1, 9, 3])
}

test "a compared process's secrets are warned of only if it's the other's ancestor" with scenarios {
  conditions = List.filled(6, each(Condition.all))
  expect_plain_warning(conditions, "30 3", [3, 1, 9])
  expect_plain_warning(conditions, "3 30", [1, 9, 3])
}

test "the warning of unknown secrets is never shortened, and covers lost ancestors" with scenarios {
  wrappers = List.filled_by(12, i => Process { pid: 40 + i, parent: 41 + i, environment: [""] })
  with_processes(wrappers + [working, Process { ..failing, parent: 40, session: 9 }], () => {
    pids = List.filled_by(13, i => "pid {40 + i}").join(", ")
    expect run_command("20 30 -s PIN*").stdout.ends_with(warning_about("a lost launcher, {pids}"))
  })
}

test "a record is the same whatever a process with unknown secrets says" with scenarios {
  holder = each(3, 30)
  records = ["zq7xk", "mw4"].map(value => {
    process = Process {
      pid: holder,
      parent: if holder == 30 { 3 } else { 1 },
      name: value,
      environment: ["job {value}={value}", "PIN={value}", "junk"],
      arguments: ["job", value],
      folder: "/srv/{value}",
    }

    var record = ""
    with_processes(if holder == 30 { [process] } else { [process, failing] }, () => {
      record = run_command("--save 30 --secret PIN").stdout
    })

    record
  })

  expect records[0] == records[1] and records[0] != ""
}

const warning_of_copies = "whymine: the process's environment couldn't be read, so other copies "
  + "of a secret may remain in the record\n"

test "a job with a title is saved without its parent's arguments, given a mark" with scenarios {
  runner = Process { ..launchers[2], arguments: ["sh", "-c", "PIN=zq7xk perl job & wait"] }
  with_processes([runner, working, Process { ..failing, environment: ["      "] }], () => {
    result = run_command("--save 30 --secret PIN")
    expect not result.stdout.contains("zq7xk")
    expect result.exit_code == 3 and result.stderr == warning_of_copies
    scenarios.write_file("bad", result.stdout)
    expect_report("20 bad", "No meaningful differences in what could be read.", 3)
    expect save_as("plain", "30", exit_code: 3).contains("PIN=zq7xk perl job")
  })
}

// The conditions are those of the processes in `tall_family`, where process 30 is the last.
test "a secret that the saved process was given isn't in anyone's arguments or folder" (
  conditions: [Condition; 6],
) with scenarios {
  results = ["zq7xk", "mw4"].map(value => {
    var all = tall_family(), result = CommandResult {}
    all[5].environment = ["PIN={value}"]
    for edit process in all {
      process.arguments.push(value)
      process.folder = "/srv/{value}"
    }

    with_conditions(all, conditions, () => { result = run_command("--save 30 --secret PIN") })
    result
  })

  expect results[0] == results[1] and results[0].stdout != ""
  expect (results[0].exit_code, results[0].stderr)
    == if conditions[5] is :readable { (0, "") } else { (3, warning_of_copies) }
}
