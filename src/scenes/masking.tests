// No report or error shows a secret, or a copy of one.
import server/scenarios { CommandResult, run_command }
import /src/fake_proc { Process }
import ./helpers/copies { Shape, Spellings, expect_no_trace, process_with_copies }
import ./helpers/machine { failing, launchers, with_processes, working }
import ./helpers/runs { either_order, expect_report }

test "a secret is nowhere in the report, wherever it was copied" with scenarios {
  value = each("zq7xk", "zq7:xk", "zq7 xk", "zq7\"\nxk", "zq7{"y".repeat(200)}xk")
  var bad = Process { ..process_with_copies(value), name: value }
  bad.environment.insert(0, "PIN={value}")
  with_processes([Process { ..working, environment: ["PIN=other", "PATH=/a"] }, bad], () => {
    report = run_command("20 30 --secret PIN {each("", "--all")}").stdout
    expect report.contains("PIN differs\n   working: hidden\n   failing: hidden\n")
    expect report.contains(`"db://***@host"`)
    expect not ["zq7", "xk", "other"].any(piece => report.contains(piece))
  })
}

// The holder has the value as its PIN, and process 30 has copies of it.
fn report_with_secret(value: Str, holder: Int, command: Str) -> CommandResult {
  copier = Process { ..process_with_copies(value), name: "n{value}" }
  var all = launchers + [Process { ..working, environment: ["PATH=/a"] }, copier]
  for edit process in all {
    if process.pid == holder { process.environment.push("PIN={value}") }
  }

  var result = CommandResult {}
  with_processes(all, () => {
    fake_proc.install("/a/{value}/b/job")
    fake_proc.install("/a/{value}/b/t{value}")
    result = run_command(command)
  })

  result
}

test "the report is the same whatever a secret is, whoever holds it" with scenarios {
  (one, another) = each(
    ("zq7xk", "mw4"),
    ("zq7:xk", "mw4:p:j"),
    ("zq7 xk", "mw4 p j"),
    ("zq7\"\u{1b}xk", "mw4"),
    ("zq7{"y".repeat(200)}xk", "mw4"),
  )

  holder = each(1, 2, 3, 20, 30)
  command = "{each(either_order)} --secret pin {each("", "--all")}"
  first = report_with_secret(one, holder, command)
  expect first.stdout.contains(`"db://***@host"`) and first.stderr == ""
  expect first == report_with_secret(another, holder, command)
}

test "a secret that only an ancestor holds is masked" with scenarios {
  runner = Process { ..launchers[2], environment: ["API_TOKEN=zq7xk9"] }
  with_processes([runner, working, Process { ..failing, arguments: ["job", "zq7xk9"] }], () => {
    expect_report("20 30", "   failing: job ***")
  })
}

test "a secret in a variable's last value is hidden as one in its first is" with scenarios {
  runner = Process { ..launchers[2], environment: ["PIN=zq7:xk", "PIN=mw4=pj"] }
  (name, last) = each(("PIN", "zq7"), ("PATH", "/zq7:xk"), ("mw4", "pj"))
  bad = Process { ..failing, environment: ["{name}=", "{name}={last}"] }
  with_processes([runner, working, bad], () => {
    expect_report("20 30 --secret PIN", "   working: not set\n   failing: hidden")
    report = run_command("20 30 --secret PIN").stdout
    expect not ["zq7", "xk", "mw4", "pj"].any(piece => report.contains(piece))
  })
}

test "a secret is masked if it's still in an environment that was written over" with scenarios {
  contents = each(
    "PIN=zq7\0xk\0",
    "PATH=/a\0/b\0PIN=zq7\0PIN=xk\0",
    "title\0\0\0PIN=zq7\0xk\0  \0",
    "PIN=zq7\0PIN=xk",
  )

  with_processes([working, Process { ..failing, environment: ["URL=db://zq7:xk@host/b"] }], () => {
    fake_proc.write("/proc/3/environ", contents)
    expect_report("20 30 --secret PIN", `   failing: "db://***:***@host/b"`)
  })
}

test "a password that's percent-encoded in a URL is masked" with scenarios {
  environment: List<Text> = [
    "DB_PW=p@ss/w0rd!x", "A=db://app:[REDACTED]@h", "B=pw=p%40ss%2fw0rd!x",
  ]
  with_processes([working, Process { ..failing, environment }], () => {
    expect_report(
      "20 30 --secret DB_PW",
      each(`   failing: "db://app:***@h"`, `   failing: "pw=***"`),
    )
  })
}

test "a plus may stand for a space, and part of an encoded copy is shown" with scenarios {
  bad = Process { ..failing, environment: ["PIN=50% off", "A=x50%25+offy", "B=50%25%20of"] }
  with_processes([working, bad], () => {
    expect_report("20 30 --secret PIN", each(`   failing: "x***y"`, `   failing: "50%25%20of"`))
  })
}

test "the report is the same whatever secret is encoded, however it's spelled" (
  shape: Shape,
  spellings: Spellings,
) with scenarios {
  expect_no_trace(shape, spellings, "--all")
}

test "a secret that a shell split into words is still hidden" with scenarios {
  value = each("zq7xk\n", " zq7xk", "zq7\nxk", "zq7  \txk\n")
  bad = Process {
    ..failing,
    environment: ["PIN={value}"],
    arguments: "job {value} -v".words().map(word => "{word}"),
  }

  with_processes([working, bad], () => {
    report = run_command("{each(either_order)} --secret PIN").stdout
    expect report.contains("The arguments differ")
    expect not report.contains("zq7") and not report.contains("xk")
  })
}

test "a secret of several lines is hidden in a copy that lost its last newline" with scenarios {
  bad = Process { ..failing, environment: ["PIN=BEGIN\nzq7xk\nEND\n", "COPY=BEGIN\nzq7xk\nEND"] }
  with_processes([working, bad], () => expect_report("20 30 --secret PIN", `   failing: "***"`))
}

test "a secret that was exported as variables is hidden" with scenarios {
  bad = Process { ..failing, environment: ["DOTENV=DB=main PW=zq7xk", "DB=main", "PW=zq7xk"] }
  with_processes([working, bad], () => {
    report = run_command("20 30 --secret DOTENV").stdout
    expect not report.contains("zq7xk")
    expect report.count("is set only on the failing side") == 3
  })
}

test "the report is the same whatever secret a name and its value spell" with scenarios {
  // The secret, and the variable that's made of it, with % and # for its two halves.
  (secret, entry) = each(
    ("%=#", "%=#"),
    ("%#==", "%#=="),
    ("%#=", "%#="),
    ("=%#", "N=%#"),
    ("%=#", "XDG_SESSION_%=#v"),
    ("A=1 %=# B=2", "%=#"),
    ("%='#'", "%='#'"),
    ("A=1\nexport %='# #'\n", "%=# #"),
  )

  command = "{each(either_order)} --secret PIN {each("", "--all", "-p zq7 -p mw4")}"
  var reports = List<Text>()
  for (head, tail) in [("zq7", "xk"), ("mw4", "pjj")] {
    runner = Process {
      ..launchers[2],
      environment: ["PIN={secret.replace("%", head).replace("#", tail)}"],
    }

    bad = Process { ..failing, environment: ["C=3", entry.replace("%", head).replace("#", tail)] }
    with_processes([runner, working, bad], () => reports.push(run_command(command).stdout))
  }

  expect reports[0] == reports[1] and reports[0].contains(`: "3"`)
}

test "a secret that was exported is hidden, whichever of its bytes are encoded" with scenarios {
  runner = Process { ..launchers[2], environment: ["PIN=A=1 zq7='xk'"] }
  entry = each("z%717=xk", "zq7=%78k", "zq7=%27xk%27", "zq7='x%6b%27", "A%3D1+zq7='%78k'")
  with_processes([runner, working, Process { ..failing, environment: [entry] }], () => {
    expect_report(
      "20 30 --secret PIN",
      "*** is set only on the failing side\n   working: not set\n   failing: hidden",
    )
  })
}

test "a secret is masked in a name that the kernel cut short" with scenarios {
  bad = Process { ..failing, name: "zq7xk0123456789", environment: ["PIN=zq7xk0123456789A"] }
  with_processes([working, bad], () => {
    expect_report("20 30 --secret PIN", "Failing: *** (pid 30) < runner (pid 3) < init (pid 1)")
  })
}

test "a name shows none of a secret, wherever the cut leaves four bytes of it" with scenarios {
  (value, title) = (each("zq7x", "zq7xk0123456789A", "zq7ééééééé"), "t".repeat(each(0..=11)))
  with_processes([working, Process { ..failing, environment: ["PIN={value}"] }], () => {
    name = concat([title, value]).first_items(15)
    fake_proc.write("/proc/3/stat", launchers[2].stat().bytes.replace("runner", name))
    expect_report("20 30 --secret PIN", "Failing: job (pid 30) < {title}*** (pid 3) < init (pid 1)")
  })
}

test "a secret that is one of the report's own words is masked too" with scenarios {
  with_processes([working, Process { ..failing, environment: ["PIN=hidden"] }], () => {
    expect_report("20 30 --secret PIN", "   failing: ***")
  })
}

test "an error doesn't spell a secret" with scenarios {
  with_processes([Process { ..working, environment: ["PIN=4321"] }], () => {
    expect run_command("{each("20 4321", "4321 20")} --secret PIN") == CommandResult {
      exit_code: 2,
      stderr: "whymine: can't read pid ***: the process has exited or is hidden\n",
    }
  })
}
