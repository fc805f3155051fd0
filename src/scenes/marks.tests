// Which marks are refused, and how they carry over from a record.
import server/scenarios { CommandResult, run_command }
import /src/fake_proc { Process }
import ./helpers/machine {
  deny, end_process, failing, launchers, sibling, tall_family, with_processes, working,
}
import ./helpers/runs {
  copies_may_show, expect_report, refusal, refusal_of_mark, save_as, warning_about,
}

const with_passwords: List<Process> = [
  Process { ..working, environment: ["DB_PW=aaa111"] },
  Process { ..failing, environment: ["DB_PW=bbb222"] },
]

test "a mark that matches nothing is refused, by its position" with scenarios {
  with_processes(with_passwords, () => {
    mark = each("DBPW", "DB_PW,PIN", "DB_*,PIN", "")
    expect run_command("20 30 --secret={mark}") == refusal_of_mark(1)
    expect run_command("20 30 --secret DB_PW --secret bbb222") == refusal_of_mark(2)
  })
}

test "a pattern may match nothing, and so may any mark if a side is unreadable" with scenarios {
  with_processes(with_passwords, () => {
    expect_report(
      "20 30 -s db_pw -s AWS_*",
      "DB_PW differs\n   working: hidden\n   failing: hidden",
    )
    deny("/proc/30/environ")
    expect run_command("20 30 --secret DBPW").exit_code == 3
  })
}

test "a mark may match what's left of a damaged environment" with scenarios {
  runner = Process { ..launchers[2], environment: ["PIN=zq7xk", "junk"] }
  with_processes(
    [runner, working, Process { ..failing, environment: ["URL=db://zq7xk@h"] }],
    () => {
      expect_report("20 30 --secret PIN", `   failing: "db://***@h"`)
    },
  )
}

// What a mark does if DB_PW is the only variable.
table Mark     | text: Str   | fits: Bool | may_miss: Bool {
  exact        | "DB_PW"     | true       | false
  lower_case   | "db_pw"     | true       | false
  pattern      | "D*W"       | true       | true
  idle_pattern | "AWS_*"     | false      | true
  part         | "DB_P"      | false      | false
  list         | "DB_PW,PIN" | false      | false
  pattern_list | "DB_*,*"    | false      | false
  empty        | ""          | false      | false
  value        | "zq7xk"     | false      | false
}

table Place | pid: Int {
  nobody    | 0
  top       | 9
  common    | 1
  bash      | 2
  runner    | 3
  good      | 20
  bad       | 30
}

fn expect_plain_refusal(marks: [Mark], holder: Place, is_damaged: Bool, denied: Place) {
  var all = tall_family(), result = CommandResult {}
  for edit process in all {
    if process.pid != holder.pid { continue }
    process.environment.push("DB_PW=zq7xk")
    if is_damaged { process.environment.push("junk") }
  }

  with_processes(all, () => {
    deny("/proc/{denied.pid}/environ")
    result = run_command("20 30{marks.map(mark => " --secret={mark.text}").join("")}")
  })

  is_seen = holder is not :nobody and holder != denied
  is_excused = denied is :good | :bad or (is_damaged and holder is :good | :bad)
  idle = marks.find_where(mark => not mark.may_miss and not (mark.fits and is_seen))
  if idle is some(at) and not is_excused {
    expect result == refusal_of_mark(at + 1)
  } else {
    expect result.exit_code != 2 and result.stderr == "" and result.stdout != ""
  }
}

test "a report is printed just when each mark matches or is excused" (
  marks: List<Mark>,
  holder: Place,
  is_damaged: Bool,
  denied: Place,
) with scenarios {
  expect_plain_refusal(marks.first_items(3), holder, is_damaged, denied)
}

test "a mark is matched in each process, whichever is unreadable" with scenarios {
  expect_plain_refusal([:exact, :part], each(Place.all), each(false, true), each(Place.all))
}

test "a mark that's given when comparing applies to a record" with scenarios {
  bad = Process { ..sibling, environment: ["DB_PW=aaa111", "URL=db://aaa111@h"] }
  with_processes([working, bad], () => {
    save_as("bad", "30")
    end_process(30)
    expect_report(
      "20 bad -s DB_PW",
      "DB_PW is set only on the failing side\n   working: not set\n   failing: hidden",
    )
    expect not expect_report("20 bad -s DB_PW", `   failing: "db://***@h"`).contains("may show")
    expect run_command("20 bad -s DBPW") == refusal_of_mark(1)
  })
}

test "a record's marks hide the other side's values, in the report and in errors" with scenarios {
  good = Process { ..working, environment: ["PIN=mw4", "AWS_ID=pjj", "URL=db://mw4:pjj"] }
  with_processes([good, Process { ..failing, environment: ["PIN=zq7xk"] }], () => {
    save_as("bad", "30 -s pin -s AWS_*")
    save_as("good", "20")
    for pair in ["20 bad", "bad 20", "good bad", "bad good"] {
      report = expect_report(pair, `: "db://***:***"`)
      expect not report.contains("mw4") and not report.contains("pjj")
    }

    expect run_command("good mw4 -s PIN") == refusal("can't read ***: no such file or folder")
  })
}

test "a mark that saving accepted isn't refused later" with scenarios {
  runner = Process { ..launchers[2], environment: ["PIN=zq7xk", "junk"] }
  with_processes([runner, working, failing], () => {
    save_as("bad", "30 -s PIN")
    report = expect_report("20 bad -s PIN", copies_may_show, 0)
    expect report.ends_with(warning_about("pid 3"))
  })
}
