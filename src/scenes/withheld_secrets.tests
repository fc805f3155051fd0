// A record holds no secret, and nothing is concluded from what it withholds.
import server/scenarios { run_command }
import /src/fake_proc { Process }
import ./helpers/copies { Shape, Spellings, process_with_copies, secret_and_copy }
import ./helpers/machine { failing, launchers, sibling, tall_family, with_processes, working }
import ./helpers/runs { copies_may_show, expect_report, refusal, save_as }

test "saving is refused if the record would spell a marked value" with scenarios {
  (variable, options) = each(
    ("PIN=1", "-s PIN"),
    ("PIN=1024\n", "-s PIN"),
    ("PIN=umask", "-s PIN"),
    ("PIN=zq7xk", "-s PIN -s zq7xk*"),
    ("MY_KEY=zq7xk9", "-s zq7xk9*"),
  )

  with_processes([Process { ..launchers[2], environment: [variable] }, failing], () => {
    expect run_command("--save 30 {options}")
      == refusal("the record would spell a secret value, so it can't be saved")
  })
}

test "a value that only looks secret may be one of the record's own words" with scenarios {
  with_processes([Process { ..failing, environment: ["DB_PASSWORD=running"] }], () => {
    save_as("bad", "30")
  })
}

// The runner holds the secret, and it and process 30 have a copy in each place that's recorded.
fn record_with_copy(shape: Shape, spellings: Spellings, letters: Str) -> Text {
  (first, second) = (letters[..2], letters[2..])
  (secret, encoded) = secret_and_copy(shape, spellings, first, second)
  copied = encoded.replace("/", "%2F")  // It has to be one name on the disk.

  // What's beside a copy has some of the secret's letters, so that has to be withheld too.
  var copier = process_with_copies(copied, host: first)
  copier.environment += ["CPATH=.", "CDPATH=/lib"]
  copier.arguments.insert(1, first)
  runner = Process { ..copier, pid: 3, parent: 1, environment: ["PIN={secret}", "B={copied}"] }
  var record = ""
  with_processes([runner, copier], () => {
    for folder in ["/a/{copied}/b", "/srv/{copied}", "/lib/{copied}"] {
      fake_proc.install("{folder}/{first}")
    }

    record = save_as("bad", "30 --secret PIN")
  })

  record
}

test "a record is the same whatever a secret is, however it's spelled" (
  shape: Shape,
  spellings: Spellings,
) with scenarios {
  expect record_with_copy(shape, spellings, "zzqq") == record_with_copy(shape, spellings, "jjxxx")
}

test "what a record withholds isn't compared, and is named" with scenarios {
  environment: List<Text> = ["PIN=zq7xk", "URL=db://zq7xk@h"]
  with_processes([Process { ..working, environment }, Process { ..sibling, environment }], () => {
    record = save_as("bad", "30 --secret PIN")
    expect not record.contains("zq7xk") and not record.contains("db://")
    report = expect_report(
      "20 bad {each("", "-s PIN", "-s pin -a")}",
      """
        No meaningful differences in what could be read.

        Not compared: PIN, URL (withheld from a record).
        {copies_may_show}
        """,
      3,
    )

    expect not report.contains("zq7xk")
    expect_report("bad bad", "Not compared: PIN, URL (withheld from a record).", 3)

    fake_proc.write("/proc/30/environ", "PIN=other-and-longer\0URL=x/other-and-longer\0")
    expect save_as("other", "30 --secret PIN") == record
  })
}

test "a withheld variable differs from an unset or empty one" with scenarios {
  name = each("PIN", "PATH")
  (environment, shown) = each<(List<Text>, Text)>(([], "not set"), (["{name}="], "empty"))
  bad = Process { ..sibling, environment: ["{name}=zq7xk"] }
  with_processes(
    [Process { ..launchers[1], environment }, Process { ..working, environment }, bad],
    () => {
      save_as("bad", "30 --secret {name}")
      expect_report(
        "20 bad",
        """
             working: {shown}
             failing: hidden
             first appears on the failing side in job (pid 30), a child of bash (pid 2)

          {copies_may_show}
          """,
      )
    },
  )
}

test "a secret that the failing job lost is pinned, though its parent's is withheld"
    with scenarios {
  environment: List<Text> = ["API_TOKEN=zq7xk9"]
  all = [Process { ..launchers[1], environment }, Process { ..working, environment }, sibling]
  with_processes(all, () => {
    save_as("bad", "30")
    expect_report(
      "20 bad",
      """
        1. API_TOKEN is set only on the working side
           working: hidden
           failing: not set
           first appears on the failing side in job (pid 30), a child of bash (pid 2)

        {copies_may_show}
        """,
    )
  })
}

test "withheld arguments, folders, names and searches count as unreadable" with scenarios {
  runner = Process { ..launchers[2], name: "zq7xk", environment: ["PIN=zq7xk"] }
  bad = Process {
    ..failing,
    environment: ["Nzq7xk=1", "PATH=/a", "CPATH=/zq7xk"],
    arguments: ["job", "zq7xk"],
    folder: "/zq7xk",
  }

  with_processes([runner, Process { ..working, environment: ["B=1", "PATH=/b"] }, bad], () => {
    for path in ["/a/zq7xk", "/a/cc", "/b/cc"] { fake_proc.install(path) }
    save_as("bad", "30 --secret PIN")
    expect_report("20 bad", "Failing: job (pid 30) < pid 3 < init (pid 1)")
    expect_report("20 bad", "CPATH is set only on the failing side, and may select different files")
    expect_report("20 bad", "PATH differs, and may select different programs")
    expect not expect_report(
      "20 bad",
      """
        Not compared: the failing side's variables whose names hold a secret (withheld from its record).
        Not compared: the failing side's arguments (withheld from its record).
        Not compared: the failing side's working folder (withheld from its record).
        Not compared: B (withheld from a record).
        """,
    ).contains("cc")
  })
}

test "a withheld variable matches a mark, and copies that saving kept are warned of"
    with scenarios {
  with_processes([working, Process { ..sibling, environment: ["MY_KEY=abc", "A=abc"] }], () => {
    save_as("bad", "30")
    expect_report("20 bad", copies_may_show)
    expect_report("20 bad -s my_key", "so either side's copies of it may show.")
  })
}

// What a process has for A. With the mark PIN, the last two are withheld from a record.
table ValueOfA | entry: Str {
  nothing      | "B=1"
  empty        | "A="
  one          | "A=1"
  two          | "A=2"
  copy_one     | "A=1zq7xk"
  copy_two     | "A=2zq7xk"
}

// The values are those of the processes in `tall_family`.
test "a record never gives a verdict or a pin that its process belies" (values: [ValueOfA; 6])
    with scenarios {
  var all = tall_family()
  for at, edit process in all { process.environment = ["B=1", values[at].entry] }
  all[3].environment.push("PIN=zq7xk")
  value_in = Map.of_pairs(List.filled_by(6, at => ("{all[at].pid}", values[at])))
  with_processes(all, () => {
    running = run_command("20 30 -s PIN")
    for pid in [20, 30] { save_as("{pid}.launch", "{pid} -s PIN") }
    for pair in ["20.launch 30", "20 30.launch", "20.launch 30.launch"] {
      result = run_command(pair)
      expect result.exit_code == running.exit_code
        or (result.exit_code == 3 and result.stdout.contains("Not compared: A "))
      expect not result.stdout.contains("zq7xk") and not result.stdout.contains("changed between")
      for line in result.stdout.lines().filter(line => line.contains("a child of")) {
        pids = line.split_text("(pid ").map(piece => "{piece.cut(')').0}")
        expect value_in.get(pids[1]) != value_in.get(pids[2])
      }
    }
  })
}
