// A short report leaves out parts of long values and lists, but never shows more of a secret.
import server/scenarios { run_command }
import /src/fake_proc { Process }
import ./helpers/machine { failing, with_environments, with_processes, working }
import ./helpers/runs { expect_report }

test "two long values are each cut down to where they differ" with scenarios {
  long = "z".repeat(200)
  good = Process { ..working, environment: ["A={long}"] }
  with_processes([good, Process { ..failing, environment: ["A=1{long}", "A={long}2"] }], () => {
    expect_report("20 30", "   failing: \"1{long[..98]}..., then ...{long[..98]}2\"")
  })
}

test "only eight affected programs are listed, unless --all is given" with scenarios {
  with_environments(["PATH=/d/ten"], ["PATH=/none"], () => {
    for at in 0..10 { fake_proc.install("/d/ten/t{at}") }
    lines = List.filled_by(10, at => "     t{at}: working finds /d/ten/t{at}, failing nothing")
    expect_report("20 30", "   programs affected:\n{lines[..8].join("\n")}\n     and 2 more")
    full = expect_report("20 30 --all", "   programs affected:\n{lines.join("\n")}")
    expect not full.contains(" more\n")
  })
}

test "a long key that escapes spell again is masked, with or without --all" with scenarios {
  key =
    `[REDACTED]`
  expanded = key.replace(`\n`, "\n")
  good = Process { ..working, environment: ["SIGNER={key}"] }
  (bad, line) = each(
    (Process { ..failing, environment: ["SIGNER={key}", "PEM={expanded}"] }, `   failing: "***"`),
    (Process { ..good, pid: 30, arguments: ["job", expanded] }, `   failing: job "***"`),
  )

  with_processes([good, bad], () => {
    command = "20 30 --secret SIGNER {each("", "--all")}"
    expect not expect_report(command, line).contains("MC4CAQAw")
  })
}

// What comes between two words. The report escapes, quotes or splits at most of these.
table Joint | text: Str {
  dash      | "-"
  newline   | "\n"
  quote     | "\""
  backslash | "\\"
  escape    | "\u{1b}"
  space     | " "
  colon     | ":"
}

type Joints = List<Joint> where it.size > 0

type Spot = variable | both_values | argument | arguments | path | folder

fn process_with_text(process: Process, spot: Spot, text: Str) -> Process {
  match spot {
    :variable => Process { ..process, environment: ["A={text}"] }
    :both_values => Process { ..process, environment: ["A={text}", "A={text.replace("k", "q")}"] }
    :argument => Process { ..process, arguments: ["job", text] }
    :arguments => Process { ..process, arguments: text.split(' ').map(word => "{word}") }
    :path => Process { ..process, environment: ["PATH=/{text}"] }
    :folder => Process { ..process, folder: "/{text}" }
  }
}

// The failing side has 40 words, and the working side has the first few of them. The secret is a
// stretch of some line of the full report, so it may take in escapes and the report's own words.
fn expect_no_more_shown(spot: Spot, joints: Joints, shared: Size, start: Size, size: Size) {
  words = List.filled_by(40, at => "k{at.zero_pad(2)}")
  joined = List.filled_by(40, at => "{words[at]}{joints[at % joints.size].text}")
  good = process_with_text(working, spot, joined.first_items(shared).join("") + "end")
  with_processes([good, process_with_text(failing, spot, joined.join(""))], () => {
    for line in run_command("20 30 --all").stdout.lines().filter(line => line.contains("k39")) {
      secret = line[start % line.size..].first_bytes(size)
      fake_proc.write("/proc/3/environ", "PIN={secret}\0")
      brief = run_command("20 30 -s PIN").stdout.lines().map(each => "{each}")
      full = run_command("20 30 -s PIN --all").stdout.lines().map(each => "{each}")
      expect brief.size == full.size
      for at, shown in brief {
        expect words.filter(word => shown.contains(word) and not full[at].contains(word)) == []
      }
    }
  })
}

test "a short report shows no word that the full one masks" (
  spot: Spot,
  joints: Joints,
  shared: u8,
  start: u8,
  size: u8,
) with scenarios {
  expect_no_more_shown(spot, joints, Int(shared) % 40, Int(start), Int(size))
}

test "a short report masks a secret that begins in a label, or runs along a list" with scenarios {
  joint = each(Joint.newline, :space, :colon)
  expect_no_more_shown(each(Spot.all), [joint], each(0, 30), each(5, 40), 150)
}
