// Nothing that a process or a record holds can control the terminal.
import server/scenarios { run_command }
import /src/fake_proc { Process }
import ./helpers/machine { deny, failing, launchers, sibling, with_processes, working }
import ./helpers/runs { either_order, expect_report, save_as }

// Returns the report, without its quotes, on a process that has the text in all that it holds.
fn report_with_text_everywhere(text: Str, command: Str) -> Text {
  runner = Process { ..launchers[2], name: "r{text}" }
  wrapper = Process { pid: 4, parent: 3, name: "w{text}" }
  good = Process { ..working, environment: ["PATH=/a{text}:/b{text}"] }
  bad = Process {
    ..failing,
    parent: 4,
    name: "p{text}",
    environment: ["N{text}=v{text}", "PATH=/b{text}:/a{text}:/c{text}:/u{text}"],
    arguments: ["job", "x{text}"],
    folder: "/srv/{text}",
  }

  var report = ""
  with_processes([runner, wrapper, good, bad], () => {
    for path in ["/a{text}/t{text}", "/b{text}/t{text}", "/c{text}/only", "/u{text}/unseen"] {
      fake_proc.install(path)
    }

    fake_proc.link("/a{text}/l{text}", "/b{text}/l{text}")
    fake_proc.install("/a{text}/l{text}")
    deny("/proc/4/environ")
    deny("/u{text}")
    report = run_command(command).stdout.replace("\"", "")
  })

  report
}

test "control codes are spelled out wherever a process holds them" with scenarios {
  (code, spelled) = each(
    ("\u{1b}[2J", `\x1b[2J`),
    ("\n", `\n`),
    ("\r", `\r`),
    ("\u{9b}", `\xc2\x9b`),
    ("\u{202e}", `\xe2\x80\xae`),
  )

  // Quotes aside, the report is the one for a plain word in the same places.
  command = "{each(either_order)} {each("", "--all")}"
  plain = report_with_text_everywhere("QQ", command)
  for part in [
    "pQQ (pid 30)", "wQQ (pid 4): ", "NQQ is", "order: ", "lQQ: one", "tQQ: ", "in: /uQQ",
  ] {
    expect plain.contains(part)
  }

  expect report_with_text_everywhere(code, command) == plain.replace("QQ", spelled)
}

test "masking can't join the halves of two characters into a control code" with scenarios {
  // The escapes spell the first secret. Its mask spells the second, which is the middle of £z***Û.
  with_processes([working, failing], () => {
    fake_proc.write("/proc/30/environ", concat([
      `A_TOKEN=\x01\x01`.bytes,
      "\0B_TOKEN=".bytes,
      [0xa3, 'z', '*', '*', '*', 0xc3],
      "\0V=£z\u{1}\u{1}Û31m\0".bytes,
    ]))

    expect_report("20 30", `   failing: "31m"`)
  })
}

test "a record that was written by hand can't add lines to the report" with scenarios {
  with_processes([working, sibling], () => {
    record = save_as("bad", "30").replace("files", `files\nforged`)
    scenarios.write_file("bad", record)
    expect not expect_report("20 bad", `1024 files\nforged, hard limit 4096 files\nforged`)
      .contains("\nforged")
  })
}
