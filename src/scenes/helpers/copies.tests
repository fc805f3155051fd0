// Makes secrets of many shapes, and processes that have copies of them.
import server/scenarios { run_command }
import /src/fake_proc { Process }
import ./machine { failing, launchers, with_processes, working }

// Returns process 30, with a copy of the text in each place that a report shows or a record keeps.
pub fn process_with_copies(text: Str, host: Str = "host") -> Process {
  Process {
    ..failing,
    name: text.first_bytes(15),
    environment: ["URL=db://{text}@{host}", "PATH=/a/{text}/b", "N{text}=1"],
    arguments: "job --pin={text}".split(' ').map(word => "{word}"),
    folder: "/srv/{text}",
  }
}

pub type Spelling = plain | upper_hex | lower_hex | plus

pub type Spellings = List<Spelling> where it.size > 0

// Spells the text's bytes in each of these ways in turn.
fn encode(text: Str, spellings: Spellings) -> Text {
  var encoded = ""
  for at, byte in text.bytes {
    encoded.add(match spellings[at % spellings.size] {
      :upper_hex => "%{Int(byte).hex(2).upper_ascii()}"
      :lower_hex => "%{Int(byte).hex(2)}"
      :plus if byte == ' ' => "+"
      :plain | :plus => "{Char(byte)}"
    })
  }

  encoded
}

// In each secret, 7 and 8 stand for letters that only it has.
pub table Shape | secret: Str    | copied: Str {
  word          | "7@8/7!8"      | "7@8/7!8"
  colon         | "77:88"        | "77:88"
  spaced        | "77 8+8"       | "77 8+8"
  percent       | "7%8%257%418%" | "7%8%257%418%"
  equals        | "77=88=7"      | "77=88=7"
  respaced      | " 77\t88\n"    | "77 88"
  line          | "A\n777888\nB" | "777888"
}

// Returns a secret of this shape, with these letters for its 7s and 8s, and an encoded copy of it.
pub fn secret_and_copy(
  shape: Shape,
  spellings: Spellings,
  first: Str,
  second: Str,
) -> (Text, Text) {
  copied = shape.copied.replace("7", first).replace("8", second)
  (shape.secret.replace("7", first).replace("8", second), encode(copied, spellings))
}

// The runner holds the secret, and process 30 has encoded copies of it.
fn report_with_copy(shape: Shape, spellings: Spellings, letters: Str, options: Str) -> Text {
  (secret, copied) = secret_and_copy(shape, spellings, letters[..1], letters[1..])
  runner = Process { ..launchers[2], environment: ["PIN={secret}"] }
  var report = ""
  with_processes([runner, working, process_with_copies(copied)], () => {
    report = run_command("20 30 --secret PIN {options}").stdout
  })

  report
}

// Expects the report to be the same for two secrets of this shape.
pub fn expect_no_trace(shape: Shape, spellings: Spellings, options: Str) {
  report = report_with_copy(shape, spellings, "zq", options)
  expect report.contains(`"db://***@host"`)
  expect report == report_with_copy(shape, spellings, "jx", options)
}
