import ./proc_files

fn collected(marks: [Text], environments: [Text]) -> Secrets {
  Secrets.collect(marks, environments.map(contents => Launch {
    ..Launch.unreadable(:lost, :exited),
    environment: proc_files.parse_environment(contents),
  }))
}

fn masked(values: [Text], text: Str) -> Text {
  collected(["S"], values.map(value => "S={value}\0")).mask(text).utf8_lossy()
}

test "a mark is a name or a pattern, in either case" {
  secrets = collected(["db_url", "AWS_*", "*_DSN", "A*B*B"], [])
  expect secrets.is_secret(each("DB_URL", "AWS_", "AWS_ID", "my_dsn", "ABB", "AxByB"))
  expect not secrets.is_secret(each("DB_URL2", "X_AWS_ID", "MY_DSN2", "AB"))
}

test "some names are secret without a mark" {
  secrets = collected([], [])
  expect secrets.is_secret(each("GITHUB_TOKEN", "npm_password", "AWS_SECRET_ACCESS_KEY"))
  expect not secrets.is_secret(each("TOKENIZERS_PARALLELISM", "KEYBOARD", "PWD"))
}

test "values come from every process, and from repeated names" {
  secrets = collected(["S"], ["S=one\0S=two\0OTHER=plain\0", "S=three\0"])
  expect secrets.mask("one two three plain") == "*** *** *** plain".bytes
}

test "a short value is masked elsewhere only if it's marked" {
  environment = "USE_TOKEN=false\0TOKEN=abcdef\0"
  expect collected([], [environment]).mask("false abcdef") == "false ***".bytes
  expect collected(["USE_TOKEN"], [environment]).mask("false abcdef") == "*** ***".bytes
}

test "spacing doesn't make a short value long enough to mask elsewhere" {
  expect collected([], ["USE_TOKEN=no    \0"]).mask("no") == "no".bytes
}

expect masked(["abc", "abcdef"], "<abcdef>") == "<***>"
expect masked(["abcd", "cdef"], "<abcdef>") == "<***>"
expect masked(["aba"], "<ababa>") == "<***>"
expect masked(["x", "a**"], "ax") == "*"
expect masked([""], "text") == "text"

table Symbol | text: Str {
  a          | "a"
  b          | "b"
  star       | "*"
}

fn spell(symbols: [Symbol]) -> Text { symbols.map(symbol => "{symbol.text}").join("") }

test "masking ends, and leaves no secret" (values: List<List<Symbol>>, text: List<Symbol>) {
  words = values.map(value => spell(value)).filter(word => word != "")
  shown = masked(words, spell(text))
  expect not words.any(word => shown.contains(word))
}

type Letters = List<Bool> where it.size <= 12

fn spell_letters(letters: [Bool]) -> Text {
  letters.map(is_a => if is_a { "a" } else { "b" }).join("")
}

test "every byte of every copy is masked, and no other" (values: List<Letters>, letters: Letters) {
  words = values.first_items(3).map(value => spell_letters(value.first_items(3)))
  text = spell_letters(letters)
  var expected = ""
  for at in 0..text.size {
    is_covered = words.any(word => {
      any start in 0..=at { at < start + word.size and text[start..].starts_with(word) }
    })

    if not is_covered {
      expected.add(text[at..at + 1])
    } else if not expected.ends_with("*") {
      expected.add("***")
    }
  }

  expect masked(words, text) == expected
}

// These make escapes of each other, so one text can often be read in several ways.
table Piece | text: Str {
  percent   | "%"
  two       | "2"
  five      | "5"
  b         | "b"
  space     | " "
  plus      | "+"
  escaped   | "%25"
  two_hex   | "%32"
  space_hex | "%20"
  plus_hex  | "%2B"
}

fn join_pieces(pieces: [Piece]) -> Text { pieces.map(piece => "{piece.text}").join("") }

// Lists every way to spell the value. None of these bytes has two letters in its escape.
fn all_copies(value: Str) -> List<Text> {
  if value == "" { return [""] }
  escape = "%{Int(value[0]).hex(2)}"
  var heads: List<Text> = [value[..1], escape, escape.upper_ascii()]
  if value[0] == ' ' { heads.push("+") }
  tails = all_copies(value[1..])
  Set.of(heads).keys().flat_map(head => tails.map(tail => head + tail))
}

fn expect_copies_masked(value: Str, text: Str) {
  copies = all_copies(value)
  var is_covered = List.filled(text.size, false)
  for start in 0..text.size {
    for each in copies {
      if text[start..].starts_with(each) { is_covered[start..start + each.size].fill(true) }
    }
  }

  var expected = ""
  for at in 0..text.size {
    if not is_covered[at] {
      expected.add(text[at..at + 1])
    } else if not expected.ends_with("*") {
      expected.add("***")
    }
  }

  secrets = Secrets { marks: [], values: [copy value.bytes], assignments: [] }
  expect secrets.mask(text).utf8_lossy() == expected
}

test "every byte of every encoded copy is masked, and no other" (
  value: List<Piece>,
  text: List<Piece>,
) {
  expect_copies_masked(join_pieces(value).first_bytes(4), join_pieces(text))
}

test "each spelling of each short secret is masked" {
  value = join_pieces([each(Piece.all), each(Piece.all)]).first_bytes(4)
  for spelled in all_copies(value) { expect_copies_masked(value, "%{spelled}25") }
}

table Spacing | text: Str {
  nothing     | ""
  space       | " "
  tab         | "\t"
  newline     | "\n"
  dos_newline | "\r\n"
  indent      | "\n    "
}

type Spacings = List<Spacing> where 1 <= it.size <= 5

test "a secret is masked whatever spacing it loses at its ends" (
  start: Spacing,
  gaps: Spacings,
  end: Spacing,
) {
  core = gaps.map(gap => "z{gap.text}").join("") + "q"
  expect masked(["{start.text}{core}{end.text}"], "<{core}>") == "<***>"
}

test "a secret's lines are masked however they're joined" (ends: Spacings, joint: Spacing) {
  lines = List.filled_by(ends.size, i => "zq7 x{i}")
  value = List.filled_by(ends.size, i => "{lines[i]}{ends[i].text}").join("\n")
  shown = masked([value], lines.join(each(joint.text, `\n`)))
  expect shown.replace("*", "").replace(`\n`, "").is_blank()
}

test "a secret is cut only by a separator that it holds" {
  secrets = collected(["S"], ["S=user:pass\0"])
  expect secrets.would_be_cut("/a/user:pass/b", ':')
  expect not secrets.would_be_cut("/a/user:other", ':')
  expect not secrets.would_be_cut("a user:pass", ' ')
}
