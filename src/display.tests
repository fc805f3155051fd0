import ./samples { sample }

fn brief(secret: Str = "") -> Display {
  Display { secrets: Secrets.collect(["S"], [sample(["S={secret}"])]), shows_all: false }
}

expect brief().words(["a", "", "b c", "é"]) == `a "" "b c" é`
expect brief().quoted("a\"\\\r\n\u{1b}[0m") == `"a\"\\\r\n\x1b[0m"`
expect brief().word(system.decode_file_name([0x61, 0xff])) == `"a\xff"`

test "a secret is masked before it's escaped" {
  expect brief("two\nlines").quoted("<two\nlines>") == `"<***>"`
}

test "no bytes can send a control code" (bytes: List<u8>) {
  expect not escape(bytes).char_list().any(char => char.is_unsafe_to_print())
}

// Pieces of the characters £ and Û, whose halves make the control code U+009B.
table Piece   | byte: u8 {
  pound_start | 0xc2
  pound_end   | 0xa3
  u_start     | 0xc3
  u_end       | 0x9b
  star        | '*'
  letter      | 'z'
}

test "the last masking ends, whatever it has to take out" (
  values: List<List<Piece>>,
  text: List<Piece>,
) {
  spelled =
    values.map(value => system.decode_file_name(value.first_items(3).map(each => each.byte)))
  hidden = Secrets.collect(["S"], [sample(spelled.map(value => "S={value}"))])
  shown = Display { secrets: hidden, shows_all: false }.final_bytes(
    text.map(piece => piece.byte).utf8_lossy()
  )
  expect shown.utf8() is some(whole) and not whole.contains("\u{9b}")
  expect not hidden.values.any(value => not value.is_empty() and shown.contains(value))
}

test "a long value is cut down to where it differs" {
  (before, after) = ("a".repeat(200), "z".repeat(200))
  expect excerpt("{before}1{after}", "{before}2{after}")
    == "...{"a".repeat(20)}1{"z".repeat(79)}..."
  expect excerpt("{before}1", "{before}2") == "...{"a".repeat(99)}1"
  expect excerpt(before, "b") == "{"a".repeat(100)}..."
  expect Display { ..brief(), shows_all: true }.excerpts("", [before], ["b"]) == before
}

test "a long value is still cut down once a secret that its escapes spell is masked" {
  long = "z".repeat(200)
  display = brief(`a\n` + long)
  expect display.excerpts("a: ", [display.quoted("a\n{long}{long}")], ["b"])
    == "a: \"***{long[..96]}..."
}

test "a long list says how much is left out" {
  items = List.filled_by(10, i => "{i}")
  expect brief().list("", items) == "0, 1, 2, 3, 4, 5, 6, 7, and 2 more"
  expect Display { ..brief(), shows_all: true }.list("", items) == items.join(", ")
}

test "a long list is left whole just if its cut would fall inside a secret" {
  items = List.filled_by(10, i => "{i}")
  expect brief("6, 7, 8").list("", items) == items.join(", ")
  expect brief(each("6, 7", "8, 9")).list("", items).ends_with("7, and 2 more")
}
