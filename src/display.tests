import ./samples { sample }

fn brief(secret: Str = "") -> Display {
  Display { secrets: Secrets.collect(["S"], [sample(["S={secret}"])]), shows_all: false }
}

expect brief().words(["a", "", "b c", "é"]) == `a "" "b c" é`
expect brief().quoted("a\"\\\r\n\u{1b}[0m") == `"a\"\\\r\n\x1b[0m"`
expect brief().word(system.decode_file_name([0x61, 0xff])) == `"a\xff"`

test "a secret is masked before it's escaped" {
  expect brief("two\nlines").quoted("<two\nlines>") == `"<***>"`
}

test "no bytes can send a control code" (bytes: List<u8>) {
  expect not escape(bytes).char_list().any(char => char.is_unsafe_to_print())
}

test "a long value is cut down to where it differs" {
  (before, after) = ("a".repeat(200), "z".repeat(200))
  expect brief().excerpt("{before}1{after}", "{before}2{after}")
    == "...{"a".repeat(20)}1{"z".repeat(79)}..."
  expect brief().excerpt("{before}1", "{before}2") == "...{"a".repeat(99)}1"
  expect brief().excerpt(before, "b") == "{"a".repeat(100)}..."
  expect Display { ..brief(), shows_all: true }.excerpt(before, "b") == before
}

test "a long list says how much is left out" {
  items = List.filled_by(10, i => "{i}")
  expect brief().list(items) == "0, 1, 2, 3, 4, 5, 6, 7, and 2 more"
  expect Display { ..brief(), shows_all: true }.list(items) == items.join(", ")
}
