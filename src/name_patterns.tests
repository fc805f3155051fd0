// Tries every length for each star.
fn plainly_matches(pattern: Str, name: Str) -> Bool {
  if pattern == "" { return name == "" }
  if pattern[0] != '*' {
    return name != "" and name[0] == pattern[0] and plainly_matches(pattern[1..], name[1..])
  }

  plainly_matches(pattern[1..], name) or (name != "" and plainly_matches(pattern, name[1..]))
}

fn all_spellings(letters: Str, max_size: Int) -> List<Text> {
  if max_size == 0 { return [""] }
  shorter = all_spellings(letters, max_size - 1)
  var all: List<Text> = [""]
  for letter in letters.chars { all += shorter.map(rest => "{letter}{rest}") }
  all
}

test "every short pattern matches the names that a plain matcher says" {
  names = all_spellings("AB", 5)
  for pattern in all_spellings("AB*", 5) {
    expect names.filter(name => matches(pattern, name))
      == names.filter(name => plainly_matches(pattern, name))
  }
}
