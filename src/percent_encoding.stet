// Finds copies of a value in which any byte may be written as % and two hex digits, and a space as
// a plus. Decoding the text first would miss some, since a copy may keep a percent sign as it is.
part proofs/percent_encoding

const signs = ascii_set("%+")
const escape_size = 3

pub data Span { start: Size, end: Size }

// From `at` on, the text spells all of the value but its first `done` bytes.
pub spec fn is_copy_at(text: [u8], at: Int, value: [u8], done: Int) -> Bool {
  // Encoding never makes a copy shorter.
  claim if result and 0 <= done < value.size { at + value.size - done <= text.size }

  if done < 0 or done >= value.size { return true }
  (is_plain_at(text, at, value[done]) and is_copy_at(text, at + 1, value, done + 1))
    or (is_escape_at(text, at, value[done]) and is_copy_at(text, at + 3, value, done + 1))
}

spec fn is_plain_at(text: [u8], at: Int, byte: u8) -> Bool {
  0 <= at < text.size and (text[at] == byte or (text[at] == '+' and byte == ' '))
}

spec fn is_escape_at(text: [u8], at: Int, byte: u8) -> Bool {
  0 <= at < text.size - 2
    and text[at] == '%'
    and digit_of(text[at + 1]) == byte / 16
    and digit_of(text[at + 2]) == byte % 16
}

// A text, and the place of each percent sign and plus in it. Most texts have few or none, and an
// encoded copy is looked for only around those.
pub type Haystack { pub readonly text: [u8], places: List<Size> }
  claim every place in @places { is_sign_at(@text, place) }
  claim every at in 0..@text.size {
    if is_sign_at(@text, at) { @places.has(at) }
  }
  claim every index in 1..@places.size { @places[index - 1] < @places[index] }

spec fn is_sign_at(text: [u8], at: Int) -> Bool { 0 <= at < text.size and text[at] is '%' | '+' }

pub fn Haystack.new(text: [u8]) -> Haystack {
  claim result.text == text

  var places = List<Size>()
  for at, byte in text {
    if signs.has(byte) { places.push(at) }
  }

  Haystack { text, places }
}

// Returns the longest copy from each start. One without a percent sign or a plus may be left out.
pub fn Haystack.encoded_copies(self, value: [u8]) -> List<Span> {
  claim every span in result {
    span.start < @text.size and is_copy_at(@text, span.start, value, 0)
  }

  claim if result.is_empty() and not @text.contains(value) {
    every at in 0..@text.size { not is_copy_at(@text, at, value, 0) }
  }

  var found = List<Span>()
  for index, sign in @places {
    invariant every span in found {
      span.start < @text.size and is_copy_at(@text, span.start, value, 0)
    }

    invariant if found.is_empty() {
      every place in @places[..index] { has_none_around(@text, place, value) }
    }

    meant = if @text[sign] == '+' { ' ' } else { escaped_byte(@text, sign) else '%' }
    if not value.has(meant) and not value.has(@text[sign]) { continue }

    // A copy has the value's own bytes as far as its first sign.
    from = if index == 0 { 0 } else { @places[index - 1] + 1 }
    for start in max(from, sign + 1 - value.size)..sign + 1 {
      invariant if found.is_empty() {
        (every place in @places[..index] { has_none_around(@text, place, value) })
          and every other in 0..start { not is_copy_around(@text, other, sign, value) }
      }

      done = sign - start
      if value[done] != meant and value[done] != @text[sign] { continue }
      if @text[start..sign] != value[..done] { continue }
      proof plain_start_joins(@text, start, value, done)
      if copy_ends(@text, sign, value, done).max() is some(end) { found.push(Span { start, end }) }
    }
  }

  prove every at in 0..@text.size {
    if is_copy_at(@text, at, value, 0) and found.is_empty() { appears_at(@text, value, at) }
  } by {
    plain_or_has_sign(@text, at, value, 0)
  }

  found
}

// There can be several ends, since %25 is either a percent sign or those three bytes.
fn copy_ends(text: [u8], start: Size, value: [u8], done: Size) -> List<Size> {
  claim result.is_empty() == not is_copy_at(text, start, value, done)

  var ends: List<Size> = [start]
  for next in done..value.size {
    invariant is_copy_at(text, start, value, done)
      == any end in ends { is_copy_at(text, end, value, next) }

    ends = after_byte(text, ends, value[next])
    if ends.is_empty() { break }
  }

  ends
}

fn after_byte(text: [u8], starts: [Size], byte: u8) -> List<Size> {
  claim every at in starts { has_ends(result, text, at, byte) }
  claim every end in result {
    any at in starts { spells(text, at, end, byte) }
  }

  var ends = List<Size>()
  for at in starts {
    if at < text.size and stands_for(text[at], byte) { ends.push_unique(at + 1) }
    if escaped_byte(text, at) == byte { ends.push_unique(at + escape_size) }
  }

  ends
}

spec fn spells(text: [u8], at: Int, end: Int, byte: u8) -> Bool {
  (is_plain_at(text, at, byte) and end == at + 1)
    or (is_escape_at(text, at, byte) and end == at + 3)
}

// However the text spells the byte at `at`, the place after it is among the ends.
spec fn has_ends(ends: [Size], text: [u8], at: Int, byte: u8) -> Bool {
  (if is_plain_at(text, at, byte) {
    any end in ends { end == at + 1 }
  })
    and (if is_escape_at(text, at, byte) {
      any end in ends { end == at + 3 }
    })
}

fn stands_for(written: u8, byte: u8) -> Bool { written == byte or (written == '+' and byte == ' ') }

fn escaped_byte(text: [u8], at: Size) -> u8? {
  claim every byte: u8 { (result == byte) == is_escape_at(text, at, byte) }

  if at > text.size - escape_size or text[at] != '%' { return none }
  u8((try text[at + 1].to_digit(16)) * 16 + (try text[at + 2].to_digit(16)))
}

// Returns whether a copy of the value could begin with this short text, which may end in the middle
// of an escape.
pub fn begins_copy(text: [u8], value: [u8]) -> Bool {
  written = text.first() else return true
  byte = value.first() else return false
  if stands_for(written, byte) and begins_copy(text[1..], value[1..]) { return true }
  if written != '%' { return false }

  escape = text.first_items(escape_size)
  "%{Int(byte).hex(2)}".bytes.starts_with(escape.lower_ascii())
    and begins_copy(text[escape.size..], value[1..])
}

expect begins_copy(each("", "p", "p@s", "p%", "p%4", "p%40", "%70%40s%2F", "p@s%2f+"), "p@s/ x")
expect not begins_copy(each("q", "p%5", "p%41", "p+", "p%40s/ xy"), "p@s/ x")
