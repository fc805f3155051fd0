// Why it's enough to look for encoded copies around percent signs and pluses.
part of percent_encoding

// A copy begins at `start`, and has its first sign at `sign`.
spec fn is_copy_around(text: [u8], start: Int, sign: Int, value: [u8]) -> Bool {
  is_plain_run(text, start, value, sign - start)
    and sign - start < value.size
    and is_sign_at(text, sign)
    and is_copy_at(text, sign, value, sign - start)
}

spec fn has_none_around(text: [u8], sign: Int, value: [u8]) -> Bool {
  every start: Int { not is_copy_around(text, start, sign, value) }
}

// From `start` on, the text has the value's first `size` bytes, and none of those is a sign.
spec fn is_plain_run(text: [u8], start: Int, value: [u8], size: Int) -> Bool {
  0 <= start <= start + size <= text.size
    and size <= value.size
    and text[start..start + size] == value[..size]
    and every at in start..start + size { not is_sign_at(text, at) }
}

// Each copy is found either by a search for the value itself or by one around a sign.
proof fn plain_or_has_sign(text: [u8], start: Int, value: [u8], done: Int) {
  claim if is_plain_run(text, start, value, done) and is_copy_at(text, start + done, value, done) {
    appears_at(text, value, start)
      or any sign in 0..text.size { is_copy_around(text, start, sign, value) }
  }

  decreases value.size - done

  if is_plain_run(text, start, value, done)
      and is_copy_at(text, start + done, value, done)
      and done < value.size
      and not is_sign_at(text, start + done) {
    plain_or_has_sign(text, start, value, done + 1)
  }
}

// The value's first bytes, and then a copy of the rest, are a copy of it all.
proof fn plain_start_joins(text: [u8], start: Int, value: [u8], done: Int) {
  require 0 <= start <= start + done <= text.size and done <= value.size
  require every at in 0..done { text[start + at] == value[at] }
  claim if is_copy_at(text, start + done, value, done) { is_copy_at(text, start, value, 0) }

  if done > 0 { plain_start_joins(text, start, value, done - 1) }
}
