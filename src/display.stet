// Makes text that came from a process fit to show. Secrets are masked before it's escaped, and
// again before it's shortened, since either step could leave one that's no longer recognized.
import system
import ./secrets { Secrets }

const max_value_bytes = 100
const context_bytes = 20
const max_items = 8
const max_name_bytes = 15  // where Linux cuts a process's name
const between_values = ", then "

// Unless `shows_all` is set, long values and lists are shortened.
pub data Display { secrets: Secrets, shows_all: Bool }

pub fn Display.word(self, text: Str) -> Text { as_word(@safe(text)) }

pub fn Display.process_name(self, name: Str) -> Text {
  bytes = system.raw_name_bytes(name)
  if bytes.size == max_name_bytes { as_word(escape(@secrets.mask_cut(bytes))) } else { @word(name) }
}

// Quotes the text only if it wouldn't be read as one word.
fn as_word(safe: Str) -> Text {
  if safe == "" or safe.has(' ') or safe.has('\\') { "\"{safe}\"" } else { safe }
}

pub fn Display.words(self, words: [Text]) -> Text { words.map(word => @word(word)).join(" ") }

pub fn Display.quoted(self, text: Str) -> Text { "\"{@safe(text)}\"" }

pub fn Display.safe(self, text: Str) -> Text { escape(@secrets.mask(system.raw_name_bytes(text))) }

// Returns whether any part of the text would be masked, as it is or once it's escaped.
pub fn Display.would_mask(self, text: Str) -> Bool {
  bytes = system.raw_name_bytes(text)
  escaped = escape(bytes)
  @secrets.are_in(bytes) or (escaped.bytes != bytes and @secrets.are_in(escaped))
}

// Returns whether the text is one line that needs neither masks nor escapes.
pub fn Display.can_show_as_is(self, text: Str) -> Bool {
  claim if result {
    has_no_control_codes(text) and secrets.is_free_of(text, @secrets.values)
  }

  not text.has('\n') and is_printable(text) and not @secrets.are_in(text)
}

pub fn Display.would_mask_process_name(self, name: Str) -> Bool {
  @would_mask(name) or @process_name(name) != as_word(escape(system.raw_name_bytes(name)))
}

// Shows the first few items, each by `show`, and then how many more there are.
pub fn Display.first_few<T>(self, items: [T], show: fn(T) -> Text) -> List<Text> {
  if @shows_all or items.size <= max_items { return items.map(show) }
  var shown = items[..max_items].map(show)
  shown.push("and {items.size - max_items} more")
  shown
}

pub fn Display.list(self, label: Str, items: [Text]) -> Text {
  @series(label, items, ", ", item => @word(item))
}

// Puts the first few items on one line, or all of them if stopping there would cut a secret.
pub fn Display.series<T>(
  self,
  label: Str,
  items: [T],
  separator: Str,
  show: fn(T) -> Text,
) -> Text {
  brief = label + @first_few(items, show).join(separator)
  if @shows_all or items.size <= max_items { return brief }
  if not @secrets.values.any(value => value.contains(separator)) { return brief }

  kept = label + items[..max_items].map(show).join(separator)
  rest = separator + items[max_items..].map(show).join(separator)
  if @final_text(kept + rest) == @final_text(kept) + @final_text(rest) {
    brief
  } else {
    kept + rest
  }
}

// Puts a side's values, which are already fit to show, on one line. Each is shortened to where it
// differs from the other side's, or else from its own.
pub fn Display.excerpts(self, label: Str, own: [Text], others: [Text]) -> Text {
  whole = label + own.join(between_values)
  if @shows_all or own.all(value => value.size <= max_value_bytes) { return whole }

  var masked = copy own
  if @secrets.are_in(whole) {
    masked = own.map(value => @final_text(value))

    // A secret that runs past the edge of a value is recognized only in the whole line.
    in_pieces = @final_text(label) + masked.join(@final_text(between_values))
    if in_pieces != @final_text(whole) { return whole }
  }

  masked_others = others.map(value => @final_text(value))
  parts = List.filled_by(masked.size, at => {
    rivals = (if at == 0 { copy masked_others } else { masked_others.reversed() }) + masked[..]
    excerpt(masked[at], rivals.first_where(rival => rival != masked[at]) else masked[at])
  })

  label + parts.join(between_values)
}

// Shortens `shown` to the part where it begins to differ from `other`.
fn excerpt(shown: Str, other: Str) -> Text {
  if shown.size <= max_value_bytes { return shown }
  shared_size = shown.bytes.common_prefix(other.bytes).size
  rest = shown.last_bytes(max(shown.size - shared_size + context_bytes, max_value_bytes))
  part = rest.first_bytes(max_value_bytes)
  before = if rest.size < shown.size { "..." } else { "" }
  after = if part.size < rest.size { "..." } else { "" }
  "{before}{part}{after}"
}

// The last step before printing. Each value is masked already, but escapes or the report's own
// words could spell a secret.
pub fn Display.final_bytes(self, text: Str) -> List<u8> {
  claim secrets.is_free_of(result, @secrets.values)
  claim has_no_control_codes(result)
  claim if is_printable(text) and secrets.is_free_of(text, @secrets.values) { result == text }

  // A secret that isn't UTF-8 can take half of a character with it, and the halves that are left
  // could join into a control code. Dropping them could spell a secret again.
  var shown = @secrets.mask(text)
  while not is_printable(shown) { shown = @secrets.mask(printable_part(shown)) }
  shown
}

// Returns `final_bytes` as a Text, for code that has to know how something will be printed.
pub fn Display.final_text(self, text: Str) -> Text {
  @final_bytes(text).into_text() else panic("the final bytes are UTF-8")
}

// The bytes are UTF-8, and hold none of Unicode's control characters but the newline.
pub spec fn has_no_control_codes(bytes: [u8]) -> Bool {
  is_utf8(bytes)
    and every code in utf8_chars(bytes) { code == 0x0a or 0x20 <= code < 0x7f or code >= 0xa0 }
}

fn is_printable(bytes: [u8]) -> Bool {
  claim if result { has_no_control_codes(bytes) }

  text = bytes.utf8() else return false
  for char in text.chars {
    if not may_print(char) { return false }
  }

  true
}

fn may_print(char: Char) -> Bool { char == '\n' or not char.is_unsafe_to_print() }

fn printable_part(bytes: [u8]) -> Text {
  var kept = "", at = 0
  while at < bytes.size {
    if bytes.decode_char(at) is some((char, size)) and may_print(char) {
      kept.push_char(char)
      at += size
    } else {
      at += 1
    }
  }

  kept
}

fn escape(bytes: [u8]) -> Text {
  var escaped = "", at = 0
  while at < bytes.size {
    if bytes.decode_char(at) is some((char, size)) and not char.is_unsafe_to_print() {
      if char is '"' | '\\' { escaped.push('\\') }
      escaped.push_char(char)
      at += size
    } else {
      escaped.add(match bytes[at] {
        '\n' => "\\n"
        '\r' => "\\r"
        '\t' => "\\t"
        else => "\\x{Int(bytes[at]).hex(2)}"
      })

      at += 1
    }
  }

  escaped
}
