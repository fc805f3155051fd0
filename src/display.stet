// Makes text that came from a process fit to show. Secrets are masked first, since one that had
// been escaped or shortened would no longer be recognized.
import system
import ./secrets { Secrets }

const max_value_bytes = 100
const context_bytes = 20
const max_items = 8

// Unless `shows_all` is set, long values and lists are shortened.
pub data Display { secrets: Secrets, shows_all: Bool }

// Quotes the text only if it wouldn't be read as one word.
pub fn Display.word(self, text: Str) -> Text {
  safe = @safe(text)
  if safe == "" or safe.has(' ') or safe.has('\\') { "\"{safe}\"" } else { safe }
}

pub fn Display.words(self, words: [Text]) -> Text { words.map(word => @word(word)).join(" ") }

pub fn Display.quoted(self, text: Str) -> Text { "\"{@safe(text)}\"" }

fn Display.safe(self, text: Str) -> Text { escape(@secrets.mask(system.raw_name_bytes(text))) }

// Shows the first few items, each by `show`, and then how many more there are.
pub fn Display.first_few<T>(self, items: [T], show: fn(T) -> Text) -> List<Text> {
  if @shows_all or items.size <= max_items { return items.map(show) }
  var shown = items[..max_items].map(show)
  shown.push("and {items.size - max_items} more")
  shown
}

pub fn Display.list(self, items: [Text]) -> Text {
  @first_few(items, item => @word(item)).join(", ")
}

// Shortens `shown`, which is already fit to show, to the part where it begins to differ from
// `other`.
pub fn Display.excerpt(self, shown: Str, other: Str) -> Text {
  if @shows_all or shown.size <= max_value_bytes { return shown }
  shared_size = shown.bytes.common_prefix(other.bytes).size
  rest = shown.last_bytes(max(shown.size - shared_size + context_bytes, max_value_bytes))
  part = rest.first_bytes(max_value_bytes)
  before = if rest.size < shown.size { "..." } else { "" }
  after = if part.size < rest.size { "..." } else { "" }
  "{before}{part}{after}"
}

fn escape(bytes: [u8]) -> Text {
  var escaped = "", at = 0
  while at < bytes.size {
    if bytes.decode_char(at) is some((char, size)) and not char.is_unsafe_to_print() {
      if char is '"' | '\\' { escaped.push('\\') }
      escaped.push_char(char)
      at += size
    } else {
      escaped.add(match bytes[at] {
        '\n' => "\\n"
        '\r' => "\\r"
        '\t' => "\\t"
        else => "\\x{Int(bytes[at]).hex(2)}"
      })

      at += 1
    }
  }

  escaped
}
