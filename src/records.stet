// A saved launch, and the text that it's kept as.
import io
import json { Json }
import ./launch { Ancestry }
import ./lookup { Catalog }

// What one value of a search path selected.
pub data Search { variable: Text, entries: List<Text>, catalog: Catalog }

// When and how a launch was saved.
pub data Saving {
  time: Moment,
  marks: List<Text>,
  path_names: List<Text>,  // those that were given by --search-path
  searches: List<Search>,
}

type Version = Int where it == 1

// `boot` is the kernel's random ID for this boot of this machine, if that could be read.
pub data Record { whymine_record: Version, boot: Text?, ancestry: Ancestry, saving: Saving }

pub Record is Json { is_saved = true }

pub data NotARecord {}

pub fn Record.text(self) -> Text {
  var text = ""

  // JSON leaves some control codes as they are. They can only be in strings, so they can be
  // escaped.
  for char in json.pretty(json.encode(self)).chars {
    if char != '\n' and char.is_unsafe_to_print() {
      text.add(escaped(Int(char)))
    } else {
      text.push_char(char)
    }
  }

  text + "\n"
}

// JSON's escapes are those of UTF-16.
fn escaped(code: Int) -> Text {
  if code < 0x10000 { return "\\u{code.hex(4)}" }
  offset = code - 0x10000
  "\\u{(0xd800 + offset / 0x400).hex(4)}\\u{(0xdc00 + offset % 0x400).hex(4)}"
}

// The parser's own error is dropped, since it may quote the contents.
pub fn parse(contents: [u8]) -> Record? {
  if not contents.ends_with("\n") { return none }
  json.decode_saved<Record>(contents) catch _ { return none }
}

pub fn load(path: Path) -> Record {
  var input = io.reader(path)

  // The wrong file may be huge, or endless.
  if input.fill(1) == 0 or input.buffered()[0] != '{' { fail NotARecord {} }
  parse(input.read_all()) else fail NotARecord {}
}
