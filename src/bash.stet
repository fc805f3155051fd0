// Writes commands for bash, and knows which variables it can be trusted to set.

pub type Command = export(name: Text, value: Text) | unset(Text) | cd(Text) | umask(Mask)

pub type Mask = Int where 0 <= it <= 0o777

const quote: u8 = '\''
const name_bytes = ascii_set_where(byte => byte is 'A'..='Z' | 'a'..='z' | '0'..='9' | '_')
const expansion_starts = ascii_set("$`\\")

const own_variables: List<Text> = [
  // These are read-only.
  "BASHOPTS", "BASH_VERSINFO", "EUID", "PPID", "SHELLOPTS", "UID",
  // These are arrays, which can't be exported.
  "BASH_ALIASES", "BASH_ARGC", "BASH_ARGV", "BASH_CMDS", "BASH_LINENO", "BASH_REMATCH",
  "BASH_SOURCE", "DIRSTACK", "FUNCNAME", "GROUPS", "PIPESTATUS",
  // Bash gives these values of its own.
  "_", "BASH_COMMAND", "BASH_MONOSECONDS", "BASH_SUBSHELL", "EPOCHREALTIME", "EPOCHSECONDS",
  "LINENO", "SECONDS",
  // A value is taken for arithmetic, which runs the command in a[$(command)].
  "BASHPID", "HISTCMD", "MAILCHECK", "OPTIND", "RANDOM", "SRANDOM",
  // The first is run at each prompt, and the second changes how later commands are read.
  "PROMPT_COMMAND", "histchars",
]

// Bash expands these whenever it uses them, and so runs any command that's in them.
const expanded_variables: List<Text> = ["BASH_ENV", "ENV", "MAILPATH", "PS0", "PS1", "PS2", "PS4"]

pub fn can_set(name: Str) -> Bool {
  // A name isn't quoted, so it can't have a byte that means something to bash.
  claim if result {
    name.size > 0
      and every byte in name.bytes { byte.is_letter() or byte.is_digit() or byte == '_' }
  }

  name != ""
    and not name[0].is_digit()
    and name.bytes.all(byte => name_bytes.has(byte))
    and not own_variables.has(name)
}

// A prompt can spell a dollar sign with a backslash, as \044.
pub fn may_run_part_of(name: Str, value: Str) -> Bool {
  expanded_variables.has(name) and value.find_in(expansion_starts) is not none
}

pub fn Command.text(self) -> Text {
  match self {
    :export(name, value) => "export {name}={quoted(value)}"
    :unset(name) => "unset {name}"
    :cd(path) => "cd {quoted(path)}"
    :umask(mask) => "umask {mask.to_radix(8, 4)}"
  }
}

fn quoted(text: Str) -> Text {
  // Bash reads one word, expands nothing in it, and is left with just the text.
  claim quoting_after(result) is :outside and literal_part(result) == text.bytes

  var word: List<u8> = [quote]
  for at, byte in text.bytes {
    invariant quoting_after(word) is :inside and literal_part(word) == text.bytes[..at]

    if byte == quote {
      word.push(quote)
      word.push('\\')
      word.push(quote)
    }

    word.push(byte)
  }

  word.push(quote)
  word.into_text() else panic("only ASCII was added")
}

// How bash reads a word. Any byte that's neither quoted nor escaped might mean something to it, and
// so might an escaped newline.
spec type Quoting = outside | inside | escaping | exposed

spec fn quoting_after(word: [u8]) -> Quoting {
  last = word.last() else return :outside
  match (quoting_after(word[..word.size - 1]), last) {
    (:outside, '\'') => :inside
    (:outside, '\\') => :escaping
    (:inside, '\'') => :outside
    (:inside, _) => :inside
    (:escaping, _) if last != '\n' => :outside
    else => :exposed
  }
}

// What's left of the word once bash has removed its quotes.
spec fn literal_part(word: [u8]) -> [u8] {
  last = word.last() else return []
  before = word[..word.size - 1]
  is_literal =
    quoting_after(before) is :escaping or (quoting_after(before) is :inside and last != '\'')
  if is_literal { literal_part(before) + [last] } else { literal_part(before) }
}
