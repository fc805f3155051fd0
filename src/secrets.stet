// Decides which variables are secret, and takes their values out of other text.
import system
import ./launch { Launch, Variable }
import ./name_patterns
import ./percent_encoding { Haystack }

pub const mask_text = "***"
const quotes = ascii_set("\"'")

// A name is taken for secret if one of these comes between its underscores.
const secret_words: List<Text> = [
  "APIKEY", "AUTHORIZATION", "CREDENTIAL", "CREDENTIALS", "KEY", "PASS", "PASSPHRASE", "PASSWD",
  "PASSWORD", "PGPASSWORD", "SECRET", "SECRETS", "TOKEN",
]

// A variable that only looks secret may be a switch such as USE_TOKEN=false, and a line of a secret
// may be just a brace. Masking so short a text everywhere would garble the report.
const shortest_guessed_secret = 6

// A shorter start of a secret would often match by chance, and its mask would tell a reader so.
const shortest_start = 4

pub type Secrets {
  pub readonly marks: List<Text>,
  pub readonly values: List<List<u8>>,
  assignments: List<List<u8>>,
}

// Whether to collect the values whose names only look secret, as well as the marked ones.
pub type Scope = marked_and_guessed | marked_only

// Takes the values from every ancestor too, since one may have turned a variable into an argument.
pub fn Secrets.collect(
  marks: [Text],
  launches: [Launch],
  scope: Scope = :marked_and_guessed,
) -> Secrets {
  claim every each in launches { has_marked(result.values, marks, each) }

  values = Set.of(launches.flat_map(each => values_to_mask(marks, each, scope))).keys()
  assignments = Set.of(values.flat_map(value => assignments_in(value))).keys()
  Secrets { marks: copy marks, values, assignments }
}

// Returns the words that `export $SECRET` would make variables of, with and without their quotes.
fn assignments_in(secret: [u8]) -> List<List<u8>> {
  var all = List<List<u8>>()
  for word in secret.words() {
    (name, some(rest)) = word.cut('=') else continue
    value = rest.trim_chars(quotes)
    if name.size + value.size > 0 { all += [copy word, concat([name, "=", value])] }
  }

  all
}

fn values_to_mask(marks: [Text], process: Launch, scope: Scope) -> List<List<u8>> {
  claim has_marked(result, marks, process)

  process.variables().flat_map(each => {
    if scope is :marked_only and not is_marked(marks, each.name) { return [] }
    spellings_to_mask(marks, each.name, each.value)
  })
}

fn spellings_to_mask(marks: [Text], name: Str, value: Str) -> List<List<u8>> {
  claim every mark in marks {
    if fits(mark, name) { result.has(system.raw_name_bytes(value)) }
  }

  if not must_mask(marks, name, value) { return [] }

  // A copy often differs in its spacing. $(…) drops a final newline, an unquoted $NAME becomes
  // words, and a key's lines get indented or joined.
  respaced: List<Text> = [value.trim(), value.words().list().join(" ")]
  lines = value.lines().map(line => "{line.trim()}")
  copies = respaced.filter(text => must_mask(marks, name, text))
    + lines.filter(line => line.size >= shortest_guessed_secret)

  var spellings = copies.map(text => system.raw_name_bytes(text))
  spellings.push(system.raw_name_bytes(value))
  spellings
}

// Each value that a marked variable has in these launches is among the secrets.
pub spec fn Secrets.cover(self, marks: [Text], launches: [Launch]) -> Bool {
  opaque
  every each in launches { has_marked(@values, marks, each) }
}

pub proof fn fewer_marks(hidden: Secrets, marks: [Text], fewer: [Text], launches: [Launch]) {
  require hidden.cover(marks, launches), every mark in fewer { marks.has(mark) }
  claim hidden.cover(fewer, launches)
}

spec fn has_marked(values: [List<u8>], marks: [Text], process: Launch) -> Bool {
  every mark in marks {
    every variable: Variable {
      if process.holds(variable) and fits(mark, variable.name) {
        values.has(system.raw_name_bytes(variable.value))
      }
    }
  }
}

// The output holds no value that a marked variable has in any of these launches.
pub spec fn keeps_secrets(output: [u8], marks: [Text], launches: [Launch]) -> Bool {
  opaque
  every each in launches {
    every mark in marks {
      every variable: Variable {
        if each.holds(variable) and fits(mark, variable.name) {
          is_absent(system.raw_name_bytes(variable.value), output)
        }
      }
    }
  }
}

pub proof fn masking_keeps_secrets(hidden: Secrets, marks: [Text], launches: [Launch]) {
  require hidden.cover(marks, launches)
  claim every output: List<u8> {
    if is_free_of(output, hidden.values) { keeps_secrets(output, marks, launches) }
  }
}

// The text has no copy of the value, plain or percent-encoded.
spec fn is_absent(value: [u8], text: [u8]) -> Bool {
  value.size == 0
    or (not text.contains(value)
      and every at in 0..text.size { not percent_encoding.is_copy_at(text, at, value, 0) })
}

fn must_mask(marks: [Text], name: Str, value: Str) -> Bool {
  is_marked(marks, name) or (value.size >= shortest_guessed_secret and looks_secret(name))
}

pub fn is_marked(marks: [Text], name: Str) -> Bool {
  claim every mark in marks {
    if not mark.upper_ascii().has('*') and mark.upper_ascii() == name.upper_ascii() { result }
  }

  marks.any(mark => fits(mark, name))
}

fn fits(mark: Str, name: Str) -> Bool {
  // A plain name marks that variable, whatever the case of either.
  claim if not mark.upper_ascii().has('*') and mark.upper_ascii() == name.upper_ascii() { result }

  name_patterns.matches(mark.upper_ascii(), name.upper_ascii())
}

fn looks_secret(name: Str) -> Bool {
  name.upper_ascii().split('_').any(word => secret_words.any(each => each == word))
}

// Returns whether the process may hold a marked value that couldn't be collected. If so, masking
// doesn't make its name, arguments or folder safe to show.
pub fn Secrets.are_unknown_in(self, process: Launch) -> Bool {
  not @marks.is_empty() and process.environment is :unreadable(_)
}

pub fn Secrets.is_secret(self, name: Str) -> Bool { is_marked(@marks, name) or looks_secret(name) }

// Returns whether splitting the text at `separator` may cut a secret into pieces, which `mask`
// wouldn't recognize.
pub fn Secrets.would_be_cut(self, text: Str, separator: u8) -> Bool {
  bytes = system.raw_name_bytes(text)
  covered = covered_bytes(bytes, @values.filter(value => value.has(separator)))
  any at in 0..bytes.size { covered[at] and bytes[at] == separator }
}

// Returns whether a secret runs from the variable's name into its value, so that `mask` would
// recognize it in neither.
pub fn Secrets.spans(self, name: Str, value: Str) -> Bool {
  (head, tail) = (system.raw_name_bytes(name), system.raw_name_bytes(value))
  unquoted = tail.trim_chars(quotes)
  @joins(head, unquoted) or (unquoted != tail and @joins(head, tail))
}

fn Secrets.joins(self, name: [u8], value: [u8]) -> Bool {
  covered_bytes(concat([name, "=", value]), @assignments)[name.size]
}

pub spec fn is_free_of(text: [u8], values: [List<u8>]) -> Bool {
  every value in values { is_absent(value, text) }
}

pub fn Secrets.mask(self, text: [u8]) -> List<u8> {
  claim is_free_of(result, @values)
  claim if is_free_of(text, @values) { result == text }

  if @first_in(text) is none { return copy text }
  var masked = replace_covered(text, covered_bytes(text, @values))

  // A secret that has stars in it can be spelled again with a mask's. Each pass shortens the text.
  while @first_in(masked) is some(found) { masked = masked.replace(found, "") }
  masked
}

pub fn Secrets.are_in(self, text: [u8]) -> Bool { @first_in(text) is not none }

// Masks a text that was cut short, and so may end with just the start of a secret.
pub fn Secrets.mask_cut(self, text: [u8]) -> List<u8> {
  var covered = covered_bytes(text, @values)
  for start in 0..=text.size - shortest_start {
    if @values.any(value => percent_encoding.begins_copy(text[start..], value)) {
      covered[start..].fill(true)
    }
  }

  @mask(replace_covered(text, covered))
}

// Returns a copy of some secret, as the text spells it.
fn Secrets.first_in(self, text: [u8]) -> List<u8>? {
  claim (result is none) == is_free_of(text, @values)

  haystack = Haystack.new(text)
  for value in @values {
    if not 0 < value.size <= text.size { continue }
    if text.contains(value) { return value }
    if haystack.encoded_copies(value).first() is some(span) {
      return copy text[span.start..span.end]
    }
  }

  none
}

// Secrets may overlap, so replacing them one after another could leave a part of one showing.
fn covered_bytes(text: [u8], values: [List<u8>]) -> List<Bool> {
  haystack = Haystack.new(text)
  var covered = List.filled(text.size, false)
  for value in values {
    if not 0 < value.size <= text.size { continue }
    for span in haystack.encoded_copies(value) { covered[span.start..span.end].fill(true) }

    var from = 0, covered_to = 0
    while text[from..].find_bytes(value) is some(offset) {
      start = from + offset
      covered[max(start, covered_to)..start + value.size].fill(true)
      covered_to = start + value.size
      from = start + 1
    }
  }

  covered
}

// Each run becomes one mask, whose size says nothing about the secret's.
fn replace_covered(text: [u8], covered: [Bool]) -> List<u8> {
  var masked = List<u8>()
  for at, byte in text {
    if not covered[at] {
      masked.push(byte)
    } else if at == 0 or not covered[at - 1] {
      masked.extend(mask_text)
    }
  }

  masked
}
