// Parses the files of /proc/PID. The formats are in proc(5).
import system
import ./launch { Ends, Environment, Limit, Reading, User, Variable }

const kernel_thread_flag = 0x0020_0000
const limit_name_width = 26

// Padding looks just like empty arguments, of which a real command may have a few.
const shortest_padding = 4

// The parts of /proc/PID/stat that stay the same until a process exits, is adopted, starts a
// session or runs another program.
pub data Stat {
  name: Text,
  parent: Int,
  session: Int,
  started: Int,      // in clock ticks since boot
  stack_start: u64,  // moves when the process runs another program
  has_exited: Bool,
  is_kernel_thread: Bool,
  is_loaded: Bool,      // false during an exec, and once an exiting process has given up its memory
  arguments_size: Int,  // in bytes, or 0 if the system won't say
  environment_size: Int,
}

pub fn parse_stat(contents: [u8]) -> Stat? {
  // The name may hold spaces and parentheses, so it ends at the last parenthesis.
  (head, tail) = contents.cut_last(')')
  name = try head.cut('(').1
  fields = (try tail).words().list()
  if fields.size < 26 { return none }

  Stat {
    name: system.decode_file_name(name),
    parent: try fields[1].to_int(),
    session: try fields[3].to_int(),
    started: try fields[19].to_int(),
    stack_start: try fields[25].to_u64(),
    has_exited: fields[0] == "Z".bytes or fields[0] == "X".bytes,
    is_kernel_thread: ((try fields[6].to_u64()) & kernel_thread_flag) != 0,
    // An exec says where the code starts only after it has filled in the environment.
    is_loaded: (try fields[23].to_u64()) != 0,
    arguments_size: try size_at(fields, 45),
    environment_size: try size_at(fields, 47),
  }
}

// Two fields give where some memory starts and ends. Linux has had them since version 3.5.
fn size_at(fields: [[u8]], at: Size) -> Int? {
  if at + 1 >= fields.size { return 0 }
  (try fields[at + 1].to_int()).checked_sub(try fields[at].to_int())
}

// In cmdline and environ, a NUL ends each word.
fn parse_words(contents: [u8]) -> List<Text> {
  if contents.is_empty() { return [] }
  (contents.strip_suffix("\0") else contents).split(0).map(word => system.decode_file_name(word))
}

// A title that fits in the arguments' memory is one word, padded with NULs.
pub fn parse_arguments(contents: [u8]) -> Reading<List<Text>> {
  words = parse_words(contents)
  if words.is_empty() { return :known([]) }
  is_padded = words.size > shortest_padding and words[1..].all(word => word == "")
  if is_padded or not contents.ends_with("\0") { :unreadable(:overwritten) } else { :known(words) }
}

// A daemon that sets its title writes over this memory, and pads what's left with NULs or spaces.
// Taking that for an environment would blame the daemon for removing every variable.
pub fn parse_environment(contents: [u8]) -> Reading<Environment> {
  entries = parse_words(contents)
  if entries.first() is some(first) {
    if not first.has('=') or not contents.ends_with("\0") or ends_in_padding(entries) {
      return :unreadable(:overwritten)
    }
  }

  var environment = Environment {}
  for entry in entries {
    // strtok leaves such an entry, and the value before it is then only a part of what it was.
    (name, some(value)) = entry.cut('=') else return :unreadable(:cut_up)
    if edit environment.values.get(name) is some(ends) {
      ends.last = value
      environment.repeats.push(Variable { name, value })
    } else {
      environment.values[name] = Ends { first: value, last: value }
    }
  }

  :known(environment)
}

// Padding runs to the end of the memory, so only an empty entry after the last variable counts. One
// between two variables is no sign of a title, and mustn't make the arguments unreadable too.
fn ends_in_padding(entries: [Text]) -> Bool {
  last_variable = entries.find_last_where(entry => entry.has('=')) else return entries.has("")
  entries[last_variable + 1..].has("")
}

// Returns what can be made out in an environment that `parse_environment` refuses. An entry without
// a name is taken for another piece of the variable before it.
pub fn parse_remnants(contents: [u8]) -> List<Variable> {
  // No entry that has a name is left out.
  claim every entry in parse_words(contents) {
    if entry.cut('=') is (name, some(value)) {
      any remnant in result { remnant.name == name and remnant.value == value }
    }
  }

  var remnants = List<Variable>()
  for entry in parse_words(contents) {
    if entry.cut('=') is (name, some(value)) {
      remnants.push(Variable { name, value })
    } else if not entry.is_blank() and remnants.last() is some(previous) {
      remnants.push(Variable { name: previous.name, value: entry })
    }
  }

  remnants
}

// Returns the limits by the kernel's names for them, such as "open files".
pub fn parse_limits(contents: [u8]) -> Map<Text, Limit>? {
  var limits = Map<Text, Limit>()
  for line in (try contents.utf8()).lines() {
    if not line.starts_with("Max ") { continue }
    label = line.first_bytes(limit_name_width)
    columns = line[label.size..].words().list()
    limits[label.trim_prefix("Max ").trim()] = Limit {
      soft: try parse_amount(try columns.get(0)),
      hard: try parse_amount(try columns.get(1)),
      unit: columns.get(2) else "",
    }
  }

  if limits.is_empty() { none } else { limits }
}

fn parse_amount(word: Str) -> u64? {
  if word == "unlimited" { launch.unlimited } else { word.to_u64() }
}

// A thread has a folder in /proc too. This is the ID of the process that it belongs to.
pub fn parse_pid(status: [u8]) -> Int? { (try status_field(status, "Tgid:")).to_int() }

// Linux has given the mask since version 4.7.
pub fn parse_umask(status: [u8]) -> Int? { (try status_field(status, "Umask:")).parse_digits(8) }

pub fn parse_user(status: [u8]) -> User? {
  // The fourth ID on each line is the one that's used for files.
  id = try (try status_numbers(status, "Uid:")).get(3)
  group = try (try status_numbers(status, "Gid:")).get(3)
  var groups = try status_numbers(status, "Groups:")
  groups.push(group)
  User { id, groups }
}

fn status_field(status: [u8], label: Str) -> [u8]? {
  for line in status.split('\n') {
    if line.strip_prefix(label) is some(rest) { return rest.trim() }
  }

  none
}

fn status_numbers(status: [u8], label: Str) -> List<Int>? {
  var numbers = List<Int>()
  for word in (try status_field(status, label)).words() { numbers.push(try word.to_int()) }
  numbers
}
