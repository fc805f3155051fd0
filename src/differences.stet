// Finds the ways in which two launches differ.
import ./launch { Ends, Folder, Launch, Limit, Obstacle, Reading, once }
import ./search_paths { first_occurrences, split }

pub type Subject = variable(Text) | search_path(Text) | arguments | limit(Text) | folder | umask

// Two values are equal exactly when there's nothing to report.
pub type Value =
  | unset
  | not_empty  // a variable's presence, where its value can't be used
  | text(Ends<Text>)
  | entries(Ends<List<Text>>)
  | words(List<Text>)
  | limit(Limit)
  | folder(Folder)
  | umask(Int)

pub data Difference { subject: Subject, working: Value, failing: Value }

pub fn value_of(process: Launch, subject: Subject) -> Reading<Value> {
  claim if subject is :search_path(name)
      and process.environment is :known(environment)
      and environment.values.get(name) is some(texts) {
    result is :known(:entries(entries))
      and (texts.first == "" or entries.first == first_occurrences(split(texts.first)))
      and (texts.last == "" or entries.last == first_occurrences(split(texts.last)))
  }

  if subject is :variable(name) | :search_path(name) and process.may_withhold(name) {
    return :unreadable(:withheld)
  }

  match subject {
    :variable(name) => process.environment.map(environment => {
      if environment.values.get(name) is some(texts) { Value.text(texts) } else { Value.unset }
    })
    :search_path(name) => process.environment.map(environment => {
      texts = environment.values.get(name) else return Value.unset
      Value.entries(texts.map(text => search_paths.entries(name, text)))
    })
    :limit(name) => process.limits.map(limits => {
      if limits.get(name) is some(limit) { Value.limit(limit) } else { Value.unset }
    })
    :arguments => process.arguments.map(words => Value.words(words))
    :folder => process.folder.map(folder => Value.folder(folder))
    :umask => process.umask.map(mask => Value.umask(mask))
  }
}

pub fn withholds(process: Launch, subject: Subject) -> Bool {
  subject is :variable(name) | :search_path(name) and process.withholds(name)
}

// Returns only whether a variable is unset, is empty or isn't, which a record always keeps.
pub fn presence_of(process: Launch, subject: Subject) -> Reading<Value> {
  if withholds(process, subject) { return :known(:not_empty) }
  value_of(process, subject).map(value => presence(subject, value))
}

pub fn presence(subject: Subject, value: Value) -> Value {
  if value is :unset { return :unset }
  if is_empty(subject, value) { :text(once("")) } else { :not_empty }
}

fn is_empty(subject: Subject, value: Value) -> Bool {
  match (subject, value) {
    (_, :text(texts)) => texts.first == "" and texts.last == ""
    (:search_path(name), :entries(paths)) =>
      search_paths.is_empty(name, paths.first) and search_paths.is_empty(name, paths.last)
    else => false
  }
}

// Returns as much of the process's value as can be set against the other's.
fn comparable(process: Launch, other: Launch, subject: Subject) -> Reading<Value> {
  if withholds(process, subject) or withholds(other, subject) {
    presence_of(process, subject)
  } else {
    value_of(process, subject)
  }
}

// `path_names` are the variables that hold search paths.
pub fn between(working: Launch, failing: Launch, path_names: [Text]) -> List<Difference> {
  // Nothing is reported unless it was read on both sides, and differs.
  claim every found in result {
    comparable(working, failing, found.subject) == :known(found.working)
      and comparable(failing, working, found.subject) == :known(found.failing)
      and found.working != found.failing
  }

  claim every found in result { differs(working, failing, found.subject) }

  // A search path isn't also reported as a plain variable.
  claim every found in result { is_compared(found.subject, path_names) }

  // Nothing that was read on both sides, and differs, is missed.
  claim every subject: Subject {
    if is_compared(subject, path_names) and differs(working, failing, subject) {
      any found in result { found.subject == subject }
    }
  }

  all = subjects(working, failing, path_names)
  var found_so_far = List<Difference>()
  for at, subject in all {
    invariant every done in all[..at] {
      if differs(working, failing, done) {
        any found in found_so_far { found.subject == done }
      }
    }

    :known(good) = comparable(working, failing, subject) else continue
    :known(bad) = comparable(failing, working, subject) else continue
    if good != bad {
      found_so_far.push(Difference { subject, working: good, failing: bad })
    }
  }

  found_so_far
}

// Returns the variables that aren't among the `found` differences only because of what's withheld.
pub fn uncompared(working: Launch, failing: Launch, found: [Difference]) -> List<Text> {
  claim if working.environment is :known(_) and failing.environment is :known(_) {
    every name: Text {
      if working.withholds(name) or failing.withholds(name) {
        result.has(name) or any each in found { name_of(each.subject) == name }
      }
    }
  }

  if working.withheld.is_empty() and failing.withheld.is_empty() { return [] }

  differing = Set.of(found.filter_map(difference => name_of(difference.subject)))
  variable_names(working, failing).filter(name => {
    (working.may_withhold(name) or failing.may_withhold(name)) and not differing.has(name)
  })
}

fn name_of(subject: Subject) -> Text? {
  if subject is :variable(name) | :search_path(name) { name } else { none }
}

// Enough of the subject is known in both launches to tell that it isn't the same.
pub spec fn differs(working: Launch, failing: Launch, subject: Subject) -> Bool {
  if withholds(working, subject) { return is_blank_in(failing, subject) }
  if withholds(failing, subject) { return is_blank_in(working, subject) }
  value_of(working, subject) is :known(good)
    and value_of(failing, subject) is :known(bad)
    and good != bad
}

spec fn is_blank_in(process: Launch, subject: Subject) -> Bool {
  value_of(process, subject) is :known(value) and (value is :unset or is_empty(subject, value))
}

// A search path is reported unless its first and its last values differ only by later duplicates.
pub proof fn only_duplicates_are_ignored(
  working: Launch,
  failing: Launch,
  path_names: [Text],
  name: Text,
) {
  require path_names.has(name)
  claim if working.environment is :known(first)
      and first.values.get(name) is some(good)
      and good.first != ""
      and good.last != ""
      and failing.environment is :known(second)
      and second.values.get(name) is some(bad)
      and bad.first != ""
      and bad.last != ""
      and value_of(working, :search_path(name)) returns _
      and value_of(failing, :search_path(name)) returns _ {
    (any found in between(working, failing, path_names) {
      found.subject == :search_path(name) or found.subject == :variable(name)
    })
      == (first_occurrences(split(good.first)) != first_occurrences(split(bad.first))
        or first_occurrences(split(good.last)) != first_occurrences(split(bad.last)))
  }
}

// `differs` means what it should of the launches' own parts, so the claims that use it don't have
// to trust `value_of`.
pub proof fn differs_by_parts(first: Launch, second: Launch, name: Text) {
  claim differs(first, second, :variable(name))
    == (first.environment is :known(a)
      and second.environment is :known(b)
      and if first.may_withhold(name) or second.may_withhold(name) {
        (first.withholds(name) and is_unset_or_empty(second, name))
          or (second.withholds(name) and is_unset_or_empty(first, name))
      } else {
        a.values.get(name) != b.values.get(name)
      })

  claim differs(first, second, :limit(name))
    == (first.limits is :known(a) and second.limits is :known(b) and a.get(name) != b.get(name))
  claim differs(first, second, :arguments)
    == (first.arguments is :known(a) and second.arguments is :known(b) and a != b)
  claim differs(first, second, :folder)
    == (first.folder is :known(a) and second.folder is :known(b) and a != b)
  claim differs(first, second, :umask)
    == (first.umask is :known(a) and second.umask is :known(b) and a != b)
  claim if differs(first, second, :search_path(name))
      and not first.withholds(name)
      and not second.withholds(name) {
    differs(first, second, :variable(name))
  }
}

spec fn is_unset_or_empty(process: Launch, name: Text) -> Bool {
  process.environment is :known(environment)
    and not process.may_withhold(name)
    and (environment.values.get(name) is none or environment.values.get(name) == once(""))
}

// Each variable is compared in just one way.
spec fn is_compared(subject: Subject, path_names: [Text]) -> Bool {
  match subject {
    :variable(name) => not path_names.has(name)
    :search_path(name) => path_names.has(name)
    else => true
  }
}

fn subjects(working: Launch, failing: Launch, path_names: [Text]) -> List<Subject> {
  claim every subject in result { is_compared(subject, path_names) }
  claim every subject: Subject {
    if is_compared(subject, path_names) and differs(working, failing, subject) {
      result.has(subject)
    }
  }

  var all: List<Subject> = [:arguments, :folder, :umask]
  if working.limits is :known(good) and failing.limits is :known(bad) {
    all += sorted_names(good, bad).map(name => Subject.limit(name))
  }

  all + variable_names(working, failing).map(name => {
    if path_names.has(name) { Subject.search_path(name) } else { Subject.variable(name) }
  })
}

// Returns the names that either environment has, in order, if both could be read.
fn variable_names(working: Launch, failing: Launch) -> List<Text> {
  claim if working.environment is :known(first) and failing.environment is :known(second) {
    every name: Text {
      result.has(name)
        == (first.values.has(name)
          or second.values.has(name)
          or working.withheld.names.has(name)
          or failing.withheld.names.has(name))
    }
  }

  :known(good) = working.environment else return []
  :known(bad) = failing.environment else return []
  withheld = working.withheld.names.keys() + failing.withheld.names.keys()
  Set.of(good.values.keys() + bad.values.keys() + withheld).keys().sorted()
}

pub fn sorted_names<V>(first: Map<Text, V>, second: Map<Text, V>) -> List<Text> {
  claim every name: Text { result.has(name) == (first.has(name) or second.has(name)) }

  (first.keys() + second.keys().filter(name => not first.has(name))).sorted()
}

// A part of a launch that can't be compared.
pub data Unread { part: Text, obstacle: Obstacle }

pub fn unread_parts(process: Launch) -> List<Unread> {
  claim result.is_empty()
    == (process.environment is :known(_)
      and not process.withheld.has_unnamed
      and process.arguments is :known(_)
      and process.limits is :known(_)
      and process.folder is :known(_)
      and process.umask is :known(_))

  var parts = List<Unread>()
  note_unread(edit parts, "environment", process.environment)
  if process.environment is :known(_) and process.withheld.has_unnamed {
    parts.push(Unread { part: "variables whose names hold a secret", obstacle: :withheld })
  }

  note_unread(edit parts, "arguments", process.arguments)
  note_unread(edit parts, "limits", process.limits)
  note_unread(edit parts, "working folder", process.folder)
  note_unread(edit parts, "file creation mask", process.umask)
  parts
}

fn note_unread<T>(edit parts: List<Unread>, part: Str, reading: Reading<T>) {
  if reading is :unreadable(obstacle) { parts.push(Unread { part, obstacle }) }
}

// Returns the items of `these` that `those` lacks, in order.
pub fn only_in(these: [Text], those: [Text]) -> List<Text> {
  others = Set.of(those)
  these.filter(item => not others.has(item))
}
