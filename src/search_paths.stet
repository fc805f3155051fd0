// Search paths, such as PATH, as ordered lists of folders.

pub const well_known: List<Text> = [
  "PATH", "LD_LIBRARY_PATH", "LIBRARY_PATH", "CPATH", "PKG_CONFIG_PATH", "PYTHONPATH", "NODE_PATH",
  "PERL5LIB", "RUBYLIB", "GEM_PATH", "GOPATH", "CLASSPATH", "MANPATH", "INFOPATH", "CDPATH",
  "XDG_DATA_DIRS", "XDG_CONFIG_DIRS",
]

// Returns the entries that a search can reach, in order. An empty entry is the working folder.
pub fn entries(variable: Str, value: Str) -> List<Text> {
  claim if value != "" or variable == "PATH" {
    result == first_occurrences(split(value))
  } else {
    result.is_empty()
  }

  // An empty PATH searches the working folder, but the loader and Python take theirs for unset.
  if value == "" and variable != "PATH" { return [] }
  without_later_duplicates(split(value))
}

// Returns whether these are the entries of an empty value.
pub fn is_empty(variable: Str, folders: [Text]) -> Bool {
  if variable == "PATH" { folders.size == 1 and folders[0] == "" } else { folders.is_empty() }
}

pub fn split(value: Str) -> List<Text> {
  claim result == value.bytes.parts(':')

  value.split(':').map(entry => "{entry}")
}

pub spec fn first_occurrences(folders: [Text]) -> [Text] {
  claim every folder: Text { result.has(folder) == folders.has(folder) }

  last = folders.last() else return []
  earlier = folders[..folders.size - 1]
  if earlier.has(last) { first_occurrences(earlier) } else { first_occurrences(earlier) + [last] }
}

pub fn without_later_duplicates(folders: [Text]) -> List<Text> {
  claim result == first_occurrences(folders)

  var kept = List<Text>(), seen = Set<Text>()
  for at, folder in folders {
    invariant every other: Text { seen.has(other) == folders[..at].has(other) }

    if not seen.has(folder) {
      seen.add(folder)
      kept.push(folder)
    }
  }

  kept
}

// The folder in which a search ends, if `holders` are the folders that have the program.
pub spec fn first_holder(folders: [Text], holders: [Text]) -> Text? {
  claim (result is none) == every folder in folders { not holders.has(folder) }

  last = folders.last() else return none
  if first_holder(folders[..folders.size - 1], holders) is some(earlier) { return earlier }
  if holders.has(last) { last } else { none }
}

// Calling two paths equivalent never hides a program: wherever it's installed, dropping later
// duplicates leaves the search ending in the same folder.
pub proof fn duplicates_select_nothing(folders: [Text], holders: [Text]) {
  claim first_holder(first_occurrences(folders), holders) == first_holder(folders, holders)

  if folders.size > 0 {
    duplicates_select_nothing(folders[..folders.size - 1], holders)
  }
}

// Repeating a folder anywhere after its first place makes no difference.
pub proof fn later_duplicate_is_ignored(before: [Text], repeated: Text, after: [Text]) {
  require before.has(repeated)
  claim first_occurrences(before + [repeated] + after) == first_occurrences(before + after)

  if after.size > 0 {
    later_duplicate_is_ignored(before, repeated, after[..after.size - 1])
  }
}

expect entries("PATH", "/a:/b:/a:/c:/b") == ["/a", "/b", "/c"]
expect entries("PATH", "/b:/a:/b") == ["/b", "/a"]
expect entries("PATH", "/a::/a/:") == ["/a", "", "/a/"]
expect entries("PATH", "") == [""]
expect entries("LD_LIBRARY_PATH", "").is_empty()
expect entries("LD_LIBRARY_PATH", ":") == [""]
