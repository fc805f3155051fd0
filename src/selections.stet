// Works out whether two search paths select different programs.
import ./differences { Difference, Value }
import ./launch { Ends, Launch, once }
import ./lookup { Catalog, Found, Wanted }
import ./records { Search }
import ./sides { Side }

// What the C library searches when PATH isn't set. A shell may search more.
pub const default_path: List<Text> = ["/bin", "/usr/bin"]

// If one of these is unset or has an empty entry, programs may search folders of their own choice.
const paths_with_defaults: List<Text> = [
  "CLASSPATH", "GEM_PATH", "GOPATH", "INFOPATH", "MANPATH", "XDG_CONFIG_DIRS", "XDG_DATA_DIRS",
]

// How the two searches for one name end, with the most telling first.
pub type Outcome =
  | replaced(working: Text, failing: Text)
  | only_working(Text)
  // One file, reached from different folders. That matters to some, such as a virtual
  // environment's python.
  | relinked(working: Text, failing: Text)
  | only_failing(Text)

// `is_named` means that the name is in either process's command line.
pub data Choice { name: Text, outcome: Outcome, is_named: Bool }

// A reason why two searches may differ in more than was found.
pub type Doubt =
  | unread(place: Text)
  | two_values  // a side has two different paths, and a program may use either
  | unrecorded  // a side is a record that doesn't say what its path selected
  | other_boot  // the sides are from different boots, so one path may be two files
  | shared_subfolder(name: Text)  // several of one side's folders may have it
  | unrecorded_subfolders  // a side is a record that's too old to say whether any is shared

// Names that aren't in `choices` select the same on both sides, unless there are `doubts`.
pub data Selection { variable: Text, wanted: Wanted, choices: List<Choice>, doubts: List<Doubt> }

// A doubt about what's in a subfolder matters only if no difference was found above it.
pub fn Selection.open_doubts(self) -> List<Doubt> {
  @doubts.filter(doubt => {
    @choices.is_empty() or doubt is not :shared_subfolder(_) | :unrecorded_subfolders
  })
}

// Returns none if the difference has no bearing on a search.
pub fn of_difference(difference: Difference, working: Side, failing: Side) -> Selection? {
  match difference.subject {
    :search_path(name) if difference.working is :not_empty or difference.failing is :not_empty =>
      unrecorded(name)
    :search_path(name) => compare(name, difference.working, difference.failing, working, failing)
    :folder => {
      // One PATH can select different programs by its relative entries. If PATH differs too, its
      // own finding covers those.
      :known(path) =
        differences.value_of(working.ancestry[0], :search_path("PATH")) else return none
      if differences.value_of(failing.ancestry[0], :search_path("PATH")) != :known(path) {
        return none
      }

      if not searched("PATH", path).either(entries => has_relative(entries)) { return none }
      compare("PATH", path, path, working, failing)
    }
    :variable(_) | :arguments | :limit(_) | :umask => none
  }
}

// Returns what each of the variable's values selects now, for a record to keep.
pub fn searches_of(process: Launch, variable: Str) -> List<Search> {
  :known(value) = differences.value_of(process, :search_path(variable)) else return []
  searched(variable, value).distinct().map(entries => {
    Search { variable, entries, catalog: catalog_of(process, entries, wanted_in(variable)) }
  })
}

fn wanted_in(variable: Str) -> Wanted {
  if variable == "PATH" { :programs } else { :files }
}

pub fn has_relative(entries: [Text]) -> Bool { entries.any(entry => not entry.starts_with("/")) }

fn compare(variable: Str, good: Value, bad: Value, working: Side, failing: Side) -> Selection {
  // A path whose two values differ is never said to select the same. Any other is just searched.
  claim if searched(variable, good).differ() or searched(variable, bad).differ() {
    result.effect() is :unsure
  } else {
    any search(_, entries, other_entries, process, other) returned found {
      identical(process, working)
        and entries == searched(variable, good).first
        and identical(other, failing)
        and other_entries == searched(variable, bad).first
        and identical(result, found)
    }
  }

  (good_paths, bad_paths) = (searched(variable, good), searched(variable, bad))
  first = search(variable, good_paths.first, bad_paths.first, working, failing)
  if not good_paths.differ() and not bad_paths.differ() { return first }

  last = search(variable, good_paths.last, bad_paths.last, working, failing)
  Selection {
    ..first,
    choices: in_order(Set.of(first.choices + last.choices).keys()),
    doubts: Set.of(first.doubts + last.doubts).keys() + [Doubt.two_values],
  }
}

fn search(variable: Str, good: [Text], bad: [Text], working: Side, failing: Side) -> Selection {
  // Each side's own path is searched, and whatever either search couldn't read is kept.
  claim result.doubts.has(:unrecorded) or any catalog_for(side, _, entries) returned some(first) {
    any catalog_for(other, _, other_entries) returned some(second) {
      identical(side, working)
        and entries == good
        and identical(other, failing)
        and other_entries == bad
        and sums_up(result, first, second)
    }
  }

  first = catalog_for(working, variable, good) else return unrecorded(variable)
  second = catalog_for(failing, variable, bad) else return unrecorded(variable)
  var doubts = Set.of(doubts_of(first, variable, good) + doubts_of(second, variable, bad)).keys()
  if uses_default(variable, good) or uses_default(variable, bad) {
    doubts.push(:unread("the default folders"))
  }

  is_by_path = not sides.share_a_boot(working, failing)
  if is_by_path { doubts.push(:other_boot) }
  prove keeps_doubts(doubts, first) and keeps_doubts(doubts, second)

  named = Set.of(command_names(working.ancestry[0]) + command_names(failing.ancestry[0]))
  Selection {
    variable,
    wanted: wanted_in(variable),
    choices: choices(first, second, named, is_by_path),
    doubts,
  }
}

// Returns the doubts that one side's search leaves.
fn doubts_of(catalog: Catalog, variable: Str, entries: [Text]) -> List<Doubt> {
  claim keeps_doubts(result, catalog)

  var doubts = catalog.unread.map(place => Doubt.unread(place))
    + catalog.maybe_shared_subfolders().map(name => Doubt.shared_subfolder(name))

  could_share =
    wanted_in(variable) is :files and entries.size > 1 and not catalog.by_name.is_empty()
  if could_share and catalog.overlaps is none { doubts.push(:unrecorded_subfolders) }
  doubts
}

fn unrecorded(variable: Str) -> Selection {
  Selection { variable, wanted: wanted_in(variable), choices: [], doubts: [:unrecorded] }
}

spec fn sums_up(selection: Selection, working: Catalog, failing: Catalog) -> Bool {
  keeps_doubts(selection.doubts, working)
    and keeps_doubts(selection.doubts, failing)
    and (not selection.choices.is_empty()
      or selection.doubts.has(:other_boot)
      or select_the_same(working, failing))
}

spec fn keeps_doubts(doubts: [Doubt], catalog: Catalog) -> Bool {
  (every place in catalog.unread { doubts.has(:unread(place)) })
    and (every name in catalog.maybe_shared_subfolders() { doubts.has(:shared_subfolder(name)) })
}

// Each name is found by neither search, or as the same file in the same folder, unchanged.
spec fn select_the_same(working: Catalog, failing: Catalog) -> Bool {
  every name: Text {
    end_alike(working.by_name.get(name), failing.by_name.get(name))
  }
}

spec fn end_alike(working: Found?, failing: Found?) -> Bool {
  working?.file == failing?.file
    and working?.folder == failing?.folder
    and working?.changed == failing?.changed
}

fn searched(variable: Str, value: Value) -> Ends<List<Text>> {
  if value is :entries(entries) { return entries }
  once(if variable == "PATH" { default_path } else { List<Text>() })
}

fn uses_default(variable: Str, entries: [Text]) -> Bool {
  paths_with_defaults.has(variable) and (entries.is_empty() or entries.has(""))
}

// Returns none if the side is a record that doesn't have this search.
fn catalog_for(side: Side, variable: Str, entries: [Text]) -> Catalog? {
  // Nothing is looked up for a record.
  claim if side.saving is some(saving) {
    lookup.catalog never called
      and if result is some(found) {
        any each in saving.searches {
          each.variable == variable and each.entries == entries and identical(each.catalog, found)
        }
      }
  } else {
    any catalog_of(process, asked, _) returned found {
      identical(process, side.ancestry[0]) and asked == entries and identical(result, some(found))
    }
  }

  saving = side.saving else return catalog_of(side.ancestry[0], entries, wanted_in(variable))
  saving.searches.first_where(
    each => each.variable == variable and each.entries == entries
  )?.catalog
}

fn catalog_of(process: Launch, entries: [Text], wanted: Wanted) -> Catalog {
  claim if process.user is :unreadable(_) { result.unread == entries }
  claim lookup.catalog called or result.unread == entries
  claim every lookup.catalog(_, _, asked, _) returned found {
    asked == entries and identical(found, result)
  }

  if process.identity is :running(pid, _, _) and process.user is :known(user) {
    lookup.catalog(pid, user, entries, wanted)
  } else {
    Catalog { unread: copy entries }
  }
}

// The last part of each word, so that both `/opt/bin/python` and `sh -c "python x"` name python.
fn command_names(process: Launch) -> List<Text> {
  :known(arguments) = process.arguments else return []
  arguments.flat_map(argument => {
    argument.words().map(word => "{word.cut_last('/').1 else word}")
  })
}

// Across boots, files can only be compared by path.
fn choices(working: Catalog, failing: Catalog, named: Set<Text>, is_by_path: Bool) -> List<Choice> {
  claim if result.is_empty() and not is_by_path { select_the_same(working, failing) }

  in_order(differences.sorted_names(working.by_name, failing.by_name).filter_map(name => {
    outcome = try outcome_of(working.by_name.get(name), failing.by_name.get(name), is_by_path)
    Choice { name, outcome, is_named: named.has(name) }
  }))
}

fn in_order(all: [Choice]) -> List<Choice> {
  all.sorted_by(choice => (not choice.is_named, position(choice.outcome)))
}

// Returns none if the searches end alike, however the folder is spelled.
fn outcome_of(working: Found?, failing: Found?, is_by_path: Bool) -> Outcome? {
  claim if is_by_path {
    (result is none) == (working?.path == failing?.path)
  } else {
    (result is none) == end_alike(working, failing)
  }

  match (working, failing) {
    (some(good), some(bad)) if is_by_path => if good.path == bad.path {
      none
    } else {
      :replaced(good.path, bad.path)
    }
    // A file keeps its ID when it's rewritten, and a new one may get the ID of one that was
    // removed.
    (some(good), some(bad)) if good.file != bad.file or good.changed != bad.changed =>
      :replaced(good.path, bad.path)
    (some(good), some(bad)) if good.folder != bad.folder => :relinked(good.path, bad.path)
    (some(good), none) => :only_working(good.path)
    (none, some(bad)) => :only_failing(bad.path)
    else => none
  }
}

table position(outcome: Outcome) -> Int {
  :replaced(_, _)  => 0
  :only_working(_) => 1
  :relinked(_, _)  => 2
  :only_failing(_) => 3
}

pub type Effect = same | other_links | different | unsure

pub fn Selection.effect(self) -> Effect {
  claim (result is :same) == (@choices.is_empty() and result is not :unsure)
  claim (result is :unsure) == any doubt in @doubts {
    doubt is :unread(_) | :two_values | :unrecorded | :other_boot or @choices.is_empty()
  }

  if not @open_doubts().is_empty() { return :unsure }
  if @choices.is_empty() { return :same }
  if @choices.all(choice => choice.outcome is :relinked(_, _)) { :other_links } else { :different }
}
