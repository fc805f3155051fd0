// Lists what a search path would find for a given process, which has its own root, working folder
// and user.
import file_details
import io
import system
import unix { Metadata }
import ./launch { FileId, User }

const max_links = 40  // Linux's own limit for one path
const expanded_in_files = ascii_set("*$;")

pub table Wanted | noun: Str {
  programs       | "programs"
  files          | "files"
}

// `path` is as the process would spell it, and `folder` is the entry in which the search ended.
// `changed` stands for the time of the file's last change.
pub data Found { path: Text, file: FileId, folder: FileId, changed: Text }

// What each name selects. That may be wrong if there are `unread` places. Records keep this, so
// its fields keep their names.
pub data Catalog {
  by_name: Map<Text, Found> = Map(),
  unread: List<Text> = [],
  // These are the names of `Subfolders.maybe_shared`. It's none if they weren't looked for, as for
  // programs or in an older record.
  overlaps: List<Text>? = none,
}

pub fn Catalog.maybe_shared_subfolders(self) -> List<Text> { @overlaps else [] }

// A loader may look in every subfolder of one name, and not just in the first.
data Subfolders {
  holders: Map<Text, FileId> = Map(),  // the first folder that had each
  // Another folder has each of these too, either as a subfolder or as a link that couldn't be
  // followed, and so may lead to one.
  maybe_shared: Set<Text> = Set(),
}

// A name in one of the search path's folders. It's shadowed if an earlier folder supplies it.
data Candidate { name: Text, target: Target, is_shadowed: Bool }

// A name is `unfollowed` if a look at the disk failed on the way to its file.
type Target = file(Found) | subfolder(Found) | unfollowed(path: Text)

// The entry isn't a folder, but a program may still find something through it.
data LeadsFurther {}

// `path` leads through /proc/PID/root or /proc/PID/cwd, and then through no link.
data Place { path: Text, metadata: Metadata }

data Viewpoint { root: Place, folder: Place, user: User }

pub fn catalog(pid: Int, user: User, entries: [Text], wanted: Wanted) -> Catalog {
  // No failure to look at the disk goes unrecorded. Most are `unread`. But a name that an earlier
  // folder supplies can only matter as a subfolder, so a failure there is recorded with those. That
  // way it can't turn a difference that was found into a doubt.
  claim if result.unread.is_empty()
      and result.maybe_shared_subfolders().is_empty()
      and not entries.is_empty() {
    io.list_names never failed
      and file_details.metadata never failed
      and file_details.link_target never failed
  }

  // The process was still there after each folder had been searched.
  claim after Viewpoint.candidates returned _ { viewpoint_of called }
  claim if viewpoint_of returned none { result.unread == entries }

  viewpoint = viewpoint_of(pid, user) else return Catalog { unread: copy entries }
  var all = Catalog {}, subfolders = Subfolders {}
  for entry in entries {
    invariant if all.unread.is_empty()
        and (wanted is :programs or subfolders.maybe_shared.is_empty()) {
      io.list_names never failed
        and file_details.metadata never failed
        and file_details.link_target never failed
    }

    candidates = viewpoint.candidates(entry, wanted, all.by_name) catch _ {
      all.unread.push(entry)
      continue
    }

    if wanted is :files { subfolders.add(candidates) }
    all.add_first_files(candidates)
  }

  if wanted is :files { all.overlaps = subfolders.maybe_shared.keys() }

  // If the process exited meanwhile, its folders only seemed to be missing.
  if viewpoint_of(pid, user) is none { Catalog { unread: copy entries } } else { all }
}

// Gives each name that's new its file, or records that it couldn't be followed.
fn Catalog.add_first_files(edit self, take candidates: List<Candidate>) {
  claim @unread.size >= (old @unread).size
  claim if @unread.is_empty() {
    every each in old candidates { each.target is not :unfollowed(_) or each.is_shadowed }
  }

  for each in take candidates {
    if each.is_shadowed { continue }
    match take each.target {
      :file(found) | :subfolder(found) => @by_name[take each.name] = found
      :unfollowed(path) => @unread.push(path)
    }
  }
}

fn Subfolders.add(edit self, candidates: [Candidate]) {
  claim @maybe_shared.size >= (old @maybe_shared).size
  claim if @maybe_shared.is_empty() {
    every each in candidates { each.target is not :unfollowed(_) or not each.is_shadowed }
  }

  for each in candidates {
    match each.target {
      :subfolder(found) => {
        holder = @holders.get_or_insert(each.name, found.folder)
        if holder != found.folder { @maybe_shared.add(each.name) }
      }
      :unfollowed(_) => if each.is_shadowed { @maybe_shared.add(each.name) }
      :file(_) => {}
    }
  }
}

fn viewpoint_of(pid: Int, user: User) -> Viewpoint? {
  root = try linked_place("/proc/{pid}/root")
  Viewpoint { root, folder: try linked_place("/proc/{pid}/cwd"), user }
}

fn linked_place(path: Str) -> Place? {
  metadata = file_details.metadata(system.any_path(path), follow: true) catch _ { return none }
  Place { path, metadata: try metadata }
}

// Lists the names in the entry that may be what's wanted, or fails if those can't be known.
// `earlier` is what the entries before it supply.
fn Viewpoint.candidates(
  self,
  entry: Str,
  wanted: Wanted,
  earlier: Map<Text, Found>,
) -> List<Candidate> {
  claim if succeeds and every each in result { each.target is not :unfollowed(_) } {
    io.list_names never failed
      and file_details.metadata never failed
      and file_details.link_target never failed
  }

  // A program that's shadowed is never run, so it isn't even looked at.
  claim if succeeds and wanted is :programs {
    every each in result { not each.is_shadowed }
  }

  folder = @find_folder(entry) else {
    // An archive, such as a jar, may hold what's wanted, but never a program.
    if may_be_expanded(entry, wanted) or (wanted is :files and @leads_into_file(entry)) {
      fail LeadsFurther {}
    }

    return []
  }

  if not may_execute(@user, folder.metadata) { return [] }
  prefix = if entry == "" { "." } else { entry.trim_suffix("/") }
  folder_id = id_of(folder)
  names = io.list_names(system.any_path(folder.path))
  var all = List<Candidate>()
  all.reserve(names.size)
  for name in take names {
    is_shadowed = earlier.has(name)
    if is_shadowed and wanted is :programs { continue }
    path = "{prefix}/{name}"
    resolved = @resolve(folder, name) catch _ {
      all.push(Candidate { name, target: :unfollowed(path), is_shadowed })
      continue
    }

    file = resolved else continue
    is_subfolder = file.metadata.kind is :folder
    if wanted is :programs and not @is_program(file.metadata) { continue }
    if is_shadowed and not is_subfolder { continue }

    found = Found { path, file: id_of(file), folder: folder_id, changed: last_change(file) }
    target: Target = if is_subfolder { :subfolder(found) } else { :file(found) }
    all.push(Candidate { name, target, is_shadowed })
  }

  all
}

fn Viewpoint.find_folder(self, entry: Str) -> Place? {
  place = try @resolve(@folder, entry)
  if place.metadata.kind is :folder { place } else { none }
}

// Bash expands ~ as it searches, Java expands *, and the loader expands $ORIGIN and splits at ;.
fn may_be_expanded(entry: Str, wanted: Wanted) -> Bool {
  entry.starts_with("~")
    or (wanted is :files and entry.bytes.find_in(expanded_in_files) is not none)
}

fn Viewpoint.leads_into_file(self, entry: Str) -> Bool {
  claim if succeeds {
    file_details.metadata never failed and file_details.link_target never failed
  }

  var place = if entry.starts_with("/") { @root } else { @folder }
  for name in entry.split('/') {
    place = @resolve(place, name) else return false
    if place.metadata.kind is not :folder { return true }
  }

  false
}

// Returns none if the process would find nothing there. Links are followed here, since the system
// would take an absolute one from this program's root, and not from a container's.
fn Viewpoint.resolve(self, start: Place, path: Str) -> Place? {
  claim if succeeds {
    file_details.metadata never failed and file_details.link_target never failed
  }

  var place = if path.starts_with("/") { @root } else { start }
  var pending = names_in_reverse(path), links = 0
  while pending.pop() is some(name) {
    if place.metadata.kind is not :folder or not may_execute(@user, place.metadata) { return none }
    if name == "." or (name == ".." and id_of(place) == id_of(@root)) { continue }

    next = "{place.path}/{name}"
    metadata = try file_details.metadata(system.any_path(next), follow: false)
    if metadata.kind is :link {
      links += 1
      if links > max_links { return none }
      target = system.decode_file_name(file_details.link_target(system.any_path(next)))
      if target.starts_with("/") { place = @root }
      pending += names_in_reverse(target)
    } else {
      place = Place { path: next, metadata }
    }
  }

  place
}

fn names_in_reverse(path: Str) -> List<Text> {
  var names = path.split('/').filter(name => name != "").map(name => "{name}")
  if path.ends_with("/") { names.push(".") }  // Only a folder may be followed by a slash.
  names.reversed()
}

fn id_of(place: Place) -> FileId { launch.file_id(place.metadata.device, place.metadata.inode) }

// This isn't in decimal, for the same reason that a file's ID isn't.
fn last_change(place: Place) -> Text {
  time = place.metadata.changed
  "{time.seconds.to_radix(36)}.{time.subsecond_nanos.to_radix(36)}"
}

fn Viewpoint.is_program(self, file: Metadata) -> Bool {
  file.kind is :file and may_execute(@user, file)
}

// To execute a folder is to pass through it.
fn may_execute(user: User, file: Metadata) -> Bool {
  if user.id == 0 { return file.kind is :folder or (file.mode & 0o111) != 0 }
  bit = if file.user == user.id {
    0o100
  } else if user.groups.has(file.group) {
    0o010
  } else {
    0o001
  }

  (file.mode & bit) != 0
}
