// Lists what a search path would find for a given process, which has its own root, working folder
// and user.
import file_details
import io
import system
import unix { Metadata }
import ./launch { FileId, User }

const max_links = 40  // Linux's own limit for one path
const expanded_in_files = ascii_set("*$;")

pub table Wanted | noun: Str {
  programs       | "programs"
  files          | "files"
}

// `path` is as the process would spell it, and `folder` is the entry in which the search ended.
// `changed` stands for the time of the file's last change.
pub data Found { path: Text, file: FileId, folder: FileId, changed: Text }

// What each name selects. That may be wrong if there are `unread` places.
pub data Catalog {
  by_name: Map<Text, Found> = Map(),
  unread: List<Text> = [],
  // The subfolders that several of the folders may have, so that a loader may look in each. It's
  // none if they weren't looked for, as for programs or in an older record.
  overlaps: List<Text>? = none,
}

pub fn Catalog.known_overlaps(self) -> List<Text> { @overlaps else [] }

// The first folder that had each subfolder, and the names that another may have too.
data Subfolders { holders: Map<Text, FileId> = Map(), overlaps: Set<Text> = Set() }

// `path` leads through /proc/PID/root or /proc/PID/cwd, and then through no link.
data Place { path: Text, metadata: Metadata }

data Viewpoint { root: Place, folder: Place, user: User }

pub fn catalog(pid: Int, user: User, entries: [Text], wanted: Wanted) -> Catalog {
  // No failure to look at the disk goes unrecorded.
  claim if result.unread.is_empty()
      and result.known_overlaps().is_empty()
      and not entries.is_empty() {
    io.list_names never failed
      and file_details.metadata never failed
      and file_details.link_target never failed
  }

  // The process was still there after each folder had been searched.
  claim after Viewpoint.add_folder returned _ { viewpoint_of called }
  claim if viewpoint_of returned none { result.unread == entries }

  viewpoint = viewpoint_of(pid, user) else return Catalog { unread: copy entries }
  var all = Catalog {}, subfolders = Subfolders {}
  for entry in entries {
    invariant if all.unread.is_empty() and (wanted is :programs or subfolders.overlaps.is_empty()) {
      io.list_names never failed
        and file_details.metadata never failed
        and file_details.link_target never failed
    }

    viewpoint.add_folder(edit all, edit subfolders, entry, wanted) catch _ {
      all.unread.push(entry)
    }
  }

  if wanted is :files { all.overlaps = subfolders.overlaps.keys() }

  // If the process exited meanwhile, its folders only seemed to be missing.
  if viewpoint_of(pid, user) is none { Catalog { unread: copy entries } } else { all }
}

fn viewpoint_of(pid: Int, user: User) -> Viewpoint? {
  root = try linked_place("/proc/{pid}/root")
  Viewpoint { root, folder: try linked_place("/proc/{pid}/cwd"), user }
}

fn linked_place(path: Str) -> Place? {
  metadata = file_details.metadata(system.any_path(path), follow: true) catch _ { return none }
  Place { path, metadata: try metadata }
}

fn Viewpoint.add_folder(
  self,
  edit all: Catalog,
  edit subfolders: Subfolders,
  entry: Str,
  wanted: Wanted,
) {
  claim all.unread.size >= (old all.unread).size
  claim subfolders.overlaps.size >= (old subfolders.overlaps).size
  claim if succeeds
      and all.unread.is_empty()
      and (wanted is :programs or subfolders.overlaps.is_empty()) {
    io.list_names never failed
      and file_details.metadata never failed
      and file_details.link_target never failed
  }

  folder = @find_folder(entry) else {
    // An archive, such as a jar, may hold what's wanted, but never a program.
    if may_be_expanded(entry, wanted) or (wanted is :files and @leads_into_file(entry)) {
      all.unread.push(entry)
    }

    return
  }

  if not may_execute(@user, folder.metadata) { return }
  prefix = if entry == "" { "." } else { entry.trim_suffix("/") }
  for name in io.list_names(system.any_path(folder.path)) {
    is_shadowed = all.by_name.has(name)
    if is_shadowed and wanted is :programs { continue }
    path = "{prefix}/{name}"
    target = @resolve(folder, name) catch _ {
      // Behind a name that was already found, it matters only in that it may be a subfolder.
      if is_shadowed { subfolders.overlaps.add(name) } else { all.unread.push(path) }
      continue
    }

    file = target else continue
    if wanted is :files and file.metadata.kind is :folder {
      holder = id_of(folder)
      if subfolders.holders.get_or_insert(name, holder) != holder { subfolders.overlaps.add(name) }
    }

    if not is_shadowed and (wanted is :files or @is_program(file.metadata)) {
      all.by_name[name] = Found {
        path,
        file: id_of(file),
        folder: id_of(folder),
        changed: last_change(file),
      }
    }
  }
}

fn Viewpoint.find_folder(self, entry: Str) -> Place? {
  place = try @resolve(@folder, entry)
  if place.metadata.kind is :folder { place } else { none }
}

// Bash expands ~ as it searches, Java expands *, and the loader expands $ORIGIN and splits at ;.
fn may_be_expanded(entry: Str, wanted: Wanted) -> Bool {
  entry.starts_with("~")
    or (wanted is :files and entry.bytes.find_in(expanded_in_files) is not none)
}

fn Viewpoint.leads_into_file(self, entry: Str) -> Bool {
  claim if succeeds {
    file_details.metadata never failed and file_details.link_target never failed
  }

  var place = if entry.starts_with("/") { @root } else { @folder }
  for name in entry.split('/') {
    place = @resolve(place, name) else return false
    if place.metadata.kind is not :folder { return true }
  }

  false
}

// Returns none if the process would find nothing there. Links are followed here, since the system
// would take an absolute one from this program's root, and not from a container's.
fn Viewpoint.resolve(self, start: Place, path: Str) -> Place? {
  claim if succeeds {
    file_details.metadata never failed and file_details.link_target never failed
  }

  var place = if path.starts_with("/") { @root } else { start }
  var pending = names_in_reverse(path), links = 0
  while pending.pop() is some(name) {
    if place.metadata.kind is not :folder or not may_execute(@user, place.metadata) { return none }
    if name == "." or (name == ".." and id_of(place) == id_of(@root)) { continue }

    next = "{place.path}/{name}"
    metadata = try file_details.metadata(system.any_path(next), follow: false)
    if metadata.kind is :link {
      links += 1
      if links > max_links { return none }
      target = system.decode_file_name(file_details.link_target(system.any_path(next)))
      if target.starts_with("/") { place = @root }
      pending += names_in_reverse(target)
    } else {
      place = Place { path: next, metadata }
    }
  }

  place
}

fn names_in_reverse(path: Str) -> List<Text> {
  var names = path.split('/').filter(name => name != "").map(name => "{name}")
  if path.ends_with("/") { names.push(".") }  // Only a folder may be followed by a slash.
  names.reversed()
}

fn id_of(place: Place) -> FileId { launch.file_id(place.metadata.device, place.metadata.inode) }

// This isn't in decimal, for the same reason that a file's ID isn't.
fn last_change(place: Place) -> Text {
  time = place.metadata.changed
  "{time.seconds.to_radix(36)}.{time.subsecond_nanos.to_radix(36)}"
}

fn Viewpoint.is_program(self, file: Metadata) -> Bool {
  file.kind is :file and may_execute(@user, file)
}

// To execute a folder is to pass through it.
fn may_execute(user: User, file: Metadata) -> Bool {
  if user.id == 0 { return file.kind is :folder or (file.mode & 0o111) != 0 }
  bit = if file.user == user.id {
    0o100
  } else if user.groups.has(file.group) {
    0o010
  } else {
    0o001
  }

  (file.mode & bit) != 0
}
