// Reads a running process and its ancestors from /proc.
import file_details
import io
import system
import ./launch { Ancestry, Environment, Folder, Launch, Obstacle, Reading }
import ./proc_files { Stat }

const max_attempts = 3

pub data CannotRead { pid: Int, obstacle: Obstacle }

// A launch, and the state that the process was in both before and after that was read.
data Snapshot { pid: Int, stat: Stat, launch: Launch }

// Fails only if the process itself can't be looked at. Such an ancestor is kept as unreadable.
// A process that's in `earlier` keeps that reading, so that it can't differ from itself.
pub fn read_ancestry(id: Int, earlier: [Launch] = []) -> Ancestry {
  climb(id).map(fresh => {
    earlier.first_where(each => each.identity.is_same_process(fresh.identity)) else fresh
  })
}

pub fn is_this_program(process: Launch) -> Bool {
  status = io.read("/proc/self/status") catch _ { return false }
  process.identity is :running(pid, _, _) and proc_files.parse_pid(status) == pid
}

// Process IDs, start times and the identities of files mean nothing outside one boot.
pub fn read_boot_id() -> Text? {
  id = io.read_text("/proc/sys/kernel/random/boot_id") catch _ { return none }
  if id.is_blank() { none } else { id.trim() }
}

// Returns the folder's path if that leads to it now. It may not if the folder is in a container, or
// has been removed or replaced since it was saved. A folder without an ID is just its path.
pub fn path_to(folder: Folder) -> Text? {
  path = try folder.path
  if not path.starts_with("/") { return none }
  found = try (file_details.metadata(system.any_path(path), follow: true) catch _ { return none })
  is_same = folder.id is none or folder.id == launch.file_id(found.device, found.inode)
  if found.kind is :folder and is_same { path } else { none }
}

fn climb(id: Int) -> Ancestry {
  pid = parsed(read_file(id, "status"), status => proc_files.parse_pid(status))
  var child = take_snapshot(if pid is :known(found) { found } else { id })
  if child.launch.environment is :unreadable(:exited) {
    fail CannotRead { pid: id, obstacle: :exited }
  }

  var ancestry: List<Launch> = [child.launch], seen = Set.of([child.pid])
  while child.stat.parent != 0 {
    parent_pid = child.stat.parent
    parent = take_snapshot(parent_pid) catch e {
      ancestry.push(Launch.unreadable(:out_of_sight(parent_pid), e.obstacle))
      break
    }

    // The parent has exited during the climb, and a newer process has its ID.
    if parent.stat.started > child.stat.started or seen.has(parent_pid) {
      ancestry.push(Launch.unreadable(:out_of_sight(parent_pid), :exited))
      break
    }

    if was_adopted(child, parent) { ancestry.push(Launch.unreadable(:lost, :exited)) }
    ancestry.push(parent.launch)
    seen.add(parent_pid)
    child = parent
  }

  ancestry
}

// A process is in the session of the one that launched it, unless it leads a session of its own.
fn was_adopted(child: Snapshot, parent: Snapshot) -> Bool {
  child.stat.session != parent.stat.session and child.stat.session != child.pid
}

// The files are read one at a time, so without the second look at stat, they could describe two
// different programs, or two processes that had the same ID.
fn take_snapshot(pid: Int) -> Snapshot {
  for _ in 0..max_attempts {
    stat = read_stat(pid)
    found = read_launch(pid, stat)
    if read_stat(pid) == stat { return Snapshot { pid, stat, launch: found } }
  }

  fail CannotRead { pid, obstacle: :changing }
}

fn read_stat(pid: Int) -> Stat {
  match parsed(read_file(pid, "stat"), contents => proc_files.parse_stat(contents)) {
    :known(stat) => stat
    :unreadable(obstacle) => fail CannotRead { pid, obstacle }
  }
}

fn read_launch(pid: Int, stat: Stat) -> Launch {
  identity = launch.Identity.running(pid, stat.name, stat.started)
  if stat.is_kernel_thread { return Launch.unreadable(identity, :kernel_thread) }
  if not stat.has_exited { return read_parts(pid, stat, identity) }

  // The state is that of the first thread, and others may outlive it.
  (thread, thread_stat) = running_thread(pid) else return Launch.unreadable(identity, :exited)
  read_parts(thread, thread_stat, identity)
}

fn running_thread(pid: Int) -> (Int, Stat)? {
  names = io.list_names("/proc/{pid}/task") catch _ { return none }
  for thread in names.filter_map(name => name.to_int()) {
    stat = read_stat(thread) catch _ { continue }
    if not stat.has_exited { return (thread, stat) }
  }

  none
}

fn read_parts(pid: Int, stat: Stat, take identity: launch.Identity) -> Launch {
  status = read_file(pid, "status")
  environ = read_file(pid, "environ")
  cmdline = read_file(pid, "cmdline")
  missing = missing_memory(stat, environ, cmdline)
  environment: Reading<Environment> = if missing is :all {
    :unreadable(:no_memory)
  } else {
    environ.and_then(contents => proc_files.parse_environment(contents))
  }

  // A title reaches the environment's memory only by filling that of the arguments first.
  arguments: Reading<List<Text>> = if environment is :unreadable(:overwritten) {
    :unreadable(:overwritten)
  } else if missing is not :nothing {
    :unreadable(:no_memory)
  } else {
    cmdline.and_then(contents => proc_files.parse_arguments(contents))
  }

  Launch {
    identity,
    environment,
    remnants: match (environ, environment) {
      (:known(contents), :unreadable(_)) => proc_files.parse_remnants(contents)
      else => []
    },
    arguments,
    limits: parsed(read_file(pid, "limits"), contents => proc_files.parse_limits(contents)),
    folder: read_folder(pid),
    umask: parsed(status, contents => proc_files.parse_umask(contents)),
    user: parsed(status, contents => proc_files.parse_user(contents)),
  }
}

// What can't be read of a process because it's starting or exiting.
type Missing = nothing | arguments | all

fn missing_memory(stat: Stat, environ: Reading<List<u8>>, cmdline: Reading<List<u8>>) -> Missing {
  // The arguments go too, even if they're whole. An exec fills them in first, and they may hold a
  // secret that only the environment would have made known.
  if is_cut_short(environ, stat, stat.environment_size) { return :all }
  if is_cut_short(cmdline, stat, stat.arguments_size) { return :arguments }

  // Stat may give no sizes, but every program is started with a word. Without one, the process has
  // given up its memory or has yet to fill it, so an empty environment can't be believed either.
  if cmdline != :known([]) { return :nothing }
  if environ == :known([]) { :all } else { :arguments }
}

// During an exec or an exit, a file that shows the process's memory is empty or ends early, with no
// error. The second look at stat may miss that, since one exec can leave it just as the last did.
fn is_cut_short(file: Reading<List<u8>>, stat: Stat, size: Int) -> Bool {
  file is :known(contents) and (not stat.is_loaded or contents.size < size)
}

fn read_folder(pid: Int) -> Reading<Folder> {
  link = system.any_path("/proc/{pid}/cwd")
  found = file_details.metadata(link, follow: true) catch e { return :unreadable(obstacle_of(e)) }
  metadata = found else return :unreadable(:hidden)
  id = launch.file_id(metadata.device, metadata.inode)
  path = io.real_path(link) catch e {
    if e.reason is :missing { return :known(Folder { path: none, id }) }
    return :unreadable(obstacle_of(e))
  }

  :known(Folder { path, id })
}

fn read_file(pid: Int, name: Str) -> Reading<List<u8>> {
  contents = io.read("/proc/{pid}/{name}") catch e { return :unreadable(obstacle_of(e)) }
  :known(contents)
}

fn parsed<T: Owned>(file: Reading<List<u8>>, parse: fn([u8]) -> T?) -> Reading<T> {
  match file {
    :known(contents) => :known(parse(contents) else return :unreadable(:unrecognized))
    :unreadable(obstacle) => :unreadable(obstacle)
  }
}

fn obstacle_of(error: io.Error) -> Obstacle {
  match error.reason {
    :denied => :denied
    :missing => :hidden
    :changed => :changing
    else => :failed
  }
}
