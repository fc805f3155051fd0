import system { FakeDisk }
import ./fake_proc { Process }

with Fs, Disk, FileInfo, FileControl = FakeDisk.new()

fn identities(pid: Int) -> List<launch.Identity> { read_ancestry(pid).map(each => each.identity) }

fn job(pid: Int) -> launch.Identity { :running(pid, "job", 100) }

test "reads every part of a launch" {
  fake_proc.add(Process { pid: 5, environment: ["A=1"], arguments: ["job", "-v"], umask: "0077" })
  found = read_ancestry(5)[0]
  expect found.environment
    == :known(Environment { values: Map.of_pairs([("A", launch.once("1"))]) })
  expect found.arguments == :known(["job", "-v"])
  expect found.limits is :known(limits) and limits.get("open files")?.soft == 1024
  expect found.folder is :known(folder) and folder.path == "/home"
  expect found.umask == :known(0o77)
}

test "climbs to the top" {
  for pid in 1..=3 { fake_proc.add(Process { pid, parent: pid - 1 }) }
  expect identities(3) == [job(3), job(2), job(1)]
}

test "an earlier reading stands for a renamed process, but not for a newer one with its ID" {
  fake_proc.add(Process { pid: 5 })
  earlier = read_ancestry(5)
  started = each(100, 101)
  fake_proc.write("/proc/5/stat", Process { pid: 5, name: "other", started }.stat())
  expect (read_ancestry(5, earlier) == earlier) == (started == 100)
}

test "a process that isn't running is refused" {
  fake_proc.add(Process { pid: 5, state: "Z" })
  expect read_ancestry(5) fails CannotRead { pid: 5, obstacle: :exited }
  expect read_ancestry(6) fails CannotRead { pid: 6, obstacle: :hidden }
}

test "a thread stands for its process" {
  fake_proc.add(Process { pid: 5 })
  fake_proc.write("/proc/6/status", "Tgid:\t5\n")
  expect identities(6) == [job(5)]
}

test "a process whose first thread has exited is read through another" {
  fake_proc.add(Process { pid: 5, state: "Z", arguments: [] })
  fake_proc.add(Process { pid: 6 })
  for thread in [5, 6] { io.make_folders("/proc/5/task/{thread}") }
  found = read_ancestry(5)[0]
  expect found.identity == job(5) and found.arguments == :known(["job"])
}

test "an ancestor has exited just when all of its threads have" {
  states = List.filled_by(3, _ => "{each("S", "Z", "X")}")
  for at, state in states {
    fake_proc.add(Process { pid: 5 + at, state })
    io.make_folders("/proc/5/task/{5 + at}")
  }

  io.make_folders("/proc/5/task/4")  // This one is gone by the time that it's read.
  fake_proc.add(Process { pid: 9, parent: 5 })
  expect read_ancestry(9)[1].umask
    == if states.has("S") { :known(0o22) } else { :unreadable(:exited) }
}

test "one unreadable file leaves the others known" {
  fake_proc.add(Process { pid: 5 })
  Fs.denied = ["/proc/5/environ"]
  found = read_ancestry(5)[0]
  expect found.environment == :unreadable(:denied)
  expect found.umask == :known(0o22)
}

test "a title hides the arguments along with the environment" {
  fake_proc.add(Process { pid: 5, environment: ["", ""], arguments: ["job: idle"] })
  expect read_ancestry(5)[0].arguments == :unreadable(:overwritten)
}

test "arguments are known unless they have a title's shape" {
  fake_proc.add(Process { pid: 5, environment: ["A=1"] })
  (text, padding) = (each("npm run x", "job\0-v"), each(0..=9))
  fake_proc.write("/proc/5/cmdline", "{text}{"\0".repeat(padding)}")
  is_title = padding == 0 or (text == "npm run x" and padding >= 5)
  found = read_ancestry(5)[0]
  expect (found.arguments is :known(_)) == not is_title
  expect found.environment is :known(_)
}

test "a process that has no memory isn't taken to have been started with nothing" {
  fake_proc.add(Process { pid: 5, environment: [], arguments: [] })
  found = read_ancestry(5)[0]
  expect found.environment == :unreadable(:no_memory) and found.arguments == :unreadable(:no_memory)
}

test "an environment that was read just before the memory went is kept" {
  fake_proc.add(Process { pid: 5, environment: ["A=1"], arguments: [] })
  found = read_ancestry(5)[0]
  expect found.environment is :known(_) and found.arguments == :unreadable(:no_memory)
}

// Until an exec is complete, stat has no code, and may have no room for variables or arguments.
// A file that's being read when the next exec begins just ends there.
test "whenever an exec comes, what's read is whole or else is taken for starting or exiting" {
  whole = Process { pid: 5, environment: ["A=1", "B=2"], arguments: ["a", "b"] }
  loading = Process { ..whole, is_loaded: false, environment: [] }
  stage = each(whole, loading, Process { ..loading, arguments: [] })
  (environ, cmdline) = ("A=1\0B=2\0"[..each(0..=8)], "a\0b\0"[..each(0..=4)])
  for process in [whole, Process { pid: 6, parent: 5 }] { fake_proc.add(process) }
  expected = read_ancestry(5)[0]
  for (file, contents) in [
    ("stat", stage.stat()),
    ("environ", "{environ}"),
    ("cmdline", "{cmdline}"),
  ] {
    fake_proc.write("/proc/5/{file}", contents)
  }

  for found in [read_ancestry(5)[0], read_ancestry(6)[1]] {
    expect found.environment == expected.environment or found.environment == :unreadable(:no_memory)
    expect found.arguments == expected.arguments or found.arguments == :unreadable(:no_memory)

    // The arguments may hold a secret that only the environment would have made known.
    expect found.environment is :known(_) or found.arguments is :unreadable(_)
    if stage == whole and environ.size == 8 and cmdline.size == 4 { expect found == expected }
  }
}

test "a process that was started with no variables has none" {
  fake_proc.add(Process { pid: 5, environment: [] })
  expect read_ancestry(5)[0].environment == :known(Environment {})
}

test "a kernel thread has nothing to compare" {
  fake_proc.add(Process { pid: 5 })
  fake_proc.write("/proc/5/stat", Process { pid: 5 }.stat().replace(" -1 0 ", " -1 2097152 "))
  expect read_ancestry(5) == [Launch.unreadable(job(5), :kernel_thread)]
}

test "a file in an unknown form is unreadable" {
  fake_proc.add(Process { pid: 5, open_files: "many 5", umask: "rwx" })
  found = read_ancestry(5)[0]
  expect found.limits == :unreadable(:unrecognized) and found.umask == :unreadable(:unrecognized)
}

test "a parent that is gone, or whose ID was reused, ends the climb" {
  fake_proc.add(Process { pid: 3, parent: 2 })
  if each(false, true) { fake_proc.add(Process { pid: 2, parent: 1, started: 101 }) }
  expect identities(3) == [job(3), :out_of_sight(2)]
}

test "a circle of reused IDs ends the climb" {
  fake_proc.add(Process { pid: 3, parent: 2 })
  fake_proc.add(Process { pid: 2, parent: 3 })
  expect identities(3) == [job(3), job(2), :out_of_sight(3)]
}

test "an adopted process has a lost launcher, and a session's leader doesn't" {
  fake_proc.add(Process { pid: 1 })
  fake_proc.add(Process { pid: 5, parent: 1, session: 4 })
  fake_proc.add(Process { pid: 6, parent: 1, session: 6 })
  expect identities(5) == [job(5), :lost, job(1)]
  expect identities(6) == [job(6), job(1)]
}

test "a process that changes while it's read is read again" {
  fake_proc.add(Process { pid: 5 })
  Fs.read.answer_next(:ok(copy Process { pid: 5, name: "sh" }.stat().bytes))
  expect take_snapshot(5).launch.identity == job(5)
}

test "a process that never stops changing is refused" {
  fake_proc.add(Process { pid: 5 })
  for started in 0..15 {
    Fs.read.answer_next(:ok(copy Process { pid: 5, started }.stat().bytes))
  }

  expect take_snapshot(5) fails CannotRead { pid: 5, obstacle: :changing }
}

test "a folder whose name is denied isn't taken for one that was removed" {
  fake_proc.add(Process { pid: 5 })
  Disk.real_path.answer_next(:failed(:denied))
  expect read_folder(5) == :unreadable(:denied)
}
