import system { FakeDisk }
import ./fake_proc { Process, install, link }
import ./processes

with Fs, Disk, FileInfo, FileControl = FakeDisk.new()

fn selection(working: Process, failing: Process) -> Selection? {
  fake_proc.add(working)
  fake_proc.add(failing)
  (good, bad) = (processes.read_ancestry(working.pid), processes.read_ancestry(failing.pid))
  difference = differences.between(good[0], bad[0], ["PATH"])[0]
  of_difference(difference, Side { ancestry: good }, Side { ancestry: bad })
}

fn of_paths(working: Str, failing: Str) -> Selection {
  selection(
    Process { pid: 1, environment: ["PATH={working}"], arguments: ["sh", "-c", "/x/zip -r"] },
    Process { pid: 2, environment: ["PATH={failing}"], arguments: ["sh", "-c", "/x/zip -r"] },
  ) else panic("the paths differ")
}

test "each name that ends differently is listed, with the command's own first" {
  for path in ["/a/zip", "/a/gone", "/a/old", "/b/old", "/b/extra", "/c/same", "/c/python"] {
    install(path)
  }

  link("/c/python", "/a/python")
  expect of_paths("/a:/c", "/b:/c").choices.map(choice => choice.outcome) == [
    :only_working("/a/zip"),
    :replaced("/a/old", "/b/old"),
    :only_working("/a/gone"),
    :relinked("/a/python", "/c/python"),
    :only_failing("/b/extra"),
  ]
}

test "order matters only if a name is in both folders" {
  install("/a/one")
  install("/b/two")
  is_shared = each(false, true)
  if is_shared { install("/b/one") }
  expect of_paths("/a:/b", "/b:/a").effect() == if is_shared { :different } else { :same }
}

test "another name for a folder, or a missing one, selects the same" {
  install("/usr/bin/cc")
  link("usr/bin", "/bin")
  expect of_paths("/usr/bin", each("/bin", "/usr/bin/", "/nowhere:/usr/bin")).effect() == :same
}

test "paths aren't called the same if a folder couldn't be listed" {
  install("/a/cc")
  install("/b/cc")
  Fs.denied = ["/b"]
  expect of_paths("/a", "/b:/a").effect() == :unsure
}

test "an unset PATH searches the default folders" {
  install("/usr/bin/cc")
  found = selection(Process { pid: 1, environment: ["PATH=/usr/bin"] }, Process { pid: 2 })
  expect found?.effect() == :same
}

test "the working folder selects programs only through a relative entry" {
  install("/home/bin/build")
  entry = each("bin", "/home/bin")
  working = Process { pid: 1, environment: ["PATH={entry}"] }
  found = selection(working, Process { ..working, pid: 2, folder: "/srv" })
  expect found?.effect() == if entry == "bin" { :different } else { none }
}

test "nothing is known to be the same for a process whose user is unknown" {
  install("/a/cc")
  fake_proc.add(Process { pid: 1 })
  known = Side { ancestry: processes.read_ancestry(1) }
  unknown = Side { ancestry: [Launch { ..known.ancestry[0], user: :unreadable(:denied) }] }
  (working, failing) = each((known, unknown), (unknown, known))
  expect search("PATH", ["/a"], ["/a/"], working, failing).effect() == :unsure
}
