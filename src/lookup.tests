import system { FakeDisk }
import ./fake_proc { Process, install, link }

with Fs, Disk, FileInfo, FileControl = FakeDisk.new()

const ann = User { id: 1000, groups: [50] }

fn selected(entries: [Text], user: User = ann, wanted: Wanted = :programs) -> List<Text> {
  catalog(5, user, entries, wanted).by_name.values().map(found => found.path)
}

test "the first folder that has a name supplies it" {
  fake_proc.add(Process { pid: 5 })
  for path in ["/a/cc", "/b/cc", "/b/ld"] { install(path) }
  expect selected(["/missing", "/a/cc", "/a", "/b/"]) == ["/a/cc", "/b/ld"]
  expect selected(["/b", "/a"]) == ["/b/cc", "/b/ld"]
}

test "a search goes past whatever can't be run" {
  fake_proc.add(Process { pid: 5 })
  install("/a/plain", mode: 0o644)
  install("/a/folder/inner")
  link("nowhere", "/a/broken")
  link("circle", "/a/circle")
  for name in ["plain", "folder", "broken", "circle"] { install("/b/{name}") }
  expect selected(["/a", "/b"]) == ["/b/broken", "/b/circle", "/b/folder", "/b/plain"]
  expect selected(["/a"], wanted: :files) == ["/a/folder", "/a/plain"]
}

test "permissions are those of the process's user" {
  fake_proc.add(Process { pid: 5 })
  install("/a/ours", mode: 0o750)
  file_details.chown("/a/ours", user: 7, group: 50)
  install("/a/theirs", mode: 0o750)
  install("/private/bin/tool")
  file_details.chmod("/private", 0o700)
  expect selected(["/a", "/private/bin"]) == ["/a/ours"]
  expect selected(["/a"], User { id: 7, groups: [] }) == ["/a/ours"]
  expect selected(["/a", "/private/bin"], User { id: 0, groups: [] }).size == 3
}

test "relative and empty entries start from the working folder" {
  fake_proc.add(Process { pid: 5, folder: "/work/app" })
  for path in ["/work/app/here", "/work/app/bin/below", "/work/above"] { install(path) }
  expect selected(["", "./bin", ".."]) == ["./here", "./bin/below", "../above"]
}

test "links and .. stay inside a process's own root" {
  fake_proc.add(Process { pid: 5, root: "/box", folder: "/box" })
  for path in ["/opt/real", "/box/opt/real", "/box/bin/other"] { install(path) }
  link(each("/opt/real", "../../../opt/real"), "/box/bin/tool")
  inside = file_details.metadata("/box/opt/real", follow: true) else panic("it's installed")
  expect catalog(5, ann, ["/bin"], :programs).by_name.get("tool")?.file
    == launch.file_id(inside.device, inside.inode)
}

test "places that can't be looked in are named" {
  fake_proc.add(Process { pid: 5 })
  install("/a/lib.jar")
  install("/b/tool")
  file_details.chmod("/b", 0o311)
  expect catalog(5, ann, ["/a", "/b"], :programs).unread == ["/b"]
  expect catalog(5, ann, ["/a/lib.jar"], :files).unread == ["/a/lib.jar"]
  expect catalog(6, ann, ["/a"], :programs).unread == ["/a"]
}

test "a link that can't be followed is named, though its folder was listed" {
  fake_proc.add(Process { pid: 5 })
  install("/private/tool")
  install("/a/other")
  link("/private/tool", "/a/tool")
  Fs.denied = ["/private/tool"]
  found = catalog(5, ann, ["/a"], :programs)
  expect found.unread == ["/a/tool"] and found.by_name.keys() == ["other"]
}

test "a folder that the user can't enter supplies nothing, and isn't in doubt" {
  fake_proc.add(Process { pid: 5 })
  install("/private/tool")
  file_details.chmod("/private", 0o000)
  expect catalog(5, ann, ["/private"], :programs) == Catalog {}
}

test "a link whose target is a file and a slash is broken" {
  fake_proc.add(Process { pid: 5 })
  install("/b/tool")
  io.make_folders("/a")
  link("/b/tool/", "/a/tool")
  expect selected(["/a"]).is_empty()
}
