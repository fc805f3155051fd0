// Puts processes in the /proc of a fake disk.
import file_details
import io
import system

pub data Process {
  pid: Int,
  parent: Int = 0,
  name: Text = "job",
  state: Text = "S",
  session: Int = 1,
  started: Int = 100,
  environment: List<Text> = [],
  arguments: List<Text> = ["job"],
  open_files: Text = "1024 4096",
  folder: Text = "/home",
  root: Text = "/",
  umask: Text = "0022",
  user: Int = 1000,
  is_loaded: Bool = true,  // false until an exec is complete
}

fn with_nuls(words: [Text]) -> Text { words.map(word => "{word}\0").join("") }

pub fn Process.stat(self) -> Text {
  code = if @is_loaded { "1000 2000" } else { "0 0" }
  middle = 5000 + with_nuls(@arguments).size
  end = middle + with_nuls(@environment).size
  "{@pid} ({@name}) {@state} {@parent} 1 {@session} 0 -1 0 {"0 ".repeat(12)}{@started} "
    + "0 0 0 {code} 7 {"0 ".repeat(19)}5000 {middle} {middle} {end} 0\n"
}

pub fn add(process: Process) {
  at = "/proc/{process.pid}"
  ids = " {process.user}".repeat(4)
  write("{at}/stat", process.stat())
  write("{at}/environ", with_nuls(process.environment))
  write("{at}/cmdline", with_nuls(process.arguments))
  write("{at}/limits", "Max open files            {process.open_files} files\n")
  write(
    "{at}/status",
    "Umask:\t{process.umask}\nTgid:\t{process.pid}\nUid:{ids}\nGid:{ids}\nGroups:\n",
  )

  io.make_folders(system.any_path(process.folder))
  io.make_folders(system.any_path(process.root))
  link(process.folder, "{at}/cwd")
  link(process.root, "{at}/root")
}

pub fn write(path: Str, contents: [u8]) {
  io.make_folders(system.any_path(path.cut_last('/').0))
  io.save(system.any_path(path), contents)
}

pub fn link(target: Str, at: Str) {
  file_details.make_symlink(system.any_path(target), system.any_path(at))
}

pub fn install(path: Str, mode: Int = 0o755) {
  write(path, "")
  file_details.chmod(system.any_path(path), mode)
}
