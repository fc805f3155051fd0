// Puts processes in the /proc of a fake disk.
import file_details
import io
import system

pub data Process {
  pid: Int,
  parent: Int = 0,
  name: Text = "job",
  state: Text = "S",
  session: Int = 1,
  started: Int = 100,
  environment: List<Text> = [],
  arguments: List<Text> = ["job"],
  open_files: Text = "1024 4096",
  folder: Text = "/home",
  root: Text = "/",
  umask: Text = "0022",
  user: Int = 1000,
}

pub fn Process.stat(self) -> Text {
  "{@pid} ({@name}) {@state} {@parent} 1 {@session} 0 -1 0 {"0 ".repeat(12)}{@started} "
    + "0 0 0 0 0 7 0\n"
}

pub fn add(process: Process) {
  at = "/proc/{process.pid}"
  ids = " {process.user}".repeat(4)
  write("{at}/stat", process.stat())
  write("{at}/environ", process.environment.map(entry => "{entry}\0").join(""))
  write("{at}/cmdline", process.arguments.map(word => "{word}\0").join(""))
  write("{at}/limits", "Max open files            {process.open_files} files\n")
  write(
    "{at}/status",
    "Umask:\t{process.umask}\nTgid:\t{process.pid}\nUid:{ids}\nGid:{ids}\nGroups:\n",
  )

  io.make_folders(system.any_path(process.folder))
  io.make_folders(system.any_path(process.root))
  link(process.folder, "{at}/cwd")
  link(process.root, "{at}/root")
}

pub fn write(path: Str, contents: [u8]) {
  io.make_folders(system.any_path(path.cut_last('/').0))
  io.save(system.any_path(path), contents)
}

pub fn link(target: Str, at: Str) {
  file_details.make_symlink(system.any_path(target), system.any_path(at))
}

pub fn install(path: Str, mode: Int = 0o755) {
  write(path, "")
  file_details.chmod(system.any_path(path), mode)
}
