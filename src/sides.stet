// One side of a comparison, which is a running process or a record of one.
import cli
import io
import system
import ./launch { Ancestry, Folder, Launch, Reading }
import ./processes { CannotRead }
import ./records { NotARecord, Saving }

// `saving` is none for a running process.
pub data Side { ancestry: Ancestry, boot: Text? = none, saving: Saving? = none }

pub type Unavailable =
  | process(CannotRead)
  | file(name: Text, reason: system.FsError)
  | not_a_record(Text)

// A word of digits alone is a process ID, and any other names a record's file.
pub fn is_pid(word: Str) -> Bool { word.bytes.all(byte => byte.is_digit()) }

// A process that's in `earlier` keeps that reading, as in `processes.read_ancestry`.
pub fn read(operand: cli.File, earlier: [Launch] = []) -> Side {
  word = operand.text()
  if is_pid(word) {
    pid = word.to_int() else panic("the command line has been checked")
    ancestry = processes.read_ancestry(pid, earlier) catch e { fail Unavailable.process(e) }
    return Side { ancestry, boot: processes.read_boot_id() }
  }

  record = records.load(operand.path()) catch e {
    fail match e {
      io.Error(error) => Unavailable.file(word, error.reason)
      NotARecord(_) => Unavailable.not_a_record(word)
    }
  }

  Side { ancestry: record.ancestry, boot: record.boot, saving: record.saving }
}

pub fn Side.is_running(self) -> Bool { @saving is none }

pub fn Side.marks(self) -> List<Text> { @saving?.marks else [] }

pub fn Side.path_names(self) -> List<Text> { @saving?.path_names else [] }

// Process IDs and the IDs of files can be compared only if this is so. If either side is a record,
// a boot that isn't known counts as another one.
pub fn share_a_boot(working: Side, failing: Side) -> Bool {
  (working.is_running() and failing.is_running())
    or (working.boot is not none and working.boot == failing.boot)
}

// Returns the side as it can be compared with the other. Across boots, a folder is just its path.
pub fn Side.against(self, other: Side) -> Side {
  if share_a_boot(self, other) { return self }

  var ancestry =
    @ancestry.map(process => Launch { ..process, folder: process.folder.and_then(by_path) })
  if @ancestry[0].folder is :known(own) and other.ancestry[0].folder is :known(others) {
    if own.path != others.path {
      ancestry[0].folder = :known(Folder { ..own, id: none })
    } else if own.id != others.id and (@boot is none or other.boot is none) {
      ancestry[0].folder = :unreadable(:unknown_boot)
    }
  }

  Side { ..self, ancestry }
}

fn by_path(folder: Folder) -> Reading<Folder> {
  if folder.path is none { :unreadable(:no_path) } else { :known(Folder { ..folder, id: none }) }
}
