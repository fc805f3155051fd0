// One side of a comparison, which is a running process or a record of one.
import cli
import io
import system
import ./launch { Ancestry, Launch }
import ./processes { CannotRead }
import ./records { NotARecord, Saving }

// `saving` is none for a running process.
pub data Side { ancestry: Ancestry, saving: Saving? = none }

pub type Unavailable =
  | process(CannotRead)
  | file(name: Text, reason: system.FsError)
  | not_a_record(Text)

// A word of digits alone is a process ID, and any other names a record's file.
pub fn is_pid(word: Str) -> Bool { word.bytes.all(byte => byte.is_digit()) }

// A process that's in `earlier` keeps that reading, as in `processes.read_ancestry`.
pub fn read(operand: cli.File, earlier: [Launch] = []) -> Side {
  word = operand.text()
  if is_pid(word) {
    pid = word.to_int() else panic("the command line has been checked")
    ancestry = processes.read_ancestry(pid, earlier) catch e { fail Unavailable.process(e) }
    return Side { ancestry }
  }

  record = records.load(operand.path()) catch e {
    fail match e {
      io.Error(error) => Unavailable.file(word, error.reason)
      NotARecord(_) => Unavailable.not_a_record(word)
    }
  }

  Side { ancestry: record.ancestry, saving: record.saving }
}

pub fn Side.is_running(self) -> Bool { @saving is none }

pub fn Side.marks(self) -> List<Text> { @saving?.marks else [] }

pub fn Side.path_names(self) -> List<Text> { @saving?.path_names else [] }
