// Makes processes that differ in just one part of their launches.
import /src/fake_proc { Process }

// A part of a launch, and the file that it's read from.
pub table Part | file: Str | name: Str {
  variable     | "environ" | "TZ"
  path         | "environ" | "PATH"
  limit        | "limits"  | "The limit on open files"
  folder       | "cwd"     | "The working folder"
  umask        | "status"  | "The file creation mask"
}

// One of three values for a part, or one that can't be read.
pub table Held | digit: Int {
  one          | 1
  two          | 2
  three        | 3
  denied       | 4
}

// Returns a usual process, except for what it holds in that one part.
pub fn process_with_part(pid: Int, parent: Int, part: Part, held: Held) -> Process {
  usual = Process { pid, parent }
  match part {
    :variable => Process { ..usual, environment: ["TZ={held.digit}"] }
    :path => Process {
      ..usual,
      environment: ["PATH=/{held.digit}{":/{held.digit}".repeat(pid % 2)}"],
    }
    :limit => Process { ..usual, open_files: "{held.digit} 9" }
    :folder => Process { ..usual, folder: "/{held.digit}" }
    :umask => Process { ..usual, umask: "000{held.digit}" }
  }
}
