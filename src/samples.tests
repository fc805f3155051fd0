// Builds launches for the tests of code that reads no files.
import ./launch { Folder, Launch, Limit, User, Withheld }
import ./proc_files

pub fn sample(environment: [Text] = [], pid: Int = 1, arguments: [Text] = []) -> Launch {
  Launch {
    identity: :running(pid, "p{pid}", 0),
    environment: proc_files.parse_environment(environment.map(entry => "{entry}\0").join("")),
    arguments: :known(copy arguments),
    limits: :known(Map.of_pairs([("open files", Limit { soft: 1, hard: 2, unit: "files" })])),
    folder: :known(Folder { path: "/home", id: launch.file_id(1, 1) }),
    umask: :known(0o22),
    user: :known(User { id: 0, groups: [] }),
  }
}

// A launch as a record has it, without the values of the variables that are named.
pub fn lacking(environment: [Text], names: [Text], has_unnamed: Bool = false) -> Launch {
  Launch { ..sample(environment), withheld: Withheld { names: Set.of(names), has_unnamed } }
}
