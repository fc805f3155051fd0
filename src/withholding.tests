import ./launch { Folder }
import ./proc_files
import ./samples { lacking, sample }
import ./secrets { Secrets }

// Withholds the process's own secrets, and those of an ancestor that has these variables.
fn saved(process: Launch, marks: [Text], inherited: [Text] = []) -> Launch {
  secrets = Secrets.collect(marks, [process, sample(inherited)])
  withhold(process, Display { secrets, shows_all: false })
}

fn damaged(contents: Str) -> Launch {
  Launch {
    ..sample(),
    environment: proc_files.parse_environment(contents),
    remnants: proc_files.parse_remnants(contents),
  }
}

test "without secrets, nothing is withheld" {
  process = each(sample(["A=1", "A=2", "A=3", "B="], arguments: ["job"]), damaged("A=1\0junk\0"))
  expect saved(process, []) == process
}

test "a secret and each value that has a copy are withheld whole, unless they're empty" {
  process = sample(["PIN=z@q", "URL=db://z%40q@h", "A=1", "USE_TOKEN=no", "MY_KEY="])
  expect saved(process, ["pin"]) == lacking(["A=1", "MY_KEY="], ["PIN", "URL", "USE_TOKEN"])
}

test "a value that would spell a secret once it's escaped is withheld" {
  expect saved(sample(["A=zq\nxk"]), ["PIN"], [`PIN=zq\nxk`]) == lacking([], ["A"])
}

test "a variable goes with its first or last value, and a value in between goes alone" {
  at = each(0..3)
  process = sample(List.filled_by(3, i => if i == at { "A=zq7" } else { "A={i}" }))
  expect saved(process, ["PIN"], ["PIN=zq7"])
    == if at == 1 { lacking(["A=0", "A=2"], ["A"]) } else { lacking([], ["A"]) }
}

test "a record doesn't show how often a withheld variable was given" {
  single: List<Text> = ["A_KEY=1", "B_KEY=1"]
  double = single + ["B_KEY=2"]
  expect saved(sample(single), []).withheld.names.keys()
    == saved(sample(double), []).withheld.names.keys()
}

test "a name that holds a secret, or a half of one, is withheld" {
  process = sample(each<List<Text>>(["Nzq7=1"], ["PW=xk"], ["PW=zq7", "PW=xk"]) + ["B=1"])
  expect saved(process, ["PIN"], ["PIN=zq7", "PIN=A=1 PW=xk"]) == lacking(["B=1"], [], true)
}

test "arguments, a folder and a process's name are withheld whole" {
  (name, secret) = each(("zq7 xk", "zq7 xk"), ("0123456789azq7 ", "zq7 xk"))
  process = Launch {
    ..sample(arguments: ["job", "zq7", "xk"]),
    identity: :running(1, name, 0),
    folder: :known(Folder { path: "/srv/zq7+xk", id: launch.file_id(1, 1) }),
  }

  expect saved(process, ["PIN"], ["PIN={secret}"]) == Launch {
    ..process,
    identity: :running(1, none, 0),
    arguments: :unreadable(:withheld),
    folder: :unreadable(:withheld),
  }
}

test "with a mark, a process whose secrets can't be known keeps no text" {
  process = Launch { ..damaged("job --pin=zq7\0\0"), arguments: :unreadable(:overwritten) }
  expect saved(process, ["PIN"]) == Launch {
    ..process,
    identity: :running(1, none, 0),
    remnants: [],
    withheld: Withheld { has_unnamed: true },
    folder: :unreadable(:withheld),
  }
}

test "without a mark, what's left of a damaged environment loses what looks secret" {
  expect saved(damaged("A=1\0MY_KEY=zq\0xk\0"), []) == Launch {
    ..damaged("A=1\0\0"),
    environment: :unreadable(:cut_up),
    withheld: Withheld { names: Set.of(["MY_KEY"]) },
  }
}
