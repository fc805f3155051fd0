import ./samples { lacking, sample }

fn differing(working: Launch, failing: Launch) -> List<Subject> {
  between(working, failing, ["PATH"]).map(difference => difference.subject)
}

test "a variable differs if it's changed, added, removed or emptied" {
  working = sample(["SAME=1", "D=1", "C=1", "A="])
  failing = sample(["B=1", "C=2", "SAME=1", "D="])
  expect between(working, failing, []) == [
    Difference { subject: :variable("A"), working: :text(launch.once("")), failing: :unset },
    Difference { subject: :variable("B"), working: :unset, failing: :text(launch.once("1")) },
    Difference {
      subject: :variable("C"),
      working: :text(launch.once("1")),
      failing: :text(launch.once("2")),
    },
    Difference {
      subject: :variable("D"),
      working: :text(launch.once("1")),
      failing: :text(launch.once("")),
    },
  ]
}

test "later duplicates count in other variables, but not in a search path" {
  expect differing(sample(["PATH=/a:/b", "X=/a:/b"]), sample(["PATH=/a:/b:/a", "X=/a:/b:/a"]))
    == [:variable("X")]
}

test "an earlier duplicate changes the order, so it counts" {
  expect differing(sample(["PATH=/a:/b"]), sample(["PATH=/b:/a:/b"])) == [:search_path("PATH")]
}

table Entry | text: Str {
  a         | "/a"
  b         | "/b"
  here      | ""
}

test "paths are alike just when their folders first come in the same order" (
  good: List<Entry>,
  bad: List<Entry>,
) {
  (first, second) = ([Entry.a] + good, [Entry.a] + bad)
  is_alike = Entry.all.all(x => {
    first.has(x) == second.has(x)
      and Entry.all.all(y => comes_before(first, x, y) == comes_before(second, x, y))
  })

  expect differing(with_path(first), with_path(second)).is_empty() == is_alike
}

fn comes_before(path: [Entry], x: Entry, y: Entry) -> Bool {
  path.find(x) is some(i) and path.find(y) is some(j) and i < j
}

fn with_path(path: [Entry]) -> Launch {
  sample(["PATH={path.map(entry => "{entry.text}").join(":")}"])
}

test "arguments, folders, masks and limits are compared" {
  failing = Launch {
    ..sample(arguments: ["-v"]),
    folder: :known(Folder { path: "/home", id: launch.file_id(1, 2) }),
    umask: :known(0o77),
    limits: :known(Map.of_pairs([("open files", Limit { soft: 1, hard: 3, unit: "files" })])),
  }

  expect differing(sample(), failing) == [:arguments, :folder, :umask, :limit("open files")]
}

test "what can't be read isn't taken for empty" {
  hidden = Launch { ..sample(), environment: :unreadable(:denied) }
  expect differing(sample(["A=1"]), hidden).is_empty()
  expect unread_parts(hidden) == [Unread { part: "environment", obstacle: :denied }]
}

test "a path that's unset, empty or just colons differs from the others, unless PATH is empty" {
  name = each("PATH", "LD_LIBRARY_PATH")
  (unset, empty, colon) = (sample(), sample(["{name}="]), sample(["{name}=:"]))
  expect between(unset, each(empty, colon), [name]).size == 1
  expect between(empty, colon, [name]).is_empty() == (name == "PATH")
  expect between(colon, sample(["{name}=::"]), [name]).is_empty()
}

test "a withheld variable differs from an unset or empty one, and isn't compared with any other" {
  name = each("A", "PATH")
  (other, is_different) = each(
    (sample(), true),
    (sample(["{name}="]), true),
    (sample(["{name}=/a"]), false),
    (sample(["{name}=", "{name}=/a"]), false),
    (lacking([], [name]), false),
    (lacking([], [], has_unnamed: true), false),
  )

  (working, failing) = each((lacking([], [name]), other), (other, lacking([], [name])))
  found = between(working, failing, ["PATH"])
  expect found.size == if is_different { 1 } else { 0 }
  expect uncompared(working, failing, found).has(name) == not is_different
}

test "a variable isn't taken for unset where a name is withheld" {
  (working, failing) = (sample(["A=1", "B=1"]), lacking(["B=2"], [], has_unnamed: true))
  found = between(working, failing, [])
  expect found.map(difference => difference.subject) == [:variable("B")]
  expect uncompared(working, failing, found) == ["A"]
  expect unread_parts(failing).size == 1
}
