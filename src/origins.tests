import ./samples { lacking, sample }

// Each letter is one ancestor's value, starting with the process's own. A ? is unreadable.
fn line(letters: Str) -> List<Reading<Value>> {
  letters.char_list().map(letter => {
    if letter == '?' {
      Reading.unreadable(:denied)
    } else {
      Reading.known(Value.text(launch.once("{letter}")))
    }
  })
}

fn sketch(changes: [Change]) -> Text {
  changes.map(change => "{change.above}>{change.below}").join(" ")
}

fn outline(origin: Origin) -> Text {
  start = if origin.is_complete { "" } else { "from {origin.working.top},{origin.failing.top} " }
  "{start}[{sketch(origin.working.changes)}] [{sketch(origin.failing.changes)}]"
}

fn located(working: Str, failing: Str) -> Text { outline(locate(line(working), line(failing))) }

test "the side that changed is blamed, at the step that changed it" {
  expect located("aaa", "bbaa") == "[] [2>1]"
  expect located("bba", "aaaa") == "[2>1] []"
  expect located("bba", "caa") == "[2>1] [1>0]"
}

test "a trail lists later changes after the first" {
  expect located("aa", "cbba") == "[] [3>2 1>0]"
}

test "a change that both sides made, or that was undone, isn't blamed" {
  expect located("bba", "cbba") == "[] [1>0]"
  expect located("aa", "baca") == "[] [1>0]"
}

test "a change isn't pinned across an unreadable ancestor" {
  expect located("aa", "bb?a") == "[] [3>1]"
  expect located("aa", "b?ba") == "[] [3>2]"
}

test "an unreadable common ancestor matters only if the sides never agree" {
  expect located("aa?", "ba?") == "[] [1>0]"
  expect located("aa?", "cbb?") == "from 1,2 [] [1>0]"
}

table Letter | text: Str {
  a          | "a"
  b          | "b"
  c          | "c"
  unreadable | "?"
}

test "a complete origin always names a change" (above_good: List<Letter>, above_bad: List<Letter>) {
  working = line("a" + above_good.map(letter => "{letter.text}").join(""))
  failing = line("b" + above_bad.map(letter => "{letter.text}").join(""))
  origin = locate(working, failing)
  expect origin.is_complete == working.any(value => value is :known(_) and failing.has(value))
  if origin.is_complete {
    expect working[origin.working.top] == failing[origin.failing.top]
    expect origin.working.changes.size + origin.failing.changes.size > 0
  }
}

fn traced_arguments(working: [Text], failing: [Text]) -> Text {
  good = working.map(command => sample(arguments: command.words().map(word => "{word}")))
  bad = failing.map(command => sample(arguments: command.words().map(word => "{word}")))
  outline(trace_back(differences.between(good[0], bad[0], [])[0], good, bad))
}

test "an argument is followed up through the wrappers that passed it on" {
  expect traced_arguments(["job", "bash"], ["job -x", "wrap job -x", "runner"]) == "[] [2>1]"
}

test "rearranged arguments come in where each list first appears" {
  expect traced_arguments(["job a b", "sh"], ["job b a", "job b a", "sh"]) == "[1>0] [2>1]"
}

// Each letter is one ancestor's value of A. A - is unset, and a * is withheld.
fn traced_variable(working: Str, failing: Str) -> Text {
  (good, bad) = (working.char_list().map(holding), failing.char_list().map(holding))
  outline(trace_back(differences.between(good[0], bad[0], [])[0], good, bad))
}

fn holding(letter: Char) -> Launch {
  match letter {
    '-' => sample()
    '*' => lacking([], ["A"])
    else => sample(["A={letter}"])
  }
}

test "a withheld variable is traced to where it was set or unset" {
  expect traced_variable("--", "**-") == "[] [2>1]"
  expect traced_variable("--", "*a-") == "[] [2>1]"
  expect traced_variable("aa", "-*") == "[] [1>0]"
}

test "no change of value is pinned on a withheld variable" {
  expect traced_variable("aa", "b*a") == "[] [2>0]"
  expect traced_variable("aa", "b*") == "from 1,0 [] []"
}

test "two lost launchers aren't a common ancestor" {
  lost = Launch.unreadable(:lost, :exited)
  working = [sample(pid: 5), lost, sample(pid: 1)]
  expect common_ancestor(working, [sample(pid: 6), sample(pid: 4), lost, sample(pid: 1)]) == (2, 3)
  expect common_ancestor(working, [sample(pid: 6), lost]) is none
  expect common_ancestor(working, [sample(pid: 6), sample(pid: 5)]) == (0, 1)
}
