// A path is in doubt if several of its folders may have a subfolder of one name.
import io
import system
import server/scenarios
import /src/fake_proc
import /src/records
import ./helpers/machine { deny, with_environments }
import ./helpers/runs { either_order, expect_report, expect_same_as_running, save_as }

fn with_class_paths(good: Str, bad: Str, scene: fn()) {
  with_environments(["CLASSPATH={good}"], ["CLASSPATH={bad}"], () => {
    for path in ["/d/c1/com/a/A.class", "/d/c2/com/b/B.class"] { fake_proc.install(path) }
    scene()
  })
}

const overlap_label = "   in more than one folder, and not looked into: "

test "a path whose folders share a subfolder may select different files" with scenarios {
  with_class_paths("/d/c1:/d/c2", "/d/c1", () => {
    expect_report(each(either_order), "1. CLASSPATH differs, and may select different files")
    expect_report("20 30", "{overlap_label}com")
    expect_same_as_running()
  })
}

test "a shared subfolder isn't named if a difference is found, or the folders are one"
    with scenarios {
  (good, bad, effect) = each(
    ("/d/c1:/d/c2", "/d/c2:/d/c1", "selects different files"),
    ("/d/c1:/d/c1/", "/d/c1", "selects the same files"),
  )

  with_class_paths(good, bad, () => {
    expect not expect_report("20 30", "1. CLASSPATH differs, and {effect}").contains(overlap_label)
    expect_same_as_running()
  })
}

test "a shared subfolder and a place that couldn't be looked in are both named" with scenarios {
  with_environments(["CLASSPATH=/d/p1:/d/p2:/d/p1/app.jar"], ["CLASSPATH=/d/p1"], () => {
    io.make_folders("/d/p1/com")
    io.make_folders("/d/p2/com")
    fake_proc.install("/d/p1/app.jar", mode: 0o644)
    expect_report("20 30", "1. CLASSPATH differs, and may select different files")
    expect_report("20 30", "{overlap_label}com\n   couldn't look in: /d/p1/app.jar")
    expect_same_as_running()
  })
}

test "an older record is read, and is in doubt only if its path has several entries"
    with scenarios {
  (saved, effect) = each(("/d/c1:/d/c2", "may select different"), ("/d/c1", "selects the same"))
  with_class_paths(saved, "/d/c1/", () => {
    var record = records.parse(save_as("good", "20")) else panic("it was just saved")
    for edit search in record.saving.searches { search.catalog.overlaps = none }
    expect not record.text().contains("overlaps")
    scenarios.write_file("good", record.text())
    report = expect_report(each("good 30", "30 good"), "1. CLASSPATH differs, and {effect} files")
    expect report.contains("a record is too old to say") == effect.starts_with("may")
  })
}

test "a later link that can't be followed may be a subfolder, and hides no difference"
    with scenarios {
  (bad, effect) = each(("/d/c1", "may select different"), ("/d/c2", "selects different"))
  with_class_paths("/d/c1:/d/c3", bad, () => {
    for path in ["/private/com", "/d/c3"] { io.make_folders(system.any_path(path)) }
    fake_proc.link("/private/com", "/d/c3/com")
    deny("/private/com")
    expect_report("20 30", "1. CLASSPATH differs, and {effect} files")
  })
}

test "a subfolder's name is masked, and isn't saved, if it holds a secret" with scenarios {
  with_environments(["PIN=zq7xk", "CPATH=/a:/b"], ["CPATH=/a"], () => {
    for path in ["/a/zq7xk/one", "/b/zq7xk/two"] { fake_proc.install(path) }
    expect_report("20 30 -s PIN", "{overlap_label}***")
    expect not save_as("good", "20 -s PIN").contains("zq7xk")
  })
}

// What one folder has under the name com.
type Inside = nothing | file | subfolder | linked_subfolder

// The last is another spelling of the first.
table Entry | text: Str | folder: Int {
  first     | "/d/0"    | 0
  second    | "/d/1"    | 1
  third     | "/d/2"    | 2
  again     | "/d/0/"   | 0
}

type Entries = List<Entry> where 1 <= it.size <= 4

// The folders from which a loader could take com itself, and then a file below it, in its order.
fn suppliers(entries: [Entry], insides: [Inside]) -> (Int?, List<Int>) {
  folders = Set.of(entries.map(entry => entry.folder)).keys()
  (
    folders.filter(folder => insides[folder] is not :nothing).first(),
    folders.filter(folder => insides[folder] is :subfolder | :linked_subfolder),
  )
}

fn expect_plain_effect(variable: Str, insides: [Inside], good: Entries, bad: Entries) {
  paths = [good, bad].map(entries => entries.map(entry => "{entry.text}").join(":"))
  with_environments(["{variable}={paths[0]}"], ["{variable}={paths[1]}:/none"], () => {
    for at, inside in insides {
      io.make_folders("/d/{at}")
      match inside {
        :nothing => {}
        :file => fake_proc.install("/d/{at}/com", mode: 0o644)
        :subfolder => fake_proc.install("/d/{at}/com/A.class")
        :linked_subfolder => {
          fake_proc.install("/e/{at}/A.class")
          fake_proc.link("/e/{at}", "/d/{at}/com")
        }
      }
    }

    (left, right) = (suppliers(good, insides), suppliers(bad, insides))
    effect = if variable == "PATH" {
      "selects the same programs"
    } else if left.0 != right.0 {
      "selects different files"
    } else if left.1.size > 1 or right.1.size > 1 {
      "may select different files"
    } else {
      "selects the same files"
    }

    report = expect_report("20 30", "1. {variable} differs, and {effect}")
    expect report.contains("{overlap_label}com\n") == effect.starts_with("may")
    expect_same_as_running()
  })
}

test "what a path is said to select agrees with a plain model of its subfolders" (
  insides: [Inside; 3],
  good: Entries,
  bad: Entries,
) with scenarios {
  expect_plain_effect("PERL5LIB", insides, good, bad)
}

test "subfolders count even behind a file of their name, but never on PATH" with scenarios {
  insides = [each(Inside.all), :subfolder, :linked_subfolder]
  expect_plain_effect(each("PATH", "CLASSPATH"), insides, [:first, :second, :third], [:again])
}
