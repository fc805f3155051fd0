// Sets up the simulated machine on which a scene runs the real main.
import io
import server/scenarios { main_host }
import /src/fake_proc { Process }
import /src/main

// The working job is a child of bash, and the failing one of the runner, unless it's the `sibling`.
pub const working = Process { pid: 20, parent: 2 }
pub const failing = Process { pid: 30, parent: 3 }
pub const sibling = Process { ..failing, parent: 2 }

pub const launchers: List<Process> = [
  Process { pid: 1, name: "init" },
  Process { pid: 2, parent: 1, name: "bash" },
  Process { pid: 3, parent: 1, name: "runner" },
]

pub const boot_id = "/proc/sys/kernel/random/boot_id"

// Process 9 is above the ancestor at which the two sides meet.
pub fn tall_family() -> List<Process> {
  var all = launchers + [Process { pid: 9, name: "top" }, working, failing]
  all[0].parent = 9
  all
}

// Runs the scene with these processes, and with the usual launchers that they don't replace.
pub fn with_processes(all: [Process], scene: fn()) {
  scenarios.run(main.main, autostart: false, () => {
    fake_proc.write(boot_id, "this-boot\n")
    for process in all { fake_proc.add(process) }
    for usual in launchers {
      if not all.any(process => process.pid == usual.pid) { fake_proc.add(usual) }
    }

    scene()
  })
}

// Runs the scene with two jobs under one parent, which differ only in their environments.
pub fn with_environments(good: [Text], bad: [Text], scene: fn()) {
  with_processes(
    [Process { ..working, environment: copy good }, Process { ..sibling, environment: copy bad }],
    scene,
  )
}

pub fn deny(path: Str) { main_host().edit_disk(disk => disk.denied.push(path)) }

// Puts the process in place of the one that has its ID.
pub fn replace_process(process: Process) {
  for link in ["cwd", "root"] { io.remove("/proc/{process.pid}/{link}") }
  fake_proc.add(process)
}

// After this the process can't be read, and nothing can be looked up for it.
pub fn end_process(pid: Int) {
  for file in ["stat", "root"] { io.remove("/proc/{pid}/{file}") }
}
