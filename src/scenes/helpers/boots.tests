// Takes a record into another boot.
import io
import /src/fake_proc { Process }
import ./machine { boot_id, end_process }
import ./runs { save_as }

// The process works in /t/a, and has this PATH.
pub fn process_in_t(process: Process, path: Str = "/t/a") -> Process {
  Process { ..process, folder: "/t/a", environment: ["PATH={path}"] }
}

// Saves process 30 as the file "bad". Then the boot has this ID, and /t has new files.
pub fn save_and_reboot(new_id: Str = "next-boot\n") {
  save_as("bad", "30")
  end_process(30)
  fake_proc.write(boot_id, new_id)
  io.rename("/t", "/old")
  fake_proc.install("/t/a/cc")
}
