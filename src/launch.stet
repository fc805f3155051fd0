// What is known of how a process was launched. Each Text that comes from the system is in
// `system.decode_file_name`'s form, so bytes that aren't UTF-8 are kept exactly.

// Why something couldn't be read.
pub table Obstacle | explanation: Str {
  denied           | "permission denied"
  exited           | "the process has exited"
  hidden           | "the process has exited or is hidden"
  kernel_thread    | "it's a kernel thread"
  overwritten      | "the process has overwritten it"
  changing         | "the process kept changing"
  unrecognized     | "the system gave it in an unknown form"
  failed           | "the system reported an error"
}

pub type Reading<T> = known(T) | unreadable(Obstacle)

pub data Variable { name: Text, value: Text }

pub data Environment {
  values: Map<Text, Text> = Map(),  // the first value of each name, which is what getenv finds
  repeats: List<Variable> = [],     // later values of the same names, which may be secret too
}

// The kernel's own number for no limit, so it's above every other.
pub const unlimited = u64.max_value()

pub data Limit { soft: u64, hard: u64, unit: Text }

// Whose permissions a process uses to reach files.
pub data User { id: Int, groups: List<Int> }
