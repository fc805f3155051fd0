// Runs the program in a scene, and checks what it prints.
import server/scenarios { CommandResult, run_command }
import ./machine { end_process }

// Which of the two processes to give first.
pub const either_order: List<Text> = ["20 30", "30 20"]

// Runs the command, and expects the report to have these lines together. Returns the report.
pub fn expect_report(command: Str, lines: Str, exit_code: Int = 1) -> ignorable Text {
  result = run_command(command)
  if not result.stdout.contains("{lines}\n") { expect result.stdout + result.stderr == lines }
  expect result.exit_code == exit_code
  result.stdout
}

pub fn refusal(message: Str) -> CommandResult {
  CommandResult { exit_code: 2, stderr: "whymine: {message}\n" }
}

pub fn refusal_of_mark(position: Int) -> CommandResult {
  refusal(
    "--secret number {position} matches no variable in either process or their ancestors "
      + "(give each name its own --secret)"
  )
}

pub fn warning_about(ancestors: Str) -> Text {
  "Copies of a secret that only these ancestors hold may show, since their environments couldn't "
    + "be read: {ancestors}.\n"
}

pub const copies_may_show =
  "The failing side's record withholds a secret, so the other side's copies of it may show."

// Saves the process as a file, and returns the record.
pub fn save_as(file: Str, arguments: Str, exit_code: Int = 0) -> ignorable Text {
  result = run_command("--save {arguments}")
  expect result.stderr == "" and result.exit_code == exit_code
  scenarios.write_file(file, result.stdout)
  result.stdout
}

pub const as_now =
  "Folders, limits and masks are as they are now, and may have changed since launch."

pub const as_saved = "Folders, limits and masks are as they were when read or saved, and may have "
  + "changed since launch."

fn without_times(result: CommandResult) -> CommandResult {
  lines = result.stdout.split('\n').filter(line => not line.contains(" was saved at "))
  CommandResult { ..result, stdout: lines.join("\n") }
}

// Expects the report on 20 and 30 to stay the same when either or both have exited and are records,
// except that nothing is then said to be as it is now.
pub fn expect_same_as_running(options: Str = "") {
  running = run_command("20 30 {options}")
  expect running.exit_code != 2
  for pid in [20, 30] {
    scenarios.write_file("{pid}.launch", run_command("--save {pid} {options}").stdout)
  }

  expected = CommandResult { ..running, stdout: running.stdout.replace(as_now, as_saved) }
  expect without_times(run_command("20.launch 30 {options}")) == expected
  end_process(30)
  expect without_times(run_command("20 30.launch {options}")) == expected
  end_process(20)
  expect without_times(run_command("20.launch 30.launch {options}")) == expected
}
