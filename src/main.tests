// These tests run the real main on a simulated machine, as do those in scenes/.
import server/scenarios { CommandResult, run_command, start_command }
import ./scenes/helpers/machine { failing, with_environments, with_processes, working }
import ./scenes/helpers/runs { expect_report, refusal, save_as }

test "bad process IDs are refused" with scenarios {
  with_processes([working], () => {
    expect run_command("20 30") == CommandResult {
      exit_code: 2,
      stderr: "whymine: can't read pid 30: the process has exited or is hidden\n",
    }

    expect run_command(each("20 20", "20", "20 0", "20 x")).exit_code == 2
  })
}

test "a word of digits is a process ID, even if a record has that name" with scenarios {
  with_environments(["A=1"], ["A=2"], () => {
    save_as("99999999", "20")
    expect_report("./99999999 30", "1. A differs")
    expect run_command("99999999 30")
      == refusal("can't read pid 99999999: the process has exited or is hidden")
  })
}

test "a reader that goes away ends the tool with 141" with scenarios {
  with_processes([working, failing], () => {
    process = start_command("20 30")
    process.close_output()
    expect process.wait_for_exit(1m) == 141
  })
}
