// These tests run the real main on a simulated machine, as do those in scenes/.
import server/scenarios { CommandResult, run_command, start_command }
import ./scenes/helpers/machine { failing, with_processes, working }

test "bad process IDs are refused" with scenarios {
  with_processes([working], () => {
    expect run_command("20 30") == CommandResult {
      exit_code: 2,
      stderr: "whymine: can't read pid 30: the process has exited or is hidden\n",
    }

    expect run_command(each("20 20", "20", "20 0", "20 x")).exit_code == 2
  })
}

test "a reader that goes away ends the tool with 141" with scenarios {
  with_processes([working, failing], () => {
    process = start_command("20 30")
    process.close_output()
    expect process.wait_for_exit(1m) == 141
  })
}
