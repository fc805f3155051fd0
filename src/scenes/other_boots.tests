// Sides from different machines or boots are compared by path alone.
import server/scenarios
import /src/fake_proc { Process }
import ./helpers/boots { process_in_t, save_and_reboot }
import ./helpers/machine { replace_process, sibling, with_processes, working }
import ./helpers/runs { expect_report, save_as }

test "sides from different boots are unrelated, and their folders go by path" with scenarios {
  with_processes([process_in_t(working), process_in_t(sibling)], () => {
    save_and_reboot()
    report = expect_report(each("20 bad", "bad 20"), "No meaningful differences.", 0)
    expect report.contains("They have no ancestor in common")
    replace_process(Process { ..process_in_t(working), folder: "/t" })
    expect_report("20 bad", "The working folder differs\n   working: /t\n   failing: /t/a")
  })
}

test "in one boot, or one that's unknown, a new folder isn't taken for the old" with scenarios {
  (id, line, exit_code) = each(
    ("this-boot\n", "   they are separate folders", 1),
    ("", "Not compared: the failing side's working folder (it may be from another boot).", 3),
  )

  with_processes([process_in_t(working), process_in_t(sibling)], () => {
    save_and_reboot(id)
    expect_report("20 bad", line, exit_code)
  })
}

test "folders without paths aren't called alike across boots" with scenarios {
  with_processes([process_in_t(working), process_in_t(sibling)], () => {
    record = save_as("bad", "30").replace(`"path": "/t/a",`, "")
    scenarios.write_file("bad", record)
    scenarios.write_file("other", record.replace("this-boot", "next-boot"))
    expect_report("bad other", "folder (it has no path to compare with another boot's).", 3)
    expect_report("20 other", "   failing: a folder that was removed, or is out of sight")
  })
}

test "paths from different boots list only what's on one side or at different paths"
    with scenarios {
  with_processes([process_in_t(working), process_in_t(sibling, "/t/none:/t/a")], () => {
    fake_proc.install("/t/a/cc")
    has_others = each(false, true)
    if has_others {
      for path in ["/t/none/ld", "/t/a/gone"] { fake_proc.install(path) }
    }

    save_and_reboot()
    if has_others { fake_proc.install("/t/a/ld") }
    report = expect_report("20 bad", "1. PATH differs, and may select different programs")
    expect report.contains("affected") == has_others
    if has_others {
      expect_report(
        "20 bad",
        """
             programs affected:
               ld: working finds /t/a/ld, failing /t/none/ld
               gone: working finds nothing, failing /t/a/gone
          """,
      )

      expect not report.contains("cc:")
    }
  })
}
