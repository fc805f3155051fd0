// Each difference is shown and ranked, or else is named as session noise.
import server/scenarios { run_command }
import /src/fake_proc { Process }
import ./helpers/machine { failing, with_processes, working }
import ./helpers/runs { expect_report }

test "each kind of difference is shown" with scenarios {
  good = Process { ..working, environment: ["A=1", "PATH=/a:/b:/c"] }
  bad = Process {
    ..failing,
    environment: ["PATH=/c:/b:/d"],
    arguments: ["job", "two words"],
    open_files: "64 unlimited",
    folder: "/srv",
    umask: "0077",
  }

  with_processes([good, bad], () => {
    expect_report(
      "20 30",
      "A is set only on the working side\n   working: \"1\"\n   failing: not set",
    )
    expect_report("20 30", "   only working: /a\n   only failing: /d")
    expect_report("20 30", "   order: working has /b where failing has /c")
    expect_report("20 30", "   failing: job \"two words\"\n   only failing: \"two words\"")
    expect_report("20 30", "   failing: 64 files, hard limit unlimited")
    expect_report("20 30", "The working folder differs\n   working: /home\n   failing: /srv")
    expect_report("20 30", "The file creation mask differs\n   working: 0022\n   failing: 0077")
  })
}

test "the account is ranked" with scenarios {
  good = Process { ..working, environment: ["A=1", "B=1", "PATH=/a", "SHLVL=1"] }
  bad = Process {
    ..failing,
    environment: ["A=2", "LD_PRELOAD=x", "PATH=/b", "TZ=UTC"],
    open_files: "64 4096",
  }

  with_processes([good, bad], () => {
    outline = run_command("20 30").stdout.lines().filter(line => line != "" and line[0] != ' ')
    expect outline[3..].map(line => "{line}") == [
      "== Likely causes ==",
      "1. LD_PRELOAD is set only on the failing side",
      "2. The limit on open files differs",
      "== Possible causes ==",
      "3. TZ is set only on the failing side",
      "4. B is set only on the working side",
      "5. A differs",
      "== Unlikely causes ==",
      "6. PATH differs, and selects the same programs",
      "Session noise, which --all shows: SHLVL",
      "Folders, limits and masks are as they are now, and may have changed since launch.",
    ]
  })
}

test "each of many differences is numbered, or is named as noise" with scenarios {
  causes = List.filled_by(30, i => "V{i.zero_pad(2)}")
  noise = List.filled_by(12, i => "XDG_SESSION_{i.zero_pad(2)}")
  bad = Process { ..failing, environment: (noise + causes).map(name => "{name}=1") }
  with_processes([working, bad], () => {
    (brief, full) = (run_command("20 30").stdout, run_command("20 30 --all").stdout)
    for at, name in causes + noise {
      headline = "\n{at + 1}. {name} is set only on the failing side\n"
      expect full.contains(headline) and brief.contains(headline) == causes.has(name)
    }

    expect brief.ends_with("\nSession noise, which --all shows: {noise.join(", ")}\n")
  })
}

test "session noise alone isn't a meaningful difference" with scenarios {
  with_processes([working, Process { ..failing, environment: ["SHLVL=2", "_=job"] }], () => {
    expect_report(
      "20 30",
      "No meaningful differences.\n\nSession noise, which --all shows: SHLVL, _",
      exit_code: 0,
    )

    expect_report(
      "20 30 -a",
      "== Session noise ==\n\n1. SHLVL is set only on the failing side",
      exit_code: 0,
    )
  })
}
