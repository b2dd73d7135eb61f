// These tests run the real main on a simulated machine. Here are those of the command line, and
// the helpers for command_tests/, which has a file for each thing that the commands print.
import server/scenarios { CommandResult, run_command }

// Runs a test's commands on a machine where the file `s` holds this script.
pub fn with_script(source: Str, scene: fn()) {
  scenarios.run(main, autostart: false, files: [("s", source)], scene)
}

// Expects `check` to print this report, and `run` to describe its first failure in the same way.
pub fn expect_report(source: Str, options: Str, report: Str) {
  with_script(source, () => {
    expect run_command("check s {options}") == CommandResult { exit_code: 1, stdout: "{report}\n" }
    (_, some(failures)) = report.cut_text("\n\n") else panic("no failure is described")
    (failure, some(rest)) = failures.cut_text("  replay: powercut ") else panic("no replay")
    replay = run_command(rest.lines()[0])
    expect replay.exit_code == 1 and replay.stdout.ends_with("\n\n{failure}")
  })
}

test "a script that can't be read or parsed is refused" with scenarios {
  with_script("lasting a\na = b", () => {
    expect run_command("run s")
      == CommandResult { exit_code: 2, stderr: "powercut: s:2:5: `b` hasn't been declared\n" }
    expect run_command("run x")
      == CommandResult { exit_code: 2, stderr: "powercut: x: no such file or folder\n" }
  })
}

test "a first value that doesn't fit its type is refused" with scenarios {
  with_script("lasting level: i8 = [127, 128]\ncheckpoint\n", () => {
    expect run_command("check s")
      == CommandResult { exit_code: 2, stderr: "powercut: s:1:27: 128 doesn't fit in i8\n" }
  })
}

test "a script whose lines end in a bare CR doesn't pass as one long comment" with scenarios {
  with_script("# Counts.\rlasting n\rn += 1\r", () => {
    expect run_command("check s").exit_code == 2
  })
}

test "cuts that can't be made are refused" with scenarios {
  with_script("assert 1", () => {
    expect run_command("run s --cuts 1,2") == CommandResult {
      exit_code: 2,
      stderr: "powercut: cut 2 is due after 2 steps, but the run ends after 1\n",
    }

    for cuts in ["", "-1", "1,", "a", "9223372036854775808"] {
      outcome = run_command("run s --cuts={cuts}")
      expect outcome.exit_code == 2 and outcome.stderr.contains("--cuts")
    }
  })
}

test "a cut is refused if it's due one step after the restarted run has ended" with scenarios {
  with_script("lasting n\nn = 1\ncheckpoint\n", () => {
    expect run_command("run s --cuts 1,3") == CommandResult {
      exit_code: 2,
      stderr: "powercut: cut 2 is due after 3 steps, but the run ends after 2\n",
    }
  })
}

test "a script may take exactly --max-steps" with scenarios {
  with_script("assert 1; assert 2", () => {
    expect run_command("run s --max-steps 2").exit_code == 0
    expect run_command("run s --max-steps 1").exit_code == 1
    expect run_command("run s --max-steps 0").exit_code == 2
  })
}

test "--max-runs is in the help of check, and has to be at least 1" with scenarios {
  with_script("", () => {
    expect run_command("check --help").stdout.contains("--max-runs N")
    outcome = run_command("check s --max-runs {each(0, -1)}")
    expect outcome.exit_code == 2 and outcome.stderr.contains("--max-runs")
  })
}

test "the help of both commands describes --set" with scenarios {
  with_script("", () => {
    expect run_command("{each("check", "run")} --help").stdout.contains("--set NAME=N")
  })
}
