// Which cuts `check` tries, and the verdict that it gives, with and without a limit on runs.
import server/scenarios { CommandResult, run_command }
import ../main { expect_report, with_script }

test "check passes a safe script, and an empty one" with scenarios {
  (source, stdout) = each(
    (
      `lasting n; task { n += 1 }`,
      "The normal run takes 3 steps.\nPASSED: no failure in 4 runs with cuts\n",
    ),
    ("", "The normal run takes 0 steps.\nPASSED: no failure in 1 run with cuts\n"),
  )
  with_script(source, () => { expect run_command("check s") == CommandResult { stdout } })
}

test "check tries no cuts on a script that fails without them" with scenarios {
  stdout = "FAILED with no cuts: broken assertion at line 1, `assert 0`\n  replay: powercut run s\n"
  with_script("assert 0", () => {
    expect run_command("check s") == CommandResult { exit_code: 1, stdout }
  })
}

test "a repair that can't be interrupted fails only with recovery cuts" with scenarios {
  source = `
    lasting n; lasting owed
    recover { if owed { n += owed; owed = 0 } }
    task { owed = 5 }
    task { n += owed; owed = 0 }
    `
  expected = `
    The normal run takes 7 steps.

    FAILED with --cuts 3,2: ends with n = 10 (normally 5)
      power cut 1 after step 3 (line 3); recover, then restart at line 4
      power cut 2 after step 2 (line 2); recover, then restart at line 4
      repeated write: line 2, `n += owed`
        wrote n = 5 at step 2 after cut 1, and then n = 10 at step 2 after cut 2
      replay: powercut run s --cuts 3,2

    FAILED: 1 of 10 runs with cuts
    `
  with_script(source, () => {
    expect run_command("check s").exit_code == 0
    expect run_command("check s --recovery-cuts 1")
      == CommandResult { exit_code: 1, stdout: expected + "\n" }
    expect run_command("check s --recovery-cuts -1").exit_code == 2
  })
}

test "a failure that takes three cuts needs two recovery cuts" with scenarios {
  with_script(`lasting boots may differ; recover { boots += 1; assert boots < 3 }`, () => {
    expect run_command("check s --recovery-cuts 1").stdout
      .ends_with("no failure in 2 runs with cuts\n")
    expect run_command("check s --recovery-cuts 2").stdout.contains("FAILED with --cuts 0,1,1: ")
  })
}

test "the search ends when more cuts lead nowhere new" with scenarios {
  with_script(`lasting n; while n < 3 { task { n += 1 } }`, () => {
    outcome = run_command("check s --recovery-cuts 9223372036854775807")
    expect outcome.exit_code == 0 and outcome.stdout.ends_with("survives any number of them.\n")
  })
}

test "a value that's written beside the live one survives any cut" with scenarios {
  source = `
    lasting slot: u32 = [65535, 1000]
    lasting live: u8
    lasting total: u16 = 255
    recover { assert slot[live] == 65535 or slot[live] == 65536 }
    slot[1] = slot[0] + 1
    live = 1
    task { total += 1 }
    `
  expected = `
    The normal run takes 8 steps.
    PASSED: no failure in 9 runs with cuts
    More cuts lead to no new state, so the script survives any number of them.
    `
  with_script(source, () => {
    expect run_command("check s --recovery-cuts 1") == CommandResult { stdout: expected + "\n" }
  })
}

const growing = `
  lasting log[64] may differ; lasting n may differ; working i
  while i < 4 { log[n] = 300 + i; n += 1; i += 1 }
  checkpoint
  `

test "a search that needs just --max-runs is reported as if there were no limit" with scenarios {
  stdout = "The normal run takes 18 steps.\nPASSED: no failure in 3,079 runs with cuts\n"
  with_script(growing, () => {
    expect run_command("check s --recovery-cuts 4 --max-runs 3079") == CommandResult { stdout }
  })
}

test "a search that stops with no failure says how far it got, and doesn't pass" with scenarios {
  (limit, finished) = each((3078, 3), (1, 0))
  stderr = "powercut: stopped at --max-runs {limit} with no failure so far; "
    + "the largest --recovery-cuts that it finished is {finished}\n"
  with_script(growing, () => {
    expect run_command("check s --recovery-cuts 4 --max-runs {limit}")
      == CommandResult { exit_code: 2, stderr }
    expect run_command("check s --recovery-cuts {finished} --max-runs {limit}").exit_code == 0
  })
}

test "a search that stops still tries every single cut, and reports its failures" with scenarios {
  source = `
    lasting boots may differ; lasting count
    boots += 1
    count += 1
    checkpoint
    `
  report = `
    The normal run takes 3 steps.

    FAILED with --cuts 2: ends with count = 2 (normally 1)
      power cut after step 2 (line 3); restart at line 2
      repeated write: line 3, `count += 1`
        wrote count = 1 at step 2, and then count = 2 at step 2 after cut 1
      replay: powercut run s --cuts 2

    FAILED: 1 of 4 runs with cuts
    Stopped at --max-runs, so some recovery cuts weren't tried.
    `
  expect_report(source, "--recovery-cuts 1 --max-runs 1", report)
}

test "a search that needs no run beyond the single cuts passes with any --max-runs" with scenarios {
  with_script(`lasting n; task { n += 1 }`, () => {
    unlimited = run_command("check s --recovery-cuts 5")
    expect unlimited.stdout.ends_with("survives any number of them.\n")
    expect run_command("check s --recovery-cuts 5 --max-runs 1") == unlimited
  })
}

test "check names an index that's out of range in the normal run" with scenarios {
  source = `
    lasting log[2]; lasting n = 2
    log[n] = 7
    `
  expected = `
    FAILED with no cuts: log[2] is out of range at line 2, `log[n] = 7`
      replay: powercut run s
    `
  with_script(source, () => {
    expect run_command("check s") == CommandResult { exit_code: 1, stdout: expected + "\n" }
  })
}
