// How `check` lists its failures: which are described together, and the command that replays each.
import server/scenarios { CommandResult, run_command }
import ../main { expect_report, with_script }
import ../model

test "failures with one cause are described once, unless --all is given" with scenarios {
  source = `
    lasting i; lasting n; lasting done; lasting a
    while i < 9 { n += 1; i += 1 }
    if not done { done = 1; a = 1 }
    `
  with_script(source, () => {
    grouped = run_command("check s").stdout
    expect grouped.count("FAILED with") == 2 and grouped.contains("FAILED with --cuts 30: ")
    expect grouped.contains("same way with --cuts 5 / 8 / 11 / 14 / 17 / 20 and 2 more\n")
    expect grouped.ends_with("FAILED: 10 of 32 runs with cuts\n")
    expect run_command("check s --all").stdout.count("FAILED with") == 10
  })
}

test "a broken assertion isn't hidden behind another fault on its line" with scenarios {
  source = `
    lasting log = [5, 7]; working count = 2
    checkpoint
    working last = count - 1
    checkpoint
    assert log[last] == 7
    `
  with_script(source, () => {
    report = run_command("check s").stdout
    expect report.contains("log[-1] is out of range at line 5")
    expect report.contains("broken assertion at line 5")
  })
}

test "a lost record isn't said to fail in the same way as a doubled count" with scenarios {
  source = `
    lasting count; lasting done; lasting saved
    count += 1
    if not done { done = 1; task { saved = 300 } }
    checkpoint
    `
  report = `
    The normal run takes 7 steps.

    FAILED with --cuts 1: ends with count = 2 (normally 1)
      power cut after step 1 (line 2); restart at line 2
      repeated write: line 2, `count += 1`
        wrote count = 1 at step 1, and then count = 2 at step 1 after cut 1
      replay: powercut run s --cuts 1
      fails in the same way with --cuts 2

    FAILED with --cuts 3: ends with count = 2 (normally 1), saved = 0 (normally 300)
      power cut after step 3 (line 3); restart at line 2
      repeated write: line 2, `count += 1`
        wrote count = 1 at step 1, and then count = 2 at step 1 after cut 1
      replay: powercut run s --cuts 3

    FAILED: 3 of 8 runs with cuts
    `
  expect_report(source, "", report)
}

const doubled = `
  lasting log[2]
  lasting count
  log[count] = 42
  count += 1
  `

test "check reports a failing cut, with the command that repeats it" with scenarios {
  expected = `
    The normal run takes 2 steps.

    FAILED with --cuts 2: ends with log[1] = 42 (normally 0), count = 2 (normally 1)
      power cut after step 2 (line 4); restart at line 3
      repeated write: line 3, `log[count] = 42`
        wrote log[0] = 42 at step 1, and then log[1] = 42 at step 1 after cut 1
      repeated write: line 4, `count += 1`
        wrote count = 1 at step 2, and then count = 2 at step 2 after cut 1
      replay: powercut run s --cuts 2

    FAILED: 1 of 3 runs with cuts
    `
  with_script(doubled, () => {
    expect run_command("check s") == CommandResult { exit_code: 1, stdout: expected + "\n" }
    expect run_command("check s --max-steps 7").stdout.contains("run s --cuts 2 --max-steps 7\n")
  })
}

test "the replay command has the settings, even if it has no cuts" with scenarios {
  with_script("lasting a[2]; lasting n; assert n >= 0; n += a[1]", () => {
    expect run_command("check s --max-steps 9 --set n=1 --set a[1]=-40").stdout.ends_with(
      "  replay: powercut run s --set n=1 --set 'a[1]=-40' --cuts 2 --max-steps 9\n"
        + "\nFAILED: 1 of 3 runs with cuts\n"
    )
    expect run_command("check s --set n=-1").stdout.ends_with("replay: powercut run s --set n=-1\n")
  })
}

fn expect_replays(sample: model.Sample) {
  set = sample.setting_texts().map(setting => " --set {setting}").join("")
  with_script(sample.source(), () => {
    outcome = run_command("check s --all --recovery-cuts 1 --max-steps 30{set}")
    expect outcome.exit_code == if sample.can_fail([], 2) { 1 } else { 0 }
    expect not outcome.stdout.contains("a bug in powercut")
    for paragraph in outcome.stdout.split_text("\n\n") {
      (failure, some(command)) = paragraph.cut_text("  replay: powercut ") else continue
      replay = run_command(command.trim())
      expect replay.exit_code == 1 and replay.stdout.ends_with("\n\n{failure}")
    }
  })
}

test "each replay command prints the failure that it came with" (seed: u64) with scenarios {
  expect_replays(each(model.sample(seed), model.varied_sample(seed), model.tearing_sample(seed)))
}

test "each replay command that has settings prints the failure that it came with" (seed: u64)
    with scenarios {
  expect_replays(each(model.sample(seed), model.tearing_sample(seed)).with_settings(seed))
}
