// How `check` lists its failures: which are described together, and the command that replays each.
import server/scenarios { CommandResult, run_command }
import ../main { expect_report, with_script }
import ../model

test "failures with one cause are described once, unless --all is given" with scenarios {
  source = `
    lasting i; lasting n; lasting done; lasting a
    while i < 9 { n += 1; i += 1 }
    if not done { done = 1; a = 1 }
    `
  with_script(source, () => {
    grouped = run_command("check s").stdout
    expect grouped.count("FAILED with") == 2 and grouped.contains("FAILED with --cuts 30: ")
    expect grouped.contains("same way with --cuts 5 / 8 / 11 / 14 / 17 / 20 and 2 more\n")
    expect grouped.ends_with("FAILED: 10 of 32 runs with cuts\n")
    expect run_command("check s --all").stdout.count("FAILED with") == 10
  })
}

test "a broken assertion isn't hidden behind another fault on its line" with scenarios {
  source = `
    lasting log = [5, 7]; working count = 2
    checkpoint
    working last = count - 1
    checkpoint
    assert log[last] == 7
    `
  with_script(source, () => {
    report = run_command("check s").stdout
    expect report.contains("log[-1] is out of range at line 5")
    expect report.contains("broken assertion at line 5")
  })
}

test "a lost record isn't said to fail in the same way as a doubled count" with scenarios {
  source = `
    lasting count; lasting done; lasting saved
    count += 1
    if not done { done = 1; task { saved = 300 } }
    checkpoint
    `
  report = `
    The normal run takes 7 steps.

    FAILED with --cuts 1: ends with count = 2 (normally 1)
      power cut after step 1 (line 2); restart at line 2
      repeated write: line 2, `count += 1`
        wrote count = 1 at step 1, and then count = 2 at step 1 after cut 1
      replay: powercut run s --cuts 1
      fails in the same way with --cuts 2

    FAILED with --cuts 3: ends with count = 2 (normally 1), saved = 0 (normally 300)
      power cut after step 3 (line 3); restart at line 2
      repeated write: line 2, `count += 1`
        wrote count = 1 at step 1, and then count = 2 at step 1 after cut 1
      replay: powercut run s --cuts 3

    FAILED: 3 of 8 runs with cuts
    `
  expect_report(source, "", report)
}

const doubled = `
  lasting log[2]
  lasting count
  log[count] = 42
  count += 1
  `

test "check reports a failing cut, with the command that repeats it" with scenarios {
  expected = `
    The normal run takes 2 steps.

    FAILED with --cuts 2: ends with log[1] = 42 (normally 0), count = 2 (normally 1)
      power cut after step 2 (line 4); restart at line 3
      repeated write: line 3, `log[count] = 42`
        wrote log[0] = 42 at step 1, and then log[1] = 42 at step 1 after cut 1
      repeated write: line 4, `count += 1`
        wrote count = 1 at step 2, and then count = 2 at step 2 after cut 1
      replay: powercut run s --cuts 2

    FAILED: 1 of 3 runs with cuts
    `
  with_script(doubled, () => {
    expect run_command("check s") == CommandResult { exit_code: 1, stdout: expected + "\n" }
    expect run_command("check s --max-steps 7").stdout.contains("run s --cuts 2 --max-steps 7\n")
  })
}

test "the replay command has the settings, even if it has no cuts" with scenarios {
  with_script("lasting a[2]; lasting n; assert n >= 0; n += a[1]", () => {
    expect run_command("check s --max-steps 9 --set n=1 --set a[1]=-40").stdout.ends_with(
      "  replay: powercut run s --set n=1 --set 'a[1]=-40' --cuts 2 --max-steps 9\n"
        + "\nFAILED: 1 of 3 runs with cuts\n"
    )
    expect run_command("check s --set n=-1").stdout.ends_with("replay: powercut run s --set n=-1\n")
  })
}

fn expect_replays(sample: model.Sample) {
  set = sample.setting_texts().map(setting => " --set {setting}").join("")
  with_script(sample.source(), () => {
    outcome = run_command("check s --all --recovery-cuts 1 --max-steps 30{set}")
    expect outcome.exit_code == if sample.can_fail([], 2) { 1 } else { 0 }
    expect not outcome.stdout.contains("a bug in powercut")
    for paragraph in outcome.stdout.split_text("\n\n") {
      (failure, some(command)) = paragraph.cut_text("  replay: powercut ") else continue
      replay = run_command(command.trim())
      expect replay.exit_code == 1 and replay.stdout.ends_with("\n\n{failure}")
    }
  })
}

test "each replay command prints the failure that it came with" (seed: u64) with scenarios {
  expect_replays(each(model.sample(seed), model.varied_sample(seed), model.tearing_sample(seed)))
}

test "each replay command that has settings prints the failure that it came with" (seed: u64)
    with scenarios {
  expect_replays(each(model.sample(seed), model.tearing_sample(seed)).with_settings(seed))
}

test "the replay command has its settings in order, then the cuts and then the limit on steps"
    with scenarios {
  source = `
    lasting step[2]; lasting count
    count += step[1]
    checkpoint
    `
  expected = `
    The normal run takes 2 steps.

    FAILED with --cuts 1: ends with count = -78 (normally -38)
      power cut after step 1 (line 2); restart at line 2
      repeated write: line 2, `count += step[1]`
        wrote count = -38 at step 1, and then count = -78 at step 1 after cut 1
      replay: powercut run s --set 'step[1]=-40' --set count=2 --cuts 1 --max-steps 9

    FAILED: 1 of 3 runs with cuts
    `
  with_script(source, () => {
    expect run_command("check s --set step[1]=-40 --set count=2 --max-steps 9")
      == CommandResult { exit_code: 1, stdout: expected + "\n" }
  })
}

test "--all describes each failure in full, though they have one cause" with scenarios {
  source = `
    lasting alt
    working reading = 1200
    task { alt = reading }
    `
  report = `
    The normal run takes 4 steps.

    FAILED with --cuts 2: ends with alt = 0 (normally 1200)
      power cut after step 2 (line 3); erased reading = 1200; restart at line 3
      changed write: line 3, `alt = reading`
        wrote alt = 0 at step 2 after cut 1, where the normal run writes alt = 1200
      replay: powercut run s --cuts 2

    FAILED with --cuts 3: ends with alt = 0 (normally 1200)
      power cut after step 3 (line 3); erased reading = 1200; restart at line 3
      changed write: line 3, `alt = reading`
        wrote alt = 0 at step 2 after cut 1, where the normal run writes alt = 1200
      replay: powercut run s --cuts 3

    FAILED: 2 of 5 runs with cuts
    `
  expect_report(source, "--all", report)
}

test "one repeated write gets a report for each variable that it leaves wrong" with scenarios {
  source = `
    lasting i; lasting total
    while i < 3 {
      task { total += 5 }
      i += 1
    }
    `
  report = `
    The normal run takes 16 steps.

    FAILED with --cuts 5: ends with total = 10 (normally 15)
      power cut after step 5 (line 4); restart at line 4
      repeated write: line 4, `i += 1`
        wrote i = 1 at step 5, and then i = 2 at step 1 after cut 1
      replay: powercut run s --cuts 5
      fails in the same way with --cuts 6 / 10 / 11

    FAILED with --cuts 15: ends with i = 4 (normally 3)
      power cut after step 15 (line 4); restart at line 4
      repeated write: line 4, `i += 1`
        wrote i = 3 at step 15, and then i = 4 at step 1 after cut 1
      replay: powercut run s --cuts 15
      fails in the same way with --cuts 16

    FAILED: 6 of 17 runs with cuts
    `
  expect_report(source, "", report)
}

test "one fault gets a report for each way that its write is blamed" with scenarios {
  source = `
    lasting mean; working samples = 4
    checkpoint
    mean = 1200 / samples
    checkpoint
    `
  report = `
    The normal run takes 4 steps.

    FAILED with --cuts 2: division by zero at line 3, `mean = 1200 / samples`
      power cut after step 2 (line 2); erased samples = 4; restart at line 3
      missed write: line 3, `mean = 1200 / samples`
        the normal run writes mean = 300 at step 3
      replay: powercut run s --cuts 2

    FAILED with --cuts 3: division by zero at line 3, `mean = 1200 / samples`
      power cut after step 3 (line 3); erased samples = 4; restart at line 3
      repeated write: line 3, `mean = 1200 / samples`
        wrote mean = 300 at step 3, and stopped on writing it again
      replay: powercut run s --cuts 3

    FAILED: 2 of 5 runs with cuts
    `
  expect_report(source, "", report)
}
