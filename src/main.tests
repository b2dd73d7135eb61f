// These tests run the real main on a simulated machine.
import server/scenarios { CommandResult, run_command }
import ./model

// Runs a test's commands on a machine where the file `s` holds this script.
fn with_script(source: Str, scene: fn()) {
  scenarios.run(main, autostart: false, files: [("s", source)], scene)
}

test "run shows every step, and the lasting memory" with scenarios {
  source = `
    lasting log[2]
    working i = 1
    if i > 0 { log[i] = 7 }
    assert log[1] == 7, "it's there"
    `
  expected = `
    step  line  statement           effect
       1     2  working i = 1       i = 1
       2     3  if i > 0            true
       3     3  log[i] = 7          log[1] = 7 (lasting)
       4     4  assert log[1] == 7  true

    Lasting memory: log[1] = 7

    PASSED
    `
  with_script(source, () => {
    expect run_command("run s") == CommandResult { stdout: expected + "\n" }
  })
}

table Stopping | source: Str                               | reason: Str {
  assertion    | `assert 0`                                | "broken assertion at line 1, `assert 0`"
  message      | `assert 0, "oh no"`                       | "broken assertion at line 1, `assert 0`: oh no"
  range        | `lasting a[1]; a[1] = 0`                  | "a[1] is out of range at line 1, `a[1] = 0`"
  division     | `assert 1 / 0`                            | "division by zero at line 1, `assert 1 / 0`"
  overflow     | `lasting a = 9223372036854775807; a += 1` | "a number doesn't fit in 64 bits at line 1, `a += 1`"
  endless      | `while 1 {}`                              | "still running after 10,000 steps (--max-steps), at line 1, `while 1`"
}

test "a run that stops says why, and exits with 1" with scenarios {
  stopping = each(Stopping.all)
  with_script(stopping.source, () => {
    outcome = run_command("run s")
    expect outcome.exit_code == 1
      and outcome.stdout.ends_with("\nFAILED with no cuts: {stopping.reason}\n")
  })
}

test "a script may take exactly --max-steps" with scenarios {
  with_script("assert 1; assert 2", () => {
    expect run_command("run s --max-steps 2").exit_code == 0
    expect run_command("run s --max-steps 1").exit_code == 1
    expect run_command("run s --max-steps 0").exit_code == 2
  })
}

test "a script that can't be read or parsed is refused" with scenarios {
  with_script("lasting a\na = b", () => {
    expect run_command("run s")
      == CommandResult { exit_code: 2, stderr: "powercut: s:2:5: `b` hasn't been declared\n" }
    expect run_command("run x")
      == CommandResult { exit_code: 2, stderr: "powercut: x: no such file or folder\n" }
  })
}

test "run --cuts shows each cut, and compares the ending with the normal one" with scenarios {
  source = `
    lasting count
    working one = 1
    checkpoint
    count += 2 + one
    `
  expected = `
    step  line  statement         effect
       1     2  working one = 1   one = 1
       2     3  checkpoint        restart point saved
    ----  power cut 1 after step 2 (line 3); erased one = 1; restart at line 4
    ----  power cut 2 before step 1; restart at line 4
       1     4  count += 2 + one  count = 2 (lasting)

    Lasting memory: count = 2

    FAILED with --cuts 2,0: ends with count = 2 (normally 3)
      power cut 1 after step 2 (line 3); erased one = 1; restart at line 4
      power cut 2 before step 1; restart at line 4
      changed write: line 4, `count += 2 + one`
        wrote count = 2 at step 1 after cut 2, where the normal run writes count = 3
    `
  with_script(source, () => {
    expect run_command("run s --cuts 2,0")
      == CommandResult { exit_code: 1, stdout: expected + "\n" }
    expect run_command("run s --cuts 1").exit_code == 0
  })
}

test "a variable that may differ isn't compared, and a 0 is the same as no write" with scenarios {
  with_script(`lasting boots may differ; lasting a; recover { boots += 1; a = 0 }`, () => {
    expect run_command("run s --cuts 0").stdout.ends_with("boots = 1\n\nPASSED\n")
  })
}

test "cuts that can't be made are refused" with scenarios {
  with_script("assert 1", () => {
    expect run_command("run s --cuts 1,2") == CommandResult {
      exit_code: 2,
      stderr: "powercut: cut 2 is due after 2 steps, but the run ends after 1\n",
    }

    for cuts in ["", "-1", "1,", "a", "9223372036854775808"] {
      outcome = run_command("run s --cuts={cuts}")
      expect outcome.exit_code == 2 and outcome.stderr.contains("--cuts")
    }
  })
}

const doubled = `
  lasting log[2]
  lasting count
  log[count] = 42
  count += 1
  `

test "check reports a failing cut, with the command that repeats it" with scenarios {
  expected = `
    The normal run takes 2 steps.

    FAILED with --cuts 2: ends with log[1] = 42 (normally 0), count = 2 (normally 1)
      power cut after step 2 (line 4); restart at line 3
      repeated write: line 3, `log[count] = 42`
        wrote log[0] = 42 at step 1, and then log[1] = 42 at step 1 after cut 1
      repeated write: line 4, `count += 1`
        wrote count = 1 at step 2, and then count = 2 at step 2 after cut 1
      replay: powercut run s --cuts 2

    FAILED: 1 of 3 runs with cuts
    `
  with_script(doubled, () => {
    expect run_command("check s") == CommandResult { exit_code: 1, stdout: expected + "\n" }
    expect run_command("check s --max-steps 7").stdout.contains("run s --cuts 2 --max-steps 7\n")
  })
}

test "check passes a safe script, and an empty one" with scenarios {
  (source, stdout) = each(
    (
      `lasting n; task { n += 1 }`,
      "The normal run takes 3 steps.\nPASSED: no failure in 4 runs with cuts\n",
    ),
    ("", "The normal run takes 0 steps.\nPASSED: no failure in 1 run with cuts\n"),
  )
  with_script(source, () => { expect run_command("check s") == CommandResult { stdout } })
}

test "a script whose lines end in a bare CR doesn't pass as one long comment" with scenarios {
  with_script("# Counts.\rlasting n\rn += 1\r", () => {
    expect run_command("check s").exit_code == 2
  })
}

test "check tries no cuts on a script that fails without them" with scenarios {
  stdout = "FAILED with no cuts: broken assertion at line 1, `assert 0`\n  replay: powercut run s\n"
  with_script("assert 0", () => {
    expect run_command("check s") == CommandResult { exit_code: 1, stdout }
  })
}

test "failures with one cause are described once, unless --all is given" with scenarios {
  source = `
    lasting i; lasting n; lasting done; lasting a
    while i < 9 { n += 1; i += 1 }
    if not done { done = 1; a = 1 }
    `
  with_script(source, () => {
    grouped = run_command("check s").stdout
    expect grouped.count("FAILED with") == 2 and grouped.contains("FAILED with --cuts 30: ")
    expect grouped.contains("same way with --cuts 5 / 8 / 11 / 14 / 17 / 20 and 2 more\n")
    expect grouped.ends_with("FAILED: 10 of 32 runs with cuts\n")
    expect run_command("check s --all").stdout.count("FAILED with") == 10
  })
}

test "a broken assertion isn't hidden behind another fault on its line" with scenarios {
  source = `
    lasting log = [5, 7]; working count = 2
    checkpoint
    working last = count - 1
    checkpoint
    assert log[last] == 7
    `
  with_script(source, () => {
    report = run_command("check s").stdout
    expect report.contains("log[-1] is out of range at line 5")
    expect report.contains("broken assertion at line 5")
  })
}

test "a repair that can't be interrupted fails only with recovery cuts" with scenarios {
  source = `
    lasting n; lasting owed
    recover { if owed { n += owed; owed = 0 } }
    task { owed = 5 }
    task { n += owed; owed = 0 }
    `
  expected = `
    The normal run takes 7 steps.

    FAILED with --cuts 3,2: ends with n = 10 (normally 5)
      power cut 1 after step 3 (line 3); recover, then restart at line 4
      power cut 2 after step 2 (line 2); recover, then restart at line 4
      repeated write: line 2, `n += owed`
        wrote n = 5 at step 2 after cut 1, and then n = 10 at step 2 after cut 2
      replay: powercut run s --cuts 3,2

    FAILED: 1 of 10 runs with cuts
    `
  with_script(source, () => {
    expect run_command("check s").exit_code == 0
    expect run_command("check s --recovery-cuts 1")
      == CommandResult { exit_code: 1, stdout: expected + "\n" }
    expect run_command("check s --recovery-cuts -1").exit_code == 2
  })
}

test "a failure that takes three cuts needs two recovery cuts" with scenarios {
  with_script(`lasting boots may differ; recover { boots += 1; assert boots < 3 }`, () => {
    expect run_command("check s --recovery-cuts 1").stdout
      .ends_with("no failure in 2 runs with cuts\n")
    expect run_command("check s --recovery-cuts 2").stdout.contains("FAILED with --cuts 0,1,1: ")
  })
}

test "the search ends when more cuts lead nowhere new" with scenarios {
  with_script(`lasting n; while n < 3 { task { n += 1 } }`, () => {
    outcome = run_command("check s --recovery-cuts 9223372036854775807")
    expect outcome.exit_code == 0 and outcome.stdout.ends_with("survives any number of them.\n")
  })
}

fn expect_replays(sample: model.Sample) {
  set = sample.setting_texts().map(setting => " --set {setting}").join("")
  with_script(sample.source(), () => {
    outcome = run_command("check s --all --recovery-cuts 1 --max-steps 30{set}")
    expect outcome.exit_code == if sample.can_fail([], 2) { 1 } else { 0 }
    expect not outcome.stdout.contains("a bug in powercut")
    for paragraph in outcome.stdout.split_text("\n\n") {
      (failure, some(command)) = paragraph.cut_text("  replay: powercut ") else continue
      replay = run_command(command.trim())
      expect replay.exit_code == 1 and replay.stdout.ends_with("\n\n{failure}")
    }
  })
}

test "each replay command prints the failure that it came with" (seed: u64) with scenarios {
  expect_replays(each(model.sample(seed), model.varied_sample(seed), model.tearing_sample(seed)))
}

test "so does each one that's found with settings" (seed: u64) with scenarios {
  expect_replays(each(model.sample(seed), model.tearing_sample(seed)).with_settings(seed))
}

// Expects `check` to print this report, and `run` to describe its first failure in the same way.
fn expect_report(source: Str, options: Str, report: Str) {
  with_script(source, () => {
    expect run_command("check s {options}") == CommandResult { exit_code: 1, stdout: "{report}\n" }
    (_, some(failures)) = report.cut_text("\n\n") else panic("no failure is described")
    (failure, some(rest)) = failures.cut_text("  replay: powercut ") else panic("no replay")
    replay = run_command(rest.lines()[0])
    expect replay.exit_code == 1 and replay.stdout.ends_with("\n\n{failure}")
  })
}

test "a doubled record that a loop counts is blamed on both repeated writes" with scenarios {
  source = `
    lasting log[4]
    lasting count
    working i
    working found
    log[count] = 1200
    count += 1
    checkpoint
    while i < count {
      if log[i] == 1200 { found += 1 }
      i += 1
    }
    assert found == 1, "the reading is logged once"
    `
  report = `
    The normal run takes 9 steps.

    FAILED with --cuts 2: broken assertion at line 12, `assert found == 1`: the reading is logged once
      power cut after step 2 (line 6); restart at line 5
      repeated write: line 5, `log[count] = 1200`
        wrote log[0] = 1200 at step 1, and then log[1] = 1200 at step 1 after cut 1
      repeated write: line 6, `count += 1`
        wrote count = 1 at step 2, and then count = 2 at step 2 after cut 1
      replay: powercut run s --cuts 2

    FAILED: 1 of 10 runs with cuts
    `
  expect_report(source, "", report)
}

test "a torn record that recovery tests with an `if` is blamed on the missed write" with scenarios {
  source = `
    lasting alt
    lasting sum
    working ok
    recover {
      if sum == alt { ok = 1 }
      assert ok, "the record is whole"
    }
    alt = 9000
    sum = 9000
    checkpoint
    `
  report = `
    The normal run takes 3 steps.

    FAILED with --cuts 1: broken assertion at line 6, `assert ok`: the record is whole
      power cut after step 1 (line 8); recover, then restart at line 8
      missed write: line 9, `sum = 9000`
        the normal run writes sum = 9000 at step 2
      replay: powercut run s --cuts 1

    FAILED: 1 of 4 runs with cuts
    `
  expect_report(source, "", report)
}

test "an assertion in an `else` is blamed on the repeat that led there" with scenarios {
  source = `
    lasting boots may differ
    lasting count
    boots += 1
    count += 1
    checkpoint
    if count == 1 {
      checkpoint
    } else {
      assert false, "doubled"
    }
    `
  report = `
    The normal run takes 5 steps.

    FAILED with --cuts 2: broken assertion at line 9, `assert false`: doubled
      power cut after step 2 (line 4); restart at line 3
      repeated write: line 4, `count += 1`
        wrote count = 1 at step 2, and then count = 2 at step 2 after cut 1
      replay: powercut run s --cuts 2

    FAILED: 1 of 6 runs with cuts
    `
  expect_report(source, "", report)
}

test "a doubled count is blamed, and not the alarm that it sets off" with scenarios {
  source = `
    lasting count
    lasting alarm
    count += 1
    checkpoint
    if count > 1 { alarm = 1 }
    assert alarm == 0
    `
  report = `
    The normal run takes 4 steps.

    FAILED with --cuts 1: broken assertion at line 6, `assert alarm == 0`
      power cut after step 1 (line 3); restart at line 3
      repeated write: line 3, `count += 1`
        wrote count = 1 at step 1, and then count = 2 at step 1 after cut 1
      replay: powercut run s --cuts 1

    FAILED: 1 of 5 runs with cuts
    `
  expect_report(source, "", report)
}

test "a repeated repair is blamed when it decides an `if`" with scenarios {
  source = `
    lasting miles
    lasting pending
    working over
    recover {
      miles += pending
      pending = 0
    }
    task { pending = 250 }
    task { miles += pending; pending = 0 }
    if miles > 250 { over = 1 }
    assert not over, "counted once"
    `
  report = `
    The normal run takes 9 steps.

    FAILED with --cuts 3,1: broken assertion at line 11, `assert not over`: counted once
      power cut 1 after step 3 (line 8); recover, then restart at line 9
      power cut 2 after step 1 (line 5); recover, then restart at line 9
      repeated write: line 5, `miles += pending`
        wrote miles = 250 at step 1 after cut 1, and then miles = 500 at step 1 after cut 2
      replay: powercut run s --cuts 3,1

    FAILED: 1 of 12 runs with cuts
    `
  expect_report(source, "--recovery-cuts 1", report)
}

test "no write is blamed if the `if` around an assertion goes as it should" with scenarios {
  source = `
    lasting count
    working ready
    task { count += 1 }
    ready = 1
    checkpoint
    if count == 1 { assert ready, "still ready" }
    `
  report = `
    The normal run takes 7 steps.

    FAILED with --cuts 5: broken assertion at line 6, `assert ready`: still ready
      power cut after step 5 (line 5); erased ready = 1; restart at line 6
      no lasting write is to blame
      replay: powercut run s --cuts 5
      fails in the same way with --cuts 6 / 7

    FAILED: 3 of 8 runs with cuts
    `
  expect_report(source, "", report)
}

test "a count that outgrows its type is blamed on the repeat" with scenarios {
  source = `
    lasting n: u8 = 254
    n += 1
    checkpoint
    `
  report = `
    The normal run takes 2 steps.

    FAILED with --cuts 1: n = 256 doesn't fit in u8 at line 2, `n += 1`
      power cut after step 1 (line 2); restart at line 2
      repeated write: line 2, `n += 1`
        wrote n = 255 at step 1, and stopped on writing it again
      replay: powercut run s --cuts 1

    FAILED: 1 of 3 runs with cuts
    `
  expect_report(source, "", report)
}

test "a first value that doesn't fit its type is refused" with scenarios {
  with_script("lasting level: i8 = [127, 128]\ncheckpoint\n", () => {
    expect run_command("check s")
      == CommandResult { exit_code: 2, stderr: "powercut: s:1:27: 128 doesn't fit in i8\n" }
  })
}

test "run shows each byte of a typed write, but not in a task" with scenarios {
  source = `
    lasting alt: i16 = 1
    lasting a: u16 = [0, 7]
    lasting n: u32 = 255
    lasting first: u8
    alt = -2
    a[a[0]] = 257
    first = 9
    task { n += 1 }
    `
  expected = `
    step  line  statement      effect
       1     5  alt = -2       alt = 254 (lasting, byte 1 of 2)
    ----  power cut after step 1 (line 5); restart at line 5
       1     5  alt = -2       alt = 254 (lasting, byte 1 of 2)
       2     5  alt = -2       alt = -2 (lasting, byte 2 of 2)
       3     6  a[a[0]] = 257  a[0] = 1 (lasting, byte 1 of 2)
       4     6  a[a[0]] = 257  a[0] = 257 (lasting, byte 2 of 2)
       5     7  first = 9      first = 9 (lasting)
       6     8  task           begun
       7     8  n += 1         n = 256 (held until the commit)
       8     8  end of task    committed

    Lasting memory: alt = -2, a[0] = 257, a[1] = 7, n = 256, first = 9

    PASSED
    `
  with_script(source, () => {
    expect run_command("run s --cuts 1") == CommandResult { stdout: expected + "\n" }
  })
}

test "a value that's written beside the live one survives any cut" with scenarios {
  source = `
    lasting slot: u32 = [65535, 1000]
    lasting live: u8
    lasting total: u16 = 255
    recover { assert slot[live] == 65535 or slot[live] == 65536 }
    slot[1] = slot[0] + 1
    live = 1
    task { total += 1 }
    `
  expected = `
    The normal run takes 8 steps.
    PASSED: no failure in 9 runs with cuts
    More cuts lead to no new state, so the script survives any number of them.
    `
  with_script(source, () => {
    expect run_command("check s --recovery-cuts 1") == CommandResult { stdout: expected + "\n" }
  })
}

test "a cut inside a harmless write is blamed like those around it" with scenarios {
  source = `
    lasting stamp: u16
    lasting count
    count += 1
    stamp = 300
    checkpoint
    `
  report = `
    The normal run takes 4 steps.

    FAILED with --cuts 1: ends with count = 2 (normally 1)
      power cut after step 1 (line 3); restart at line 3
      repeated write: line 3, `count += 1`
        wrote count = 1 at step 1, and then count = 2 at step 1 after cut 1
      replay: powercut run s --cuts 1
      fails in the same way with --cuts 2 / 3

    FAILED: 3 of 5 runs with cuts
    `
  expect_report(source, "", report)
}

test "a count that's torn on its way from 255 to 256 is named" with scenarios {
  source = `
    lasting count: u16 = 255
    recover { assert count == 255 or count == 256, "no record is lost" }
    count = 256
    checkpoint
    `
  report = `
    The normal run takes 3 steps.

    FAILED with --cuts 1: broken assertion at line 2, `assert count == 255 or count == 256`: no record is lost
      power cut after step 1 (line 3); recover, then restart at line 3
      torn write: line 3, `count = 256`
        left count = 0 at step 1, on the way from 255 to 256
      replay: powercut run s --cuts 1

    FAILED: 1 of 4 runs with cuts
    `
  expect_report(source, "", report)
}

test "a torn write isn't also called repeated or changed" with scenarios {
  source = `
    lasting count: u16 high first = 255
    count += 1
    checkpoint
    `
  report = `
    The normal run takes 3 steps.

    FAILED with --cuts 1: ends with count = 512 (normally 256)
      power cut after step 1 (line 2); restart at line 2
      torn write: line 2, `count += 1`
        left count = 511 at step 1, on the way from 255 to 256
      replay: powercut run s --cuts 1

    FAILED with --cuts 2: ends with count = 257 (normally 256)
      power cut after step 2 (line 2); restart at line 2
      repeated write: line 2, `count += 1`
        wrote count = 256 at step 2, and then count = 257 at step 2 after cut 1
      replay: powercut run s --cuts 2

    FAILED: 2 of 4 runs with cuts
    `
  expect_report(source, "", report)
}

test "a write that's torn in recover is named with the cut that it follows" with scenarios {
  source = `
    lasting boots: u16 = 255 may differ
    recover {
      assert boots >= 255, "the count never goes back"
      boots += 1
    }
    checkpoint
    `
  expected = `
    step  line  statement            effect
       1     6  checkpoint           restart point saved
    ----  power cut 1 after step 1 (line 6); recover, then nothing is left to do
       1     3  assert boots >= 255  true
       2     4  boots += 1           boots = 0 (lasting, byte 1 of 2)
    ----  power cut 2 after step 2 (line 4); recover, then nothing is left to do
             3  assert boots >= 255  STOPPED

    Lasting memory: all 0

    FAILED with --cuts 1,2: broken assertion at line 3, `assert boots >= 255`: the count never goes back
      power cut 1 after step 1 (line 6); recover, then nothing is left to do
      power cut 2 after step 2 (line 4); recover, then nothing is left to do
      torn write: line 4, `boots += 1`
        left boots = 0 at step 2 after cut 1, on the way from 255 to 256
    `
  with_script(source, () => {
    expect run_command("run s --cuts 1,2")
      == CommandResult { exit_code: 1, stdout: expected + "\n" }
  })
}

const counting = `
  lasting count: u16 high first = 255
  lasting goal: u16

  task { goal = count + 1 }
  if count < goal { count = goal }
  checkpoint
  `

const summing = `
  lasting log: i16 = [10, 20, 30]
  lasting total = 7
  working w

  w = log[0] + log[1] + log[2]
  total = w
  checkpoint
  `

test "check tries its cuts from the value that's set" with scenarios {
  stdout = "The normal run takes 7 steps.\nPASSED: no failure in 8 runs with cuts\n"
  with_script(counting, () => {
    expect run_command("check s").exit_code == 1
    expect run_command("check s --set count=254") == CommandResult { stdout }
  })
}

test "a write is torn on its way from the value that's set" with scenarios {
  expected = `
    step  line  statement         effect
       1     4  task              begun
       2     4  goal = count + 1  goal = 512 (held until the commit)
       3     4  end of task       committed
       4     5  if count < goal   true
       5     5  count = goal      count = 767 (lasting, byte 1 of 2)
    ----  power cut after step 5 (line 5); restart at line 5
       1     5  if count < goal   false
       2     6  checkpoint        restart point saved

    Lasting memory: count = 767, goal = 512

    FAILED with --cuts 5: ends with count = 767 (normally 512)
      power cut after step 5 (line 5); restart at line 5
      torn write: line 5, `count = goal`
        left count = 767 at step 5, on the way from 511 to 512
    `
  with_script(counting, () => {
    expect run_command("run s --set count=511 --cuts 5")
      == CommandResult { exit_code: 1, stdout: expected + "\n" }
  })
}

test "settings take no step, leave other cells alone, and the last one wins" with scenarios {
  expected = `
    step  line  statement                     effect
       1     5  w = log[0] + log[1] + log[2]  w = -32798
       2     6  total = w                     total = -32798 (lasting)
       3     7  checkpoint                    restart point saved

    Lasting memory: log[0] = 10, log[1] = -40, log[2] = -32768, total = -32798

    PASSED
    `
  with_script(summing, () => {
    expect run_command("run s --set log[1]=5 --set log[2]=-32768 --set log[1]=-40")
      == CommandResult { stdout: expected + "\n" }
  })
}

test "a restart doesn't apply a setting again" with scenarios {
  source = `
    lasting n = 1

    n += 1
    checkpoint
    n = 0
    checkpoint
    assert n == 0
    `
  expected = `
    step  line  statement      effect
       1     3  n += 1         n = 42 (lasting)
       2     4  checkpoint     restart point saved
       3     5  n = 0          n = 0 (lasting)
       4     6  checkpoint     restart point saved
    ----  power cut after step 4 (line 6); restart at line 7
       1     7  assert n == 0  true

    Lasting memory: all 0

    PASSED
    `
  with_script(source, () => {
    expect run_command("run s --set n=41 --cuts 4") == CommandResult { stdout: expected + "\n" }
  })
}

test "a bad setting is refused with a message that quotes it" with scenarios {
  (source, setting, reason) = each(
    (counting, "count=65536", "65536 doesn't fit in u16"),
    (summing, "w=1", "`w` isn't a lasting variable"),
    (summing, "log[3]=1", "the index is out of range, as `log` has 3 cells"),
    (summing, "log=1", "`log` is an array, so it needs an index"),
    (summing, "-x=1", "the script doesn't declare `-x`"),
    (summing, "total", "expected NAME=N or NAME[I]=N, with whole decimal numbers and no spaces"),
  )
  with_script(source, () => {
    expect run_command("{each("check", "run")} s --set {setting}")
      == CommandResult { exit_code: 2, stderr: "powercut: --set `{setting}`: {reason}\n" }
  })
}

test "a setting doesn't mend a bad script" with scenarios {
  with_script("lasting n: u8 = 256", () => {
    expect run_command("check s --set {each("n=1", "n")}")
      == CommandResult { exit_code: 2, stderr: "powercut: s:1:17: 256 doesn't fit in u8\n" }
  })
}

test "the replay command has the settings, even if it has no cuts" with scenarios {
  with_script("lasting a[2]; lasting n; assert n >= 0; n += a[1]", () => {
    expect run_command("check s --max-steps 9 --set n=1 --set a[1]=-40").stdout.ends_with(
      "  replay: powercut run s --set n=1 --set 'a[1]=-40' --cuts 2 --max-steps 9\n"
        + "\nFAILED: 1 of 3 runs with cuts\n"
    )
    expect run_command("check s --set n=-1").stdout.ends_with("replay: powercut run s --set n=-1\n")
  })
}

test "the help of both commands describes --set" with scenarios {
  with_script("", () => {
    expect run_command("{each("check", "run")} --help").stdout.contains("--set NAME=N")
  })
}

const aborting = `
  lasting seq may differ; lasting busy; lasting aborted may differ; lasting log[4]
  recover { if busy { aborted = 1 } }
  seq += 1
  busy = 1
  if not aborted { task { log[seq] = 300 } }
  busy = 0
  checkpoint
  `

test "a write that makes the restart skip a task is named beside a repeat" with scenarios {
  expected = `
    step  line  statement       effect
       1     3  seq += 1        seq = 1 (lasting)
       2     4  busy = 1        busy = 1 (lasting)
    ----  power cut after step 2 (line 4); recover, then restart at line 3
       1     2  if busy         true
       2     2  aborted = 1     aborted = 1 (lasting)
       3     3  seq += 1        seq = 2 (lasting)
       4     4  busy = 1        busy = 1 (lasting)
       5     5  if not aborted  false
       6     6  busy = 0        busy = 0 (lasting)
       7     7  checkpoint      restart point saved

    Lasting memory: seq = 2, aborted = 1

    FAILED with --cuts 2: ends with log[1] = 0 (normally 300)
      power cut after step 2 (line 4); recover, then restart at line 3
      extra write: line 2, `aborted = 1`
        wrote aborted = 1 at step 2 after cut 1, where the normal run doesn't
      repeated write: line 3, `seq += 1`
        wrote seq = 1 at step 1, and then seq = 2 at step 3 after cut 1
    `
  with_script(aborting, () => {
    expect run_command("run s --cuts 2") == CommandResult { exit_code: 1, stdout: expected + "\n" }
  })
}

test "a record that's lost isn't listed with one that's only in the wrong cell" with scenarios {
  report = `
    The normal run takes 8 steps.

    FAILED with --cuts 1: ends with log[1] = 0 (normally 300), log[2] = 300 (normally 0)
      power cut after step 1 (line 3); recover, then restart at line 3
      repeated write: line 3, `seq += 1`
        wrote seq = 1 at step 1, and then seq = 2 at step 2 after cut 1
      replay: powercut run s --cuts 1

    FAILED with --cuts 2: ends with log[1] = 0 (normally 300)
      power cut after step 2 (line 4); recover, then restart at line 3
      extra write: line 2, `aborted = 1`
        wrote aborted = 1 at step 2 after cut 1, where the normal run doesn't
      repeated write: line 3, `seq += 1`
        wrote seq = 1 at step 1, and then seq = 2 at step 3 after cut 1
      replay: powercut run s --cuts 2
      fails in the same way with --cuts 3

    FAILED: 3 of 9 runs with cuts
    `
  expect_report(aborting, "", report)
}

test "a lost record isn't said to fail in the same way as a doubled count" with scenarios {
  source = `
    lasting count; lasting done; lasting saved
    count += 1
    if not done { done = 1; task { saved = 300 } }
    checkpoint
    `
  report = `
    The normal run takes 7 steps.

    FAILED with --cuts 1: ends with count = 2 (normally 1)
      power cut after step 1 (line 2); restart at line 2
      repeated write: line 2, `count += 1`
        wrote count = 1 at step 1, and then count = 2 at step 1 after cut 1
      replay: powercut run s --cuts 1
      fails in the same way with --cuts 2

    FAILED with --cuts 3: ends with count = 2 (normally 1), saved = 0 (normally 300)
      power cut after step 3 (line 3); restart at line 2
      repeated write: line 2, `count += 1`
        wrote count = 1 at step 1, and then count = 2 at step 1 after cut 1
      replay: powercut run s --cuts 3

    FAILED: 3 of 8 runs with cuts
    `
  expect_report(source, "", report)
}

const growing = `
  lasting log[64] may differ; lasting n may differ; working i
  while i < 4 { log[n] = 300 + i; n += 1; i += 1 }
  checkpoint
  `

test "a search that needs just --max-runs is reported as if there were no limit" with scenarios {
  stdout = "The normal run takes 18 steps.\nPASSED: no failure in 3,079 runs with cuts\n"
  with_script(growing, () => {
    expect run_command("check s --recovery-cuts 4 --max-runs 3079") == CommandResult { stdout }
  })
}

test "a search that stops with no failure says how far it got, and doesn't pass" with scenarios {
  (limit, finished) = each((3078, 3), (1, 0))
  stderr = "powercut: stopped at --max-runs {limit} with no failure so far; "
    + "the largest --recovery-cuts that it finished is {finished}\n"
  with_script(growing, () => {
    expect run_command("check s --recovery-cuts 4 --max-runs {limit}")
      == CommandResult { exit_code: 2, stderr }
    expect run_command("check s --recovery-cuts {finished} --max-runs {limit}").exit_code == 0
  })
}

test "a search that stops still tries every single cut, and reports its failures" with scenarios {
  source = `
    lasting boots may differ; lasting count
    boots += 1
    count += 1
    checkpoint
    `
  report = `
    The normal run takes 3 steps.

    FAILED with --cuts 2: ends with count = 2 (normally 1)
      power cut after step 2 (line 3); restart at line 2
      repeated write: line 3, `count += 1`
        wrote count = 1 at step 2, and then count = 2 at step 2 after cut 1
      replay: powercut run s --cuts 2

    FAILED: 1 of 4 runs with cuts
    Stopped at --max-runs, so some recovery cuts weren't tried.
    `
  expect_report(source, "--recovery-cuts 1 --max-runs 1", report)
}

test "a search that needs no run beyond the single cuts passes with any --max-runs" with scenarios {
  with_script(`lasting n; task { n += 1 }`, () => {
    unlimited = run_command("check s --recovery-cuts 5")
    expect unlimited.stdout.ends_with("survives any number of them.\n")
    expect run_command("check s --recovery-cuts 5 --max-runs 1") == unlimited
  })
}

test "--max-runs is in the help of check, and has to be at least 1" with scenarios {
  with_script("", () => {
    expect run_command("check --help").stdout.contains("--max-runs N")
    outcome = run_command("check s --max-runs {each(0, -1)}")
    expect outcome.exit_code == 2 and outcome.stderr.contains("--max-runs")
  })
}

test "a stale lock is blamed on the missed release, and not on the work that it guards"
    with scenarios {
  set_time_limit(120s)
  source = `
    lasting busy; lasting log[100]; lasting n; lasting low = 9999; lasting high
    while busy {}
    busy = 1
    while n < 100 {
      log[n] = 300 + n
      if log[n] < low { low = log[n] }
      if log[n] > high { high = log[n] }
      n += 1
    }
    busy = 0
    checkpoint
    `
  report = `
    The normal run takes 606 steps.

    FAILED with --cuts 2: still running after 10,000 steps (--max-steps), at line 2, `while busy`
      power cut after step 2 (line 3); restart at line 2
      missed write: line 10, `busy = 0`
        the normal run writes busy = 0 at step 605
      replay: powercut run s --cuts 2
      fails in the same way with --cuts 3 / 4 / 5 / 6 / 7 / 8 and 596 more

    FAILED: 603 of 607 runs with cuts
    `
  expect_report(source, "", report)
}

test "a half-written record is blamed on its missed write, though a task lies between its halves"
    with scenarios {
  source = `
    lasting alt; lasting sum; lasting n
    recover { assert sum == alt, "the record is whole" }
    task { alt = 9000 }
    task { n += 1 }
    task { sum = 9000 }
    `
  report = `
    The normal run takes 9 steps.

    FAILED with --cuts 3: broken assertion at line 2, `assert sum == alt`: the record is whole
      power cut after step 3 (line 3); recover, then restart at line 4
      missed write: line 5, `sum = 9000`
        the normal run writes sum = 9000 at step 8
      replay: powercut run s --cuts 3
      fails in the same way with --cuts 4 / 5 / 6 / 7 / 8

    FAILED: 6 of 10 runs with cuts
    `
  expect_report(source, "", report)
}

test "a flag that's set around a task is blamed on the write that clears it" with scenarios {
  source = `
    lasting busy; lasting n
    recover { assert not busy }
    busy = 1
    task { n += 1 }
    busy = 0
    checkpoint
    `
  report = `
    step  line  statement        effect
       1     3  busy = 1         busy = 1 (lasting)
       2     4  task             begun
       3     4  n += 1           n = 1 (held until the commit)
    ----  power cut after step 3 (line 4); recover, then restart at line 4
             2  assert not busy  STOPPED

    Lasting memory: busy = 1

    FAILED with --cuts 3: broken assertion at line 2, `assert not busy`
      power cut after step 3 (line 4); recover, then restart at line 4
      missed write: line 5, `busy = 0`
        the normal run writes busy = 0 at step 5
    `
  with_script(source, () => {
    expect run_command("run s --cuts 3") == CommandResult { exit_code: 1, stdout: "{report}\n" }
  })
}

test "so is one that recovery waits on" with scenarios {
  source = `
    lasting busy; lasting n
    recover { while busy {} }
    busy = 1
    task { n += 1 }
    busy = 0
    checkpoint
    `
  report = `
    The normal run takes 6 steps.

    FAILED with --cuts 1: still running after 10,000 steps (--max-steps), at line 2, `while busy`
      power cut after step 1 (line 3); recover, then restart at line 3
      surviving write: line 3, `busy = 1`
        wrote busy = 1 at step 1, and the restart went back to before it
      replay: powercut run s --cuts 1

    FAILED with --cuts 2: still running after 10,000 steps (--max-steps), at line 2, `while busy`
      power cut after step 2 (line 4); recover, then restart at line 4
      missed write: line 5, `busy = 0`
        the normal run writes busy = 0 at step 5
      replay: powercut run s --cuts 2
      fails in the same way with --cuts 3 / 4

    FAILED: 4 of 7 runs with cuts
    `
  expect_report(source, "", report)
}

test "a record that isn't counted yet is blamed on the count, in each turn of a loop"
    with scenarios {
  source = `
    lasting log[4]; lasting count; lasting stored
    recover { assert log[count] == 0, "the next slot is free" }
    while count < 2 {
      task { log[count] = 300 + count }
      task { stored += 1 }
      task { count += 1 }
    }
    `
  report = `
    The normal run takes 21 steps.

    FAILED with --cuts 4: broken assertion at line 2, `assert log[count] == 0`: the next slot is free
      power cut after step 4 (line 4); recover, then restart at line 5
      missed write: line 6, `count += 1`
        the normal run writes count = 1 at step 9
      replay: powercut run s --cuts 4
      fails in the same way with --cuts 5 / 6 / 7 / 8 / 9 / 14 and 5 more

    FAILED: 12 of 22 runs with cuts
    `
  expect_report(source, "", report)
}

test "a record's next field is blamed past a task, though it isn't the only one that's lacking"
    with scenarios {
  source = `
    lasting a; lasting b; lasting c; lasting n
    recover { assert a == b and b == c }
    task { a = 7 }
    task { n += 1 }
    task { b = 7 }
    task { c = 7 }
    `
  report = `
    The normal run takes 12 steps.

    FAILED with --cuts 3: broken assertion at line 2, `assert a == b and b == c`
      power cut after step 3 (line 3); recover, then restart at line 4
      missed write: line 5, `b = 7`
        the normal run writes b = 7 at step 8
      replay: powercut run s --cuts 3
      fails in the same way with --cuts 4 / 5 / 6 / 7 / 8

    FAILED with --cuts 9: broken assertion at line 2, `assert a == b and b == c`
      power cut after step 9 (line 5); recover, then restart at line 6
      missed write: line 6, `c = 7`
        the normal run writes c = 7 at step 11
      replay: powercut run s --cuts 9
      fails in the same way with --cuts 10 / 11

    FAILED: 9 of 13 runs with cuts
    `
  expect_report(source, "", report)
}

test "no write is blamed if no later cut would get through recovery" with scenarios {
  source = `
    lasting n; lasting spare
    recover { assert n == 0 }
    task { n = 1 }
    task { spare = 1 }
    `
  report = `
    The normal run takes 6 steps.

    FAILED with --cuts 3: broken assertion at line 2, `assert n == 0`
      power cut after step 3 (line 3); recover, then restart at line 4
      no lasting write is to blame
      replay: powercut run s --cuts 3
      fails in the same way with --cuts 4 / 5 / 6

    FAILED: 4 of 7 runs with cuts
    `
  expect_report(source, "", report)
}

test "a write past a restart point isn't blamed for a failure outside recovery" with scenarios {
  source = `
    lasting done; working w = 1
    checkpoint
    assert w or done
    task { done = 1 }
    `
  report = `
    The normal run takes 6 steps.

    FAILED with --cuts 2: broken assertion at line 3, `assert w or done`
      power cut after step 2 (line 2); erased w = 1; restart at line 3
      no lasting write is to blame
      replay: powercut run s --cuts 2
      fails in the same way with --cuts 3

    FAILED: 2 of 7 runs with cuts
    `
  expect_report(source, "", report)
}

test "a write past a task is missed in the run with the earlier cuts, if that passes"
    with scenarios {
  source = `
    lasting boots may differ; lasting busy
    recover { boots += 1; assert not busy }
    busy = 1; task {}; busy = 0
    `
  blame = """
      missed write: line 3, `busy = 0`
        the run with --cuts 0 writes busy = 0 at step 6 after cut 1

    """
  with_script(source, () => {
    expect run_command("run s --cuts 0,4").stdout.ends_with(blame)
  })
}
