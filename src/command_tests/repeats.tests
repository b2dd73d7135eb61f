// The reports of a write that the restart repeats, and of an extra one that comes before it.
import server/scenarios { CommandResult, run_command }
import ../main { expect_report, with_script }

test "a doubled record that a loop counts is blamed on both repeated writes" with scenarios {
  source = `
    lasting log[4]
    lasting count
    working i
    working found
    log[count] = 1200
    count += 1
    checkpoint
    while i < count {
      if log[i] == 1200 { found += 1 }
      i += 1
    }
    assert found == 1, "the reading is logged once"
    `
  report = `
    The normal run takes 9 steps.

    FAILED with --cuts 2: broken assertion at line 12, `assert found == 1`: the reading is logged once
      power cut after step 2 (line 6); restart at line 5
      repeated write: line 5, `log[count] = 1200`
        wrote log[0] = 1200 at step 1, and then log[1] = 1200 at step 1 after cut 1
      repeated write: line 6, `count += 1`
        wrote count = 1 at step 2, and then count = 2 at step 2 after cut 1
      replay: powercut run s --cuts 2

    FAILED: 1 of 10 runs with cuts
    `
  expect_report(source, "", report)
}

test "an assertion in an `else` is blamed on the repeat that led there" with scenarios {
  source = `
    lasting boots may differ
    lasting count
    boots += 1
    count += 1
    checkpoint
    if count == 1 {
      checkpoint
    } else {
      assert false, "doubled"
    }
    `
  report = `
    The normal run takes 5 steps.

    FAILED with --cuts 2: broken assertion at line 9, `assert false`: doubled
      power cut after step 2 (line 4); restart at line 3
      repeated write: line 4, `count += 1`
        wrote count = 1 at step 2, and then count = 2 at step 2 after cut 1
      replay: powercut run s --cuts 2

    FAILED: 1 of 6 runs with cuts
    `
  expect_report(source, "", report)
}

test "a doubled count is blamed, and not the alarm that it sets off" with scenarios {
  source = `
    lasting count
    lasting alarm
    count += 1
    checkpoint
    if count > 1 { alarm = 1 }
    assert alarm == 0
    `
  report = `
    The normal run takes 4 steps.

    FAILED with --cuts 1: broken assertion at line 6, `assert alarm == 0`
      power cut after step 1 (line 3); restart at line 3
      repeated write: line 3, `count += 1`
        wrote count = 1 at step 1, and then count = 2 at step 1 after cut 1
      replay: powercut run s --cuts 1

    FAILED: 1 of 5 runs with cuts
    `
  expect_report(source, "", report)
}

test "a repeated repair is blamed when it decides an `if`" with scenarios {
  source = `
    lasting miles
    lasting pending
    working over
    recover {
      miles += pending
      pending = 0
    }
    task { pending = 250 }
    task { miles += pending; pending = 0 }
    if miles > 250 { over = 1 }
    assert not over, "counted once"
    `
  report = `
    The normal run takes 9 steps.

    FAILED with --cuts 3,1: broken assertion at line 11, `assert not over`: counted once
      power cut 1 after step 3 (line 8); recover, then restart at line 9
      power cut 2 after step 1 (line 5); recover, then restart at line 9
      repeated write: line 5, `miles += pending`
        wrote miles = 250 at step 1 after cut 1, and then miles = 500 at step 1 after cut 2
      replay: powercut run s --cuts 3,1

    FAILED: 1 of 12 runs with cuts
    `
  expect_report(source, "--recovery-cuts 1", report)
}

test "a count that outgrows its type is blamed on the repeat" with scenarios {
  source = `
    lasting n: u8 = 254
    n += 1
    checkpoint
    `
  report = `
    The normal run takes 2 steps.

    FAILED with --cuts 1: n = 256 doesn't fit in u8 at line 2, `n += 1`
      power cut after step 1 (line 2); restart at line 2
      repeated write: line 2, `n += 1`
        wrote n = 255 at step 1, and stopped on writing it again
      replay: powercut run s --cuts 1

    FAILED: 1 of 3 runs with cuts
    `
  expect_report(source, "", report)
}

const aborting = `
  lasting seq may differ; lasting busy; lasting aborted may differ; lasting log[4]
  recover { if busy { aborted = 1 } }
  seq += 1
  busy = 1
  if not aborted { task { log[seq] = 300 } }
  busy = 0
  checkpoint
  `

test "a write that makes the restart skip a task is named beside a repeat" with scenarios {
  expected = `
    step  line  statement       effect
       1     3  seq += 1        seq = 1 (lasting)
       2     4  busy = 1        busy = 1 (lasting)
    ----  power cut after step 2 (line 4); recover, then restart at line 3
       1     2  if busy         true
       2     2  aborted = 1     aborted = 1 (lasting)
       3     3  seq += 1        seq = 2 (lasting)
       4     4  busy = 1        busy = 1 (lasting)
       5     5  if not aborted  false
       6     6  busy = 0        busy = 0 (lasting)
       7     7  checkpoint      restart point saved

    Lasting memory: seq = 2, aborted = 1

    FAILED with --cuts 2: ends with log[1] = 0 (normally 300)
      power cut after step 2 (line 4); recover, then restart at line 3
      extra write: line 2, `aborted = 1`
        wrote aborted = 1 at step 2 after cut 1, where the normal run doesn't
      repeated write: line 3, `seq += 1`
        wrote seq = 1 at step 1, and then seq = 2 at step 3 after cut 1
    `
  with_script(aborting, () => {
    expect run_command("run s --cuts 2") == CommandResult { exit_code: 1, stdout: expected + "\n" }
  })
}

test "a record that's lost isn't listed with one that's only in the wrong cell" with scenarios {
  report = `
    The normal run takes 8 steps.

    FAILED with --cuts 1: ends with log[1] = 0 (normally 300), log[2] = 300 (normally 0)
      power cut after step 1 (line 3); recover, then restart at line 3
      repeated write: line 3, `seq += 1`
        wrote seq = 1 at step 1, and then seq = 2 at step 2 after cut 1
      replay: powercut run s --cuts 1

    FAILED with --cuts 2: ends with log[1] = 0 (normally 300)
      power cut after step 2 (line 4); recover, then restart at line 3
      extra write: line 2, `aborted = 1`
        wrote aborted = 1 at step 2 after cut 1, where the normal run doesn't
      repeated write: line 3, `seq += 1`
        wrote seq = 1 at step 1, and then seq = 2 at step 3 after cut 1
      replay: powercut run s --cuts 2
      fails in the same way with --cuts 3

    FAILED: 3 of 9 runs with cuts
    `
  expect_report(aborting, "", report)
}
