// The reports of a write that's missed, whether it's due at once or past a restart point.
import server/scenarios { CommandResult, run_command }
import ../main { expect_report, with_script }

test "a half-written record that recovery tests with an `if` is blamed on the missed write"
    with scenarios {
  source = `
    lasting alt
    lasting sum
    working ok
    recover {
      if sum == alt { ok = 1 }
      assert ok, "the record is whole"
    }
    alt = 9000
    sum = 9000
    checkpoint
    `
  report = `
    The normal run takes 3 steps.

    FAILED with --cuts 1: broken assertion at line 6, `assert ok`: the record is whole
      power cut after step 1 (line 8); recover, then restart at line 8
      missed write: line 9, `sum = 9000`
        the normal run writes sum = 9000 at step 2
      replay: powercut run s --cuts 1

    FAILED: 1 of 4 runs with cuts
    `
  expect_report(source, "", report)
}

test "a stale lock is blamed on the missed release, and not on the work that it guards"
    with scenarios {
  set_time_limit(120s)
  source = `
    lasting busy; lasting log[100]; lasting n; lasting low = 9999; lasting high
    while busy {}
    busy = 1
    while n < 100 {
      log[n] = 300 + n
      if log[n] < low { low = log[n] }
      if log[n] > high { high = log[n] }
      n += 1
    }
    busy = 0
    checkpoint
    `
  report = `
    The normal run takes 606 steps.

    FAILED with --cuts 2: still running after 10,000 steps (--max-steps), at line 2, `while busy`
      power cut after step 2 (line 3); restart at line 2
      missed write: line 10, `busy = 0`
        the normal run writes busy = 0 at step 605
      replay: powercut run s --cuts 2
      fails in the same way with --cuts 3 / 4 / 5 / 6 / 7 / 8 and 596 more

    FAILED: 603 of 607 runs with cuts
    `
  expect_report(source, "", report)
}

test "a half-written record is blamed on its missed write, though a task lies between its halves"
    with scenarios {
  source = `
    lasting alt; lasting sum; lasting n
    recover { assert sum == alt, "the record is whole" }
    task { alt = 9000 }
    task { n += 1 }
    task { sum = 9000 }
    `
  report = `
    The normal run takes 9 steps.

    FAILED with --cuts 3: broken assertion at line 2, `assert sum == alt`: the record is whole
      power cut after step 3 (line 3); recover, then restart at line 4
      missed write: line 5, `sum = 9000`
        the normal run writes sum = 9000 at step 8
      replay: powercut run s --cuts 3
      fails in the same way with --cuts 4 / 5 / 6 / 7 / 8

    FAILED: 6 of 10 runs with cuts
    `
  expect_report(source, "", report)
}

test "a flag that's set around a task is blamed on the write that clears it" with scenarios {
  source = `
    lasting busy; lasting n
    recover { assert not busy }
    busy = 1
    task { n += 1 }
    busy = 0
    checkpoint
    `
  report = `
    step  line  statement        effect
       1     3  busy = 1         busy = 1 (lasting)
       2     4  task             begun
       3     4  n += 1           n = 1 (held until the commit)
    ----  power cut after step 3 (line 4); recover, then restart at line 4
             2  assert not busy  STOPPED

    Lasting memory: busy = 1

    FAILED with --cuts 3: broken assertion at line 2, `assert not busy`
      power cut after step 3 (line 4); recover, then restart at line 4
      missed write: line 5, `busy = 0`
        the normal run writes busy = 0 at step 5
    `
  with_script(source, () => {
    expect run_command("run s --cuts 3") == CommandResult { exit_code: 1, stdout: "{report}\n" }
  })
}

test "a flag that recovery waits on is blamed on the write past a task that clears it"
    with scenarios {
  source = `
    lasting busy; lasting n
    recover { while busy {} }
    busy = 1
    task { n += 1 }
    busy = 0
    checkpoint
    `
  report = `
    The normal run takes 6 steps.

    FAILED with --cuts 1: still running after 10,000 steps (--max-steps), at line 2, `while busy`
      power cut after step 1 (line 3); recover, then restart at line 3
      surviving write: line 3, `busy = 1`
        wrote busy = 1 at step 1, and the restart went back to before it
      replay: powercut run s --cuts 1

    FAILED with --cuts 2: still running after 10,000 steps (--max-steps), at line 2, `while busy`
      power cut after step 2 (line 4); recover, then restart at line 4
      missed write: line 5, `busy = 0`
        the normal run writes busy = 0 at step 5
      replay: powercut run s --cuts 2
      fails in the same way with --cuts 3 / 4

    FAILED: 4 of 7 runs with cuts
    `
  expect_report(source, "", report)
}

test "a record that isn't counted yet is blamed on the count, in each turn of a loop"
    with scenarios {
  source = `
    lasting log[4]; lasting count; lasting stored
    recover { assert log[count] == 0, "the next slot is free" }
    while count < 2 {
      task { log[count] = 300 + count }
      task { stored += 1 }
      task { count += 1 }
    }
    `
  report = `
    The normal run takes 21 steps.

    FAILED with --cuts 4: broken assertion at line 2, `assert log[count] == 0`: the next slot is free
      power cut after step 4 (line 4); recover, then restart at line 5
      missed write: line 6, `count += 1`
        the normal run writes count = 1 at step 9
      replay: powercut run s --cuts 4
      fails in the same way with --cuts 5 / 6 / 7 / 8 / 9 / 14 and 5 more

    FAILED: 12 of 22 runs with cuts
    `
  expect_report(source, "", report)
}

test "a record's next field is blamed past a task, though it isn't the only one that's lacking"
    with scenarios {
  source = `
    lasting a; lasting b; lasting c; lasting n
    recover { assert a == b and b == c }
    task { a = 7 }
    task { n += 1 }
    task { b = 7 }
    task { c = 7 }
    `
  report = `
    The normal run takes 12 steps.

    FAILED with --cuts 3: broken assertion at line 2, `assert a == b and b == c`
      power cut after step 3 (line 3); recover, then restart at line 4
      missed write: line 5, `b = 7`
        the normal run writes b = 7 at step 8
      replay: powercut run s --cuts 3
      fails in the same way with --cuts 4 / 5 / 6 / 7 / 8

    FAILED with --cuts 9: broken assertion at line 2, `assert a == b and b == c`
      power cut after step 9 (line 5); recover, then restart at line 6
      missed write: line 6, `c = 7`
        the normal run writes c = 7 at step 11
      replay: powercut run s --cuts 9
      fails in the same way with --cuts 10 / 11

    FAILED: 9 of 13 runs with cuts
    `
  expect_report(source, "", report)
}

test "a write past a task is missed in the run with the earlier cuts, if that passes"
    with scenarios {
  source = `
    lasting boots may differ; lasting busy
    recover { boots += 1; assert not busy }
    busy = 1; task {}; busy = 0
    `
  blame = """
      missed write: line 3, `busy = 0`
        the run with --cuts 0 writes busy = 0 at step 6 after cut 1

    """
  with_script(source, () => {
    expect run_command("run s --cuts 0,4").stdout.ends_with(blame)
  })
}

test "run shows a recovery that stops after a second cut, and the write that it missed"
    with scenarios {
  source = `
    lasting boots may differ; lasting busy
    recover { boots += 1; assert not busy }
    busy = 1
    task {}
    busy = 0
    `
  expected = `
    step  line  statement        effect
    ----  power cut 1 before step 1; recover, then restart at line 3
       1     2  boots += 1       boots = 1 (lasting)
       2     2  assert not busy  true
       3     3  busy = 1         busy = 1 (lasting)
       4     4  task             begun
    ----  power cut 2 after step 4 (line 4); recover, then restart at line 4
       1     2  boots += 1       boots = 2 (lasting)
             2  assert not busy  STOPPED

    Lasting memory: boots = 2, busy = 1

    FAILED with --cuts 0,4: broken assertion at line 2, `assert not busy`
      power cut 1 before step 1; recover, then restart at line 3
      power cut 2 after step 4 (line 4); recover, then restart at line 4
      missed write: line 5, `busy = 0`
        the run with --cuts 0 writes busy = 0 at step 6 after cut 1
    `
  with_script(source, () => {
    expect run_command("run s --cuts 0,4")
      == CommandResult { exit_code: 1, stdout: expected + "\n" }
  })
}
