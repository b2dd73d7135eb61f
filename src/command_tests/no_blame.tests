// The reports which say that no lasting write is to blame.
import server/scenarios
import ../main { expect_report }

test "no write is blamed if the `if` around an assertion goes as it should" with scenarios {
  source = `
    lasting count
    working ready
    task { count += 1 }
    ready = 1
    checkpoint
    if count == 1 { assert ready, "still ready" }
    `
  report = `
    The normal run takes 7 steps.

    FAILED with --cuts 5: broken assertion at line 6, `assert ready`: still ready
      power cut after step 5 (line 5); erased ready = 1; restart at line 6
      no lasting write is to blame
      replay: powercut run s --cuts 5
      fails in the same way with --cuts 6 / 7

    FAILED: 3 of 8 runs with cuts
    `
  expect_report(source, "", report)
}

test "a write past a restart point isn't blamed for a failure outside recovery" with scenarios {
  source = `
    lasting done; working w = 1
    checkpoint
    assert w or done
    task { done = 1 }
    `
  report = `
    The normal run takes 6 steps.

    FAILED with --cuts 2: broken assertion at line 3, `assert w or done`
      power cut after step 2 (line 2); erased w = 1; restart at line 3
      no lasting write is to blame
      replay: powercut run s --cuts 2
      fails in the same way with --cuts 3

    FAILED: 2 of 7 runs with cuts
    `
  expect_report(source, "", report)
}

test "no write is blamed if no later cut would get through recovery" with scenarios {
  source = `
    lasting n; lasting spare
    recover { assert n == 0 }
    task { n = 1 }
    task { spare = 1 }
    `
  report = `
    The normal run takes 6 steps.

    FAILED with --cuts 3: broken assertion at line 2, `assert n == 0`
      power cut after step 3 (line 3); recover, then restart at line 4
      no lasting write is to blame
      replay: powercut run s --cuts 3
      fails in the same way with --cuts 4 / 5 / 6

    FAILED: 4 of 7 runs with cuts
    `
  expect_report(source, "", report)
}
