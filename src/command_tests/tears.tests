// The reports of a cut that falls between the bytes of a write.
import server/scenarios { CommandResult, run_command }
import ../main { expect_report, with_script }

test "a count that's torn on its way from 255 to 256 is named" with scenarios {
  source = `
    lasting count: u16 = 255
    recover { assert count == 255 or count == 256, "no record is lost" }
    count = 256
    checkpoint
    `
  report = `
    The normal run takes 3 steps.

    FAILED with --cuts 1: broken assertion at line 2, `assert count == 255 or count == 256`: no record is lost
      power cut after step 1 (line 3); recover, then restart at line 3
      torn write: line 3, `count = 256`
        left count = 0 at step 1, on the way from 255 to 256
      replay: powercut run s --cuts 1

    FAILED: 1 of 4 runs with cuts
    `
  expect_report(source, "", report)
}

test "a torn write isn't also called repeated or changed" with scenarios {
  source = `
    lasting count: u16 high first = 255
    count += 1
    checkpoint
    `
  report = `
    The normal run takes 3 steps.

    FAILED with --cuts 1: ends with count = 512 (normally 256)
      power cut after step 1 (line 2); restart at line 2
      torn write: line 2, `count += 1`
        left count = 511 at step 1, on the way from 255 to 256
      replay: powercut run s --cuts 1

    FAILED with --cuts 2: ends with count = 257 (normally 256)
      power cut after step 2 (line 2); restart at line 2
      repeated write: line 2, `count += 1`
        wrote count = 256 at step 2, and then count = 257 at step 2 after cut 1
      replay: powercut run s --cuts 2

    FAILED: 2 of 4 runs with cuts
    `
  expect_report(source, "", report)
}

test "a write that's torn in recover is named with the cut that it follows" with scenarios {
  source = `
    lasting boots: u16 = 255 may differ
    recover {
      assert boots >= 255, "the count never goes back"
      boots += 1
    }
    checkpoint
    `
  expected = `
    step  line  statement            effect
       1     6  checkpoint           restart point saved
    ----  power cut 1 after step 1 (line 6); recover, then nothing is left to do
       1     3  assert boots >= 255  true
       2     4  boots += 1           boots = 0 (lasting, byte 1 of 2)
    ----  power cut 2 after step 2 (line 4); recover, then nothing is left to do
             3  assert boots >= 255  STOPPED

    Lasting memory: all 0

    FAILED with --cuts 1,2: broken assertion at line 3, `assert boots >= 255`: the count never goes back
      power cut 1 after step 1 (line 6); recover, then nothing is left to do
      power cut 2 after step 2 (line 4); recover, then nothing is left to do
      torn write: line 4, `boots += 1`
        left boots = 0 at step 2 after cut 1, on the way from 255 to 256
    `
  with_script(source, () => {
    expect run_command("run s --cuts 1,2")
      == CommandResult { exit_code: 1, stdout: expected + "\n" }
  })
}

test "a cut inside a harmless write is blamed like those around it" with scenarios {
  source = `
    lasting stamp: u16
    lasting count
    count += 1
    stamp = 300
    checkpoint
    `
  report = `
    The normal run takes 4 steps.

    FAILED with --cuts 1: ends with count = 2 (normally 1)
      power cut after step 1 (line 3); restart at line 3
      repeated write: line 3, `count += 1`
        wrote count = 1 at step 1, and then count = 2 at step 1 after cut 1
      replay: powercut run s --cuts 1
      fails in the same way with --cuts 2 / 3

    FAILED: 3 of 5 runs with cuts
    `
  expect_report(source, "", report)
}
