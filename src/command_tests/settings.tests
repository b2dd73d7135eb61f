// What `--set` does in both commands.
import server/scenarios { CommandResult, run_command }
import ../main { with_script }

const counting = `
  lasting count: u16 high first = 255
  lasting goal: u16

  task { goal = count + 1 }
  if count < goal { count = goal }
  checkpoint
  `

const summing = `
  lasting log: i16 = [10, 20, 30]
  lasting total = 7
  working w

  w = log[0] + log[1] + log[2]
  total = w
  checkpoint
  `

test "check tries its cuts from the value that's set" with scenarios {
  stdout = "The normal run takes 7 steps.\nPASSED: no failure in 8 runs with cuts\n"
  with_script(counting, () => {
    expect run_command("check s").exit_code == 1
    expect run_command("check s --set count=254") == CommandResult { stdout }
  })
}

test "a write is torn on its way from the value that's set" with scenarios {
  expected = `
    step  line  statement         effect
       1     4  task              begun
       2     4  goal = count + 1  goal = 512 (held until the commit)
       3     4  end of task       committed
       4     5  if count < goal   true
       5     5  count = goal      count = 767 (lasting, byte 1 of 2)
    ----  power cut after step 5 (line 5); restart at line 5
       1     5  if count < goal   false
       2     6  checkpoint        restart point saved

    Lasting memory: count = 767, goal = 512

    FAILED with --cuts 5: ends with count = 767 (normally 512)
      power cut after step 5 (line 5); restart at line 5
      torn write: line 5, `count = goal`
        left count = 767 at step 5, on the way from 511 to 512
    `
  with_script(counting, () => {
    expect run_command("run s --set count=511 --cuts 5")
      == CommandResult { exit_code: 1, stdout: expected + "\n" }
  })
}

test "settings take no step, leave other cells alone, and the last one wins" with scenarios {
  expected = `
    step  line  statement                     effect
       1     5  w = log[0] + log[1] + log[2]  w = -32798
       2     6  total = w                     total = -32798 (lasting)
       3     7  checkpoint                    restart point saved

    Lasting memory: log[0] = 10, log[1] = -40, log[2] = -32768, total = -32798

    PASSED
    `
  with_script(summing, () => {
    expect run_command("run s --set log[1]=5 --set log[2]=-32768 --set log[1]=-40")
      == CommandResult { stdout: expected + "\n" }
  })
}

test "a restart doesn't apply a setting again" with scenarios {
  source = `
    lasting n = 1

    n += 1
    checkpoint
    n = 0
    checkpoint
    assert n == 0
    `
  expected = `
    step  line  statement      effect
       1     3  n += 1         n = 42 (lasting)
       2     4  checkpoint     restart point saved
       3     5  n = 0          n = 0 (lasting)
       4     6  checkpoint     restart point saved
    ----  power cut after step 4 (line 6); restart at line 7
       1     7  assert n == 0  true

    Lasting memory: all 0

    PASSED
    `
  with_script(source, () => {
    expect run_command("run s --set n=41 --cuts 4") == CommandResult { stdout: expected + "\n" }
  })
}

test "a bad setting is refused with a message that quotes it" with scenarios {
  (source, setting, reason) = each(
    (counting, "count=65536", "65536 doesn't fit in u16"),
    (summing, "w=1", "`w` isn't a lasting variable"),
    (summing, "log[3]=1", "the index is out of range, as `log` has 3 cells"),
    (summing, "log=1", "`log` is an array, so it needs an index"),
    (summing, "-x=1", "the script doesn't declare `-x`"),
    (summing, "total", "expected NAME=N or NAME[I]=N, with whole decimal numbers and no spaces"),
  )
  with_script(source, () => {
    expect run_command("{each("check", "run")} s --set {setting}")
      == CommandResult { exit_code: 2, stderr: "powercut: --set `{setting}`: {reason}\n" }
  })
}

test "a setting doesn't mend a bad script" with scenarios {
  with_script("lasting n: u8 = 256", () => {
    expect run_command("check s --set {each("n=1", "n")}")
      == CommandResult { exit_code: 2, stderr: "powercut: s:1:17: 256 doesn't fit in u8\n" }
  })
}
