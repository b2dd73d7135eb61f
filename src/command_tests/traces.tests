// What `run` shows of a script's steps, and how it says that the run ended.
import server/scenarios { CommandResult, run_command }
import ../main { with_script }

test "run shows every step, and the lasting memory" with scenarios {
  source = `
    lasting log[2]
    working i = 1
    if i > 0 { log[i] = 7 }
    assert log[1] == 7, "it's there"
    `
  expected = `
    step  line  statement           effect
       1     2  working i = 1       i = 1
       2     3  if i > 0            true
       3     3  log[i] = 7          log[1] = 7 (lasting)
       4     4  assert log[1] == 7  true

    Lasting memory: log[1] = 7

    PASSED
    `
  with_script(source, () => {
    expect run_command("run s") == CommandResult { stdout: expected + "\n" }
  })
}

test "run shows each byte of a typed write, but not in a task" with scenarios {
  source = `
    lasting alt: i16 = 1
    lasting a: u16 = [0, 7]
    lasting n: u32 = 255
    lasting first: u8
    alt = -2
    a[a[0]] = 257
    first = 9
    task { n += 1 }
    `
  expected = `
    step  line  statement      effect
       1     5  alt = -2       alt = 254 (lasting, byte 1 of 2)
    ----  power cut after step 1 (line 5); restart at line 5
       1     5  alt = -2       alt = 254 (lasting, byte 1 of 2)
       2     5  alt = -2       alt = -2 (lasting, byte 2 of 2)
       3     6  a[a[0]] = 257  a[0] = 1 (lasting, byte 1 of 2)
       4     6  a[a[0]] = 257  a[0] = 257 (lasting, byte 2 of 2)
       5     7  first = 9      first = 9 (lasting)
       6     8  task           begun
       7     8  n += 1         n = 256 (held until the commit)
       8     8  end of task    committed

    Lasting memory: alt = -2, a[0] = 257, a[1] = 7, n = 256, first = 9

    PASSED
    `
  with_script(source, () => {
    expect run_command("run s --cuts 1") == CommandResult { stdout: expected + "\n" }
  })
}

test "run --cuts shows each cut, and compares the ending with the normal one" with scenarios {
  source = `
    lasting count
    working one = 1
    checkpoint
    count += 2 + one
    `
  expected = `
    step  line  statement         effect
       1     2  working one = 1   one = 1
       2     3  checkpoint        restart point saved
    ----  power cut 1 after step 2 (line 3); erased one = 1; restart at line 4
    ----  power cut 2 before step 1; restart at line 4
       1     4  count += 2 + one  count = 2 (lasting)

    Lasting memory: count = 2

    FAILED with --cuts 2,0: ends with count = 2 (normally 3)
      power cut 1 after step 2 (line 3); erased one = 1; restart at line 4
      power cut 2 before step 1; restart at line 4
      changed write: line 4, `count += 2 + one`
        wrote count = 2 at step 1 after cut 2, where the normal run writes count = 3
    `
  with_script(source, () => {
    expect run_command("run s --cuts 2,0")
      == CommandResult { exit_code: 1, stdout: expected + "\n" }
    expect run_command("run s --cuts 1").exit_code == 0
  })
}

table Stopping | source: Str                               | reason: Str {
  assertion    | `assert 0`                                | "broken assertion at line 1, `assert 0`"
  message      | `assert 0, "oh no"`                       | "broken assertion at line 1, `assert 0`: oh no"
  range        | `lasting a[1]; a[1] = 0`                  | "a[1] is out of range at line 1, `a[1] = 0`"
  division     | `assert 1 / 0`                            | "division by zero at line 1, `assert 1 / 0`"
  overflow     | `lasting a = 9223372036854775807; a += 1` | "a number doesn't fit in 64 bits at line 1, `a += 1`"
  endless      | `while 1 {}`                              | "still running after 10,000 steps (--max-steps), at line 1, `while 1`"
}

test "a run that stops says why, and exits with 1" with scenarios {
  stopping = each(Stopping.all)
  with_script(stopping.source, () => {
    outcome = run_command("run s")
    expect outcome.exit_code == 1
      and outcome.stdout.ends_with("\nFAILED with no cuts: {stopping.reason}\n")
  })
}

test "a variable that may differ isn't compared, and a 0 is the same as no write" with scenarios {
  with_script(`lasting boots may differ; lasting a; recover { boots += 1; a = 0 }`, () => {
    expect run_command("run s --cuts 0").stdout.ends_with("boots = 1\n\nPASSED\n")
  })
}
