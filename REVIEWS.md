# Reviews

The bugs below have since been fixed, and the owner has settled the questions. README.md gives the
limits that remain.

## 2027-01-09, second review (b547c40)

Two bugs were found, one in blame and one in time. No wrong verdict or panic was seen.

### Bug 1: a lost record is blamed on a repeat that didn't lose it, and the cause isn't named

    lasting seq may differ; lasting busy; lasting aborted may differ; lasting log[4]
    recover { if busy { aborted = 1 } }
    seq += 1
    busy = 1
    if not aborted { task { log[seq] = 300 } }
    busy = 0
    checkpoint

- **Input:** `powercut run abort.power --cuts 2`, or `powercut check abort.power`.
- **Right answer:** name the extra write `aborted = 1`. It makes the restart skip the task, and that
  alone loses the record. It's the restart's first write, so it comes before the repeat of `seq += 1`,
  with no restart point between them. README.md says that a write is named if it decides an `if`, and
  only warns of leaving out a cause "that comes later". NOTES.md says that a failure "lists all the
  wrong writes of one stretch".
- **What it did:** reported `ends with log[1] = 0 (normally 300)`, and blamed only the repeated
  `seq += 1`, though that run never uses `seq` as an index. `check` lists cuts 2 and 3 as failing "in
  the same way" as cut 1, which stores the record in the wrong cell. `aborted` is nowhere in its report.
- **For comparison:** with the blamed line mended to `seq = 1`, cuts 2 and 3 lose the record just as
  before, and then `aborted = 1` is named. It's also named if `log[seq] = 300` isn't in a task.

### Bug 2: one recovery cut takes minutes and gigabytes, on a loop that fills an array

    lasting log[2400]: u16; working i
    while i < 2400 { log[i] = 300 + i; i += 1 }
    checkpoint

- **Input:** `powercut check fill.power --recovery-cuts 1`. The normal run takes 9,602 steps.
- **Right answer:** PASSED, in seconds. README.md says that time grows with the square of the steps,
  and that 10,000 take some 5 seconds. It gives no warning for `--recovery-cuts`. Here no cut fails,
  and no second cut leads to a new state.
- **What it did:** passed after 137 s, in 2.7 GB, and counted 9,603 runs. Without the option, it
  counts the same 9,603 runs, in 5 s and 13 MB.
- **Other sizes:** 1,500 `u32` cells took 91 s and 2.7 GB. With no type, 800, 1,600 and 3,300 cells
  took 2, 11 and 79 s, on a busy machine, which is nearer the cube of the steps than the square.

### For the owner to decide

1. **Should `check` hide a lost record behind a doubled count?** With `--cuts 3`, this never saves its
   record. But `check` only shows `count = 2`, and says that cut 3 "fails in the same way". `saved`
   isn't mentioned without `--all`, and even then its write isn't named. README.md does warn that a
   later cause may be left out. Without the task, the missed write gets a report of its own.

       lasting count; lasting done; lasting saved
       count += 1
       if not done { done = 1; task { saved = 300 } }
       checkpoint

2. **Should a torn value that's never read be the only blame?** With `--cuts 3`, this names only the
   torn `log[0]`. The assertion breaks on `log[1]`, because `n += 1` survived, which isn't named. It
   breaks with the old value or the new too. The tear would matter if `n` were mended, so it may count
   as "one of several causes", but a user who makes that write whole still has the failure.

       lasting log: u16 = [0, 7]; lasting n
       assert log[n] == 0, "the slot is free"
       n += 1
       log[n - 1] = 300
       checkpoint

3. **Should the search have a limit on memory, or a warning?** README.md only ties memory to
   `--max-steps`. This 18-step script has four times as many states with each cut. `--recovery-cuts 6`
   took 0.1 GB and 8 took 1.9 GB. With 10 it filled 23 GB and was killed, having printed nothing, so
   don't try that. And `--recovery-cuts 1` took 6.3 GB on a 9,996-step loop of tasks that only reads a
   table of 20,000 first values.

       lasting log[64] may differ; lasting n may differ; working i
       while i < 4 { log[n] = 300 + i; n += 1; i += 1 }
       checkpoint

### What was tried

- Some 25 designs with a known flaw, whose reports were read by hand: an undo log, a ring buffer, a
  sort in place, a queue, two slots, a first-boot flag, and tasks that a restart skips.
- Half a million random typed scripts, with one recovery cut, against a new interpreter. It agreed that
  all 2.4 million failures were real, that each write called torn left that value, and that none of
  those was overwritten unread. 44 scripts had a first cut's tear go unnamed though the run passes with
  the old value or the new. Those that were read have their second cut inside a write as well, so that
  it's unclear what the same cut would be, and they aren't counted as bugs.
- 440,000 more scripts, for "no lasting write is to blame" where working memory is never set. It was
  only said of scripts with a `recover` block, and was right in the 14 that were read. And 600,000
  failures, for blames that name only variables which the restart never reads. That found bug 1.
- Time and memory with up to 300 recovery cuts, boot counters, large tables, nested loops and 4,000
  statements in a row.
- Odd comments, line breaks, numbers, messages, options and file names, and empty scripts.

## 2027-01-09, after `--set` (bac76f0)

One bug was found, and it's about time. No wrong verdict, panic or lost failure was seen.

### Bug: `check` takes three minutes on a script that hangs on a stale lock

    lasting busy; lasting log[1600]; lasting n; lasting low = 1000000; lasting high
    while busy {}
    busy = 1
    while n < 1600 {
      log[n] = 300 + n
      if log[n] < low { low = log[n] }
      if log[n] > high { high = log[n] }
      n += 1
    }
    busy = 0
    checkpoint

- **Input:** `powercut check lock.power`, with no options. The normal run takes 9,606 steps.
- **Right answer:** the report in seconds. README.md says that 10,000 steps take "up to 25" seconds
  "if thousands of cuts fail", and only warns of more where hundreds of variables feed a failure.
  This script has five, and a lock that's left set is an ordinary thing to look for.
- **What it did:** printed nothing for 169 s, and then the right report: 9,603 failures with one
  cause, the missed `busy = 0`. Two more runs took 159 s and 189 s. With 400 in place of 1600, which
  is 2,406 steps, it took 18 s.
- **For comparison,** on the same machine: with `assert not busy` in place of `while busy {}`, the
  same number of cuts fail, with the same blame, in 9 s. With `busy = 0` for `busy = 1`, it passes in
  3 s. decided.power, from test/largest.sh, takes 11 s. Four other typed scripts of 8,000 to 10,000
  steps, where nearly every cut fails, took 28 to 58 s.

### For the owner to decide

1. **Should a missed write be named if the failing run never reads its variable?** With `--cuts 2`,
   this blames the missed `log[1] = 6`. But `count` is 0, so nothing reads `log`, and making that write
   (`--cuts 3`) breaks the same assertion. What's lacking is `count`, which that failure doesn't name.
   It looks deliberate, as `log[1]` is the next field of a half-written record. But `log` has no
   bearing as README.md defines it, so either that definition or the blame should change.

       lasting log[2]; lasting count; lasting sum; working i; working s
       recover { while i < count { s += log[i]; i += 1 }; assert s == sum }
       log[0] = 5; sum = 5; log[1] = 6; sum = 11; count = 2

2. **Is bearing for a whole array good enough?** README.md warns that a harmless write may be named.
   With `--cuts 3`, this blames only the repeated `stats[0] += 1`, which the assertion doesn't depend
   on. The real cause, `stats[1] = w` after `w` was erased, isn't named. A user would mend the wrong line.

       lasting stats[2] may differ; working w = 5
       checkpoint; stats[0] += 1
       checkpoint; stats[1] = w
       checkpoint; assert stats[1] == 5

3. **Should memory have a limit?** As README.md says, it grows with `--max-steps`. `while 1 {}` with
   `--max-steps 20000000` took 1.07 GB, so someone who raises the limit to a billion to see whether a
   loop ends would need over 50 GB.

### What was tried

- About a million small random scripts, with types, tasks, loops and `recover`, under `check` with up
  to two recovery cuts, or `run` with up to four cuts. None panicked or reported a bug in powercut.
- 300,000 of their failures were replayed, and each printed the same failure. Their blames were
  checked against the steps that `run` shows. "No lasting write is to blame" was never said where a cut
  at the last restart point passes.
- Some 30 odd settings: the edges of types, the last cell of the largest array, stray brackets and
  signs, other digits, and text that isn't UTF-8. Also the largest `--max-steps` and
  `--recovery-cuts`, and failures that take 100 to 256 cuts.
- Each example cut short at every byte, a link with a quote in its name, a pipe, a report piped back
  in, a full disk, 199 nested brackets, a sum of 100,000 terms, and 1,000 `else if`s.
- A failure that 200 variables feed, which README.md calls slow, took 2 s.
