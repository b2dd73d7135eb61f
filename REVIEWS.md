# Reviews

## 2027-01-09, after `--set` (bac76f0)

One bug was found, and it's about time. No wrong verdict, panic or lost failure was seen.

### Bug: `check` takes three minutes on a script that hangs on a stale lock

    lasting busy; lasting log[1600]; lasting n; lasting low = 1000000; lasting high
    while busy {}
    busy = 1
    while n < 1600 {
      log[n] = 300 + n
      if log[n] < low { low = log[n] }
      if log[n] > high { high = log[n] }
      n += 1
    }
    busy = 0
    checkpoint

- **Input:** `powercut check lock.power`, with no options. The normal run takes 9,606 steps.
- **Right answer:** the report in seconds. README.md says that 10,000 steps take "up to 25" seconds
  "if thousands of cuts fail", and only warns of more where hundreds of variables feed a failure.
  This script has five, and a lock that's left set is an ordinary thing to look for.
- **What it did:** printed nothing for 169 s, and then the right report: 9,603 failures with one
  cause, the missed `busy = 0`. Two more runs took 159 s and 189 s. With 400 in place of 1600, which
  is 2,406 steps, it took 18 s.
- **For comparison,** on the same machine: with `assert not busy` in place of `while busy {}`, the
  same number of cuts fail, with the same blame, in 9 s. With `busy = 0` for `busy = 1`, it passes in
  3 s. decided.power, from test/largest.sh, takes 11 s. Four other typed scripts of 8,000 to 10,000
  steps, where nearly every cut fails, took 28 to 58 s.

### For the owner to decide

1. **Should a missed write be named if the failing run never reads its variable?** With `--cuts 2`,
   this blames the missed `log[1] = 6`. But `count` is 0, so nothing reads `log`, and making that write
   (`--cuts 3`) breaks the same assertion. What's lacking is `count`, which that failure doesn't name.
   It looks deliberate, as `log[1]` is the next field of a half-written record. But `log` has no
   bearing as README.md defines it, so either that definition or the blame should change.

       lasting log[2]; lasting count; lasting sum; working i; working s
       recover { while i < count { s += log[i]; i += 1 }; assert s == sum }
       log[0] = 5; sum = 5; log[1] = 6; sum = 11; count = 2

2. **Is bearing for a whole array good enough?** README.md warns that a harmless write may be named.
   With `--cuts 3`, this blames only the repeated `stats[0] += 1`, which the assertion doesn't depend
   on. The real cause, `stats[1] = w` after `w` was erased, isn't named. A user would mend the wrong line.

       lasting stats[2] may differ; working w = 5
       checkpoint; stats[0] += 1
       checkpoint; stats[1] = w
       checkpoint; assert stats[1] == 5

3. **Should memory have a limit?** As README.md says, it grows with `--max-steps`. `while 1 {}` with
   `--max-steps 20000000` took 1.07 GB, so someone who raises the limit to a billion to see whether a
   loop ends would need over 50 GB.

### What was tried

- About a million small random scripts, with types, tasks, loops and `recover`, under `check` with up
  to two recovery cuts, or `run` with up to four cuts. None panicked or reported a bug in powercut.
- 300,000 of their failures were replayed, and each printed the same failure. Their blames were
  checked against the steps that `run` shows. "No lasting write is to blame" was never said where a cut
  at the last restart point passes.
- Some 30 odd settings: the edges of types, the last cell of the largest array, stray brackets and
  signs, other digits, and text that isn't UTF-8. Also the largest `--max-steps` and
  `--recovery-cuts`, and failures that take 100 to 256 cuts.
- Each example cut short at every byte, a link with a quote in its name, a pipe, a report piped back
  in, a full disk, 199 nested brackets, a sum of 100,000 terms, and 1,000 `else if`s.
- A failure that 200 variables feed, which README.md calls slow, took 2 s.
