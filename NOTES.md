# Notes

## Open questions
SPEC.md doesn't settle these. None of them changes a verdict or its cuts.
1. Should bearing be tried for each write? It's tried for a whole variable, so with `w` erased,
   `log[0] = w; log[0] = 5; checkpoint; log[1] = w` is blamed on its first write, which is harmless,
   and not on its last. Trying each write would take more runs for each failure.
2. Should "missed" and "extra" name the turn, in a loop that passes restart points? A report can say
   "wrote n = 1 …, where the normal run doesn't", though the normal run does so in another turn.
3. Should a failure list only its first few wrong writes? It lists all those of one stretch, so 400
   counters with no checkpoint between them take 14 seconds and give 160,000 lines.
4. Should a script be refused if its replay command can't name it? That's so for a pipe, and for a
   file whose name isn't UTF-8. It's checked as usual, and the user has to supply the name.
5. Is it worth some 11% of the slowest case's time to keep the report if blame should ever panic? No
   script is known to make it panic, and today that would lose the report.

## Rules that must always hold
1. A power cut erases all working memory.
2. A power cut never loses or changes a completed lasting write.
3. A task leaves all of its changes or none, and once it has committed, no restart repeats it.
4. Every failure that's reported comes with cuts that reproduce it exactly.
5. No step is skipped: if a script is reported to pass, none of the cuts asked for breaks it. If
   it's said to survive any number of cuts, no list of cuts does.
6. A write that's blamed for a failure really went wrong in the way that the report says, and a
   variable with no bearing on the failure isn't blamed.
7. A report never says that no lasting write is to blame when a repeated or missed write brought the
   failure about, even if it did so only by deciding an `if` or a `while`.

## Other rules
- A checkpoint saves only the place in the script. What a script needs later has to be lasting.
- A finished task doesn't run again. Its start and its commit are both restart points, and the
  commit moves the restart point in the same step as it makes the writes.
- A recovery cut may fall after any step of the restarted run, and not only in the `recover` block.
- A run fails if it ends with other lasting values than the normal run, though no assertion breaks.
- If the normal run fails, both commands report that, and try no cuts.
- A run stops at its first broken assertion or fault.
- A cut that `--cuts` places after the run's end is refused, with exit code 2.
- Cuts that already fail aren't followed by more. A recovery cut that leaves the same lasting memory
  and restart point as an earlier cut isn't run or counted again.
- A failure with several cuts is blamed by comparing it with the longest start of those cuts that
  passes. If that blames nothing, shorter ones are tried, down to the normal run. If none of those
  blames anything, and `--cuts` goes on after cuts that already fail, a write that one of the later
  cuts left is named as surviving, if it has a bearing.
- If the restart sees a torn record but completes it before the run fails, no write is missed, so
  the one before the cut is named as surviving.
- If a loop makes the same write in several turns, each turn counts. The write is missed if it's
  made too few times, and only repeated if its statement runs too often.
- The runs that try out a variable's bearing get twice `--max-steps`, unless the failure is that the
  steps ran out. A variable that makes one of them need more than that has a bearing.
- Failures have one cause if they blame the same statements in the same way, and either all end
  wrongly, all run out of steps, or all stop at one statement with one kind of fault. An index
  that's out of range is the same fault whatever its value, if it's in the same array.
- In a report, a list shows six items and counts the rest. `run` lists every lasting cell that isn't
  0.
- `/` rounds toward 0, and `%` has the sign of its left side. `and` and `or` skip a right side that
  can't matter. Comparisons don't chain.
- A line goes on while a round or square bracket is open, and `else` may begin a new line.
- A line ends with LF or CR LF. A bare CR is a blank, but it ends a comment.
- A task can't hold a task or a checkpoint, and `recover` can't hold a checkpoint. A script has at
  most one `recover` block, outside all other blocks.
- Blocks and expressions nest at most 200 deep, so that no script can overflow the stack.
