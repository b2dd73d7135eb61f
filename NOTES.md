# Notes

## Open questions
- **Does a checkpoint save working variables?** The spec says that a cut erases all working memory,
  so here it saves only the place in the script. What a script needs later has to be lasting.
- **Does a finished task run again?** Here it doesn't: a task's start and its commit are both
  restart points, and the commit moves the restart point in the same step as it makes the writes.
- **When does recovery end?** The spec doesn't say. Here a recovery cut may fall after any step of
  the restarted run, and not only in the `recover` block, since that misses the fewest failures.
- **Is a run wrong if no assertion breaks?** Here it is, if it ends with other lasting values than
  the normal run did. Otherwise a doubled record would go unreported unless someone foresaw it.

## Rules that must always hold
1. A power cut erases all working memory.
2. A power cut never loses or changes a completed lasting write.
3. A task leaves all of its changes or none, and once it has committed, no restart repeats it.
4. Every failure that's reported comes with cuts that reproduce it exactly.
5. No step is skipped: if a script is reported to pass, none of the cuts asked for breaks it.
6. A write that's blamed for a failure really went wrong in the way that the report says.

## Other rules
- If the normal run fails, both commands report that, and try no cuts.
- A run stops at its first broken assertion or fault.
- A cut that `--cuts` places after the run's end is refused, with exit code 2.
- Cuts that already fail aren't followed by more. A recovery cut that leaves the same lasting memory
  and restart point as an earlier cut isn't run or counted again.
- A failure with several cuts is blamed by comparing it with the longest start of those cuts that
  passes. Only writes to the variables in the failure, and those they're computed from, are blamed.
- In a report, a list shows six items and counts the rest. `run` lists every lasting cell that isn't
  0.
- `/` rounds toward 0, and `%` has the sign of its left side. `and` and `or` skip a right side that
  can't matter. Comparisons don't chain.
- A line goes on while a round or square bracket is open, and `else` may begin a new line.
- A task can't hold a task or a checkpoint, and `recover` can't hold a checkpoint. A script has at
  most one `recover` block, outside all other blocks.
- Blocks and expressions nest at most 200 deep, so that no script can overflow the stack.
