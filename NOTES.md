# Notes

## Open questions
- **Does a checkpoint save working variables?** The spec says that a cut erases all working memory,
  so here it saves only the place in the script. What a script needs later has to be lasting.
- **Does a finished task run again?** Here it doesn't: a task's start and its commit are both
  restart points, and the commit moves the restart point in the same step as it makes the writes.
- **When does recovery end?** The spec doesn't say. Here a recovery cut may fall after any step of
  the restarted run, and not only in the `recover` block, since that misses the fewest failures.
- **Is a run wrong if no assertion breaks?** Here it is, if it ends with other lasting values than
  the normal run did. Otherwise a doubled record would go unreported unless someone foresaw it.

## Rules that must always hold
1. A power cut erases all working memory.
2. A power cut never loses or changes a completed lasting write.
3. A task leaves all of its changes or none, and once it has committed, no restart repeats it.
4. Every failure that's reported comes with cuts that reproduce it exactly.
5. No step is skipped: if a script is reported to pass, none of the cuts asked for breaks it.
6. A write that's blamed for a failure really was repeated, missed or changed in that run.
