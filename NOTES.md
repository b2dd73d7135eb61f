# Notes

## Open questions
None.

## Rules that must always hold
1. A power cut erases all working memory.
2. A power cut never loses or changes a completed lasting write.
3. A task leaves all of its changes or none, and once it has committed, no restart repeats it.
4. Every failure that's reported comes with cuts that reproduce it exactly, and its replay command
   has the settings that it was found with.
5. No step is skipped: if a script is reported to pass, none of the cuts asked for breaks it. If
   it's said to survive any number of cuts, no list of cuts does.
6. A write that's blamed for a failure really went wrong in the way that the report says, and a
   variable with no bearing on the failure isn't blamed.
7. A report never says that no lasting write is to blame when a repeated or missed write brought the
   failure about, even if it did so only by deciding an `if` or a `while`. A write that's only due
   past the next restart point counts as missed just for a failure in `recover` that a later cut
   would get through.
8. A cut inside a write leaves just the bytes written so far over the old value's other bytes, and
   changes no other lasting cell. Rules 3 to 5 hold with typed variables too.
9. A write that's called torn really left that value, and a failure that a tear brought about is
   never left unblamed.
10. A torn value that's overwritten before anything reads it is never blamed. A write that's called
    torn, or the restart's making of it again, isn't also called missed, repeated or changed.
11. A setting (`--set`) changes the first value of its own cell and nothing else in the script. A
    restart never applies it again.
12. No run begins with a value that doesn't fit its cell's type.
13. Blaming a repeat never hides an extra write that the same restart made before it, and that has a
    bearing on the failure.
14. Runs that end wrongly in different variables are never said to fail in the same way.
15. A search that stops early never passes. `--max-runs` changes nothing in any other search.
16. If one cut makes `recover` fail, and a later single cut would get through it, the report names a
    write.

## Other rules
- A checkpoint saves only the place in the script. What a script needs later has to be lasting.
- A finished task doesn't run again. Its start and its commit are both restart points, and the
  commit moves the restart point in the same step as it makes the writes.
- A recovery cut may fall after any step of the restarted run, and not only in the `recover` block.
- A run fails if it ends with other lasting values than the normal run, though no assertion breaks.
- If the normal run fails, both commands report that, and try no cuts.
- A run stops at its first broken assertion or fault.
- A cut that `--cuts` places after the run's end is refused, with exit code 2.
- Cuts that already fail aren't followed by more. A recovery cut that leaves the same lasting memory
  and restart point as an earlier cut isn't run or counted again.
- A failure with several cuts is blamed by comparing it with the longest start of those cuts that
  passes. If that blames nothing, shorter ones are tried, down to the normal run. If none of those
  blames anything, and `--cuts` goes on after cuts that already fail, a write that one of the later
  cuts left is named as surviving, if it has a bearing.
- A failure in `recover` that still has no blame then looks for a later cut in the longest start that
  passes, and in no shorter one. That cut only has to get to the end of `recover` within
  `--max-steps`, and its run may fail afterward. A write that the restart has made, by the same
  statement to the same cell, isn't named as missed.
- Bearing is then tried with the values that the first such cut leaves. A cut inside a write is only
  used for that if no other would get through. Variables whose changes cancel each other out may be
  passed over.
- If the restart sees a torn record but completes it before the run fails, no write is missed, so
  the one before the cut is named as surviving.
- If a loop makes the same write in several turns, each turn counts. The write is missed if it's
  made too few times, and only repeated if its statement runs too often.
- The runs that try out a variable's bearing get twice `--max-steps`, unless the failure is that the
  steps ran out. A variable that makes one of them need more than that has a bearing.
- Failures have one cause if they blame the same statements in the same way, and either all end
  wrongly in the same variables, all run out of steps, or all stop at one statement with one kind of
  fault. An array is one variable, and the wrong values don't matter. An index that's out of range
  is the same fault whatever its value, if it's in the same array. A value that doesn't fit its
  type is the same fault whatever the value or index.
- A failure lists all the wrong writes of one stretch, however many there are. But if the restart
  repeats a write and then skips a restart point, it only lists the repeats, and the extra writes
  that came before one. A write that's merely made early, and no more often, isn't extra.
- A script is checked even if its replay command can't name it, as with a pipe or a file name that
  isn't UTF-8. The user has to supply the name.
- A replay command repeats all the settings as they were given, in order, before `--cuts`.
- A setting's numbers may have leading zeros, as a script's may, but no `+`.
- A mistake in the script is reported before any in the settings, and of those only the first is.
- For blame, a write to a typed cell is one write, made at the last of its steps that ran. One that a
  cut falls inside is made if its cell holds the new value, and even if that's also the old one, and
  otherwise not made if it holds the old. A torn write that has no bearing counts as not made, and so
  does one that `--max-steps` stops.
- A torn value has a bearing even if the old value would fail in the same way, and only the new one
  wouldn't. So a torn flag is named beside the write that it let repeat.
- A torn write that has a bearing is always named, whichever cut tore it. Its statement then gets no
  other blame, and a later write isn't called changed, since that's likely to be the tear's doing.
- Tears that only have a bearing together are named if no tear has one alone. If a torn value is torn
  again before it's read, only the later write is named.
- A write's index is checked first, then its value is worked out, and then that has to fit its type.
- In a report, a list shows six items and counts the rest. `run` lists every lasting cell that isn't
  0.
- `/` rounds toward 0, and `%` has the sign of its left side. `and` and `or` skip a right side that
  can't matter. Comparisons don't chain.
- A line goes on while a round or square bracket is open, and `else` may begin a new line.
- A line ends with LF or CR LF. A bare CR is a blank, but it ends a comment.
- A task can't hold a task or a checkpoint, and `recover` can't hold a checkpoint. A script has at
  most one `recover` block, outside all other blocks.
- Blocks and expressions nest at most 200 deep, so that no script can overflow the stack.
