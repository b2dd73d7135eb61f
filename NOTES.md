# Notes

## Open questions
None.

## Rules that must always hold
1. A power cut erases all working memory, and never loses or changes a completed lasting write. A cut
   inside a write leaves just the bytes written so far over the old value's other bytes, and changes
   no other lasting cell.
2. A task leaves all of its changes or none, and once it has committed, no restart repeats it.
3. A setting (`--set`) changes the first value of its own cell and nothing else in the script, and a
   restart never applies it again.
4. No run begins with a value that doesn't fit its cell's type.
5. No step is skipped: if a script is reported to pass, none of the cuts asked for breaks it. If it's
   said to survive any number of cuts, no list of cuts does. So a search that stops early never
   passes, and `--max-runs` changes nothing in any other search.
6. Every failure that's reported comes with cuts that reproduce it exactly, and its replay command
   has the settings that it was found with.
7. Runs that end wrongly in different variables are never said to fail in the same way.
8. A write that's blamed really went wrong in the way that the report says. So one that's called torn
   really left that value, and neither it nor the restart's making of it again is also called missed,
   repeated or changed.
9. A variable with no bearing on the failure isn't blamed, and nor is a torn value that's overwritten
   before anything reads it.
10. A report names a write whenever a repeated, missed or torn write brought the failure about, even
    if it did so only by deciding an `if` or a `while`. A write that's only due past the next restart
    point counts as missed just for a failure in `recover` that a later cut would get through. So if
    one cut makes `recover` fail, and a later single cut would get through it, a write is named.
11. Blaming a repeat never hides an extra write that the same restart made before it, and that has a
    bearing on the failure.

## Other rules

### Scripts
- A line ends with LF or CR LF. A bare CR is a blank, but it ends a comment.
- A line goes on while a round or square bracket is open, and `else` may begin a new line.
- `/` rounds toward 0, and `%` has the sign of its left side. `and` and `or` skip a right side that
  can't matter. Comparisons don't chain.
- A write's index is checked first, then its value is worked out, and then that has to fit its type.
- A script has at most one `recover` block, outside all other blocks.
- Blocks and expressions nest at most 200 deep, so that no script can overflow the stack.

### Commands
- A mistake in the script is reported before any in the settings, and of those only the first is.
- A setting's numbers may have leading zeros, as a script's may, but no `+`.
- If the normal run fails, both commands report that, and try no cuts.
- A cut that `--cuts` places after the run's end is refused, with exit code 2.
- A recovery cut that leaves the same lasting memory and restart point as an earlier cut isn't run or
  counted again.

### Reports
- Failures have one cause if they blame the same statements in the same way, and either all end
  wrongly in the same variables, all run out of steps, or all stop at one statement with one kind of
  fault. An array is one variable, and the wrong values don't matter. An index that's out of range
  is the same fault whatever its value, if it's in the same array. A value that doesn't fit its
  type is the same fault whatever the value or index.
- A list in a report shows six items and counts the rest. `run` lists every lasting cell that isn't 0.
- A replay command repeats the settings as they were given, in order, before `--cuts`.
- A script is checked even if its replay command can't name it, as with a pipe or a file name that
  isn't UTF-8. The user has to supply the name.

### Blame
- A failure with several cuts is compared with the longest start of those cuts that passes. If that
  blames nothing, shorter ones are tried, down to the normal run. If none of those blames anything,
  and `--cuts` goes on after cuts that already fail, a write that one of the later cuts left is named
  as surviving, if it has a bearing.
- A report lists all the wrong writes of one stretch, however many there are. But if the restart
  repeats a write and then skips a restart point, it only lists the repeats, and the extra writes
  that came before one. A write that's merely made early, and no more often, isn't extra.
- If a loop makes the same write in several turns, each turn counts. The write is missed if it's
  made too few times, and only repeated if its statement runs too often.
- If the restart sees a half-written record but completes it before the run fails, no write is
  missed, so the one before the cut is named as surviving.
- The runs that try out a variable's bearing get twice `--max-steps`, unless the failure is that the
  steps ran out. A variable that makes one of them need more than that has a bearing.
- When later cuts are tried for a failure in `recover`, one only has to get to the end of that block
  within `--max-steps`, and its run may fail afterward. Bearing is tried with the values that the
  first such cut leaves, and a cut inside a write is only used if no other would get through.
  Variables whose changes cancel each other out may be passed over. A write that the restart has
  made, by the same statement to the same cell, isn't named as missed.

### Blame for typed cells
- A write to a typed cell is made at the last of its steps that ran. If a cut falls inside it and its
  cell holds the new value, it's made even if that's also the old value. A torn write that has no
  bearing counts as not made, and so does one that `--max-steps` stops.
- A torn write that has a bearing is always named, whichever cut tore it. It has one even if the old
  value would fail in the same way, and only the new one wouldn't, so a torn flag is named beside the
  write that it let repeat. Its statement then gets no other blame, and a later write isn't called
  changed, since that's likely to be the tear's doing.
- Tears that only have a bearing together are named if no tear has one alone. If a torn value is torn
  again before it's read, only the later write is named.
