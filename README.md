# powercut

A device such as a flight recorder can lose power in the middle of any update, and then a record may
be doubled, lost or left half written. `powercut` finds those mistakes in a design before you build it.

You sketch the device's bookkeeping as a short script, in a language that has lasting memory, which
survives a power cut, and working memory, which doesn't. `powercut` runs the script normally, and then
again with a cut at each step. It reports each run that goes wrong, the write that's to blame, and the
cuts that reproduce it.

## Getting started

Build the command from the project's top folder, and put it on your path:

    stet build -o tmp/powercut
    PATH="$PWD/tmp:$PATH"

This script is examples/doubled.power:

    # Appends a reading to the log. A cut just after the count goes up repeats the append.
    lasting log[4]
    lasting count

    log[count] = 1200
    count += 1
    checkpoint
    assert count == 1, "one reading, one record"

### Checking a script

`powercut check` tries every cut, and finds the one that doubles the record:

    $ powercut check examples/doubled.power
    The normal run takes 4 steps.

    FAILED with --cuts 2: broken assertion at line 8, `assert count == 1`: one reading, one record
      power cut after step 2 (line 6); restart at line 5
      repeated write: line 6, `count += 1`
        wrote count = 1 at step 2, and then count = 2 at step 2 after cut 1
      replay: powercut run examples/doubled.power --cuts 2

    FAILED: 1 of 5 runs with cuts

The power went after `count += 1` and before the checkpoint. So the script restarted from its top, and
counted the reading again.

### Replaying a failure

Each failure comes with a replay command, which makes the same cuts and shows every step:

    $ powercut run examples/doubled.power --cuts 2
    step  line  statement          effect
       1     5  log[count] = 1200  log[0] = 1200 (lasting)
       2     6  count += 1         count = 1 (lasting)
    ----  power cut after step 2 (line 6); restart at line 5
       1     5  log[count] = 1200  log[1] = 1200 (lasting)
       2     6  count += 1         count = 2 (lasting)
       3     7  checkpoint         restart point saved
             8  assert count == 1  STOPPED

    Lasting memory: log[0] = 1200, log[1] = 1200, count = 2

    FAILED with --cuts 2: broken assertion at line 8, `assert count == 1`: one reading, one record
      power cut after step 2 (line 6); restart at line 5
      repeated write: line 6, `count += 1`
        wrote count = 1 at step 2, and then count = 2 at step 2 after cut 1

To mend this script, put its two writes inside `task { … }`, which makes both of them or neither.

### More examples

| Script in examples/ | What it shows |
|-|-|
| torn.power | A cut between a record and its checksum leaves the record half written. |
| erased.power | A task stores a reading that the cut has erased from working memory. |
| repair.power | A repair survives any one cut, but fails with `--recovery-cuts 1`. |
| safe.power | A recorder that writes each record in one task survives any number of cuts. |
| split.power | A cut between the two bytes of a count tears it. |
| slots.power | A count that's kept in two slots survives any number of cuts, with no task. |

## The language

| Syntax | Meaning |
|-|-|
| `lasting n`, `lasting n = 5` | A number that survives cuts. It has its first value, or 0, before the first run. |
| `lasting log[8]`, `lasting a = [1, 2]` | A lasting array, indexed from 0. |
| `lasting boots may differ` | A lasting variable that needn't end as it does in the normal run. |
| `lasting n: u16 = 255`, `lasting log[8]: i32 high first` | A lasting number or array with a type, which is stored a byte at a time. |
| `working w`, `working buffer[4]` | Working memory. It starts as 0, and a cut sets it to 0. |
| `working w = n + 1` | A declaration and an ordinary assignment. |
| `n = e`, `n += e`, `log[i] -= e` | A write. A cut can only split one to a typed cell, outside a task. |
| `if e { … } else if e { … } else { … }`, `while e { … }` | Any number but 0 is true. |
| `assert e`, `assert e, "message"` | The run fails here if `e` is 0. |
| `checkpoint` | Saves the restart point. It saves no working memory. |
| `task name { … }` | Makes all of its lasting writes or none. If it's cut, it restarts from its top, and once it has committed, the restart point is after it. The name is optional. It can't hold a task or a checkpoint. |
| `recover { … }` | Runs after each cut, before the script goes on from its restart point. Assert here that every record is whole. It may hold tasks, which leave the restart point alone, but no checkpoint. |

Numbers have 64 bits. From loosest to tightest, the operators are `or`, `and`, `not`, the
comparisons (`== != < <= > >=`), `+ -` and `* / %`. `true` is 1 and `false` is 0. A statement ends
at a line break or `;`, and `#` starts a comment. Declare variables before use, outside all blocks.

### Steps and restarts

A **step** is a write, an assertion, a test of a condition, a checkpoint, or a task's start or end.
The first restart point is the top of the script. A cut can follow the very last step, so end with a
checkpoint or a task if the last writes mustn't be repeated.

### Types and torn writes

The types are `u8`, `u16` and `u32`, which are unsigned, and `i8`, `i16`, `i32` and `i64`, in two's
complement. Arithmetic keeps its 64 bits, but a first value that doesn't fit makes a bad script, and
storing one fails the run before any byte is written.

Bytes are written lowest first, unless `high first` follows the type. Inside a task, a write is one step.
Outside a task, in `recover` too, a write to a typed cell takes a step for each byte, even one that
doesn't change. Its index and value are worked out once, before the first.

A cut leaves the bytes already written and the rest as they were, and the restart reads whatever number
they make. If that's neither the old value nor the new, the write is **torn**. A single byte is never
split, so a `u8` or an `i8` can't be torn. A record of several writes that a cut falls between, as in
torn.power, is called **half written** here.

## Commands

| Command or option | What it does |
|-|-|
| `powercut check FILE` | Tries one cut before each step, and one after the last. |
| `… --recovery-cuts N` | Follows each cut that passes with up to N more, at any step of the restarted run. If more cuts lead to no new state, it says that the script survives any number. |
| `… --max-runs N` | Makes a run with recovery cuts only if the count of runs with cuts stays within N. Every single cut is tried, even past N. N is at least 1, and the default is 1,000,000. |
| `… --all` | Describes every failure. Otherwise those with one cause are described once. Wrong endings only have one cause if the same variables are wrong. |
| `powercut run FILE` | Runs the script once, and shows every step. |
| `… --cuts 3,1` | Cuts the power after 3 steps, and again 1 step into the restart. |
| `--max-steps N` | In both commands, fails a run that needs more than N steps without a cut. The default is 10,000. |
| `--set NAME=N`, `--set 'NAME[I]=N'` | In both commands, gives a lasting number, or one cell of a lasting array, the first value N. |

The exit code is 0 for a pass, 1 for a failure, 2 for a bad script or command line or a search that
stopped with no failure, and 3 if the output couldn't be written.

A search that stops at `--max-runs` never passes. If it has found failures, it reports them, and its
last line says that it stopped. If it hasn't, it prints no report, and its message gives the largest
`--recovery-cuts` that it finished.

### Trying other first values

Whether a write tears depends on the value that it starts from, so use `--set` to try others without
editing the script. split.power fails when its count starts at 255, but passes from 256:

    $ powercut check examples/split.power --set count=256
    The normal run takes 3 steps.
    PASSED: no failure in 4 runs with cuts

You can give several settings. Put quotes around one that has an index, to keep it from the shell:

    powercut run examples/slots.power --set live=1 --set 'count[1]=256' --cuts 2

`I` and `N` are whole decimal numbers, `N` may be negative, and there are no spaces. Each setting has
to name one lasting cell, and fit its type, or 64 bits if it has none. If a cell is set twice, the last
setting wins, but both have to be valid. A bad script is still bad, whatever is set.

The value takes the declared one's place in the normal run and in every run with cuts, and the variable
keeps its type and any `may differ`. A setting isn't a write, so it takes no step and is never blamed,
and a restart doesn't apply it again. A failure's replay command includes the settings.

## Reading a report

A run stops, and fails, as soon as an assertion breaks, an index is out of range, arithmetic overflows
or divides by zero, a value doesn't fit its type, or it runs out of steps. It also fails if it ends with
other lasting values than the normal run. The report says where the power went, and then names the first
lasting writes that went wrong:

| A write that's | Means that |
|-|-|
| repeated | the restart made it again, to a different effect |
| missed | it hadn't been made when the run ended or stopped |
| changed | it was made with another value or index, as when working memory was erased |
| extra | a run that passes doesn't make it |
| surviving | the restart went back to code that doesn't expect it yet |
| torn | a cut between its bytes left neither the old value nor the new |

The report may instead say that no lasting write is to blame. Erased working memory is the usual cause,
and the line about the cut shows what was erased. Choosing among several wrong writes is a best guess,
so replay a failure if its blame surprises you. [How blame is chosen](#how-blame-is-chosen) has the
rules and their limits.

## What's proved, and what's tested

How a script runs and whether it passes are proved, for any command that finishes. The proofs take the
language's rules from src/semantics.stet. Reading the script and the command line, choosing the write
to blame, and nearly all that's printed are only tested.

### Proved

Proved of each step:
- It does what the language's rules say, with exact arithmetic, and fails just when they say so.
- A cut erases all working memory and an unfinished task's writes, and leaves lasting memory and the
  restart point as they were.
- From a task's first step, lasting memory doesn't change until its commit. The commit makes all the
  writes that the task holds, and outside `recover`, moves the restart point on in the same step.
- A task's start puts the restart point at that start, and a checkpoint or a commit puts it just
  after itself. No other step moves it, and nor does a task in `recover`.
- A lasting write changes only its own cell, and only writes and commits change lasting memory.
- A type holds just the numbers that its bytes can make.

Proved of a setting, once its text has been read as a name, an index and a value:
- It's refused just if it doesn't name one lasting cell, or its value doesn't fit that cell's type.
- It changes the first value of its own cell, and nothing else in the script.

Proved of a whole run, with any cuts:
- It begins with each cell's first value, declared or set, and that value fits the cell's type.
- It follows the script, and each cut falls after just the number of steps that was asked for.
- No write or byte that's made outside a task is lost. A task that committed leaves all of its
  writes, and any other task leaves none.
- A cut inside a write leaves just the bytes written so far over the old value's other bytes, and
  changes no other lasting cell. The number that's left fits the type, if the old one did.
- Once a task outside `recover` has committed, only a loop in the script can lead back to it. A
  restart never does.
- It passes just when it finishes within `--max-steps`, with the normal run's lasting values, apart
  from those that may differ.

Proved of the commands:
- If `check` gives a verdict, it passes just when the script passes with no cut, and with every list
  of up to 1 + `--recovery-cuts` cuts. That includes the lists that it skips because it has tried one
  like them.
- Its search counts every single cut, and no run with recovery cuts takes the count past the limit.
  It only stops early once the count has reached that, and then `check` never passes. Any other search
  gets a verdict. If there's none, the script passes with as many recovery cuts as were finished.
- If it passes and says that the script survives any number of cuts, no list of any length fails.
- Each failure that `check` finds is real: `run` accepts the same cuts, and fails too.
- `check` finds all the failures that take just one cut. Of those that take more, it may skip some,
  but then it doesn't pass.
- The exit code is 0 for a report that passes and 1 for one that fails, unless it couldn't be
  written, and then it's 3.
- To find the write to blame, a failing run is lined up with one that passes. From where that begins,
  no part of the failing run is left out, and no part of either is used twice.

Checked as a script runs, with a panic if not:
- No task holds a task or a checkpoint, `recover` holds no checkpoint, and a task's end is only
  reached from its start. The parser refuses other scripts, which is only tested.

### Only tested

**Reading the input**
- Random scripts with every kind of statement, variable, type and operator are compared with an
  independent interpreter, in each run with up to two cuts and in the search with up to nine. That
  tests how a script is read, including how tightly operators bind and where each block leads, and
  that src/semantics.stet says what this page does.
- Tests check how the command line and a setting's text are read, that all the settings are applied in
  order, and that a refused one stops the command. Random scripts with settings are compared with the
  interpreter too.

**The search**
- Its limit is the one that `--max-runs` gave, and a search that fits it exactly isn't stopped. One that
  is stopped has found the same failures so far as it would without the limit.
- It recognizes a lasting memory that it has seen, so it counts no restart twice.

**What's printed**
- `run` shows the right steps and values.
- A report says PASSED or FAILED as the exit code does, lists the failures that were found and names
  the right fault. It keeps different faults apart, and endings that are wrong in different variables.
- A replay command prints the same failure again, with or without settings.
- Nothing panics, which would lose the report.

**Which write is blamed**
- On random scripts, each blame is true of the runs' steps. In a loop, a repeat is a write too many and
  a miss is one too few. A write that's called torn left that value, and is called nothing else.
- On random scripts, no cause goes unnamed in these cases. A failure has a blame if undoing the writes
  that its cuts left would prevent it, or if it's in `recover` and a later cut gets through. The last
  cut's tear is named if the run would pass with the old value or the new. A repeat hides no earlier
  extra write. A wrong ending always has a blame, and if one didn't, the report would say that it's a
  bug in powercut, and still give the failure and its cuts.
- On random scripts, a counter that makes no difference is never blamed, even if it's torn. The blame
  is the same in `check` and in `run`, with a tight `--max-steps`, wherever a cut falls inside a task,
  and with or without types if nothing is torn. A trial of a variable's bearing is only left out if it
  would show nothing.
- Only chosen scripts test that the missed write that `recover` waits for is the next one with a
  bearing, and that an unread tear isn't blamed. The same goes for tears that share a failure with other
  causes, and for a later cut that only gets through `recover` by tearing a write.

**Speed**
- A recovery cut that leads to no new run may take 5 times as long as the single cuts, and measures
  about 2. The same holds for a failure that has later cuts tried, against one just after `recover`.
- A stale lock on a loop without tasks may take 8 times as long as an assertion in its place, and
  measures about 3. slow/locks.sh times the locks at full size.
- The figures under [Time and memory](#time-and-memory) were measured by hand.

## How blame is chosen

The failing run is compared with a **passing run**. That's the normal one, or if there are several cuts,
the one with the longest start of them that passes.

A write is named whether it leads to the failure through a value, an index, or by deciding an `if` or a
`while`. But its variable has to have a **bearing**. It has one if the failure is about it, or if either
run ends otherwise when it's tried with the other's values of that variable. So a doubled `boots` isn't
blamed for what happens inside `if boots > 0`. A missed write also has a bearing if it makes a difference
once the other variables are mended. So the next field of a half-written record may be named, though the
failing run never reads it, and making it alone wouldn't help.

A tear alone isn't a failure. It's named if the run would end otherwise with the old value or the new in
its place, or if it's one of several causes, like a torn field of a half-written record. A torn value
that's overwritten before anything reads it is never blamed. For the other kinds of blame, a write is
one write however many bytes it has. If a cut falls inside it, it's made if its cell already holds the
new value, and not made if it still holds the old.

If a run stops or hangs in `recover` and none of that blames a write, the passing run's later cuts are
tried. If one would get through `recover`, that run's next write that changes a variable with a bearing
is named as missed, however many restart points lie between. So a flag that's set around a task is
blamed on the write that clears it.

### When no write is blamed

A report can say that no lasting write is to blame in three cases:
- The run stops or hangs outside `recover`, and no write with a bearing had gone wrong by then. A write
  that's only due past the next restart point isn't named, even if it would have helped.
- The failure is in `recover`, and no later cut of the passing run would get through it, as when
  `recover` rejects what the script means to leave.
- The failure is in `recover` after several cuts, and the passing run has no write with a bearing left
  that the restart hasn't already made.

### When the blame may mislead

- The report names the wrong writes in the first stretch between restart points that has any. So it may
  name an effect beside its cause, or leave out a second cause that comes later, such as a task that's
  skipped after a repeat. But a repeat is never named without an extra write that the restart made before
  it, if that has a bearing.
- Bearing is tried for a whole variable, and an array is one. So of two wrong writes to it, even to
  different cells, the harmless one may be named in place of the cause.
- In a loop that passes restart points, "missed" and "extra" are about one turn, and the other run may
  make that write in another.
- A torn value that's still there when the run stops may be the only blame, though nothing read it, if
  it would matter once the other writes were mended. The write that stopped the run then isn't named.
- A missed write that's found by trying later cuts is only the next one. It may take more to get through
  `recover`, and a variable that only matters at a still later cut may be passed over.
- For those cuts, `recover` is tried once on each memory, which is known by a 64-bit hash. A clash is
  most unlikely, and could only change the blame.

## Time and memory

Time grows with the square of the steps. These were measured on scripts of nearly 10,000 steps, and a
slower machine may take twice as long:

| The check | Seconds |
|-|-|
| passes | 5 |
| passes, with recovery cuts that lead to no new run | 10 |
| fails at thousands of cuts, and `recover` does little or nothing | 10 to 30 |
| fails at thousands of cuts in a `recover` that sums the log, and then asserts that a flag is clear | 112 |
| hangs at thousands of cuts in a `recover` that waits by `while busy and n >= 0 { i += 1 }` | 101 |
| hangs on a stale lock at thousands of cuts, in a script with five variables | 55 |
| hangs on that lock in `recover`, and does its work in tasks | 90 |

The rows for 112 and 101 seconds are for 1,990 tasks inside a `busy` flag, and took about half as long
on a faster machine. A `recover` that does more work takes longer still.

Each variable that's considered for blame can cost a few more runs for each failure, so a failure that
hundreds of variables feed is slow to explain. If a run hangs, every variable in any test may be
considered. To explain a failure in `recover`, even `run` may try that block after every later cut, which
can take a second or so.

Each run with recovery cuts costs about twice as much as one with a single cut. So a million of them take
8 seconds for a script of 18 steps, and can take half an hour for one of 10,000.

`--max-runs` limits runs, and nothing limits memory, which grows in two ways:
- With `--recovery-cuts`, the search keeps a copy of each different lasting memory that a cut leaves,
  and the cuts of each run. So it grows with the runs times the lasting cells that aren't 0, first
  values included, at some 24 bytes a cell. A million runs of a script with 20 such cells take 0.8 GB,
  and 2,000 different memories that each hold a table of 20,000 take 1 GB. For a script with many
  cells, lower `--max-runs`: a million memories of 1,000 cells would take 24 GB.
- A run keeps every step, so an endless loop takes some 55 MB for each million steps that
  `--max-steps` allows, and can take a few times that while it's being explained.

## Working on the code

A change has to pass `stet prove --thorough` and `stet test --thorough --scripts`. NOTES.md has the rules
that must always hold, and the finer ones that this page leaves out. Each file in src/ begins by saying
what it's for, and these are the places to start:

| To see | Read |
|-|-|
| what the commands do, and how they word it | main.stet, commands.stet and reports.stet |
| how a script is read and run | parser.stet, machines.stet and runs.stet |
| which cuts are tried, and whether a run passes | search.stet and verdicts.stet |
| the order in which blame is looked for | diagnoses.stet, and then comparisons.stet |
| whether a variable has a bearing | trials.stet |
| the tests of whole commands, and of blame | command_tests/ and blame_tests/ |

src/semantics.stet, the other spec functions and the interpreter in src/model.tests are kept apart from
the code that they check, however alike they look, so that one slip can't change both.
