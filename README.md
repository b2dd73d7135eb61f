# powercut

Sketch a device's bookkeeping in a small language with lasting and working memory. `powercut` runs
the script normally, and then again with a power cut at each step. It reports broken assertions and
wrong endings, the write that the restart repeated or missed, and the cuts that reproduce it.

    stet build -o tmp/powercut
    PATH="$PWD/tmp:$PATH"

This is examples/doubled.power:

    # Appends a reading to the log. A cut just after the count goes up repeats the append.
    lasting log[4]
    lasting count

    log[count] = 1200
    count += 1
    checkpoint
    assert count == 1, "one reading, one record"

Checking it finds the cut that doubles the record:

    $ powercut check examples/doubled.power
    The normal run takes 4 steps.

    FAILED with --cuts 2: broken assertion at line 8, `assert count == 1`: one reading, one record
      power cut after step 2 (line 6); restart at line 5
      repeated write: line 6, `count += 1`
        wrote count = 1 at step 2, and then count = 2 at step 2 after cut 1
      replay: powercut run examples/doubled.power --cuts 2

    FAILED: 1 of 5 runs with cuts

The other scripts in examples/ show a torn record, a reading that's erased, a repair that can't be
interrupted, and a recorder that's safe. split.power has a count that's torn between its bytes, and
slots.power keeps one that survives.

## Commands

| Command | What it does |
|-|-|
| `powercut check FILE` | Tries one cut before each step, and one after the last. |
| `… --recovery-cuts N` | Follows each cut that passes with up to N more, at any step of the restarted run. If more cuts lead to no new state, it says that the script survives any number. |
| `… --max-runs N` | Makes a run with recovery cuts only if the count of runs with cuts stays within N. Every single cut is tried, even past N. N is at least 1, and the default is 1,000,000. |
| `… --all` | Describes every failure. Otherwise those with one cause are described once. Wrong endings only have one cause if the same variables are wrong. |
| `powercut run FILE` | Runs the script once, and shows every step. |
| `… --cuts 3,1` | Cuts the power after 3 steps, and again 1 step into the restart. |
| `--max-steps N` | For both: a run fails if it needs more than N steps without a cut. The default is 10,000. |
| `--set NAME=N`, `--set 'NAME[I]=N'` | For both: gives a lasting number, or one cell of a lasting array, the first value N. |

Whether a write tears depends on the value that it starts from, so use `--set` to try others without
editing the script:

    powercut check log.power --set count=255
    powercut run log.power --set count=255 --set 'log[2]=-40' --cuts 3

`I` and `N` are whole decimal numbers, `N` may be negative, and there are no spaces. The value takes
the declared one's place in the normal run and in every run with cuts, and the variable keeps its type
and any `may differ`. A setting isn't a write, so it takes no step and is never blamed, and a restart
doesn't apply it again. If a cell is set twice, the last setting wins, but each has to be valid: it
has to name one lasting cell, and fit its type, or 64 bits if it has none. A bad script is still bad,
whatever is set. A failure's replay command includes the settings.

A search that stops at `--max-runs` never passes. If it has found failures, it reports them, and its
last line says that it stopped. If it hasn't, it prints no report, and its message gives the largest
`--recovery-cuts` that it finished.

The exit code is 0 for a pass, 1 for a failure, 2 for a bad script or command line or a search that
stopped with no failure, and 3 if the output couldn't be written.

## Time and memory

Time grows with the square of the steps. These were measured on scripts of nearly 10,000 steps, and a
slower machine may take twice as long:

| The check | Seconds |
|-|-|
| passes | 5 |
| passes, with recovery cuts that lead to no new run | 10 |
| fails at thousands of cuts | 10 to 30 |
| hangs on a stale lock at thousands of cuts, in a script with five variables | 55 |
| the same, if it waits in `recover` and does its work in tasks | 90 |

Each variable that's considered for blame can cost a few more runs for each failure, so a failure that
hundreds of variables feed is slow to explain. If a run hangs, every variable in any test may be
considered. Each run with recovery cuts costs about twice as much as one with a single cut, so a
million of them take 8 seconds for a script of 18 steps, and can take half an hour for one of 10,000.
To explain a failure in `recover`, even `run` may try that block after every later cut, which can take
a second or so.

`--max-runs` limits runs, and nothing limits memory, which grows in two ways:
- With `--recovery-cuts`, the search keeps a copy of each different lasting memory that a cut leaves,
  and the cuts of each run. So it grows with the runs times the lasting cells that aren't 0, first
  values included, at some 24 bytes a cell. A million runs of a script with 20 such cells take 0.8 GB,
  and 2,000 different memories that each hold a table of 20,000 take 1 GB. For a script with many
  cells, lower `--max-runs`: a million memories of 1,000 cells would take 24 GB.
- A run keeps every step, so an endless loop takes some 55 MB for each million steps that
  `--max-steps` allows, and can take a few times that while it's being explained.

## The language

| Write | Meaning |
|-|-|
| `lasting n`, `lasting n = 5` | A number that survives cuts. It has its first value, or 0, before the first run. |
| `lasting log[8]`, `lasting a = [1, 2]` | A lasting array, indexed from 0. |
| `lasting boots may differ` | A lasting variable that needn't end as it does in the normal run. |
| `lasting n: u16 = 255`, `lasting log[8]: i32 high first` | A lasting number or array with a type, which is stored a byte at a time. |
| `working w`, `working buffer[4]` | Working memory. It starts as 0, and a cut sets it to 0. |
| `working w = n + 1` | A declaration and an ordinary assignment. |
| `n = e`, `n += e`, `log[i] -= e` | A write. A cut can only split one to a typed cell, outside a task. |
| `if e { … } else if e { … } else { … }`, `while e { … }` | Any number but 0 is true. |
| `assert e`, `assert e, "message"` | The run fails here if `e` is 0. |
| `checkpoint` | Saves the restart point. It saves no working memory. |
| `task name { … }` | Makes all of its lasting writes or none. If it's cut, it restarts from its top, and once it has committed, the restart point is after it. The name is optional. |
| `recover { … }` | Runs after each cut, before the script goes on from its restart point. Assert here that no record is torn. It may hold tasks, which leave the restart point alone. |

Numbers have 64 bits. From loosest to tightest, the operators are `or`, `and`, `not`, the
comparisons (`== != < <= > >=`), `+ -` and `* / %`. `true` is 1 and `false` is 0. A statement ends
at a line break or `;`, and `#` starts a comment. Declare variables before use, outside all blocks.

A **step** is a write, an assertion, a test of a condition, a checkpoint, or a task's start or end.
The first restart point is the top of the script. A cut can follow the very last step, so end with a
checkpoint or a task if the last writes mustn't be repeated.

The **types** are `u8`, `u16` and `u32`, which are unsigned, and `i8`, `i16`, `i32` and `i64`, in
two's complement. Bytes are written lowest first, unless `high first` follows the type. Outside a
task, in `recover` too, a write to a typed cell takes a step for each byte, even one that doesn't
change. Its index and value are worked out once, before the first. A cut leaves the bytes already
written and the rest as they were, and the restart reads whatever number they make. A single byte is
never split, so a `u8` or an `i8` can't be torn. Inside a task, a write is one step. Arithmetic keeps
its 64 bits, but a first value that doesn't fit makes a bad script, and storing one fails the run
before any byte is written.

A run **fails** if an assertion breaks, an index is out of range, arithmetic overflows or divides
by zero, a value doesn't fit its type, it runs out of steps, or it ends with other lasting values
than the normal run. The report then names the first lasting writes that went wrong:

| A write that's | Means that |
|-|-|
| repeated | the restart made it again, to a different effect |
| missed | it hadn't been made when the run ended or stopped |
| changed | it was made with another value or index, as when working memory was erased |
| extra | a run that passes doesn't make it |
| surviving | the restart went back to code that doesn't expect it yet |
| torn | a cut between its bytes left neither the old value nor the new |

A write is named whether it leads to the failure through a value, an index, or by deciding an `if` or
a `while`. But its variable has to have a bearing: the failure is about it, or the run ends otherwise
when it's tried with that variable's values from a run that passes, or the other way around. So a
doubled `boots` isn't blamed for what happens inside `if boots > 0`. A missed write also has a bearing
if it makes a difference once the other variables are mended. So the next field of a half-written
record may be named, though the failing run never reads it, and making it alone wouldn't help.

If a run stops or hangs in `recover` and none of that blames a write, the later cuts of the passing run
are tried. If one would get through `recover`, that run's next write that changes a variable with a
bearing is named as missed, however many restart points lie between. So a flag that's set around a task
is blamed on the write that clears it. The passing run is the normal one, or with several cuts, the one
with the longest start of them that passes.

A report can still say that **no lasting write is to blame** if:
- the failure is in `recover`, and no later cut of the passing run would get through it, as when
  `recover` rejects what the script means to leave.
- the run stops or hangs outside `recover`, and no write with a bearing had gone wrong by then. Erased
  working memory is the usual cause. A write that's only due past the next restart point isn't named,
  even if it would have helped.
- there are several cuts and the failure is in `recover`, but the passing run has no write with a
  bearing left that the restart hasn't already made.

A tear alone isn't a failure. It's named if the run would end otherwise with the old value or the new
in its place, or if it's one of several causes, like a torn field of a record that's half written.
A torn value that's overwritten before anything reads it is never blamed. For the other kinds of
blame, a write is one write however many bytes it has. If a cut falls inside it, it's made if its
cell already holds the new value, and not made if it still holds the old.

Choosing among several wrong writes is a best guess, and `powercut run` shows all the steps.
- The report names those in the first stretch between restart points that has any. So it may name an
  effect beside its cause, or leave out a second cause that comes later, such as a task that's skipped
  after a repeat. But a repeat is never named without an extra write that the restart made before it,
  if that has a bearing.
- A missed write that's found by trying later cuts is only the next one. It may take more to get
  through `recover`, and a variable that only matters at a still later cut may be passed over.
- Bearing is tried for a whole variable, and an array is one. So of two wrong writes to it, even to
  different cells, the harmless one may be named in place of the cause.
- A torn value that's still there when the run stops may be the only blame, though nothing read it, if
  it would matter once the other writes were mended. The write that stopped the run then isn't named.
- In a loop that passes restart points, "missed" and "extra" are about one turn, and the other run may
  make that write in another.

## What's proved, and what's tested

The proofs cover how a script runs and whether it passes, in any command that finishes. They take
the language's rules from src/semantics.stet. Reading the script and the command line, choosing the
write to blame, and nearly all that's printed are only tested.

Proved of each step:
- It does what the language's rules say, with exact arithmetic, and fails just when they say so.
- A cut erases all working memory and an unfinished task's writes, and leaves lasting memory and the
  restart point as they were.
- From a task's first step, lasting memory doesn't change until its commit. The commit makes all the
  writes that the task holds, and outside `recover`, moves the restart point on in the same step.
- A task's start puts the restart point at that start, and a checkpoint or a commit puts it just
  after itself. No other step moves it, and nor does a task in `recover`.
- A lasting write changes only its own cell, and only writes and commits change lasting memory.
- A type holds just the numbers that its bytes can make.

Proved of a setting, once its text has been read as a name, an index and a value:
- It's refused just if it doesn't name one lasting cell, or its value doesn't fit that cell's type.
- It changes the first value of its own cell, and nothing else in the script.

Proved of a whole run, with any cuts:
- It begins with each cell's first value, declared or set, and that value fits the cell's type.
- It follows the script, and each cut falls after just the number of steps that was asked for.
- No write or byte that's made outside a task is lost. A task that committed leaves all of its
  writes, and any other task leaves none.
- A cut inside a write leaves just the bytes written so far over the old value's other bytes, and
  changes no other lasting cell. The number that's left fits the type, if the old one did.
- Once a task outside `recover` has committed, only a loop in the script can lead back to it. A
  restart never does.
- It passes just when it finishes within `--max-steps`, with the normal run's lasting values, apart
  from those that may differ.

Proved of the commands:
- If `check` gives a verdict, it passes just when the script passes with no cut, and with every list
  of up to 1 + `--recovery-cuts` cuts. That includes the lists that it skips because it has tried one
  like them.
- Its search counts every single cut, and no run with recovery cuts takes the count past the limit.
  It only stops early once the count has reached that, and then `check` never passes. Any other search
  gets a verdict. If there's none, the script passes with as many recovery cuts as were finished.
- If it passes and says that the script survives any number of cuts, no list of any length fails.
- Each failure that `check` finds is real: `run` accepts the same cuts, and fails too.
- `check` finds all the failures that take just one cut. Of those that take more, it may skip some,
  but then it doesn't pass.
- The exit code is 0 for a report that passes and 1 for one that fails, unless it couldn't be
  written, and then it's 3.
- To find the write to blame, a failing run is lined up with one that passes. From where that begins,
  no part of the failing run is left out, and no part of either is used twice.

Checked as a script runs, with a panic if not:
- No task holds a task or a checkpoint, `recover` holds no checkpoint, and a task's end is only
  reached from its start. The parser refuses other scripts, which is only tested.

Only tested:
- Reading a script, which includes how tightly operators bind and where each `if`, `while` and block
  leads. Also, that src/semantics.stet says what this page does. Random scripts with every kind of
  statement, variable, type and operator are compared with an independent interpreter: each run with
  up to two cuts, and the search with up to nine.
- Reading a setting's text, that all the settings are applied, in order, so that the last wins, and
  that a refused one stops the command. Random scripts with settings are compared with the
  interpreter too, and their failures replayed.
- Reading the command line, the steps and values that `run` shows, and the words of a report: that it
  says PASSED or FAILED as the exit code does, lists the failures that were found, names the right
  fault, keeps apart different faults and endings that are wrong in different variables, and has a
  replay command that prints the same failure again.
- That the limit is the one that `--max-runs` gave, that a search which fits it exactly isn't stopped,
  and that one which is stopped has found the same failures so far as it would without the limit.
- Which write is blamed. On random scripts, each blame is checked against the runs' steps, a failure
  has a blame if undoing the writes that its cuts left would prevent it, and a counter that makes no
  difference is never blamed. In random loops, a repeat is a write too many and a miss one too few.
  A repeat hides no earlier extra write. A tight `--max-steps` changes no blame, and nor does where a
  cut falls inside a task. If the interpreter says that a cut fails in `recover` and a later one gets
  through, a write is blamed, and it's the same in `check` as in `run`. That it's the next one with a
  bearing is tested on chosen scripts. `recover` is tried once for each memory, which is known by a
  64-bit hash. A clash is most unlikely, and could only change the blame.
- Which tears are blamed. On random scripts, a write that's called torn left that value and is called
  nothing else, and the last cut's tear is named if the run would pass with the old value or the new.
  A harmless counter isn't blamed for being torn, and where nothing is torn, types change no blame.
  That an unread tear isn't blamed, tears that share a failure with other causes, and a later cut that
  only gets through `recover` by tearing a write, are tested on chosen scripts.
- That a trial of a variable's bearing is only left out if it would show nothing.
- That the search recognizes a lasting memory that it has seen, so that it counts no restart twice.
- That a recovery cut which leads to no new run takes at most 5 times as long as the single cuts,
  and a stale lock on a loop without tasks at most 8 times as long as an assertion in its place. They
  measure about 2 and 3. slow/locks.sh times the locks at full size. A failure that has later cuts
  tried may take 5 times as long as one just after `recover`, and measures about 2. The seconds and the
  memory above were measured by hand.
- That some write always explains a wrong ending. If none did, the report would say that it's a bug
  in powercut, and still give the failure and its cuts.
- That nothing panics, which would lose the report.
