// Finds the write that a failure in `recover` was waiting for, however far off it is. What
// `recover` does depends only on lasting memory, so it's run by itself: on what each later cut
// would leave until one gets through, and then on mixtures of that and what the failing run had.
import splitmix
import ./failures { Failure }
import ./machines { Machine }
import ./memory { Cell, Entry, Memory }
import ./runs { Run, Step, StepLimit, Stop }
import ./scripts { Script, StatementId, VariableId }
import ./stretches { stretches }
import ./verdicts { Baseline }
import ./writes { Write, WriteTracker, writes_by_section }

// What's known of a script's `recover` block. A check's failures share it, since thousands of them
// may ask about the same later cuts.
pub type Recoveries {
  baseline: read Baseline,
  first_values: Memory,
  // The variables that `recover` may read. No others need to be followed.
  inputs: Set<VariableId>,
  // Whether it gets through, by the digest of each memory that has been tried.
  gets_through: Map<u64, Bool> = Map(),
}

pub fn Recoveries.new(baseline: Baseline) -> Recoveries {
  script = baseline.script
  Recoveries {
    baseline,
    first_values: Machine(script).lasting,
    inputs: script.loaded_in_recovery(),
  }
}

// Returns the passing run's next write that changes a variable with a bearing, if a later cut of
// that run would get through `recover`.
pub fn Recoveries.missed_write(edit self, failure: Failure, passing: Run) -> Write? {
  failing = failure.run

  // If `--cuts` goes on after cuts that already fail, the run may be further on than they are.
  shared = passing.cuts.size
  stretch = stretches(failing, passing, failing.cuts[shared].section).last()
    else panic("there's always a stretch")
  start = max(failing.kept_steps(shared), passing.section_end(stretch.passing.first - 1))
  later = try @first_recoverable(passing, start)
  left = @storage_after(failing.steps[..failing.steps.size - failing.steps_since_cut]).memory
  variables = failure.suspects.intersection(@inputs)

  // A write that the restart has made isn't missed.
  made = Set.of(
    writes_by_section(failing, variables)[stretch.failing.first..]
      .join([])
      .filter(write => write.step.cuts_before > shared)
      .map(write => (write.step.statement, write.entry.cell))
  )

  var next = List<Write>(), changed = Set<VariableId>()
  for write in writes_by_section(passing, variables).join([]) {
    Entry { cell, value } = write.entry
    if write.position >= start
        and value != left.get(cell)
        and not made.has((write.step.statement, cell))
        and changed.add(cell.variable) {
      next.push(write)
    }
  }

  mixer = Mixer {
    script: failure.trial_script(),
    max_steps: failure.trial_limit(),
    failure,
    left,
    later,
    differing: differing_cells(left, later),
  }

  mixer.first_with_bearing(next) else mixer.first_with_joint_bearing(next)
}

// Returns what's left by the first cut from this position on that would get through `recover`. A
// cut inside a write may only get through thanks to a torn value, so that's the last resort.
fn Recoveries.first_recoverable(edit self, run: Run, start: Int) -> Memory? {
  var storage = @storage_after(run.steps[..start]), torn: Memory? = none
  for position in start..=run.steps.size {
    if @is_recoverable(storage) {
      if position == 0 or run.steps[position - 1].ends_statement { return take storage.memory }
      if torn is none { torn = storage.memory }
    }

    if run.steps.get(position) is some(step) { storage.follow(position, step, @inputs) }
  }

  torn
}

fn Recoveries.is_recoverable(edit self, storage: Storage) -> Bool {
  @gets_through.get_or_insert_by(
    storage.digest,
    () => recover(@baseline.script, copy storage.memory, @baseline.max_steps).stop is none,
  )
}

fn Recoveries.storage_after(self, steps: [Step]) -> Storage {
  var storage = Storage { memory: @first_values }
  for position, step in steps { storage.follow(position, step, @inputs) }
  storage
}

// Runs just the `recover` block, and keeps none of its steps. If only one statement is of interest,
// it ends once it's past that, and outside any loop that could lead back.
fn recover(
  script: Script,
  take lasting: Memory,
  max_steps: StepLimit,
  until: StatementId? = none,
) -> Run {
  var machine = Machine.restarted_with(script, lasting), steps = 0, tests_in_a_row = 0
  while machine.is_recovering and machine.next is some(statement) {
    is_past = until is some(last) and Int(statement) > Int(last)
    if is_past and script.statements[statement].guard is none { break }

    // If a test comes around again with nothing written, it always will.
    if steps == max_steps or tests_in_a_row > script.statements.size {
      return Run { machine, stop: Stop { statement, fault: :out_of_steps } }
    }

    effect = machine.step(script) catch fault {
      return Run { machine, stop: Stop { statement, fault } }
    }

    steps += 1
    tests_in_a_row = if effect is :tested(_) { tests_in_a_row + 1 } else { 0 }
  }

  Run { machine }
}

// Follows a run's writes to some variables. `memory` is what a cut would leave in them. `digest` is
// a hash of how that differs from their first values, as a copy of each memory could take
// gigabytes.
type Storage { memory: Memory, digest: u64 = 0, tracker: WriteTracker = WriteTracker() }

fn Storage.follow(edit self, position: Int, step: Step, variables: Set<VariableId>) {
  @tracker.follow(position, step, variables, write => {
    Entry { cell, value } = write.entry
    @digest = @digest -% hash(cell, @memory.get(cell)) +% hash(cell, value)
    @memory.set(cell, value)
  })
}

fn hash(cell: Cell, value: Int) -> u64 {
  var state: u64 = 0
  for part in [Int(cell.variable), cell.index, value] {
    state = splitmix.mix(state +% splitmix.increment +% u64.wrap(part))
  }

  state
}

fn differing_cells(one: Memory, other: Memory) -> List<Cell> {
  one.written.filter_map((cell, value) => if value != other.get(cell) { cell } else { none })
    + other.written.keys().filter(cell => not one.written.has(cell))
}

// Tries `recover` on mixtures of what the failing run's last cut `left`, and what a `later` one
// that gets through would.
type Mixer {
  script: Script,
  max_steps: StepLimit,
  failure: read Failure,
  left: read Memory,
  later: read Memory,
  differing: List<Cell>,
}

// How `recover` goes on a mixture. Another fault may only mean that the mixture makes no sense, so
// it shows no bearing by itself.
type MixtureResult = gets_through | fails_alike | fails_otherwise

// Variables are only tried in groups if there are more than this. That takes far fewer trials, but
// may pass over some that cancel each other out.
const most_tried_singly = 4

// Returns the first write whose variable makes all the difference, at one cut or the other.
fn Mixer.first_with_bearing(self, writes: [Write]) -> Write? {
  if writes.size <= most_tried_singly {
    return writes.first_where(
      write => @spoiled([write]) == :fails_alike or @mended([write]) == :gets_through
    )
  }

  half = writes.size / 2
  (early, late) = (writes[..half], writes[half..])
  are_idle = @spoiled(early) == :gets_through and @mended(early) == :fails_alike
  (if are_idle { none } else { @first_with_bearing(early) }) else @first_with_bearing(late)
}

// Several may have a bearing together, though none has alone. This returns one that makes a
// difference once those before it are mended.
fn Mixer.first_with_joint_bearing(self, writes: [Write]) -> Write? {
  counts = List.filled_by(writes.size, index => index + 1)
  writes.get(counts.partition_point(count => @mended(writes[..count]) == :fails_alike))
}

fn Mixer.mended(self, writes: [Write]) -> MixtureResult { @try_mixture(@left, @later, writes) }

fn Mixer.spoiled(self, writes: [Write]) -> MixtureResult { @try_mixture(@later, @left, writes) }

// Tries one memory with the other's values of the variables that these writes change.
fn Mixer.try_mixture(self, borrower: Memory, lender: Memory, writes: [Write]) -> MixtureResult {
  variables = Set.of(writes.map(write => write.entry.cell.variable))
  var mixed = borrower
  for cell in @differing {
    if variables.has(cell.variable) { mixed.set(cell, lender.get(cell)) }
  }

  until = if @failure.run.is_out_of_steps() { none } else { @failure.run.stop?.statement }
  run = recover(@script, mixed, @max_steps, until)
  if run.stop is none { return :gets_through }
  if @failure.recurs_in(run) { :fails_alike } else { :fails_otherwise }
}
