// Finds the write that a failure in `recover` was waiting for, however far off it is. What
// `recover` does depends only on lasting memory, so it's run by itself: on what each later cut
// would leave until one gets through, and then on mixtures of that and what the failing run had.
import ./machines { Machine }
import ./memory { Entry, Memory }
import ./runs { Run, Step, StepLimit, Stop }
import ./scripts { Script, VariableId }
import ./stretches { stretches }
import ./trials { end_alike, kept_steps, step_limit, trial_script }
import ./verdicts { Baseline, Symptom }
import ./writes { Write, writes_by_section }

// Returns the passing run's next write that changes a variable with a bearing, if a later cut of
// that run would get through `recover`.
pub fn awaited_write(
  baseline: Baseline,
  passing: Run,
  failing: Run,
  symptom: Symptom,
  suspects: Set<VariableId>,
) -> Write? {
  // If `--cuts` goes on after cuts that already fail, the run may be further on than they are.
  shared = passing.cuts.size
  stretch = stretches(failing, passing, failing.cuts[shared].section).last()
    else panic("there's always a stretch")
  start = max(kept_steps(failing, shared), passing.section_end(stretch.passing.first - 1))
  later = try first_recoverable(baseline, passing, start)
  left = Storage.after(
    baseline.script,
    failing.steps[..failing.steps.size - failing.steps_since_cut],
  ).memory

  // A write that the restart has made isn't missed.
  made = Set.of(
    writes_by_section(failing, suspects)[stretch.failing.first..]
      .join([])
      .filter(write => write.step.cuts_before > shared)
      .map(write => (write.step.statement, write.entry.cell))
  )

  var next = List<Write>(), changed = Set<VariableId>()
  for write in writes_by_section(passing, suspects).join([]) {
    Entry { cell, value } = write.entry
    if write.position >= start
        and value != left.get(cell)
        and not made.has((write.step.statement, cell))
        and changed.add(cell.variable) {
      next.push(write)
    }
  }

  mixer = Mixer {
    script: trial_script(baseline, failing),
    max_steps: step_limit(baseline, symptom),
    failing,
    symptom,
    left,
    later,
  }

  mixer.first_with_bearing(next) else mixer.first_with_joint_bearing(next)
}

// Returns what's left by the first cut from this position on that would get through `recover`. A
// cut inside a write may only get through thanks to a torn value, so that's the last resort.
fn first_recoverable(baseline: Baseline, run: Run, start: Int) -> Memory? {
  var storage = Storage.after(baseline.script, run.steps[..start]), torn: Memory? = none
  for position in start..=run.steps.size {
    if recover(baseline.script, storage.memory, baseline.max_steps).stop is none {
      if position == 0 or run.steps[position - 1].ends_statement { return take storage.memory }
      if torn is none { torn = storage.memory }
    }

    if run.steps.get(position) is some(step) { storage.follow(step) }
  }

  torn
}

// Runs just the `recover` block, and keeps none of its steps.
fn recover(script: Script, take lasting: Memory, max_steps: StepLimit) -> Run {
  var machine = Machine.restarted_with(script, lasting), steps = 0
  while machine.is_recovering and machine.next is some(statement) {
    if steps == max_steps {
      return Run { machine, stop: Stop { statement, fault: :out_of_steps } }
    }

    _ = machine.step(script) catch fault { return Run { machine, stop: Stop { statement, fault } } }
    steps += 1
  }

  Run { machine }
}

// Follows a run's steps. `memory` is what a cut would leave.
type Storage { memory: Memory, held: List<Entry> = [] }

fn Storage.after(script: Script, steps: [Step]) -> Storage {
  var storage = Storage { memory: Machine(script).lasting }
  for step in steps { storage.follow(step) }
  storage
}

fn Storage.follow(edit self, step: Step) {
  match step.effect {
    :wrote_lasting(entry) => @memory.set(entry.cell, entry.value)
    :held(entry) => @held.push(entry)
    :began_task => @held.clear()
    :committed => for entry in @held { @memory.set(entry.cell, entry.value) }
    :wrote_working(_) | :tested(_) | :checkpointed => {}
  }
}

// Tries `recover` on mixtures of what the failing run's last cut `left`, and what a `later` one
// that gets through would.
type Mixer {
  script: Script,
  max_steps: StepLimit,
  failing: read Run,
  symptom: read Symptom,
  left: read Memory,
  later: read Memory,
}

// Another fault may only mean that the mixture makes no sense, so it shows no bearing by itself.
type Outcome = gets_through | fails_alike | fails_otherwise

// Returns the first write whose variable makes all the difference, at one cut or the other.
fn Mixer.first_with_bearing(self, writes: [Write]) -> Write? {
  for write in writes {
    if @spoiled([write]) == :fails_alike or @mended([write]) == :gets_through { return write }
  }

  none
}

// Several may have a bearing together, though none has alone. This returns one that makes a
// difference once those before it are mended.
fn Mixer.first_with_joint_bearing(self, writes: [Write]) -> Write? {
  counts = List.filled_by(writes.size, index => index + 1)
  writes.get(counts.partition_point(count => @mended(writes[..count]) == :fails_alike))
}

fn Mixer.mended(self, writes: [Write]) -> Outcome { @outcome(@left, @later, writes) }

fn Mixer.spoiled(self, writes: [Write]) -> Outcome { @outcome(@later, @left, writes) }

// Tries one memory with the other's values of the variables that these writes change.
fn Mixer.outcome(self, borrower: Memory, lender: Memory, writes: [Write]) -> Outcome {
  variables = Set.of(writes.map(write => write.entry.cell.variable))
  var mixed = borrower
  for cell in borrower.written.keys() + lender.written.keys() {
    if variables.has(cell.variable) { mixed.set(cell, lender.get(cell)) }
  }

  run = recover(@script, mixed, @max_steps)
  if run.stop is none { return :gets_through }
  if end_alike(@symptom, @failing, run) { :fails_alike } else { :fails_otherwise }
}
