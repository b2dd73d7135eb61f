// The lasting writes that a run made.
import ./machines { PartialWrite }
import ./memory { Cell, Entry }
import ./runs { Run, Step }
import ./scripts { VariableId }

// `position` is the step's index in its run.
pub data Write { position: Int, step: Step, entry: Entry }

// How far a statement has got. A write that a cut falls inside is judged by what its cell holds.
pub type Progress = not_made | torn | made

pub fn progress_of(write: PartialWrite) -> Progress {
  left = write.value_so_far()
  if left == write.after { :made } else if left == write.before { :not_made } else { :torn }
}

// A write is only made, or torn, at the last of its steps that ran.
pub fn progress_at(run: Run, step: Step) -> Progress {
  if step.ends_statement { return :made }
  cut = run.cuts.get(step.cuts_before) else return :not_made
  if cut.after_steps == step.number and cut.interrupted is some(write) {
    progress_of(write)
  } else {
    :not_made
  }
}

// Follows a run's steps, to see when its lasting writes take effect. `held` has those of the latest
// task, whether or not it has committed.
pub type WriteTracker { held: List<Write> = [] }

pub fn WriteTracker.new() -> WriteTracker { WriteTracker {} }

// Calls `take_effect` with each write to these variables that a step makes lasting: its own, even
// if that's only a byte, or those of the task that it commits. It never gets an abandoned task's.
// It's inline because it runs for every step of several runs, for each failure.
pub inline fn WriteTracker.follow(
  edit self,
  position: Int,
  step: Step,
  variables: Set<VariableId>,
  take_effect: fn(Write),
) {
  match step.effect {
    :wrote_lasting(entry) => if variables.has(entry.cell.variable) {
      take_effect(Write { position, step, entry })
    }
    :held(entry) => if variables.has(entry.cell.variable) {
      @held.push(Write { position, step, entry })
    }
    :began_task => @held.clear()
    :committed => for write in @held { take_effect(write) }
    :wrote_working(_) | :tested(_) | :checkpointed => {}
  }
}

// Returns the lasting writes to these variables, apart from those of tasks that a cut abandoned.
// Each is one write, however many bytes it has.
pub fn writes_by_section(run: Run, variables: Set<VariableId>) -> List<List<Write>> {
  var sections = List.filled(run.section + 1, List<Write>()), tracker = WriteTracker()
  for position, step in run.steps {
    tracker.follow(position, step, variables, write => {
      if progress_at(run, write.step) == :made { sections[step.section].push(write) }
    })
  }

  // A task that stopped the run has seen its own writes.
  if run.machine.held is not none { sections[run.section].extend(tracker.held) }

  sections
}

// A write that a cut left with neither the value `before` nor `after`. `cut` is that cut's index,
// and the write's entry has the value that it left.
pub data Tear { cut: Int, write: Write, before: Int, after: Int }

pub fn tears_in(run: Run, variables: Set<VariableId>) -> List<Tear> {
  var tears = List<Tear>(), position = -1
  for index, cut in run.cuts {
    position += cut.after_steps
    partial = cut.interrupted else continue
    if progress_of(partial) != :torn or not variables.has(partial.cell.variable) { continue }

    entry = Entry { cell: partial.cell, value: partial.value_so_far() }
    write = Write { position, step: run.steps[position], entry }
    tears.push(Tear { cut: index, write, before: partial.before, after: partial.after })
  }

  tears
}

// Returns the writes that gave each cell of these variables a value, in order, with the torn ones.
pub fn cell_changes(run: Run, variables: Set<VariableId>) -> Map<Cell, List<Write>> {
  var writes = writes_by_section(run, variables).join([])
  for tear in tears_in(run, variables) {
    writes.insert(writes.partition_point(write => write.position < tear.write.position), tear.write)
  }

  writes.group_by(write => write.entry.cell)
}
