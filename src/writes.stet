// The lasting writes that a run made.
import ./machines { PartialWrite }
import ./memory { Entry }
import ./runs { Run, Step }
import ./scripts { VariableId }

// `position` is the step's index in its run.
pub data Write { position: Int, step: Step, entry: Entry }

// How far a statement has got. A write that a cut falls inside is judged by what its cell holds.
pub type Progress = not_made | torn | made

pub fn progress_of(write: PartialWrite) -> Progress {
  left = write.value_so_far()
  if left == write.after { :made } else if left == write.before { :not_made } else { :torn }
}

// A write is only made, or torn, at the last of its steps that ran.
pub fn progress_at(run: Run, step: Step) -> Progress {
  if step.ends_statement { return :made }
  cut = run.cuts.get(step.cuts_before) else return :not_made
  if cut.after_steps == step.number and cut.interrupted is some(write) {
    progress_of(write)
  } else {
    :not_made
  }
}

// Returns the lasting writes to these variables, apart from those of tasks that a cut abandoned.
// Each is one write, however many bytes it has.
pub fn writes_by_section(run: Run, variables: Set<VariableId>) -> List<List<Write>> {
  var sections = List.filled(run.section + 1, List<Write>()), held = List<Write>()
  for position, step in run.steps {
    match step.effect {
      :wrote_lasting(entry)
        if variables.has(entry.cell.variable) and progress_at(run, step) == :made =>
          sections[step.section].push(Write { position, step, entry })
      :held(entry) if variables.has(entry.cell.variable) =>
        held.push(Write { position, step, entry })
      :began_task => held.clear()
      :committed => sections[step.section].append(replace(edit held, []))
      else => {}
    }
  }

  // A task that stopped the run has seen its own writes.
  if run.machine.held is not none { sections[run.section].append(held) }

  sections
}
