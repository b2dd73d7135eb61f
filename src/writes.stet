// The lasting writes that a run made.
import ./memory { Entry }
import ./runs { Run, Step }
import ./scripts { VariableId }

// `position` is the step's index in its run.
pub data Write { position: Int, step: Step, entry: Entry }

// Returns the lasting writes to these variables, apart from those of tasks that a cut abandoned.
pub fn writes_by_section(run: Run, variables: Set<VariableId>) -> List<List<Write>> {
  var sections = List.filled(run.section + 1, List<Write>()), held = List<Write>()
  for position, step in run.steps {
    match step.effect {
      :wrote_lasting(entry) if variables.has(entry.cell.variable) =>
        sections[step.section].push(Write { position, step, entry })
      :held(entry) if variables.has(entry.cell.variable) =>
        held.push(Write { position, step, entry })
      :began_task => held.clear()
      :committed => sections[step.section].append(replace(edit held, []))
      else => {}
    }
  }

  // A task that stopped the run has seen its own writes.
  if run.machine.held is not none { sections[run.section].append(held) }

  sections
}
