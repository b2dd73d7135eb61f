// Tells which trials can be left out. A failure may have many suspects that it never even reads,
// and a run that only borrows values which it has anyway can't show anything.
import ./reruns { Timing }
import ./runs { Cut, Run }
import ./scripts { Script, VariableId }

pub type Shortcuts {
  failing: read Run,
  passing: read Run,
  // The position in both runs of the first cut that they don't share, and the variables that the
  // failing one may read after it.
  cut_position: Int,
  read_after_cut: Set<VariableId>,
}

pub fn Shortcuts.new(script: Script, failing: Run, passing: Run, cut_position: Int) -> Shortcuts {
  from failing, passing

  read_after_cut = read_after(script, failing, passing.cuts.size + 1)
  Shortcuts { failing, passing, cut_position, read_after_cut }
}

fn Shortcuts.cut(self) -> read Cut { @failing.cuts[@passing.cuts.size] }

fn Shortcuts.is_last_cut(self) -> Bool { @failing.cuts.size == @passing.cuts.size + 1 }

// Returns false if the failing run would only borrow values that it has anyway.
pub fn Shortcuts.would_notice(self, variables: Set<VariableId>, timing: Timing) -> Bool {
  borrowed = variables.intersection(@read_after_cut)
  if borrowed.is_empty() { return false }

  position = match timing {
    :at(position) => position
    // No statement of `recover` is matched.
    :unmatched_at(position) if @is_last_cut() and @failing.machine.is_recovering => position
    else => return true
  }

  (@cut().interrupted is some(write) and borrowed.has(write.cell.variable))
    or any index, step in @passing.steps {
      min(position, @cut_position) <= index < max(position, @cut_position)
        and step.effect is :wrote_lasting(entry) | :held(entry)
        and borrowed.has(entry.cell.variable)
    }
}

// Returns false if the passing run would only borrow values that it has anyway. A run that stops in
// the cut's section lends only those that it read. Until the cut, they're the normal run's own,
// unless the cut abandoned a task.
pub fn Shortcuts.could_spoil(self, variables: Set<VariableId>) -> Bool {
  is_stuck = @failing.stop is not none and @failing.section == @cut().section
  has_normal_start = @passing.cuts.is_empty() and @cut_position >= @failing.cuts[0].after_steps
  variables.has_any(@read_after_cut) or not (is_stuck and has_normal_start)
}

// Returns the variables that may have had any part in how a rerun of the failing run ended. It's
// none if there are later cuts, since each is placed by a run that goes on past it, and may read
// more than this one does.
pub fn Shortcuts.inputs_of(self, script: Script, rerun: Run) -> Set<VariableId>? {
  if @is_last_cut() { read_after(script, rerun, @failing.cuts.size) } else { none }
}

// Returns the variables that may be read by the statements that a run tries after so many cuts.
fn read_after(script: Script, run: Run, cuts: Int) -> Set<VariableId> {
  var is_tried = List.filled(script.statements.size, false), found = Set<VariableId>()
  for step in run.steps {
    if step.cuts_before >= cuts { is_tried[Int(step.statement)] = true }
  }

  if run.stop is some(stop) { is_tried[Int(stop.statement)] = true }
  for index, statement in script.statements {
    if is_tried[index] { found.add_all(statement.action.loaded()) }
  }

  found
}
