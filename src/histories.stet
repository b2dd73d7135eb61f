// What a run's list of steps says about its tasks, for the claims on `runs.run`. These look only at
// the steps that the user is shown, and not at how the machine holds a task's writes.
import ./memory { Cell }
import ./runs { Step }
import ./scripts { Script, StatementId }
import ./semantics { first_value }

// What a lasting cell should hold after these steps. A write outside a task counts at once. One
// inside a task counts at the commit, together with all the others, and never if there's none.
pub spec fn lasting_value(script: Script, steps: [Step], cell: Cell) -> Int {
  last = steps.last() else return first_value(script, cell)
  earlier = steps[..steps.size - 1]
  made = if last.effect is :committed {
    written_in_task(earlier, cell)
  } else if is_in_task(earlier, last.cuts_before) {
    none
  } else {
    written_by(last, cell)
  }

  made else lasting_value(script, earlier, cell)
}

// Whether a task has begun since the last of so many cuts, and hasn't committed.
pub spec fn is_in_task(steps: [Step], cut_count: Int) -> Bool {
  last = steps.last() else return false
  if last.cuts_before != cut_count or last.effect is :committed { return false }
  last.effect is :began_task or is_in_task(steps[..steps.size - 1], cut_count)
}

// The last value that was written to a cell since a task last began.
pub spec fn written_in_task(steps: [Step], cell: Cell) -> Int? {
  last = try steps.last()
  if last.effect is :began_task { return none }
  written_by(last, cell) else written_in_task(steps[..steps.size - 1], cell)
}

spec fn written_by(step: Step, cell: Cell) -> Int? {
  if step.effect is :wrote_lasting(entry) | :held(entry) and entry.cell == cell {
    entry.value
  } else {
    none
  }
}

// Whether these steps commit the task that ends at this statement, and no loop of the script has
// led back to it since. Statements are numbered in the order of the text, and `recover` is left
// out.
pub spec fn is_done_with(script: Script, steps: [Step], task_end: StatementId) -> Bool {
  last = steps.last() else return false
  was_done = is_done_with(script, steps[..steps.size - 1], task_end)
  if last.is_recovering { return was_done }
  (was_done or (last.statement == task_end and last.effect is :committed))
    and not loops_back(script, last, task_end)
}

spec fn loops_back(script: Script, step: Step, task_end: StatementId) -> Bool {
  statement = script.statements.get(Int(step.statement)) else return false
  step.ends_statement
    and not is_past(
      if step.effect is :tested(false) { statement.otherwise } else { statement.next },
      task_end,
    )
}

pub spec fn is_past(place: StatementId?, task_end: StatementId) -> Bool {
  if place is some(id) { id > task_end } else { true }
}

// No step goes back to a task that's done with, or to anything before it.
pub spec fn repeats_no_task(script: Script, steps: [Step]) -> Bool {
  last = steps.last() else return true
  earlier = steps[..steps.size - 1]
  repeats_no_task(script, earlier) and every task_end: StatementId {
    if is_done_with(script, earlier, task_end) { last.is_recovering or last.statement > task_end }
  }
}
