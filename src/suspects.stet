// Finds the variables that could have led to a symptom, going by the script's text. It leaves out
// none that did, and trials then show which of them really have a bearing.
import ./runs { Run }
import ./scripts { Script, StatementId, VariableId }
import ./verdicts { Symptom }

// Returns the variables that a symptom is about, all those that they're computed from, and all
// those that decide whether any of that is done.
pub fn suspects(script: Script, run: Run, symptom: Symptom) -> Set<VariableId> {
  var found = Suspects { script }
  match symptom {
    :differs(differences) =>
      found.variables.extend(differences.map(difference => difference.cell.variable))
    // Any test may have kept the run going, or have used up the steps that it needed later.
    :stopped(stop) if stop.is_out_of_steps() => {
      for id: StatementId, statement in script.statements {
        if statement.action is :branch(_) { found.add(id) }
      }
    }
    :stopped(stop) => found.add(stop.statement)
  }

  // What one cut did may decide where the next one restarts.
  if run.cuts.size > 1 {
    for id: StatementId, statement in script.statements {
      if statement.action is :checkpoint | :begin_task { found.add(id) }
    }
  }

  loop {
    known = found.variables.size
    for id: StatementId, statement in script.statements {
      if statement.action is :assign(place, _) and found.variables.has(place.variable) {
        found.add(id)
      }
    }

    if found.variables.size == known { return take found.variables }
  }
}

type Suspects {
  script: read Script,
  variables: Set<VariableId> = Set(),
  statements: Set<StatementId> = Set(),
}

// Adds the variables of a statement, and of the tests that lead to it.
fn Suspects.add(edit self, id: StatementId) {
  var next: StatementId? = id
  while next is some(current) and @statements.add(current) {
    statement = @script.statements[current]
    if statement.action is :assign(place, _) { @variables.add(place.variable) }
    @variables.add_all(statement.action.loaded())
    next = statement.guard
  }
}
