// Finds the variables that could have led to a symptom, so that writes to others aren't blamed.
import ./runs { Run, Stop }
import ./scripts { Action, Script, VariableId }
import ./verdicts { Symptom }

// Returns the variables that a symptom is about, and all those that they're computed from.
pub fn suspects(script: Script, run: Run, symptom: Symptom) -> Set<VariableId> {
  var found = match symptom {
    :differs(differences) => Set.of(differences.map(difference => difference.cell.variable))
    :stopped(stop) => variables_behind(script, run, stop)
  }

  loop {
    known = found.size
    for statement in script.statements {
      if statement.action is :assign(place, _) and found.has(place.variable) {
        add_variables(edit found, statement.action)
      }
    }

    if found.size == known { return found }
  }
}

fn variables_behind(script: Script, run: Run, stop: Stop) -> Set<VariableId> {
  var found = Set<VariableId>()
  if stop.fault is :out_of_steps {
    // What keeps a run going is the conditions that it's still testing near the end.
    for step in run.steps.last_items(run.steps_since_cut.ceil_div(2)) {
      action = script.statements[step.statement].action
      if action is :branch(_) { add_variables(edit found, action) }
    }
  } else {
    add_variables(edit found, script.statements[stop.statement].action)
  }

  found
}

fn add_variables(edit found: Set<VariableId>, action: Action) {
  if action is :assign(place, _) { found.add(place.variable) }
  found.add_all(action.loaded())
}
