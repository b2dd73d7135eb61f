// Narrows a comparison's blames to the variables that have a bearing on the failure.
import ./blame { Blame }
import ./comparisons { Comparison }
import ./failures { Failure }
import ./moved_cuts { without_tears }
import ./scripts { VariableId }
import ./trials { Trials }

// Returns the first wrong writes to variables that have a bearing on the failure. Finding that out
// takes further runs, so it's only done for a variable that's about to be blamed.
pub fn blames_with_bearing(comparison: Comparison) -> List<Blame> {
  Comparison { failure, reference, torn, .. } = comparison
  first = comparison.first_wrong_writes(failure.suspects)
  if in_doubt(failure, first).is_empty() { return first }

  // A trial may take another path, and mustn't find a torn value there that the run never read.
  unread = torn.erased_unread().filter(tear => tear.cut >= reference.cuts.size)
  if unread.is_empty() {
    return narrowed(comparison, first, Trials(failure, reference))
  }

  untorn = failure.with_run(without_tears(failure, unread, :not_made))
  narrowed(comparison, first, Trials(untorn, reference))
}

// Returns the blamed variables whose bearing only a trial can show.
fn in_doubt(failure: Failure, blames: [Blame]) -> Set<VariableId> {
  var variables =
    Set.of(blames.filter(blame => blame is not :torn(_)).map(blame => blame.variable()))
  for blame in blames {
    if is_the_symptom(failure, blame) { variables.swap_remove(blame.variable()) }
  }

  variables
}

// Clears the blamed variables that have no bearing, and looks again without them.
fn narrowed(comparison: Comparison, take first: List<Blame>, take trials: Trials) -> List<Blame> {
  var blames = first, variables = copy comparison.failure.suspects, cleared = Set<VariableId>()
  while not blames.is_empty() {
    var idle = in_doubt(comparison.failure, blames)
    idle.retain(variable => {
      alone = Set.of([variable])
      is_missed = blames.any(blame => blame is :missed(_) and blame.variable() == variable)
      not (trials.have_bearing(alone) or (is_missed and trials.have_bearing_once_made(alone)))
    })

    if idle.is_empty() { return blames }

    variables.remove_all(idle)
    cleared.add_all(idle)
    blames = comparison.first_wrong_writes(variables)
  }

  // Several may have a bearing together, though none has alone. Then only those that it takes stay.
  if cleared.size < 2 or not trials.have_bearing(cleared) { return [] }
  for variable in cleared.keys() {
    cleared.swap_remove(variable)
    if not trials.have_bearing(cleared) { cleared.add(variable) }
  }

  comparison.first_wrong_writes(cleared)
}

// Returns whether the failure is about what was written, whether or not anything reads it.
fn is_the_symptom(failure: Failure, blame: Blame) -> Bool {
  match failure.symptom {
    :differs(differences) => differences.any(wrong => wrong.cell.variable == blame.variable())
    :stopped(stop) => blame.write().step.statement == stop.statement and not stop.is_out_of_steps()
  }
}
