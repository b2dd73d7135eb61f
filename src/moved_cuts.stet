// Moves a run's cuts: to the same places in a run that takes other steps, or out of the writes that
// they tore.
import ./failures { Failure }
import ./runs { Run }
import ./scripts { Script, StatementId }
import ./writes { Progress, Tear, progress_at, progress_of }

// Makes a failing run again, with these tears' cuts moved so that their writes get this far.
pub fn without_tears(failure: Failure, tears: [Tear], progress: Progress) -> Run {
  failing = failure.run
  script = failure.trial_script()
  max_steps = failure.trial_limit()
  var cuts = copy failing.cut_positions()[..tears[0].cut], run = runs.run(script, cuts, max_steps)
  for index in tears[0].cut..failing.cuts.size {
    is_moved = tears.any(tear => tear.cut == index)
    cuts.push(same_place(script, failing, run, index, if is_moved { progress } else { :torn }))
    run = runs.run(script, cuts, max_steps)
  }

  run
}

// Other values may take more steps or fewer. So this finds the last step before one of `original`'s
// cuts that `mixed` takes too, and returns its number there. If the cut tore a write, `progress`
// says whether to go back to its start, stay at the same byte or go on to its end.
pub fn same_place(
  script: Script,
  original: Run,
  mixed: Run,
  cut: Int,
  progress: Progress = :torn,
) -> Int {
  numbers = step_numbers(script, mixed, cut)
  places = step_numbers(script, original, cut).keys()
  shared = places.find_last_where(place => numbers.has(place)) else return 0
  number = numbers[places[shared]]
  write = original.cuts[cut].interrupted else return number
  if shared < places.size - 1 or progress_of(write) != :torn { return number }

  match progress {
    :not_made => number - write.format.number_type.size
    :torn => number - write.bytes_left()
    :made => number
  }
}

// A statement, and which turn it's in of each test that leads to it, outermost first. Counting how
// often it has run wouldn't do, since an `if` may skip it in some turns of a loop.
type Occurrence { statement: StatementId, outer_turns: List<Int>, turn: Int }

// Returns the number of each statement's last step, after so many cuts.
fn step_numbers(script: Script, run: Run, cuts_before: Int) -> Map<Occurrence, Int> {
  var numbers = Map<Occurrence, Int>(), latest = Map<StatementId, Occurrence>()
  for step in run.steps {
    if step.cuts_before != cuts_before or progress_at(run, step) == :not_made { continue }

    var occurrence = Occurrence { statement: step.statement, outer_turns: [], turn: 1 }
    if script.statements[step.statement].guard is some(guard) and latest.get(guard) is some(outer) {
      occurrence.outer_turns = outer.outer_turns + [outer.turn]
    }

    if latest.get(step.statement) is some(last) and last.outer_turns == occurrence.outer_turns {
      occurrence.turn = last.turn + 1
    }

    numbers[occurrence] = step.number
    latest[step.statement] = occurrence
  }

  numbers
}
