// Makes a run again, but whenever it reads one of some variables, it gets the value that another
// run, the lender, had.
import ./failures { Failure }
import ./loans { Loan, Turns }
import ./machines { Machine }
import ./memory { Cell }
import ./moved_cuts { same_place }
import ./runs { Run, StepLimit }
import ./scripts { Script, VariableId }
import ./substitutions { Substitution }

// Which of the lender's values a statement reads.
pub type Timing =
  | matched            // Those at the same statement.
  | at(Int)            // Those at this position, until they're written again.
  | unmatched_at(Int)  // The same, but only for a statement that the lender never ran.

// For a failing run and one that shares its first cuts, either of which may borrow from the other.
pub type Reruns {
  pub readonly script: Script,
  max_steps: StepLimit,
  // The runs are alike until the first cut that they don't share. This counts that cut too.
  alike_cuts: Int,
  // The failing run as the power comes back after that cut.
  restart: Run,
}

pub fn Reruns.new(failure: Failure, shared_cuts: Int) -> Reruns {
  script = failure.trial_script()
  max_steps = failure.trial_limit()
  restart = restart_after(script, failure.run.cut_positions()[..=shared_cuts], max_steps)
  Reruns { script, max_steps, alike_cuts: shared_cuts + 1, restart }
}

// Returns a run that has just made the last of these cuts. It's copied for each trial, so it keeps
// none of its steps.
fn restart_after(script: Script, cuts: [Int], max_steps: StepLimit) -> Run {
  var run = Run { machine: Machine(script) }
  while run.cuts.size < cuts.size and run.advance(script, cuts, max_steps) { run.steps.clear() }
  run
}

// Makes a run again with borrowed values of these variables.
pub fn Reruns.borrowing(
  self,
  borrower: Run,
  loan: Loan,
  variables: Set<VariableId>,
  timing: Timing,
) -> Run {
  alike = min(@alike_cuts, borrower.cuts.size)
  var cuts = copy borrower.cut_positions()[..alike]
  var mixed = @run(cuts, alike, loan, variables, timing)
  for index in alike..borrower.cuts.size {
    cuts.push(same_place(@script, borrower, mixed, index))
    mixed = @run(cuts, alike, loan, variables, timing)
  }

  mixed
}

// Runs the script, with borrowed values once `alike` of the cuts have been made.
fn Reruns.run(
  self,
  cuts: [Int],
  alike: Int,
  loan: Loan,
  variables: Set<VariableId>,
  timing: Timing,
) -> Run {
  borrows = @script.statements.map(statement => statement.action.loaded().has_any(variables))
  var script = copy @script
  var run = if cuts[..alike] == @restart.cut_positions() {
    copy @restart
  } else {
    Run { machine: Machine(@script) }
  }

  var turns = Turns(), rewritten = Set<Cell>()
  loop {
    if run.steps_since_cut == 0 { turns.clear() }
    if run.cuts.size >= alike
        and run.machine.next is some(id)
        and borrows[Int(id)]
        and run.machine.writing is none {
      action = @script.statements[id].action
      substitution = Substitution { script: @script, machine: run.machine, variables }
      fixed: Int? = match timing {
        :at(position) => position
        :unmatched_at(position) if not loan.matches(id) => position
        else => none
      }

      script.statements[id].action = if fixed is some(position) {
        substitution.in_action(action, cell => {
          if rewritten.has(cell) {
            run.machine.load(@script, cell)
          } else {
            loan.value(cell, position)
          }
        })
      } else if loan.position(run, id, edit turns) is some(position) {
        substitution.in_action(action, cell => loan.value(cell, position))
      } else {
        action
      }
    }

    if not run.advance(script, cuts, @max_steps) { return run }
    if timing is not :matched
        and run.steps.last() is some(step)
        and step.cuts_before >= alike
        and step.effect is :wrote_lasting(entry) | :held(entry) {
      rewritten.add(entry.cell)
    }
  }
}
