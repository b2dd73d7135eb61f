// Runs a whole script, and records what each step did.
import ./machines { Effect, Fault, Machine }
import ./scripts { Script, StatementId }

pub type StepLimit = Int where it >= 1

pub const default_step_limit = 10_000

pub data Step { statement: StatementId, effect: Effect }

// The statement that a run couldn't get past.
pub data Stop { statement: StatementId, fault: Fault }

// `stop` is none if the script finished, and `machine` is as the run left it.
pub data Run { steps: List<Step>, stop: Stop?, machine: Machine }

pub fn run(script: Script, max_steps: StepLimit) -> Run {
  var machine = Machine(script), steps = List<Step>()
  while machine.next is some(statement) {
    if steps.size == max_steps {
      return Run { steps, stop: Stop { statement, fault: :out_of_steps }, machine }
    }

    effect = machine.step(script) catch fault {
      return Run { steps, stop: Stop { statement, fault }, machine }
    }

    steps.push(Step { statement, effect })
  }

  Run { steps, stop: none, machine }
}
