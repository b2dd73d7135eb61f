// Decides whether a run with cuts went wrong.
import ./memory { Cell, Memory }
import ./runs { Run, StepLimit, Stop }
import ./scripts { Script }

// A script whose normal run finishes, and that run, which the others are judged against.
pub type Baseline {
  pub readonly script: Script,
  pub readonly max_steps: StepLimit,
  pub readonly normal: Run,
}

// The script fails even without a cut.
pub data BrokenScript { normal: Run, stop: Stop }

pub data Difference { cell: Cell, expected: Int, actual: Int }
pub type Symptom = stopped(Stop) | differs(List<Difference>)

pub fn Baseline.new(script: Script, max_steps: StepLimit) -> Baseline {
  normal = runs.run(script, [], max_steps)
  if normal.stop is some(stop) { fail BrokenScript { normal, stop } }
  Baseline { script, max_steps, normal }
}

pub fn Baseline.run(self, cuts: [Int]) -> Run { runs.run(@script, cuts, @max_steps) }

spec fn agree(script: Script, expected: Memory, actual: Memory) -> Bool {
  every cell: Cell { agree_on(script, expected, actual, cell) }
}

spec fn agree_on(script: Script, expected: Memory, actual: Memory, cell: Cell) -> Bool {
  expected.get(cell) == actual.get(cell)
    or (Int(cell.variable) < script.variables.size and script.variables[cell.variable].may_differ)
}

// Returns what's wrong with a run, or none if it passes.
pub fn Baseline.symptom(self, run: Run) -> Symptom? {
  claim (result is none)
    == (run.stop is none and agree(@script, @normal.machine.lasting, run.machine.lasting))

  if run.stop is some(stop) { return :stopped(stop) }

  wrong = differences(@script, @normal.machine.lasting, run.machine.lasting)
  if wrong.is_empty() { none } else { :differs(wrong) }
}

pub fn Baseline.fails_with(self, cuts: [Int]) -> Bool { @symptom(@run(cuts)) is not none }

// Returns the cells that should read the same in both memories and don't, in declaration order.
fn differences(script: Script, expected: Memory, actual: Memory) -> List<Difference> {
  claim result.is_empty() == agree(script, expected, actual)

  var found = List<Difference>()
  for cell, value in expected.written {
    invariant found.is_empty() == every other: Cell {
      _rest.has(other)
        or not expected.written.has(other)
        or agree_on(script, expected, actual, other)
    }

    if actual.get(cell) != value and not script.variables[cell.variable].may_differ {
      found.push(Difference { cell, expected: value, actual: actual.get(cell) })
    }
  }

  for cell, value in actual.written {
    invariant found.is_empty() == every other: Cell {
      (_rest.has(other) and not expected.written.has(other))
        or agree_on(script, expected, actual, other)
    }

    if value != 0
        and not expected.written.has(cell)
        and not script.variables[cell.variable].may_differ {
      found.push(Difference { cell, expected: 0, actual: value })
    }
  }

  found.sort_by(difference => (Int(difference.cell.variable), difference.cell.index))
  found
}
