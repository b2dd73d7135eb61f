// Decides whether a run with cuts went wrong.
import ./memory { Cell, Memory }
import ./runs { Run, StepLimit, Stop }
import ./scripts { Script }
import ./semantics { State, ending, first_state, state_at }

// Whether a run that goes on from this state finishes, with the normal run's lasting values.
pub spec fn ends_well(script: Script, max_steps: Int, state: State) -> Bool {
  ending(script, first_state(script), max_steps) is some(normal)
    and ending(script, state, max_steps) is some(ended)
    and every cell: Cell {
      normal.lasting.get(cell) == ended.lasting.get(cell) or may_differ(script, cell)
    }
}

// Whether a run gets to all of these cuts, and then doesn't end well.
pub spec fn breaks(script: Script, max_steps: Int, cuts: [Int]) -> Bool {
  state_at(script, cuts, 0) is some(state) and not ends_well(script, max_steps, state)
}

// Whether a run gets to all of these cuts, and would end well with any shorter start of them.
pub spec fn is_reached(script: Script, max_steps: Int, cuts: [Int]) -> Bool {
  state_at(script, cuts, 0) is not none
    and every count in 0..cuts.size { not breaks(script, max_steps, cuts[..count]) }
}

// Whether the script ends well after any cuts, wherever they fall, up to this many.
pub spec fn survives(script: Script, max_steps: Int, most: Int) -> Bool {
  every cuts: List<Int> {
    if cuts.size <= most { not breaks(script, max_steps, cuts) }
  }
}

pub spec fn survives_any_number(script: Script, max_steps: Int) -> Bool {
  every cuts: List<Int> { not breaks(script, max_steps, cuts) }
}

spec fn may_differ(script: Script, cell: Cell) -> Bool {
  Int(cell.variable) < script.variables.size and script.variables[cell.variable].may_differ
}

// A script whose normal run finishes, and that run, which the others are judged against.
pub type Baseline {
  pub readonly script: Script,
  pub readonly max_steps: StepLimit,
  pub readonly normal: Run,
}
  claim ending(@script, first_state(@script), @max_steps) == @normal.machine.state()
  claim state_at(@script, [], @normal.steps.size) is some(state) and state.next is none

// The script fails even without a cut.
pub data BrokenScript { normal: Run, stop: Stop }

pub data Difference { cell: Cell, expected: Int, actual: Int }
pub type Symptom = stopped(Stop) | differs(List<Difference>)

pub fn Baseline.new(script: Script, max_steps: StepLimit) -> Baseline {
  claim fails == breaks(script, max_steps, [])
  claim if succeeds {
    identical(result.script, script) and result.max_steps == max_steps
  }

  normal = runs.run(script, [], max_steps)
  proof semantics.steps_keep_the_ending(script, [], normal.steps_since_cut, max_steps)
  if normal.stop is some(stop) { fail BrokenScript { normal, stop } }
  Baseline { script, max_steps, normal }
}

pub spec fn Baseline.is_broken_by(self, cuts: [Int]) -> Bool { breaks(@script, @max_steps, cuts) }

pub fn Baseline.run(self, cuts: [Int]) -> Run {
  spec made = cuts[..result.cuts.size]
  claim result.cuts.size <= cuts.size
  claim @is_broken_by(made) == not @is_matched_by(result)
  claim if result.stop is none and state_at(@script, cuts, 0) is not none { made.size == cuts.size }
  claim if is_reached(@script, @max_steps, cuts) { made.size == cuts.size }

  run = runs.run(@script, cuts, @max_steps)
  spec count = run.cuts.size
  proof semantics.steps_keep_the_ending(@script, cuts[..count], run.steps_since_cut, @max_steps)
  proof if run.stop is none and count < cuts.size and state_at(@script, cuts, 0) is not none {
    semantics.each_cut_was_reached(@script, cuts, 0, count)
    semantics.no_step_follows_the_last(@script, cuts[..count], run.steps_since_cut, cuts[count])
  }

  run
}

spec fn Baseline.is_matched_by(self, run: Run) -> Bool {
  run.stop is none and agree(@script, @normal.machine.lasting, run.machine.lasting)
}

spec fn agree(script: Script, expected: Memory, actual: Memory) -> Bool {
  every cell: Cell { agree_on(script, expected, actual, cell) }
}

spec fn agree_on(script: Script, expected: Memory, actual: Memory, cell: Cell) -> Bool {
  expected.get(cell) == actual.get(cell) or may_differ(script, cell)
}

// Returns what's wrong with a run, or none if it passes.
pub fn Baseline.symptom(self, run: Run) -> Symptom? {
  claim (result is none)
    == (run.stop is none and agree(@script, @normal.machine.lasting, run.machine.lasting))

  if run.stop is some(stop) { return :stopped(stop) }

  wrong = differences(@script, @normal.machine.lasting, run.machine.lasting)
  if wrong.is_empty() { none } else { :differs(wrong) }
}

pub fn Baseline.fails_with(self, cuts: [Int]) -> Bool {
  claim if @is_broken_by(cuts) { result }

  // The cuts that the run doesn't get to are left off.
  claim if result {
    any count in 0..=cuts.size { @is_broken_by(cuts[..count]) }
  }

  @symptom(@run(cuts)) is not none
}

// Returns the cells that should read the same in both memories and don't, in declaration order.
fn differences(script: Script, expected: Memory, actual: Memory) -> List<Difference> {
  claim result.is_empty() == agree(script, expected, actual)

  var found = List<Difference>()
  for cell, value in expected.written {
    invariant found.is_empty() == every other: Cell {
      _rest.has(other)
        or not expected.written.has(other)
        or agree_on(script, expected, actual, other)
    }

    if actual.get(cell) != value and not script.variables[cell.variable].may_differ {
      found.push(Difference { cell, expected: value, actual: actual.get(cell) })
    }
  }

  for cell, value in actual.written {
    invariant found.is_empty() == every other: Cell {
      (_rest.has(other) and not expected.written.has(other))
        or agree_on(script, expected, actual, other)
    }

    if value != 0
        and not expected.written.has(cell)
        and not script.variables[cell.variable].may_differ {
      found.push(Difference { cell, expected: 0, actual: value })
    }
  }

  found.sort_by(difference => (Int(difference.cell.variable), difference.cell.index))
  found
}
