// A run that went wrong, and the terms on which other runs are made to explain it.
import ./runs { Run, StepLimit }
import ./scripts { Script, VariableId }
import ./suspects { suspects }
import ./verdicts { Baseline, Symptom }

pub data Failure {
  baseline: read Baseline,
  run: Run,
  symptom: Symptom,
  // The variables that could have led to the symptom, going by the script's text.
  suspects: Set<VariableId>,
}

pub fn Failure.new(baseline: Baseline, take run: Run, take symptom: Symptom) -> Failure {
  found = suspects(baseline.script, run, symptom)
  Failure { baseline, run, symptom, suspects: found }
}

// Returns the failure that these cuts lead to, or none if their run passes.
pub fn Failure.after(baseline: Baseline, cuts: [Int]) -> Failure? {
  from baseline

  run = baseline.run(cuts)
  symptom = try baseline.symptom(run)
  Failure(baseline, run, symptom)
}

// Returns the same failure, with another run standing in for its own.
pub fn Failure.with_run(self, take run: Run) -> Failure {
  Failure { baseline: @baseline, run, symptom: @symptom, suspects: @suspects }
}

// Returns the run that has only so many of the failing run's first cuts.
pub fn Failure.shorter_run(self, cut_count: Int) -> Run {
  @baseline.run(@run.cut_positions()[..cut_count])
}

// Returns the limit for a run that's only made to explain a failure. Such a run may take one run's
// long way at one test and the other's at the next, so it has room for the steps of both. But if
// the failure is that the steps ran out, the limit is what's being tried.
pub fn Failure.trial_limit(self) -> StepLimit {
  if @symptom is :stopped(stop) and stop.is_out_of_steps() { return @baseline.max_steps }
  @baseline.max_steps.saturating_mul(2)
}

// Returns the script for such a run. It may well break other assertions, which says nothing about
// this failure.
pub fn Failure.trial_script(self) -> Script {
  @baseline.script.without_assertions(except: @run.stop?.statement)
}

// Returns whether two runs agree on whatever the symptom is about.
pub fn Failure.end_alike(self, one: Run, other: Run) -> Bool {
  match @symptom {
    :stopped(stop) if stop.is_out_of_steps() => one.is_out_of_steps() == other.is_out_of_steps()
    :stopped(stop) =>
      (one.stop?.statement == stop.statement) == (other.stop?.statement == stop.statement)
    :differs(differences) => differences.all(difference => {
      one.machine.lasting.get(difference.cell) == other.machine.lasting.get(difference.cell)
    })
  }
}

// Returns whether a run ends as the failing one does, in whatever the symptom is about.
pub fn Failure.recurs_in(self, other: Run) -> Bool { @end_alike(@run, other) }
