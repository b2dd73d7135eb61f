// Looks for the cuts that make a script fail.
import ./verdicts { Baseline }

// `failing` has the cuts of each run that failed.
pub data Findings { run_count: Int, failing: List<List<Int>> }

// Tries a cut before each step of the normal run, and one after the last.
pub fn search(baseline: Baseline) -> Findings {
  var failing = List<List<Int>>()
  for steps in 0..baseline.normal.steps.size + 1 {
    if baseline.fails_with([steps]) { failing.push([steps]) }
  }

  Findings { run_count: baseline.normal.steps.size + 1, failing }
}
