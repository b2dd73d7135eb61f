// What the tests of blame share. `blamed` is for chosen scripts, and `each_failure` for random
// ones.
import ../diagnoses { Diagnosis, diagnose }
import ../failures { Failure }
import ../parser
import ../recoveries { Recoveries }
import ../runs { Run, StepLimit }
import ../search
import ../traces { entry_text }
import ../verdicts { Baseline }
import ../writes { Write, writes_by_section }

// Diagnoses a failure as `run` does, with nothing learned from any other.
pub fn diagnose_alone(failure: Failure) -> Diagnosis {
  var recoveries = Recoveries(failure.baseline)
  diagnose(failure, edit recoveries)
}

// Returns each blame for a run's failure, with the cells and values that it's about.
pub fn blamed(source: Str, cuts: [Int], max_steps: StepLimit = 100) -> List<Text> {
  baseline = Baseline(parser.parse(source), max_steps)
  script = baseline.script
  failure = Failure.after(baseline, cuts) else panic("the run should fail")
  expect failure.run.cuts.size == cuts.size
  diagnose_alone(failure).blames.map(blame => match blame {
    :repeated(first, again) =>
      "repeated {entry_text(script, first.entry)} as {entry_text(script, again.entry)}"
    :retried(first) => "retried {entry_text(script, first.entry)}"
    :surviving(actual) => "surviving {entry_text(script, actual.entry)}"
    :missed(expected) => "missed {entry_text(script, expected.entry)}"
    :changed(expected, actual) =>
      "changed {entry_text(script, expected.entry)} to {entry_text(script, actual.entry)}"
    :extra(actual) => "extra {entry_text(script, actual.entry)}"
    :torn(tear) => "torn {entry_text(script, tear.write.entry)}"
  })
}

// Which lists of cuts to try.
pub type CutLists =
  | found(recovery_cuts: Int)  // Those that the search reports.
  // The same, and each with another cut after it, since someone may replay a failure that way.
  | found_and_longer(recovery_cuts: Int)
  | all_up_to_two  // Every list of one or two cuts that a run gets to.

fn CutLists.of(self, baseline: Baseline) -> List<List<Int>> {
  match self {
    :found(recovery_cuts) => search.search(baseline, recovery_cuts).failing
    :found_and_longer(recovery_cuts) => {
      found = search.search(baseline, recovery_cuts).failing
      found + found.map(cuts => cuts + [1])
    }
    :all_up_to_two => {
      var lists = List<List<Int>>()
      for first in 0..=baseline.normal.steps.size {
        lists.push([first])
        for second in 0..=baseline.run([first]).steps_since_cut { lists.push([first, second]) }
      }

      lists
    }
  }
}

// Calls `check` with each failure that these cuts lead to, and its diagnosis. A script that fails
// without any cuts has none.
pub fn each_failure(
  source: Str,
  lists: CutLists,
  max_steps: StepLimit,
  check: fn(Failure, Diagnosis),
) {
  script = parser.parse(source)
  baseline = Baseline(script, max_steps) catch _ { return }
  var recoveries = Recoveries(baseline)
  for cuts in lists.of(baseline) {
    failure = Failure.after(baseline, cuts) else {
      expect lists is not :found(_)
      continue
    }

    // What the earlier failures have found out about `recover` changes nothing, so `run` agrees
    // with `check`.
    diagnosis = diagnose(failure, edit recoveries)
    if failure.run.machine.is_recovering { expect diagnosis == diagnose_alone(failure) }
    check(failure, diagnosis)
  }
}

// Returns whether the run makes the same write from the same statement, at any time.
pub fn ever_makes(run: Run, write: Write) -> Bool {
  writes_by_section(run, Set.of([write.entry.cell.variable])).any(section => {
    section.any(
      other => other.step.statement == write.step.statement and other.entry == write.entry
    )
  })
}
