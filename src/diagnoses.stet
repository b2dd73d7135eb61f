// Finds the lasting writes that explain a failure.
import ./bearings { blames_with_bearing }
import ./blame { Blame }
import ./comparisons { Comparison, Unexplained }
import ./failures { Failure }
import ./recoveries { Recoveries }
import ./runs
import ./scripts { VariableId }
import ./tears { TornWrites }
import ./trials { Trials }
import ./writes { Write, writes_by_section }

// `reference_cuts` is how many of the run's cuts the passing run shares with it. There are no
// blames if lasting memory had no part in the failure.
pub data Diagnosis { reference_cuts: Int, blames: List<Blame> }

// Tries each way of finding blame in turn, and stops at the first that finds any.
pub fn diagnose(failure: Failure, edit recoveries: Recoveries) -> Diagnosis {
  run = failure.run
  torn = TornWrites(failure)
  var starts = Starts {}
  if compare_with_starts(failure, torn, edit starts) is some(found) {
    return Diagnosis { ..found, blames: torn.added_to(found.blames, run) }
  }

  if left_by_later_cut(failure, starts.failing) is some(write) {
    return Diagnosis { reference_cuts: 0, blames: torn.added_to([:surviving(write)], run) }
  }

  tears_alone = torn.added_to([], run)
  if not tears_alone.is_empty() { return Diagnosis { reference_cuts: 0, blames: tears_alone } }

  if run.machine.is_recovering {
    count = starts.longest_passing
    passing = if count == 0 { failure.baseline.normal } else { failure.shorter_run(count) }
    if recoveries.missed_write(failure, passing) is some(write) {
      return Diagnosis { reference_cuts: count, blames: [:missed(write)] }
    }
  }

  Diagnosis { reference_cuts: 0, blames: [] }
}

// What's known of the runs that have only a start of a failure's cuts. Each goes by how many cuts
// it has. The runs themselves would take too much room, as there may be hundreds.
type Starts { longest_passing: Int = 0, failing: List<Int> = [] }

// Compares the run with each start of its cuts that passes, from the longest down to the normal
// run. What recovery did right after the earlier cuts is then in both runs, and is only blamed if
// nothing that came later is. If this returns none, it has noted every start.
fn compare_with_starts(failure: Failure, torn: TornWrites, edit starts: Starts) -> Diagnosis? {
  Failure { baseline, run, .. } = failure

  // Only the rest of a section shows whether a write in it was one too many.
  whole = if run.stop?.fault == :broken_assertion {
    runs.run(baseline.script.without_assertions(), run.cut_positions(), failure.trial_limit())
  } else {
    run
  }

  for count in reverse 0..run.cuts.size {
    reference = if count == 0 { baseline.normal } else { failure.shorter_run(count) }
    if count > 0 and baseline.symptom(reference) is not none {
      starts.failing.push(count)
      continue
    }

    starts.longest_passing = max(starts.longest_passing, count)
    comparison = Comparison { failure, reference, whole, torn }
    blames = blames_with_bearing(comparison) catch Unexplained(unexplained) {
      // A run with cuts may only pass thanks to a torn value, which isn't among the writes that are
      // compared.
      if count > 0 { continue }
      fail unexplained
    }

    if not blames.is_empty() { return Diagnosis { reference_cuts: count, blames } }
  }

  none
}

// Someone may replay a failure with more cuts after it. No run that passes gets to those, so the
// comparisons don't see what they left. This returns the last such write that has a bearing.
fn left_by_later_cut(failure: Failure, failing_starts: [Int]) -> Write? {
  for count in failing_starts {
    shorter = failure.shorter_run(count)
    trials = Trials(failure, shorter)
    left = writes_by_section(failure.run, failure.suspects)[failure.run.cuts[count].section]
      .filter(write => write.step.cuts_before <= count)
    var tried = Set<VariableId>()
    for write in reverse left {
      variable = write.entry.cell.variable
      if tried.add(variable) and trials.were_left_too_soon(Set.of([variable])) { return write }
    }
  }

  none
}
