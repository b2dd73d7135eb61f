// Finds the lasting writes that explain a failure, by comparing the run with one that passes.
import ./bearings { blames_with_bearing }
import ./comparisons { Comparison, Unexplained }
import ./failures { Failure }
import ./recoveries { Recoveries }
import ./runs { Run }
import ./scripts { VariableId }
import ./tears { TornWrites }
import ./trials { Trials }
import ./writes { Tear, Write, writes_by_section }

// Each `expected` is a write of the passing run, and the others are the failing run's.
pub type Blame =
  | repeated(first: Write, again: Write)
  | retried(first: Write)  // The run stopped while it was making this write again.
  | missed(expected: Write)
  | changed(expected: Write, actual: Write)
  | extra(actual: Write)
  // The restart went back to code that doesn't expect this write yet.
  | surviving(actual: Write)
  | torn(Tear)

// `reference_cuts` is how many of the run's cuts the passing run shares with it. There are no
// blames if lasting memory had no part in the failure.
pub data Diagnosis { reference_cuts: Int, blames: List<Blame> }

// Returns the write that's at fault.
pub fn Blame.write(self) -> Write {
  match self {
    :repeated(_, write)
      | :retried(write)
      | :missed(write)
      | :changed(_, write)
      | :extra(write)
      | :surviving(write) => write
    :torn(tear) => tear.write
  }
}

pub fn Blame.variable(self) -> VariableId { @write().entry.cell.variable }

pub fn diagnose(failure: Failure, edit recoveries: Recoveries) -> Diagnosis {
  run = failure.run
  torn = TornWrites(failure)
  diagnosis = compare_with_passing(failure, torn)
  blames = torn.added_to(diagnosis.blames, run)
  if blames.is_empty() and run.machine.is_recovering {
    passing = longest_passing_start(failure)
    if recoveries.awaited_write(failure, passing) is some(write) {
      return Diagnosis { reference_cuts: passing.cuts.size, blames: [:missed(write)] }
    }
  }

  Diagnosis { ..diagnosis, blames }
}

// Returns the run that has as many of a failing run's first cuts as it can, and passes.
fn longest_passing_start(failure: Failure) -> Run {
  Failure { baseline, run, .. } = failure
  for count in reverse 1..run.cuts.size {
    shorter = failure.shorter_run(count)
    if baseline.symptom(shorter) is none { return shorter }
  }

  baseline.normal
}

fn compare_with_passing(failure: Failure, torn: TornWrites) -> Diagnosis {
  Failure { baseline, run, .. } = failure

  // Only the rest of a section shows whether a write in it was one too many.
  whole = if run.stop?.fault == :broken_assertion {
    runs.run(baseline.script.without_assertions(), run.cut_positions(), failure.trial_limit())
  } else {
    run
  }

  // The run's last cuts are left off until it passes. What recovery did right after the earlier
  // cuts is then in both runs, and is only blamed if nothing that came later is.
  for count in reverse 1..run.cuts.size {
    reference = failure.shorter_run(count)
    if baseline.symptom(reference) is not none { continue }
    blames = blames_with_bearing(Comparison {
      failure,
      reference,
      whole,
      torn,
    }) catch Unexplained(_) {
      // That run may only pass thanks to a torn value, which isn't among the writes that are
      // compared.
      continue
    }

    if not blames.is_empty() { return Diagnosis { reference_cuts: count, blames } }
  }

  comparison = Comparison { failure, reference: baseline.normal, whole, torn }
  var blames = blames_with_bearing(comparison)
  if blames.is_empty() and left_by_later_cut(failure) is some(write) {
    blames.push(:surviving(write))
  }

  Diagnosis { reference_cuts: 0, blames }
}

// Someone may replay a failure with more cuts after it. No run that passes gets to those, so the
// comparisons don't see what they left. This returns the last such write that has a bearing.
fn left_by_later_cut(failure: Failure) -> Write? {
  Failure { baseline, run, .. } = failure
  for count in reverse 1..run.cuts.size {
    shorter = failure.shorter_run(count)
    if baseline.symptom(shorter) is none { continue }

    trials = Trials(failure, shorter)
    left = writes_by_section(run, failure.suspects)[run.cuts[count].section]
      .filter(write => write.step.cuts_before <= count)
    var tried = Set<VariableId>()
    for write in reverse left {
      variable = write.entry.cell.variable
      if tried.add(variable) and trials.were_left_too_soon(Set.of([variable])) { return write }
    }
  }

  none
}
