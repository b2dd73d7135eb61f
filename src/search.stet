// Looks for the cuts that make a script fail.
import ./coverage { has_restarts }
import ./restarts { PowerOn, Seen, new_restarts }
import ./semantics { first_state }
import ./verdicts { Baseline, ends_well, is_reached, survives, survives_any_number }

// The most runs with cuts that a search may count, unless the single cuts alone are more.
pub type RunLimit = Int where it >= 1

pub const default_run_limit = 1_000_000

pub data Findings {
  run_count: Int,
  // The cuts of each run that failed, with the shortest lists first.
  failing: List<List<Int>>,
  // Whether more cuts would only lead to runs that end like those that were tried.
  is_exhaustive: Bool = false,
  // If the limit on runs stopped the search, this is the most recovery cuts that it finished.
  stopped_after: Int? = none,
}

// Tries a cut before each step of the normal run, and one after the last. Each of those that
// passes is then followed by up to `recovery_cuts` more, at any step of the restarted run.
pub fn search(
  baseline: Baseline,
  recovery_cuts: Int,
  max_runs: RunLimit = default_run_limit,
) -> Findings {
  // It counts every single cut, and no run with recovery cuts takes the count past the limit.
  claim baseline.normal.steps.size
    < result.run_count
    <= max(max_runs, baseline.normal.steps.size + 1)

  // Each list of cuts that's reported makes the script fail when it's run from the start.
  claim every cuts in result.failing {
    if baseline.fails_with(cuts) returns is_failure { is_failure }
  }

  // It has no more cuts than were asked for, and it's the last of them that makes the script fail.
  claim are_failures(baseline, result.failing, 1 + max(recovery_cuts, 0))

  // It only stops early if it has used up its runs, and has recovery cuts left to try.
  claim if result.stopped_after is some(finished) {
    result.run_count >= max_runs and 0 <= finished < recovery_cuts
  }

  // If it finds none, there's none to find, with as many cuts as it finished.
  claim if result.failing.is_empty() {
    survives(
      baseline.script,
      baseline.max_steps,
      1 + (result.stopped_after else max(recovery_cuts, 0)),
    )
  }

  // Unless it stops early, it finds none just if there's none with as many as were asked for.
  claim if result.stopped_after is none {
    result.failing.is_empty()
      == survives(baseline.script, baseline.max_steps, 1 + max(recovery_cuts, 0))
  }

  // If it says that more cuts would show nothing new, no number of them breaks the script.
  claim if result.failing.is_empty() and result.is_exhaustive {
    survives_any_number(baseline.script, baseline.max_steps)
  }

  // No single cut that makes it fail is left out.
  claim every steps in 0..=baseline.normal.steps.size {
    if baseline.fails_with([steps]) { result.failing.has([steps]) }
  }

  var findings = Findings {
    run_count: baseline.normal.steps.size + 1,
    failing: failing_first_cuts(baseline),
  }

  if recovery_cuts > 0 {
    search_recovery(baseline, recovery_cuts, max_runs, edit findings)
  }

  findings
}

fn failing_first_cuts(baseline: Baseline) -> List<List<Int>> {
  claim are_failures(baseline, result, 1)
  claim has_first_failures(baseline, result)
  claim every steps in 0..=baseline.normal.steps.size {
    if baseline.fails_with([steps]) { result.has([steps]) }
  }

  var failing = List<List<Int>>()
  for steps in 0..baseline.normal.steps.size + 1 {
    invariant every cuts: List<Int> {
      if cuts.size == 1 and 0 <= cuts[0] < steps and baseline.is_broken_by(cuts) {
        failing.has(cuts)
      }
    }

    if baseline.fails_with([steps]) { failing.push([steps]) }
  }

  // A cut that's due at any other step never happens.
  prove every cuts: List<Int> {
    if cuts.size == 1 and baseline.is_broken_by(cuts) { 0 <= cuts[0] <= baseline.normal.steps.size }
  } by {
    semantics.no_step_follows_the_last(baseline.script, [], baseline.normal.steps.size, cuts[0])
  }

  failing
}

fn search_recovery(
  baseline: Baseline,
  recovery_cuts: Int,
  max_runs: RunLimit,
  edit findings: Findings,
) {
  spec script = baseline.script
  spec max_steps = baseline.max_steps
  proved require recovery_cuts > 0,
    not findings.is_exhaustive,
    findings.stopped_after is none,
    are_failures(baseline, findings.failing, 1)
  proved require has_first_failures(baseline, findings.failing)
  claim (old findings).failing.is_prefix_of(findings.failing)
  claim are_failures(baseline, findings.failing, 1 + recovery_cuts)
  claim findings.counts_on_from(old findings, max_runs)
  claim if findings.stopped_after is some(finished) {
    findings.run_count >= max_runs and 0 <= finished < recovery_cuts
  }

  claim if findings.failing.is_empty() {
    survives(script, max_steps, 1 + (findings.stopped_after else recovery_cuts))
  }

  claim if findings.failing.is_empty() and findings.is_exhaustive {
    survives_any_number(script, max_steps)
  }

  var seen = Seen()
  first_failures = Set.of(findings.failing)
  start = PowerOn { cuts: [], state: proof_only(first_state(script)) }
  var passing = new_restarts(baseline, start, edit seen)
  proof coverage.covers_one_more_cut(script, seen.covered, [], 0)
  passing.retain(restart => not first_failures.has(restart.cuts))

  for round in 0..recovery_cuts {
    // Each round adds one cut.
    invariant are_failures(baseline, findings.failing, 1 + round)
    invariant seen.is_sound(script, none) and seen.covered.walked.has(first_state(script))

    // Until something fails, every restart so far has passed, and is walked from or waits its turn.
    invariant if findings.failing.is_empty() {
      has_restarts(script, seen.covered.restarts, 1 + round)
        and every state in seen.covered.restarts {
          ends_well(script, max_steps, state)
            and (seen.covered.walked.has(state) or passing.any(restart => restart.state == state))
        }
    }

    spec earlier = seen.covered.restarts
    passing = cut_again(
      baseline,
      passing,
      proof_only(1 + round),
      max_runs,
      edit seen,
      edit findings,
    ) else {
      findings.stopped_after = round
      return
    }

    proof if findings.failing.is_empty() {
      coverage.covers_one_more_cut(script, seen.covered, earlier, 1 + round)
    }

    if passing.is_empty() {
      proof if findings.failing.is_empty() {
        prove every cuts: List<Int> { not verdicts.breaks(script, max_steps, cuts) } by {
          coverage.covers_any_number(script, seen.covered, cuts.size)
        }
      }

      findings.is_exhaustive = true
      return
    }
  }
}

// Follows each of these runs with one more cut, and returns the new ones that pass too. It returns
// none if that takes more runs than the limit leaves.
fn cut_again(
  baseline: Baseline,
  runs: [PowerOn],
  cut_count: ProofOnly<Int>,
  max_runs: RunLimit,
  edit seen: Seen,
  edit findings: Findings,
) -> List<PowerOn>? {
  spec script = baseline.script
  proved require seen.is_sound(script, none),
    every run in runs {
      run.is_after(baseline, cut_count) and not baseline.is_broken_by(run.cuts)
    }

  claim seen.is_sound(script, none) and findings.is_settled_like(old findings)
  claim findings.counts_on_from(old findings, max_runs)
  claim if result is none { findings.run_count >= max_runs }
  claim every state in (old seen).covered.walked { seen.covered.walked.has(state) }
  claim if result is some(passing) {
    (every run in runs { seen.covered.walked.has(run.state) }) and every restart in passing {
      restart.is_after(baseline, cut_count + 1) and not baseline.is_broken_by(restart.cuts)
    }
  }

  claim (old findings).failing.is_prefix_of(findings.failing)
  claim are_failures(baseline, findings.failing[(old findings).failing.size..], cut_count + 1)
  claim if findings.failing.is_empty() and result is some(passing) {
    seen.covered.restarts == (old seen).covered.restarts + passing.map(restart => restart.state)
  }

  var passing = List<PowerOn>()
  for done, earlier in runs {
    invariant seen.is_sound(script, none) and findings.is_settled_like(old findings)
    invariant findings.counts_on_from(old findings, max_runs)
    invariant every state in (old seen).covered.walked { seen.covered.walked.has(state) }
    invariant every run in runs[..done] { seen.covered.walked.has(run.state) }
    invariant every restart in passing {
      restart.is_after(baseline, cut_count + 1) and not baseline.is_broken_by(restart.cuts)
    }

    invariant (old findings).failing.is_prefix_of(findings.failing)
    invariant are_failures(baseline, findings.failing[(old findings).failing.size..], cut_count + 1)
    invariant if findings.failing.is_empty() {
      seen.covered.restarts == (old seen).covered.restarts + passing.map(restart => restart.state)
    }

    var restarts = new_restarts(baseline, earlier, edit seen)
    runs_left = max(max_runs - findings.run_count, 0)
    is_over_limit = restarts.size > runs_left
    restarts.truncate(runs_left)
    passing.append(keep_passing(baseline, restarts, edit findings))
    if is_over_limit { return none }
  }

  passing
}

// Runs each of these to its end. It returns those that pass, and adds the others to the findings.
fn keep_passing(
  baseline: Baseline,
  take restarts: List<PowerOn>,
  edit findings: Findings,
) -> List<PowerOn> {
  proved require every restart in restarts { restart.is_after(baseline, restart.cuts.size) }
  claim findings.is_settled_like(old findings)
  claim findings.run_count == (old findings).run_count + restarts.size
  claim identical(result, restarts.filter(restart => not baseline.is_broken_by(restart.cuts)))
  claim findings.failing
    == (old findings).failing
      + restarts.filter(restart => baseline.is_broken_by(restart.cuts)).map(restart => restart.cuts)

  var passing = List<PowerOn>()
  for restart in take restarts {
    findings.run_count += 1
    if baseline.fails_with(restart.cuts) {
      findings.failing.push(restart.cuts)
    } else {
      passing.push(restart)
    }
  }

  passing
}

spec fn Findings.is_settled_like(self, other: Findings) -> Bool {
  @is_exhaustive == other.is_exhaustive and @stopped_after == other.stopped_after
}

// Whether the count of runs has only gone up, and only within the limit.
spec fn Findings.counts_on_from(self, earlier: Findings, max_runs: Int) -> Bool {
  earlier.run_count <= @run_count <= max(earlier.run_count, max_runs)
}

spec fn has_first_failures(baseline: Baseline, lists: [List<Int>]) -> Bool {
  every cuts: List<Int> {
    if cuts.size <= 1 and baseline.is_broken_by(cuts) { lists.has(cuts) }
  }
}

// Whether each of these lists has up to so many cuts, and its last one makes the script fail.
spec fn are_failures(baseline: Baseline, lists: [List<Int>], most: Int) -> Bool {
  every cuts in lists {
    cuts.size <= most
      and is_reached(baseline.script, baseline.max_steps, cuts)
      and baseline.is_broken_by(cuts)
  }
}
