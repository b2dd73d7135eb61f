// Looks for the cuts that make a script fail.
import ./machines { Machine }
import ./memory { Entry }
import ./scripts { Script, StatementId }
import ./verdicts { Baseline }

pub data Findings {
  run_count: Int,
  // The cuts of each run that failed, with the shortest lists first.
  failing: List<List<Int>>,
  // Whether more cuts would only lead to runs that end like those that were tried.
  is_exhaustive: Bool = false,
}

// Tries a cut before each step of the normal run, and one after the last. Each of those that
// passes is then followed by up to `recovery_cuts` more, at any step of the restarted run.
pub fn search(baseline: Baseline, recovery_cuts: Int) -> Findings {
  // Each list of cuts that's reported makes the script fail when it's run from the start.
  claim every cuts in result.failing { baseline.fails_with(cuts) }

  // No single cut that makes it fail is left out.
  claim every steps in 0..=baseline.normal.steps.size {
    if baseline.fails_with([steps]) { result.failing.has([steps]) }
  }

  var findings = Findings {
    run_count: baseline.normal.steps.size + 1,
    failing: failing_first_cuts(baseline),
  }

  if recovery_cuts > 0 { search_recovery(baseline, recovery_cuts, edit findings) }
  findings
}

fn failing_first_cuts(baseline: Baseline) -> List<List<Int>> {
  claim every cuts in result { baseline.fails_with(cuts) }
  claim every steps in 0..=baseline.normal.steps.size {
    if baseline.fails_with([steps]) { result.has([steps]) }
  }

  var failing = List<List<Int>>()
  for steps in 0..baseline.normal.steps.size + 1 {
    if baseline.fails_with([steps]) { failing.push([steps]) }
  }

  failing
}

// All that survives a cut. The rest of a run depends on nothing else, so each is only tried once.
// The search goes breadth first, so that's with the fewest cuts, and the most left to follow.
type Remains { lasting: List<Entry>, restart_point: StatementId? }

// The rest of a machine, at a point where no task holds any writes.
type Volatile { working: List<Entry>, next: StatementId?, is_recovering: Bool }

// The states that the search has been in.
type Seen = Map<Remains, Set<Volatile>>

// Some cuts, and the machine as the power comes on after them.
type PowerOn { cuts: List<Int>, machine: Machine }

fn search_recovery(baseline: Baseline, recovery_cuts: Int, edit findings: Findings) {
  var seen = Seen()
  first_failures = Set.of(findings.failing)
  start = PowerOn { cuts: [], machine: Machine(baseline.script) }
  var passing = new_restarts(baseline.script, start, edit seen)
  passing.retain(restart => not first_failures.has(restart.cuts))

  for _ in 0..recovery_cuts {
    for earlier in replace(edit passing, []) {
      for restart in take new_restarts(baseline.script, earlier, edit seen) {
        findings.run_count += 1
        if baseline.fails_with(restart.cuts) {
          findings.failing.push(restart.cuts)
        } else {
          passing.push(restart)
        }
      }
    }

    if passing.is_empty() {
      findings.is_exhaustive = true
      return
    }
  }
}

// Goes through a run that passes, and returns each further cut whose remains haven't been seen.
fn new_restarts(script: Script, from: PowerOn, edit seen: Seen) -> List<PowerOn> {
  var machine = copy from.machine, found = List<PowerOn>(), steps = 0, may_be_new = true
  loop {
    if may_be_new {
      remains = Remains { lasting: machine.lasting.entries(), restart_point: machine.restart_point }
      edit visits = seen.get_or_insert(remains, Set())
      if visits.is_empty() {
        var restarted = machine
        restarted.cut_power(script)
        found.push(PowerOn { cuts: from.cuts + [steps], machine: restarted })
      }

      // From here on, this run is the same as one that has been gone through already.
      visit = Volatile {
        working: machine.working.entries(),
        next: machine.next,
        is_recovering: machine.is_recovering,
      }

      if not visits.put(visit) { return found }
    }

    if machine.next is none { return found }

    effect = machine.step(script) catch _ { panic("a run that passes has no faults") }
    steps += 1
    may_be_new = match effect {
      :wrote_lasting(_) | :checkpointed | :began_task | :committed => true
      :wrote_working(_) | :held(_) | :tested(_) => false
    }
  }
}
