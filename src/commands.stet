// Carries out `run` and `check` on a script that has been read.
import ./causes { Cause }
import ./comparisons { Unexplained }
import ./diagnoses { Diagnosis, diagnose }
import ./failures { Failure }
import ./recoveries { Recoveries }
import ./reports { Group, any_number_line }
import ./runs { StepLimit }
import ./scripts { Script }
import ./search { RunLimit }
import ./traces
import ./verdicts { Baseline, breaks, is_reached, survives, survives_any_number }

pub data Report { text: Text, passed: Bool }

// A cut was asked for at a step that the run never gets to.
pub data UnreachedCut { message: Text }

// Runs the script with these cuts, and shows every step.
pub fn replay(script: Script, cuts: [Int], max_steps: StepLimit) -> Report {
  // Cuts that the search reports are never refused, and fail here too.
  claim if is_reached(script, max_steps, cuts) {
    succeeds and result.passed == not breaks(script, max_steps, cuts)
  }

  // Nor does it ever pass other cuts that break the script, or a script that's broken without any.
  claim if succeeds and result.passed {
    not breaks(script, max_steps, cuts) and not breaks(script, max_steps, [])
  }

  baseline = Baseline(script, max_steps) catch broken {
    text = "{traces.trace(script, broken.normal)}\n{reports.broken_text(script, broken, max_steps)}"
    return Report { text, passed: false }
  }

  run = baseline.run(cuts)
  if cuts.get(run.cuts.size) is some(steps) {
    fail UnreachedCut { message: reports.unreached_text(run, steps) }
  }

  trace = traces.trace(script, run)
  symptom = baseline.symptom(run)
    else return Report { text: "{trace}\n{reports.passed_line}", passed: true }
  var recoveries = Recoveries(baseline)
  failure = Failure(baseline, run, symptom)
  diagnosis = try_diagnose(failure, edit recoveries)
  Report { text: "{trace}\n{reports.failure_text(failure, diagnosis)}", passed: false }
}

pub data CheckRequest {
  file_name: Str,
  // What `--set` gave. The script already has these first values, but a replay needs them again.
  settings: List<Text> = [],
  max_steps: StepLimit,
  recovery_cuts: Int,
  max_runs: RunLimit = search.default_run_limit,
  lists_all: Bool,
}

// The search stopped at its limit with no failure, so there's no verdict. It had finished this many
// recovery cuts.
pub data Unfinished { recovery_cuts: Int }

// Runs the script with every cut, and describes the runs that fail.
pub fn check(script: Script, request: CheckRequest) -> Report {
  // It passes just if the script ends well with no cut, and with any that were asked for.
  claim if succeeds {
    result.passed == survives(script, request.max_steps, 1 + max(request.recovery_cuts, 0))
  }

  // A search that stops early never passes, and only such a search is left without a verdict.
  claim every search.search returned findings {
    if findings.stopped_after is none { succeeds } else { fails or not result.passed }
  }

  claim before search.search(_, _, max_runs) { max_runs == request.max_runs }

  // If it has no verdict, the script survives the recovery cuts that it says it finished.
  claim if fails unfinished {
    0 <= unfinished.recovery_cuts < request.recovery_cuts
      and survives(script, request.max_steps, 1 + unfinished.recovery_cuts)
  }

  // It only says that the script survives any number of cuts if that's so.
  claim if succeeds and result.passed and result.text.ends_with(any_number_line) {
    survives_any_number(script, request.max_steps)
  }

  baseline = Baseline(script, request.max_steps) catch broken {
    text = reports.broken_text(script, broken, request.max_steps) + request.replay_line([])
    return Report { text, passed: false }
  }

  findings = search.search(baseline, request.recovery_cuts, request.max_runs)
  passed = findings.failing.is_empty()
  if passed and findings.stopped_after is some(recovery_cuts) { fail Unfinished { recovery_cuts } }

  groups = describe(baseline, findings.failing, request)
  Report { text: reports.check_text(baseline, findings, groups), passed }
}

// Describes the first failure of each cause, or every one if that's asked for. Each is worded at
// once, since their runs would take too much room to keep.
fn describe(baseline: Baseline, failing: [List<Int>], request: CheckRequest) -> List<Group> {
  var groups = List<Group>(), group_of = Map<Cause, Int>(), recoveries = Recoveries(baseline)
  for cuts in failing {
    failure = Failure.after(baseline, cuts) else panic("the same cuts always give the same run")
    diagnosis = try_diagnose(failure, edit recoveries)
    if not request.lists_all {
      index = group_of.get_or_insert(Cause(failure.symptom, diagnosis), groups.size)
      if index < groups.size {
        groups[index].other_cuts.push(cuts)
        continue
      }
    }

    groups.push(Group {
      text: reports.failure_text(failure, diagnosis) + request.replay_line(cuts),
    })
  }

  groups
}

// Returns none if working out the diagnosis runs into a bug.
fn try_diagnose(failure: Failure, edit recoveries: Recoveries) -> Diagnosis? {
  diagnose(failure, edit recoveries) catch Unexplained(_) { none }
}

fn CheckRequest.replay_line(self, cuts: [Int]) -> Text {
  reports.replay_line(@file_name, @settings, cuts, @max_steps)
}
