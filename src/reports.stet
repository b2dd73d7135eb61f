// Words what the commands found.
import shlex
import ./blame { Blame, BlameKind }
import ./causes { Cause }
import ./comparisons { Unexplained }
import ./diagnoses { Diagnosis, diagnose }
import ./failures { Failure }
import ./recoveries { Recoveries }
import ./runs { Run, StepLimit, Stop }
import ./scripts { Script }
import ./search { RunLimit }
import ./traces { cell_text, entry_text, shorten, statement_text }
import ./verdicts {
  Baseline, BrokenScript, Symptom, breaks, is_reached, survives, survives_any_number,
}
import ./writes { Write }

pub data Report { text: Text, passed: Bool }

// Returns none if working out the diagnosis runs into a bug.
fn try_diagnose(failure: Failure, edit recoveries: Recoveries) -> Diagnosis? {
  diagnose(failure, edit recoveries) catch Unexplained(_) { none }
}

// A cut was asked for at a step that the run never gets to.
pub data UnreachedCut { message: Text }

// Runs the script with these cuts, and shows every step.
pub fn replay(script: Script, cuts: [Int], max_steps: StepLimit) -> Report {
  // Cuts that the search reports are never refused, and fail here too.
  claim if is_reached(script, max_steps, cuts) {
    succeeds and result.passed == not breaks(script, max_steps, cuts)
  }

  // Nor does it ever pass other cuts that break the script, or a script that's broken without any.
  claim if succeeds and result.passed {
    not breaks(script, max_steps, cuts) and not breaks(script, max_steps, [])
  }

  baseline = Baseline(script, max_steps) catch broken {
    text = "{traces.trace(script, broken.normal)}\n{broken_text(script, broken, max_steps)}"
    return Report { text, passed: false }
  }

  run = baseline.run(cuts)
  if cuts.get(run.cuts.size) is some(steps) {
    fail UnreachedCut {
      message: "cut {run.cuts.size + 1} is due after {steps.with_noun("step")}, "
        + "but the run ends after {run.steps_since_cut.with_commas()}",
    }
  }

  trace = traces.trace(script, run)
  symptom = baseline.symptom(run) else return Report { text: "{trace}\nPASSED\n", passed: true }
  var recoveries = Recoveries(baseline)
  failure = Failure(baseline, run, symptom)
  diagnosis = try_diagnose(failure, edit recoveries)
  Report { text: "{trace}\n{failure_text(failure, diagnosis)}", passed: false }
}

pub data CheckSettings {
  file_name: Str,
  // What `--set` gave. The script already has these first values, but a replay needs them again.
  set: List<Text> = [],
  max_steps: StepLimit,
  recovery_cuts: Int,
  max_runs: RunLimit = search.default_run_limit,
  lists_all: Bool,
}

// The search stopped at its limit with no failure, so there's no verdict. It had finished this many
// recovery cuts.
pub data Unfinished { recovery_cuts: Int }

// Failures with one cause: the first in full, and the cuts of the others.
type Group { text: Text, other_cuts: List<Text> = [] }

const any_number_line =
  "More cuts lead to no new state, so the script survives any number of them.\n"

// Runs the script with every cut, and describes the runs that fail.
pub fn check(script: Script, settings: CheckSettings) -> Report {
  // It passes just if the script ends well with no cut, and with any that were asked for.
  claim if succeeds {
    result.passed == survives(script, settings.max_steps, 1 + max(settings.recovery_cuts, 0))
  }

  // A search that stops early never passes, and only such a search is left without a verdict.
  claim every search.search returned findings {
    if findings.stopped_after is none { succeeds } else { fails or not result.passed }
  }

  claim before search.search(_, _, max_runs) { max_runs == settings.max_runs }

  // If it has no verdict, the script survives the recovery cuts that it says it finished.
  claim if fails unfinished {
    0 <= unfinished.recovery_cuts < settings.recovery_cuts
      and survives(script, settings.max_steps, 1 + unfinished.recovery_cuts)
  }

  // It only says that the script survives any number of cuts if that's so.
  claim if succeeds and result.passed and result.text.ends_with(any_number_line) {
    survives_any_number(script, settings.max_steps)
  }

  baseline = Baseline(script, settings.max_steps) catch broken {
    text = broken_text(script, broken, settings.max_steps) + replay_line(settings, [])
    return Report { text, passed: false }
  }

  findings = search.search(baseline, settings.recovery_cuts, settings.max_runs)
  passed = findings.failing.is_empty()
  if passed and findings.stopped_after is some(recovery_cuts) { fail Unfinished { recovery_cuts } }

  var text = "The normal run takes {baseline.normal.steps.size.with_noun("step")}.\n"
  var groups = Map<Cause, Group>(), recoveries = Recoveries(baseline)
  for cuts in findings.failing {
    failure = Failure.after(baseline, cuts) else panic("the same cuts always give the same run")
    diagnosis = try_diagnose(failure, edit recoveries)
    cause = Cause(failure.symptom, diagnosis)
    if settings.lists_all {
      text += "\n{failure_text(failure, diagnosis)}{replay_line(settings, cuts)}"
    } else if edit groups.get(cause) is some(group) {
      group.other_cuts.push(cuts_text(cuts))
    } else {
      groups[cause] = Group { text: failure_text(failure, diagnosis) + replay_line(settings, cuts) }
    }
  }

  for _, group in groups {
    text += "\n{group.text}"
    if not group.other_cuts.is_empty() {
      text += "  fails in the same way with --cuts {shorten(group.other_cuts, " / ")}\n"
    }
  }

  run_count = findings.run_count.with_noun("run")
  text += if passed {
    "PASSED: no failure in {run_count} with cuts\n"
  } else {
    "\nFAILED: {findings.failing.size.with_commas()} of {run_count} with cuts\n"
  }

  if passed and findings.is_exhaustive { text += any_number_line }
  if findings.stopped_after is not none {
    text += "Stopped at --max-runs, so some recovery cuts weren't tried.\n"
  }

  Report { text, passed }
}

fn cuts_text(cuts: [Int]) -> Text { cuts.map(steps => "{steps}").join(",") }

// Returns the command that repeats a run.
fn replay_line(settings: CheckSettings, cuts: [Int]) -> Text {
  // A name that begins with a dash would be taken for an option.
  folder = if settings.file_name.starts_with("-") { "./" } else { "" }
  var line = "  replay: powercut run {shlex.quote("{folder}{settings.file_name}")}"
  for setting in settings.set {
    // Brackets are all that a shell would misread in a valid setting.
    line += " --set {if setting.has('[') { shlex.quote(setting) } else { setting }}"
  }

  if not cuts.is_empty() { line += " --cuts {cuts_text(cuts)}" }
  if settings.max_steps != runs.default_step_limit { line += " --max-steps {settings.max_steps}" }
  line + "\n"
}

fn broken_text(script: Script, broken: BrokenScript, max_steps: StepLimit) -> Text {
  "FAILED with no cuts: {stop_text(script, broken.stop, max_steps)}\n"
}

fn failure_text(failure: Failure, diagnosis: Diagnosis?) -> Text {
  Failure { baseline, run, symptom, .. } = failure
  cuts = cuts_text(run.cut_positions())
  var text = "FAILED with --cuts {cuts}: {symptom_text(baseline, symptom)}\n"
  for index in 0..run.cuts.size { text += "  {traces.cut_text(baseline.script, run, index)}\n" }

  Diagnosis { reference_cuts, blames } =
    diagnosis else return text + "  a bug in powercut kept it from finding the write to blame\n"
  reference = match reference_cuts {
    0 => "the normal run"
    else => "the run with --cuts {cuts_text(run.cut_positions()[..reference_cuts])}"
  }

  for culprit in blames { text += blame_text(baseline.script, culprit, reference) }
  if blames.is_empty() { text += "  no lasting write is to blame\n" }
  text
}

table kind_text(kind: BlameKind) -> Str {
  :repeated  => "repeated"
  :missed    => "missed"
  :changed   => "changed"
  :extra     => "extra"
  :surviving => "surviving"
  :torn      => "torn"
}

fn blame_text(script: Script, culprit: Blame, reference: Str) -> Text {
  write = write_text(script, culprit.write())
  story = match culprit {
    :repeated(first, _) => "wrote {write_text(script, first)}, and then {write}"
    :retried(_) => "wrote {write}, and stopped on writing it again"
    :missed(_) => "{reference} writes {write}"
    :changed(expected, _) =>
      "wrote {write}, where {reference} writes {entry_text(script, expected.entry)}"
    :extra(_) => "wrote {write}, where {reference} doesn't"
    :surviving(_) => "wrote {write}, and the restart went back to before it"
    :torn(tear) => "left {write}, on the way from {tear.before} to {tear.after}"
  }

  place = statement_text(script, culprit.write().step.statement)
  "  {kind_text(culprit.kind())} write: {place}\n    {story}\n"
}

fn write_text(script: Script, write: Write) -> Text {
  after = if write.step.cuts_before == 0 { "" } else { " after cut {write.step.cuts_before}" }
  "{entry_text(script, write.entry)} at step {write.step.number}{after}"
}

fn symptom_text(baseline: Baseline, symptom: Symptom) -> Text {
  match symptom {
    :stopped(stop) => stop_text(baseline.script, stop, baseline.max_steps)
    :differs(differences) => {
      wrong = differences.map(wrong => {
        "{cell_text(baseline.script, wrong.cell)} = {wrong.actual} (normally {wrong.expected})"
      })

      "ends with {shorten(wrong, ", ")}"
    }
  }
}

fn stop_text(script: Script, stop: Stop, max_steps: StepLimit) -> Text {
  place = statement_text(script, stop.statement)
  match stop.fault {
    :broken_assertion if script.statements[stop.statement].message is some(message) =>
      "broken assertion at {place}: {message}"
    :broken_assertion => "broken assertion at {place}"
    :out_of_range(cell) => "{cell_text(script, cell)} is out of range at {place}"
    :division_by_zero => "division by zero at {place}"
    :overflow => "a number doesn't fit in 64 bits at {place}"
    :does_not_fit(entry) => {
      format = script.variables[entry.cell.variable].format
        else panic("any number fits if there's no type")
      "{entry_text(script, entry)} doesn't fit in {format.number_type.name} at {place}"
    }
    :out_of_steps => "still running after {max_steps.with_noun("step")} (--max-steps), at {place}"
  }
}
