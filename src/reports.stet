// Words what the commands found.
import shlex
import ./blame { Blame, BlameKind }
import ./diagnoses { Diagnosis }
import ./failures { Failure }
import ./runs { Run, StepLimit, Stop }
import ./scripts { Script }
import ./search { Findings }
import ./traces { cell_text, entry_text, shorten, statement_text }
import ./verdicts { Baseline, BrokenScript, Symptom }
import ./writes { Write }

// Failures with one cause: the first in full, and the cuts of the others.
pub data Group { text: Text, other_cuts: List<List<Int>> = [] }

pub const passed_line = "PASSED\n"

pub const any_number_line =
  "More cuts lead to no new state, so the script survives any number of them.\n"

// Returns all that `check` prints for a script whose normal run passes.
pub fn check_text(baseline: Baseline, findings: Findings, take groups: List<Group>) -> Text {
  // A pass only says that the script survives any number of cuts if the search found that.
  claim if findings.failing.is_empty() and result.ends_with(any_number_line) {
    findings.is_exhaustive
  }

  var text = "The normal run takes {baseline.normal.steps.size.with_noun("step")}.\n"
  for group in take groups {
    text += "\n{group.text}"
    if not group.other_cuts.is_empty() {
      others = shorten(group.other_cuts.map(cuts => cuts_text(cuts)), " / ")
      text += "  fails in the same way with --cuts {others}\n"
    }
  }

  passed = findings.failing.is_empty()
  run_count = findings.run_count.with_noun("run")
  text += if passed {
    "PASSED: no failure in {run_count} with cuts\n"
  } else {
    "\nFAILED: {findings.failing.size.with_commas()} of {run_count} with cuts\n"
  }

  if passed and findings.is_exhaustive { text += any_number_line }
  if findings.stopped_after is not none {
    text += "Stopped at --max-runs, so some recovery cuts weren't tried.\n"
  }

  text
}

// Says that a run has ended before its next cut, which is due after so many steps.
pub fn unreached_text(run: Run, steps: Int) -> Text {
  "cut {run.cuts.size + 1} is due after {steps.with_noun("step")}, "
    + "but the run ends after {run.steps_since_cut.with_commas()}"
}

// Returns a list of cuts as `--cuts` takes it.
pub fn cuts_text(cuts: [Int]) -> Text { cuts.map(steps => "{steps}").join(",") }

// Returns the command that repeats a run.
pub fn replay_line(file_name: Str, settings: [Text], cuts: [Int], max_steps: StepLimit) -> Text {
  // A name that begins with a dash would be taken for an option.
  folder = if file_name.starts_with("-") { "./" } else { "" }
  var line = "  replay: powercut run {shlex.quote("{folder}{file_name}")}"
  for setting in settings {
    // Brackets are all that a shell would misread in a valid setting.
    line += " --set {if setting.has('[') { shlex.quote(setting) } else { setting }}"
  }

  if not cuts.is_empty() { line += " --cuts {cuts_text(cuts)}" }
  if max_steps != runs.default_step_limit { line += " --max-steps {max_steps}" }
  line + "\n"
}

pub fn broken_text(script: Script, broken: BrokenScript, max_steps: StepLimit) -> Text {
  "FAILED with no cuts: {stop_text(script, broken.stop, max_steps)}\n"
}

pub fn failure_text(failure: Failure, diagnosis: Diagnosis?) -> Text {
  Failure { baseline, run, symptom, .. } = failure
  cuts = cuts_text(run.cut_positions())
  var text = "FAILED with --cuts {cuts}: {symptom_text(baseline, symptom)}\n"
  for index in 0..run.cuts.size { text += "  {traces.cut_text(baseline.script, run, index)}\n" }

  Diagnosis { reference_cuts, blames } =
    diagnosis else return text + "  a bug in powercut kept it from finding the write to blame\n"
  reference = match reference_cuts {
    0 => "the normal run"
    else => "the run with --cuts {cuts_text(run.cut_positions()[..reference_cuts])}"
  }

  for culprit in blames { text += blame_text(baseline.script, culprit, reference) }
  if blames.is_empty() { text += "  no lasting write is to blame\n" }
  text
}

table kind_text(kind: BlameKind) -> Str {
  :repeated  => "repeated"
  :missed    => "missed"
  :changed   => "changed"
  :extra     => "extra"
  :surviving => "surviving"
  :torn      => "torn"
}

fn blame_text(script: Script, culprit: Blame, reference: Str) -> Text {
  write = write_text(script, culprit.write())
  story = match culprit {
    :repeated(first, _) => "wrote {write_text(script, first)}, and then {write}"
    :retried(_) => "wrote {write}, and stopped on writing it again"
    :missed(_) => "{reference} writes {write}"
    :changed(expected, _) =>
      "wrote {write}, where {reference} writes {entry_text(script, expected.entry)}"
    :extra(_) => "wrote {write}, where {reference} doesn't"
    :surviving(_) => "wrote {write}, and the restart went back to before it"
    :torn(tear) => "left {write}, on the way from {tear.before} to {tear.after}"
  }

  place = statement_text(script, culprit.write().step.statement)
  "  {kind_text(culprit.kind())} write: {place}\n    {story}\n"
}

fn write_text(script: Script, write: Write) -> Text {
  after = if write.step.cuts_before == 0 { "" } else { " after cut {write.step.cuts_before}" }
  "{entry_text(script, write.entry)} at step {write.step.number}{after}"
}

fn symptom_text(baseline: Baseline, symptom: Symptom) -> Text {
  match symptom {
    :stopped(stop) => stop_text(baseline.script, stop, baseline.max_steps)
    :differs(differences) => {
      wrong = differences.map(wrong => {
        "{cell_text(baseline.script, wrong.cell)} = {wrong.actual} (normally {wrong.expected})"
      })

      "ends with {shorten(wrong, ", ")}"
    }
  }
}

fn stop_text(script: Script, stop: Stop, max_steps: StepLimit) -> Text {
  place = statement_text(script, stop.statement)
  match stop.fault {
    :broken_assertion if script.statements[stop.statement].message is some(message) =>
      "broken assertion at {place}: {message}"
    :broken_assertion => "broken assertion at {place}"
    :out_of_range(cell) => "{cell_text(script, cell)} is out of range at {place}"
    :division_by_zero => "division by zero at {place}"
    :overflow => "a number doesn't fit in 64 bits at {place}"
    :does_not_fit(entry) => {
      format = script.variables[entry.cell.variable].format
        else panic("any number fits if there's no type")
      "{entry_text(script, entry)} doesn't fit in {format.number_type.name} at {place}"
    }
    :out_of_steps => "still running after {max_steps.with_noun("step")} (--max-steps), at {place}"
  }
}
