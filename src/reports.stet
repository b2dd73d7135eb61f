// Words what the commands found.
import ./runs { Run, StepLimit, Stop }
import ./scripts { Script }
import ./traces { cell_text, shorten, statement_text }
import ./verdicts { Baseline, BrokenScript, Symptom }

pub data Report { text: Text, passed: Bool }

// A cut was asked for at a step that the run never gets to.
pub data UnreachedCut { message: Text }

// Runs the script with these cuts, and shows every step.
pub fn replay(script: Script, cuts: [Int], max_steps: StepLimit) -> Report {
  baseline = Baseline(script, max_steps) catch broken {
    text = "{traces.trace(script, broken.normal)}\n{broken_text(script, broken, max_steps)}"
    return Report { text, passed: false }
  }

  run = baseline.run(cuts)
  if cuts.get(run.cuts.size) is some(steps) {
    fail UnreachedCut {
      message: "cut {run.cuts.size + 1} is due after {steps.with_noun("step")}, "
        + "but the run ends after {run.steps_since_cut.with_commas()}",
    }
  }

  trace = traces.trace(script, run)
  symptom = baseline.symptom(run) else return Report { text: "{trace}\nPASSED\n", passed: true }
  Report { text: "{trace}\n{failure_text(baseline, run, symptom)}", passed: false }
}

fn broken_text(script: Script, broken: BrokenScript, max_steps: StepLimit) -> Text {
  "FAILED with no cuts: {stop_text(script, broken.stop, max_steps)}\n"
}

fn failure_text(baseline: Baseline, run: Run, symptom: Symptom) -> Text {
  cuts = run.cuts.map(cut => "{cut.after_steps}").join(",")
  var text = "FAILED with --cuts {cuts}: {symptom_text(baseline, symptom)}\n"
  for index in 0..run.cuts.size { text += "  {traces.cut_text(baseline.script, run, index)}\n" }
  text
}

fn symptom_text(baseline: Baseline, symptom: Symptom) -> Text {
  match symptom {
    :stopped(stop) => stop_text(baseline.script, stop, baseline.max_steps)
    :differs(differences) => {
      wrong = differences.map(wrong => {
        "{cell_text(baseline.script, wrong.cell)} = {wrong.actual} (normally {wrong.expected})"
      })

      "ends with {shorten(wrong, ", ")}"
    }
  }
}

fn stop_text(script: Script, stop: Stop, max_steps: StepLimit) -> Text {
  place = statement_text(script, stop.statement)
  match stop.fault {
    :broken_assertion if script.statements[stop.statement].message is some(message) =>
      "broken assertion at {place}: {message}"
    :broken_assertion => "broken assertion at {place}"
    :out_of_range(cell) => "{cell_text(script, cell)} is out of range at {place}"
    :division_by_zero => "division by zero at {place}"
    :overflow => "a number doesn't fit in 64 bits at {place}"
    :out_of_steps => "still running after {max_steps.with_noun("step")} (--max-steps), at {place}"
  }
}
