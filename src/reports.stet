// Words what the commands found.
import ./runs { StepLimit, Stop }
import ./scripts { Script }
import ./traces { cell_text }

pub data Report { text: Text, passed: Bool }

// Runs the script once, and shows every step.
pub fn replay(script: Script, max_steps: StepLimit) -> Report {
  run = runs.run(script, [], max_steps)
  verdict = if run.stop is some(stop) {
    "FAILED: {stop_text(script, stop, max_steps)}"
  } else {
    "PASSED"
  }

  Report { text: "{traces.trace(script, run)}\n{verdict}\n", passed: run.stop is none }
}

fn stop_text(script: Script, stop: Stop, max_steps: StepLimit) -> Text {
  statement = script.statements[stop.statement]
  place = "line {statement.line}, `{statement.text}`"
  match stop.fault {
    :broken_assertion if statement.message is some(message) =>
      "broken assertion at {place}: {message}"
    :broken_assertion => "broken assertion at {place}"
    :out_of_range(cell) => "{cell_text(script, cell)} is out of range at {place}"
    :division_by_zero => "division by zero at {place}"
    :overflow => "a number doesn't fit in 64 bits at {place}"
    :out_of_steps => "still running after {max_steps.with_noun("step")} (--max-steps), at {place}"
  }
}
