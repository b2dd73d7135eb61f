// The powercut command. Only this module reads or prints anything.
import cli
import io
import scan
import system
import ./parser
import ./reports { Report }
import ./runs { StepLimit }
import ./scripts { Script }

// Runs a script with power cuts between its steps, to find records that get doubled or torn.
data Options { command: Command }

type Command =
  | run(file: cli.File, RunOptions)  // run the script once, and show every step

data RunOptions {
  max_steps: StepLimit = runs.default_step_limit,  // give up after N steps
}

Options is cli.Cli { command as "COMMAND" }

// The command can't do what it was asked to.
type Refusal { message: Text }

fn load(file: cli.File) -> Script {
  source = io.read_text(file.path()) catch e { fail Refusal { message: "{e.unquoted()}" } }
  parser.parse(source) catch mistake {
    at = scan.position(source, mistake.offset)
    fail Refusal { message: "{file.text()}:{at.line}:{at.column}: {mistake.message}" }
  }
}

fn perform(command: Command) -> Report {
  match command {
    :run(file, options) => reports.replay(load(file), options.max_steps)
  }
}

fn main() -> u8 {
  options = cli.read<Options>("powercut") catch e { return cli.report(e) }
  report = perform(options.command) catch refusal {
    return io.report(2, "powercut: {system.unquoted_line(refusal.message)}")
  }

  io.with_stdout(print => print(report.text)) catch e {
    return io.report(3, "powercut: the output is incomplete: {e}")
  }

  if report.passed { 0 } else { 1 }
}
