// The powercut command. Only this module reads or prints anything.
import cli
import io
import scan
import system
import ./commands { CheckRequest, Report }
import ./first_values
import ./parser
import ./reports
import ./runs { StepLimit }
import ./scripts { Script }
import ./search { RunLimit }
import ./verdicts { breaks, is_reached, survives }

// Runs a script with power cuts between its steps, to find records that get doubled or torn.
data Options { command: Command }

type Command =
  // run the script with a cut at each step, and report failures
  | check(file: cli.File, CheckOptions)
  | run(file: cli.File, RunOptions)  // run the script once, and show every step

type CutCount = Int where it >= 0

data CheckOptions {
  set: List<cli.AnyText>,       // make N the first value of a lasting number, or of a cell NAME[I]
  recovery_cuts: CutCount = 0,  // follow each cut with up to N more, while the script recovers
  // stop trying recovery cuts after N runs with cuts; every single cut is always tried
  max_runs: RunLimit = search.default_run_limit,
  all: Bool,  // describe every failure, and not just the first of each kind
  max_steps: StepLimit = runs.default_step_limit,  // give up after N steps without a cut
}

data RunOptions {
  set: List<cli.AnyText>,  // make N the first value of a lasting number, or of a cell NAME[I]
  cuts: CutList?,  // cut the power after A steps, again B steps later, and so on
  max_steps: StepLimit = runs.default_step_limit,  // give up after N steps without a cut
}

Options is cli.Cli { command as "COMMAND" }
CheckOptions is cli.Cli { set as "--set NAME=N" }
RunOptions is cli.Cli { set as "--set NAME=N", cuts as "--cuts A,B,..." }

type CutList { steps: List<Int> }

CutList is Shown {
  fn text(self) -> Text { reports.cuts_text(@steps) }
}

CutList is FromText {
  misfit = "must be numbers of steps with commas between them, such as 5 or 5,2"

  fn read(text: Str) -> CutList? {
    var steps = List<Int>()
    for part in text.split(',') { steps.push(try Int.of(try part.to_u64())) }
    CutList { steps }
  }
}

// The command can't do what it was asked to.
type Refusal { message: Text }

// Returns the script in a file, with the first values that the settings give it.
fn load(file: cli.File, set: [cli.AnyText]) -> Script {
  source = io.read_text(file.path()) catch e { fail Refusal { message: "{e.unquoted()}" } }
  var script = parser.parse(source) catch mistake {
    at = scan.position(source, mistake.offset)
    fail Refusal { message: "{file.text()}:{at.line}:{at.column}: {mistake.message}" }
  }

  first_values.apply_all(edit script, texts(set)) catch bad {
    fail Refusal { message: "--set `{bad.text}`: {bad.reason}" }
  }

  script
}

fn texts(set: [cli.AnyText]) -> List<Text> { set.map(setting => setting.text()) }

fn perform(command: Command) -> Report {
  // `check` passes just if the script that was read survives the cuts that the options ask for.
  claim if succeeds and command is :check(_, options) {
    last load returned script
      and result.passed == survives(script, options.max_steps, 1 + options.recovery_cuts)
  }

  // `run` gives the verdict on the cuts that were asked for, if the search could have listed them.
  claim if succeeds and command is :run(_, options) {
    last load returned script
      and if is_reached(script, options.max_steps, options.cuts?.steps else []) {
        result.passed == not breaks(script, options.max_steps, options.cuts?.steps else [])
      }
  }

  // Both commands load the script with the settings that they were given.
  claim before load(_, set) {
    set == match command {
      :check(_, options) => options.set
      :run(_, options) => options.set
    }
  }

  match command {
    :check(file, options) => {
      request = CheckRequest {
        file_name: file.text(),
        settings: texts(options.set),
        max_steps: options.max_steps,
        recovery_cuts: options.recovery_cuts,
        max_runs: options.max_runs,
        lists_all: options.all,
      }

      script = load(file, options.set)
      commands.check(script, request) catch unfinished {
        fail Refusal {
          message: "stopped at --max-runs {options.max_runs} with no failure so far; "
            + "the largest --recovery-cuts that it finished is {unfinished.recovery_cuts}",
        }
      }
    }
    :run(file, options) => {
      script = load(file, options.set)
      commands.replay(script, options.cuts?.steps else [], options.max_steps) catch unreached {
        fail Refusal { message: unreached.message }
      }
    }
  }
}

fn main() -> u8 {
  // The exit code is the verdict, unless the report couldn't be written.
  claim io.with_stdout failed _ or every perform returned report {
    result == if report.passed { 0 } else { 1 }
  }

  claim if io.with_stdout failed _ { result == 3 }
  claim if perform failed _ { result == 2 }

  options = cli.read<Options>("powercut") catch e { return cli.report(e) }
  report = perform(options.command) catch refusal {
    return io.report(2, "powercut: {system.unquoted_line(refusal.message)}")
  }

  io.with_stdout(print => print(report.text)) catch e {
    return io.report(3, "powercut: the output is incomplete: {e}")
  }

  if report.passed { 0 } else { 1 }
}
