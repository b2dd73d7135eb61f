// Checks which failures `check` describes together, and that it describes one that has no
// diagnosis.
import ./formulas
import ./memory { Cell }
import ./model
import ./parser
import ./scripts { VariableId }
import ./verdicts { Difference }

pub fn request(
  max_steps: StepLimit,
  recovery_cuts: Int = 0,
  lists_all: Bool = false,
) -> CheckRequest {
  CheckRequest { file_name: "s", max_steps, recovery_cuts, lists_all }
}

// Each way that working out an assertion can go wrong.
table Trap     | source: Str               | heading: Str {
  broken       | "0"                       | "broken assertion"
  division     | "1 / 0"                   | "division by zero"
  overflow     | "9223372036854775807 + 1" | "a number doesn't fit"
  first_array  | "a[1 + w]"                | ": a["
  second_array | "b[1 + w]"                | ": b["
}

test "failures on one line are described together just if they're the same fault" {
  (early, late) = (each(Trap.all), each(Trap.all))

  // An early cut leaves w at 1, and a late one at 0.
  source = "lasting a[1]; lasting b[1]; working w = 1; checkpoint; w += 1; checkpoint\n"
    + "assert (w != 1 or {early.source}) and (w != 0 or {late.source})"
  report = check(parser.parse(source), request(max_steps: 9)).text
  expect report.contains(early.heading) and report.contains(late.heading)
  expect report.count("FAILED with") == if early == late { 1 } else { 2 }
}

test "a write that doesn't fit is one fault, whatever the value or index" {
  source = `
    lasting a[2]: u8; working w = 1; checkpoint; w += 1; checkpoint
    task { a[w % 2] = 257 - w }
    `
  listed = check(parser.parse(source), request(max_steps: 9, lists_all: true)).text
  expect listed.contains("a[1] = 256 doesn't fit in u8 at line 2, `a[w % 2] = 257 - w`")
  expect listed.contains("a[0] = 257 doesn't fit in u8")
  grouped = check(parser.parse(source), request(max_steps: 9)).text
  expect grouped.count("FAILED with") == 1
}

test "an array ends wrongly in one way, whichever cells are wrong, and however many" {
  source = `lasting log[4]; lasting i; while i < 4 { i += 1; log[i - 1] = log[0] + i }`
  report = check(parser.parse(source), request(max_steps: 99)).text
  expect report.count("FAILED with") == 1 and report.contains("same way with --cuts 5 / 8 / 11\n")
}

// Returns the variables that the model leaves wrong after these cuts, or none if it doesn't finish.
fn wrong_variables(sample: model.Sample, cuts_text: Str) -> Set<Int>? {
  outcome = sample.run(cuts_text.split(',').map(steps => steps.to_int() else panic("not a number")))
  if outcome.trouble is not none { return none }

  normal = sample.run([])
  var wrong = Set<Int>()
  for cell, value in outcome.cells {
    if cell != formulas.spare and value != normal.cells[cell] {
      wrong.add(min(cell, formulas.log_start))
    }
  }

  wrong
}

test "runs that are said to fail in the same way end wrongly in the same variables" {
  set_time_limit(120s)
  var compared = 0
  samples = model.draw(1_000, model.sample)
    + model.draw(1_000, model.varied_sample)
    + model.draw(200, model.tearing_sample)
  for sample in samples {
    report = check(parser.parse(sample.source()), request(model.max_steps, recovery_cuts: 1))
    for paragraph in report.text.split_text("\n\n") {
      (failure, some(others)) =
        paragraph.cut_text("  fails in the same way with --cuts ") else continue
      described = failure.trim_prefix("FAILED with --cuts ").cut(':').0
      for cuts in others.trim().cut_text(" and ").0.split_text(" / ") {
        expect wrong_variables(sample, cuts) == wrong_variables(sample, described)
        compared += 1
      }
    }
  }

  expect compared >= 1_000
}

test "a failure is still described if no write can be found that explains it" {
  baseline = Baseline(parser.parse("lasting n; n = 1"), 9)

  // No script is known to get there, so this makes up a difference.
  made_up = Difference { cell: Cell { variable: VariableId(0), index: 0 }, expected: 1, actual: 2 }
  var recoveries = Recoveries(baseline)
  failure = Failure(baseline, baseline.run([1]), :differs([made_up]))
  expect reports.failure_text(failure, try_diagnose(failure, edit recoveries)) == """
    FAILED with --cuts 1: ends with n = 2 (normally 1)
      power cut after step 1 (line 1); restart at line 1
      a bug in powercut kept it from finding the write to blame

    """
}
