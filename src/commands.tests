// Checks that each script in examples/ shows what its comment says.
import ./formulas
import ./memory { Cell }
import ./model
import ./parser
import ./scripts { VariableId }
import ./verdicts { Difference }

const examples = embed "../examples/"

table Example | recovery_cuts: Int | finding: Str {
  doubled     | 0                  | "repeated write: line 6, `count += 1`"
  torn        | 0                  | "missed write: line 12, `checksum = altitude + speed`"
  erased      | 0                  | "erased reading = 1200; restart at line 6\n  changed write: line 7"
  repair      | 1                  | "repeated write: line 7, `miles += pending`"
  split       | 0                  | "torn write: line 9, `count = 256`\n    left count = 0 at step 1"
  slots       | 1                  | "survives any number of them"
  safe        | 1                  | "survives any number of them"
}

fn check_example(example: Example, recovery_cuts: Int) -> Report {
  file_name = "{example.name}.power"
  (_, bytes) = examples.first_where(((name, _)) => name == file_name) else panic("no such example")
  settings = CheckRequest { file_name, max_steps: 100, recovery_cuts, lists_all: false }
  check(parser.parse(bytes.utf8_lossy()), settings)
}

test "each example has its finding" {
  example = each(Example.all)
  report = check_example(example, example.recovery_cuts)
  expect report.passed == (example is :safe | :slots) and report.text.contains(example.finding)
}

test "the repair example survives any one cut" { expect check_example(:repair, 0).passed }

test "whatever ends an example's lines, it's refused or has all its statements" {
  (_, bytes) = examples[each(0..examples.size)]
  source = bytes.utf8_lossy()
  script = parser.parse(source.replace("\n", each("\r\n", "\r", "\r\r\n", "\n\r"))) catch _ {
    return
  }

  expect script.statements.map(statement => statement.text)
    == parser.parse(source).statements.map(statement => statement.text)
}

// A damaged script is either refused, with a place inside it, or checked like any other.
test "no damage to an example makes the checker panic" (which: u8, edits: List<(u16, u16)>) {
  (_, bytes) = examples[Int(which) % examples.size]
  var damaged = copy bytes
  for (to, from) in edits.first_items(3) {
    damaged[Int(to) % bytes.size] = bytes[Int(from) % bytes.size]
  }

  script = parser.parse(damaged.utf8_lossy()) catch mistake {
    expect mistake.offset <= damaged.size
    return
  }

  report = check(script, CheckRequest {
    file_name: "s",
    max_steps: 50,
    recovery_cuts: 1,
    lists_all: false,
  })

  expect report.passed != report.text.contains("FAILED")
  expect not report.text.contains("a bug in powercut")
}

// Each way that working out an assertion can go wrong.
table Trap     | source: Str               | heading: Str {
  broken       | "0"                       | "broken assertion"
  division     | "1 / 0"                   | "division by zero"
  overflow     | "9223372036854775807 + 1" | "a number doesn't fit"
  first_array  | "a[1 + w]"                | ": a["
  second_array | "b[1 + w]"                | ": b["
}

test "failures on one line are described together just if they're the same fault" {
  (early, late) = (each(Trap.all), each(Trap.all))

  // An early cut leaves w at 1, and a late one at 0.
  source = "lasting a[1]; lasting b[1]; working w = 1; checkpoint; w += 1; checkpoint\n"
    + "assert (w != 1 or {early.source}) and (w != 0 or {late.source})"
  settings = CheckRequest { file_name: "s", max_steps: 9, recovery_cuts: 0, lists_all: false }
  report = check(parser.parse(source), settings).text
  expect report.contains(early.heading) and report.contains(late.heading)
  expect report.count("FAILED with") == if early == late { 1 } else { 2 }
}

test "a write that doesn't fit is one fault, whatever the value or index" {
  source = `
    lasting a[2]: u8; working w = 1; checkpoint; w += 1; checkpoint
    task { a[w % 2] = 257 - w }
    `
  settings = CheckRequest { file_name: "s", max_steps: 9, recovery_cuts: 0, lists_all: true }
  listed = check(parser.parse(source), settings).text
  expect listed.contains("a[1] = 256 doesn't fit in u8 at line 2, `a[w % 2] = 257 - w`")
  expect listed.contains("a[0] = 257 doesn't fit in u8")
  grouped = check(parser.parse(source), CheckRequest { ..settings, lists_all: false }).text
  expect grouped.count("FAILED with") == 1
}

test "an array ends wrongly in one way, whichever cells are wrong, and however many" {
  source = `lasting log[4]; lasting i; while i < 4 { i += 1; log[i - 1] = log[0] + i }`
  settings = CheckRequest { file_name: "s", max_steps: 99, recovery_cuts: 0, lists_all: false }
  report = check(parser.parse(source), settings).text
  expect report.count("FAILED with") == 1 and report.contains("same way with --cuts 5 / 8 / 11\n")
}

test "a failure is still described if no write can be found that explains it" {
  baseline = Baseline(parser.parse("lasting n; n = 1"), 9)

  // No script is known to get there, so this makes up a difference.
  made_up = Difference { cell: Cell { variable: VariableId(0), index: 0 }, expected: 1, actual: 2 }
  var recoveries = Recoveries(baseline)
  failure = Failure(baseline, baseline.run([1]), :differs([made_up]))
  expect reports.failure_text(failure, try_diagnose(failure, edit recoveries)) == """
    FAILED with --cuts 1: ends with n = 2 (normally 1)
      power cut after step 1 (line 1); restart at line 1
      a bug in powercut kept it from finding the write to blame

    """
}

// Returns the variables that the model leaves wrong after these cuts, or none if it doesn't finish.
fn wrong_variables(sample: model.Sample, cuts_text: Str) -> Set<Int>? {
  outcome = sample.run(cuts_text.split(',').map(steps => steps.to_int() else panic("not a number")))
  if outcome.trouble is not none { return none }

  normal = sample.run([])
  var wrong = Set<Int>()
  for cell, value in outcome.cells {
    if cell != formulas.spare and value != normal.cells[cell] {
      wrong.add(min(cell, formulas.log_start))
    }
  }

  wrong
}

test "runs that are said to fail in the same way end wrongly in the same variables" {
  set_time_limit(120s)
  var compared = 0
  samples = model.draw(1_000, model.sample)
    + model.draw(1_000, model.varied_sample)
    + model.draw(200, model.tearing_sample)
  settings = CheckRequest {
    file_name: "s",
    max_steps: model.max_steps,
    recovery_cuts: 1,
    lists_all: false,
  }

  for sample in samples {
    for paragraph in check(parser.parse(sample.source()), settings).text.split_text("\n\n") {
      (failure, some(others)) =
        paragraph.cut_text("  fails in the same way with --cuts ") else continue
      described = failure.trim_prefix("FAILED with --cuts ").cut(':').0
      for cuts in others.trim().cut_text(" and ").0.split_text(" / ") {
        expect wrong_variables(sample, cuts) == wrong_variables(sample, described)
        compared += 1
      }
    }
  }

  expect compared >= 1_000
}
