// Checks the scripts in examples/: as they are, with other line ends, and damaged.
import ./commands { Report, check, request }
import ./parser

const examples = embed "../examples/"

table Example | recovery_cuts: Int | finding: Str {
  doubled     | 0                  | "repeated write: line 6, `count += 1`"
  torn        | 0                  | "missed write: line 12, `checksum = altitude + speed`"
  erased      | 0                  | "erased reading = 1200; restart at line 6\n  changed write: line 7"
  repair      | 1                  | "repeated write: line 7, `miles += pending`"
  split       | 0                  | "torn write: line 9, `count = 256`\n    left count = 0 at step 1"
  slots       | 1                  | "survives any number of them"
  safe        | 1                  | "survives any number of them"
}

fn check_example(example: Example, recovery_cuts: Int) -> Report {
  file_name = "{example.name}.power"
  (_, bytes) = examples.first_where(((name, _)) => name == file_name) else panic("no such example")
  check(parser.parse(bytes.utf8_lossy()), request(max_steps: 100, recovery_cuts: recovery_cuts))
}

test "each example has its finding" {
  example = each(Example.all)
  report = check_example(example, example.recovery_cuts)
  expect report.passed == (example is :safe | :slots) and report.text.contains(example.finding)
}

test "the repair example survives any one cut" { expect check_example(:repair, 0).passed }

test "whatever ends an example's lines, it's refused or has all its statements" {
  (_, bytes) = examples[each(0..examples.size)]
  source = bytes.utf8_lossy()
  script = parser.parse(source.replace("\n", each("\r\n", "\r", "\r\r\n", "\n\r"))) catch _ {
    return
  }

  expect script.statements.map(statement => statement.text)
    == parser.parse(source).statements.map(statement => statement.text)
}

// A damaged script is either refused, with a place inside it, or checked like any other.
test "no damage to an example makes the checker panic" (which: u8, edits: List<(u16, u16)>) {
  (_, bytes) = examples[Int(which) % examples.size]
  var damaged = copy bytes
  for (to, from) in edits.first_items(3) {
    damaged[Int(to) % bytes.size] = bytes[Int(from) % bytes.size]
  }

  script = parser.parse(damaged.utf8_lossy()) catch mistake {
    expect mistake.offset <= damaged.size
    return
  }

  report = check(script, request(max_steps: 50, recovery_cuts: 1))
  expect report.passed != report.text.contains("FAILED")
  expect not report.text.contains("a bug in powercut")
}
