import ./parser

// Returns the lasting values that aren't 0 at the end of a run, which has to make all of its cuts.
fn ending(source: Str, cuts: [Int]) -> Text {
  script = parser.parse(source)
  ended = run(script, cuts, default_step_limit)
  expect ended.stop is none and ended.cuts.size == cuts.size
  entries = ended.machine.lasting.entries()
  entries.map(entry => "{script.variables[entry.cell.variable].name}={entry.value}").join(" ")
}

test "a cut keeps completed lasting writes, and the script starts again" {
  source = "lasting a = 10; lasting b; a += 1; b += 1"
  expect ending(source, []) == "a=11 b=1" and ending(source, [0]) == "a=11 b=1"
  expect ending(source, [1]) == "a=12 b=1" and ending(source, [2]) == "a=12 b=2"
  expect ending(source, [1, 1, 2]) == "a=14 b=2"
}

test "a checkpoint saves the place, and not working memory" {
  source = "lasting a; lasting b; working w = 5; a += 1; checkpoint; b = w + 1"
  expect ending(source, [2]) == "a=2 b=6" and ending(source, [3]) == "a=1 b=1"
  expect ending("lasting a; a += 1; checkpoint", [2]) == "a=1"
}

test "recover runs from its top after each cut, and at no other time" {
  source = `lasting a; lasting b; lasting c; c = 1; recover { a += 1; if b < 9 { b += 1 } }; c += 1`
  expect ending(source, []) == "c=2" and ending(source, [0]) == "a=1 b=1 c=2"
  expect ending(source, [1, 1, 0]) == "a=2 b=1 c=2"
  expect ending(`lasting a; recover {}; a += 1`, [1]) == "a=2"
}

test "a cut that's due after the end doesn't happen" {
  expect run(parser.parse("assert 1"), [2], 9).cuts.is_empty()
  expect run(parser.parse("assert 0"), [1], 9).cuts.is_empty()
}

test "the step limit starts again after a cut" {
  expect run(parser.parse("assert 1; assert 1"), [2, 2], 2).stop is none
}

test "a task's writes are made once, wherever the cuts fall" {
  source = `lasting a = 1; lasting b = 5; task { a += 1; b = 0; a += a }`
  first = each(0..=5)
  expect ending(source, [first]) == "a=4"
  if first < 5 { expect ending(source, [first, each(0..=5)]) == "a=4" }
}

test "recover sees all of a task's writes or none" {
  source = `lasting a; lasting b; lasting seen; recover { seen = 1 + a + b }; task { a = 1; b = 1 }`
  expect ending(source, [each(0..=3)]) == "a=1 b=1 seen=1"
  expect ending(source, [4]) == "a=1 b=1 seen=3"
}

test "a task restarts from its own start, without working memory" {
  source = `lasting a; lasting b; working w = 5; a += 1; task { b = w + 1 }`
  expect ending(source, [3]) == "a=1 b=1" and ending(source, [5]) == "a=1 b=6"
}

test "a task in recover is all or nothing, and doesn't move the restart point" {
  source = `lasting a; lasting b; lasting c; recover { task { a += 1; b += 1 } }; c += 1`
  expect ending(source, [1, 3]) == "a=1 b=1 c=2" and ending(source, [1, 4]) == "a=2 b=2 c=2"
}

test "a cut between bytes leaves those written, and the restart reads what they make" {
  source = `lasting n: u32 = 65535; lasting seen; recover { seen = n + 1 }; n = 65536`
  (cut, left) = each((0, 65_535), (1, 65_280), (2, 0), (3, 65_536), (4, 65_536))
  expect ending(source, [cut]) == "n=65536 seen={left + 1}"
}

test "a write in recover is split too, unless it's in a task" {
  expect ending(`lasting n: u16 = 255; recover { n += 1 }`, [0, 1]) == "n=1"
  expect ending(`lasting n: u16 = 255; recover { task { n += 1 } }`, [0, each(1, 2)]) == "n=256"
}

test "each byte counts toward the step limit, even one that doesn't change" {
  script = parser.parse("lasting n: i64; n = 0")
  expect run(script, [], 8).stop is none and run(script, [], 7).stop?.fault == :out_of_steps
}

test "a value that doesn't fit writes no byte" {
  stopped = run(parser.parse("lasting n: u16 = 7; n = 65537"), [], 9)
  expect stopped.steps.is_empty() and stopped.machine.lasting.entries()[0].value == 7
}
