import random
import ./blame_tests/helpers { blamed, diagnose_alone, each_failure }
import ./diagnoses { Diagnosis }
import ./failures { Failure }
import ./memory { Cell, Entry }
import ./model
import ./parser
import ./runs { Run }
import ./trials { Trials }
import ./verdicts { Baseline }
import ./writes { writes_by_section }

test "a doubled record is blamed, and a harmless repeat isn't" {
  source = `lasting log[2]; lasting n; lasting on; on = 1; log[n] = 7 * on; n += 1`
  expect blamed(source, [3]) == ["repeated log[0] = 7 as log[1] = 7", "repeated n = 1 as n = 2"]
}

test "a repeat is found in a loop with checkpoints, though the loop runs as often as ever" {
  source = `
    lasting log[3]; lasting n; lasting x
    while n < 3 { x = 10 * n + 10; checkpoint; log[n] = x; n += 1; checkpoint }
    `
  expect blamed(source, [5]) == ["repeated log[0] = 10 as log[1] = 10", "repeated n = 1 as n = 2"]
}

test "in a loop that keeps its own place, the write beside the cut is blamed" {
  expect blamed(`lasting i; lasting n; while i < 4 { n += 1; i += 1 }`, [5])
    == ["repeated n = 2 as n = 3"]
  expect blamed(`lasting i; lasting log[3]; while i < 3 { i += 1; log[i - 1] = 7 }`, [5])
    == ["missed log[1] = 7"]
}

test "a write is missed if its flag was set too early" {
  expect blamed(`lasting done; lasting a; if not done { done = 1; a = 5 }`, [2]) == ["missed a = 5"]
}

test "erased working memory changes a write, skips one or adds one" {
  start = "lasting a; working w = 5; checkpoint; "
  expect blamed(start + `task { a = w + 1 }`, [4]) == ["changed a = 6 to a = 1"]
  expect blamed(start + `checkpoint; if w { a = 1 }`, [2]) == ["missed a = 1"]
  expect blamed(start + `if not w { a = 1 }`, [2]) == ["extra a = 1"]
}

test "the blame goes to the first wrong write, and not to those that copy it" {
  source = `lasting n may differ; lasting boots may differ; lasting a; boots += 1; n += 1; checkpoint; a = n`
  expect blamed(source, [2]) == ["repeated n = 1 as n = 2"]
}

test "an exact repeat is blamed if it undoes a later write" {
  source = `lasting state; lasting done; state = 1; if not done { state = 2; done = 1 }`
  expect blamed(source, [4]) == ["repeated state = 1 as state = 1"]
}

test "an interrupted repair is blamed, and not the part of it that was right" {
  source = `
    lasting n; lasting owed
    recover { if owed { n += owed; owed = 0 } }
    task { owed = 5 }
    task { n += owed; owed = 0 }
    `
  expect blamed(source, [3, 2]) == ["repeated n = 5 as n = 10"]
}

test "a half-written record is blamed on the write that the cut came before" {
  source = `lasting a; lasting b; lasting c; recover { assert a == b }; a += 1; c = 1; b += 1`
  expect blamed(source, [1]) == ["missed b = 1"]
}

test "an assertion in the middle of a loop is blamed on the repeat that broke it" {
  source = `lasting i; lasting n; while i < 4 { n += 5; i += 1; assert n == 5 * i }`
  expect blamed(source, [2]) == ["repeated n = 5 as n = 10"]
}

test "a log that overflows is blamed on the doubled record" {
  expect blamed(`lasting log[1]; lasting n; log[n] = 7; n += 1`, [2]) == ["retried log[0] = 7"]
  source = `lasting log[2]; lasting n; lasting i; while i < 2 { log[n] = i + 1; n += 1; i += 1 }`
  expect blamed(source, [3]) == ["repeated log[0] = 1 as log[1] = 1"]
}

test "a lock that's never released is a missed write" {
  source = `lasting lock; lasting a; while lock {}; lock = 1; a = 1; lock = 0`
  expect blamed(source, [2]) == ["missed lock = 0"]
}

test "an assertion may break because a later write has survived" {
  expect blamed(`lasting n; assert n == 0; n = 1`, [2]) == ["surviving n = 1"]
}

test "a task that stops is blamed for the writes that it holds" {
  source = `lasting a; working w = 5; task { a = w; assert a == 5 }`
  expect blamed(source, [2]) == ["changed a = 5 to a = 0"]
}

test "no write is blamed if only working memory is wrong" {
  source = `lasting log[2]; working w = 5; log[0] = w; checkpoint; assert log[0] == w; log[1] = 1`
  expect blamed(source, [3]) == []
}

const two_counts = "lasting a; lasting b; working w; a += 1; b += 1; checkpoint; "

test "a doubled count isn't blamed if reading it makes no difference" {
  ending = each(`assert a > 0 and b == 1`, `w = a; w = b; assert w == 1`, `assert b == 1; b = a`)
  expect blamed(two_counts + ending, [2]) == ["repeated b = 1 as b = 2"]
}

test "two writes are blamed if either would do, and if it takes both" {
  ending = each(`assert a == 1 and b == 1`, `assert a == 1 or b == 1`)
  expect blamed(two_counts + ending, [2]) == ["repeated a = 1 as a = 2", "repeated b = 1 as b = 2"]
}

test "a write is blamed though erased working memory would do as well" {
  source = `lasting n; working w = 1; checkpoint; n += 1; assert n == 1 and w`
  expect blamed(source, [3]) == ["repeated n = 1 as n = 2"]
}

test "writes are blamed if they matter together, though none does alone" {
  source = `
    lasting a; lasting b; lasting c
    a += 1; b += 1; c += 1; checkpoint
    assert a + b + c < 5
    `
  expect blamed(source, [3]) == ["repeated b = 1 as b = 2", "repeated c = 1 as c = 2"]
}

test "an endless run is blamed on what keeps it going, or used up its steps" {
  source = `lasting a; lasting lock; if a { a = 0 }; while lock { a += 1 }; lock = 1; lock = 0`
  expect blamed(source, [3]) == ["missed lock = 0"]
  loops = `working i; while i < 15 * b { i += 1 }; while w < 30 { w += 1 }`
  expect blamed(two_counts + loops, [2]) == ["repeated b = 1 as b = 2"]
}

test "a doubled count isn't blamed for a test that it doesn't decide" {
  ending = each(
    `if a > 0 { assert b == 1 }`,
    `if a > 0 and b > 1 { assert false }`,
    `if a > 1 { w = 1 }; assert b == 1`,
    `while w < a { w += 1 }; w = 0; while w < b { w += 1 }; assert w == 1`,
  )
  expect blamed(two_counts + ending, [2]) == ["repeated b = 1 as b = 2"]
  expect blamed(`lasting n; working w = 1; checkpoint; n += 1; if n > 0 { assert w }`, [3]) == []
}

test "a repeat is blamed though the run passes until a later cut" {
  source = `
    lasting n may differ; working w
    n += 1; checkpoint
    w = 1; checkpoint
    if n > 1 { assert w }
    `
  expect blamed(source, [1, 4]) == ["repeated n = 1 as n = 2"]
  expect blamed(source, [1, 2, 2]) == ["repeated n = 1 as n = 2"]
}

test "a repeat is blamed if it moves the point where a later cut restarts" {
  source = `
    lasting n may differ; working w
    n += 1; checkpoint
    w = 1; if n > 1 { checkpoint }; assert w
    `
  expect blamed(source, [1, 5]) == ["repeated n = 1 as n = 2"]
}

test "a surviving write is blamed though the run stops after another restart point" {
  source = `
    lasting a; lasting b; working seen
    recover { if a != b { seen = 1 } }
    a = 1; b = 1; checkpoint
    assert not seen
    `
  expect blamed(source, [1]) == ["surviving a = 1"]
}

test "a half-written record is blamed, and not what recovery writes on the way to finding it" {
  recovery = each(`if a != b { x = 1 }; assert not x`, `x += 1; if x > 0 { assert a == b }`)
  source = "lasting a; lasting b; lasting x may differ; recover \{ {recovery} }; a = 1; b = 1"
  expect blamed(source + "; checkpoint", [1]) == ["missed b = 1"]
}

test "a write that the restart makes again in time isn't blamed for erased working memory" {
  ending = each(`if not w { assert n == 0 }`, `checkpoint; if not w { assert n == 0 }`)
  expect blamed(`lasting n; working w = 1; checkpoint; n = 1; ` + ending, [3]) == []
}

test "a write that stops the run is named, though nothing reads it" {
  expect blamed(`lasting a; working w = 1; checkpoint; a = 5 / w`, [2]) == ["missed a = 5"]
}

test "a write is blamed if the run would pass without it, though the normal run makes it too" {
  source = `lasting n; working w = 1; checkpoint; if w { n = 1 }; assert w or n == 0`
  expect blamed(source, [4]) == ["surviving n = 1"]
}

test "a restart that skips a task or adds one isn't blamed for the writes after it" {
  start = "lasting done; lasting a; lasting b; lasting n; "
  expect blamed(start + `if not done { done = 1; task { a = 1 } }; b = 1; assert a or not b`, [2])
    == ["missed a = 1"]
  expect blamed(start + `if n { task { a = 1 } }; b = 1; n += 1; assert not a or not b`, [3])
    == ["extra a = 1"]
  expect blamed(start + `if n { checkpoint }; n += 1`, [2]) == ["repeated n = 1 as n = 2"]
}

test "a repeat that skips a turn of a loop is blamed, whichever turn it is" {
  source = `lasting i; lasting total; while i < 3 { task { total += 5 }; i += 1 }`
  expect blamed(source, [5]) == ["repeated i = 1 as i = 2"]
  expect blamed(source, [10]) == ["repeated i = 2 as i = 3"]
}

test "an extra write is named beside a repeat that stops the run, past another restart point" {
  source =
    `lasting busy; lasting k; lasting log[2]; if busy { task { k = 5 } }; busy = 1; log[k] = 7`
  expect blamed(source, [3]) == ["extra k = 5", "retried log[0] = 7"]
}

test "in a loop, a write before a repeat is extra if it's one too many, and not if it's only early" {
  start =
    "lasting seq may differ; lasting off may differ; lasting busy; lasting k; lasting log[4]\n"
  too_many = `
    while k < 2 {
      if busy or k { off = 1 }
      seq += 1; busy = 1; if not off { task { log[seq] = 7 } }; busy = 0; k += 1
    }
    `
  expect blamed(start + too_many, [4]) == ["extra off = 1", "repeated seq = 1 as seq = 2"]

  // The restart skips the task, so its first section has all the turns.
  early = `
    while k < 2 { seq = k; if not busy { busy = 1; task { log[seq] = 7 } }; log[3] = 1; k += 1 }
    `
  expect not blamed(start + early, [4]).any(blame => blame.starts_with("extra"))
}

test "a half-written record that's tested at the top of the script is blamed as if recovery had tested it" {
  check = each(`assert a == b`, `if a == b {} else { assert false }`)
  expect blamed("lasting a; lasting b; {check}; a = 1; b = 1; checkpoint", [2]) == ["missed b = 1"]
}

test "a write that's still to come isn't blamed just because it would have skipped the test" {
  source = `
    lasting done; working w = 1; checkpoint
    if not done { if w {} else { assert false } }
    done = 1
    `
  expect blamed(source, [2]) == []
}

test "a write that a later cut leaves is blamed, though the earlier cuts fail in another way" {
  source = `
    lasting n; lasting a; lasting boots may differ
    recover { boots += 1; assert boots > 0 and a == 0 }
    n += 1; a = 1; boots += 1
    `
  expect blamed(source, [1]) == ["repeated n = 1 as n = 2"]
  expect blamed(source, [1, 5]) == ["surviving a = 1"]
}

test "a count isn't blamed for deciding in which turn of a loop a harmless step comes" {
  source = `
    lasting n; lasting ticks may differ; working i; working w
    while i < 2 and ticks >= 0 { n += 1; ticks += 1; if ticks > 1 { w = 1 }; i += 1 }
    `
  expect blamed(source, [3, 5]) == ["repeated n = 1 as n = 2"]
}

test "a write that a loop makes in every turn is changed, and not repeated, if it goes wrong" {
  start = "lasting a; lasting k; working w = 2; checkpoint; "
  expect blamed(start + `while k < 3 { a = w; k += 1 }`, [5]) == ["changed a = 2 to a = 0"]
  expect blamed(start + `while k < 3 { a = 10 / w; k += 1 }`, [5]) == ["missed a = 5"]
}

test "a write is missed in one turn of a loop, though an earlier turn made the same one" {
  start = "lasting busy; lasting k; "
  expect blamed(start + `while k < 2 { k += 1; busy = 1; busy = 0 }`, [7]) == ["missed busy = 0"]
  watched = `recover { assert not busy }; while k < 2 { busy = 1; busy = 0; k += 1 }`
  expect blamed(start + watched, [6]) == ["missed busy = 0"]
}

test "a write that would only store the same value again isn't the one that's missed" {
  source = `lasting a; lasting k; recover { assert a != 1 }; while k < 2 { a = 1; k += 1 }; a = 2`
  expect blamed(source, [2]) == ["missed a = 2"]
}

test "a value that goes back and forth is blamed for a turn too many or too few" {
  start = "lasting side; lasting slot[2]; lasting k; "
  expect blamed(start + `while k < 4 { k += 1; side = 1 - side }`, [5]) == ["missed side = 0"]
  expect blamed(start + `while k < 4 { side = 1 - side; slot[side] = k; k += 1 }`, [2])
    == ["repeated side = 1 as side = 0"]
}

test "a count isn't blamed for the steps that it costs, in a run that doesn't run out" {
  source = `
    lasting boots may differ; lasting n; working w
    boots += 1; n += 1; checkpoint
    if boots == 1 { w = 1; w = 2 }
    if n > 1 { w = 3; w = 4 }
    assert boots > 0 and n == 1
    `
  expect blamed(source, [2], max_steps: each(8, 100)) == ["repeated n = 1 as n = 2"]
}

test "a count isn't blamed for coming between two writes of a task that the cut abandoned" {
  source = `
    lasting on; lasting ticks may differ
    recover { assert ticks >= 0 and on }
    task { ticks += 1; on = 1; ticks += 1; on = 0 }
    `
  expect not blamed(source, [each(1..=5)]).any(blame => blame.contains("ticks"))
}

test "a write that's cut short is made if its cell holds the new value, and not if it holds the old" {
  expect blamed(`lasting n: u32; n += 1`, [each(1..=4)]) == ["repeated n = 1 as n = 2"]
  source = `lasting done; lasting a: u32 high first; if not done { done = 1; a = 5 }`
  expect blamed(source, [each(2..=5)]) == ["missed a = 5"]
}

const full_count = "lasting n: u16 = 255; lasting a; working w; "

test "a tear is blamed whichever way its value leads to the failure" {
  ending = each(
    `n += 1`,
    `n = 256; recover { a = n - 255; assert a >= 0; a = 0 }`,
    `n = 256; recover { if n < 255 { w = 1 } }; checkpoint; if w { a = 1 }`,
    `n = 256; recover { while n < 255 {} }`,
    `n = 256; recover { w = 1 / n }`,
    `n += 1; a = n`,
  )
  expect blamed(full_count + ending, [1]) == ["torn n = 0"]
}

test "a torn value that's still there at the end is blamed, and not called missed" {
  expect blamed(full_count + `if not a { a = 1; n = 256 }`, [3]) == ["torn n = 0"]
  source = `lasting n: u16 = 255; lasting a may differ; recover { if not a { a = 1; n = 256 } }`
  expect blamed(source, [0, 3]) == ["extra a = 1", "torn n = 0"]
}

test "another wrong write is named beside a tear" {
  expect blamed(full_count + `a += 1; n += 1`, [2]) == ["repeated a = 1 as a = 2", "torn n = 0"]
  expect blamed(full_count + `if n == 255 { n = 256; a = 5 }`, [2])
    == ["torn n = 0", "missed a = 5"]
}

test "a torn value isn't blamed if it's overwritten unread, or reading it makes no difference" {
  recovery = each("", `recover { assert n >= 0 }; `, `recover { assert not a or n >= 255 }; `)
  expect blamed(full_count + recovery + `w = 256; checkpoint; n = w`, [3])
    == ["changed n = 256 to n = 0"]
}

test "a tear that's harmless at first is blamed when a later cut makes it count" {
  source = `
    lasting n: u16 = 255 may differ; working w
    n += 1; checkpoint
    w = 1; checkpoint
    if n < 255 { assert w }
    `
  expect blamed(source, [1, 5]) == ["torn n = 0"]
}

test "of two tears in one cell, only the one that's read is blamed" {
  source = `
    lasting n: u32 = 16777215; lasting boots may differ
    recover { boots += 1; if boots == 2 { assert n >= 16777215 } }
    n = 16777216
    `
  expect blamed(source, [1, 4]) == ["torn n = 16711680"]

  // Here the second cut leaves the first one's value as it was.
  expect blamed(source, [2, 3]) == ["repeated boots = 1 as boots = 2", "torn n = 16711680"]
}

test "a tear is named though another cause would do as well" {
  (rest, cut, others) = each(
    (`a += 1; n += 1; checkpoint; assert a == 1 and n == 256`, 2, "repeated a = 1 as a = 2, "),
    (`w = 1; checkpoint; n += 1; assert n == 256 and w`, 3, ""),
    (`recover { assert a == 0 and n >= 255 }; a = 1; n = 256`, 2, ""),
  )
  expect blamed(full_count + rest, [cut]).join(", ") == others + "torn n = 0"
}

test "a tear in the middle of a record is named, though the record isn't whole either way" {
  (check, ending) = each(
    (`assert a == b and b == c`, ""),
    (`if a == b and b == c { ok = 1 }; assert ok`, ""),
    (`if a != b or b != c { ok = 1 }`, `checkpoint; assert not ok`),
  )
  start = "lasting a: u16; lasting b: u16; lasting c: u16; working ok; recover \{ {check} }\n"
  expect blamed("{start}a = 300; b = 300; c = 300; {ending}", [3]) == ["torn b = 44"]
}

test "so is one in a later turn of a loop" {
  source = `
    lasting a; lasting b: u16; lasting c
    recover { assert a == b and b == c }
    while c < 600 { a += 300; b += 300; c += 300 }
    `
  expect blamed(source, [8]) == ["torn b = 344"]
}

test "a torn value that's never read doesn't hide another write's bearing" {
  source = full_count
    + `recover { if a == 0 and n >= 255 {} else { w = 1 } }; a = 1; n = 256; checkpoint; assert not w`
  expect blamed(source, [each(1, 2)]) == ["surviving a = 1"]
}

test "two tears are both named if either would do" {
  source = `
    lasting a: u16 = 255 may differ; lasting b: u16 = 255 may differ; working w
    a += 1; checkpoint; b += 1; checkpoint; w = 1; checkpoint
    assert w or (a > 255 and b > 255)
    `
  expect blamed(source, [1, 4, 5]) == ["torn a = 0", "torn b = 0"]
}

test "a tear whose bytes are left by a later one is blamed through that one" {
  source = `
    lasting n: u32 = 16777215 may differ; lasting boots may differ; working w = 16777216
    recover { boots += 1; if boots == 2 { assert n >= 16711680 } else { w = 257 } }
    checkpoint; n = w
    `
  expect blamed(source, [5, 4]) == ["torn n = 1"]
}

test "a failure is explained though its earlier cuts only pass thanks to a tear" {
  source = `
    lasting n: u16; lasting done may differ; lasting stage may differ
    recover {
      if not done or stage == 1 { n = 255; if not done { done = 1; n = 256 } }
      stage = 1; stage = 2
    }
    `
  expect blamed(source, [0, 6, 2]) == ["extra n = 255", "extra done = 1"]
}

// Returns the blames for a cut just after `a = 1`, which a task keeps apart from the rest.
fn blamed_past_task(recovery: Str, rest: Str) -> List<Text> {
  declarations = "lasting a; lasting b; lasting c; lasting d; lasting e; lasting n; working w\n"
  blamed("{declarations}recover \{ {recovery} }\ntask \{ a = 1 }; task \{ n += 1 }; {rest}", [3])
}

test "a write past a task is missed, however recovery stops or hangs for want of it" {
  recovery =
    each(`assert a == b`, `w = 1 / (1 + b - a)`, `while a > b {}`, `while a > b { w += 1 }`)
  rest = each(`b = 1`, `b = 0; checkpoint; b = 1`, `task { b = 1; b = 0; b = 1 }; b = 2; b = 1`)
  expect blamed_past_task(recovery, rest) == ["missed b = 1"]
}

test "a write past a task isn't blamed just because recovery reads it, or might stop on it" {
  recovery = each(
    `assert c >= 0 and a == b`,
    `assert a == b; assert c == d`,
    `assert c == d; assert c >= 0 and a == b`,
    `w = 1 / (1 + d - c); assert c >= 0 and a == b`,
    `while c != d {}; assert c >= 0 and a == b`,
  )
  expect blamed_past_task(recovery, `c = 1; b = 1; d = 1`) == ["missed b = 1"]
}

test "of the writes past a task, the first is blamed if either would do, and if it takes both" {
  recovery = each(`assert not a or b or c`, `assert not a or b and c`)
  expect blamed_past_task(recovery, `task { b = 1; c = 1 }`) == ["missed b = 1"]
}

test "a write past a task is blamed though recovery only objects in a later turn of a loop" {
  recovery = `while w < 2 { assert c >= 0 and (w == 0 or a == b); w += 1 }; w = 1 / (1 + d - c)`
  expect blamed_past_task(recovery, `c = 1; d = 1; b = 1`) == ["missed b = 1"]
}

test "a write past a task is blamed though it only has a bearing together with others" {
  recovery = `assert n >= 0 and (not a or b and c or d and e)`
  expect blamed_past_task(recovery, `task { b = 1; c = 1; d = 1; e = 1 }`) == ["missed c = 1"]
}

test "of many variables that recovery reads, the first with a bearing is blamed" {
  names = List.filled_by(12, index => "v{index}")
  (first, operator) = (each(0..11), each("and", "or"))
  source = names.map(name => "lasting {name}; ").join("")
    + "recover \{ assert {names.join(" + ")} >= 0 and (v{first} {operator} v11) }\n"
    + "task \{}; task \{ {names.join(" = 1; ")} = 1 }"
  expect blamed(source, [0]) == ["missed v{first} = 1"]
}

test "no write past a task is blamed if no cut can fall while recovery would get through" {
  rest = each(`task { b = 1; b = 2 }`, `b = 2`, `task { b = 1; c = 1 }`)
  expect blamed_past_task(`assert a == b; assert not c`, rest) == []
}

test "a later cut only has to get through recovery, and needn't pass" {
  expect blamed_past_task(`assert a == b`, `n += 1; b = 1`) == ["missed b = 1"]
}

test "a later cut that only gets through with a torn value is the last resort" {
  start = "lasting a; lasting b; lasting c: u16 = 255; recover \{ assert a == b or not c }\n"
    + "task \{ a = 1 }; task \{}; c = 256; "
  expect blamed(start, [3]) == ["missed c = 256"]
  expect blamed(start + `b = 1`, [3]) == ["missed b = 1"]
}

test "if more cuts follow one that fails, a write that was made on the way isn't called missed" {
  source = `
    lasting count; lasting busy
    recover { while busy {} }
    count += 1; checkpoint; busy = 2; busy = 1; task {}; busy = 0
    `
  expect blamed(source, each([5, 0], [5, 7], [1, 6], [1, 6, 3])) == ["missed busy = 0"]
}

fn Run.has(self, write: Write) -> Bool {
  @steps.get(write.position) == write.step
    and write.step.effect is :wrote_lasting(entry) | :held(entry)
    and entry == write.entry
}

// Returns how often this run makes the same write from the same statement, in the same section.
fn Run.times_made(self, write: Write) -> Int {
  @steps.count(step => {
    step.section == write.step.section
      and step.statement == write.step.statement
      and step.effect == :wrote_lasting(write.entry)
  })
}

fn is_true_of(blame: Blame, run: Run, reference: Run) -> Bool {
  match blame {
    :repeated(first, again) => run.has(first)
      and run.has(again)
      and first.step.statement == again.step.statement
      and run.cuts[first.step.cuts_before..again.step.cuts_before].any(
        cut => cut.section == first.step.section
      )
    :retried(first) => run.has(first) and run.stop?.statement == first.step.statement
    :missed(expected) =>
      reference.has(expected) and run.times_made(expected) < max(reference.times_made(expected), 1)
    :changed(expected, actual) =>
      reference.has(expected) and run.has(actual) and expected.entry != actual.entry
    :extra(actual) => run.has(actual) and reference.times_made(actual) == 0
    :surviving(actual) => run.has(actual)
      and run.cuts[actual.step.cuts_before..].any(cut => cut.section == actual.step.section)
    :torn(tear) => run.has(tear.write)
      and tear.write.entry.value != tear.before
      and tear.write.entry.value != tear.after
  }
}

test "every blame is true of the runs, and a wrong ending always has one" {
  set_time_limit(120s)
  samples = model.draw(3_000, model.sample)
    + model.draw(3_000, model.varied_sample)
    + model.draw(500, model.tearing_sample)
    + model.draw(500, model.guarded_sample)
  for sample in samples {
    each_failure(sample.source(), :found_and_longer(2), model.max_steps, (failure, diagnosis) => {
      reference = failure.shorter_run(diagnosis.reference_cuts)
      expect failure.baseline.symptom(reference) is none
      expect failure.run.stop is not none or not diagnosis.blames.is_empty()
      for blame in diagnosis.blames { expect is_true_of(blame, failure.run, reference) }
    })
  }
}

test "a write is blamed whenever the failure wouldn't happen without the writes that a cut left" {
  set_time_limit(120s)
  var stopped = 0
  samples = model.draw(1_500, model.sample)
    + model.draw(4_000, model.longer_sample)[1_500..]
    + model.draw(1_000, model.varied_sample)
    + model.draw(500, model.tearing_sample)
  for sample in samples {
    is_safe_if_undone = not sample.undoing_writes().can_fail([], 2)
    each_failure(sample.source(), :all_up_to_two, model.max_steps, (failure, diagnosis) => {
      Failure { baseline, run, .. } = failure

      // If a cut one step sooner goes back to the same place, only that step's write sets it apart.
      cuts = run.cut_positions()
      last = cuts.size - 1
      sooner = baseline.run(cuts[..last] + [max(cuts[last] - 1, 0)])
      is_safe_if_sooner =
        sooner.cuts[last].section == run.cuts[last].section and baseline.symptom(sooner) is none
      if is_safe_if_undone or is_safe_if_sooner {
        expect not diagnosis.blames.is_empty()
        if run.stop is not none { stopped += 1 }
      }
    })
  }

  expect stopped >= 1_000
}

test "a write is blamed if a cut makes recovery fail, and a later cut would get through it" {
  set_time_limit(120s)
  var single = 0, double = 0
  samples = model.draw(1_200, model.guarded_sample)
    + model.draw(150, seed => model.guarded_sample(seed).with_types(seed))
    + model.draw(1_000, model.varied_sample)
    + model.draw(300, model.tearing_sample)
  for sample in samples {
    each_failure(sample.source(), :found(1), model.max_steps, (failure, diagnosis) => {
      cuts = failure.run.cut_positions()
      earlier = cuts[..cuts.size - 1]
      is_mended_later = any later in cuts[earlier.size]..=sample.run(earlier).steps {
        sample.recovers(earlier + [later])
      }

      if sample.recovers(cuts) or not is_mended_later { return }

      expect not diagnosis.blames.is_empty()
      if earlier.is_empty() { single += 1 } else { double += 1 }
    })
  }

  expect single >= 1_000 and double >= 300
}

// Each of these sets TO to FROM, if that's 1 or 2.
table Link   | source: Str {
  copy_of    | `TO = FROM`
  then_block | `TO = 1; if FROM > 1 { TO = 2 }`
  skipped    | `TO = 2; if FROM == 1 { TO = 1 }`
  else_block | `TO = 1; if FROM == 1 {} else { TO = 2 }`
  else_if    | `TO = 1; if FROM == 1 {} else if true { TO = 2 }`
  nested     | `TO = 1; if FROM > 1 { if true { TO = 2 } }`
  counted    | `i = 0; TO = 0; while i < FROM { TO += 1; i += 1 }`
  in_task    | `TO = 1; if FROM > 1 { task { TO = 2 } }`
  saved      | `TO = 1; checkpoint; if FROM > 1 { TO = 2 }; checkpoint`
}

// Each of these passes if FROM is 1, and fails if it's 2.
table Ending | source: Str {
  assertion  | `assert FROM == 1`
  reached    | `if FROM == 1 {} else { assert false }`
  division   | `if FROM > 1 { i = 1 / 0 }`
  difference | `if FROM > 1 { out = 1 }`
  endless    | `if FROM > 1 { while true {} }`
}

// A link, and whether the variable that it sets is lasting.
type Route = List<(Link, Bool)> where it.size <= 3

// Returns a script that sets v0 by `opening`, and passes it along the route to the ending.
fn routed(opening: Str, route: Route, ending: Ending) -> Text {
  var declarations = "lasting v0 may differ; lasting done; lasting out; working i\n", body = ""
  for index, (link, is_lasting) in route {
    name = "v{index + 1}"
    declarations += if is_lasting { "lasting {name} may differ\n" } else { "working {name}\n" }
    body += link.source.replace("FROM", "v{index}").replace("TO", name) + "\n"
  }

  "{declarations}{opening}\n{body}{ending.source.replace("FROM", "v{route.size}")}"
}

test "a wrong write is blamed whichever way it leads to the failure" (route: Route, end: Ending) {
  expect blamed(routed(`v0 += 1; checkpoint`, route, end), [1]) == ["repeated v0 = 1 as v0 = 2"]
  expect blamed(routed(`v0 += 1`, route, end), [1]).has("repeated v0 = 1 as v0 = 2")
  expect blamed(routed(`v0 += 1; checkpoint`, route, end), [0, 1]) == ["repeated v0 = 1 as v0 = 2"]
  flagged = `if not done { v0 = 2; done = 1; v0 = 1 }; checkpoint`
  expect blamed(routed(flagged, route, end), [3]) == ["missed v0 = 1"]
}

// Scatters a counter over a script. Cuts double it, and it's read in many ways, but none of them
// makes any difference to the script's own variables.
fn with_idle_counter(source: Str, seed: u64) -> Text {
  var rng = random.new(seed), text = "lasting idle may differ; lasting echo may differ\n"
  for index, line in source.lines() {
    if index > 1 {
      text += match rng.below(12) {
        0 | 1 | 2 => "idle += 1\n"
        3 => "if idle > 1 \{ echo += 1 }\n"
        4 => "if idle < 0 \{ a = 7; w = 7 }\n"
        5 => "kept = w; w = idle; w = kept\n"
        else => ""
      }
    }

    text += match (rng.below(2), line.cut(' ')) {
      (0, ("assert", _)) => "if idle >= 0 \{ {line} }\n"
      (0, (keyword, some(rest))) if keyword is "if" | "while" => "{keyword} idle >= 0 and {rest}\n"
      else => "{line}\n"
    }
  }

  "working kept\n{text}"
}

fn expect_idle_counter_unblamed(failure: Failure, diagnosis: Diagnosis) {
  for blame in diagnosis.blames {
    expect failure.baseline.script.variables[blame.variable()].name is not "idle" | "echo"
  }
}

test "a variable with no bearing on the failure is never blamed" {
  set_time_limit(120s)
  var failures = 0
  samples = model.draw(400, model.sample)
    + model.draw(400, model.varied_sample)
    + model.draw(60, model.guarded_sample)
  for seed, sample in samples {
    source = with_idle_counter(sample.source(), u64(seed))
    each_failure(source, :all_up_to_two, 100, (failure, diagnosis) => {
      expect_idle_counter_unblamed(failure, diagnosis)
      failures += 1
    })
  }

  expect failures >= 1_000
}

test "nor is one whose writes are torn" {
  set_time_limit(120s)
  var failures = 0
  for seed, sample in model.draw(150, model.sample) {
    source = with_idle_counter(sample.source(), u64(seed))
      .replace("lasting idle", "lasting idle: u16{[" = 255", " high first = 255"][seed % 2]}")
    each_failure(source, :all_up_to_two, 100, (failure, diagnosis) => {
      expect_idle_counter_unblamed(failure, diagnosis)
      if not writes.tears_in(failure.run, Set.of([VariableId(1)])).is_empty() { failures += 1 }
    })
  }

  expect failures >= 300
}

// Returns the lowest limit that leaves the runs with these cuts, or a start of them, as they are.
fn tightest_limit(baseline: Baseline, cuts: [Int]) -> runs.StepLimit {
  var limit = 1
  for count in 0..=cuts.size {
    run = baseline.run(cuts[..count])
    limit = max(limit, run.steps_since_cut + Int(run.stop is not none))
  }

  limit
}

test "the limit on steps doesn't change which variables are blamed, unless a run reaches it" {
  set_time_limit(120s)
  var failures = 0
  for seed, sample in model.draw(1_000, model.longer_sample) {
    source = with_idle_counter(sample.source(), u64(seed))
    each_failure(source, :found(1), 200, (failure, diagnosis) => {
      Failure { baseline, run, symptom, .. } = failure
      if run.is_out_of_steps() { return }

      tight = Baseline(baseline.script, tightest_limit(baseline, run.cut_positions()))
      expect diagnose_alone(Failure(tight, run, symptom)).blames.map(blame => blame.variable())
        == diagnosis.blames.map(blame => blame.variable())
      failures += 1
    })
  }

  expect failures >= 1_000
}

test "a half-written record is blamed on its next field, however it's written and tested" {
  whole = each(`a == b and b == c`, `c == 2 * a - b and b == a`)
  check = each(`assert WHOLE`, `if WHOLE { ok = 1 }; assert ok`, `if WHOLE {} else { assert 0 }`)
  (body, first_step, gap) = each(
    (`a = 1; b = 1; c = 1`, 1, 1),
    (`a = 1; checkpoint; b = 1; checkpoint; c = 1`, 2, 2),
    (`while n < 3 { a += 1; b += 1; c += 1; n += 1 }`, 2, 1),
    (`while n < 3 { a += 1; n += 1; b += 1; n += 0; c += 1; checkpoint }`, 2, 2),
  )
  source = "lasting a; lasting b; lasting c; lasting n; working ok\n"
    + "recover \{ {check.replace("WHOLE", whole)} }\n{body}"
  expect blamed(source, [first_step]) == ["missed b = 1"]
  expect blamed(source, [first_step + gap]) == ["missed c = 1"]
}

// Returns whether a run makes the same write from the same statement, at any time.
fn Run.ever_makes(self, write: Write) -> Bool {
  writes_by_section(self, Set.of([write.entry.cell.variable])).any(section => {
    section.any(
      other => other.step.statement == write.step.statement and other.entry == write.entry
    )
  })
}

test "without loops, a missed write is never made, and an extra one is never made normally" {
  set_time_limit(120s)
  var checked = 0
  for sample in model.draw(6_000, model.longer_sample) + model.draw(6_000, model.varied_sample) {
    source = sample.source()
    if source.contains("while") { continue }
    each_failure(source, :found(0), model.max_steps, (failure, diagnosis) => {
      for blame in diagnosis.blames {
        match blame {
          :missed(expected) => expect not failure.run.ever_makes(expected)
          :extra(actual) => expect not failure.baseline.normal.ever_makes(actual)
          else => continue
        }

        checked += 1
      }
    })
  }

  expect checked >= 1_000
}

// Returns the writes that a run makes from the same statement as this one.
fn Run.writes_like(self, write: Write) -> List<Entry> {
  @steps.filter_map(step => {
    if step.statement == write.step.statement and step.effect is :wrote_lasting(entry) {
      entry
    } else {
      none
    }
  })
}

// Returns whether a blame agrees with how often each of two finished runs made the write.
fn is_borne_out(blame: Blame, run: Run, normal: Run) -> Bool {
  write = blame.write()
  made = run.writes_like(write)
  due = normal.writes_like(write)
  match blame {
    :repeated(_, _) | :retried(_) | :extra(_) => made.size > due.size
    :missed(_) => made.size < due.size
      or made.count(entry => entry == write.entry) < due.count(entry => entry == write.entry)
    // Until the cut, the run is the normal one.
    :changed(_, _) => write.step.cuts_before > 0
    :surviving(_) | :torn(_) => false
  }
}

test "in a loop whose values recur, a repeat is one write too many, and a miss one too few" {
  set_time_limit(120s)
  var endings = 0, stops = 0
  for sample in model.draw(1_000, model.cycling_sample) {
    normal = Baseline(parser.parse(sample.source()), 100).normal
    each_failure(sample.source(), :found(0), 100, (failure, diagnosis) => {
      run = failure.run
      blames = diagnosis.blames
      expect not blames.is_empty()
      if run.stop is none {
        expect blames.all(blame => is_borne_out(blame, run, normal))
        endings += 1
      } else if normal.machine.lasting.get(Cell { variable: VariableId(0), index: 0 }) != 1 {
        // Recovery objects to a value that the normal run goes on to replace.
        cut = run.cuts[0].after_steps
        expect blames.all(blame => blame is :missed(write) and write.position >= cut)
        stops += 1
      }
    })
  }

  expect endings >= 1_000 and stops >= 300
}

test "a cut anywhere inside a task is blamed like one at its start" {
  set_time_limit(120s)
  var compared = 0
  for sample in model.draw(500, model.cycling_sample) {
    // The whole loop is one task, and recovery objects to a value that it starts with.
    source = sample.source().replace("a != 1", "a != 0").replace("while", "task \{ while") + "}"
    baseline = Baseline(parser.parse(source), 100)
    begun = 3
    if not baseline.fails_with([begun]) { continue }

    at_start = blamed(source, [begun])
    for steps in begun + 1..baseline.normal.steps.size {
      expect blamed(source, [steps]) == at_start
      compared += 1
    }
  }

  expect compared >= 1_000
}

// Returns the cuts that leave the same memory in a script with no types, or none if a write is
// torn.
fn whole_cuts(run: Run) -> List<Int>? {
  var cuts = List<Int>()
  for index, cut in run.cuts {
    steps = run.steps.filter(step => step.cuts_before == index)
    var count = steps.count(step => step.ends_statement)
    if cut.interrupted is some(write) {
      :wrote_lasting(left) = steps[steps.size - 1].effect else panic("a byte was written")
      if left.value != write.before and left.value != write.after { return none }
      count += Int(left.value == write.after)
    }

    cuts.push(count)
  }

  cuts
}

test "if no write is torn, types change no blame" {
  set_time_limit(120s)
  var compared = 0
  samples = model.draw(300, model.longer_sample) + model.draw(30, model.cycling_sample)
  for sample in samples {
    plain = sample.source()
    typed = plain
      .replace("lasting a", "lasting a: i16")
      .replace("lasting b", "lasting b: i16 high first")
      .replace("lasting spare", "lasting spare: i32")
      .replace("lasting log[2]", "lasting log[2]: i16")
    each_failure(typed, :all_up_to_two, 100, (failure, _) => {
      run = failure.run
      if run.is_out_of_steps() or run.cuts.all(cut => cut.interrupted is none) { return }

      expect blamed(typed, run.cut_positions()) == blamed(plain, whole_cuts(run) else return)
      compared += 1
    })
  }

  expect compared >= 1_000
}

// Some of these write `mode` only after a cut, and others let `mode` and the repeated `seq` decide
// whether a restart point is passed, or whether the run stops.
const flag_lines: List<Text> = [
  `if busy { mode = 1 }`,
  `if busy { task { mode = 2 } }`,
  `if busy { checkpoint; mode += 1 }`,
  `seq += 1`,
  `seq += 1`,
  `if not mode { task { log[seq] = 300 } }`,
  `if not mode { checkpoint }`,
  `if mode { task { log[0] = seq } }`,
  `if not done { done = 1; task { log[1] = 5 } }`,
  `log[mode * 9] = seq`,
  `assert seq + mode < 4`,
]

// Returns a script in which `busy` is set around some of its work, which may be in a loop.
fn flagged_script(seed: u64) -> Text {
  var rng = random.new(seed)
  var lines = List.filled_by(2 + rng.below(4), _ => flag_lines[rng.below(flag_lines.size)])
  lines.insert(rng.below(lines.size), "busy = 1")
  lines.push("busy = 0")
  body = lines.join("\n")
  "lasting seq may differ; lasting mode may differ; lasting busy; lasting done; lasting k\n"
    + "lasting log[8]\n"
    + ["", "recover \{ if busy \{ mode = 1 } }\n"][rng.below(2)]
    + if rng.below(3) == 0 { "while k < 2 \{\n{body}\nk += 1 }" } else { "{body}\ncheckpoint" }
}

// Returns the writes that the restart made before this repeat, by statements that the passing run
// never gets to.
fn unexpected_before(
  repeat: Blame,
  run: Run,
  reference: Run,
  variables: Set<VariableId>,
) -> List<Write> {
  (position, restart) = match repeat {
    :repeated(_, again) => (again.position, again.step.cuts_before)
    :retried(_) => (run.steps.size, run.cuts.size)
    else => return []
  }

  writes_by_section(run, variables).join([]).filter(write => {
    write.position < position
      and write.step.cuts_before == restart
      and reference.steps.all(step => step.statement != write.step.statement)
  })
}

test "a repeat hides no earlier extra write that has a bearing, and makes none up" {
  set_time_limit(120s)
  var named = 0
  sources = List.filled_by(1_000, seed => flagged_script(u64(seed)))
    + model.draw(1_000, model.longer_sample).map(sample => sample.source())
  for source in sources {
    each_failure(source, :found(1), 100, (failure, diagnosis) => {
      Failure { run, suspects, .. } = failure
      Diagnosis { reference_cuts, blames } = diagnosis
      reference = failure.shorter_run(reference_cuts)
      trials = Trials(failure, reference)
      for write in blames.flat_map(blame => unexpected_before(blame, run, reference, suspects)) {
        if trials.have_bearing(Set.of([write.entry.cell.variable])) {
          expect blames.any(blame => blame.write().step.statement == write.step.statement)
          named += 1
        }
      }

      if reference_cuts == 0 and not source.contains("while") {
        expect not blames.any(blame => blame is :extra(write) and reference.ever_makes(write))
      }
    })
  }

  expect named >= 300
}
