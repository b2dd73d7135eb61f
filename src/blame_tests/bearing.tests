// A write is blamed however it leads to the failure, and only if its variable has a bearing.
import random
import ../diagnoses { Diagnosis }
import ../failures { Failure }
import ../model
import ../parser
import ../runs { StepLimit }
import ../scripts { VariableId }
import ../verdicts { Baseline }
import ../writes { tears_in }
import ./helpers { blamed, diagnose_alone, each_failure }

const two_counts = "lasting a; lasting b; working w; a += 1; b += 1; checkpoint; "

test "a doubled count isn't blamed if reading it makes no difference" {
  ending = each(`assert a > 0 and b == 1`, `w = a; w = b; assert w == 1`, `assert b == 1; b = a`)
  expect blamed(two_counts + ending, [2]) == ["repeated b = 1 as b = 2"]
}

test "a doubled count isn't blamed for a test that it doesn't decide" {
  ending = each(
    `if a > 0 { assert b == 1 }`,
    `if a > 0 and b > 1 { assert false }`,
    `if a > 1 { w = 1 }; assert b == 1`,
    `while w < a { w += 1 }; w = 0; while w < b { w += 1 }; assert w == 1`,
  )
  expect blamed(two_counts + ending, [2]) == ["repeated b = 1 as b = 2"]
  expect blamed(`lasting n; working w = 1; checkpoint; n += 1; if n > 0 { assert w }`, [3]) == []
}

test "two writes are blamed if either would do, and if it takes both" {
  ending = each(`assert a == 1 and b == 1`, `assert a == 1 or b == 1`)
  expect blamed(two_counts + ending, [2]) == ["repeated a = 1 as a = 2", "repeated b = 1 as b = 2"]
}

test "writes are blamed if they matter together, though none does alone" {
  source = `
    lasting a; lasting b; lasting c
    a += 1; b += 1; c += 1; checkpoint
    assert a + b + c < 5
    `
  expect blamed(source, [3]) == ["repeated b = 1 as b = 2", "repeated c = 1 as c = 2"]
}

test "a write is blamed though erased working memory would do as well" {
  source = `lasting n; working w = 1; checkpoint; n += 1; assert n == 1 and w`
  expect blamed(source, [3]) == ["repeated n = 1 as n = 2"]
}

test "an endless run is blamed on what keeps it going, or used up its steps" {
  source = `lasting a; lasting lock; if a { a = 0 }; while lock { a += 1 }; lock = 1; lock = 0`
  expect blamed(source, [3]) == ["missed lock = 0"]
  loops = `working i; while i < 15 * b { i += 1 }; while w < 30 { w += 1 }`
  expect blamed(two_counts + loops, [2]) == ["repeated b = 1 as b = 2"]
}

test "a write that's still to come isn't blamed just because it would have skipped the test" {
  source = `
    lasting done; working w = 1; checkpoint
    if not done { if w {} else { assert false } }
    done = 1
    `
  expect blamed(source, [2]) == []
}

test "a count isn't blamed for deciding in which turn of a loop a harmless step comes" {
  source = `
    lasting n; lasting ticks may differ; working i; working w
    while i < 2 and ticks >= 0 { n += 1; ticks += 1; if ticks > 1 { w = 1 }; i += 1 }
    `
  expect blamed(source, [3, 5]) == ["repeated n = 1 as n = 2"]
}

test "a count isn't blamed for the steps that it costs, in a run that doesn't run out" {
  source = `
    lasting boots may differ; lasting n; working w
    boots += 1; n += 1; checkpoint
    if boots == 1 { w = 1; w = 2 }
    if n > 1 { w = 3; w = 4 }
    assert boots > 0 and n == 1
    `
  expect blamed(source, [2], max_steps: each(8, 100)) == ["repeated n = 1 as n = 2"]
}

test "a count isn't blamed for coming between two writes of a task that the cut abandoned" {
  source = `
    lasting on; lasting ticks may differ
    recover { assert ticks >= 0 and on }
    task { ticks += 1; on = 1; ticks += 1; on = 0 }
    `
  expect not blamed(source, [each(1..=5)]).any(blame => blame.contains("ticks"))
}

test "a cut anywhere inside a task is blamed like one at its start" {
  set_time_limit(120s)
  var compared = 0
  for sample in model.draw(500, model.cycling_sample) {
    // The whole loop is one task, and recovery objects to a value that it starts with.
    source = sample.source().replace("a != 1", "a != 0").replace("while", "task \{ while") + "}"
    baseline = Baseline(parser.parse(source), 100)
    begun = 3
    if not baseline.fails_with([begun]) { continue }

    at_start = blamed(source, [begun])
    for steps in begun + 1..baseline.normal.steps.size {
      expect blamed(source, [steps]) == at_start
      compared += 1
    }
  }

  expect compared >= 1_000
}

// Each of these sets TO to FROM, if that's 1 or 2.
table Link   | source: Str {
  copy_of    | `TO = FROM`
  then_block | `TO = 1; if FROM > 1 { TO = 2 }`
  skipped    | `TO = 2; if FROM == 1 { TO = 1 }`
  else_block | `TO = 1; if FROM == 1 {} else { TO = 2 }`
  else_if    | `TO = 1; if FROM == 1 {} else if true { TO = 2 }`
  nested     | `TO = 1; if FROM > 1 { if true { TO = 2 } }`
  counted    | `i = 0; TO = 0; while i < FROM { TO += 1; i += 1 }`
  in_task    | `TO = 1; if FROM > 1 { task { TO = 2 } }`
  saved      | `TO = 1; checkpoint; if FROM > 1 { TO = 2 }; checkpoint`
}

// Each of these passes if FROM is 1, and fails if it's 2.
table Ending | source: Str {
  assertion  | `assert FROM == 1`
  reached    | `if FROM == 1 {} else { assert false }`
  division   | `if FROM > 1 { i = 1 / 0 }`
  difference | `if FROM > 1 { out = 1 }`
  endless    | `if FROM > 1 { while true {} }`
}

// A link, and whether the variable that it sets is lasting.
type Route = List<(Link, Bool)> where it.size <= 3

// Returns a script that sets v0 by `opening`, and passes it along the route to the ending.
fn routed(opening: Str, route: Route, ending: Ending) -> Text {
  var declarations = "lasting v0 may differ; lasting done; lasting out; working i\n", body = ""
  for index, (link, is_lasting) in route {
    name = "v{index + 1}"
    declarations += if is_lasting { "lasting {name} may differ\n" } else { "working {name}\n" }
    body += link.source.replace("FROM", "v{index}").replace("TO", name) + "\n"
  }

  "{declarations}{opening}\n{body}{ending.source.replace("FROM", "v{route.size}")}"
}

test "a wrong write is blamed whichever way it leads to the failure" (route: Route, end: Ending) {
  expect blamed(routed(`v0 += 1; checkpoint`, route, end), [1]) == ["repeated v0 = 1 as v0 = 2"]
  expect blamed(routed(`v0 += 1`, route, end), [1]).has("repeated v0 = 1 as v0 = 2")
  expect blamed(routed(`v0 += 1; checkpoint`, route, end), [0, 1]) == ["repeated v0 = 1 as v0 = 2"]
  flagged = `if not done { v0 = 2; done = 1; v0 = 1 }; checkpoint`
  expect blamed(routed(flagged, route, end), [3]) == ["missed v0 = 1"]
}

// Scatters a counter over a script. Cuts double it, and it's read in many ways, but none of them
// makes any difference to the script's own variables.
fn with_idle_counter(source: Str, seed: u64) -> Text {
  var rng = random.new(seed), text = "lasting idle may differ; lasting echo may differ\n"
  for index, line in source.lines() {
    if index > 1 {
      text += match rng.below(12) {
        0 | 1 | 2 => "idle += 1\n"
        3 => "if idle > 1 \{ echo += 1 }\n"
        4 => "if idle < 0 \{ a = 7; w = 7 }\n"
        5 => "kept = w; w = idle; w = kept\n"
        else => ""
      }
    }

    text += match (rng.below(2), line.cut(' ')) {
      (0, ("assert", _)) => "if idle >= 0 \{ {line} }\n"
      (0, (keyword, some(rest))) if keyword is "if" | "while" => "{keyword} idle >= 0 and {rest}\n"
      else => "{line}\n"
    }
  }

  "working kept\n{text}"
}

fn expect_idle_counter_unblamed(failure: Failure, diagnosis: Diagnosis) {
  for blame in diagnosis.blames {
    expect failure.baseline.script.variables[blame.variable()].name is not "idle" | "echo"
  }
}

test "a variable with no bearing on the failure is never blamed" {
  set_time_limit(120s)
  var failures = 0
  samples = model.draw(400, model.sample)
    + model.draw(400, model.varied_sample)
    + model.draw(60, model.guarded_sample)
  for seed, sample in samples {
    source = with_idle_counter(sample.source(), u64(seed))
    each_failure(source, :all_up_to_two, 100, (failure, diagnosis) => {
      expect_idle_counter_unblamed(failure, diagnosis)
      failures += 1
    })
  }

  expect failures >= 1_000
}

test "a variable with no bearing is never blamed for being torn" {
  set_time_limit(120s)
  var failures = 0
  for seed, sample in model.draw(150, model.sample) {
    source = with_idle_counter(sample.source(), u64(seed))
      .replace("lasting idle", "lasting idle: u16{[" = 255", " high first = 255"][seed % 2]}")
    each_failure(source, :all_up_to_two, 100, (failure, diagnosis) => {
      expect_idle_counter_unblamed(failure, diagnosis)
      if not tears_in(failure.run, Set.of([VariableId(1)])).is_empty() { failures += 1 }
    })
  }

  expect failures >= 300
}

// Returns the lowest limit that leaves the runs with these cuts, or a start of them, as they are.
fn tightest_limit(baseline: Baseline, cuts: [Int]) -> StepLimit {
  var limit = 1
  for count in 0..=cuts.size {
    run = baseline.run(cuts[..count])
    limit = max(limit, run.steps_since_cut + Int(run.stop is not none))
  }

  limit
}

test "the limit on steps doesn't change which variables are blamed, unless a run reaches it" {
  set_time_limit(120s)
  var failures = 0
  for seed, sample in model.draw(1_000, model.longer_sample) {
    source = with_idle_counter(sample.source(), u64(seed))
    each_failure(source, :found(1), 200, (failure, diagnosis) => {
      Failure { baseline, run, symptom, .. } = failure
      if run.is_out_of_steps() { return }

      tight = Baseline(baseline.script, tightest_limit(baseline, run.cut_positions()))
      expect diagnose_alone(Failure(tight, run, symptom)).blames.map(blame => blame.variable())
        == diagnosis.blames.map(blame => blame.variable())
      failures += 1
    })
  }

  expect failures >= 1_000
}
