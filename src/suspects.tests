import ./parser
import ./verdicts { Baseline }

fn suspect_names(source: Str, cuts: [Int]) -> Text {
  baseline = Baseline(parser.parse(source), 100)
  run = baseline.run(cuts)
  found = suspects(baseline.script, run, baseline.symptom(run) else panic("the run should fail"))
  found.map(id => baseline.script.variables[id].name).sorted().join(" ")
}

test "a wrong cell's suspects are all that its value and its index came from" {
  source = `
    lasting log[3]; lasting at may differ; lasting n may differ; lasting other may differ
    working w
    n += 1; other += 1; w = n * 2; log[at] = w
    `
  expect suspect_names(source, [2]) == "at log n w"
}

test "a broken assertion's suspects are those that it reads" {
  expect suspect_names("lasting a; lasting b; b += 1; a += 1; assert a == 1", [2]) == "a"
}

test "the tests that lead to a statement are suspects, and those before and after it aren't" {
  source = `
    lasting a; lasting b; lasting c; lasting d; lasting e; lasting f; lasting n
    n += 1
    if a {}
    while not b { if c {} else if not d { assert n == 1 } else if e {}; b = n }
    while f {}
    `
  expect suspect_names(source, [1]) == "b c d n"
}

test "an endless run's suspects are those that any test reads" {
  source = `lasting a; lasting b; lasting lock; if a {}; while lock { b += 1 }; lock = 1; lock = 0`
  expect suspect_names(source, [3]) == "a lock"
}
