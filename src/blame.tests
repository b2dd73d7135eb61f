import ./model
import ./parser
import ./search
import ./traces { entry_text }

// Returns each blame for a run's failure, with the cells and values that it's about.
fn blamed(source: Str, cuts: [Int]) -> List<Text> {
  baseline = Baseline(parser.parse(source), 100)
  script = baseline.script
  run = baseline.run(cuts)
  expect run.cuts.size == cuts.size
  symptom = baseline.symptom(run) else panic("the run should fail")
  diagnose(baseline, run, symptom).blames.map(blame => match blame {
    :repeated(first, again) =>
      "repeated {entry_text(script, first.entry)} as {entry_text(script, again.entry)}"
    :retried(first) => "retried {entry_text(script, first.entry)}"
    :surviving(actual) => "surviving {entry_text(script, actual.entry)}"
    :missed(expected) => "missed {entry_text(script, expected.entry)}"
    :changed(expected, actual) =>
      "changed {entry_text(script, expected.entry)} to {entry_text(script, actual.entry)}"
    :extra(actual) => "extra {entry_text(script, actual.entry)}"
  })
}

test "a doubled record is blamed, and a harmless repeat isn't" {
  source = `lasting log[2]; lasting n; lasting on; on = 1; log[n] = 7 * on; n += 1`
  expect blamed(source, [3]) == ["repeated log[0] = 7 as log[1] = 7", "repeated n = 1 as n = 2"]
}

test "a repeat is found in a loop with checkpoints, though the loop runs as often as ever" {
  source = `
    lasting log[3]; lasting n; lasting x
    while n < 3 { x = 10 * n + 10; checkpoint; log[n] = x; n += 1; checkpoint }
    `
  expect blamed(source, [5]) == ["repeated log[0] = 10 as log[1] = 10", "repeated n = 1 as n = 2"]
}

test "in a loop that keeps its own place, the write beside the cut is blamed" {
  expect blamed(`lasting i; lasting n; while i < 4 { n += 1; i += 1 }`, [5])
    == ["repeated n = 2 as n = 3"]
  expect blamed(`lasting i; lasting log[3]; while i < 3 { i += 1; log[i - 1] = 7 }`, [5])
    == ["missed log[1] = 7"]
}

test "a write is missed if its flag was set too early" {
  expect blamed(`lasting done; lasting a; if not done { done = 1; a = 5 }`, [2]) == ["missed a = 5"]
}

test "erased working memory changes a write, skips one or adds one" {
  start = "lasting a; working w = 5; checkpoint; "
  expect blamed(start + `task { a = w + 1 }`, [4]) == ["changed a = 6 to a = 1"]
  expect blamed(start + `checkpoint; if w { a = 1 }`, [2]) == ["missed a = 1"]
  expect blamed(start + `if not w { a = 1 }`, [2]) == ["extra a = 1"]
}

test "the blame goes to the first wrong write, and not to those that copy it" {
  source = `lasting n may differ; lasting boots may differ; lasting a; boots += 1; n += 1; checkpoint; a = n`
  expect blamed(source, [2]) == ["repeated n = 1 as n = 2"]
}

test "an exact repeat is blamed if it undoes a later write" {
  source = `lasting state; lasting done; state = 1; if not done { state = 2; done = 1 }`
  expect blamed(source, [4]) == ["repeated state = 1 as state = 1"]
}

test "an interrupted repair is blamed, and not the part of it that was right" {
  source = `
    lasting n; lasting owed
    recover { if owed { n += owed; owed = 0 } }
    task { owed = 5 }
    task { n += owed; owed = 0 }
    `
  expect blamed(source, [3, 2]) == ["repeated n = 5 as n = 10"]
}

test "a torn record is blamed on the write that the cut came before" {
  source = `lasting a; lasting b; lasting c; recover { assert a == b }; a += 1; c = 1; b += 1`
  expect blamed(source, [1]) == ["missed b = 1"]
}

test "an assertion in the middle of a loop is blamed on the repeat that broke it" {
  source = `lasting i; lasting n; while i < 4 { n += 5; i += 1; assert n == 5 * i }`
  expect blamed(source, [2]) == ["repeated n = 5 as n = 10"]
}

test "a log that overflows is blamed on the doubled record" {
  expect blamed(`lasting log[1]; lasting n; log[n] = 7; n += 1`, [2]) == ["retried log[0] = 7"]
  source = `lasting log[2]; lasting n; lasting i; while i < 2 { log[n] = i + 1; n += 1; i += 1 }`
  expect blamed(source, [3]) == ["repeated log[0] = 1 as log[1] = 1"]
}

test "a lock that's never released is a missed write" {
  source = `lasting lock; lasting a; while lock {}; lock = 1; a = 1; lock = 0`
  expect blamed(source, [2]) == ["missed lock = 0"]
}

test "an assertion may break because a later write has survived" {
  expect blamed(`lasting n; assert n == 0; n = 1`, [2]) == ["surviving n = 1"]
}

test "a task that stops is blamed for the writes that it holds" {
  source = `lasting a; working w = 5; task { a = w; assert a == 5 }`
  expect blamed(source, [2]) == ["changed a = 5 to a = 0"]
}

test "no write is blamed if only working memory is wrong" {
  source = `lasting log[2]; working w = 5; log[0] = w; checkpoint; assert log[0] == w; log[1] = 1`
  expect blamed(source, [3]) == []
}

fn Run.has(self, write: Write) -> Bool {
  @steps.get(write.position) == write.step
    and write.step.effect is :wrote_lasting(entry) | :held(entry)
    and entry == write.entry
}

// Returns whether this run makes the same write from the same statement, in the same section.
fn Run.also_makes(self, write: Write) -> Bool {
  @steps.any(step => {
    step.section == write.step.section
      and step.statement == write.step.statement
      and step.effect == :wrote_lasting(write.entry)
  })
}

fn is_true_of(blame: Blame, run: Run, reference: Run) -> Bool {
  match blame {
    :repeated(first, again) => run.has(first)
      and run.has(again)
      and first.step.statement == again.step.statement
      and first.step.section == again.step.section
      and first.step.cuts_before < again.step.cuts_before
    :retried(first) => run.has(first) and run.stop?.statement == first.step.statement
    :missed(expected) => reference.has(expected) and not run.also_makes(expected)
    :changed(expected, actual) =>
      reference.has(expected) and run.has(actual) and expected.entry != actual.entry
    :extra(actual) => run.has(actual) and not reference.also_makes(actual)
    :surviving(actual) => run.has(actual)
      and actual.step.section == run.section
      and actual.step.cuts_before < run.cuts.size
  }
}

test "every blame is true of the runs, and a wrong ending always has one" {
  for seed in 0..3_000 {
    baseline = Baseline(parser.parse(model.sample(u64(seed)).source()), model.max_steps) catch _ {
      continue
    }

    for cuts in search.search(baseline, 2).failing {
      // Someone may replay a failure with another cut after it.
      for run in [baseline.run(cuts), baseline.run(cuts + [1])] {
        symptom = baseline.symptom(run) else continue
        diagnosis = diagnose(baseline, run, symptom)
        reference = baseline.run(run.cut_positions()[..diagnosis.reference_cuts])
        expect baseline.symptom(reference) is none
        expect run.stop is not none or not diagnosis.blames.is_empty()
        for blame in diagnosis.blames { expect is_true_of(blame, run, reference) }
      }
    }
  }
}
