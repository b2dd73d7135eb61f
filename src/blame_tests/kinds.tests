// When a write is called repeated, missed, changed, extra or surviving, and when none is blamed.
import ../blame { Blame }
import ../failures { Failure }
import ../model
import ../runs { Run }
import ../writes { Write }
import ./helpers { blamed, each_failure, ever_makes }

test "a doubled record is blamed, and a harmless repeat isn't" {
  source = `lasting log[2]; lasting n; lasting on; on = 1; log[n] = 7 * on; n += 1`
  expect blamed(source, [3]) == ["repeated log[0] = 7 as log[1] = 7", "repeated n = 1 as n = 2"]
}

test "an exact repeat is blamed if it undoes a later write" {
  source = `lasting state; lasting done; state = 1; if not done { state = 2; done = 1 }`
  expect blamed(source, [4]) == ["repeated state = 1 as state = 1"]
}

test "a log that overflows is blamed on the doubled record" {
  expect blamed(`lasting log[1]; lasting n; log[n] = 7; n += 1`, [2]) == ["retried log[0] = 7"]
  source = `lasting log[2]; lasting n; lasting i; while i < 2 { log[n] = i + 1; n += 1; i += 1 }`
  expect blamed(source, [3]) == ["repeated log[0] = 1 as log[1] = 1"]
}

test "a write is missed if its flag was set too early" {
  expect blamed(`lasting done; lasting a; if not done { done = 1; a = 5 }`, [2]) == ["missed a = 5"]
}

test "a lock that's never released is a missed write" {
  source = `lasting lock; lasting a; while lock {}; lock = 1; a = 1; lock = 0`
  expect blamed(source, [2]) == ["missed lock = 0"]
}

test "a write that stops the run is named, though nothing reads it" {
  expect blamed(`lasting a; working w = 1; checkpoint; a = 5 / w`, [2]) == ["missed a = 5"]
}

test "erased working memory changes a write, skips one or adds one" {
  start = "lasting a; working w = 5; checkpoint; "
  expect blamed(start + `task { a = w + 1 }`, [4]) == ["changed a = 6 to a = 1"]
  expect blamed(start + `checkpoint; if w { a = 1 }`, [2]) == ["missed a = 1"]
  expect blamed(start + `if not w { a = 1 }`, [2]) == ["extra a = 1"]
}

test "a task that stops is blamed for the writes that it holds" {
  source = `lasting a; working w = 5; task { a = w; assert a == 5 }`
  expect blamed(source, [2]) == ["changed a = 5 to a = 0"]
}

test "an assertion may break because a later write has survived" {
  expect blamed(`lasting n; assert n == 0; n = 1`, [2]) == ["surviving n = 1"]
}

test "a surviving write is blamed though the run stops after another restart point" {
  source = `
    lasting a; lasting b; working seen
    recover { if a != b { seen = 1 } }
    a = 1; b = 1; checkpoint
    assert not seen
    `
  expect blamed(source, [1]) == ["surviving a = 1"]
}

test "a write is blamed if the run would pass without it, though the normal run makes it too" {
  source = `lasting n; working w = 1; checkpoint; if w { n = 1 }; assert w or n == 0`
  expect blamed(source, [4]) == ["surviving n = 1"]
}

test "the blame goes to the first wrong write, and not to those that copy it" {
  source = `lasting n may differ; lasting boots may differ; lasting a; boots += 1; n += 1; checkpoint; a = n`
  expect blamed(source, [2]) == ["repeated n = 1 as n = 2"]
}

test "no write is blamed if only working memory is wrong" {
  source = `lasting log[2]; working w = 5; log[0] = w; checkpoint; assert log[0] == w; log[1] = 1`
  expect blamed(source, [3]) == []
}

test "a write that the restart makes again in time isn't blamed for erased working memory" {
  ending = each(`if not w { assert n == 0 }`, `checkpoint; if not w { assert n == 0 }`)
  expect blamed(`lasting n; working w = 1; checkpoint; n = 1; ` + ending, [3]) == []
}

fn Run.has(self, write: Write) -> Bool {
  @steps.get(write.position) == write.step
    and write.step.effect is :wrote_lasting(entry) | :held(entry)
    and entry == write.entry
}

// Returns how often this run makes the same write from the same statement, in the same section.
fn Run.times_made(self, write: Write) -> Int {
  @steps.count(step => {
    step.section == write.step.section
      and step.statement == write.step.statement
      and step.effect == :wrote_lasting(write.entry)
  })
}

fn is_true_of(blame: Blame, run: Run, reference: Run) -> Bool {
  match blame {
    :repeated(first, again) => run.has(first)
      and run.has(again)
      and first.step.statement == again.step.statement
      and run.cuts[first.step.cuts_before..again.step.cuts_before].any(
        cut => cut.section == first.step.section
      )
    :retried(first) => run.has(first) and run.stop?.statement == first.step.statement
    :missed(expected) =>
      reference.has(expected) and run.times_made(expected) < max(reference.times_made(expected), 1)
    :changed(expected, actual) =>
      reference.has(expected) and run.has(actual) and expected.entry != actual.entry
    :extra(actual) => run.has(actual) and reference.times_made(actual) == 0
    :surviving(actual) => run.has(actual)
      and run.cuts[actual.step.cuts_before..].any(cut => cut.section == actual.step.section)
    :torn(tear) => run.has(tear.write)
      and tear.write.entry.value != tear.before
      and tear.write.entry.value != tear.after
  }
}

test "every blame is true of the runs, and a wrong ending always has one" {
  set_time_limit(120s)
  samples = model.draw(3_000, model.sample)
    + model.draw(3_000, model.varied_sample)
    + model.draw(500, model.tearing_sample)
    + model.draw(500, model.guarded_sample)
  for sample in samples {
    each_failure(sample.source(), :found_and_longer(2), model.max_steps, (failure, diagnosis) => {
      reference = failure.shorter_run(diagnosis.reference_cuts)
      expect failure.baseline.symptom(reference) is none
      expect failure.run.stop is not none or not diagnosis.blames.is_empty()
      for blame in diagnosis.blames { expect is_true_of(blame, failure.run, reference) }
    })
  }
}

test "without loops, a missed write is never made, and an extra one is never made normally" {
  set_time_limit(120s)
  var checked = 0
  for sample in model.draw(6_000, model.longer_sample) + model.draw(6_000, model.varied_sample) {
    source = sample.source()
    if source.contains("while") { continue }
    each_failure(source, :found(0), model.max_steps, (failure, diagnosis) => {
      for blame in diagnosis.blames {
        match blame {
          :missed(expected) => expect not ever_makes(failure.run, expected)
          :extra(actual) => expect not ever_makes(failure.baseline.normal, actual)
          else => continue
        }

        checked += 1
      }
    })
  }

  expect checked >= 1_000
}

test "a write is blamed whenever the failure wouldn't happen without the writes that a cut left" {
  set_time_limit(120s)
  var stopped = 0
  samples = model.draw(1_500, model.sample)
    + model.draw(4_000, model.longer_sample)[1_500..]
    + model.draw(1_000, model.varied_sample)
    + model.draw(500, model.tearing_sample)
  for sample in samples {
    is_safe_if_undone = not sample.undoing_writes().can_fail([], 2)
    each_failure(sample.source(), :all_up_to_two, model.max_steps, (failure, diagnosis) => {
      Failure { baseline, run, .. } = failure

      // If a cut one step sooner goes back to the same place, only that step's write sets it apart.
      cuts = run.cut_positions()
      last = cuts.size - 1
      sooner = baseline.run(cuts[..last] + [max(cuts[last] - 1, 0)])
      is_safe_if_sooner =
        sooner.cuts[last].section == run.cuts[last].section and baseline.symptom(sooner) is none
      if is_safe_if_undone or is_safe_if_sooner {
        expect not diagnosis.blames.is_empty()
        if run.stop is not none { stopped += 1 }
      }
    })
  }

  expect stopped >= 1_000
}
