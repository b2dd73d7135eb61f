// Checks that a trial which isn't run would have shown nothing, by running it.
import ./blame_tests/helpers { each_failure }
import ./model

// Returns a sample that has to take a lock, so that most of its cuts make it hang.
fn with_lock(source: Str, in_recovery: Bool) -> Text {
  (declarations, some(rest)) = source.cut_text("recover \{\n") else panic("samples have `recover`")
  (recovery_wait, wait) = if in_recovery {
    ("while lock \{}\n", "")
  } else {
    ("", "while lock \{}\n")
  }

  "lasting lock; {declarations}{wait}lock = 1\nrecover \{\n{recovery_wait}{rest}lock = 0"
}

// A run that hangs here lends wrong values of `n`, though it never reads it after the cut.
const stale_loans: List<Text> = [
  `lasting lock; lasting n; recover { while lock {} }; lock = 1; task { while n < 9 { n += 1 } }; lock = 0`,
  `lasting lock; lasting n; while lock { checkpoint }; lock = 1; while n < 9 { n += 1 }; lock = 0`,
]

// Makes every trial of these variables, and returns how many of them would have been left out.
fn expect_none_is_missed(edit trials: Trials, variables: Set<VariableId>) -> Int {
  var left_out = 0
  spoiled = trials.spoiled(variables)
  expect trials.changes_if_spoiled(variables) != trials.failure.end_alike(trials.passing, spoiled)
  left_out += Int(not trials.shortcuts.could_spoil(variables))

  var timings: List<Timing> = [:matched]
  for position in 0..=trials.passing.steps.size by 2 {
    timings.extend([Timing.at(position), :unmatched_at(position)])
  }

  for timing in timings {
    alone = trials.mended(variables, timing)
    expect trials.changes_if_mended(variables, timing) != trials.failure.recurs_in(alone)
    left_out += Int(not trials.shortcuts.would_notice(variables, timing))

    all = trials.mended(trials.lasting_suspects, timing)
    others = trials.mended(trials.lasting_suspects.difference(variables), timing)
    differs = not trials.failure.end_alike(all, others)
    expect trials.changes_if_mended_last(variables, timing) == differs
  }

  left_out
}

test "a trial is only left out if it would make no difference" {
  set_time_limit(120s)
  var left_out = 0
  samples = model.draw(40, model.longer_sample) + model.draw(20, model.tearing_sample)
  sources = stale_loans + samples.flat_map(sample => {
    [sample.source(), with_lock(sample.source(), false), with_lock(sample.source(), true)]
  })

  for source in sources {
    each_failure(source, :found(1), model.max_steps, (failure, _) => {
      for shared in 0..failure.run.cuts.size {
        passing = failure.shorter_run(shared)
        var trials = Trials(failure, passing)
        for variable in trials.lasting_suspects.keys() {
          left_out += expect_none_is_missed(edit trials, Set.of([variable]))
        }
      }
    })
  }

  expect left_out >= 10_000
}
