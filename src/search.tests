import ./first_values
import ./formulas { Trouble }
import ./memory { Cell }
import ./model
import ./parser
import ./runs { Run }
import ./scripts { Script, VariableId }

fn outcome_of(script: Script, run: Run) -> model.Outcome {
  cells = [(0, 0), (1, 0), (2, 0), (3, 0), (4, 0), (4, 1), (5, 0), (5, 1)].map(
    ((variable, index)) => {
      run.machine.lasting.get(Cell { variable: VariableId.at(script.variables, variable), index })
    }
  )

  trouble = run.stop.map(stop => match stop.fault {
    :broken_assertion => Trouble.broken_assertion
    :out_of_range(_) => :out_of_range
    :division_by_zero => :division_by_zero
    :overflow => :overflow
    :does_not_fit(_) => :does_not_fit
    :out_of_steps => :out_of_steps
  })

  model.Outcome { trouble, steps: run.steps_since_cut, cells }
}

fn expect_runs_as_in_model(sample: model.Sample) {
  var script = parser.parse(sample.source())
  first_values.apply_all(edit script, sample.setting_texts())
  normal = sample.run([])
  expect outcome_of(script, runs.run(script, [], model.max_steps)) == normal
  for first in 0..=normal.steps {
    once = sample.run([first])
    expect outcome_of(script, runs.run(script, [first], model.max_steps)) == once
    for second in 0..=once.steps {
      twice = runs.run(script, [first, second], model.max_steps)
      expect outcome_of(script, twice) == sample.run([first, second])
    }
  }
}

test "every run with up to two cuts ends as it does in the model" (seed: u64) {
  expect_runs_as_in_model(model.sample(seed))
}

test "runs with up to two cuts end as in the model, if writes can be torn" (seed: u64) {
  expect_runs_as_in_model(model.tearing_sample(seed))
}

test "runs with up to two cuts end as in the model, from first values that are set" (seed: u64) {
  sample = each(model.sample(seed), model.typed_sample(seed), model.tearing_sample(seed))
  expect_runs_as_in_model(sample.with_settings(seed))
}

test "runs with up to two cuts end as in the model, whatever part of the language they use" {
  set_time_limit(120s)
  var troubles = Set<Trouble?>()
  for sample in model.draw(1_000, model.varied_sample) + model.draw(500, model.typed_sample) {
    expect_runs_as_in_model(sample)
    troubles.add(sample.run([]).trouble)
  }

  // The samples have to end in every way that there is.
  expect troubles.size == Trouble.all.size + 1
}

test "the search finds a failure just when trying every list of cuts does" {
  set_time_limit(120s)
  var passed = 0, failed_at_once = 0, failed_in_recovery = 0
  samples = model.draw(600, model.sample)
    + model.draw(300, model.varied_sample)
    + model.draw(150, model.tearing_sample)
  for sample in samples {
    baseline = Baseline(parser.parse(sample.source()), model.max_steps) catch _ {
      expect sample.run([]).trouble is not none
      continue
    }

    first_cuts = List.filled_by(sample.run([]).steps + 1, steps => List.filled(1, steps))
    failing_first = first_cuts.filter(cuts => sample.fails_with(cuts))
    for recovery_cuts in 0..=2 {
      findings = search(baseline, recovery_cuts)
      expect findings.failing.filter(cuts => cuts.size == 1) == failing_first
      expect findings.failing.all(
        cuts => cuts.size <= 1 + recovery_cuts and sample.fails_with(cuts)
      )

      // An exhaustive search has to hold up to more cuts than it tried.
      cut_count = if findings.is_exhaustive { 3 } else { 1 + recovery_cuts }
      expect findings.failing.is_empty() == not sample.can_fail([], cut_count)
    }

    match search(baseline, 2).failing.first()?.size {
      none => passed += 1
      1 => failed_at_once += 1
      else => failed_in_recovery += 1
    }
  }

  // The samples have to include enough of each kind.
  expect passed >= 100 and failed_at_once >= 100 and failed_in_recovery >= 10
}

test "the search needs as many cuts as the model to fail a script, or to see that none can" {
  set_time_limit(120s)
  var survivors = 0, late_failures = 0
  samples = model.draw(600, model.patient_sample)
    + model.draw(600, model.varied_sample)
    + model.draw(300, model.typed_sample)
  for sample in samples {
    baseline = Baseline(parser.parse(sample.source()), model.max_steps) catch _ { continue }
    findings = search(baseline, 8)
    fate: model.Fate = if findings.failing.first() is some(cuts) {
      :fails_after(cuts.size)
    } else if findings.is_exhaustive {
      :survives_any_number
    } else {
      :unsettled
    }

    expect fate == sample.fate(9)
    if fate is :survives_any_number and not search(baseline, 3).is_exhaustive { survivors += 1 }
    if fate is :fails_after(count) and count > 3 { late_failures += 1 }
  }

  // Enough of them have to take more than three cuts to settle, either way.
  expect survivors >= 30 and late_failures >= 30
}

test "a limit on runs stops the search just where it would pass the limit, and changes nothing else" {
  set_time_limit(120s)
  var stopped = 0
  for sample in model.draw(150, model.sample) + model.draw(150, model.patient_sample) {
    baseline = Baseline(parser.parse(sample.source()), model.max_steps) catch _ { continue }
    by_cuts = [0, 1, 2].map(recovery_cuts => search(baseline, recovery_cuts))
    whole = by_cuts[2]
    for max_runs in by_cuts.flat_map(found => [max(found.run_count - 1, 1), found.run_count]) {
      limited = search(baseline, 2, max_runs)
      allowed = max(max_runs, by_cuts[0].run_count)
      if whole.run_count <= allowed {
        expect limited == whole
        continue
      }

      finished = by_cuts.count(found => found.run_count <= allowed) - 1
      expect limited.stopped_after == finished and limited.run_count == allowed
      expect limited.failing == whole.failing.first_items(limited.failing.size)
      expect limited.failing.size >= by_cuts[finished].failing.size
      stopped += 1
    }
  }

  expect stopped >= 300
}
