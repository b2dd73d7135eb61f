// Checks the blame for torn writes against the model, on random scripts.
import ./blame_tests/helpers { each_failure }
import ./diagnoses { Diagnosis }
import ./model

fn Diagnosis.tears(self) -> List<Tear> {
  @blames.filter_map(culprit => if culprit is :torn(tear) { tear } else { none })
}

// Returns the cuts up to this one, which is moved to the start of its write, and then to the end.
fn around(run: Run, index: Int) -> List<List<Int>> {
  write = run.cuts[index].interrupted else return []
  start = run.cuts[index].after_steps - write.bytes_done
  [start, start + write.format.number_type.size].map(
    steps => run.cut_positions()[..index] + [steps]
  )
}

test "a write that's called torn left that value, and is called nothing else" {
  set_time_limit(120s)
  var named = 0
  for sample in model.draw(300, model.tearing_sample) {
    each_failure(sample.source(), :all_up_to_two, model.max_steps, (failure, diagnosis) => {
      run = failure.run
      for tear in diagnosis.tears() {
        Cell { variable, index } = tear.write.entry.cell
        cell = Int(variable) + index
        left = sample.cells_after(run.cut_positions()[..=tear.cut])[cell]
        whole = around(run, tear.cut).map(cuts => sample.cells_after(cuts)[cell])
        expect left == tear.write.entry.value and not whole.has(left)
        expect whole == [tear.before, tear.after]
        expect diagnosis.blames.all(
          culprit => culprit is :torn(_)
            or culprit.write().step.statement != tear.write.step.statement
        )
        named += 1
      }
    })
  }

  expect named >= 1_000
}

test "a tear is named if the run would pass with the old value or the new" {
  set_time_limit(120s)
  var brought_about = 0
  samples = model.draw(700, model.tearing_sample) + model.draw(300, model.typed_sample)
  for sample in samples {
    each_failure(sample.source(), :all_up_to_two, model.max_steps, (failure, diagnosis) => {
      run = failure.run
      last = run.cuts.size - 1
      left = sample.cells_after(run.cut_positions())
      whole = around(run, last)
      is_torn = whole.all(cuts => sample.cells_after(cuts) != left)
      if is_torn and whole.any(cuts => not sample.fails_with(cuts)) {
        expect diagnosis.tears().any(tear => tear.cut == last)
        brought_about += 1
      }
    })
  }

  expect brought_about >= 400
}
