// Blame in a loop, which may make the same write in many turns.
import ../blame { Blame }
import ../memory { Cell, Entry }
import ../model
import ../parser
import ../runs { Run }
import ../scripts { VariableId }
import ../verdicts { Baseline }
import ../writes { Write }
import ./helpers { blamed, each_failure }

test "a repeat is found in a loop with checkpoints, though the loop runs as often as ever" {
  source = `
    lasting log[3]; lasting n; lasting x
    while n < 3 { x = 10 * n + 10; checkpoint; log[n] = x; n += 1; checkpoint }
    `
  expect blamed(source, [5]) == ["repeated log[0] = 10 as log[1] = 10", "repeated n = 1 as n = 2"]
}

test "in a loop that keeps its own place, the write beside the cut is blamed" {
  expect blamed(`lasting i; lasting n; while i < 4 { n += 1; i += 1 }`, [5])
    == ["repeated n = 2 as n = 3"]
  expect blamed(`lasting i; lasting log[3]; while i < 3 { i += 1; log[i - 1] = 7 }`, [5])
    == ["missed log[1] = 7"]
}

test "an assertion in the middle of a loop is blamed on the repeat that broke it" {
  source = `lasting i; lasting n; while i < 4 { n += 5; i += 1; assert n == 5 * i }`
  expect blamed(source, [2]) == ["repeated n = 5 as n = 10"]
}

test "a repeat that skips a turn of a loop is blamed, whichever turn it is" {
  source = `lasting i; lasting total; while i < 3 { task { total += 5 }; i += 1 }`
  expect blamed(source, [5]) == ["repeated i = 1 as i = 2"]
  expect blamed(source, [10]) == ["repeated i = 2 as i = 3"]
}

test "a write that a loop makes in every turn is changed, and not repeated, if it goes wrong" {
  start = "lasting a; lasting k; working w = 2; checkpoint; "
  expect blamed(start + `while k < 3 { a = w; k += 1 }`, [5]) == ["changed a = 2 to a = 0"]
  expect blamed(start + `while k < 3 { a = 10 / w; k += 1 }`, [5]) == ["missed a = 5"]
}

test "a write is missed in one turn of a loop, though an earlier turn made the same one" {
  start = "lasting busy; lasting k; "
  expect blamed(start + `while k < 2 { k += 1; busy = 1; busy = 0 }`, [7]) == ["missed busy = 0"]
  watched = `recover { assert not busy }; while k < 2 { busy = 1; busy = 0; k += 1 }`
  expect blamed(start + watched, [6]) == ["missed busy = 0"]
}

test "a write that would only store the same value again isn't the one that's missed" {
  source = `lasting a; lasting k; recover { assert a != 1 }; while k < 2 { a = 1; k += 1 }; a = 2`
  expect blamed(source, [2]) == ["missed a = 2"]
}

test "a value that goes back and forth is blamed for a turn too many or too few" {
  start = "lasting side; lasting slot[2]; lasting k; "
  expect blamed(start + `while k < 4 { k += 1; side = 1 - side }`, [5]) == ["missed side = 0"]
  expect blamed(start + `while k < 4 { side = 1 - side; slot[side] = k; k += 1 }`, [2])
    == ["repeated side = 1 as side = 0"]
}

// Returns the writes that a run makes from the same statement as this one.
fn Run.writes_like(self, write: Write) -> List<Entry> {
  @steps.filter_map(step => {
    if step.statement == write.step.statement and step.effect is :wrote_lasting(entry) {
      entry
    } else {
      none
    }
  })
}

// Returns whether a blame agrees with how often each of two finished runs made the write.
fn is_borne_out(blame: Blame, run: Run, normal: Run) -> Bool {
  write = blame.write()
  made = run.writes_like(write)
  due = normal.writes_like(write)
  match blame {
    :repeated(_, _) | :retried(_) | :extra(_) => made.size > due.size
    :missed(_) => made.size < due.size
      or made.count(entry => entry == write.entry) < due.count(entry => entry == write.entry)
    // Until the cut, the run is the normal one.
    :changed(_, _) => write.step.cuts_before > 0
    :surviving(_) | :torn(_) => false
  }
}

test "in a loop whose values recur, a repeat is one write too many, and a miss one too few" {
  set_time_limit(120s)
  var endings = 0, stops = 0
  for sample in model.draw(1_000, model.cycling_sample) {
    normal = Baseline(parser.parse(sample.source()), 100).normal
    each_failure(sample.source(), :found(0), 100, (failure, diagnosis) => {
      run = failure.run
      blames = diagnosis.blames
      expect not blames.is_empty()
      if run.stop is none {
        expect blames.all(blame => is_borne_out(blame, run, normal))
        endings += 1
      } else if normal.machine.lasting.get(Cell { variable: VariableId(0), index: 0 }) != 1 {
        // Recovery objects to a value that the normal run goes on to replace.
        cut = run.cuts[0].after_steps
        expect blames.all(blame => blame is :missed(write) and write.position >= cut)
        stops += 1
      }
    })
  }

  expect endings >= 1_000 and stops >= 300
}
