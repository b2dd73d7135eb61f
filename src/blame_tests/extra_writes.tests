// A restart that takes another way than the passing run, and the extra writes that it makes there.
import random
import ../blame { Blame }
import ../diagnoses { Diagnosis }
import ../failures { Failure }
import ../model
import ../runs { Run }
import ../scripts { VariableId }
import ../trials { Trials }
import ../writes { Write, writes_by_section }
import ./helpers { blamed, each_failure, ever_makes }

test "a restart that skips a task or adds one isn't blamed for the writes after it" {
  start = "lasting done; lasting a; lasting b; lasting n; "
  expect blamed(start + `if not done { done = 1; task { a = 1 } }; b = 1; assert a or not b`, [2])
    == ["missed a = 1"]
  expect blamed(start + `if n { task { a = 1 } }; b = 1; n += 1; assert not a or not b`, [3])
    == ["extra a = 1"]
  expect blamed(start + `if n { checkpoint }; n += 1`, [2]) == ["repeated n = 1 as n = 2"]
}

test "an extra write is named beside a repeat that stops the run, past another restart point" {
  source =
    `lasting busy; lasting k; lasting log[2]; if busy { task { k = 5 } }; busy = 1; log[k] = 7`
  expect blamed(source, [3]) == ["extra k = 5", "retried log[0] = 7"]
}

test "in a loop, a write before a repeat is extra if it's one too many, and not if it's only early" {
  start =
    "lasting seq may differ; lasting off may differ; lasting busy; lasting k; lasting log[4]\n"
  too_many = `
    while k < 2 {
      if busy or k { off = 1 }
      seq += 1; busy = 1; if not off { task { log[seq] = 7 } }; busy = 0; k += 1
    }
    `
  expect blamed(start + too_many, [4]) == ["extra off = 1", "repeated seq = 1 as seq = 2"]

  // The restart skips the task, so its first section has all the turns.
  early = `
    while k < 2 { seq = k; if not busy { busy = 1; task { log[seq] = 7 } }; log[3] = 1; k += 1 }
    `
  expect not blamed(start + early, [4]).any(blame => blame.starts_with("extra"))
}

// Some of these write `mode` only after a cut, and others let `mode` and the repeated `seq` decide
// whether a restart point is passed, or whether the run stops.
const flag_lines: List<Text> = [
  `if busy { mode = 1 }`,
  `if busy { task { mode = 2 } }`,
  `if busy { checkpoint; mode += 1 }`,
  `seq += 1`,
  `seq += 1`,
  `if not mode { task { log[seq] = 300 } }`,
  `if not mode { checkpoint }`,
  `if mode { task { log[0] = seq } }`,
  `if not done { done = 1; task { log[1] = 5 } }`,
  `log[mode * 9] = seq`,
  `assert seq + mode < 4`,
]

// Returns a script in which `busy` is set around some of its work, which may be in a loop.
fn flagged_script(seed: u64) -> Text {
  var rng = random.new(seed)
  var lines = List.filled_by(2 + rng.below(4), _ => flag_lines[rng.below(flag_lines.size)])
  lines.insert(rng.below(lines.size), "busy = 1")
  lines.push("busy = 0")
  body = lines.join("\n")
  "lasting seq may differ; lasting mode may differ; lasting busy; lasting done; lasting k\n"
    + "lasting log[8]\n"
    + ["", "recover \{ if busy \{ mode = 1 } }\n"][rng.below(2)]
    + if rng.below(3) == 0 { "while k < 2 \{\n{body}\nk += 1 }" } else { "{body}\ncheckpoint" }
}

// Returns the writes that the restart made before this repeat, by statements that the passing run
// never gets to.
fn unexpected_before(
  repeat: Blame,
  run: Run,
  reference: Run,
  variables: Set<VariableId>,
) -> List<Write> {
  (position, restart) = match repeat {
    :repeated(_, again) => (again.position, again.step.cuts_before)
    :retried(_) => (run.steps.size, run.cuts.size)
    else => return []
  }

  writes_by_section(run, variables).join([]).filter(write => {
    write.position < position
      and write.step.cuts_before == restart
      and reference.steps.all(step => step.statement != write.step.statement)
  })
}

test "a repeat hides no earlier extra write that has a bearing, and makes none up" {
  set_time_limit(120s)
  var named = 0
  sources = List.filled_by(1_000, seed => flagged_script(u64(seed)))
    + model.draw(1_000, model.longer_sample).map(sample => sample.source())
  for source in sources {
    each_failure(source, :found(1), 100, (failure, diagnosis) => {
      Failure { run, suspects, .. } = failure
      Diagnosis { reference_cuts, blames } = diagnosis
      reference = failure.shorter_run(reference_cuts)
      trials = Trials(failure, reference)
      for write in blames.flat_map(blame => unexpected_before(blame, run, reference, suspects)) {
        if trials.have_bearing(Set.of([write.entry.cell.variable])) {
          expect blames.any(blame => blame.write().step.statement == write.step.statement)
          named += 1
        }
      }

      if reference_cuts == 0 and not source.contains("while") {
        expect not blames.any(blame => blame is :extra(write) and ever_makes(reference, write))
      }
    })
  }

  expect named >= 300
}
