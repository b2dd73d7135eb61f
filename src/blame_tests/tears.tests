// Blame for a cut that falls between the bytes of a write.
import ../diagnoses { Diagnosis }
import ../memory { Cell }
import ../model
import ../runs { Run }
import ../writes { Tear }
import ./helpers { blamed, each_failure }

test "a write that's cut short is made if its cell holds the new value, and not if it holds the old" {
  expect blamed(`lasting n: u32; n += 1`, [each(1..=4)]) == ["repeated n = 1 as n = 2"]
  source = `lasting done; lasting a: u32 high first; if not done { done = 1; a = 5 }`
  expect blamed(source, [each(2..=5)]) == ["missed a = 5"]
}

const full_count = "lasting n: u16 = 255; lasting a; working w; "

test "a tear is blamed whichever way its value leads to the failure" {
  ending = each(
    `n += 1`,
    `n = 256; recover { a = n - 255; assert a >= 0; a = 0 }`,
    `n = 256; recover { if n < 255 { w = 1 } }; checkpoint; if w { a = 1 }`,
    `n = 256; recover { while n < 255 {} }`,
    `n = 256; recover { w = 1 / n }`,
    `n += 1; a = n`,
  )
  expect blamed(full_count + ending, [1]) == ["torn n = 0"]
}

test "a torn value that's still there at the end is blamed, and not called missed" {
  expect blamed(full_count + `if not a { a = 1; n = 256 }`, [3]) == ["torn n = 0"]
  source = `lasting n: u16 = 255; lasting a may differ; recover { if not a { a = 1; n = 256 } }`
  expect blamed(source, [0, 3]) == ["extra a = 1", "torn n = 0"]
}

test "another wrong write is named beside a tear" {
  expect blamed(full_count + `a += 1; n += 1`, [2]) == ["repeated a = 1 as a = 2", "torn n = 0"]
  expect blamed(full_count + `if n == 255 { n = 256; a = 5 }`, [2])
    == ["torn n = 0", "missed a = 5"]
}

test "a torn value isn't blamed if it's overwritten unread, or reading it makes no difference" {
  recovery = each("", `recover { assert n >= 0 }; `, `recover { assert not a or n >= 255 }; `)
  expect blamed(full_count + recovery + `w = 256; checkpoint; n = w`, [3])
    == ["changed n = 256 to n = 0"]
}

test "a torn value that's never read doesn't hide another write's bearing" {
  source = full_count
    + `recover { if a == 0 and n >= 255 {} else { w = 1 } }; a = 1; n = 256; checkpoint; assert not w`
  expect blamed(source, [each(1, 2)]) == ["surviving a = 1"]
}

test "a tear is named though another cause would do as well" {
  (rest, cut, others) = each(
    (`a += 1; n += 1; checkpoint; assert a == 1 and n == 256`, 2, "repeated a = 1 as a = 2, "),
    (`w = 1; checkpoint; n += 1; assert n == 256 and w`, 3, ""),
    (`recover { assert a == 0 and n >= 255 }; a = 1; n = 256`, 2, ""),
  )
  expect blamed(full_count + rest, [cut]).join(", ") == others + "torn n = 0"
}

test "a tear in the middle of a record is named, though the record isn't whole either way" {
  (check, ending) = each(
    (`assert a == b and b == c`, ""),
    (`if a == b and b == c { ok = 1 }; assert ok`, ""),
    (`if a != b or b != c { ok = 1 }`, `checkpoint; assert not ok`),
  )
  start = "lasting a: u16; lasting b: u16; lasting c: u16; working ok; recover \{ {check} }\n"
  expect blamed("{start}a = 300; b = 300; c = 300; {ending}", [3]) == ["torn b = 44"]
}

test "a tear in the middle of a record is named in a later turn of a loop too" {
  source = `
    lasting a; lasting b: u16; lasting c
    recover { assert a == b and b == c }
    while c < 600 { a += 300; b += 300; c += 300 }
    `
  expect blamed(source, [8]) == ["torn b = 344"]
}

test "a tear that's harmless at first is blamed when a later cut makes it count" {
  source = `
    lasting n: u16 = 255 may differ; working w
    n += 1; checkpoint
    w = 1; checkpoint
    if n < 255 { assert w }
    `
  expect blamed(source, [1, 5]) == ["torn n = 0"]
}

test "of two tears in one cell, only the one that's read is blamed" {
  source = `
    lasting n: u32 = 16777215; lasting boots may differ
    recover { boots += 1; if boots == 2 { assert n >= 16777215 } }
    n = 16777216
    `
  expect blamed(source, [1, 4]) == ["torn n = 16711680"]

  // Here the second cut leaves the first one's value as it was.
  expect blamed(source, [2, 3]) == ["repeated boots = 1 as boots = 2", "torn n = 16711680"]
}

test "two tears are both named if either would do" {
  source = `
    lasting a: u16 = 255 may differ; lasting b: u16 = 255 may differ; working w
    a += 1; checkpoint; b += 1; checkpoint; w = 1; checkpoint
    assert w or (a > 255 and b > 255)
    `
  expect blamed(source, [1, 4, 5]) == ["torn a = 0", "torn b = 0"]
}

test "a tear whose bytes are left by a later one is blamed through that one" {
  source = `
    lasting n: u32 = 16777215 may differ; lasting boots may differ; working w = 16777216
    recover { boots += 1; if boots == 2 { assert n >= 16711680 } else { w = 257 } }
    checkpoint; n = w
    `
  expect blamed(source, [5, 4]) == ["torn n = 1"]
}

fn Diagnosis.tears(self) -> List<Tear> {
  @blames.filter_map(culprit => if culprit is :torn(tear) { tear } else { none })
}

// Returns the cuts up to this one, which is moved to the start of its write, and then to the end.
fn around(run: Run, index: Int) -> List<List<Int>> {
  write = run.cuts[index].interrupted else return []
  start = run.cuts[index].after_steps - write.bytes_done
  [start, start + write.format.number_type.size].map(
    steps => run.cut_positions()[..index] + [steps]
  )
}

test "a write that's called torn left that value, and is called nothing else" {
  set_time_limit(120s)
  var named = 0
  for sample in model.draw(300, model.tearing_sample) {
    each_failure(sample.source(), :all_up_to_two, model.max_steps, (failure, diagnosis) => {
      run = failure.run
      for tear in diagnosis.tears() {
        Cell { variable, index } = tear.write.entry.cell
        cell = Int(variable) + index
        left = sample.cells_after(run.cut_positions()[..=tear.cut])[cell]
        whole = around(run, tear.cut).map(cuts => sample.cells_after(cuts)[cell])
        expect left == tear.write.entry.value and not whole.has(left)
        expect whole == [tear.before, tear.after]
        expect diagnosis.blames.all(
          culprit => culprit is :torn(_)
            or culprit.write().step.statement != tear.write.step.statement
        )
        named += 1
      }
    })
  }

  expect named >= 1_000
}

test "a tear is named if the run would pass with the old value or the new" {
  set_time_limit(120s)
  var brought_about = 0
  samples = model.draw(700, model.tearing_sample) + model.draw(300, model.typed_sample)
  for sample in samples {
    each_failure(sample.source(), :all_up_to_two, model.max_steps, (failure, diagnosis) => {
      run = failure.run
      last = run.cuts.size - 1
      left = sample.cells_after(run.cut_positions())
      whole = around(run, last)
      is_torn = whole.all(cuts => sample.cells_after(cuts) != left)
      if is_torn and whole.any(cuts => not sample.fails_with(cuts)) {
        expect diagnosis.tears().any(tear => tear.cut == last)
        brought_about += 1
      }
    })
  }

  expect brought_about >= 400
}

// Returns the cuts that leave the same memory in a script with no types, or none if a write is
// torn.
fn whole_cuts(run: Run) -> List<Int>? {
  var cuts = List<Int>()
  for index, cut in run.cuts {
    steps = run.steps.filter(step => step.cuts_before == index)
    var count = steps.count(step => step.ends_statement)
    if cut.interrupted is some(write) {
      :wrote_lasting(left) = steps[steps.size - 1].effect else panic("a byte was written")
      if left.value != write.before and left.value != write.after { return none }
      count += Int(left.value == write.after)
    }

    cuts.push(count)
  }

  cuts
}

test "if no write is torn, types change no blame" {
  set_time_limit(120s)
  var compared = 0
  samples = model.draw(300, model.longer_sample) + model.draw(30, model.cycling_sample)
  for sample in samples {
    plain = sample.source()
    typed = plain
      .replace("lasting a", "lasting a: i16")
      .replace("lasting b", "lasting b: i16 high first")
      .replace("lasting spare", "lasting spare: i32")
      .replace("lasting log[2]", "lasting log[2]: i16")
    each_failure(typed, :all_up_to_two, 100, (failure, _) => {
      run = failure.run
      if run.is_out_of_steps() or run.cuts.all(cut => cut.interrupted is none) { return }

      expect blamed(typed, run.cut_positions()) == blamed(plain, whole_cuts(run) else return)
      compared += 1
    })
  }

  expect compared >= 1_000
}
