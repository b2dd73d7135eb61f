// A failure in `recover` is blamed on a write past a restart point, if a later cut would get
// through.
import ../model
import ./helpers { blamed, each_failure }

// Returns the blames for a cut just after `a = 1`, which a task keeps apart from the rest.
fn blamed_past_task(recovery: Str, rest: Str) -> List<Text> {
  declarations = "lasting a; lasting b; lasting c; lasting d; lasting e; lasting n; working w\n"
  blamed("{declarations}recover \{ {recovery} }\ntask \{ a = 1 }; task \{ n += 1 }; {rest}", [3])
}

test "a write past a task is missed, however recovery stops or hangs for want of it" {
  recovery =
    each(`assert a == b`, `w = 1 / (1 + b - a)`, `while a > b {}`, `while a > b { w += 1 }`)
  rest = each(`b = 1`, `b = 0; checkpoint; b = 1`, `task { b = 1; b = 0; b = 1 }; b = 2; b = 1`)
  expect blamed_past_task(recovery, rest) == ["missed b = 1"]
}

test "a write past a task isn't blamed just because recovery reads it, or might stop on it" {
  recovery = each(
    `assert c >= 0 and a == b`,
    `assert a == b; assert c == d`,
    `assert c == d; assert c >= 0 and a == b`,
    `w = 1 / (1 + d - c); assert c >= 0 and a == b`,
    `while c != d {}; assert c >= 0 and a == b`,
  )
  expect blamed_past_task(recovery, `c = 1; b = 1; d = 1`) == ["missed b = 1"]
}

test "of the writes past a task, the first is blamed if either would do, and if it takes both" {
  recovery = each(`assert not a or b or c`, `assert not a or b and c`)
  expect blamed_past_task(recovery, `task { b = 1; c = 1 }`) == ["missed b = 1"]
}

test "a write past a task is blamed though recovery only objects in a later turn of a loop" {
  recovery = `while w < 2 { assert c >= 0 and (w == 0 or a == b); w += 1 }; w = 1 / (1 + d - c)`
  expect blamed_past_task(recovery, `c = 1; d = 1; b = 1`) == ["missed b = 1"]
}

test "a write past a task is blamed though it only has a bearing together with others" {
  recovery = `assert n >= 0 and (not a or b and c or d and e)`
  expect blamed_past_task(recovery, `task { b = 1; c = 1; d = 1; e = 1 }`) == ["missed c = 1"]
}

test "of many variables that recovery reads, the first with a bearing is blamed" {
  names = List.filled_by(12, index => "v{index}")
  (first, operator) = (each(0..11), each("and", "or"))
  source = names.map(name => "lasting {name}; ").join("")
    + "recover \{ assert {names.join(" + ")} >= 0 and (v{first} {operator} v11) }\n"
    + "task \{}; task \{ {names.join(" = 1; ")} = 1 }"
  expect blamed(source, [0]) == ["missed v{first} = 1"]
}

test "no write past a task is blamed if no cut can fall while recovery would get through" {
  rest = each(`task { b = 1; b = 2 }`, `b = 2`, `task { b = 1; c = 1 }`)
  expect blamed_past_task(`assert a == b; assert not c`, rest) == []
}

test "a later cut only has to get through recovery, and needn't pass" {
  expect blamed_past_task(`assert a == b`, `n += 1; b = 1`) == ["missed b = 1"]
}

test "a later cut that only gets through with a torn value is the last resort" {
  start = "lasting a; lasting b; lasting c: u16 = 255; recover \{ assert a == b or not c }\n"
    + "task \{ a = 1 }; task \{}; c = 256; "
  expect blamed(start, [3]) == ["missed c = 256"]
  expect blamed(start + `b = 1`, [3]) == ["missed b = 1"]
}

test "a write is blamed if a cut makes recovery fail, and a later cut would get through it" {
  set_time_limit(120s)
  var single = 0, double = 0
  samples = model.draw(1_200, model.guarded_sample)
    + model.draw(150, seed => model.guarded_sample(seed).with_types(seed))
    + model.draw(1_000, model.varied_sample)
    + model.draw(300, model.tearing_sample)
  for sample in samples {
    each_failure(sample.source(), :found(1), model.max_steps, (failure, diagnosis) => {
      cuts = failure.run.cut_positions()
      earlier = cuts[..cuts.size - 1]
      is_mended_later = any later in cuts[earlier.size]..=sample.run(earlier).steps {
        sample.recovers(earlier + [later])
      }

      if sample.recovers(cuts) or not is_mended_later { return }

      expect not diagnosis.blames.is_empty()
      if earlier.is_empty() { single += 1 } else { double += 1 }
    })
  }

  expect single >= 1_000 and double >= 300
}
