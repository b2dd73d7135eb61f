// A run that stops on a half-written record is blamed on the write that was due next.
import ./helpers { blamed }

test "a half-written record is blamed on the write that the cut came before" {
  source = `lasting a; lasting b; lasting c; recover { assert a == b }; a += 1; c = 1; b += 1`
  expect blamed(source, [1]) == ["missed b = 1"]
}

test "a half-written record is blamed, and not what recovery writes on the way to finding it" {
  recovery = each(`if a != b { x = 1 }; assert not x`, `x += 1; if x > 0 { assert a == b }`)
  source = "lasting a; lasting b; lasting x may differ; recover \{ {recovery} }; a = 1; b = 1"
  expect blamed(source + "; checkpoint", [1]) == ["missed b = 1"]
}

test "a half-written record that's tested at the top of the script is blamed as if recovery had tested it" {
  check = each(`assert a == b`, `if a == b {} else { assert false }`)
  expect blamed("lasting a; lasting b; {check}; a = 1; b = 1; checkpoint", [2]) == ["missed b = 1"]
}

test "a half-written record is blamed on its next field, however it's written and tested" {
  whole = each(`a == b and b == c`, `c == 2 * a - b and b == a`)
  check = each(`assert WHOLE`, `if WHOLE { ok = 1 }; assert ok`, `if WHOLE {} else { assert 0 }`)
  (body, first_step, gap) = each(
    (`a = 1; b = 1; c = 1`, 1, 1),
    (`a = 1; checkpoint; b = 1; checkpoint; c = 1`, 2, 2),
    (`while n < 3 { a += 1; b += 1; c += 1; n += 1 }`, 2, 1),
    (`while n < 3 { a += 1; n += 1; b += 1; n += 0; c += 1; checkpoint }`, 2, 2),
  )
  source = "lasting a; lasting b; lasting c; lasting n; working ok\n"
    + "recover \{ {check.replace("WHOLE", whole)} }\n{body}"
  expect blamed(source, [first_step]) == ["missed b = 1"]
  expect blamed(source, [first_step + gap]) == ["missed c = 1"]
}
