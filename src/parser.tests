// Returns the mistake in a script, after the offset where it was found.
fn mistake_in(source: Str) -> Text {
  _ = parse(source) catch mistake { return "{mistake.offset}: {mistake.message}" }
  "none"
}

test "declarations say where a variable lives, and what it starts with" {
  script =
    parse("lasting a; lasting b = -3 may differ\nlasting c[4]\nlasting d = [1,\n2,]\nworking e[2]")
  declared = script.variables.map(variable => {
    (variable.name, variable.is_lasting, variable.array_size, variable.may_differ)
  })

  expect declared == [
    ("a", true, none, false),
    ("b", true, none, true),
    ("c", true, 4, false),
    ("d", true, 2, false),
    ("e", false, 2, false),
  ]
  expect script.variables.map(variable => variable.initial)
    == [Map(), Map.of_pairs([(0, -3)]), Map(), Map.of_pairs([(0, 1), (1, 2)]), Map()]
  expect script.variables.all(variable => variable.format is none)
  expect script.start is none
}

test "a lasting number or array may have a type, and an order for its bytes" {
  source = `
    lasting count: u16 = 255
    lasting log[8]: i32 high first
    lasting slot: u32 = [1, 2]
    lasting boots: u16 high first = 1 may differ
    `
  expect parse(source).variables.map(variable => (variable.format, variable.array_size)) == [
    (Format { number_type: :u16 }, none),
    (Format { number_type: :i32, is_high_first: true }, 8),
    (Format { number_type: :u32 }, 2),
    (Format { number_type: :u16, is_high_first: true }, none),
  ]
}

test "the words of a type still serve as names" {
  name = each("u8", "i64", "high", "first")
  expect mistake_in("lasting {name}: u8 high first; {name} = {name} + 1") == "none"
}

test "mistakes in types" {
  expect mistake_in("lasting a: u64")
    == "11: expected a type (u8, u16, u32, i8, i16, i32, i64), but found `u64`"
  expect mistake_in("lasting a:").ends_with("but found the end of the script")
  expect mistake_in("lasting a: u16 high = 1") == "20: expected `first`, but found `=`"
  expect mistake_in("working a: u8") == "9: only a lasting variable can have a type"
  expect mistake_in("working a[2]: u8") == "12: only a lasting variable can have a type"
  expect mistake_in("lasting a: u8 = -1") == "16: -1 doesn't fit in u8"
  expect mistake_in("lasting a: i8 = [127, 128]") == "22: 128 doesn't fit in i8"
  expect mistake_in("lasting a[1]: u8 = [1]")
    == "17: expected the end of the statement, but found `=`"
}

test "a statement keeps its line and its text" {
  script = parse("working n = 1\n\n  n  += (2 + # why\n  3)\nassert n == 6, \"six\"")
  expect script.statements.map(statement => "{statement.line} {statement.text}")
    == ["1 working n = 1", "3 n += (2 + 3)", "5 assert n == 6"]
  expect script.statements[2].message == "six"
}

test "mistakes in declarations" {
  expect mistake_in("lasting a; working a") == "19: `a` is already declared"
  expect mistake_in("lasting not") == "8: expected a name, but found `not`"
  expect mistake_in(each("lasting a[0]", "lasting a[-1]")) == "10: an array needs at least one cell"
  expect mistake_in("lasting a = []") == "13: expected a number, but found `]`"
  expect mistake_in("working a = a") == "12: `a` hasn't been declared"
  expect mistake_in("working a may differ")
    == "10: expected the end of the statement, but found `may`"
  expect mistake_in("lasting a = 9223372036854775808")
    == "12: `9223372036854775808` isn't a whole number that fits in 64 bits"
  expect mistake_in("lasting a = -9223372036854775808") == "none"
}

test "mistakes in statements" {
  expect mistake_in("a = 1") == "0: `a` hasn't been declared"
  expect mistake_in("lasting a; a[0] = 1") == "11: `a` isn't an array"
  expect mistake_in("lasting a[2]; a = 1") == "14: `a` is an array, so it needs an index"
  expect mistake_in("lasting a; a == 1") == "13: expected `=`, `+=` or `-=`, but found `==`"
  expect mistake_in("assert 1 +\n2") == "10: expected a value, but found the end of the line"
  expect mistake_in("assert (1") == "9: expected `)`, but found the end of the script"
  expect mistake_in("assert 1 < 2 < 3") == "13: join two comparisons with `and`"
  expect mistake_in("assert 1, 2") == "10: expected a message in double quotes, but found `2`"
  expect mistake_in("}") == "0: expected a statement, but found `}`"
}

test "deep nesting is a mistake, and not a crash" {
  opener = each("(", "- ", "not ", "a[")
  expect mistake_in("lasting a[1]; assert {opener.repeat(10_000)}").ends_with("more than 200 deep")
  expect mistake_in("assert {"(".repeat(200)}1{")".repeat(200)}") == "none"
}

test "mistakes in blocks" {
  expect mistake_in(`if 1 { working a }`) == "7: declare variables outside all blocks"
  expect mistake_in(`while 1 { assert 1`) == "18: expected `}`, but found the end of the script"
  expect mistake_in(`if 1 assert 1`) == "5: expected `\{`, but found `assert`"
  expect mistake_in(`else {}`) == "0: expected a statement, but found `else`"
  expect mistake_in(`if 1 {`.repeat(10_000)).ends_with("more than 200 deep")
}

test "mistakes in recovery" {
  expect mistake_in(`recover {}; recover {}`) == "12: a script can have only one `recover` block"
  expect mistake_in(`if 1 { recover {} }`) == "7: `recover` can't be inside another block"
  expect mistake_in(`recover { checkpoint }`) == "10: a checkpoint can't be inside `recover`"
}

test "mistakes in tasks" {
  expect mistake_in(`task { task {} }`) == "7: a task can't be inside another task"
  expect mistake_in(`task a { if 1 { checkpoint } }`) == "16: a checkpoint can't be inside a task"
  expect mistake_in(`task 1 {}`) == "5: expected a name or `\{`, but found `1`"
}
