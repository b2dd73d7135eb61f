import ./parser

// Returns the value that a script's last step writes.
fn last_written(source: Str) -> Int? {
  script = parser.parse(source)
  var machine = Machine.new(script), value: Int? = none
  while machine.next is not none {
    if machine.step(script) is :wrote_lasting(entry) | :wrote_working(entry) { value = entry.value }
  }

  value
}

fn value_of(expression: Str) -> Int? { last_written("working x = {expression}") }

test "arithmetic has the usual precedence, and division rounds toward 0" {
  expect value_of("1 + 2 * 3") == 7 and value_of("(1 + 2) * 3") == 9
  expect value_of("10 - 3 - 2") == 5 and value_of("24 / 4 / 2") == 3
  expect value_of("-7 / 2") == -3 and value_of("-7 % 2") == -1 and value_of("2 - -(1 + 1)") == 4
  expect value_of("-9223372036854775808 % -1") == 0
  expect value_of("0{" + 1".repeat(100_000)}") == 100_000
}

test "a condition is 1 or 0" {
  expect value_of(each("1 < 2", "2 <= 2", "3 > 2", "2 >= 2", "1 != 2", "2 == 1 + 1")) == 1
  expect value_of(each("2 < 2", "3 <= 2", "2 > 2", "1 >= 2", "2 != 2", "1 == 2")) == 0
  expect value_of(each("5 and 7", "0 or 7", "true or false and false", "not 1 == 2")) == 1
  expect value_of(each("5 and 0", "0 or 0", "not 5", "not 0 and 0")) == 0
}

test "`and` and `or` skip a right side that can't matter" {
  expect value_of("0 and 1 / 0") == 0 and value_of("2 or 1 / 0") == 1
}

test "variables start with their declared values, and keep what's written" {
  expect last_written("lasting a = [4, 5]; lasting b; working c[2]; b = a[1] + b + c[1]") == 5
  expect last_written("lasting a = 4; working b = 2; a += b; a -= 1 + 2") == 3
  expect last_written("lasting a[1000000000000]; a[999999999999] = 2; a[0] = a[999999999999]") == 2
}

test "nothing wraps around or goes out of range silently" {
  expect value_of(each("1 / 0", "1 % 0")) fails Fault.division_by_zero
  expect value_of(each("9223372036854775807 + 1", "-9223372036854775808 - 1")) fails Fault.overflow
  expect value_of(each("4294967296 * 4294967296", "-9223372036854775808 / -1")) fails Fault.overflow
  expect last_written(
    each("lasting a[2]; a[2] = 1", "lasting a[2]; a[0] = a[-1]")
  ) fails Fault.out_of_range(_)
  expect last_written("assert 1 > 2") fails Fault.broken_assertion
}

test "a type holds just the numbers in its range, inside a task too" {
  (name, lowest, highest) = each(
    ("u8", 0, 255),
    ("u16", 0, 65_535),
    ("u32", 0, 4_294_967_295),
    ("i8", -128, 127),
    ("i16", -32_768, 32_767),
    ("i32", -2_147_483_648, 2_147_483_647),
  )
  source = "lasting a: {name}; working w; {each(`a = VALUE`, `task { a = VALUE }`)}; w = a"
  for value in [lowest, highest] {
    expect last_written(source.replace("VALUE", "{value}")) == value
  }

  for value in [lowest - 1, highest + 1] {
    expect last_written(source.replace("VALUE", "{value}")) fails Fault.does_not_fit(_)
  }
}

test "arithmetic on a typed cell keeps its 64 bits" {
  expect last_written("lasting a: u8 = 200; a = a * a / 1000") == 40
  extreme = each(Int.min_value(), Int.max_value())
  expect last_written("lasting a: i64; a = {extreme}") == extreme
}

test "one arm of an `if` runs, and then what follows it" {
  start = each(0..4)
  source = """
    working x = {start}
    if x == 0 \{ x = 10 } else if x == 1 \{} else if x == 2 \{ x = 30 }
    else \{ x = 40 }
    if x > 100 \{ x = 0 }
    x += 1
    """
  expect last_written(source) == [11, 2, 31, 41][start]
}

test "loops nest, and may not run at all" {
  source = `
    working i; working j; lasting n
    while i < 4 { j = 0; while j < i { j += 1; if j != 2 { n += 1 } }; i += 1 }
    while false { n = 0 }
    n = n
    `
  expect last_written(source) == 4
}
