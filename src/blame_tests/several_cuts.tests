// A failure with several cuts is compared with the runs that have only the first of them.
import ./helpers { blamed }

test "an interrupted repair is blamed, and not the part of it that was right" {
  source = `
    lasting n; lasting owed
    recover { if owed { n += owed; owed = 0 } }
    task { owed = 5 }
    task { n += owed; owed = 0 }
    `
  expect blamed(source, [3, 2]) == ["repeated n = 5 as n = 10"]
}

test "a repeat is blamed though the run passes until a later cut" {
  source = `
    lasting n may differ; working w
    n += 1; checkpoint
    w = 1; checkpoint
    if n > 1 { assert w }
    `
  expect blamed(source, [1, 4]) == ["repeated n = 1 as n = 2"]
  expect blamed(source, [1, 2, 2]) == ["repeated n = 1 as n = 2"]
}

test "a repeat is blamed if it moves the point where a later cut restarts" {
  source = `
    lasting n may differ; working w
    n += 1; checkpoint
    w = 1; if n > 1 { checkpoint }; assert w
    `
  expect blamed(source, [1, 5]) == ["repeated n = 1 as n = 2"]
}

test "a write that a later cut leaves is blamed, though the earlier cuts fail in another way" {
  source = `
    lasting n; lasting a; lasting boots may differ
    recover { boots += 1; assert boots > 0 and a == 0 }
    n += 1; a = 1; boots += 1
    `
  expect blamed(source, [1]) == ["repeated n = 1 as n = 2"]
  expect blamed(source, [1, 5]) == ["surviving a = 1"]
}

test "a failure is explained though its earlier cuts only pass thanks to a tear" {
  source = `
    lasting n: u16; lasting done may differ; lasting stage may differ
    recover {
      if not done or stage == 1 { n = 255; if not done { done = 1; n = 256 } }
      stage = 1; stage = 2
    }
    `
  expect blamed(source, [0, 6, 2]) == ["extra n = 255", "extra done = 1"]
}

test "if more cuts follow one that fails, a write that was made on the way isn't called missed" {
  source = `
    lasting count; lasting busy
    recover { while busy {} }
    count += 1; checkpoint; busy = 2; busy = 1; task {}; busy = 0
    `
  expect blamed(source, each([5, 0], [5, 7], [1, 6], [1, 6, 3])) == ["missed busy = 0"]
}
