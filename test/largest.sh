#!/bin/sh
# Checks scripts that take as many steps as the default limit allows.
set -eu
. "$(dirname "$0")/helpers.sh"

cat > safe.power <<'END'
lasting log[2000]; lasting n
assert 1; assert 1; assert 1; assert 1
while n < 1999 { task { log[n] = n + 1; n += 1 } }
END
expect_exit 0 powercut check safe.power --recovery-cuts 1
expect_text out 'The normal run takes 10,000 steps'
expect_text out 'survives any number of them'

cat > doubled.power <<'END'
lasting log[2500]; lasting n; lasting i
while i < 2499 { log[n] = i + 1; n += 1; i += 1 }
END
expect_exit 1 powercut check doubled.power
expect_text out 'FAILED: 2,499 of 9,998 runs with cuts'

cat > decided.power <<'END'
lasting n may differ; lasting i may differ; lasting boots may differ; working ok
while i < 2499 { boots += 1; n += 1; i += 1 }
if boots > 0 and n == 2499 { ok = 1 }
assert ok
END
expect_exit 1 powercut check decided.power
expect_text out 'The normal run takes 10,000 steps'
[ "$(grep ' write' out)" = '  repeated write: line 2, `n += 1`' ]

# A cut after the total's first byte tears it, and one a little later repeats it.
cat > split.power <<'END'
lasting total: u32; lasting i: u16
while i < 1428 { total += 257; i += 1 }
assert total == 1428 * 257; assert 1; assert 1
END
expect_exit 1 powercut check split.power
expect_text out 'The normal run takes 10,000 steps'
expect_text out 'torn write: line 2, `total += 257`'
expect_text out 'left total = 1 at step 2, on the way from 0 to 257'
