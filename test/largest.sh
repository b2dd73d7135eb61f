#!/bin/sh
# Checks scripts that take as many steps as the default limit allows.
set -eu

cat > safe.power <<'END'
lasting log[2000]; lasting n
assert 1; assert 1; assert 1; assert 1
while n < 1999 { task { log[n] = n + 1; n += 1 } }
END
"$PROGRAM" check safe.power --recovery-cuts 1 > out
grep -q 'The normal run takes 10,000 steps' out
grep -q 'survives any number of them' out

cat > doubled.power <<'END'
lasting log[2500]; lasting n; lasting i
while i < 2499 { log[n] = i + 1; n += 1; i += 1 }
END
code=0
"$PROGRAM" check doubled.power > out || code=$?
[ "$code" = 1 ]
grep -q 'FAILED: 2,499 of 9,998 runs with cuts' out

cat > decided.power <<'END'
lasting n may differ; lasting i may differ; lasting boots may differ; working ok
while i < 2499 { boots += 1; n += 1; i += 1 }
if boots > 0 and n == 2499 { ok = 1 }
assert ok
END
code=0
"$PROGRAM" check decided.power > out || code=$?
[ "$code" = 1 ]
grep -q 'The normal run takes 10,000 steps' out
[ "$(grep ' write' out)" = '  repeated write: line 2, `n += 1`' ]

# A cut after the total's first byte tears it, and one a little later repeats it.
cat > split.power <<'END'
lasting total: u32; lasting i: u16
while i < 1428 { total += 257; i += 1 }
assert total == 1428 * 257; assert 1; assert 1
END
code=0
"$PROGRAM" check split.power > out || code=$?
[ "$code" = 1 ]
grep -q 'The normal run takes 10,000 steps' out
grep -q 'torn write: line 2, `total += 257`' out
grep -q 'left total = 1 at step 2, on the way from 0 to 257' out
