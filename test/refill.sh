#!/bin/sh
# If recovery cuts lead to no new run, trying them takes only a few times as long as the single cuts.
set -eu
. "$(dirname "$0")/timing.sh"

cat > fill.power <<'END'
lasting log[2400]: u16; working i
while i < 2400 { log[i] = 300 + i; i += 1 }
checkpoint
END
allow_times 5 check fill.power
expect_in_time check fill.power --recovery-cuts 1
grep -q 'PASSED: no failure in 9,603 runs with cuts' out
grep -q 'survives any number of them' out
