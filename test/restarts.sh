#!/bin/sh
# A recovery cut costs only a few times the single cuts in any loop whose restarts go over the turns
# that they've already made, whatever they write, save or hold on the way.
set -eu
. "$(dirname "$0")/helpers.sh"

# Times a loop of so many turns, which does this in each of them, and may have more after it.
compare() {
  echo "lasting log[$1]; lasting narrow[$1]: u16; lasting wide[$1]: u32 high first; lasting busy
    working buffer[$1]; working i
    while i < $1 { $2; i += 1 }
    ${3:-}" > loop.power
  echo "$2"
  allow_times 5 check loop.power
  expect_in_time check loop.power --recovery-cuts 1
}

compare 1500 'log[i] = 300 + i'
compare 700 'wide[i] = 70000 + i'
compare 1500 'task { log[i] = 300 + i }'
compare 1000 'log[i] = 300 + i; checkpoint'
compare 1000 'busy = 1; log[i] = 300 + i; busy = 0'
compare 500 'buffer[i] = 1; task { busy = 1 }; log[i] = 300 + i; task { busy = 0 }'

# This one is near the limit on steps, and its recovery cuts lead to no new run.
compare 2400 'narrow[i] = 300 + i' checkpoint
expect_text out 'PASSED: no failure in 9,603 runs with cuts'
expect_text out 'survives any number of them'
